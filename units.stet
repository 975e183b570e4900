// The units whose sizes aren't known when a length is built.

// A named unit is any that the caller chooses, such as "em" or "line".
pub type Unit = container | named(Text)

// The container comes first, and then the names in order. Returns -1, 0 or 1.
pub fn compare_units(a: Unit, b: Unit) -> Int {
  match (a, b) {
    (:container, :container) => 0
    (:container, :named(_)) => -1
    (:named(_), :container) => 1
    (:named(left), :named(right)) => if left < right { -1 } else if left == right { 0 } else { 1 }
  }
}

Unit is Shown {
  fn text(self) -> Text {
    match self {
      :container => "container"
      :named(name) => name
    }
  }
}
