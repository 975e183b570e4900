// The units whose sizes aren't known when a length is built.

// A named unit is any that the caller chooses, such as "em" or "line".
pub type Unit = container | named(Text)

// The container comes first, and then the names in order. Returns -1, 0 or 1.
pub fn compare_units(a: Unit, b: Unit) -> Int {
  match (a, b) {
    (:container, :container) => 0
    (:container, :named(_)) => -1
    (:named(_), :container) => 1
    (:named(left), :named(right)) => if left < right { -1 } else if left == right { 0 } else { 1 }
  }
}

Unit is Shown {
  fn text(self) -> Text {
    match self {
      :container => "container"
      :named(name) => name_text(name)
    }
  }
}

// A name is put in brackets if it could be taken for part of a number, for points or for the
// container. Its own closing brackets are doubled, or the rest of it could be taken for more terms.
fn name_text(name: Str) -> Text {
  is_plain = name is not "" | "pt" | "container" and name.bytes.all(byte => byte.is_letter())
  if is_plain { name } else { "[{name.replace("]", "]]")}]" }
}
