// Stretch and shrink are ranked separately, so neither overrides the other.

pub data Ranks { stretch: Int? = none, shrink: Int? = none }

pub fn Ranks.higher(self, other: Ranks) -> Ranks {
  Ranks {
    stretch: if outranks(other.stretch, @stretch) { other.stretch } else { @stretch },
    shrink: if outranks(other.shrink, @shrink) { other.shrink } else { @shrink },
  }
}

pub fn outranks(rank: Int?, other: Int?) -> Bool {
  ours = rank else return false
  theirs = other else return true
  ours > theirs
}
