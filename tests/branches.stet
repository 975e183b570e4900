// The one measure of a nest's size. It isn't in a .tests file, since test/large.stet uses it too.

import flexlength { Length }

// Counts the branches that have no limit in them, as printed. It's 1 if there's no limit at all.
pub fn branch_count(length: Length) -> Int {
  text = "{length}"
  text.count(", ") - text.count(", rank") + 1
}
