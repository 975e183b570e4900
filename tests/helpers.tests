// Helpers for worked examples. They give answers as text, so that an example fits on a line.

import flexlength { Length, Sizes, Unit, lay_out }

pub const em: Unit = :named("em")
pub const ex: Unit = :named("ex")
pub const ch: Unit = :named("ch")

// The length's natural width in each container.
pub fn widths_in(containers: [Int], length: Length, font: Sizes) -> Text {
  "{containers.map(container => length.resolve(font.also(:container, container)))}"
}

pub fn row_widths(row: [Length], container: Int, font: Sizes = Sizes()) -> Text {
  "{lay_out(row, font.also(:container, container))}"
}

// The message that resolving fails with.
pub fn refusal(length: Length, sizes: Sizes) -> Text {
  size = length.resolve(sizes) catch missing { return "{missing}" }
  "resolved to {size}"
}

// The message that laying out fails with.
pub fn row_refusal(row: [Length], sizes: Sizes) -> Text {
  widths = lay_out(row, sizes) catch missing { return "{missing}" }
  "laid out as {widths}"
}
