// Threads of replies. Each reply's width uses its parent's twice, so it could double at each level.

import flexlength { Length, Ratio, Sizes, Unit, lay_out, percent, points, stretch, unit }

const em: Unit = :named("em")

// Two ways to write "the parent less the indent, at least the floor, and no wider than the parent".
type Wording = capped_last | floored_last

fn reply_to(parent: Length, indent: Length, floor: Length, wording: Wording) -> Length {
  match wording {
    :capped_last => parent.minus(indent).max(floor).min(parent)
    :floored_last => parent.minus(indent).max(parent.min(floor))
  }
}

// The indents are used by turns.
fn last_reply(first: Length, indents: [Length], levels: Int, wording: Wording) -> Length {
  var reply = first
  for level in 0..levels {
    reply = reply_to(reply, indents[level % indents.size], points(100), wording)

    // A width that doubles would otherwise hang the test.
    expect "{reply}".size < 100
  }

  reply
}

fn plain_reply(levels: Int, wording: Wording) -> Length {
  last_reply(percent(100), [unit(2, em)], levels, wording)
}

fn widths_in(containers: [Int], reply: Length, font: Sizes) -> Text {
  "{containers.map(container => reply.resolve(font.also(:container, container)))}"
}

test "a reply prints as its first parent less all the indents" {
  expect "{plain_reply(12, :capped_last)}" == "min(100%, max(100% - 24em, 100pt))"
  expect "{plain_reply(200, :capped_last)}" == "min(100%, max(100% - 400em, 100pt))"
  expect "{plain_reply(200, :floored_last)}" == "max(100% - 400em, min(100%, 100pt))"
}

test "a reply at 25 or 200 levels resolves" {
  wording = each(Wording.all)
  font = Sizes.of(em, 12)
  expect plain_reply(25, wording).needs() == [:container, em]
  expect widths_in([80, 600, 900], plain_reply(25, wording), font) == "[80, 100, 300]"
  expect widths_in([80, 4000, 4999, 5000], plain_reply(200, wording), font) == "[80, 100, 199, 200]"
}

test "a reply at 200 levels can be fitted and laid out" {
  reply = plain_reply(200, each(Wording.all))
  font = Sizes.of(em, 12)
  expect "{points(200).fit_spans(reply.supply(font))}" == "[5000pt or more]"
  expect "{points(100).fit_spans(reply.supply(font))}" == "[100pt or more]"
  expect "{lay_out([reply, stretch(1)], font.also(:container, 5000))}" == "[200, 4800]"
}

test "the first parent may have a limit, and the indents may differ" {
  first = percent(100).min(unit(400, em))
  reply = last_reply(first, [unit(2, em), points(5)], 200, each(Wording.all))
  font = Sizes.of(em, 10)
  expect widths_in([3000, 5000], reply, font) == "[500, 1500]"

  for container in [3000, 5000] {
    page = Sizes.of(:container, container)
    together = reply.supply(font.also(:container, container))
    expect reply.supply(font).supply(page) == together
    expect reply.supply(page).supply(font) == together
  }
}
