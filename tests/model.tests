// A plain model of lengths: an expression as it was written, which is never simplified and is
// worked out with its own fractions. Only `build` and the conversions call the package.

import big { Integer }
import flexlength { Length, Ratio, Sizes, Unit, points, shrink, stretch, unit }

// The bottom is positive.
pub data Exact { top: Integer, bottom: Integer }

pub fn exact(top: Int, bottom: Int = 1) -> Exact {
  Exact { top: Integer.from_int(top), bottom: Integer.from_int(bottom) }
}

pub fn from_ratio(ratio: Ratio) -> Exact {
  Exact { top: ratio.numerator, bottom: ratio.denominator }
}

pub fn Exact.add(self, other: Exact) -> Exact {
  Exact {
    top: @top.mul(other.bottom).add(other.top.mul(@bottom)),
    bottom: @bottom.mul(other.bottom),
  }
}

pub fn Exact.sub(self, other: Exact) -> Exact { @add(other.mul(exact(-1))) }

// The result is in lowest terms, so that a chain of divisions doesn't make huge numbers.
pub fn Exact.div(self, other: Exact) -> Exact {
  top = @top.mul(other.bottom).mul_int(other.top.sign())
  bottom = @bottom.mul(other.top.abs())
  common = top.magnitude.gcd(bottom.magnitude).to_integer()
  Exact {
    top: top.div_rem_floor(common)?.quotient else panic("a division by zero"),
    bottom: bottom.div_rem_floor(common)?.quotient else panic("a division by zero"),
  }
}

pub fn Exact.mul(self, other: Exact) -> Exact {
  Exact { top: @top.mul(other.top), bottom: @bottom.mul(other.bottom) }
}

pub fn Exact.compare(self, other: Exact) -> Int {
  @top.mul(other.bottom).compare(other.top.mul(@bottom))
}

// Most tests use only the first three, so that terms often meet. The rest have awkward names, and
// aren't in the order that the package sorts them in.
pub const all_units: List<Unit> = [
  :container,
  :named("em"),
  :named("ex"),
  :named("pt"),
  :named(""),
  :named("container"),
  :named("3d"),
  :named("é"),
]

// A unit is given by its position in `all_units`. In `placed`, the child comes before the parent.
pub type Written =
  | fixed(Int)
  | relative(Int, Size)
  | stretchy(Int, Int)
  | shrinky(Int, Int)
  | plus(Written, Written)
  | minus(Written, Written)
  | times(Written, Int, Int)
  | min(Written, Written)
  | max(Written, Written)
  | placed(Written, Written)

// The highest rank of any stretch in the expression, or -1. Ranks here are never negative.
pub fn Written.rank(self) -> Int {
  match self {
    :fixed(_) | :relative(_, _) | :shrinky(_, _) => -1
    :stretchy(amount, rank) => if amount == 0 { -1 } else { rank }
    :times(a, top, _) => if top == 0 { -1 } else { a.rank() }
    :plus(a, b) | :minus(a, b) | :min(a, b) | :max(a, b) => max(a.rank(), b.rank())
    :placed(child, _) => child.rank()
  }
}

pub fn Written.shrink_rank(self) -> Int {
  match self {
    :fixed(_) | :relative(_, _) | :stretchy(_, _) => -1
    :shrinky(amount, rank) => if amount == 0 { -1 } else { rank }
    :times(a, top, _) => if top == 0 { -1 } else { a.shrink_rank() }
    :plus(a, b) | :minus(a, b) | :min(a, b) | :max(a, b) => max(a.shrink_rank(), b.shrink_rank())
    :placed(child, _) => child.shrink_rank()
  }
}

// Has the size of each unit in use, the one rank that stretches or shrinks, and how far it does.
pub data Setting {
  sizes: List<Exact>,
  rank: Int = -1,
  growth: Exact = exact(0),
  shrink_rank: Int = -1,
  squeeze: Exact = exact(0),
}

pub fn Written.size(self, setting: Setting) -> Exact {
  match self {
    :fixed(amount) => exact(amount)
    :relative(amount, at) => exact(amount).mul(setting.sizes[at])
    :stretchy(amount, rank) =>
      exact(if rank == setting.rank { amount } else { 0 }).mul(setting.growth)
    :shrinky(amount, rank) =>
      exact(if rank == setting.shrink_rank { -amount } else { 0 }).mul(setting.squeeze)
    :plus(a, b) => a.size(setting).add(b.size(setting))
    :minus(a, b) => a.size(setting).add(b.size(setting).mul(exact(-1)))
    :times(a, top, bottom) => a.size(setting).mul(exact(top, bottom))
    :min(a, b) | :max(a, b) => {
      left = a.size(setting)
      right = b.size(setting)
      if (left.compare(right) < 0) == (self is :min(_, _)) { left } else { right }
    }
    :placed(child, parent) => child.size(setting.within(parent))
  }
}

// The container becomes the parent's natural size, or 0pt if that's negative.
fn Setting.within(self, parent: Written) -> Setting {
  width = parent.size(Setting { sizes: @sizes })
  var inner = copy self
  inner.sizes[0] = if width.compare(exact(0)) < 0 { exact(0) } else { width }
  inner
}

// A size, how fast it changes with more growth or squeeze, and for how much more that rate holds.
data Trend { size: Exact, rate: Exact, reach: Exact? = none }

fn Trend.times(self, factor: Exact) -> Trend {
  Trend { ..self, size: @size.mul(factor), rate: @rate.mul(factor) }
}

fn Trend.plus(self, other: Trend) -> Trend {
  Trend {
    size: @size.add(other.size),
    rate: @rate.add(other.rate),
    reach: nearer(@reach, other.reach),
  }
}

fn Trend.max(self, other: Trend) -> Trend {
  by_size = @size.compare(other.size)
  if by_size < 0 or (by_size == 0 and @rate.compare(other.rate) < 0) { return other.max(self) }

  var reach = nearer(@reach, other.reach)
  if other.rate.compare(@rate) > 0 {
    reach = nearer(reach, @size.sub(other.size).div(other.rate.sub(@rate)))
  }

  Trend { ..self, reach }
}

fn nearer(a: Exact?, b: Exact?) -> Exact? {
  left = a else return b
  right = b else return a
  if left.compare(right) <= 0 { a } else { b }
}

fn Written.trend(self, setting: Setting) -> Trend {
  flip = exact(-1)
  match self {
    :fixed(_) | :relative(_, _) => Trend { size: @size(setting), rate: exact(0) }
    :stretchy(_, _) | :shrinky(_, _) => Trend {
      size: @size(setting),
      rate: @size(Setting { ..setting, growth: exact(1), squeeze: exact(1) }),
    }
    :plus(a, b) => a.trend(setting).plus(b.trend(setting))
    :minus(a, b) => a.trend(setting).plus(b.trend(setting).times(flip))
    :times(a, top, bottom) => a.trend(setting).times(exact(top, bottom))
    :min(a, b) => a.trend(setting).times(flip).max(b.trend(setting).times(flip)).times(flip)
    :max(a, b) => a.trend(setting).max(b.trend(setting))
    :placed(child, parent) => child.trend(setting.within(parent))
  }
}

// Returns the widths of a row, which shrinks if it's too long and otherwise grows as one sum.
pub fn laid_out(row: [Written], sizes: List<Exact>) -> List<Exact> {
  var whole_row = Written.fixed(0)
  for each in row { whole_row = :plus(whole_row, each) }
  if whole_row.size(Setting { sizes }).compare(sizes[0]) > 0 { return shrunk_to_fit(row, sizes) }

  grown = whole_row.grown_to_fill(sizes)
  row.map(each => each.size(grown))
}

// Grows the expression from 0, one straight stretch at a time, until it fills the container. If it
// never does, this returns the setting in which it was first at its longest.
fn Written.grown_to_fill(self, sizes: List<Exact>) -> Setting {
  var setting = Setting { sizes, rank: @rank() }
  var longest = setting
  loop {
    trend = @trend(setting)
    room = sizes[0].sub(trend.size)
    if room.compare(exact(0)) <= 0 { return setting }
    if trend.size.compare(@size(longest)) > 0 { longest = setting }

    var step = trend.reach
    if trend.rate.compare(exact(0)) > 0 { step = nearer(step, room.div(trend.rate)) }
    setting.growth = setting.growth.add(step else return longest).div(exact(1))
  }
}

// Returns the widths of a row that's too long. Each rank is squeezed from 0, one straight stretch
// at a time, until the row fits. If it never does, that rank stays where the row was first
// shortest.
fn shrunk_to_fit(row: [Written], sizes: List<Exact>) -> List<Exact> {
  var widths = row.map(each => each.size(Setting { sizes }))
  for rank in reverse 0..=(row.map(each => each.shrink_rank()).max() else -1) {
    var setting = Setting { sizes, shrink_rank: rank }, shortest = copy widths
    loop {
      trends = List.filled_by(row.size, at => row[at].trend_in_turn(widths[at], setting))
      var total = Trend { size: exact(0), rate: exact(0) }
      for trend in trends { total = total.plus(trend) }
      if total.size.compare(total_of(shortest)) < 0 { shortest = trends.map(trend => trend.size) }

      room = sizes[0].sub(total.size)
      if room.compare(exact(0)) >= 0 { return shortest }
      var step = total.reach
      if total.rate.compare(exact(0)) < 0 { step = nearer(step, room.div(total.rate)) }
      setting.squeeze = setting.squeeze.add(step else break).div(exact(1))
    }

    widths = shortest
  }

  widths
}

// `width` is what this had before the turn began.
fn Written.trend_in_turn(self, width: Exact, setting: Setting) -> Trend {
  if @shrink_rank() != setting.shrink_rank { return Trend { size: width, rate: exact(0) } }
  floor = if width.compare(exact(0)) < 0 { width } else { exact(0) }
  @trend(setting).max(Trend { size: floor, rate: exact(0) })
}

pub fn total_of(widths: [Exact]) -> Exact {
  var total = exact(0)
  for width in widths { total = total.add(width).div(exact(1)) }
  total
}

pub fn Written.build(self) -> Length {
  match self {
    :fixed(amount) => points(amount)
    :relative(amount, at) => unit(amount, all_units[at])
    :stretchy(amount, rank) => stretch(amount, rank)
    :shrinky(amount, rank) => shrink(amount, rank)
    :plus(a, b) => a.build().plus(b.build())
    :minus(a, b) => a.build().minus(b.build())
    :times(a, top, bottom) => a.build().times(Ratio(top, bottom))
    :min(a, b) => a.build().min(b.build())
    :max(a, b) => a.build().max(b.build())
    :placed(child, parent) => child.build().placed_in(parent.build())
  }
}

// Gives sizes to the units at these positions only.
pub fn sizes_for(positions: [Int], sizes: [Ratio]) -> Sizes {
  var known = Sizes()
  for at in positions { known.add(all_units[at], sizes[at]) }
  known
}
