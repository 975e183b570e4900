// Shows that any sizes and any growth or squeeze have a world, so a claim about every such world
// can't be true just for lack of one. None of this runs.

import ./fractions { exactly, whole }
import ./meaning { UnitSize, World, steps_of }
import ./ratio { Ratio }
import ./sizes { Sizes, has_only_units, known_units }
import ./units { Unit }

pub spec fn world_with(sizes: Sizes, growth: Ratio) -> World {
  opaque

  require exactly(growth).top >= 0

  claim result.has_grown(growth)
  claim if has_only_units(sizes) { result.agrees_with(sizes) }

  world_for(known_units(sizes), sizes, growth)
}

pub spec fn world_squeezed(sizes: Sizes, squeeze: Ratio) -> World {
  opaque

  require exactly(squeeze).top >= 0

  claim result.is_squeezed(squeeze)
  claim if has_only_units(sizes) { result.agrees_with(sizes) }

  grown = world_with(sizes, squeeze)
  World { ..grown, growth: 0, squeeze: grown.growth }
}

pub spec fn world_within(world: World, steps: Int) -> World {
  opaque

  require steps >= 0

  claim world.surrounds(result, whole(steps))

  World { ..world, units: world.units + [UnitSize { unit: :container, steps }] }
}

// Takes the units one at a time, and makes the steps fine enough for each.
spec fn world_for(units: [Unit], sizes: Sizes, growth: Ratio) -> World {
  require exactly(growth).top >= 0

  claim result.has_grown(growth)
  claim every unit in units { has_size(result, unit, sizes) }

  last = units.last() else return World {
    point: exactly(growth).bottom,
    units: [],
    growth: exactly(growth).top,
    squeeze: 0,
  }

  before = world_for(units[..units.size - 1], sizes, growth)
  size = sizes.get(last) else return before
  if exactly(size).top < 0 { return before }
  with_unit(before, last, size)
}

spec fn has_size(world: World, unit: Unit, sizes: Sizes) -> Bool {
  if sizes.get(unit) is some(size) and exactly(size).top >= 0 {
    whole(world.size_of(unit)).is_same(world.steps_in(size))
  } else {
    true
  }
}

spec fn with_unit(world: World, unit: Unit, size: Ratio) -> World {
  require exactly(size).top >= 0

  claim whole(result.size_of(unit)).is_same(result.steps_in(size))
  claim every growth: Ratio {
    if world.has_grown(growth) { result.has_grown(growth) }
  }

  claim every other: Unit, points: Ratio {
    if other != unit and whole(world.size_of(other)).is_same(world.steps_in(points)) {
      whole(result.size_of(other)).is_same(result.steps_in(points))
    }
  }

  factor = exactly(size).bottom
  World {
    point: world.point * factor,
    units: finer(world.units, factor) + [UnitSize { unit, steps: world.point * exactly(size).top }],
    growth: world.growth * factor,
    squeeze: world.squeeze * factor,
  }
}

spec fn finer(sizes: [UnitSize], factor: Int) -> [UnitSize] {
  require factor > 0

  claim every unit: Unit { steps_of(result, unit) == steps_of(sizes, unit) * factor }

  last = sizes.last() else return []
  finer(sizes[..sizes.size - 1], factor) + [UnitSize { ..last, steps: last.steps * factor }]
}
