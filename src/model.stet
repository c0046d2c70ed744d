// What a seed's chain is, as a formula for each date after any number of sweeps. It's only for
// proofs: the lone chain and both kinds of lanes are each proved to give these dates.
import ./boundary { length_between }
import ./calendar { Year, first_year, last_year }
import ./chain { Schedule }
import ./metropolis { Target }
import ./strata { Bounded, Strata }
import ./stretch { Stretch, Turn }
import ./xoshiro { Rng }

part model_stretch

// A date's next year, from the generator's next two numbers.
pub spec fn moved(
  target: Target,
  year: Year,
  floor: Year,
  ceiling: Year,
  sweep: Int,
  rng: Rng,
) -> Year {
  opaque

  proposed =
    metropolis.propose(year, floor, ceiling, target.reaches[sweep.floor_mod(4)], rng.output())
  is_accepted = metropolis.accepts(target.cost(year), target.cost(proposed), rng.stepped().output())
  if is_accepted and floor <= proposed <= ceiling { proposed } else { year }
}

// Likewise for a bounded phase's start or end, given the other.
pub spec fn boundary_moved(
  phase: Bounded,
  year: Year,
  other: Year,
  floor: Year,
  ceiling: Year,
  sweep: Int,
  rng: Rng,
) -> Year {
  opaque

  proposed = boundary.propose(
    year,
    other,
    floor,
    ceiling,
    boundary.share(phase, sweep.floor_mod(4)),
    rng.output(),
  )
  rise = boundary.rise_with(
    phase,
    phase.divisors.size,
    length_between(year, other),
    length_between(proposed, other),
  )
  is_accepted = metropolis.accepts(0.0, rise, rng.stepped().output())
  if is_accepted and floor <= proposed <= ceiling { proposed } else { year }
}

// How many sweeps a chain has made when it keeps a set. Those are numbered from 0.
pub spec fn sweeps_before(schedule: Schedule, number: Int) -> Int {
  (schedule.discard + number + 1) * schedule.sweeps
}

pub spec fn target_of(strata: Strata, at: Int, i: Int) -> Target {
  require 0 <= at < strata.layers.size and 0 <= i < strata.layers[at].samples.size

  Target.of(strata.layers[at].samples[i].likelihood)
}

pub data Model { strata: Strata, seed: u64 }

// The generator when a sample's turn comes, after some whole sweeps.
pub spec fn Model.rng(self, sweeps: Int, sample: Int) -> Rng {
  decreases (max(sweeps, 0), max(sample, 0))

  if sample > 0 { return @rng(sweeps, sample - 1).stepped().stepped() }
  if sweeps > 0 {
    rng = @rng(sweeps - 1, @strata.first_sample(@strata.layers.size))
    return if @strata.bounded.size == 0 { rng } else { rng.stepped().stepped().stepped() }
  }

  chain.start(@strata, @seed).rng
}

// The date of a layer's `i`th sample.
pub spec fn Model.year(self, sweeps: Int, at: Int, i: Int) -> Year {
  require sweeps >= 0, 0 <= at < @strata.layers.size and 0 <= i < @strata.layers[at].samples.size
  claim if not @has_stretch(sweeps) { result == @nudged(sweeps, at, i) }
  decreases (sweeps, 5, 0, 0, 0)

  if @has_stretch(sweeps) and @is_stretched(sweeps) {
    @tried(sweeps, at, i)
  } else {
    @nudged(sweeps, at, i)
  }
}

// The same, but before the last sweep's stretch. Its floor has already moved in that sweep, and its
// ceiling hasn't.
pub spec fn Model.nudged(self, sweeps: Int, at: Int, i: Int) -> Year {
  require sweeps >= 0, 0 <= at < @strata.layers.size and 0 <= i < @strata.layers[at].samples.size
  decreases (sweeps, 0, at, 1, 0)

  if sweeps == 0 { return chain.start(@strata, @seed).dates[at][i] }
  year = @year(sweeps - 1, at, i)
  floor = @floor_of_first(sweeps, at, @strata.layers[at].below.size)
  ceiling = @ceiling_from(sweeps - 1, at, at + 1)
  rng = @rng(sweeps - 1, @strata.first_sample(at) + i)
  edge = @strata.boundary(at)
    else return moved(target_of(@strata, at, i), year, floor, ceiling, sweeps - 1, rng)

  other = if edge.other < at {
    @nudged(sweeps, edge.other, 0)
  } else {
    @year(sweeps - 1, edge.other, 0)
  }

  boundary_moved(@strata.bounded[edge.phase], year, other, floor, ceiling, sweeps - 1, rng)
}

// The latest nudged date in or beneath the first `count` of the layers that this one was laid over.
pub spec fn Model.floor_of_first(self, sweeps: Int, at: Int, count: Int) -> Year {
  require sweeps >= 0, 0 <= at < @strata.layers.size and 0 <= count <= @strata.layers[at].below.size

  spec below = @strata.layers[at].below
  claim every i in 0..count {
    @top_of_first(sweeps, below[i], @strata.layers[below[i]].samples.size) <= result
  }

  claim result == first_year or any i in 0..count {
    @top_of_first(sweeps, below[i], @strata.layers[below[i]].samples.size) == result
  }

  decreases (sweeps, 0, at, 0, count)

  if count == 0 { return first_year }
  lower = @strata.layers[at].below[count - 1]
  max(
    @floor_of_first(sweeps, at, count - 1),
    @top_of_first(sweeps, lower, @strata.layers[lower].samples.size),
  )
}

// The latest of a layer's floor and its first `count` nudged dates.
pub spec fn Model.top_of_first(self, sweeps: Int, at: Int, count: Int) -> Year {
  require sweeps >= 0,
    0 <= at < @strata.layers.size and 0 <= count <= @strata.layers[at].samples.size

  spec floor = @floor_of_first(sweeps, at, @strata.layers[at].below.size)
  claim floor <= result and every i in 0..count { @nudged(sweeps, at, i) <= result }
  claim result == floor or any i in 0..count { @nudged(sweeps, at, i) == result }

  decreases (sweeps, 0, at, 2, count)

  if count == 0 {
    return @floor_of_first(sweeps, at, @strata.layers[at].below.size)
  }

  max(@top_of_first(sweeps, at, count - 1), @nudged(sweeps, at, count - 1))
}

// The earliest date in or above the layers that were laid over this one, from position `first` on.
pub spec fn Model.ceiling_from(self, sweeps: Int, at: Int, first: Int) -> Year {
  require sweeps >= 0, 0 <= first <= @strata.layers.size
  claim every upper in first..@strata.layers.size {
    if any lower in @strata.layers[upper].below { lower == at } {
      result <= @bottom_of_first(sweeps, upper, @strata.layers[upper].samples.size)
    }
  }

  claim result == last_year or any upper in first..@strata.layers.size {
    (any lower in @strata.layers[upper].below { lower == at })
      and result == @bottom_of_first(sweeps, upper, @strata.layers[upper].samples.size)
  }

  decreases (sweeps, 6, @strata.layers.size - first, 1, 0)

  if first == @strata.layers.size { return last_year }
  rest = @ceiling_from(sweeps, at, first + 1)
  layer = @strata.layers[first]
  if any lower in layer.below { lower == at } {
    min(rest, @bottom_of_first(sweeps, first, layer.samples.size))
  } else {
    rest
  }
}

// The earliest of a layer's ceiling and its first `count` dates.
pub spec fn Model.bottom_of_first(self, sweeps: Int, at: Int, count: Int) -> Year {
  require sweeps >= 0,
    0 <= at < @strata.layers.size and 0 <= count <= @strata.layers[at].samples.size

  spec ceiling = @ceiling_from(sweeps, at, at + 1)
  claim result <= ceiling and every i in 0..count { result <= @year(sweeps, at, i) }
  claim result == ceiling or any i in 0..count { @year(sweeps, at, i) == result }

  decreases (sweeps, 6, @strata.layers.size - at, 0, count)

  if count == 0 { return @ceiling_from(sweeps, at, at + 1) }
  min(@bottom_of_first(sweeps, at, count - 1), @year(sweeps, at, count - 1))
}

spec fn Model.has_layer(self, sweeps: Int, at: Int) -> Bool {
  sweeps >= 0 and 0 <= at < @strata.layers.size
}

pub spec fn Model.floor(self, sweeps: Int, at: Int) -> Year {
  require @has_layer(sweeps, at)

  @floor_of_first(sweeps, at, @strata.layers[at].below.size)
}

pub spec fn Model.top(self, sweeps: Int, at: Int) -> Year {
  require @has_layer(sweeps, at)

  @top_of_first(sweeps, at, @strata.layers[at].samples.size)
}

pub spec fn Model.ceiling(self, sweeps: Int, at: Int) -> Year {
  require @has_layer(sweeps, at)

  @ceiling_from(sweeps, at, at + 1)
}

pub spec fn Model.bottom(self, sweeps: Int, at: Int) -> Year {
  require @has_layer(sweeps, at)

  @bottom_of_first(sweeps, at, @strata.layers[at].samples.size)
}

// Whether these are a layer's dates after so many sweeps.
pub spec fn Model.gives_layer(self, sweeps: Int, at: Int, years: [Year]) -> Bool {
  @has_layer(sweeps, at)
    and years.size == @strata.layers[at].samples.size
    and every i, year in years { year == @year(sweeps, at, i) }
}

// Likewise, before the last sweep's stretch.
pub spec fn Model.nudges_layer(self, sweeps: Int, at: Int, years: [Year]) -> Bool {
  @has_layer(sweeps, at)
    and years.size == @strata.layers[at].samples.size
    and every i, year in years { year == @nudged(sweeps, at, i) }
}

// Whether these are all of the dates after so many sweeps.
pub spec fn Model.gives(self, sweeps: Int, dates: [List<Year>]) -> Bool {
  sweeps >= 0
    and dates.size == @strata.layers.size
    and every at, years in dates { @gives_layer(sweeps, at, years) }
}

// Whether these are all of the dates and their tops, before the last sweep's stretch.
pub spec fn Model.nudges(self, sweeps: Int, dates: [List<Year>], tops: [Year]) -> Bool {
  dates.size == tops.size == @strata.layers.size and every at, years in dates {
    @nudges_layer(sweeps, at, years) and tops[at] == @top(sweeps, at)
  }
}

pub spec fn are_targets_of(strata: Strata, targets: [List<Target>]) -> Bool {
  strata.is_shape_of(targets) and every at, layer in targets {
    every i, target in layer { identical(target, target_of(strata, at, i)) }
  }
}

// The chains whose seeds count up from `first_seed`, one for each lane.
pub data Models { strata: Strata, first_seed: u64 }

pub spec fn Models.lane(self, k: Int) -> Model {
  Model { strata: @strata, seed: @first_seed +% u64.wrap(k) }
}
