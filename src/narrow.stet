// A batch of chains whose dates are 16-bit marks, so that all 32 fit one AVX-512 vector. It gives
// exactly what batch.stet gives, and leaves to that module the sites whose dates don't fit.
import masks
import ./batch { Rows, lanes }
import ./calendar { Year }
import ./chain { Schedule }
import ./dice { Dice, Roll }
import ./metropolis { Target }
import ./route { Neighbors, Route }
import ./strata { Strata }
import ./xoshiro { Rng }

// Dates as years since a course's origin.
type Marks = [u16; lanes]

// Dates keep to the middle half of the marks, and no step is longer than a quarter of them. So a
// proposal never wraps around, and a floor of 0 or a ceiling of 65,535 is as good as none.
const max_reach = 16_384
const first_mark = 16_384
const last_mark = 49_151

// What all of a site's narrow batches share.
pub type Course { origin: Year, route: Route, targets: List<Target> }

// It's none if the curves are too wide or too far apart for marks.
pub fn Course.of(strata: Strata) -> Course? {
  var first: Year = calendar.last_year, last: Year = calendar.first_year, targets = List<Target>()
  for layer in strata.layers {
    for sample in layer.samples {
      extent = sample.likelihood.extent()
      (first, last) = (min(first, extent.0), max(last, extent.1))
      targets.push(Target.of(sample.likelihood))
    }
  }

  spare = (last_mark - first_mark) - (last - first)
  if targets.is_empty() or spare < 0 { return none }
  if targets.any(target => target.reaches.any(reach => reach > max_reach)) { return none }
  Course { origin: first - spare / 2 - first_mark, route: Route.of(strata), targets }
}

inline fn years_of(marks: Marks, origin: Year) -> [i32; lanes] {
  var years = [i32(0); lanes]
  for k in 0..lanes { years[k] = origin + i32(marks[k]) }
  years
}

inline fn earlier_of(a: Marks, b: Marks) -> Marks {
  var marks = a
  for k in 0..lanes { marks[k] = min(a[k], b[k]) }
  marks
}

inline fn later_of(a: Marks, b: Marks) -> Marks {
  var marks = a
  for k in 0..lanes { marks[k] = max(a[k], b[k]) }
  marks
}

inline fn floor_over(route: Route, below: Neighbors, tops: [Marks]) -> Marks {
  var floor = tops[below.first]
  for slot in route.rest_of(below) { floor = later_of(floor, tops[slot]) }
  floor
}

inline fn ceiling_under(route: Route, above: Neighbors, bottoms: [Marks]) -> Marks {
  var ceiling = bottoms[above.first]
  for slot in route.rest_of(above) { ceiling = earlier_of(ceiling, bottoms[slot]) }
  ceiling
}

// This is metropolis.propose. None of its sums really wraps.
inline fn propose(marks: Marks, floor: Marks, ceiling: Marks, reach: u16, roll: Roll) -> Marks {
  (high, low) = (roll.high_halves(), roll.low_halves())
  var proposed = marks
  for k in 0..lanes {
    longest = min(reach, ceiling[k] -% floor[k])
    step = u16((u32(high[k]) * u32(longest)) >> 16) +% 1
    proposed[k] = if (low[k] & 1) == 0 { marks[k] +% step } else { marks[k] -% step }
  }

  proposed
}

// A date has gone where marks can't follow it.
type Strayed {}

// A stop's *top* is the latest date in it or beneath it, and its *bottom* is the earliest in it or
// above it. Both go by slot.
type Chains {
  dice: Dice,
  marks: List<Marks>,
  costs: List<batch.Costs>,
  tops: List<Marks>,
  bottoms: List<Marks>,
}

fn Chains.new(strata: Strata, course: Course, first_seed: u64) -> Chains {
  var marks = List<Marks>.filled(course.targets.size, [0; lanes]), rngs = [Rng(0); lanes]
  for lane in 0..lanes {
    rngs[lane] = Rng(first_seed + u64(lane))
    for sample, year in chain.starting_dates(strata, edit rngs[lane]).flatten() {
      marks[sample][lane] = u16(year - course.origin)
    }
  }

  var bottoms = List<Marks>.filled(course.route.stops.size + 1, [u16.max_value(); lanes])
  for at, stop in course.route.stops {
    for row in marks[stop.samples_from..stop.samples_to] {
      bottoms[at + 1] = earlier_of(bottoms[at + 1], row)
    }
  }

  costs = List.filled_by(marks.size, sample => {
    batch.costs_of(course.targets[sample], years_of(marks[sample], course.origin))
  })

  Chains { dice: Dice.of(rngs), marks, costs, tops: List.filled(bottoms.size, [0; lanes]), bottoms }
}

// Goes from the bottom up, so the bottoms that set a stop's ceiling are still those of the last
// sweep. Only the junctions need theirs brought down to them.
simd fn Chains.sweep(edit self, course: Course, sweep: Size) {
  route = course.route
  for slot in route.junctions {
    @bottoms[slot] = ceiling_under(route, route.stops[slot - 1].above, @bottoms)
  }

  var dice = copy @dice
  for at, stop in route.stops {
    floor = floor_over(route, stop.below, @tops)
    ceiling = ceiling_under(route, stop.above, @bottoms)
    var top = floor, bottom = ceiling
    for sample in stop.samples_from..stop.samples_to {
      target = course.targets[sample]
      var marks = @marks[sample]
      proposed = propose(marks, floor, ceiling, u16(target.reach(sweep)), dice.roll())
      chance_bits = dice.roll().words()
      new_costs = batch.costs_of(target, years_of(proposed, course.origin))
      edit costs = @costs[sample]
      for k in 0..lanes {
        moves = metropolis.accepts(costs[k], new_costs[k], chance_bits[k])
          & (floor[k] <= proposed[k])
          & (proposed[k] <= ceiling[k])
        marks[k] = if moves { proposed[k] } else { marks[k] }
        costs[k] = if moves { new_costs[k] } else { costs[k] }
      }

      if masks.bitmask_x32(k => marks[k] -% first_mark > last_mark - first_mark) != 0 {
        fail Strayed {}
      }

      @marks[sample] = marks
      (top, bottom) = (later_of(top, marks), earlier_of(bottom, marks))
    }

    (@tops[at + 1], @bottoms[at + 1]) = (top, bottom)
  }

  @dice = dice
}

simd fn Chains.copy_to(self, edit rows: Rows, origin: Year) {
  var sample = 0
  for edit layer in rows {
    for edit row in layer {
      years = years_of(@marks[sample], origin)
      for k in 0..lanes { row[k] = years[k] }
      sample += 1
    }
  }
}

// Returns how many sets it kept, which is too few if a date strayed.
fn run_narrow(
  strata: Strata,
  course: Course,
  schedule: Schedule,
  first_seed: u64,
  keep: fn(Rows),
) -> Int {
  var chains = Chains(strata, course, first_seed)
  var rows: Rows = strata.layers.map(layer => List.filled(layer.samples.size, [0; lanes]))
  for set in 0..schedule.discard + schedule.keep {
    for sweep in set * schedule.sweeps..(set + 1) * schedule.sweeps {
      chains.sweep(course, sweep) catch Strayed(_) { return max(set - schedule.discard, 0) }
    }

    if set >= schedule.discard {
      chains.copy_to(edit rows, course.origin)
      keep(rows)
    }
  }

  schedule.keep
}

// Does what batch.run does. If a date strays, that starts over, and supplies the rest of the sets.
pub fn run(strata: Strata, course: Course?, schedule: Schedule, first_seed: u64, keep: fn(Rows)) {
  done = if course is some(known) {
    run_narrow(strata, known, schedule, first_seed, keep)
  } else {
    0
  }

  if done == schedule.keep { return }

  var set = 0
  batch.run(strata, schedule, first_seed, rows => {
    if set >= done { keep(rows) }
    set += 1
  })
}
