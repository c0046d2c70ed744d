// A batch of chains whose dates are 16-bit marks, so that all 32 fit one AVX-512 vector. It gives
// exactly what batch.stet gives, and leaves to that module the sites whose dates don't fit.
import ./batch { Row, lanes }
import ./calendar { Year }
import ./chain { Schedule }
import ./dice { Dice, Roll }
import ./marks { Marks, Origin, earlier_of, first_mark, last_mark, later_of, max_reach }
import ./metropolis { Target }
import ./route { Neighbors, Route }
import ./strata { Strata }
import ./walker { Strayed, Turn, Undecided, Walker }
import ./xoshiro { Rng }

// What all of a site's narrow batches share.
pub type Course { origin: Origin, route: Route, targets: List<Target> }

// It's none if the curves are too wide or too far apart for marks.
pub fn Course.of(strata: Strata) -> Course? {
  var first: Year = calendar.last_year, last: Year = calendar.first_year
  var targets = List<Target>()
  for layer in strata.layers {
    for sample in layer.samples {
      extent = sample.likelihood.extent()
      (first, last) = (min(first, extent.0), max(last, extent.1))
      targets.push(Target.of(sample.likelihood))
    }
  }

  spare = (last_mark - first_mark) - (last - first)
  if targets.is_empty() or spare < 0 { return none }
  if targets.any(target => target.reaches.any(reach => reach > max_reach)) { return none }
  Course { origin: first - spare / 2 - first_mark, route: Route.of(strata), targets }
}

// Copying the first row lane by lane, and not as a whole, keeps it in a register.
inline fn floor_over(route: Route, below: Neighbors, tops: [Marks]) -> Marks {
  var floor = [u16(0); lanes]
  for k in 0..lanes { floor[k] = tops[below.first][k] }
  if below.rest_from != below.rest_to {
    for slot in route.rest_of(below) { floor = later_of(floor, tops[slot]) }
  }

  floor
}

inline fn ceiling_under(route: Route, above: Neighbors, bottoms: [Marks]) -> Marks {
  var ceiling = [u16(0); lanes]
  for k in 0..lanes { ceiling[k] = bottoms[above.first][k] }
  if above.rest_from != above.rest_to {
    for slot in route.rest_of(above) { ceiling = earlier_of(ceiling, bottoms[slot]) }
  }

  ceiling
}

// A stop's *top* is the latest date in it or beneath it, and its *bottom* is the earliest in it or
// above it. Both go by slot. `steps` has been rolled for the next sample.
type Chains {
  dice: Dice,
  steps: Roll,
  walkers: List<Walker>,
  tops: List<Marks>,
  bottoms: List<Marks>,
}

fn Chains.new(strata: Strata, course: Course, first_seed: u64) -> Chains {
  var walkers = course.targets.map(target => Walker(target)), rngs = [Rng(0); lanes]
  for lane in 0..lanes {
    rngs[lane] = Rng(first_seed + u64(lane))
    for sample, year in chain.starting_dates(strata, edit rngs[lane]).flatten() {
      walkers[sample].start_at(lane, u16(year - course.origin))
    }
  }

  var bottoms = List<Marks>.filled(course.route.stops.size + 1, [u16.max_value(); lanes])
  for at, stop in course.route.stops {
    for walker in walkers[stop.samples_from..stop.samples_to] {
      bottoms[at + 1] = earlier_of(bottoms[at + 1], walker.marks)
    }
  }

  var dice = Dice.of(rngs)
  steps = dice.roll()
  Chains { dice, steps, walkers, tops: List.filled(bottoms.size, [0; lanes]), bottoms }
}

// Goes from the bottom up, so the bottoms that set a stop's ceiling are still those of the last
// sweep. Only the junctions need theirs brought down to them.
simd fn Chains.sweep(edit self, course: Course, sweep: Size) {
  require @tops.size == @bottoms.size == course.route.stops.size + 1,
    @walkers.size == course.targets.size

  route = course.route
  for slot in route.junctions {
    @bottoms[slot] = ceiling_under(route, route.stops[slot - 1].above, @bottoms)
  }

  var dice = copy @dice, steps = copy @steps
  for at, stop in route.stops {
    floor = floor_over(route, stop.below, @tops)
    ceiling = ceiling_under(route, stop.above, @bottoms)
    var top = floor, bottom = ceiling
    for sample in stop.samples_from..stop.samples_to {
      // Each stage of a move waits for the one before, so the dice are rolled in between.
      edit walker = @walkers[sample]
      proposed = walker.propose(sweep, floor, ceiling, steps)
      chances = dice.roll()
      heights = walker.heights_at(proposed)
      steps = dice.roll()
      turn = Turn { sweep, floor, ceiling, proposed, chances }

      // The compiler takes a failure to be rare, and so keeps its registers for the common case.
      // The calls that follow one have their own Turns, which lets the first stay out of memory.
      walker.nudge_by_sketch(turn, heights) catch Undecided(_) {
        (target, origin) = (course.targets[sample], course.origin)
        second = Turn { sweep, floor, ceiling, proposed, chances }
        if not walker.try_mixture(target, origin, second) {
          walker.nudge_exactly(target, origin, Turn { sweep, floor, ceiling, proposed, chances })
        }

        (top, bottom) = (later_of(top, walker.marks), earlier_of(bottom, walker.marks))
        continue
      }

      (top, bottom) = (later_of(top, walker.marks), earlier_of(bottom, walker.marks))
    }

    (@tops[at + 1], @bottoms[at + 1]) = (top, bottom)
  }

  @dice.set(dice)
  @steps.set(steps)
}

// A kept set of dates from each lane. Its samples are numbered from the bottom layer up.
pub type Kept = narrow(origin: Origin, walkers: [Walker]) | wide(rows: [Row])

pub inline fn Kept.row(self, sample: Size) -> Row {
  match self {
    :narrow(origin, walkers) => {
      var row: Row = [0; lanes]
      for k in 0..lanes { row[k] = origin + i32(walkers[sample].marks[k]) }
      row
    }
    :wide(rows) => rows[sample]
  }
}

// Returns how many sets it kept, which is too few if a date strayed.
fn run_narrow(
  strata: Strata,
  course: Course,
  schedule: Schedule,
  first_seed: u64,
  keep: fn(Kept),
) -> Int {
  var chains = Chains(strata, course, first_seed)
  for set in 0..schedule.discard + schedule.keep {
    for sweep in set * schedule.sweeps..(set + 1) * schedule.sweeps {
      chains.sweep(course, sweep) catch Strayed(_) { return max(set - schedule.discard, 0) }
    }

    if set >= schedule.discard { keep(:narrow(course.origin, chains.walkers)) }
  }

  schedule.keep
}

// Does what batch.run does. If a date strays, that starts over, and supplies the rest of the sets.
pub fn run(strata: Strata, course: Course?, schedule: Schedule, first_seed: u64, keep: fn(Kept)) {
  done = if course is some(known) {
    run_narrow(strata, known, schedule, first_seed, keep)
  } else {
    0
  }

  if done == schedule.keep { return }

  var set = 0
  batch.run(strata, schedule, first_seed, rows => {
    if set >= done { keep(:wide(rows.flatten())) }
    set += 1
  })
}
