// A batch of chains whose dates are 16-bit marks, so that all 32 fit one AVX-512 vector. It gives
// exactly what batch.stet gives, and leaves to that module the sites whose dates don't fit.
import ./batch { Row, lanes }
import ./calendar { Year }
import ./chain { Schedule }
import ./dice { Dice, Roll }
import ./marks {
  Marks, Origin, earlier_of, first_mark, is_between, is_no_later, last_mark, later_of, max_reach,
}
import ./metropolis { Target }
import ./outline { Slot, joins_are_orderings }
import ./route { Route, Stop }
import ./strata { Dates, Strata, samples_count_up, flatten_goes_by_number, lies_over_carries_on }
import ./walker { Strayed, Turn, Undecided, Walker }
import ./xoshiro { Rng }

part proofs/narrow

// What all of a site's narrow batches share.
pub type Course { origin: Origin, route: Route, targets: List<Target> }

pub spec fn Course.follows(self, strata: Strata) -> Bool { @route.follows(strata) }

// It's none if the curves are too wide or too far apart for marks.
pub fn Course.of(strata: Strata) -> Course? {
  claim if result is some(course) { course.follows(strata) }

  var first: Year = calendar.last_year, last: Year = calendar.first_year
  var targets = List<Target>()
  for layer in strata.layers {
    for sample in layer.samples {
      extent = sample.likelihood.extent()
      (first, last) = (min(first, extent.0), max(last, extent.1))
      targets.push(Target.of(sample.likelihood))
    }
  }

  spare = (last_mark - first_mark) - (last - first)
  if targets.is_empty() or spare < 0 { return none }
  if targets.any(target => target.reaches.any(reach => reach > max_reach)) { return none }
  Course { origin: first - spare / 2 - first_mark, route: Route.of(strata), targets }
}

// Copying the first row lane by lane, and not as a whole, keeps it in a register.
inline fn floor_over(route: Route, at: Size, tops: [Marks]) -> Marks {
  proved require at < route.stops.size and tops.size == route.stops.size + 1
  claim is_latest_of(result, route.outline.visits[at].below, tops)

  below = route.stops[at].below
  spec slots = route.outline.visits[at].below
  var floor = [u16(0); lanes]
  for k in 0..lanes { floor[k] = tops[below.first][k] }
  if below.rest_from != below.rest_to {
    for count, slot in route.rest_of(below) {
      invariant is_latest_of(floor, slots[..count + 1], tops)

      floor = later_of(floor, tops[slot])
    }
  }

  floor
}

inline fn ceiling_under(route: Route, at: Size, bottoms: [Marks]) -> Marks {
  proved require at < route.stops.size and bottoms.size == route.stops.size + 1
  claim is_earliest_of(result, route.aboves[at], bottoms)

  above = route.stops[at].above
  spec slots = route.aboves[at]
  var ceiling = [u16(0); lanes]
  for k in 0..lanes { ceiling[k] = bottoms[above.first][k] }
  if above.rest_from != above.rest_to {
    for count, slot in route.rest_of(above) {
      invariant is_earliest_of(ceiling, slots[..count + 1], bottoms)

      ceiling = earlier_of(ceiling, bottoms[slot])
    }
  }

  ceiling
}

// A stop's *top* is the latest date in it or beneath it, and its *bottom* is the earliest in it or
// above it. Both go by slot. `steps` has been rolled for the next sample.
type Chains {
  dice: Dice,
  steps: Roll,
  walkers: List<Walker>,
  tops: List<Marks>,
  bottoms: List<Marks>,
}

fn starting_walkers(
  strata: Strata,
  course: Course,
  first_seed: u64,
  edit rngs: [Rng; lanes],
) -> List<Walker> {
  claim are_in_order(strata, result)

  var walkers = course.targets.map(target => Walker(target))
  spec var starts = List<Dates>()
  for lane in 0..lanes {
    invariant starts.size == lane
      and (lane == 0 or strata.first_sample(strata.layers.size) <= walkers.size)
    invariant every k, dates in starts {
      strata.is_shape_of(dates)
        and strata.is_obeyed_by(dates)
        and lane_has(strata, course.origin, walkers, k, dates)
    }

    start = chain.start(strata, first_seed + u64(lane))
    rngs[lane] = start.rng
    dates = start.dates
    proof flatten_goes_by_number(strata, dates, dates.size)
    start_lane(edit walkers, course.origin, lane, dates.flatten())
    spec starts.push(dates)
  }

  proof lanes_are_in_order(strata, course.origin, walkers, starts)
  walkers
}

fn start_lane(edit walkers: [Walker], origin: Origin, lane: Size, years: [Year]) {
  require lane < lanes and years.size == walkers.size
  claim every sample, walker in walkers {
    every k in 0..lanes {
      walker.marks[k]
        == if k == lane { years[sample] - origin } else { (old walkers)[sample].marks[k] }
    }
  }

  for sample, year in years { walkers[sample].start_at(lane, u16(year - origin)) }
}

// The stops' tops and bottoms.
fn fences_around(
  strata: ProofOnly<Strata>,
  route: Route,
  walkers: [Walker],
) -> (List<Marks>, List<Marks>) {
  proved require route.follows(strata) and are_in_order(strata, walkers)
  claim is_fenced(route, walkers, result.0, result.1)

  var tops = List<Marks>.filled(route.stops.size + 1, [0; lanes])
  var bottoms = List<Marks>.filled(tops.size, [u16.max_value(); lanes])
  for at, stop in route.stops {
    invariant tops.size == bottoms.size == route.stops.size + 1
    invariant every k in 0..lanes { tops[0][k] == 0 and bottoms[0][k] == u16.max_value() }
    invariant rise_to(route, tops, at)
    invariant every done in 0..at {
      is_under(strata, walkers, route.outline.visits[done].layer, tops[done + 1])
    }

    invariant every done in 0..at {
      is_within(route.stops[done], walkers, bottoms[done + 1], tops[done + 1])
    }

    invariant every done in 0..at {
      every lower in route.outline.visits[done].below {
        is_no_later(tops[lower], bottoms[done + 1])
      }
    }

    floor = floor_over(route, at, tops)
    spec layer = route.outline.visits[at].layer
    proof floor_is_under(strata, route, walkers, tops, at, floor)
    var top = floor, bottom = [u16.max_value(); lanes]
    for sample in stop.samples_from..stop.samples_to {
      invariant is_under(strata, walkers, layer, top)
        and is_no_later(floor, top)
        and is_no_later(floor, bottom)
      invariant every done in stop.samples_from..sample {
        is_between(walkers[done].marks, bottom, top)
      }

      (top, bottom) =
        (later_of(top, walkers[sample].marks), earlier_of(bottom, walkers[sample].marks))
    }

    (tops[at + 1], bottoms[at + 1]) = (top, bottom)
  }

  (tops, bottoms)
}

fn Chains.new(strata: Strata, course: Course, first_seed: u64) -> Chains {
  proved require course.follows(strata)
  claim is_fenced(course.route, result.walkers, result.tops, result.bottoms)

  var rngs = [Rng(0); lanes]
  walkers = starting_walkers(strata, course, first_seed, edit rngs)
  (tops, bottoms) = fences_around(proof_only(strata), course.route, walkers)
  var dice = Dice.of(rngs)
  steps = dice.roll()
  Chains { dice, steps, walkers, tops, bottoms }
}

// A junction has no dates of its own, so its bottom is its ceiling.
inline fn bring_down(
  route: Route,
  edit bottoms: [Marks],
  walkers: ProofOnly<List<Walker>>,
  tops: ProofOnly<List<Marks>>,
) {
  proved require is_fenced(route, walkers, tops, bottoms)
  claim is_fenced(route, walkers, tops, bottoms) and rise_from(route, bottoms, 1)

  for count, slot in route.junctions {
    invariant is_fenced(route, walkers, tops, bottoms)
    invariant every done in route.junctions[..count] {
      every upper in route.aboves[done - 1] { is_no_later(bottoms[done], bottoms[upper]) }
    }

    bottoms[slot] = ceiling_under(route, slot - 1, bottoms)
  }

  prove every at, visit in route.outline.visits {
    every lower in visit.below { is_no_later(bottoms[lower], bottoms[at + 1]) }
  } by {
    stop = route.stops[lower - 1]
    if stop.samples_from < stop.samples_to {
      prove is_between(walkers[stop.samples_from].marks, bottoms[lower], tops[lower])
    } else {
      prove route.junctions.has(lower) and route.aboves[lower - 1].has(u32(at + 1))
    }
  }
}

// Goes from the bottom up, so the bottoms that set a stop's ceiling are still those of the last
// sweep. Only the junctions need theirs brought down to them.
simd fn Chains.sweep(edit self, course: Course, sweep: Size) {
  require @tops.size == @bottoms.size == course.route.stops.size + 1,
    @walkers.size == course.targets.size
  proved require is_fenced(course.route, @walkers, @tops, @bottoms)
  claim if succeeds { is_fenced(course.route, @walkers, @tops, @bottoms) }

  route = course.route
  bring_down(route, edit @bottoms, proof_only(@walkers), proof_only(@tops))

  var dice = copy @dice, steps = copy @steps
  for at, stop in route.stops {
    invariant samples_are_fenced(route, @walkers, @tops, @bottoms)
    invariant stops_are_apart(route, @tops, @bottoms)
    invariant rise_from(route, @bottoms, at + 1) and rise_to(route, @tops, at)

    floor = floor_over(route, at, @tops)
    ceiling = ceiling_under(route, at, @bottoms)
    proof limits_leave_room(route, @tops, @bottoms, at, floor, ceiling)
    spec before = @walkers
    var top = floor, bottom = ceiling
    for sample in stop.samples_from..stop.samples_to {
      invariant @walkers.size == before.size
      invariant every other in 0..@walkers.size {
        stop.samples_from <= other < sample or @walkers[other].marks == before[other].marks
      }

      invariant is_no_later(floor, bottom) and is_no_later(floor, top) and is_no_later(top, ceiling)
      invariant every done in stop.samples_from..sample {
        is_between(@walkers[done].marks, bottom, top)
      }

      prove is_between(@walkers[sample].marks, floor, ceiling)

      // Each stage of a move waits for the one before, so the dice are rolled in between.
      edit walker = @walkers[sample]
      proposed = walker.propose(sweep, floor, ceiling, steps)
      chances = dice.roll()
      heights = walker.heights_at(proposed)
      steps = dice.roll()
      turn = Turn { sweep, floor, ceiling, proposed, chances }

      // The compiler takes a failure to be rare, and so keeps its registers for the common case.
      // The calls that follow one have their own Turns, which lets the first stay out of memory.
      walker.nudge_by_sketch(
        turn,
        heights,
        proof_only(course.targets[sample]),
        proof_only(course.origin),
      ) catch Undecided(_) {
        (target, origin) = (course.targets[sample], course.origin)
        second = Turn { sweep, floor, ceiling, proposed, chances }
        if not walker.try_mixture(target, origin, second) {
          walker.nudge_exactly(target, origin, Turn { sweep, floor, ceiling, proposed, chances })
        }

        (top, bottom) = (later_of(top, walker.marks), earlier_of(bottom, walker.marks))
        continue
      }

      (top, bottom) = (later_of(top, walker.marks), earlier_of(bottom, walker.marks))
    }

    proof stop_stays_apart(route, @tops, @bottoms, at, floor, ceiling, top, bottom)
    (@tops[at + 1], @bottoms[at + 1]) = (top, bottom)
  }

  @dice.set(dice)
  @steps.set(steps)
}

// A set of dates from each lane. Its samples are numbered from the bottom layer up.
type LaneDates = narrow(origin: Origin, walkers: [Walker]) | wide(rows: [Row])

// A set that the chains have kept.
pub type Kept { dates: LaneDates, strata: ProofOnly<Strata> }
  // Whichever lanes it comes from, it can't break an ordering.
  claim @dates.obeys(@strata)

pub inline fn Kept.row(self, sample: Size) -> Row { @dates.row(sample) }

inline fn LaneDates.row(self, sample: Size) -> Row {
  match self {
    :narrow(origin, walkers) => {
      var row: Row = [0; lanes]
      for k in 0..lanes { row[k] = origin + i32(walkers[sample].marks[k]) }
      row
    }
    :wide(rows) => rows[sample]
  }
}

spec fn LaneDates.size(self) -> Int {
  match self {
    :narrow(_, walkers) => walkers.size
    :wide(rows) => rows.size
  }
}

// Whether, in every lane, no sample is older than one in a layer beneath it.
spec fn LaneDates.obeys(self, strata: Strata) -> Bool {
  every upper in 0..strata.layers.size {
    every lower in 0..upper {
      if strata.lies_over(upper, lower) {
        every later in strata.first_sample(upper)..strata.first_sample(upper + 1) {
          every earlier in strata.first_sample(lower)..strata.first_sample(lower + 1) {
            later < @size() and earlier < @size() and batch.is_no_later(@row(earlier), @row(later))
          }
        }
      }
    }
  }
}

// Returns how many sets it kept, which is too few if a date strayed.
fn run_narrow(
  strata: Strata,
  course: Course,
  schedule: Schedule,
  first_seed: u64,
  keep: fn(Kept),
) -> Int {
  proved require course.follows(strata)

  var chains = Chains(strata, course, first_seed)
  for set in 0..schedule.discard + schedule.keep {
    invariant is_fenced(course.route, chains.walkers, chains.tops, chains.bottoms)

    for sweep in set * schedule.sweeps..(set + 1) * schedule.sweeps {
      invariant is_fenced(course.route, chains.walkers, chains.tops, chains.bottoms)

      chains.sweep(course, sweep) catch Strayed(_) { return max(set - schedule.discard, 0) }
    }

    proof fences_keep_order(strata, course.route, chains.walkers, chains.tops, chains.bottoms)
    proof narrow_set_obeys(strata, course.origin, chains.walkers)
    if set >= schedule.discard {
      keep(Kept { dates: :narrow(course.origin, chains.walkers), strata: proof_only(strata) })
    }
  }

  schedule.keep
}

fn keep_wide(wide: batch.Kept, keep: fn(Kept)) {
  flat = wide.rows.flatten()
  proof wide_set_obeys(wide.models.strata, wide.rows, flat)
  keep(Kept { dates: :wide(flat), strata: proof_only(wide.models.strata) })
}

// Does what batch.run does. If a date strays, that starts over, and supplies the rest of the sets.
pub fn run(strata: Strata, course: Course?, schedule: Schedule, first_seed: u64, keep: fn(Kept)) {
  proved require if course is some(known) { known.follows(strata) }

  done = if course is some(known) {
    run_narrow(strata, known, schedule, first_seed, keep)
  } else {
    0
  }

  if done == schedule.keep { return }

  batch.run(strata, schedule, first_seed, wide => {
    if wide.number >= done { keep_wide(wide, keep) }
  })
}
