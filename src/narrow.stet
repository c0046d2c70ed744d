// A batch of chains whose dates are 16-bit marks, so that all 32 fit one AVX-512 vector. It gives
// exactly what batch.stet gives, and leaves to that module the sites whose dates don't fit, and
// those that have a bounded phase.
import ./batch { Row, lanes }
import ./calendar { Year }
import ./chain { Schedule }
import ./dice { Dice, Roll }
import ./marks {
  Marks, Origin, earlier_of, first_mark, is_between, is_no_later, last_mark, later_of, max_reach,
}
import ./metropolis { Target }
import ./model as formula { Models, moved, sweeps_before, target_of }
import ./outline { Slot, ceiling_goes_by_stops, floor_goes_by_stops, joins_are_orderings }
import ./route { Route, Stop, no_sample_is_passed }
import ./strata { Dates, Strata, flatten_goes_by_number, lies_over_carries_on }
import ./walker { Strayed, Attempt, Undecided, Walker, estimates_hold }
import ./xoshiro { Rng }

part narrow_kept, narrow_start, proofs/narrow, proofs/narrow_seeds

// What all of a site's narrow batches share.
pub type Course { origin: Origin, route: Route, targets: List<Target> }

pub spec fn Course.follows(self, strata: Strata) -> Bool {
  @route.follows(strata) and @has_targets_of(strata)
}

// It's none if the curves are too wide or too far apart for marks, or there's a bounded phase,
// whose start and end have no curves to keep them near.
pub fn Course.of(strata: Strata) -> Course? {
  claim if result is some(course) { course.follows(strata) }

  if not strata.bounded.is_empty() { return none }

  var first: Year = calendar.last_year, last: Year = calendar.first_year
  for layer in strata.layers {
    for sample in layer.samples {
      extent = sample.likelihood.extent()
      (first, last) = (min(first, extent.0), max(last, extent.1))
    }
  }

  by_layer = chain.targets_of(strata)
  proof flatten_goes_by_number(strata, by_layer, by_layer.size)
  targets = by_layer.flatten()
  spare = (last_mark - first_mark) - (last - first)
  if targets.is_empty() or spare < 0 { return none }
  if targets.any(target => target.reaches.any(reach => reach > max_reach)) { return none }
  Course { origin: first - spare / 2 - first_mark, route: Route.of(strata), targets }
}

// Copying the first row lane by lane, and not as a whole, keeps it in a register.
inline fn floor_over(route: Route, at: Size, tops: [Marks]) -> Marks {
  proved require at < route.stops.size and tops.size == route.stops.size + 1
  claim is_latest_of(result, route.outline.visits[at].below, tops)

  below = route.stops[at].below
  spec slots = route.outline.visits[at].below
  var floor = [u16(0); lanes]
  for k in 0..lanes { floor[k] = tops[below.first][k] }
  if below.rest_from != below.rest_to {
    for count, slot in route.rest_of(below) {
      invariant is_latest_of(floor, slots[..count + 1], tops)

      floor = later_of(floor, tops[slot])
    }
  }

  floor
}

inline fn ceiling_under(route: Route, at: Size, bottoms: [Marks]) -> Marks {
  proved require at < route.stops.size and bottoms.size == route.stops.size + 1
  claim is_earliest_of(result, route.aboves[at], bottoms)

  above = route.stops[at].above
  spec slots = route.aboves[at]
  var ceiling = [u16(0); lanes]
  for k in 0..lanes { ceiling[k] = bottoms[above.first][k] }
  if above.rest_from != above.rest_to {
    for count, slot in route.rest_of(above) {
      invariant is_earliest_of(ceiling, slots[..count + 1], bottoms)

      ceiling = earlier_of(ceiling, bottoms[slot])
    }
  }

  ceiling
}

// A stop's *top* is the latest date in it or beneath it, and its *bottom* is the earliest in it or
// above it. Both go by slot. `steps` has been rolled for the next sample.
type Chains {
  dice: Dice,
  steps: Roll,
  walkers: List<Walker>,
  tops: List<Marks>,
  bottoms: List<Marks>,
}

// A junction has no dates of its own, so its bottom is its ceiling.
inline fn bring_down(
  route: Route,
  edit bottoms: [Marks],
  walkers: ProofOnly<List<Walker>>,
  tops: ProofOnly<List<Marks>>,
) {
  proved require is_fenced(route, walkers, tops, bottoms)
  claim is_fenced(route, walkers, tops, bottoms) and rise_from(route, bottoms, 1)
  claim bottoms.size == (old bottoms).size and every at, stop in route.stops {
    if stop.samples_from == stop.samples_to {
      is_earliest_of(bottoms[at + 1], route.aboves[at], bottoms)
    } else {
      bottoms[at + 1] == (old bottoms)[at + 1]
    }
  }

  for count, slot in route.junctions {
    invariant is_fenced(route, walkers, tops, bottoms)
    invariant every done in route.junctions[..count] {
      is_earliest_of(bottoms[done], route.aboves[done - 1], bottoms)
    }

    proof aboves_are_higher(route)
    bottoms[slot] = ceiling_under(route, slot - 1, bottoms)
  }

  prove every at, visit in route.outline.visits {
    every lower in visit.below { is_no_later(bottoms[lower], bottoms[at + 1]) }
  } by {
    stop = route.stops[lower - 1]
    if stop.samples_from < stop.samples_to {
      prove is_between(walkers[stop.samples_from].marks, bottoms[lower], tops[lower])
    }
  }
}

// Gives a sample its turn, and returns its marks. `steps` has been rolled for it, and is left
// rolled for the next.
inline fn Course.nudge(
  self,
  sample: Size,
  edit walker: Walker,
  sweep: Size,
  floor: Marks,
  ceiling: Marks,
  edit dice: Dice,
  edit steps: Roll,
  place: ProofOnly<Place>,
) -> Marks {
  proved require is_between(walker.marks, floor, ceiling)
  proved require @has_target(place, sample)
  proved require if estimates_hold_for(place.models.strata) {
    @has_walker_at(place, sweep, sample, walker)
      and @has_limits(place, sweep, floor, ceiling)
      and are_rolled(place.models, sweep, sample, dice, steps)
  }

  claim if succeeds {
    result == walker.marks and is_between(result, floor, ceiling)
  }

  claim if succeeds and estimates_hold_for(place.models.strata) {
    @has_walker_at(place, sweep + 1, sample, walker)
      and are_rolled(place.models, sweep, sample + 1, dice, steps)
  }

  // Each stage of a move waits for the one before, so the dice are rolled in between.
  proposed = walker.propose(sweep, floor, ceiling, steps)
  chances = dice.roll()
  heights = walker.heights_at(proposed)
  spec first_steps = steps
  steps = dice.roll()
  attempt = Attempt { sweep, floor, ceiling, proposed, chances }
  proof if estimates_hold_for(place.models.strata) {
    answers_are_exact(self, place, sample, walker, attempt, first_steps)
  }

  // The compiler takes a failure to be rare, and so keeps its registers for the common case.
  // The calls that follow one have their own Turns, which lets the first stay out of memory.
  walker.nudge_by_sketch(
    attempt,
    heights,
    proof_only(@targets[sample]),
    proof_only(@origin),
  ) catch Undecided(_) {
    target = @targets[sample]
    second = Attempt { sweep, floor, ceiling, proposed, chances }
    if not walker.try_mixture(target, @origin, second) {
      walker.nudge_exactly(target, @origin, Attempt { sweep, floor, ceiling, proposed, chances })
    }

    return walker.marks
  }

  walker.marks
}

// Gives each of a stop's samples its turn, and returns the stop's top and bottom.
inline fn Course.nudge_stop(
  self,
  stop: Stop,
  edit walkers: [Walker],
  sweep: Size,
  floor: Marks,
  ceiling: Marks,
  edit dice: Dice,
  edit steps: Roll,
  place: ProofOnly<Place>,
) -> (Marks, Marks) {
  spec holds = estimates_hold_for(place.models.strata)
  proved require is_no_later(floor, ceiling) and is_within(stop, walkers, floor, ceiling)
  proved require place.is_of(stop) and @has_targets_of(place.models.strata)
  proved require if holds {
    @has_walkers_at(place, sweep, stop, walkers)
      and @has_limits(place, sweep, floor, ceiling)
      and are_rolled(place.models, sweep, stop.samples_from, dice, steps)
  }

  claim if succeeds {
    is_no_later(floor, result.1)
      and is_between(result.0, floor, ceiling)
      and is_within(stop, walkers, result.1, result.0)
      and touches(stop, walkers, result.1)
  }

  claim if succeeds {
    every other, walker in walkers {
      stop.samples_from <= other < stop.samples_to or identical(walker, (old walkers)[other])
    }
  }

  claim if succeeds and holds {
    @has_walkers_at(place, sweep + 1, stop, walkers)
      and are_rolled(place.models, sweep, stop.samples_to, dice, steps)
      and @has_top(place, sweep + 1, result.0)
  }

  var top = floor, bottom = ceiling
  for sample in stop.samples_from..stop.samples_to {
    invariant every done in stop.samples_from..sample {
      is_between(walkers[done].marks, bottom, top)
    }

    invariant every k in 0..lanes {
      if sample == stop.samples_from {
        bottom[k] == ceiling[k]
      } else {
        any done in stop.samples_from..sample { bottom[k] == walkers[done].marks[k] }
      }
    }

    invariant if holds {
      are_rolled(place.models, sweep, sample, dice, steps)
        and every done in stop.samples_from..sample {
          @has_walker_at(place, sweep + 1, done, walkers[done])
        }
    }

    invariant if holds {
      every k in 0..lanes {
        top[k] == @mark_of(
          place.models.lane(k).top_of_first(sweep + 1, place.layer, sample - stop.samples_from)
        )
      }
    }

    row = @nudge(sample, edit walkers[sample], sweep, floor, ceiling, edit dice, edit steps, place)
    (top, bottom) = (later_of(top, row), earlier_of(bottom, row))
  }

  (top, bottom)
}

// Goes from the bottom up, so the bottoms that set a stop's ceiling are still those of the last
// sweep. Only the junctions need theirs brought down to them.
simd fn Chains.sweep(edit self, course: Course, sweep: Size, models: ProofOnly<Models>) {
  spec holds = estimates_hold_for(models.strata)
  require @tops.size == @bottoms.size == course.route.stops.size + 1,
    @walkers.size == course.targets.size
  proved require course.follows(models.strata)
    and is_fenced(course.route, @walkers, @tops, @bottoms)
  proved require if holds { @is_at(course, models, sweep) }
  claim if succeeds { is_fenced(course.route, @walkers, @tops, @bottoms) }
  claim if succeeds and holds { @is_at(course, models, sweep + 1) }

  route = course.route
  bring_down(route, edit @bottoms, proof_only(@walkers), proof_only(@tops))
  proof if holds {
    bottoms_are_exact(course, models, sweep, @walkers, @tops, @bottoms, 0)
  }

  var dice = copy @dice, steps = copy @steps
  for at, stop in route.stops {
    invariant samples_are_fenced(route, @walkers, @tops, @bottoms)
    invariant stops_are_apart(route, @tops, @bottoms)
    invariant rise_from(route, @bottoms, at + 1) and rise_to(route, @tops, at)
    invariant every done in 0..at { touches(route.stops[done], @walkers, @bottoms[done + 1]) }
    invariant if holds {
      are_rolled(models, sweep, route.samples_before(at), dice, steps)
    }

    invariant if holds {
      every done in 0..at {
        course.has_stop_at(models, sweep + 1, done, @walkers)
          and course.has_top(course.place(models, done), sweep + 1, @tops[done + 1])
      }
    }

    invariant if holds {
      every left in at..route.stops.size {
        course.has_stop_at(models, sweep, left, @walkers)
          and course.has_bottom(course.place(models, left), sweep, @bottoms[left + 1])
      }
    }

    floor = floor_over(route, at, @tops)
    ceiling = ceiling_under(route, at, @bottoms)
    proof {
      limits_leave_room(route, @tops, @bottoms, at, floor, ceiling)
      no_sample_is_passed(route, models.strata, at)
      if holds {
        floor_is_exact(course, models, sweep + 1, @tops, at, floor)
        ceiling_is_exact(course, models, sweep, @bottoms, at, ceiling)
      }
    }

    (top, bottom) = course.nudge_stop(
      stop,
      edit @walkers,
      sweep,
      floor,
      ceiling,
      edit dice,
      edit steps,
      proof_only(course.place(models, at)),
    )
    proof stop_stays_apart(route, @tops, @bottoms, at, floor, ceiling, top, bottom)
    (@tops[at + 1], @bottoms[at + 1]) = (top, bottom)
  }

  proof no_sample_is_passed(route, models.strata, route.stops.size)
  @dice.set(dice)
  @steps.set(steps)
}

// Every kept set leaves through here, so that claims can count them.
fn hand_over(kept: Kept, keep: fn(Kept)) { keep(kept) }

// Returns how many sets it kept, which is too few if a date strayed.
fn run_narrow(
  strata: Strata,
  course: Course,
  schedule: Schedule,
  first_seed: u64,
  keep: fn(Kept),
) -> Int {
  spec models = Models { strata, first_seed }
  proved require course.follows(strata)

  // It hands over each of these chains' first sets once, in order.
  claim before hand_over(kept, _) {
    kept.number == hand_over.calls.size
      and kept.schedule == schedule
      and identical(kept.models, models)
  } except [keep]

  claim result == hand_over.calls.size <= schedule.keep except [keep]

  var chains = Chains(strata, course, first_seed)
  for set in 0..schedule.discard + schedule.keep {
    invariant hand_over.calls.size == max(set - schedule.discard, 0)

    for sweep in set * schedule.sweeps..(set + 1) * schedule.sweeps {
      // The order is kept whatever the estimates say.
      invariant is_fenced(course.route, chains.walkers, chains.tops, chains.bottoms)

      // Matching the seeds' chains depends on them.
      invariant if estimates_hold_for(strata) { chains.is_at(course, models, sweep) }

      chains.sweep(course, sweep, proof_only(models)) catch Strayed(_) {
        return max(set - schedule.discard, 0)
      }
    }

    if set < schedule.discard { continue }
    number = set - schedule.discard
    proof {
      fences_keep_order(strata, course.route, chains.walkers, chains.tops, chains.bottoms)
      narrow_set_obeys(strata, course.origin, chains.walkers)
      if estimates_hold_for(strata) {
        narrow_set_is_given(course, models, sweeps_before(schedule, number), chains.walkers)
      }
    }

    dates: LaneDates = :narrow(course.origin, chains.walkers)
    hand_over(
      Kept { dates, number, models: proof_only(models), schedule: proof_only(schedule) },
      keep,
    )
  }

  schedule.keep
}

fn keep_wide(wide: batch.Kept, keep: fn(Kept)) {
  claim before hand_over(kept, _) {
    kept.number == wide.number
      and kept.schedule == wide.schedule
      and identical(kept.models, wide.models)
  } except [keep]

  claim hand_over.calls.size == 1 except [keep]

  flat = wide.rows.flatten()
  proof wide_set_obeys(wide.models.strata, wide.rows, flat)
  proof wide_set_is_given(wide.models, sweeps_before(wide.schedule, wide.number), wide.rows, flat)
  hand_over(
    Kept { dates: :wide(flat), number: wide.number, models: wide.models, schedule: wide.schedule },
    keep,
  )
}

// Does what batch.run does. If a date strays, that starts over, and supplies the rest of the sets.
pub fn run(strata: Strata, course: Course?, schedule: Schedule, first_seed: u64, keep: fn(Kept)) {
  proved require if course is some(known) { known.follows(strata) }

  // The narrow lanes hand over every set, or else the wide ones take up from the very next.
  claim before run_narrow(site, _, plan, seed, _) {
    identical(site, strata) and plan == schedule and seed == first_seed
  } except [keep]

  claim before batch.run(site, plan, seed, skip, _) {
    identical(site, strata)
      and plan == schedule
      and seed == first_seed
      and skip == hand_over.calls.size
  } except [keep]

  claim batch.run.calls.size <= 1 except [keep]
  claim batch.run called or run_narrow returned schedule.keep except [keep]

  done = if course is some(known) {
    run_narrow(strata, known, schedule, first_seed, keep)
  } else {
    0
  }

  if done == schedule.keep { return }

  batch.run(strata, schedule, first_seed, done, wide => keep_wide(wide, keep))
}
