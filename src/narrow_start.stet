// Setting a narrow batch's chains at their starts.
part of narrow

fn starting_walkers(
  strata: Strata,
  course: Course,
  first_seed: u64,
  edit rngs: [Rng; lanes],
) -> List<Walker> {
  spec models = Models { strata, first_seed }
  proved require course.follows(strata)
  claim are_in_order(strata, result)
  claim result.size == course.targets.size
    and every at in 0..course.route.stops.size { course.has_stop_at(models, 0, at, result) }
  claim every k in 0..lanes { rngs[k] == models.lane(k).rng(0, 0) }

  var walkers = course.targets.map(target => Walker(target))
  spec var starts = List<Dates>()
  for lane in 0..lanes {
    invariant starts.size == lane
      and (lane == 0 or strata.first_sample(strata.layers.size) <= walkers.size)

    // The dates that have been filled in so far all fit the narrow lanes.
    invariant walkers.size == course.targets.size and every sample, walker in walkers {
      walker.is_fresh(course.targets[sample])
        and every k in 0..lane { first_mark <= walker.marks[k] <= last_mark }
    }

    start = chain.start(strata, first_seed + u64(lane))
    rngs[lane] = start.rng
    dates = start.dates
    proof flatten_goes_by_number(strata, dates, dates.size)
    start_lane(edit walkers, course.origin, lane, dates.flatten())
    spec starts.push(dates)
  }

  proof lanes_are_in_order(strata, course.origin, walkers, starts)
  prove every at in 0..course.route.stops.size { course.has_stop_at(models, 0, at, walkers) } by {
    stop_has_started(course, models, walkers, starts, at)
  }

  walkers
}

fn start_lane(edit walkers: [Walker], origin: Origin, lane: Size, years: [Year]) {
  require lane < lanes and years.size == walkers.size
  claim every sample, walker in walkers {
    every k in 0..lanes {
      walker.marks[k]
        == if k == lane { years[sample] - origin } else { (old walkers)[sample].marks[k] }
    }
  }

  claim every sample, walker in walkers {
    first_mark <= walker.marks[lane] <= last_mark and every target: Target {
      if (old walkers)[sample].is_fresh(target) { walker.is_fresh(target) }
    }
  }

  for sample, year in years { walkers[sample].start_at(lane, u16(year - origin)) }
}

// The stops' tops and bottoms.
fn fences_around(
  strata: ProofOnly<Strata>,
  route: Route,
  walkers: [Walker],
) -> (List<Marks>, List<Marks>) {
  proved require route.follows(strata) and are_in_order(strata, walkers)
  claim is_fenced(route, walkers, result.0, result.1)
  claim every at, stop in route.stops { touches(stop, walkers, result.1[at + 1]) }

  var tops = List<Marks>.filled(route.stops.size + 1, [0; lanes])
  var bottoms = List<Marks>.filled(tops.size, [u16.max_value(); lanes])
  for at, stop in route.stops {
    // No top is later than a date above it, because the chains start in order.
    invariant every done in 0..at {
      is_under(strata, walkers, route.outline.visits[done].layer, tops[done + 1])
    }

    invariant every done in 0..at {
      is_within(route.stops[done], walkers, bottoms[done + 1], tops[done + 1])
    }

    invariant every done in 0..at {
      every lower in route.outline.visits[done].below {
        is_no_later(tops[lower], bottoms[done + 1])
      }
    }

    floor = floor_over(route, at, tops)
    spec layer = route.outline.visits[at].layer
    proof floor_is_under(strata, route, walkers, tops, at, floor)
    var top = floor, bottom = [u16.max_value(); lanes]
    for sample in stop.samples_from..stop.samples_to {
      invariant every k in 0..lanes {
        if sample == stop.samples_from {
          bottom[k] == u16.max_value()
        } else {
          any done in stop.samples_from..sample { bottom[k] == walkers[done].marks[k] }
        }
      }

      invariant is_under(strata, walkers, layer, top)
        and is_no_later(floor, top)
        and is_no_later(floor, bottom)
      invariant every done in stop.samples_from..sample {
        is_between(walkers[done].marks, bottom, top)
      }

      (top, bottom) =
        (later_of(top, walkers[sample].marks), earlier_of(bottom, walkers[sample].marks))
    }

    (tops[at + 1], bottoms[at + 1]) = (top, bottom)
  }

  (tops, bottoms)
}

fn Chains.new(strata: Strata, course: Course, first_seed: u64) -> Chains {
  proved require course.follows(strata)
  claim is_fenced(course.route, result.walkers, result.tops, result.bottoms)
  claim result.is_at(course, Models { strata, first_seed }, 0)

  var rngs = [Rng(0); lanes]
  walkers = starting_walkers(strata, course, first_seed, edit rngs)
  (tops, bottoms) = fences_around(proof_only(strata), course.route, walkers)
  var dice = Dice.of(rngs)
  steps = dice.roll()
  Chains { dice, steps, walkers, tops, bottoms }
}
