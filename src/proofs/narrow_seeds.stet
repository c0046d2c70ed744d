// The terms of the proof that each narrow lane is its seed's chain.
part of narrow

// What that proof assumes. The proof of order doesn't.
pub spec fn estimates_hold_for(strata: Strata) -> Bool {
  opaque

  every at, layer in strata.layers {
    every i in 0..layer.samples.size { estimates_hold(target_of(strata, at, i)) }
  }
}

// One layer, in the chains of a batch.
data Place { models: Models, layer: Size }

spec fn Place.first(self) -> Int { @models.strata.first_sample(@layer) }

spec fn Place.exists(self) -> Bool { @layer < @models.strata.layers.size }

spec fn Place.has(self, sample: Int) -> Bool {
  @exists() and 0 <= sample - @first() < @models.strata.layers[@layer].samples.size
}

spec fn Place.is_of(self, stop: Stop) -> Bool {
  @exists()
    and stop.samples_from == @first()
    and stop.samples_to == @first() + @models.strata.layers[@layer].samples.size
}

spec fn Course.place(self, models: Models, at: Int) -> Place {
  require 0 <= at < @route.stops.size

  Place { models, layer: @route.outline.visits[at].layer }
}

// The open ground and sky are the lowest and highest marks.
spec fn Course.mark_of(self, year: Int) -> Int { max(0, min(year - @origin, 65_535)) }

spec fn Course.has_targets_of(self, strata: Strata) -> Bool {
  strata.bounded.size == 0
    and @targets.size == strata.first_sample(strata.layers.size)
    and (every target in @targets {
      every reach in target.reaches { reach <= max_reach }
    })
    and every at, layer in strata.layers {
      every i in 0..layer.samples.size {
        sample = strata.first_sample(at) + i
        sample < @targets.size and identical(@targets[sample], target_of(strata, at, i))
      }
    }
}

spec fn Course.has_target(self, place: Place, sample: Int) -> Bool {
  place.has(sample)
    and place.models.strata.bounded.size == 0
    and sample < @targets.size
    and identical(
      @targets[sample],
      target_of(place.models.strata, place.layer, sample - place.first()),
    )
}

// Whether the sample has the date in each lane that its seed gives after so many sweeps.
spec fn Course.has_walker_at(self, place: Place, sweeps: Int, sample: Int, walker: Walker) -> Bool {
  opaque

  sweeps >= 0
    and place.has(sample)
    and sample < @targets.size
    and walker.is_ready(@targets[sample], @origin)
    and every k in 0..lanes {
      @origin + walker.marks[k]
        == place.models.lane(k).year(sweeps, place.layer, sample - place.first())
    }
}

spec fn Course.has_walkers_at(
  self,
  place: Place,
  sweeps: Int,
  stop: Stop,
  walkers: [Walker],
) -> Bool {
  every sample in stop.samples_from..stop.samples_to {
    sample < walkers.size and @has_walker_at(place, sweeps, sample, walkers[sample])
  }
}

spec fn Course.has_stop_at(self, models: Models, sweeps: Int, at: Int, walkers: [Walker]) -> Bool {
  0 <= at < @route.stops.size
    and @has_walkers_at(@place(models, at), sweeps, @route.stops[at], walkers)
}

spec fn Course.has_floor(self, place: Place, sweeps: Int, row: Marks) -> Bool {
  sweeps >= 0 and place.exists() and every k in 0..lanes {
    row[k] == @mark_of(place.models.lane(k).floor(sweeps, place.layer))
  }
}

spec fn Course.has_ceiling(self, place: Place, sweeps: Int, row: Marks) -> Bool {
  sweeps >= 0 and place.exists() and every k in 0..lanes {
    row[k] == @mark_of(place.models.lane(k).ceiling(sweeps, place.layer))
  }
}

spec fn Course.has_top(self, place: Place, sweeps: Int, row: Marks) -> Bool {
  sweeps >= 0 and place.exists() and every k in 0..lanes {
    row[k] == @mark_of(place.models.lane(k).top(sweeps, place.layer))
  }
}

spec fn Course.has_bottom(self, place: Place, sweeps: Int, row: Marks) -> Bool {
  sweeps >= 0 and place.exists() and every k in 0..lanes {
    row[k] == @mark_of(place.models.lane(k).bottom(sweeps, place.layer))
  }
}

// The floor has moved in this sweep, and the ceiling hasn't.
spec fn Course.has_limits(self, place: Place, sweep: Int, floor: Marks, ceiling: Marks) -> Bool {
  @has_floor(place, sweep + 1, floor) and @has_ceiling(place, sweep, ceiling)
}

// Whether `steps` has this sample's first random number in each lane, and `dice` has its second
// next.
spec fn are_rolled(models: Models, sweeps: Int, sample: Int, dice: Dice, steps: Roll) -> Bool {
  every k in 0..lanes {
    rng = models.lane(k).rng(sweeps, sample)
    steps.word(k) == rng.output() and dice.lane(k) == rng.stepped()
  }
}

// Whether the row is one of the stop's dates in each lane, if it has any.
spec fn touches(stop: Stop, walkers: [Walker], row: Marks) -> Bool {
  stop.samples_from == stop.samples_to or every k in 0..lanes {
    any sample in stop.samples_from..stop.samples_to {
      sample < walkers.size and row[k] == walkers[sample].marks[k]
    }
  }
}

// Whether they're as their seeds' chains are after so many sweeps.
spec fn Chains.is_at(self, course: Course, models: Models, sweeps: Int) -> Bool {
  are_rolled(models, sweeps, 0, @dice, @steps)
    and @bottoms.size == course.route.stops.size + 1
    and every at, stop in course.route.stops {
      course.has_stop_at(models, sweeps, at, @walkers) and touches(stop, @walkers, @bottoms[at + 1])
    }
}

// Marks give the same proposal as years. Where a limit is past the last mark, the reach is shorter.
proof fn proposal_is_exact(
  course: Course,
  mark: u16,
  floor: Year,
  ceiling: Year,
  reach: metropolis.Reach,
  bits: u32,
) {
  spec (low, high) = (course.mark_of(floor), course.mark_of(ceiling))

  require first_mark <= mark <= last_mark, low <= mark <= high, reach <= max_reach

  spec proposed = metropolis.propose(i32(mark), i32(low), i32(high), reach, bits)
  claim metropolis.propose(course.origin + i32(mark), floor, ceiling, reach, bits)
    == course.origin + proposed
}

proof fn answers_are_exact(
  course: Course,
  place: Place,
  sample: Int,
  walker: Walker,
  attempt: Attempt,
  steps: Roll,
) {
  require estimates_hold_for(place.models.strata), course.has_target(place, sample)
  require course.has_walker_at(place, attempt.sweep, sample, walker),
    course.has_limits(place, attempt.sweep, attempt.floor, attempt.ceiling)
  require is_between(walker.marks, attempt.floor, attempt.ceiling)

  spec target = course.targets[sample]

  require every k in 0..lanes {
    rng = place.models.lane(k).rng(attempt.sweep, sample)
    steps.word(k) == rng.output() and attempt.chances.word(k) == rng.stepped().output()
  }

  require walker.has_proposed(target, attempt, steps)

  claim estimates_hold(target) and walker.is_ready(target, course.origin)
  claim every k in 0..lanes {
    course.origin + attempt.answer(target, course.origin, walker.marks[k], k)
      == place.models.lane(k).year(attempt.sweep + 1, place.layer, sample - place.first())
  }

  prove every k in 0..lanes {
    model = place.models.lane(k)
    course.origin + attempt.answer(target, course.origin, walker.marks[k], k) == moved(
      target,
      course.origin + i32(walker.marks[k]),
      model.floor(attempt.sweep + 1, place.layer),
      model.ceiling(attempt.sweep, place.layer),
      attempt.sweep,
      model.rng(attempt.sweep, sample),
    )
  } by {
    lane = place.models.lane(k)
    proposal_is_exact(
      course,
      walker.marks[k],
      lane.floor(attempt.sweep + 1, place.layer),
      lane.ceiling(attempt.sweep, place.layer),
      target.reaches[attempt.sweep % 4],
      steps.word(k),
    )
  }
}

proof fn aboves_are_higher(route: Route) {
  claim every at, above in route.aboves {
    every slot in above {
      at + 1 < slot <= route.stops.size and route.outline.joins(slot, at + 1)
    }
  }
}

proof fn floor_is_exact(
  course: Course,
  models: Models,
  sweeps: Int,
  tops: [Marks],
  at: Int,
  floor: Marks,
) {
  spec route = course.route

  require route.follows(models.strata),
    sweeps >= 0,
    0 <= at < route.stops.size,
    tops.size == route.stops.size + 1
  require every k in 0..lanes { tops[0][k] == 0 }
  require every done in 0..at {
    course.has_top(course.place(models, done), sweeps, tops[done + 1])
  }

  require is_latest_of(floor, route.outline.visits[at].below, tops)

  claim course.has_floor(course.place(models, at), sweeps, floor)

  prove every k in 0..lanes {
    floor[k] == course.mark_of(models.lane(k).floor(sweeps, route.outline.visits[at].layer))
  } by {
    floor_goes_by_stops(route.outline, models.lane(k), sweeps, at)
    prove every slot in route.outline.visits[at].below {
      tops[slot][k]
        == course.mark_of(models.lane(k).top(sweeps, route.outline.visits[slot - 1].layer))
    }
  }
}

proof fn ceiling_is_exact(
  course: Course,
  models: Models,
  sweeps: Int,
  bottoms: [Marks],
  at: Int,
  ceiling: Marks,
) {
  spec route = course.route

  require route.follows(models.strata),
    sweeps >= 0,
    0 <= at < route.stops.size,
    bottoms.size == route.stops.size + 1
  require every k in 0..lanes { bottoms[0][k] == u16.max_value() }
  require every left in at + 1..route.stops.size {
    course.has_bottom(course.place(models, left), sweeps, bottoms[left + 1])
  }

  require is_earliest_of(ceiling, route.aboves[at], bottoms)

  claim course.has_ceiling(course.place(models, at), sweeps, ceiling)

  aboves_are_higher(route)
  prove every upper in 1..=route.stops.size {
    if route.outline.joins(upper, at + 1) { route.aboves[at].has(u32(upper)) }
  }

  prove every k in 0..lanes {
    ceiling[k] == course.mark_of(models.lane(k).ceiling(sweeps, route.outline.visits[at].layer))
  } by {
    ceiling_goes_by_stops(route.outline, models.lane(k), sweeps, at)
    prove every slot in route.aboves[at] {
      bottoms[slot][k]
        == course.mark_of(models.lane(k).bottom(sweeps, route.outline.visits[slot - 1].layer))
    }
  }
}

// A stop's earliest date is its bottom, however its ceiling has moved since, as that's never
// earlier.
proof fn own_bottom_is_exact(
  course: Course,
  place: Place,
  sweeps: Int,
  stop: Stop,
  walkers: [Walker],
  bottom: Marks,
  top: Marks,
  ceiling: Marks,
) {
  require place.is_of(stop),
    stop.samples_from < stop.samples_to,
    course.has_walkers_at(place, sweeps, stop, walkers)
  require is_within(stop, walkers, bottom, top), touches(stop, walkers, bottom)
  require is_no_later(top, ceiling), course.has_ceiling(place, sweeps, ceiling)
  claim course.has_bottom(place, sweeps, bottom)

  prove every k in 0..lanes {
    bottom[k] == course.mark_of(place.models.lane(k).bottom(sweeps, place.layer))
  } by {
    prove every i in 0..stop.samples_to - stop.samples_from {
      course.origin + walkers[stop.samples_from + i].marks[k]
        == place.models.lane(k).year(sweeps, place.layer, i)
    }
  }
}

// The earliest of these slots' rows in each lane.
spec fn earliest_among(slots: [Slot], rows: [Marks]) -> Marks {
  require rows.size > 0, every slot in slots { slot < rows.size }
  claim is_earliest_of(result, slots, rows)

  if slots.size == 0 { return rows[0] }
  last = rows[slots[slots.size - 1]]
  if slots.size == 1 {
    last
  } else {
    earlier_of(earliest_among(slots[..slots.size - 1], rows), last)
  }
}

proof fn bottoms_are_exact(
  course: Course,
  models: Models,
  sweeps: Int,
  walkers: [Walker],
  tops: [Marks],
  bottoms: [Marks],
  at: Int,
) {
  spec route = course.route

  require route.follows(models.strata), sweeps >= 0, 0 <= at <= route.stops.size
  require samples_are_fenced(route, walkers, tops, bottoms),
    stops_are_apart(route, tops, bottoms),
    rise_from(route, bottoms, 1)
  require every left, stop in route.stops {
    course.has_stop_at(models, sweeps, left, walkers)
      and touches(stop, walkers, bottoms[left + 1])
      and (stop.samples_from < stop.samples_to
        or is_earliest_of(bottoms[left + 1], route.aboves[left], bottoms))
  }

  claim every left in at..route.stops.size {
    course.has_bottom(course.place(models, left), sweeps, bottoms[left + 1])
  }

  decreases route.stops.size - at

  if at < route.stops.size {
    bottoms_are_exact(course, models, sweeps, walkers, tops, bottoms, at + 1)
    stop = route.stops[at]
    if stop.samples_from == stop.samples_to {
      ceiling_is_exact(course, models, sweeps, bottoms, at, bottoms[at + 1])
    } else {
      aboves_are_higher(route)
      ceiling = earliest_among(route.aboves[at], bottoms)
      ceiling_is_exact(course, models, sweeps, bottoms, at, ceiling)
      prove is_no_later(tops[at + 1], ceiling)
      own_bottom_is_exact(
        course,
        course.place(models, at),
        sweeps,
        stop,
        walkers,
        bottoms[at + 1],
        tops[at + 1],
        ceiling,
      )
    }
  }
}

proof fn stop_has_started(
  course: Course,
  models: Models,
  walkers: [Walker],
  starts: [List<List<Year>>],
  at: Int,
) {
  require course.follows(models.strata),
    0 <= at < course.route.stops.size,
    starts.size == lanes,
    walkers.size == course.targets.size
  require every sample, walker in walkers {
    walker.is_fresh(course.targets[sample])
      and every k in 0..lanes { first_mark <= walker.marks[k] <= last_mark }
  }

  require every k, dates in starts {
    models.lane(k).gives(0, dates) and lane_has(models.strata, course.origin, walkers, k, dates)
  }

  claim course.has_stop_at(models, 0, at, walkers)
}

proof fn narrow_set_is_given(course: Course, models: Models, sweeps: Int, walkers: [Walker]) {
  require course.route.follows(models.strata)
  require every at in 0..course.route.stops.size { course.has_stop_at(models, sweeps, at, walkers) }
  claim LaneDates.narrow(course.origin, walkers).are_given(models, sweeps)

  prove every at, layer in models.strata.layers {
    every i in 0..layer.samples.size {
      sample = models.strata.first_sample(at) + i
      sample < walkers.size
        and course.has_walker_at(Place { models, layer: at }, sweeps, sample, walkers[sample])
    }
  } by {
    prove course.route.outline.covers(models.strata, at) and course.route.outline.stops_at(at)
  }
}

proof fn wide_set_is_given(models: Models, sweeps: Int, rows: [List<Row>], flat: [Row]) {
  require batch.are_given(models, sweeps, rows), flat == rows.flat_map(list => list)
  claim LaneDates.wide(flat).are_given(models, sweeps)

  flatten_goes_by_number(models.strata, rows, rows.size)
}
