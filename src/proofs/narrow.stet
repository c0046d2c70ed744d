// The terms of the proof that narrow lanes stay in order.
//
// Each stop's bottom and top fence its dates in, and its top is no later than the bottom of any
// stop that's joined to it from above. A sweep only has to keep that true of each join.
part of narrow

// With no slots, it's the ground's row.
spec fn is_latest_of(row: Marks, slots: [Slot], rows: [Marks]) -> Bool {
  if slots.size == 0 { return rows.size > 0 and row == rows[0] }
  (every slot in slots { slot < rows.size and is_no_later(rows[slot], row) })
    and every k in 0..lanes {
      any slot in slots { row[k] == rows[slot][k] }
    }
}

// With no slots, it's the sky's row.
spec fn is_earliest_of(row: Marks, slots: [Slot], rows: [Marks]) -> Bool {
  if slots.size == 0 { return rows.size > 0 and row == rows[0] }
  (every slot in slots { slot < rows.size and is_no_later(row, rows[slot]) })
    and every k in 0..lanes {
      any slot in slots { row[k] == rows[slot][k] }
    }
}

spec fn is_within(stop: Stop, walkers: [Walker], low: Marks, high: Marks) -> Bool {
  every sample in stop.samples_from..stop.samples_to {
    sample < walkers.size and is_between(walkers[sample].marks, low, high)
  }
}

spec fn samples_are_fenced(
  route: Route,
  walkers: [Walker],
  tops: [Marks],
  bottoms: [Marks],
) -> Bool {
  tops.size == bottoms.size == route.stops.size + 1
    and every at, stop in route.stops { is_within(stop, walkers, bottoms[at + 1], tops[at + 1]) }
}

spec fn stops_are_apart(route: Route, tops: [Marks], bottoms: [Marks]) -> Bool {
  tops.size == bottoms.size == route.stops.size + 1
    and (every k in 0..lanes { tops[0][k] == 0 and bottoms[0][k] == u16.max_value() })
    and every at, visit in route.outline.visits {
      every lower in visit.below { is_no_later(tops[lower], bottoms[at + 1]) }
    }
}

// The rows rise along each join whose upper slot is `last` or under.
spec fn rise_to(route: Route, rows: [Marks], last: Int) -> Bool {
  rows.size == route.stops.size + 1 and every at, visit in route.outline.visits {
    every lower in visit.below { at >= last or is_no_later(rows[lower], rows[at + 1]) }
  }
}

// The rows rise along each join whose lower slot is `first` or over.
spec fn rise_from(route: Route, rows: [Marks], first: Int) -> Bool {
  rows.size == route.stops.size + 1 and every at, visit in route.outline.visits {
    every lower in visit.below { lower < first or is_no_later(rows[lower], rows[at + 1]) }
  }
}

spec fn is_fenced(route: Route, walkers: [Walker], tops: [Marks], bottoms: [Marks]) -> Bool {
  samples_are_fenced(route, walkers, tops, bottoms)
    and stops_are_apart(route, tops, bottoms)
    and rise_to(route, tops, route.stops.size)
}

// A stop's floor and ceiling are outside its fences.
proof fn limits_leave_room(
  route: Route,
  tops: [Marks],
  bottoms: [Marks],
  at: Int,
  floor: Marks,
  ceiling: Marks,
) {
  require 0 <= at < route.stops.size
  require stops_are_apart(route, tops, bottoms), rise_from(route, bottoms, at + 1)
  require is_latest_of(floor, route.outline.visits[at].below, tops)
  require is_earliest_of(ceiling, route.aboves[at], bottoms)
  claim is_no_later(floor, bottoms[at + 1]) and is_no_later(bottoms[at + 1], ceiling)
  claim is_no_later(tops[at + 1], ceiling)

  prove every upper in route.aboves[at] {
    is_no_later(tops[at + 1], bottoms[upper]) and is_no_later(bottoms[at + 1], bottoms[upper])
  }
}

proof fn stop_stays_apart(
  route: Route,
  tops: [Marks],
  bottoms: [Marks],
  at: Int,
  floor: Marks,
  ceiling: Marks,
  top: Marks,
  bottom: Marks,
) {
  require 0 <= at < route.stops.size
  require stops_are_apart(route, tops, bottoms)
  require is_latest_of(floor, route.outline.visits[at].below, tops)
  require is_earliest_of(ceiling, route.aboves[at], bottoms)
  require is_no_later(floor, bottom), is_no_later(top, ceiling)
  claim stops_are_apart(route, tops.with_item_at(at + 1, top), bottoms.with_item_at(at + 1, bottom))
}

// Nothing above the layer is earlier than the row.
spec fn is_under(strata: Strata, walkers: [Walker], lower: Int, row: Marks) -> Bool {
  every upper in 0..strata.layers.size {
    if strata.lies_over(upper, lower) {
      every later in strata.first_sample(upper)..strata.first_sample(upper + 1) {
        later < walkers.size and is_no_later(row, walkers[later].marks)
      }
    }
  }
}

spec fn are_in_order(strata: Strata, walkers: [Walker]) -> Bool {
  every lower in 0..strata.layers.size {
    every earlier in strata.first_sample(lower)..strata.first_sample(lower + 1) {
      earlier < walkers.size and is_under(strata, walkers, lower, walkers[earlier].marks)
    }
  }
}

spec fn lane_has(
  strata: Strata,
  origin: Int,
  walkers: [Walker],
  k: Int,
  dates: [List<Year>],
) -> Bool {
  0 <= k < lanes and every at, years in dates {
    every i, year in years {
      sample = strata.first_sample(at) + i
      sample < walkers.size and origin + walkers[sample].marks[k] == year
    }
  }
}

proof fn lanes_are_in_order(
  strata: Strata,
  origin: Int,
  walkers: [Walker],
  sets: [List<List<Year>>],
) {
  require sets.size == lanes
  require every k, dates in sets {
    strata.is_shape_of(dates)
      and strata.is_obeyed_by(dates)
      and lane_has(strata, origin, walkers, k, dates)
  }

  claim are_in_order(strata, walkers)

  prove every at in 0..strata.layers.size {
    every sample in strata.first_sample(at)..strata.first_sample(at + 1) {
      every k in 0..lanes {
        sample < walkers.size
          and origin + walkers[sample].marks[k] == sets[k][at][sample - strata.first_sample(at)]
      }
    }
  }
}

proof fn floor_is_under(
  strata: Strata,
  route: Route,
  walkers: [Walker],
  tops: [Marks],
  at: Int,
  floor: Marks,
) {
  require route.follows(strata), 0 <= at < route.stops.size, tops.size == route.stops.size + 1
  require are_in_order(strata, walkers)
  require every k in 0..lanes { tops[0][k] == 0 }
  require every done in 0..at {
    is_under(strata, walkers, route.outline.visits[done].layer, tops[done + 1])
  }

  require is_latest_of(floor, route.outline.visits[at].below, tops)

  spec layer = route.outline.visits[at].layer
  claim is_under(strata, walkers, layer, floor)
  claim every sample in route.stops[at].samples_from..route.stops[at].samples_to {
    sample < walkers.size and is_no_later(floor, walkers[sample].marks)
  }

  joins_are_orderings(route.outline, strata, at)
  prove every slot in route.outline.visits[at].below {
    every upper in 0..strata.layers.size {
      if strata.lies_over(upper, layer) {
        strata.lies_over(upper, route.outline.visits[slot - 1].layer)
      }
    }
  }
}

// The tops rise through any number of layers, whether or not those are stops.
proof fn tops_rise(
  strata: Strata,
  route: Route,
  tops: [Marks],
  bottoms: [Marks],
  upper: Int,
  lower: Int,
) {
  require route.follows(strata),
    stops_are_apart(route, tops, bottoms),
    rise_to(route, tops, route.stops.size)
  require strata.lies_over(upper, lower)

  spec slots = route.outline.slots
  claim slots[lower] < tops.size
    and slots[upper] < tops.size
    and is_no_later(tops[slots[lower]], tops[slots[upper]])
  claim if route.outline.stops_at(upper) { is_no_later(tops[slots[lower]], bottoms[slots[upper]]) }

  decreases upper

  prove route.outline.covers(strata, upper) and route.outline.covers(strata, lower)
  prove every next in strata.layers[upper].below {
    if strata.lies_over(next, lower) {
      slots[next] < tops.size and is_no_later(tops[slots[lower]], tops[slots[next]])
    }
  } by {
    tops_rise(strata, route, tops, bottoms, next, lower)
  }
}

proof fn fences_keep_order(
  strata: Strata,
  route: Route,
  walkers: [Walker],
  tops: [Marks],
  bottoms: [Marks],
) {
  require route.follows(strata), is_fenced(route, walkers, tops, bottoms)
  claim are_in_order(strata, walkers)

  spec slots = route.outline.slots
  prove every at in 0..strata.layers.size {
    every sample in strata.first_sample(at)..strata.first_sample(at + 1) {
      route.outline.stops_at(at)
        and sample < walkers.size
        and is_between(walkers[sample].marks, bottoms[slots[at]], tops[slots[at]])
    }
  } by {
    prove route.outline.covers(strata, at)
  }

  prove every upper in 0..strata.layers.size {
    every lower in 0..upper {
      if strata.lies_over(upper, lower) and route.outline.stops_at(upper) {
        slots[lower] < tops.size and is_no_later(tops[slots[lower]], bottoms[slots[upper]])
      }
    }
  } by {
    tops_rise(strata, route, tops, bottoms, upper, lower)
  }
}

proof fn narrow_set_obeys(strata: Strata, origin: Origin, walkers: [Walker]) {
  require are_in_order(strata, walkers)
  claim LaneDates.narrow(origin, walkers).obeys(strata)
}

proof fn wide_set_obeys(strata: Strata, rows: [List<Row>], flat: [Row]) {
  require strata.is_shape_of(rows),
    batch.all_obey(strata, rows),
    flat == rows.flat_map(list => list)
  claim LaneDates.wide(flat).obeys(strata)

  flatten_goes_by_number(strata, rows, rows.size)
  prove every at in 0..rows.size {
    every sample in strata.first_sample(at)..strata.first_sample(at + 1) {
      sample < flat.size and flat[sample] == rows[at][sample - strata.first_sample(at)]
    }
  }
}
