// How far the other layers let a layer's dates move. Its *floor* is the latest date beneath it, and
// its *ceiling* is the earliest date above it. Both pass through layers that have no samples.
import ./calendar { Year, first_year, last_year }
import ./model as formula { Model }
import ./strata { Dates, Strata }

// Nothing beneath the layer is later than `floor`.
pub spec fn is_floor(strata: Strata, dates: [List<Year>], at: Int, floor: Int) -> Bool {
  every lower in 0..dates.size {
    if strata.lies_over(at, lower) {
      every year in dates[lower] { year <= floor }
    }
  }
}

// Nothing above the layer is earlier than `ceiling`.
pub spec fn is_ceiling(strata: Strata, dates: [List<Year>], at: Int, ceiling: Int) -> Bool {
  every upper in 0..dates.size {
    if strata.lies_over(upper, at) {
      every year in dates[upper] { ceiling <= year }
    }
  }
}

// Nothing in or beneath each of the first layers is later than its top.
pub spec fn are_tops(strata: Strata, dates: [List<Year>], tops: [Year]) -> Bool {
  tops.size <= dates.size and every at, top in tops {
    is_floor(strata, dates, at, top) and every year in dates[at] { year <= top }
  }
}

fn earliest_of(years: [Year], ceiling: Year) -> Year {
  claim result == ceiling or years.has(result)
  claim result <= ceiling and every year in years { result <= year }

  var earliest = ceiling
  for year in years { earliest = min(earliest, year) }
  earliest
}

// A layer's *top* is the latest date in it or beneath it.
pub fn top_of(years: [Year], floor: Year) -> Year {
  claim result == floor or years.has(result)
  claim floor <= result and every year in years { year <= result }

  var top = floor
  for year in years { top = max(top, year) }
  top
}

// The floor of the next layer up, given the tops of all the layers that come before it.
pub fn next_floor(strata: Strata, tops: [Year]) -> Year {
  require tops.size < strata.layers.size
  claim every lower in strata.layers[tops.size].below { tops[lower] <= result }
  claim result == first_year
    or any lower in strata.layers[tops.size].below { tops[lower] == result }

  var floor: Year = first_year
  for lower in strata.layers[tops.size].below { floor = max(floor, tops[lower]) }
  floor
}

// The limits of the layers directly below this one are no later than its own, or than its dates.
spec fn passes_down(strata: Strata, dates: [List<Year>], limits: [Year], at: Int) -> Bool {
  require 0 <= at < strata.layers.size and dates.size == limits.size == strata.layers.size

  every lower in strata.layers[at].below {
    limits[lower] <= limits[at] and every year in dates[at] { limits[lower] <= year }
  }
}

// A layer's limit is the last year, or came down to it from a layer at position `first` or later.
spec fn is_reached(
  strata: Strata,
  dates: [List<Year>],
  limits: [Year],
  at: Int,
  first: Int,
) -> Bool {
  require 0 <= at < strata.layers.size and dates.size == limits.size == strata.layers.size

  limits[at] == last_year or any upper in max(first, 0)..limits.size {
    strata.layers[upper].below.has(at)
      and (limits[at] == limits[upper] or dates[upper].has(limits[at]))
  }
}

// Only the model's ceilings both pass down and are reached.
pub proof fn ceilings_are_exact(
  model: Model,
  sweeps: Int,
  dates: [List<Year>],
  limits: [Year],
  first: Int,
) {
  require model.gives(sweeps, dates), limits.size == dates.size, 0 <= first <= dates.size
  require every at in 0..dates.size {
    passes_down(model.strata, dates, limits, at) and is_reached(model.strata, dates, limits, at, 0)
  }

  claim every at in first..dates.size { limits[at] == model.ceiling(sweeps, at) }
  decreases dates.size - first

  if first < dates.size { ceilings_are_exact(model, sweeps, dates, limits, first + 1) }
}

proof fn passes_all_the_way(
  strata: Strata,
  dates: [List<Year>],
  limits: [Year],
  upper: Int,
  lower: Int,
) {
  require dates.size == limits.size == strata.layers.size
  require every at in 0..limits.size { passes_down(strata, dates, limits, at) }
  claim if strata.lies_over(upper, lower) {
    limits[lower] <= limits[upper] and every year in dates[upper] { limits[lower] <= year }
  }

  decreases upper

  if strata.lies_over(upper, lower) {
    prove every next in strata.layers[upper].below {
      if strata.lies_over(next, lower) { limits[lower] <= limits[next] }
    } by {
      passes_all_the_way(strata, dates, limits, next, lower)
    }
  }
}

pub fn ceilings(strata: Strata, dates: Dates) -> List<Year> {
  require dates.size == strata.layers.size
  claim result.size == dates.size
  claim every at, ceiling in result { is_ceiling(strata, dates, at, ceiling) }
  claim every lower in 0..dates.size {
    every upper in 0..dates.size {
      if strata.lies_over(upper, lower) { result[lower] <= result[upper] }
    }
  }

  claim every at in 0..dates.size { is_reached(strata, dates, result, at, 0) }
  claim every at in 0..dates.size { passes_down(strata, dates, result, at) }

  var found = List<Year>.filled(strata.layers.size, last_year)
  for at in reverse 0..strata.layers.size {
    // A layer's ceiling is final by its turn, since only the layers above it can lower that.
    invariant every done in at..dates.size { passes_down(strata, dates, found, done) }
    invariant every other in 0..found.size { is_reached(strata, dates, found, other, at) }

    earliest = earliest_of(dates[at], found[at])
    spec before = found
    for count, lower in strata.layers[at].below {
      invariant every other in 0..found.size {
        found[other] <= before[other] and (other < at or found[other] == before[other])
      }

      invariant every done in strata.layers[at].below[..count] { found[done] <= earliest }

      found[lower] = min(found[lower], earliest)
    }
  }

  prove every lower in 0..dates.size {
    every upper in 0..dates.size {
      if strata.lies_over(upper, lower) {
        found[lower] <= found[upper] and every year in dates[upper] { found[lower] <= year }
      }
    }
  } by {
    passes_all_the_way(strata, dates, found, upper, lower)
  }

  found
}

// Makes any dates obey the orderings, by moving some of them later.
pub fn push_later(strata: Strata, edit dates: Dates) {
  require dates.size == strata.layers.size
  claim strata.is_obeyed_by(dates)
  claim every at, years in dates { years.size == (old dates)[at].size }

  var tops = List<Year>()
  for at in 0..strata.layers.size {
    invariant tops.size == at and are_tops(strata, dates, tops)
    invariant every done in 0..at {
      every year in dates[done] { is_floor(strata, dates, done, year) }
    }

    floor = next_floor(strata, tops)
    prove is_floor(strata, dates, at, floor)
    for edit year in dates[at] { year = max(year, floor) }
    tops.push(top_of(dates[at], floor))
  }
}

// Makes any dates obey the orderings, by moving some of them earlier.
pub fn push_earlier(strata: Strata, edit dates: Dates) {
  require dates.size == strata.layers.size
  claim strata.is_obeyed_by(dates)
  claim every at, years in dates { years.size == (old dates)[at].size }

  limits = ceilings(strata, dates)
  for at, ceiling in limits {
    invariant every done in 0..at {
      every year in dates[done] { year <= limits[done] }
    }

    for edit year in dates[at] { year = min(year, ceiling) }
  }
}
