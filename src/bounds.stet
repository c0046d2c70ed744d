// How far the other layers let a layer's dates move. Its *floor* is the latest date beneath it, and
// its *ceiling* is the earliest date above it. Both pass through layers that have no samples.
import ./calendar { Year, first_year, last_year }
import ./strata { Dates, Strata }

fn earliest_of(years: [Year], ceiling: Year) -> Year {
  var earliest = ceiling
  for year in years { earliest = min(earliest, year) }
  earliest
}

// A layer's *top* is the latest date in it or beneath it.
pub fn top_of(years: [Year], floor: Year) -> Year {
  var top = floor
  for year in years { top = max(top, year) }
  top
}

// The floor of the next layer up, given the tops of all the layers that come before it.
pub fn next_floor(strata: Strata, tops: [Year]) -> Year {
  var floor: Year = first_year
  for lower in strata.layers[tops.size].below { floor = max(floor, tops[lower]) }
  floor
}

pub fn ceilings(strata: Strata, dates: Dates) -> List<Year> {
  var found = List<Year>.filled(strata.layers.size, last_year)
  for at in reverse 0..strata.layers.size {
    earliest = earliest_of(dates[at], found[at])
    for lower in strata.layers[at].below { found[lower] = min(found[lower], earliest) }
  }

  found
}

// Makes any dates obey the orderings, by moving some of them later.
pub fn push_later(strata: Strata, edit dates: Dates) {
  var tops = List<Year>()
  for edit years in dates {
    floor = next_floor(strata, tops)
    for edit year in years { year = max(year, floor) }
    tops.push(top_of(years, floor))
  }
}

// Makes any dates obey the orderings, by moving some of them earlier.
pub fn push_earlier(strata: Strata, edit dates: Dates) {
  limits = ceilings(strata, dates)
  for at, ceiling in limits {
    for edit year in dates[at] { year = min(year, ceiling) }
  }
}
