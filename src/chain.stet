// One Metropolis chain, run alone and written plainly. This defines what a seed's chain is.
import ./bounds
import ./calendar { Year }
import ./metropolis { Target }
import ./strata { Dates, Strata }
import ./xoshiro { Rng }

pub type Discard = Int where 0 <= it <= 1_000_000
pub type Sweeps = Int where 1 <= it <= 1_000_000

// It's even, so that a chain's first half can be compared with its second.
pub type Keep = Int
  where 4 <= it <= 1_000_000 and it % 2 == 0, "has to be an even number from 4 to 1000000"

// A sweep tries to move each date once, and a chain has a new set of dates after every `sweeps` of
// them. It discards the first sets, which still depend on where it started, and keeps the rest.
pub data Schedule { discard: Discard, keep: Keep, sweeps: Sweeps }

// For each layer, the target of each of its samples.
pub type Targets = List<List<Target>>

pub fn targets_of(strata: Strata) -> Targets {
  strata.layers.map(layer => layer.samples.map(sample => Target.of(sample.likelihood)))
}

// About half of the chains start too early and the rest too late, so that chains which can't forget
// their start will disagree.
pub fn starting_dates(strata: Strata, edit rng: Rng) -> Dates {
  claim strata.is_shape_of(result) and strata.is_obeyed_by(result)

  var dates: Dates = []
  for layer in strata.layers {
    var years = List<Year>()
    for sample in layer.samples {
      (first, last) = sample.likelihood.extent()
      years.push(first + i32(Int(rng.next()) % (last - first + 1)))
    }

    dates.push(years)
  }

  if (rng.next() & 1) == 0 {
    bounds.push_earlier(strata, edit dates)
  } else {
    bounds.push_later(strata, edit dates)
  }

  dates
}

fn nudge_layer(
  targets: [Target],
  edit years: [Year],
  floor: Year,
  ceiling: Year,
  sweep: Size,
  edit rng: Rng,
) {
  claim every at, year in years { year == (old years)[at] or floor <= year <= ceiling }

  for at, edit year in years {
    target = targets[at]
    proposed = metropolis.propose(year, floor, ceiling, target.reach(sweep), rng.next())
    is_accepted = metropolis.accepts(target.cost(year), target.cost(proposed), rng.next())
    if is_accepted and floor <= proposed <= ceiling { year = proposed }
  }
}

// Goes from the bottom up, so the dates that set a layer's ceiling haven't moved when its turn
// comes.
fn nudge_all(strata: Strata, targets: Targets, edit dates: Dates, sweep: Size, edit rng: Rng) {
  proved require strata.is_obeyed_by(dates)
  claim strata.is_obeyed_by(dates)

  ceilings = bounds.ceilings(strata, dates)
  var tops = List<Year>()
  for at, ceiling in ceilings {
    // The dates are in order after every layer, and not just at the end of a sweep.
    invariant strata.is_obeyed_by(dates)
    invariant tops.size == at and bounds.are_tops(strata, dates, tops)

    floor = bounds.next_floor(strata, tops)
    nudge_layer(targets[at], edit dates[at], floor, ceiling, sweep, edit rng)
    tops.push(bounds.top_of(dates[at], floor))
  }
}

// Every kept set leaves through here, so none can break an ordering.
fn hand_over<E>(strata: Strata, dates: Dates, keep: fn(Dates) fails E) {
  proved require strata.is_obeyed_by(dates)

  keep(dates)
}

// Runs the chain that has this seed, and passes each set of dates that it keeps to `keep`.
pub fn run<E>(strata: Strata, schedule: Schedule, seed: u64, keep: fn(Dates) fails E) {
  targets = targets_of(strata)
  var rng = Rng(seed)
  var dates = starting_dates(strata, edit rng)
  for set in 0..schedule.discard + schedule.keep {
    for sweep in set * schedule.sweeps..(set + 1) * schedule.sweeps {
      nudge_all(strata, targets, edit dates, sweep, edit rng)
    }

    if set >= schedule.discard { hand_over(strata, dates, keep) }
  }
}
