// One Metropolis chain, run alone and written plainly. This defines what a seed's chain is.
import ./boundary { length_between }
import ./leeway
import ./calendar { Year }
import ./metropolis { Target }
import ./model as formula { Model, are_targets_of, moved, sweeps_before, target_of }
import ./strata { Bounded, Dates, Strata }
import ./stretch { Stretch, Turn }
import ./xoshiro { Rng }

pub type Discard = Int where 0 <= it <= 1_000_000
pub type Sweeps = Int where 1 <= it <= 1_000_000

// It's even, so that a chain's first half can be compared with its second.
pub type Keep = Int
  where 4 <= it <= 1_000_000 and it % 2 == 0, "has to be an even number from 4 to 1000000"

// A sweep tries to move each date once, and a chain has a new set of dates after every `sweeps` of
// them. It discards the first sets, which still depend on where it started, and keeps the rest.
pub data Schedule { discard: Discard, keep: Keep, sweeps: Sweeps }

// For each layer, the target of each of its samples.
pub type Targets = List<List<Target>>

pub fn targets_of(strata: Strata) -> Targets {
  claim are_targets_of(strata, result)

  strata.layers.map(layer => layer.samples.map(sample => Target.of(sample.likelihood)))
}

// A chain's first dates, and its generator once it has chosen them.
pub data Start { dates: Dates, rng: Rng }

// About half of the chains start too early and the rest too late, so that chains which can't forget
// their start will disagree.
pub fn start(strata: Strata, seed: u64) -> Start {
  claim strata.is_shape_of(result.dates) and strata.is_obeyed_by(result.dates)

  var rng = Rng(seed), dates: Dates = []
  for layer in strata.layers {
    var years = List<Year>()
    for sample in layer.samples {
      (first, last) = sample.likelihood.extent()
      years.push(first + i32(Int(rng.next()) % (last - first + 1)))
    }

    dates.push(years)
  }

  if (rng.next() & 1) == 0 {
    leeway.push_earlier(strata, edit dates)
  } else {
    leeway.push_later(strata, edit dates)
  }

  Start { dates, rng }
}

fn nudge(target: Target, edit year: Year, floor: Year, ceiling: Year, sweep: Size, edit rng: Rng) {
  claim year == old year or floor <= year <= ceiling
  claim year == moved(target, old year, floor, ceiling, sweep, old rng)
  claim rng == (old rng).stepped().stepped()

  proposed = metropolis.propose(year, floor, ceiling, target.reach(sweep), rng.next())
  is_accepted = metropolis.accepts(target.cost(year), target.cost(proposed), rng.next())
  if is_accepted and floor <= proposed <= ceiling { year = proposed }
}

// `other` is the other end of the phase.
fn nudge_boundary(
  phase: Bounded,
  edit year: Year,
  other: Year,
  floor: Year,
  ceiling: Year,
  sweep: Size,
  edit rng: Rng,
) {
  claim year == old year or floor <= year <= ceiling
  claim year == formula.boundary_moved(phase, old year, other, floor, ceiling, sweep, old rng)
  claim rng == (old rng).stepped().stepped()

  proposed = boundary.propose(year, other, floor, ceiling, boundary.share(phase, sweep), rng.next())
  rise = boundary.rise(phase, length_between(year, other), length_between(proposed, other))
  is_accepted = metropolis.accepts(0.0, rise, rng.next())
  if is_accepted and floor <= proposed <= ceiling { year = proposed }
}

fn nudge_layer(
  targets: [Target],
  edit years: [Year],
  floor: Year,
  ceiling: Year,
  sweep: Size,
  edit rng: Rng,
  model: ProofOnly<Model>,
  at: Size,
) {
  spec first = model.strata.first_sample(at)
  proved require model.gives_layer(sweep, at, years)
    and model.strata.boundary(at) is none
    and rng == model.rng(sweep, first)
  proved require floor == model.floor(sweep + 1, at) and ceiling == model.ceiling(sweep, at)
  proved require targets.size == years.size
    and every i, target in targets { identical(target, target_of(model.strata, at, i)) }
  claim every i, year in years { year == (old years)[i] or floor <= year <= ceiling }
  claim model.nudges_layer(sweep + 1, at, years) and rng == model.rng(sweep, first + years.size)

  for i in 0..years.size {
    invariant rng == model.rng(sweep, first + i)
    invariant every j, year in years {
      year == if j < i { model.nudged(sweep + 1, at, j) } else { model.year(sweep, at, j) }
    }

    nudge(targets[i], edit years[i], floor, ceiling, sweep, edit rng)
  }
}

// Goes from the bottom up, so the dates that set a layer's ceiling haven't moved when its turn
// comes. Returns the layers' tops.
fn nudge_all(
  strata: Strata,
  targets: Targets,
  edit dates: Dates,
  sweep: Size,
  edit rng: Rng,
  seed: ProofOnly<u64>,
) -> List<Year> {
  spec model = Model { strata, seed }
  proved require strata.is_obeyed_by(dates)
  proved require are_targets_of(strata, targets)
    and model.gives(sweep, dates)
    and rng == model.rng(sweep, 0)
  claim strata.is_obeyed_by(dates)
  claim model.nudges(sweep + 1, dates, result) and rng == model.stretch_rng(sweep + 1)

  ceilings = leeway.ceilings(strata, dates)
  proof leeway.ceilings_are_exact(model, sweep, dates, ceilings, 0)
  var tops = List<Year>()
  for at, ceiling in ceilings {
    // The dates are in order after every layer, and not just at the end of a sweep.
    invariant strata.is_obeyed_by(dates)
    invariant tops.size == at and leeway.are_tops(strata, dates, tops)
    invariant every layer, years in dates {
      if layer < at {
        model.nudges_layer(sweep + 1, layer, years)
      } else {
        model.gives_layer(sweep, layer, years)
      }
    }

    invariant every layer, top in tops { top == model.top(sweep + 1, layer) }
    invariant rng == model.rng(sweep, strata.first_sample(at))

    floor = leeway.next_floor(strata, tops)
    if strata.boundary(at) is some(edge) {
      (phase, other) = (strata.bounded[edge.phase], dates[edge.other][0])
      nudge_boundary(phase, edit dates[at][0], other, floor, ceiling, sweep, edit rng)
    } else {
      nudge_layer(
        targets[at],
        edit dates[at],
        floor,
        ceiling,
        sweep,
        edit rng,
        proof_only(model),
        at,
      )
    }

    tops.push(leeway.top_of(dates[at], floor))
  }

  tops
}

// Carries a layer of the phase that's being stretched, and returns its new dates. `first` is the
// number of its first sample.
fn carry_layer(
  move: Stretch,
  targets: [Target],
  years: [Year],
  floor: Year,
  new_floor: Year,
  first: Size,
  edit rise: F32,
  model: ProofOnly<Model>,
  sweeps: ProofOnly<Int>,
  at: Size,
) -> List<Year> {
  proved require model.has_stretch(sweeps) and model.nudges_layer(sweeps, at, years)
  proved require model.strata.layers[at].role == :inside(model.turn(sweeps).phase)
  proved require identical(move, model.move(sweeps)) and first == model.strata.first_sample(at)
  proved require floor == model.floor(sweeps, at) and new_floor == model.tried_floor(sweeps, at)
  proved require identical(rise, model.rise(sweeps, at, 0))
  proved require targets.size == years.size
    and every i, target in targets { identical(target, target_of(model.strata, at, i)) }
  claim model.tries_layer(sweeps, at, result) and identical(rise, model.rise(sweeps, at + 1, 0))

  var tried = List<Year>()
  for i, year in years {
    invariant tried.size == i and every j, done in tried { done == model.tried(sweeps, at, j) }
    invariant identical(rise, model.rise(sweeps, at, i))

    new_year = move.carry(year, new_floor, u32.wrap(first + i))
    rise += targets[i].cost(new_year)
      - targets[i].cost(year)
      + move.toll(year, floor, new_year, new_floor)
    tried.push(new_year)
  }

  tried
}

// Tries to stretch the bounded phase whose turn it is.
fn try_stretch(
  strata: Strata,
  targets: Targets,
  edit dates: Dates,
  tops: [Year],
  sweep: Size,
  edit rng: Rng,
  seed: ProofOnly<u64>,
) {
  spec model = Model { strata, seed }
  proved require strata.bounded.size > 0 and are_targets_of(strata, targets)
  proved require model.nudges(sweep + 1, dates, tops) and rng == model.stretch_rng(sweep + 1)
  claim model.gives(sweep + 1, dates) and rng == model.rng(sweep + 1, 0)

  turn = Turn.after(strata, sweep)
  phase = strata.bounded[turn.phase]
  (start, end) = (dates[phase.start][0], dates[phase.end][0])
  step_bits = rng.next()
  move = turn.propose(start, end, step_bits, rng.next())
  prove turn == model.turn(sweep + 1) and identical(move, model.move(sweep + 1))

  var tried: Dates = [], new_tops = List<Year>(), fits = true, first: Size = 0
  var rise = boundary.rise(phase, end - start, move.new_end - move.new_start)
  for at, layer in strata.layers {
    invariant tried.size == new_tops.size == at and first == strata.first_sample(at)
    invariant every done, years in tried { model.tries_layer(sweep + 1, done, years) }
    invariant every done, top in new_tops { top == model.tried_top(sweep + 1, done) }
    invariant fits == model.fits(sweep + 1, at) and identical(rise, model.rise(sweep + 1, at, 0))

    new_floor = leeway.next_floor(strata, new_tops)
    prove new_floor == model.tried_floor(sweep + 1, at)
    years: List<Year> = match layer.role {
      :start(number) if number == turn.phase => [move.new_start]
      :end(number) if number == turn.phase => [move.new_end]
      :inside(number) if number == turn.phase => {
        floor = leeway.next_floor(strata, tops[..at])
        carry_layer(
          move,
          targets[at],
          dates[at],
          floor,
          new_floor,
          first,
          edit rise,
          proof_only(model),
          proof_only(sweep + 1),
          at,
        )
      }
      else => dates[at]
    }

    prove model.tries_layer(sweep + 1, at, years)
    fits = fits and years.all(year => new_floor <= year)
    first += years.size
    new_tops.push(leeway.top_of(years, new_floor))
    tried.push(years)
  }

  if stretch.accepts(rise, rng.next()) and fits { dates = tried }
}

fn make_sweep(
  strata: Strata,
  targets: Targets,
  edit dates: Dates,
  sweep: Size,
  edit rng: Rng,
  seed: ProofOnly<u64>,
) {
  spec model = Model { strata, seed }
  proved require strata.is_obeyed_by(dates)
  proved require are_targets_of(strata, targets)
    and model.gives(sweep, dates)
    and rng == model.rng(sweep, 0)
  claim strata.is_obeyed_by(dates)
  claim model.gives(sweep + 1, dates) and rng == model.rng(sweep + 1, 0)

  tops = nudge_all(strata, targets, edit dates, sweep, edit rng, seed)
  if strata.bounded.is_empty() { return }
  proof formula.a_stretch_keeps_order(model, sweep + 1)
  try_stretch(strata, targets, edit dates, tops, sweep, edit rng, seed)
}

// Every kept set leaves through here, so none can break an ordering, or differ from the model's.
fn hand_over<E>(
  model: ProofOnly<Model>,
  sweeps: ProofOnly<Int>,
  dates: Dates,
  keep: fn(Dates) fails E,
) {
  proved require model.strata.is_obeyed_by(dates)
  proved require model.gives(sweeps, dates)

  keep(dates)
}

// Runs the chain that has this seed, and passes each set of dates that it keeps to `keep`.
pub fn run<E>(strata: Strata, schedule: Schedule, seed: u64, keep: fn(Dates) fails E) {
  spec model = Model { strata, seed }

  // It hands over each of this seed's sets once, in order.
  claim before hand_over(followed, sweeps, _, _) {
    identical(followed, model) and sweeps == sweeps_before(schedule, hand_over.calls.size)
  } except [keep]

  claim if succeeds { hand_over.calls.size == schedule.keep } except [keep]

  targets = targets_of(strata)
  first = start(strata, seed)
  var dates = copy first.dates, rng = copy first.rng
  for set in 0..schedule.discard + schedule.keep {
    invariant model.gives(set * schedule.sweeps, dates)
      and rng == model.rng(set * schedule.sweeps, 0)
    invariant hand_over.calls.size == max(set - schedule.discard, 0)

    for sweep in set * schedule.sweeps..(set + 1) * schedule.sweeps {
      invariant model.gives(sweep, dates) and rng == model.rng(sweep, 0)

      make_sweep(strata, targets, edit dates, sweep, edit rng, proof_only(seed))
    }

    if set >= schedule.discard {
      hand_over(proof_only(model), proof_only((set + 1) * schedule.sweeps), dates, keep)
    }
  }
}
