// Stretching a bounded phase, in each lane of a batch.
part of batch

// A Stretch for each lane.
type Stretches { starts: Row, new_starts: Row, new_ends: Row, scales: Costs, keys: [u32; lanes] }

inline fn Stretches.lane(self, k: Int) -> Stretch {
  require 0 <= k < lanes

  Stretch {
    start: @starts[k],
    new_start: @new_starts[k],
    new_end: @new_ends[k],
    scale: @scales[k],
    key: @keys[k],
  }
}

inline fn Stretches.of(turn: Turn, starts: Row, ends: Row, edit rngs: Rngs) -> Stretches {
  claim every k in 0..lanes {
    rng = (old rngs).lane(k)
    identical(
      result.lane(k),
      turn.propose(starts[k], ends[k], rng.output(), rng.stepped().output()),
    ) and rngs.lane(k) == rng.stepped().stepped()
  }

  step_bits = rngs.next()
  keys = rngs.next()
  var new_starts = starts, new_ends = ends, scales = [F32(0); lanes]
  for k in 0..lanes {
    move = turn.propose(starts[k], ends[k], step_bits[k], keys[k])
    (new_starts[k], new_ends[k], scales[k]) = (move.new_start, move.new_end, move.scale)
  }

  Stretches { starts, new_starts, new_ends, scales, keys }
}

inline fn costs_at(target: Target, row: Row) -> Costs {
  claim are_costs(target, row, result)

  var years = [i32(0); lanes]
  for k in 0..lanes { years[k] = row[k] }
  costs_of(target, years)
}

// Returns the date's new row.
inline fn Stretches.carry(
  self,
  target: Target,
  row: Row,
  costs: Costs,
  floor: Row,
  new_floor: Row,
  sample: u32,
  edit rises: Costs,
) -> Row {
  proved require are_costs(target, row, costs)
  claim every k in 0..lanes { result[k] == @lane(k).carry(row[k], new_floor[k], sample) }
  claim every k in 0..lanes {
    rise = carried_rise(@lane(k), target, row[k], floor[k], result[k], new_floor[k])
    identical(rises[k], (old rises)[k] + rise)
  }

  var tried = row
  for k in 0..lanes { tried[k] = @lane(k).carry(row[k], new_floor[k], sample) }
  new_costs = costs_at(target, tried)
  for k in 0..lanes {
    rises[k] += new_costs[k] - costs[k] + @lane(k).toll(row[k], floor[k], tried[k], new_floor[k])
  }

  tried
}

// `first` is the number of the layer's first sample.
inline fn Stretches.carry_layer(
  self,
  targets: [Target],
  rows: [Row],
  costs: [Costs],
  floor: Row,
  new_floor: Row,
  first: Size,
  edit tried: [Row],
  edit rises: Costs,
  models: ProofOnly<Models>,
  sweeps: ProofOnly<Int>,
  at: Size,
) {
  require tried.size == rows.size
  proved require @are_those_of(models, sweeps) and is_layer_nudged(models, sweeps, at, rows)
  proved require models.strata.layers[at].role == :inside(models.turn(sweeps).phase)
  proved require first == models.strata.first_sample(at) and are_rises(models, sweeps, at, 0, rises)
  proved require every k in 0..lanes {
    floor[k] == models.lane(k).floor(sweeps, at)
      and new_floor[k] == models.lane(k).tried_floor(sweeps, at)
  }

  proved require are_layer_costs(targets, rows, costs)
  proved require every i, target in targets { identical(target, target_of(models.strata, at, i)) }
  claim is_layer_tried(models, sweeps, at, tried) and are_rises(models, sweeps, at + 1, 0, rises)

  for i, row in rows {
    invariant are_rises(models, sweeps, at, i, rises)
    invariant every j in 0..i { is_tried(models, sweeps, at, j, tried[j]) }

    tried[i] = @carry(targets[i], row, costs[i], floor, new_floor, u32.wrap(first + i), edit rises)
  }
}

// For each lane, 1 for yes or 0 for no.
type Answers = [i32; lanes]

// Says no in each lane that has a date before its floor, and returns the layer's top.
inline fn check_layer(rows: [Row], floor: Row, edit fits: Answers) -> Row {
  claim is_no_later(floor, result) and every row in rows { is_no_later(row, result) }
  claim every k in 0..lanes {
    result[k] == floor[k] or any row in rows { result[k] == row[k] }
  }

  claim every k in 0..lanes {
    (fits[k] != 0) == ((old fits)[k] != 0 and every row in rows { floor[k] <= row[k] })
  }

  var top = floor
  for row in rows { top = later_of(top, row) }
  earliest = earliest_of(rows, floor)
  for k in 0..lanes {
    fits[k] = if earliest[k] < floor[k] { 0 } else { fits[k] }
  }

  top
}

// The dates that a stretch tries in its own phase's layers, and the tops that all the layers would
// then have.
type Trial { rows: Rows, tops: List<Row> }

// Works out the trial, and returns whether each lane takes it.
inline fn try_dates(
  strata: Strata,
  targets: Targets,
  rows: Rows,
  turn: Turn,
  costs: [List<Costs>],
  tops: [Row],
  edit rngs: Rngs,
  edit trial: Trial,
  first_seed: ProofOnly<u64>,
  sweeps: ProofOnly<Int>,
) -> Answers {
  spec models = Models { strata, first_seed }
  require trial.rows.size == trial.tops.size == rows.size
  proved require models.has_stretch(sweeps) and turn == models.turn(sweeps)
  proved require are_targets_of(strata, targets) and are_all_costs(strata, targets, rows, costs)
  proved require are_nudged(models, sweeps, rows, tops)
    and rngs.are_at(models, sweeps - 1, strata.first_sample(strata.layers.size))
  claim every k in 0..lanes { (result[k] != 0) == models.lane(k).is_stretched(sweeps) }
  claim rngs.are_at(models, sweeps, 0) and trial.is_of(models, sweeps, rows.size)

  phase = strata.bounded[turn.phase]
  (starts, ends) = (rows[phase.start][0], rows[phase.end][0])
  moves = Stretches.of(turn, starts, ends, edit rngs)
  prove moves.are_those_of(models, sweeps)
  var lengths = [i32(0); lanes], new_lengths = [i32(0); lanes]
  for k in 0..lanes {
    (lengths[k], new_lengths[k]) = (ends[k] - starts[k], moves.new_ends[k] - moves.new_starts[k])
  }

  var rises = boundary.rises(phase, lengths, new_lengths)
  var fits: Answers = [1; lanes]
  var first: Size = 0
  for at, layer in strata.layers {
    invariant first == strata.first_sample(at) and are_rises(models, sweeps, at, 0, rises)
    invariant trial.is_of(models, sweeps, at)
    invariant every k in 0..lanes { (fits[k] != 0) == models.lane(k).fits(sweeps, at) }

    new_floor = floor_over(layer.below, trial.tops)
    prove every k in 0..lanes { new_floor[k] == models.lane(k).tried_floor(sweeps, at) }
    match layer.role {
      :start(number) if number == turn.phase => trial.rows[at].copy_from([moves.new_starts])
      :end(number) if number == turn.phase => trial.rows[at].copy_from([moves.new_ends])
      :inside(number) if number == turn.phase => moves.carry_layer(
        targets[at],
        rows[at],
        costs[at],
        floor_over(layer.below, tops),
        new_floor,
        first,
        edit trial.rows[at],
        edit rises,
        proof_only(models),
        sweeps,
        at,
      )
      else => {}
    }

    tried = if layer.role.is_of(turn.phase) { trial.rows[at][..] } else { rows[at][..] }
    prove is_layer_tried(models, sweeps, at, tried)
    top = check_layer(tried, new_floor, edit fits)
    prove every k in 0..lanes { top[k] == models.lane(k).tried_top(sweeps, at) }
    trial.tops[at] = top
    first += layer.samples.size
  }

  chance_bits = rngs.next()
  for k in 0..lanes {
    fits[k] = if stretch.accepts(rises[k], chance_bits[k]) { fits[k] } else { 0 }
  }

  fits
}

inline fn take_layer(
  targets: [Target],
  edit rows: [Row],
  edit costs: [Costs],
  tried: [Row],
  takes: Answers,
) {
  require targets.size == rows.size == costs.size == tried.size
  claim are_layer_costs(targets, rows, costs)
  claim every i, row in rows {
    every k in 0..lanes {
      row[k] == if takes[k] != 0 { tried[i][k] } else { (old rows)[i][k] }
    }
  }

  for i, new in tried {
    var row = rows[i]
    for k in 0..lanes {
      row[k] = if takes[k] != 0 { new[k] } else { row[k] }
    }

    (rows[i], costs[i]) = (row, costs_at(targets[i], row))
  }
}

// Tries to stretch the bounded phase whose turn it is.
simd fn try_stretch(
  strata: Strata,
  targets: Targets,
  edit rows: Rows,
  sweep: Size,
  edit work: Workspace,
  first_seed: ProofOnly<u64>,
) {
  spec models = Models { strata, first_seed }
  proved require strata.bounded.size > 0 and are_targets_of(strata, targets)
  proved require are_nudged(models, sweep + 1, rows, work.tops)
    and work.is_after(models, sweep, targets, rows)
  claim are_given(models, sweep + 1, rows) and work.is_at(models, sweep + 1, targets, rows)

  simd512.enable()
  turn = Turn.after(strata, sweep)
  takes = try_dates(
    strata,
    targets,
    rows,
    turn,
    work.costs,
    work.tops,
    edit work.rngs,
    edit work.trial,
    first_seed,
    proof_only(sweep + 1),
  )
  for at, layer in strata.layers {
    invariant every other, layer_rows in rows {
      if other < at {
        is_layer_given(models, sweep + 1, other, layer_rows)
      } else {
        is_layer_nudged(models, sweep + 1, other, layer_rows)
      }
    }

    if layer.role.is_of(turn.phase) {
      take_layer(targets[at], edit rows[at], edit work.costs[at], work.trial.rows[at], takes)
    }
  }
}
