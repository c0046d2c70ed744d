// Stretching a bounded phase, in each lane of a batch.
part of batch

// A Stretch for each lane.
type Stretches { starts: Row, new_starts: Row, new_ends: Row, scales: Costs, keys: [u32; lanes] }

inline fn Stretches.lane(self, k: Size) -> Stretch {
  require k < lanes

  Stretch {
    start: @starts[k],
    new_start: @new_starts[k],
    new_end: @new_ends[k],
    scale: @scales[k],
    key: @keys[k],
  }
}

inline fn Stretches.of(turn: Turn, starts: Row, ends: Row, edit rngs: Rngs) -> Stretches {
  step_bits = rngs.next()
  keys = rngs.next()
  var new_starts = starts, new_ends = ends, scales = [F32(0); lanes]
  for k in 0..lanes {
    move = turn.propose(starts[k], ends[k], step_bits[k], keys[k])
    (new_starts[k], new_ends[k], scales[k]) = (move.new_start, move.new_end, move.scale)
  }

  Stretches { starts, new_starts, new_ends, scales, keys }
}

// The dates that a stretch tries, and their tops.
type Trial { rows: Rows, tops: List<Row> }

simd fn try_stretch(
  strata: Strata,
  targets: Targets,
  edit rows: Rows,
  sweep: Size,
  edit work: Workspace,
) {
  simd512.enable()
  turn = Turn.after(strata, sweep)
  phase = strata.bounded[turn.phase]
  (starts, ends) = (rows[phase.start][0], rows[phase.end][0])
  moves = Stretches.of(turn, starts, ends, edit work.rngs)
  var lengths = [i32(0); lanes], new_lengths = [i32(0); lanes]
  for k in 0..lanes {
    (lengths[k], new_lengths[k]) = (ends[k] - starts[k], moves.new_ends[k] - moves.new_starts[k])
  }

  var rises = boundary.rises(phase, lengths, new_lengths)
  var misfits = [i32(0); lanes]
  var sample: u32 = 0
  for at, layer in strata.layers {
    new_floor = floor_over(layer.below, work.trial.tops)
    var top = new_floor
    is_inside = layer.role == :inside(turn.phase)
    floor = if is_inside { floor_over(layer.below, work.tops) } else { new_floor }
    for i, row in rows[at] {
      var tried = row
      if is_inside {
        for k in 0..lanes { tried[k] = moves.lane(k).carry(row[k], new_floor[k], sample) }
        costs = costs_at(targets[at][i], tried)
        old_costs = work.costs[at][i]
        for k in 0..lanes {
          rises[k] += costs[k]
            - old_costs[k]
            + moves.lane(k).toll(row[k], floor[k], tried[k], new_floor[k])
        }

        work.trial.rows[at][i] = tried
        sample += 1
      } else if at == phase.start {
        tried = moves.new_starts
      } else if at == phase.end {
        tried = moves.new_ends
      }

      for k in 0..lanes { misfits[k] = max(misfits[k], new_floor[k] - tried[k]) }
      top = later_of(top, tried)
    }

    work.trial.tops[at] = top
  }

  chance_bits = work.rngs.next()
  var taken = [i32(0); lanes]
  for k in 0..lanes {
    taken[k] = i32(stretch.accepts(rises[k], chance_bits[k]) & (misfits[k] == 0))
  }

  work.trial.rows[phase.start][0] = moves.new_starts
  work.trial.rows[phase.end][0] = moves.new_ends
  for at, layer in strata.layers {
    if not (layer.role == :inside(turn.phase) or at == phase.start or at == phase.end) { continue }
    for i, edit row in rows[at] {
      tried = work.trial.rows[at][i]
      for k in 0..lanes {
        row[k] = if taken[k] != 0 { tried[k] } else { row[k] }
      }

      work.costs[at][i] = costs_at(targets[at][i], row)
    }
  }
}

inline fn costs_at(target: Target, row: Row) -> Costs {
  claim are_costs(target, row, result)

  var years = [i32(0); lanes]
  for k in 0..lanes { years[k] = row[k] }
  costs_of(target, years)
}
