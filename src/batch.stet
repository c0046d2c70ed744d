// A batch of chains that run side by side, one in each SIMD lane. These *wide* lanes suit any site,
// and those of narrow.stet are quicker for most.
//
// Every lane moves the same sample at the same time, with its own dates and random numbers, so
// nothing is gathered or shuffled. Each lane gives exactly what chain.stet gives for its seed.
import cpu/simd512
import ./boundary { length_between }
import ./calendar { Year, first_year, last_year }
import ./chain { Schedule, Targets }
import ./metropolis { Target }
import ./model {
  Models, are_targets_of, boundary_moved, carried_rise, moved, sweeps_before, target_of,
}
import ./strata { Bounded, Dates, Strata }
import ./stretch { Stretch, Turn }
import ./xoshiro { Rng }

part batch_stretch, proofs/batch, proofs/batch_stretch

// A row is two AVX-512 vectors or four AVX2 ones. A move is one long run of dependent
// instructions, so a single vector would leave the processor waiting.
pub const lanes = 32

// One sample's date in each chain.
pub type Row = [Year; lanes]
pub type Costs = [F32; lanes]

// For each layer, a row for each of its samples.
pub type Rows = List<List<Row>>

pub spec fn is_no_later(a: Row, b: Row) -> Bool {
  every k in 0..lanes { a[k] <= b[k] }
}

// Whether, in every lane, no sample is older than one in a layer beneath it.
pub spec fn all_obey(strata: Strata, rows: [List<Row>]) -> Bool {
  rows.size == strata.layers.size and every upper in 0..rows.size {
    every lower in 0..rows.size {
      if strata.lies_over(upper, lower) {
        every later in rows[upper] {
          every earlier in rows[lower] { is_no_later(earlier, later) }
        }
      }
    }
  }
}

// Whether each lane has the date that its seed gives a layer's `i`th sample after so many sweeps.
pub spec fn is_given(models: Models, sweeps: Int, at: Int, i: Int, row: Row) -> Bool {
  sweeps >= 0
    and 0 <= at < models.strata.layers.size
    and 0 <= i < models.strata.layers[at].samples.size
    and every k in 0..lanes { row[k] == models.lane(k).year(sweeps, at, i) }
}

pub spec fn is_layer_given(models: Models, sweeps: Int, at: Int, rows: [Row]) -> Bool {
  sweeps >= 0
    and 0 <= at < models.strata.layers.size
    and rows.size == models.strata.layers[at].samples.size
    and every i, row in rows { is_given(models, sweeps, at, i, row) }
}

pub spec fn are_given(models: Models, sweeps: Int, rows: [List<Row>]) -> Bool {
  sweeps >= 0
    and rows.size == models.strata.layers.size
    and every at, layer in rows { is_layer_given(models, sweeps, at, layer) }
}

type Rngs { a: [u32; lanes], b: [u32; lanes], c: [u32; lanes], d: [u32; lanes] }

fn Rngs.set(edit self, lane: Size, rng: Rng) {
  claim every k in 0..lanes {
    @lane(k) == if k == lane { rng } else { (old self).lane(k) }
  }

  (@a[lane], @b[lane], @c[lane], @d[lane]) = (rng.a, rng.b, rng.c, rng.d)
}

inline fn Rngs.next(edit self) -> [u32; lanes] {
  claim every k in 0..lanes {
    result[k] == (old self).lane(k).output() and @lane(k) == (old self).lane(k).stepped()
  }

  var bits = [u32(0); lanes]
  for k in 0..lanes {
    bits[k] = xoshiro.advance(edit @a[k], edit @b[k], edit @c[k], edit @d[k])
  }

  bits
}

pub inline fn earlier_of(a: Row, b: Row) -> Row {
  claim every k in 0..lanes { result[k] == min(a[k], b[k]) }

  var row = a
  for k in 0..lanes { row[k] = min(a[k], b[k]) }
  row
}

pub inline fn later_of(a: Row, b: Row) -> Row {
  claim every k in 0..lanes { result[k] == max(a[k], b[k]) }

  var row = a
  for k in 0..lanes { row[k] = max(a[k], b[k]) }
  row
}

pub inline fn costs_of<n>(target: Target, years: [i32; n]) -> [F32; n] {
  claim every k in 0..n { identical(result[k], target.cost(years[k])) }

  var costs = [F32(0); n]
  first = target.parabolas[0]
  for k in 0..n { costs[k] = first.cost(years[k]) }
  for more, parabola in target.parabolas[1..] {
    invariant every k in 0..n { identical(costs[k], target.cost_with(more, years[k])) }

    for k in 0..n {
      costs[k] = metropolis.cost_of_either(costs[k], parabola.cost(years[k]))
    }
  }

  costs
}

inline fn nudge(
  target: Target,
  edit row: Row,
  edit costs: Costs,
  floor: Row,
  ceiling: Row,
  sweep: Size,
  edit rngs: Rngs,
) {
  proved require are_costs(target, row, costs)
  claim stays_within(old row, row, floor, ceiling)
  claim are_costs(target, row, costs)
  claim every k in 0..lanes {
    rng = (old rngs).lane(k)
    row[k] == moved(target, (old row)[k], floor[k], ceiling[k], sweep, rng)
      and rngs.lane(k) == rng.stepped().stepped()
  }

  reach = target.reach(sweep)
  step_bits = rngs.next()
  chance_bits = rngs.next()
  var proposed = [i32(0); lanes]
  for k in 0..lanes {
    proposed[k] = metropolis.propose(row[k], floor[k], ceiling[k], reach, step_bits[k])
  }

  new_costs = costs_of(target, proposed)
  for k in 0..lanes {
    moves = metropolis.accepts(costs[k], new_costs[k], chance_bits[k])
      & (floor[k] <= proposed[k])
      & (proposed[k] <= ceiling[k])
    row[k] = if moves { proposed[k] } else { row[k] }
    costs[k] = if moves { new_costs[k] } else { costs[k] }
  }
}

// `other` is the other end of the phase.
simd fn nudge_boundary(
  phase: Bounded,
  edit row: Row,
  other: Row,
  floor: Row,
  ceiling: Row,
  sweep: Size,
  edit rngs: Rngs,
) {
  claim stays_within(old row, row, floor, ceiling)
  claim every k in 0..lanes {
    rng = (old rngs).lane(k)
    row[k] == boundary_moved(phase, (old row)[k], other[k], floor[k], ceiling[k], sweep, rng)
      and rngs.lane(k) == rng.stepped().stepped()
  }

  simd512.enable()
  share = boundary.share(phase, sweep)
  step_bits = rngs.next()
  chance_bits = rngs.next()
  var proposed = [i32(0); lanes], lengths = [i32(0); lanes], new_lengths = [i32(0); lanes]
  for k in 0..lanes {
    proposed[k] = boundary.propose(row[k], other[k], floor[k], ceiling[k], share, step_bits[k])
    lengths[k] = length_between(row[k], other[k])
    new_lengths[k] = length_between(proposed[k], other[k])
  }

  rises = boundary.rises(phase, lengths, new_lengths)
  for k in 0..lanes {
    moves = metropolis.accepts(0.0, rises[k], chance_bits[k])
      & (floor[k] <= proposed[k])
      & (proposed[k] <= ceiling[k])
    row[k] = if moves { proposed[k] } else { row[k] }
  }
}

// Returns the layer's top.
inline fn nudge_layer(
  targets: [Target],
  edit rows: [Row],
  edit costs: [Costs],
  floor: Row,
  ceiling: Row,
  sweep: Size,
  edit rngs: Rngs,
  models: ProofOnly<Models>,
  at: Size,
) -> Row {
  spec first = models.strata.first_sample(at)
  proved require is_layer_given(models, sweep, at, rows) and rngs.are_at(models, sweep, first)
  proved require models.strata.boundary(at) is none
  proved require every k in 0..lanes {
    floor[k] == models.lane(k).floor(sweep + 1, at)
      and ceiling[k] == models.lane(k).ceiling(sweep, at)
  }

  proved require are_layer_costs(targets, rows, costs)
  proved require every i, target in targets { identical(target, target_of(models.strata, at, i)) }
  claim is_layer_nudged(models, sweep + 1, at, rows)
    and rngs.are_at(models, sweep, first + rows.size)
  claim are_layer_costs(targets, rows, costs)
  claim every k in 0..lanes { result[k] == models.lane(k).top(sweep + 1, at) }
  claim every i, row in rows { stays_within((old rows)[i], row, floor, ceiling) }
  claim is_no_later(floor, result) and every row in rows { is_no_later(row, result) }

  var top = floor
  for i in 0..rows.size {
    invariant rngs.are_at(models, sweep, first + i) and are_layer_costs(targets, rows, costs)
    invariant every j, row in rows {
      if j < i {
        is_nudged(models, sweep + 1, at, j, row)
      } else {
        is_given(models, sweep, at, j, row)
      }
    }

    invariant every k in 0..lanes { top[k] == models.lane(k).top_of_first(sweep + 1, at, i) }

    nudge(targets[i], edit rows[i], edit costs[i], floor, ceiling, sweep, edit rngs)
    top = later_of(top, rows[i])
  }

  top
}

// Like `nudge_layer`, for a start or an end.
inline fn nudge_boundary_layer(
  phase: Bounded,
  edit rows: [Row],
  other: Row,
  floor: Row,
  ceiling: Row,
  sweep: Size,
  edit rngs: Rngs,
  models: ProofOnly<Models>,
  at: Size,
) -> Row {
  spec first = models.strata.first_sample(at)
  proved require is_layer_given(models, sweep, at, rows) and rngs.are_at(models, sweep, first)
  proved require every k in 0..lanes {
    floor[k] == models.lane(k).floor(sweep + 1, at)
      and ceiling[k] == models.lane(k).ceiling(sweep, at)
  }

  proved require models.strata.boundary(at) is some(edge)
    and identical(phase, models.strata.bounded[edge.phase])
    and if edge.other < at {
      is_nudged(models, sweep + 1, edge.other, 0, other)
    } else {
      is_given(models, sweep, edge.other, 0, other)
    }

  claim is_layer_nudged(models, sweep + 1, at, rows)
    and rngs.are_at(models, sweep, first + rows.size)
  claim every k in 0..lanes { result[k] == models.lane(k).top(sweep + 1, at) }
  claim every i, row in rows { stays_within((old rows)[i], row, floor, ceiling) }
  claim is_no_later(floor, result) and every row in rows { is_no_later(row, result) }

  nudge_boundary(phase, edit rows[0], other, floor, ceiling, sweep, edit rngs)
  later_of(floor, rows[0])
}

inline fn earliest_of(rows: [Row], ceiling: Row) -> Row {
  claim is_no_later(result, ceiling) and every row in rows { is_no_later(result, row) }
  claim every k in 0..lanes {
    result[k] == ceiling[k] or any row in rows { result[k] == row[k] }
  }

  var earliest = ceiling
  for row in rows { earliest = earlier_of(earliest, row) }

  earliest
}

inline fn floor_over(below: [Int], tops: [Row]) -> Row {
  proved require every lower in below { 0 <= lower < tops.size }
  claim every lower in below { is_no_later(tops[lower], result) }
  claim every k in 0..lanes {
    result[k] == first_year or any lower in below { result[k] == tops[lower][k] }
  }

  var floor: Row = [first_year; lanes]
  for lower in below { floor = later_of(floor, tops[lower]) }

  floor
}

inline fn find_ceilings(
  strata: Strata,
  rows: Rows,
  edit ceilings: [Row],
  first_seed: ProofOnly<u64>,
  sweep: Size,
) {
  spec models = Models { strata, first_seed }
  require rows.size == ceilings.size == strata.layers.size
  proved require are_given(models, sweep, rows)
  claim every at, ceiling in ceilings {
    every k in 0..lanes { ceiling[k] == models.lane(k).ceiling(sweep, at) }
  }

  claim every at, ceiling in ceilings { is_ceiling(strata, rows, at, ceiling) }

  ceilings.fill([last_year; lanes])
  for at in reverse 0..strata.layers.size {
    // A layer's ceiling is final by its turn, since only the layers above it can lower that.
    invariant every done in at..rows.size { passes_down(strata, rows, ceilings, done) }
    invariant every other, ceiling in ceilings {
      every k in 0..lanes {
        ceiling[k] == models.lane(k).ceiling_from(sweep, other, max(at, other + 1))
      }
    }

    earliest = earliest_of(rows[at], ceilings[at])
    spec before = ceilings
    for i, lower in strata.layers[at].below {
      invariant every other, ceiling in ceilings {
        is_lowered = any j in 0..i { strata.layers[at].below[j] == other }
        every k in 0..lanes {
          ceiling[k]
            == if is_lowered { min(before[other][k], earliest[k]) } else { before[other][k] }
        }
      }

      ceilings[lower] = earlier_of(ceilings[lower], earliest)
    }
  }

  prove every lower in 0..rows.size {
    every upper in 0..rows.size {
      if strata.lies_over(upper, lower) {
        every row in rows[upper] { is_no_later(ceilings[lower], row) }
      }
    }
  } by {
    passes_all_the_way(strata, rows, ceilings, upper, lower)
  }
}

// What a batch needs besides its dates. Only `costs` and `rngs` carry over from sweep to sweep.
type Workspace {
  costs: List<List<Costs>>,
  rngs: Rngs,
  ceilings: List<Row>,
  tops: List<Row>,
  trial: Trial,
}

simd fn nudge_all(
  strata: Strata,
  targets: Targets,
  edit rows: Rows,
  sweep: Size,
  edit work: Workspace,
  first_seed: ProofOnly<u64>,
) {
  spec models = Models { strata, first_seed }
  require work.tops.size == work.ceilings.size == rows.size
  proved require all_obey(strata, rows)
  claim all_obey(strata, rows)
  proved require are_targets_of(strata, targets)
  proved require are_given(models, sweep, rows) and work.is_at(models, sweep, targets, rows)
  claim are_nudged(models, sweep + 1, rows, work.tops)
    and work.is_after(models, sweep, targets, rows)

  find_ceilings(strata, rows, edit work.ceilings, first_seed, sweep)
  for at, layer in strata.layers {
    // The dates are in order after every layer, and not just at the end of a sweep.
    invariant all_obey(strata, rows)
    invariant every done in 0..at { is_top(strata, rows, done, work.tops[done]) }
    invariant every other, layer_rows in rows {
      if other < at {
        is_layer_nudged(models, sweep + 1, other, layer_rows)
      } else {
        is_layer_given(models, sweep, other, layer_rows)
      }
    }

    invariant every done in 0..at {
      every k in 0..lanes { work.tops[done][k] == models.lane(k).top(sweep + 1, done) }
    }

    invariant work.rngs.are_at(models, sweep, strata.first_sample(at))
      and are_all_costs(strata, targets, rows, work.costs)

    floor = floor_over(layer.below, work.tops)
    prove is_floor(strata, rows, at, floor)
    if strata.boundary(at) is some(edge) {
      (phase, other) = (strata.bounded[edge.phase], rows[edge.other][0])
      work.tops[at] = nudge_boundary_layer(
        phase,
        edit rows[at],
        other,
        floor,
        work.ceilings[at],
        sweep,
        edit work.rngs,
        proof_only(models),
        at,
      )
      continue
    }

    work.tops[at] = nudge_layer(
      targets[at],
      edit rows[at],
      edit work.costs[at],
      floor,
      work.ceilings[at],
      sweep,
      edit work.rngs,
      proof_only(models),
      at,
    )
  }
}

fn make_sweep(
  strata: Strata,
  targets: Targets,
  edit rows: Rows,
  sweep: Size,
  edit work: Workspace,
  first_seed: ProofOnly<u64>,
) {
  spec models = Models { strata, first_seed }
  proved require all_obey(strata, rows)
  claim all_obey(strata, rows)
  proved require are_targets_of(strata, targets)
  proved require are_given(models, sweep, rows) and work.is_at(models, sweep, targets, rows)
  claim are_given(models, sweep + 1, rows) and work.is_at(models, sweep + 1, targets, rows)

  nudge_all(strata, targets, edit rows, sweep, edit work, first_seed)
  if strata.bounded.is_empty() { return }
  spec (nudged, tops) = (rows, work.tops)
  try_stretch(strata, targets, edit rows, sweep, edit work, first_seed)
  proof stretches_keep_order(models, sweep + 1, nudged, tops, rows)
}

fn starting_rows(strata: Strata, first_seed: u64, edit rngs: Rngs) -> Rows {
  claim strata.is_shape_of(result) and all_obey(strata, result)
  claim are_given(Models { strata, first_seed }, 0, result)
    and rngs.are_at(Models { strata, first_seed }, 0, 0)

  spec models = Models { strata, first_seed }
  var starts = List<Dates>()
  for lane in 0..lanes {
    invariant starts.size == lane and every k, dates in starts {
      strata.is_shape_of(dates)
        and strata.is_obeyed_by(dates)
        and models.lane(k).gives(0, dates)
        and rngs.lane(k) == models.lane(k).rng(0, 0)
    }

    start = chain.start(strata, first_seed + u64(lane))
    rngs.set(lane, start.rng)
    starts.push(start.dates)
  }

  List.filled_by(strata.layers.size, at => {
    List.filled_by(strata.layers[at].samples.size, i => row_across(starts, at, i))
  })
}

fn row_across(sets: [Dates], at: Size, i: Size) -> Row {
  claim every k in 0..lanes {
    k < sets.size and at < sets[k].size and i < sets[k][at].size and result[k] == sets[k][at][i]
  }

  var row: Row = [0; lanes]
  for k in 0..lanes { row[k] = sets[k][at][i] }
  row
}

fn starting_costs(targets: [Target], rows: [Row]) -> List<Costs> {
  claim result.size == rows.size
    and every i, row in rows { i < targets.size and are_costs(targets[i], row, result[i]) }

  var costs = List<Costs>.filled(rows.size, [0.0; lanes])
  for i, row in rows {
    for k in 0..lanes { costs[i][k] = targets[i].cost(row[k]) }
  }

  costs
}

fn Workspace.new(targets: Targets, rows: Rows, rngs: Rngs) -> Workspace {
  proved require targets.size == rows.size
    and every at, layer in rows { targets[at].size == layer.size }
  claim result.costs.size == rows.size and result.rngs == rngs
  claim every at, layer in rows { are_layer_costs(targets[at], layer, result.costs[at]) }

  costs = List.filled_by(rows.size, at => starting_costs(targets[at], rows[at]))
  blank = List<Row>.filled(rows.size, [0; lanes])
  Workspace { costs, rngs, ceilings: blank, tops: blank, trial: Trial { rows, tops: blank } }
}

// A set of dates that the chains have kept. They're numbered from 0.
pub type Kept {
  pub readonly number: Size,
  pub readonly rows: [List<Row>],
  pub readonly models: ProofOnly<Models>,
  pub readonly schedule: ProofOnly<Schedule>,
}
  // It can't break an ordering, and each lane has what its seed gives alone.
  claim all_obey(@models.strata, @rows)
  claim are_given(@models, sweeps_before(@schedule, @number), @rows)

// Runs the chains whose seeds count up from `first_seed`, and passes their kept dates to `keep`,
// apart from the first `skip` sets.
pub fn run(strata: Strata, schedule: Schedule, first_seed: u64, skip: Size, keep: fn(Kept)) {
  // It hands over each of these chains' sets once, in order.
  claim before hand_over(kept, _) {
    kept.number == skip + hand_over.calls.size
      and kept.schedule == schedule
      and identical(kept.models, Models { strata, first_seed })
  } except [keep]

  claim hand_over.calls.size == max(schedule.keep - skip, 0) except [keep]

  spec models = Models { strata, first_seed }
  targets = chain.targets_of(strata)
  var rngs = Rngs { a: [0; lanes], b: [0; lanes], c: [0; lanes], d: [0; lanes] }
  var rows = starting_rows(strata, first_seed, edit rngs)
  var work = Workspace(targets, rows, rngs)
  for set in 0..schedule.discard + schedule.keep {
    invariant hand_over.calls.size == max(set - schedule.discard - skip, 0)
    invariant are_given(models, set * schedule.sweeps, rows)
      and work.is_at(models, set * schedule.sweeps, targets, rows)

    for sweep in set * schedule.sweeps..(set + 1) * schedule.sweeps {
      invariant are_given(models, sweep, rows) and work.is_at(models, sweep, targets, rows)

      make_sweep(strata, targets, edit rows, sweep, edit work, proof_only(first_seed))
    }

    if set - schedule.discard < skip { continue }
    number = set - schedule.discard
    hand_over(
      Kept { number, rows, models: proof_only(models), schedule: proof_only(schedule) },
      keep,
    )
  }
}

// Every kept set leaves through here, so that claims can count them.
fn hand_over(kept: Kept, keep: fn(Kept)) { keep(kept) }
