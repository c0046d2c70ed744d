// A batch of chains that run side by side, one in each SIMD lane. These *wide* lanes suit any site,
// and those of narrow.stet are quicker for most.
//
// Every lane moves the same sample at the same time, with its own dates and random numbers, so
// nothing is gathered or shuffled. Each lane gives exactly what chain.stet gives for its seed.
import ./calendar { Year, first_year, last_year }
import ./chain { Schedule, Targets }
import ./metropolis { Target }
import ./strata { Dates, Strata }
import ./xoshiro { Rng }

part proofs/batch

// A row is two AVX-512 vectors or four AVX2 ones. A move is one long run of dependent
// instructions, so a single vector would leave the processor waiting.
pub const lanes = 32

// One sample's date in each chain.
pub type Row = [Year; lanes]
pub type Costs = [F32; lanes]

// For each layer, a row for each of its samples.
pub type Rows = List<List<Row>>

pub spec fn is_no_later(a: Row, b: Row) -> Bool {
  every k in 0..lanes { a[k] <= b[k] }
}

// Whether, in every lane, no sample is older than one in a layer beneath it.
pub spec fn all_obey(strata: Strata, rows: [List<Row>]) -> Bool {
  rows.size == strata.layers.size and every upper in 0..rows.size {
    every lower in 0..rows.size {
      if strata.lies_over(upper, lower) {
        every later in rows[upper] {
          every earlier in rows[lower] { is_no_later(earlier, later) }
        }
      }
    }
  }
}

type Rngs { a: [u32; lanes], b: [u32; lanes], c: [u32; lanes], d: [u32; lanes] }

fn Rngs.set(edit self, lane: Size, rng: Rng) {
  (@a[lane], @b[lane], @c[lane], @d[lane]) = (rng.a, rng.b, rng.c, rng.d)
}

inline fn Rngs.next(edit self) -> [u32; lanes] {
  var bits = [u32(0); lanes]
  for k in 0..lanes {
    bits[k] = xoshiro.advance(edit @a[k], edit @b[k], edit @c[k], edit @d[k])
  }

  bits
}

pub inline fn earlier_of(a: Row, b: Row) -> Row {
  claim every k in 0..lanes { result[k] == min(a[k], b[k]) }

  var row = a
  for k in 0..lanes { row[k] = min(a[k], b[k]) }
  row
}

pub inline fn later_of(a: Row, b: Row) -> Row {
  claim every k in 0..lanes { result[k] == max(a[k], b[k]) }

  var row = a
  for k in 0..lanes { row[k] = max(a[k], b[k]) }
  row
}

pub inline fn costs_of<n>(target: Target, years: [i32; n]) -> [F32; n] {
  var costs = [F32(0); n]
  first = target.parabolas[0]
  for k in 0..n { costs[k] = first.cost(years[k]) }
  for parabola in target.parabolas[1..] {
    for k in 0..n {
      costs[k] = metropolis.cost_of_either(costs[k], parabola.cost(years[k]))
    }
  }

  costs
}

inline fn nudge(
  target: Target,
  edit row: Row,
  edit costs: Costs,
  floor: Row,
  ceiling: Row,
  sweep: Size,
  edit rngs: Rngs,
) {
  claim stays_within(old row, row, floor, ceiling)

  reach = target.reach(sweep)
  step_bits = rngs.next()
  chance_bits = rngs.next()
  var proposed = [i32(0); lanes]
  for k in 0..lanes {
    proposed[k] = metropolis.propose(row[k], floor[k], ceiling[k], reach, step_bits[k])
  }

  new_costs = costs_of(target, proposed)
  for k in 0..lanes {
    moves = metropolis.accepts(costs[k], new_costs[k], chance_bits[k])
      & (floor[k] <= proposed[k])
      & (proposed[k] <= ceiling[k])
    row[k] = if moves { proposed[k] } else { row[k] }
    costs[k] = if moves { new_costs[k] } else { costs[k] }
  }
}

// Returns the layer's top.
inline fn nudge_layer(
  targets: [Target],
  edit rows: [Row],
  edit costs: [Costs],
  floor: Row,
  ceiling: Row,
  sweep: Size,
  edit rngs: Rngs,
) -> Row {
  claim every i, row in rows { stays_within((old rows)[i], row, floor, ceiling) }
  claim is_no_later(floor, result) and every row in rows { is_no_later(row, result) }

  var top = floor
  for i in 0..rows.size {
    nudge(targets[i], edit rows[i], edit costs[i], floor, ceiling, sweep, edit rngs)
    top = later_of(top, rows[i])
  }

  top
}

inline fn earliest_of(rows: [Row], ceiling: Row) -> Row {
  claim is_no_later(result, ceiling) and every row in rows { is_no_later(result, row) }

  var earliest = ceiling
  for row in rows { earliest = earlier_of(earliest, row) }

  earliest
}

inline fn floor_over(below: [Int], tops: [Row]) -> Row {
  proved require every lower in below { 0 <= lower < tops.size }
  claim every lower in below { is_no_later(tops[lower], result) }

  var floor: Row = [first_year; lanes]
  for lower in below { floor = later_of(floor, tops[lower]) }

  floor
}

inline fn find_ceilings(strata: Strata, rows: Rows, edit ceilings: [Row]) {
  require rows.size == ceilings.size == strata.layers.size
  claim every at, ceiling in ceilings { is_ceiling(strata, rows, at, ceiling) }

  ceilings.fill([last_year; lanes])
  for at in reverse 0..strata.layers.size {
    // A layer's ceiling is final by its turn, since only the layers above it can lower that.
    invariant every done in at..rows.size { passes_down(strata, rows, ceilings, done) }

    earliest = earliest_of(rows[at], ceilings[at])
    spec before = ceilings
    for i, lower in strata.layers[at].below {
      invariant every other in 0..ceilings.size { is_no_later(ceilings[other], before[other]) }
      invariant every other in at..ceilings.size { ceilings[other] == before[other] }
      invariant every done in strata.layers[at].below[..i] { is_no_later(ceilings[done], earliest) }

      ceilings[lower] = earlier_of(ceilings[lower], earliest)
    }
  }

  prove every lower in 0..rows.size {
    every upper in 0..rows.size {
      if strata.lies_over(upper, lower) {
        every row in rows[upper] { is_no_later(ceilings[lower], row) }
      }
    }
  } by {
    passes_all_the_way(strata, rows, ceilings, upper, lower)
  }
}

// What a batch needs besides its dates. Only `costs` and `rngs` carry over from sweep to sweep.
type Workspace { costs: List<List<Costs>>, rngs: Rngs, ceilings: List<Row>, tops: List<Row> }

simd fn nudge_all(
  strata: Strata,
  targets: Targets,
  edit rows: Rows,
  sweep: Size,
  edit work: Workspace,
) {
  require work.tops.size == work.ceilings.size == rows.size
  proved require all_obey(strata, rows)
  claim all_obey(strata, rows)
  claim every at, layer in rows { layer.size == (old rows)[at].size }

  find_ceilings(strata, rows, edit work.ceilings)
  for at, layer in strata.layers {
    // The dates are in order after every layer, and not just at the end of a sweep.
    invariant all_obey(strata, rows)
    invariant every done in 0..at { is_top(strata, rows, done, work.tops[done]) }

    floor = floor_over(layer.below, work.tops)
    prove is_floor(strata, rows, at, floor)
    work.tops[at] = nudge_layer(
      targets[at],
      edit rows[at],
      edit work.costs[at],
      floor,
      work.ceilings[at],
      sweep,
      edit work.rngs,
    )
  }
}

fn starting_rows(strata: Strata, first_seed: u64, edit rngs: Rngs) -> Rows {
  claim strata.is_shape_of(result) and all_obey(strata, result)

  var starts = List<Dates>()
  for lane in 0..lanes {
    start = chain.start(strata, first_seed + u64(lane))
    rngs.set(lane, start.rng)
    starts.push(start.dates)
  }

  List.filled_by(strata.layers.size, at => {
    List.filled_by(strata.layers[at].samples.size, i => row_across(starts, at, i))
  })
}

fn row_across(sets: [Dates], at: Size, i: Size) -> Row {
  claim every k in 0..lanes {
    k < sets.size and at < sets[k].size and i < sets[k][at].size and result[k] == sets[k][at][i]
  }

  var row: Row = [0; lanes]
  for k in 0..lanes { row[k] = sets[k][at][i] }
  row
}

fn starting_costs(targets: [Target], rows: [Row]) -> List<Costs> {
  var costs = List<Costs>.filled(rows.size, [0.0; lanes])
  for i, row in rows {
    for k in 0..lanes { costs[i][k] = targets[i].cost(row[k]) }
  }

  costs
}

fn Workspace.new(targets: Targets, rows: Rows, rngs: Rngs) -> Workspace {
  costs = List.filled_by(rows.size, at => starting_costs(targets[at], rows[at]))
  blank = List<Row>.filled(rows.size, [0; lanes])
  Workspace { costs, rngs, ceilings: blank, tops: blank }
}

// Every kept set leaves through here, so none can break an ordering.
fn hand_over(strata: Strata, rows: Rows, keep: fn(Rows)) {
  proved require strata.is_shape_of(rows) and all_obey(strata, rows)

  keep(rows)
}

// Runs the chains whose seeds count up from `first_seed`, and passes their kept dates to `keep`.
pub fn run(strata: Strata, schedule: Schedule, first_seed: u64, keep: fn(Rows)) {
  targets = chain.targets_of(strata)
  var rngs = Rngs { a: [0; lanes], b: [0; lanes], c: [0; lanes], d: [0; lanes] }
  var rows = starting_rows(strata, first_seed, edit rngs)
  var work = Workspace(targets, rows, rngs)
  for set in 0..schedule.discard + schedule.keep {
    invariant strata.is_shape_of(rows) and all_obey(strata, rows)

    for sweep in set * schedule.sweeps..(set + 1) * schedule.sweeps {
      invariant strata.is_shape_of(rows) and all_obey(strata, rows)

      nudge_all(strata, targets, edit rows, sweep, edit work)
    }

    if set >= schedule.discard { hand_over(strata, rows, keep) }
  }
}
