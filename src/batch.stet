// A batch of chains that run side by side, one in each SIMD lane.
//
// Every lane moves the same sample at the same time, with its own dates and random numbers, so
// nothing is gathered or shuffled. Each lane gives exactly what chain.stet gives for its seed.
import arrays
import ./calendar { Year, first_year, last_year }
import ./chain { Schedule, Targets }
import ./metropolis { Target }
import ./strata { Strata }
import ./xoshiro { Rng }

// A row is two AVX-512 vectors or four AVX2 ones. A move is one long run of dependent
// instructions, so a single vector would leave the processor waiting.
pub const lanes = 32

// One sample's date in each chain.
pub type Row = [Year; lanes]
type Costs = [F32; lanes]

// For each layer, a row for each of its samples.
pub type Rows = List<List<Row>>

type Rngs { a: [u32; lanes], b: [u32; lanes], c: [u32; lanes], d: [u32; lanes] }

fn Rngs.set(edit self, lane: Size, rng: Rng) {
  (@a[lane], @b[lane], @c[lane], @d[lane]) = (rng.a, rng.b, rng.c, rng.d)
}

inline fn Rngs.next(edit self) -> [u32; lanes] {
  var bits = [u32(0); lanes]
  for k in 0..lanes {
    bits[k] = xoshiro.advance(edit @a[k], edit @b[k], edit @c[k], edit @d[k])
  }

  bits
}

pub inline fn earlier_of(a: Row, b: Row) -> Row {
  var row = a
  for k in 0..lanes { row[k] = min(a[k], b[k]) }
  row
}

pub inline fn later_of(a: Row, b: Row) -> Row {
  var row = a
  for k in 0..lanes { row[k] = max(a[k], b[k]) }
  row
}

inline fn costs_of(target: Target, years: [i32; lanes]) -> Costs {
  var costs = [F32(0); lanes]
  first = target.parabolas[0]
  for k in 0..lanes { costs[k] = first.cost(years[k]) }
  for parabola in target.parabolas[1..] {
    for k in 0..lanes {
      costs[k] = metropolis.cost_of_either(costs[k], parabola.cost(years[k]))
    }
  }

  costs
}

inline fn nudge(
  target: Target,
  edit row: Row,
  edit costs: Costs,
  floor: Row,
  ceiling: Row,
  sweep: Size,
  edit rngs: Rngs,
) {
  reach = target.reach(sweep)
  step_bits = rngs.next()
  chance_bits = rngs.next()
  var proposed = [i32(0); lanes]
  for k in 0..lanes {
    proposed[k] = metropolis.propose(row[k], floor[k], ceiling[k], reach, step_bits[k])
  }

  new_costs = costs_of(target, proposed)
  for k in 0..lanes {
    moves = metropolis.accepts(costs[k], new_costs[k], chance_bits[k])
      & (floor[k] <= proposed[k])
      & (proposed[k] <= ceiling[k])
    row[k] = if moves { proposed[k] } else { row[k] }
    costs[k] = if moves { new_costs[k] } else { costs[k] }
  }
}

inline fn find_ceilings(strata: Strata, rows: Rows, edit ceilings: [Row]) {
  ceilings.fill([last_year; lanes])
  for at in reverse 0..strata.layers.size {
    var earliest = ceilings[at]
    for row in rows[at] { earliest = earlier_of(earliest, row) }
    for lower in strata.layers[at].below { ceilings[lower] = earlier_of(ceilings[lower], earliest) }
  }
}

// What a batch needs besides its dates. Only `costs` and `rngs` carry over from sweep to sweep.
type Workspace { costs: List<List<Costs>>, rngs: Rngs, ceilings: List<Row>, tops: List<Row> }

simd fn nudge_all(
  strata: Strata,
  targets: Targets,
  edit rows: Rows,
  sweep: Size,
  edit work: Workspace,
) {
  find_ceilings(strata, rows, edit work.ceilings)
  for at, layer in strata.layers {
    var floor: Row = [first_year; lanes]
    for lower in layer.below { floor = later_of(floor, work.tops[lower]) }

    var top = floor
    for i, edit row in rows[at] {
      nudge(
        targets[at][i],
        edit row,
        edit work.costs[at][i],
        floor,
        work.ceilings[at],
        sweep,
        edit work.rngs,
      )
      top = later_of(top, row)
    }

    work.tops[at] = top
  }
}

fn starting_rows(strata: Strata, first_seed: u64, edit rngs: Rngs) -> Rows {
  var rows: Rows = strata.layers.map(layer => List<Row>.filled(layer.samples.size, [0; lanes]))
  for lane in 0..lanes {
    var rng = Rng(first_seed + u64(lane))
    for at, years in chain.starting_dates(strata, edit rng) {
      for i, year in years { rows[at][i][lane] = year }
    }

    rngs.set(lane, rng)
  }

  rows
}

fn Workspace.new(targets: Targets, rows: Rows, rngs: Rngs) -> Workspace {
  costs = List.filled_by(
    rows.size,
    at => List.filled_by(
      rows[at].size,
      i => arrays.map(rows[at][i], year => targets[at][i].cost(year)),
    ),
  )
  blank = List<Row>.filled(rows.size, [0; lanes])
  Workspace { costs, rngs, ceilings: blank, tops: blank }
}

// Runs the chains whose seeds count up from `first_seed`, and passes their kept dates to `keep`.
pub fn run(strata: Strata, schedule: Schedule, first_seed: u64, keep: fn(Rows)) {
  targets = chain.targets_of(strata)
  var rngs = Rngs { a: [0; lanes], b: [0; lanes], c: [0; lanes], d: [0; lanes] }
  var rows = starting_rows(strata, first_seed, edit rngs)
  var work = Workspace(targets, rows, rngs)
  for set in 0..schedule.discard + schedule.keep {
    for sweep in set * schedule.sweeps..(set + 1) * schedule.sweeps {
      nudge_all(strata, targets, edit rows, sweep, edit work)
    }

    if set >= schedule.discard { keep(rows) }
  }
}
