// The terms of the proof that lanes stay in order. They're those of leeway.stet, for whole rows.
part of batch

// Each lane's date either stayed put, or moved to somewhere between its floor and its ceiling.
spec fn stays_within(before: Row, after: Row, floor: Row, ceiling: Row) -> Bool {
  every k in 0..lanes { after[k] == before[k] or floor[k] <= after[k] <= ceiling[k] }
}

spec fn is_floor(strata: Strata, rows: [List<Row>], at: Int, floor: Row) -> Bool {
  every lower in 0..rows.size {
    if strata.lies_over(at, lower) {
      every row in rows[lower] { is_no_later(row, floor) }
    }
  }
}

spec fn is_ceiling(strata: Strata, rows: [List<Row>], at: Int, ceiling: Row) -> Bool {
  every upper in 0..rows.size {
    if strata.lies_over(upper, at) {
      every row in rows[upper] { is_no_later(ceiling, row) }
    }
  }
}

spec fn is_top(strata: Strata, rows: [List<Row>], at: Int, top: Row) -> Bool {
  0 <= at < rows.size
    and is_floor(strata, rows, at, top)
    and every row in rows[at] { is_no_later(row, top) }
}

spec fn passes_down(strata: Strata, rows: [List<Row>], limits: [Row], at: Int) -> Bool {
  require 0 <= at < strata.layers.size and rows.size == limits.size == strata.layers.size

  every lower in strata.layers[at].below {
    is_no_later(limits[lower], limits[at])
      and every row in rows[at] { is_no_later(limits[lower], row) }
  }
}

proof fn passes_all_the_way(
  strata: Strata,
  rows: [List<Row>],
  limits: [Row],
  upper: Int,
  lower: Int,
) {
  require rows.size == limits.size == strata.layers.size
  require every at in 0..limits.size { passes_down(strata, rows, limits, at) }
  claim if strata.lies_over(upper, lower) {
    is_no_later(limits[lower], limits[upper])
      and every row in rows[upper] { is_no_later(limits[lower], row) }
  }

  decreases upper

  if strata.lies_over(upper, lower) {
    prove every next in strata.layers[upper].below {
      if strata.lies_over(next, lower) { is_no_later(limits[lower], limits[next]) }
    } by {
      passes_all_the_way(strata, rows, limits, next, lower)
    }
  }
}

// The rest is for the proof that each lane is its seed's chain.

spec fn Rngs.lane(self, k: Int) -> Rng {
  require 0 <= k < lanes

  Rng { a: @a[k], b: @b[k], c: @c[k], d: @d[k] }
}

// Whether each lane's generator is ready for this sample's turn.
spec fn Rngs.are_at(self, models: Models, sweeps: Int, sample: Int) -> Bool {
  every k in 0..lanes { @lane(k) == models.lane(k).rng(sweeps, sample) }
}

spec fn are_costs(target: Target, row: Row, costs: Costs) -> Bool {
  every k in 0..lanes { identical(costs[k], target.cost(row[k])) }
}

spec fn are_layer_costs(targets: [Target], rows: [Row], costs: [Costs]) -> Bool {
  targets.size == rows.size == costs.size
    and every i, row in rows { are_costs(targets[i], row, costs[i]) }
}

// Whether the workspace is ready for the next sweep.
spec fn Workspace.is_at(
  self,
  models: Models,
  sweeps: Int,
  targets: [List<Target>],
  rows: [List<Row>],
) -> Bool {
  @rngs.are_at(models, sweeps, 0) and are_all_costs(models.strata, targets, rows, @costs)
}

// Likewise, once a sweep has nudged every date.
spec fn Workspace.is_after(
  self,
  models: Models,
  sweep: Int,
  targets: [List<Target>],
  rows: [List<Row>],
) -> Bool {
  @rngs.are_at(models, sweep, models.strata.first_sample(models.strata.layers.size))
    and are_all_costs(models.strata, targets, rows, @costs)
}

// Those of a start or an end are never used.
spec fn are_all_costs(
  strata: Strata,
  targets: [List<Target>],
  rows: [List<Row>],
  costs: [List<Costs>],
) -> Bool {
  targets.size == rows.size == costs.size == strata.layers.size and every at, layer in rows {
    strata.layers[at].role is :start(_) | :end(_) or are_layer_costs(targets[at], layer, costs[at])
  }
}

// Like `is_given`, but before the last sweep's stretch.
spec fn is_nudged(models: Models, sweeps: Int, at: Int, i: Int, row: Row) -> Bool {
  sweeps >= 0
    and 0 <= at < models.strata.layers.size
    and 0 <= i < models.strata.layers[at].samples.size
    and every k in 0..lanes { row[k] == models.lane(k).nudged(sweeps, at, i) }
}

spec fn is_layer_nudged(models: Models, sweeps: Int, at: Int, rows: [Row]) -> Bool {
  sweeps >= 0
    and 0 <= at < models.strata.layers.size
    and rows.size == models.strata.layers[at].samples.size
    and every i, row in rows { is_nudged(models, sweeps, at, i, row) }
}

spec fn are_nudged(models: Models, sweeps: Int, rows: [List<Row>], tops: [Row]) -> Bool {
  sweeps >= 0
    and rows.size == tops.size == models.strata.layers.size
    and (every at, layer in rows { is_layer_nudged(models, sweeps, at, layer) })
    and every at, top in tops {
      every k in 0..lanes { top[k] == models.lane(k).top(sweeps, at) }
    }
}
