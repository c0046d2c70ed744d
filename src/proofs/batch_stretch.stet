// The terms of the proof that each lane stretches a phase as its seed's chain does.
part of batch

spec fn Stretches.are_those_of(self, models: Models, sweeps: Int) -> Bool {
  models.has_stretch(sweeps)
    and every k in 0..lanes { identical(@lane(k), models.lane(k).move(sweeps)) }
}

spec fn are_rises(models: Models, sweeps: Int, at: Int, count: Int, rises: Costs) -> Bool {
  layers = models.strata.layers
  models.has_stretch(sweeps)
    and 0 <= at <= layers.size
    and (count == 0 or at < layers.size and 0 < count <= layers[at].samples.size)
    and every k in 0..lanes { identical(rises[k], models.lane(k).rise(sweeps, at, count)) }
}

spec fn is_tried(models: Models, sweeps: Int, at: Int, i: Int, row: Row) -> Bool {
  models.has_stretch(sweeps)
    and 0 <= at < models.strata.layers.size
    and 0 <= i < models.strata.layers[at].samples.size
    and every k in 0..lanes { row[k] == models.lane(k).tried(sweeps, at, i) }
}

spec fn is_layer_tried(models: Models, sweeps: Int, at: Int, rows: [Row]) -> Bool {
  0 <= at < models.strata.layers.size
    and rows.size == models.strata.layers[at].samples.size
    and every i, row in rows { is_tried(models, sweeps, at, i, row) }
}

// Whether it has been worked out for the first `count` layers.
spec fn Trial.is_of(self, models: Models, sweeps: Int, count: Int) -> Bool {
  models.has_stretch(sweeps)
    and @rows.size == @tops.size == models.strata.layers.size
    and count <= @rows.size
    and (every at in 0..count {
      if models.strata.layers[at].role.is_of(models.turn(sweeps).phase) {
        is_layer_tried(models, sweeps, at, @rows[at])
      }
    })
    and every at in 0..count {
      every k in 0..lanes { @tops[at][k] == models.lane(k).tried_top(sweeps, at) }
    }
}

proof fn stretches_keep_order(
  models: Models,
  sweeps: Int,
  nudged: [List<Row>],
  tops: [Row],
  rows: [List<Row>],
) {
  require models.has_stretch(sweeps), all_obey(models.strata, nudged)
  require are_nudged(models, sweeps, nudged, tops), are_given(models, sweeps, rows)
  claim all_obey(models.strata, rows)

  prove every k in 0..lanes { models.lane(k).keeps_order(sweeps) } by {
    model.a_stretch_keeps_order(models.lane(k), sweeps)
  }
}
