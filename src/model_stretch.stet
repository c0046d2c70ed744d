// The formula for the stretch that ends each sweep, if the site has a bounded phase. It starts from
// the nudged dates.
part of model

pub spec fn Model.has_stretch(self, sweeps: Int) -> Bool { sweeps > 0 and @strata.bounded.size > 0 }

pub spec fn Model.turn(self, sweeps: Int) -> Turn {
  require @has_stretch(sweeps)

  stretch.turn_after(@strata, sweeps - 1)
}

// The generator once every date has been nudged.
pub spec fn Model.stretch_rng(self, sweeps: Int) -> Rng {
  @rng(sweeps - 1, @strata.first_sample(@strata.layers.size))
}

pub spec fn Model.move(self, sweeps: Int) -> Stretch {
  require @has_stretch(sweeps)
  decreases (sweeps, 1, 0, 0, 0)

  (phase, rng) = (@strata.bounded[@turn(sweeps).phase], @stretch_rng(sweeps))
  (start, end) = (@nudged(sweeps, phase.start, 0), @nudged(sweeps, phase.end, 0))
  @turn(sweeps).propose(start, end, rng.output(), rng.stepped().output())
}

// The date that the stretch tries for a layer's `i`th sample.
pub spec fn Model.tried(self, sweeps: Int, at: Int, i: Int) -> Year {
  require @has_stretch(sweeps),
    0 <= at < @strata.layers.size and 0 <= i < @strata.layers[at].samples.size
  decreases (sweeps, 2, at, 1, 0)

  (role, phase) = (@strata.layers[at].role, @turn(sweeps).phase)
  if role == :start(phase) { return @move(sweeps).new_start }
  if role == :end(phase) { return @move(sweeps).new_end }
  if role != :inside(phase) { return @nudged(sweeps, at, i) }
  @move(sweeps).carry(
    @nudged(sweeps, at, i),
    @tried_floor_of_first(sweeps, at, @strata.layers[at].below.size),
    u32((@strata.first_sample(at) + i).floor_mod(1 << 32)),
  )
}

// Like `floor_of_first`, for the dates that are tried.
pub spec fn Model.tried_floor_of_first(self, sweeps: Int, at: Int, count: Int) -> Year {
  require @has_stretch(sweeps),
    0 <= at < @strata.layers.size and 0 <= count <= @strata.layers[at].below.size

  spec below = @strata.layers[at].below
  claim every i in 0..count {
    @tried_top_of_first(sweeps, below[i], @strata.layers[below[i]].samples.size) <= result
  }

  claim result == first_year or any i in 0..count {
    @tried_top_of_first(sweeps, below[i], @strata.layers[below[i]].samples.size) == result
  }

  decreases (sweeps, 2, at, 0, count)

  if count == 0 { return first_year }
  lower = @strata.layers[at].below[count - 1]
  max(
    @tried_floor_of_first(sweeps, at, count - 1),
    @tried_top_of_first(sweeps, lower, @strata.layers[lower].samples.size),
  )
}

// Like `top_of_first`.
pub spec fn Model.tried_top_of_first(self, sweeps: Int, at: Int, count: Int) -> Year {
  require @has_stretch(sweeps),
    0 <= at < @strata.layers.size and 0 <= count <= @strata.layers[at].samples.size

  spec floor = @tried_floor_of_first(sweeps, at, @strata.layers[at].below.size)
  claim floor <= result and every i in 0..count { @tried(sweeps, at, i) <= result }
  claim result == floor or any i in 0..count { @tried(sweeps, at, i) == result }

  decreases (sweeps, 2, at, 2, count)

  if count == 0 {
    return @tried_floor_of_first(sweeps, at, @strata.layers[at].below.size)
  }

  max(@tried_top_of_first(sweeps, at, count - 1), @tried(sweeps, at, count - 1))
}

// What the stretch adds to the cost by the phase's weights, by the layers before position `at`, and
// by that layer's first `count` samples.
pub spec fn Model.rise(self, sweeps: Int, at: Int, count: Int) -> F32 {
  require @has_stretch(sweeps), 0 <= at <= @strata.layers.size
  require count == 0 or at < @strata.layers.size and 0 < count <= @strata.layers[at].samples.size
  decreases (sweeps, 3, at, count, 0)

  (number, move) = (@turn(sweeps).phase, @move(sweeps))
  if count > 0 {
    links = @strata.layers[at].below.size
    return @rise(sweeps, at, count - 1) + carried_rise(
      move,
      target_of(@strata, at, count - 1),
      @nudged(sweeps, at, count - 1),
      @floor_of_first(sweeps, at, links),
      @tried(sweeps, at, count - 1),
      @tried_floor_of_first(sweeps, at, links),
    )
  }

  if at > 0 {
    layer = @strata.layers[at - 1]
    return @rise(sweeps, at - 1, if layer.role == :inside(number) { layer.samples.size } else { 0 })
  }

  phase = @strata.bounded[number]
  length = @nudged(sweeps, phase.end, 0) - @nudged(sweeps, phase.start, 0)
  boundary.rise_with(phase, phase.divisors.size, length, move.new_end - move.new_start)
}

// What carrying one date adds to the cost.
pub spec fn carried_rise(
  move: Stretch,
  target: Target,
  year: Year,
  floor: Year,
  new_year: Year,
  new_floor: Year,
) -> F32 {
  opaque

  target.cost(new_year) - target.cost(year) + move.toll(year, floor, new_year, new_floor)
}

// Whether no date that's tried in the first `count` layers is before its floor.
pub spec fn Model.fits(self, sweeps: Int, count: Int) -> Bool {
  require @has_stretch(sweeps), 0 <= count <= @strata.layers.size
  decreases (sweeps, 3, count, 0, 0)

  if count == 0 { return true }
  layer = @strata.layers[count - 1]
  @fits(sweeps, count - 1) and every i in 0..layer.samples.size {
    @tried_floor_of_first(sweeps, count - 1, layer.below.size) <= @tried(sweeps, count - 1, i)
  }
}

pub spec fn Model.is_stretched(self, sweeps: Int) -> Bool {
  require @has_stretch(sweeps)
  decreases (sweeps, 4, 0, 0, 0)

  bits = @stretch_rng(sweeps).stepped().stepped().output()
  @fits(sweeps, @strata.layers.size)
    and stretch.accepts(@rise(sweeps, @strata.layers.size, 0), bits)
}

pub spec fn Model.tried_floor(self, sweeps: Int, at: Int) -> Year {
  require @has_stretch(sweeps) and @has_layer(sweeps, at)

  @tried_floor_of_first(sweeps, at, @strata.layers[at].below.size)
}

pub spec fn Model.tried_top(self, sweeps: Int, at: Int) -> Year {
  require @has_stretch(sweeps) and @has_layer(sweeps, at)

  @tried_top_of_first(sweeps, at, @strata.layers[at].samples.size)
}

// Whether these are the dates that the stretch tries for a layer.
pub spec fn Model.tries_layer(self, sweeps: Int, at: Int, years: [Year]) -> Bool {
  @has_stretch(sweeps)
    and @has_layer(sweeps, at)
    and years.size == @strata.layers[at].samples.size
    and every i, year in years { year == @tried(sweeps, at, i) }
}

proof fn tried_tops_rise(model: Model, sweeps: Int, upper: Int, lower: Int) {
  require model.has_stretch(sweeps), model.strata.lies_over(upper, lower)
  claim model.tried_top(sweeps, lower) <= model.tried_floor(sweeps, upper)
  decreases upper

  prove every next in model.strata.layers[upper].below {
    if model.strata.lies_over(next, lower) {
      model.tried_top(sweeps, lower) <= model.tried_floor(sweeps, next)
    }
  } by {
    tried_tops_rise(model, sweeps, next, lower)
  }
}

proof fn each_layer_fits(model: Model, sweeps: Int, count: Int) {
  require model.has_stretch(sweeps), 0 <= count <= model.strata.layers.size
  require model.fits(sweeps, count)
  claim every at in 0..count {
    every i in 0..model.strata.layers[at].samples.size {
      model.tried_floor(sweeps, at) <= model.tried(sweeps, at, i)
    }
  }

  decreases count

  if count > 0 { each_layer_fits(model, sweeps, count - 1) }
}

// Whether the dates after so many sweeps obey the orderings, if the nudged ones do.
pub spec fn Model.keeps_order(self, sweeps: Int) -> Bool {
  sweeps >= 0 and every upper in 0..@strata.layers.size {
    every lower in 0..@strata.layers.size {
      if @strata.lies_over(upper, lower) {
        every i in 0..@strata.layers[upper].samples.size {
          every j in 0..@strata.layers[lower].samples.size {
            if @nudged(sweeps, lower, j) <= @nudged(sweeps, upper, i) {
              @year(sweeps, lower, j) <= @year(sweeps, upper, i)
            }
          }
        }
      }
    }
  }
}

pub proof fn a_stretch_keeps_order(model: Model, sweeps: Int) {
  require model.has_stretch(sweeps)
  claim model.keeps_order(sweeps)

  if model.is_stretched(sweeps) {
    each_layer_fits(model, sweeps, model.strata.layers.size)
    prove every upper in 0..model.strata.layers.size {
      every lower in 0..model.strata.layers.size {
        if model.strata.lies_over(upper, lower) {
          model.tried_top(sweeps, lower) <= model.tried_floor(sweeps, upper)
        }
      }
    } by {
      tried_tops_rise(model, sweeps, upper, lower)
    }
  }
}

pub spec fn Models.has_stretch(self, sweeps: Int) -> Bool {
  sweeps > 0 and @strata.bounded.size > 0
}

// It's the same in every lane.
pub spec fn Models.turn(self, sweeps: Int) -> Turn {
  require @has_stretch(sweeps)

  stretch.turn_after(@strata, sweeps - 1)
}
