// What follows from an outline, for the proofs about the narrow lanes.
part of outline

// A layer's slot is that of its own stop, or of one beneath it.
pub proof fn slot_is_beneath(outline: Outline, strata: Strata, at: Int) {
  require outline.outlines(strata, strata.layers.size), 0 <= at < strata.layers.size
  claim outline.slots[at] == 0
    or outline.stops_at(at)
    or strata.lies_over(at, outline.visits[outline.slots[at] - 1].layer)
  decreases at

  prove every lower in strata.layers[at].below {
    outline.slots[lower] == 0
      or strata.lies_over(at, outline.visits[outline.slots[lower] - 1].layer)
  } by {
    slot_is_beneath(outline, strata, lower)
  }
}

pub proof fn joins_are_orderings(outline: Outline, strata: Strata, at: Int) {
  require outline.outlines(strata, strata.layers.size), 0 <= at < outline.visits.size

  spec layer = outline.visits[at].layer
  claim every slot in outline.visits[at].below {
    0 < slot <= at and strata.lies_over(layer, outline.visits[slot - 1].layer)
  }

  prove every lower in strata.layers[layer].below {
    outline.slots[lower] == 0
      or strata.lies_over(layer, outline.visits[outline.slots[lower] - 1].layer)
  } by {
    slot_is_beneath(outline, strata, lower)
  }
}

// The model's floors and ceilings go from layer to layer. These lemmas say that going from stop to
// stop gives the same ones.

spec fn Outline.layer_in(self, slot: Int) -> Int {
  require 0 < slot <= @visits.size

  @visits[slot - 1].layer
}

spec fn Outline.suits(self, model: Model, sweeps: Int) -> Bool {
  sweeps >= 0 and @outlines(model.strata, model.strata.layers.size)
}

proof fn top_goes_by_slot(outline: Outline, model: Model, sweeps: Int, at: Int) {
  require outline.suits(model, sweeps), 0 <= at < outline.slots.size

  spec slot = outline.slots[at]
  claim slot <= outline.visits.size
    and model.top(sweeps, at)
      == if slot == 0 { first_year } else { model.top(sweeps, outline.layer_in(slot)) }

  decreases at

  prove every lower in model.strata.layers[at].below {
    other = outline.slots[lower]
    other <= outline.visits.size
      and model.top(sweeps, lower)
        == if other == 0 { first_year } else { model.top(sweeps, outline.layer_in(other)) }
  } by {
    top_goes_by_slot(outline, model, sweeps, lower)
  }
}

// A stop's floor is the latest top of the stops that it's joined to.
pub proof fn floor_goes_by_stops(outline: Outline, model: Model, sweeps: Int, at: Int) {
  require outline.suits(model, sweeps), 0 <= at < outline.visits.size

  spec visit = outline.visits[at]
  spec floor = model.floor(sweeps, visit.layer)
  claim every slot in visit.below {
    0 < slot <= at and model.top(sweeps, outline.layer_in(slot)) <= floor
  }

  claim floor == first_year or any slot in visit.below {
    0 < slot <= at and model.top(sweeps, outline.layer_in(slot)) == floor
  }

  prove outline.covers(model.strata, visit.layer)
  prove every lower in model.strata.layers[visit.layer].below {
    other = outline.slots[lower]
    other <= outline.visits.size
      and model.top(sweeps, lower)
        == if other == 0 { first_year } else { model.top(sweeps, outline.layer_in(other)) }
  } by {
    top_goes_by_slot(outline, model, sweeps, lower)
  }
}

proof fn ceiling_passes_down(outline: Outline, model: Model, sweeps: Int, at: Int) {
  require outline.suits(model, sweeps), 0 <= at < outline.slots.size

  spec slot = outline.slots[at]
  claim slot == 0
    or slot <= outline.visits.size
      and model.ceiling(sweeps, outline.layer_in(slot)) <= model.ceiling(sweeps, at)

  decreases at

  if slot != 0 and not outline.stops_at(at) {
    prove every lower in model.strata.layers[at].below {
      if outline.slots[lower] == slot {
        model.ceiling(sweeps, outline.layer_in(slot)) <= model.ceiling(sweeps, at)
      }
    } by {
      ceiling_passes_down(outline, model, sweeps, lower)
    }
  }
}

// Whether the year is the last, or the bottom of a stop that's joined to this slot from above.
spec fn Outline.comes_from_above(self, model: Model, sweeps: Int, slot: Int, year: Int) -> Bool {
  require @suits(model, sweeps)

  year == last_year or any upper in 1..=@visits.size {
    @joins(upper, slot) and model.bottom(sweeps, @layer_in(upper)) == year
  }
}

proof fn ceiling_is_reached(outline: Outline, model: Model, sweeps: Int, at: Int) {
  require outline.suits(model, sweeps), 0 <= at < outline.slots.size, outline.slots[at] != 0
  claim outline.comes_from_above(model, sweeps, outline.slots[at], model.ceiling(sweeps, at))
  decreases outline.slots.size - at

  prove every upper in at + 1..outline.slots.size {
    if any lower in model.strata.layers[upper].below { lower == at } {
      outline.comes_from_above(model, sweeps, outline.slots[at], model.bottom(sweeps, upper))
    }
  } by {
    if outline.stops_at(upper) {} else { ceiling_is_reached(outline, model, sweeps, upper) }
  }
}

// A stop's ceiling is the earliest bottom of the stops that are joined to it.
pub proof fn ceiling_goes_by_stops(outline: Outline, model: Model, sweeps: Int, at: Int) {
  require outline.suits(model, sweeps), 0 <= at < outline.visits.size

  spec ceiling = model.ceiling(sweeps, outline.visits[at].layer)
  claim every upper in 1..=outline.visits.size {
    if outline.joins(upper, at + 1) { ceiling <= model.bottom(sweeps, outline.layer_in(upper)) }
  }

  claim outline.comes_from_above(model, sweeps, at + 1, ceiling)

  ceiling_is_reached(outline, model, sweeps, outline.visits[at].layer)
  prove every upper in 1..=outline.visits.size {
    if outline.joins(upper, at + 1) { ceiling <= model.bottom(sweeps, outline.layer_in(upper)) }
  } by {
    layer = outline.layer_in(upper)
    prove every lower in model.strata.layers[layer].below {
      if outline.slots[lower] == at + 1 { ceiling <= model.bottom(sweeps, layer) }
    } by {
      ceiling_passes_down(outline, model, sweeps, lower)
    }
  }
}
