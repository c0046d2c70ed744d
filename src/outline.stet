// Which layers a sweep has to stop at, and how those stops are joined.
import ./calendar { first_year, last_year }
import ./model as formula { Model }
import ./strata { Strata }

part proofs/outline

// A stop's position, counting from 1. Slot 0 stands for the open ground or sky.
pub type Slot = u32

// A layer that the sweep stops at, and the stops that it's joined to beneath it.
pub data Visit { layer: Size, below: List<Slot> }

// Each layer has the slot of the highest stop in it or beneath it.
pub data Outline { visits: List<Visit>, slots: List<Slot> }

// Whether the stop in slot `upper` is joined straight to the one in slot `lower`, beneath it.
pub spec fn Outline.joins(self, upper: Int, lower: Int) -> Bool {
  0 < upper <= @visits.size and any slot in @visits[upper - 1].below { slot == lower }
}

// Whether the layer has a stop of its own.
pub spec fn Outline.stops_at(self, layer: Int) -> Bool {
  0 <= layer < @slots.size
    and 0 < @slots[layer] <= @visits.size
    and @visits[@slots[layer] - 1].layer == layer
}

// Whether the layer's slot leads to just what the layer lies over.
pub spec fn Outline.covers(self, strata: Strata, at: Int) -> Bool {
  require 0 <= at < @slots.size <= strata.layers.size

  slot = @slots[at]
  below = strata.layers[at].below
  slot <= @visits.size
    and if @stops_at(at) {
      (every lower in below { @slots[lower] == 0 or @joins(slot, @slots[lower]) })
        and every joined in @visits[slot - 1].below {
          0 < joined < slot and any lower in below { @slots[lower] == joined }
        }
    } else {
      strata.layers[at].samples.size == 0
        and (every lower in below { @slots[lower] == 0 or @slots[lower] == slot })
        and (slot == 0 or any lower in below { @slots[lower] == slot })
    }
}

// Whether it has all of the orderings among the first `count` layers, and no others.
pub spec fn Outline.outlines(self, strata: Strata, count: Int) -> Bool {
  @slots.size == count <= strata.layers.size
    and (every at in 0..count { @covers(strata, at) })
    and (every at, visit in @visits { visit.layer < count and @slots[visit.layer] == at + 1 })
    and every later in 0..@visits.size {
      every earlier in 0..later { @visits[earlier].layer < @visits[later].layer }
    }
}

// The stops in or beneath these layers, each once.
fn stops_among(layers: [Int], slots: [Slot]) -> List<Slot> {
  claim every layer in layers {
    0 <= layer < slots.size and (slots[layer] == 0 or result.has(slots[layer]))
  }

  claim every slot in result {
    slot != 0 and any layer in layers { slots[layer] == slot }
  }

  var found = layers.map(layer => slots[layer]).filter(slot => slot != 0).sorted()
  found.dedup()
  found
}

// A layer with no samples is only a stop if it lies over several. Otherwise the layers above it are
// joined straight to what's below it, which never makes more links than there were.
fn Outline.add_layer(edit self, strata: Strata) {
  proved require @outlines(strata, @slots.size)
  claim @outlines(strata, old @slots.size + 1)

  at = @slots.size
  below = stops_among(strata.layers[at].below, @slots)
  if strata.layers[at].samples.is_empty() and below.size <= 1 {
    @slots.push(below.first() else 0)
  } else {
    @visits.push(Visit { layer: at, below })
    @slots.push(u32(@visits.size))
  }
}

pub fn Outline.of(strata: Strata) -> Outline {
  claim result.outlines(strata, strata.layers.size)

  var outline = Outline { visits: [], slots: [] }
  for at in 0..strata.layers.size {
    invariant outline.outlines(strata, at)

    outline.add_layer(strata)
  }

  outline
}

// For each stop, the slots of those that are joined to it from above.
pub fn Outline.aboves(self) -> List<List<Slot>> {
  claim result.size == @visits.size
  claim every at, above in result {
    every slot: Slot { above.has(slot) == @joins(slot, at + 1) }
  }

  var aboves = List<List<Slot>>.filled(@visits.size, [])
  for upper, visit in @visits {
    for count, lower in visit.below {
      invariant every at, above in aboves {
        every slot: Slot {
          above.has(slot)
            == (slot <= upper and @joins(slot, at + 1)
              or slot == upper + 1 and any i in 0..count { visit.below[i] == at + 1 })
        }
      }

      aboves[lower - 1].push(u32(upper + 1))
    }
  }

  aboves
}
