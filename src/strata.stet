// The layers of a site, which lies over which, and what it means for dates to obey that.
import ./calendar { Year }
import ./likelihood { Likelihood }
import ./sorting
import ./stretch { Reaches }

pub data Sample { name: Text, likelihood: Likelihood }

// What a layer is to the bounded phase that has this number, if it's anything to one.
pub type Role = free | inside(phase: Size) | start(phase: Size) | end(phase: Size)

pub inline fn Role.is_of(self, phase: Size) -> Bool {
  match self {
    :free => false
    :inside(own) | :start(own) | :end(own) => own == phase
  }
}

// `below` has the positions of the layers that this one was laid directly over.
pub data Layer { name: Text, below: List<Int> = [], samples: List<Sample> = [], role: Role = :free }

// How many of a bounded phase's samples divide a set's likelihood by its length plus `offset`,
// which is their layer's K or H in NOTES.md.
pub data Divisor { offset: Size, samples: Int }

// A bounded phase. Its start and its end are the layers at these positions, and `reaches` has the
// longest steps that they may take together.
pub data Bounded {
  start: Size,
  end: Size,
  samples: Size,
  divisors: List<Divisor>,
  reaches: Reaches,
}

// Only a frame's strata have bounded phases.
pub type Strata { pub readonly layers: List<Layer>, pub readonly bounded: List<Bounded> }
  // Each layer comes after all that it lies over, so there can't be a loop.
  claim every at, layer in @layers {
    every lower in layer.below { 0 <= lower < at }
  }
  claim have_roles(@layers, @bounded)

// Whether the layers' roles and the bounded phases refer to each other.
fn have_roles(layers: [Layer], bounded: [Bounded]) -> Bool {
  bounded.all(phase => {
    phase.start < phase.end < layers.size
      and layers[phase.start].samples.size == 1
      and layers[phase.end].samples.size == 1
  })
    and every at, layer in layers {
      match layer.role {
        :free => true
        :inside(phase) => phase < bounded.size
        :start(phase) => phase < bounded.size and bounded[phase].start == at
        :end(phase) => phase < bounded.size and bounded[phase].end == at
      }
    }
}

// Each of these layers is said to lie over the next, and the last over the first.
pub data Loop { names: List<Text> }

// A set of dates: for each layer, the year of each of its samples.
pub type Dates = List<List<Year>>

// Whether a layer that's named `upper` was laid directly over one that's named `lower`.
pub spec fn is_laid_over(layers: [Layer], upper: Str, lower: Str) -> Bool {
  any layer in layers {
    layer.name == upper
      and any at in layer.below { 0 <= at < layers.size and layers[at].name == lower }
  }
}

// Whether each of `few` is among `all`, with the same name and the same samples.
pub spec fn are_among(few: [Layer], all: [Layer]) -> Bool {
  every layer in few {
    any other in all {
      other.name == layer.name and identical(other.samples, layer.samples)
    }
  }
}

pub spec fn names_differ(layers: [Layer]) -> Bool {
  every later in 0..layers.size {
    every earlier in 0..later { layers[earlier].name != layers[later].name }
  }
}

// The layer that a loop's `i`th is said to lie over.
pub spec fn next_in(names: [Text], i: Int) -> Text {
  require 0 <= i < names.size

  if i + 1 < names.size { names[i + 1] } else { names[0] }
}

// Sorts the layers from the bottom up, or fails with a Loop.
pub fn Strata.of(layers: [Layer]) -> Strata {
  require layers.all(layer => layer.below.all(lower => 0 <= lower < layers.size))
  require layers.all(layer => layer.role is :free)
  proved require names_differ(layers)
  claim if succeeds { names_differ(result.layers) and result.bounded.size == 0 }

  // No ordering is lost or made up, and each layer keeps its own samples.
  claim if succeeds {
    every upper: Text {
      every lower: Text {
        is_laid_over(result.layers, upper, lower) == is_laid_over(layers, upper, lower)
      }
    }
  }

  claim if succeeds {
    are_among(layers, result.layers) and are_among(result.layers, layers)
  }

  // The loop is a real one, and goes round just once.
  claim if fails found {
    found.names.size > 0 and every i, name in found.names {
      is_laid_over(layers, name, next_in(found.names, i))
        and every earlier in 0..i { found.names[earlier] != name }
    }
  }

  claim terminates
  claim never panics

  order = sorting.bottom_up(layers.map(layer => layer.below)) catch cycle {
    fail Loop { names: cycle.layers.map(at => layers[at].name) }
  }

  sorted = arranged(layers, order)
  prove every at, layer in layers {
    moved = sorted[order.positions[at]]
    moved.name == layer.name
      and identical(moved.samples, layer.samples)
      and moved.below.size == layer.below.size
      and every i, lower in layer.below { sorted[moved.below[i]].name == layers[lower].name }
  }

  Strata { layers: sorted, bounded: [] }
}

fn arranged(layers: [Layer], order: sorting.Order) -> List<Layer> {
  order.layers.map(at => Layer {
    ..layers[at],
    below: layers[at].below.map(lower => Int(order.positions[lower])),
  })
}

// `bounded` has positions in the result.
pub fn Strata.in_order(layers: [Layer], order: sorting.Order, bounded: List<Bounded>) -> Strata {
  proved require order.sorts(layers.map(layer => layer.below))
  claim result.layers.size == order.layers.size and every at, layer in layers {
    placed = result.layers[order.positions[at]]
    identical(placed.samples, layer.samples)
      and placed.below.size == layer.below.size
      and every i, lower in layer.below { placed.below[i] == order.positions[lower] }
  }

  sorted = arranged(layers, order)
  if not have_roles(sorted, bounded) { panic("the roles are those of the bounded phases") }
  Strata { layers: sorted, bounded }
}

// A layer that's a bounded phase's start or end. `other` is the position of the phase's other one.
pub data Boundary { phase: Size, other: Size }

pub inline fn Strata.boundary(self, at: Size) -> Boundary? {
  require at < @layers.size

  match @layers[at].role {
    :start(phase) => Boundary { phase, other: @bounded[phase].end }
    :end(phase) => Boundary { phase, other: @bounded[phase].start }
    :free | :inside(_) => none
  }
}

pub fn Strata.sample_count(self) -> Int { @layers.sum(layer => layer.samples.size) }

// Samples are numbered through the whole site, from the bottom layer up. This is the number of a
// layer's first, or of the next one's if it has none.
pub spec fn Strata.first_sample(self, at: Int) -> Int {
  claim result >= 0

  if 0 < at <= @layers.size { @first_sample(at - 1) + @layers[at - 1].samples.size } else { 0 }
}

// Whether there's a list for each layer, with an item for each of its samples.
pub spec fn Strata.is_shape_of<T: Exact>(self, lists: [List<T>]) -> Bool {
  lists.size == @layers.size and every at, list in lists { list.size == @layers[at].samples.size }
}

// Joining the first `count` layers' lists puts each sample's item at that sample's number.
pub proof fn flatten_goes_by_number<T: Exact>(strata: Strata, lists: [List<T>], count: Int) {
  require strata.is_shape_of(lists), 0 <= count <= lists.size

  spec flat = lists[..count].flat_map(list => list)
  claim flat.size == strata.first_sample(count)
  claim every at in 0..count {
    every i, item in lists[at] {
      strata.first_sample(at) + i < flat.size and identical(flat[strata.first_sample(at) + i], item)
    }
  }

  decreases count

  if count > 0 { flatten_goes_by_number(strata, lists, count - 1) }
}

// The number of each layer's first sample, and then their count.
pub fn Strata.first_samples(self) -> List<Size> {
  claim result.size == @layers.size + 1
  claim every at, first in result { first == @first_sample(at) }

  var firsts: List<Size> = [0]
  for at, layer in @layers { firsts.push(firsts[at] + layer.samples.size) }
  firsts
}

// Whether `upper` lies over `lower`, directly or with any number of layers between them.
pub spec fn Strata.lies_over(self, upper: Int, lower: Int) -> Bool {
  claim if result { 0 <= lower < upper < @layers.size }
  decreases upper

  0 <= upper < @layers.size
    and any next in @layers[upper].below { next == lower or @lies_over(next, lower) }
}

pub proof fn lies_over_carries_on(strata: Strata, upper: Int, middle: Int, lower: Int) {
  claim if strata.lies_over(upper, middle) and strata.lies_over(middle, lower) {
    strata.lies_over(upper, lower)
  }

  decreases upper

  if strata.lies_over(upper, middle) and strata.lies_over(middle, lower) {
    prove every next in strata.layers[upper].below {
      if strata.lies_over(next, middle) { strata.lies_over(next, lower) }
    } by {
      lies_over_carries_on(strata, next, middle, lower)
    }
  }
}

// Whether no sample is older than one in a layer beneath it.
pub spec fn Strata.is_obeyed_by(self, dates: [List<Year>]) -> Bool {
  dates.size == @layers.size and every upper in 0..dates.size {
    every lower in 0..dates.size {
      if @lies_over(upper, lower) {
        every later in dates[upper] {
          every earlier in dates[lower] { earlier <= later }
        }
      }
    }
  }
}
