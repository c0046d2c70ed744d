// The terms of the proof that these are the layers beyond a phase's, and that its outermost ones
// stand for the rest.
part of stacks

pub spec fn are_layers_of(strata: Strata, layers: [Int]) -> Bool {
  every at in layers { 0 <= at < strata.layers.size }
}

// Whether the layer is one of the edges, or has one on that side.
pub spec fn is_inside(strata: Strata, at: Int, edges: [Int], side: Side) -> Bool {
  any edge in edges { edge == at or lies(strata, edge, side, at) }
}

// Whether a counted layer is on that side of this one.
spec fn has_counted(strata: Strata, is_counted: [Bool], side: Side, at: Int) -> Bool {
  any own in 0..is_counted.size { is_counted[own] and lies(strata, own, side, at) }
}

spec fn passes_down(strata: Strata, is_counted: [Bool], sizes: [Size], at: Int) -> Bool {
  require 0 <= at < strata.layers.size and is_counted.size == sizes.size == strata.layers.size

  if is_counted[at] or sizes[at] > 0 {
    every lower in strata.layers[at].below { sizes[lower] > 0 }
  }
}

proof fn passes_all_the_way(
  strata: Strata,
  is_counted: [Bool],
  sizes: [Size],
  upper: Int,
  lower: Int,
) {
  require is_counted.size == sizes.size == strata.layers.size
  require every at in 0..sizes.size { passes_down(strata, is_counted, sizes, at) }
  claim if strata.lies_over(upper, lower) and (is_counted[upper] or sizes[upper] > 0) {
    sizes[lower] > 0
  }

  decreases upper

  if strata.lies_over(upper, lower) {
    prove every next in strata.layers[upper].below {
      if strata.lies_over(next, lower) and sizes[next] > 0 { sizes[lower] > 0 }
    } by {
      passes_all_the_way(strata, is_counted, sizes, next, lower)
    }
  }
}

proof fn counted_is_over_those_below(strata: Strata, is_counted: [Bool], at: Int) {
  require 0 <= at < strata.layers.size and is_counted.size == strata.layers.size
  claim if is_counted[at] or has_counted(strata, is_counted, :over, at) {
    every lower in strata.layers[at].below { has_counted(strata, is_counted, :over, lower) }
  }

  prove every lower in strata.layers[at].below {
    strata.lies_over(at, lower) and every own in 0..is_counted.size {
      if strata.lies_over(own, at) { strata.lies_over(own, lower) }
    }
  } by {
    prove every own in 0..is_counted.size {
      if strata.lies_over(own, at) { strata.lies_over(own, lower) }
    }
  }
}

proof fn lies_carries_on(strata: Strata, far: Int, side: Side, middle: Int, near: Int) {
  claim if lies(strata, far, side, middle) and lies(strata, middle, side, near) {
    lies(strata, far, side, near)
  }

  // There's one of these for each side.
  lies_over_carries_on(strata, far, middle, near)
  lies_over_carries_on(strata, near, middle, far)
}

proof fn an_edge_is_reached(strata: Strata, layers: [Int], edges: [Int], side: Side, at: Int) {
  require are_layers_of(strata, layers), layers.has(at)
  require every own in layers {
    edges.has(own) or any other in layers { lies(strata, other, side, own) }
  }

  claim is_inside(strata, at, edges, side)
  decreases if side is :beneath { at } else { strata.layers.size - at }

  prove every other in layers {
    if lies(strata, other, side, at) { is_inside(strata, at, edges, side) }
  } by {
    an_edge_is_reached(strata, layers, edges, side, other)
    prove every edge in edges {
      if lies(strata, edge, side, other) { lies(strata, edge, side, at) }
    } by {
      lies_carries_on(strata, edge, side, other, at)
    }
  }
}

proof fn edges_stand_for_all(strata: Strata, layers: [Int], edges: [Int], side: Side, at: Int) {
  require lies_beyond_all(strata, at, side, edges)
  require every own in layers { is_inside(strata, own, edges, side) }
  claim lies_beyond_all(strata, at, side, layers)

  prove every own in layers {
    every edge in edges {
      if lies(strata, edge, side, own) { lies(strata, at, side, own) }
    }
  } by {
    lies_carries_on(strata, at, side, edge, own)
  }
}
