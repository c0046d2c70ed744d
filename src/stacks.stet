// How some of a site's layers, such as a phase's, lie among the rest. A *stack* is some layers that
// lie each over the next, directly or not.
import ./strata { Strata, lies_over_carries_on }

part proofs/stacks

pub type Side = beneath | over

// Whether the layer at position `at` is on that side of `other`.
pub spec fn lies(strata: Strata, at: Int, side: Side, other: Int) -> Bool {
  if side is :over { strata.lies_over(at, other) } else { strata.lies_over(other, at) }
}

pub spec fn lies_beyond_all(strata: Strata, at: Int, side: Side, layers: [Int]) -> Bool {
  0 <= at < strata.layers.size and every own in layers { lies(strata, at, side, own) }
}

fn Side.opposite(self) -> Side {
  if self is :beneath { :over } else { :beneath }
}

fn tallest_beneath(strata: Strata, is_counted: [Bool]) -> List<Size> {
  require is_counted.size == strata.layers.size
  claim result.size == is_counted.size
  claim every at, size in result { (size > 0) == has_counted(strata, is_counted, :beneath, at) }

  var sizes = List<Size>()
  for layer in strata.layers {
    var size: Size = 0
    for count, lower in layer.below {
      invariant (size > 0)
        == any next in layer.below[..count] { is_counted[next] or sizes[next] > 0 }

      size = max(size, sizes[lower] + Int(is_counted[lower]))
    }

    sizes.push(size)
  }

  sizes
}

fn tallest_over(strata: Strata, is_counted: [Bool]) -> List<Size> {
  require is_counted.size == strata.layers.size
  claim result.size == is_counted.size
  claim every at, size in result { (size > 0) == has_counted(strata, is_counted, :over, at) }

  var sizes = List<Size>.filled(strata.layers.size, 0)
  for at, layer in reverse strata.layers {
    // A layer's size is final by its turn, since only the layers above it can raise that.
    invariant every done in at..sizes.size { passes_down(strata, is_counted, sizes, done) }
    invariant every other, size in sizes {
      size == 0 or has_counted(strata, is_counted, :over, other)
    }

    size = sizes[at] + Int(is_counted[at])
    proof counted_is_over_those_below(strata, is_counted, at)
    spec before = sizes
    for count, lower in layer.below {
      invariant every other, now in sizes {
        now
          == if any j in 0..count { layer.below[j] == other } {
            max(before[other], size)
          } else {
            before[other]
          }
      }

      sizes[lower] = max(sizes[lower], size)
    }
  }

  prove every lower in 0..sizes.size {
    every upper in 0..sizes.size {
      if is_counted[upper] and strata.lies_over(upper, lower) { sizes[lower] > 0 }
    }
  } by {
    passes_all_the_way(strata, is_counted, sizes, upper, lower)
  }

  sizes
}

// For each of the site's layers, the size of the tallest stack of these layers on that side of it.
fn tallest(strata: Strata, layers: [Int], side: Side) -> List<Size> {
  claim are_layers_of(strata, layers) and result.size == strata.layers.size
  claim every at, size in result {
    (size > 0) == any own in layers { lies(strata, own, side, at) }
  }

  var is_counted = List.filled(strata.layers.size, false)
  for at in layers { is_counted[at] = true }
  prove every at, counts in is_counted { counts == layers.has(at) }
  match side {
    :beneath => tallest_beneath(strata, is_counted)
    :over => tallest_over(strata, is_counted)
  }
}

// For each of these layers, the size of the tallest stack of them that includes it.
pub fn tallest_through(strata: Strata, layers: [Int]) -> List<Size> {
  (beneath, over) = (tallest(strata, layers, :beneath), tallest(strata, layers, :over))
  layers.map(at => beneath[at] + 1 + over[at])
}

// Those of the layers that have none of the others on that side.
pub fn outermost(strata: Strata, layers: [Int], side: Side) -> List<Int> {
  claim are_layers_of(strata, layers) and every edge in result { layers.has(edge) }
  claim every at in layers { is_inside(strata, at, result, side) }

  sizes = tallest(strata, layers, side)
  edges = Set.of(layers).keys().filter(at => sizes[at] == 0)
  prove every at in layers { is_inside(strata, at, edges, side) } by {
    an_edge_is_reached(strata, layers, edges, side, at)
  }

  edges
}

// The site's layers that are on that side of every one of these.
pub fn beyond_all(strata: Strata, layers: [Int], side: Side) -> List<Int> {
  claim every at: Int { result.has(at) == lies_beyond_all(strata, at, side, layers) }

  edges = outermost(strata, layers, side)
  var found = List.filled_by(strata.layers.size, at => Int(at))
  for count, edge in edges {
    invariant every at: Int {
      found.has(at) == lies_beyond_all(strata, at, side, edges[..count])
    }

    if found.is_empty() { continue }
    sizes = tallest(strata, [edge], side.opposite())
    found.retain(at => sizes[at] > 0)
  }

  prove every at in found { lies_beyond_all(strata, at, side, layers) } by {
    edges_stand_for_all(strata, layers, edges, side, at)
  }

  found
}
