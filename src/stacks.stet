// How some of a site's layers, such as a phase's, lie among the rest. A *stack* is some layers that
// lie each over the next, directly or not.
import ./strata { Strata }

pub type Side = beneath | over

fn Side.opposite(self) -> Side {
  if self is :beneath { :over } else { :beneath }
}

// For each of the site's layers, the size of the tallest stack of these layers on that side of it.
fn tallest(strata: Strata, layers: [Int], side: Side) -> List<Size> {
  var is_counted = List.filled(strata.layers.size, false)
  for at in layers { is_counted[at] = true }

  var sizes = List<Size>.filled(strata.layers.size, 0)
  match side {
    :beneath => for at, layer in strata.layers {
      for lower in layer.below {
        sizes[at] = max(sizes[at], sizes[lower] + Int(is_counted[lower]))
      }
    }
    :over => for at, layer in reverse strata.layers {
      for lower in layer.below {
        sizes[lower] = max(sizes[lower], sizes[at] + Int(is_counted[at]))
      }
    }
  }

  sizes
}

// For each of these layers, the size of the tallest stack of them that includes it.
pub fn heights(strata: Strata, layers: [Int]) -> List<Size> {
  (beneath, over) = (tallest(strata, layers, :beneath), tallest(strata, layers, :over))
  layers.map(at => beneath[at] + 1 + over[at])
}

// Those of the layers that have none of the others on that side.
pub fn outermost(strata: Strata, layers: [Int], side: Side) -> List<Int> {
  sizes = tallest(strata, layers, side)
  Set.of(layers).keys().filter(at => sizes[at] == 0)
}

// The site's layers that are on that side of every one of these.
pub fn beyond_all(strata: Strata, layers: [Int], side: Side) -> List<Int> {
  var found = List.filled_by(strata.layers.size, at => Int(at))
  for edge in outermost(strata, layers, side) {
    if found.is_empty() { break }
    sizes = tallest(strata, [edge], side.opposite())
    found.retain(at => sizes[at] > 0)
  }

  found
}
