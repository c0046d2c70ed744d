import graph

type Position = Int where 0 <= it < 6

// Six layers that are named by their positions. Each pair is an upper layer and a lower one.
fn layers_with(orderings: [(Position, Position)]) -> List<Layer> {
  var layers = List.filled_by(6, at => Layer { name: "{at}" })
  for (upper, lower) in orderings { layers[upper].below.push(lower) }
  layers
}

fn named_orderings(layers: [Layer]) -> Set<(Text, Text)> {
  Set.of(layers.flat_map(layer => layer.below.map(lower => (layer.name, layers[lower].name))))
}

// Digs out each ordering that nothing lies on top of. Only a loop can't be dug out.
fn has_loop(orderings: [(Position, Position)]) -> Bool {
  var left = copy orderings
  for _ in 0..6 {
    left = left.filter(pair => left.any(other => other.1 == pair.0))
  }

  not left.is_empty()
}

fn check_sorting(orderings: [(Position, Position)]) {
  layers = layers_with(orderings)
  strata = Strata.of(layers) catch found {
    expect has_loop(orderings)
    expect Set.of(found.names).size == found.names.size > 0
    for at, name in found.names {
      expect named_orderings(layers).has((name, found.names[(at + 1) % found.names.size]))
    }

    return
  }

  expect not has_loop(orderings)
  expect strata.layers.map(layer => layer.name).sorted() == layers.map(layer => layer.name)
  expect named_orderings(strata.layers) == named_orderings(layers)
}

test "orderings are all kept, or else refused with a real loop" (
  orderings: List<(Position, Position)>,
) {
  check_sorting(orderings)
  check_sorting(orderings.filter(pair => pair.0 != pair.1))
  check_sorting(orderings.filter(pair => pair.0 < pair.1))
}

// The order decides which random numbers each sample gets, so a change would alter seeds' chains.
test "layers come in the order that the graph library gives" (
  orderings: List<(Position, Position)>,
  positions: [Position; 6],
) {
  layers =
    layers_with(orderings.filter(pair => (positions[pair.0], pair.0) > (positions[pair.1], pair.1)))
  expected = graph.Graph.of_lists(layers.map(layer => layer.below)).reverse_toposort()
  expect Strata.of(layers).layers.map(layer => layer.name) == expected.map(at => "{at}")
}

test "of several loops, the first that the search meets is given" {
  expect Strata.of(layers_with([(0, 0), (1, 0), (0, 1)])) fails Loop { names: ["0"] }
}

test "a loop leaves out the layers that only lead to it" {
  expect Strata.of(layers_with([(0, 1), (1, 2), (2, 3), (3, 1), (3, 4)])) fails Loop {
    names: ["1", "2", "3"],
  }
}

test "a layer can't lie over itself" {
  expect Strata.of(layers_with([(2, 2)])) fails Loop { names: ["2"] }
}
