import ./sites

fn is_stack(strata: Strata, layers: [Int]) -> Bool {
  layers.all(a => layers.all(b => a <= b or sites.is_over(strata, a, b)))
}

fn subsets_of(layers: [Int]) -> List<List<Int>> {
  last = layers.last() else return [[]]
  subsets_of(layers[..layers.size - 1]).flat_map(subset => [subset, subset + [last]])
}

fn all_layers(strata: Strata) -> List<Int> { List.filled_by(strata.layers.size, at => Int(at)) }

test "each layer gets the size of the tallest stack that has it" (picks: [Bool; 9]) {
  strata = sites.any_town()
  layers = all_layers(strata).filter(at => picks[at])
  stacks = subsets_of(layers).filter(subset => is_stack(strata, subset))
  for i, size in tallest_through(strata, layers) {
    expect stacks.filter(stack => stack.has(layers[i])).map(stack => stack.size).max() == size
  }
}

test "a layer has to be beyond all of the others, and not just some" (picks: List<u8>) {
  strata = sites.any_town()
  layers = picks.first_items(3).map(pick => Int(pick) % strata.layers.size)
  expect beyond_all(strata, layers, :beneath)
    == all_layers(strata).filter(at => layers.all(own => sites.is_over(strata, own, at)))
  expect beyond_all(strata, layers, :over)
    == all_layers(strata).filter(at => layers.all(own => sites.is_over(strata, at, own)))
}
