import ./fixtures

fn all_layers(strata: Strata) -> List<Int> { List.filled_by(strata.layers.size, at => Int(at)) }

test "each layer gets the size of the tallest stack that has it" (picks: [Bool; 9]) {
  strata = fixtures.any_town()
  layers = all_layers(strata).filter(at => picks[at])
  expect tallest_through(strata, layers).map(size => Int(size))
    == fixtures.tallest_stacks(strata, layers)
}

test "a layer has to be beyond all of the others, and not just some" (picks: List<u8>) {
  strata = fixtures.any_town()
  layers = picks.first_items(3).map(pick => Int(pick) % strata.layers.size)
  expect beyond_all(strata, layers, :beneath)
    == all_layers(strata).filter(at => layers.all(own => fixtures.is_over(strata, own, at)))
  expect beyond_all(strata, layers, :over)
    == all_layers(strata).filter(at => layers.all(own => fixtures.is_over(strata, at, own)))
}
