import ./site

fn Route.slots_of(self, neighbors: Neighbors) -> List<Slot> {
  ([neighbors.first] + @rest_of(neighbors)).filter(slot => slot != 0)
}

test "a layer with no samples is passed over, unless it joins several" {
  route = Route.of(
    site.parse("""
      layer rock
      layer pit over rock
      layer fill over pit pit
      layer drain over fill
      layer well over fill pit
      layer silt over drain well
      layer floor over silt
      sample a in pit: 10 CE +- 2
      sample b in pit: 10 CE +- 2
      sample c in drain: 10 CE +- 2
      sample d in well: 10 CE +- 2
      sample e in floor: 10 CE +- 2
      """).strata
  )
  expect route.stops.map(stop => (stop.samples_from, stop.samples_to))
    == [(0, 2), (2, 3), (3, 4), (4, 4), (4, 5)]
  expect route.stops.map(stop => route.slots_of(stop.below)) == [[], [1], [1], [2, 3], [4]]
  expect route.stops.map(stop => route.slots_of(stop.above)) == [[2, 3], [4], [4], [5], []]
  expect route.junctions == [4]
}
