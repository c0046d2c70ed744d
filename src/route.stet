// The way that a sweep takes through a site's layers, laid out flat for the lanes.
import ./strata { Strata }

// A stop's position, counting from 1. Slot 0 stands for the open ground or sky.
pub type Slot = u32

// Some other stops. Most stops have just one on each side, so the first is at hand, and the rest
// are a stretch of the route's `links`.
pub data Neighbors { first: Slot, rest_from: u32, rest_to: u32 }

// A layer that the sweep stops at. Samples are numbered through the whole site, from the bottom up.
pub data Stop { samples_from: u32, samples_to: u32, below: Neighbors, above: Neighbors }

pub data Route {
  stops: List<Stop>,
  links: List<Slot>,
  // The slots of the stops that have no samples, from the top down.
  junctions: List<Slot>,
}

// A layer with no samples is only a stop if it lies over several. Otherwise the layers above it are
// joined straight to what's below it, which never makes more links than there were.
pub fn Route.of(strata: Strata) -> Route {
  var slots = List<Slot>(), counts = List<Size>(), belows = List<List<Slot>>()
  for layer in strata.layers {
    var below = layer.below.map(lower => slots[lower]).filter(slot => slot != 0).sorted()
    below.dedup()
    if layer.samples.is_empty() and below.size <= 1 {
      slots.push(below.first() else 0)
    } else {
      counts.push(layer.samples.size)
      belows.push(below)
      slots.push(u32(belows.size))
    }
  }

  var aboves = List<List<Slot>>.filled(belows.size, [])
  for at, below in belows {
    for slot in below { aboves[slot - 1].push(u32(at + 1)) }
  }

  var route = Route { stops: [], links: [], junctions: [] }, samples_from: u32 = 0
  for at, count in counts {
    samples_to = samples_from + u32(count)
    (below, above) = (route.link_to(belows[at]), route.link_to(aboves[at]))
    route.stops.push(Stop { samples_from, samples_to, below, above })
    if count == 0 { route.junctions.push(u32(at + 1)) }
    samples_from = samples_to
  }

  route.junctions.reverse()
  route
}

fn Route.link_to(edit self, slots: [Slot]) -> Neighbors {
  rest_from = u32(@links.size)
  if slots.size > 1 { @links.extend(slots[1..]) }
  Neighbors { first: slots.first() else 0, rest_from, rest_to: u32(@links.size) }
}

pub inline fn Route.rest_of(self, neighbors: Neighbors) -> [Slot] {
  @links[neighbors.rest_from..neighbors.rest_to]
}
