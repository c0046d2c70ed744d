// The way that a sweep takes through a site's layers, laid out flat for the lanes.
import ./outline { Outline, Slot }
import ./strata { Strata }

// Some other stops. Most stops have just one on each side, so the first is at hand, and the rest
// are a stretch of the route's `links`.
pub data Neighbors { first: Slot, rest_from: u32, rest_to: u32 }

// A layer that the sweep stops at. Samples are numbered through the whole site, from the bottom up.
pub data Stop { samples_from: u32, samples_to: u32, below: Neighbors, above: Neighbors }

// Whether these neighbors are the stops in `slots`, or the ground or sky if there are none.
pub spec fn Neighbors.are(self, slots: [Slot], links: [Slot]) -> Bool {
  @rest_from <= @rest_to <= links.size
    and if slots.size == 0 {
      @first == 0 and @rest_from == @rest_to
    } else {
      @first == slots[0] and links[@rest_from..@rest_to] == slots[1..]
    }
}

fn link_to(slots: [Slot], edit links: List<Slot>) -> Neighbors {
  claim result.are(slots, links) and (old links).is_prefix_of(links)

  rest_from = u32(links.size)
  if slots.size > 1 { links.extend(slots[1..]) }
  Neighbors { first: slots.first() else 0, rest_from, rest_to: u32(links.size) }
}

pub type Route {
  pub readonly stops: List<Stop>,
  pub readonly links: List<Slot>,
  // The slots of the stops that have no samples, from the top down.
  pub readonly junctions: List<Slot>,
  pub readonly outline: ProofOnly<Outline>,
  pub readonly aboves: ProofOnly<List<List<Slot>>>,
}
  claim @stops.size == @outline.visits.size == @aboves.size
  claim every at, stop in @stops {
    stop.below.are(@outline.visits[at].below, @links) and stop.above.are(@aboves[at], @links)
  }
  claim @stops.size <= u32.max_value()
  claim every at, above in @aboves {
    every slot: Slot { above.has(slot) == @outline.joins(slot, at + 1) }
  }
  claim every upper in 1..=@stops.size {
    every lower in @outline.visits[upper - 1].below { 0 < lower < upper }
  }
  claim every later, stop in @stops {
    stop.samples_from <= stop.samples_to
      and every earlier in 0..later { @stops[earlier].samples_to <= stop.samples_from }
  }
  claim every slot: Slot {
    @junctions.has(slot)
      == (0 < slot <= @stops.size and @stops[slot - 1].samples_from == @stops[slot - 1].samples_to)
  }
  claim every later in 0..@junctions.size {
    every earlier in 0..later { @junctions[earlier] > @junctions[later] }
  }

// The number of the first sample that's left once the sweep has made `count` stops.
pub spec fn Route.samples_before(self, count: Int) -> Int {
  if 0 < count <= @stops.size { @stops[count - 1].samples_to } else { 0 }
}

// Whether it has the site's orderings and no others, and each stop has its own layer's samples.
pub spec fn Route.follows(self, strata: Strata) -> Bool {
  @outline.outlines(strata, strata.layers.size) and every at, stop in @stops {
    layer = @outline.visits[at].layer
    stop.samples_from == strata.first_sample(layer)
      and stop.samples_to == strata.first_sample(layer + 1)
  }
}

fn junctions_among(stops: [Stop]) -> List<Slot> {
  claim every slot: Slot {
    result.has(slot)
      == (0 < slot <= stops.size and stops[slot - 1].samples_from == stops[slot - 1].samples_to)
  }

  claim every later in 0..result.size {
    every earlier in 0..later { result[earlier] > result[later] }
  }

  var junctions = List<Slot>()
  for at, stop in reverse stops {
    if stop.samples_from == stop.samples_to { junctions.push(u32(at + 1)) }
  }

  junctions
}

pub fn Route.of(strata: Strata) -> Route {
  claim result.follows(strata)

  outlined = Outline.of(strata)
  (aboves, firsts) = (outlined.aboves(), strata.first_samples())
  var stops = List<Stop>(), links = List<Slot>()
  for at, visit in outlined.visits {
    invariant stops.size == at and every done, stop in stops {
      stop.below.are(outlined.visits[done].below, links) and stop.above.are(aboves[done], links)
    }

    invariant every done, stop in stops {
      layer = outlined.visits[done].layer
      stop.samples_from == strata.first_sample(layer)
        and stop.samples_to == strata.first_sample(layer + 1)
    }

    stops.push(Stop {
      samples_from: u32(firsts[visit.layer]),
      samples_to: u32(firsts[visit.layer + 1]),
      below: link_to(visit.below, edit links),
      above: link_to(aboves[at], edit links),
    })
  }

  junctions = junctions_among(stops)
  Route { stops, links, junctions, outline: proof_only(outlined), aboves: proof_only(aboves) }
}

// The layers that it passes over have no samples, so the stops have them all.
pub proof fn no_sample_is_passed(route: Route, strata: Strata, count: Int) {
  require route.follows(strata), 0 <= count <= route.stops.size
  claim route.samples_before(count)
    == if count < route.stops.size {
      route.stops[count].samples_from
    } else {
      strata.first_sample(strata.layers.size)
    }
}

pub inline fn Route.rest_of(self, neighbors: Neighbors) -> [Slot] {
  @links[neighbors.rest_from..neighbors.rest_to]
}
