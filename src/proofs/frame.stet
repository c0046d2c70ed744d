// The orderings that a bounded phase's start and end have, and why a frame has just those.
part of frame

pub spec fn start_part(strata: Strata, number: Int) -> Int { strata.layers.size + 2 * number }

pub spec fn end_part(strata: Strata, number: Int) -> Int { start_part(strata, number) + 1 }

// Whether every layer of one phase is over every layer of the other.
spec fn is_all_over(strata: Strata, upper: Phase, lower: Phase) -> Bool {
  every a in upper.layers {
    every b in lower.layers { strata.lies_over(a, b) }
  }
}

// Whether the frame has one part over another, directly or not.
pub spec fn Frame.puts_over(self, upper: Int, lower: Int) -> Bool {
  0 <= upper < @places.size
    and 0 <= lower < @places.size
    and @strata.lies_over(@places[upper], @places[lower])
}

// Whether the phase's start is beneath all of its layers, and its end is over them all.
pub spec fn Frame.encloses(self, strata: Strata, layers: [Int], number: Int) -> Bool {
  every own in layers {
    @puts_over(own, start_part(strata, number)) and @puts_over(end_part(strata, number), own)
  }
}

// Whether a layer that's beneath all of the phase is beneath its start, and likewise for its end.
spec fn Frame.shuts_out(self, strata: Strata, layers: [Int], number: Int) -> Bool {
  (every at in 0..strata.layers.size {
    if lies_beyond_all(strata, at, :beneath, layers) { @puts_over(start_part(strata, number), at) }
  })
    and every at in 0..strata.layers.size {
      if lies_beyond_all(strata, at, :over, layers) { @puts_over(at, end_part(strata, number)) }
    }
}

spec fn Frame.keeps_orderings(self, strata: Strata) -> Bool {
  every upper in 0..strata.layers.size {
    every lower in 0..strata.layers.size {
      if strata.lies_over(upper, lower) { @puts_over(upper, lower) }
    }
  }
}

spec fn Frame.has_rules(self, strata: Strata, bounded: [Phase]) -> Bool {
  @keeps_orderings(strata)
    and (every number, phase in bounded { @encloses(strata, phase.layers, number) })
    and (every number, phase in bounded { @shuts_out(strata, phase.layers, number) })
    and every later, upper in bounded {
      every earlier, lower in bounded {
        if is_all_over(strata, upper, lower) {
          @puts_over(start_part(strata, later), end_part(strata, earlier))
        }
      }
    }
}

pub spec fn Frame.is_of(self, strata: Strata, bounded: [Phase]) -> Bool {
  @places.size == strata.layers.size + 2 * bounded.size
    and (every at, layer in strata.layers {
      identical(@strata.layers[@places[at]].samples, layer.samples)
    })
    and (every part in strata.layers.size..@places.size {
      @strata.layers[@places[part]].samples.size == 1
    })
    and @has_rules(strata, bounded)
}

spec fn may_be_below_start(strata: Strata, bounded: [Phase], number: Int, part: Int) -> Bool {
  require 0 <= number < bounded.size

  lies_beyond_all(strata, part, :beneath, bounded[number].layers) or any other, phase in bounded {
    part == end_part(strata, other) and is_all_over(strata, bounded[number], phase)
  }
}

// Whether the file, or a rule about starts and ends, puts one part directly over another.
spec fn is_rule(strata: Strata, bounded: [Phase], upper: Int, lower: Int) -> Bool {
  0 <= upper < strata.layers.size and strata.layers[upper].below.has(lower)
    or any number, phase in bounded {
      (start, end) = (start_part(strata, number), end_part(strata, number))
      lower == start and phase.layers.has(upper)
        or upper == end and phase.layers.has(lower)
        or lower == end and lies_beyond_all(strata, upper, :over, phase.layers)
        or upper == start and may_be_below_start(strata, bounded, number, lower)
    }
}

// Whether each of its layers is a part, and lies directly over only what a rule puts it over.
pub spec fn Frame.has_only_rules(self, strata: Strata, bounded: [Phase]) -> Bool {
  (every at in 0..@strata.layers.size {
    any place in @places { place == at }
  })
    and every upper, place in @places {
      every at in @strata.layers[place].below {
        any lower, other in @places { other == at and is_rule(strata, bounded, upper, lower) }
      }
    }
}

// The rest is for the proof.

spec fn Anchors.are_of(self, strata: Strata, layers: [Int]) -> Bool {
  are_layers_of(strata, layers)
    and (every at in @lowest { layers.has(at) })
    and (every at in @highest { layers.has(at) })
    and (every at in @beneath { lies_beyond_all(strata, at, :beneath, layers) })
    and (every at in @over { lies_beyond_all(strata, at, :over, layers) })
    and (every own in layers { is_inside(strata, own, @lowest, :beneath) })
    and (every own in layers { is_inside(strata, own, @highest, :over) })
    and (every at in 0..strata.layers.size {
      if lies_beyond_all(strata, at, :beneath, layers) { is_inside(strata, at, @beneath, :over) }
    })
    and every at in 0..strata.layers.size {
      if lies_beyond_all(strata, at, :over, layers) { is_inside(strata, at, @over, :beneath) }
    }
}

spec fn are_anchors(strata: Strata, bounded: [Phase], anchors: [Anchors]) -> Bool {
  anchors.size == bounded.size
    and every number, near in anchors { near.are_of(strata, bounded[number].layers) }
}

// If a phase is all over the other, its start is laid over the other's end, or a layer is between
// them.
spec fn follows_if_over(
  strata: Strata,
  bounded: [Phase],
  anchors: [Anchors],
  number: Int,
  other: Int,
  below: [Int],
) -> Bool {
  require 0 <= number < bounded.size and 0 <= other < bounded.size and anchors.size == bounded.size

  if is_all_over(strata, bounded[number], bounded[other]) {
    below.has(end_part(strata, other)) or any at in anchors[other].over {
      lies_beyond_all(strata, at, :beneath, bounded[number].layers)
    }
  }
}

spec fn is_below_start(
  strata: Strata,
  bounded: [Phase],
  anchors: [Anchors],
  number: Int,
  below: [Int],
) -> Bool {
  0 <= number < bounded.size == anchors.size
    and (every at in anchors[number].beneath { below.has(at) })
    and (every part in below { may_be_below_start(strata, bounded, number, part) })
    and every other in 0..bounded.size {
      follows_if_over(strata, bounded, anchors, number, other, below)
    }
}

// With the starts and ends of the first `count` phases.
spec fn is_below_layer(
  strata: Strata,
  anchors: [Anchors],
  count: Int,
  at: Int,
  below: [Int],
) -> Bool {
  0 <= at < strata.layers.size and count <= anchors.size and every part: Int {
    below.has(part)
      == (strata.layers[at].below.has(part) or any number in 0..count {
        part == start_part(strata, number) and anchors[number].lowest.has(at)
          or part == end_part(strata, number) and anchors[number].over.has(at)
      })
  }
}

// Whether they're those of the site's layers, and of the first `count` phases' starts and ends.
spec fn are_belows(
  strata: Strata,
  bounded: [Phase],
  anchors: [Anchors],
  count: Int,
  belows: [List<Int>],
) -> Bool {
  0 <= count <= anchors.size
    and belows.size == strata.layers.size + 2 * count
    and (every at in 0..strata.layers.size {
      is_below_layer(strata, anchors, anchors.size, at, belows[at])
    })
    and (every number in 0..count {
      is_below_start(strata, bounded, anchors, number, belows[start_part(strata, number)])
    })
    and every number in 0..count { belows[end_part(strata, number)] == anchors[number].highest }
}

// Whether its parts lie directly over these, and it has no other layers or orderings.
spec fn Frame.has_just(self, belows: [List<Int>]) -> Bool {
  @places.size == belows.size
    and (every upper, below in belows {
      every lower in below { @puts_over(upper, lower) }
    })
    and (every at in 0..@strata.layers.size {
      any place in @places { place == at }
    })
    and every upper, place in @places {
      every at in @strata.layers[place].below {
        any lower in belows[upper] { @places[lower] == at }
      }
    }
}

proof fn puts_over_carries_on(frame: Frame, upper: Int, middle: Int, lower: Int) {
  claim if frame.puts_over(upper, middle) and frame.puts_over(middle, lower) {
    frame.puts_over(upper, lower)
  }

  if frame.puts_over(upper, middle) and frame.puts_over(middle, lower) {
    lies_over_carries_on(
      frame.strata,
      frame.places[upper],
      frame.places[middle],
      frame.places[lower],
    )
  }
}

proof fn an_ordering_is_kept(frame: Frame, strata: Strata, upper: Int, lower: Int) {
  require every at, layer in strata.layers {
    every next in layer.below { frame.puts_over(at, next) }
  }

  claim if strata.lies_over(upper, lower) { frame.puts_over(upper, lower) }
  decreases upper

  if strata.lies_over(upper, lower) {
    prove every next in strata.layers[upper].below {
      if strata.lies_over(next, lower) { frame.puts_over(upper, lower) }
    } by {
      an_ordering_is_kept(frame, strata, next, lower)
      puts_over_carries_on(frame, upper, next, lower)
    }
  }
}

// A part that's over each of the edges is over all that they are.
proof fn is_over_the_rest(frame: Frame, strata: Strata, part: Int, edges: [Int]) {
  require frame.keeps_orderings(strata), every edge in edges { frame.puts_over(part, edge) }
  claim every at in 0..strata.layers.size {
    if is_inside(strata, at, edges, :over) { frame.puts_over(part, at) }
  }

  prove every at in 0..strata.layers.size {
    every edge in edges {
      if strata.lies_over(edge, at) { frame.puts_over(part, at) }
    }
  } by {
    puts_over_carries_on(frame, part, edge, at)
  }
}

proof fn is_beneath_the_rest(frame: Frame, strata: Strata, part: Int, edges: [Int]) {
  require frame.keeps_orderings(strata), every edge in edges { frame.puts_over(edge, part) }
  claim every at in 0..strata.layers.size {
    if is_inside(strata, at, edges, :beneath) { frame.puts_over(at, part) }
  }

  prove every at in 0..strata.layers.size {
    every edge in edges {
      if strata.lies_over(at, edge) { frame.puts_over(at, part) }
    }
  } by {
    puts_over_carries_on(frame, at, edge, part)
  }
}

proof fn a_phase_is_bounded(
  frame: Frame,
  strata: Strata,
  bounded: [Phase],
  anchors: [Anchors],
  belows: [List<Int>],
  number: Int,
) {
  require are_anchors(strata, bounded, anchors),
    are_belows(strata, bounded, anchors, bounded.size, belows)
  require frame.has_just(belows), frame.keeps_orderings(strata), 0 <= number < bounded.size
  claim frame.encloses(strata, bounded[number].layers, number)
    and frame.shuts_out(strata, bounded[number].layers, number)

  (start, end, near) = (start_part(strata, number), end_part(strata, number), anchors[number])
  prove near.are_of(strata, bounded[number].layers)
  prove every at in near.lowest { belows[at].has(start) }
  prove every at in near.over { belows[at].has(end) }

  // Each of the four kinds of anchor stands for all the layers behind it.
  is_beneath_the_rest(frame, strata, start, near.lowest)
  is_over_the_rest(frame, strata, start, near.beneath)

  // The end is the same the other way up, with the phase's own layers.
  is_over_the_rest(frame, strata, end, near.highest)

  // That leaves the layers over it.
  is_beneath_the_rest(frame, strata, end, near.over)
}

proof fn links_give_the_rules(
  frame: Frame,
  strata: Strata,
  bounded: [Phase],
  anchors: [Anchors],
  belows: [List<Int>],
) {
  require are_anchors(strata, bounded, anchors),
    are_belows(strata, bounded, anchors, bounded.size, belows)
  require frame.has_just(belows)
  claim frame.has_rules(strata, bounded)

  prove every upper in 0..strata.layers.size {
    every lower in 0..strata.layers.size {
      if strata.lies_over(upper, lower) { frame.puts_over(upper, lower) }
    }
  } by {
    an_ordering_is_kept(frame, strata, upper, lower)
  }

  prove every number, phase in bounded {
    frame.encloses(strata, phase.layers, number) and frame.shuts_out(strata, phase.layers, number)
  } by {
    a_phase_is_bounded(frame, strata, bounded, anchors, belows, number)
  }

  prove every later, upper in bounded {
    every earlier, lower in bounded {
      if is_all_over(strata, upper, lower) {
        frame.puts_over(start_part(strata, later), end_part(strata, earlier))
      }
    }
  } by {
    (start, end) = (start_part(strata, later), end_part(strata, earlier))
    prove every at in anchors[earlier].over {
      if lies_beyond_all(strata, at, :beneath, upper.layers) { frame.puts_over(start, end) }
    } by {
      puts_over_carries_on(frame, start, at, end)
    }
  }
}

proof fn a_link_is_a_rule(
  strata: Strata,
  bounded: [Phase],
  anchors: [Anchors],
  belows: [List<Int>],
  upper: Int,
) {
  require are_anchors(strata, bounded, anchors),
    are_belows(strata, bounded, anchors, bounded.size, belows)
  require 0 <= upper < belows.size
  claim every lower in belows[upper] { is_rule(strata, bounded, upper, lower) }

  if upper >= strata.layers.size {
    number = (upper - strata.layers.size) / 2
    prove upper == start_part(strata, number) or upper == end_part(strata, number)
  }
}

proof fn links_are_rules(
  frame: Frame,
  strata: Strata,
  bounded: [Phase],
  anchors: [Anchors],
  belows: [List<Int>],
) {
  require are_anchors(strata, bounded, anchors),
    are_belows(strata, bounded, anchors, bounded.size, belows)
  require frame.has_just(belows)
  claim frame.has_only_rules(strata, bounded)

  prove every upper, below in belows {
    every lower in below { is_rule(strata, bounded, upper, lower) }
  } by {
    a_link_is_a_rule(strata, bounded, anchors, belows, upper)
  }
}
