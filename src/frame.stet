// The strata that the chains run on. They're the site's own, with two more layers for each bounded
// phase, whose one date each is its start or its end.
import ./phases { Phase }
import ./sorting
import ./stacks { are_layers_of, beyond_all, is_inside, lies_beyond_all, outermost }
import ./strata { Bounded, Divisor, Layer, Role, Sample, Strata, lies_over_carries_on }
import ./stretch { Reaches }

part proofs/frame

// Its *parts* are the site's layers, and then each bounded phase's start and its end. `places` says
// where each part is in `strata`, and `date_places` says the same of their dates, in that order.
pub type Frame {
  pub readonly strata: Strata,
  pub readonly places: List<Size>,
  pub readonly date_places: List<Size>,
  // The number of the first date in each of `strata`'s layers, and then their count.
  pub readonly firsts: List<Size>,
}
  claim every place in @places { place < @strata.layers.size }
  claim @firsts.size == @strata.layers.size + 1
    and every at, first in @firsts { first == @strata.first_sample(at) }

// The parts that are the start and the end of the bounded phase that has this number among them.
pub inline fn start_of(strata: Strata, number: Size) -> Int { strata.layers.size + 2 * number }

pub inline fn end_of(strata: Strata, number: Size) -> Int { start_of(strata, number) + 1 }

// The layers that a phase's start and end are joined to: its own lowest and highest, and the
// nearest that are beneath and over all of it. Any more would only cost time in every sweep.
data Anchors { lowest: List<Int>, highest: List<Int>, beneath: List<Int>, over: List<Int> }

fn Anchors.of(strata: Strata, layers: [Int]) -> Anchors {
  claim result.are_of(strata, layers)

  Anchors {
    lowest: outermost(strata, layers, :beneath),
    highest: outermost(strata, layers, :over),
    beneath: outermost(strata, beyond_all(strata, layers, :beneath), :over),
    over: outermost(strata, beyond_all(strata, layers, :over), :beneath),
  }
}

// The parts that a phase's start lies directly over. Another phase's end is left out if a layer
// between the two phases already joins them.
fn below_start(strata: Strata, bounded: [Phase], anchors: [Anchors], number: Size) -> List<Int> {
  proved require are_anchors(strata, bounded, anchors) and number < bounded.size
  claim is_below_start(strata, bounded, anchors, number, result)

  beneath = Set.of(beyond_all(strata, bounded[number].layers, :beneath))

  var below = copy anchors[number].beneath
  for other, phase in bounded {
    invariant every part in below { may_be_below_start(strata, bounded, number, part) }
    invariant every done in 0..other {
      follows_if_over(strata, bounded, anchors, number, done, below)
    }

    if phase.layers.all(at => beneath.has(at))
        and not anchors[other].over.any(at => beneath.has(at)) {
      below.push(end_of(strata, other))
    }
  }

  below
}

fn lay_over(edit belows: [List<Int>], uppers: [Int], lower: Int) {
  claim every upper, below in belows {
    every part: Int {
      below.has(part) == ((old belows)[upper].has(part) or part == lower and uppers.has(upper))
    }
  }

  for upper in uppers { belows[upper].push(lower) }
}

// For each of the site's layers, the parts that it lies directly over.
fn below_layers(strata: Strata, anchors: [Anchors]) -> List<List<Int>> {
  claim result.size == strata.layers.size
  claim every at, below in result { is_below_layer(strata, anchors, anchors.size, at, below) }

  var belows = strata.layers.map(layer => layer.below)
  for number, near in anchors {
    lay_over(edit belows, near.lowest, start_of(strata, number))
    lay_over(edit belows, near.over, end_of(strata, number))
  }

  belows
}

// For each part, those that it lies directly over.
fn belows_of(strata: Strata, bounded: [Phase], anchors: [Anchors]) -> List<List<Int>> {
  proved require are_anchors(strata, bounded, anchors)
  claim are_belows(strata, bounded, anchors, bounded.size, result)

  var belows = below_layers(strata, anchors)
  for number, near in anchors {
    belows.push(below_start(strata, bounded, anchors, number))
    belows.push(near.highest)
  }

  belows
}

fn samples_in(strata: Strata, phase: Phase) -> List<Sample> {
  Set.of(phase.layers).keys().flat_map(at => strata.layers[at].samples)
}

// A layer's first two samples go by about half of its tallest stack, and the rest by all of it.
fn divisors_of(strata: Strata, phase: Phase) -> List<Divisor> {
  dated = Set.of(phase.layers).keys().filter(at => not strata.layers[at].samples.is_empty())
  var counts = Map<Size, Int>()
  for i, size in stacks.tallest_through(strata, dated) {
    samples = strata.layers[dated[i]].samples.size
    counts.get_or_insert(size / 2 + 1, 0) += min(samples, 2)
    if samples > 2 { counts.get_or_insert(size, 0) += samples - 2 }
  }

  counts.map((offset, samples) => Divisor { offset, samples })
}

// Its date borrows a sample's curves, which only choose where the chains begin.
fn boundary(name: Text, role: Role, like: Sample?) -> Layer {
  sample = like else panic("a phase has samples")
  Layer { name, role, samples: [Sample { ..sample, name }] }
}

// A layer for each part.
fn layers_of(strata: Strata, bounded: [Phase], belows: [List<Int>]) -> List<Layer> {
  require belows.size == strata.layers.size + 2 * bounded.size
  claim result.size == belows.size and every part, layer in result { layer.below == belows[part] }
  claim every at, layer in strata.layers { identical(result[at].samples, layer.samples) }
  claim every part in strata.layers.size..result.size { result[part].samples.size == 1 }

  var roles = List<Role>.filled(strata.layers.size, :free), boundaries = List<Layer>()
  for number, phase in bounded {
    invariant boundaries.size == 2 * number
      and every layer in boundaries { layer.samples.size == 1 }

    for at in phase.layers { roles[at] = :inside(number) }
    samples = samples_in(strata, phase)
    earliest = samples.min_by(sample => sample.likelihood.extent().1)
    latest = samples.max_by(sample => sample.likelihood.extent().0)
    boundaries.push(boundary("start of {phase.name}", :start(number), earliest))
    boundaries.push(boundary("end of {phase.name}", :end(number), latest))
  }

  count = strata.layers.size
  List.filled_by(belows.size, part => if part < count {
    Layer { ..strata.layers[part], below: belows[part], role: roles[part] }
  } else {
    Layer { ..boundaries[part - count], below: belows[part] }
  })
}

// Each of the phases has samples, and they share no layers.
pub fn Frame.of(strata: Strata, bounded: [Phase]) -> Frame {
  // It has the site's samples and orderings, and those of the starts and the ends.
  claim result.is_of(strata, bounded)

  // It has no other orderings.
  claim result.has_only_rules(strata, bounded)

  anchors = bounded.map(phase => Anchors.of(strata, phase.layers))
  belows = belows_of(strata, bounded, anchors)

  // A way from one layer to another through a start or an end is one that the site already has.
  order = sorting.bottom_up(belows) catch _ { panic("starts and ends make no loops") }

  phases = List.filled_by(bounded.size, number => {
    curves = samples_in(strata, bounded[number]).map(sample => sample.likelihood)
    Bounded {
      start: order.positions[start_of(strata, number)],
      end: order.positions[end_of(strata, number)],
      samples: curves.size,
      divisors: divisors_of(strata, bounded[number]),
      reaches: Reaches.of(curves),
    }
  })

  sorted = Strata.in_order(layers_of(strata, bounded, belows), order, phases)
  (places, firsts) = (order.positions, sorted.first_samples())
  frame = Frame { strata: sorted, places, date_places: date_places_of(places, firsts), firsts }
  prove frame.has_just(belows)
  proof links_give_the_rules(frame, strata, bounded, anchors, belows)
  proof links_are_rules(frame, strata, bounded, anchors, belows)
  frame
}

fn date_places_of(places: [Size], firsts: [Size]) -> List<Size> {
  var date_places = List<Size>()
  for at in places {
    for number in firsts[at]..firsts[at + 1] { date_places.push(number) }
  }

  date_places
}
