// The strata that the chains run on. They're the site's own, with two more layers for each bounded
// phase, whose one date each is its start or its end.
import ./site { Phase }
import ./sorting
import ./stacks { beyond_all, outermost }
import ./strata { Bounded, Height, Layer, Role, Sample, Strata }
import ./stretch { Reaches }

// The layers are numbered as in the site, and then each bounded phase's start and its end follow.
// `places` says where each is in `strata`, and `numbers` says the same of their dates.
pub type Frame {
  pub readonly strata: Strata,
  pub readonly places: List<Size>,
  pub readonly numbers: List<Size>,
}

fn start_of(strata: Strata, phase: Size) -> Int { strata.layers.size + 2 * phase }

fn end_of(strata: Strata, phase: Size) -> Int { strata.layers.size + 2 * phase + 1 }

// An ordering that has a start or an end on at least one side.
data Link { upper: Int, lower: Int }

// Every link costs time in every sweep, so those that follow from others are mostly left out.
fn links_among(strata: Strata, bounded: [Phase]) -> List<Link> {
  next_over =
    bounded.map(phase => outermost(strata, beyond_all(strata, phase.layers, :over), :beneath))
  var links = List<Link>()
  for number, phase in bounded {
    (start, end) = (start_of(strata, number), end_of(strata, number))
    beneath = beyond_all(strata, phase.layers, :beneath)
    links += outermost(strata, phase.layers, :beneath).map(upper => Link { upper, lower: start })
    links += outermost(strata, phase.layers, :over).map(lower => Link { upper: end, lower })
    links += outermost(strata, beneath, :over).map(lower => Link { upper: start, lower })
    links += next_over[number].map(upper => Link { upper, lower: end })

    // If a layer lies between two phases, it already joins them.
    is_beneath = Set.of(beneath)
    for other, earlier in bounded {
      if earlier.layers.all(at => is_beneath.has(at))
          and not next_over[other].any(at => is_beneath.has(at)) {
        links.push(Link { upper: start, lower: end_of(strata, other) })
      }
    }
  }

  links
}

fn samples_in(strata: Strata, phase: Phase) -> List<Sample> {
  Set.of(phase.layers).keys().flat_map(at => strata.layers[at].samples)
}

fn heights_in(strata: Strata, phase: Phase) -> List<Height> {
  dated = Set.of(phase.layers).keys().filter(at => not strata.layers[at].samples.is_empty())
  var counts = Map<Size, Int>()
  for i, size in stacks.heights(strata, dated) {
    counts.get_or_insert(size, 0) += strata.layers[dated[i]].samples.size
  }

  counts.map((size, samples) => Height { size, samples })
}

// Its date borrows a sample's curves, which only choose where the chains begin.
fn boundary(name: Text, role: Role, like: Sample?) -> Layer {
  sample = like else panic("a phase has samples")
  Layer { name, role, samples: [Sample { ..sample, name }] }
}

// Numbered as the frame's `places` are, and with just the site's own orderings.
fn layers_with_boundaries(strata: Strata, bounded: [Phase]) -> List<Layer> {
  var layers = copy strata.layers
  for number, phase in bounded {
    for at in phase.layers { layers[at].role = :inside(number) }
    samples = samples_in(strata, phase)
    earliest = samples.min_by(sample => sample.likelihood.extent().1)
    latest = samples.max_by(sample => sample.likelihood.extent().0)
    layers.push(boundary("start of {phase.name}", :start(number), earliest))
    layers.push(boundary("end of {phase.name}", :end(number), latest))
  }

  layers
}

// Each of the phases has samples, and they share no layers.
pub fn Frame.of(strata: Strata, bounded: [Phase]) -> Frame {
  var layers = layers_with_boundaries(strata, bounded)
  for link in links_among(strata, bounded) { layers[link.upper].below.push(link.lower) }

  // A way from one layer to another through a start or an end is one that the site already has.
  order = sorting.bottom_up(layers.map(layer => layer.below)) catch _ {
    panic("starts and ends make no loops")
  }

  phases = List.filled_by(bounded.size, number => {
    curves = samples_in(strata, bounded[number]).map(sample => sample.likelihood)
    Bounded {
      start: order.positions[start_of(strata, number)],
      end: order.positions[end_of(strata, number)],
      samples: curves.size,
      heights: heights_in(strata, bounded[number]),
      reaches: Reaches.of(curves),
    }
  })

  sorted = Strata.in_order(layers, order, phases)
  Frame { strata: sorted, places: order.positions, numbers: numbers_in(sorted, order.positions) }
}

fn numbers_in(strata: Strata, places: [Size]) -> List<Size> {
  firsts = strata.first_samples()
  var numbers = List<Size>()
  for at in places {
    for number in firsts[at]..firsts[at + 1] { numbers.push(number) }
  }

  numbers
}
