import ./boundary
import ./site { Site }
import ./fixtures { is_over }

// Every pair of names that the rules put one over the other, through any number of others.
fn expected_orderings(dug: Site) -> Set<(Text, Text)> {
  (strata, bounded) = (dug.strata, dug.phases.filter(phase => phase.is_bounded()))
  var pairs = Set<(Text, Text)>()
  for at, layer in strata.layers {
    for lower in layer.below { pairs.add((layer.name, strata.layers[lower].name)) }
    for phase in bounded {
      (start, end) = ("start of {phase.name}", "end of {phase.name}")
      if phase.layers.has(at) { pairs.extend([(layer.name, start), (end, layer.name)]) }
      if phase.layers.all(own => is_over(strata, own, at)) { pairs.add((start, layer.name)) }
      if phase.layers.all(own => is_over(strata, at, own)) { pairs.add((layer.name, end)) }
    }
  }

  for upper in bounded {
    for lower in bounded {
      if upper.layers.all(a => lower.layers.all(b => is_over(strata, a, b))) {
        pairs.add(("start of {upper.name}", "end of {lower.name}"))
      }
    }
  }

  for middle in Set.of(pairs.map(pair => pair.0)) {
    (downs, ups) = (pairs.filter(pair => pair.0 == middle), pairs.filter(pair => pair.1 == middle))
    for up in ups { pairs.extend(downs.map(down => (up.0, down.1))) }
  }

  pairs
}

fn orderings_in(strata: Strata) -> Set<(Text, Text)> {
  var pairs = Set<(Text, Text)>()
  for upper, a in strata.layers {
    for lower, b in strata.layers {
      if is_over(strata, upper, lower) { pairs.add((a.name, b.name)) }
    }
  }

  pairs
}

test "a frame has just the orderings that the rules give" (_draw: u8) {
  dug = site.parse(fixtures.any_bounded_file())
  expect orderings_in(dug.frame.strata) == expected_orderings(dug)
}

test "a site with no bounded phase is its own frame" (_draw: u8) {
  strata = fixtures.any_town()
  expect Frame.of(strata, []).strata == strata
}

// Each of these layers has five samples.
fn frame_of(lines: Str, dated: [Str]) -> Strata {
  site.parse("{lines}\n{fixtures.five_samples_each(dated)}").frame.strata
}

test "a stack runs through any layers, but counts only the phase's that have samples" {
  lines = """
    layer a
    layer empty over a
    layer outside over empty
    layer b over outside
    layer c over b
    layer branch over a
    layer pit
    bounded phase House: a empty b c branch pit a
    """
  expect frame_of(lines, ["a", "outside", "b", "c", "branch", "pit"]).bounded[0].divisors == [
    Divisor { offset: 2, samples: 11 },
    Divisor { offset: 3, samples: 9 },
    Divisor { offset: 1, samples: 5 },
  ]
}

// What the phase's samples divide a set's likelihood by, if it lasts so many years.
fn expected_divisor(strata: Strata, phase: Phase, years: Int) -> F64 {
  dated = phase.layers.filter(at => not strata.layers[at].samples.is_empty())
  var divisor = 1.0
  for at, k in fixtures.tallest_stacks(strata, dated) {
    for i in 0..strata.layers[dated[at]].samples.size {
      divisor *= F64(years + if i < 2 { k / 2 + 1 } else { k })
    }
  }

  divisor
}

test "a phase's length costs what the weights of its samples say" (length: u8, new_length: u8) {
  dug = site.parse(fixtures.any_bounded_file())
  for bounded in dug.frame.strata.bounded {
    start = dug.frame.strata.layers[bounded.start].name
    phase = dug.phases.filter(each => start == "start of {each.name}")[0]
    ratio =
      expected_divisor(dug.strata, phase, new_length) / expected_divisor(dug.strata, phase, length)
    expect (F64(boundary.rise(bounded, length, new_length)) - ratio.log2()).abs() < 0.001
  }
}

test "one phase's start isn't a layer to another" {
  lines = """
    layer hearths
    layer midden
    layer street over midden
    layer platform over hearths
    bounded phase Village: hearths midden
    bounded phase Town: platform street
    """
  orderings = orderings_in(frame_of(lines, ["hearths", "midden", "street", "platform"]))
  expect orderings.filter(pair => pair.0 == "start of Town").is_empty()
  expect orderings.filter(pair => pair.1 == "end of Village").is_empty()
}

test "a tall pile of phases has only a few links for each" {
  names = List.filled_by(40, at => "L{at}x")
  var lines = "layer ground"
  for at, name in names {
    lines.add("\nlayer {name} over {names.get(at - 1) else "ground"}\nbounded phase {name}: {name}")
  }

  expect frame_of(lines, names.map(name => name[..])).layers.sum(layer => layer.below.size)
    <= 6 * 40
}
