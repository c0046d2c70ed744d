// A site's layers, samples and phases, and how they're built from the lines of its file.
import ./frame { Frame }
import ./names { check_names, declare_once }
import ./phases { Draft, Phase, are_by_number, check_bounded, numbered }
import ./refusal { Refusal }
import ./strata { Layer, Sample, Strata, is_laid_over, names_differ, next_in }
import ./syntax { Line, parse_lines }

part proofs/site

// There's at least one sample in the site, and in each of its phases.
pub type Site {
  pub readonly strata: Strata,
  pub readonly phases: List<Phase>,
  pub readonly frame: Frame,
}
  // The frame has a start and an end for each bounded phase, and just the orderings that it should.
  claim any bounded: List<Phase> {
    are_by_number(bounded, @phases)
      and @frame.is_of(@strata, bounded)
      and @frame.has_only_rules(@strata, bounded)
  }

// Fails with a Refusal. Every line is read before any name is checked.
pub fn parse(text: Str) -> Site { site_of(parse_lines(text)) }

// A file with several faults is refused for the first that's found, so keep these steps in the
// order that NOTES.md gives: names, loops, no samples, phases with none, and then bounded phases.
fn site_of(lines: [Line]) -> Site {
  // The site has just the layers, orderings, samples and phases that the lines give it.
  claim if succeeds {
    are_described(result.strata.layers, lines) and names_differ(result.strata.layers)
  }

  claim if succeeds { are_listed(result.phases, result.strata.layers, lines) }

  // Only a real loop is refused as one, and unless a name is wrong, every loop is.
  claim if fails :circular(names) { is_loop(lines, names) and are_distinct(names) }
  claim if any names: List<Text> { is_loop(lines, names) } {
    fails :circular(_) or check_names failed _
  }

  check_names(lines)

  // allow(slow-guard): It goes through the orderings once for each file.
  sorted = Strata.of(gather_layers(lines)) catch found { fail Refusal.circular(found.names) }
  prove every names: List<Text> { not is_loop(lines, names) } by {
    no_loop_is_sorted(sorted, lines, names)
  }

  if sorted.sample_count() == 0 { fail Refusal.no_samples }
  drafts = gather_phases(lines, sorted.layers)
  check_bounded(drafts, sorted.layers)
  (listed, bounded) = numbered(drafts)
  Site { strata: sorted, phases: listed, frame: Frame.of(sorted, bounded) }
}

fn positions_by_name(layers: [Layer]) -> Map<Text, Int> {
  claim every name, at in result { 0 <= at < layers.size and layers[at].name == name }

  var positions = Map<Text, Int>()
  for at, layer in layers { positions[layer.name] = at }
  positions
}

// The layers in the file's order, with nothing in them yet.
fn declared_layers(lines: [Line]) -> List<Layer> {
  proved require declare_once(lines)
  claim names_differ(result)
  claim every layer in result {
    layer.below.size == 0
      and layer.samples.size == 0
      and any line in lines { line.declares(layer.name) }
  }

  var layers = List<Layer>()
  for line in lines {
    if line.statement is :layer(name, _) { layers.push(Layer { name }) }
  }

  layers
}

// The layers in the file's order, each with its orderings and its samples.
fn gather_layers(lines: [Line]) -> List<Layer> {
  proved require declare_once(lines)
  claim names_differ(result) and are_described(result, lines)

  var layers = declared_layers(lines)
  spec empty = layers
  positions = positions_by_name(layers)
  for count, line in lines {
    invariant layers.size == empty.size
      and every at, layer in layers { layer.name == empty[at].name }

    // Each layer has just the samples that the lines so far give it.
    invariant every layer in layers {
      identical(layer.samples, samples_in(lines[..count], layer.name))
    }

    invariant every earlier in 0..count { is_placed(lines[earlier], empty) }

    // A layer has no orderings until its own line is reached.
    invariant every layer in layers {
      layer.below.size == 0 or any earlier in 0..count { lines[earlier].declares(layer.name) }
    }

    invariant every earlier in 0..count {
      if lines[earlier].statement is :layer(name, below) {
        every layer in layers {
          if layer.name == name { are_named(layer.below, empty, below) }
        }
      }
    }

    match line.statement {
      :layer(name, below) => layers[positions[name]].below = below.map(lower => positions[lower])
      :sample(sample, layer) => layers[positions[layer]].samples.push(sample)
      :phase(_, _, _) => {}
    }
  }

  layers
}

fn gather_phases(lines: [Line], sorted: [Layer]) -> List<Draft> {
  claim if succeeds { are_drafted(result, sorted, lines) }
  claim if fails refusal { refusal is :bad_line(_, _) }

  positions = positions_by_name(sorted)
  var drafts = List<Draft>()
  for line in lines {
    :phase(name, names, is_bounded) = line.statement else continue
    layers = names.map(layer => positions[layer])
    if layers.all(at => sorted[at].samples.is_empty()) {
      fail Refusal.bad_line(line.number, "phase {name} has no samples to date it by")
    }

    drafts.push(Draft { line_number: line.number, name, layers, is_bounded })
  }

  drafts
}
