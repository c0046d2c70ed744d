// What a file's lines say about a site, in terms of the names that they use.
part of site

spec fn say_over(lines: [Line], upper: Str, lower: Str) -> Bool {
  any line in lines {
    line.statement is :layer(name, below) and name == upper and any each in below { each == lower }
  }
}

// In the file's order.
spec fn samples_in(lines: [Line], layer: Str) -> List<Sample> {
  last = lines.last() else return []
  earlier = samples_in(lines[..lines.size - 1], layer)
  if last.statement is :sample(sample, name) and name == layer {
    earlier + [sample]
  } else {
    earlier
  }
}

// Whether the layer that the line declares, or puts a sample in, is one of these.
spec fn is_placed(line: Line, layers: [Layer]) -> Bool {
  match line.statement {
    :layer(name, _) | :sample(_, name) => any layer in layers { layer.name == name }
    :phase(_, _, _) => true
  }
}

// Whether the layers have all of the lines' orderings and samples, and no others.
spec fn are_described(layers: [Layer], lines: [Line]) -> Bool {
  (every line in lines { is_placed(line, layers) })
    and (every layer in layers { identical(layer.samples, samples_in(lines, layer.name)) })
    and every upper: Text {
      every lower: Text {
        is_laid_over(layers, upper, lower) == say_over(lines, upper, lower)
      }
    }
}

spec fn are_named(positions: [Int], layers: [Layer], names: [Text]) -> Bool {
  positions.size == names.size
    and every i, at in positions { 0 <= at < layers.size and layers[at].name == names[i] }
}

// Whether there's a phase for each line that gives one, in order, with that line's name, kind and
// layers.
spec fn are_listed(phases: [Phase], layers: [Layer], lines: [Line]) -> Bool {
  listing = lines.filter(line => line.statement is :phase(_, _, _))
  phases.size == listing.size and every at, phase in phases {
    listing[at].statement is :phase(name, names, is_bounded)
      and phase.name == name
      and phase.is_bounded() == is_bounded
      and are_named(phase.layers, layers, names)
  }
}

// The same, before the bounded phases are numbered.
spec fn are_drafted(drafts: [Draft], layers: [Layer], lines: [Line]) -> Bool {
  listing = lines.filter(line => line.statement is :phase(_, _, _))
  drafts.size == listing.size and every at, draft in drafts {
    listing[at].statement is :phase(name, names, is_bounded)
      and draft.name == name
      and draft.is_bounded == is_bounded
      and are_named(draft.layers, layers, names)
  }
}

// Whether each of these layers is said to lie over the next, and the last over the first.
spec fn is_loop(lines: [Line], names: [Text]) -> Bool {
  names.size > 0 and every i, name in names { say_over(lines, name, next_in(names, i)) }
}

spec fn are_distinct(names: [Text]) -> Bool {
  every later, name in names {
    every earlier in 0..later { names[earlier] != name }
  }
}

// Each of a loop's layers would lie over a lower one that's in the loop too, and so on forever.
proof fn no_layer_is_in_a_loop(sorted: Strata, lines: [Line], names: [Text], count: Int) {
  require are_described(sorted.layers, lines),
    names_differ(sorted.layers),
    is_loop(lines, names),
    0 <= count <= sorted.layers.size
  claim every at in 0..count {
    every name in names { sorted.layers[at].name != name }
  }

  decreases count

  if count > 0 { no_layer_is_in_a_loop(sorted, lines, names, count - 1) }
}

proof fn no_loop_is_sorted(sorted: Strata, lines: [Line], names: [Text]) {
  require are_described(sorted.layers, lines), names_differ(sorted.layers)
  claim not is_loop(lines, names)

  if is_loop(lines, names) {
    no_layer_is_in_a_loop(sorted, lines, names, sorted.layers.size)
  }
}
