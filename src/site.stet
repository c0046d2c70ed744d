// A site's layers, samples and phases, and the file that the diggers describe them in.
import ./calendar
import ./frame { Frame }
import ./likelihood { Bell, Center, Deviation, Likelihood, Weight }
import ./phases { Draft, Phase, are_by_number, check_bounded, numbered }
import ./strata { Layer, Sample, Strata, is_laid_over, names_differ, next_in }

part proofs/site

// There's at least one sample in the site, and in each of its phases.
pub type Site {
  pub readonly strata: Strata,
  pub readonly phases: List<Phase>,
  pub readonly frame: Frame,
}
  // The frame has a start and an end for each bounded phase, and just the orderings that it should.
  claim any bounded: List<Phase> {
    are_by_number(bounded, @phases)
      and @frame.is_of(@strata, bounded)
      and @frame.has_only_rules(@strata, bounded)
  }

pub type Refusal =
  | not_utf8
  | bad_line(number: Int, problem: Text)
  | circular(names: List<Text>)
  | no_samples

pub fn Refusal.message(self) -> Text {
  match self {
    :not_utf8 => "the file isn't UTF-8 text"
    :bad_line(number, problem) => "line {number}: {problem}"
    :circular(names) => "the orderings are circular: {names.join(" over ")} over {names[0]}"
    :no_samples => "there are no samples"
  }
}

// One line of the file. It may name layers that are declared further down.
type Statement =
  | layer(name: Text, below: List<Text>)
  | sample(sample: Sample, layer: Text)
  | phase(name: Text, layers: List<Text>, is_bounded: Bool)

fn Statement.subject(self) -> Text {
  match self {
    :layer(name, _) => "layer {name}"
    :sample(sample, _) => "sample {sample.name}"
    :phase(name, _, _) => "phase {name}"
  }
}

fn Statement.layers_named(self) -> List<Text> {
  match self {
    :layer(_, names) | :phase(_, names, _) => names
    :sample(_, name) => [name]
  }
}

type Line { number: Int, statement: Statement }
type Mistake { problem: Text }

// Fails with a Refusal.
pub fn parse(text: Str) -> Site { site_of(parse_lines(text)) }

fn site_of(lines: [Line]) -> Site {
  // The site has just the layers, orderings, samples and phases that the lines give it.
  claim if succeeds {
    are_described(result.strata.layers, lines) and names_differ(result.strata.layers)
  }

  claim if succeeds { are_listed(result.phases, result.strata.layers, lines) }

  // Only a real loop is refused as one, and unless a name is wrong, every loop is.
  claim if fails :circular(names) { is_loop(lines, names) and are_distinct(names) }
  claim if any names: List<Text> { is_loop(lines, names) } {
    fails :circular(_) or check_names failed _
  }

  check_names(lines)

  // allow(slow-guard): It goes through the orderings once for each file.
  sorted = Strata.of(gather_layers(lines)) catch found { fail Refusal.circular(found.names) }
  prove every names: List<Text> { not is_loop(lines, names) } by {
    no_loop_is_sorted(sorted, lines, names)
  }

  if sorted.sample_count() == 0 { fail Refusal.no_samples }
  drafts = gather_phases(lines, sorted.layers)
  check_bounded(drafts, sorted.layers)
  (listed, bounded) = numbered(drafts)
  Site { strata: sorted, phases: listed, frame: Frame.of(sorted, bounded) }
}

fn parse_lines(text: Str) -> List<Line> {
  var lines = List<Line>()
  for index, line in text.trim_prefix("\u{feff}").lines() {
    number = index + 1
    content = without_comment(line) catch e { fail Refusal.bad_line(number, e.problem) }
    if content.is_blank() { continue }
    statement = parse_statement(content) catch e { fail Refusal.bad_line(number, e.problem) }
    lines.push(Line { number, statement })
  }

  lines
}

// Refuses a line if what would be left out may not be meant as a comment, since that could silently
// lose an ordering or a sample.
fn without_comment(line: Str) -> Str {
  if line.trim().char_list().any(c => is_other_line_ending(c)) {
    fail Mistake { problem: "a line has to end with LF or CR LF" }
  }

  (content, some(comment)) = line.cut('#') else return line
  if content.is_blank() { return content }

  // Diggers label things as `floor#2`, `floor #2` or `floor #A`.
  is_touched = comment.bytes.first() is some(next) and not next.is_space()
  if content == content.trim_end() or is_touched {
    fail Mistake {
      problem: "a name can't have a `#`, and a comment needs a space on each side of it",
    }
  }

  content
}

// An editor may show a new line after any of these.
fn is_other_line_ending(c: Char) -> Bool {
  c is '\r' | '\u{b}' | '\u{c}' | '\u{85}' | '\u{2028}' | '\u{2029}'
}

fn parse_statement(content: Str) -> Statement {
  if content.words().any(word => word.char_list().any(c => c.is_unsafe_to_print())) {
    fail Mistake { problem: "there's a control character" }
  }

  (head, tail) = content.cut(':')
  words = words_of(head)
  match (words, tail) {
    (["layer", name], none) => :layer(name, [])
    (["layer", name, "over", _, ..], none) => :layer(name, words[3..])
    (["sample", name, "in", layer], some(curves)) => {
      bells = curves.split(',').map(curve => parse_bell(curve))
      :sample(Sample { name, likelihood: Likelihood { bells } }, layer)
    }
    (["phase", _, ..], some(layers)) => :phase(words[1..].join(" "), words_of(layers), false)
    (["bounded", "phase", _, ..], some(layers)) =>
      :phase(words[2..].join(" "), words_of(layers), true)
    (["bounded", "phase", ..], _) => fail Mistake {
      problem: "expected `bounded phase NAME: LAYER...`",
    }
    else => fail Mistake { problem: "expected {expected_form(words.first() else "")}" }
  }
}

fn words_of(text: Str) -> List<Text> { text.words().map(word => "{word}") }

table expected_form(keyword: Str) -> Str {
  "layer"  => "`layer NAME` or `layer NAME over LAYER...`"
  "sample" => "`sample NAME in LAYER: CURVE, CURVE...`"
  "phase"  => "`phase NAME: LAYER...`"
  else     => "`layer`, `sample` or `phase`"
}

fn parse_bell(curve: Str) -> Bell {
  spaced = curve.replace("±", "+-").replace("+-", " +- ")
  (year, era, spread, share) = match spaced.words().list() {
    [y, e, "+-", s] => (y, e, s, "1"[..])
    [y, e, "+-", s, "weight", w] => (y, e, s, w)
    else => fail Mistake {
      problem: "expected a curve like `2450 BCE +- 40` or `2450 BCE +- 40 weight 0.3`",
    }
  }

  center = parse_center(year, era)
    else fail Mistake { problem: "{year} {era} isn't a year from 60000 BCE to 5000 CE" }
  deviation = parse_deviation(spread)
    else fail Mistake { problem: "+- {spread} isn't a whole number of years from 1 to 10000" }
  weight = parse_weight(share)
    else fail Mistake { problem: "weight {share} isn't a number from 1e-100 to 1e100" }
  Bell { center, deviation, weight }
}

fn parse_center(digits: Str, era: Str) -> Center? {
  Center.of(try calendar.parse_year(digits, era))
}

fn parse_deviation(digits: Str) -> Deviation? { Deviation.of(try digits.parse_digits(10)) }

fn parse_weight(number: Str) -> Weight? { Weight.of(try number.to_float()) }

// A mistyped name must be refused, since a new layer by that name would silently lose an ordering.
fn check_names(lines: [Line]) {
  claim if succeeds { declare_once(lines) }
  claim if fails refusal { refusal is :bad_line(_, _) }

  var declared_on = Map<Text, Int>()
  for count, line in lines {
    invariant every earlier in lines[..count] {
      if earlier.statement is :layer(name, _) { declared_on.has("layer {name}") }
    }

    subject = line.statement.subject()
    if declared_on.get(subject) is some(earlier) {
      fail Refusal.bad_line(line.number, "{subject} is already on line {earlier}")
    }

    declared_on[subject] = line.number
  }

  for line in lines {
    for name in line.statement.layers_named() {
      if not declared_on.has("layer {name}") {
        fail Refusal.bad_line(line.number, "there's no layer {name}")
      }
    }
  }
}

fn positions_by_name(layers: [Layer]) -> Map<Text, Int> {
  claim every name, at in result { 0 <= at < layers.size and layers[at].name == name }

  var positions = Map<Text, Int>()
  for at, layer in layers { positions[layer.name] = at }
  positions
}

// The layers in the file's order, with nothing in them yet.
fn declared_layers(lines: [Line]) -> List<Layer> {
  proved require declare_once(lines)
  claim names_differ(result)
  claim every layer in result {
    layer.below.size == 0
      and layer.samples.size == 0
      and any line in lines { line.declares(layer.name) }
  }

  var layers = List<Layer>()
  for line in lines {
    if line.statement is :layer(name, _) { layers.push(Layer { name }) }
  }

  layers
}

// The layers in the file's order, each with its orderings and its samples.
fn gather_layers(lines: [Line]) -> List<Layer> {
  proved require declare_once(lines)
  claim names_differ(result) and are_described(result, lines)

  var layers = declared_layers(lines)
  spec empty = layers
  positions = positions_by_name(layers)
  for count, line in lines {
    invariant layers.size == empty.size
      and every at, layer in layers { layer.name == empty[at].name }

    // Each layer has just the samples that the lines so far give it.
    invariant every layer in layers {
      identical(layer.samples, samples_in(lines[..count], layer.name))
    }

    invariant every earlier in 0..count { is_placed(lines[earlier], empty) }

    // A layer has no orderings until its own line is reached.
    invariant every layer in layers {
      layer.below.size == 0 or any earlier in 0..count { lines[earlier].declares(layer.name) }
    }

    invariant every earlier in 0..count {
      if lines[earlier].statement is :layer(name, below) {
        every layer in layers {
          if layer.name == name { are_named(layer.below, empty, below) }
        }
      }
    }

    match line.statement {
      :layer(name, below) => layers[positions[name]].below = below.map(lower => positions[lower])
      :sample(sample, layer) => layers[positions[layer]].samples.push(sample)
      :phase(_, _, _) => {}
    }
  }

  layers
}

fn gather_phases(lines: [Line], sorted: [Layer]) -> List<Draft> {
  claim if succeeds { are_drafted(result, sorted, lines) }
  claim if fails refusal { refusal is :bad_line(_, _) }

  positions = positions_by_name(sorted)
  var drafts = List<Draft>()
  for line in lines {
    :phase(name, names, is_bounded) = line.statement else continue
    layers = names.map(layer => positions[layer])
    if layers.all(at => sorted[at].samples.is_empty()) {
      fail Refusal.bad_line(line.number, "phase {name} has no samples to date it by")
    }

    drafts.push(Draft { line_number: line.number, name, layers, is_bounded })
  }

  drafts
}
