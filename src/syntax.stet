// Reads a site's file a line at a time, without looking up the names that the lines use.
import ./calendar
import ./likelihood { Bell, Center, Deviation, Likelihood, Weight }
import ./refusal { Refusal }
import ./strata { Sample }

// One line of the file. It may name layers that are declared further down.
pub type Statement =
  | layer(name: Text, below: List<Text>)
  | sample(sample: Sample, layer: Text)
  | phase(name: Text, layers: List<Text>, is_bounded: Bool)

pub fn Statement.subject(self) -> Text {
  match self {
    :layer(name, _) => "layer {name}"
    :sample(sample, _) => "sample {sample.name}"
    :phase(name, _, _) => "phase {name}"
  }
}

pub fn Statement.layers_named(self) -> List<Text> {
  match self {
    :layer(_, names) | :phase(_, names, _) => names
    :sample(_, name) => [name]
  }
}

pub data Line { number: Int, statement: Statement }

pub spec fn Line.declares(self, layer: Str) -> Bool {
  @statement is :layer(name, _) and name == layer
}

type Mistake { problem: Text }

// Fails with a Refusal.
pub fn parse_lines(text: Str) -> List<Line> {
  var lines = List<Line>()
  for index, line in text.trim_prefix("\u{feff}").lines() {
    number = index + 1
    content = without_comment(line) catch e { fail Refusal.bad_line(number, e.problem) }
    if content.is_blank() { continue }
    statement = parse_statement(content) catch e { fail Refusal.bad_line(number, e.problem) }
    lines.push(Line { number, statement })
  }

  lines
}

// Refuses a line if what would be left out may not be meant as a comment, since that could silently
// lose an ordering or a sample.
fn without_comment(line: Str) -> Str {
  if line.trim().char_list().any(c => is_other_line_ending(c)) {
    fail Mistake { problem: "a line has to end with LF or CR LF" }
  }

  (content, some(comment)) = line.cut('#') else return line
  if content.is_blank() { return content }

  // Diggers label things as `floor#2`, `floor #2` or `floor #A`.
  is_touched = comment.bytes.first() is some(next) and not next.is_space()
  if content == content.trim_end() or is_touched {
    fail Mistake {
      problem: "a name can't have a `#`, and a comment needs a space on each side of it",
    }
  }

  content
}

// An editor may show a new line after any of these.
fn is_other_line_ending(c: Char) -> Bool {
  c is '\r' | '\u{b}' | '\u{c}' | '\u{85}' | '\u{2028}' | '\u{2029}'
}

fn parse_statement(content: Str) -> Statement {
  if content.words().any(word => word.char_list().any(c => c.is_unsafe_to_print())) {
    fail Mistake { problem: "there's a control character" }
  }

  (head, tail) = content.cut(':')
  words = words_of(head)
  match (words, tail) {
    (["layer", name], none) => :layer(name, [])
    (["layer", name, "over", _, ..], none) => :layer(name, words[3..])
    (["sample", name, "in", layer], some(curves)) => {
      bells = curves.split(',').map(curve => parse_bell(curve))
      :sample(Sample { name, likelihood: Likelihood { bells } }, layer)
    }
    (["phase", _, ..], some(layers)) => :phase(words[1..].join(" "), words_of(layers), false)
    (["bounded", "phase", _, ..], some(layers)) =>
      :phase(words[2..].join(" "), words_of(layers), true)
    else => fail Mistake { problem: "expected {expected_form(words)}" }
  }
}

fn words_of(text: Str) -> List<Text> { text.words().map(word => "{word}") }

table expected_form(words: [Text]) -> Str {
  ["layer", ..]            => "`layer NAME` or `layer NAME over LAYER...`"
  ["sample", ..]           => "`sample NAME in LAYER: CURVE, CURVE...`"
  ["phase", ..]            => "`phase NAME: LAYER...`"
  ["bounded", "phase", ..] => "`bounded phase NAME: LAYER...`"
  else                     => "`layer`, `sample` or `phase`"
}

fn parse_bell(curve: Str) -> Bell {
  spaced = curve.replace("±", "+-").replace("+-", " +- ")
  (year, era, spread, share) = match spaced.words().list() {
    [y, e, "+-", s] => (y, e, s, "1"[..])
    [y, e, "+-", s, "weight", w] => (y, e, s, w)
    else => fail Mistake {
      problem: "expected a curve like `2450 BCE +- 40` or `2450 BCE +- 40 weight 0.3`",
    }
  }

  center = parse_center(year, era)
    else fail Mistake { problem: "{year} {era} isn't a year from 60000 BCE to 5000 CE" }
  deviation = parse_deviation(spread)
    else fail Mistake { problem: "+- {spread} isn't a whole number of years from 1 to 10000" }
  weight = parse_weight(share)
    else fail Mistake { problem: "weight {share} isn't a number from 1e-100 to 1e100" }
  Bell { center, deviation, weight }
}

fn parse_center(digits: Str, era: Str) -> Center? {
  Center.of(try calendar.parse_year(digits, era))
}

fn parse_deviation(digits: Str) -> Deviation? { Deviation.of(try digits.parse_digits(10)) }

fn parse_weight(number: Str) -> Weight? { Weight.of(try number.to_float()) }
