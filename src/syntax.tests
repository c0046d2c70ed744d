import ./fixtures { house, refusal_of }
import ./phases { Phase }
import ./site { Site, parse }
import ./strata { Layer }

test "a byte-order mark, CR LF and tabs make no difference" {
  expect parse("\u{feff}" + house.replace("\n", "\r\n").replace(" ", "\t")) == parse(house)
}

test "a plus-or-minus sign needs no spaces around it" {
  expect parse(house.replace(" +- ", "+-").replace("± ", "±")) == parse(house)
}

type Name = a | b | over | layer  // A keyword can be a name too.
data Written { name: Name, below: List<Name>, years: List<u8> }

test "whatever is written in a file is read from it" (written: List<Written>, is_top_down: Bool) {
  var expected = List<Statement>(), lines = List<Text>()
  for each_layer in written {
    (name, below) = (each_layer.name.name, each_layer.below.map(lower => "{lower.name}"))
    expected.push(:layer(name, below))
    lines.push(
      if below.is_empty() { "layer {name} # over a" } else { "layer {name} over {below.join(" ")}" }
    )
    for year in each_layer.years {
      likelihood = Likelihood { bells: [Bell { center: Int(year) + 1, deviation: 7 }] }
      expected.push(:sample(Sample { name: "s{year}", likelihood }, name))
      lines.push("sample s{year} in {name}: {Int(year) + 1} CE +- 7")
    }

    expected.push(:phase("The {name}", below, false))
    lines.push("phase The {name}: {below.join("  ")}\n")
    expected.push(:phase("phase {name}", below, true))
    lines.push("bounded  phase phase {name}: {below.join(" ")}")
  }

  if is_top_down { (expected, lines) = (expected.reversed(), lines.reversed()) }
  expect parse_lines(lines.join("\n")).map(line => line.statement) == expected
}

test "a # in a name is refused, and doesn't turn an ordering into a comment" {
  silt = each("silt#1", "silt #1")
  expect refusal_of("{house}\nlayer {silt} over floor\nlayer roof over {silt}")
    == "line 9: a name can't have a `#`, and a comment needs a space on each side of it"
}

test "a comment doesn't swallow lines that end in a lone CR" {
  expect refusal_of("{house}\n# Trench 2\rsample P2 in pit: 2700 BC +- 30\r")
    == "line 9: a line has to end with LF or CR LF"
}

// Whether a file that ends with these lines is refused, or else gives a site that passes the test.
fn is_refused_or(lines: Str, is_right: fn(Site) -> Bool) -> Bool {
  is_right(parse("layer pit\nsample s in pit: 9 CE +- 1\n{lines}") catch _ { return true })
}

fn has_over_pit(site: Site, name: Str) -> Bool {
  site.strata.layers[1..] == [Layer { name, below: [0] }]
}

test "whatever a name has in it, the file is refused or its line is read to the end" (drawn: Char) {
  for mark in List.filled_by(128, code => Char(u8(code))) + [drawn] {
    if mark.is_space() { continue }
    for name in ["a{mark}1", "a{mark}b", "a{mark}", "a {mark}1", "a {mark}b", "a #{mark}"] {
      expect is_refused_or("layer {name} over pit", site => has_over_pit(site, name))
      expect is_refused_or(
        "phase {name}: pit",
        site => site.phases == [Phase { name, layers: [0] }],
      )
    }
  }
}

test "after a statement, a # starts a comment just if it stands alone" (drawn: Char) {
  for mark in List.filled_by(128, code => Char(u8(code))) + ['\u{a0}', drawn] {
    if mark == '\n' or is_other_line_ending(mark) { continue }
    expected = if mark is ' ' | '\t' {
      "accepted"
    } else {
      "line 2: a name can't have a `#`, and a comment needs a space on each side of it"
    }

    for comment in [" #{mark}", " #{mark}b # c", "{mark}#", "{mark}# b #c"] {
      expect refusal_of("sample s in a: 9 CE +- 1\nlayer a{comment}") == expected
    }
  }
}

test "whatever ends a comment's line, the file is refused or the next line is read" {
  ending = each("\n", "\r\n", "\r", "\u{b}", "\u{c}", "\u{85}", "\u{2028}", "\u{2029}")
  expect is_refused_or("# note{ending}layer a over pit", site => has_over_pit(site, "a"))
}

test "a comment may have anything else in it" {
  comment = each("#", "# see #2: C#", "# \u{200f}\u{1b}")
  expect parse("{comment}\n #2\n{house.replace("# relaid once", comment)}") == parse(house)
}

test "only a line that's all comment needs no space after its #" {
  comment = each("#note", "## 2")
  expect parse("{comment}\n {comment}\n{house}") == parse(house)
  expect refusal_of(house.replace("# relaid once", comment))
    == "line 3: a name can't have a `#`, and a comment needs a space on each side of it"
}

fn curve_refusal(curve: Str) -> Text { refusal_of("layer a\nsample s in a: {curve}") }

test "a line that can't be read is told its form" {
  expect refusal_of(each("floor a", ": a", "bounded", "bounded layer a"))
    == "line 1: expected `layer`, `sample` or `phase`"
  expect refusal_of(each("layer", "layer a over", "layer a under b", "layer a: b"))
    == "line 1: expected `layer NAME` or `layer NAME over LAYER...`"
  expect refusal_of("sample s in a") == "line 1: expected `sample NAME in LAYER: CURVE, CURVE...`"
  expect refusal_of("phase: a") == "line 1: expected `phase NAME: LAYER...`"
  expect refusal_of(each("bounded phase: a", "bounded phase Camp a"))
    == "line 1: expected `bounded phase NAME: LAYER...`"
  expect refusal_of("layer a\u{1b}[2J") == "line 1: there's a control character"
  expect curve_refusal(each("", "2450 +- 40", "2450 BCE +- 40,"))
    .starts_with("line 2: expected a curve")
}

test "each number's range is checked" {
  expect curve_refusal("60000 BCE +- 10000 weight 1e100, 5000 CE +- 1 weight 1e-100") == "accepted"
  for year in ["60001 BCE", "5001 CE", "0 CE", "4000 BP"] {
    expect curve_refusal("{year} +- 1") == "line 2: {year} isn't a year from 60000 BCE to 5000 CE"
  }

  for spread in ["0", "10001", "2.5"] {
    expect curve_refusal("9 CE +- {spread}")
      == "line 2: +- {spread} isn't a whole number of years from 1 to 10000"
  }

  for weight in ["0", "-1", "nan", "1e101"] {
    expect curve_refusal("9 CE +- 1 weight {weight}")
      == "line 2: weight {weight} isn't a number from 1e-100 to 1e100"
  }
}
