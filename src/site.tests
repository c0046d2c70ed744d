import ./fixtures

const house = """
  # From the top down, as it was dug.
  phase Brick house: floor
  layer floor over fill pit   # relaid once
  sample F1 in floor: 2450 BCE +- 40 weight 0.7, 20 CE ± 5 weight 0.3

  layer fill
  layer pit
  sample P1 in pit: 2600 BC +- 30
  """

fn refusal(text: Str) -> Text {
  _ = parse(text) catch e { return e.message() }
  "accepted"
}

fn curve_refusal(curve: Str) -> Text { refusal("layer a\nsample s in a: {curve}") }

test "a file gives layers, samples and phases, in any order" {
  site = parse(house)
  expect site.strata.layers.map(layer => layer.name) == ["fill", "pit", "floor"]
  expect site.strata.layers.map(layer => layer.samples.size) == [0, 1, 1]
  expect site.strata.layers[2].below == [0, 1]
  expect site.strata.layers[2].samples[0].likelihood.bells == [
    Bell { center: -2449, deviation: 40, weight: 0.7 },
    Bell { center: 20, deviation: 5, weight: 0.3 },
  ]
  expect site.phases == [Phase { name: "Brick house", layers: [2] }]
}

test "a byte-order mark, CR LF and tabs make no difference" {
  expect parse("\u{feff}" + house.replace("\n", "\r\n").replace(" ", "\t")) == parse(house)
}

test "a plus-or-minus sign needs no spaces around it" {
  expect parse(house.replace(" +- ", "+-").replace("± ", "±")) == parse(house)
}

type Name = a | b | over | layer  // A keyword can be a name too.
data Written { name: Name, below: List<Name>, years: List<u8> }

test "whatever is written in a file is read from it" (written: List<Written>, is_top_down: Bool) {
  var expected = List<Statement>(), lines = List<Text>()
  for each_layer in written {
    (name, below) = (each_layer.name.name, each_layer.below.map(lower => "{lower.name}"))
    expected.push(:layer(name, below))
    lines.push(
      if below.is_empty() { "layer {name} # over a" } else { "layer {name} over {below.join(" ")}" }
    )
    for year in each_layer.years {
      likelihood = Likelihood { bells: [Bell { center: Int(year) + 1, deviation: 7 }] }
      expected.push(:sample(Sample { name: "s{year}", likelihood }, name))
      lines.push("sample s{year} in {name}: {Int(year) + 1} CE +- 7")
    }

    expected.push(:phase("The {name}", below, false))
    lines.push("phase The {name}: {below.join("  ")}\n")
    expected.push(:phase("phase {name}", below, true))
    lines.push("bounded  phase phase {name}: {below.join(" ")}")
  }

  if is_top_down { (expected, lines) = (expected.reversed(), lines.reversed()) }
  expect parse_lines(lines.join("\n")).map(line => line.statement) == expected
}

test "a # in a name is refused, and doesn't turn an ordering into a comment" {
  silt = each("silt#1", "silt #1")
  expect refusal("{house}\nlayer {silt} over floor\nlayer roof over {silt}")
    == "line 9: a name can't have a `#`, and a comment needs a space on each side of it"
}

test "a comment doesn't swallow lines that end in a lone CR" {
  expect refusal("{house}\n# Trench 2\rsample P2 in pit: 2700 BC +- 30\r")
    == "line 9: a line has to end with LF or CR LF"
}

// Whether a file that ends with these lines is refused, or else gives a site that passes the test.
fn is_refused_or(lines: Str, is_right: fn(Site) -> Bool) -> Bool {
  is_right(parse("layer pit\nsample s in pit: 9 CE +- 1\n{lines}") catch _ { return true })
}

fn has_over_pit(site: Site, name: Str) -> Bool {
  site.strata.layers[1..] == [Layer { name, below: [0] }]
}

test "whatever a name has in it, the file is refused or its line is read to the end" (drawn: Char) {
  for mark in List.filled_by(128, code => Char(u8(code))) + [drawn] {
    if mark.is_space() { continue }
    for name in ["a{mark}1", "a{mark}b", "a{mark}", "a {mark}1", "a {mark}b", "a #{mark}"] {
      expect is_refused_or("layer {name} over pit", site => has_over_pit(site, name))
      expect is_refused_or(
        "phase {name}: pit",
        site => site.phases == [Phase { name, layers: [0] }],
      )
    }
  }
}

test "after a statement, a # starts a comment just if it stands alone" (drawn: Char) {
  for mark in List.filled_by(128, code => Char(u8(code))) + ['\u{a0}', drawn] {
    if mark == '\n' or is_other_line_ending(mark) { continue }
    expected = if mark is ' ' | '\t' {
      "accepted"
    } else {
      "line 2: a name can't have a `#`, and a comment needs a space on each side of it"
    }

    for comment in [" #{mark}", " #{mark}b # c", "{mark}#", "{mark}# b #c"] {
      expect refusal("sample s in a: 9 CE +- 1\nlayer a{comment}") == expected
    }
  }
}

test "whatever ends a comment's line, the file is refused or the next line is read" {
  ending = each("\n", "\r\n", "\r", "\u{b}", "\u{c}", "\u{85}", "\u{2028}", "\u{2029}")
  expect is_refused_or("# note{ending}layer a over pit", site => has_over_pit(site, "a"))
}

test "a comment may have anything else in it" {
  comment = each("#", "# see #2: C#", "# \u{200f}\u{1b}")
  expect parse("{comment}\n #2\n{house.replace("# relaid once", comment)}") == parse(house)
}

test "only a line that's all comment needs no space after its #" {
  comment = each("#note", "## 2")
  expect parse("{comment}\n {comment}\n{house}") == parse(house)
  expect refusal(house.replace("# relaid once", comment))
    == "line 3: a name can't have a `#`, and a comment needs a space on each side of it"
}

test "a loop is spelled out" {
  expect refusal("layer a over b\nlayer b over c\nlayer c over a")
    == "the orderings are circular: a over b over c over a"
  expect refusal("layer a over a") == "the orderings are circular: a over a"
}

test "names have to be declared, and only once" {
  expect refusal("layer a\n{each("layer c over a b", "sample s in b: 9 CE +- 1", "phase p: a b")}")
    == "line 2: there's no layer b"
  expect refusal("layer a\n\nlayer a") == "line 3: layer a is already on line 1"
  expect refusal("{house}\nsample P1 in fill: 9 CE +- 1")
    == "line 9: sample P1 is already on line 8"
  expect refusal("{house}\nphase Brick  house: pit")
    == "line 9: phase Brick house is already on line 2"
}

test "there has to be something to date" {
  expect refusal(each("", "layer a")) == "there are no samples"
  expect refusal("{house}\nphase p:{each("", " fill")}")
    == "line 9: phase p has no samples to date it by"
}

// Its 13 lines give the pit and the floor five samples each, and the ash between them none.
fn camp() -> Text {
  "layer pit\nlayer ash over pit\nlayer floor over ash\n"
    + fixtures.five_samples_each(["pit", "floor"])
}

test "a bounded phase needs five samples, and a layer that's listed twice counts once" {
  expect parse("{camp()}bounded phase First camp: pit pit").phases
    == [Phase { name: "First camp", layers: [0, 0], kind: :bounded(0) }]
  expect refusal("{camp().replace("sample pit0", "#")}bounded phase First camp: pit ash pit")
    == "line 14: bounded phase First camp needs at least 5 samples"
}

test "a bounded phase may share its layers with an ordinary one only, and its name with neither" {
  first = "{camp()}bounded phase Camp: pit ash\n"
  expect refusal("{first}phase House: pit ash floor") == "accepted"
  expect refusal("{first}bounded phase House: floor ash pit")
    == "line 15: layer ash is already in bounded phase Camp"
  expect refusal("{first}{each("", "bounded ")}phase Camp: floor")
    == "line 15: phase Camp is already on line 14"
}

test "the other refusals come first, and then that of the first bounded phase that's wrong" {
  small = "{camp().replace("sample pit0", "#")}bounded phase A: ash floor\n"
  (few, sharing) = ("bounded phase B: pit\n", "bounded phase C: floor\n")
  expect refusal(small + few + sharing) == "line 15: bounded phase B needs at least 5 samples"
  expect refusal(small + sharing + few) == "line 15: layer floor is already in bounded phase A"
  expect refusal("{small}bounded phase D: ash pit")
    == "line 15: bounded phase D needs at least 5 samples"
  expect refusal("{small}{few}{each("", "bounded ")}phase E: ash")
    == "line 16: phase E has no samples to date it by"
  expect refusal("{small}{few}bounded phase F: roof") == "line 16: there's no layer roof"
  expect refusal("{small}{few}layer a over a") == "the orderings are circular: a over a"
}

test "a line that can't be read is told its form" {
  expect refusal(each("floor a", ": a")) == "line 1: expected `layer`, `sample` or `phase`"
  expect refusal(each("layer", "layer a over", "layer a under b", "layer a: b"))
    == "line 1: expected `layer NAME` or `layer NAME over LAYER...`"
  expect refusal("sample s in a") == "line 1: expected `sample NAME in LAYER: CURVE, CURVE...`"
  expect refusal("phase: a") == "line 1: expected `phase NAME: LAYER...`"
  expect refusal(each("bounded phase: a", "bounded phase Camp a"))
    == "line 1: expected `bounded phase NAME: LAYER...`"
  expect refusal("layer a\u{1b}[2J") == "line 1: there's a control character"
  expect curve_refusal(each("", "2450 +- 40", "2450 BCE +- 40,"))
    .starts_with("line 2: expected a curve")
}

test "each number's range is checked" {
  expect curve_refusal("60000 BCE +- 10000 weight 1e100, 5000 CE +- 1 weight 1e-100") == "accepted"
  for year in ["60001 BCE", "5001 CE", "0 CE", "4000 BP"] {
    expect curve_refusal("{year} +- 1") == "line 2: {year} isn't a year from 60000 BCE to 5000 CE"
  }

  for spread in ["0", "10001", "2.5"] {
    expect curve_refusal("9 CE +- {spread}")
      == "line 2: +- {spread} isn't a whole number of years from 1 to 10000"
  }

  for weight in ["0", "-1", "nan", "1e101"] {
    expect curve_refusal("9 CE +- 1 weight {weight}")
      == "line 2: weight {weight} isn't a number from 1e-100 to 1e100"
  }
}

test "a damaged file is read or refused, with no panic" (position: u16, new_byte: u8?) {
  var damaged = copy house.bytes
  at = Int(position) % damaged.size
  if new_byte is some(byte) { damaged[at] = byte } else { damaged.truncate(at) }
  expect not refusal(damaged.utf8_lossy()).is_empty()
}
