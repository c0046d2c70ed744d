import ./fixtures { house, refusal_of }
import ./likelihood { Bell }

test "a file gives layers, samples and phases, in any order" {
  site = parse(house)
  expect site.strata.layers.map(layer => layer.name) == ["fill", "pit", "floor"]
  expect site.strata.layers.map(layer => layer.samples.size) == [0, 1, 1]
  expect site.strata.layers[2].below == [0, 1]
  expect site.strata.layers[2].samples[0].likelihood.bells == [
    Bell { center: -2449, deviation: 40, weight: 0.7 },
    Bell { center: 20, deviation: 5, weight: 0.3 },
  ]
  expect site.phases == [Phase { name: "Brick house", layers: [2] }]
}

test "a loop is spelled out" {
  expect refusal_of("layer a over b\nlayer b over c\nlayer c over a")
    == "the orderings are circular: a over b over c over a"
  expect refusal_of("layer a over a") == "the orderings are circular: a over a"
}

test "names have to be declared, and only once" {
  expect refusal_of(
    "layer a\n{each("layer c over a b", "sample s in b: 9 CE +- 1", "phase p: a b")}"
  ) == "line 2: there's no layer b"
  expect refusal_of("layer a\n\nlayer a") == "line 3: layer a is already on line 1"
  expect refusal_of("{house}\nsample P1 in fill: 9 CE +- 1")
    == "line 9: sample P1 is already on line 8"
  expect refusal_of("{house}\nphase Brick  house: pit")
    == "line 9: phase Brick house is already on line 2"
}

test "there has to be something to date" {
  expect refusal_of(each("", "layer a")) == "there are no samples"
  expect refusal_of("{house}\nphase p:{each("", " fill")}")
    == "line 9: phase p has no samples to date it by"
}

// Its 13 lines give the pit and the floor five samples each, and the ash between them none.
fn camp() -> Text {
  "layer pit\nlayer ash over pit\nlayer floor over ash\n"
    + fixtures.five_samples_each(["pit", "floor"])
}

test "a bounded phase needs five samples, and a layer that's listed twice counts once" {
  expect parse("{camp()}bounded phase First camp: pit pit").phases
    == [Phase { name: "First camp", layers: [0, 0], kind: :bounded(0) }]
  expect refusal_of("{camp().replace("sample pit0", "#")}bounded phase First camp: pit ash pit")
    == "line 14: bounded phase First camp needs at least 5 samples"
}

test "a bounded phase may share its layers with an ordinary one only, and its name with neither" {
  first = "{camp()}bounded phase Camp: pit ash\n"
  expect refusal_of("{first}phase House: pit ash floor") == "accepted"
  expect refusal_of("{first}bounded phase House: floor ash pit")
    == "line 15: layer ash is already in bounded phase Camp"
  expect refusal_of("{first}{each("", "bounded ")}phase Camp: floor")
    == "line 15: phase Camp is already on line 14"
}

test "the other refusals come first, and then that of the first bounded phase that's wrong" {
  small = "{camp().replace("sample pit0", "#")}bounded phase A: ash floor\n"
  (few, sharing) = ("bounded phase B: pit\n", "bounded phase C: floor\n")
  expect refusal_of(small + few + sharing) == "line 15: bounded phase B needs at least 5 samples"
  expect refusal_of(small + sharing + few) == "line 15: layer floor is already in bounded phase A"
  expect refusal_of("{small}bounded phase D: ash pit")
    == "line 15: bounded phase D needs at least 5 samples"
  expect refusal_of("{small}{few}{each("", "bounded ")}phase E: ash")
    == "line 16: phase E has no samples to date it by"
  expect refusal_of("{small}{few}bounded phase F: roof") == "line 16: there's no layer roof"
  expect refusal_of("{small}{few}layer a over a") == "the orderings are circular: a over a"
}

test "a damaged file is read or refused, with no panic" (position: u16, new_byte: u8?) {
  var damaged = copy house.bytes
  at = Int(position) % damaged.size
  if new_byte is some(byte) { damaged[at] = byte } else { damaged.truncate(at) }
  expect not refusal_of(damaged.utf8_lossy()).is_empty()
}
