import sim
import ./chain { Schedule }
import ./survey { PhaseTallies, Plan }
import ./tally { Group, Sums }
import ./fixtures { replayed_sets }
import ./likelihood
import ./report
import ./warnings

fn findings_for(text: Str, sweeps: chain.Sweeps = 12) -> Findings {
  dug = site.parse(text)
  plan = Plan { seed: 1, chains: 32, schedule: Schedule { discard: 50, keep: 200, sweeps } }
  Findings.of(dug, survey.run(dug, plan))
}

fn Findings.misfits(self) -> List<(Text, Misfit)> {
  @samples.filter_map(sample => (sample.name, try sample.misfit))
}

test "a sample that nothing constrains keeps its own range" {
  found = findings_for("layer a\nsample s in a: 1000 CE +- 50")
  sample = found.samples[0]
  expect sample.alone == Interval { low: 902, high: 1098 }
  expect (sample.narrowed.low - 902).abs() <= 5 and (sample.narrowed.high - 1098).abs() <= 5
  expect (sample.agreement() - 1.0).abs() < 0.02 and sample.is_settled and sample.misfit is none
}

test "an ordering narrows two equal dates, and neither disagrees" {
  found = findings_for("""
    layer a
    layer b over a
    sample low in a: 1000 CE +- 50
    sample high in b: 1000 CE +- 50
    """)

  // The lesser of two normal values has its range from -2.24 to 1.00 standard deviations.
  (low, high) = (found.samples[0].narrowed, found.samples[1].narrowed)
  expect (low.low - 888).abs() <= 5 and (low.high - 1050).abs() <= 5
  expect (high.low - 950).abs() <= 5 and (high.high - 1112).abs() <= 5
  expect found.misfits().is_empty()
}

test "samples that the orderings contradict are named, with their direction" {
  found = findings_for("""
    layer a
    layer b over a
    layer c over b
    sample root in a: 1200 CE +- 80
    sample grain in b: 1000 CE +- 10
    sample beam in c: 800 CE +- 80
    """)
  expect found.misfits() == [("root", :too_young), ("beam", :too_old)]
}

test "a minor hump on the far side doesn't turn a sample that's too old into one that's too young" {
  found = findings_for("""
    layer a
    layer b over a
    layer c over b
    sample under in a: 2835 BCE +- 3
    sample beam in b: 2870 BCE +- 20 weight 0.8, 2600 BCE +- 20 weight 0.2
    sample over in c: 2750 BCE +- 3
    """)
  expect found.misfits() == [("beam", :too_old)]
}

test "a sample far from the rest of its layer is named, though no ordering contradicts it" {
  found = findings_for("""
    layer a
    sample grain in a: 1000 CE +- 20
    sample shell in a: 400 CE +- 20
    sample bone in a: 1030 CE +- 20
    """)
  expect found.misfits() == [("shell", :stray(:stands_apart))]
}

test "dating such a sample twice doesn't hide it" {
  found = findings_for("""
    layer a
    sample grain in a: 1000 CE +- 20
    sample shell in a: 400 CE +- 20
    sample shell-again in a: 400 CE +- 20
    sample bone in a: 1030 CE +- 20
    sample husk in a: 990 CE +- 20
    """)
  expect found.misfits()
    == [("shell", :stray(:in_group_apart)), ("shell-again", :stray(:in_group_apart))]
}

test "a chain hops between humps that are far apart" {
  found =
    findings_for("layer a\nsample s in a: 1000 CE +- 10, 1200 CE +- 10\nphase p: a", sweeps: 100)
  expect found.phases[0].is_settled()
  expect found.phases[0].start.low < 1000 and found.phases[0].start.high > 1200
}

// The needle's two bells are too thin and far apart for a short chain to find its way between them.
const stuck = """
  layer camp
  layer kiln
  layer well
  sample post in camp: 900 CE +- 20
  sample slag in kiln: 1000 CE +- 20
  sample needle in well: 30000 BCE +- 1, 2000 CE +- 1
  phase Camp: camp
  phase Kiln: kiln
  phase Well: well
  """

test "only the phase whose chains disagree is unsettled, along with its gap and its sample" {
  found = findings_for(stuck)
  expect found.phases.map(phase => phase.is_settled()) == [true, true, false]
  expect found.gaps.map(gap => gap.is_settled) == [true, false]
  expect found.samples.map(sample => sample.is_settled) == [true, true, false]
}

test "a phase is unsettled by a sample that is neither its first nor its last" {
  found = findings_for(
    "{stuck}\nsample first in well: 40000 BCE +- 20\nsample last in well: 3000 CE +- 20"
  )
  expect found.phases[2].dispute?.about == "sample needle"
}

// Some chains find the needle, and others are still wandering for centuries on each side of it.
test "a phase is unsettled if its chains agree about its middle, but not about its range" {
  found = findings_for("""
    layer a
    sample s in a: 2500 BCE +- 1 weight 0.99, 2500 BCE +- 500 weight 0.01
    phase p: a
    """)
  (phase, sample) = (found.phases[0], found.samples[0])
  expect sample.alone.high - sample.alone.low == 4 and phase.start.high - phase.start.low > 400
  expect not phase.is_settled() and not sample.is_settled
}

// For 32 made-up chains, given the year that each has in each of its 120 sets.
fn tally_of(year_in: fn(Size, Size) -> Int) -> Tally {
  group = Group { first_seed: 0, chains: 32, half_length: 60 }
  var made = Tally(), sums = Sums()
  for set in 0..120 { made.add(edit sums, group, lane => i32(year_in(lane, set))) }
  made
}

// What's found if the samples have these tallies, and each phase's dates are the first sample's.
fn findings_from(text: Str, samples: List<Tally>) -> Findings {
  dug = site.parse(text)
  phases = dug.phases.map(_ => PhaseTallies { start: samples[0], end: samples[0] })
  Findings.of(dug, Survey { samples, phases, gaps: [] })
}

test "a bounded phase is unsettled if its chains disagree about its length alone" {
  (agreed, disputed) = (tally_of((_, set) => set % 6), tally_of((lane, set) => lane + set % 6))
  samples = List.filled_by(5, i => "sample s{i} in a: 3 CE +- 2\n").join("")
  dug = site.parse("layer a\n{samples}phase Plain: a\nbounded phase Camp: a")
  plain = PhaseTallies { start: agreed, end: agreed }
  found = Findings.of(dug, Survey {
    samples: List.filled(5, agreed),
    phases: [plain, PhaseTallies { ..plain, length: disputed }],
    gaps: [GapTallies { years: agreed }],
  })

  expect found.phases.map(phase => phase.dispute?.about else "") == ["", "its length"]
  expect not found.gaps[0].is_settled and found.samples.all(sample => sample.is_settled)
}

type Difference = none_at_all | earlier | later | wider | wider_in_first_half | with_a_hole
type OddChains = Int where 4 <= it <= 16
type Width = Int where 1 <= it <= 500

// The years that a chain goes round, in widths from the middle of the others.
fn steps_of(difference: Difference, set: Size) -> [Int; 6] {
  match difference {
    :earlier => [-5, -4, -3, -3, -2, -1]
    :later => [1, 2, 3, 3, 4, 5]
    :wider => [-8, -4, 0, 0, 4, 8]
    :wider_in_first_half if set < 60 => [-8, -4, 0, 0, 4, 8]
    :with_a_hole => [-3, -3, -3, 3, 3, 3]
    :none_at_all | :wider_in_first_half => [-2, -1, 0, 0, 1, 2]
  }
}

test "a phase is settled just when all of its chains give the same range" (
  middle: likelihood.Center,
  width: Width,
  odd_chains: OddChains,
) {
  difference = each(Difference.all)
  kept = tally_of((lane, set) => {
    steps = steps_of(if lane < odd_chains { difference } else { :none_at_all }, set)
    middle + width * steps[(lane + set) % 6]
  })

  found = findings_from("layer a\nsample s in a: 1 CE +- 10000\nphase p: a", [kept])
  expect found.phases[0].is_settled() == (difference is :none_at_all)
  expect found.samples[0].is_settled == (difference is :none_at_all)
}

// Two of the 64 halves stand out, by their means or by their spreads.
test "the advice names the chain of each extreme half, and none twice" (is_spread: Bool) {
  low = Sim.below(64)
  high = sim.one_of([low ^ 1, (low + 1 + Sim.below(63)) % 64])
  kept = tally_of((lane, set) => {
    (half, step) = (2 * lane + set / 60, 2 * (set % 2) - 1)
    size = if half == low { 1 } else if half == high { 90 } else { 9 }
    if is_spread { size * step } else { size + step }
  })

  found = findings_from("layer a\nsample s in a: 1 CE +- 10000\nphase p: a", [kept])
  plan = Plan { seed: 0, chains: 32, schedule: Schedule { discard: 0, keep: 120, sweeps: 1 } }
  for printed in [report.text(found, plan), warnings.for_table(found) else ""] {
    named = printed.cut_text("most of all ").1 else ""
    seeds = named.words().filter_map(word => word.to_int())
    expect seeds == Set.of([low / 2, high / 2]).keys()
    expect named.starts_with("the two halves of ") == (seeds.size == 1)
  }
}

type Age = early | middle | late
type Ages = List<Age> where 1 <= it.size <= 12

// The ages are a thousand years apart. Within one, each sample overlaps just the ones beside it.
test "a layer's samples pass just when theirs is its commonest age" (ages: Ages) {
  var text = "layer a", tallies = List<Tally>()
  for at, age in ages {
    center = 1000 * (1 + Int(age)) + 30 * ages[..at].count(other => other == age)
    text.add("\nsample s{at} in a: {center} CE +- 20")
    tallies.push(tally_of((lane, set) => center + 20 * ((lane + set) % 3 - 1)))
  }

  for at, sample in findings_from(text, tallies).samples {
    alike = ages.count(age => age == ages[at])
    is_commonest =
      Age.all.all(other => other == ages[at] or ages.count(age => age == other) < alike)
    expect (sample.misfit is none) == is_commonest
  }
}

type Distance = Int where 100 <= it <= 2000
type MostOfIt = Int where 51 <= it <= 99

test "a sample is too old just when most of its probability is before its layer's years" (
  near: Distance,
  far: Distance,
  percent: MostOfIt,
) {
  (main, minor) = each((near, near + far), (near + far, near))
  (side, expected) = each((-1, Misfit.too_old), (1, Misfit.too_young))
  curves = [
    "{5000 - side * main} BCE +- 20 weight {percent}",
    "{5000 + side * minor} BCE +- 30 weight {100 - percent}",
  ]

  found = findings_from("layer a\nsample s in a: {curves.join(",")}", [tally_of((_, _) => -4999)])
  expect found.samples[0].misfit == expected
}

// The report's lines about the samples that disagree with their layer.
fn misfit_lines(found: Findings) -> List<Text> {
  plan = Plan { seed: 1, chains: 32, schedule: Schedule { discard: 0, keep: 120, sweeps: 1 } }
  printed = report.text(found, plan)
  printed.lines().filter(line => line.starts_with("  ")).map(line => "{line.trim()}")
}

fn listed_misfits(found: Findings) -> List<Text> {
  misfit_lines(found).filter(line => line.contains(" is too ")).map(line => "{line.cut(' ').0}")
}

// A long run drags all four to about 7600 BCE.
test "a date with an extra digit is listed before the sound ones that it drags along" {
  text = """
    layer a
    layer b over a
    sample grain in a: 2600 BCE +- 100
    sample bone in a: 2500 BCE +- 100
    sample husk in a: 2400 BCE +- 100
    sample typo in b: 23000 BCE +- 100
    """
  found = findings_from(text, List.filled(4, tally_of((_, _) => -7600)))
  expect listed_misfits(found) == ["typo", "husk", "bone", "grain"]
}

type Deviations = Int where 2 <= it <= 5000

test "of two samples, the one that's held further from its curve is listed first" (
  a: Deviations,
  b: Deviations,
) {
  if a == b { return }
  text = """
    layer low
    layer high over low
    sample a in low: {1 + 10 * a} BCE +- 10
    sample b in high: {1 + 10 * b} BCE +- 10
    """
  found = findings_from(text, List.filled(2, tally_of((lane, _) => lane % 2)))
  expect listed_misfits(found) == if a > b { ["a", "b"] } else { ["b", "a"] }
}

fn share_a_year(a: Interval, b: Interval) -> Bool { a.low <= b.high and b.low <= a.high }

// The positions of all the ranges that a run of shared years leads to from this one.
fn group_of(ranges: [Interval], own: Int) -> Set<Int> {
  var group = Set.of([own])
  for _ in ranges {
    for at, range in ranges {
      if group.any(member => share_a_year(ranges[member], range)) { group.add(at) }
    }
  }

  group
}

// What should be said of a sample whose agreement is good, worked out slowly.
fn expected_stray(ranges: [Interval], own: Int) -> Text? {
  group = group_of(ranges, own)
  for other in 0..ranges.size {
    if group.has(other) or group_of(ranges, other).size < group.size { continue }
    if group.size == 1 { return "shares no years with the other samples" }
    return "is in a group that shares no years with the other samples"
  }

  apart = ranges.filter(range => not share_a_year(range, ranges[own]))
  for candidate in apart {
    for year in candidate.low..=candidate.high {
      if 2 * apart.count(range => range.low <= year <= range.high) > ranges.size {
        return "shares no years with most of the samples"
      }
    }
  }

  none
}

// Most are short and near the middle, so ends often meet. Some are far off, and some are vague.
fn any_range() -> Interval {
  middle = sim.one_of([10, 10, 10, 9, 11, 4 + Sim.below(13), 4 + Sim.below(13)])
  reach = sim.one_of([1, 2, 2, 9])
  Interval { low: middle - Sim.below(reach), high: middle + Sim.below(reach) }
}

type SampleCount = Int where 1 <= it <= 10

// A sample whose curve is at 5000 BCE is too old, and that's what is said even if it's a stray.
test "a layer's samples are named as a slow look at each year names them" (count: SampleCount) {
  for _ in 0..5 {
    ranges = List.filled_by(count, _ => any_range())
    are_too_old = ranges.map(_ => Sim.below(8) == 0)
    var text = "layer a"
    for at, is_too_old in are_too_old {
      text.add("\nsample s{at} in a: {if is_too_old { "5000 BCE" } else { "10 CE" }} +- 50")
    }

    found = findings_from(text, ranges.map(range => {
      tally_of((_, set) => if set % 2 == 0 { range.low } else { range.high })
    }))

    expect found.samples.map(sample => sample.narrowed) == ranges

    worst_first = List.filled_by(count, at => at).sorted_by(at => found.samples[at].log_agreement)
    expect misfit_lines(found) == worst_first.filter_map(at => {
      if are_too_old[at] { return "s{at} is too old for a" }
      "s{at} {try expected_stray(ranges, at)} in a"
    })
  }
}

// What the gap between the phases that have these samples should say, worked out slowly.
fn expected_gap(sets: [Map<Text, Int>], a: [Text], b: [Text]) -> Text {
  var gaps = List<Int>(), a_first = 0, b_first = 0
  for set in sets {
    (of_a, of_b) = (a.map(name => set[name]).sorted(), b.map(name => set[name]).sorted())
    if of_a.all(early => of_b.all(late => early < late)) { a_first += 1 }
    if of_b.all(early => of_a.all(late => early < late)) { b_first += 1 }
    gaps.push(max(of_a[0], of_b[0]) - min(of_a[a.size - 1], of_b[b.size - 1]))
  }

  gaps.sort()
  (low, high) = (gaps[sets.size.ceil_div(40) - 1], gaps[(39 * sets.size).ceil_div(40) - 1])
  longest = if high == 1 { "up to 1 year" } else { "up to {high} years" }
  if 1000 * a_first > 25 * sets.size and 1000 * b_first > 25 * sets.size {
    "{longest} either way round" + if low < 0 { ", or an overlap of up to {-low}" } else { "" }
  } else if low >= 0 {
    "{low}-{high} years"
  } else if high <= 0 {
    "an overlap of {-high}-{-low} years"
  } else {
    "{longest}, or an overlap of up to {-low}"
  }
}

// The words of the gap between phases P and Q, and any mark after them.
fn reported_gap(text: Str, plan: Plan) -> Text {
  dug = site.parse(text)
  printed = report.text(Findings.of(dug, survey.run(dug, plan)), plan)
  "{printed.lines()[7].words().list()[2..].join(" ")}"
}

// Layers a, b and c have a sample each, named for them. Their curves are so narrow and so close
// that dates often tie. Layer c may lie over a, with a layer between them that has no samples.
fn any_three_layers(is_c_over_a: Bool) -> Text {
  var text = "layer a\nlayer b\nlayer fill over a\nlayer c"
  if is_c_over_a { text.add(" over fill") }
  for name in ["a", "b", "c"] {
    text.add("\nsample {name} in {name}: {100 + Sim.below(7)} CE +- {1 + Sim.below(3)}")
  }

  text
}

test "a gap says what its chains' replays do, whichever phase is listed first" (seed: u32) {
  is_c_over_a = Sim.below(3) == 0
  layers = any_three_layers(is_c_over_a)
  choices: List<List<Text>> = [["a"], ["b"], ["c"], ["a", "b"], ["b", "c"]]
  (p, q) = (sim.one_of(choices), sim.one_of(choices))

  // With 40 or 80 sets, a count is often just 2.5%. With 33 chains, most of a batch is unused.
  (chains, keep) = sim.one_of([(2, 20), (4, 20), (33, 4)])
  plan = Plan { seed, chains, schedule: Schedule { discard: 2, keep, sweeps: 3 } }

  (phase_p, phase_q) = ("phase P: {p.join(" ")}", "phase Q: {q.join(" ")}")
  gap = reported_gap("{layers}\n{phase_p}\n{phase_q}", plan)
  expect reported_gap("{layers}\n{phase_q}\n{phase_p}", plan) == gap

  sets = replayed_sets(site.parse(layers), plan)
  expect gap.trim_suffix(" UNSETTLED") == expected_gap(sets, p, q)
  if is_c_over_a and p.has("a") and q.has("c") { expect not gap.contains("either way round") }
}
