import ./chain { Schedule }
import ./survey { Plan }

fn findings_for(text: Str, sweeps: chain.Sweeps = 12) -> Findings {
  dug = site.parse(text)
  plan = Plan { seed: 1, chains: 32, schedule: Schedule { discard: 50, keep: 200, sweeps } }
  Findings.of(dug, survey.run(dug, plan))
}

fn Findings.misfits(self) -> List<(Text, Misfit)> {
  @samples.filter_map(sample => (sample.name, try sample.misfit))
}

test "a sample that nothing constrains keeps its own range" {
  found = findings_for("layer a\nsample s in a: 1000 CE +- 50")
  sample = found.samples[0]
  expect sample.alone == Interval { low: 902, high: 1098 }
  expect (sample.narrowed.low - 902).abs() <= 5 and (sample.narrowed.high - 1098).abs() <= 5
  expect (sample.agreement - 1.0).abs() < 0.02 and sample.is_settled and sample.misfit is none
}

test "an ordering narrows two equal dates, and neither disagrees" {
  found = findings_for("""
    layer a
    layer b over a
    sample low in a: 1000 CE +- 50
    sample high in b: 1000 CE +- 50
    """)

  // The lesser of two normal values has its range from -2.24 to 1.00 standard deviations.
  (low, high) = (found.samples[0].narrowed, found.samples[1].narrowed)
  expect (low.low - 888).abs() <= 5 and (low.high - 1050).abs() <= 5
  expect (high.low - 950).abs() <= 5 and (high.high - 1112).abs() <= 5
  expect found.misfits().is_empty()
}

test "samples that the orderings contradict are named, with their direction" {
  found = findings_for("""
    layer a
    layer b over a
    layer c over b
    sample root in a: 1200 CE +- 80
    sample grain in b: 1000 CE +- 10
    sample beam in c: 800 CE +- 80
    """)
  expect found.misfits() == [("root", :too_young), ("beam", :too_old)]
}

test "a sample far from the rest of its layer is named, though no ordering contradicts it" {
  found = findings_for("""
    layer a
    sample grain in a: 1000 CE +- 20
    sample shell in a: 400 CE +- 20
    sample bone in a: 1030 CE +- 20
    """)
  expect found.misfits() == [("shell", :stands_apart)]
}

test "a chain hops between humps that are far apart" {
  found =
    findings_for("layer a\nsample s in a: 1000 CE +- 10, 1200 CE +- 10\nphase p: a", sweeps: 100)
  expect found.phases[0].is_settled()
  expect found.phases[0].start.low < 1000 and found.phases[0].start.high > 1200
}

// The needle's two bells are too thin and far apart for a short chain to find its way between them.
const stuck = """
  layer camp
  layer kiln
  layer well
  sample post in camp: 900 CE +- 20
  sample slag in kiln: 1000 CE +- 20
  sample needle in well: 30000 BCE +- 1, 2000 CE +- 1
  phase Camp: camp
  phase Kiln: kiln
  phase Well: well
  """

test "only the phase whose chains disagree is unsettled, along with its gap and its sample" {
  found = findings_for(stuck)
  expect found.phases.map(phase => phase.is_settled()) == [true, true, false]
  expect found.gaps.map(gap => gap.is_settled) == [true, false]
  expect found.samples.map(sample => sample.is_settled) == [true, true, false]
}

test "a phase is unsettled by a sample that is neither its first nor its last" {
  found = findings_for(
    "{stuck}\nsample first in well: 40000 BCE +- 20\nsample last in well: 3000 CE +- 20"
  )
  expect found.phases[2].dispute?.about == "sample needle"
}

// Some chains find the needle, and others are still wandering for centuries on each side of it.
test "a phase is unsettled if its chains agree about its middle, but not about its range" {
  found = findings_for("""
    layer a
    sample s in a: 2500 BCE +- 1 weight 0.99, 2500 BCE +- 500 weight 0.01
    phase p: a
    """)
  (phase, sample) = (found.phases[0], found.samples[0])
  expect sample.alone.high - sample.alone.low == 4 and phase.start.high - phase.start.low > 400
  expect not phase.is_settled() and not sample.is_settled
}
