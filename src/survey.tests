import sim
import ./convergence { Convergence, Halves }
import ./findings { Findings }
import ./histogram { Histogram }
import ./fixtures { replayed_sets }

// Calls `check` with each tally for the tiny site, and its position in `measures`.
fn each_tally(survey: Survey, check: fn(Tally, Int)) {
  tallies = survey.samples
    + survey.phases.map(phase => phase.start)
    + survey.phases.map(phase => phase.end)
    + survey.gaps.map(gap => gap.years)
  expect tallies.size == 8
  for at, tally in tallies { check(tally, at) }
}

fn measures(a: Int, b: Int, c: Int) -> [Int; 8] {
  [a, b, c, min(a, b), c, max(a, b), c, c - max(a, b)]
}

fn share_of(histogram: Histogram, value: Int) -> F64 {
  histogram.mean_of(seen => if seen == value { 1.0 } else { 0.0 })
}

fn expect_tally(tally: Tally, values: [Int]) {
  for value in Set.of(values) {
    expect share_of(tally.histogram, value)
      == F64(values.count(seen => seen == value)) / F64(values.size)
  }
}

test "the tallies are exactly those of the chains replayed one by one" {
  tiny = site.parse(fixtures.tiny)
  plan = Plan {
    seed: 3,
    chains: each(2, 32, 33, 600),
    schedule: Schedule { discard: 1, keep: 4, sweeps: 2 },
  }

  var kept = List<[Int; 8]>()
  for number in 0..plan.chains {
    chain.run(tiny.strata, plan.schedule, u64(3_000_000 + number), dates => {
      kept.push(measures(dates[0][0], dates[0][1], dates[2][0]))
    })
  }

  surveyed = run(tiny, plan)
  expect surveyed.gaps.map(gap => gap.precedence)
    == [Precedence { sets: kept.size, a_first: kept.count(set => set[7] > 0), b_first: 0 }]

  each_tally(surveyed, (tally, at) => {
    values = kept.map(set => set[at])
    expect_tally(tally, values)

    var expected = Convergence()
    for first in 0..values.size by 2 {
      (a, b) = (values[first], values[first + 1])
      first_seed = u64(3_000_000 + first / 4)
      expected.add(Halves { first_seed, length: 2, sums: [a + b], squares: [a * a + b * b] })
    }

    expect tally.convergence == expected
  })
}

// A share of 32,000 independent sets has a standard error of at most 0.0025.
test "dates, phases and gaps have the chances that weighing every set of dates gives" {
  plan = Plan { seed: 1, chains: 64, schedule: Schedule { discard: 20, keep: 500, sweeps: 30 } }
  each_tally(run(site.parse(fixtures.tiny), plan), (tally, at) => {
    expect tally.disagreement() is none
    for value, chance in fixtures.exact_chances((a, b, c) => measures(a, b, c)[at]) {
      expect (share_of(tally.histogram, value) - chance).abs() < 0.008
    }
  })
}

// Those of the site's only phase, which is bounded.
fn start_end_and_length(survey: Survey) -> List<Tally> {
  [phase] = survey.phases else panic("there's one phase")
  [phase.start, phase.end, phase.length else panic("it's bounded")]
}

// With 12 samples a layer, the phase is often squeezed into a few years, which only a stretch
// leaves. It takes about 70 sweeps for the sets to be independent.
test "a bounded phase's start, end and length have the chances that its weights give" {
  set_time_limit(120s)
  count = each(2, 12)
  plan = Plan { seed: 1, chains: 64, schedule: Schedule { discard: 20, keep: 500, sweeps: 70 } }
  surveyed = run(site.parse(fixtures.camp(count)), plan)
  for at, tally in start_end_and_length(surveyed) {
    expect tally.disagreement() is none
    for value, chance in fixtures.exact_camp_chances(
      count,
      (start, end) => [start, end, end - start][at],
    ) {
      expect (share_of(tally.histogram, value) - chance).abs() < 0.008
    }
  }
}

test "so do those of a tall stack, whose layers have one to four samples" {
  set_time_limit(120s)
  plan = Plan { seed: 1, chains: 64, schedule: Schedule { discard: 20, keep: 500, sweeps: 70 } }
  surveyed = run(site.parse(fixtures.tower()), plan)
  for at, tally in start_end_and_length(surveyed) {
    expect tally.disagreement() is none
    for value, chance in fixtures.exact_tower_chances(
      (start, end) => [start, end, end - start][at]
    ) {
      expect (share_of(tally.histogram, value) - chance).abs() < 0.008
    }
  }
}

fn span_in(set: Map<Text, Int>, dug: Site, phase: Phase) -> (Int, Int) {
  if phase.is_bounded() {
    return (set["start of {phase.name}"], set["end of {phase.name}"])
  }

  samples = phase.layers.flat_map(at => dug.strata.layers[at].samples)
  years = samples.map(sample => set[sample.name]).sorted()
  (years[0], years[years.size - 1])
}

test "a site with bounded phases is tallied as its replays print it" (seed: u32) {
  dug = site.parse(fixtures.any_bounded_file())
  plan = Plan { seed, chains: 3, schedule: Schedule { discard: 1, keep: 4, sweeps: 2 } }
  (surveyed, sets) = (run(dug, plan), replayed_sets(dug, plan))
  for at, sample in dug.strata.layers.flat_map(layer => layer.samples) {
    expect_tally(surveyed.samples[at], sets.map(set => set[sample.name]))
  }

  for at, phase in dug.phases {
    (tallies, spans) = (surveyed.phases[at], sets.map(set => span_in(set, dug, phase)))
    expect_tally(tallies.start, spans.map(own => own.0))
    expect_tally(tallies.end, spans.map(own => own.1))
    expect (tallies.length is not none) == phase.is_bounded()
    if tallies.length is some(length) { expect_tally(length, spans.map(own => own.1 - own.0)) }

    if at == 0 { continue }
    expect_tally(surveyed.gaps[at - 1].years, sets.map(set => {
      (a, b) = (span_in(set, dug, dug.phases[at - 1]), span_in(set, dug, phase))
      max(a.0, b.0) - min(a.1, b.1)
    }))
  }
}

fn with_phases_shuffled(file: Str) -> Text {
  var lines = file.lines().filter(line => not line.contains("phase "))
  for line in file.lines() {
    if line.contains("phase ") { lines.insert(Sim.below(lines.size + 1), line) }
  }

  lines.join("\n")
}

test "the order of the phases' lines changes no finding, and no replayed year" (seed: u32) {
  file = fixtures.any_bounded_file()
  (listed, shuffled) = (site.parse(file), site.parse(with_phases_shuffled(file)))
  plan = Plan { seed, chains: 2, schedule: Schedule { discard: 1, keep: 4, sweeps: 2 } }
  expect replayed_sets(shuffled, plan) == replayed_sets(listed, plan)

  (a, b) = (Findings.of(listed, run(listed, plan)), Findings.of(shuffled, run(shuffled, plan)))
  expect b.samples == a.samples and b.phases.sorted_by(phase => phase.name[..]) == a.phases
  for gap in a.gaps {
    for other in b.gaps {
      if other.between == gap.between or other.between == (gap.between.1, gap.between.0) {
        expect findings.GapFinding { ..other, between: gap.between } == gap
      }
    }
  }
}

fn span(start: calendar.Year, end: calendar.Year) -> Span {
  Span { start: [start; lanes], end: [end; lanes] }
}

test "a gap is the same either way round, and is negative for an overlap" {
  expect gap_between(span(0, 10), span(25, 40), 0) == 15
  expect gap_between(span(25, 40), span(0, 10), 0) == 15
  expect gap_between(span(0, 30), span(25, 40), 0) == -5
  expect gap_between(span(0, 90), span(25, 40), 0) == -15
}

test "a gap is either way round only if each phase is first in more than 2.5% of the sets" {
  sets = each(40, 128_000, 1_000_000_000_000)
  (just, over) = (sets / 40, sets / 40 + 1)
  (a_first, b_first) = (each(0, just, over), each(0, just, over))
  expect Precedence { sets, a_first, b_first }.is_either_way_round()
    == (a_first == over and b_first == over)
}
