import ./convergence { Convergence, Halves }
import ./histogram { Histogram }
import ./sites

// Calls `check` with each tally for the tiny site, and its position in `measures`.
fn each_tally(survey: Survey, check: fn(Tally, Int)) {
  tallies = survey.samples + survey.starts + survey.ends + survey.gaps
  expect tallies.size == 8
  for at, tally in tallies { check(tally, at) }
}

fn measures(a: Int, b: Int, c: Int) -> [Int; 8] {
  [a, b, c, min(a, b), c, max(a, b), c, c - max(a, b)]
}

fn share_of(histogram: Histogram, value: Int) -> F64 {
  histogram.mean_of(seen => if seen == value { 1.0 } else { 0.0 })
}

test "the tallies are exactly those of the chains replayed one by one" {
  tiny = site.parse(sites.tiny)
  plan = Plan {
    seed: 3,
    chains: each(2, 32, 33, 600),
    schedule: Schedule { discard: 1, keep: 4, sweeps: 2 },
  }

  var kept = List<[Int; 8]>()
  for number in 0..plan.chains {
    chain.run(tiny.strata, plan.schedule, u64(3_000_000 + number), dates => {
      kept.push(measures(dates[0][0], dates[0][1], dates[2][0]))
    })
  }

  surveyed = run(tiny, plan)
  expect surveyed.precedences
    == [Precedence { sets: kept.size, a_first: kept.count(set => set[7] > 0), b_first: 0 }]

  each_tally(surveyed, (tally, at) => {
    values = kept.map(set => set[at])
    for value in Set.of(values) {
      expect share_of(tally.histogram, value)
        == F64(values.count(seen => seen == value)) / F64(values.size)
    }

    var expected = Convergence()
    for first in 0..values.size by 2 {
      (a, b) = (values[first], values[first + 1])
      first_seed = u64(3_000_000 + first / 4)
      expected.add(Halves { first_seed, length: 2, sums: [a + b], squares: [a * a + b * b] })
    }

    expect tally.convergence == expected
  })
}

// A share of 32,000 independent sets has a standard error of at most 0.0025.
test "dates, phases and gaps have the chances that weighing every set of dates gives" {
  plan = Plan { seed: 1, chains: 64, schedule: Schedule { discard: 20, keep: 500, sweeps: 30 } }
  each_tally(run(site.parse(sites.tiny), plan), (tally, at) => {
    expect tally.disagreement() is none
    for value, chance in sites.exact_chances((a, b, c) => measures(a, b, c)[at]) {
      expect (share_of(tally.histogram, value) - chance).abs() < 0.008
    }
  })
}

fn span(start: calendar.Year, end: calendar.Year) -> Span {
  Span { start: [start; lanes], end: [end; lanes] }
}

test "a gap is the same either way round, and is negative for an overlap" {
  expect gap_between(span(0, 10), span(25, 40), 0) == 15
  expect gap_between(span(25, 40), span(0, 10), 0) == 15
  expect gap_between(span(0, 30), span(25, 40), 0) == -5
  expect gap_between(span(0, 90), span(25, 40), 0) == -15
}

test "a gap is either way round only if each phase is first in more than 2.5% of the sets" {
  sets = each(40, 128_000, 1_000_000_000_000)
  (just, over) = (sets / 40, sets / 40 + 1)
  (a_first, b_first) = (each(0, just, over), each(0, just, over))
  expect Precedence { sets, a_first, b_first }.is_either_way_round()
    == (a_first == over and b_first == over)
}
