import ./site
import ./fixtures

fn kept_sets(strata: Strata, schedule: Schedule, seed: u64) -> List<Dates> {
  var kept = List<Dates>()
  run(strata, schedule, seed, dates => kept.push(dates))
  kept
}

test "every set obeys every ordering, from the first sweep on" (seed: u64) {
  strata = fixtures.any_strata()
  kept = kept_sets(strata, Schedule { discard: 0, keep: 20, sweeps: 1 }, seed)
  expect kept.size == 20
  for dates in kept { fixtures.expect_in_order(strata, dates) }
}

test "so does every start and end" (seed: u64) {
  strata = site.parse(fixtures.any_bounded_file()).frame.strata
  for dates in kept_sets(strata, Schedule { discard: 0, keep: 20, sweeps: 1 }, seed) {
    fixtures.expect_in_order(strata, dates)
  }
}

test "a schedule only chooses which of a seed's sweeps are kept" {
  strata = site.parse(fixtures.tiny).strata
  all = kept_sets(strata, Schedule { discard: 0, keep: 18, sweeps: 1 }, 7)
  thinned = Schedule { discard: 2, keep: 4, sweeps: 3 }
  expect kept_sets(strata, thinned, 7) == [all[8], all[11], all[14], all[17]]
  expect kept_sets(strata, thinned, 8) != kept_sets(strata, thinned, 7)
}

// A share of 10,000 independent sets has a standard error of at most 0.004.
test "a long chain visits each year as often as the curves and the orderings imply" {
  kept = kept_sets(
    site.parse(fixtures.tiny).strata,
    Schedule { discard: 50, keep: 10_000, sweeps: 20 },
    1,
  )
  for sample in 0..3 {
    years = kept.map(dates => Int((dates[0] + dates[2])[sample]))
    for year, chance in fixtures.exact_chances((a, b, c) => [a, b, c][sample]) {
      expect (F64(years.count(seen => seen == year)) / 10_000.0 - chance).abs() < 0.012
    }
  }
}
