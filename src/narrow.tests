import ./site
import ./fixtures

const town: [u8] = embed "../examples/town.txt"

// Returns how many of the sets came from narrow lanes.
fn expect_same_as_batch(strata: Strata, schedule: Schedule, first_seed: u64) -> Int {
  var expected = List<List<Row>>(), kept = List<List<Row>>()
  batch.run(strata, schedule, first_seed, 0, set => expected.push(set.rows.flatten()))
  course = Course.of(strata)
  run(strata, course, schedule, first_seed, set => {
    kept.push(List.filled_by(strata.sample_count(), sample => set.row(sample)))
  })

  expect kept == expected
  if course is some(known) {
    run_narrow(strata, known, schedule, first_seed, _ => {})
  } else {
    0
  }
}

test "any site gives the sets that wide lanes give" (first_seed: u32) {
  _ = expect_same_as_batch(
    fixtures.any_strata(),
    Schedule { discard: 1, keep: 4, sweeps: 3 },
    first_seed,
  )
}

test "a tangled site stays in narrow lanes, and gives the same sets" (first_seed: u32) {
  schedule = Schedule { discard: 1, keep: 4, sweeps: 35 }
  expect expect_same_as_batch(fixtures.any_town(), schedule, first_seed) == 4
}

test "so does the example town" {
  strata = site.parse(town.utf8_lossy()).strata
  expect expect_same_as_batch(strata, Schedule { discard: 5, keep: 20, sweeps: 10 }, 1_000_000)
    == 20
}

test "no set is lost or repeated when a date strays, at either end" {
  // The curves reach to the very first and last marks, and only the wider one's dates go past them.
  (early, late) = each((2000, 1), (1, 2000))
  strata = site.parse("""
    layer a
    sample early in a: {32_768 - 3 * early} BCE +- {early}
    sample late in a: {1 + 3 * late} BCE +- {late}
    """).strata
  expect 0 < expect_same_as_batch(strata, Schedule { discard: 1, keep: 200, sweeps: 1 }, 1) < 200
  expect expect_same_as_batch(strata, Schedule { discard: 200, keep: 4, sweeps: 1 }, 1) == 0
}

test "the orderings hold on both sides of the change to wide lanes" {
  strata = site.parse("""
    layer pit
    layer drain
    layer silt over pit drain
    layer floor over silt
    sample first in pit: 32765 BCE +- 1
    sample second in drain: 6001 BCE +- 2000
    sample third in floor: 6001 BCE +- 2000
    """).strata
  schedule = Schedule { discard: 1, keep: 200, sweeps: 1 }
  expect 0 < expect_same_as_batch(strata, schedule, 1) < 200
  run(strata, Course.of(strata), schedule, 1, set => {
    for k in 0..lanes { expect max(set.row(0)[k], set.row(1)[k]) <= set.row(2)[k] }
  })
}

test "curves that are too wide or too far apart have no course" {
  expect Course.of(site.parse("layer a\nsample s in a: 1 CE +- 2730").strata) is not none
  expect Course.of(site.parse("layer a\nsample s in a: 1 CE +- 2731").strata) is none
  apart = "layer a\nsample s in a: 1 CE +- 1\nsample t in a: 32762 BCE +- 1"
  expect Course.of(site.parse(apart).strata) is none
}
