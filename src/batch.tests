import ./site
import ./fixtures

const town: [u8] = embed "../examples/town.txt"

fn expect_lanes_match_lone_chains(strata: Strata, schedule: Schedule, first_seed: u64) {
  var kept = List<Rows>()
  run(strata, schedule, first_seed, 0, set => {
    expect set.number == kept.size
    kept.push(set.rows)
  })

  expect kept.size == schedule.keep
  for lane in 0..lanes {
    var set = 0
    chain.run(strata, schedule, first_seed + u64(lane), dates => {
      expect kept[set].map(rows => rows.map(row => row[lane])) == dates
      set += 1
    })
  }
}

test "each lane is the chain that its seed gives alone" (first_seed: u32) {
  expect_lanes_match_lone_chains(
    fixtures.any_strata(),
    Schedule { discard: 1, keep: 4, sweeps: 3 },
    first_seed,
  )
}

test "so it is with bounded phases" (first_seed: u32) {
  expect_lanes_match_lone_chains(
    site.parse(fixtures.any_bounded_file()).frame.strata,
    Schedule { discard: 1, keep: 4, sweeps: 3 },
    first_seed,
  )
}

test "lanes and lone chains stay together on the example town" {
  strata = site.parse(town.utf8_lossy()).strata
  expect_lanes_match_lone_chains(strata, Schedule { discard: 5, keep: 20, sweeps: 10 }, 1_000_000)
}
