// That narrow lanes keep their seeds' sets is proved only if the estimates' floats behave. A slip
// there would change one move in millions, so this compares some 80 million moves with those of the
// wide lanes, which use no estimates.
import parallel
import random
import /src/batch { Row }
import /src/chain { Schedule }
import /src/likelihood { Bell, Likelihood }
import /src/narrow { Course }
import /src/strata { Layer, Sample, Strata }

const site_count = 30
const schedule = Schedule { discard: 0, keep: 100, sweeps: 50 }

// Its curves may be sharp or broad, and may agree with the orderings or be held far from them.
fn any_site(seed: u64) -> Strata {
  var rng = random.new(seed)
  (spread, widest) = [(100, 60), (600, 60), (3000, 30), (40, 4), (2000, 900)][Int(seed % 5)]
  Strata.of(List.filled_by(12, at => Layer {
    name: "{at}",
    below: List.filled_by(min(at, rng.below(3)), _ => rng.below(at)),
    samples: List.filled_by(if at == 0 { 1 } else { rng.below(4) }, i => {
      center = rng.below(spread)
      bells = List.filled_by(1 + rng.below(5), _ => Bell {
        center: center + rng.below(4 * widest) - 4000,
        deviation: 1 + rng.below(widest),
        weight: [1.0, 0.3, 0.01][rng.below(3)],
      })

      Sample { name: "{at}.{i}", likelihood: Likelihood { bells } }
    }),
  })) catch _ {
    panic("each layer lies over earlier ones")
  }
}

fn lanes_agree(seed: u64) -> Bool {
  site = any_site(seed)
  course = Course.of(site) else return false
  var wide = List<List<Row>>(), kept = List<List<Row>>()
  batch.run(site, schedule, 32 * seed, 0, set => wide.push(set.rows.flatten()))
  narrow.run(site, course, schedule, 32 * seed, set => {
    kept.push(List.filled_by(site.sample_count(), sample => set.row(sample)))
  })

  kept == wide
}

fn main() -> u8 {
  var code: u8 = 0
  for seed, agrees in parallel.filled_by(site_count, seed => lanes_agree(u64(seed))) {
    if agrees { continue }
    Console.print("the lanes differ on site {seed}")
    code = 1
  }

  code
}
