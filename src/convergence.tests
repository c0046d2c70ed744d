// Each half's seed is its position.
fn convergence_of(halves: [List<Int>]) -> Convergence {
  var convergence = Convergence()
  for seed, values in halves {
    sum_of_squares = values.sum(value => value * value)
    convergence.add(Halves {
      first_seed: u64(seed),
      length: values.size,
      sums: [values.sum()],
      sum_of_squares,
    })
  }

  convergence
}

fn mean(values: [F64]) -> F64 { values.sum() / F64(values.size) }

fn variance(values: [F64]) -> F64 {
  values.sum(value => (value - mean(values)).powi(2)) / F64(values.size - 1)
}

test "R-hat is the textbook's" (first: [i8; 4], others: List<[i8; 4]>) {
  halves = [[1, 2, 3, 5]] + ([first] + others).map(half => half.map(value => Int(value)))
  floats = halves.map(half => half.map(value => F64(value)))
  within = mean(floats.map(half => variance(half)))
  pooled = 0.75 * within + variance(floats.map(half => mean(half)))
  expect convergence_of(halves).r_hat().is_near((pooled / within).sqrt(), 1.0e-9)
}

test "one stray chain among many is a disagreement, and is named" {
  var halves = List.filled(100, List.filled_by(50, i => i))
  expect convergence_of(halves).disagreement() is none
  halves[42] = List.filled_by(50, i => i + 100)
  expect convergence_of(halves).disagreement()?.highest_seed == 42
  halves[17] = List.filled_by(50, i => i - 100)
  expect convergence_of(halves).disagreement()?.lowest_seed == 17
}

test "the line is drawn at 1.05" {
  values = List.filled_by(100, i => i)
  expect convergence_of([values, values.map(i => i + 13)]).disagreement() is none      // 1.044
  expect convergence_of([values, values.map(i => i + 14)]).disagreement() is not none  // 1.052
}

test "chains that never move agree only if they're on the same year" {
  expect convergence_of([[5, 5], [5, 5]]).disagreement() is none
  expect convergence_of([[5, 5], [6, 6]]).disagreement()?.r_hat == F64.infinity()
}

test "the totals hold the longest gap, for a million chains of the greatest length" {
  var convergence = Convergence()
  convergence.add(Halves {
    first_seed: 0,
    length: 500_000,
    sums: [500_000 * 2_000_000],
    sum_of_squares: 500_000 * 2_000_000 * 2_000_000,
  })

  for _ in 0..21 { convergence.merge(convergence) }
  expect convergence.disagreement() is none
}
