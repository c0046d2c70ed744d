// Each half's seed is its position.
fn convergence_of(halves: [List<Int>]) -> Convergence {
  var convergence = Convergence()
  for seed, values in halves {
    convergence.add(Halves {
      first_seed: u64(seed),
      length: values.size,
      sums: [values.sum()],
      squares: [values.sum(value => value * value)],
    })
  }

  convergence
}

fn histogram_of(halves: [List<Int>]) -> Histogram {
  var counts = Histogram()
  for value in halves.flatten() { counts.add(value) }
  counts
}

fn disagreement_of(halves: [List<Int>]) -> Disagreement? {
  convergence_of(halves).disagreement(histogram_of(halves))
}

fn mean(values: [F64]) -> F64 { values.sum() / F64(values.size) }

fn variance(values: [F64]) -> F64 {
  values.sum(value => (value - mean(values)).powi(2)) / F64(values.size - 1)
}

fn textbook_r_hat(halves: [List<Int>]) -> F64 {
  floats = halves.map(half => half.map(value => F64(value)))
  within = mean(floats.map(half => variance(half)))
  pooled = 0.75 * within + variance(floats.map(half => mean(half)))
  (pooled / within).sqrt()
}

test "R-hat is the textbook's" (first: [i8; 4], others: List<[i8; 4]>) {
  halves = [[1, 2, 3, 5]] + ([first] + others).map(half => half.map(value => Int(value)))
  expect convergence_of(halves).r_hat().is_near(textbook_r_hat(halves), 1.0e-9)
}

test "so is the R-hat of the squared distances, however far the values are from 0" (
  first: [i8; 4],
  others: List<[i8; 4]>,
) {
  shift = each(0, -1_999_000)
  near = [[1, 2, 3, 5]] + ([first] + others).map(half => half.map(value => Int(value)))
  center = near.flatten().sum().floor_div(4 * near.size)
  expected = textbook_r_hat(near.map(half => half.map(value => (value - center).pow(2))))
  halves = near.map(half => half.map(value => value + shift))
  found = convergence_of(halves).spread_r_hat(histogram_of(halves))

  // It comes from a difference of floats, so its error grows with its square.
  expect (1.0 / found.powi(2)).is_near(1.0 / expected.powi(2), 1.0e-9)
}

test "a disagreement about the spread names the narrowest and the widest chain" {
  widths = [2, 9, 2, 1, 2]
  found = disagreement_of(widths.map(width => List.filled_by(51, i => 900 + width * (i - 25))))
  expect found is some(Disagreement { aspect: :spread, lowest_seed: 3, highest_seed: 1, .. })
}

test "one stray chain among many is a disagreement, and is named" {
  var halves = List.filled(100, List.filled_by(50, i => i))
  expect disagreement_of(halves) is none
  halves[42] = List.filled_by(50, i => i + 100)
  expect disagreement_of(halves)?.highest_seed == 42
  halves[17] = List.filled_by(50, i => i - 100)
  expect disagreement_of(halves)?.lowest_seed == 17
}

test "the line is drawn at 1.05" {
  values = List.filled_by(100, i => i)
  expect disagreement_of([values, values.map(i => i + 13)]) is none      // 1.044
  expect disagreement_of([values, values.map(i => i + 14)]) is not none  // 1.052
}

test "chains that never move agree only if they're on the same year" {
  expect disagreement_of([[5, 5], [5, 5]]) is none
  expect disagreement_of([[5, 5], [6, 6]])?.r_hat == F64.infinity()
}

test "the totals hold the longest gap, for a million chains of the greatest length" {
  var convergence = Convergence()
  convergence.add(Halves {
    first_seed: 0,
    length: 500_000,
    sums: [500_000 * 2_000_000; 32],
    squares: [500_000 * 2_000_000 * 2_000_000; 32],
  })

  for _ in 0..16 { convergence.merge(convergence) }
  expect convergence.disagreement(histogram_of([[2_000_000]])) is none
}
