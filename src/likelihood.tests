fn two_humps() -> Likelihood {
  Likelihood {
    bells: [Bell { center: -100, deviation: 10, weight: 3.0 }, Bell { center: 100, deviation: 20 }],
  }
}

fn densities(likelihood: Likelihood, from: Int, count: Size) -> List<F64> {
  List.filled_by(count, i => likelihood.log_density(i32(from + i)).exp())
}

test "one bell's range is 1.96 standard deviations each way" {
  likelihood = Likelihood { bells: [Bell { center: -2500, deviation: 100 }] }
  expect likelihood.range() == Interval { low: -2696, high: -2304 }
}

test "a weight is the area under its bell, and not its height" {
  expect two_humps().shares() == [0.75, 0.25]
  expect densities(two_humps(), -300, 280).sum().is_near(0.75, 1.0e-6)
  expect densities(two_humps(), -20, 320).sum().is_near(0.25, 1.0e-6)
}

test "a range and an extent span all of the bells" {
  // The tails are a thirtieth of the first bell (1.83 deviations) and a tenth of the second (1.28).
  expect two_humps().range() == Interval { low: -118, high: 126 }
  expect two_humps().extent() == (-130, 160)
}

test "the typical density is what adding up year by year gives" {
  by_year = densities(two_humps(), -300, 600).sum(density => density * density)
  expect two_humps().typical_density().is_near(by_year, 1.0e-9)
}
