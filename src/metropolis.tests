import math { tau }
import ./likelihood { Bell }

test "the polynomials are as close as they're said to be" {
  for thousandths in 0..=1000 {
    x = F32(thousandths) / 1000.0
    expect (F64(log2_of_one_plus(x)) - (1.0 + F64(x)).log2()).abs() < polynomial_error
    expect (F64(half_to_the(x * 59.0)) * F64(x * 59.0).exp2() - 1.0).abs() < polynomial_error
  }
}

test "a cost is the logarithm of the curves' density, apart from a constant" {
  curves = Likelihood {
    bells: [
      Bell { center: -2500, deviation: 40, weight: 5.0 },
      Bell { center: -2420, deviation: 15, weight: 2.0 },
      Bell { center: -2300, deviation: 25 },
    ],
  }

  target = Target.of(curves)
  for year in -2900..-2000 {
    exact = -(curves.log_density(i32(year)).exp() * tau.sqrt()).log2()
    expect (F64(target.cost(i32(year))) - exact).abs() < 1.0e-4
  }
}

test "every year has a finite cost, however far it is from the curves" (
  curves: Likelihood,
  year: Year,
) {
  expect Target.of(curves).cost(year).is_finite()
}

test "each step has an equally likely step back" (
  year: Year,
  floor: Year,
  ceiling: Year,
  reach: Reach,
  bits: u32,
) {
  there = Year.of(propose(year, floor, ceiling, reach, bits)) else return
  expect 1 <= (there - year).abs() <= reach
  expect propose(there, floor, ceiling, reach, bits ^ 1) == year
}

test "a move's chance is the ratio of the likelihoods" {
  expect accepts(5.0, each(5.0, 1.0), each(0, u32.max_value()))
  expect accepts(5.0, 7.0, (1 << 30) - 1) and not accepts(5.0, 7.0, 1 << 30)
  expect not accepts(5.0, 1.0e9, 0)
}
