// One Metropolis move of one date. None of it branches or calls out, so it also runs in vector
// lanes.
//
// A year's *cost* is minus the base-2 logarithm of its likelihood. The likelihood itself would
// underflow for a sample that the orderings hold far from its curves.
import ./calendar { Year }
import ./likelihood { Likelihood }

// The longest step that a move may try. With 16 random bits, the product fits in a 32-bit lane.
pub const max_reach = 65_535
pub type Reach = i32 where 1 <= it <= max_reach

// The cost of one bell curve.
pub data Parabola { center: F32, scale: F32, lowest: F32 }

// A sample's likelihood, in the form that the chains use.
pub data Target { parabolas: List<Parabola>, reaches: [Reach; 4] } where parabolas.size > 0

pub fn Target.of(likelihood: Likelihood) -> Target {
  shares = likelihood.shares()
  var parabolas = List<Parabola>(), narrowest = Int.max_value(), widest = 0
  for at, bell in likelihood.bells {
    deviation = F64(bell.deviation)
    parabolas.push(Parabola {
      center: F32(bell.center),
      scale: F32((0.5 / F64(2).ln()).sqrt() / deviation),
      lowest: F32((deviation / shares[at]).log2()),
    })

    narrowest = min(narrowest, bell.deviation)
    widest = max(widest, bell.deviation)
  }

  // Steps that cross a narrow bell, hop between bells, cross a wide bell, and creep along a steep
  // tail.
  (first, last) = likelihood.extent()
  Target {
    parabolas,
    reaches: [
      i32(3 * narrowest),
      min(last - first, max_reach),
      i32(3 * widest),
      i32(narrowest.ceil_div(4)),
    ],
  }
}

pub inline fn Target.reach(self, sweep: Size) -> Reach { @reaches[sweep % 4] }

pub inline fn Parabola.cost(self, year: i32) -> F32 {
  distance = (F32(year) - @center) * @scale
  distance.mul_add(distance, @lowest)
}

// The cost of the first curve and `more` others.
pub spec fn Target.cost_with(self, more: Int, year: i32) -> F32 {
  require 0 <= more < @parabolas.size

  cost = @parabolas[more].cost(year)
  if more == 0 { cost } else { cost_of_either(@cost_with(more - 1, year), cost) }
}

pub fn Target.cost(self, year: i32) -> F32 {
  claim identical(result, @cost_with(@parabolas.size - 1, year))

  var cost = @parabolas[0].cost(year)
  for parabola in @parabolas[1..] { cost = cost_of_either(cost, parabola.cost(year)) }

  cost
}

pub spec fn Target.has_finite_costs(self) -> Bool {
  every year: i32 {
    if calendar.first_year <= year <= calendar.last_year { @cost(year).is_finite() }
  }
}

// The cost of the sum of two likelihoods.
pub inline fn cost_of_either(a: F32, b: F32) -> F32 {
  (if a < b { a } else { b }) - log2_of_one_plus(half_to_the((a - b).abs()))
}

// The most that either polynomial below is off by: the first as an amount, and the second as a
// share. The estimates' margins go by this, and test/polynomials.stet checks it for every input.
pub const polynomial_error = 2.0e-5

// These two polynomials are Chebyshev fits on 0 to 1. With the library's exact exp2 and log2, a
// move takes over twice as long.
pub inline fn log2_of_one_plus(x: F32) -> F32 {
  slope = x
    .mul_add(-0.03382205, 0.1444711)
    .mul_add(x, -0.30163801)
    .mul_add(x, 0.46865888)
    .mul_add(x, -0.72035877)
    .mul_add(x, 1.44268147)
  slope * x
}

// For a power that isn't negative. Past 60 the answer is too small to affect a cost or a decision.
pub inline fn half_to_the(power: F32) -> F32 {
  capped = if power < 60.0 { power } else { F32(60) }
  whole = i32(capped.to_int_clamped(0, 60))
  x = capped - F32(whole)
  fraction =
    x.mul_add(0.00732979, -0.0541432).mul_add(x, 0.2399597).mul_add(x, -0.69313887).mul_add(x, 1.0)
  fraction * F32.from_bits(u32(127 - whole) << 23)
}

// A year to try, which may be outside `floor..=ceiling`. Steps shrink to the room between those
// two. That room doesn't depend on `year`, so each step is as likely as the step back, as
// Metropolis needs.
pub inline fn propose(year: Year, floor: Year, ceiling: Year, reach: Reach, bits: u32) -> i32 {
  longest = min(u32(reach), (ceiling - floor).abs())
  step = i32(((bits >> 16) * longest) >> 16) + 1
  if (bits & 1) == 0 { year + step } else { year - step }
}

// So the proposals favor no years: flipping one random bit proposes the way back.
pub proof fn each_step_has_a_step_back(
  year: Year,
  there: Year,
  floor: Year,
  ceiling: Year,
  reach: Reach,
  bits: u32,
) {
  require propose(year, floor, ceiling, reach, bits) == there
  claim there != year and propose(there, floor, ceiling, reach, bits ^ 1) == year
}

// Accepts every move to a likelier year, and any other with the ratio of the likelihoods as its
// chance.
pub inline fn accepts(old_cost: F32, new_cost: F32, bits: u32) -> Bool {
  rise = new_cost - old_cost
  chance = half_to_the(if rise > 0.0 { rise } else { 0.0 })
  F32(i32(bits >> 8) + 1) <= chance * F32(1 << 24)
}
