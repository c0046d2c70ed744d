// An estimate of a sample's likelihood that adds up its bells directly. It's slower than a sketch,
// but it suits curves that are too steep or too sharp for one.
//
// The exact cost takes a logarithm after each bell, and each has to wait for the last.
import masks
import ./batch { Costs, lanes }
import ./calendar { Year }
import ./marks { has_lane }
import ./metropolis { Target }

part proofs/mixture

type Floats = [F32; lanes]

// An F32's exponent starts at this bit, and has this bias.
const exponent_unit = 1 << 23
const bias = 127

// A bell's term is never less than 2^-100, which keeps clear of the slow subnormal numbers.
const least_power = -100
const least_term = 7.9e-31

// metropolis.accepts draws its chance from 24 bits.
const chance_unit: F32 = 1.0 / 16_777_216.0

// A year's *height* is its likelihood, scaled to be 2^(level - cost).
data Scale {
  level_bits: F32,
  // How close a move can be to its bar and still be in doubt, as a share and as an amount.
  doubt_share: F32,
  doubt_floor: F32,
}

// It has the height at each lane's date.
pub type Mixture { heights: Floats, scale: Scale }

// The share that `height_of` is off by at most, which test/polynomials.stet checks for every input.
pub const height_error = 8.3e-5

// A move depends on two heights and on metropolis.accepts, and the rest is for rounding.
const doubt_per_move = F32(2.0 * height_error + metropolis.polynomial_error + 1.4e-5)

// metropolis.cost_of_either uses both polynomials, which puts a likelihood off by up to 1.2 times
// their error. A move depends on two likelihoods.
const doubt_per_bell = F32(3.0 * metropolis.polynomial_error)

// 2^(level - cost). It's infinite if that's too large for an F32.
pub inline fn height_of(cost: F32, level_bits: F32) -> F32 {
  scaled = cost.mul_add(F32(-exponent_unit), level_bits)
  bits = u32(scaled.to_int_clamped((bias + least_power) * exponent_unit, 255 * exponent_unit))

  // A fit to 2^(x - 1), from 1 to 2.
  x = F32.from_bits((bits & 0x007f_ffff) | 0x3f80_0000)
  fraction = x.mul_add(0.07802481, -0.00800699).mul_add(x, 0.47777259).mul_add(x, 0.4521349)
  fraction * F32.from_bits(bits & 0x7f80_0000)
}

// It's none if the costs are so large that most moves would be in doubt.
inline fn Scale.of(target: Target, lowest_cost: F32) -> Scale? {
  // Each further bell also rounds both costs, by more if they're large.
  level = lowest_cost.floor()
  bells = F32(target.parabolas.size)
  doubt_share = doubt_per_move + (bells - 1.0) * (doubt_per_bell + 2.0e-7 * (level + 130.0))
  if doubt_share > 0.01 or level > 100_000.0 { return none }

  level_bits = (level + F32(bias)) * F32(exponent_unit)
  Scale { level_bits, doubt_share, doubt_floor: 4.0 * bells * least_term }
}

// An infinite height is always in doubt.
inline fn Scale.doubts(self, height: F32, bar: F32) -> Bool {
  (height - bar).abs() <= height.mul_add(@doubt_share, @doubt_floor)
}

// A move's *bar* is its chance's share of its old height.
inline fn bar_of(old_height: F32, bits: u32) -> F32 {
  old_height * F32(i32(bits >> 8)).mul_add(chance_unit, chance_unit)
}

// It's also none if the costs are far apart.
pub inline fn Mixture.of(target: Target, costs: Costs) -> Mixture? {
  claim if result is some(made) and target.has_finite_costs() and are_sound(target) {
    every years: [i32; lanes] {
      if are_costs_of(target, years, costs) { made.is_at(target, years) }
    }
  }

  var lowest = costs[0], highest = costs[0]
  for count, cost in costs {
    invariant any k in 0..lanes { identical(lowest, costs[k]) }
    invariant if every each_cost in costs { each_cost.is_finite() } {
      every k in 0..count { lowest <= costs[k] }
    }

    lowest = if cost < lowest { cost } else { lowest }
    highest = if cost > highest { cost } else { highest }
  }

  if highest - lowest.floor() > 80.0 { return none }
  scale = try Scale.of(target, lowest)
  var heights = [F32(0); lanes]
  for k in 0..lanes { heights[k] = height_of(costs[k], scale.level_bits) }
  Mixture { heights, scale }
}

pub type Verdict { heights: Floats, bars: Floats, scale: Scale }

pub inline fn Verdict.doubts(self, k: masks.Lane32) -> Bool { @scale.doubts(@heights[k], @bars[k]) }

// Unless the lane is in doubt, this is what metropolis.accepts would say.
pub inline fn Verdict.accepts(self, k: masks.Lane32) -> Bool { @bars[k] < @heights[k] }

// Judges moves to `years`.
pub inline fn Mixture.judge(
  self,
  target: Target,
  years: [i32; lanes],
  chances: [u32; lanes],
) -> Verdict {
  claim @has_judged(result, target, years, chances)

  var heights = [F32(0); lanes], bars = [F32(0); lanes]
  for count, parabola in target.parabolas {
    invariant every k in 0..lanes { identical(heights[k], @scale.sum(target, count, years[k])) }

    for k in 0..lanes {
      heights[k] += height_of(parabola.cost(years[k]), @scale.level_bits)
    }
  }

  for k in 0..lanes { bars[k] = bar_of(@heights[k], chances[k]) }
  Verdict { heights, bars, scale: @scale }
}

// Takes the new heights in the lanes that moved.
pub inline fn Mixture.follow(edit self, verdict: Verdict, moved: u32) {
  claim @has_followed(old self, verdict, moved)

  for k in 0..lanes {
    @heights[k] = if has_lane(moved, k) { verdict.heights[k] } else { @heights[k] }
  }
}
