import random
import ./likelihood { Bell, Likelihood }
import ./fixtures

test "a height is as close as it's said to be" {
  level_bits = F32((500 + bias) * exponent_unit)
  for step in 0..20_000 {
    cost = 400.0 + F32(step) * 0.00999
    expect (F64(height_of(cost, level_bits)) / (500.0 - F64(cost)).exp2() - 1.0).abs()
      < height_error
  }

  expect height_of(1.0e12, level_bits) <= least_term
  expect height_of(each(0.0, 372.0), level_bits) == F32.infinity()
}

// Tries random numbers on both sides of the one at which the move's answer changes.
fn expect_sound(target: Target, from: i32, to: i32, below_level: F32) {
  (old_cost, new_cost) = (target.cost(from), target.cost(to))
  var costs = [old_cost; lanes]
  costs[0] = if old_cost > below_level { old_cost - below_level } else { old_cost }
  mixture = Mixture.of(target, costs) else return
  turning = 16_777_216.0 * F64(old_cost - new_cost).exp2().clamp(0.0, 1.0)
  var chances = [u32(0); lanes]
  for k in 0..lanes {
    near = turning * (1.0 + F64(k - 16) * F64(mixture.scale.doubt_share) / 10.0) + F64(k % 3 - 2)
    chances[k] = u32(near.to_int_clamped(0, (1 << 24) - 1)) << 8
  }

  verdict = mixture.judge(target, [to; lanes], chances)
  for k in 1..lanes {
    expect verdict.doubts(k)
      or verdict.accepts(k) == metropolis.accepts(old_cost, new_cost, chances[k])
  }
}

test "a mixture that's sure of a move is right" (seed: u32) {
  target = Target.of(fixtures.any_nearby_curves())
  var rng = random.new(seed)
  (spread, reach) = each((200, 30), (200, 400), (5000, 3), (5000, 5000))
  for _ in 0..100 {
    from = rng.below(2 * spread) - spread
    expect_sound(target, i32(from), i32(from + rng.below(2 * reach) - reach), F32(rng.below(80)))
  }
}

test "it's as sound with a hundred bells" {
  bells = List.filled_by(100, i => Bell { center: i % 40, deviation: 30 + i % 7 })
  target = Target.of(Likelihood { bells })
  expect Scale.of(target, 5.0) is not none
  for year in -100..100 { expect_sound(target, i32(year), i32(year + 9), 0.0) }
}

// This tries the very spec functions that the proofs assume, for one move.
fn try_move(target: Target, lowest: Year, from: Year, old_height: F32, to: Year, bits: u32) {
  tested claim if Scale.of(target, target.cost(lowest)) is some(scale) {
    (not scale.is_height(target, from, old_height)
        or scale.is_right_about(target, from, old_height, to, bits))
      and (target.cost(from) < target.cost(lowest)
        or height_of(target.cost(from), scale.level_bits).is_finite())
  }

  _ = (target, lowest, from, old_height, to, bits)
}

// A mixture is kept for many moves, so its lanes may wander far above or below where it was made.
test "a mixture stays right wherever its lanes have moved to" (seed: u32) {
  target = Target.of(fixtures.any_nearby_curves())
  var rng = random.new(seed)
  (spread, wander, reach) = each((200, 30, 10), (200, 600, 30), (5000, 20, 2), (50_000, 300, 1))
  for _ in 0..10 {
    lowest = i32(rng.below(2 * spread) - spread)
    from = lowest + i32(rng.below(2 * wander) - wander)
    to = from + i32(rng.below(2 * reach + 1) - reach)
    scale = Scale.of(target, target.cost(lowest)) else continue
    summed =
      Mixture { heights: [1.0; lanes], scale }.judge(target, [from; lanes], [0; lanes]).heights[0]
    turning = 16_777_216.0 * F64(target.cost(from) - target.cost(to)).exp2().clamp(0.0, 1.0)
    for old_height in [height_of(target.cost(from), scale.level_bits), summed] {
      for step in -12..=12 {
        near = turning * (1.0 + F64(step) * F64(scale.doubt_share) / 8.0) + F64(step % 2)
        try_move(
          target,
          lowest,
          from,
          old_height,
          to,
          u32(near.to_int_clamped(0, (1 << 24) - 1)) << 8,
        )
      }
    }
  }

  expect target.cost(0).is_finite()
}
