import random
import ./likelihood { Bell, Likelihood }
import ./fixtures

const origin = -30_000

// Tries random numbers on both sides of the one at which the move's answer changes, so closely
// spaced that they include the last ones that the sketch is sure of.
fn expect_sound(sketch: Sketch, target: Target, from: u16, to: u16) {
  (old_cost, new_cost) = (target.cost(origin + i32(from)), target.cost(origin + i32(to)))
  old_heights = sketch.heights_at([from; lanes])
  turning = (65_536.0 * F64(old_cost - new_cost).exp2()).to_int_clamped(0, 65_535)
  stride = max(32_768 / max(Int(old_heights[0]), 1), 1)
  margin = Int(u16.wrap(sketch.margin))
  for center in [-2 * margin, 0, 2 * margin] {
    var chances = [u16(0); lanes]
    for k in 0..lanes {
      chances[k] = u16((turning + (center + k - 16) * stride).clamp(0, 65_535))
    }

    verdict = sketch.judge(old_heights, [to; lanes], sketch.heights_at([to; lanes]), chances)
    for k in 0..lanes {
      if verdict.doubts(k) { continue }
      expect sketch.window().has(to)
      for low in [u32(0), 0xffff] {
        bits = u32(chances[k]) << 16 | low
        expect verdict.accepts(k) == metropolis.accepts(old_cost, new_cost, bits)
      }
    }
  }
}

test "a sketch that's sure of a move is right" (seed: u32) {
  target = Target.of(fixtures.any_nearby_curves())
  var rng = random.new(seed)
  span = rng.below(each(4, 200, 2100))
  window = Window { first: u16(29_700 + rng.below(600) - span / 2), span: u16(span) }
  sketch = Sketch.of(target, origin, window) else return
  for _ in 0..100 {
    from = window.first + u16(rng.below(span + 1))
    expect_sound(sketch, target, from, window.first - 2 + u16(rng.below(span + 5)))
  }
}

fn sketch_of(deviation: likelihood.Deviation, span: u16) -> Sketch? {
  curves = Likelihood { bells: [Bell { center: 0, deviation }, Bell { center: 70, deviation }] }
  Sketch.of(Target.of(curves), origin, Window { first: 30_000 - span / 2, span })
}

test "ordinary curves are sketched closely, at any scale" {
  scale = each(1, 2, 5, 11)
  expect sketch_of(40 * scale, u16(150 * scale)) is some(sketch) and u16.wrap(sketch.margin) <= 6
}

test "there's no sketch of curves that are too sharp, or of a window that's too wide" {
  expect sketch_of(2, 600) is none
  expect sketch_of(2000, 3000) is none
}

// This tries the very spec function that the proofs assume.
fn try_heights(least: F32, old_cost: F32, new_cost: F32, bits: u32) -> Bool {
  tested claim if old_cost.is_finite()
      and new_cost.is_finite()
      and least <= old_cost
      and least <= new_cost {
    goes_by_heights(least, old_cost, new_cost, bits)
  }

  least <= old_cost and metropolis.accepts(old_cost, new_cost, bits)
}

test "a move goes by its heights, right up to where its answer changes" (seed: u32) {
  var rng = random.new(seed)
  (level, spread) = each((1.0, 0.01), (10.0, 1.0), (10.0, 40.0), (1.0e6, 3.0))
  for _ in 0..50 {
    least = F32(rng.float() * level)
    old_cost = least + F32(rng.float() * spread * F64(rng.below(2)))
    new_cost = least + F32(rng.float() * spread)
    turning = (16_777_216.0 * F64(old_cost - new_cost).exp2()).to_int_clamped(0, 1 << 24)
    for step in -400..=400 by 50 {
      _ = try_heights(least, old_cost, new_cost, u32((turning + step).clamp(0, (1 << 24) - 1)) << 8)
    }
  }

  expect try_heights(0.0, 1.0, 0.5, 0)
}
