// The proof that a sketch's margin allows for its error at every mark.
part of sketch

// Whether a move's new height clears its bar by more than the sketch could be off by.
pub spec fn Sketch.surely_accepts(self, old_height: u16, height: u16, chance: u16) -> Bool {
  Int(height) - Int(old_height) * chance / 65_536 > Int(u16.wrap(@margin)) + 2
}

// Whether it falls short by more than that.
pub spec fn Sketch.surely_rejects(self, old_height: u16, height: u16, chance: u16) -> Bool {
  Int(old_height) * chance / 65_536 - height > u16.wrap(@margin)
}

// Whether each move in its window that it's sure of is decided as metropolis.accepts decides it.
pub spec fn Sketch.is_sound(self, target: Target, origin: Origin) -> Bool {
  every from: u16 {
    every to: u16 {
      every bits: u32 {
        if @window().has(from) and @window().has(to) {
          @is_right_about(target, origin, from, to, bits)
        }
      }
    }
  }
}

pub spec fn Sketch.is_right_about(
  self,
  target: Target,
  origin: Origin,
  from: u16,
  to: u16,
  bits: u32,
) -> Bool {
  if metropolis.accepts(target.cost(origin + i32(from)), target.cost(origin + i32(to)), bits) {
    not @surely_rejects(@height_at(from), @height_at(to), u16(bits >> 16))
  } else {
    not @surely_accepts(@height_at(from), @height_at(to), u16(bits >> 16))
  }
}

// How far from its bar a true height has to be, in 256ths, for the rounding and the polynomial in
// metropolis.accepts not to matter.
const tolerance = 345

claim F64(tolerance) >= 256.0 * (peak * metropolis.polynomial_error + 0.04)

// A height in 256ths.
spec fn fine(height: F32) -> Int {
  claim if 0.0 <= height <= 65_001.0 {
    0 <= result < 1 << 24
      and F64(result) <= F64(height) * 256.0 + 0.001
      and F64(height) * 256.0 <= F64(result) + 1.001
  }

  (F64(height) * 256.0).to_int() else 0
}

// Whether metropolis.accepts goes by the two heights, unless the new one is close to its bar.
spec fn goes_by_heights(least: F32, old_cost: F32, new_cost: F32, bits: u32) -> Bool {
  (old_height, height) = (true_height(least, old_cost), true_height(least, new_cost))
  lead = fine(height) * (1 << 24) - fine(old_height) * (Int(bits >> 8) + 1)
  0.0 <= old_height <= 65_001.0
    and if metropolis.accepts(old_cost, new_cost, bits) {
      lead >= -tolerance * (1 << 24)
    } else {
      lead <= tolerance * (1 << 24)
    }
}

// This is assumed, along with costs being finite. It's about the arithmetic of three costs,
// whatever the site or the sketch, and sketch.tests tries it.
pub spec fn heights_decide_moves() -> Bool {
  every least: F32 {
    every old_cost: F32 {
      every new_cost: F32 {
        every bits: u32 {
          if old_cost.is_finite()
              and new_cost.is_finite()
              and least <= old_cost
              and least <= new_cost {
            goes_by_heights(least, old_cost, new_cost, bits)
          }
        }
      }
    }
  }
}

// Whether the estimate at a mark is no more than `under` below its height, or `over` above it.
spec fn Sketch.is_within(self, mark: u16, height: F32, under: F32, over: F32) -> Bool {
  error = F32(i32(@height_at(mark))) - height
  not @window().has(mark) or not (error < -under) and not (-error < -over)
}

spec fn Sketch.is_close_at(
  self,
  target: Target,
  origin: Origin,
  mark: u16,
  least: F32,
  under: F32,
  over: F32,
) -> Bool {
  cost = target.cost(origin + i32(mark))
  cost.is_finite() and least <= cost and @is_within(mark, true_height(least, cost), under, over)
}

proof fn every_mark_is_tried(window: Window, width: Int, mark: u16) {
  require window.is_allowed(), window.has(mark), 0 < width <= max_piece_width
  require (2 * lanes - 1) * width >= 2 * Int(window.span) + 2

  spec offset = mark - window.first + width / 2
  claim 0 <= offset
    and offset / width < lanes
    and marks_at(window, width, offset % width)[offset / width] == mark
}

// Rounding the error to an F32, and the numbers to 256ths, changes little.
proof fn error_in_256ths(estimate: u16, height: F32, under: F32, over: F32) {
  require 0.0 <= height <= 65_001.0, 0.0 <= under <= 501.0, 0.0 <= over <= 501.0
  require not (F32(i32(estimate)) - height < -under), not (-(F32(i32(estimate)) - height) < -over)
  claim fine(height) - 256 * Int(estimate) <= fine(under) + 4
  claim 256 * Int(estimate) - fine(height) <= fine(over) + 5

  prove F64(height) - F64(estimate) <= F64(under) + 0.012
    and F64(estimate) - F64(height) <= F64(over) + 0.012
  prove F64(fine(height)) - 256.0 * F64(estimate) <= F64(fine(under)) + 4.5
  prove 256.0 * F64(estimate) - F64(fine(height)) <= F64(fine(over)) + 5.5
}

proof fn margin_in_256ths(under: F32, over: F32, margin: Int) {
  require 0.0 <= under <= 501.0, 0.0 <= over <= 501.0, (under + over + slack).to_int() == margin
  claim 256 * (margin + 1) >= fine(under) + fine(over) + 357
}

// The bar from the estimate and the high half of the random number, against the true one.
proof fn bar_is_close(estimate: u16, height: Int, bits: u32, under: Int, over: Int) {
  require height >= 0, under >= 0, over >= 0, -over <= height - 256 * Int(estimate) <= under

  spec bar = Int(estimate) * (bits >> 16) / 65_536
  spec exact = height * (Int(bits >> 8) + 1)
  claim (256 * bar - over) * (1 << 24) <= exact <= (256 * (bar + 2) + under) * (1 << 24)

  chance = Int(bits >> 8) + 1
  high = Int(bits >> 16)
  prove 256 * high <= chance <= 256 * high + 256 and chance <= 1 << 24
}

proof fn close_is_right(
  sketch: Sketch,
  target: Target,
  origin: Origin,
  least: F32,
  under: F32,
  over: F32,
  from: u16,
  to: u16,
  bits: u32,
) {
  require heights_decide_moves(), sketch.window().has(from), sketch.window().has(to)
  require 0.0 <= under <= 501.0,
    0.0 <= over <= 501.0,
    (under + over + slack).to_int() == Int(u16.wrap(sketch.margin))
  require sketch.is_close_at(target, origin, from, least, under, over),
    sketch.is_close_at(target, origin, to, least, under, over)
  claim sketch.is_right_about(target, origin, from, to, bits)

  (old_cost, new_cost) = (target.cost(origin + i32(from)), target.cost(origin + i32(to)))
  prove goes_by_heights(least, old_cost, new_cost, bits)
    and goes_by_heights(least, new_cost, old_cost, bits)
  error_in_256ths(sketch.height_at(from), true_height(least, old_cost), under, over)
  error_in_256ths(sketch.height_at(to), true_height(least, new_cost), under, over)
  margin_in_256ths(under, over, u16.wrap(sketch.margin))
  bar_is_close(
    sketch.height_at(from),
    fine(true_height(least, old_cost)),
    bits,
    fine(under) + 4,
    fine(over) + 5,
  )
}

proof fn close_is_sound(
  sketch: Sketch,
  target: Target,
  origin: Origin,
  least: F32,
  under: F32,
  over: F32,
) {
  require heights_decide_moves()
  require under >= 0.0,
    over >= 0.0,
    not (under + over > max_error),
    (under + over + slack).to_int() == Int(u16.wrap(sketch.margin))
  require every mark: u16 {
    if sketch.window().has(mark) { sketch.is_close_at(target, origin, mark, least, under, over) }
  }

  claim sketch.is_sound(target, origin)

  prove under <= 501.0 and over <= 501.0
  prove every from: u16 {
    every to: u16 {
      every bits: u32 {
        if sketch.window().has(from) and sketch.window().has(to) {
          sketch.is_right_about(target, origin, from, to, bits)
        }
      }
    }
  } by {
    close_is_right(sketch, target, origin, least, under, over, from, to, bits)
  }
}
