// A cheap estimate of a sample's likelihood, which is close enough to decide nearly every move.
//
// It covers a window of marks with 32 parabolas, and gives each mark a *height*, which is its
// likelihood in 16 bits. Its error is measured at every mark in the window, so it can tell when a
// move is too close to call.
import masks
import ./batch { lanes }
import ./marks { Marks, Origin, Twice, Window, is_twice, row_of, twice }
import ./metropolis { Target }

part proofs/sketch

pub type Heights = [u16; lanes]
type Floats = [F32; lanes]

// The height of the window's likeliest mark. It leaves room for an estimate that's too high.
const peak = 65_000.0

// Past these a sketch would take too long to make, or would be in doubt about most moves.
const max_piece_width = 64
const max_error = 500.0

// It covers the error of metropolis.accepts, and rounding. Sketch.of proves that it's enough.
const slack = 1.4

pub type Sketch {
  first: Twice,
  span: Twice,
  pieces_per_mark: Twice,  // in 32,768ths
  halves_per_mark: Twice,  // likewise
  // A move is in doubt if it falls short by up to `margin`, or clears its bar by up to 2 more.
  margin: Twice,
  doubt_span: Twice,
  // Each lane has the parabola for one piece of the window.
  middles: Heights,
  slopes: [i16; lanes],
  bends: [i16; lanes],
}
  claim is_twice(@first)
    and is_twice(@span)
    and is_twice(@pieces_per_mark)
    and is_twice(@halves_per_mark)
  claim is_twice(@margin)
    and is_twice(@doubt_span)
    and u16.wrap(@doubt_span) == 2 * Int(u16.wrap(@margin)) + 2

pub inline fn Sketch.window(self) -> Window {
  Window { first: u16.wrap(@first), span: u16.wrap(@span) }
}

// Multiplies by a fraction that's in 32,768ths.
inline fn scaled(number: i16, fraction: i16) -> i16 {
  i16.wrap((i32(number) * i32(fraction) + 16_384) >> 15)
}

// A mark outside the window gets nonsense. So does one whose sums wrap, but that's measured as
// error.
inline fn Sketch.estimate(self, offset: u16, pieces: u16, halves: u16) -> u16 {
  piece = Int(u16.wrap(scaled(i16.wrap(offset), i16.wrap(pieces))) & 31)
  across = i16.wrap(offset *% halves)  // from -1 to 1 over a piece
  rise = scaled(across, @slopes[piece] +% scaled(across, @bends[piece]))
  @middles[piece] +% u16.wrap(rise)
}

pub spec fn Sketch.height_at(self, mark: u16) -> u16 {
  @estimate(mark -% u16.wrap(@first), u16.wrap(@pieces_per_mark), u16.wrap(@halves_per_mark))
}

pub inline fn Sketch.heights_at(self, marks: Marks) -> Heights {
  claim every k in 0..lanes { result[k] == @height_at(marks[k]) }

  (first, pieces, halves) = (row_of(@first), row_of(@pieces_per_mark), row_of(@halves_per_mark))
  var heights = [u16(0); lanes]
  for k in 0..lanes {
    heights[k] = @estimate(marks[k] -% first[k], pieces[k], halves[k])
  }

  heights
}

pub type Verdict {
  pub readonly heights: Heights,
  bars: Heights,
  leads: Heights,
  doubt_span: Heights,
}

pub inline fn Verdict.doubts(self, k: masks.Lane32) -> Bool { @leads[k] <= @doubt_span[k] }

// Unless the lane is in doubt, this is what metropolis.accepts would say.
pub inline fn Verdict.accepts(self, k: masks.Lane32) -> Bool { @bars[k] < @heights[k] }

// Judges moves from marks in the window, given `heights_at(proposed)` and the high half of each
// one's random number.
//
// A move's *bar* is that share of its old height. The new height and the bar can each be off by the
// sketch's error, and the bar is also up to 2 too low, for the bits that it drops.
pub inline fn Sketch.judge(
  self,
  old_heights: Heights,
  proposed: Marks,
  heights: Heights,
  chances: [u16; lanes],
) -> Verdict {
  claim result.heights == heights
  claim every k in 0..lanes {
    result.doubts(k)
      or @window().has(proposed[k])
        and if result.accepts(k) {
          @surely_accepts(old_heights[k], heights[k], chances[k])
        } else {
          @surely_rejects(old_heights[k], heights[k], chances[k])
        }
  }

  (first, span, margin) = (row_of(@first), row_of(@span), row_of(@margin))
  var bars = [u16(0); lanes], leads = [u16(0); lanes]
  for k in 0..lanes {
    bars[k] = u16((u32(old_heights[k]) * u32(chances[k])) >> 16)
    is_covered = proposed[k] -% first[k] <= span[k]
    leads[k] = if is_covered { heights[k] -% bars[k] +% margin[k] } else { 0 }
  }

  Verdict { heights, bars, leads, doubt_span: row_of(@doubt_span) }
}

// The mark that's this many steps into each piece. The first piece is centered on the first mark.
inline fn marks_at(window: Window, width: Int, step: Int) -> Marks {
  require 0 <= step < width <= max_piece_width
  claim if window.is_allowed() {
    every k in 0..lanes { result[k] == window.first + step - width / 2 + k * width }
  }

  start = u16.wrap(window.first + step - width / 2)
  var marks = [u16(0); lanes]
  for k in 0..lanes { marks[k] = start +% u16(k) *% u16.wrap(width) }
  marks
}

inline fn least_of(floats: Floats) -> F32 {
  claim if every number in floats { not number.is_nan() } {
    every number in floats { result <= number }
  }

  var least = floats[0]
  for number in floats {
    least = if number < least { number } else { least }
  }

  least
}

// A cost's height, if the least cost in the window has the peak.
inline fn true_height(least_cost: F32, cost: F32) -> F32 {
  // Lower heights are all as good as 0, and subnormal ones would be slow.
  power = least_cost - cost
  peak * (if power > -30.0 { power } else { F32(-30) }).exp2()
}

// Returns a row for each step into the pieces, and the least cost in the window.
inline fn true_heights(
  target: Target,
  origin: Origin,
  window: Window,
  width: Int,
) -> (List<Floats>, F32) {
  require 0 < width <= max_piece_width
  claim result.0.size == width
  claim if target.has_finite_costs() {
    every step, row in result.0 {
      every k in 0..lanes {
        mark = marks_at(window, width, step)[k]
        cost = target.cost(origin + i32(mark))
        identical(row[k], true_height(result.1, cost))
          and (result.1 <= cost or not window.has(mark))
      }
    }
  }

  var rows = List<Floats>(), lowest = [F32.infinity(); lanes]
  for step in 0..width {
    invariant rows.size == step and every k in 0..lanes { not lowest[k].is_nan() }
    invariant if target.has_finite_costs() {
      every done, row in rows {
        every k in 0..lanes {
          mark = marks_at(window, width, done)[k]
          identical(row[k], target.cost(origin + i32(mark)))
            and (lowest[k] <= row[k] or not window.has(mark))
        }
      }
    }

    at = marks_at(window, width, step)
    costs = batch.costs_of(target, marks.years_of(at, origin))
    for k in 0..lanes {
      lowest[k] = if window.has(at[k]) & (costs[k] < lowest[k]) { costs[k] } else { lowest[k] }
    }

    rows.push(costs)
  }

  least_cost = least_of(lowest)
  spec all_costs = rows
  for step, edit row in rows {
    invariant rows.size == width and every other, each_row in rows {
      every k in 0..lanes {
        cost = all_costs[other][k]
        identical(each_row[k], if other < step { true_height(least_cost, cost) } else { cost })
      }
    }

    for k in 0..lanes { row[k] = true_height(least_cost, row[k]) }
  }

  (rows, least_cost)
}

inline fn rounded(number: F32) -> Int { number.round_half_even().to_int_clamped(-100_000, 100_000) }

// Least squares, by the polynomials 1, x and x * x - variance, which are orthogonal over a piece.
inline fn fit(window: Window, rows: [Floats]) -> Sketch {
  claim result.window() == window

  width = F32(rows.size)
  variance = (width * width - 1.0) / 12.0
  var means = [F32(0); lanes], slopes = [F32(0); lanes], bends = [F32(0); lanes]
  for step, row in rows {
    x = F32(step) - (width - 1.0) / 2.0
    slope_weight = x / (width * variance)
    bend_weight = (x * x - variance) / (width * variance * (width * width - 4.0) / 15.0)
    for k in 0..lanes {
      // An estimate that dipped under 0 would wrap around.
      height = if row[k] > 1.0 { row[k] } else { F32(1) }
      means[k] += height * (1.0 / width)
      slopes[k] += height * slope_weight
      bends[k] += height * bend_weight
    }
  }

  pieces_per_mark = (32_768 + rows.size / 2) / rows.size
  var sketch = Sketch {
    middles: [0; lanes],
    slopes: [0; lanes],
    bends: [0; lanes],
    first: twice(window.first),
    span: twice(window.span),
    pieces_per_mark: twice(u16(pieces_per_mark)),
    halves_per_mark: twice(u16(2 * pieces_per_mark)),
    margin: 0,
    doubt_span: twice(2),
  }

  half = 16_384.0 / F32(pieces_per_mark)
  for k in 0..lanes {
    // Where heights_at takes the piece's middle to be, which drifts since it rounds the width.
    x = F32(rows.size / 2) - (width - 1.0) / 2.0 + F32(k) * (2.0 * half - width)
    middle = means[k] + slopes[k] * x + bends[k] * (x * x - variance)
    sketch.middles[k] = u16.wrap(rounded(middle))
    sketch.slopes[k] = i16.wrap(rounded((slopes[k] + 2.0 * bends[k] * x) * half))
    sketch.bends[k] = i16.wrap(rounded(bends[k] * half * half))
  }

  sketch
}

// The most that it's too low by anywhere in its window, and the most that it's too high by.
inline fn Sketch.errors(self, rows: [Floats]) -> (F32, F32) {
  require rows.size <= max_piece_width
  claim result.0 >= 0.0 and result.1 >= 0.0
  claim every step, row in rows {
    every k in 0..lanes {
      @is_within(marks_at(@window(), rows.size, step)[k], row[k], result.0, result.1)
    }
  }

  var under = [F32(0); lanes], over = [F32(0); lanes]
  for step, row in rows {
    invariant every k in 0..lanes { under[k] <= 0.0 and over[k] <= 0.0 }
    invariant every done in 0..step {
      every k in 0..lanes {
        @is_within(marks_at(@window(), rows.size, done)[k], rows[done][k], -under[k], -over[k])
      }
    }

    at = marks_at(@window(), rows.size, step)
    heights = @heights_at(at)
    for k in 0..lanes {
      error = if @window().has(at[k]) { F32(i32(heights[k])) - row[k] } else { F32(0) }
      under[k] = if error < under[k] { error } else { under[k] }
      over[k] = if -error < over[k] { -error } else { over[k] }
    }
  }

  (-least_of(under), -least_of(over))
}

// It's none if the window is too wide, or the curves are too sharp, for the pieces to follow them.
pub simd fn Sketch.of(target: Target, origin: Origin, window: Window) -> Sketch? {
  claim if result is some(made) { made.window() == window }

  // Its margin is wide enough for every move within its window.
  claim if result is some(made)
      and window.is_allowed()
      and target.has_finite_costs()
      and heights_decide_moves() {
    made.is_sound(target, origin)
  }

  // Half of the first piece is outside the window, and a parabola needs three marks.
  width = max((2 * Int(window.span) + 2).ceil_div(2 * lanes - 1), 3)
  if width > max_piece_width { return none }

  (rows, _least_cost) = true_heights(target, origin, window, width)
  sketch = fit(window, rows)
  (under, over) = sketch.errors(rows)
  if under + over > max_error { return none }

  margin = u16((under + over + slack).to_int() else panic("the error is small"))
  made = Sketch { ..sketch, margin: twice(margin), doubt_span: twice(2 * margin + 2) }
  prove if window.is_allowed() and target.has_finite_costs() {
    every mark: u16 {
      if window.has(mark) {
        made.is_close_at(target, origin, mark, _least_cost, under, over)
      }
    }
  } by {
    prove every mark: u16 {
      if window.has(mark) {
        made.is_close_at(target, origin, mark, _least_cost, under, over)
      }
    } by {
      offset = mark - window.first + width / 2
      every_mark_is_tried(window, width, mark)
      prove identical(
        rows[offset % width][offset / width],
        true_height(_least_cost, target.cost(origin + i32(mark))),
      )
    }
  }

  proof if window.is_allowed() and target.has_finite_costs() and heights_decide_moves() {
    close_is_sound(made, target, origin, _least_cost, under, over)
  }

  made
}
