// A cheap estimate of a sample's likelihood, which is close enough to decide nearly every move.
//
// It covers a window of marks with 32 parabolas, and gives each mark a 16-bit *height*. Its error
// is measured at every mark in the window, so it can tell when a move is too close to call.
import masks
import ./batch { lanes }
import ./marks { Marks, Origin, Twice, Window, row_of, twice }
import ./metropolis { Target }

pub type Heights = [u16; lanes]
type Floats = [F32; lanes]

// The height of the window's likeliest mark. It leaves room for an estimate that's too high.
const peak = 65_000.0

// Past these a sketch would take too long to make, or would be in doubt about most moves.
const max_piece_width = 64
const max_error = 500.0

// metropolis.accepts is off by under 1 part in 50,000 of a height, and the rest is for rounding.
const slack = 1.4

pub type Sketch {
  first: Twice,
  span: Twice,
  pieces_per_mark: Twice,  // in 32,768ths
  halves_per_mark: Twice,  // likewise
  // A move is in doubt if it falls short by up to `margin`, or clears its bar by up to 2 more.
  margin: Twice,
  doubt_span: Twice,
  // Each lane has the parabola for one piece of the window.
  middles: Heights,
  slopes: [i16; lanes],
  bends: [i16; lanes],
}

pub inline fn Sketch.window(self) -> Window {
  Window { first: u16.wrap(@first), span: u16.wrap(@span) }
}

// Multiplies by a fraction that's in 32,768ths.
inline fn scaled(number: i16, fraction: i16) -> i16 {
  i16.wrap((i32(number) * i32(fraction) + 16_384) >> 15)
}

// A mark outside the window gets nonsense. So does one whose sums wrap, but that's measured as
// error.
pub inline fn Sketch.heights_at(self, marks: Marks) -> Heights {
  (first, pieces, halves) = (row_of(@first), row_of(@pieces_per_mark), row_of(@halves_per_mark))
  var heights = [u16(0); lanes]
  for k in 0..lanes {
    offset = marks[k] -% first[k]
    piece = Int(u16.wrap(scaled(i16.wrap(offset), i16.wrap(pieces[k]))) & 31)
    across = i16.wrap(offset *% halves[k])  // from -1 to 1 over a piece
    rise = scaled(across, @slopes[piece] +% scaled(across, @bends[piece]))
    heights[k] = @middles[piece] +% u16.wrap(rise)
  }

  heights
}

pub type Verdict {
  pub readonly heights: Heights,
  bars: Heights,
  leads: Heights,
  doubt_span: Heights,
}

pub inline fn Verdict.doubts(self, k: masks.Lane32) -> Bool { @leads[k] <= @doubt_span[k] }

// Unless the lane is in doubt, this is what metropolis.accepts would say.
pub inline fn Verdict.accepts(self, k: masks.Lane32) -> Bool { @bars[k] < @heights[k] }

// Judges moves from marks in the window, given `heights_at(proposed)` and the high half of each
// one's random number.
//
// A move's *bar* is that share of its old height. The new height and the bar can each be off by the
// sketch's error, and the bar is also up to 2 too low, for the bits that it drops.
pub inline fn Sketch.judge(
  self,
  old_heights: Heights,
  proposed: Marks,
  heights: Heights,
  chances: [u16; lanes],
) -> Verdict {
  (first, span, margin) = (row_of(@first), row_of(@span), row_of(@margin))
  var bars = [u16(0); lanes], leads = [u16(0); lanes]
  for k in 0..lanes {
    bars[k] = u16((u32(old_heights[k]) * u32(chances[k])) >> 16)
    is_covered = proposed[k] -% first[k] <= span[k]
    leads[k] = if is_covered { heights[k] -% bars[k] +% margin[k] } else { 0 }
  }

  Verdict { heights, bars, leads, doubt_span: row_of(@doubt_span) }
}

// The mark that's this many steps into each piece. The first piece is centered on the first mark.
inline fn marks_at(window: Window, width: Int, step: Int) -> Marks {
  start = u16.wrap(window.first + step - width / 2)
  var marks = [u16(0); lanes]
  for k in 0..lanes { marks[k] = start +% u16(k) *% u16.wrap(width) }
  marks
}

inline fn least_of(floats: Floats) -> F32 {
  var least = floats[0]
  for number in floats {
    least = if number < least { number } else { least }
  }

  least
}

// A row for each step into the pieces.
inline fn true_heights(target: Target, origin: Origin, window: Window, width: Int) -> List<Floats> {
  var rows = List<Floats>(), lowest = [F32.infinity(); lanes]
  for step in 0..width {
    at = marks_at(window, width, step)
    costs = batch.costs_of(target, marks.years_of(at, origin))
    for k in 0..lanes {
      lowest[k] = if window.has(at[k]) & (costs[k] < lowest[k]) { costs[k] } else { lowest[k] }
    }

    rows.push(costs)
  }

  least_cost = least_of(lowest)
  for edit row in rows {
    for k in 0..lanes {
      // Lower heights are all as good as 0, and subnormal ones would be slow.
      power = least_cost - row[k]
      row[k] = peak * (if power > -30.0 { power } else { F32(-30) }).exp2()
    }
  }

  rows
}

inline fn rounded(number: F32) -> Int { number.round_half_even().to_int_clamped(-100_000, 100_000) }

// Least squares, by the polynomials 1, x and x * x - variance, which are orthogonal over a piece.
inline fn fit(window: Window, rows: [Floats]) -> Sketch {
  width = F32(rows.size)
  variance = (width * width - 1.0) / 12.0
  var means = [F32(0); lanes], slopes = [F32(0); lanes], bends = [F32(0); lanes]
  for step, row in rows {
    x = F32(step) - (width - 1.0) / 2.0
    slope_weight = x / (width * variance)
    bend_weight = (x * x - variance) / (width * variance * (width * width - 4.0) / 15.0)
    for k in 0..lanes {
      // An estimate that dipped under 0 would wrap around.
      height = if row[k] > 1.0 { row[k] } else { F32(1) }
      means[k] += height * (1.0 / width)
      slopes[k] += height * slope_weight
      bends[k] += height * bend_weight
    }
  }

  pieces_per_mark = (32_768 + rows.size / 2) / rows.size
  var sketch = Sketch {
    middles: [0; lanes],
    slopes: [0; lanes],
    bends: [0; lanes],
    first: twice(window.first),
    span: twice(window.span),
    pieces_per_mark: twice(u16(pieces_per_mark)),
    halves_per_mark: twice(u16(2 * pieces_per_mark)),
    margin: 0,
    doubt_span: 0,
  }

  half = 16_384.0 / F32(pieces_per_mark)
  for k in 0..lanes {
    // Where heights_at takes the piece's middle to be, which drifts since it rounds the width.
    x = F32(rows.size / 2) - (width - 1.0) / 2.0 + F32(k) * (2.0 * half - width)
    middle = means[k] + slopes[k] * x + bends[k] * (x * x - variance)
    sketch.middles[k] = u16.wrap(rounded(middle))
    sketch.slopes[k] = i16.wrap(rounded((slopes[k] + 2.0 * bends[k] * x) * half))
    sketch.bends[k] = i16.wrap(rounded(bends[k] * half * half))
  }

  sketch
}

// The most that it's too low by anywhere in its window, plus the most that it's too high by.
inline fn Sketch.error(self, rows: [Floats]) -> F32 {
  var under = [F32(0); lanes], over = [F32(0); lanes]
  for step, row in rows {
    at = marks_at(@window(), rows.size, step)
    heights = @heights_at(at)
    for k in 0..lanes {
      error = if @window().has(at[k]) { F32(i32(heights[k])) - row[k] } else { F32(0) }
      under[k] = if error < under[k] { error } else { under[k] }
      over[k] = if -error < over[k] { -error } else { over[k] }
    }
  }

  -least_of(under) - least_of(over)
}

// It's none if the window is too wide, or the curves are too sharp, for the pieces to follow them.
pub simd fn Sketch.of(target: Target, origin: Origin, window: Window) -> Sketch? {
  // Half of the first piece is outside the window, and a parabola needs three marks.
  width = max((2 * Int(window.span) + 2).ceil_div(2 * lanes - 1), 3)
  if width > max_piece_width { return none }

  rows = true_heights(target, origin, window, width)
  sketch = fit(window, rows)
  error = sketch.error(rows)
  if error > max_error { return none }

  margin = u16((error + slack).to_int() else panic("the error is small"))
  Sketch { ..sketch, margin: twice(margin), doubt_span: twice(2 * margin + 2) }
}
