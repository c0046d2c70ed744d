// One sample's date in each chain of a narrow batch, and the quickest way to move them.
//
// A sketch decides a move if it's sure in every lane. Otherwise the costs are worked out in full.
// The dates come out the same either way, so the choice of windows only affects the speed.
import hint
import masks
import ./batch { lanes }
import ./dice { Roll }
import ./marks { Marks, Origin, Twice, Window, first_mark, last_mark, row_of, twice, years_of }
import ./metropolis { Target }
import ./sketch { Heights, Sketch }

// What a move depends on, apart from the sample.
pub data Turn { sweep: Size, floor: Marks, ceiling: Marks, steps: Roll, chances: Roll }

inline fn Turn.allows(self, proposed: Marks, k: masks.Lane32) -> Bool {
  (@floor[k] <= proposed[k]) & (proposed[k] <= @ceiling[k])
}

// A date has gone where marks can't follow it.
pub data Strayed {}

// A *miss* is a move that the sketch can't decide. After this many, the window is chosen again.
const max_misses = 64

// A sketch that misses more often than once in this many sweeps is set aside for a while.
const sweeps_per_miss = 2

// The chains start far apart, so a sketch made any sooner wouldn't last.
const first_sketch = 16

// It's six cache lines long, so that each row in a list of walkers has a line to itself.
pub type Walker {
  pub readonly marks: Marks,
  // If it's sketched, the marks are all in the sketch's window, and these are their heights.
  heights: Heights,
  sketch: Sketch,
  reaches: [Twice; 4],
  is_sketched: Bool,
  misses: u8,
  // The sweep in which the sketch was made, or if there's none, the one in which to try again.
  review_sweep: Int,
  padding: Int = 0,
}

pub fn Walker.new(target: Target, start: Marks) -> Walker {
  var reaches: [Twice; 4] = [0; 4]
  for at, reach in target.reaches { reaches[at] = twice(u16(reach)) }
  Walker {
    marks: start,
    heights: [0; lanes],
    sketch: sketch.blank,
    reaches,
    is_sketched: false,
    misses: 0,
    review_sweep: first_sketch,
  }
}

// This is metropolis.propose. None of its sums really wraps.
inline fn Walker.propose(self, turn: Turn) -> Marks {
  reach = row_of(@reaches[turn.sweep % 4])
  (high, low) = (turn.steps.high_halves(), turn.steps.low_halves())
  var proposed = [u16(0); lanes]
  for k in 0..lanes {
    longest = min(reach[k], turn.ceiling[k] -% turn.floor[k])
    step = u16((u32(high[k]) * u32(longest)) >> 16) +% 1
    proposed[k] = if (low[k] & 1) == 0 { @marks[k] +% step } else { @marks[k] -% step }
  }

  proposed
}

// Returns false, and changes nothing, unless the sketch can decide every lane's move.
pub inline fn Walker.try_nudge(edit self, turn: Turn) -> Bool {
  if not @is_sketched { return false }
  proposed = @propose(turn)
  verdict = @sketch.judge(@heights, proposed, turn.chances.high_halves())
  if masks.bitmask_x32(k => turn.allows(proposed, k) & verdict.doubts(k)) != 0 { return false }
  var marks = @marks, heights = @heights
  for k in 0..lanes {
    moves = turn.allows(proposed, k) & verdict.accepts(k)
    marks[k] = if moves { proposed[k] } else { marks[k] }
    heights[k] = if moves { verdict.heights[k] } else { heights[k] }
  }

  (@marks, @heights) = (marks, heights)
  true
}

// Fails with Strayed.
pub simd fn Walker.nudge_exactly(edit self, target: Target, origin: Origin, turn: Turn) {
  hint.no_inline()
  proposed = @propose(turn)
  old_costs = batch.costs_of(target, years_of(@marks, origin))
  new_costs = batch.costs_of(target, years_of(proposed, origin))
  chances = turn.chances.words()
  for k in 0..lanes {
    moves = turn.allows(proposed, k) & metropolis.accepts(old_costs[k], new_costs[k], chances[k])
    @marks[k] = if moves { proposed[k] } else { @marks[k] }
  }

  if not marks.allowed.has_all(@marks) { fail Strayed {} }
  if @is_sketched {
    @misses += 1
    @heights = @sketch.heights_at(@marks)
    if @misses == max_misses or not @sketch.window().has_all(@marks) {
      @review(target, origin, turn)
    }
  } else if turn.sweep >= @review_sweep {
    @review(target, origin, turn)
  }
}

// Each failure puts off the next try for longer, so a sample that no sketch suits wastes little.
simd fn Walker.review(edit self, target: Target, origin: Origin, turn: Turn) {
  hint.no_inline()
  has_failed = @is_sketched and turn.sweep - @review_sweep < 8 + sweeps_per_miss * Int(@misses)
  made: Sketch? = if has_failed {
    none
  } else {
    Sketch.of(target, origin, @likely_window(target, turn))
  }

  (@is_sketched, @misses) = (made is not none, 0)
  if made is some(sketch) {
    (@sketch, @heights, @review_sweep) = (sketch, sketch.heights_at(@marks), turn.sweep)
  } else {
    @review_sweep = turn.sweep + turn.sweep / 4 + first_sketch
  }
}

// How many standard deviations a window allows for.
const window_deviations = 4.2

// Has every lane's date, and nearly all of the proposals that will be allowed while the chains stay
// about where they are.
inline fn Walker.likely_window(self, target: Target, turn: Turn) -> Window {
  reach = u16(target.reaches.max() else panic("there are four reaches"))
  var lows = [u16(0); lanes], highs = [u16(0); lanes]
  for k in 0..lanes {
    lows[k] = max(turn.floor[k], @marks[k] -% reach)
    highs[k] = min(turn.ceiling[k], @marks[k] +% reach)
  }

  (first, last) = (max(spread_of(lows).0, first_mark), min(spread_of(highs).1, last_mark))
  Window { first: u16(first), span: u16(last - first) }
}

// The lowest and highest marks that are to be expected among more like these.
inline fn spread_of(row: Marks) -> (Int, Int) {
  var sum = 0, squares = 0, lowest = u16.max_value(), highest: u16 = 0
  for mark in row {
    (sum, squares) = (sum + mark, squares + Int(mark) * mark)
    (lowest, highest) = (min(lowest, mark), max(highest, mark))
  }

  deviation = F64((lanes * squares - sum * sum).isqrt()) / F64(lanes)
  room = (window_deviations * deviation).to_int() else panic("marks are small")
  (min(sum / lanes - room, Int(lowest)) - 2, max(sum / lanes + room, Int(highest)) + 2)
}
