// One sample's date in each chain of a narrow batch, and the quickest way to move them.
//
// A sample has a sketch if one suits it, and otherwise a mixture. Either decides a move if it's
// sure in every lane, and if it isn't, the costs are worked out in full. The dates come out the
// same in each case, so the choices that are made here only affect the speed.
import masks
import ./batch { lanes }
import ./dice { Roll }
import ./marks {
  Marks, Origin, Twice, Window, first_mark, has_lane, is_between, is_twice, last_mark, max_reach,
  row_of, twice, years_of,
}
import ./metropolis { Target }
import ./mixture { Mixture, judged_moves_are_right }
import ./sketch { Heights, Sketch }

part proofs/walker

// A move that each lane has proposed, and what its answer depends on, apart from the sample.
pub data Attempt { sweep: Size, floor: Marks, ceiling: Marks, proposed: Marks, chances: Roll }

inline fn Attempt.allows(self, k: masks.Lane32) -> Bool {
  (@floor[k] <= @proposed[k]) & (@proposed[k] <= @ceiling[k])
}

// Each lane's date either stayed put, or moved to somewhere between its floor and its ceiling.
pub spec fn Attempt.confines(self, before: Marks, after: Marks) -> Bool {
  every k in 0..lanes {
    after[k] == before[k] or @floor[k] <= after[k] <= @ceiling[k]
  }
}

// There's no sketch, or it's in doubt about some lane. Nothing has moved.
pub data Undecided {}

// A date has gone where marks can't follow it.
pub data Strayed {}

// A *miss* is a move that the sketch can't decide. After this many, the window is chosen again.
const max_misses = 64

// A sketch that misses more often than once in this many sweeps is set aside for a while.
const sweeps_per_miss = 3

// The chains start far apart, so a sketch made any sooner wouldn't last. It's also the least
// that a sample waits after a sketch has failed.
const first_sketch = 100

// A sample that has neither tries again for a mixture after this many sweeps.
const mixture_interval = 16

// Each is for the current marks, which a sketch has in its window, with these heights.
type Guide = sketched(sketch: Sketch, heights: Heights) | mixed(Mixture) | unguided

// It's six cache lines long, and padded so that its marks and each of a sketch's rows fill one.
pub type Walker {
  pub readonly marks: Marks,
  reaches: [Twice; 4],
  misses: Int,
  // The sweep in which the sketch was made, or if there's none, the one in which to try again.
  review_sweep: Int,
  padding: u32 = 0,
  guide: Guide,
}

pub fn Walker.new(target: Target) -> Walker {
  claim if target.reaches.all(reach => reach <= max_reach) { result.is_fresh(target) }

  var reaches: [Twice; 4] = [0; 4]
  for at, reach in target.reaches { reaches[at] = twice(u16(reach)) }
  Walker {
    marks: [first_mark; lanes],
    guide: :unguided,
    reaches,
    misses: 0,
    review_sweep: first_sketch,
  }
}

pub fn Walker.start_at(edit self, lane: Size, mark: u16) {
  require first_mark <= mark <= last_mark
  claim every k in 0..lanes {
    @marks[k] == if k == lane { mark } else { (old @marks)[k] }
  }

  claim every target: Target {
    if (old self).is_fresh(target) { @is_fresh(target) }
  }

  (@marks[lane], @guide) = (mark, :unguided)
}

// This is metropolis.propose. None of its sums really wraps.
pub inline fn Walker.propose(
  self,
  sweep: Size,
  floor: Marks,
  ceiling: Marks,
  steps: Roll,
) -> Marks {
  claim every target: Target {
    if @has_reaches(target)
        and marks.allowed.has_all(@marks)
        and is_between(@marks, floor, ceiling) {
      every k in 0..lanes {
        result[k] == metropolis.propose(
          i32(@marks[k]),
          i32(floor[k]),
          i32(ceiling[k]),
          target.reaches[sweep % 4],
          steps.word(k),
        )
      }
    }
  }

  reach = row_of(@reaches[sweep % 4])
  (high, low) = (steps.high_halves(), steps.low_halves())
  var proposed = [u16(0); lanes]
  for k in 0..lanes {
    longest = min(reach[k], ceiling[k] -% floor[k])
    step = u16((u32(high[k]) * u32(longest)) >> 16) +% 1
    proposed[k] = if (low[k] & 1) == 0 { @marks[k] +% step } else { @marks[k] -% step }
  }

  proposed
}

// The first half of `nudge_by_sketch`.
pub inline fn Walker.heights_at(self, marks: Marks) -> Heights {
  claim @are_heights(marks, result)

  if @guide is :sketched(sketch, _) { sketch.heights_at(marks) } else { marks }
}

// Fails with Undecided.
pub inline fn Walker.nudge_by_sketch(
  edit self,
  attempt: Attempt,
  proposed_heights: Heights,
  target: ProofOnly<Target>,
  origin: ProofOnly<Origin>,
) {
  proved require @are_heights(attempt.proposed, proposed_heights)
  claim attempt.confines(old @marks, @marks)
  claim if fails { identical(self, old self) }
  claim if succeeds and (old self).is_ready(target, origin) {
    @has_answered(old @marks, attempt, target, origin)
  }

  :sketched(sketch, heights) = edit @guide else fail Undecided {}
  verdict = sketch.judge(heights, attempt.proposed, proposed_heights, attempt.chances.high_halves())
  if masks.bitmask_x32(k => attempt.allows(k) & verdict.doubts(k)) != 0 { fail Undecided {} }

  var marks = @marks, new_heights = heights
  for k in 0..lanes {
    moves = attempt.allows(k) & verdict.accepts(k)
    marks[k] = if moves { attempt.proposed[k] } else { marks[k] }
    new_heights[k] = if moves { verdict.heights[k] } else { new_heights[k] }
  }

  (@marks, heights) = (marks, new_heights)
}

// Returns false, and changes nothing, unless the mixture can decide every lane's move.
pub inline fn Walker.try_mixture(
  edit self,
  target: Target,
  origin: Origin,
  attempt: Attempt,
) -> Bool {
  claim attempt.confines(old @marks, @marks)
  claim result or identical(self, old self)
  claim if result and (old self).is_ready(target, origin) {
    @has_answered(old @marks, attempt, target, origin)
  }

  if attempt.sweep >= @review_sweep { return false }
  proposed = attempt.proposed
  :mixed(mixture) = edit @guide else return false
  verdict = mixture.judge(target, years_of(proposed, origin), attempt.chances.words())
  allowed = masks.bitmask_x32(k => attempt.allows(k))
  doubts = masks.bitmask_x32(k => verdict.doubts(k))
  strays = masks.bitmask_x32(k => not marks.allowed.has(proposed[k]))
  if (allowed & (doubts | strays)) != 0 { return false }

  moved = allowed & masks.bitmask_x32(k => verdict.accepts(k))
  prove every k in 0..lanes {
    has_lane(moved, k) == (attempt.allows(k) and verdict.accepts(k))
  }

  prove every k in 0..lanes {
    if attempt.allows(k) { not verdict.doubts(k) and marks.allowed.has(proposed[k]) }
  }

  spec before = mixture
  spec from = years_of(@marks, origin)
  mixture.follow(verdict, moved)
  spec after = mixture
  for k in 0..lanes {
    @marks[k] = if has_lane(moved, k) { proposed[k] } else { @marks[k] }
  }

  proof if before.is_at(target, from) {
    judged_moves_are_right(
      before,
      after,
      verdict,
      target,
      from,
      years_of(proposed, origin),
      attempt.chances.words(),
      moved,
      years_of(@marks, origin),
    )
  }

  true
}

// Fails with Strayed.
pub simd fn Walker.nudge_exactly(edit self, target: Target, origin: Origin, attempt: Attempt) {
  claim attempt.confines(old @marks, @marks)
  claim if succeeds
      and estimates_hold(target)
      and (old self).is_ready(target, origin)
      and is_between(old @marks, attempt.floor, attempt.ceiling) {
    @has_answered(old @marks, attempt, target, origin)
  }

  proposed = attempt.proposed

  // Working out both rows together keeps the processor busier.
  var years = [i32(0); 2 * lanes], costs = [F32(0); lanes]
  for k in 0..lanes {
    (years[k], years[lanes + k]) = (origin + i32(@marks[k]), origin + i32(proposed[k]))
  }

  both = batch.costs_of(target, years)
  spec before = @marks
  prove every k in 0..lanes {
    identical(both[k], target.cost(origin + i32(before[k])))
      and identical(both[lanes + k], target.cost(origin + i32(proposed[k])))
  }

  chances = attempt.chances.words()
  for k in 0..lanes {
    moves = attempt.allows(k) & metropolis.accepts(both[k], both[lanes + k], chances[k])
    @marks[k] = if moves { proposed[k] } else { @marks[k] }
    costs[k] = if moves { both[lanes + k] } else { both[k] }
  }

  prove every k in 0..lanes { @marks[k] == attempt.answer(target, origin, before[k], k) }
  prove mixture.are_costs_of(target, years_of(@marks, origin), costs)
  if not marks.allowed.has_all(@marks) { fail Strayed {} }
  if edit @guide is :sketched(sketch, heights) {
    heights = sketch.heights_at(@marks)
    @misses += 1
    if @misses < max_misses and sketch.window().has_all(@marks) { return }
    @review(target, origin, attempt)
  } else if attempt.sweep >= @review_sweep {
    @review(target, origin, attempt)
  } else if @guide is :unguided and attempt.sweep % mixture_interval != 0 {
    return
  }

  if @guide is not :sketched(_, _) {
    @guide = if Mixture.of(target, costs) is some(mixture) { :mixed(mixture) } else { :unguided }
  }
}

// Each failure puts off the next try for longer, so a sample that no sketch suits wastes little.
simd fn Walker.review(edit self, target: Target, origin: Origin, attempt: Attempt) {
  claim @marks == old @marks and @reaches == old @reaches and @guide is not :mixed(_)
  claim if estimates_hold(target)
      and @has_reaches(target)
      and marks.allowed.has_all(@marks)
      and is_between(@marks, attempt.floor, attempt.ceiling) {
    @is_ready(target, origin)
  }

  has_failed =
    @guide is :sketched(_, _) and attempt.sweep - @review_sweep < 8 + sweeps_per_miss * @misses
  @misses = 0
  if not has_failed and Sketch.of(target, origin, @likely_window(target, attempt)) is some(sketch) {
    (@guide, @review_sweep) = (:sketched(sketch, sketch.heights_at(@marks)), attempt.sweep)
  } else {
    (@guide, @review_sweep) = (:unguided, attempt.sweep + attempt.sweep / 4 + first_sketch)
  }
}

// How many standard deviations a window allows for.
const window_deviations = 3.7

// Has every lane's date, and nearly all of the proposals that will be allowed while the chains stay
// about where they are.
inline fn Walker.likely_window(self, target: Target, attempt: Attempt) -> Window {
  claim if @has_reaches(target)
      and marks.allowed.has_all(@marks)
      and is_between(@marks, attempt.floor, attempt.ceiling) {
    result.is_allowed() and result.has_all(@marks)
  }

  reach = u16(target.reaches.max() else panic("there are four reaches"))
  var lows = [u16(0); lanes], highs = [u16(0); lanes]
  for k in 0..lanes {
    lows[k] = max(attempt.floor[k], @marks[k] -% reach)
    highs[k] = min(attempt.ceiling[k], @marks[k] +% reach)
  }

  (first, last) = (max(spread_of(lows).0, first_mark), min(spread_of(highs).1, last_mark))
  Window { first: u16(first), span: u16(last - first) }
}

// The lowest and highest marks that are to be expected among more like these.
inline fn spread_of(row: Marks) -> (Int, Int) {
  claim every mark in row { result.0 <= mark <= result.1 }

  var sum = 0, squares = 0, lowest = u16.max_value(), highest: u16 = 0
  for mark in row {
    (sum, squares) = (sum + mark, squares + Int(mark) * mark)
    (lowest, highest) = (min(lowest, mark), max(highest, mark))
  }

  deviation = F64((lanes * squares - sum * sum).isqrt()) / F64(lanes)
  room = (window_deviations * deviation).to_int() else panic("marks are small")
  (min(sum / lanes - room, Int(lowest)) - 2, max(sum / lanes + room, Int(highest)) + 2)
}
