// The terms of the proof that a walker's moves are those of metropolis.accepts, however they're
// decided.
part of walker

// All that's assumed about the estimates. Each part is about floats, and is only tested.
pub spec fn estimates_hold(target: Target) -> Bool {
  opaque

  target.has_finite_costs() and sketch.heights_decide_moves() and mixture.are_sound(target)
}

// A lane's next mark, by the costs in full.
pub spec fn Attempt.answer(self, target: Target, origin: Origin, mark: u16, k: Int) -> u16 {
  require 0 <= k < lanes

  (old_cost, new_cost) = (target.cost(origin + i32(mark)), target.cost(origin + i32(@proposed[k])))
  is_accepted = metropolis.accepts(old_cost, new_cost, @chances.word(k))
  if is_accepted and @floor[k] <= @proposed[k] <= @ceiling[k] { @proposed[k] } else { mark }
}

pub spec fn Walker.has_reaches(self, target: Target) -> Bool {
  every at in 0..4 {
    target.reaches[at] <= max_reach
      and is_twice(@reaches[at])
      and u16.wrap(@reaches[at]) == target.reaches[at]
  }
}

// Whether the attempt's proposals are those that metropolis.propose makes from these marks.
pub spec fn Walker.has_proposed(self, target: Target, attempt: Attempt, steps: Roll) -> Bool {
  every k in 0..lanes {
    attempt.proposed[k] == metropolis.propose(
      i32(@marks[k]),
      i32(attempt.floor[k]),
      i32(attempt.ceiling[k]),
      target.reaches[attempt.sweep % 4],
      steps.word(k),
    )
  }
}

pub spec fn Walker.is_fresh(self, target: Target) -> Bool {
  @has_reaches(target) and @guide is :unguided
}

// Whether its marks are in range, and any guide is sound and is for those marks.
pub spec fn Walker.is_ready(self, target: Target, origin: Origin) -> Bool {
  @has_reaches(target)
    and (every k in 0..lanes { first_mark <= @marks[k] <= last_mark })
    and match @guide {
      :sketched(guide, heights) => guide.is_sound(target, origin)
        and guide.window().is_allowed()
        and every k in 0..lanes {
          guide.window().has(@marks[k]) and heights[k] == guide.height_at(@marks[k])
        }
      :mixed(guide) => guide.is_at(target, years_of(@marks, origin))
      :unguided => true
    }
}

pub spec fn Walker.are_heights(self, row: Marks, heights: Heights) -> Bool {
  if @guide is :sketched(guide, _) {
    every k in 0..lanes { heights[k] == guide.height_at(row[k]) }
  } else {
    true
  }
}

// Whether each lane has moved as the costs in full would have it, and it's ready for another turn.
pub spec fn Walker.has_answered(
  self,
  before: Marks,
  attempt: Attempt,
  target: Target,
  origin: Origin,
) -> Bool {
  @is_ready(target, origin)
    and every k in 0..lanes { @marks[k] == attempt.answer(target, origin, before[k], k) }
}
