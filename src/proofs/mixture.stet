// What's assumed of a mixture's arithmetic, and what follows from that.
part of mixture

// The heights of the first `count` bells, added up.
spec fn Scale.sum(self, target: Target, count: Int, year: i32) -> F32 {
  require 0 <= count <= target.parabolas.size

  if count == 0 { return 0.0 }
  @sum(target, count - 1, year) + height_of(target.parabolas[count - 1].cost(year), @level_bits)
}

// A lane's height comes from its exact cost at first, and from the sum once it has moved.
spec fn Scale.is_height(self, target: Target, year: Year, height: F32) -> Bool {
  height.is_finite()
    and (identical(height, height_of(target.cost(year), @level_bits))
      or identical(height, @sum(target, target.parabolas.size, year)))
}

// Whether the move is in doubt, or else is decided as metropolis.accepts decides it.
spec fn Scale.is_right_about(
  self,
  target: Target,
  from: Year,
  old_height: F32,
  to: Year,
  bits: u32,
) -> Bool {
  (height, bar) = (@sum(target, target.parabolas.size, to), bar_of(old_height, bits))
  @doubts(height, bar)
    or height.is_finite()
      and (bar < height) == metropolis.accepts(target.cost(from), target.cost(to), bits)
}

spec fn Scale.is_sound(self, target: Target) -> Bool {
  every from: Year {
    every old_height: F32 {
      every to: Year {
        every bits: u32 {
          if @is_height(target, from, old_height) {
            @is_right_about(target, from, old_height, to, bits)
          }
        }
      }
    }
  }
}

// The one thing that's assumed here, which mixture.tests tries. A scale that's set by any year's
// cost is sound, and gives a finite height to each year that costs no less.
pub spec fn are_sound(target: Target) -> Bool {
  every lowest: Year {
    if Scale.of(target, target.cost(lowest)) is some(scale) {
      scale.is_sound(target) and every year: Year {
        if target.cost(lowest) <= target.cost(year) {
          height_of(target.cost(year), scale.level_bits).is_finite()
        }
      }
    }
  }
}

spec fn is_year(year: i32) -> Bool { calendar.first_year <= year <= calendar.last_year }

pub spec fn are_costs_of(target: Target, years: [i32; lanes], costs: Costs) -> Bool {
  every k in 0..lanes {
    is_year(years[k]) and identical(costs[k], target.cost(years[k]))
  }
}

// Whether it's sound, and its heights are those of these years.
pub spec fn Mixture.is_at(self, target: Target, years: [i32; lanes]) -> Bool {
  @scale.is_sound(target) and every k in 0..lanes {
    is_year(years[k]) and @scale.is_height(target, years[k], @heights[k])
  }
}

pub spec fn Mixture.has_judged(
  self,
  verdict: Verdict,
  target: Target,
  years: [i32; lanes],
  chances: [u32; lanes],
) -> Bool {
  identical(verdict.scale, @scale) and every k in 0..lanes {
    identical(verdict.heights[k], @scale.sum(target, target.parabolas.size, years[k]))
      and identical(verdict.bars[k], bar_of(@heights[k], chances[k]))
  }
}

pub spec fn Mixture.has_followed(self, before: Mixture, verdict: Verdict, moved: u32) -> Bool {
  identical(@scale, before.scale) and every k in 0..lanes {
    identical(@heights[k], if has_lane(moved, k) { verdict.heights[k] } else { before.heights[k] })
  }
}

// The lanes that it's sure of are judged rightly, and it has the heights for where they end up.
pub proof fn judged_moves_are_right(
  before: Mixture,
  after: Mixture,
  verdict: Verdict,
  target: Target,
  from: [i32; lanes],
  to: [i32; lanes],
  chances: [u32; lanes],
  moved: u32,
  now: [i32; lanes],
) {
  require before.is_at(target, from),
    before.has_judged(verdict, target, to, chances),
    after.has_followed(before, verdict, moved)
  require every k in 0..lanes {
    is_year(to[k])
      and if has_lane(moved, k) {
        now[k] == to[k] and not verdict.doubts(k)
      } else {
        now[k] == from[k]
      }
  }

  claim after.is_at(target, now)
  claim every k in 0..lanes {
    verdict.doubts(k)
      or verdict.accepts(k)
        == metropolis.accepts(target.cost(from[k]), target.cost(to[k]), chances[k])
  }

  prove every k in 0..lanes {
    before.scale.is_right_about(target, from[k], before.heights[k], to[k], chances[k])
  }
}
