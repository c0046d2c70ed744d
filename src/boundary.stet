// One Metropolis move of a bounded phase's start or end, between the dates on each side of it. Like
// metropolis.stet, it also runs in vector lanes.
//
// It has no curves, so all that a move changes is the phase's length, and with that its weights.
import ./calendar { Year }
import ./metropolis { Reach }
import ./strata { Bounded, Divisor }

pub inline fn length_between(a: i32, b: i32) -> i32 { max(a, b) - min(a, b) }

// How much these samples' weights add to the cost, if the phase's length changes.
pub inline fn rise_for(divisor: Divisor, length: i32, new_length: i32) -> F32 {
  offset = F32(divisor.offset)
  F32(divisor.samples) * ((F32(new_length) + offset) / (F32(length) + offset)).log2()
}

// The rise for the first `count` of the phase's divisors.
pub spec fn rise_with(phase: Bounded, count: Int, length: i32, new_length: i32) -> F32 {
  require 0 <= count <= phase.divisors.size

  if count == 0 { return 0.0 }
  rise_with(phase, count - 1, length, new_length)
    + rise_for(phase.divisors[count - 1], length, new_length)
}

pub fn rise(phase: Bounded, length: i32, new_length: i32) -> F32 {
  claim identical(result, rise_with(phase, phase.divisors.size, length, new_length))

  var total = F32(0)
  for divisor in phase.divisors { total += rise_for(divisor, length, new_length) }
  total
}

pub inline fn rises<n>(phase: Bounded, lengths: [i32; n], new_lengths: [i32; n]) -> [F32; n] {
  claim every k in 0..n {
    identical(result[k], rise_with(phase, phase.divisors.size, lengths[k], new_lengths[k]))
  }

  var totals = [F32(0); n]
  for divisor in phase.divisors {
    for k in 0..n { totals[k] += rise_for(divisor, lengths[k], new_lengths[k]) }
  }

  totals
}

// A start or an end mostly lies within the years between two samples of its phase. With few samples
// it's sometimes much further out, and the longest steps bring it back.
const spacings: [F32; 4] = [3.0, 8.0, 3.0, 40.0]

// The longest step to try, as a share of the phase's length.
pub fn share(phase: Bounded, sweep: Size) -> F32 { spacings[sweep % 4] / F32(phase.samples) }

// `other` is the phase's other end. The steps go by the least length that the limits allow, which
// doesn't depend on `year`, so each is as likely as the step back.
pub inline fn propose(
  year: Year,
  other: Year,
  floor: Year,
  ceiling: Year,
  share: F32,
  bits: u32,
) -> i32 {
  least_length = max(floor - other, other - ceiling)
  reach: Reach = i32(F32(least_length).mul_add(share, 2.0).to_int_clamped(1, metropolis.max_reach))
  metropolis.propose(year, floor, ceiling, reach, bits)
}

pub proof fn each_step_has_a_step_back(
  year: Year,
  there: Year,
  other: Year,
  floor: Year,
  ceiling: Year,
  share: F32,
  bits: u32,
) {
  require propose(year, other, floor, ceiling, share, bits) == there
  claim there != year and propose(there, other, floor, ceiling, share, bits ^ 1) == year
}
