import ./dice { Dice }
import ./likelihood { Bell, Likelihood }
import ./xoshiro { Rng }

const origin = -30_000

// Walks between the years -60 and 60, and returns how many of the last 1,000 moves were decided by
// a sketch, and how many by a mixture.
fn quick_moves(bell: Bell) -> (Int, Int) {
  target = Target.of(Likelihood { bells: [bell] })
  var rngs = [Rng(0); lanes]
  for k in 0..lanes { rngs[k] = Rng(u64(k)) }
  var dice = Dice.of(rngs), sketched = 0, mixed = 0
  var walker = Walker { ..Walker(target), marks: [30_000; lanes] }
  var plain = copy walker
  for sweep in 0..2000 {
    (floor, ceiling) = ([u16(29_940); lanes], [u16(30_060); lanes])
    proposed = walker.propose(sweep, floor, ceiling, dice.roll())
    attempt = Attempt { sweep, floor, ceiling, proposed, chances: dice.roll() }
    sketched += Int(sweep >= 1000)
    walker.nudge_by_sketch(
      attempt,
      walker.heights_at(proposed),
      proof_only(target),
      proof_only(origin),
    ) catch Undecided(_) {
      sketched -= Int(sweep >= 1000)
      if walker.try_mixture(target, origin, attempt) {
        mixed += Int(sweep >= 1000)
      } else {
        walker.nudge_exactly(target, origin, attempt)
      }
    }

    plain.nudge_exactly(target, origin, attempt)
    expect walker.marks == plain.marks
  }

  (sketched, mixed)
}

test "a sketch decides nearly all of an ordinary sample's moves" {
  expect quick_moves(Bell { center: 20, deviation: 40 }).0 > 950
}

test "a mixture does so for a sample that's held far from its curves" {
  (sketched, mixed) = quick_moves(Bell { center: -500, deviation: 20 })
  expect sketched == 0 and mixed > 950
}

test "neither suits a sample that's thousands of deviations away" {
  expect quick_moves(Bell { center: -5000, deviation: 1 }) == (0, 0)
}
