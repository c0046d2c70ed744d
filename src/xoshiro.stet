// The xoshiro128++ generator of Blackman and Vigna. Unlike the library's generator it works on
// 32-bit words, so its state fits the same vector lanes as a chain's dates do.
import splitmix

pub data Rng { a: u32, b: u32, c: u32, d: u32 }

// Two SplitMix outputs in a row always differ, so the state is never all zeros.
pub fn Rng.new(seed: u64) -> Rng {
  var state = seed
  (first, second) = (splitmix.next(edit state), splitmix.next(edit state))
  Rng { a: u32.wrap(first), b: u32(first >> 32), c: u32.wrap(second), d: u32(second >> 32) }
}

// The generator's next number.
pub spec fn Rng.output(self) -> u32 { (@a +% @d).rotate_left(7) +% @a }

// The generator once it has given that.
pub spec fn Rng.stepped(self) -> Rng {
  Rng { a: @a ^ @b ^ @d, b: @a ^ @b ^ @c, c: @a ^ @c ^ (@b <<% 9), d: (@b ^ @d).rotate_left(11) }
}

pub inline fn Rng.next(edit self) -> u32 {
  claim result == (old self).output() and self == (old self).stepped()

  advance(edit @a, edit @b, edit @c, edit @d)
}

// Takes the words separately, so that they can come from four rows of lanes.
pub inline fn advance(edit a: u32, edit b: u32, edit c: u32, edit d: u32) -> u32 {
  spec before = Rng { a: old a, b: old b, c: old c, d: old d }
  claim result == before.output() and Rng { a, b, c, d } == before.stepped()

  output = (a +% d).rotate_left(7) +% a
  shifted = b <<% 9
  c ^= a
  d ^= b
  b ^= c
  a ^= d
  c ^= shifted
  d = d.rotate_left(11)
  output
}

test "gives the reference implementation's numbers" {
  var rng = Rng { a: 1, b: 2, c: 3, d: 4 }
  expect List.filled_by(5, _ => rng.next())
    == [641, 1_573_767, 3_222_811_527, 3_517_856_514, 836_907_274]
}
