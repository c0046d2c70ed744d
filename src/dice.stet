// A xoshiro128++ generator for each lane of a narrow batch, whose numbers come as 16-bit halves.
import ./batch { lanes }
import ./xoshiro { Rng }

const pairs = lanes / 2
type Words = [u32; pairs]

// In place of the word c, these keep the value that b will have next. That follows from the last
// two values of b, so a step takes one instruction less.
type Generators { a: Words, b: Words, next_b: Words, d: Words }

spec fn Generators.lane(self, k: Int) -> Rng {
  require 0 <= k < pairs

  Rng { a: @a[k], b: @b[k], c: @a[k] ^ @b[k] ^ @next_b[k], d: @d[k] }
}

fn Generators.of(rngs: [Rng; lanes], first: Size) -> Generators {
  claim every k in 0..pairs {
    first + 2 * k < lanes and result.lane(k) == rngs[first + 2 * k]
  }

  var made = Generators { a: [0; pairs], b: [0; pairs], next_b: [0; pairs], d: [0; pairs] }
  for k in 0..pairs {
    Rng { a, b, c, d } = rngs[first + 2 * k]
    (made.a[k], made.b[k], made.next_b[k], made.d[k]) = (a, b, a ^ b ^ c, d)
  }

  made
}

inline fn Generators.next(edit self) -> Words {
  claim every k in 0..pairs {
    result[k] == (old self).lane(k).output() and @lane(k) == (old self).lane(k).stepped()
  }

  var words = [u32(0); pairs]
  for k in 0..pairs {
    words[k] = (@a[k] +% @d[k]).rotate_left(7) +% @a[k]
    mixed = @b[k] ^ @d[k]
    @a[k] ^= mixed
    @d[k] = mixed.rotate_left(11)
    (@b[k], @next_b[k]) = (@next_b[k], @b[k] ^ (@b[k] <<% 9) ^ @a[k])
  }

  words
}

// The even lanes are kept apart from the odd ones, so that a shift and a blend are enough to bring
// their halves together in one row.
pub type Dice { even: Generators, odd: Generators }

// One lane's generator.
pub spec fn Dice.lane(self, k: Int) -> Rng {
  require 0 <= k < lanes

  if k % 2 == 0 { @even.lane(k / 2) } else { @odd.lane(k / 2) }
}

pub fn Dice.of(rngs: [Rng; lanes]) -> Dice {
  claim every k in 0..lanes { result.lane(k) == rngs[k] }

  Dice { even: Generators.of(rngs, 0), odd: Generators.of(rngs, 1) }
}

inline fn Generators.set(edit self, other: Generators) {
  claim self == other

  for k in 0..pairs {
    (@a[k], @b[k], @next_b[k], @d[k]) = (other.a[k], other.b[k], other.next_b[k], other.d[k])
  }
}

// Unlike an assignment, this lets `other` stay in registers.
pub inline fn Dice.set(edit self, other: Dice) {
  claim self == other

  @even.set(other.even)
  @odd.set(other.odd)
}

// One random number for each lane.
pub type Roll { even: Words, odd: Words }

pub spec fn Roll.word(self, k: Int) -> u32 {
  require 0 <= k < lanes

  if k % 2 == 0 { @even[k / 2] } else { @odd[k / 2] }
}

// Like Dice.set.
pub inline fn Roll.set(edit self, other: Roll) {
  claim self == other

  for k in 0..pairs { (@even[k], @odd[k]) = (other.even[k], other.odd[k]) }
}

pub inline fn Dice.roll(edit self) -> Roll {
  claim every k in 0..lanes {
    result.word(k) == (old self).lane(k).output() and @lane(k) == (old self).lane(k).stepped()
  }

  Roll { even: @even.next(), odd: @odd.next() }
}

pub inline fn Roll.words(self) -> [u32; lanes] {
  claim every k in 0..lanes { result[k] == @word(k) }

  var words = [u32(0); lanes]
  for k in 0..pairs { (words[2 * k], words[2 * k + 1]) = (@even[k], @odd[k]) }
  words
}

pub inline fn Roll.high_halves(self) -> [u16; lanes] {
  claim every k in 0..lanes { result[k] == @word(k) >> 16 }

  var halves = [u16(0); lanes]
  for k in 0..pairs {
    (halves[2 * k], halves[2 * k + 1]) = (u16(@even[k] >> 16), u16(@odd[k] >> 16))
  }

  halves
}

pub inline fn Roll.low_halves(self) -> [u16; lanes] {
  claim every k in 0..lanes { result[k] == u16.wrap(@word(k)) }

  var halves = [u16(0); lanes]
  for k in 0..pairs {
    (halves[2 * k], halves[2 * k + 1]) = (u16.wrap(@even[k]), u16.wrap(@odd[k]))
  }

  halves
}

test "each lane rolls what its own generator gives" (starts: [Rng; lanes]) {
  var dice = Dice.of(starts), rngs = starts
  for _ in 0..6 {
    roll = dice.roll()
    for k in 0..lanes {
      word = rngs[k].next()
      expect roll.words()[k] == word
      expect roll.high_halves()[k] == word >> 16 and roll.low_halves()[k] == word & 0xffff
    }
  }
}
