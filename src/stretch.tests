type Length = i32 where 0 <= it <= 40
type Percent = i32 where 0 <= it <= 100

fn stretch_of(length: Length, new_length: Length, key: u32) -> Stretch {
  scale = F32(new_length + 1) / F32(length + 1)
  Stretch { start: 0, new_start: 0, new_end: new_length, scale, key }
}

// How often a date is carried to `new_year`.
fn chance_of(move: Stretch, year: Year, new_floor: Year, new_year: Year) -> F64 {
  var hits = 0
  for sample in 0..20_000 {
    hits += Int(move.carry(year, new_floor, u32(sample)) == new_year)
  }

  F64(hits) / 20_000.0
}

test "a toll makes up for one way being likelier than the way back" (
  length: Length,
  new_length: Length,
  place: Percent,
  key: u32,
) {
  (there, back) = (stretch_of(length, new_length, key), stretch_of(new_length, length, key))
  year = length * place / 100

  // The date beneath it is of the same year, or of the one before.
  floor = max(year - each(0, 1), 0)
  new_floor = there.carry(floor, 0, 20_000)
  new_year = there.carry(year, new_floor, 20_001)
  expect new_floor <= new_year <= new_length

  odds = F64(-there.toll(year, floor, new_year, new_floor)).exp2()
  (onward, homeward) =
    (chance_of(there, year, new_floor, new_year), chance_of(back, new_year, floor, year))
  expect (onward * min(odds, 1.0) - homeward * min(1.0 / odds, 1.0)).abs() < 0.025
}

test "a date that has nowhere to go stops the whole try" {
  move = stretch_of(9, 19, 7)
  for new_floor in [i32(8), 9, 19, 500] {
    new_year = move.carry(3, new_floor, 0)
    expect not accepts(move.toll(3, 3, new_year, new_floor) - 1.0e6, each(0, u32.max_value()))
  }
}

test "a step that would turn a phase inside out, or go past the last year, is left out" (
  bits: u32,
) {
  turn = Turn { phase: 0, start: 0, end: 1, reach: 50 }
  expect turn.propose(5, 5, bits | 1, 0).new_end == 5
  expect turn.propose(5, last_year, bits & ~1, 0).new_end == last_year
}
