// All that's remembered about one number, such as the start of a phase.
import ./batch { lanes }
import ./convergence { Convergence, Halves }
import ./histogram { Histogram }
import ./calendar

pub type Tally { pub readonly histogram: Histogram, pub readonly convergence: Convergence }

pub fn Tally.new() -> Tally { Tally { histogram: Histogram(), convergence: Convergence() } }

pub fn Tally.merge(edit self, other: Tally) {
  @histogram.merge(other.histogram)
  @convergence.merge(other.convergence)
}

// The chains in one batch. In the last batch they may not fill the lanes.
pub data Group { first_seed: u64, chains: Size, half_length: Int } where 1 <= chains <= lanes

// A year, or the years between two.
const max_value = calendar.last_year - calendar.first_year
pub type Value = i32 where -max_value <= it <= max_value

// This many values add up within 32 bits.
const max_recent = 1000

// Each lane's sum over the half of its chain that's under way.
pub type Sums {
  recent: [i32; lanes] = [0; lanes],
  earlier: List<Int> = [],  // It stays empty unless a half is longer than `max_recent`.
  count: Int = 0,
  of_squares: i128 = 0,  // over all of the group's chains
}

pub fn Sums.new() -> Sums { Sums {} }

// Adds the next value from each of the group's chains.
pub inline fn Tally.add(
  edit self,
  edit sums: Sums,
  group: Group,
  value_in_lane: fn(Size) -> Value,
) {
  var values = [i32(0); lanes], squares = 0
  for k in 0..lanes {
    values[k] = value_in_lane(k)
    sums.recent[k] += values[k]
    squares += if k < group.chains { Int(values[k]) * values[k] } else { 0 }
  }

  @histogram.add_row(values, group.chains)
  sums.of_squares += squares
  sums.count += 1
  if sums.count == group.half_length or sums.count % max_recent == 0 { @carry(edit sums, group) }
}

fn Tally.carry(edit self, edit sums: Sums, group: Group) {
  sums.earlier.grow_to(group.chains, 0)
  for k, edit sum in sums.earlier { sum += sums.recent[k] }
  sums.recent = [0; lanes]
  if sums.count == group.half_length {
    @convergence.add(Halves {
      first_seed: group.first_seed,
      length: sums.count,
      sums: sums.earlier,
      sum_of_squares: sums.of_squares,
    })

    sums = Sums()
  }
}
