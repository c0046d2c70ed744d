// All that's remembered about one number, such as the start of a phase.
import ./batch { lanes }
import ./convergence { Convergence, Disagreement, Halves }
import ./histogram { Histogram }
import ./calendar

pub type Tally { pub readonly histogram: Histogram, pub readonly convergence: Convergence }

pub fn Tally.new() -> Tally { Tally { histogram: Histogram(), convergence: Convergence() } }

pub fn Tally.merge(edit self, other: Tally) {
  @histogram.merge(other.histogram)
  @convergence.merge(other.convergence)
}

pub fn Tally.disagreement(self) -> Disagreement? { @convergence.disagreement(@histogram) }

// The chains in one batch. In the last batch they may not fill the lanes.
pub data Group { first_seed: u64, chains: Size, half_length: Int } where 1 <= chains <= lanes

// A year, or the years between two.
const max_value = calendar.last_year - calendar.first_year
pub type Value = i32 where -max_value <= it <= max_value

// This many values add up within 32 bits.
const max_recent = 1000

// Each lane's sums over the half of its chain that's under way.
pub type Sums {
  recent: [i32; lanes] = [0; lanes],
  earlier: List<Int> = [],  // It stays empty unless a half is longer than `max_recent`.
  squares: [Int; lanes] = [0; lanes],
  count: Int = 0,
}

pub fn Sums.new() -> Sums { Sums {} }

// Adds the next value from each of the group's chains.
pub inline fn Tally.add(
  edit self,
  edit sums: Sums,
  group: Group,
  value_in_lane: fn(Size) -> Value,
) {
  var values = [i32(0); lanes]
  for k in 0..lanes {
    values[k] = value_in_lane(k)
    sums.recent[k] += values[k]
    sums.squares[k] += Int(values[k]) * values[k]
  }

  @histogram.add_row(values, group.chains)
  sums.count += 1
  if sums.count == group.half_length or sums.count % max_recent == 0 { @carry(edit sums, group) }
}

fn Tally.carry(edit self, edit sums: Sums, group: Group) {
  sums.earlier.grow_to(group.chains, 0)
  for k, edit sum in sums.earlier { sum += sums.recent[k] }
  sums.recent = [0; lanes]
  if sums.count == group.half_length {
    @convergence.add(Halves {
      first_seed: group.first_seed,
      length: sums.count,
      sums: sums.earlier,
      squares: sums.squares[..group.chains],
    })

    sums = Sums()
  }
}
