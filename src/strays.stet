// Finds the samples whose ranges stand apart from the rest of their layer's.
import ./calendar { Interval }

pub type Stray = stands_apart | in_group_apart | apart_from_most

// The ranges' positions, in the smallest groups that share no years with each other.
fn groups_among(ranges: [Interval]) -> List<List<Int>> {
  var groups = List<List<Int>>(), latest = Int.min_value()
  for at in List.filled_by(ranges.size, at => at).sorted_by(at => ranges[at].low) {
    if ranges[at].low > latest { groups.push([]) }
    groups[groups.size - 1].push(at)
    latest = max(latest, ranges[at].high)
  }

  groups
}

// Whether some one year lies in at least `count` of the ranges.
fn is_any_year_in(ranges: [Interval], count: Int) -> Bool {
  require count >= 1

  lows = ranges.map(range => range.low).sorted()
  highs = ranges.map(range => range.high).sorted()

  // At most `ended` ranges are over before the year `highs[ended]`, so it's in `count` of them if
  // that many more have begun.
  for ended in 0..=ranges.size - count {
    if lows[ended + count - 1] <= highs[ended] { return true }
  }

  false
}

// The position of each range that shares no years with a majority that has a year in common.
fn apart_from_most(ranges: [Interval]) -> List<Int> {
  most = ranges.size / 2 + 1
  by_low = List.filled_by(ranges.size, at => at).sorted_by(at => ranges[at].low)
  by_high = by_low.sorted_by(at => ranges[at].high)

  // Such a majority is all on one side of the range. If it's before one range, it's before all that
  // start later, and likewise on the other side. So two binary searches find them all.
  first_late = by_low.partition_point(at => {
    not is_any_year_in(ranges.filter(other => other.high < ranges[at].low), most)
  })

  early_count = by_high.partition_point(at => {
    is_any_year_in(ranges.filter(other => other.low > ranges[at].high), most)
  })

  by_high[..early_count] + by_low[first_late..]
}

// For each of a layer's samples, whether it's outside the one largest group, or else apart from
// most of the samples, as it can be if a vague date joins it to their group. This catches samples
// that no ordering contradicts, such as those that are far too old in the bottom layer.
pub fn strays_among(ranges: [Interval]) -> List<Stray?> {
  var groups = groups_among(ranges).sorted_by(group => -group.size)
  if groups.size == 1 or groups.size > 1 and groups[0].size > groups[1].size { groups.remove(0) }

  var strays = List<Stray?>.filled(ranges.size, none)
  for at in apart_from_most(ranges) { strays[at] = :apart_from_most }

  // Being outside the group says more, so it takes the place of that.
  for group in groups {
    for at in group {
      strays[at] = if group.size == 1 { :stands_apart } else { :in_group_apart }
    }
  }

  strays
}
