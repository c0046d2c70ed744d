// How often each year came up. Unlike a list of the kept dates, it doesn't grow with the run's
// length.
import ./calendar { Interval, tail_share }
import ./logarithms

// The most room that a first row leaves on each side, since it may have a stray value.
const max_spare = 100

// `counts[i]` is for the value `first + i`. Few counts ever outgrow 16 bits, so `carries` has the
// 65,536s, and only as far as the last value that has any.
pub type Histogram { first: Int, counts: List<u16>, carries: List<Int> }

pub fn Histogram.new() -> Histogram { Histogram { first: 0, counts: [], carries: [] } }

fn Histogram.count_at(self, at: Size) -> Int {
  if at < @carries.size { @carries[at] * 65_536 + @counts[at] } else { @counts[at] }
}

pub fn Histogram.add(edit self, value: Int, times: Int = 1) {
  if not 0 <= value - @first < @counts.size { @make_room(value) }
  at = value - @first
  count = @counts[at] + times
  @counts[at] = u16(count % 65_536)
  if count >= 65_536 {
    @carries.grow_to(at + 1, 0)
    @carries[at] += count / 65_536
  }
}

// Counts values until one has no room or would carry, and returns how many that was.
inline fn count_simply<n>(edit counts: [u16], first: i32, values: [i32; n], count: Size) -> Size {
  // A value that's too low wraps around, to an offset that's too high.
  var offsets = [u32(0); n]
  for k in 0..n {
    offsets[k] = if k < count { u32.wrap(values[k] -% first) } else { u32.max_value() }
  }

  for k in 0..n {
    at = Int(offsets[k])
    if at >= counts.size or counts[at] == u16.max_value() { return k }
    counts[at] += 1
  }

  n
}

// Adds the first `count` of the values.
pub inline fn Histogram.add_row<n>(edit self, values: [i32; n], count: Size) {
  if @counts.is_empty() { @expect_like(values[..count]) }
  for k in count_simply(edit @counts, i32(@first), values, count)..count { @add(values[k]) }
}

// Only the middle of a long one, which is where most values fall.
pub inline fn Histogram.prefetch(self) {
  for line in 0..5 { @counts.prefetch(@counts.size / 2 + 32 * (line - 2)) }
}

// A row's values span about half of the range that thousands more will, and growing the list a
// little at a time would leave a trail of freed ones.
fn Histogram.expect_like(edit self, values: [i32]) {
  (some(lowest), some(highest)) = (values.min(), values.max()) else return
  spare = min((highest - lowest) / 2, max_spare)
  (@first, @counts) = (lowest - spare, List.filled(highest - lowest + 2 * spare + 1, 0))
}

fn Histogram.make_room(edit self, value: Int) {
  if @counts.is_empty() { @first = value }

  // The spare room keeps a rising or falling run of values from copying the list each time.
  spare = 8 + @counts.size / 8
  before = if value < @first { @first - value + spare } else { 0 }
  size = if value - @first < @counts.size { @counts.size } else { value - @first + spare }
  var counts = List<u16>.filled(before + size, 0)
  counts[before..before + @counts.size].copy_from(@counts)
  (@first, @counts) = (@first - before, counts)
  if not @carries.is_empty() { @carries = List.filled(before, 0) + @carries }
}

pub fn Histogram.merge(edit self, other: Histogram) {
  for at in 0..other.counts.size {
    count = other.count_at(at)
    if count > 0 { @add(other.first + at, count) }
  }
}

fn Histogram.total(self) -> Int { @counts.sum(count => Int(count)) + @carries.sum() * 65_536 }

// The mean of `measure` over all that was added.
pub fn Histogram.mean_of(self, measure: fn(Int) -> F64) -> F64 {
  var total = 0.0
  for at in 0..@counts.size {
    count = @count_at(at)
    if count > 0 { total += F64(count) * measure(@first + at) }
  }

  total / F64(@total())
}

// The logarithm of a measure's mean, given the measure's logarithm.
pub fn Histogram.log_mean_of(self, log_measure: fn(Int) -> F64) -> F64 {
  var total = logarithms.of_nothing
  for at in 0..@counts.size {
    count = @count_at(at)
    if count > 0 {
      total = logarithms.of_sum(total, F64(count).ln() + log_measure(@first + at))
    }
  }

  total - F64(@total()).ln()
}

// The lowest value that has at least this share of the values at or below it.
fn Histogram.quantile(self, share: F64) -> Int {
  wanted = share * F64(@total())
  var seen = 0
  for at in 0..@counts.size {
    seen += @count_at(at)
    if F64(seen) >= wanted { return @first + at }
  }

  panic("an empty histogram has no quantiles")
}

pub fn Histogram.range(self) -> Interval {
  Interval { low: @quantile(tail_share), high: @quantile(1.0 - tail_share) }
}
