// How often each year came up. Unlike a list of the kept dates, it doesn't grow with the run's
// length.
import ./calendar { Interval, tail_share }

// `counts[i]` is for the value `first + i`.
pub type Histogram { first: Int, counts: List<Int> }

pub fn Histogram.new() -> Histogram { Histogram { first: 0, counts: [] } }

pub inline fn Histogram.add(edit self, value: Int, times: Int = 1) {
  if not 0 <= value - @first < @counts.size { @make_room(value) }
  @counts[value - @first] += times
}

fn Histogram.make_room(edit self, value: Int) {
  if @counts.is_empty() { @first = value }
  if value < @first {
    // The spare room keeps a falling run of values from copying the list each time.
    added = @first - value + @counts.size / 4
    @counts = List.filled(added, 0) + @counts
    @first -= added
  } else {
    @counts.grow_to(value - @first + 1, 0)
  }
}

pub fn Histogram.merge(edit self, other: Histogram) {
  for at, count in other.counts {
    if count > 0 { @add(other.first + at, count) }
  }
}

// The mean of `measure` over all that was added.
pub fn Histogram.mean_of(self, measure: fn(Int) -> F64) -> F64 {
  var total = 0.0
  for at, count in @counts {
    if count > 0 { total += F64(count) * measure(@first + at) }
  }

  total / F64(@counts.sum())
}

// The lowest value that has at least this share of the values at or below it.
fn Histogram.quantile(self, share: F64) -> Int {
  wanted = share * F64(@counts.sum())
  var seen = 0
  for at, count in @counts {
    seen += count
    if F64(seen) >= wanted { return @first + at }
  }

  panic("an empty histogram has no quantiles")
}

pub fn Histogram.range(self) -> Interval {
  Interval { low: @quantile(tail_share), high: @quantile(1.0 - tail_share) }
}
