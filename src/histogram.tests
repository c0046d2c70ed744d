fn histogram_of(values: [i16]) -> Histogram {
  var histogram = Histogram()
  for value in values { histogram.add(value) }
  histogram
}

test "a range leaves out a fortieth at each end" {
  expect histogram_of(List.filled_by(100, i => i16(100 - i))).range()
    == Interval { low: 3, high: 98 }
  expect histogram_of([-7]).range() == Interval { low: -7, high: -7 }
}

test "merged histograms give what the sorted values do" (
  left: List<i8>,
  right: List<i8>,
  last: i8,
) {
  var histogram = histogram_of(left.map(value => i16(value)))
  histogram.merge(histogram_of(right.map(value => i16(value))))
  histogram.add(last)

  values = (left + right + [last]).map(value => Int(value)).sorted()
  expect histogram.range() == Interval {
    low: values[values.size.ceil_div(40) - 1],
    high: values[(39 * values.size).ceil_div(40) - 1],
  }

  expect histogram.mean_of(value => F64(value)) == F64(values.sum()) / F64(values.size)
}
