fn histogram_of(values: [i16]) -> Histogram {
  var histogram = Histogram()
  for value in values { histogram.add(value) }
  histogram
}

test "a range leaves out a fortieth at each end" {
  expect histogram_of(List.filled_by(100, i => i16(100 - i))).range()
    == Interval { low: 3, high: 98 }
  expect histogram_of([-7]).range() == Interval { low: -7, high: -7 }
}

test "merged histograms give what the sorted values do" (
  left: List<i8>,
  right: List<i8>,
  last: i8,
) {
  var histogram = histogram_of(left.map(value => i16(value)))
  histogram.merge(histogram_of(right.map(value => i16(value))))
  histogram.add(last)

  values = (left + right + [last]).map(value => Int(value)).sorted()
  expect histogram.range() == Interval {
    low: values[values.size.ceil_div(40) - 1],
    high: values[(39 * values.size).ceil_div(40) - 1],
  }

  expect histogram.mean_of(value => F64(value)) == F64(values.sum()) / F64(values.size)
  mean = histogram.mean_of(value => F64(value).exp())
  expect histogram.log_mean_of(value => F64(value - 5000)).is_near(mean.ln() - 5000.0, 1.0e-9)
}

test "counts go on past 16 bits, even as the range grows and another is merged" {
  var histogram = Histogram()
  for _ in 0..30_000 { histogram.add_row([i32(7), 7, 7, 9, -1], 4) }
  histogram.add(-300, 80_000)
  histogram.merge(histogram)
  for (value, count) in [(-300, 160_000), (7, 180_000), (9, 60_000), (-1, 0)] {
    expect histogram.mean_of(seen => F64(Int(seen == value))) == F64(count) / 400_000.0
  }

  expect histogram.range() == Interval { low: -300, high: 9 }
}

test "a row counts as its first values do one by one" (rows: List<[i16; 4]>, last: i16) {
  count = each(1, 4)
  var by_rows = histogram_of([last]), singly = histogram_of([last])
  for row in rows.first_items(10) {
    by_rows.add_row([i32(row[0]), row[1], row[2], row[3]], count)
    for value in row[..count] { singly.add(value) }
  }

  expect by_rows == singly
}
