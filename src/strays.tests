test "ranges that share a year are in one group, whatever lies between them" {
  ranges =
    [(10, 12), (0, 10), (13, 20), (2, 3), (5, 6)].map(((low, high)) => Interval { low, high })
  expect groups_among(ranges) == [[1, 3, 4, 0], [2]]
}

fn named_in(ends: [(Int, Int)]) -> List<Int> {
  apart_from_most(ends.map(((low, high)) => Interval { low, high }))
}

test "a majority has to share one year, and each of its ranges has to miss the stray's" {
  expect named_in([]) == []
  expect named_in([(0, 5), (5, 9), (10, 12)]) == [2]
  expect named_in([(0, 4), (5, 9), (10, 12)]) == []
  expect named_in([(0, 5), (5, 10), (10, 12)]) == []
  expect named_in([(0, 5), (5, 10), (5, 12), (10, 12)]) == []

  // Just half isn't enough.
  expect named_in([(0, 5), (0, 5), (0, 20), (10, 12)]) == []
  expect named_in([(0, 5), (0, 5), (0, 5), (0, 20), (10, 12)]) == [4]
}
