test "long halves of the largest values add up exactly" {
  group = Group { first_seed: 5, chains: 2, half_length: each(999, 1000, 2300) }
  var tally = Tally(), sums = Sums(), expected = Convergence()
  for _ in 0..2 {
    for _ in 0..group.half_length {
      tally.add(edit sums, group, lane => if lane == 0 { 2_000_000 } else { -1_999_999 })
    }

    length = group.half_length
    expected.add(Halves {
      first_seed: 5,
      length,
      sums: [length * 2_000_000, length * -1_999_999],
      squares: [length * 2_000_000 * 2_000_000, length * 1_999_999 * 1_999_999],
    })
  }

  expect tally.convergence == expected
}
