test "each index gets the sum over the known ones" {
  expect sums_over([0, 3], [1, 20, 300, 4_000], 2) == [4_001, 320, 320, 4_001]
  expect sums_over([], [7], 0) == [0]
}

test "the largest sums don't overflow" {
  known = List.filled_by(65_536, index => u16(index))
  expect sums_over(known, List.filled(65_536, u16(65_535)), 16).all(sum => sum == 65_536 * 65_535)
}
