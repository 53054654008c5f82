test "any two rows give back two rows of data, in order" {
  data = "abcdef".bytes
  all = data + erasure.interpolate([0, 1], data, [2, 3], 3)
  for first in 0..4 {
    for second in 0..4 {
      if first == second { continue }

      rows = all[3 * first..3 * first + 3] + all[3 * second..3 * second + 3]
      expect recover([u16(first), u16(second)], rows, 3) == data
    }
  }
}
