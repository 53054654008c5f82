fn decimals(weights: [F64]) -> List<Text> {
  scaled(weights).numbers.map(number => number.decimal())
}

test "weights keep their proportions, in the shortest numbers" {
  unit = each(1.0, 0.125, 5e-324, F64.smallest_normal() / 4.0, (1.0).ldexp(1_000))
  expect decimals([6.0 * unit, 0.0, unit, -0.0, 4.0 * unit]) == ["6", "0", "1", "0", "4"]
}

test "every bit of a weight is kept" {
  expect decimals([0.1, 1.0]) == ["3602879701896397", "36028797018963968"]
}

test "the smallest weight isn't lost beside the largest" {
  expect scaled([5e-324, F64.max_value()]).numbers
    == [Nat.from_u64(1), Nat.from_u64((1 << 53) - 1).shl(971 + 1_074)]
}

expect decimals([]) == [] and decimals([0.0]) == ["0"]
