fn are_close(a: [F64], b: [F64]) -> Bool {
  a.size == b.size and List.filled_by(a.size, i => (a[i] - b[i]).abs()).all(gap => gap < 1e-12)
}

test "independent losses follow the binomial distribution" {
  expect are_close(independent_loss(3, 0.5), [0.125, 0.375, 0.375, 0.125])
  expect are_close(independent_loss(3, 0.1), [0.001, 0.027, 0.243, 0.729])
  expect are_close(independent_loss(1, 0.75), [0.75, 0.25])
}

test "a link may lose nothing, or everything" {
  expect independent_loss(2, each(0.0, 1e-320)).map(chance => chance.round()) == [0.0, 0.0, 1.0]
  expect independent_loss(2, 1.0) == [1.0, 0.0, 0.0]
}

test "the mean is right for the most packets" {
  var mean = 0.0
  for count, chance in independent_loss(65_535, 0.4) { mean += F64(count) * chance }
  expect (mean - 39_321.0).abs() < 1e-6
}

test "huge and tiny weights are scaled too" {
  weight = each(F64.max_value(), 5e-324)
  expect shares([weight, 0.0, weight]) == [0.5, 0.0, 0.5]
}
