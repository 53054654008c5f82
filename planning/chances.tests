fn are_close(a: [F64], b: [F64]) -> Bool {
  a.size == b.size and List.filled_by(a.size, i => (a[i] - b[i]).abs()).all(gap => gap < 1e-12)
}

test "independent losses follow the binomial distribution" {
  expect are_close(independent_loss(3, 0.5), [0.125, 0.375, 0.375, 0.125])
  expect are_close(independent_loss(3, 0.1), [0.001, 0.027, 0.243, 0.729])
  expect are_close(independent_loss(1, 0.75), [0.75, 0.25])
}

test "a link may lose nothing, or everything" {
  expect independent_loss(2, each(0.0, 1e-320)).map(chance => chance.round()) == [0.0, 0.0, 1.0]
  expect independent_loss(2, 1.0) == [1.0, 0.0, 0.0]
}

test "the mean is right for the most packets" {
  var mean = 0.0
  for count, chance in independent_loss(65_535, 0.4) { mean += F64(count) * chance }
  expect (mean - 39_321.0).abs() < 1e-6
}

// A plan is decided by exact values, so even the smallest chances matter.
test "each chance is the binomial formula's, far into the tails" {
  count = each(1, 2, 50, 1_001, 65_535)
  loss = each(1e-200, 1e-17, 0.01, 0.5, 0.7, 1.0 - 1e-15)
  var log_factorials: List<F64> = [0.0]
  for n in 1..=count { log_factorials.push(log_factorials[n - 1] + F64(n).ln()) }

  for n, chance in independent_loss(count, loss) {
    log_ways = log_factorials[count] - log_factorials[n] - log_factorials[count - n]
    formula = (log_ways + F64(n) * (1.0 - loss).ln() + F64(count - n) * loss.ln()).exp()
    expect (chance - formula).abs() <= formula * 1e-6 + 1e-320
  }
}

test "huge and tiny weights are scaled too" {
  weight = each(F64.max_value(), 5e-324)
  expect shares([weight, 0.0, weight]) == [0.5, 0.0, 0.5]
}
