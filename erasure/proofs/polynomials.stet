// Why any k values of a polynomial with k terms give all the others, by Lagrange's formula. An x or
// a p here is a packet's index, and stands for its point.

import ../field {
  associates, cancels, distributes, inverse, inverse_of_product, mul, point, points_add,
  product_of_bytes, swaps, units,
}
import ./fourier { fraction }

// A polynomial is in Newton's form: its last term's coefficient, plus (x - node) times the rest.
pub data Term { node: u16, coefficient: u16 }

pub spec fn value_at(terms: [Term], x: u16) -> u16 {
  term = terms.last() else return 0
  term.coefficient ^ mul(point(x ^ term.node), value_at(terms[..terms.size - 1], x))
}

// ## Lagrange's formula

pub spec fn are_distinct(known: [u16]) -> Bool {
  every at in 0..known.size {
    every earlier in 0..at { known[earlier] != known[at] }
  }
}

// The product of x - p over all the known points but x itself.
pub spec fn spread(known: [u16], x: u16) -> u16 {
  p = known.last() else return 1
  mul(if x == p { 1 } else { point(x ^ p) }, spread(known[..known.size - 1], x))
}

pub spec fn weight(known: [u16], p: u16, value: u16) -> u16 {
  mul(inverse(spread(known, p)), value)
}

// The sum in the formula, over the first `count` known points.
pub spec fn lagrange_sum(known: [u16], values: [u16], count: Int, x: u16) -> u16 {
  if not (0 < count <= known.size and count <= values.size) { return 0 }
  p = known[count - 1]
  lagrange_sum(known, values, count - 1, x) ^ fraction(weight(known, p, values[count - 1]), p, x)
}

pub spec fn lagrange(known: [u16], values: [u16], x: u16) -> u16 {
  mul(spread(known, x), lagrange_sum(known, values, known.size, x))
}

pub spec fn passes_through(terms: [Term], known: [u16], values: [u16]) -> Bool {
  known.size <= values.size and every at, p in known { values[at] == value_at(terms, p) }
}

pub proof fn lagrange_is_right(terms: [Term], known: [u16], values: [u16], x: u16) {
  require terms.size <= known.size, passes_through(terms, known, values)
  require are_distinct(known), every p in known { p != x }

  claim lagrange(known, values, x) == value_at(terms, x)

  error_is_quotient(terms, known, values, x)
  prove value_at(divided(terms, known), x) == 0
  prove lagrange_sum(known, values, known.size, x) == weight(known, x, value_at(terms, x))
  spread_is_not_zero(known, x)
  cancels(spread(known, x), value_at(terms, x))
}

proof fn spread_is_not_zero(known: [u16], x: u16) {
  claim spread(known, x) != 0

  if known.last() is some(p) {
    spread_is_not_zero(known[..known.size - 1], x)
    inverse_of_product(if x == p { 1 } else { point(x ^ p) }, spread(known[..known.size - 1], x))
  }
}

pub proof fn spread_of_bytes(known: [u16], x: u16) {
  require x < 256, every p in known { p < 256 }

  claim spread(known, x) < 256

  if known.last() is some(p) {
    spread_of_bytes(known[..known.size - 1], x)
    product_of_bytes(if x == p { 1 } else { point(x ^ p) }, spread(known[..known.size - 1], x))
  }
}

// ## Dividing by each known point in turn leaves nothing

// (f(x) - f(a)) / (x - a), which has one term fewer than f.
spec fn quotient(terms: [Term], a: u16) -> [Term] {
  claim result.size == max(terms.size - 1, 0)

  if terms.size <= 1 { return [] }
  rest = terms[..terms.size - 1]
  quotient(rest, a) + [Term { node: terms[terms.size - 1].node, coefficient: value_at(rest, a) }]
}

spec fn divided(terms: [Term], known: [u16]) -> [Term] {
  claim result.size == max(terms.size - known.size, 0)

  a = known.last() else return terms
  quotient(divided(terms, known[..known.size - 1]), a)
}

proof fn gaps_add(x: u16, a: u16, p: u16) {
  claim point(x ^ a) == point(x ^ p) ^ point(a ^ p)

  prove (x ^ p) ^ (a ^ p) == x ^ a

  points_add(x ^ p, a ^ p)
}

proof fn term_divides(coefficient: u16, to_x: u16, to_a: u16, at_x: u16, at_a: u16, rest: u16) {
  require at_x ^ at_a == mul(to_x ^ to_a, rest)

  claim (coefficient ^ mul(to_x, at_x)) ^ (coefficient ^ mul(to_a, at_a))
    == mul(to_x ^ to_a, at_a ^ mul(to_x, rest))

  distributes(to_x ^ to_a, at_a, mul(to_x, rest))
  swaps(to_x ^ to_a, to_x, rest)
  distributes(to_x, at_x, at_a)
  distributes(at_a, to_x, to_a)
}

proof fn quotient_is_right(terms: [Term], a: u16, x: u16) {
  claim value_at(terms, x) ^ value_at(terms, a)
    == mul(point(x ^ a), value_at(quotient(terms, a), x))

  units(point(x ^ a))
  if terms.last() is some(term) {
    rest = terms[..terms.size - 1]
    to_x = point(x ^ term.node)
    quotient_is_right(rest, a, x)
    gaps_add(x, a, term.node)
    units(to_x)
    prove value_at(quotient(terms, a), x)
      == value_at(rest, a) ^ mul(to_x, value_at(quotient(rest, a), x))
    term_divides(
      term.coefficient,
      to_x,
      point(a ^ term.node),
      value_at(rest, x),
      value_at(rest, a),
      value_at(quotient(rest, a), x),
    )
  }
}

proof fn partial_fractions(u: u16, v: u16, top: u16) {
  require u != 0, v != 0

  claim mul(u ^ v, mul(inverse(u), mul(inverse(v), top)))
    == mul(inverse(u), top) ^ mul(inverse(v), top)

  distributes(mul(inverse(u), mul(inverse(v), top)), u, v)
  cancels(u, mul(inverse(v), top))
  swaps(inverse(u), inverse(v), top)
  cancels(v, mul(inverse(u), top))
}

proof fn weight_without_last(known: [u16], p: u16, value: u16) {
  require known.size > 0, p != known[known.size - 1]

  claim weight(known, p, value)
    == mul(inverse(point(p ^ known[known.size - 1])), weight(known[..known.size - 1], p, value))

  rest = known[..known.size - 1]
  gap = point(p ^ known[known.size - 1])
  spread_is_not_zero(rest, p)
  inverse_of_product(gap, spread(rest, p))
  associates(inverse(gap), inverse(spread(rest, p)), value)
}

proof fn sums_regroup(gap: u16, a: u16, b: u16, a_x: u16, a_a: u16, b_x: u16, b_a: u16) {
  require mul(gap, a) == a_x ^ a_a, mul(gap, b) == b_x ^ b_a

  claim mul(gap, a ^ b) == (a_x ^ b_x) ^ (a_a ^ b_a)

  distributes(gap, a, b)
}

proof fn sum_without_last(known: [u16], values: [u16], count: Int, x: u16) {
  require 0 <= count < known.size <= values.size, are_distinct(known), every p in known { p != x }

  claim mul(point(x ^ known[known.size - 1]), lagrange_sum(known, values, count, x))
    == lagrange_sum(known[..known.size - 1], values, count, x)
      ^ lagrange_sum(known[..known.size - 1], values, count, known[known.size - 1])

  rest = known[..known.size - 1]
  a = known[known.size - 1]
  if count == 0 {
    units(point(x ^ a))
    return
  }

  last = count - 1
  p = known[last]
  top = weight(rest, p, values[last])
  sum_without_last(known, values, last, x)
  weight_without_last(known, p, values[last])
  gaps_add(x, a, p)
  prove p ^ a == a ^ p and rest[last] == p
  partial_fractions(point(x ^ p), point(a ^ p), top)
  sums_regroup(
    point(x ^ a),
    lagrange_sum(known, values, last, x),
    fraction(weight(known, p, values[last]), p, x),
    lagrange_sum(rest, values, last, x),
    lagrange_sum(rest, values, last, a),
    fraction(top, p, x),
    fraction(top, p, a),
  )
}

proof fn error_divides(
  gap: u16,
  sum: u16,
  sum_x: u16,
  sum_a: u16,
  at_x: u16,
  at_a: u16,
  rest: u16,
) {
  spec error = sum ^ mul(inverse(gap), at_a) ^ mul(inverse(gap), at_x)

  require gap != 0, mul(gap, sum) == sum_x ^ sum_a
  require (sum_x ^ at_x) ^ (sum_a ^ at_a) == mul(gap, rest)

  claim error == rest

  prove mul(gap, error) == mul(gap, sum) ^ at_a ^ at_x by {
    distributes(gap, sum ^ mul(inverse(gap), at_a), mul(inverse(gap), at_x))
    distributes(gap, sum, mul(inverse(gap), at_a))
    cancels(gap, at_a)
    cancels(gap, at_x)
  }

  prove sum_x ^ sum_a ^ at_a ^ at_x == (sum_x ^ at_x) ^ (sum_a ^ at_a)
  cancels(gap, error)
  cancels(gap, rest)
}

// What the formula misses is the polynomial that's left after dividing by every known point.
proof fn error_is_quotient(terms: [Term], known: [u16], values: [u16], x: u16) {
  require passes_through(terms, known, values), are_distinct(known), every p in known { p != x }
  decreases known.size

  claim lagrange_sum(known, values, known.size, x) ^ weight(known, x, value_at(terms, x))
    == value_at(divided(terms, known), x)

  if known.size == 0 {
    cancels(1, value_at(terms, x))
    units(value_at(terms, x))
    return
  }

  last = known.size - 1
  rest = known[..last]
  a = known[last]
  error_is_quotient(terms, rest, values, x)
  error_is_quotient(terms, rest, values, a)
  quotient_is_right(divided(terms, rest), a, x)
  sum_without_last(known, values, last, x)
  weight_without_last(known, x, value_at(terms, x))
  units(spread(rest, a))
  prove weight(known, a, values[last]) == weight(rest, a, value_at(terms, a))
  error_divides(
    point(x ^ a),
    lagrange_sum(known, values, last, x),
    lagrange_sum(rest, values, last, x),
    lagrange_sum(rest, values, last, a),
    weight(rest, x, value_at(terms, x)),
    weight(rest, a, value_at(terms, a)),
    value_at(divided(terms, known), x),
  )
}

// ## Any data is some polynomial's values

// The polynomial whose value at each of the first points is that symbol of the data.
pub spec fn polynomial_of(data: [u16]) -> [Term] {
  claim result.size <= data.size

  if not (0 < data.size <= 65_536) { return [] }
  node = u16(data.size - 1)
  polynomial_of(slopes_to(data, node)) + [Term { node, coefficient: data[node] }]
}

spec fn slopes_to(data: [u16], node: u16) -> [u16] {
  require node < data.size

  claim result.size == node

  range_list(0, node).map(at => fraction(data[at] ^ data[node], node, u16.wrap(at)))
}

pub proof fn polynomial_has_data(data: [u16], x: u16) {
  require x < data.size <= 65_536
  decreases data.size

  claim value_at(polynomial_of(data), x) == data[x]

  node = u16(data.size - 1)
  rest = polynomial_of(slopes_to(data, node))
  prove value_at(polynomial_of(data), x) == data[node] ^ mul(point(x ^ node), value_at(rest, x))
  if x == node {
    units(value_at(rest, x))
  } else {
    polynomial_has_data(slopes_to(data, node), x)
    prove value_at(rest, x) == fraction(data[x] ^ data[node], node, x)
    cancels(point(x ^ node), data[x] ^ data[node])
  }
}
