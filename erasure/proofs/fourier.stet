// Why the transform's three passes, on one column of symbols, give the sum in Lagrange's formula.
//
// A polynomial with 2^depth coefficients is low(x) + s(x) * high(x), where low and high have half
// of them each. In a Cantor basis, s(x) is the point of x's block at one depth less, and its
// derivative is 1.

import ../field {
  cancels, associates, distributes, inverse, mul, neighbors_multiply, point, points_add, swaps,
  units,
}
import ./blocks { block_of, in_first_block, offset, span }
import ./columns { added, added_joins }

// The sum of weight / (x - p), for the points p from `first` on, leaving out x itself.
pub spec fn fraction_sum(weights: [u16], first: Int, x: u16) -> u16 {
  last = weights.size - 1
  if last < 0 { return 0 }
  fraction_sum(weights[..last], first, x)
    ^ fraction(weights[last], u16.wrap((first + last).floor_mod(65_536)), x)
}

pub spec fn fraction(weight: u16, p: u16, x: u16) -> u16 { mul(inverse(point(x ^ p)), weight) }

pub spec fn lower(symbols: [u16]) -> [u16] { symbols[..symbols.size / 2] }
pub spec fn upper(symbols: [u16]) -> [u16] { symbols[symbols.size / 2..] }

// ## The three passes

pub spec fn coefficients_of(values: [u16], depth: Int, block: u16) -> [u16] {
  claim result.size == values.size

  if depth <= 0 { return values }
  left = coefficients_of(lower(values), depth - 1, block <<% 1)
  right = coefficients_of(upper(values), depth - 1, (block <<% 1) ^ 1)
  high = added(right, left, 1)
  added(left, high, point(block <<% 1)) + high
}

pub spec fn plus_derivative(coefficients: [u16], depth: Int) -> [u16] {
  claim result.size == coefficients.size

  if depth <= 0 { return coefficients }
  added(plus_derivative(lower(coefficients), depth - 1), upper(coefficients), 1)
    + plus_derivative(upper(coefficients), depth - 1)
}

pub spec fn values_of(coefficients: [u16], depth: Int, block: u16) -> [u16] {
  decreases depth

  claim result.size == coefficients.size

  if depth <= 0 { return coefficients }
  left = added(lower(coefficients), upper(coefficients), point(block <<% 1))
  right = added(upper(coefficients), left, 1)
  values_of(left, depth - 1, block <<% 1) + values_of(right, depth - 1, (block <<% 1) ^ 1)
}

// ## What the coefficients mean

spec fn value(coefficients: [u16], depth: Int, x: u16) -> u16 {
  if depth <= 0 { return coefficients.first() else 0 }
  value(lower(coefficients), depth - 1, x)
    ^ mul(point(block_of(x, depth - 1)), value(upper(coefficients), depth - 1, x))
}

spec fn slope(coefficients: [u16], depth: Int, x: u16) -> u16 {
  if depth <= 0 { return 0 }
  slope(lower(coefficients), depth - 1, x)
    ^ mul(point(block_of(x, depth - 1)), slope(upper(coefficients), depth - 1, x))
    ^ value(upper(coefficients), depth - 1, x)
}

proof fn of_halves(low: [u16], high: [u16], depth: Int, x: u16) {
  spec s = point(block_of(x, depth))

  require depth >= 0, low.size == high.size

  claim value(low + high, depth + 1, x) == value(low, depth, x) ^ mul(s, value(high, depth, x))
  claim slope(low + high, depth + 1, x)
    == slope(low, depth, x) ^ mul(s, slope(high, depth, x)) ^ value(high, depth, x)

  prove lower(low + high) == low and upper(low + high) == high
}

proof fn halves_are_linear(s: u16, factor: u16, a_low: u16, a_high: u16, b_low: u16, b_high: u16) {
  claim (a_low ^ mul(factor, b_low)) ^ mul(s, a_high ^ mul(factor, b_high))
    == (a_low ^ mul(s, a_high)) ^ mul(factor, b_low ^ mul(s, b_high))

  distributes(s, a_high, mul(factor, b_high))
  distributes(factor, b_low, mul(s, b_high))
  swaps(s, factor, b_high)
}

proof fn slopes_are_linear(factor: u16, a_slope: u16, a_value: u16, b_slope: u16, b_value: u16) {
  claim (a_slope ^ mul(factor, b_slope)) ^ (a_value ^ mul(factor, b_value))
    == (a_slope ^ a_value) ^ mul(factor, b_slope ^ b_value)

  distributes(factor, b_slope, b_value)
}

proof fn is_linear(a: [u16], b: [u16], factor: u16, depth: Int, x: u16) {
  require depth >= 0, a.size == span(depth), b.size == a.size
  decreases depth

  claim value(added(a, b, factor), depth, x) == value(a, depth, x) ^ mul(factor, value(b, depth, x))
  claim slope(added(a, b, factor), depth, x) == slope(a, depth, x) ^ mul(factor, slope(b, depth, x))

  if depth == 0 {
    units(factor)
    return
  }

  below = depth - 1
  s = point(block_of(x, below))
  added_joins(lower(a), lower(b), upper(a), upper(b), factor)
  of_halves(added(lower(a), lower(b), factor), added(upper(a), upper(b), factor), below, x)
  is_linear(lower(a), lower(b), factor, below, x)
  is_linear(upper(a), upper(b), factor, below, x)
  halves_are_linear(
    s,
    factor,
    value(lower(a), below, x),
    value(upper(a), below, x),
    value(lower(b), below, x),
    value(upper(b), below, x),
  )
  halves_are_linear(
    s,
    factor,
    slope(lower(a), below, x),
    slope(upper(a), below, x),
    slope(lower(b), below, x),
    slope(upper(b), below, x),
  )
  slopes_are_linear(
    factor,
    slope(lower(a), below, x) ^ mul(s, slope(upper(a), below, x)),
    value(upper(a), below, x),
    slope(lower(b), below, x) ^ mul(s, slope(upper(b), below, x)),
    value(upper(b), below, x),
  )
}

// ## What each pass does

proof fn fractions_split(weights: [u16], first: Int, at: Int, x: u16) {
  require 0 <= at <= weights.size

  claim fraction_sum(weights, first, x)
    == fraction_sum(weights[..at], first, x) ^ fraction_sum(weights[at..], first + at, x)

  if at == weights.size {
    // The second part is empty.
    prove weights[..at] == weights and fraction_sum(weights[at..], first + at, x) == 0
    return
  }

  // The prover can find these steps here, but not in the release of a program that imports this.
  last = weights.size - 1
  earlier = weights[..last]
  term = fraction(weights[last], u16.wrap((first + last).floor_mod(65_536)), x)
  head = fraction_sum(weights[..at], first, x)
  middle = fraction_sum(earlier[at..], first + at, x)

  // The earlier fractions split at the same place.
  prove fraction_sum(earlier, first, x) == head ^ middle by {
    fractions_split(earlier, first, at, x)
    prove earlier[..at] == weights[..at]
  }

  // The whole and its second part end in the same fraction.
  prove fraction_sum(weights, first, x) == fraction_sum(earlier, first, x) ^ term
  prove fraction_sum(weights[at..], first + at, x) == middle ^ term by {
    prove weights[at..][..last - at] == earlier[at..]
  }

  // So the two sides only differ in their grouping.
  sums_regroup(head, middle, term)
}

proof fn sums_regroup(a: u16, b: u16, c: u16) { claim (a ^ b) ^ c == a ^ (b ^ c) }

proof fn butterfly_blends(t: u16, s: u16, left: u16, right: u16) {
  spec high = right ^ mul(1, left)

  claim (left ^ mul(t, high)) ^ mul(s, high) == mul(s ^ t ^ 1, left) ^ mul(s ^ t, right)

  units(left)
  distributes(high, s, t)
  distributes(s ^ t, right, left)
  distributes(left, s ^ t, 1)
}

// The polynomial for a block is a blend of those for its halves, which is all of one on each half.
proof fn halves_blend(left: [u16], right: [u16], depth: Int, left_block: u16, x: u16) {
  spec high = added(right, left, 1)
  spec low = added(left, high, point(left_block))
  spec share = point(block_of(x, depth) ^ left_block)

  require depth >= 0, left.size == span(depth), right.size == left.size

  claim value(low + high, depth + 1, x)
    == mul(share ^ 1, value(left, depth, x)) ^ mul(share, value(right, depth, x))
  claim slope(low + high, depth + 1, x)
    == mul(share ^ 1, slope(left, depth, x))
      ^ mul(share, slope(right, depth, x))
      ^ value(left, depth, x)
      ^ value(right, depth, x)

  s = point(block_of(x, depth))
  of_halves(low, high, depth, x)
  is_linear(right, left, 1, depth, x)
  is_linear(left, high, point(left_block), depth, x)
  points_add(block_of(x, depth), left_block)
  butterfly_blends(point(left_block), s, value(left, depth, x), value(right, depth, x))
  butterfly_blends(point(left_block), s, slope(left, depth, x), slope(right, depth, x))
  units(value(left, depth, x))
}

proof fn outside_both_halves(gap: u16, left: u16, right: u16) {
  claim mul(point(gap) ^ 1, mul(point(gap), left)) ^ mul(point(gap), mul(point(gap ^ 1), right))
    == mul(point(gap >> 1), left ^ right)

  neighbors_multiply(gap)
  swaps(point(gap ^ 1), point(gap), left)
  associates(point(gap), point(gap ^ 1), left)
  associates(point(gap), point(gap ^ 1), right)
  distributes(point(gap >> 1), left, right)
}

pub spec fn is_block(depth: Int, block: Int) -> Bool {
  0 <= depth <= 16 and 0 <= block < span(16 - depth)
}

pub proof fn halves_are_blocks(depth: Int, block: u16) {
  require depth > 0, is_block(depth, block)

  claim block <<% 1 == 2 * block and (block <<% 1) ^ 1 == 2 * block + 1
  claim is_block(depth - 1, 2 * block + 1)
}

proof fn value_outside(values: [u16], depth: Int, block: u16, x: u16) {
  require is_block(depth, block), values.size == span(depth), block_of(x, depth) != block
  decreases depth

  claim value(coefficients_of(values, depth, block), depth, x)
    == mul(point(block_of(x, depth) ^ block), fraction_sum(values, block * span(depth), x))

  if depth == 0 {
    prove fraction_sum(values, block, x) == fraction(values[0], block, x)
    cancels(point(x ^ block), values[0])
    return
  }

  below = depth - 1
  left = block <<% 1
  gap = block_of(x, below) ^ left
  halves_are_blocks(depth, block)
  prove gap >> 1 == block_of(x, depth) ^ block and gap ^ 1 == block_of(x, below) ^ (left ^ 1)
  value_outside(lower(values), below, left, x)
  value_outside(upper(values), below, left ^ 1, x)
  halves_blend(
    coefficients_of(lower(values), below, left),
    coefficients_of(upper(values), below, left ^ 1),
    below,
    left,
    x,
  )
  block_splits(values, depth, block, x)
  outside_both_halves(
    gap,
    fraction_sum(lower(values), left * span(below), x),
    fraction_sum(upper(values), (left ^ 1) * span(below), x),
  )
}

proof fn block_splits(values: [u16], depth: Int, block: u16, x: u16) {
  spec left = block <<% 1

  require depth > 0, is_block(depth, block), values.size == span(depth)

  claim fraction_sum(values, block * span(depth), x)
    == fraction_sum(lower(values), left * span(depth - 1), x)
      ^ fraction_sum(upper(values), (left ^ 1) * span(depth - 1), x)

  halves_are_blocks(depth, block)
  prove left * span(depth - 1) == block * span(depth)
  prove (left ^ 1) * span(depth - 1) == block * span(depth) + values.size / 2
  fractions_split(values, block * span(depth), values.size / 2, x)
}

proof fn is_left_or_right(half: u16, block: u16) {
  spec left = block <<% 1

  require half >> 1 == block

  claim if half & 1 == 0 {
    half == left and half ^ left == 0 and half ^ (left ^ 1) == 1
  } else {
    half == left ^ 1 and half ^ left == 1
  }
}

proof fn inside_a_half(left: [u16], right: [u16], depth: Int, left_block: u16, x: u16) {
  spec high = added(right, left, 1)
  spec whole = added(left, high, point(left_block)) + high
  spec gap = block_of(x, depth) ^ left_block
  spec own = if gap == 0 { left } else { right }

  require depth >= 0, left.size == span(depth), right.size == left.size, gap <= 1

  claim value(whole, depth + 1, x) == value(own, depth, x)
  claim slope(whole, depth + 1, x)
    == slope(own, depth, x) ^ value(left, depth, x) ^ value(right, depth, x)

  halves_blend(left, right, depth, left_block, x)
  blend_picks(gap, value(left, depth, x), value(right, depth, x))
  blend_picks(gap, slope(left, depth, x), slope(right, depth, x))
}

proof fn blend_picks(gap: u16, left: u16, right: u16) {
  require gap <= 1

  claim mul(point(gap) ^ 1, left) ^ mul(point(gap), right) == if gap == 0 { left } else { right }

  neighbors_multiply(0)
  units(left)
  units(right)
}

proof fn slope_at_zero(values: [u16], depth: Int, block: u16, x: u16) {
  spec coefficients = coefficients_of(values, depth, block)

  require is_block(depth, block), values.size == span(depth), block_of(x, depth) == block
  require values[offset(x, depth)] == 0
  decreases depth

  claim value(coefficients, depth, x) == 0
  claim slope(coefficients, depth, x) == fraction_sum(values, block * span(depth), x)

  if depth == 0 {
    prove fraction_sum(values, block, x) == fraction(values[0], block, x)
    units(inverse(point(x ^ block)))
    return
  }

  below = depth - 1
  left_block = block <<% 1
  left = coefficients_of(lower(values), below, left_block)
  right = coefficients_of(upper(values), below, left_block ^ 1)
  halves_are_blocks(depth, block)
  block_splits(values, depth, block, x)
  is_left_or_right(block_of(x, below), block)
  inside_a_half(left, right, below, left_block, x)
  prove point(1) == 1 by { neighbors_multiply(0) }
  left_sum = fraction_sum(lower(values), left_block * span(below), x)
  right_sum = fraction_sum(upper(values), (left_block ^ 1) * span(below), x)
  if block_of(x, below) & 1 == 0 {
    slope_at_zero(lower(values), below, left_block, x)
    value_outside(upper(values), below, left_block ^ 1, x)
    units(right_sum)
    prove value(right, below, x) == right_sum
    prove slope(coefficients, depth, x) == left_sum ^ value(left, below, x) ^ right_sum
  } else {
    value_outside(lower(values), below, left_block, x)
    slope_at_zero(upper(values), below, left_block ^ 1, x)
    units(left_sum)
    prove value(left, below, x) == left_sum
    prove slope(coefficients, depth, x) == right_sum ^ left_sum ^ value(right, below, x)
  }

  prove slope(coefficients, depth, x) == left_sum ^ right_sum
}

proof fn product_rule(s: u16, low: u16, low_slope: u16, high: u16, high_slope: u16) {
  claim ((low ^ low_slope) ^ mul(1, high)) ^ mul(s, high ^ high_slope)
    == (low ^ mul(s, high)) ^ (low_slope ^ mul(s, high_slope) ^ high)

  units(high)
  distributes(s, high, high_slope)
}

proof fn derivative_is_added(coefficients: [u16], depth: Int, x: u16) {
  require depth >= 0, coefficients.size == span(depth)
  decreases depth

  claim value(plus_derivative(coefficients, depth), depth, x)
    == value(coefficients, depth, x) ^ slope(coefficients, depth, x)

  if depth == 0 { return }

  below = depth - 1
  low = lower(coefficients)
  high = upper(coefficients)
  derivative_is_added(low, below, x)
  derivative_is_added(high, below, x)
  of_halves(added(plus_derivative(low, below), high, 1), plus_derivative(high, below), below, x)
  is_linear(plus_derivative(low, below), high, 1, below, x)
  product_rule(
    point(block_of(x, below)),
    value(low, below, x),
    slope(low, below, x),
    value(high, below, x),
    slope(high, below, x),
  )
}

proof fn right_butterfly(t: u16, low: u16, high: u16) {
  claim high ^ mul(1, low ^ mul(t, high)) == low ^ mul(t ^ 1, high)

  distributes(high, t, 1)
  units(high)
  units(low ^ mul(t, high))
}

proof fn values_are_right(coefficients: [u16], depth: Int, block: u16, x: u16) {
  require depth >= 0, coefficients.size == span(depth), block_of(x, depth) == block
  decreases depth

  claim values_of(coefficients, depth, block)[offset(x, depth)] == value(coefficients, depth, x)

  if depth == 0 { return }

  below = depth - 1
  left_block = block <<% 1
  high = upper(coefficients)
  left = added(lower(coefficients), high, point(left_block))
  is_left_or_right(block_of(x, below), block)
  is_linear(lower(coefficients), high, point(left_block), below, x)
  if block_of(x, below) & 1 == 0 {
    values_are_right(left, below, left_block, x)
  } else {
    values_are_right(added(high, left, 1), below, left_block ^ 1, x)
    is_linear(high, left, 1, below, x)
    neighbors_multiply(left_block)
    right_butterfly(point(left_block), value(lower(coefficients), below, x), value(high, below, x))
  }
}

pub proof fn passes_sum_fractions(weights: [u16], depth: Int, x: u16) {
  require 0 <= depth <= 16, weights.size == span(depth), x < weights.size, weights[x] == 0

  claim values_of(plus_derivative(coefficients_of(weights, depth, 0), depth), depth, 0)[x]
    == fraction_sum(weights, 0, x)

  coefficients = coefficients_of(weights, depth, 0)
  in_first_block(x, depth)
  slope_at_zero(weights, depth, 0, x)
  derivative_is_added(coefficients, depth, x)
  values_are_right(plus_derivative(coefficients, depth), depth, 0, x)
}
