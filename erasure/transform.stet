// The additive Fourier transform of Lin, Chung and Han ("Novel Polynomial Basis and Its Application
// to Reed-Solomon Erasure Codes", 2014), on rows of symbols.
//
// It converts between a polynomial's values at the first 2^n points and its coefficients in their
// basis, in n passes. The points come from a Cantor basis, which makes each block's factor a point
// too, and leaves no factors at all in the derivative.

part proofs/transform

import ./field { add, add_multiple, is_sum, sum_is_added, point, points }
import ./proofs/blocks { span, span_is_shift }
import ./proofs/columns { Lane, added_in_lane, column, columns_join, is_added }
import ./proofs/fourier {
  coefficients_of, fraction_sum, halves_are_blocks, is_block, lower, passes_sum_fractions,
  plus_derivative, upper, values_of,
}

// How many times a block of rows can be halved. An index has 16 bits, so no recursion here goes
// deeper than that.
pub type Depth = Int where 0 <= it <= 16

// Takes a polynomial's value at each of the first 2^depth points. Wherever that's 0, it leaves the
// value of the polynomial's derivative. The other rows are left with nothing of use.
pub fn differentiate_at_zeros(edit rows: [u8], width: Size, depth: Depth) {
  require width > 0, rows.size == (1 << depth) * width, width % 2 == 0 or depth <= 8

  claim never panics except ["deep recursion"]
  claim every lane: Lane {
    if lane.suits(width, span(depth) - 1) {
      has_fraction_sums(column(rows, lane), column(old rows, lane))
    }
  }

  proof span_is_shift(depth)
  to_coefficients(edit rows, width, depth, 0)
  spec coefficients = rows
  add_derivative(edit rows, width, depth)
  spec derived = rows
  to_values(edit rows, width, depth, 0)
  proof passes_follow(old rows, coefficients, derived, rows, width, depth)
}

// Whether `sums` has the sum of weight / (x - p) at each point x whose own weight is 0.
pub spec fn has_fraction_sums(sums: [u16], weights: [u16]) -> Bool {
  sums.size == weights.size and every x: u16 {
    if x < weights.size and weights[x] == 0 { sums[x] == fraction_sum(weights, 0, x) }
  }
}

// Whether so many bytes are a block's rows, with symbols that are large enough for its points.
spec fn are_rows(size: Int, width: Int, depth: Int, block: Int) -> Bool {
  width > 0
    and is_block(depth, block)
    and size == span(depth) * width
    and (width % 2 == 0 or last_index(depth, block) < 256)
}

// `block` is the position of `rows` among the blocks of its size. These go depth first, so that a
// block is finished while it's in the cache.
fn to_coefficients(edit rows: [u8], width: Size, depth: Depth, block: u16) {
  proved require are_rows(rows.size, width, depth, block)
  decreases depth

  claim never panics except ["deep recursion"]
  claim are_coefficients(rows, old rows, width, depth, block)

  if depth == 0 { return }

  half = rows.size / 2
  proof halves_are_rows(rows.size, width, depth, block)
  to_coefficients(edit rows[..half], width, depth - 1, 2 * block)
  spec left = rows[..half]
  to_coefficients(edit rows[half..], width, depth - 1, 2 * block + 1)
  spec right = rows[half..]
  add(edit rows[half..], rows[..half])
  add_multiple(edit rows[..half], rows[half..], points[2 * block], width)
  proof coefficients_join(rows, old rows, left, right, width, depth, block)
}

// This adds the derivative to the polynomial, which is easier to do in place than to replace it.
fn add_derivative(edit rows: [u8], width: Size, depth: Depth) {
  proved require width > 0, rows.size == span(depth) * width
  decreases depth

  claim never panics except ["deep recursion"]
  claim has_derivative(rows, old rows, width, depth)

  if depth == 0 { return }

  half = rows.size / 2
  add_derivative(edit rows[..half], width, depth - 1)
  spec low = rows[..half]
  add(edit rows[..half], rows[half..])
  add_derivative(edit rows[half..], width, depth - 1)
  proof derivatives_join(rows, old rows, low, width, depth)
}

fn to_values(edit rows: [u8], width: Size, depth: Depth, block: u16) {
  proved require are_rows(rows.size, width, depth, block)
  decreases depth

  claim never panics except ["deep recursion"]
  claim are_values(rows, old rows, width, depth, block)

  if depth == 0 { return }

  half = rows.size / 2
  proof halves_are_rows(rows.size, width, depth, block)
  add_multiple(edit rows[..half], rows[half..], points[2 * block], width)
  spec left = rows[..half]
  add(edit rows[half..], rows[..half])
  spec right = rows[half..]
  to_values(edit rows[..half], width, depth - 1, 2 * block)
  to_values(edit rows[half..], width, depth - 1, 2 * block + 1)
  proof values_join(rows, old rows, left, right, width, depth, block)
}
