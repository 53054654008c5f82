// The additive Fourier transform of Lin, Chung and Han ("Novel Polynomial Basis and Its Application
// to Reed-Solomon Erasure Codes", 2014), on rows of symbols.
//
// It converts between a polynomial's values at the first 2^n points and its coefficients in their
// basis, in n passes. The points come from a Cantor basis, which makes each block's factor a point
// too, and leaves no factors at all in the derivative.

import ./field { add_multiple, points }

// Takes a polynomial's value at each of the first 2^n points. Wherever that's 0, it leaves the
// value of the polynomial's derivative. The other rows are left with nothing of use.
pub fn differentiate_at_zeros(edit rows: [u8], width: Size) {
  require width > 0, (rows.size / width).is_power_of_two(), rows.size % width == 0

  to_coefficients(edit rows, width, 0)

  // This adds the derivative to the polynomial, which is easier to do in place than to replace it.
  for row in 1..rows.size / width {
    size = (1 << row.trailing_zeros()) * width
    at = row * width
    add(edit rows[at - size..at], rows[at..at + size])
  }

  to_values(edit rows, width, 0)
}

// `block` is the position of `rows` among the blocks of its size. These go depth first, so that a
// block is finished while it's in the cache.
fn to_coefficients(edit rows: [u8], width: Size, block: Size) {
  require width > 0
  decreases rows.size

  if rows.size <= width { return }

  half = rows.size / 2
  to_coefficients(edit rows[..half], width, 2 * block)
  to_coefficients(edit rows[half..], width, 2 * block + 1)
  add(edit rows[half..], rows[..half])
  add_multiple(edit rows[..half], rows[half..], points[2 * block], width)
}

fn to_values(edit rows: [u8], width: Size, block: Size) {
  require width > 0
  decreases rows.size

  if rows.size <= width { return }

  half = rows.size / 2
  add_multiple(edit rows[..half], rows[half..], points[2 * block], width)
  add(edit rows[half..], rows[..half])
  to_values(edit rows[..half], width, 2 * block)
  to_values(edit rows[half..], width, 2 * block + 1)
}

simd fn add(edit to: [u8], from: [u8]) {
  require to.size == from.size

  for at in 0..to.size { to[at] ^= from[at] }
}

// The Walsh-Hadamard transform, which turns a convolution over XOR into a product. Doing it twice
// multiplies each number by the size of the list.
pub fn hadamard(edit numbers: [Int]) {
  require numbers.size.is_power_of_two()

  for level in 0..numbers.size.trailing_zeros() {
    half = 1 << level
    for start in 0..numbers.size by 2 * half {
      for at in start..start + half {
        (numbers[at], numbers[at + half]) =
          (numbers[at] + numbers[at + half], numbers[at] - numbers[at + half])
      }
    }
  }
}
