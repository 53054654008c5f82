// Sums over XOR for every index at once, by the Walsh-Hadamard transform.

part proofs/convolution

import ./proofs/blocks {
  block_of, blocks_add, in_first_block, offset, span, span_is_shift, sum_stays_in_block,
}
import ./proofs/polynomials { are_distinct }
import ./transform { Depth }

// For each x below 2^depth, returns the sum of `numbers[x ^ p]` over each p in `known`.
pub fn sums_over(known: [u16], numbers: [u16], depth: Depth) -> List<Int> {
  require numbers.size == 1 << depth
  proved require are_distinct(known), every p in known { p < numbers.size }

  claim never panics except ["deep recursion"]
  claim result.size == numbers.size
  claim every x: u16 {
    if x < numbers.size { result[x] == sum_over(known, numbers, x) }
  }

  proof span_is_shift(depth)
  var sums = List.filled(numbers.size, 0), factors = numbers.map(number => Int(number))
  for at, p in known {
    invariant sums == marks(known[..at], numbers.size)

    sums[p] = 1
  }

  spec a = sums
  spec b = factors
  proof {
    stays_within(a, 1, depth)
    stays_within(b, 65_535, depth)
  }

  hadamard(edit sums, depth)
  hadamard(edit factors, depth)
  multiply(edit sums, factors)

  proof {
    convolves(sums, a, b, depth)
    convolution_fits(a, b, depth)
  }

  hadamard(edit sums, depth)
  prove every x: u16 {
    if x < numbers.size { sums[x] / numbers.size == sum_over(known, numbers, x) }
  } by {
    marks_select(known, numbers, b, depth, x)
    prove sums[x] == numbers.size * sum_over(known, numbers, x)
  }

  sums.map(sum => sum / numbers.size)
}

pub spec fn sum_over(known: [u16], numbers: [u16], x: u16) -> Int {
  p = known.last() else return 0
  sum_over(known[..known.size - 1], numbers, x) + (numbers.get(x ^ p) else 0)
}

fn multiply(edit numbers: [Int], factors: [Int]) {
  proved require numbers.size == factors.size,
    are_within(numbers, 1 << 16),
    are_within(factors, 1 << 32)

  claim never panics
  claim is_product(numbers, old numbers, factors)

  for at, factor in factors { numbers[at] *= factor }
}

// This turns a convolution over XOR into a product. Doing it twice multiplies each number by the
// size of the list.
fn hadamard(edit numbers: [Int], depth: Depth) {
  proved require numbers.size == span(depth), are_within(walsh(numbers, depth), 1 << 48)
  decreases depth

  claim never panics except ["deep recursion"]
  claim numbers == walsh(old numbers, depth)

  if depth == 0 { return }

  half = numbers.size / 2
  proof halves_fit(numbers, depth)  // No step overflows, since the answer doesn't.
  hadamard(edit numbers[..half], depth - 1)
  hadamard(edit numbers[half..], depth - 1)
  add_and_subtract(edit numbers[..half], edit numbers[half..])
}

fn add_and_subtract(edit low: [Int], edit high: [Int]) {
  require low.size == high.size
  proved require are_within(low, 1 << 48), are_within(high, 1 << 48)

  claim never panics
  claim low == plus(old low, old high) and high == minus(old low, old high)

  for at in 0..low.size {
    (low[at], high[at]) = (low[at] + high[at], low[at] - high[at])
  }
}
