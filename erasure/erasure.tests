import random
import ../tests/helpers/plain_field
import ./field

// The rows of the packets in `indexes`, for some polynomials, worked out by Horner's rule.
fn rows_at(indexes: [u16], polynomials: [List<Int>], symbol_size: Int) -> List<u8> {
  var rows = List<u8>()
  for index in indexes {
    values = polynomials.map(coefficients => value_at(coefficients, field.points[index]))
    rows.append(values.map(value => u8(value % 256)))
    if symbol_size == 2 { rows.append(values.map(value => u8(value / 256))) }
  }

  rows
}

fn value_at(coefficients: [Int], x: Int) -> Int {
  var value = 0
  for coefficient in coefficients { value = plain_field.product(value, x) ^ coefficient }
  value
}

// Picks packets and polynomials at random, and expects the known packets to give the wanted ones.
fn expect_interpolation(seed: u64, packet_count: Int, known_count: Int, wanted_count: Int) {
  var rng = random.new(seed), indexes = List.filled_by(packet_count, index => u16(index))
  rng.shuffle(edit indexes)
  known = indexes[..known_count]
  wanted = indexes[known_count..known_count + wanted_count]

  symbol_size = if packet_count > 256 { 2 } else { 1 }
  polynomials =
    List.filled_by(3, _ => List.filled_by(known_count, _ => rng.below(256.pow(symbol_size))))
  rows = rows_at(known, polynomials, symbol_size)
  expected = rows_at(wanted, polynomials, symbol_size)
  width = 3 * symbol_size
  expect interpolate(known, rows, wanted, width) == expected
  expect by_direct_sums(known, rows, wanted, width) == expected
  expect by_transform(known, rows, wanted, width, (packet_count - 1).bit_width()) == expected
}

test "any rows give all the others, in a small code" (seed: u64) {
  for packet_count in 1..=9 {
    for known_count in 1..=packet_count {
      expect_interpolation(seed, packet_count, known_count, packet_count - known_count)
    }
  }
}

test "any rows give others, in a large code" {
  expect_interpolation(1, each(255, 256, 257, 65_535), each(1, 2, 40), 30)
}

expect interpolate([0, 1], [], [2], 0) == []
