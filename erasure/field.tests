import ../tests/helpers/plain_field

test "products agree with the definition" (a: u16, b: u16) {
  expect product(a, b) == plain_field.product(a, b)
}

test "the generator's powers are all the elements but 0" {
  expect Set.of(powers).size == order and not powers.has(0)
  expect product(powers[order - 1], generator) == 1
}

test "the basis is a Cantor basis" {
  expect basis[0] == 1
  for at in 1..16 {
    expect plain_field.product(basis[at], basis[at]) ^ Int(basis[at]) == basis[at - 1]
  }
}

test "the points are all different, and the first 256 are bytes" {
  expect Set.of(points).size == 65_536 and points[..256].all(element => element < 256)
  for at in 1..points.size { expect powers[point_logs[at]] == points[at] }
}

test "a row of bytes of any width is multiplied" (factor: u8) {
  width = each(1, 15, 16, 31, 32, 33, 64, 100, 300)
  from = List.filled_by(width, at => u8.wrap(at * 7 + 3))
  var to = List.filled_by(width, at => u8.wrap(at))
  add_multiple(edit to, from, factor, width)
  for at, byte in to {
    expect byte == (at % 256) ^ plain_field.product(from[at], factor)
  }
}

test "rows of pairs are multiplied" (factor: u16) {
  count = each(1, 17, 70)
  from = List.filled_by(4 * count, at => u8.wrap(at * 7 + 3))
  var to = List.filled(4 * count, u8(1))
  add_multiple(edit to, from, factor, 2 * count)
  for row in 0..2 {
    for low in 2 * count * row..2 * count * row + count {
      expected = 0x101 ^ plain_field.product(Int(from[low]) + 256 * Int(from[low + count]), factor)
      expect Int(to[low]) + 256 * Int(to[low + count]) == expected
    }
  }
}
