// The field as its definition gives it, with no tables, for other tests to compare against.

fn byte_product(a: Int, b: Int) -> Int {
  var product = 0
  for bit in 0..8 {
    if (b >> bit) & 1 == 1 { product ^= a << bit }
  }

  for bit in reverse 0..8 {
    if (product >> (bit + 8)) & 1 == 1 { product ^= 0x11d << bit }
  }

  product
}

pub fn product(a: Int, b: Int) -> Int {
  ones = byte_product(a % 256, b % 256)
  ys = byte_product(a / 256, b % 256) ^ byte_product(a % 256, b / 256)
  squares = byte_product(a / 256, b / 256)
  (ones ^ byte_product(squares, 0x20)) + 256 * (ys ^ squares)
}
