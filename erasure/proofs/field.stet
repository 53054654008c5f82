// Why the products make a field, and what the tables hold.

part of field

// ## The bytes

spec fn byte_mul(a: u8, b: u8) -> u8 {
  opaque

  byte_product(a, b)
}

proof fn times_is_mul(a: u8, b: u8) { claim times(a, b) == byte_mul(a, b) }

proof fn bytes_commute(a: u8, b: u8) {
  claim byte_mul(a, b) == byte_mul(b, a)

  prove byte_product(a, b) == byte_product(b, a) by bits
}

proof fn bytes_double(a: u8, b: u8) {
  claim byte_mul(a, doubled(b)) == doubled(byte_mul(a, b))

  prove byte_product(a, doubled(b)) == doubled(byte_product(a, b)) by bits
}

proof fn byte_units(a: u8) {
  claim byte_mul(a, 0) == 0 and byte_mul(0, a) == 0 and byte_mul(a, 1) == a
}

proof fn bytes_distribute(a: u8, b: u8, c: u8) {
  claim byte_mul(a, b ^ c) == byte_mul(a, b) ^ byte_mul(a, c)
  claim byte_mul(b ^ c, a) == byte_mul(b, a) ^ byte_mul(c, a)

  bytes_commute(a, b ^ c)
}

proof fn byte_mul_by_halves(a: u8, b: u8) {
  claim byte_mul(a, b) == doubled(byte_mul(a, b >> 1)) ^ (if b & 1 == 1 { a } else { 0 })
}

proof fn bytes_associate(a: u8, b: u8, c: u8) {
  decreases c

  claim byte_mul(byte_mul(a, b), c) == byte_mul(a, byte_mul(b, c))

  byte_units(a)
  if c == 0 {
    byte_units(b)
    byte_units(byte_mul(a, b))
  } else {
    bytes_associate(a, b, c >> 1)
    byte_mul_by_halves(byte_mul(a, b), c)
    bytes_distribute(a, doubled(byte_mul(b, c >> 1)), if c & 1 == 1 { b } else { 0 })
    bytes_double(a, byte_mul(b, c >> 1))
  }
}

// ## Pairs of bytes

pub spec fn pair(low: u8, high: u8) -> u16 { u16(low) | (u16(high) <<% 8) }
spec fn low_of(a: u16) -> u8 { u8.wrap(a) }
spec fn high_of(a: u16) -> u8 { u8.wrap(a >> 8) }

pub spec fn mul(a: u16, b: u16) -> u16 {
  opaque

  scaled(low_of(a), b) ^ scaled(high_of(a), times_y(b))
}

spec fn scaled(byte: u8, b: u16) -> u16 {
  opaque

  claim low_of(result) == byte_mul(byte, low_of(b))
    and high_of(result) == byte_mul(byte, high_of(b))

  pair(byte_mul(byte, low_of(b)), byte_mul(byte, high_of(b)))
}

spec fn times_y(b: u16) -> u16 {
  opaque

  claim low_of(result) == byte_mul(y_squared_low, high_of(b))
    and high_of(result) == low_of(b) ^ high_of(b)

  pair(byte_mul(y_squared_low, high_of(b)), low_of(b) ^ high_of(b))
}

proof fn same_bytes(a: u16, b: u16) {
  require low_of(a) == low_of(b), high_of(a) == high_of(b)

  claim a == b
}

proof fn bytes_of_sum(a: u16, b: u16) {
  claim low_of(a ^ b) == low_of(a) ^ low_of(b) and high_of(a ^ b) == high_of(a) ^ high_of(b)
}

proof fn scaled_distributes(byte: u8, b: u16, c: u16) {
  claim scaled(byte, b ^ c) == scaled(byte, b) ^ scaled(byte, c)

  bytes_of_sum(b, c)
  bytes_of_sum(scaled(byte, b), scaled(byte, c))
  bytes_distribute(byte, low_of(b), low_of(c))
  bytes_distribute(byte, high_of(b), high_of(c))
}

proof fn times_y_distributes(b: u16, c: u16) { claim times_y(b ^ c) == times_y(b) ^ times_y(c) }

proof fn bytes_swap(a: u8, b: u8, c: u8) {
  claim byte_mul(a, byte_mul(b, c)) == byte_mul(b, byte_mul(a, c))

  bytes_associate(a, b, c)
  bytes_commute(a, b)
}

proof fn scales_swap(a: u8, b: u8, c: u16) {
  claim scaled(a, scaled(b, c)) == scaled(b, scaled(a, c))

  bytes_swap(a, b, low_of(c))
  bytes_swap(a, b, high_of(c))
}

proof fn scale_and_y_swap(a: u8, c: u16) {
  claim scaled(a, times_y(c)) == times_y(scaled(a, c))

  bytes_swap(a, y_squared_low, high_of(c))
  bytes_distribute(a, low_of(c), high_of(c))
}

proof fn scale_and_mul_swap(byte: u8, b: u16, c: u16) {
  claim scaled(byte, mul(b, c)) == mul(b, scaled(byte, c))

  scaled_distributes(byte, scaled(low_of(b), c), scaled(high_of(b), times_y(c)))
  scales_swap(byte, low_of(b), c)
  scale_and_y_swap(byte, c)
}

proof fn y_and_mul_swap(b: u16, c: u16) {
  claim times_y(mul(b, c)) == mul(b, times_y(c))

  times_y_distributes(scaled(low_of(b), c), scaled(high_of(b), times_y(c)))
  scale_and_y_swap(low_of(b), c)
}

// A product's bytes, as `product` and `add_multiple` work them out.
proof fn bytes_of_product(a: u16, b: u16) {
  claim low_of(mul(a, b))
    == byte_mul(low_of(a), low_of(b)) ^ byte_mul(byte_mul(high_of(a), y_squared_low), high_of(b))
  claim high_of(mul(a, b))
    == byte_mul(high_of(a), low_of(b)) ^ byte_mul(low_of(a) ^ high_of(a), high_of(b))

  bytes_associate(high_of(a), y_squared_low, high_of(b))
  bytes_distribute(high_of(a), low_of(b), high_of(b))
  bytes_distribute(high_of(b), low_of(a), high_of(a))
}

proof fn product_is_mul(a: u16, b: u16) {
  claim product(a, b) == mul(a, b)

  bytes_of_product(a, b)
  times_is_mul(low_of(a), low_of(b))
  times_is_mul(high_of(a), y_squared_low)
  times_is_mul(byte_mul(high_of(a), y_squared_low), high_of(b))
  times_is_mul(high_of(a), low_of(b))
  times_is_mul(low_of(a) ^ high_of(a), high_of(b))
}

pub proof fn commutes(a: u16, b: u16) {
  claim mul(a, b) == mul(b, a)

  bytes_of_product(a, b)
  bytes_of_product(b, a)
  bytes_distribute(high_of(a), low_of(b), high_of(b))
  bytes_commute(low_of(a), low_of(b))
  bytes_commute(low_of(a), high_of(b))
  bytes_commute(high_of(a), low_of(b))
  bytes_commute(high_of(a), high_of(b))
  bytes_commute(high_of(a), byte_mul(high_of(b), y_squared_low))
  bytes_commute(high_of(b), byte_mul(high_of(a), y_squared_low))
  bytes_swap(high_of(a), high_of(b), y_squared_low)
}

pub proof fn distributes(a: u16, b: u16, c: u16) {
  claim mul(a, b ^ c) == mul(a, b) ^ mul(a, c)
  claim mul(b ^ c, a) == mul(b, a) ^ mul(c, a)

  prove mul(a, b ^ c) == mul(a, b) ^ mul(a, c) by {
    unfold mul(a, b ^ c)
    unfold mul(a, b)
    unfold mul(a, c)
    times_y_distributes(b, c)
    scaled_distributes(low_of(a), b, c)
    scaled_distributes(high_of(a), times_y(b), times_y(c))
  }

  commutes(a, b ^ c)
}

pub proof fn swaps(a: u16, b: u16, c: u16) {
  claim mul(a, mul(b, c)) == mul(b, mul(a, c))

  distributes(b, scaled(low_of(a), c), scaled(high_of(a), times_y(c)))
  scale_and_mul_swap(high_of(a), b, times_y(c))
  y_and_mul_swap(b, c)
}

pub proof fn associates(a: u16, b: u16, c: u16) {
  claim mul(mul(a, b), c) == mul(a, mul(b, c))

  commutes(mul(a, b), c)
  swaps(c, a, b)
}

pub proof fn units(a: u16) {
  claim mul(a, 0) == 0 and mul(0, a) == 0 and mul(a, 1) == a and mul(1, a) == a

  bytes_of_product(a, 0)
  bytes_of_product(a, 1)
  byte_units(high_of(a))
  byte_units(low_of(a) ^ high_of(a))
  same_bytes(mul(a, 1), a)
  commutes(a, 0)
}

// A byte multiplies each byte of a pair separately.
proof fn byte_times_pair(a: u8, b: u16) {
  claim low_of(mul(a, b)) == byte_mul(a, low_of(b))
    and high_of(mul(a, b)) == byte_mul(a, high_of(b))

  byte_units(low_of(b))
}

pub proof fn product_of_bytes(a: u16, b: u16) {
  claim if a < 256 and b < 256 { mul(a, b) < 256 }
}

// ## Logarithms and inverses

pub spec fn antilog(log: Int) -> u16 {
  opaque

  powers[log.floor_mod(order)]
}

proof fn next_antilog(log: Int) {
  claim antilog(log + 1) == mul(antilog(log), generator)

  at = log.floor_mod(order)
  prove powers[(at + 1) % order] == product(powers[at], generator)
  product_is_mul(powers[at], generator)
}

proof fn small_logs_add(a: Int, b: Int) {
  require b >= 0
  decreases b

  claim antilog(a + b) == mul(antilog(a), antilog(b))

  if b == 0 {
    prove antilog(0) == 1
    units(antilog(a))
  } else {
    small_logs_add(a, b - 1)
    next_antilog(a + b - 1)
    next_antilog(b - 1)
    associates(antilog(a), antilog(b - 1), generator)
  }
}

pub proof fn logs_add(a: Int, b: Int) {
  claim antilog(a + b) == mul(antilog(a), antilog(b))

  small = b.floor_mod(order)
  small_logs_add(a, small)
  prove antilog(b) == antilog(small)
  prove antilog(a + b) == antilog(a + small)
}

spec fn log_of(a: u16) -> Int {
  opaque

  claim a == 0 or antilog(result) == a

  log = Int(logs[a]) % order
  prove a == 0 or powers[log] == a
  prove log.floor_mod(order) == log
  unfold antilog(log)
  log
}

// Giving 0 an inverse of 0 lets a sum over 1 / (x - p) leave out p = x.
pub spec fn inverse(a: u16) -> u16 {
  opaque

  if a == 0 { 0 } else { antilog(-log_of(a)) }
}

pub proof fn inverts(a: u16) {
  claim if a == 0 { inverse(a) == 0 } else { mul(a, inverse(a)) == 1 and mul(inverse(a), a) == 1 }

  if a != 0 {
    prove antilog(0) == 1
    logs_add(log_of(a), -log_of(a))
    commutes(a, inverse(a))
  }
}

pub proof fn cancels(a: u16, b: u16) {
  require a != 0

  claim mul(a, mul(inverse(a), b)) == b and mul(inverse(a), mul(a, b)) == b

  inverts(a)
  associates(a, inverse(a), b)
  associates(inverse(a), a, b)
  units(b)
}

pub proof fn inverse_is_unique(a: u16, b: u16) {
  require mul(a, b) == 1

  claim a != 0 and b == inverse(a)

  units(b)
  cancels(a, b)
  units(inverse(a))
}

pub proof fn inverse_of_product(a: u16, b: u16) {
  require a != 0, b != 0

  claim mul(a, b) != 0 and inverse(mul(a, b)) == mul(inverse(a), inverse(b))

  associates(a, b, mul(inverse(a), inverse(b)))
  swaps(b, inverse(a), inverse(b))
  inverts(b)
  cancels(a, 1)
  inverse_is_unique(mul(a, b), mul(inverse(a), inverse(b)))
}

pub proof fn inverse_of_antilog(log: Int) {
  claim antilog(log) != 0 and antilog(-log) == inverse(antilog(log))

  prove antilog(0) == 1

  logs_add(log, -log)
  inverse_is_unique(antilog(log), antilog(-log))
}

pub proof fn inverse_of_byte(a: u16) {
  claim if a < 256 { inverse(a) < 256 }

  inverts(a)
  if 0 < a < 256 {
    high = high_of(inverse(a))
    byte_times_pair(low_of(a), inverse(a))
    byte_times_pair(low_of(a), high)
    byte_units(low_of(a))
    cancels(a, high)
    units(inverse(a))
  }
}

// ## Points

pub spec fn point(index: u16) -> u16 {
  opaque

  claim (result == 0) == (index == 0) and (index >= 256 or result < 256)

  points[index]
}

pub proof fn points_add(a: u16, b: u16) {
  claim point(a ^ b) == point(a) ^ point(b)

  prove basis_sum(a ^ b) == basis_sum(a) ^ basis_sum(b) by bits
  prove point(a) == basis_sum(a)
  prove point(b) == basis_sum(b)
  prove point(a ^ b) == basis_sum(a ^ b)
}

pub proof fn neighbors_multiply(index: u16) {
  claim point(index ^ 1) == point(index) ^ 1
  claim mul(point(index), point(index ^ 1)) == point(index >> 1)

  prove point(1) == 1

  points_add(index, 1)
  prove product(points[index], points[index] ^ 1) == points[index / 2]
  product_is_mul(point(index), point(index) ^ 1)
}

pub spec fn log_at(index: u16) -> u16 {
  opaque

  point_logs[index]
}

pub proof fn log_of_point(index: u16) {
  claim antilog(log_at(index)) == if index == 0 { 1 } else { point(index) }

  prove index == 0 or powers[Int(point_logs[index]) % order] == points[index]
}
