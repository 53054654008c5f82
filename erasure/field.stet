// Arithmetic for the erasure code, in GF(2^16). To add or subtract is to XOR.
//
// An element is a pair of bytes, low + high * y. The bytes are GF(2^8) with the polynomial 0x11d,
// and y * y = y + 0x20. So the elements below 256 are a field of their own, and a code of up to 256
// packets stays within single bytes.

part proofs/field, proofs/field_rows

import ./proofs/columns {
  Lane, added_by_rows, is_added, is_row_added, other_rows_stay, row_of, symbol,
}

const y_squared_low: u8 = 0x20

// The number of elements that aren't 0, at which logarithms wrap around.
const order = 65_535

fn doubled(byte: u8) -> u8 {
  (byte <<% 1) ^ (if byte >= 0x80 { 0x1d } else { 0 })
}

fn byte_product(a: u8, b: u8) -> u8 {
  var product: u8 = 0, shifted = a
  for bit in 0..8 {
    if (b >> bit) & 1 == 1 { product ^= shifted }
    shifted = doubled(shifted)
  }

  product
}

// For each factor, its products with each value of a byte's low four bits, and of its high four.
type Nibbles { low: [u8; 16], high: [u8; 16] }

// The build checks each table here against its type, and that's all that the proofs know of it.
type NibbleTable = List<Nibbles>
  where it.size == 256,
    every a in 0..256 {
      every b in 0..256 { it[a].times(u8(b)) == byte_product(u8(a), u8(b)) }
    }

const nibbles: NibbleTable = List.filled_by(256, factor => nibbles_of(u8(factor)))

fn nibbles_of(factor: u8) -> Nibbles {
  var products = Nibbles { low: [0; 16], high: [0; 16] }
  for n in 0..16 {
    products.low[n] = byte_product(factor, u8(n))
    products.high[n] = byte_product(factor, u8(n << 4))
  }

  products
}

fn Nibbles.times(self, byte: u8) -> u8 { @low[byte & 15] ^ @high[byte >> 4] }

fn times(a: u8, b: u8) -> u8 { nibbles[a].times(b) }

fn product(a: u16, b: u16) -> u16 {
  [a_low, a_high] = a.le_bytes()
  [b_low, b_high] = b.le_bytes()
  low = times(a_low, b_low) ^ times(times(a_high, y_squared_low), b_high)
  high = times(a_high, b_low) ^ times(a_low ^ a_high, b_high)
  u16(low) | (u16(high) << 8)
}

// Every element but 0 is a power of this one.
const generator: u16 = 0x0104

// The generator's powers, by their logarithms.
const powers: Powers = list_powers()

type Powers = List<u16>
  where it.size == order,
    it[0] == 1,
    every log in 0..order { it[(log + 1) % order] == product(it[log], generator) }

fn list_powers() -> List<u16> {
  var list: List<u16> = [1]
  for at in 1..order { list.push(product(list[at - 1], generator)) }
  list
}

// A Cantor basis: each element x, after the first, has x * x + x equal to the one before it.
const basis: [u16; 16] = [
  0x0001, 0x00d6, 0x0098, 0x0092, 0x0056, 0x00c8, 0x0058, 0x00e6,
  0x0176, 0xd6aa, 0x9846, 0x92fc, 0x5630, 0xc82a, 0x588a, 0xe670,
]

// The element that stands for each packet's index, which is the sum of the basis elements that the
// index's bits pick. So `points[i] ^ points[j]` is `points[i ^ j]`, and the first 256 are bytes.
pub const points: Points = list_points()

pub type Points = List<u16>
  where it.size == 65_536,
    every index in 0..65_536 {
      it[index] == basis_sum(u16(index))
        and (it[index] == 0) == (index == 0)
        and (index >= 256 or it[index] < 256)
        and product(it[index], it[index] ^ 1) == it[index / 2]
    }

fn basis_sum(index: u16) -> u16 {
  var sum: u16 = 0
  for bit in 0..16 {
    if (index >> bit) & 1 == 1 { sum ^= basis[bit] }
  }

  sum
}

fn list_points() -> List<u16> {
  var list: List<u16> = [0]
  for element in basis { list.append(list.map(sum => sum ^ element)) }
  list
}

const logs: Logs = list_logs()

type Logs = List<u16>
  where it.size == 65_536,
    every element in 1..65_536 { powers[Int(it[element]) % order] == element }

fn list_logs() -> List<u16> {
  var list = List.filled(order + 1, u16(0))
  for log, element in powers { list[element] = u16(log) }
  list
}

// The logarithm of each point. Point 0 has none, and gets 0 so that products leave it out.
const point_logs: PointLogs = points.map(element => logs[element])

type PointLogs = List<u16>
  where it.size == 65_536,
    it[0] == 0,
    every index in 1..65_536 { powers[Int(it[index]) % order] == points[index] }

pub fn point_log(index: u16) -> u16 {
  claim never panics
  claim result == log_at(index)

  point_logs[index]
}

// Returns the element with this logarithm.
pub fn power(log: Int) -> u16 {
  claim never panics
  claim result == antilog(log)

  powers[log.floor_mod(order)]
}

pub simd fn add(edit to: [u8], from: [u8]) {
  require to.size == from.size

  claim never panics
  claim is_sum(to, old to, from)

  for at in 0..to.size { to[at] ^= from[at] }
}

pub spec fn is_sum(sum: [u8], a: [u8], b: [u8]) -> Bool {
  opaque

  sum.size == a.size and b.size == a.size and every at in 0..sum.size { sum[at] == a[at] ^ b[at] }
}

// Adds `factor` times each row of `from` to the same row of `to`. A row is `width` bytes. Where its
// symbols are pairs, it has all their low bytes and then all their high bytes.
pub fn add_multiple(edit to: [u8], from: [u8], factor: u16, width: Size) {
  require to.size == from.size, width > 0
  require to.size % width == 0, factor < 256 or width % 2 == 0

  claim never panics
  claim is_added(to, old to, from, factor, width)

  [low, high] = factor.le_bytes()
  if high == 0 {
    add_byte_multiple(edit to, from, low)
    proof bytes_are_added(to, old to, from, low, width)
    return
  }

  count = to.size / width
  for row in 0..count {
    invariant every at in row..count { row_of(to, at, width) == row_of(old to, at, width) }

    spec before = to
    start = row * width
    add_pair_multiple(edit to[start..start + width], from[start..start + width], low, high)
    proof {
      other_rows_stay(to, before, count, row, width)
      row_is_added(
        row_of(to, row, width),
        row_of(before, row, width),
        row_of(from, row, width),
        factor,
      )
    }
  }

  proof added_by_rows(to, old to, from, factor, count, width)
}

fn add_pair_multiple(edit to: [u8], from: [u8], low: u8, high: u8) {
  require to.size == from.size, to.size % 2 == 0

  claim never panics
  claim has_pairs_added(to, old to, from, low, high)

  half = to.size / 2
  add_byte_multiple(edit to[..half], from[..half], low)
  add_byte_multiple(edit to[..half], from[half..], times(high, y_squared_low))
  add_byte_multiple(edit to[half..], from[..half], high)
  add_byte_multiple(edit to[half..], from[half..], low ^ high)
  proof times_is_mul(high, y_squared_low)
}

simd fn add_byte_multiple(edit to: [u8], from: [u8], factor: u8) {
  require to.size == from.size

  claim never panics
  claim has_bytes_added(to, old to, from, factor)

  low = nibbles[factor].low
  high = nibbles[factor].high
  for at in 0..to.size { to[at] ^= low[from[at] & 15] ^ high[from[at] >> 4] }
}
