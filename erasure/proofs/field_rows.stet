// Why `add_multiple`'s passes over bytes multiply each symbol.

part of field

spec fn has_bytes_added(sum: [u8], to: [u8], from: [u8], factor: u8) -> Bool {
  sum.size == to.size
    and from.size == to.size
    and every at in 0..sum.size { sum[at] == to[at] ^ byte_mul(factor, from[at]) }
}

spec fn has_pairs_added(sum: [u8], to: [u8], from: [u8], low: u8, high: u8) -> Bool {
  half = sum.size / 2
  sum.size == to.size and from.size == to.size and every at in 0..half {
    sum[at]
        == to[at]
          ^ byte_mul(low, from[at])
          ^ byte_mul(byte_mul(high, y_squared_low), from[half + at])
      and sum[half + at]
        == to[half + at] ^ byte_mul(high, from[at]) ^ byte_mul(low ^ high, from[half + at])
  }
}

proof fn bytes_of_symbol(row: [u8], lane: Lane) {
  require lane.suits(row.size, 0)

  claim low_of(symbol(row, lane)) == row[lane.at]
  claim high_of(symbol(row, lane)) == if lane.is_pair { row[row.size / 2 + lane.at] } else { 0 }
}

proof fn symbol_is_added(sum: [u8], to: [u8], from: [u8], factor: u16, lane: Lane) {
  spec term = mul(factor, symbol(from, lane))

  require lane.suits(sum.size, factor)
  require if factor < 256 {
    has_bytes_added(sum, to, from, low_of(factor))
  } else {
    has_pairs_added(sum, to, from, low_of(factor), high_of(factor))
  }

  claim symbol(sum, lane) == symbol(to, lane) ^ term

  bytes_of_symbol(sum, lane)
  bytes_of_symbol(to, lane)
  bytes_of_symbol(from, lane)
  bytes_of_sum(symbol(to, lane), term)
  if factor < 256 {
    byte_times_pair(low_of(factor), symbol(from, lane))
    byte_units(low_of(factor))
  } else {
    bytes_of_product(factor, symbol(from, lane))
  }

  same_bytes(symbol(sum, lane), symbol(to, lane) ^ term)
}

proof fn row_is_added(sum: [u8], to: [u8], from: [u8], factor: u16) {
  require if factor < 256 {
    has_bytes_added(sum, to, from, low_of(factor))
  } else {
    has_pairs_added(sum, to, from, low_of(factor), high_of(factor))
  }

  claim is_row_added(sum, to, from, factor, sum.size)

  prove every lane: Lane {
    if lane.suits(sum.size, factor) {
      symbol(sum, lane) == symbol(to, lane) ^ mul(factor, symbol(from, lane))
    }
  } by {
    symbol_is_added(sum, to, from, factor, lane)
  }
}

proof fn bytes_are_added(sum: [u8], to: [u8], from: [u8], factor: u8, width: Int) {
  require width > 0, sum.size % width == 0, has_bytes_added(sum, to, from, factor)

  claim is_added(sum, to, from, factor, width)

  count = sum.size / width
  prove every at in 0..count {
    is_row_added(
      row_of(sum, at, width),
      row_of(to, at, width),
      row_of(from, at, width),
      factor,
      width,
    )
  } by {
    row_is_added(row_of(sum, at, width), row_of(to, at, width), row_of(from, at, width), factor)
  }

  added_by_rows(sum, to, from, factor, count, width)
}

pub proof fn sum_is_added(sum: [u8], to: [u8], from: [u8], width: Int) {
  require width > 0, sum.size % width == 0, is_sum(sum, to, from)

  claim is_added(sum, to, from, 1, width)

  bytes_are_added(sum, to, from, 1, width)
}
