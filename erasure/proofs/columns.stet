// Rows of bytes, seen as columns of symbols. The erasure code treats each column separately, so its
// claims are about every column.

import ../field { mul, pair }

// Where one symbol is in each row. A row of pairs has all their low bytes, and then the high ones.
pub spec data Lane { width: Int, at: Int, is_pair: Bool }

// Whether the lane is in rows of this width, and its symbols are large enough for `highest`.
pub spec fn Lane.suits(self, width: Int, highest: Int) -> Bool {
  @width == width
    and 0 <= @at
    and if @is_pair { width % 2 == 0 and @at < width / 2 } else { @at < width and highest < 256 }
}

pub spec fn symbol(row: [u8], lane: Lane) -> u16 {
  opaque

  high = if lane.is_pair { row.get(lane.width / 2 + lane.at) else 0 } else { 0 }
  pair(row.get(lane.at) else 0, high)
}

pub spec fn row_of(rows: [u8], at: Int, width: Int) -> [u8] {
  opaque

  start = at * width
  if 0 <= start <= start + width <= rows.size { rows[start..start + width] } else { [] }
}

pub spec fn column(rows: [u8], lane: Lane) -> [u16] {
  opaque

  if lane.width < 1 { return [] }
  range_list(0, rows.size / lane.width).map(at => symbol(row_of(rows, at, lane.width), lane))
}

pub proof fn row_is_inside(rows: [u8], count: Int, at: Int, width: Int) {
  require width >= 0, rows.size == count * width, 0 <= at < count

  claim 0 <= at * width and at * width + width <= rows.size
  claim row_of(rows, at, width) == rows[at * width..at * width + width]
}

pub proof fn column_size(rows: [u8], count: Int, lane: Lane) {
  require lane.width > 0, rows.size == count * lane.width

  claim column(rows, lane).size == count
}

pub proof fn column_item(rows: [u8], lane: Lane, at: Int) {
  require 0 <= at < column(rows, lane).size

  claim column(rows, lane)[at] == symbol(row_of(rows, at, lane.width), lane)
}

pub proof fn columns_join(a: [u8], a_count: Int, b: [u8], b_count: Int, lane: Lane) {
  require lane.width > 0, a.size == a_count * lane.width, b.size == b_count * lane.width

  claim column(a, lane).size == a_count and column(b, lane).size == b_count
  claim column(a + b, lane) == column(a, lane) + column(b, lane)

  column_size(a, a_count, lane)
  column_size(b, b_count, lane)
  column_size(a + b, a_count + b_count, lane)
}

// Each symbol of `to`, plus `factor` times the same one of `from`.
pub spec fn added(to: [u16], from: [u16], factor: u16) -> [u16] {
  opaque

  claim result.size == to.size

  range_list(0, to.size).map(at => to[at] ^ mul(factor, from.get(at) else 0))
}

pub proof fn added_item(to: [u16], from: [u16], factor: u16, at: Int) {
  require 0 <= at < to.size, from.size == to.size

  claim added(to, from, factor)[at] == to[at] ^ mul(factor, from[at])
}

pub proof fn added_joins(a: [u16], from_a: [u16], b: [u16], from_b: [u16], factor: u16) {
  require a.size == from_a.size, b.size == from_b.size

  claim added(a + b, from_a + from_b, factor) == added(a, from_a, factor) + added(b, from_b, factor)
}

// Whether every column of `sum` is that of `to`, plus `factor` times that of `from`.
pub spec fn is_added(sum: [u8], to: [u8], from: [u8], factor: u16, width: Int) -> Bool {
  opaque

  every lane: Lane {
    if lane.suits(width, factor) {
      column(sum, lane) == added(column(to, lane), column(from, lane), factor)
    }
  }
}

pub proof fn added_in_lane(sum: [u8], to: [u8], from: [u8], factor: u16, lane: Lane) {
  require is_added(sum, to, from, factor, lane.width), lane.suits(lane.width, factor)

  claim column(sum, lane) == added(column(to, lane), column(from, lane), factor)
}

// The same, for one row.
pub spec fn is_row_added(sum: [u8], to: [u8], from: [u8], factor: u16, width: Int) -> Bool {
  opaque

  every lane: Lane {
    if lane.suits(width, factor) {
      symbol(sum, lane) == symbol(to, lane) ^ mul(factor, symbol(from, lane))
    }
  }
}

pub proof fn added_by_rows(sum: [u8], to: [u8], from: [u8], factor: u16, count: Int, width: Int) {
  require width > 0, sum.size == count * width, to.size == sum.size, from.size == sum.size
  require every at in 0..count {
    is_row_added(
      row_of(sum, at, width),
      row_of(to, at, width),
      row_of(from, at, width),
      factor,
      width,
    )
  }

  claim is_added(sum, to, from, factor, width)

  prove every lane: Lane {
    if lane.suits(width, factor) {
      column(sum, lane) == added(column(to, lane), column(from, lane), factor)
    }
  } by {
    column_size(sum, count, lane)
  }
}

// An edit that stays inside one row leaves the others as they were.
pub proof fn other_rows_stay(after: [u8], before: [u8], count: Int, at: Int, width: Int) {
  require width > 0, before.size == count * width, after.size == before.size, 0 <= at < count
  require 0 <= at * width, at * width + width <= before.size
  require after[..at * width] == before[..at * width],
    after[at * width + width..] == before[at * width + width..]

  claim row_of(after, at, width) == after[at * width..at * width + width]
  claim every other in 0..count {
    other == at or row_of(after, other, width) == row_of(before, other, width)
  }
}

pub proof fn column_of_zeros(rows: [u8], count: Int, lane: Lane) {
  require lane.width > 0, rows.size == count * lane.width, every byte in rows { byte == 0 }

  claim column(rows, lane).size == count and every item in column(rows, lane) { item == 0 }
}
