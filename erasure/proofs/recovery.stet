// Why any rows of a code, if there are as many as its threshold, give back its data.

part of recovery

pub proof fn interpolation_gives_rows(
  code: Code,
  known: [u16],
  rows: [u8],
  wanted: [u16],
  found: [u8],
) {
  require is_enough(code, known, rows, code.width), can_interpolate(known, wanted, code.width)
  require found.size == wanted.size * code.width,
    every index in wanted { index < code.packet_count }
  require is_interpolated(found, known, rows, wanted, code.width)

  claim code.has_rows(wanted, found)

  prove every at, index in wanted { code.has_row(index, row_of(found, at, code.width)) } by {
    row_is_inside(found, wanted.size, at, code.width)
    prove every lane: Lane {
      if lane.suits(code.width, code.packet_count - 1) {
        symbol(row_of(found, at, code.width), lane)
          == value_at(polynomial_of(column(code.data, lane)), index)
      }
    } by {
      interpolation_gives_symbol(code, known, rows, wanted, found, at, lane)
    }
  }
}

proof fn interpolation_gives_symbol(
  code: Code,
  known: [u16],
  rows: [u8],
  wanted: [u16],
  found: [u8],
  at: Int,
  lane: Lane,
) {
  spec terms = polynomial_of(column(code.data, lane))

  require is_enough(code, known, rows, code.width), can_interpolate(known, wanted, code.width)
  require every index in wanted { index < code.packet_count }
  require is_interpolated(found, known, rows, wanted, code.width)
  require 0 <= at < wanted.size, lane.suits(code.width, code.packet_count - 1)

  claim symbol(row_of(found, at, code.width), lane) == value_at(terms, wanted[at])

  values = column(rows, lane)
  column_size(code.data, code.threshold, lane)
  column_size(rows, known.size, lane)
  prove every from, index in known { values[from] == value_at(terms, index) } by {
    column_item(rows, lane, from)
    unfold code.has_row(index, row_of(rows, from, code.width))
  }

  prove column(found, lane) == erasure.interpolated(known, values, wanted)
  column_item(found, lane, at)
  lagrange_is_right(terms, known, values, wanted[at])
}

pub proof fn data_is_in_code(code: Code, index: u16) {
  require code.is_valid(), index < code.threshold

  claim code.has_row(index, row_of(code.data, index, code.width))

  row_is_inside(code.data, code.threshold, index, code.width)
  prove every lane: Lane {
    if lane.suits(code.width, code.packet_count - 1) {
      symbol(row_of(code.data, index, code.width), lane)
        == value_at(polynomial_of(column(code.data, lane)), index)
    }
  } by {
    column_size(code.data, code.threshold, lane)
    column_item(code.data, lane, index)
    polynomial_has_data(column(code.data, lane), index)
  }
}

proof fn same_pairs(low: u8, high: u8, other_low: u8, other_high: u8) {
  require pair(low, high) == pair(other_low, other_high)

  claim low == other_low and high == other_high
}

// Every byte of a row is in some column.
proof fn row_is_unique(code: Code, index: u16, a: [u8], b: [u8]) {
  require code.is_valid(), code.has_row(index, a), code.has_row(index, b)

  claim a == b

  unfold code.has_row(index, a)
  half = code.width / 2
  is_pair = code.packet_count > 256
  prove every at in 0..code.width { a[at] == b[at] } by {
    lane = Lane {
      width: code.width,
      at: if is_pair and at >= half { at - half } else { at },
      is_pair,
    }

    prove lane.suits(code.width, code.packet_count - 1)
    prove symbol(a, lane) == symbol(b, lane)
    unfold symbol(a, lane)
    unfold symbol(b, lane)
    if is_pair {
      same_pairs(a[lane.at], a[half + lane.at], b[lane.at], b[half + lane.at])
    } else {
      same_pairs(a[at], 0, b[at], 0)
    }
  }
}

spec fn has_copies(data: [u8], count: Int, indexes: [u16], rows: [u8], width: Int) -> Bool {
  every at, index in indexes {
    index >= count or row_of(data, index, width) == row_of(rows, at, width)
  }
}

proof fn rows_are_data(code: Code, data: [u8], indexes: [u16], rows: [u8]) {
  require code.is_valid(),
    code.has_rows(indexes, rows),
    has_copies(data, code.threshold, indexes, rows, code.width)

  claim every at, index in indexes {
    if index < code.threshold {
      row_of(data, index, code.width) == row_of(code.data, index, code.width)
    }
  } by {
    data_is_in_code(code, index)
    row_is_unique(code, index, row_of(rows, at, code.width), row_of(code.data, index, code.width))
  }
}

proof fn same_rows(a: [u8], b: [u8], count: Int, width: Int) {
  require width > 0, a.size == count * width, b.size == a.size
  require every at in 0..count { row_of(a, at, width) == row_of(b, at, width) }

  claim a == b

  prove every at in 0..a.size { a[at] == b[at] } by { row_is_inside(a, count, at / width, width) }
}
