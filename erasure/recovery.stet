// The erasure code of one layer's rows, and how to get those rows back from any of the code's.

part proofs/recovery

import ./erasure { can_interpolate, is_interpolated }
import ./field { pair }
import ./proofs/columns { Lane, column, column_item, column_size, row_is_inside, row_of, symbol }
import ./proofs/polynomials {
  are_distinct, lagrange_is_right, polynomial_has_data, polynomial_of, value_at,
}

// The code that spreads `threshold` rows of data over some packets.
pub spec data Code { data: List<u8>, threshold: Int, width: Int, packet_count: Int }

pub spec fn Code.is_valid(self) -> Bool {
  0 < @threshold <= @packet_count <= 65_535
    and 0 <= @width <= 1 << 32
    and @data.size == @threshold * @width
    and (@width % 2 == 0 or @packet_count <= 256)
}

// Whether this is a packet's row of the code: in each column, the value at the packet's point of
// the polynomial that has the data at the first points.
pub spec fn Code.has_row(self, index: u16, row: [u8]) -> Bool {
  opaque

  claim not result or row.size == @width

  row.size == @width and every lane: Lane {
    if lane.suits(@width, @packet_count - 1) {
      symbol(row, lane) == value_at(polynomial_of(column(@data, lane)), index)
    }
  }
}

pub spec fn Code.has_rows(self, indexes: [u16], rows: [u8]) -> Bool {
  rows.size == indexes.size * @width and every at, index in indexes {
    index < @packet_count and @has_row(index, row_of(rows, at, @width))
  }
}

// Returns the rows of data, given as many of the code's rows.
pub fn recover(known: [u16], rows: [u8], width: Size) -> List<u8> {
  require rows.size == known.size * width, width > 0
  proved require can_interpolate(known, [], width), width % 2 == 0 or known.size <= 256

  claim never panics except ["deep recursion"]
  claim result.size == rows.size
  claim every code: Code {
    if is_enough(code, known, rows, width) { result == code.data }
  }

  missing = missing_from(known)
  found = erasure.interpolate(known, rows, missing, width)
  var data = List.filled(rows.size, u8(0))
  put_rows(edit data, known.size, known, rows, width)
  spec partial = data
  put_rows(edit data, known.size, missing, found, width)
  prove every code: Code {
    if is_enough(code, known, rows, width) { data == code.data }
  } by {
    interpolation_gives_rows(code, known, rows, missing, found)
    rows_are_data(code, partial, known, rows)
    rows_are_data(code, data, missing, found)
    prove every at in 0..known.size { row_of(data, at, width) == row_of(code.data, at, width) } by {
      cases known.has(u16(at))
    }

    same_rows(data, code.data, known.size, width)
  }

  data
}

pub spec fn is_enough(code: Code, known: [u16], rows: [u8], width: Int) -> Bool {
  code.is_valid()
    and code.threshold == known.size
    and code.width == width
    and code.has_rows(known, rows)
}

// The indexes of the rows of data that aren't among those known.
fn missing_from(known: [u16]) -> List<u16> {
  require known.size <= 65_535

  claim never panics
  claim result.size <= known.size and are_distinct(result)
  claim every index in result { index < known.size and not known.has(index) }
  claim every at in 0..known.size { known.has(u16(at)) or result.has(u16(at)) }

  var has_arrived = List.filled(known.size, false), missing = List<u16>()
  for done, index in known {
    invariant every at in 0..known.size { has_arrived[at] == known[..done].has(u16(at)) }

    if index < known.size { has_arrived[index] = true }
  }

  for at, is_known in has_arrived {
    if not is_known { missing.push(u16(at)) }
  }

  missing
}

// Copies each row to its place among the `count` rows of data, if it's one of those.
fn put_rows(edit data: [u8], count: Size, indexes: [u16], rows: [u8], width: Size) {
  require width > 0, data.size == count * width, rows.size == indexes.size * width
  proved require are_distinct(indexes)

  claim never panics
  claim has_copies(data, count, indexes, rows, width)
  claim every at in 0..count {
    (any index in indexes { index == at }) or row_of(data, at, width) == row_of(old data, at, width)
  }

  for from, to in indexes {
    if to >= count { continue }

    start = Int(to) * width
    data[start..start + width].copy_from(rows[from * width..from * width + width])
  }
}
