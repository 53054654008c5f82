// A Reed-Solomon code. Each packet has a row of symbols, and each column holds the values of one
// polynomial at the packets' points. With k rows of data its degree is below k, so any k rows give
// all the others. Encoding and decoding are therefore the same job.
//
// By Lagrange's formula, the row at x is
//     spread(x) * (the sum over each known point p of row(p) / spread(p) / (x - p)),
// where spread(x) is the product of x - p over all the known points but x itself.

import ./convolution
import ./field { add_multiple, order, point_logs, powers }
import ./transform { Level }

// Roughly how many bytes of a row can be multiplied in the time that one term of a spread takes.
const spread_cost = 16

// Given the rows of the packets in `known`, one after another, returns those of the packets in
// `wanted`. No index may be given twice. If any is over 255, the symbols are pairs of bytes.
pub fn interpolate(known: [u16], rows: [u8], wanted: [u16], width: Size) -> List<u8> {
  require rows.size == known.size * width

  if wanted.is_empty() or width == 0 { return [] }

  // The transform works on every point up to a power of two, however few of them are of interest.
  highest = (known + wanted).max() else panic("some row is wanted")
  levels = highest.bit_width()
  direct_cost = known.size * (wanted.size * width + spread_cost * (known.size + wanted.size))
  transform_cost = (1 << levels) * (levels + 1) * (2 * width + spread_cost)
  if direct_cost <= transform_cost {
    by_direct_sums(known, rows, wanted, width)
  } else {
    by_transform(known, rows, wanted, width, levels)
  }
}

fn by_direct_sums(known: [u16], rows: [u8], wanted: [u16], width: Size) -> List<u8> {
  require rows.size == known.size * width

  var found = List.filled(wanted.size * width, u8(0))
  known_spreads = known.map(index => spread_log(known, index))
  for at, index in wanted {
    spread = spread_log(known, index)
    for from, other in known {
      log = spread - known_spreads[from] - point_logs[index ^ other]
      add_row(edit found, at, rows, from, log, width)
    }
  }

  found
}

fn spread_log(known: [u16], index: u16) -> Int {
  known.sum(other => Int(point_logs[index ^ other]))
}

// Takes the polynomial that is row(p) / spread(p) at each known point and 0 at the rest. At each of
// those zeros, its derivative is the sum in Lagrange's formula.
fn by_transform(known: [u16], rows: [u8], wanted: [u16], width: Size, level: Level) -> List<u8> {
  require rows.size == known.size * width

  spreads = convolution.sums_over(known, point_logs[..1 << level], level)
  var sums = List.filled((1 << level) * width, u8(0))
  for from, index in known {
    add_row(edit sums, index, rows, from, -spreads[index], width)
  }

  transform.differentiate_at_zeros(edit sums, width, level)

  var found = List.filled(wanted.size * width, u8(0))
  for at, index in wanted { add_row(edit found, at, sums, index, spreads[index], width) }
  found
}

// Adds one of `source`'s rows to one of `target`'s, times the element whose logarithm is `log`.
fn add_row(edit target: [u8], to: Size, source: [u8], from: Size, log: Int, width: Size) {
  row = source[from * width..(from + 1) * width]
  add_multiple(edit target[to * width..(to + 1) * width], row, powers[log.floor_mod(order)], width)
}
