// A Reed-Solomon code. Each packet has a row of symbols, and each column holds the values of one
// polynomial at the packets' points. With k rows of data its degree is below k, so any k rows give
// all the others. Encoding and decoding are therefore the same job.
//
// By Lagrange's formula, the row at x is
//     spread(x) * (the sum over each known point p of row(p) / spread(p) / (x - p)),
// where spread(x) is the product of x - p over all the known points but x itself.

import ./field { add_multiple, order, point_logs, powers }

// Given the rows of the packets in `known`, one after another, returns those of the packets in
// `wanted`. No index may be given twice. If any is over 255, the symbols are pairs of bytes.
pub fn interpolate(known: [u16], rows: [u8], wanted: [u16], width: Size) -> List<u8> {
  require rows.size == known.size * width

  var found = List.filled(wanted.size * width, u8(0))
  if found.is_empty() { return found }

  known_spreads = known.map(index => spread_log(known, index))
  for at, index in wanted {
    spread = spread_log(known, index)
    edit row = found[at * width..(at + 1) * width]
    for from, other in known {
      factor = powers[(spread - known_spreads[from] - point_logs[index ^ other]).floor_mod(order)]
      add_multiple(edit row, rows[from * width..(from + 1) * width], factor, width)
    }
  }

  found
}

fn spread_log(known: [u16], index: u16) -> Int {
  known.sum(other => Int(point_logs[index ^ other]))
}
