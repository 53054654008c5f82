// A Reed-Solomon code. Each packet has a row of symbols, and each column holds the values of one
// polynomial at the packets' points. With k rows of data its degree is below k, so any k rows give
// all the others. Encoding and decoding are therefore the same job.
//
// By Lagrange's formula, the row at x is
//     spread(x) * (the sum over each known point p of row(p) / spread(p) / (x - p)),
// where spread(x) is the product of x - p over all the known points but x itself.

part proofs/erasure

import ./convolution { sum_over }
import ./field {
  add_multiple, antilog, associates, distributes, inverse, inverse_of_antilog, inverse_of_byte,
  log_at, log_of_point, logs_add, mul, point, point_log, power, product_of_bytes, units,
}
import ./proofs/blocks { span, span_is_shift, sum_stays_in_block }
import ./proofs/columns {
  Lane, added_in_lane, added_item, column, column_item, column_of_zeros, column_size, is_added,
  other_rows_stay, row_of, symbol,
}
import ./proofs/fourier { fraction, fraction_sum }
import ./proofs/polynomials {
  are_distinct, lagrange, lagrange_sum, spread, spread_of_bytes, weight,
}
import ./transform { Depth, has_fraction_sums }

// Roughly how many bytes of a row can be multiplied in the time that one term of a spread takes.
const spread_cost = 16

// Given the rows of the packets in `known`, one after another, returns those of the packets in
// `wanted`. If any index is over 255, the symbols are pairs of bytes.
pub fn interpolate(known: [u16], rows: [u8], wanted: [u16], width: Size) -> List<u8> {
  require rows.size == known.size * width
  proved require can_interpolate(known, wanted, width)

  claim never panics except ["deep recursion"]
  claim result.size == wanted.size * width
  claim is_interpolated(result, known, rows, wanted, width)

  if wanted.is_empty() or width == 0 {
    proof nothing_is_wanted(known, rows, wanted, width)
    return []
  }

  // The transform works on every point up to a power of two, however few of them are of interest.
  highest = max(known.max() else 0, wanted.max() else panic("some row is wanted"))
  depth = highest.bit_width()
  if is_direct_cheaper(known.size, wanted.size, width, depth) {
    by_direct_sums(known, rows, wanted, width)
  } else {
    by_transform(known, rows, wanted, width, depth)
  }
}

// No known index is given twice, a row has whole symbols, and the rows are no more than a layer's.
pub spec fn can_interpolate(known: [u16], wanted: [u16], width: Int) -> Bool {
  are_distinct(known)
    and (every x in wanted {
      every p in known { p != x }
    })
    and (width % 2 == 0 or reach(known, wanted) < 256)
    and known.size <= 65_535
    and wanted.size <= 65_535
    and width <= 1 << 32
}

// The largest index that the symbols have to allow for.
pub spec fn reach(known: [u16], wanted: [u16]) -> Int {
  if (every p in known { p < 256 }) and (every x in wanted { x < 256 }) { 255 } else { 65_535 }
}

// Whether each column of `found` is what Lagrange's formula gives from that column of `rows`.
pub spec fn is_interpolated(
  found: [u8],
  known: [u16],
  rows: [u8],
  wanted: [u16],
  width: Int,
) -> Bool {
  opaque

  every lane: Lane {
    if lane.suits(width, reach(known, wanted)) {
      column(found, lane) == interpolated(known, column(rows, lane), wanted)
    }
  }
}

pub spec fn interpolated(known: [u16], values: [u16], wanted: [u16]) -> [u16] {
  wanted.map(x => lagrange(known, values, x))
}

fn is_direct_cheaper(known_count: Size, wanted_count: Size, width: Size, depth: Depth) -> Bool {
  require known_count <= 65_535, wanted_count <= 65_535, width <= 1 << 32

  claim never panics

  direct_cost =
    i128(known_count) * (wanted_count * width + spread_cost * (known_count + wanted_count))
  steps = (1 << depth) * (depth + 1)
  direct_cost <= steps * (2 * width + spread_cost)
}

fn by_direct_sums(known: [u16], rows: [u8], wanted: [u16], width: Size) -> List<u8> {
  require rows.size == known.size * width, width > 0
  proved require can_interpolate(known, wanted, width)

  claim never panics
  claim result.size == wanted.size * width
  claim is_interpolated(result, known, rows, wanted, width)

  spec job = Job { known, rows, wanted, width }
  var found = List.filled(wanted.size * width, u8(0))
  proof sums_start(job, found)
  known_spreads = spread_logs(known)
  for at, index in wanted {
    // The rows before this one are finished, and the rest are still zeros.
    invariant has_sums(job, found, at, 0)

    own_spread = spread_log(known, index)
    for from, other in known {
      invariant has_sums(job, found, at, from)

      spec before = found
      log = Int(own_spread) - known_spreads[from] - point_log(index ^ other)
      proof direct_factor(job, other, index, known_spreads[from], own_spread)
      add_row(edit found, at, rows, from, log, width)
      proof sums_grow(job, before, found, at, from, antilog(log))
    }

    proof sums_move_on(job, found, at)
  }

  proof sums_end(job, found)
  found
}

fn spread_logs(known: [u16]) -> List<u32> {
  require known.size <= 65_535

  claim never panics
  claim result.size == known.size
    and every at, p in known { antilog(result[at]) == spread(known, p) }

  known.map(index => spread_log(known, index))
}

fn spread_log(known: [u16], index: u16) -> u32 {
  require known.size <= 65_535

  claim never panics
  claim antilog(result) == spread(known, index)

  proof logs_give_spread(known, index)
  u32(known.sum(other => Int(point_log(index ^ other))))
}

// Takes the polynomial that is row(p) / spread(p) at each known point and 0 at the rest. At each of
// those zeros, its derivative is the sum in Lagrange's formula.
fn by_transform(known: [u16], rows: [u8], wanted: [u16], width: Size, depth: Depth) -> List<u8> {
  require rows.size == known.size * width, width > 0
  proved require can_interpolate(known, wanted, width), is_depth_for(known, wanted, depth)

  claim never panics except ["deep recursion"]
  claim result.size == wanted.size * width
  claim is_interpolated(result, known, rows, wanted, width)

  spec job = Job { known, rows, wanted, width }
  spreads = all_spread_logs(known, depth)
  var sums = List.filled(spreads.size * width, u8(0))
  proof weights_start(job, sums, spreads.size)
  for from, index in known {
    invariant has_weights(job, sums, spreads.size, from)

    spec before = sums
    proof spread_factors(job, index, spreads[index])
    add_row(edit sums, index, rows, from, -spreads[index], width)
    proof weights_grow(job, before, sums, spreads.size, from)
  }

  spec weights = sums
  transform.differentiate_at_zeros(edit sums, width, depth)
  proof transform_sums_weights(job, weights, sums, depth)

  var found = List.filled(wanted.size * width, u8(0))
  proof sums_start(job, found)
  for at, index in wanted {
    invariant has_sums(job, found, at, 0)

    spec before = found
    proof spread_factors(job, index, spreads[index])
    add_row(edit found, at, sums, index, spreads[index], width)
    proof whole_sum_is_added(job, sums, before, found, at)
  }

  proof sums_end(job, found)
  found
}

// Returns `spread_log` for every point at once.
fn all_spread_logs(known: [u16], depth: Depth) -> List<Int> {
  proved require are_distinct(known), every p in known { p < 1 << depth }

  claim never panics except ["deep recursion"]
  claim result.size == 1 << depth
  claim every x: u16 {
    if x < result.size { result[x] >= 0 and antilog(result[x]) == spread(known, x) }
  }

  logs = List.filled_by(1 << depth, index => point_log(u16(index)))
  sums = convolution.sums_over(known, logs, depth)
  prove every x: u16 {
    if x < sums.size { sums[x] >= 0 and antilog(sums[x]) == spread(known, x) }
  } by {
    span_is_shift(depth)
    table_gives_logs(known, logs, depth, x)
    logs_give_spread(known, x)
  }

  sums
}

// Adds one of `source`'s rows to one of `target`'s, times the element whose logarithm is `log`.
fn add_row(edit target: [u8], to: Size, source: [u8], from: Size, log: Int, width: Size) {
  proved require width > 0, has_row(target.size, to, width), has_row(source.size, from, width)
  proved require antilog(log) < 256 or width % 2 == 0

  claim never panics
  claim has_row_added(target, old target, to, source, from, antilog(log), width)

  row = source[from * width..from * width + width]
  add_multiple(edit target[to * width..to * width + width], row, power(log), width)
  proof one_row_is_added(target, old target, to, source, from, antilog(log), width)
}
