// Why both ways of interpolating work out Lagrange's formula in every column.

part of erasure

// The arguments of `interpolate`.
spec data Job { known: List<u16>, rows: List<u8>, wanted: List<u16>, width: Int }
  where width > 0, rows.size == known.size * width, can_interpolate(known, wanted, width)

spec fn Job.has(self, lane: Lane) -> Bool { lane.suits(@width, reach(@known, @wanted)) }

// Whether the job's symbols can be multiplied by this.
spec fn Job.allows(self, factor: u16) -> Bool { factor < 256 or reach(@known, @wanted) >= 256 }

spec fn is_depth_for(known: [u16], wanted: [u16], depth: Depth) -> Bool {
  (every p in known { p < 1 << depth })
    and (every x in wanted { x < 1 << depth })
    and (depth <= 8 or reach(known, wanted) >= 256)
}

proof fn nothing_is_wanted(known: [u16], rows: [u8], wanted: [u16], width: Int) {
  require wanted.size == 0 or width == 0

  claim is_interpolated([], known, rows, wanted, width)

  prove every lane: Lane {
    if lane.suits(width, reach(known, wanted)) {
      column([], lane) == interpolated(known, column(rows, lane), wanted)
    }
  }
}

// ## Adding a row

spec fn has_row(size: Int, at: Int, width: Int) -> Bool {
  width > 0 and size % width == 0 and 0 <= at < size / width
}

spec fn with_added(symbols: [u16], at: Int, term: u16) -> [u16] {
  if 0 <= at < symbols.size { symbols.with_item_at(at, symbols[at] ^ term) } else { symbols }
}

spec fn has_row_added(
  after: [u8],
  before: [u8],
  to: Int,
  source: [u8],
  from: Int,
  factor: u16,
  width: Int,
) -> Bool {
  opaque

  every lane: Lane {
    if lane.suits(width, factor) {
      column(after, lane)
        == with_added(column(before, lane), to, mul(factor, column(source, lane).get(from) else 0))
    }
  }
}

proof fn column_of_one_row(row: [u8], lane: Lane) {
  require lane.width > 0, row.size == lane.width

  claim column(row, lane) == [symbol(row, lane)]
}

proof fn one_row_changes(after: [u8], before: [u8], count: Int, to: Int, lane: Lane, term: u16) {
  spec width = lane.width

  require width > 0, before.size == count * width, after.size == before.size, 0 <= to < count
  require every at in 0..count {
    at == to or row_of(after, at, width) == row_of(before, at, width)
  }

  require symbol(row_of(after, to, width), lane) == symbol(row_of(before, to, width), lane) ^ term

  claim column(after, lane) == with_added(column(before, lane), to, term)
}

proof fn one_row_is_added(
  after: [u8],
  before: [u8],
  to: Int,
  source: [u8],
  from: Int,
  factor: u16,
  width: Int,
) {
  spec start = to * width

  require has_row(before.size, to, width),
    has_row(source.size, from, width),
    after.size == before.size
  require 0 <= start, start + width <= before.size
  require after[..start] == before[..start], after[start + width..] == before[start + width..]
  require is_added(
    after[start..start + width],
    row_of(before, to, width),
    row_of(source, from, width),
    factor,
    width,
  )

  claim has_row_added(after, before, to, source, from, factor, width)

  count = before.size / width
  row = row_of(source, from, width)
  other_rows_stay(after, before, count, to, width)
  prove every lane: Lane {
    if lane.suits(width, factor) {
      column(after, lane)
        == with_added(column(before, lane), to, mul(factor, column(source, lane).get(from) else 0))
    }
  } by {
    prove symbol(row_of(after, to, width), lane)
        == symbol(row_of(before, to, width), lane) ^ mul(factor, symbol(row, lane)) by {
      added_in_lane(row_of(after, to, width), row_of(before, to, width), row, factor, lane)
      column_of_one_row(row_of(after, to, width), lane)
      added_item(column(row_of(before, to, width), lane), column(row, lane), factor, 0)
    }

    column_item(source, lane, from)
    one_row_changes(after, before, count, to, lane, mul(factor, symbol(row, lane)))
  }
}

// ## The factors

spec fn logs_sum(known: [u16], x: u16) -> Int { known.sum(p => Int(log_at(x ^ p))) }

proof fn logs_give_spread(known: [u16], x: u16) {
  claim 0 <= logs_sum(known, x) <= 65_535 * known.size
  claim antilog(logs_sum(known, x)) == spread(known, x)

  if known.last() is some(p) {
    earlier = known[..known.size - 1]
    logs_give_spread(earlier, x)
    prove (x ^ p == 0) == (x == p)
    log_of_point(x ^ p)
    logs_add(log_at(x ^ p), logs_sum(earlier, x))
  }
}

proof fn table_gives_logs(known: [u16], logs: [u16], depth: Int, x: u16) {
  require logs.size == span(depth),
    every index: u16 { index >= logs.size or logs[index] == log_at(index) }
  require x < logs.size, every p in known { p < logs.size }

  claim sum_over(known, logs, x) == logs_sum(known, x)

  if known.last() is some(p) {
    table_gives_logs(known[..known.size - 1], logs, depth, x)
    sum_stays_in_block(x, p, depth)
  }
}

proof fn spread_factors(job: Job, x: u16, log: Int) {
  require job.allows(x), antilog(log) == spread(job.known, x)

  claim antilog(-log) == inverse(spread(job.known, x))
  claim job.allows(antilog(log)) and job.allows(antilog(-log))

  inverse_of_antilog(log)
  inverse_of_byte(antilog(log))
  if reach(job.known, job.wanted) < 256 { spread_of_bytes(job.known, x) }
}

// What a known row is multiplied by, on its way to a wanted one.
spec fn factor_for(known: [u16], p: u16, x: u16) -> u16 {
  mul(spread(known, x), mul(inverse(point(x ^ p)), inverse(spread(known, p))))
}

proof fn direct_factor(job: Job, p: u16, x: u16, p_log: Int, x_log: Int) {
  spec factor = antilog(x_log - p_log - log_at(x ^ p))

  require job.allows(p), job.allows(x), p != x
  require antilog(p_log) == spread(job.known, p), antilog(x_log) == spread(job.known, x)

  claim factor == factor_for(job.known, p, x) and job.allows(factor)

  gap_log = Int(log_at(x ^ p))
  spread_factors(job, p, p_log)
  spread_factors(job, x, x_log)
  log_of_point(x ^ p)
  inverse_of_antilog(gap_log)
  logs_add(-gap_log, -p_log)
  logs_add(x_log, -gap_log - p_log)
  inverse_of_byte(point(x ^ p))
  product_of_bytes(antilog(-gap_log), antilog(-p_log))
  product_of_bytes(antilog(x_log), antilog(-gap_log - p_log))
}

// ## The wanted rows

// A column whose rows before `at` are done, and where that one has its first `count` terms.
spec fn partly_found(known: [u16], values: [u16], wanted: [u16], at: Int, count: Int) -> [u16] {
  opaque

  claim result.size == wanted.size
  claim every row, x in wanted {
    result[row] == partial_row(known, values, terms_in(row, at, count, known.size), x)
  }

  range_list(0, wanted.size)
    .map(row => partial_row(known, values, terms_in(row, at, count, known.size), wanted[row]))
}

spec fn terms_in(row: Int, at: Int, count: Int, all: Int) -> Int {
  if row < at { all } else if row == at { count } else { 0 }
}

spec fn partial_row(known: [u16], values: [u16], count: Int, x: u16) -> u16 {
  opaque

  claim count != 0 or result == 0
  claim count != known.size or result == lagrange(known, values, x)

  units(spread(known, x))
  mul(spread(known, x), lagrange_sum(known, values, count, x))
}

proof fn partial_row_grows(known: [u16], values: [u16], count: Int, x: u16) {
  require 0 <= count < known.size, values.size == known.size

  claim partial_row(known, values, count + 1, x)
    == partial_row(known, values, count, x) ^ mul(factor_for(known, known[count], x), values[count])

  p = known[count]
  unfold partial_row(known, values, count + 1, x)
  unfold partial_row(known, values, count, x)
  distributes(
    spread(known, x),
    lagrange_sum(known, values, count, x),
    fraction(weight(known, p, values[count]), p, x),
  )
  associates(spread(known, x), mul(inverse(point(x ^ p)), inverse(spread(known, p))), values[count])
  associates(inverse(point(x ^ p)), inverse(spread(known, p)), values[count])
}

spec fn has_lane_sums(job: Job, found: [u8], at: Int, count: Int, lane: Lane) -> Bool {
  column(found, lane) == partly_found(job.known, column(job.rows, lane), job.wanted, at, count)
}

spec fn has_sums(job: Job, found: [u8], at: Int, count: Int) -> Bool {
  opaque

  every lane: Lane {
    if job.has(lane) { has_lane_sums(job, found, at, count, lane) }
  }
}

proof fn sums_start(job: Job, found: [u8]) {
  require found.size == job.wanted.size * job.width, every byte in found { byte == 0 }

  claim has_sums(job, found, 0, 0)

  prove every lane: Lane {
    if job.has(lane) { has_lane_sums(job, found, 0, 0, lane) }
  } by {
    column_of_zeros(found, job.wanted.size, lane)
  }
}

proof fn sums_grow(job: Job, before: [u8], after: [u8], at: Int, from: Int, factor: u16) {
  require 0 <= at < job.wanted.size, 0 <= from < job.known.size, has_sums(job, before, at, from)
  require factor == factor_for(job.known, job.known[from], job.wanted[at]), job.allows(factor)
  require has_row_added(after, before, at, job.rows, from, factor, job.width)

  claim has_sums(job, after, at, from + 1)

  prove every lane: Lane {
    if job.has(lane) { has_lane_sums(job, after, at, from + 1, lane) }
  } by {
    column_size(job.rows, job.known.size, lane)
    prove has_lane_sums(job, before, at, from, lane)
    prove column(after, lane)
      == with_added(column(before, lane), at, mul(factor, column(job.rows, lane)[from]))
    partial_row_grows(job.known, column(job.rows, lane), from, job.wanted[at])
  }
}

proof fn sums_move_on(job: Job, found: [u8], at: Int) {
  require has_sums(job, found, at, job.known.size)

  claim has_sums(job, found, at + 1, 0)

  prove every lane: Lane {
    if job.has(lane) { has_lane_sums(job, found, at + 1, 0, lane) }
  } by {
    prove has_lane_sums(job, found, at, job.known.size, lane)
  }
}

proof fn sums_end(job: Job, found: [u8]) {
  require has_sums(job, found, job.wanted.size, 0)

  claim is_interpolated(found, job.known, job.rows, job.wanted, job.width)

  prove every lane: Lane {
    if job.has(lane) {
      column(found, lane) == interpolated(job.known, column(job.rows, lane), job.wanted)
    }
  } by {
    prove has_lane_sums(job, found, job.wanted.size, 0, lane)
  }
}

// ## The transform's rows

// A column with the weights of the first `count` known points at their indexes, and zeros between.
spec fn scattered(known: [u16], values: [u16], size: Int, count: Int) -> [u16] {
  require size >= 0

  claim result.size == size
  claim every at in 0..size {
    result[at] == 0 or any p in known { p == at }
  }

  if not (0 < count <= known.size and count <= values.size) {
    return range_list(0, size).map(_ => u16(0))
  }

  p = known[count - 1]
  with_added(scattered(known, values, size, count - 1), p, weight(known, p, values[count - 1]))
}

proof fn one_more_fraction(weights: [u16], p: u16, term: u16, x: u16) {
  require p < weights.size

  claim fraction_sum(with_added(weights, p, term), 0, x)
    == fraction_sum(weights, 0, x) ^ fraction(term, p, x)

  last = weights.size - 1
  prove with_added(weights, p, term)[..last] == with_added(weights[..last], p, term)
  earlier = fraction_sum(weights[..last], 0, x)
  q = u16.wrap(last.floor_mod(65_536))
  prove fraction_sum(weights, 0, x) == earlier ^ fraction(weights[last], q, x)
  if p == last {
    prove fraction_sum(with_added(weights, p, term), 0, x)
      == earlier ^ fraction(weights[p] ^ term, p, x)
    distributes(inverse(point(x ^ p)), weights[p], term)
  } else {
    one_more_fraction(weights[..last], p, term, x)
    prove fraction_sum(with_added(weights, p, term), 0, x)
      == earlier ^ fraction(term, p, x) ^ fraction(weights[last], q, x)
  }

  terms_regroup(earlier, fraction(weights[last], q, x), fraction(term, p, x))
}

proof fn terms_regroup(a: u16, b: u16, c: u16) {
  claim a ^ b ^ c == a ^ c ^ b and a ^ b ^ c == a ^ (b ^ c)
}

proof fn no_fractions(weights: [u16], x: u16) {
  require every item in weights { item == 0 }

  claim fraction_sum(weights, 0, x) == 0

  last = weights.size - 1
  if last >= 0 {
    no_fractions(weights[..last], x)
    units(inverse(point(x ^ u16.wrap(last.floor_mod(65_536)))))
  }
}

proof fn scattering_keeps_sum(known: [u16], values: [u16], size: Int, count: Int, x: u16) {
  require size >= 0,
    0 <= count <= known.size,
    values.size == known.size,
    every p in known { p < size }

  claim fraction_sum(scattered(known, values, size, count), 0, x)
    == lagrange_sum(known, values, count, x)

  if count == 0 {
    no_fractions(scattered(known, values, size, 0), x)
  } else {
    p = known[count - 1]
    scattering_keeps_sum(known, values, size, count - 1, x)
    one_more_fraction(
      scattered(known, values, size, count - 1),
      p,
      weight(known, p, values[count - 1]),
      x,
    )
  }
}

spec fn has_lane_weights(job: Job, weights: [u8], size: Size, count: Int, lane: Lane) -> Bool {
  column(weights, lane) == scattered(job.known, column(job.rows, lane), size, count)
}

spec fn has_weights(job: Job, weights: [u8], size: Size, count: Int) -> Bool {
  opaque

  every lane: Lane {
    if job.has(lane) { has_lane_weights(job, weights, size, count, lane) }
  }
}

proof fn weights_start(job: Job, weights: [u8], size: Size) {
  require weights.size == size * job.width, every byte in weights { byte == 0 }

  claim has_weights(job, weights, size, 0)

  prove every lane: Lane {
    if job.has(lane) { has_lane_weights(job, weights, size, 0, lane) }
  } by {
    column_of_zeros(weights, size, lane)
  }
}

proof fn weights_grow(job: Job, before: [u8], after: [u8], size: Size, from: Int) {
  require 0 <= from < job.known.size, has_weights(job, before, size, from)
  require job.allows(inverse(spread(job.known, job.known[from])))
  require has_row_added(
    after,
    before,
    job.known[from],
    job.rows,
    from,
    inverse(spread(job.known, job.known[from])),
    job.width,
  )

  claim has_weights(job, after, size, from + 1)

  p = job.known[from]
  prove every lane: Lane {
    if job.has(lane) { has_lane_weights(job, after, size, from + 1, lane) }
  } by {
    column_size(job.rows, job.known.size, lane)
    prove has_lane_weights(job, before, size, from, lane)
    prove column(after, lane)
      == with_added(column(before, lane), p, weight(job.known, p, column(job.rows, lane)[from]))
  }
}

spec fn has_lagrange_sums(job: Job, sums: [u8]) -> Bool {
  opaque

  every lane: Lane {
    if job.has(lane) {
      are_lagrange_sums(job, column(sums, lane), column(job.rows, lane))
    }
  }
}

spec fn are_lagrange_sums(job: Job, sums: [u16], values: [u16]) -> Bool {
  every x in job.wanted {
    x < sums.size and sums[x] == lagrange_sum(job.known, values, job.known.size, x)
  }
}

proof fn transform_sums_weights(job: Job, weights: [u8], sums: [u8], depth: Depth) {
  require is_depth_for(job.known, job.wanted, depth),
    has_weights(job, weights, 1 << depth, job.known.size)
  require every lane: Lane {
    if lane.suits(job.width, span(depth) - 1) {
      has_fraction_sums(column(sums, lane), column(weights, lane))
    }
  }

  claim has_lagrange_sums(job, sums)

  size = 1 << depth
  span_is_shift(depth)
  prove every lane: Lane {
    if job.has(lane) {
      are_lagrange_sums(job, column(sums, lane), column(job.rows, lane))
    }
  } by {
    values = column(job.rows, lane)
    column_size(job.rows, job.known.size, lane)
    prove has_lane_weights(job, weights, size, job.known.size, lane)
    prove has_fraction_sums(column(sums, lane), column(weights, lane))
    prove every x in job.wanted {
      column(sums, lane)[x] == lagrange_sum(job.known, values, job.known.size, x)
    } by {
      prove column(weights, lane)[x] == 0
      scattering_keeps_sum(job.known, values, size, job.known.size, x)
    }
  }
}

proof fn whole_sum_is_added(job: Job, sums: [u8], before: [u8], after: [u8], at: Int) {
  require 0 <= at < job.wanted.size, has_lagrange_sums(job, sums), has_sums(job, before, at, 0)
  require job.allows(spread(job.known, job.wanted[at]))
  require has_row_added(
    after,
    before,
    at,
    sums,
    job.wanted[at],
    spread(job.known, job.wanted[at]),
    job.width,
  )

  claim has_sums(job, after, at + 1, 0)

  x = job.wanted[at]
  unfold has_lagrange_sums(job, sums)
  unfold has_sums(job, before, at, 0)
  unfold has_row_added(after, before, at, sums, x, spread(job.known, x), job.width)
  prove every lane: Lane {
    if job.has(lane) { has_lane_sums(job, after, at + 1, 0, lane) }
  } by {
    values = column(job.rows, lane)
    prove has_lane_sums(job, before, at, 0, lane)
    prove are_lagrange_sums(job, column(sums, lane), values)
    prove column(after, lane)
      == with_added(column(before, lane), at, lagrange(job.known, values, x))
  }

  unfold has_sums(job, after, at + 1, 0)
}
