// The transforms halve a list of 2^depth items again and again. These say where an index falls.

// 2^depth.
pub spec fn span(depth: Int) -> Int {
  claim result > 0

  if depth <= 0 { 1 } else { 2 * span(depth - 1) }
}

// Which block of 2^depth items the index is in.
pub spec fn block_of(index: u16, depth: Int) -> u16 {
  if depth <= 0 { index } else { block_of(index, depth - 1) >> 1 }
}

// Where the index is in that block.
pub spec fn offset(index: u16, depth: Int) -> Int {
  claim 0 <= result < span(depth)

  if depth <= 0 { return 0 }
  offset(index, depth - 1) + if block_of(index, depth - 1) & 1 == 1 { span(depth - 1) } else { 0 }
}

pub proof fn span_is_shift(depth: Int) {
  require 0 <= depth <= 16

  claim span(depth) == 1 << depth and span(depth) <= 65_536

  if depth > 0 { span_is_shift(depth - 1) }
}

proof fn index_splits(index: u16, depth: Int) {
  claim index == block_of(index, depth) * span(depth) + offset(index, depth)

  if depth > 0 { index_splits(index, depth - 1) }
}

pub proof fn in_first_block(index: u16, depth: Int) {
  require index < span(depth)

  claim block_of(index, depth) == 0 and offset(index, depth) == index

  index_splits(index, depth)
}

pub proof fn blocks_add(a: u16, b: u16, depth: Int) {
  claim block_of(a ^ b, depth) == block_of(a, depth) ^ block_of(b, depth)

  if depth > 0 { blocks_add(a, b, depth - 1) }
}

pub proof fn sum_stays_in_block(a: u16, b: u16, depth: Int) {
  require a < span(depth), b < span(depth)

  claim a ^ b < span(depth)

  in_first_block(a, depth)
  in_first_block(b, depth)
  blocks_add(a, b, depth)
  index_splits(a ^ b, depth)
}
