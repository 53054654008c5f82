// The transforms halve a list of 2^level items again and again. These say where an index falls.

// 2^level.
pub spec fn span(level: Int) -> Int {
  claim result > 0

  if level <= 0 { 1 } else { 2 * span(level - 1) }
}

// Which block of 2^level items the index is in.
pub spec fn block_of(index: u16, level: Int) -> u16 {
  if level <= 0 { index } else { block_of(index, level - 1) >> 1 }
}

// Where the index is in that block.
pub spec fn offset(index: u16, level: Int) -> Int {
  claim 0 <= result < span(level)

  if level <= 0 { return 0 }
  offset(index, level - 1) + if block_of(index, level - 1) & 1 == 1 { span(level - 1) } else { 0 }
}

pub proof fn span_is_shift(level: Int) {
  require 0 <= level <= 16

  claim span(level) == 1 << level and span(level) <= 65_536

  if level > 0 { span_is_shift(level - 1) }
}

proof fn index_splits(index: u16, level: Int) {
  claim index == block_of(index, level) * span(level) + offset(index, level)

  if level > 0 { index_splits(index, level - 1) }
}

pub proof fn in_first_block(index: u16, level: Int) {
  require index < span(level)

  claim block_of(index, level) == 0 and offset(index, level) == index

  index_splits(index, level)
}

pub proof fn blocks_add(a: u16, b: u16, level: Int) {
  claim block_of(a ^ b, level) == block_of(a, level) ^ block_of(b, level)

  if level > 0 { blocks_add(a, b, level - 1) }
}

pub proof fn sum_stays_in_block(a: u16, b: u16, level: Int) {
  require a < span(level), b < span(level)

  claim a ^ b < span(level)

  in_first_block(a, level)
  in_first_block(b, level)
  blocks_add(a, b, level)
  index_splits(a ^ b, level)
}
