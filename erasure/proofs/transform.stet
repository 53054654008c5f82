// Why each pass over the rows does to every column what proofs/fourier.stet says.

part of transform

spec fn last_index(depth: Int, block: Int) -> Int { (block + 1) * span(depth) - 1 }

spec fn front(rows: [u8]) -> [u8] { rows[..rows.size / 2] }
spec fn back(rows: [u8]) -> [u8] { rows[rows.size / 2..] }

spec fn are_coefficients(after: [u8], before: [u8], width: Int, depth: Int, block: u16) -> Bool {
  opaque

  every lane: Lane {
    if lane.suits(width, last_index(depth, block)) {
      column(after, lane) == coefficients_of(column(before, lane), depth, block)
    }
  }
}

spec fn has_derivative(after: [u8], before: [u8], width: Int, depth: Int) -> Bool {
  opaque

  every lane: Lane {
    if lane.suits(width, 1) {
      column(after, lane) == plus_derivative(column(before, lane), depth)
    }
  }
}

spec fn are_values(after: [u8], before: [u8], width: Int, depth: Int, block: u16) -> Bool {
  opaque

  every lane: Lane {
    if lane.suits(width, last_index(depth, block)) {
      column(after, lane) == values_of(column(before, lane), depth, block)
    }
  }
}

proof fn halves_are_rows(size: Int, width: Int, depth: Int, block: u16) {
  require depth > 0, are_rows(size, width, depth, block)

  claim size % 2 == 0 and size / 2 % width == 0
  claim block <<% 1 == 2 * block and (block <<% 1) ^ 1 == 2 * block + 1
  claim 2 * block <= last_index(depth - 1, 2 * block) < last_index(depth, block)
  claim last_index(depth - 1, 2 * block + 1) == last_index(depth, block)
  claim are_rows(size / 2, width, depth - 1, 2 * block)
  claim are_rows(size / 2, width, depth - 1, 2 * block + 1)
  claim points[block <<% 1] == point(block <<% 1)

  halves_are_blocks(depth, block)
}

proof fn column_halves(rows: [u8], depth: Int, lane: Lane) {
  require lane.width > 0, depth > 0, rows.size == span(depth) * lane.width

  claim column(rows, lane) == column(front(rows), lane) + column(back(rows), lane)
  claim lower(column(rows, lane)) == column(front(rows), lane)
  claim upper(column(rows, lane)) == column(back(rows), lane)

  columns_join(front(rows), span(depth - 1), back(rows), span(depth - 1), lane)
}

proof fn coefficients_join(
  after: [u8],
  before: [u8],
  left: [u8],
  right: [u8],
  width: Int,
  depth: Int,
  block: u16,
) {
  spec left_block = block <<% 1

  require depth > 0, are_rows(before.size, width, depth, block), after.size == before.size
  require are_coefficients(left, front(before), width, depth - 1, left_block)
  require are_coefficients(right, back(before), width, depth - 1, left_block ^ 1)
  require is_sum(back(after), right, left)
  require is_added(front(after), left, back(after), point(left_block), width)

  claim are_coefficients(after, before, width, depth, block)

  halves_are_rows(before.size, width, depth, block)
  sum_is_added(back(after), right, left, width)
  prove every lane: Lane {
    if lane.suits(width, last_index(depth, block)) {
      column(after, lane) == coefficients_of(column(before, lane), depth, block)
    }
  } by {
    column_halves(before, depth, lane)
    column_halves(after, depth, lane)
    added_in_lane(back(after), right, left, 1, lane)
    added_in_lane(front(after), left, back(after), point(left_block), lane)
  }
}

proof fn derivatives_join(after: [u8], before: [u8], low: [u8], width: Int, depth: Int) {
  require depth > 0, width > 0, before.size == span(depth) * width, after.size == before.size
  require has_derivative(low, front(before), width, depth - 1)
  require is_sum(front(after), low, back(before))
  require has_derivative(back(after), back(before), width, depth - 1)

  claim has_derivative(after, before, width, depth)

  sum_is_added(front(after), low, back(before), width)
  prove every lane: Lane {
    if lane.suits(width, 1) {
      column(after, lane) == plus_derivative(column(before, lane), depth)
    }
  } by {
    column_halves(before, depth, lane)
    column_halves(after, depth, lane)
  }
}

proof fn values_join(
  after: [u8],
  before: [u8],
  left: [u8],
  right: [u8],
  width: Int,
  depth: Int,
  block: u16,
) {
  spec left_block = block <<% 1

  require depth > 0, are_rows(before.size, width, depth, block), after.size == before.size
  require is_added(left, front(before), back(before), point(left_block), width)
  require is_sum(right, back(before), left), right.size == before.size / 2
  require are_values(front(after), left, width, depth - 1, left_block)
  require are_values(back(after), right, width, depth - 1, left_block ^ 1)

  claim are_values(after, before, width, depth, block)

  halves_are_rows(before.size, width, depth, block)
  sum_is_added(right, back(before), left, width)
  prove every lane: Lane {
    if lane.suits(width, last_index(depth, block)) {
      column(after, lane) == values_of(column(before, lane), depth, block)
    }
  } by {
    column_halves(before, depth, lane)
    column_halves(after, depth, lane)
    added_in_lane(left, front(before), back(before), point(left_block), lane)
  }
}

proof fn passes_follow(
  before: [u8],
  coefficients: [u8],
  derived: [u8],
  after: [u8],
  width: Int,
  depth: Int,
) {
  require are_rows(before.size, width, depth, 0)
  require are_coefficients(coefficients, before, width, depth, 0)
  require has_derivative(derived, coefficients, width, depth)
  require are_values(after, derived, width, depth, 0)

  claim every lane: Lane {
    if lane.suits(width, span(depth) - 1) {
      has_fraction_sums(column(after, lane), column(before, lane))
    }
  } by {
    weights = column(before, lane)
    columns.column_size(before, span(depth), lane)
    prove column(after, lane)
      == values_of(plus_derivative(coefficients_of(weights, depth, 0), depth), depth, 0)
    prove every x: u16 {
      if x < weights.size and weights[x] == 0 {
        column(after, lane)[x] == fraction_sum(weights, 0, x)
      }
    } by {
      passes_sum_fractions(weights, depth, x)
    }
  }
}
