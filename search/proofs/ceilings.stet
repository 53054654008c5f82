// Why a packing that reaches the score is never ruled out.

part of ceilings

spec fn profit_of(knapsack: Knapsack, price: Integer, at: Int, level: Int) -> Int {
  opaque

  knapsack.gain_of(at, level) - price.value() * knapsack.width_of(at, level)
}

// The profit of the items before `end`.
spec fn profit_to(knapsack: Knapsack, price: Integer, levels: [Level], end: Int) -> Int {
  if not (0 < end <= levels.size) { return 0 }
  profit_to(knapsack, price, levels, end - 1) + profit_of(knapsack, price, end - 1, levels[end - 1])
}

proof fn profit_is_score_less_cost(knapsack: Knapsack, price: Integer, levels: [Level], end: Int) {
  require 0 <= end <= levels.size
  decreases end

  claim profit_to(knapsack, price, levels, end)
    == knapsack.score_to(levels, end) - price.value() * knapsack.bytes_to(levels, end)

  if end > 0 { profit_is_score_less_cost(knapsack, price, levels, end - 1) }
}

proof fn profit_is_limited(
  knapsack: Knapsack,
  price: Integer,
  at: Int,
  low: Int,
  level: Int,
  high: Int,
) {
  require price.value() >= 0, 0 <= at < knapsack.size(), 0 <= low <= level <= high

  claim profit_of(knapsack, price, at, level)
    <= profit_of(knapsack, price, at, high) + knapsack.gain_of(at, low) - knapsack.gain_of(at, high)

  higher_is_less(knapsack, at, low, level)
  higher_is_less(knapsack, at, level, high)
}

// Whether a row allows for each of these levels of its first item.
spec fn is_above(
  row: Row,
  later: Row,
  knapsack: Knapsack,
  price: Integer,
  at: Int,
  low: Int,
  end: Int,
) -> Bool {
  every level in low..end {
    if knapsack.is_allowed(at, level) {
      row.ceiling(level) >= profit_of(knapsack, price, at, level) + later.ceiling(level)
    }
  }
}

// Whether the row is a true ceiling for a packing's items from `at` on.
spec fn bounds_rest(row: Row, knapsack: Knapsack, price: Integer, rival: [Level], at: Int) -> Bool {
  profit_to(knapsack, price, rival, rival.size) - profit_to(knapsack, price, rival, at)
    <= row.ceiling(level_or_top(rival, at))
}

spec fn bounds_region(
  row: Row,
  knapsack: Knapsack,
  price: Integer,
  region: Region,
  at: Int,
) -> Bool {
  opaque

  every rival: List<Level> {
    if region.has(knapsack, rival) { bounds_rest(row, knapsack, price, rival, at) }
  }
}

proof fn row_bounds_region(
  row: Row,
  later: Row,
  knapsack: Knapsack,
  price: Integer,
  region: Region,
  at: Int,
) {
  require 0 <= at < region.lowest.size, bounds_region(later, knapsack, price, region, at + 1)
  require is_above(row, later, knapsack, price, at, region.lowest[at], region.highest[at] + 1)

  claim bounds_region(row, knapsack, price, region, at)
}

proof fn least_is_reached(
  ceilings: Ceilings,
  least: Integer,
  knapsack: Knapsack,
  at: Int,
  level: Int,
) {
  require 0 <= at < min(knapsack.size(), ceilings.rows.size)
  require ceilings.rows[at] is some(row)
    and least.value() == ceilings.needed.value() - row.ceiling(level)

  claim ceilings.is_least(least, knapsack, at, level)

  price = ceilings.price
  prove every rival: List<Level> {
    if knapsack.fits(rival)
        and ceilings.spare(knapsack, rival)
        and level <= level_or_top(rival, at + 1) {
      least.value()
        <= knapsack.score_to(rival, at + 1) - price.value() * room_before(knapsack, rival, at + 1)
    }
  } by {
    profit_is_score_less_cost(knapsack, price, rival, at + 1)
  }
}

proof fn profit_covers_room(knapsack: Knapsack, price: Integer, rival: [Level], end: Int) {
  require price.value() >= 0, knapsack.fits(rival), 0 <= end <= rival.size

  claim profit_to(knapsack, price, rival, end)
    >= knapsack.score_to(rival, end) - price.value() * room_before(knapsack, rival, end)
}

// Whether the reach of the item before `at` allows for a packing's items up to that one.
spec fn bounds_start(
  reach: Reach,
  knapsack: Knapsack,
  price: Integer,
  rival: [Level],
  at: Int,
) -> Bool {
  next = level_or_top(rival, at)
  reach.low <= next
    and profit_to(knapsack, price, rival, at) <= reach.peaks.value_at(next - reach.low)
}
