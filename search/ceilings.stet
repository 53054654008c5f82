// Rules out the packings that can't reach a given score, by Lagrangian relaxation.
//
// Put a price on each byte, and call an item's gain less the cost of its bytes its profit. A
// packing that fits scores at most its profit plus the cost of the whole room. The most profit that
// the later items can make is quick to find, since the room plays no part in it. That's their
// ceiling. Any price gives true ceilings, and pricing.stet finds one that gives low ones.

part proofs/ceilings

import big { Integer, Nat }
import ../packets/layout { max_packets }
import ./knapsack { Knapsack, Level, higher_is_less }
import ./region { Region, is_below }

// ## Running maximums

// For each of a series of profits, the largest so far.
type Peaks { profits: List<Integer> }
  claim @profits.size > 0 and every at, profit in @profits {
    every earlier in 0..at { @profits[earlier].value() <= profit.value() }
  }

spec fn Peaks.value_at(self, at: Int) -> Int {
  @profits[max(0, min(at, @profits.size - 1))].value()
}

// The series is taken to stay level beyond both of its ends.
fn Peaks.at(self, at: Int) -> read Integer {
  claim result.value() == @value_at(at)

  @profits[max(0, min(at, @profits.size - 1))]
}

// With no profit, the peak stays as it was.
fn Peaks.push(edit self, take profit: Integer?) {
  claim @profits.size == old @profits.size + 1
  claim every at in 0..old @profits.size { @profits[at].value() == (old @profits)[at].value() }
  claim if old profit is some(given) { @profits[@profits.size - 1].value() >= given.value() }

  last = @profits.size - 1
  match take profit {
    some(given) if given.compare(@profits[last]) > 0 => @profits.push(given)
    else => @profits.push(@profits[last])
  }
}

// ## The ceilings from one item on

// For each level, the most profit that the items from some position on can make, if none is below
// that level. The peaks go down from the level `highest`.
pub type Row { highest: Level, peaks: Peaks }

// The row after the last item.
pub fn Row.zero() -> Row {
  Row { highest: 0, peaks: Peaks { profits: [Integer.from_int(0)] } }
}

spec fn Row.ceiling(self, level: Int) -> Int { @peaks.value_at(@highest - level) }

fn Row.at(self, level: Level) -> read Integer {
  claim result.value() == @ceiling(level)

  @peaks.at(@highest - level)
}

// Returns the row that starts one item earlier, at `at`, whose levels go from `low` to `high`.
pub fn Row.before(
  self,
  knapsack: Knapsack,
  price: Integer,
  at: Size,
  low: Level,
  high: Level,
) -> Row {
  require at < knapsack.size()

  claim if price.value() >= 0 { is_above(result, self, knapsack, price, at, low, high + 1) }

  var peaks = Peaks { profits: [profit(knapsack, price, at, high).add(@at(high))] }
  if low >= high { return Row { highest: high, peaks } }

  most_before_cost = knapsack.gain(at, low).add(@at(low))
  for level in reverse low..high {
    invariant peaks.profits.size == high - level + 1

    // Lower levels cost even more, so this is the end of those that could pay.
    paid = cost(knapsack, price, at, level)
    if most_before_cost.sub(paid).compare(peaks.at(high - level)) <= 0 {
      prove every lower in low..level + 1 {
        if price.value() >= 0 {
          peaks.value_at(high - lower) >= profit_of(knapsack, price, at, lower) + @ceiling(lower)
        }
      } by {
        profit_is_limited(knapsack, price, at, low, lower, level)
      }

      return Row { highest: high, peaks }
    }

    peaks.push(
      if knapsack.allows(at, level) {
        knapsack.gain(at, level).sub(paid).add(@at(level))
      } else {
        none
      }
    )
  }

  Row { highest: high, peaks }
}

// Returns the first item's levels that do better than all higher ones, from the lowest up.
pub fn Row.best_levels(self) -> List<Level> {
  var levels = List<Level>()
  for level in max(0, @highest + 1 - @peaks.profits.size)..@highest {
    if @at(level) != @at(level + 1) { levels.push(level) }
  }

  levels.push(@highest)
  levels
}

fn cost(knapsack: Knapsack, price: Integer, at: Size, level: Level) -> Integer {
  require at < knapsack.size()

  claim knapsack.gain_of(at, level) - result.value() == profit_of(knapsack, price, at, level)

  price.mul_int(knapsack.width(at, level))
}

fn profit(knapsack: Knapsack, price: Integer, at: Size, level: Level) -> Integer {
  require at < knapsack.size()

  claim result.value() == profit_of(knapsack, price, at, level)

  knapsack.gain(at, level).sub(cost(knapsack, price, at, level))
}

// ## The ceilings of a region

// About how many ceilings are kept. A larger region only has a row after every so many items.
const most_kept = 200_000

pub type Ceilings {
  pub readonly price: Integer,
  needed: Integer,   // The least profit that a whole packing can reach the score with.
  rows: List<Row?>,  // The row after each item.
}
  claim @price.value() >= 0

// These rule nothing out.
pub fn Ceilings.unknown() -> Ceilings {
  claim result.is_unknown()

  Ceilings { price: Integer.from_int(0), needed: Integer.from_int(0), rows: [] }
}

pub spec fn Ceilings.is_unknown(self) -> Bool { @rows.size == 0 }

// Whether these never rule out a beginning of the packing, or one that would do as well in its
// place.
pub spec fn Ceilings.spare(self, knapsack: Knapsack, rival: [Level]) -> Bool {
  @is_unknown()
    or (@needed.value()
        <= knapsack.score_to(rival, rival.size) - @price.value() * knapsack.problem.room
      and every at, kept in @rows {
        if kept is some(row) { bounds_rest(row, knapsack, @price, rival, at + 1) } else { true }
      })
}

pub fn Ceilings.new(
  knapsack: Knapsack,
  region: Region,
  take byte_price: Nat,
  score: Integer,
) -> Ceilings {
  require region.lowest.size == knapsack.size()

  claim every rival: List<Level> {
    if region.has(knapsack, rival) and knapsack.score_to(rival, rival.size) >= score.value() {
      result.spare(knapsack, rival)
    }
  }

  price = byte_price.to_integer()
  stride = 1 + region.choice_count() / most_kept
  var rows = List<Row?>.filled(knapsack.size(), none), later = Row.zero()
  for at in reverse 0..knapsack.size() {
    // `later` is a true ceiling for the items that are done.
    invariant bounds_region(later, knapsack, price, region, at)
    invariant rows.size == knapsack.size() and every done, kept in rows {
      if kept is some(row) { bounds_region(row, knapsack, price, region, done + 1) } else { true }
    }

    row = later.before(knapsack, price, at, region.lowest[at], region.highest[at])
    proof row_bounds_region(row, later, knapsack, price, region, at)
    if at % stride == 0 { rows[at] = later }
    later = row
  }

  Ceilings { needed: score.sub(price.mul_int(knapsack.problem.room)), price, rows }
}

// The level of an item, or one that no level is above if there's no such item.
pub spec fn level_or_top(levels: [Level], at: Int) -> Int {
  if 0 <= at < levels.size { levels[at] } else { max_packets }
}

// The bytes that a packing's items from `at` on leave for those before them.
pub spec fn room_before(knapsack: Knapsack, rival: [Level], at: Int) -> Int {
  knapsack.problem.room - (knapsack.bytes_to(rival, rival.size) - knapsack.bytes_to(rival, at))
}

// Returns the profit that the items up to `at` have to make, if no later one is below `level`, or
// none if that isn't known.
pub fn Ceilings.least_profit(self, knapsack: Knapsack, at: Size, level: Level) -> Integer? {
  require at < knapsack.size()

  claim if result is some(least) { @is_least(least, knapsack, at, level) }

  if at >= @rows.size { return none }
  row = try @rows[at]
  least = @needed.sub(row.at(level))
  proof least_is_reached(self, least, knapsack, at, level)
  least
}

pub spec fn Ceilings.is_least(
  self,
  least: Integer,
  knapsack: Knapsack,
  at: Int,
  level: Int,
) -> Bool {
  every rival: List<Level> {
    if knapsack.fits(rival) and @spare(knapsack, rival) and level <= level_or_top(rival, at + 1) {
      least.value()
        <= knapsack.score_to(rival, at + 1) - @price.value() * room_before(knapsack, rival, at + 1)
    }
  }
}

// Returns what's left of the region, without the levels at which no packing has enough profit.
pub fn Ceilings.narrow(self, knapsack: Knapsack, region: Region) -> Region? {
  require region.lowest.size == knapsack.size()

  claim if result is some(narrowed) { narrowed.lowest.size == knapsack.size() }
  claim every rival: List<Level> {
    if region.has(knapsack, rival) and @spare(knapsack, rival) {
      result is some(narrowed) and narrowed.has(knapsack, rival)
    }
  }

  var lowest = region.lowest, highest = region.highest
  var earlier = Reach { low: 0, high: 0, peaks: Peaks { profits: [Integer.from_int(0)] } }
  for at in 0..knapsack.size() {
    invariant every rival: List<Level> {
      if region.has(knapsack, rival) and @spare(knapsack, rival) {
        is_below(lowest, rival)
          and is_below(rival, highest)
          and bounds_start(earlier, knapsack, @price, rival, at)
      }
    }

    earlier =
      try @reach(knapsack, earlier, at, max(region.lowest[at], earlier.low), region.highest[at])
    lowest[at] = earlier.low
    highest[at] = earlier.high
  }

  Region.between(knapsack, lowest, highest)
}

// The levels that an item is left with. The peaks go up from `low`, and are of the profit that it
// and the earlier items can make.
type Reach { low: Level, high: Level, peaks: Peaks }

fn Ceilings.reach(
  self,
  knapsack: Knapsack,
  earlier: Reach,
  at: Size,
  low: Level,
  high: Level,
) -> Reach? {
  require at < knapsack.size()

  claim every rival: List<Level> {
    if knapsack.fits(rival)
        and @spare(knapsack, rival)
        and low <= rival[at] <= high
        and bounds_start(earlier, knapsack, @price, rival, at) {
      result is some(reach)
        and reach.low <= rival[at] <= reach.high
        and bounds_start(reach, knapsack, @price, rival, at + 1)
    }
  }

  var found: Reach? = none
  for level in low..high + 1 {
    invariant if found is some(reach) { reach.peaks.profits.size == level - reach.low }
    invariant every rival: List<Level> {
      if knapsack.fits(rival)
          and @spare(knapsack, rival)
          and low <= rival[at] < level
          and bounds_start(earlier, knapsack, @price, rival, at) {
        found is some(reach)
          and reach.low <= rival[at] <= reach.high
          and reach.peaks.profits[rival[at] - reach.low].value()
            >= profit_to(knapsack, @price, rival, at + 1)
      }
    }

    most = @profit_if_enough(knapsack, earlier, at, level)
    if edit found is some(reach) {
      if most is not none { reach.high = level }
      reach.peaks.push(most)
    } else if most is some(first) {
      found = Reach { low: level, high: level, peaks: Peaks { profits: [first] } }
    }
  }

  found
}

// Returns the most profit that the items up to `at` can make, with that one at this level.
fn Ceilings.profit_if_enough(
  self,
  knapsack: Knapsack,
  earlier: Reach,
  at: Size,
  level: Level,
) -> Integer? {
  require at < knapsack.size()

  claim every rival: List<Level> {
    if knapsack.fits(rival)
        and @spare(knapsack, rival)
        and rival[at] == level
        and bounds_start(earlier, knapsack, @price, rival, at) {
      result is some(most) and most.value() >= profit_to(knapsack, @price, rival, at + 1)
    }
  } by {
    profit_covers_room(knapsack, @price, rival, at + 1)
  }

  if not knapsack.allows(at, level) { return none }
  most = profit(knapsack, @price, at, level).add(earlier.peaks.at(level - earlier.low))
  if @least_profit(knapsack, at, level) is some(least) and most.compare(least) < 0 { return none }
  most
}
