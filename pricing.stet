// Finds the price of a byte at which the most profitable levels just fill the room.
//
// This only guides the search. A bad answer would make it slow, and couldn't change its plan.

import big { Integer, Nat }
import ./ceilings { Row }
import ./knapsack { Knapsack, Level }
import ./region { Cut, Region }

pub data Quote {
  price: Nat,
  levels: List<Level>,  // A packing that's likely to be close to the best.
  cut: Cut?,            // Where those levels ran out of room, if they did.
}

// A price is usually settled in under 30.
const most_rounds = 100

pub fn quote(knapsack: Knapsack, region: Region) -> Quote {
  require region.lowest.size == knapsack.size()

  claim result.levels.size == knapsack.size()
  claim if result.cut is some(cut) { cut.at < knapsack.size() }

  // `wide` is the best at a price that's too low for it to fit, and `narrow` at one that's high
  // enough. The best at any price in between has levels in between, so each round has less to try.
  var wide = region.lowest, narrow = region.highest, price = Integer.from_int(0)
  var wide_bits: Size = 0, narrow_bits: Size = 0
  if knapsack.bytes(wide) <= knapsack.problem.room { narrow = wide }
  for round in 0..most_rounds {
    invariant wide.size == knapsack.size() and narrow.size == knapsack.size()

    // Chances can span a thousand bits, which the prices of ties would be slow to cross.
    is_leap = round % 2 == 0 and narrow_bits - wide_bits > 8
    price = if is_leap {
      Integer.from_int(1).shl((wide_bits + narrow_bits) / 2)
    } else {
      price_of_tie(knapsack, wide, narrow) else break
    }

    found = most_profitable(knapsack, price, wide, narrow)
    if not is_leap and (found == wide or found == narrow) { break }
    if knapsack.bytes(found) <= knapsack.problem.room {
      narrow = found
      narrow_bits = price.magnitude.bit_length()
    } else {
      wide = found
      wide_bits = price.magnitude.bit_length()
    }
  }

  cut = widen_while_it_fits(knapsack, edit narrow, wide)
  Quote { price: price.magnitude, levels: narrow, cut }
}

// Returns the price at which both make the same profit, or none if they take the same bytes.
fn price_of_tie(knapsack: Knapsack, wide: [Level], narrow: [Level]) -> Integer? {
  require wide.size == knapsack.size(), narrow.size == knapsack.size()

  var lead = Integer.from_int(0)
  for at, level in wide {
    if level != narrow[at] {
      lead = lead.add(knapsack.gain(at, level)).sub(knapsack.gain(at, narrow[at]))
    }
  }

  lead.div_rem_floor(Integer.from_int(knapsack.bytes(wide) - knapsack.bytes(narrow)))?.quotient
}

fn most_profitable(
  knapsack: Knapsack,
  price: Integer,
  lowest: [Level],
  highest: [Level],
) -> List<Level> {
  require lowest.size == knapsack.size(), highest.size == knapsack.size()

  claim result.size == knapsack.size()

  var row = Row.zero(), best_levels = List.filled(lowest.size, List<Level>())
  for at, low in reverse lowest {
    // An item with only one level makes those on either side of it independent.
    if low == highest[at] {
      row = Row.zero()
    } else {
      row = row.before(knapsack, price, at, low, highest[at])
      best_levels[at] = row.best_levels()
    }
  }

  var levels = List<Level>(), level: Level = 0
  for at, choices in best_levels {
    level = choices.first_where(choice => choice >= level) else highest[at]
    levels.push(level)
  }

  levels
}

// Gives the leading items their wide levels, and returns a cut at the first that has no room for
// that.
fn widen_while_it_fits(knapsack: Knapsack, edit levels: [Level], wide: [Level]) -> Cut? {
  require levels.size == knapsack.size(), wide.size == knapsack.size()

  claim if result is some(cut) { cut.at < knapsack.size() }

  var bytes: Int = knapsack.bytes(levels)
  for at, level in wide {
    bytes += knapsack.width(at, level) - knapsack.width(at, levels[at])
    if bytes > knapsack.problem.room {
      is_left_out = levels[at] == knapsack.left_out()
      return Cut { at, level: if is_left_out { levels[at] - 1 } else { (level + levels[at]) / 2 } }
    }

    levels[at] = level
  }

  none
}
