// Finds the price of a byte at which the most profitable levels just fill the room.
//
// This only guides the search. A bad answer would make it slow, and couldn't change its plan.

import big { Integer, Nat }
import ./ceilings { Row }
import ./knapsack { Knapsack, Level, max_width }
import ./region { Cut, Region }

pub data Quote {
  price: Nat,
  levels: List<Level>,  // A packing that's likely to be close to the best.
  cut: Cut?,            // Where to split the region, unless its lowest levels fit.
}

pub fn quote(knapsack: Knapsack, region: Region) -> Quote {
  require region.lowest.size == knapsack.size()

  claim result.levels.size == knapsack.size()
  claim if result.cut is some(cut) { cut.at < knapsack.size() }

  bracket = find_price(knapsack, region)
  steps = bracket.steps(knapsack)
  (levels, out_of_room) = bracket.fill_room(knapsack, steps)
  cut = out_of_room.map(at => bracket.cut_at(knapsack, item_to_cut(steps, at)))
  Quote { price: bracket.price, levels, cut }
}

// A price, and the most profitable levels on either side of it. `wide` is the best at a price
// that's too low for it to fit, and `narrow` at one that's high enough. They're the same if the
// region's lowest levels fit.
type Bracket { price: Nat, wide: List<Level>, narrow: List<Level> }
  claim @wide.size == @narrow.size

// A price is usually settled in under 30.
const most_rounds = 100

// Chances can span a thousand bits, which the prices of ties would be slow to cross. So while the
// two prices' lengths differ by more than this, every other round leaps to the middle length. Less
// would spend rounds on leaps where a tie's price is the better guess.
const most_bits_without_leaps = 8

fn find_price(knapsack: Knapsack, region: Region) -> Bracket {
  require region.lowest.size == knapsack.size()

  claim result.wide.size == knapsack.size()

  // The best at any price in between has levels in between, so each round has less to try.
  var wide = region.lowest, narrow = region.highest, price = Integer.from_int(0)
  var wide_bits: Size = 0, narrow_bits: Size = 0
  if knapsack.bytes(wide) <= knapsack.problem.room { narrow = wide }
  for round in 0..most_rounds {
    is_leap = round % 2 == 0 and narrow_bits - wide_bits > most_bits_without_leaps
    price = if is_leap {
      Integer.from_int(1).shl((wide_bits + narrow_bits) / 2)
    } else {
      price_of_tie(knapsack, wide, narrow) else break
    }

    found = most_profitable(knapsack, price, wide, narrow)
    if not is_leap and (found == wide or found == narrow) { break }
    if knapsack.bytes(found) <= knapsack.problem.room {
      narrow = found
      narrow_bits = price.magnitude.bit_length()
    } else {
      wide = found
      wide_bits = price.magnitude.bit_length()
    }
  }

  Bracket { price: price.magnitude, wide, narrow }
}

// Returns the price at which both make the same profit, or none if they take the same bytes.
fn price_of_tie(knapsack: Knapsack, wide: [Level], narrow: [Level]) -> Integer? {
  require wide.size == knapsack.size(), narrow.size == knapsack.size()

  var lead = Integer.from_int(0)
  for at, level in wide {
    if level != narrow[at] {
      lead = lead.add(knapsack.gain(at, level)).sub(knapsack.gain(at, narrow[at]))
    }
  }

  lead.div_rem_floor(Integer.from_int(knapsack.bytes(wide) - knapsack.bytes(narrow)))?.quotient
}

fn most_profitable(
  knapsack: Knapsack,
  price: Integer,
  lowest: [Level],
  highest: [Level],
) -> List<Level> {
  require lowest.size == knapsack.size(), highest.size == knapsack.size()

  claim result.size == knapsack.size()

  var row = Row.zero(), best_levels = List.filled(lowest.size, List<Level>())
  for at, low in reverse lowest {
    // An item with only one level makes those on either side of it independent.
    if low == highest[at] {
      row = Row.zero()
    } else {
      row = row.before(knapsack, price, at, low, highest[at])
      best_levels[at] = row.best_levels()
    }
  }

  var levels = List<Level>(), level: Level = 0
  for at, choices in best_levels {
    level = choices.first_where(choice => choice >= level) else highest[at]
    levels.push(level)
  }

  levels
}

// For each item, returns how many more bytes it takes at its wide level than at its narrow one.
fn Bracket.steps(self, knapsack: Knapsack) -> List<Int> {
  require @wide.size == knapsack.size()

  claim result.size == knapsack.size()
  claim every step in result { -max_width <= step <= max_width }

  List.filled_by(@wide.size, at => knapsack.width(at, @wide[at]) - knapsack.width(at, @narrow[at]))
}

// Gives the leading items their wide levels for as long as there's room, and the rest their narrow
// ones. It also returns the item at which the room ran out, if it did.
fn Bracket.fill_room(self, knapsack: Knapsack, steps: [Int]) -> (List<Level>, Size?) {
  require @wide.size == knapsack.size(), steps.size == knapsack.size()

  claim result.0.size == knapsack.size()
  claim if result.1 is some(at) { at < knapsack.size() }

  var levels = @narrow, bytes: Int = knapsack.bytes(@narrow)
  for at, step in steps {
    bytes += step
    if bytes > knapsack.problem.room { return (levels, at) }
    levels[at] = @wide[at]
  }

  (levels, none)
}

// A step that's over so many times that of the item where the room ran out is cut first. More would
// leave a very large item unsettled through split after split of the small ones around it, and less
// would cut away from the choice that the price is closest to making.
const far_larger = 8

// That's the item at which the room ran out, unless far more bytes depend on another.
fn item_to_cut(steps: [Int], out_of_room: Size) -> Size {
  require out_of_room < steps.size

  claim result < steps.size

  largest = steps.find_max_by(step => step) else panic("there's a step")
  if steps[largest] / far_larger > steps[out_of_room] { largest } else { out_of_room }
}

// Cuts between an item's two levels. Whether the item is sent is settled first.
fn Bracket.cut_at(self, knapsack: Knapsack, at: Size) -> Cut {
  require at < @wide.size

  (low, high) = (@wide[at], @narrow[at])
  Cut { at, level: if high == knapsack.unsent_level() { high - 1 } else { (low + high) / 2 } }
}
