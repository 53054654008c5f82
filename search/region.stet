// A part of all the packings, given by a range of levels for each item.

import ../packets/layout { max_layers }
import ./knapsack { Knapsack, Level, higher_is_less, max_width }

pub type Region { pub readonly lowest: List<Level>, pub readonly highest: List<Level> }
  claim is_below(@lowest, @highest)

pub spec fn is_below(low: [Level], high: [Level]) -> Bool {
  low.size == high.size and every at in 0..low.size { low[at] <= high[at] }
}

// Whether the levels are those of a packing in this region.
pub spec fn Region.has(self, knapsack: Knapsack, levels: [Level]) -> Bool {
  knapsack.fits(levels) and is_below(@lowest, levels) and is_below(levels, @highest)
}

// Returns a region with all the packings between these levels, or none if there are none. It leaves
// out the levels that the order, the limits or the room rule out.
pub fn Region.between(
  knapsack: Knapsack,
  take lowest: List<Level>,
  take highest: List<Level>,
) -> Region? {
  require lowest.size == knapsack.size(), highest.size == knapsack.size()

  claim if result is some(region) { region.lowest.size == knapsack.size() }
  claim every rival: List<Level> {
    if knapsack.fits(rival) and is_below(old lowest, rival) and is_below(rival, old highest) {
      result is some(region) and region.has(knapsack, rival)
    }
  }

  lower_highest(knapsack, edit highest)
  if not raise_lowest(knapsack, edit lowest, highest) { return none }
  Region { lowest, highest }
}

fn lower_highest(knapsack: Knapsack, edit highest: [Level]) {
  require highest.size == knapsack.size()

  claim every rival: List<Level> {
    if knapsack.fits(rival) and is_below(rival, old highest) { is_below(rival, highest) }
  }

  var high: Level = knapsack.unsent_level()
  for at in reverse 0..highest.size {
    invariant every rival: List<Level> {
      if knapsack.fits(rival) and is_below(rival, old highest) {
        is_below(rival, highest) and (at == 0 or rival[at - 1] <= high)
      }
    }

    high = highest_allowed(knapsack, at, min(high, highest[at]))
    highest[at] = high
  }
}

fn highest_allowed(knapsack: Knapsack, at: Size, most: Level) -> Level {
  require at < knapsack.size()

  claim every level in result + 1..most + 1 { not knapsack.is_allowed(at, level) }

  var level: Level = most
  while level > 0 and not knapsack.allows(at, level) { level -= 1 }

  level
}

// Returns false if nothing fits.
fn raise_lowest(knapsack: Knapsack, edit lowest: [Level], highest: [Level]) -> Bool {
  require lowest.size == knapsack.size(), highest.size == knapsack.size()

  claim if result { is_below(lowest, highest) }
  claim every rival: List<Level> {
    if knapsack.fits(rival) and is_below(old lowest, rival) and is_below(rival, highest) {
      result and is_below(lowest, rival)
    }
  }

  spare = knapsack.problem.room - knapsack.bytes(highest)
  var low: Level = 0, extra = 0
  for at, high in highest {
    invariant extra == extra_to(knapsack, highest, at, low)
    invariant every rival: List<Level> {
      if knapsack.fits(rival) and is_below(old lowest, rival) and is_below(rival, highest) {
        is_below(lowest, rival) and (at == rival.size or low <= rival[at])
      }
    }

    extra += knapsack.width(at, min(low, high)) - knapsack.width(at, high)
    while low < lowest[at] or extra > spare or not knapsack.allows(at, low) {
      invariant extra == extra_to(knapsack, highest, at + 1, low)

      prove every rival: List<Level> {
        if knapsack.fits(rival) and is_below(rival, highest) and rival[at] <= low { extra <= spare }
      } by {
        extra_is_needed(knapsack, highest, rival, at + 1, low, rival.size)
      }

      if low >= high { return false }
      low = max(low + 1, lowest[at])
      extra = extra_bytes(knapsack, highest, at + 1, low)
    }

    if low > high { return false }
    lowest[at] = low
  }

  true
}

// The bytes that it costs to bring the items before `end` down from their highest levels to `cap`.
spec fn extra_to(knapsack: Knapsack, highest: [Level], end: Int, cap: Int) -> Int {
  claim -max(end, 0) * max_width <= result <= max(end, 0) * max_width

  if not (0 < end <= highest.size) { return 0 }
  extra_to(knapsack, highest, end - 1, cap)
    + knapsack.width_of(end - 1, min(cap, highest[end - 1]))
    - knapsack.width_of(end - 1, highest[end - 1])
}

fn extra_bytes(knapsack: Knapsack, highest: [Level], end: Size, cap: Level) -> Int {
  require end <= highest.size, highest.size == knapsack.size()

  claim result == extra_to(knapsack, highest, end, cap)

  var extra = 0
  for at, high in highest[..end] {
    extra += knapsack.width(at, min(cap, high)) - knapsack.width(at, high)
  }

  extra
}

proof fn extra_is_needed(
  knapsack: Knapsack,
  highest: [Level],
  rival: [Level],
  capped: Int,
  cap: Int,
  end: Int,
) {
  require rival.size == knapsack.size(), is_below(rival, highest)
  require 0 <= end <= rival.size,
    0 <= capped <= rival.size,
    every at in 0..capped { rival[at] <= cap }
  decreases end

  claim knapsack.bytes_to(rival, end)
    >= knapsack.bytes_to(highest, end) + extra_to(knapsack, highest, min(capped, end), cap)

  at = end - 1
  if at >= 0 {
    extra_is_needed(knapsack, highest, rival, capped, cap, at)
    higher_is_less(
      knapsack,
      at,
      rival[at],
      if at < capped { min(cap, highest[at]) } else { highest[at] },
    )
  }
}

// Returns the region that sends from `fewest` to `most` of the items.
pub fn Region.sending(knapsack: Knapsack, fewest: Size, most: Size) -> Region? {
  claim if result is some(region) { region.lowest.size == knapsack.size() }
  claim every rival: List<Level> {
    if knapsack.fits(rival)
        and sends(knapsack, rival, fewest)
        and not sends(knapsack, rival, most + 1) {
      result is some(region) and region.has(knapsack, rival)
    }
  }

  Region.between(
    knapsack,
    leading_at_level(knapsack, most, 0),
    leading_at_level(knapsack, fewest, knapsack.unsent_level() - 1),
  )
}

// Whether the levels send at least so many items.
pub spec fn sends(knapsack: Knapsack, levels: [Level], count: Int) -> Bool {
  count <= 0 or (count <= levels.size and levels[count - 1] < knapsack.unsent_level())
}

// Returns levels that send so many leading items, all at one level, and leave out the rest.
pub fn leading_at_level(knapsack: Knapsack, sent: Size, level: Level) -> List<Level> {
  claim result.size == knapsack.size()
  claim every at in 0..result.size {
    result[at] == if at < sent { level } else { knapsack.unsent_level() }
  }

  List.filled_by(knapsack.size(), at => if at < sent { level } else { knapsack.unsent_level() })
}

// Where to split a region: between this item's `level` and the next.
pub data Cut { at: Size, level: Level }

// Returns the parts that have any packings.
pub fn Region.split(self, knapsack: Knapsack, cut: Cut) -> List<Region> {
  require @lowest.size == knapsack.size(), cut.at < knapsack.size()

  claim every part in result { part.lowest.size == knapsack.size() }
  claim every rival: List<Level> {
    if @has(knapsack, rival) {
      any part in result { part.has(knapsack, rival) }
    }
  }

  if not (@lowest[cut.at] <= cut.level < @highest[cut.at]) { return [self] }

  var lowest = @lowest, highest = @highest, parts = List<Region>()
  lowest[cut.at] = cut.level + 1
  highest[cut.at] = cut.level

  if Region.between(knapsack, lowest, @highest) is some(upper) { parts.push(upper) }
  if Region.between(knapsack, @lowest, highest) is some(lower) { parts.push(lower) }
  parts
}

// How many levels the items have to choose from, in all.
pub fn Region.choice_count(self) -> Size {
  require @lowest.size <= max_layers

  claim result <= 1 << 32

  var count = 0
  for at, low in @lowest { count += @highest[at] - low + 1 }

  count
}
