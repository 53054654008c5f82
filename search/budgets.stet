// How many bytes a region's later items leave for some leading ones.

import ../packets/layout { max_packets }
import ./ceilings { level_or_top, room_before }
import ./knapsack { Knapsack, Level, higher_is_less, max_width }
import ./region { Region }

pub type Budgets {
  pub readonly most: Int,  // What they leave at their narrowest.
  first: Level,
  by_level: List<Int>,  // What `assured` returns, for each level from `first` on.
}
  claim @first + @by_level.size <= max_packets + 1

// Whether these are the budgets of the items before `end`.
pub spec fn Budgets.are_for(self, knapsack: Knapsack, region: Region, end: Int) -> Bool {
  region.lowest.size == knapsack.size()
    and @most == room_before(knapsack, region.highest, end)
    and @most <= knapsack.problem.room
    and (every at in 0..knapsack.size() { @has(region.lowest[at]) and @has(region.highest[at]) })
    and every at, bytes in @by_level {
      bytes == knapsack.problem.room - widest_from(knapsack, region, end, @first + at)
    }
}

pub fn Budgets.new(knapsack: Knapsack, region: Region) -> Budgets {
  require region.lowest.size == knapsack.size()

  claim result.are_for(knapsack, region, 0)

  first = region.lowest.min() else 0
  var by_level = List<Int>()
  for level in first..(region.highest.max() else 0) + 1 {
    invariant by_level.size == level - first and every at, bytes in by_level {
      bytes == knapsack.problem.room - widest_from(knapsack, region, 0, first + at)
    }

    var widest = 0
    for at, low in reverse region.lowest {
      invariant widest == widest_from(knapsack, region, at, level)

      widest += knapsack.width(at, max(level, low))
    }

    by_level.push(knapsack.problem.room - widest)
  }

  Budgets { most: knapsack.problem.room - knapsack.bytes(region.highest), first, by_level }
}

// Makes the first of the later items the last of the leading ones.
pub fn Budgets.add_item(edit self, knapsack: Knapsack, region: Region, at: Size) {
  proved require at < knapsack.size() and @are_for(knapsack, region, at)

  claim @are_for(knapsack, region, at + 1)

  @most += knapsack.width(at, region.highest[at])
  for position in 0..@by_level.size {
    @by_level[position] += knapsack.width(at, max(@first + position, region.lowest[at]))
  }
}

pub fn Budgets.has(self, level: Level) -> Bool { 0 <= level - @first < @by_level.size }

// What the later items are sure to leave, if none is below this level.
pub fn Budgets.assured(self, level: Level) -> Int {
  require @has(level)

  @by_level[level - @first]
}

// The most bytes that the items from `at` on can take, if none is below this level.
spec fn widest_from(knapsack: Knapsack, region: Region, at: Int, level: Int) -> Int {
  decreases region.lowest.size - at

  claim 0 <= result <= max(region.lowest.size - at, 0) * max_width

  if not (0 <= at < region.lowest.size) { return 0 }
  widest_from(knapsack, region, at + 1, level)
    + knapsack.width_of(at, max(level, region.lowest[at]))
}

proof fn room_is_between(
  knapsack: Knapsack,
  region: Region,
  rival: [Level],
  at: Int,
  level: Level,
) {
  require region.has(knapsack, rival), 0 <= at <= rival.size
  decreases rival.size - at

  claim room_before(knapsack, rival, at) <= room_before(knapsack, region.highest, at)
  claim if level <= level_or_top(rival, at) {
    knapsack.problem.room - widest_from(knapsack, region, at, level)
      <= room_before(knapsack, rival, at)
  }

  if at < rival.size {
    room_is_between(knapsack, region, rival, at + 1, level)
    higher_is_less(knapsack, at, rival[at], region.highest[at])
    if level <= rival[at] {
      higher_is_less(knapsack, at, max(level, region.lowest[at]), rival[at])
    }
  }
}

// Whether every packing leaves its items before `end` at most `most` bytes, and at least `assured`
// if no later one is below `level`.
pub spec fn bound_room(
  knapsack: Knapsack,
  region: Region,
  end: Int,
  level: Int,
  assured: Int,
  most: Int,
) -> Bool {
  every rival: List<Level> {
    if region.has(knapsack, rival) {
      room_before(knapsack, rival, end) <= most
        and (level > level_or_top(rival, end) or assured <= room_before(knapsack, rival, end))
    }
  }
}

pub proof fn budgets_hold(
  budgets: Budgets,
  knapsack: Knapsack,
  region: Region,
  end: Int,
  level: Level,
) {
  require 0 <= end <= knapsack.size(), budgets.are_for(knapsack, region, end), budgets.has(level)

  claim bound_room(knapsack, region, end, level, budgets.assured(level), budgets.most)

  prove every rival: List<Level> {
    if region.has(knapsack, rival) {
      room_before(knapsack, rival, end) <= budgets.most
        and (level > level_or_top(rival, end)
          or budgets.assured(level) <= room_before(knapsack, rival, end))
    }
  } by {
    room_is_between(knapsack, region, rival, end, level)
  }
}
