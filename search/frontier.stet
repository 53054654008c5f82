// Finds the best packing in a region, by adding one item at a time.
//
// For each of the latest item's levels it keeps a frontier: the partial packings, up to that level,
// that no other beats on both bytes and score, and that the ceilings don't rule out.

part proofs/frontier

import big { Integer }
import ../packets/layout { max_packets }
import ./budgets { Budgets, bound_room, budgets_hold }
import ./ceilings { Ceilings, level_or_top, room_before }
import ./knapsack { Knapsack, Level, Packing, Width, higher_is_less, max_width }
import ./region { Region }
import ./trail { Trail, extended, levels_of, listed }

type Partial { bytes: Size, score: Integer, trail: Trail }

// The partial packings are in order of their bytes. They serve each level up to `last` that the
// frontier before this one doesn't.
type Frontier { last: Level, partials: List<Partial> }

// One item's frontiers had more partial packings than the search was allowed.
pub data OverCapacity {}

pub fn best_in(knapsack: Knapsack, region: Region, ceilings: Ceilings, capacity: Size?) -> Packing?
    fails OverCapacity {
  require region.lowest.size == knapsack.size()

  claim if fails { capacity is not none }
  claim if succeeds and result is some(found) { knapsack.is_packing(found) }
  claim every rival: List<Level> {
    if succeeds and region.has(knapsack, rival) and ceilings.spare(knapsack, rival) {
      result is some(found) and found.score.value() >= knapsack.score_to(rival, rival.size)
    }
  }

  search = Search { knapsack, region, ceilings, capacity }
  start = Partial { bytes: 0, score: Integer.from_int(0), trail: :start }
  var frontiers: List<Frontier> = [Frontier { last: max_packets, partials: [start] }]
  var budgets = Budgets(knapsack, region)
  for at in 0..knapsack.size() {
    // The frontiers cover every rival's items before this one.
    invariant are_frontiers(search, frontiers, at) and serve_every_level(frontiers)

    budgets.add_item(knapsack, region, at)
    frontiers = search.add_item(frontiers, budgets, at)
  }

  partials = frontiers[frontiers.size - 1].partials
  proof last_frontier_has_the_best(search, frontiers)
  best = partials[try find_best(partials)]
  Packing { levels: levels_of(best.trail, knapsack.size()), bytes: best.bytes, score: best.score }
}

type Search {
  knapsack: read Knapsack,
  region: read Region,
  ceilings: read Ceilings,
  capacity: Size?,
}
  claim @region.lowest.size == @knapsack.size()

// Takes the frontiers of the items before `at`, and returns those with that item too.
fn Search.add_item(self, shorter: [Frontier], budgets: Budgets, at: Size) -> List<Frontier>
    fails OverCapacity {
  proved require at < @knapsack.size() and budgets.are_for(@knapsack, @region, at + 1)
  proved require are_frontiers(self, shorter, at) and serve_every_level(shorter)

  claim if fails { @capacity is not none }
  claim if succeeds {
    are_frontiers(self, result, at + 1) and serve_every_level(result)
  }

  var longer = List<Frontier>(), partials = List<Partial>(), capacity = @capacity
  var source: Size = 0, useless_width = max_width + 1
  for level in @region.lowest[at]..@region.highest[at] + 1 {
    invariant source < shorter.size and first_level(shorter, source) <= level
    invariant are_frontiers(self, longer, at + 1) and first_level(longer, longer.size) <= level
    invariant is_frontier(self, partials, at + 1, first_level(longer, longer.size), level - 1)
    invariant are_real(@knapsack, partials, at + 1, first_level(longer, longer.size))
    invariant covers_wider(self, partials, at, level, shorter[source].last, useless_width)
    invariant (capacity is none) == (@capacity is none)

    spec from = first_level(longer, longer.size)
    if shorter[source].last < level {
      source = find_frontier(shorter, source, level)
      useless_width = max_width + 1
    }

    // With the same packings to add to, a higher level is only of use if it saves bytes that some
    // of them need.
    width = @knapsack.width(at, level)
    if width >= useless_width or not @knapsack.allows(at, level) {
      proof skip_keeps_frontier(
        self,
        partials,
        at,
        from,
        level,
        shorter[source].last,
        useless_width,
      )
      continue
    }

    assured = budgets.assured(level)
    bases = from_best_within(shorter[source].partials, assured - width)
    kept = from_best_within(partials, assured)
    choice = Choice {
      at,
      level,
      width,
      gain: @knapsack.gain(at, level),
      room: budgets.most,
      price: @ceilings.price,
      least_profit: @ceilings.least_profit(@knapsack, at, level),
    }

    merged = merge(kept, bases, choice)
    useless_width = if bases.all(base => base.bytes + width <= assured) { 0 } else { width }
    proof {
      budgets_hold(budgets, @knapsack, @region, at + 1, level)
      trim_keeps_frontier(self, partials, kept, from, choice, assured)
      trim_keeps_real(@knapsack, partials, kept, assured, at + 1, from, level)
      trim_keeps_real(
        @knapsack,
        shorter[source].partials,
        bases,
        assured - width,
        at,
        first_level(shorter, source),
        level,
      )
      merge_is_real(self, kept, bases, merged, choice)
      merge_keeps_frontier(self, kept, merged, choice)
      merge_covers_wider(self, shorter, source, bases, merged, choice, assured, useless_width)
      skip_keeps_frontier(self, merged, at, level, level, shorter[source].last, useless_width)
    }

    if capacity is some(left) {
      capacity = some(Size.of(left - merged.size) else fail OverCapacity {})
    }

    if level > 0 { longer.push(Frontier { last: level - 1, partials }) }
    partials = merged
  }

  longer.push(Frontier { last: max_packets, partials })
  longer
}

// Returns the position of the frontier that serves a level, which is `from` or later.
fn find_frontier(frontiers: [Frontier], from: Size, level: Level) -> Size {
  proved require from < frontiers.size and first_level(frontiers, from) <= level
  proved require serve_every_level(frontiers)

  claim result < frontiers.size
    and first_level(frontiers, result) <= level <= frontiers[result].last

  var at: Size = from
  while frontiers[at].last < level { at += 1 }

  at
}

fn find_best(partials: [Partial]) -> Size? {
  claim if result is some(best) {
    best < partials.size
      and every partial in partials { partial.score.value() <= partials[best].score.value() }
  } else {
    partials.size == 0
  }

  if partials.is_empty() { return none }

  var best: Size = 0
  for at, partial in partials {
    if not is_at_least(partials[best].score, partial.score) { best = at }
  }

  best
}

fn is_at_least(a: Integer, b: Integer) -> Bool {
  claim result == (a.value() >= b.value())

  a.compare(b) >= 0
}

// Of the partial packings that are within the budget, this leaves out all but the best.
fn from_best_within(partials: [Partial], budget: Int) -> [Partial] {
  claim is_trimmed(result, partials, budget)

  var at = 0
  while at + 1 < partials.size
      and partials[at + 1].bytes <= budget
      and is_at_least(partials[at + 1].score, partials[at].score) {
    at += 1
  }

  partials[at..]
}

// A level for one item, with what it adds to a partial packing, and what that then has to meet.
type Choice {
  at: Size,
  level: Level,
  width: Width,
  gain: Integer,
  room: Int,
  price: read Integer,
  least_profit: Integer?,
}

// Returns the frontier of the packings in `kept`, and of those in `bases` with `choice` added.
fn merge(kept: [Partial], bases: [Partial], choice: Choice) -> List<Partial> {
  require choice.room <= 1 << 56

  claim comes_from(result, kept, bases, choice)
  claim covers_all(result, kept, choice) and covers_extended(result, bases, choice)

  var merged = List<Partial>(), next = 0
  merged.reserve(max(kept.size, bases.size))
  for at, base in bases {
    bytes = base.bytes + choice.width
    if bytes > choice.room { continue }

    score = base.score.add(choice.gain)
    while next < kept.size and comes_first(kept[next], bytes, score) {
      // No packing that has been passed over is better than all those that were kept.
      invariant covers_all(merged, kept[..next], choice)
        and covers_extended(merged, bases[..at], choice)

      if is_wanted(merged, kept[next].bytes, kept[next].score, choice) { merged.push(kept[next]) }
      next += 1
    }

    if is_wanted(merged, bytes, score, choice) {
      merged.push(Partial { bytes, score, trail: extended(base.trail, choice.at, choice.level) })
    }
  }

  for partial in kept[next..] {
    if is_wanted(merged, partial.bytes, partial.score, choice) { merged.push(partial) }
  }

  merged
}

// In a full tie, this prefers the packing whose last level is lower.
fn comes_first(partial: Partial, bytes: Size, score: Integer) -> Bool {
  partial.bytes < bytes or (partial.bytes == bytes and is_at_least(partial.score, score))
}

fn is_wanted(merged: [Partial], bytes: Size, score: Integer, choice: Choice) -> Bool {
  claim result or accounts_for(merged, bytes, score.value(), choice)

  // Only the last packing has to be compared, since it has the best score so far.
  if merged.last() is some(last) and last.bytes <= bytes and is_at_least(last.score, score) {
    return false
  }

  least = choice.least_profit else return true
  is_at_least(score, least.add(choice.price.mul_int(bytes)))
}
