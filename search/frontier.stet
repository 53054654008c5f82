// Finds the best packing in a region, by adding one item at a time.
//
// For each of the latest item's levels it keeps a frontier: the partial packings, up to that level,
// that no other beats on both bytes and score, and that the ceilings don't rule out.

part proofs/frontier

import big { Integer }
import ../packets/layout { max_packets }
import ./budgets { Budgets, bound_room, budgets_hold }
import ./ceilings { Ceilings, level_or_top, room_before }
import ./knapsack { Knapsack, Level, Packing, Width, higher_is_less }
import ./region { Region }
import ./trail { Trail, extended, levels_of, listed }

type Partial { bytes: Size, score: Integer, trail: Trail }

// The partial packings are in order of their bytes. They serve each level up to `last` that the
// frontier before this one doesn't.
type Frontier { last: Level, partials: List<Partial> }

// One item's frontiers had more partial packings than the search was allowed.
pub data OverCapacity {}

pub fn best_in(knapsack: Knapsack, region: Region, ceilings: Ceilings, capacity: Size?) -> Packing?
    fails OverCapacity {
  require region.lowest.size == knapsack.size()

  claim if fails { capacity is not none }
  claim if succeeds and result is some(found) { knapsack.is_packing(found) }
  claim every rival: List<Level> {
    if succeeds and region.has(knapsack, rival) and ceilings.spare(knapsack, rival) {
      result is some(found) and found.score.value() >= knapsack.score_to(rival, rival.size)
    }
  }

  search = Search { knapsack, region, ceilings, capacity }
  start = Partial { bytes: 0, score: Integer.from_int(0), trail: :start }
  var frontiers: List<Frontier> = [Frontier { last: max_packets, partials: [start] }]
  var budgets = Budgets(knapsack, region)
  for at in 0..knapsack.size() {
    // The frontiers cover every rival's items before this one.
    invariant are_frontiers(search, frontiers, at) and serve_every_level(frontiers)

    budgets.add_item(knapsack, region, at)
    frontiers = search.add_item(frontiers, budgets, at)
  }

  partials = frontiers[frontiers.size - 1].partials
  proof last_frontier_has_the_best(search, frontiers)
  best = partials[try find_best(partials)]
  Packing { levels: levels_of(best.trail, knapsack.size()), bytes: best.bytes, score: best.score }
}

type Search {
  knapsack: read Knapsack,
  region: read Region,
  ceilings: read Ceilings,
  capacity: Size?,
}
  claim @region.lowest.size == @knapsack.size()

// Which of an item's higher levels are still worth trying, by the bytes that they take. They gain
// less, so with the same packings to add to, they have to save bytes that some of those need.
type Useful =
  | any_width             // No level has been tried with these packings yet.
  | narrower_than(Width)  // This is the width of the last one that was.
  | no_width              // All the packings had room for that one.

fn Useful.includes(self, width: Width) -> Bool {
  match self {
    :any_width => true
    :narrower_than(tried) => width < tried
    :no_width => false
  }
}

// Takes the frontiers of the items before `at`, and returns those with that item too.
fn Search.add_item(self, shorter: [Frontier], budgets: Budgets, at: Size) -> List<Frontier>
    fails OverCapacity {
  proved require at < @knapsack.size() and budgets.are_for(@knapsack, @region, at + 1)
  proved require are_frontiers(self, shorter, at) and serve_every_level(shorter)

  claim if fails { @capacity is not none }
  claim if succeeds {
    are_frontiers(self, result, at + 1) and serve_every_level(result)
  }

  var longer = List<Frontier>(), latest = List<Partial>(), capacity = @capacity
  var source: Size = 0, useful: Useful = :any_width
  for level in @region.lowest[at]..@region.highest[at] + 1 {
    invariant source < shorter.size and first_level(shorter, source) <= level
    invariant are_frontiers(self, longer, at + 1) and first_level(longer, longer.size) <= level
    invariant serves(self, latest, at + 1, first_level(longer, longer.size), level - 1)
    invariant covers_useless(self, latest, at, level, shorter[source].last, useful)
    invariant (capacity is none) == (@capacity is none)

    spec from = first_level(longer, longer.size)
    if shorter[source].last < level {
      source = find_frontier(shorter, source, level)
      useful = :any_width
    }

    width = @knapsack.width(at, level)
    if not useful.includes(width) or not @knapsack.allows(at, level) {
      proof skip_keeps_frontier(self, latest, at, from, level, shorter[source].last, useful)
      continue
    }

    proof serves_later(self, latest, at + 1, from, level - 1, level)
    proof source_serves(self, shorter, source, at, level)
    (merged, still_useful) = @add_level(latest, shorter[source], @choice(budgets, at, level, width))
    capacity = capacity_after(capacity, merged.size)

    // A frontier also serves the skipped levels after its own. So its last level isn't known until
    // the next frontier is made, and it's only stored then. Below level 0 there are none to serve.
    if level > 0 { longer.push(Frontier { last: level - 1, partials: latest }) }
    latest = merged
    useful = still_useful
  }

  longer.push(Frontier { last: max_packets, partials: latest })
  longer
}

// Returns the frontier at the choice's level, and which higher levels are then worth trying.
// `latest` has the packings with the item at a lower level, and `source` those without the item.
fn Search.add_level(
  self,
  latest: [Partial],
  source: Frontier,
  choice: Choice,
) -> (List<Partial>, Useful) {
  spec at = choice.at
  spec level = choice.level

  proved require is_choice(self, choice) and has_budgets(self, choice) and level <= source.last
  proved require serves(self, latest, at + 1, level, level - 1)
  proved require serves(self, source.partials, at, level, source.last)

  claim serves(self, result.0, at + 1, level, level)
  claim covers_useless(self, result.0, at, level + 1, source.last, result.1)

  kept = from_best_within(latest, choice.assured)
  bases = from_best_within(source.partials, choice.assured - choice.width)
  merged = merge(kept, bases, choice)
  all_have_room = bases.all(base => base.bytes + choice.width <= choice.assured)
  useful: Useful = if all_have_room { :no_width } else { :narrower_than(choice.width) }

  // Trimming and merging each keep only real packings, and lose no rival.
  proof {
    trim_keeps_frontier(self, latest, kept, choice)
    trim_keeps_real(@knapsack, latest, kept, choice.assured, at + 1, level)
    trim_keeps_real(@knapsack, source.partials, bases, choice.assured - choice.width, at, level)
    merge_is_real(self, kept, bases, merged, choice)
    merge_keeps_frontier(self, kept, merged, choice)
    merge_covers_useless(self, source, bases, merged, choice, useful)
    skip_keeps_frontier(self, merged, at, level, level, source.last, useful)
  }

  (merged, useful)
}

// Returns what's left of an item's capacity, once so many more partial packings are kept.
fn capacity_after(capacity: Size?, count: Size) -> Size? fails OverCapacity {
  left = capacity else return none
  some(Size.of(left - count) else fail OverCapacity {})
}

// Returns the position of the frontier that serves a level, which is `from` or later.
fn find_frontier(frontiers: [Frontier], from: Size, level: Level) -> Size {
  proved require from < frontiers.size and first_level(frontiers, from) <= level
  proved require serve_every_level(frontiers)

  claim result < frontiers.size
    and first_level(frontiers, result) <= level <= frontiers[result].last

  var at: Size = from
  while frontiers[at].last < level { at += 1 }

  at
}

fn find_best(partials: [Partial]) -> Size? {
  claim if result is some(best) {
    best < partials.size
      and every partial in partials { partial.score.value() <= partials[best].score.value() }
  } else {
    partials.size == 0
  }

  if partials.is_empty() { return none }

  var best: Size = 0
  for at, partial in partials {
    if not is_at_least(partials[best].score, partial.score) { best = at }
  }

  best
}

fn is_at_least(a: Integer, b: Integer) -> Bool {
  claim result == (a.value() >= b.value())

  a.compare(b) >= 0
}

// Of the partial packings that are within the budget, this leaves out all but the best.
fn from_best_within(partials: [Partial], budget: Int) -> [Partial] {
  claim is_trimmed(result, partials, budget)

  var at = 0
  while at + 1 < partials.size
      and partials[at + 1].bytes <= budget
      and is_at_least(partials[at + 1].score, partials[at].score) {
    at += 1
  }

  partials[at..]
}

// A level for one item, with what it adds to a partial packing, and what that then has to meet.
type Choice {
  at: Size,
  level: Level,
  width: Width,
  gain: Integer,
  room: Int,     // The most bytes that the later items could leave.
  assured: Int,  // The bytes that they're sure to leave.
  price: read Integer,
  least_profit: Integer?,
}

fn Search.choice(self, budgets: Budgets, at: Size, level: Level, width: Width) -> Choice {
  proved require at < @knapsack.size() and budgets.are_for(@knapsack, @region, at + 1)
  proved require @knapsack.is_allowed(at, level) and budgets.has(level)
  proved require width == @knapsack.width_of(at, level)

  claim result.at == at and result.level == level
  claim is_choice(self, result) and has_budgets(self, result)

  proof budgets_hold(budgets, @knapsack, @region, at + 1, level)
  Choice {
    at,
    level,
    width,
    gain: @knapsack.gain(at, level),
    room: budgets.most,
    assured: budgets.assured(level),
    price: @ceilings.price,
    least_profit: @ceilings.least_profit(@knapsack, at, level),
  }
}

// Returns the frontier of the packings in `kept`, and of those in `bases` with `choice` added.
fn merge(kept: [Partial], bases: [Partial], choice: Choice) -> List<Partial> {
  require choice.room <= 1 << 56

  claim comes_from(result, kept, bases, choice)
  claim covers_all(result, kept, choice) and covers_extended(result, bases, choice)

  var merged = List<Partial>(), next = 0
  merged.reserve(max(kept.size, bases.size))
  for at, base in bases {
    bytes = base.bytes + choice.width
    if bytes > choice.room { continue }

    score = base.score.add(choice.gain)
    while next < kept.size and comes_first(kept[next], bytes, score) {
      // No packing that has been passed over is better than all those that were kept.
      invariant covers_all(merged, kept[..next], choice)
        and covers_extended(merged, bases[..at], choice)

      if is_wanted(merged, kept[next].bytes, kept[next].score, choice) { merged.push(kept[next]) }
      next += 1
    }

    if is_wanted(merged, bytes, score, choice) {
      merged.push(Partial { bytes, score, trail: extended(base.trail, choice.at, choice.level) })
    }
  }

  for partial in kept[next..] {
    if is_wanted(merged, partial.bytes, partial.score, choice) { merged.push(partial) }
  }

  merged
}

// In a full tie, this prefers the packing whose last level is lower.
fn comes_first(partial: Partial, bytes: Size, score: Integer) -> Bool {
  partial.bytes < bytes or (partial.bytes == bytes and is_at_least(partial.score, score))
}

fn is_wanted(merged: [Partial], bytes: Size, score: Integer, choice: Choice) -> Bool {
  claim result or accounts_for(merged, bytes, score.value(), choice)

  // Only the last packing has to be compared, since it has the best score so far.
  if merged.last() is some(last) and last.bytes <= bytes and is_at_least(last.score, score) {
    return false
  }

  least = choice.least_profit else return true
  is_at_least(score, least.add(choice.price.mul_int(bytes)))
}
