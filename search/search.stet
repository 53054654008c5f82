// Finds the thresholds that have the best expected worth.
//
// This is a knapsack problem, and it's solved exactly, in whole numbers. A small one takes just a
// search of frontiers. A large one has far too many partial plans for that, so it's solved by
// branch and bound: a price on bytes rules out nearly all of them, and a region that's still too
// hard is split. The constants here only decide how long that takes.

import ../packets/layout { PacketCount, max_layers }
import ./ceilings { Ceilings }
import ./frontier
import ./knapsack { Knapsack, Level, Packing, lower_scores_more, plan_has_packing }
import ./pricing
import ./problem { Problem, is_plan, score_of }
import ./region { Region, leading_at_level, sends }

// Returns a threshold for each item that's sent, or none if the required ones can't fit within
// their limits.
pub fn best_thresholds(problem: Problem) -> List<PacketCount>? {
  claim if result is some(found) { is_plan(problem, found) }
  claim every rival: List<PacketCount> {
    if is_plan(problem, rival) {
      result is some(found) and score_of(problem, found) >= score_of(problem, rival)
    }
  }

  knapsack = Knapsack(problem)
  best = best_packing(knapsack)
  prove every rival: List<PacketCount> {
    if is_plan(problem, rival) { scores_at_least(best, knapsack.score_of_plan(rival)) }
  } by {
    plan_has_packing(knapsack, rival)
  }

  knapsack.thresholds_of((try best).levels)
}

spec fn is_none_or_packing(knapsack: Knapsack, best: Packing?) -> Bool {
  if best is some(packing) { knapsack.is_packing(packing) } else { true }
}

spec fn scores_at_least(best: Packing?, score: Int) -> Bool {
  best is some(packing) and packing.score.value() >= score
}

spec fn matches(knapsack: Knapsack, best: Packing?, rival: [Level]) -> Bool {
  scores_at_least(best, knapsack.score_to(rival, rival.size))
}

// The best plan often sends all the items that fit, or nearly. Searching those lengths one by one
// is then quicker than finding a price, as long as their frontiers stay small.
const most_plain_searches = 8

fn best_packing(knapsack: Knapsack) -> Packing? {
  claim is_none_or_packing(knapsack, result)
  claim every rival: List<Level> {
    if knapsack.fits(rival) { matches(knapsack, result, rival) }
  }

  var best: Packing? = none
  for sent in reverse knapsack.problem.required..knapsack.size() + 1 {
    invariant every rival: List<Level> {
      if knapsack.fits(rival) and sends(knapsack, rival, sent) { matches(knapsack, best, rival) }
    }

    if are_too_few(knapsack, sent, best) { return best }

    searches = knapsack.size() - sent
    if searches == most_plain_searches { return branch_and_bound(knapsack, sent, best) }

    region = Region.sending(knapsack, sent, sent) else continue
    capacity = plain_capacity(region, searches)
    found = frontier.best_in(knapsack, region, Ceilings.unknown(), capacity) catch _ {
      return branch_and_bound(knapsack, sent, best)
    }

    best = better_of(best, found)
  }

  best
}

// Whether so few items lose to `best` even at the lowest level.
fn are_too_few(knapsack: Knapsack, sent: Size, best: Packing?) -> Bool {
  claim every rival: List<Level> {
    if result and knapsack.fits(rival) and not sends(knapsack, rival, sent + 1) {
      matches(knapsack, best, rival)
    }
  } by {
    lower_scores_more(knapsack, leading_at_level(knapsack, sent, 0), rival, rival.size)
  }

  best is some(packing)
    and knapsack.score(leading_at_level(knapsack, sent, 0)).compare(packing.score) < 0
}

// A capacity is how many partial packings one item's frontiers may have, before a search of them is
// given up. A larger one finishes more searches, but wastes more work on those that it doesn't.

// A plain search may always keep so many, over all its items, so that a small problem needs no
// price.
const plain_allowance = 50_000

// It may keep so many more for each choice of a level. Beyond that, it's quicker to find a price.
const plain_per_choice = 32

// This bounds a plain search's memory, at the cost of finding a price for a few very large items.
const most_plain_capacity = 200_000

// Each further search gets less, since one search with a price would replace all that are left.
fn plain_capacity(region: Region, earlier_searches: Size) -> Size {
  require region.lowest.size <= max_layers

  for_choices = plain_per_choice * region.choice_count() / (1 + earlier_searches)
  min((plain_allowance + for_choices) / max(1, region.lowest.size), most_plain_capacity)
}

// With a price, the capacity starts this small, since splitting a region is usually quicker than
// searching large frontiers. With less, even easy regions would each be split and priced again.
const priced_allowance = 1_000

// It's more by this much for each threshold, since an item may have a frontier for each.
const priced_per_threshold = 32

// Returns the best of `best` and the packings that send at most so many items. Tests pass a small
// `first_capacity`, to make it split small problems.
fn branch_and_bound(
  knapsack: Knapsack,
  most: Size,
  take best: Packing?,
  first_capacity: Size? = none,
) -> Packing? {
  proved require is_none_or_packing(knapsack, best)

  claim is_none_or_packing(knapsack, result)
  claim every rival: List<Level> {
    if knapsack.fits(rival)
        and (matches(knapsack, old best, rival) or not sends(knapsack, rival, most + 1)) {
      matches(knapsack, result, rival)
    }
  }

  var waiting: List<Region> = [
    Region.sending(knapsack, knapsack.problem.required, most) else return best,
  ]
  var capacity: Size? =
    first_capacity else (priced_allowance + priced_per_threshold * knapsack.threshold_count())
  while not waiting.is_empty() {
    invariant every region in waiting { region.lowest.size == knapsack.size() }
    invariant every rival: List<Level> {
      if knapsack.fits(rival)
          and (matches(knapsack, old best, rival) or not sends(knapsack, rival, most + 1)) {
        matches(knapsack, best, rival) or any region in waiting { region.has(knapsack, rival) }
      }
    }

    decreases (if capacity is some(size) { (1 << 57) - size } else { 0 }, waiting.size)

    region = waiting.remove(0)
    quote = pricing.quote(knapsack, region)
    best = better_of(best, knapsack.packing(quote.levels))
    ceilings = if best is some(packing) {
      Ceilings(knapsack, region, quote.price, packing.score)
    } else {
      Ceilings.unknown()
    }

    narrowed = ceilings.narrow(knapsack, region) else continue
    found = frontier.best_in(knapsack, narrowed, ceilings, capacity) catch _ {
      capacity = grown(capacity, waiting.size)
      waiting.append(
        if quote.cut is some(cut) { narrowed.split(knapsack, cut) } else { [narrowed] }
      )
      continue
    }

    best = better_of(best, found)
  }

  best
}

// When a search is given up, the capacity grows by one of so many parts for its region and for each
// that's waiting, and at most doubles. More parts would favor splitting, and fewer large frontiers.
const growth_parts = 16

// The more regions are waiting, the less that splitting is helping, so the faster this grows. In
// the end there's no limit, so the search never gives up.
fn grown(capacity: Size?, waiting: Size) -> Size? {
  claim if result is some(larger) { capacity is some(size) and larger > size }

  size = try capacity
  Size.of(size + 1 + size * min(1 + waiting, growth_parts) / growth_parts)
}

// A tie goes to the fewest bytes, and then to the lowest levels from the last back. A search of
// frontiers has the same rule, so the plan doesn't depend on how the regions were split.
fn better_of(take first: Packing?, take second: Packing?) -> Packing? {
  claim identical(result, old first) or identical(result, old second)
  claim if old first is some(packing) { scores_at_least(result, packing.score.value()) }
  claim if old second is some(packing) { scores_at_least(result, packing.score.value()) }

  a = first else return second
  b = second else return a
  order = a.score.compare(b.score)
  wins_a_tie = order == 0 and (a.bytes, a.levels.reversed()) <= (b.bytes, b.levels.reversed())
  if order > 0 or wins_a_tie { a } else { b }
}
