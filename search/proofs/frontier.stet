// Why the search of a region finds its best packing.
//
// Each frontier has only real partial packings, and covers every rival that passes through the
// levels that it serves: it has one that scores as much as the rival's leading items do, and leaves
// room for the rival's later ones.

part of frontier

// ## Frontiers

spec fn is_real(knapsack: Knapsack, partial: Partial, size: Int, cap: Int) -> Bool {
  levels = listed(partial.trail, size)
  knapsack.are_allowed(levels)
    and (every level in levels { level <= cap })
    and partial.bytes == knapsack.bytes_to(levels, size)
    and partial.bytes <= knapsack.problem.room
    and partial.score.value() == knapsack.score_to(levels, size)
}

spec fn are_real(knapsack: Knapsack, partials: [Partial], size: Int, cap: Int) -> Bool {
  opaque

  every partial in partials { is_real(knapsack, partial, size, cap) }
}

spec fn covers(partials: [Partial], bytes: Int, score: Int) -> Bool {
  any partial in partials { partial.bytes <= bytes and partial.score.value() >= score }
}

spec fn is_rival(search: Search, rival: [Level]) -> Bool {
  search.region.has(search.knapsack, rival) and search.ceilings.spare(search.knapsack, rival)
}

spec fn covers_rival(search: Search, partials: [Partial], rival: [Level], size: Int) -> Bool {
  covers(partials, room_before(search.knapsack, rival, size), search.knapsack.score_to(rival, size))
}

// Whether so many leading levels are at most `last`, and the rest are at least `from`.
spec fn passes_through(rival: [Level], size: Int, from: Int, last: Int) -> Bool {
  (size == 0 or level_or_top(rival, size - 1) <= last) and from <= level_or_top(rival, size)
}

spec fn is_frontier(search: Search, partials: [Partial], size: Int, from: Int, last: Int) -> Bool {
  opaque

  every rival: List<Level> {
    if is_rival(search, rival) and passes_through(rival, size, from, last) {
      covers_rival(search, partials, rival, size)
    }
  }
}

spec fn first_level(frontiers: [Frontier], at: Int) -> Int {
  if 0 < at <= frontiers.size { frontiers[at - 1].last + 1 } else { 0 }
}

// Whether the packings are real, and are the frontier for each level from `from` to `last`.
spec fn serves(search: Search, partials: [Partial], size: Int, from: Int, last: Int) -> Bool {
  is_frontier(search, partials, size, from, last)
    and are_real(search.knapsack, partials, size, from)
}

proof fn serves_later(
  search: Search,
  partials: [Partial],
  size: Int,
  from: Int,
  last: Int,
  later: Int,
) {
  require serves(search, partials, size, from, last), from <= later

  claim is_frontier(search, partials, size, later, last)
  claim are_real(search.knapsack, partials, size, later)
}

spec fn are_frontiers(search: Search, frontiers: [Frontier], size: Int) -> Bool {
  every at, frontier in frontiers {
    serves(search, frontier.partials, size, first_level(frontiers, at), frontier.last)
  }
}

proof fn source_serves(search: Search, shorter: [Frontier], source: Int, size: Int, level: Int) {
  require 0 <= source < shorter.size, are_frontiers(search, shorter, size)
  require first_level(shorter, source) <= level

  claim serves(search, shorter[source].partials, size, level, shorter[source].last)

  frontier = shorter[source]
  serves_later(search, frontier.partials, size, first_level(shorter, source), frontier.last, level)
}

spec fn serve_every_level(frontiers: [Frontier]) -> Bool {
  at = frontiers.size - 1
  at >= 0 and first_level(frontiers, at) <= max_packets and frontiers[at].last == max_packets
}

// Whether an item's level is from `from` to `last`, and isn't one that's worth trying.
spec fn is_useless(
  search: Search,
  rival: [Level],
  at: Int,
  from: Int,
  last: Int,
  useful: Useful,
) -> Bool {
  level = level_or_top(rival, at)
  from <= level <= last and not useful.includes(search.knapsack.width_of(at, level))
}

spec fn covers_useless(
  search: Search,
  partials: [Partial],
  at: Int,
  from: Int,
  last: Int,
  useful: Useful,
) -> Bool {
  opaque

  every rival: List<Level> {
    if is_rival(search, rival) and is_useless(search, rival, at, from, last, useful) {
      covers_rival(search, partials, rival, at + 1)
    }
  }
}

proof fn skip_keeps_frontier(
  search: Search,
  partials: [Partial],
  at: Int,
  from: Int,
  level: Int,
  last: Int,
  useful: Useful,
) {
  require 0 <= at < search.knapsack.size(), level <= last
  require is_frontier(search, partials, at + 1, from, level - 1)
  require covers_useless(search, partials, at, level, last, useful)
  require not useful.includes(search.knapsack.width_of(at, level))
    or not search.knapsack.is_allowed(at, level)

  claim is_frontier(search, partials, at + 1, from, level)
  claim covers_useless(search, partials, at, level + 1, last, useful)
}

proof fn last_frontier_has_the_best(search: Search, frontiers: [Frontier]) {
  spec size = search.knapsack.size()

  require are_frontiers(search, frontiers, size), serve_every_level(frontiers)

  claim every partial in frontiers[frontiers.size - 1].partials {
    is_real(search.knapsack, partial, size, max_packets)
  }

  claim every rival: List<Level> {
    if is_rival(search, rival) {
      covers_rival(search, frontiers[frontiers.size - 1].partials, rival, size)
    }
  }
}

// ## Trimming

spec fn is_trimmed(trimmed: [Partial], partials: [Partial], bytes: Int) -> Bool {
  (every partial in trimmed {
    any same in partials { identical(same, partial) }
  })
    and every partial in partials {
      covers(trimmed, max(partial.bytes, bytes), partial.score.value())
    }
}

// Whether the choice's `room` and `assured` are true budgets.
spec fn has_budgets(search: Search, choice: Choice) -> Bool {
  bound_room(
    search.knapsack,
    search.region,
    choice.at + 1,
    choice.level,
    choice.assured,
    choice.room,
  )
}

proof fn trim_keeps_real(
  knapsack: Knapsack,
  partials: [Partial],
  trimmed: [Partial],
  bytes: Int,
  size: Int,
  cap: Int,
) {
  require are_real(knapsack, partials, size, cap), is_trimmed(trimmed, partials, bytes)

  claim are_real(knapsack, trimmed, size, cap)
}

proof fn trim_keeps_frontier(search: Search, partials: [Partial], kept: [Partial], choice: Choice) {
  require is_frontier(search, partials, choice.at + 1, choice.level, choice.level - 1)
  require is_trimmed(kept, partials, choice.assured), has_budgets(search, choice)

  claim is_frontier(search, kept, choice.at + 1, choice.level, choice.level - 1)
}

// ## Merging

spec fn extends(partial: Partial, base: Partial, choice: Choice) -> Bool {
  partial.bytes == base.bytes + choice.width
    and partial.score.value() == base.score.value() + choice.gain.value()
    and listed(partial.trail, choice.at + 1) == listed(base.trail, choice.at) + [choice.level]
}

spec fn comes_from(merged: [Partial], kept: [Partial], bases: [Partial], choice: Choice) -> Bool {
  every partial in merged {
    (any same in kept { identical(same, partial) })
      or (partial.bytes <= choice.room and any base in bases { extends(partial, base, choice) })
  }
}

spec fn falls_short(bytes: Int, score: Int, choice: Choice) -> Bool {
  opaque

  choice.least_profit is some(least) and score - choice.price.value() * bytes < least.value()
}

spec fn accounts_for(merged: [Partial], bytes: Int, score: Int, choice: Choice) -> Bool {
  covers(merged, bytes, score) or falls_short(bytes, score, choice)
}

spec fn covers_all(merged: [Partial], kept: [Partial], choice: Choice) -> Bool {
  every partial in kept {
    accounts_for(merged, partial.bytes, partial.score.value(), choice)
  }
}

spec fn covers_extended(merged: [Partial], bases: [Partial], choice: Choice) -> Bool {
  every base in bases {
    base.bytes + choice.width > choice.room
      or accounts_for(
        merged,
        base.bytes + choice.width,
        base.score.value() + choice.gain.value(),
        choice,
      )
  }
}

spec fn is_choice(search: Search, choice: Choice) -> Bool {
  knapsack = search.knapsack
  choice.at < knapsack.size()
    and knapsack.is_allowed(choice.at, choice.level)
    and choice.width == knapsack.width_of(choice.at, choice.level)
    and choice.gain.value() == knapsack.gain_of(choice.at, choice.level)
    and choice.room <= knapsack.problem.room
    and choice.price.value() == search.ceilings.price.value()
    and if choice.least_profit is some(least) {
      search.ceilings.is_least(least, knapsack, choice.at, choice.level)
    } else {
      true
    }
}

proof fn later_levels_add_nothing(knapsack: Knapsack, levels: [Level], next: Level, end: Int) {
  require end <= levels.size
  decreases max(end, 0)

  claim knapsack.bytes_to(levels + [next], end) == knapsack.bytes_to(levels, end)
  claim knapsack.score_to(levels + [next], end) == knapsack.score_to(levels, end)

  if end > 0 { later_levels_add_nothing(knapsack, levels, next, end - 1) }
}

proof fn extension_is_real(search: Search, base: Partial, partial: Partial, choice: Choice) {
  require is_choice(search, choice), is_real(search.knapsack, base, choice.at, choice.level)
  require extends(partial, base, choice), partial.bytes <= choice.room

  claim is_real(search.knapsack, partial, choice.at + 1, choice.level)

  later_levels_add_nothing(search.knapsack, listed(base.trail, choice.at), choice.level, choice.at)
}

proof fn merge_is_real(
  search: Search,
  kept: [Partial],
  bases: [Partial],
  merged: [Partial],
  choice: Choice,
) {
  require is_choice(search, choice), comes_from(merged, kept, bases, choice)
  require are_real(search.knapsack, kept, choice.at + 1, choice.level)
  require are_real(search.knapsack, bases, choice.at, choice.level)

  claim are_real(search.knapsack, merged, choice.at + 1, choice.level)

  prove every partial in merged {
    every base in bases {
      if partial.bytes <= choice.room and extends(partial, base, choice) {
        is_real(search.knapsack, partial, choice.at + 1, choice.level)
      }
    }
  } by {
    extension_is_real(search, base, partial, choice)
  }
}

// Whatever could stand in for a rival's leading items has enough profit.
proof fn stand_in_is_wanted(
  search: Search,
  choice: Choice,
  rival: List<Level>,
  bytes: Int,
  score: Int,
) {
  spec room = room_before(search.knapsack, rival, choice.at + 1)

  require is_choice(search, choice), is_rival(search, rival)
  require choice.level <= level_or_top(rival, choice.at + 1)

  claim if bytes <= room and score >= search.knapsack.score_to(rival, choice.at + 1) {
    not falls_short(bytes, score, choice)
  }
}

// A rival whose level here is below the choice's was covered already.
proof fn merge_keeps_frontier(search: Search, kept: [Partial], merged: [Partial], choice: Choice) {
  spec size = choice.at + 1

  require is_choice(search, choice), covers_all(merged, kept, choice)
  require is_frontier(search, kept, size, choice.level, choice.level - 1)

  claim is_frontier(search, merged, size, choice.level, choice.level - 1)

  prove every rival: List<Level> {
    if is_rival(search, rival) and passes_through(rival, size, choice.level, choice.level - 1) {
      covers_rival(search, merged, rival, size)
    }
  } by {
    room = room_before(search.knapsack, rival, size)
    score = search.knapsack.score_to(rival, size)
    if kept.first_where(partial => partial.bytes <= room and partial.score.value() >= score)
        is some(partial) {
      stand_in_is_wanted(search, choice, rival, partial.bytes, partial.score.value())
    }
  }
}

// Any other is covered by adding the choice to the packing that covers its earlier items, unless
// its own level saves bytes that are needed.
proof fn merge_covers_useless(
  search: Search,
  source: Frontier,
  bases: [Partial],
  merged: [Partial],
  choice: Choice,
  useful: Useful,
) {
  spec at = choice.at
  spec assured = choice.assured

  require is_choice(search, choice), has_budgets(search, choice)
  require is_frontier(search, source.partials, at, choice.level, source.last)
  require is_trimmed(bases, source.partials, assured - choice.width)
  require covers_extended(merged, bases, choice)
  require useful == :narrower_than(choice.width)
    or every base in bases { base.bytes + choice.width <= assured }

  claim covers_useless(search, merged, at, choice.level, source.last, useful)

  knapsack = search.knapsack
  last = source.last
  prove every rival: List<Level> {
    if is_rival(search, rival) and is_useless(search, rival, at, choice.level, last, useful) {
      covers_rival(search, merged, rival, at + 1)
    }
  } by {
    higher_is_less(knapsack, at, choice.level, rival[at])
    room = max(room_before(knapsack, rival, at), assured - choice.width)
    score = knapsack.score_to(rival, at)
    if bases.first_where(base => base.bytes <= room and base.score.value() >= score) is some(base) {
      stand_in_is_wanted(
        search,
        choice,
        rival,
        base.bytes + choice.width,
        base.score.value() + choice.gain.value(),
      )
    }
  }
}
