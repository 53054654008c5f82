// Why the search finds the best plan.
//
// After the round for a threshold, each frontier has only real partial plans, and covers every
// rival plan: it has one that scores as much as the rival's leading layers do, in no more bytes
// than they'd take with their thresholds capped at that round's, or else within that round's
// budget. After the last round, the cap is gone.

part of search

spec fn listed(path: Path) -> [PacketCount] {
  match path {
    :start => []
    :step(step) => listed(step.earlier) + [step.threshold]
  }
}

spec fn is_real(problem: Problem, partial: Partial, size: Int, cap: Int) -> Bool {
  thresholds = listed(partial.path)
  thresholds.size == size
    and is_ordered(thresholds, cap)
    and keeps_limits(problem, thresholds)
    and partial.bytes == bytes_of(problem, thresholds)
    and partial.bytes <= problem.room
    and partial.score.value() == score_of(problem, thresholds)
}

spec fn covers(frontier: [Partial], bytes: Int, score: Int) -> Bool {
  any partial in frontier { partial.bytes <= bytes and partial.score.value() >= score }
}

spec fn capped_bytes(problem: Problem, rival: [PacketCount], size: Int, cap: Int) -> Int {
  if not (0 < size <= min(rival.size, problem.items.size)) or cap < 1 { return 0 }
  threshold = if rival[size - 1] < cap { rival[size - 1] } else { cap }
  capped_bytes(problem, rival, size - 1, cap)
    + stripe_width(problem.items[size - 1].size, threshold, problem.packet_count)
}

spec fn budget(problem: Problem, size: Int, threshold: Int) -> Int {
  decreases problem.items.size - size

  claim result <= problem.room

  if not (0 <= size < problem.items.size and 1 <= threshold <= problem.packet_count) {
    return problem.room
  }

  budget(problem, size + 1, threshold)
    - stripe_width(problem.items[size].size, threshold, problem.packet_count)
}

proof fn budgets_grow(problem: Problem, size: Int, low: Int, high: Int) {
  require 0 <= size <= problem.items.size, 1 <= low <= high <= problem.packet_count
  decreases problem.items.size - size

  claim budget(problem, size, low) <= budget(problem, size, high)

  if size < problem.items.size { budgets_grow(problem, size + 1, low, high) }
}

spec fn covers_rival(
  problem: Problem,
  frontier: [Partial],
  size: Int,
  cap: Int,
  round: Int,
  rival: [PacketCount],
) -> Bool {
  bytes = capped_bytes(problem, rival, size, cap)
  if is_plan(problem, rival)
      and 0 <= size <= rival.size
      and bytes <= budget(problem, size, problem.packet_count) {
    covers(frontier, max(bytes, budget(problem, size, round)), score_of(problem, rival[..size]))
  } else {
    true
  }
}

spec fn is_frontier(
  problem: Problem,
  frontier: [Partial],
  size: Int,
  cap: Int,
  round: Int,
) -> Bool {
  opaque

  (every partial in frontier { is_real(problem, partial, size, cap) })
    and every rival: List<PacketCount> { covers_rival(problem, frontier, size, cap, round, rival) }
}

// Whether a layer's stripe is as wide at this threshold as at the one below.
spec fn saves_nothing(problem: Problem, at: Int, threshold: PacketCount) -> Bool {
  0 <= at < problem.items.size
    and threshold > 1
    and stripe_width(problem.items[at].size, threshold, problem.packet_count)
      == stripe_width(problem.items[at].size, threshold - 1, problem.packet_count)
}

// These say what `merge` does.

spec fn extends(partial: Partial, base: Partial, choice: Choice) -> Bool {
  partial.bytes == base.bytes + choice.width
    and partial.score.value() == base.score.value() + choice.gain.value()
    and listed(partial.path) == listed(base.path) + [choice.threshold]
}

spec fn comes_from(
  merged: [Partial],
  kept: [Partial],
  shorter: [Partial],
  choice: Choice,
  room: Int,
) -> Bool {
  every partial in merged {
    (any same in kept { identical(same, partial) })
      or (partial.bytes <= room and any base in shorter { extends(partial, base, choice) })
  }
}

spec fn covers_all(merged: [Partial], kept: [Partial]) -> Bool {
  every partial in kept { covers(merged, partial.bytes, partial.score.value()) }
}

spec fn covers_extended(merged: [Partial], shorter: [Partial], choice: Choice, room: Int) -> Bool {
  every base in shorter {
    base.bytes + choice.width > room
      or covers(merged, base.bytes + choice.width, base.score.value() + choice.gain.value())
  }
}

spec fn is_trimmed(trimmed: [Partial], frontier: [Partial], bytes: Int) -> Bool {
  (every partial in trimmed {
    any same in frontier { identical(same, partial) }
  })
    and every partial in frontier {
      covers(trimmed, max(partial.bytes, bytes), partial.score.value())
    }
}

proof fn trim_keeps_frontier(
  problem: Problem,
  frontier: [Partial],
  trimmed: [Partial],
  size: Int,
  cap: Int,
  round: Int,
) {
  require 0 <= size <= problem.items.size, cap <= round <= problem.packet_count
  require is_trimmed(trimmed, frontier, budget(problem, size, round))

  claim if cap >= 1 and is_frontier(problem, frontier, size, cap, cap) {
    is_frontier(problem, trimmed, size, cap, round)
  }

  if cap >= 1 { budgets_grow(problem, size, cap, round) }
}

proof fn skip_keeps_frontier(problem: Problem, frontier: [Partial], size: Int, cap: PacketCount) {
  require 1 < cap <= problem.packet_count, 0 <= size <= problem.items.size
  require is_frontier(problem, frontier, size, cap - 1, cap - 1)
  require (every at in 0..size { saves_nothing(problem, at, cap) })
    or (size > 0 and cap > problem.items[size - 1].limit)

  claim is_frontier(problem, frontier, size, cap, cap)

  // Either way, raising the cap saves no rival any bytes.
  budgets_grow(problem, size, cap - 1, cap)
  prove every rival: List<PacketCount> {
    if is_plan(problem, rival) {
      capped_bytes(problem, rival, size, cap) == capped_bytes(problem, rival, size, cap - 1)
    }
  } by {
    same_capped_bytes(problem, rival, size, cap)
  }
}

proof fn same_capped_bytes(problem: Problem, rival: [PacketCount], size: Int, cap: PacketCount) {
  require cap > 1, 0 <= size <= rival.size
  require every at in 0..size { saves_nothing(problem, at, cap) or rival[at] < cap }
  decreases size

  claim capped_bytes(problem, rival, size, cap) == capped_bytes(problem, rival, size, cap - 1)

  if size > 0 { same_capped_bytes(problem, rival, size - 1, cap) }
}

spec fn is_choice(problem: Problem, at: Int, choice: Choice) -> Bool {
  0 <= at < problem.items.size
    and choice.threshold <= min(problem.packet_count, problem.items[at].limit)
    and choice.width == stripe_width(problem.items[at].size, choice.threshold, problem.packet_count)
    and choice.gain.value() == gain_of(problem, at, choice.threshold)
}

proof fn merge_makes_frontier(
  problem: Problem,
  kept: [Partial],
  shorter: [Partial],
  merged: [Partial],
  at: Int,
  choice: Choice,
) {
  require is_choice(problem, at, choice),
    is_frontier(problem, shorter, at, choice.threshold, choice.threshold)
  require if choice.threshold == 1 {
    kept.size == 0
  } else {
    is_frontier(problem, kept, at + 1, choice.threshold - 1, choice.threshold)
  }

  require comes_from(merged, kept, shorter, choice, budget(problem, at + 1, problem.packet_count))
  require covers_all(merged, kept),
    covers_extended(merged, shorter, choice, budget(problem, at + 1, problem.packet_count))

  claim is_frontier(problem, merged, at + 1, choice.threshold, choice.threshold)

  // A rival whose threshold here is below the round's was covered already. Any other is covered by
  // adding the choice to the plan that covers its earlier layers.
  cap = choice.threshold
  budgets_grow(problem, at + 1, cap, problem.packet_count)
  prove every rival: List<PacketCount> {
    covers_rival(problem, merged, at + 1, cap, cap, rival)
  } by {
    if is_plan(problem, rival) {
      narrower_at_higher(
        problem.items[at].size,
        min(rival[at], cap),
        problem.packet_count,
        problem.packet_count,
      )
      if rival[at] < cap {
        prove capped_bytes(problem, rival, at + 1, cap)
          == capped_bytes(problem, rival, at + 1, cap - 1)
        prove covers_rival(problem, kept, at + 1, cap - 1, cap, rival)
      } else {
        prove problem.at_least[rival[at]].value() <= problem.at_least[cap].value()
        prove score_of(problem, rival[..at + 1])
          <= score_of(problem, rival[..at]) + choice.gain.value()
      }
    }
  }
}

proof fn covers_every_plan(problem: Problem, frontier: [Partial]) {
  require is_frontier(
    problem, frontier, problem.items.size, problem.packet_count, problem.packet_count,
  )

  claim every partial in frontier {
    is_plan(problem, listed(partial.path))
      and partial.score.value() == score_of(problem, listed(partial.path))
  }

  claim every rival: List<PacketCount> {
    if is_plan(problem, rival) { covers(frontier, problem.room, score_of(problem, rival)) }
  }
}
