// Finds the thresholds that have the best expected worth.
//
// This is a knapsack problem, and it's solved exactly, in whole numbers. The search allows one more
// threshold in each round, starting from 1, which keeps the thresholds in order. For each number of
// leading layers it keeps a frontier: the partial plans that no other beats on both bytes and
// score. A frontier has at most one plan for each number of bytes, and often far fewer.

part proofs/search

import big { Nat }
import ./layout { LayerSize, PacketCount, max_layers, narrower_at_higher, stripe_width }

// `limit` is the highest threshold that the item may have.
pub data Item { size: LayerSize, worth: Nat, limit: PacketCount }

pub data Problem {
  items: List<Item>,
  packet_count: PacketCount,
  // The weight of getting at least so many packets, from 0 to all of them. See ranking.stet.
  at_least: List<Nat>,
  room: Size,  // The bytes in each packet that the stripes may use.
}
  where items.size <= max_layers,
    at_least.size == packet_count + 1,
    every count in 1..at_least.size { at_least[count - 1].compare(at_least[count]) >= 0 }

// Whether the thresholds are a plan: one for each layer, in order, within their limits, and with
// stripes that fit.
pub spec fn is_plan(problem: Problem, thresholds: [PacketCount]) -> Bool {
  thresholds.size == problem.items.size
    and is_ordered(thresholds, problem.packet_count)
    and keeps_limits(problem, thresholds)
    and bytes_of(problem, thresholds) <= problem.room
}

spec fn keeps_limits(problem: Problem, thresholds: [PacketCount]) -> Bool {
  thresholds.size <= problem.items.size
    and every at, threshold in thresholds { threshold <= problem.items[at].limit }
}

pub spec fn is_ordered(thresholds: [PacketCount], highest: Int) -> Bool {
  every at in 0..thresholds.size {
    thresholds[at] <= highest and every earlier in 0..at { thresholds[earlier] <= thresholds[at] }
  }
}

// The bytes of each packet that the leading layers take, at these thresholds.
pub spec fn bytes_of(problem: Problem, thresholds: [PacketCount]) -> Int {
  last = thresholds.size - 1
  if not (0 <= last < problem.items.size) { return 0 }
  bytes_of(problem, thresholds[..last])
    + stripe_width(problem.items[last].size, thresholds[last], problem.packet_count)
}

// The expected worth of the leading layers, at these thresholds, and a point for each packet that
// each of them can do without.
pub spec fn score_of(problem: Problem, thresholds: [PacketCount]) -> Int {
  last = thresholds.size - 1
  if not (0 <= last < problem.items.size) or thresholds[last] > problem.packet_count { return 0 }
  score_of(problem, thresholds[..last]) + gain_of(problem, last, thresholds[last])
}

pub spec fn gain_of(problem: Problem, at: Int, threshold: Int) -> Int {
  require 0 <= at < problem.items.size, 0 <= threshold <= problem.packet_count

  problem.items[at].worth.value() * problem.at_least[threshold].value()
    + (problem.packet_count - threshold)
}

// A partial plan's thresholds, last first. Plans that begin alike share their beginning.
type Path = start | step(Frozen<Step>)
type Step { threshold: PacketCount, earlier: Path }

type Partial { bytes: Size, score: Nat, path: Path }

// Returns a threshold for each item, or none if they can't all fit within their limits.
pub fn best_thresholds(problem: Problem) -> List<PacketCount>? {
  claim if result is some(found) { is_plan(problem, found) }
  claim every rival: List<PacketCount> {
    if is_plan(problem, rival) {
      result is some(found) and score_of(problem, found) >= score_of(problem, rival)
    }
  }

  var frontiers = List.filled(problem.items.size + 1, List<Partial>())
  frontiers[0].push(Partial { bytes: 0, score: Nat.zero(), path: :start })

  // A partial plan has to leave room for the later layers at their narrowest.
  most_bytes = budgets_at(problem, problem.packet_count)
  for threshold in 1..problem.packet_count + 1 {
    // The later layers will have this threshold or a higher one, so they can't use any more room
    // than these budgets leave them.
    budgets = budgets_at(problem, threshold)

    // A higher threshold is only of use if it saves bytes, in this layer or an earlier one.
    var saves_bytes = false
    for at, item in problem.items {
      // The frontiers up to this layer have had this round, and the rest have had the last one.
      invariant every size in 0..at + 1 {
        is_frontier(problem, frontiers[size], size, threshold, threshold)
      }

      invariant every size in at + 1..frontiers.size {
        if threshold == 1 {
          frontiers[size].size == 0
        } else {
          is_frontier(problem, frontiers[size], size, threshold - 1, threshold - 1)
        }
      }

      invariant saves_bytes or every earlier in 0..at { saves_nothing(problem, earlier, threshold) }

      width = stripe_width(item.size, threshold, problem.packet_count)
      saves_bytes = saves_bytes
        or threshold == 1
        or width != stripe_width(item.size, threshold - 1, problem.packet_count)
      if not saves_bytes or threshold > item.limit {
        proof skip_keeps_frontier(problem, frontiers[at + 1], at + 1, threshold)
        continue
      }

      spare = Nat.from_u64(u64(problem.packet_count - threshold))
      gain = item.worth.mul(problem.at_least[threshold]).add(spare)
      choice = Choice { threshold, width, gain }
      kept = from_best_within(frontiers[at + 1], budgets[at + 1])
      shorter = from_best_within(frontiers[at], budgets[at])
      merged = merge(kept, shorter, choice, most_bytes[at + 1])
      proof {
        trim_keeps_frontier(problem, frontiers[at + 1], kept, at + 1, threshold - 1, threshold)
        trim_keeps_frontier(problem, frontiers[at], shorter, at, threshold, threshold)
        merge_makes_frontier(problem, kept, shorter, merged, at, choice)
      }

      frontiers[at + 1] = merged
    }
  }

  proof covers_every_plan(problem, frontiers[problem.items.size])
  plans = frontiers[problem.items.size]
  best = plans[try find_best(plans)]
  thresholds_of(best.path)
}

fn find_best(plans: [Partial]) -> Size? {
  claim if result is some(best) {
    best < plans.size and every plan in plans { plan.score.value() <= plans[best].score.value() }
  } else {
    plans.size == 0
  }

  if plans.is_empty() { return none }

  var best: Size = 0
  for at, plan in plans {
    if not is_at_least(plans[best].score, plan.score) { best = at }
  }

  best
}

fn is_at_least(a: Nat, b: Nat) -> Bool {
  claim result == (a.value() >= b.value())

  a.compare(b) >= 0
}

// For each number of leading layers, the bytes that they may take if all the later layers have
// this threshold.
fn budgets_at(problem: Problem, threshold: PacketCount) -> List<Int> {
  require threshold <= problem.packet_count

  claim result.size == problem.items.size + 1
  claim every size, bytes in result { bytes == budget(problem, size, threshold) }

  var budgets = List<Int>.filled(problem.items.size + 1, problem.room)
  for at, item in reverse problem.items {
    budgets[at] = budgets[at + 1] - stripe_width(item.size, threshold, problem.packet_count)
  }

  budgets
}

// Of the plans that are within the budget, this leaves out all but the best.
fn from_best_within(frontier: [Partial], budget: Int) -> [Partial] {
  claim is_trimmed(result, frontier, budget)

  var at = 0
  while at + 1 < frontier.size
      and frontier[at + 1].bytes <= budget
      and is_at_least(frontier[at + 1].score, frontier[at].score) {
    at += 1
  }

  frontier[at..]
}

// A threshold for one layer, with what it costs and what it adds to the score.
type Choice { threshold: PacketCount, width: Size, gain: Nat }

// Returns the frontier of the plans in `kept`, and of those in `shorter` with `choice` added, where
// that fits. All three are in order of their bytes.
fn merge(kept: [Partial], shorter: [Partial], choice: Choice, room: Int) -> List<Partial> {
  claim comes_from(result, kept, shorter, choice, room)
  claim covers_all(result, kept) and covers_extended(result, shorter, choice, room)

  var merged = List<Partial>(), next = 0
  merged.reserve(max(kept.size, shorter.size))
  for at, partial in shorter {
    bytes = partial.bytes + choice.width
    if bytes > room { continue }

    score = partial.score.add(choice.gain)
    while next < kept.size and comes_first(kept[next], bytes, score) {
      // No plan that has been passed over is better than all those that were kept.
      invariant covers_all(merged, kept[..next])
        and covers_extended(merged, shorter[..at], choice, room)

      if not is_beaten(merged, kept[next].bytes, kept[next].score) { merged.push(kept[next]) }
      next += 1
    }

    if not is_beaten(merged, bytes, score) {
      step = Frozen.of(Step { threshold: choice.threshold, earlier: partial.path })
      merged.push(Partial { bytes, score, path: :step(step) })
    }
  }

  for partial in kept[next..] {
    if not is_beaten(merged, partial.bytes, partial.score) { merged.push(partial) }
  }

  merged
}

fn comes_first(partial: Partial, bytes: Size, score: Nat) -> Bool {
  partial.bytes < bytes or (partial.bytes == bytes and is_at_least(partial.score, score))
}

// Only the last plan has to be compared, since it has the best score so far.
fn is_beaten(frontier: [Partial], bytes: Size, score: Nat) -> Bool {
  frontier.last() is some(last) and last.bytes <= bytes and is_at_least(last.score, score)
}

fn thresholds_of(path: Path) -> List<PacketCount> {
  claim result == listed(path)

  var thresholds = List<PacketCount>(), rest = path
  while rest is :step(step) {
    invariant listed(path) == listed(rest) + thresholds.reversed()

    thresholds.push(step.threshold)
    rest = step.earlier
  }

  thresholds.reversed()
}
