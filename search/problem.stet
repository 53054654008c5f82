// What the search is asked: which thresholds, for how many of the leading layers, score the most.

import big { Nat }
import ../packets/layout { LayerSize, PacketCount, max_layers, stripe_width }

// The least that two scores can differ by. It's this large so that a byte's price, which is a whole
// number, can be a small fraction of it.
pub const score_unit = 1 << 32

pub data Item {
  size: LayerSize,
  overhead: u8,  // What sending it adds to each packet's header.
  worth: Nat,
  limit: PacketCount,  // The highest threshold that it may have.
}

pub data Problem {
  items: List<Item>,
  required: Size,  // How many of the leading items have to be sent.
  packet_count: PacketCount,
  // For each threshold from 0, what a unit of an item's worth scores there. That's the chance of
  // reaching the threshold, with a far smaller part that settles ties. See planning/ranking.stet.
  score_per_worth: List<Nat>,
  sent_bonus: Nat,  // What an item scores just for being sent.
  room: Size,       // The bytes in each packet that the items may use.
}
  where items.size <= max_layers,
    required <= items.size,
    score_per_worth.size == packet_count + 1,
    every at in 1..score_per_worth.size {
      score_per_worth[at - 1].compare(score_per_worth[at]) >= 0
    }

// Whether the thresholds are a plan: one for each required layer and perhaps for later ones, in
// order, within their limits, and with stripes that fit.
pub spec fn is_plan(problem: Problem, thresholds: [PacketCount]) -> Bool {
  problem.required <= thresholds.size <= problem.items.size
    and is_ordered(thresholds, problem.packet_count)
    and (every at, threshold in thresholds { threshold <= problem.items[at].limit })
    and bytes_used(problem, thresholds) <= problem.room
}

pub spec fn is_ordered(thresholds: [PacketCount], highest: Int) -> Bool {
  every at in 0..thresholds.size {
    thresholds[at] <= highest and every earlier in 0..at { thresholds[earlier] <= thresholds[at] }
  }
}

// The bytes of each packet that the leading layers take, at these thresholds.
pub spec fn bytes_used(problem: Problem, thresholds: [PacketCount]) -> Int {
  last = thresholds.size - 1
  if not (0 <= last < problem.items.size) { return 0 }
  bytes_used(problem, thresholds[..last])
    + Int(problem.items[last].overhead)
    + stripe_width(problem.items[last].size, thresholds[last], problem.packet_count)
}

// The expected worth of the leading layers, at these thresholds, with a bonus for each, and a
// `score_unit` for each packet that each of them can do without.
pub spec fn score_of(problem: Problem, thresholds: [PacketCount]) -> Int {
  last = thresholds.size - 1
  if not (0 <= last < problem.items.size) or thresholds[last] > problem.packet_count { return 0 }
  score_of(problem, thresholds[..last])
    + problem.sent_bonus.value()
    + gain_of(problem, last, thresholds[last])
}

pub spec fn gain_of(problem: Problem, at: Int, threshold: Int) -> Int {
  require 0 <= at < problem.items.size, 0 <= threshold <= problem.packet_count

  claim result >= 0

  problem.items[at].worth.value() * problem.score_per_worth[threshold].value()
    + (problem.packet_count - threshold) * score_unit
}

pub proof fn gains_fall(problem: Problem, at: Int, low: Int, high: Int) {
  require 0 <= at < problem.items.size, 0 <= low <= high <= problem.packet_count
  decreases high

  claim gain_of(problem, at, high) <= gain_of(problem, at, low)

  if low < high { gains_fall(problem, at, low, high - 1) }
}
