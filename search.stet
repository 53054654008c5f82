// Finds the thresholds that have the best expected worth.
//
// This is a knapsack problem, and it's solved exactly, in whole numbers. The search allows one more
// threshold in each round, starting from 1, which keeps the thresholds in order. For each number of
// leading layers it keeps a frontier: the partial plans that no other beats on both bytes and
// score. A frontier has at most one plan for each number of bytes, and often far fewer.

import ./layout { LayerSize, PacketCount, max_layers, stripe_width }

// These ranges let the scores of all the layers add up in an i128.
pub type Worth = Int where 0 <= it <= 1 << 52
pub type Chance = Int where 0 <= it <= 1 << 57

pub data Item { size: LayerSize, worth: Worth }

pub data Problem {
  items: List<Item>,
  packet_count: PacketCount,
  // The chance that at least so many packets arrive, from 0 to all of them.
  at_least: List<Chance>,
  room: Size,  // The bytes in each packet that the stripes may use.
} where items.size <= max_layers, at_least.size == packet_count + 1

// A partial plan's thresholds, last first. Plans that begin alike share their beginning.
type Path = start | step(Frozen<Step>)
type Step { threshold: PacketCount, earlier: Path }

type Partial { bytes: Size, score: i128, path: Path }

// Returns a threshold for each item, or none if they can't all fit.
pub fn best_thresholds(problem: Problem) -> List<PacketCount>? {
  var frontiers = List.filled(problem.items.size + 1, List<Partial>())
  frontiers[0].push(Partial { bytes: 0, score: 0, path: :start })

  for threshold in 1..problem.packet_count + 1 {
    // A higher threshold is only of use if it saves bytes, in this layer or an earlier one.
    var saves_bytes = false
    for at, item in problem.items {
      width = stripe_width(item.size, threshold, problem.packet_count)
      saves_bytes = saves_bytes
        or threshold == 1
        or width != stripe_width(item.size, threshold - 1, problem.packet_count)
      if not saves_bytes { continue }

      gain = i128(item.worth) * problem.at_least[threshold]
      choice = Choice { threshold, width, gain }
      frontiers[at + 1] = merge(frontiers[at + 1], frontiers[at], choice, problem.room)
    }
  }

  best = try frontiers[problem.items.size].max_by(partial => partial.score)
  thresholds_of(best.path)
}

// A threshold for one layer, with what it costs and what it adds to the score.
type Choice { threshold: PacketCount, width: Size, gain: i128 }

// Returns the frontier of the plans in `kept`, and of those in `shorter` with `choice` added, where
// that fits. All three are in order of their bytes.
fn merge(kept: [Partial], shorter: [Partial], choice: Choice, room: Size) -> List<Partial> {
  var merged = List<Partial>(), next = 0
  for partial in shorter {
    bytes = partial.bytes + choice.width
    if bytes > room { continue }

    score = partial.score + choice.gain
    while next < kept.size and comes_first(kept[next], bytes, score) {
      if not is_beaten(merged, kept[next].bytes, kept[next].score) { merged.push(kept[next]) }
      next += 1
    }

    if not is_beaten(merged, bytes, score) {
      step = Frozen.of(Step { threshold: choice.threshold, earlier: partial.path })
      merged.push(Partial { bytes, score, path: :step(step) })
    }
  }

  for partial in kept[next..] {
    if not is_beaten(merged, partial.bytes, partial.score) { merged.push(partial) }
  }

  merged
}

fn comes_first(partial: Partial, bytes: Size, score: i128) -> Bool {
  partial.bytes < bytes or (partial.bytes == bytes and partial.score >= score)
}

// Only the last plan has to be compared, since it has the best score so far.
fn is_beaten(frontier: [Partial], bytes: Size, score: i128) -> Bool {
  frontier.last() is some(last) and last.bytes <= bytes and last.score >= score
}

fn thresholds_of(path: Path) -> List<PacketCount> {
  var thresholds = List<PacketCount>(), rest = path
  while rest is :step(step) {
    thresholds.push(step.threshold)
    rest = step.earlier
  }

  thresholds.reversed()
}
