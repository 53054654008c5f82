// Why the best packing is the best plan: each packing is a plan, and each plan has a packing that
// scores as much.

part of knapsack

// ## The thresholds that are worth trying

// Whether a stripe is just as wide at each threshold from `from` to just before `end`.
spec fn keeps_width(size: LayerSize, count: PacketCount, from: PacketCount, end: Int) -> Bool {
  every higher: PacketCount {
    if from <= higher < end {
      stripe_width(size, higher, count) == stripe_width(size, from, count)
    }
  }
}

spec fn saves_nothing(problem: Problem, from: PacketCount, end: Int) -> Bool {
  every item in problem.items { keeps_width(item.size, problem.packet_count, from, end) }
}

proof fn width_stays(size: LayerSize, count: PacketCount, low: PacketCount, high: PacketCount) {
  spec narrower = stripe_width(size, low, count) - symbol_size(count)

  require low <= high, narrower <= 0 or narrower * high < size

  claim stripe_width(size, high, count) == stripe_width(size, low, count)
}

// Whether the thresholds rise from 1, and no other below `end` saves any bytes.
spec fn are_enough(problem: Problem, thresholds: [PacketCount], end: Int) -> Bool {
  opaque

  threshold_at(thresholds, 0, end) == 1 and every level in 0..thresholds.size {
    thresholds[level] < end
      and (every lower in 0..level { thresholds[lower] < thresholds[level] })
      and saves_nothing(problem, thresholds[level], threshold_at(thresholds, level + 1, end))
  }
}

spec fn threshold_at(thresholds: [PacketCount], level: Int, end: Int) -> Int {
  if 0 <= level < thresholds.size { thresholds[level] } else { end }
}

pub proof fn higher_is_less(knapsack: Knapsack, at: Int, low: Int, high: Int) {
  require 0 <= at < knapsack.size(), 0 <= low <= high

  claim knapsack.width_of(at, high) <= knapsack.width_of(at, low)
  claim knapsack.gain_of(at, high) <= knapsack.gain_of(at, low)

  problem = knapsack.problem
  thresholds = knapsack.thresholds
  if high < thresholds.size { gains_fall(problem, at, thresholds[low], thresholds[high]) }
}

pub proof fn lower_scores_more(knapsack: Knapsack, low: [Level], high: [Level], end: Int) {
  require low.size == knapsack.size(), high.size == low.size, 0 <= end <= low.size
  require every at in 0..end { low[at] <= high[at] }
  decreases end

  claim knapsack.score_to(high, end) <= knapsack.score_to(low, end)

  if end > 0 {
    lower_scores_more(knapsack, low, high, end - 1)
    higher_is_less(knapsack, end - 1, low[end - 1], high[end - 1])
  }
}

// ## A packing is a plan

spec fn bonuses(problem: Problem, count: Int) -> Int {
  if count <= 0 { 0 } else { bonuses(problem, count - 1) + problem.sent_bonus.value() }
}

// Whether the leading levels are those of these thresholds.
spec fn stands_for(knapsack: Knapsack, levels: [Level], sent: [PacketCount]) -> Bool {
  sent.size <= levels.size and every at in 0..sent.size {
    levels[at] < knapsack.thresholds.size and sent[at] == knapsack.thresholds[levels[at]]
  }
}

proof fn sent_items_agree(knapsack: Knapsack, levels: [Level], sent: [PacketCount]) {
  require levels.size == knapsack.size(), stands_for(knapsack, levels, sent)

  claim knapsack.bytes_to(levels, sent.size) == bytes_used(knapsack.problem, sent)
  claim knapsack.score_to(levels, sent.size) + bonuses(knapsack.problem, sent.size)
    == score_of(knapsack.problem, sent)

  if sent.size > 0 { sent_items_agree(knapsack, levels, sent[..sent.size - 1]) }
}

proof fn left_out_items_add_nothing(knapsack: Knapsack, levels: [Level], sent: Int, end: Int) {
  require 0 <= sent <= end <= levels.size
  require every at in sent..end { levels[at] >= knapsack.thresholds.size }
  decreases end

  claim knapsack.bytes_to(levels, end) == knapsack.bytes_to(levels, sent)
  claim knapsack.score_to(levels, end) + bonuses(knapsack.problem, end)
    == knapsack.score_to(levels, sent) + bonuses(knapsack.problem, sent)

  if sent < end { left_out_items_add_nothing(knapsack, levels, sent, end - 1) }
}

proof fn levels_make_plan(knapsack: Knapsack, levels: [Level], sent: [PacketCount]) {
  require knapsack.fits(levels), stands_for(knapsack, levels, sent)
  require sent.size == levels.size or levels[sent.size] >= knapsack.thresholds.size

  claim is_plan(knapsack.problem, sent)
  claim knapsack.score_of_plan(sent) == knapsack.score_to(levels, knapsack.size())

  sent_items_agree(knapsack, levels, sent)
  left_out_items_add_nothing(knapsack, levels, sent.size, levels.size)
}

// ## A plan has a packing that scores as much

// The highest level, up to `top`, whose threshold is at most this one.
spec fn level_below(thresholds: [PacketCount], threshold: Int, top: Level) -> Level {
  claim result <= top
    and (result == 0 or (result < thresholds.size and thresholds[result] <= threshold))
  claim every level in result + 1..min(top + 1, thresholds.size) { threshold < thresholds[level] }

  if top == 0 or (top < thresholds.size and thresholds[top] <= threshold) { return top }
  level_below(thresholds, threshold, top - 1)
}

spec fn level_for(knapsack: Knapsack, plan: [PacketCount], at: Int) -> Level {
  if not (0 <= at < plan.size) { return knapsack.unsent_level() }
  level_below(knapsack.thresholds, plan[at], knapsack.unsent_level())
}

// The levels of the items before `end`, with each threshold lowered to one that's worth trying.
pub spec fn Knapsack.levels_for(self, plan: [PacketCount], end: Int) -> [Level] {
  claim result.size == max(end, 0)
  claim every at in 0..end { result[at] == level_for(self, plan, at) }

  if end <= 0 {
    []
  } else {
    @levels_for(plan, end - 1) + [level_for(self, plan, end - 1)]
  }
}

proof fn lowering_is_free(knapsack: Knapsack, at: Int, threshold: PacketCount) {
  spec problem = knapsack.problem
  spec level = level_below(knapsack.thresholds, threshold, knapsack.unsent_level())

  require 0 <= at < knapsack.size(), threshold <= problem.packet_count

  claim level < knapsack.unsent_level() and knapsack.thresholds[level] <= threshold
  claim knapsack.gain_of(at, level) >= gain_of(problem, at, threshold)
  claim knapsack.width_of(at, level)
    == Int(problem.items[at].overhead)
      + stripe_width(problem.items[at].size, threshold, problem.packet_count)

  lowered = knapsack.thresholds[level]
  gains_fall(problem, at, lowered, threshold)
}

proof fn lowered_items_do_as_well(knapsack: Knapsack, levels: [Level], plan: [PacketCount]) {
  require plan.size <= levels.size, levels.size == knapsack.size()
  require every at in 0..plan.size {
    plan[at] <= knapsack.problem.packet_count
      and levels[at] == level_below(knapsack.thresholds, plan[at], knapsack.unsent_level())
  }

  claim knapsack.bytes_to(levels, plan.size) == bytes_used(knapsack.problem, plan)
  claim knapsack.score_to(levels, plan.size) + bonuses(knapsack.problem, plan.size)
    >= score_of(knapsack.problem, plan)

  last = plan.size - 1
  if last >= 0 {
    lowered_items_do_as_well(knapsack, levels, plan[..last])
    lowering_is_free(knapsack, last, plan[last])
  }
}

pub proof fn plan_has_packing(knapsack: Knapsack, plan: [PacketCount]) {
  spec levels = knapsack.levels_for(plan, knapsack.size())

  require is_plan(knapsack.problem, plan)

  claim knapsack.fits(levels)
  claim knapsack.score_to(levels, knapsack.size()) >= knapsack.score_of_plan(plan)

  lowered_items_do_as_well(knapsack, levels, plan)
  left_out_items_add_nothing(knapsack, levels, plan.size, levels.size)
}
