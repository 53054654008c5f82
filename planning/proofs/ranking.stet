// Why a higher score means a plan that's no worse.

part of ranking

spec fn values(numbers: [Nat]) -> [Int] { numbers.map(number => number.value()) }

// What `scores_per_worth` gives for a count.
spec fn score_from(count: Int, chances: [Int], worth_scale: Int, even_scale: Int) -> Int {
  decreases chances.size - count

  if not (0 <= count < chances.size) { return 0 }
  score_from(count + 1, chances, worth_scale, even_scale)
    + chances[count] * worth_scale
    + even_scale
}

proof fn score_has_two_parts(count: Int, chances: [Int], worth_scale: Int, even_scale: Int) {
  require 0 <= count <= chances.size
  decreases chances.size - count

  claim even(chances)[count..].sum() == chances.size - count
  claim score_from(count, chances, worth_scale, even_scale)
    == chances[count..].sum() * worth_scale + (chances.size - count) * even_scale

  if count < chances.size {
    score_has_two_parts(count + 1, chances, worth_scale, even_scale)
  }
}

// The whole numbers that a problem was made from.
spec data Scoring { worths: List<Int>, chances: List<Int>, worth_scale: Int, even_scale: Int }

spec fn is_scored(problem: Problem, scoring: Scoring) -> Bool {
  scoring.worths.size == problem.items.size
    and scoring.chances.size == problem.packet_count + 1
    and scoring.even_scale == (problem.items.size * problem.packet_count + 1) * score_unit
    and problem.sent_bonus.value()
      == (scoring.worths.sum() * problem.packet_count + 1) * scoring.even_scale
    and scoring.worth_scale == problem.sent_bonus.value() * (problem.items.size + 1)
    and (every at, item in problem.items { item.worth.value() == scoring.worths[at] })
    and every count, score in problem.score_per_worth {
      score.value() == score_from(count, scoring.chances, scoring.worth_scale, scoring.even_scale)
    }
}

// A score is a number with four digits, which are the parts of the plan's rank.
proof fn score_has_digits(problem: Problem, scoring: Scoring, thresholds: [PacketCount]) {
  spec digits = rank(thresholds, scoring.worths, scoring.chances)
  spec count = problem.packet_count

  require is_scored(problem, scoring)
  require thresholds.size <= problem.items.size, is_ordered(thresholds, count)

  claim 0 <= digits.needed <= thresholds.size * count
  claim 0 <= digits.even_worth <= scoring.worths[..thresholds.size].sum() * count
  claim score_of(problem, thresholds)
    == digits.worth * scoring.worth_scale
      + digits.sent * problem.sent_bonus.value()
      + digits.even_worth * scoring.even_scale
      + (thresholds.size * count - digits.needed) * score_unit

  last = thresholds.size - 1
  if last >= 0 {
    score_has_digits(problem, scoring, thresholds[..last])
    threshold = thresholds[last]
    worth = scoring.worths[last]
    score_has_two_parts(threshold, scoring.chances, scoring.worth_scale, scoring.even_scale)
    prove worth == problem.items[last].worth.value()
    prove problem.score_per_worth[threshold].value()
      == scoring.chances[threshold..].sum() * scoring.worth_scale
        + (count + 1 - threshold) * scoring.even_scale
  }
}

proof fn high_digit_decides(high: Int, low: Int, other_high: Int, other_low: Int, base: Int) {
  require 0 <= low < base, 0 <= other_low < base, high * base + low >= other_high * base + other_low

  claim high > other_high or (high == other_high and low >= other_low)
}

proof fn scores_rank(
  problem: Problem,
  scoring: Scoring,
  found: [PacketCount],
  rival: [PacketCount],
) {
  spec a = rank(found, scoring.worths, scoring.chances)
  spec b = rank(rival, scoring.worths, scoring.chances)

  require is_scored(problem, scoring), is_plan(problem, found), is_plan(problem, rival)
  require score_of(problem, found) >= score_of(problem, rival)

  claim is_at_least(a, b)

  score_has_digits(problem, scoring, found)
  score_has_digits(problem, scoring, rival)
  base = scoring.worths.sum() * problem.packet_count + 1
  most = problem.items.size * problem.packet_count
  a_top = a.worth * (problem.items.size + 1) + a.sent
  b_top = b.worth * (problem.items.size + 1) + b.sent
  a_spare = a.sent * problem.packet_count - a.needed
  b_spare = b.sent * problem.packet_count - b.needed
  prove score_of(problem, found)
    == ((a_top * base + a.even_worth) * (most + 1) + a_spare) * score_unit
  prove score_of(problem, rival)
    == ((b_top * base + b.even_worth) * (most + 1) + b_spare) * score_unit
  high_digit_decides(
    a_top * base + a.even_worth,
    a_spare,
    b_top * base + b.even_worth,
    b_spare,
    most + 1,
  )
  high_digit_decides(a_top, a.even_worth, b_top, b.even_worth, base)
  high_digit_decides(a.worth, a.sent, b.worth, b.sent, problem.items.size + 1)
}

spec fn is_scaled(large: [Int], small: [Int], unit: Int) -> Bool {
  unit > 0 and large.size == small.size and every at, number in small { large[at] == number * unit }
}

proof fn sum_scales(large: [Int], small: [Int], unit: Int, from: Int) {
  require is_scaled(large, small, unit), 0 <= from <= small.size
  decreases small.size - from

  claim large[from..].sum() == small[from..].sum() * unit

  if from < small.size { sum_scales(large, small, unit, from + 1) }
}

proof fn worth_scales(
  thresholds: [Int],
  worths: [Int],
  small_worths: [Int],
  worth_unit: Int,
  chances: [Int],
  small_chances: [Int],
  chance_unit: Int,
) {
  require is_scaled(worths, small_worths, worth_unit),
    is_scaled(chances, small_chances, chance_unit)

  claim expected_worth(thresholds, worths, chances)
    == expected_worth(thresholds, small_worths, small_chances) * (worth_unit * chance_unit)

  last = thresholds.size - 1
  if 0 <= last < worths.size and 0 <= thresholds[last] <= chances.size {
    worth_scales(
      thresholds[..last],
      worths,
      small_worths,
      worth_unit,
      chances,
      small_chances,
      chance_unit,
    )
    sum_scales(chances, small_chances, chance_unit, thresholds[last])
  }
}

proof fn unit_keeps_order(a: Int, b: Int, unit: Int) {
  require unit > 0

  claim (a * unit > b * unit) == (a > b) and (a * unit == b * unit) == (a == b)
}

proof fn units_keep_ranks(
  found: [Int],
  rival: [Int],
  worths: [F64],
  chances: [F64],
  scoring: Scoring,
  worth_unit: Int,
  chance_unit: Int,
) {
  spec a = rank(found, scoring.worths, scoring.chances)
  spec b = rank(rival, scoring.worths, scoring.chances)
  spec exact_worths = worths.map(exact)
  spec exact_chances = chances.map(exact)

  require is_scaled(exact_worths, scoring.worths, worth_unit)
  require is_scaled(exact_chances, scoring.chances, chance_unit)
  require is_at_least(a, b)

  claim is_no_worse(found, rival, worths, chances)

  worth_scales(
    found, exact_worths, scoring.worths, worth_unit, exact_chances, scoring.chances, chance_unit,
  )
  worth_scales(
    rival, exact_worths, scoring.worths, worth_unit, exact_chances, scoring.chances, chance_unit,
  )
  unit_keeps_order(a.worth, b.worth, worth_unit * chance_unit)
  worth_scales(
    found,
    exact_worths,
    scoring.worths,
    worth_unit,
    even(exact_chances),
    even(scoring.chances),
    1,
  )
  worth_scales(
    rival,
    exact_worths,
    scoring.worths,
    worth_unit,
    even(exact_chances),
    even(scoring.chances),
    1,
  )
  unit_keeps_order(a.even_worth, b.even_worth, worth_unit)
}

proof fn later_worths_earn_nothing(
  thresholds: [Int],
  leading: [Int],
  worths: [Int],
  chances: [Int],
) {
  require thresholds.size <= leading.size, leading.is_prefix_of(worths)

  claim expected_worth(thresholds, leading, chances) == expected_worth(thresholds, worths, chances)

  last = thresholds.size - 1
  if last >= 0 {
    later_worths_earn_nothing(thresholds[..last], leading, worths, chances)
  }
}

// Layers that neither plan sends make no difference to which is better.
proof fn later_layers_keep_ranks(
  found: [Int],
  rival: [Int],
  worths: [F64],
  chances: [F64],
  most: Int,
) {
  require max(found.size, rival.size) <= most <= worths.size
  require is_no_worse(found, rival, worths[..most], chances)

  claim is_no_worse(found, rival, worths, chances)

  leading = worths[..most].map(exact)
  later_worths_earn_nothing(found, leading, worths.map(exact), chances.map(exact))
}
