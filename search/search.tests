import big { Nat }
import random
import ../tests/helpers/problems { best_by_trying_all, problem_of, random_problem, varied_problem }
import ./problem { Item, score_unit }

fn int(number: Nat) -> Int {
  Int(number.to_u64() else panic("a test's numbers are small"))
}

test "the room goes to the layer where it adds the most worth" {
  score_per_worth: List<Int> = [10, 10, 8, 5, 1]
  expect best_thresholds(problem_of([(12, 100), (12, 1)], score_per_worth, 15)) == [1, 4]
  expect best_thresholds(problem_of([(12, 1), (12, 1)], score_per_worth, 15)) == [2, 2]
}

test "a later layer that's worth more can't go ahead of an earlier one" {
  expect best_thresholds(problem_of([(12, 1), (12, 100)], [10, 10, 8, 5, 1], 15)) == [2, 2]
}

test "there's no plan if the layers don't fit at the highest threshold" {
  expect best_thresholds(problem_of([(12, 1), (13, 1)], [4, 4, 3, 2, 1], 6)) is none
  expect best_thresholds(problem_of([(12, 1), (13, 1)], [4, 4, 3, 2, 1], 7)) == [4, 4]
}

test "an item's limit holds the earlier ones down too, and may leave no plan" {
  var problem = problem_of([(12, 100), (12, 1)], [10, 10, 8, 5, 1], 15)
  problem.items[1].limit = 3
  expect best_thresholds(problem) == [2, 2]
  problem.items[1].limit = 1
  expect best_thresholds(problem) is none
}

// The model works from the spec's words, and calls nothing of the search's.
fn model_width(size: Int, threshold: Int, packet_count: Int) -> Int {
  var width = 0
  while width * threshold < size {
    width += if packet_count > 256 { 2 } else { 1 }
  }

  width
}

fn model_score(problem: Problem, item: Item, threshold: Int) -> Int {
  int(item.worth) * int(problem.score_per_worth[threshold])
    + (problem.packet_count - threshold) * score_unit
}

// Tries every ordered choice of thresholds for the layers from `at` on.
fn model_best(problem: Problem, at: Int, lowest: Int, room: Int) -> Int? {
  if room < 0 { return none }
  item = problem.items.get(at) else return 0

  var scores = List<Int>()
  for threshold in lowest..=min(item.limit, problem.packet_count) {
    left = room - model_width(item.size, threshold, problem.packet_count)
    if model_best(problem, at + 1, threshold, left) is some(rest) {
      scores.push(model_score(problem, item, threshold) + rest)
    }
  }

  scores.max()
}

fn expect_the_best(problem: Problem) {
  best = model_best(problem, 0, 1, problem.room)
  found = best_thresholds(problem)
  expect (found is none) == (best is none)
  thresholds = found else return

  var bytes = 0, score = 0
  for at, item in problem.items {
    bytes += model_width(item.size, thresholds[at], problem.packet_count)
    score += model_score(problem, item, thresholds[at])
  }

  expect thresholds.size == problem.items.size and thresholds.is_sorted()
  expect every at, item in problem.items { thresholds[at] <= item.limit }
  expect bytes <= problem.room and best == score
}

test "it scores as well as trying every plan" (seed: u64) {
  for layer_count in 0..=4 {
    for packet_count in [1, 2, 5, 8] {
      expect_the_best(random_problem(seed, layer_count, packet_count, 40))
    }
  }
}

test "it scores as well as trying every plan, on either side of 256 packets" {
  expect_the_best(random_problem(u64(each(0..6)), 2, each(256, 257), 2_000))
}

test "it scores as well as trying every plan that keeps the limits" (seed: u64) {
  var rng = random.new(seed)
  for layer_count in 1..=4 {
    for packet_count in [2, 5, 8] {
      var problem = random_problem(seed, layer_count, packet_count, 40)
      for at in 0..layer_count { problem.items[at].limit = 1 + rng.below(packet_count + 1) }
      expect_the_best(problem)
    }
  }
}

test "it finds the best packing, however often it has to split" (seed: u64) {
  for layer_count in 0..=5 {
    problem = varied_problem(seed, layer_count, 6)
    knapsack = Knapsack(problem)
    best = best_by_trying_all(knapsack)
    expect best_packing(knapsack) == best
    for capacity in [0, 3, 1_000] {
      expect branch_and_bound(knapsack, layer_count, none, capacity) == best
    }
  }
}

test "with many items, splitting gives what a plain search does, even in a full tie" (
  seed: u64,
  is_tied: Bool,
) {
  var problem = varied_problem(seed, 16, 12)
  if is_tied {
    for at in 0..16 { problem.items[at].worth = Nat.zero() }
  }

  knapsack = Knapsack(problem)
  whole = Region.sending(knapsack, 0, 16) else return
  best = frontier.best_in(knapsack, whole, Ceilings.unknown(), none)
  expect best_packing(knapsack) == best and branch_and_bound(knapsack, 16, none, 0) == best
}
