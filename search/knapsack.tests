import ../tests/helpers/problems { problem_of, random_problem }

test "the levels are the thresholds that make some stripe narrower" (seed: u64) {
  for count in [1, 40, 256, 257] {
    problem = random_problem(seed, 3, count, 2_000)
    saving = List<PacketCount>.filled_by(count, at => at + 1).filter(threshold => {
      threshold == 1 or problem.items.any(item => {
        stripe_width(item.size, threshold, count) < stripe_width(item.size, threshold - 1, count)
      })
    })

    expect Knapsack(problem).thresholds == saving
  }
}

test "a packing is in order, fits, keeps the limits and sends what's required" {
  var problem = problem_of([(12, 2), (12, 1)], [9, 9, 8, 5, 1], 15)
  problem.required = 1
  problem.items[1].limit = 3
  knapsack = Knapsack(problem)
  expect knapsack.packing([1, 2])?.bytes == 10
  expect knapsack.packing([0, 4])?.score == Integer.from_int((2 * 9 + 3 - 1) * score_unit)
  expect knapsack.packing(each([2, 1], [0, 2], [0, 3], [4, 4], [0, 5])) is none
}

test "an item at the last level is left out of the plan" {
  problem = problem_of([(4, 1), (4, 1), (4, 1)], [1, 1, 1, 1, 1], 9)
  expect Knapsack(problem).thresholds_of([0, 2, 3]) == [1, 4]
}
