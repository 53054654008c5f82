import ../tests/helpers/problems { all_packings, problem_of, varied_problem }

test "a region's ranges reach just as far as its packings do" (seed: u64) {
  problem = varied_problem(seed, 4, 5)
  knapsack = Knapsack(problem)
  for (fewest, most) in [(0, 4), (1, 3), (4, 4)] {
    inside = all_packings(knapsack)
      .map(packing => packing.levels)
      .filter(levels => fewest <= knapsack.thresholds_of(levels).size <= most)
    found = Region.sending(knapsack, fewest, most)
    expect (found is none) == inside.is_empty()

    region = found else continue
    for at in 0..4 {
      own = inside.map(levels => levels[at])
      expect own.all(level => level >= region.lowest[at]) and own.max() == region.highest[at]

      // The lowest level takes no account of the limits of earlier items that may be left out.
      if problem.items[min(fewest, at)..at].all(item => item.limit == 5) {
        expect own.min() == region.lowest[at]
      }
    }
  }
}

test "a cut holds the earlier items down in one part, and the later ones up in the other" {
  problem = problem_of([(12, 1), (12, 1), (12, 1)], [4, 4, 3, 2, 1], 99)
  knapsack = Knapsack(problem)
  whole = Region.sending(knapsack, 3, 3) else panic("they fit")
  [upper, lower] = whole.split(knapsack, Cut { at: 1, level: 1 }) else panic("both parts fit")
  expect upper.lowest == [0, 2, 2] and upper.highest == [3, 3, 3]
  expect lower.lowest == [0, 0, 0] and lower.highest == [1, 1, 3]
  expect whole.choice_count() == 12 and lower.choice_count() == 8
}
