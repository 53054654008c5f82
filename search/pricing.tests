import ../tests/helpers/problems { problem_of, varied_problem }
import ./problem { score_unit }

test "a quote's levels are always a packing" (seed: u64) {
  for layer_count in [0, 3, 12] {
    problem = varied_problem(seed, layer_count, 9)
    knapsack = Knapsack(problem)
    whole = Region.sending(knapsack, 0, layer_count) else continue
    expect knapsack.packing(quote(knapsack, whole).levels) is not none
  }
}

test "the price is what one more byte would gain, where the room runs out" {
  // Going from the threshold 3 to 2 gains 11 units for 2 bytes, and four have room to do so.
  problem = problem_of([(12, 1); 6], [21, 21, 19, 9, 1], 33)
  knapsack = Knapsack(problem)
  found = quote(knapsack, Region.sending(knapsack, 6, 6) else panic("they fit"))
  expect found.price.to_u64() == u64(11 * score_unit / 2)
  expect found.levels == [1, 1, 1, 1, 2, 2] and found.cut == Cut { at: 4, level: 1 }
}

test "the cut is at an item that's far larger than the one where the room runs out" {
  expect item_to_cut([2, 200, 2, 2], 3) == 1 and item_to_cut([2, 9, 2, 2], 3) == 3
}
