import ../tests/helpers/problems { best_by_trying_all, nat, problem_of, varied_problem }
import ./problem { score_unit }

test "it finds the best packing, with no ceilings or with the tightest" (seed: u64, price: u8) {
  for layer_count in 0..=4 {
    problem = varied_problem(seed, layer_count, 6)
    knapsack = Knapsack(problem)
    whole = Region.sending(knapsack, 0, layer_count) else continue
    best = best_by_trying_all(knapsack) else panic("a region has a packing")
    expect best_in(knapsack, whole, Ceilings.unknown(), none) == best

    ceilings = Ceilings(knapsack, whole, nat(Int(price) * score_unit / 8), best.score)
    expect best_in(knapsack, whole, ceilings, none) == best
  }
}

test "it gives up if it would keep too many partial packings, and ceilings make them fewer" {
  problem = problem_of([(12, 1); 6], [20, 20, 18, 9, 1], 36)
  knapsack = Knapsack(problem)
  whole = Region.sending(knapsack, 6, 6) else panic("they fit")
  expect best_in(knapsack, whole, Ceilings.unknown(), 4) fails OverCapacity {}

  ceilings = Ceilings(knapsack, whole, nat(2 * score_unit), knapsack.score([1; 6]))
  expect best_in(knapsack, whole, ceilings, 4)?.levels == [1, 1, 1, 1, 1, 1]
}
