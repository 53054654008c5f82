import ../tests/helpers/problems { all_packings, nat, problem_of, varied_problem }
import ./problem { score_unit }

test "narrowing keeps every packing that reaches the score, at any price" (seed: u64, price: u8) {
  problem = varied_problem(seed, 4, 6)
  knapsack = Knapsack(problem)
  whole = Region.sending(knapsack, 0, 4) else return
  packings = all_packings(knapsack)
  score = packings[Int(seed % u64(packings.size))].score
  ceilings = Ceilings(knapsack, whole, nat(Int(price) * score_unit / 8), score)
  narrowed = ceilings.narrow(knapsack, whole) else panic("a packing has that score")
  for packing in packings.filter(packing => packing.score.compare(score) >= 0) {
    expect every at, level in packing.levels {
      narrowed.lowest[at] <= level <= narrowed.highest[at]
    }
  }
}

test "a good price leaves only the best packing, and nothing if the score is out of reach" {
  problem = problem_of([(12, 1), (12, 1), (12, 1)], [20, 20, 18, 9, 1], 18)
  knapsack = Knapsack(problem)
  whole = Region.sending(knapsack, 3, 3) else panic("they fit")
  best = knapsack.score([1, 1, 1])
  narrowed = Ceilings(knapsack, whole, nat(2 * score_unit), best).narrow(knapsack, whole)
  expect narrowed?.lowest == [1, 1, 1] and narrowed?.highest == [1, 1, 1]
  expect Ceilings(knapsack, whole, nat(2 * score_unit), best.add_int(1)).narrow(knapsack, whole)
    is none
}
