import ../tests/helpers/problems { problem_of }

test "a budget leaves room for the later layers" {
  problem = problem_of([(12, 1), (13, 1)], [4, 4, 3, 2, 1], 30)
  knapsack = Knapsack(problem)
  region = Region.sending(knapsack, 2, 2) else panic("they fit")
  var budgets = Budgets(knapsack, region)
  expect (budgets.assured(0), budgets.assured(1), budgets.most) == (5, 17, 23)
  budgets.add_item(knapsack, region, 0)
  expect (budgets.assured(0), budgets.assured(1), budgets.most) == (17, 23, 26)
  budgets.add_item(knapsack, region, 1)
  expect (budgets.assured(0), budgets.assured(1), budgets.most) == (30, 30, 30)
}
