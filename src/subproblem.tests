// The claims say that a ceiling is never too low. These tests show that it's low enough to be
// useful.

// The even choices are rejections. The others score 61, 100 and 120, and cost 11, 20 and 30.
fn knapsack(cents: Int) -> Problem {
  Problem {
    owners: [0, 0, 1, 1, 2, 2],
    values: [0, 61, 0, 100, 0, 120],
    limits: [Limit.new([0, 11, 0, 20, 0, 30], cents)],
  }
}

fn whole(problem: Problem) -> Subproblem {
  var subproblem = Subproblem.new(problem, 3, [0, 1, 2, 3, 4, 5])
  subproblem.follow(problem, [1, 3, 4])
  subproblem
}

const four_a_cent = ExactMultipliers {
  per_value: 10,
  limits: [ExactMultiplier { limit: 0, factor: 40 }],
}

test "a multiplier lowers the ceiling, and rules out a choice that loses too much" {
  problem = knapsack(46)
  var subproblem = whole(problem)
  expect subproblem.ceiling == 281
  expect subproblem.tighten(problem, four_a_cent, 204).dropped == [2] and subproblem.ceiling == 221
  expect subproblem.tighten(problem, four_a_cent, 205).dropped == [0]
}

test "a single selection is worth its own value, unless it breaks a limit" {
  cents = each(30, 31)
  problem = knapsack(cents)
  var subproblem = whole(problem)
  for p, key in [1, 3, 4] { subproblem.restrict(problem, p, [ChoiceId(key)], true) }
  _ = subproblem.tighten(problem, ExactMultipliers { per_value: 1, limits: [] }, 0)
  expect subproblem.ceiling == if cents == 31 { 161 } else { Int.min_value() }
}

test "a split gives each side its own choices" {
  problem = knapsack(46)
  var subproblem = whole(problem)
  subproblem.restrict(problem, 0, [1], false)
  expect subproblem.keys == [0, 3, 4] and subproblem.others == [2, 5]
}
