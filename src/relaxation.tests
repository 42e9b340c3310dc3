import ./model
import ./program { Limit }
import ./round { Fund, Round }
import ./samples { well }

// The ceiling that the simplex method's multipliers give, without a split.
fn ceiling(program: Program) -> Int {
  var branch = Branch.new(program, program.all_choices())
  _ = branch.solve(program, 0)
  var evidence = branch.open_certificate(program)
  _ = branch.tighten(program, edit evidence, certificate.first_subproblem, 0)
  evidence.ceiling()
}

// Each request is a score and a cost.
fn knapsack(requests: [(Int, Int)], cents: Int) -> Program {
  proposals = requests.map(((score, cost)) => well(cost, score))
  var program = Program.new(Round { proposals, funds: [Fund { name: "General", cents }] })
  program.limits.push(Limit.new(program.choices.map(choice => choice.cost), cents))
  program
}

test "a knapsack's ceiling takes the best value for money first, and then a part" {
  program = knapsack([(61, 11), (100, 20), (120, 30)], 46)
  expect ceiling(program) == 221
}

test "limits that contradict each other give a ceiling below any value" {
  var program = knapsack([(61, 11), (100, 20), (120, 30)], 46)
  program.limits.push(Limit.new(program.choices.map(choice => -choice.cost), -47))
  expect ceiling(program) < 0
}

test "no allowed portfolio scores more than the ceiling" (seed: u32) {
  round = model.random_round(seed, 5, 20, 30)
  var program = Program.new(round)
  for choice in 1..=program.choices.size {
    demand = program.demand(List.filled_by(choice, index => ChoiceId(index)))
    if program.broken_limit(demand) is some(limit) { program.limits.push(limit) }
  }

  most = ceiling(program)
  for portfolio in model.all_portfolios(round) {
    if round.score(portfolio) / program.goal.unit > most {
      expect not model.is_allowed(round, portfolio)
    }
  }
}
