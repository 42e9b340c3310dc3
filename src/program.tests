import ./model

fn Program.keeps_limits(self, selection: Selection) -> Bool {
  @limits.all(limit => selection.sum(choice => limit.weights[choice]) <= limit.most)
}

test "a limit is rounded to what its weights can add up to" {
  expect Limit.new([0, 300, 600], 1000).most == 3
  expect Limit.new([0, -300, -600], -1000).most == -4
}

test "the limits keep exactly the portfolios that the spec allows" (seed: u32) {
  round = model.random_round(seed, 4, 6, 9)
  var program = Program.new(round)
  portfolios = model.all_portfolios(round)
  for portfolio in portfolios {
    selection = program.selection(portfolio) else continue
    if program.broken_limit(program.demand(selection)) is some(limit) {
      expect selection.sum(choice => limit.weights[choice]) > limit.most
      program.limits.push(limit)
    }
  }

  for portfolio in portfolios {
    is_kept = program.selection(portfolio) is some(selection) and program.keeps_limits(selection)
    expect is_kept == model.is_allowed(round, portfolio)
  }
}
