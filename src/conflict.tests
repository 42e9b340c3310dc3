import random
import ./model
import ./round { Fund }

fn can_be_met(round: Round, minimums: List<Minimum>) -> Bool {
  changed = Round { ..round, minimums }
  model.all_portfolios(round).any(portfolio => model.is_allowed(changed, portfolio))
}

test "the minimums that are named can't be met, but any fewer of them can" (seed: u32) {
  var rng = random.new(seed), round = model.random_round(seed, 6, 10, 9)
  round.minimums =
    ["North", "South", "East"].map(region => Minimum { region, cents: rng.below(12) })
  if can_be_met(round, round.minimums) { return }

  max_work = each(0, 1_000_000_000)
  conflict = narrow(round, [], max_work)
  named = conflict.minimums
  expect not can_be_met(round, named)
  expect conflict.is_narrowest or max_work == 0
  if not conflict.is_narrowest { return }
  for dropped in named {
    expect can_be_met(round, named.filter(minimum => minimum != dropped))
  }
}

test "the decisions and minimums that are named can't be kept, but any fewer can" (seed: u32) {
  var rng = random.new(seed), round = model.random_round(seed, 5, 10, 9)
  round.funds.push(Fund { name: "General", cents: rng.between(10, 40) })
  round = model.with_decisions(seed, round, 5)
  if can_be_met(round, round.minimums) { return }

  max_work = each(0, 1_000_000_000)
  Conflict { decisions, minimums, is_narrowest } = narrow(round, round.decisions, max_work)
  expect decisions == round.decisions.filter(decision => decisions.has(decision))
  expect minimums == round.minimums.filter(minimum => minimums.has(minimum))
  expect not can_be_met(Round { ..round, decisions }, minimums)
  expect is_narrowest or max_work == 0
  if not is_narrowest { return }
  for dropped in decisions {
    others = decisions.filter(decision => decision != dropped)
    expect can_be_met(Round { ..round, decisions: others }, minimums)
  }

  for dropped in minimums {
    expect can_be_met(Round { ..round, decisions }, minimums.filter(minimum => minimum != dropped))
  }
}
