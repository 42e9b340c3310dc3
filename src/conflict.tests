import random
import ./model
import ./round { Fund }

fn can_keep(round: Round, decisions: List<Decision>, minimums: List<Minimum>) -> Bool {
  not model.allowed_portfolios(Round { ..round, decisions, minimums }).is_empty()
}

// What's named is in the round's order, and can't be kept, but any fewer can.
fn check_narrowed(round: Round, max_work: Int) {
  if can_keep(round, round.decisions, round.minimums) { return }

  Conflict { decisions, minimums, is_narrowest } = narrow(round, round.decisions, max_work)
  expect decisions == round.decisions.filter(decision => decisions.has(decision))
  expect minimums == round.minimums.filter(minimum => minimums.has(minimum))
  expect not can_keep(round, decisions, minimums)
  expect is_narrowest or max_work == 0
  if not is_narrowest { return }
  for dropped in decisions {
    expect can_keep(round, decisions.filter(decision => decision != dropped), minimums)
  }

  for dropped in minimums {
    expect can_keep(round, decisions, minimums.filter(minimum => minimum != dropped))
  }
}

test "the minimums that are named can't be met, but any fewer of them can" (seed: u32) {
  var rng = random.new(seed), round = model.random_round(seed, 6, 10, 9)
  round.minimums =
    ["North", "South", "East"].map(region => Minimum { region, cents: rng.below(12) })
  check_narrowed(round, each(0, 1_000_000_000))
}

test "the decisions and minimums that are named can't be kept, but any fewer can" (seed: u32) {
  var rng = random.new(seed), round = model.random_round(seed, 5, 10, 9)
  round.funds.push(Fund { name: "General", cents: rng.between(10, 40) })
  check_narrowed(model.with_decisions(seed, round, 5), each(0, 1_000_000_000))
}
