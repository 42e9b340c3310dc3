import ./model

const plenty = 1_000_000_000

fn allowed_portfolios(round: Round) -> List<Portfolio> {
  model.all_portfolios(round).filter(portfolio => model.is_allowed(round, portfolio))
}

test "the plan has the best score, and of those the lowest cost" (seed: u32, scale: model.Scale) {
  round = model.random_round(seed, 6, scale.max_cents, scale.max_score)
  allowed = allowed_portfolios(round)
  best = allowed.max_by(portfolio => (round.score(portfolio), -round.cost(portfolio))) else {
    expect plan(round, plenty) fails NoPlan.minimums_unmet
    return
  }

  found = plan(round, plenty)
  expect allowed.has(found.portfolio)
  expect round.score(found.portfolio) == round.score(best)
  expect round.cost(found.portfolio) == round.cost(best)
  expect found.score_ceiling == round.score(best) and found.is_tie_settled
}

test "a search that's cut short still leaves no room for a rejected proposal" (seed: u32) {
  round = Round { ..model.random_round(seed, 25, 40, 100), minimums: [] }
  found = plan(round, 0)
  expect model.is_allowed(round, found.portfolio)
  expect found.score_ceiling >= round.score(plan(round, plenty).portfolio)
  for p, proposal in round.proposals {
    if found.portfolio[p] is not none { continue }
    for version in 0..proposal.versions.size {
      var enlarged = copy found.portfolio
      enlarged[p] = version
      expect not model.is_payable(round, enlarged)
    }
  }
}
