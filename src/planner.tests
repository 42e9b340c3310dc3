import random
import ./model
import ./round { Fund, Minimum, Proposal }

const plenty = 1_000_000_000

fn check_portfolio(round: Round) {
  allowed = model.allowed_portfolios(round)
  best = allowed.max_by(portfolio => (round.score(portfolio), -round.cost(portfolio))) else {
    expect plan(round, plenty) fails NoPlan.unmet(_)
    return
  }

  found = plan(round, plenty)
  expect allowed.has(found.portfolio)
  expect round.score(found.portfolio) == round.score(best)
  expect round.cost(found.portfolio) == round.cost(best)
  expect found.score_ceiling == round.score(best) and found.is_tie_settled
}

test "the plan has the best score, and of those the lowest cost" (seed: u32, scale: model.Scale) {
  check_portfolio(model.random_round(seed, 6, scale.max_cents, scale.max_score))
}

test "the plan is the best of those that keep the decisions" (seed: u32, scale: model.Scale) {
  check_portfolio(model.decided_round(seed, 6, scale))
}

fn changes(a: Portfolio, b: Portfolio) -> Int {
  List.filled_by(a.size, p => p).count(p => a[p] != b[p])
}

fn check_trades(round: Round) {
  allowed = model.allowed_portfolios(round)
  if allowed.is_empty() { return }
  undecided = model.allowed_portfolios(Round { ..round, decisions: [] })
  found = plan(round, plenty)
  for p, proposal in round.proposals {
    is_declined = round.decisions.has(Decision { proposal: p, ruling: :decline })
    expect (found.trades[p] is none) == (found.portfolio[p] is not none or is_declined)
    trade = found.trades[p] else continue
    including = allowed.filter(portfolio => portfolio[p] is not none)
    best = including.max_by(each => (round.score(each), -changes(each, found.portfolio))) else {
      is_affordable = proposal.versions.any(
        version => model.missing_cents(round.funds, version.installments) == 0
      )
      expect trade
        == if undecided.any(portfolio => portfolio[p] is not none) {
          Trade.breaks_decisions
        } else if is_affordable {
          Trade.breaks_minimums
        } else {
          Trade.unaffordable
        }

      continue
    }

    :possible(alternative) = trade else panic("the model found a trade")
    expect including.has(alternative.portfolio)
    expect round.score(alternative.portfolio) == round.score(best)
    expect alternative.score_ceiling == round.score(best)
    expect changes(alternative.portfolio, found.portfolio) == changes(best, found.portfolio)
  }
}

test "each trade has the best score, and of those the fewest changes" (
  seed: u32,
  scale: model.Scale,
) {
  check_trades(model.random_round(seed, 6, scale.max_cents, scale.max_score))
}

test "each trade is the best that keeps the decisions, or says why there's none" (
  seed: u32,
  scale: model.Scale,
) {
  check_trades(model.decided_round(seed, 6, scale))
}

test "each price has the best score, and of those the fewest changes" (
  seed: u32,
  scale: model.Scale,
) {
  round = model.decided_round(seed, 6, scale)
  if model.allowed_portfolios(round).is_empty() { return }
  found = plan(round, plenty)
  for at, price in found.prices {
    var lifted = copy round
    _ = lifted.decisions.remove(at)
    allowed = model.allowed_portfolios(lifted)
    best = allowed.max_by(each => (model.score(round, each), -changes(each, found.portfolio)))
      else panic("the portfolio is still allowed")
    expect allowed.has(price.portfolio) and found.price_headroom(round, at) == 0
    expect model.score(round, price.portfolio) == model.score(round, best)
    expect changes(price.portfolio, found.portfolio) == changes(best, found.portfolio)
  }
}

test "a search that's cut short still leaves no room for a rejected proposal" (seed: u32) {
  round = Round { ..model.random_round(seed, 25, 40, 100), minimums: [] }
  found = plan(round, 0)
  expect model.is_allowed(round, found.portfolio)
  expect found.score_ceiling >= round.score(plan(round, plenty).portfolio)
  for p, proposal in round.proposals {
    if found.portfolio[p] is not none { continue }
    expect found.trades[p] is some(:possible(_) | :unaffordable)
    if found.trades[p] is some(:possible(alternative)) {
      expect round.score(alternative.portfolio) <= round.score(found.portfolio)
    }

    for version in 0..proposal.versions.size {
      var enlarged = copy found.portfolio
      enlarged[p] = version
      expect not model.is_payable(round, enlarged)
    }
  }
}

// Each of these may be spent on water, on anything else, or on either.
const pot = 12

fn three_pots(seed: Int, north: Int) -> Round {
  var rng = random.new(seed)
  Round {
    proposals: model.random_proposals(edit rng, 40, 3, 100),
    funds: [
      Fund { name: "Wells", cents: pot, purposes: ["water"] },
      Fund { name: "Buildings", cents: pot, purposes: ["clinic", "school"] },
      Fund { name: "General", cents: pot },
    ],
    minimums: [Minimum { region: "North", cents: north }],
  }
}

data Spent { water: Int = 0, other: Int = 0, north: Int = 0 }

// Dynamic programming over what's been spent, which reaches rounds that are too large to list.
fn best_of_three_pots(round: Round, required: Proposal?) -> Int? {
  minimum = round.minimums[0].cents
  var best = Map.of_pairs([(Spent {}, 0)])
  for proposal in round.proposals {
    var next = if required == proposal { Map<Spent, Int>() } else { copy best }
    for version in proposal.versions {
      cost = version.installments.sum(each => each.cents)
      for before, score in best {
        var spent = copy before
        if proposal.purpose == "water" { spent.water += cost } else { spent.other += cost }
        if proposal.region == "North" { spent.north = min(spent.north + cost, minimum) }
        if max(spent.water, spent.other) > 2 * pot or spent.water + spent.other > 3 * pot {
          continue
        }

        edit known = next.get_or_insert(spent, 0)
        known = max(known, score + version.score)
      }
    }

    best = next
  }

  best.filter_map((spent, score) => if spent.north == minimum { some(score) } else { none }).max()
}

test "40 proposals with three funds and a minimum agree with a table" (seed: u32) {
  set_time_limit(120s)
  round = three_pots(seed, 10 + seed % 28)
  best = best_of_three_pots(round, none) else {
    expect plan(round, plenty) fails NoPlan.unmet(_)
    return
  }

  found = plan(round, plenty)
  expect model.score(round, found.portfolio) == best and found.score_ceiling == best

  p = found.portfolio.find_where(award => award is none) else panic("40 awards cost too much")
  including = best_of_three_pots(round, round.proposals[p])
  if found.trades[p] is some(:possible(trade)) {
    expect including == model.score(round, trade.portfolio) and including == trade.score_ceiling
  } else {
    expect including is none
  }
}
