// Small random rounds, and a slow model of the spec that calls none of the program's logic.
import random
import ./round { Decision, Fund, Installment, Minimum, Portfolio, Proposal, Round, Ruling, Version }

const purposes: List<Text> = ["water", "clinic", "school"]
const regions: List<Text> = ["North", "South", "East"]

pub fn random_installment(edit rng: random.Rng, max_cents: Int) -> Installment {
  Installment {
    purpose: purposes[rng.below(3)],
    year: rng.between(2027, 2029),
    cents: rng.between(1, max_cents),
  }
}

pub fn random_funds(edit rng: random.Rng, max_cents: Int) -> List<Fund> {
  List.filled_by(rng.between(0, 5), index => {
    var fund = Fund { name: "F{index}", cents: rng.between(0, max_cents) }
    if rng.chance(0.5) { fund.purposes = rng.sample(purposes, rng.between(1, 2)) }
    if rng.chance(0.3) { fund.first_year = rng.between(2027, 2028) }
    if rng.chance(0.4) { fund.last_year = rng.between(2028, 2029) }
    fund
  })
}

// The largest amounts are ones that floats can't tell apart to the cent. Beside small scores they
// make multipliers round to almost nothing, and the other way round they make multipliers enormous.
pub table Scale | max_cents: Int          | max_score: Int {
  many_ties     | 4                       | 3
  ordinary      | 50_000_00               | 100
  huge          | 100_000_000_000_000_000 | 100_000_000_000_000_000
  huge_costs    | 100_000_000_000_000_000 | 3
  huge_scores   | 4                       | 100_000_000_000_000_000
}

// A small `max_cents` or `max_score` makes ties and exact fits common.
pub fn random_proposals(
  edit rng: random.Rng,
  count: Int,
  max_cents: Int,
  max_score: Int,
) -> List<Proposal> {
  List.filled_by(count, p => {
    purpose = purposes[rng.below(3)]
    versions = List.filled_by(rng.between(1, 3), v => {
      installments = rng.sample([2027, 2028, 2029], rng.between(1, 3)).sorted().map(year => {
        Installment { purpose, year, cents: rng.between(1, max_cents) }
      })

      Version { name: "v{v}", score: rng.between(1, max_score), installments }
    })

    Proposal { name: "P{p}", region: regions[rng.below(3)], purpose, versions }
  })
}

pub fn random_round(seed: Int, max_proposals: Int, max_cents: Int, max_score: Int) -> Round {
  var rng = random.new(seed)
  count = rng.between(0, max_proposals)
  proposals = random_proposals(edit rng, count, max_cents, max_score)
  minimums = regions
    .filter(_ => rng.chance(0.25))
    .map(region => { Minimum { region, cents: rng.between(0, max_cents) } })

  Round { proposals, funds: random_funds(edit rng, 3 * max_cents), minimums }
}

// A round that always has several funds and a minimum, with room for about half of its proposals.
pub fn crowded_round(seed: Int, count: Int, scale: Scale) -> Round {
  var rng = random.new(seed), funds = List<Fund>()
  proposals = random_proposals(edit rng, count, scale.max_cents, scale.max_score)
  while funds.size < 3 { funds = random_funds(edit rng, scale.max_cents * count / 4) }
  minimums = rng.sample(regions, rng.between(1, 3)).map(region => {
    Minimum { region, cents: rng.between(1, scale.max_cents * count / 6) }
  })

  Round { proposals, funds, minimums }
}

// Adds from one to `most` decisions, in no order, if there are proposals to decide on.
pub fn with_decisions(seed: Int, take round: Round, most: Int) -> Round {
  var rng = random.new(seed + 1), order = List<Size>.filled_by(round.proposals.size, p => p)
  rng.shuffle(edit order)
  round.decisions = order.first_items(rng.between(1, most)).map(p => {
    version = rng.below(round.proposals[p].versions.size)
    Decision { proposal: p, ruling: [Ruling.fund, :fund_version(version), :decline][rng.below(3)] }
  })

  round
}

// A round with decisions, and enough money that they can often be kept.
pub fn decided_round(seed: Int, count: Int, scale: Scale) -> Round {
  var round = crowded_round(seed, count, scale)
  round.funds[0] = Fund { name: "General", cents: scale.max_cents * count / 2 }
  round.minimums.truncate(seed % 4)
  with_decisions(seed, round, 4)
}

// Gives most proposals a sponsor, whether or not it may pay for them.
pub fn with_sponsors(seed: Int, take round: Round) -> Round {
  var rng = random.new(seed + 2)
  for edit proposal in round.proposals {
    if rng.chance(0.7) { proposal.sponsor = rng.below(round.funds.size) }
  }

  round
}

pub fn may_pay(fund: Fund, installment: Installment) -> Bool {
  (fund.first_year else 0) <= installment.year <= (fund.last_year else 9999)
    and (fund.purposes is not some(allowed) or allowed.has(installment.purpose))
}

// By Hall's theorem, this is the most by which any set of funds falls short of the installments
// that only they may pay.
pub fn missing_cents(funds: [Fund], installments: [Installment]) -> Int {
  payers = installments.map(installment => {
    var set = 0
    for f, fund in funds {
      if may_pay(fund, installment) { set |= 1 << f }
    }

    set
  })

  var worst = 0
  for set in 0..(1 << funds.size) {
    var missing = 0
    for i, installment in installments {
      if (payers[i] | set) == set { missing += installment.cents }
    }

    for f, fund in funds {
      if (set & (1 << f)) != 0 { missing -= fund.cents }
    }

    worst = max(worst, missing)
  }

  worst
}

// What each installment's sponsor pays, as they take their turns: the most that it may pay without
// leaving anything unpayable, which is found by bisection.
pub fn sponsor_shares(
  take funds: List<Fund>,
  take owed: List<Installment>,
  sponsors: [Size?],
) -> List<Int> {
  var shares = List.filled(owed.size, 0)
  for i, sponsor in sponsors {
    f = sponsor else continue
    if not may_pay(funds[f], owed[i]) { continue }
    held = funds[f].cents
    due = owed[i].cents
    var most = min(held, due)
    while shares[i] < most {
      tried = most - (most - shares[i]) / 2
      funds[f].cents = held - tried
      owed[i].cents = due - tried
      if missing_cents(funds, owed) == 0 { shares[i] = tried } else { most = tried - 1 }
    }

    funds[f].cents = held - shares[i]
    owed[i].cents = due - shares[i]
  }

  shares
}

pub fn all_portfolios(round: Round) -> List<Portfolio> {
  var all: List<Portfolio> = [[]]
  for proposal in round.proposals {
    var longer = List<Portfolio>()
    for start in all {
      for pick in 0..=proposal.versions.size {
        var portfolio = copy start
        portfolio.push(if pick == 0 { none } else { pick - 1 })
        longer.push(portfolio)
      }
    }

    all = longer
  }

  all
}

fn installments_in(round: Round, portfolio: Portfolio, region: Str?) -> List<Installment> {
  var installments = List<Installment>()
  for p, proposal in round.proposals {
    if portfolio[p] is some(v) and (region is none or region == proposal.region) {
      installments.extend(proposal.versions[v].installments)
    }
  }

  installments
}

pub fn is_payable(round: Round, portfolio: Portfolio) -> Bool {
  missing_cents(round.funds, installments_in(round, portfolio, none)) == 0
}

pub fn keeps(portfolio: Portfolio, decision: Decision) -> Bool {
  version = portfolio[decision.proposal] else return decision.ruling == :decline
  decision.ruling == :fund or decision.ruling == :fund_version(version)
}

pub fn is_allowed(round: Round, portfolio: Portfolio) -> Bool {
  round.decisions.all(decision => keeps(portfolio, decision))
    and round.minimums.all(minimum => {
      installments_in(round, portfolio, minimum.region).sum(each => each.cents) >= minimum.cents
    })
    and is_payable(round, portfolio)
}

pub fn score(round: Round, portfolio: Portfolio) -> Int {
  var total = 0
  for p, proposal in round.proposals {
    total += proposal.versions[portfolio[p] else continue].score
  }

  total
}

pub fn cost(round: Round, portfolio: Portfolio, region: Str? = none) -> Int {
  installments_in(round, portfolio, region).sum(each => each.cents)
}

// This only adds to portfolios that can be paid for, so it reaches larger rounds than
// `all_portfolios` does.
pub fn allowed_portfolios(round: Round) -> List<Portfolio> {
  var payable: List<Portfolio> = [List<Size?>.filled(round.proposals.size, none)]
  for p, proposal in round.proposals {
    for at in 0..payable.size {
      for v in 0..proposal.versions.size {
        var enlarged = copy payable[at]
        enlarged[p] = v
        if is_payable(round, enlarged) { payable.push(enlarged) }
      }
    }
  }

  payable.filter(portfolio => is_allowed(round, portfolio))
}

test "listing only what can be paid for misses no allowed portfolio" (seed: u32, scale: Scale) {
  round =
    each(random_round(seed, 6, scale.max_cents, scale.max_score), decided_round(seed, 6, scale))
  allowed = all_portfolios(round).filter(portfolio => is_allowed(round, portfolio))
  expect Set.of(allowed_portfolios(round)) == Set.of(allowed)
}
