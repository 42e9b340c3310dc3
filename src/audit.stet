// The rules about a whole portfolio. Whatever the search proposes comes through here before it's
// shown, and a panic means that the search or the flow has a bug.
import ./payment_rules
import ./payments { Payments }
import ./round {
  Alternative, Decision, Fund, Installment, Portfolio, Proposal, Round, Scope, scored,
}
import ./trades { Trade }

// Each award names a version that exists.
pub spec fn is_portfolio(round: Round, portfolio: [Size?]) -> Bool {
  portfolio.size == round.proposals.size and every p in 0..portfolio.size {
    if portfolio[p] is some(version) { version < round.proposals[p].versions.size }
  }
}

pub spec fn owed_to(proposal: Proposal, award: Size?) -> [Installment] {
  // So a rule about an installment's purpose is one about its proposal's.
  claim every installment in result { installment.purpose == proposal.purpose }

  if award is some(version) and version < proposal.versions.size {
    proposal.versions[version].installments
  } else {
    []
  }
}

// Every installment of the versions that are awarded to the first `count` proposals, in order.
pub spec fn owed(round: Round, portfolio: [Size?], count: Int) -> [Installment] {
  if count <= 0 or count > round.proposals.size or count > portfolio.size { return [] }
  owed(round, portfolio, count - 1) + owed_to(round.proposals[count - 1], portfolio[count - 1])
}

// What a region's proposals among the first `count` are awarded.
pub spec fn received(round: Round, portfolio: [Size?], region: Str, count: Int) -> Int {
  if count <= 0 or count > round.proposals.size or count > portfolio.size { return 0 }
  proposal = round.proposals[count - 1]
  cents = owed_to(proposal, portfolio[count - 1]).sum(installment => installment.cents)
  received(round, portfolio, region, count - 1) + if proposal.region == region { cents } else { 0 }
}

// These payments fund the awards in full, within every restriction, and no region is left short.
pub spec fn is_funded(round: Round, portfolio: [Size?], paid: Payments) -> Bool {
  is_portfolio(round, portfolio)
    and payment_rules.pays_all(round.funds, owed(round, portfolio, portfolio.size), paid)
    and every minimum in round.minimums {
      received(round, portfolio, minimum.region, portfolio.size) >= minimum.cents
    }
}

// No arrangement of payments at all covers the awards together with these installments.
pub spec fn has_no_room_for(round: Round, portfolio: [Size?], extra: [Installment]) -> Bool {
  every paid: Payments {
    not payment_rules.pays_all(round.funds, owed(round, portfolio, portfolio.size) + extra, paid)
  }
}

spec fn is_runner_up(round: Round, portfolio: [Size?], p: Int) -> Bool {
  portfolio.get(p) is not some(some(_)) and every decision in round.decisions {
    decision.proposal != p or decision.ruling is not :decline
  }
}

// No version of a runner-up could be added, however the payments were rearranged.
pub spec fn is_full(round: Round, portfolio: [Size?]) -> Bool {
  every p in 0..round.proposals.size {
    not is_runner_up(round, portfolio, p) or every version in round.proposals[p].versions {
      has_no_room_for(round, portfolio, version.installments)
    }
  }
}

// Some version of the proposal could be paid for if it had all the funds to itself.
pub spec fn is_affordable(funds: [Fund], proposal: Proposal) -> Bool {
  any version in proposal.versions { payment_rules.is_payable(funds, version.installments) }
}

// This restates `Ruling.allows` on purpose, so that one slip can't change both.
pub spec fn keeps(portfolio: [Size?], decision: Decision) -> Bool {
  match (decision.ruling, portfolio.get(decision.proposal)) {
    (:fund, some(some(_))) | (:decline, some(none)) => true
    (:fund_version(decided), some(some(awarded))) => awarded == decided
    else => false
  }
}

pub spec fn keeps_decisions(round: Round, portfolio: [Size?]) -> Bool {
  every decision in round.decisions { keeps(portfolio, decision) }
}

pub spec fn is_within(portfolio: [Size?], scope: Scope) -> Bool {
  (scope.required is not some(p) or portfolio.get(p) is some(some(_)))
    and every at, decision in scope.decisions {
      keeps(portfolio, decision) == (scope.overturned != at)
    }
}

// No portfolio in the scope that can be funded scores more.
pub spec fn is_ceiling(round: Round, scope: Scope, ceiling: Int) -> Bool {
  every portfolio: Portfolio {
    every paid: Payments {
      if is_funded(round, portfolio, paid) and is_within(portfolio, scope) {
        scored(round, portfolio, portfolio.size) <= ceiling
      }
    }
  }
}

// No portfolio in the scope can be funded, whatever else is dropped or resized. This is what "no
// trade helps" tells an applicant.
pub spec fn is_impossible(round: Round, scope: Scope) -> Bool {
  every portfolio: Portfolio {
    every paid: Payments {
      not (is_funded(round, portfolio, paid) and is_within(portfolio, scope))
    }
  }
}

pub spec fn has_minimum(round: Round) -> Bool {
  any minimum in round.minimums { minimum.cents > 0 }
}

// Something has to be awarded. Otherwise a portfolio is always at hand, which is to award nothing.
pub spec fn has_obligation(round: Round) -> Bool {
  has_minimum(round) or any decision in round.decisions { decision.ruling is not :decline }
}

// A runner-up is offered a portfolio that has it, keeps the decisions and can be funded, or else
// told why not.
spec fn is_real_trade(round: Round, portfolio: [Size?], p: Size, trade: Trade?) -> Bool {
  proposal = round.proposals.get(p) else return false
  if trade is not some(outcome) { return not is_runner_up(round, portfolio, p) }
  is_runner_up(round, portfolio, p) and match outcome {
    :possible(alternative) => alternative.portfolio.get(p) is some(some(_))
      and keeps_decisions(round, alternative.portfolio)
      and any paid: Payments { is_funded(round, alternative.portfolio, paid) }
    :unaffordable =>
      not is_affordable(round.funds, proposal) and is_impossible(round, Scope { required: p })
    :breaks_minimums | :breaks_either => is_affordable(round.funds, proposal) and has_minimum(round)
    :breaks_decisions | :out_of_effort =>
      is_affordable(round.funds, proposal) and has_obligation(round)
  }
}

pub spec fn are_real_trades(round: Round, portfolio: [Size?], trades: [Trade?]) -> Bool {
  trades.size == portfolio.size
    and every p in 0..trades.size { is_real_trade(round, portfolio, p, trades[p]) }
}

pub spec fn keeps_others(round: Round, portfolio: [Size?], lifted: Int) -> Bool {
  every at, decision in round.decisions { at == lifted or keeps(portfolio, decision) }
}

// No portfolio that can be funded, and keeps all but the lifted decision, scores more.
pub spec fn is_lifted_ceiling(round: Round, lifted: Int, ceiling: Int) -> Bool {
  every portfolio: Portfolio {
    every paid: Payments {
      if is_funded(round, portfolio, paid) and keeps_others(round, portfolio, lifted) {
        scored(round, portfolio, portfolio.size) <= ceiling
      }
    }
  }
}

// Lifting a decision either changes nothing, or leads to a portfolio that breaks just that one, can
// be funded and scores more.
spec fn is_real_price(round: Round, portfolio: [Size?], at: Size, after: [Size?]) -> Bool {
  decision = round.decisions.get(at) else return false
  after == portfolio
    or (not keeps(after, decision)
      and keeps_others(round, after, at)
      and scored(round, after, after.size) > scored(round, portfolio, portfolio.size)
      and any paid: Payments { is_funded(round, after, paid) })
}

pub spec fn are_real_prices(round: Round, portfolio: [Size?], prices: [Alternative]) -> Bool {
  prices.size == round.decisions.size
    and every at, price in prices { is_real_price(round, portfolio, at, price.portfolio) }
}

pub fn installments_of(round: Round, portfolio: Portfolio) -> List<Installment> {
  require portfolio.size == round.proposals.size
  claim is_portfolio(round, portfolio)
  claim result == owed(round, portfolio, portfolio.size)

  var installments = List<Installment>()
  for p, proposal in round.proposals {
    if portfolio[p] is some(version) {
      installments.extend(proposal.versions[version].installments)
    }
  }

  installments
}

pub fn region_total(round: Round, portfolio: Portfolio, region: Str) -> Int {
  require portfolio.size == round.proposals.size
  claim result == received(round, portfolio, region, portfolio.size)

  var total = 0
  for p, proposal in round.proposals {
    if proposal.region == region and portfolio[p] is some(version) {
      total += proposal.versions[version].cost()
    }
  }

  total
}

// Returns the payments for a portfolio that the search says can be funded.
pub fn settle(round: Round, portfolio: Portfolio) -> Payments {
  claim is_funded(round, portfolio, result)

  :paid(paid) = payments.arrange(round.funds, installments_of(round, portfolio))
    else panic("the search only proposes what can be paid for")
  confirm_funded(round, portfolio, paid)
  paid
}

// The same, with sponsors paying first. That takes longer, and has no bearing on whether a
// portfolio can be funded, so it's only for the one whose payments are printed.
pub fn settle_sponsored(round: Round, portfolio: Portfolio) -> Payments {
  claim is_funded(round, portfolio, result)

  var sponsors = List<Size?>()
  for p, proposal in round.proposals {
    version = proposal.versions[portfolio[p] else continue]
    sponsors.grow_by(version.installments.size, proposal.sponsor)
  }

  paid = payments.arrange_sponsored(round.funds, installments_of(round, portfolio), sponsors)
  confirm_funded(round, portfolio, paid)
  paid
}

fn confirm_funded(round: Round, portfolio: Portfolio, paid: Payments) {
  claim is_funded(round, portfolio, paid)

  installments = installments_of(round, portfolio)
  if not payment_rules.check_payments(round.funds, installments, paid) {
    panic("the payments are wrong")
  }

  for minimum in round.minimums {
    if region_total(round, portfolio, minimum.region) < minimum.cents {
      panic("the search only proposes what meets the minimums")
    }
  }
}

pub fn confirm_within(portfolio: Portfolio, scope: Scope) {
  claim is_within(portfolio, scope)

  if not scope.has(portfolio) { panic("the search only proposes what it was asked for") }
}

// Confirms that a portfolio is in the scope, and can be funded.
pub fn confirm_possible(round: Round, scope: Scope, portfolio: Portfolio) {
  claim is_within(portfolio, scope) and any paid: Payments { is_funded(round, portfolio, paid) }
  claim not is_impossible(round, scope)

  confirm_within(portfolio, scope)
  _ = settle(round, portfolio)
}

pub fn confirm_full(round: Round, portfolio: Portfolio) {
  claim is_full(round, portfolio)

  awarded = installments_of(round, portfolio)
  pool = payments.pooled(awarded)
  for p, proposal in round.proposals {
    if not round.is_runner_up(portfolio, p) { continue }
    for version in proposal.versions {
      :short(shortage) = payments.arrange(round.funds, copy pool + version.installments)
        else panic("a proposal that can be paid for was rejected")
      enlarged = copy awarded + version.installments
      if not payment_rules.check_shortage(round.funds, enlarged, shortage.is_drained) {
        panic("the shortage is wrong")
      }
    }
  }
}

pub fn confirm_trades(round: Round, portfolio: Portfolio, trades: [Trade?]) {
  require trades.size == portfolio.size
  claim are_real_trades(round, portfolio, trades)

  for p, trade in trades { confirm_trade(round, portfolio, p, trade) }
}

fn confirm_trade(round: Round, portfolio: Portfolio, p: Size, trade: Trade?) {
  claim is_real_trade(round, portfolio, p, trade)

  proposal = round.proposals[p]
  if (trade is none) == round.is_runner_up(portfolio, p) { panic("only a runner-up has a trade") }
  match trade else return {
    :possible(alternative) => {
      confirm_possible(
        round,
        Scope { decisions: round.decisions, required: p },
        alternative.portfolio,
      )
    }
    :unaffordable => {
      if can_afford(round.funds, proposal) { panic("an unaffordable proposal can be paid for") }
      proof unaffordable_is_impossible(round, p)
    }
    :breaks_minimums | :breaks_either => {
      if not can_afford(round.funds, proposal) { panic("the trade hides a shortage of money") }
      if not round.has_minimum() { panic("there's no minimum to blame") }
    }
    :breaks_decisions | :out_of_effort => {
      if not can_afford(round.funds, proposal) { panic("the trade hides a shortage of money") }
      if not round.has_obligation() {
        panic("if nothing else has to be awarded, a proposal that can be paid for has a trade")
      }
    }
  }
}

pub fn confirm_prices(round: Round, portfolio: Portfolio, prices: [Alternative]) {
  require portfolio.size == round.proposals.size, prices.size == round.decisions.size
  claim are_real_prices(round, portfolio, prices)

  var scope = Scope { decisions: round.decisions }
  for at, price in prices {
    if price.portfolio == portfolio { continue }
    scope.overturned = at
    confirm_possible(round, scope, price.portfolio)
    if round.score(price.portfolio) <= round.score(portfolio) {
      panic("a price's changes gain nothing")
    }
  }
}

fn can_afford(funds: [Fund], proposal: Proposal) -> Bool {
  claim result == is_affordable(funds, proposal)

  for version in proposal.versions {
    if payment_rules.can_pay(funds, version.installments) { return true }
  }

  false
}

proof fn unaffordable_is_impossible(round: Round, p: Size) {
  require p < round.proposals.size, not is_affordable(round.funds, round.proposals[p])
  claim is_impossible(round, Scope { required: p })

  prove every portfolio: Portfolio {
    every paid: Payments {
      if is_funded(round, portfolio, paid) { portfolio[p] is none }
    }
  } by {
    award_is_payable(round, portfolio, paid, p, portfolio.size)
  }
}

// If the first `count` awards can be paid for together, so can each of them alone.
pub proof fn award_is_payable(
  round: Round,
  portfolio: Portfolio,
  paid: Payments,
  p: Int,
  count: Int,
) {
  require is_portfolio(round, portfolio), 0 <= p < count <= portfolio.size
  require payment_rules.pays_all(round.funds, owed(round, portfolio, count), paid)
  claim payment_rules.is_payable(round.funds, owed_to(round.proposals[p], portfolio[p]))
  decreases count

  earlier = owed(round, portfolio, count - 1)
  payment_rules.parts_are_paid(
    round.funds,
    earlier,
    owed_to(round.proposals[count - 1], portfolio[count - 1]),
    paid,
  )
  if p < count - 1 {
    award_is_payable(round, portfolio, paid[..earlier.size], p, count - 1)
  }
}

pub proof fn owed_grows(round: Round, portfolio: [Size?], count: Int, more: Int) {
  require 0 <= count <= more <= portfolio.size, more <= round.proposals.size
  claim owed(round, portfolio, count).is_prefix_of(owed(round, portfolio, more))

  if count < more { owed_grows(round, portfolio, count, more - 1) }
}
