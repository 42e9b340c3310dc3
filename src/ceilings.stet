// Turns what a certificate shows about an integer program into a fact about the round. Nothing here
// trusts the program: its choices, values and limits are each checked against the round.
part proofs/ceilings

import ./audit { is_funded, owed, owed_to }
import ./certificate { Certificate }
import ./payment_rules
import ./payments { Payments }
import ./program { Choice, ChoiceId, Limit, Selection, Source }
import ./round { Portfolio, Round, Scope, score_of, scored }
import ./subproblem { total }

// Checks the certificates from one round's searches. They share most of their limits, so those are
// only checked once.
pub type Checker { pub readonly round: Round, choices: List<Choice>, checked: List<Limit> }
  claim is_complete(@round, @choices)
  claim every limit in @checked { is_fair(@round, @choices, limit.weights, limit.most) }

spec fn offers(choices: [Choice], p: Int, award: Size?) -> Bool {
  any choice in choices { choice.proposal == p and choice.version == award }
}

// A proposal can be rejected, or given any version that could be paid for alone.
spec fn is_complete(round: Round, choices: [Choice]) -> Bool {
  choices.size <= ChoiceId.max_value() and every p, proposal in round.proposals {
    offers(choices, p, none) and every v, version in proposal.versions {
      offers(choices, p, v) or not payment_rules.is_payable(round.funds, version.installments)
    }
  }
}

// The choices that make up a portfolio's first `count` awards.
spec fn selection_for(choices: [Choice], portfolio: [Size?], count: Int) -> [ChoiceId] {
  if count <= 0 or count > portfolio.size { return [] }
  at = choices.find_where(
    choice => choice.proposal == count - 1 and choice.version == portfolio[count - 1]
  ) else 0
  selection_for(choices, portfolio, count - 1) + [ChoiceId.of(at) else 0]
}

spec fn stands_for(choices: [Choice], selection: [ChoiceId], portfolio: [Size?]) -> Bool {
  selection.size <= portfolio.size and every p, at in selection {
    at < choices.size and choices[at].proposal == p and choices[at].version == portfolio[p]
  }
}

// The limit rules out no portfolio that can be funded.
spec fn is_fair(round: Round, choices: [Choice], weights: [Int], most: Int) -> Bool {
  every portfolio: Portfolio {
    every paid: Payments {
      if is_funded(round, portfolio, paid) {
        total(weights, selection_for(choices, portfolio, portfolio.size)) <= most
      }
    }
  }
}

pub fn Checker.new(round: Round, choices: List<Choice>, limits: List<Limit>) -> Checker {
  claim result.round == round

  confirm_complete(round, choices)
  for limit in limits { confirm_fair(round, choices, limit) }
  Checker { round, choices, checked: limits }
}

// Returns a score that no portfolio in the scope beats. The certificate counts scores in `unit`s.
pub fn Checker.ceiling(self, certificate: Certificate, unit: Int, scope: Scope) -> Int {
  claim audit.is_ceiling(@round, scope, result)

  @confirm_certificate(certificate, scope)
  scores = measure_all(@round, @choices, :score)
  values = certificate.problem.values[..]
  if unit <= 0 or values.size != scores.size { panic("the goal isn't the score") }
  for at, score in scores {
    if values[at] * unit != score { panic("the goal isn't the score") }
  }

  most = certificate.ceiling()
  prove every portfolio: Portfolio {
    every paid: Payments {
      if is_funded(@round, portfolio, paid) and audit.is_within(portfolio, scope) {
        scored(@round, portfolio, portfolio.size) <= most * unit
      }
    }
  } by {
    selection = selection_for(@choices, portfolio, portfolio.size)
    is_selected(@round, @choices, portfolio, paid, portfolio.size)
    total_is_measured(@round, @choices, :score, scores, selection, portfolio)
    total_scales(values, unit, scores, selection)
  }

  most * unit
}

// Confirms that no portfolio in the scope can be funded.
pub fn Checker.confirm_impossible(self, certificate: Certificate, scope: Scope) {
  claim audit.is_impossible(@round, scope)

  @confirm_certificate(certificate, scope)
  if certificate.ceiling() >= 0 or certificate.problem.values.any(value => value < 0) {
    panic("the search hasn't ruled every portfolio out")
  }
}

// Whether the scope leaves some proposal no choice at all, as when it has to be awarded a version
// that can't be paid for. Such a scope can't be searched.
pub fn Checker.leaves_no_choice(self, scope: Scope) -> Bool {
  claim if result { audit.is_impossible(@round, scope) }

  var has_choice = List.filled(@round.proposals.size, false)
  for at, choice in @choices {
    invariant every seen in @choices[..at] {
      is_ruled_out(scope, seen) or has_choice.get(seen.proposal) == true
    }

    if not rules_out(scope, choice) { has_choice[choice.proposal] = true }
  }

  p = has_choice.find(false) else return false
  prove every portfolio: Portfolio {
    every paid: Payments {
      if is_funded(@round, portfolio, paid) { not audit.is_within(portfolio, scope) }
    }
  } by {
    is_selected(@round, @choices, portfolio, paid, portfolio.size)
    prove is_ruled_out(scope, @choices[selection_for(@choices, portfolio, portfolio.size)[p]])
  }

  true
}

fn Checker.confirm_certificate(self, certificate: Certificate, scope: Scope) {
  claim every portfolio: Portfolio {
    every paid: Payments {
      if is_funded(@round, portfolio, paid) and audit.is_within(portfolio, scope) {
        certificate.has(selection_for(@choices, portfolio, portfolio.size))
      }
    }
  }

  if certificate.proposal_count != @round.proposals.size
      or certificate.problem.owners != @choices.map(choice => choice.proposal) {
    panic("the search was of another round")
  }

  var is_allowed = List.filled(@choices.size, false)
  for choice in certificate.allowed {
    invariant every at in 0..is_allowed.size {
      if is_allowed[at] {
        any each in certificate.allowed { each == at }
      }
    }

    is_allowed[choice] = true
  }

  for at, choice in @choices {
    if not is_allowed[at] and not rules_out(scope, choice) { panic("the search left a choice out") }
  }

  for at, limit in certificate.problem.limits {
    invariant every seen in certificate.problem.limits[..at] {
      is_fair(@round, @choices, seen.weights, seen.most)
    }

    is_known = @checked.get(at) is some(known)
      and known.most == limit.most
      and known.weights == limit.weights
    if not is_known { confirm_fair(@round, @choices, limit) }
  }

  prove every portfolio: Portfolio {
    every paid: Payments {
      if is_funded(@round, portfolio, paid) and audit.is_within(portfolio, scope) {
        certificate.has(selection_for(@choices, portfolio, portfolio.size))
      }
    }
  } by {
    is_selected(@round, @choices, portfolio, paid, portfolio.size)
  }
}

// No portfolio in the scope takes this choice.
spec fn is_ruled_out(scope: Scope, choice: Choice) -> Bool {
  every portfolio: Portfolio {
    if portfolio.get(choice.proposal) is some(award) and award == choice.version {
      not audit.is_within(portfolio, scope)
    }
  }
}

fn rules_out(scope: Scope, choice: Choice) -> Bool {
  claim if result { is_ruled_out(scope, choice) }

  not scope.allows(choice.proposal, choice.version)
}

fn confirm_complete(round: Round, choices: [Choice]) {
  claim is_complete(round, choices)

  if choices.size > ChoiceId.max_value() { panic("every choice has an id") }
  for p, proposal in round.proposals {
    if not choices.any(choice => choice.proposal == p and choice.version is none) {
      panic("a proposal can be rejected")
    }

    for v, version in proposal.versions {
      if choices.any(choice => choice.proposal == p and choice.version == v) { continue }
      if payment_rules.can_pay(round.funds, version.installments) {
        panic("a version was left out")
      }
    }
  }
}

// What's added up over a portfolio's awards: the score, the cost that only the marked funds may
// pay, or a region's money. That last is negative, so that a minimum is an upper limit too.
type Measure = score | owed_by(List<Bool>) | withheld_from(Text)

spec fn measure_one(round: Round, measure: Measure, p: Int, award: Size?) -> Int {
  proposal = round.proposals.get(p) else return 0
  match measure {
    :score => score_of(proposal, award)
    :owed_by(marked) => payment_rules.dependent_cost(round.funds, marked, owed_to(proposal, award))
    :withheld_from(region) => if proposal.region == region {
      -owed_to(proposal, award).sum(each => each.cents)
    } else {
      0
    }
  }
}

spec fn measure_first(round: Round, measure: Measure, portfolio: [Size?], count: Int) -> Int {
  match measure {
    :score => scored(round, portfolio, count)
    :owed_by(marked) =>
      payment_rules.dependent_cost(round.funds, marked, owed(round, portfolio, count))
    :withheld_from(region) => -audit.received(round, portfolio, region, count)
  }
}

spec fn are_measured(round: Round, choices: [Choice], measure: Measure, amounts: [Int]) -> Bool {
  amounts.size == choices.size and every at, choice in choices {
    amounts[at] == measure_one(round, measure, choice.proposal, choice.version)
  }
}

fn measure_all(round: Round, choices: [Choice], measure: Measure) -> List<Int> {
  claim are_measured(round, choices, measure, result)

  choices.map(choice => measure_choice(round, measure, choice))
}

fn measure_choice(round: Round, measure: Measure, choice: Choice) -> Int {
  claim result == measure_one(round, measure, choice.proposal, choice.version)

  proposal = round.proposals[choice.proposal]
  version = proposal.versions[choice.version else return 0]
  match measure {
    :score => version.score
    :owed_by(marked) => payment_rules.add_dependent_cost(round.funds, marked, version.installments)
    :withheld_from(region) => if proposal.region == region { -version.cost() } else { 0 }
  }
}

fn confirm_fair(round: Round, choices: [Choice], limit: Limit) {
  proved require is_complete(round, choices)
  claim is_fair(round, choices, limit.weights, limit.most)

  (measure, most) = bound_behind(round, limit.source)
  measured = measure_all(round, choices, measure)
  amounts = capped(measured, most)

  // The limit may count in a larger unit, as long as it rounds everything down.
  unit = i128(limit.unit)
  if unit <= 0 or limit.weights.size != amounts.size or (limit.most + 1) * unit <= most {
    panic("a limit is too strict")
  }

  for at, amount in amounts {
    if limit.weights[at] * unit > amount { panic("a limit is too strict") }
  }

  prove every portfolio: Portfolio {
    every paid: Payments {
      if is_funded(round, portfolio, paid) {
        total(limit.weights, selection_for(choices, portfolio, portfolio.size)) <= limit.most
      }
    }
  } by {
    selection = selection_for(choices, portfolio, portfolio.size)
    is_selected(round, choices, portfolio, paid, portfolio.size)
    total_is_measured(round, choices, measure, measured, selection, portfolio)
    total_scales(limit.weights, unit, amounts, selection)
  }
}

// An award that meets a minimum by itself needn't count for more than the minimum.
fn capped(amounts: [Int], most: Int) -> List<Int> {
  claim every selection: Selection {
    if total(amounts, selection) <= most { total(result, selection) <= most }
  }

  if most > 0 or amounts.any(amount => amount > 0) { return amounts }
  amounts.map(amount => max(amount, most))
}

// The rule that a limit comes from, as a measure and the most that it can add up to.
fn bound_behind(round: Round, source: Source) -> (Measure, Int) {
  claim every portfolio: Portfolio {
    every paid: Payments {
      if is_funded(round, portfolio, paid) {
        measure_first(round, result.0, portfolio, portfolio.size) <= result.1
      }
    }
  }

  match source {
    :minimum(at) => (:withheld_from(round.minimums[at].region), -round.minimums[at].cents)
    :funds(marked) => {
      held = payment_rules.add_held(round.funds, marked)
      prove every portfolio: Portfolio {
        every paid: Payments {
          if is_funded(round, portfolio, paid) {
            payment_rules.dependent_cost(
              round.funds,
              marked,
              owed(round, portfolio, portfolio.size),
            ) <= held
          }
        }
      } by {
        payment_rules.payments_fit(
          round.funds,
          marked,
          owed(round, portfolio, portfolio.size),
          paid,
        )
      }

      (:owed_by(marked), held)
    }
    :search => panic("a limit has to come from the round")
  }
}
