// Chooses a round's portfolio, and the trade that would include each runner-up.
import ./audit
import ./ceilings { Auditor }
import ./conflict { Conflict }
import ./payments { Payments }
import ./program { Program, Selection }
import ./relaxation { Branch }
import ./round { Portfolio, Round, Scope, scored }
import ./search
import ./trades { Trade }

pub data Plan {
  portfolio: Portfolio,
  paid: Payments,        // There's a row for each of `audit.installments_of`.
  score_ceiling: Int,    // No portfolio scores more. It's this one's score if the search finished.
  is_tie_settled: Bool,  // No portfolio that scores as much costs less.
  trades: List<Trade?>,  // For each proposal, none if it's awarded.
}

pub type NoPlan = minimums_unmet(Conflict) | out_of_effort

// There's a search for each runner-up, so each gets only a part of what the portfolio's does.
const trades_per_portfolio = 20

// All that's proved of a plan. The report won't take one that isn't known to meet this.
pub spec fn is_sound(round: Round, plan: Plan) -> Bool {
  audit.is_funded(round, plan.portfolio, plan.paid)
    and audit.is_full(round, plan.portfolio)
    and audit.are_real_trades(round, plan.portfolio, plan.trades)
    and audit.is_ceiling(round, Scope {}, plan.score_ceiling)
    and trades.are_bounded(round, plan.trades)
}

// `max_work` limits each search for the portfolio (see `search.maximize`).
pub fn plan(round: Round, max_work: Int) -> Plan {
  claim if succeeds { is_sound(round, result) }
  claim if fails NoPlan.minimums_unmet(named) { conflict.is_sound(round, named) }
  claim if fails NoPlan.out_of_effort {
    any minimum in round.minimums { minimum.cents > 0 }
  }

  proposed = propose(round, max_work)
  audit.confirm_full(round, proposed.portfolio)
  audit.confirm_trades(round, proposed.portfolio, proposed.trades)
  Plan {
    portfolio: proposed.portfolio,
    paid: audit.settle(round, proposed.portfolio),
    score_ceiling: proposed.score_ceiling,
    is_tie_settled: proposed.is_tie_settled,
    trades: proposed.trades,
  }
}

// How much more than the plan's portfolio another might score. The report calls it the best at 0.
pub fn Plan.headroom(self, round: Round) -> Int {
  claim if is_sound(round, self) {
    result >= 0
      and audit.is_ceiling(round, Scope {}, scored(round, @portfolio, @portfolio.size) + result)
  }

  @score_ceiling - round.score(@portfolio)
}

// The same for a runner-up's trade, among the portfolios that include it.
pub fn Plan.trade_headroom(self, round: Round, p: Size) -> Int {
  claim if is_sound(round, self) {
    @trades[p] is some(:possible(trade))
      and result >= 0
      and audit.is_ceiling(
        round,
        Scope { required: p },
        scored(round, trade.portfolio, trade.portfolio.size) + result,
      )
  }

  some(:possible(trade)) = @trades[p] else panic("the proposal has a trade")
  min(trade.score_ceiling, @score_ceiling) - round.score(trade.portfolio)
}

data Proposed {
  portfolio: Portfolio,
  score_ceiling: Int,
  is_tie_settled: Bool,
  trades: List<Trade?>,
}

fn propose(round: Round, max_work: Int) -> Proposed {
  claim if succeeds { audit.is_ceiling(round, Scope {}, result.score_ceiling) }
  claim if succeeds { trades.are_bounded(round, result.trades) }
  claim if fails NoPlan.minimums_unmet(named) { conflict.is_sound(round, named) }
  claim if fails NoPlan.out_of_effort {
    any minimum in round.minimums { minimum.cents > 0 }
  }

  var program = Program.new(round)
  everything = program.all_choices()
  var root = Branch.new(program, everything)
  search.prepare(edit program, edit root)

  known = search.frugal_selection(program, everything, max_work)
  answer = search.maximize(edit program, root, known, max_work)
  auditor = Auditor.new(round, program.choices, program.limits)
  if answer.ceiling is none {
    auditor.confirm_impossible(answer.ledger, Scope {})
    fail NoPlan.minimums_unmet(conflict.narrow(round, [], max_work))
  }

  best = answer.best else {
    if round.minimums.all(minimum => minimum.cents == 0) {
      panic("with no minimums, awarding nothing is a portfolio")
    }

    fail NoPlan.out_of_effort
  }

  score_ceiling = auditor.ceiling(answer.ledger, program.goal.unit, Scope {})

  costs = program.choices.map(choice => choice.cost)
  (cheapest, is_tie_settled) = search.break_tie(program, root, best, costs, max_work)

  // A finished search leaves no room to top up, and no trade that scores more. One that was cut
  // short may leave either, and then the better portfolio takes its place.
  var chosen = copy cheapest
  loop {
    chosen = program.topped_up(chosen)
    portfolio = program.portfolio(chosen)
    found = trades.find_all(auditor, program, root, chosen, max_work / trades_per_portfolio)
    if best_alternative(round, found) is some(rival)
        and round.score(rival) > round.score(portfolio) {
      chosen = program.selection(rival) else panic("a trade is made of the program's choices")
      continue
    }

    return Proposed {
      portfolio,
      score_ceiling,
      is_tie_settled: is_tie_settled and chosen == cheapest,
      trades: found,
    }
  }
}

fn best_alternative(round: Round, found: [Trade?]) -> Portfolio? {
  found
    .filter_map(trade => if trade is some(:possible(each)) {
      some(copy each.portfolio)
    } else {
      none
    })
    .max_by(portfolio => round.score(portfolio))
}
