// Chooses a round's portfolio.
import ./audit
import ./payments { Payments }
import ./program { Program, Selection }
import ./relaxation { Branch }
import ./round { Portfolio, Round }
import ./search

pub data Plan {
  portfolio: Portfolio,
  paid: Payments,        // There's a row for each of `audit.installments_of`.
  score_ceiling: Int,    // No portfolio scores more. It's this one's score if the search finished.
  is_tie_settled: Bool,  // No portfolio that scores as much costs less.
}

pub type NoPlan = minimums_unmet | out_of_effort

// `max_work` limits each search for the portfolio (see `search.maximize`).
pub fn plan(round: Round, max_work: Int) -> Plan {
  claim if succeeds { audit.is_funded(round, result.portfolio, result.paid) }
  claim if succeeds { audit.is_full(round, result.portfolio) }

  proposed = propose(round, max_work)
  audit.confirm_full(round, proposed.portfolio)
  Plan {
    portfolio: proposed.portfolio,
    paid: audit.settle(round, proposed.portfolio),
    score_ceiling: proposed.score_ceiling,
    is_tie_settled: proposed.is_tie_settled,
  }
}

data Proposed { portfolio: Portfolio, score_ceiling: Int, is_tie_settled: Bool }

fn propose(round: Round, max_work: Int) -> Proposed {
  var program = Program.new(round)
  everything = program.all_choices()
  var root = Branch.new(program, everything)
  search.prepare(edit program, edit root)

  greedy = program.topped_up(program.rejections(), everything)
  known: Selection? = if program.keeps_limits(greedy) { greedy } else { none }
  answer = search.maximize(edit program, root, known, max_work)
  ceiling = answer.ceiling else fail NoPlan.minimums_unmet
  best = answer.best else fail NoPlan.out_of_effort

  costs = program.choices.map(choice => choice.cost)
  (cheapest, is_tie_settled) = search.break_tie(program, root, best, costs, max_work)

  // The best portfolio has no room left anyway, but one from an unfinished search might.
  chosen = program.topped_up(cheapest, everything)
  Proposed {
    portfolio: program.portfolio(chosen),
    score_ceiling: ceiling * program.goal.unit,
    is_tie_settled: is_tie_settled and chosen == cheapest,
  }
}
