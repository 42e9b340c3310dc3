// Works out what the portfolio would gain if one of the board's decisions were lifted.
//
// The portfolio's own search has covered those that keep the decision, so these searches only look
// among those that break it.
import parallel
import ./audit
import ./ceilings { Checker }
import ./program { Program, Selection }
import ./relaxation { Branch }
import ./round { Alternative, Round, Scope }
import ./search

// No portfolio that breaks just the one decision scores more than its price's ceiling.
pub spec fn are_bounded(round: Round, prices: [Alternative]) -> Bool {
  every at, price in prices {
    audit.is_ceiling(
      round,
      Scope { decisions: round.decisions, overturned: at },
      price.score_ceiling,
    )
  }
}

// Returns the best portfolio for each decision that's lifted, which is `chosen` if none beats it.
// `undecided` is the best that was found with no decisions.
pub fn find_all(
  checker: Checker,
  program: Program,
  chosen: Selection,
  undecided: Selection?,
  max_work: Int,
) -> List<Alternative> {
  claim are_bounded(checker.round, result)

  parallel.filled_by(checker.round.decisions.size, at => {
    find(checker, program, chosen, undecided, at, max_work)
  })
}

fn find(
  checker: Checker,
  take program: Program,
  chosen: Selection,
  undecided: Selection?,
  at: Size,
  max_work: Int,
) -> Alternative {
  claim audit.is_ceiling(
    checker.round,
    Scope { decisions: checker.round.decisions, overturned: at },
    result.score_ceiling,
  )

  scope = Scope { decisions: checker.round.decisions, overturned: at }
  portfolio = program.portfolio(chosen)
  if checker.leaves_no_choice(scope) {
    return Alternative { portfolio, score_ceiling: checker.round.score(portfolio) }
  }

  var root = Branch.new(program, program.choices_in(scope))
  search.prepare(edit program, edit root)

  known = program.best_of([chosen, program.if_within(undecided, scope)])
  answer = search.maximize(edit program, root, known, max_work)
  score_ceiling = checker.ceiling(answer.certificate, program.goal.unit, scope)
  best = answer.best else panic("the search began with a selection")
  if program.value(best) == program.value(chosen) {
    return Alternative { portfolio, score_ceiling }
  }

  (simplest, _) = search.break_tie(program, root, best, program.changes_from(chosen), max_work)
  Alternative { portfolio: program.portfolio(simplest), score_ceiling }
}
