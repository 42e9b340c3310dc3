// Works out what it would take to include each runner-up.
import parallel
import ./audit
import ./ceilings { Checker }
import ./feasibility
import ./program { Program, Selection }
import ./relaxation { Branch }
import ./round { Alternative, Round, Scope }
import ./search

// An alternative has the runner-up in it, and its ceiling covers the portfolios that do so and keep
// the decisions. That's its own score if the search finished.
pub type Trade =
  | possible(Alternative)
  | unaffordable      // No version can be paid for, even alone.
  | breaks_minimums   // No portfolio that includes it meets the regional minimums.
  | breaks_decisions  // Some do, but none of them keeps the decisions.
  | breaks_either     // It's one of those two, but the search stopped before it could tell which.
  | out_of_effort

// What the trade says can't be done really can't.
spec fn is_bounded(round: Round, p: Size, trade: Trade?) -> Bool {
  decided = Scope { decisions: round.decisions, required: p }
  undecided = Scope { required: p }
  match trade {
    some(:possible(alternative)) => audit.is_ceiling(round, decided, alternative.score_ceiling)
    some(:breaks_minimums) => audit.is_impossible(round, undecided)
    some(:breaks_decisions) =>
      audit.is_impossible(round, decided) and not audit.is_impossible(round, undecided)
    some(:breaks_either) => audit.is_impossible(round, decided)

    // `audit.are_real_trades` covers these.
    some(:unaffordable | :out_of_effort) | none => true
  }
}

pub spec fn are_bounded(round: Round, trades: [Trade?]) -> Bool {
  every p, trade in trades { is_bounded(round, p, trade) }
}

// Returns a trade for each runner-up, and none for the other proposals. `root` holds the selections
// that keep the decisions.
pub fn find_all(
  checker: Checker,
  program: Program,
  root: Branch,
  chosen: Selection,
  max_work: Int,
) -> List<Trade?> {
  claim are_bounded(checker.round, result)

  portfolio = program.portfolio(chosen)
  parallel.filled_by(chosen.size, p => {
    if checker.round.is_runner_up(portfolio, p) {
      some(find(checker, program, root, chosen, p, max_work))
    } else {
      none
    }
  })
}

fn find(
  checker: Checker,
  take program: Program,
  take root: Branch,
  chosen: Selection,
  p: Size,
  max_work: Int,
) -> Trade {
  claim is_bounded(checker.round, p, result)

  if not root.ban(program, chosen[p]) { return :unaffordable }

  scope = Scope { decisions: checker.round.decisions, required: p }

  // Decisions often leave too little for a runner-up. If it's only just too little, a search for
  // the best score takes far longer to see that.
  if not scope.decisions.is_empty()
      and feasibility.try_to_meet(checker, program, scope, search.one_dive) is :impossible {
    return blame(checker, program, p, max_work)
  }

  changes = program.changes_from(chosen)
  known = search.any_selection(program, root.allowed(), changes, max_work)
    else search.frugal_selection(program, root.allowed(), max_work)
  answer = search.maximize(edit program, root, known, max_work)
  if answer.ceiling is none {
    checker.confirm_impossible(answer.certificate, scope)
    return blame(checker, program, p, max_work)
  }

  best = answer.best else return :out_of_effort
  score_ceiling = checker.ceiling(answer.certificate, program.goal.unit, scope)

  // Among equal scores, the trade that disturbs the fewest proposals is the one worth reading.
  (simplest, _) = search.break_tie(program, root, best, changes, max_work)
  :possible(Alternative { portfolio: program.portfolio(simplest), score_ceiling })
}

// Works out why a runner-up that could be paid for alone has no trade.
fn blame(checker: Checker, program: Program, p: Size, max_work: Int) -> Trade {
  proved require audit.is_impossible(checker.round, Scope {
    decisions: checker.round.decisions,
    required: p,
  })

  claim is_bounded(checker.round, p, result)

  if checker.round.decisions.is_empty() { return :breaks_minimums }
  undecided = Scope { required: p }
  match feasibility.try_to_meet(checker, program, undecided, max_work) {
    :met(portfolio) => {
      audit.confirm_possible(checker.round, undecided, portfolio)
      :breaks_decisions
    }
    :impossible => :breaks_minimums
    :out_of_effort => :breaks_either
  }
}
