// Works out what it would take to include each proposal that was rejected.
import parallel
import ./audit
import ./ceilings { Auditor }
import ./program { Program, Selection }
import ./relaxation { Branch }
import ./round { Portfolio, Round, Scope }
import ./search

pub type Trade =
  | possible(Alternative)
  | unaffordable     // No version can be paid for, even alone.
  | breaks_minimums  // No portfolio that includes it meets the regional minimums.
  | out_of_effort

// The best portfolio that was found with the proposal in it. None with it scores more than
// `score_ceiling`, which is this one's score if the search finished.
pub data Alternative { portfolio: Portfolio, score_ceiling: Int }

// What the trade says can't be done really can't.
spec fn is_bounded(round: Round, p: Size, trade: Trade?) -> Bool {
  match trade {
    some(:possible(alternative)) =>
      audit.is_ceiling(round, Scope { required: p }, alternative.score_ceiling)
    some(:breaks_minimums) => audit.is_impossible(round, Scope { required: p })

    // `audit.are_real_trades` covers these.
    some(:unaffordable | :out_of_effort) | none => true
  }
}

pub spec fn are_bounded(round: Round, trades: [Trade?]) -> Bool {
  every p, trade in trades { is_bounded(round, p, trade) }
}

// Returns a trade for each proposal that `chosen` rejects, and none for the others.
pub fn find_all(
  auditor: Auditor,
  program: Program,
  root: Branch,
  chosen: Selection,
  max_work: Int,
) -> List<Trade?> {
  claim are_bounded(auditor.round, result)

  parallel.filled_by(chosen.size, p => {
    if program.choices[chosen[p]].version is not none {
      none
    } else {
      some(find(auditor, program, root, chosen, p, max_work))
    }
  })
}

fn find(
  auditor: Auditor,
  take program: Program,
  take root: Branch,
  chosen: Selection,
  p: Size,
  max_work: Int,
) -> Trade {
  claim is_bounded(auditor.round, p, result)

  if not root.ban(program, chosen[p]) { return :unaffordable }

  changes =
    program.all_choices().map(choice => Int(chosen[program.choices[choice].proposal] != choice))
  known = search.any_selection(program, root.allowed(), changes, max_work)
    else search.frugal_selection(program, root.allowed(), max_work)
  answer = search.maximize(edit program, root, known, max_work)
  if answer.ceiling is none {
    auditor.confirm_impossible(answer.ledger, Scope { required: p })
    return :breaks_minimums
  }

  best = answer.best else return :out_of_effort
  score_ceiling = auditor.ceiling(answer.ledger, program.goal.unit, Scope { required: p })

  // Among equal scores, the trade that disturbs the fewest proposals is the one worth reading.
  (simplest, _) = search.break_tie(program, root, best, changes, max_work)
  :possible(Alternative { portfolio: program.portfolio(simplest), score_ceiling })
}
