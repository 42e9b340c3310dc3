// Works out what it would take to include each proposal that was rejected.
import parallel
import ./program { ChoiceId, Program, Selection }
import ./relaxation { Branch }
import ./round { Portfolio }
import ./search

pub type Trade =
  | possible(Alternative)
  | unaffordable     // No version can be paid for, even alone.
  | breaks_minimums  // No portfolio that includes it meets the regional minimums.
  | out_of_effort

// The best portfolio that was found with the proposal in it. None with it scores more than
// `score_ceiling`, which is this one's score if the search finished.
pub data Alternative { portfolio: Portfolio, score_ceiling: Int }

// Returns a trade for each proposal that `chosen` rejects, and none for the others.
pub fn find_all(program: Program, root: Branch, chosen: Selection, max_work: Int) -> List<Trade?> {
  parallel.map(chosen, choice => {
    if program.choices[choice].version is not none {
      none
    } else {
      some(find(program, root, chosen, choice, max_work))
    }
  })
}

fn find(
  take program: Program,
  take root: Branch,
  chosen: Selection,
  rejection: ChoiceId,
  max_work: Int,
) -> Trade {
  if not root.ban(program, rejection) { return :unaffordable }

  changes =
    program.all_choices().map(choice => Int(chosen[program.choices[choice].proposal] != choice))
  known = search.any_selection(program, root.allowed(), changes, max_work)
    else search.frugal_selection(program, root.allowed(), max_work)
  answer = search.maximize(edit program, root, known, max_work)
  ceiling = answer.ceiling else return :breaks_minimums
  best = answer.best else return :out_of_effort

  // Among equal scores, the trade that disturbs the fewest proposals is the one worth reading.
  (simplest, _) = search.break_tie(program, root, best, changes, max_work)
  :possible(Alternative {
    portfolio: program.portfolio(simplest),
    score_ceiling: ceiling * program.goal.unit,
  })
}
