// Asks whether a scope has any portfolio that can be funded, whatever its score.
import ./audit
import ./ceilings { Checker }
import ./program { Goal, Program }
import ./relaxation { Branch }
import ./round { Portfolio, Scope }
import ./search

pub type Attempt = met(Portfolio) | impossible | out_of_effort

// For a quick look, pass `search.one_dive` as `max_work`.
pub fn try_to_meet(
  checker: Checker,
  take program: Program,
  scope: Scope,
  max_work: Int,
) -> Attempt {
  claim if result is :impossible { audit.is_impossible(checker.round, scope) }

  if checker.leaves_no_choice(scope) { return :impossible }

  // With nothing to gain, the search ends at the first selection that it finds.
  program.goal = Goal.new(List.filled(program.choices.size, 0))
  root = Branch.new(program, program.choices_in(scope))
  answer = search.maximize(edit program, root, none, max_work)
  if answer.best is some(best) { return :met(program.portfolio(best)) }
  if answer.ceiling is not none { return :out_of_effort }
  checker.confirm_impossible(answer.certificate, scope)
  :impossible
}
