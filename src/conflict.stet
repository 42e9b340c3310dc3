// Narrows minimums that can't all be met down to the ones that are at fault.
import ./program { Goal, Program }
import ./relaxation { Branch }
import ./round { Minimum, Round }
import ./search

// Returns minimums that can't be met together. If the searches finish, dropping any one of them
// would let the others be met.
pub fn narrow(take round: Round, max_work: Int) -> List<Minimum> {
  for at in reverse 0..round.minimums.size {
    minimum = round.minimums.remove(at)
    if not is_impossible(round, max_work) { round.minimums.insert(at, minimum) }
  }

  round.minimums
}

fn is_impossible(round: Round, max_work: Int) -> Bool {
  var program = Program.new(round)

  // With nothing to gain, the search ends at the first selection that it finds.
  program.goal = Goal.new(List.filled(program.choices.size, 0))
  root = Branch.new(program, program.all_choices())
  search.maximize(edit program, root, none, max_work).ceiling is none
}
