// Narrows minimums that can't all be met down to the ones that are at fault.
import ./audit
import ./ceilings { Auditor }
import ./program { Goal, Program }
import ./relaxation { Branch }
import ./round { Minimum, Round }
import ./search

// These are some of the round's minimums, and no portfolio that can be paid for meets them all.
pub spec fn is_conflict(round: Round, minimums: List<Minimum>) -> Bool {
  (every minimum in minimums { round.minimums.has(minimum) })
    and audit.is_impossible(Round { ..round, minimums }, none)
}

spec fn without(round: Round, minimums: [Minimum], at: Size) -> Round {
  if at >= minimums.size { return round }
  Round { ..round, minimums: minimums[..at] + minimums[at + 1..] }
}

// Dropping any one of these minimums would let the others be met.
pub spec fn are_all_at_fault(round: Round, minimums: [Minimum]) -> Bool {
  every at in 0..minimums.size { not audit.is_impossible(without(round, minimums, at), none) }
}

pub fn narrow(take round: Round, max_work: Int) -> List<Minimum> {
  proved require audit.is_impossible(round, none)
  claim is_conflict(old round, result)
  claim are_all_at_fault(old round, result)

  for at in reverse 0..round.minimums.size {
    // A minimum is only dropped once the rest are known to conflict without it.
    invariant is_conflict(old round, round.minimums)

    minimum = round.minimums.remove(at)
    if not is_impossible(round, max_work) { round.minimums.insert(at, minimum) }
  }

  round.minimums
}

fn is_impossible(round: Round, max_work: Int) -> Bool {
  claim if result { audit.is_impossible(round, none) }

  var program = Program.new(round)

  // With nothing to gain, the search ends at the first selection that it finds.
  program.goal = Goal.new(List.filled(program.choices.size, 0))
  root = Branch.new(program, program.all_choices())
  answer = search.maximize(edit program, root, none, max_work)
  if answer.ceiling is not none { return false }
  Auditor.new(round, program.choices, []).confirm_impossible(answer.ledger, none)
  true
}
