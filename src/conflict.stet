// Narrows minimums that can't all be met down to the ones that are at fault.
import ./audit
import ./ceilings { Auditor }
import ./program { Goal, Program }
import ./relaxation { Branch }
import ./round { Minimum, Portfolio, Round, Scope }
import ./search

// Minimums that can't be met together. `is_narrowest` is false if a search stopped before it could
// tell whether one of them is at fault.
pub data Conflict { minimums: List<Minimum>, is_narrowest: Bool }

// These are some of the round's minimums, and no portfolio that can be paid for meets them all.
spec fn is_conflict(round: Round, minimums: List<Minimum>) -> Bool {
  (every minimum in minimums { round.minimums.has(minimum) })
    and audit.is_impossible(Round { ..round, minimums }, Scope {})
}

spec fn without(round: Round, minimums: [Minimum], at: Size) -> Round {
  if at >= minimums.size { return round }
  Round { ..round, minimums: minimums[..at] + minimums[at + 1..] }
}

// Dropping any one of these minimums would let the others be met.
spec fn are_all_at_fault(round: Round, minimums: [Minimum]) -> Bool {
  every at in 0..minimums.size {
    not audit.is_impossible(without(round, minimums, at), Scope {})
  }
}

pub spec fn is_sound(round: Round, conflict: Conflict) -> Bool {
  is_conflict(round, conflict.minimums)
    and (not conflict.is_narrowest or are_all_at_fault(round, conflict.minimums))
}

pub fn narrow(take round: Round, max_work: Int) -> Conflict {
  proved require audit.is_impossible(round, Scope {})
  claim is_sound(old round, result)

  // For each minimum that's known to be at fault, a portfolio that meets the others.
  var examples = List<Portfolio>()
  for at in reverse 0..round.minimums.size {
    // A minimum is only dropped once the rest are known to conflict without it.
    invariant is_conflict(old round, round.minimums)

    minimum = round.minimums.remove(at)
    match try_to_meet(round, max_work) {
      :impossible => continue
      :met(portfolio) => examples.insert(0, portfolio)
      :out_of_effort => {}
    }

    round.minimums.insert(at, minimum)
  }

  is_narrowest = examples.size == round.minimums.size
  if is_narrowest { confirm_at_fault(round, round.minimums, examples) }
  Conflict { minimums: round.minimums, is_narrowest }
}

type Attempt = met(Portfolio) | impossible | out_of_effort

fn try_to_meet(round: Round, max_work: Int) -> Attempt {
  claim if result is :impossible { audit.is_impossible(round, Scope {}) }

  var program = Program.new(round)

  // With nothing to gain, the search ends at the first selection that it finds.
  program.goal = Goal.new(List.filled(program.choices.size, 0))
  root = Branch.new(program, program.all_choices())
  answer = search.maximize(edit program, root, none, max_work)
  if answer.best is some(best) { return :met(program.portfolio(best)) }
  if answer.ceiling is not none { return :out_of_effort }
  Auditor.new(round, program.choices, []).confirm_impossible(answer.ledger, Scope {})
  :impossible
}

fn confirm_at_fault(take round: Round, minimums: [Minimum], examples: [Portfolio]) {
  claim are_all_at_fault(old round, minimums)

  for at in 0..minimums.size {
    round.minimums = copy minimums[..at] + minimums[at + 1..]
    _ = audit.settle(round, examples[at])
  }
}
