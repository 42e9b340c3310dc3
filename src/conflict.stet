// Narrows decisions and minimums that can't all be kept down to the ones that are at fault.
import ./audit
import ./ceilings { Checker }
import ./feasibility { Attempt, try_to_meet }
import ./program { Program }
import ./round { Decision, Minimum, Portfolio, Round, Scope }

// Decisions and minimums that can't be kept together. `is_narrowest` is false if a search stopped
// before it could tell whether one of them is at fault.
pub data Conflict { decisions: List<Decision>, minimums: List<Minimum>, is_narrowest: Bool }

// These are some of the round's own, and no portfolio that can be paid for keeps them all.
spec fn is_conflict(round: Round, decisions: List<Decision>, minimums: List<Minimum>) -> Bool {
  (every decision in decisions { round.decisions.has(decision) })
    and (every minimum in minimums { round.minimums.has(minimum) })
    and audit.is_impossible(Round { ..round, minimums }, Scope { decisions })
}

spec fn without(round: Round, minimums: [Minimum], at: Size) -> Round {
  if at >= minimums.size { return round }
  Round { ..round, minimums: minimums[..at] + minimums[at + 1..] }
}

spec fn all_but(decisions: List<Decision>, at: Size) -> Scope {
  if at >= decisions.size { return Scope { decisions } }
  Scope { decisions: decisions[..at] + decisions[at + 1..] }
}

// Dropping any one of these would let the others be kept.
spec fn are_all_at_fault(round: Round, decisions: List<Decision>, minimums: List<Minimum>) -> Bool {
  (every at in 0..decisions.size {
    not audit.is_impossible(Round { ..round, minimums }, all_but(decisions, at))
  })
    and every at in 0..minimums.size {
      not audit.is_impossible(without(round, minimums, at), Scope { decisions })
    }
}

pub spec fn is_sound(round: Round, conflict: Conflict) -> Bool {
  is_conflict(round, conflict.decisions, conflict.minimums)
    and (not conflict.is_narrowest
      or are_all_at_fault(round, conflict.decisions, conflict.minimums))
}

// Only the given decisions may be named.
pub fn narrow(take round: Round, take decisions: List<Decision>, max_work: Int) -> Conflict {
  proved require every decision in decisions { round.decisions.has(decision) }
  proved require audit.is_impossible(round, Scope { decisions })
  claim is_sound(old round, result)

  // For each one that's known to be at fault, a portfolio that keeps the others.
  var examples = List<Portfolio>()
  for at in reverse 0..round.minimums.size {
    // Each is only dropped once the rest are known to conflict without it.
    invariant is_conflict(old round, decisions, round.minimums)

    minimum = round.minimums.remove(at)
    match try_to_keep(round, decisions, max_work) {
      :impossible => continue
      :met(portfolio) => examples.insert(0, portfolio)
      :out_of_effort => {}
    }

    round.minimums.insert(at, minimum)
  }

  for at in reverse 0..decisions.size {
    invariant is_conflict(old round, decisions, round.minimums)

    decision = decisions.remove(at)
    match try_to_keep(round, decisions, max_work) {
      :impossible => continue
      :met(portfolio) => examples.insert(0, portfolio)
      :out_of_effort => {}
    }

    decisions.insert(at, decision)
  }

  is_narrowest = examples.size == decisions.size + round.minimums.size
  if is_narrowest { confirm_at_fault(round, decisions, round.minimums, examples) }
  Conflict { decisions, minimums: round.minimums, is_narrowest }
}

fn try_to_keep(round: Round, decisions: List<Decision>, max_work: Int) -> Attempt {
  claim if result is :impossible { audit.is_impossible(round, Scope { decisions }) }

  program = Program.new(round)
  try_to_meet(Checker.new(round, program.choices, []), program, Scope { decisions }, max_work)
}

// The decisions' examples come first.
fn confirm_at_fault(
  take round: Round,
  decisions: List<Decision>,
  minimums: List<Minimum>,
  examples: [Portfolio],
) {
  claim are_all_at_fault(old round, decisions, minimums)

  round.minimums = minimums
  for at in 0..decisions.size {
    others = Scope { decisions: copy decisions[..at] + decisions[at + 1..] }
    audit.confirm_possible(round, others, examples[at])
  }

  scope = Scope { decisions }
  for at in 0..minimums.size {
    round.minimums = copy minimums[..at] + minimums[at + 1..]
    audit.confirm_possible(round, scope, examples[decisions.size + at])
  }
}
