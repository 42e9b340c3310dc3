// Why multipliers bound a subproblem's value: this is weak duality, argued one proposal at a time.
part of subproblem

// The slack that a selection leaves, weighted by the multipliers.
spec fn weighted_slack(
  limits: [Limit],
  multipliers: [ExactMultiplier],
  selection: [ChoiceId],
) -> Int {
  last = multipliers.last() else return 0
  slack = if limits.get(last.limit) is some(limit) {
    limit.most - total(limit.weights, selection)
  } else {
    0
  }

  weighted_slack(limits, multipliers[..multipliers.size - 1], selection) + last.factor * slack
}

// What a choice uses beyond a key, weighted by the multipliers.
spec fn weighted_extra(
  limits: [Limit],
  multipliers: [ExactMultiplier],
  choice: ChoiceId,
  key: ChoiceId,
) -> Int {
  last = multipliers.last() else return 0
  used = if limits.get(last.limit) is some(limit) { extra(limit.weights, choice, key) } else { 0 }
  weighted_extra(limits, multipliers[..multipliers.size - 1], choice, key) + last.factor * used
}

pub spec fn extra(weights: [Int], choice: ChoiceId, key: ChoiceId) -> Int {
  (weights.get(choice) else 0) - (weights.get(key) else 0)
}

spec fn worth(problem: Problem, multipliers: ExactMultipliers, selection: [ChoiceId]) -> Int {
  multipliers.per_value * total(problem.values, selection)
    + weighted_slack(problem.limits, multipliers.limits, selection)
}

spec fn gain(
  problem: Problem,
  multipliers: ExactMultipliers,
  choice: ChoiceId,
  key: ChoiceId,
) -> Int {
  multipliers.per_value * extra(problem.values, choice, key)
    - weighted_extra(problem.limits, multipliers.limits, choice, key)
}

spec fn are_gains(
  problem: Problem,
  multipliers: ExactMultipliers,
  keys: [ChoiceId],
  others: [ChoiceId],
  gains: [i128],
) -> Bool {
  gains.size == others.size and every at, choice in others {
    0 <= choice < problem.owners.size
      and 0 <= problem.owners[choice] < keys.size
      and gains[at] == gain(problem, multipliers, choice, keys[problem.owners[choice]])
  }
}

proof fn slack_after_change(
  limits: [Limit],
  multipliers: [ExactMultiplier],
  selection: [ChoiceId],
  p: Int,
  key: ChoiceId,
) {
  require 0 <= p < selection.size
  claim weighted_slack(limits, multipliers, selection)
    == weighted_slack(limits, multipliers, selection.with_item_at(p, key))
      - weighted_extra(limits, multipliers, selection[p], key)

  if multipliers.last() is some(last) {
    slack_after_change(limits, multipliers[..multipliers.size - 1], selection, p, key)
  }
}

proof fn worth_after_change(
  problem: Problem,
  multipliers: ExactMultipliers,
  selection: [ChoiceId],
  p: Int,
  key: ChoiceId,
) {
  require 0 <= p < selection.size
  claim worth(problem, multipliers, selection)
    == worth(problem, multipliers, selection.with_item_at(p, key))
      + gain(problem, multipliers, selection[p], key)

  slack_after_change(problem.limits, multipliers.limits, selection, p, key)
}

// Puts the keys back one at a time.
proof fn worth_is_bounded(
  problem: Problem,
  multipliers: ExactMultipliers,
  keys: [ChoiceId],
  others: [ChoiceId],
  gains: [i128],
  selection: [ChoiceId],
) {
  require is_selection(problem.owners, keys), are_gains(problem, multipliers, keys, others, gains)
  require is_drawn(problem.owners, keys, others, selection)
  claim worth(problem, multipliers, selection)
    <= worth(problem, multipliers, keys) + gains.sum(each => max(each, 0))
  decreases others.size

  if others.last() is some(choice) {
    last = others.size - 1
    p = problem.owners[choice]
    if selection[p] == choice {
      worth_after_change(problem, multipliers, selection, p, keys[p])
      worth_is_bounded(
        problem,
        multipliers,
        keys,
        others[..last],
        gains[..last],
        selection.with_item_at(p, keys[p]),
      )
    } else {
      worth_is_bounded(problem, multipliers, keys, others[..last], gains[..last], selection)
    }
  } else {
    prove selection == keys
  }
}

proof fn value_is_bounded(
  problem: Problem,
  multipliers: ExactMultipliers,
  keys: [ChoiceId],
  others: [ChoiceId],
  gains: [i128],
  selection: [ChoiceId],
) {
  require is_selection(problem.owners, keys), are_gains(problem, multipliers, keys, others, gains)
  require is_drawn(problem.owners, keys, others, selection), keeps(problem.limits, selection)

  spec most = worth(problem, multipliers, keys) + gains.sum(each => max(each, 0))
  claim multipliers.per_value * total(problem.values, selection) <= most
  claim every at, choice in others {
    if selection.has(choice) {
      multipliers.per_value * total(problem.values, selection) <= most + gains[at]
    }
  }

  worth_is_bounded(problem, multipliers, keys, others, gains, selection)
  prove every at, choice in others {
    if selection.has(choice) { worth(problem, multipliers, selection) <= most + gains[at] }
  } by {
    p = problem.owners[choice]
    worth_after_change(problem, multipliers, selection, p, keys[p])
    worth_is_bounded(problem, multipliers, keys, others, gains, selection.with_item_at(p, keys[p]))
  }
}
