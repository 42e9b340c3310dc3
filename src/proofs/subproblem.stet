// Why prices bound a subproblem's value: this is weak duality, argued one proposal at a time.
part of subproblem

// The price of the slack that a selection leaves.
spec fn slack_price(limits: [Limit], prices: [Price], selection: [ChoiceId]) -> Int {
  last = prices.last() else return 0
  slack = if limits.get(last.limit) is some(limit) {
    limit.most - total(limit.weights, selection)
  } else {
    0
  }

  slack_price(limits, prices[..prices.size - 1], selection) + last.price * slack
}

// The price of what a choice uses beyond a key.
spec fn extra_price(limits: [Limit], prices: [Price], choice: ChoiceId, key: ChoiceId) -> Int {
  last = prices.last() else return 0
  used = if limits.get(last.limit) is some(limit) { extra(limit.weights, choice, key) } else { 0 }
  extra_price(limits, prices[..prices.size - 1], choice, key) + last.price * used
}

pub spec fn extra(weights: [Int], choice: ChoiceId, key: ChoiceId) -> Int {
  (weights.get(choice) else 0) - (weights.get(key) else 0)
}

spec fn worth(problem: Problem, prices: Prices, selection: [ChoiceId]) -> Int {
  prices.per_value * total(problem.values, selection)
    + slack_price(problem.limits, prices.limits, selection)
}

spec fn gain(problem: Problem, prices: Prices, choice: ChoiceId, key: ChoiceId) -> Int {
  prices.per_value * extra(problem.values, choice, key)
    - extra_price(problem.limits, prices.limits, choice, key)
}

spec fn are_gains(
  problem: Problem,
  prices: Prices,
  keys: [ChoiceId],
  others: [ChoiceId],
  gains: [i128],
) -> Bool {
  gains.size == others.size and every at, choice in others {
    0 <= choice < problem.owners.size
      and 0 <= problem.owners[choice] < keys.size
      and gains[at] == gain(problem, prices, choice, keys[problem.owners[choice]])
  }
}

proof fn slack_after_change(
  limits: [Limit],
  prices: [Price],
  selection: [ChoiceId],
  p: Int,
  key: ChoiceId,
) {
  require 0 <= p < selection.size
  claim slack_price(limits, prices, selection)
    == slack_price(limits, prices, selection.with_item_at(p, key))
      - extra_price(limits, prices, selection[p], key)

  if prices.last() is some(last) {
    slack_after_change(limits, prices[..prices.size - 1], selection, p, key)
  }
}

proof fn worth_after_change(
  problem: Problem,
  prices: Prices,
  selection: [ChoiceId],
  p: Int,
  key: ChoiceId,
) {
  require 0 <= p < selection.size
  claim worth(problem, prices, selection)
    == worth(problem, prices, selection.with_item_at(p, key))
      + gain(problem, prices, selection[p], key)

  slack_after_change(problem.limits, prices.limits, selection, p, key)
}

// Puts the keys back one at a time.
proof fn worth_is_bounded(
  problem: Problem,
  prices: Prices,
  keys: [ChoiceId],
  others: [ChoiceId],
  gains: [i128],
  selection: [ChoiceId],
) {
  require is_selection(problem.owners, keys), are_gains(problem, prices, keys, others, gains)
  require is_drawn(problem.owners, keys, others, selection)
  claim worth(problem, prices, selection)
    <= worth(problem, prices, keys) + gains.sum(each => max(each, 0))
  decreases others.size

  if others.last() is some(choice) {
    last = others.size - 1
    p = problem.owners[choice]
    if selection[p] == choice {
      worth_after_change(problem, prices, selection, p, keys[p])
      worth_is_bounded(
        problem,
        prices,
        keys,
        others[..last],
        gains[..last],
        selection.with_item_at(p, keys[p]),
      )
    } else {
      worth_is_bounded(problem, prices, keys, others[..last], gains[..last], selection)
    }
  } else {
    prove selection == keys
  }
}

proof fn value_is_bounded(
  problem: Problem,
  prices: Prices,
  keys: [ChoiceId],
  others: [ChoiceId],
  gains: [i128],
  selection: [ChoiceId],
) {
  require is_selection(problem.owners, keys), are_gains(problem, prices, keys, others, gains)
  require is_drawn(problem.owners, keys, others, selection), keeps(problem.limits, selection)

  spec most = worth(problem, prices, keys) + gains.sum(each => max(each, 0))
  claim prices.per_value * total(problem.values, selection) <= most
  claim every at, choice in others {
    if selection.has(choice) {
      prices.per_value * total(problem.values, selection) <= most + gains[at]
    }
  }

  worth_is_bounded(problem, prices, keys, others, gains, selection)
  prove every at, choice in others {
    if selection.has(choice) { worth(problem, prices, selection) <= most + gains[at] }
  } by {
    p = problem.owners[choice]
    worth_after_change(problem, prices, selection, p, keys[p])
    worth_is_bounded(problem, prices, keys, others, gains, selection.with_item_at(p, keys[p]))
  }
}
