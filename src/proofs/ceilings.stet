// Why a sum over a portfolio's choices is the same sum over its awards.
part of ceilings

// Every award in a funded portfolio is one of the choices.
proof fn is_selected(
  round: Round,
  choices: [Choice],
  portfolio: Portfolio,
  paid: Payments,
  count: Int,
) {
  require is_complete(round, choices),
    is_funded(round, portfolio, paid),
    0 <= count <= portfolio.size
  claim selection_for(choices, portfolio, count).size == count
  claim stands_for(choices, selection_for(choices, portfolio, count), portfolio)

  if count > 0 {
    is_selected(round, choices, portfolio, paid, count - 1)
    audit.award_is_payable(round, portfolio, paid, count - 1, portfolio.size)
  }
}

proof fn total_is_measured(
  round: Round,
  choices: [Choice],
  measure: Measure,
  amounts: [Int],
  selection: [ChoiceId],
  portfolio: [Size?],
) {
  require are_measured(round, choices, measure, amounts), stands_for(choices, selection, portfolio)
  require portfolio.size == round.proposals.size
  claim total(amounts, selection) == measure_first(round, measure, portfolio, selection.size)
  decreases selection.size

  if selection.size > 0 {
    total_is_measured(round, choices, measure, amounts, selection[..selection.size - 1], portfolio)
  }
}

proof fn total_scales(weights: [Int], unit: Int, amounts: [Int], selection: [ChoiceId]) {
  require weights.size == amounts.size
  claim if every at, amount in amounts { weights[at] * unit <= amount } {
    total(weights, selection) * unit <= total(amounts, selection)
  }

  claim if every at, amount in amounts { weights[at] * unit == amount } {
    total(weights, selection) * unit == total(amounts, selection)
  }

  if selection.size > 0 {
    total_scales(weights, unit, amounts, selection[..selection.size - 1])
  }
}
