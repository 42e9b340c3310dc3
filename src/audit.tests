import sim
import tasks
import ./round { Minimum, Ruling }
import ./samples { well }

fn three_wells() -> Round {
  Round {
    proposals: [well(6), well(4, region: "South"), well(5)],
    funds: [Fund { name: "General", cents: 10 }],
    minimums: [Minimum { region: "North", cents: 5 }],
  }
}

test "a sound and full portfolio passes" {
  expect settle(three_wells(), [0, 0, none]) == [[6], [4]]
  confirm_full(three_wells(), [0, 0, none])
}

test "an overdraft, a missed minimum and a needless rejection are each stopped" {
  sim.allow_panics(3)
  round = three_wells()
  expect tasks.isolated(() => settle(round, [0, none, 0])) fails tasks.StopReport { .. }
  expect tasks.isolated(() => settle(round, [none, 0, none])) fails tasks.StopReport { .. }
  expect tasks.isolated(() => confirm_full(round, [0, none, none])) fails tasks.StopReport { .. }
}

test "a proposal can't have an installment for another purpose" {
  sim.allow_panics(1)
  versions = well(6).versions
  expect tasks.isolated(() => Proposal {
    name: "A",
    region: "North",
    purpose: "clinic",
    versions,
  }) fails tasks.StopReport { .. }
}

fn is_accepted(round: Round, p: Size, trade: Trade) -> Bool {
  tasks.isolated(() => confirm_trade(round, [0, 0, none, none], p, trade)) catch _ { return false }
  true
}

test "the reason for having no trade has to fit the money and the minimums" {
  sim.allow_panics(3)
  vague = each(Trade.breaks_minimums, :out_of_effort)
  var round = three_wells()
  round.proposals.push(well(11, region: "South"))
  expect is_accepted(round, 3, :unaffordable) and not is_accepted(round, 3, vague)

  round.proposals[3] = well(10, region: "South")
  expect is_accepted(round, 3, vague) and not is_accepted(round, 3, :unaffordable)

  round.minimums = []
  expect not is_accepted(round, 3, vague)
}

test "a trade that breaks a decision is stopped, and so is one for a declined proposal" {
  sim.allow_panics(2)
  var round = three_wells()
  round.proposals.push(well(6))
  trade = Trade.possible(Alternative { portfolio: [none, 0, none, 0], score_ceiling: 2 })
  round.decisions = [Decision { proposal: 1, ruling: :fund }]
  expect is_accepted(round, 3, trade)

  round.decisions = [Decision { proposal: 0, ruling: each(Ruling.fund, :fund_version(0)) }]
  expect not is_accepted(round, 3, trade)

  round.decisions = [Decision { proposal: 3, ruling: :decline }]
  expect not is_accepted(round, 3, :breaks_decisions)
}

test "a price has to gain something, be paid for and keep the other decisions" {
  sim.allow_panics(1)
  var round = three_wells()
  round.decisions = [
    Decision { proposal: 0, ruling: :decline },
    Decision { proposal: 1, ruling: :decline },
  ]
  before: Portfolio = [none, none, 0]
  unchanged = Alternative { portfolio: before, score_ceiling: 2 }
  confirm_prices(round, before, [unchanged, Alternative { ..unchanged, portfolio: [none, 0, 0] }])

  wrong: List<Portfolio> = [[0, none, none], [0, none, 0], [0, 0, none]]
  price = Alternative { ..unchanged, portfolio: wrong[each(0..3)] }
  expect tasks.isolated(() => confirm_prices(round, before, [
    price,
    unchanged,
  ])) fails tasks.StopReport { .. }
}
