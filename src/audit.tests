import sim
import tasks
import ./round { Fund, Minimum, Version }

fn well(name: Str, region: Str, cents: Int) -> Proposal {
  installments: List<Installment> = [Installment { purpose: "water", year: 2027, cents }]
  Proposal {
    name,
    region,
    purpose: "water",
    versions: [Version { name: "full", score: 1, installments }],
  }
}

fn three_wells() -> Round {
  Round {
    proposals: [well("A", "North", 6), well("B", "South", 4), well("C", "North", 5)],
    funds: [Fund { name: "General", cents: 10 }],
    minimums: [Minimum { region: "North", cents: 5 }],
  }
}

test "a sound and full portfolio passes" {
  expect settle(three_wells(), [0, 0, none]) == [[6], [4]]
  confirm_full(three_wells(), [0, 0, none])
}

test "an overdraft, a missed minimum and a needless rejection are each stopped" {
  sim.allow_panics(3)
  round = three_wells()
  expect tasks.isolated(() => settle(round, [0, none, 0])) fails tasks.StopReport { .. }
  expect tasks.isolated(() => settle(round, [none, 0, none])) fails tasks.StopReport { .. }
  expect tasks.isolated(() => confirm_full(round, [0, none, none])) fails tasks.StopReport { .. }
}

test "a proposal can't have an installment for another purpose" {
  sim.allow_panics(1)
  versions = well("A", "North", 6).versions
  expect tasks.isolated(() => Proposal {
    name: "A",
    region: "North",
    purpose: "clinic",
    versions,
  }) fails tasks.StopReport { .. }
}
