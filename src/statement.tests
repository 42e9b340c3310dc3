import ./samples { one_version }

test "payments keep their proposals past a rejection, and the balances add up" {
  round = Round {
    proposals: [
      one_version("water", [(2027, 4), (2028, 3)]),
      one_version("water", [(2027, 50)]),
      one_version("clinic", [(2029, 2)]),
    ],
    funds: [
      Fund { name: "General", cents: 10 },
      Fund { name: "Wells", cents: 5, purposes: ["water"] },
    ],
  }

  accounts = draw_up(round, [0, none, 0], [[0, 4], [2, 1], [2, 0]])
  expect accounts.payments == [
    Payment { proposal: 0, year: 2027, fund: 1, cents: 4, due: 4 },
    Payment { proposal: 0, year: 2028, fund: 0, cents: 2, due: 3 },
    Payment { proposal: 0, year: 2028, fund: 1, cents: 1, due: 3 },
    Payment { proposal: 2, year: 2029, fund: 0, cents: 2, due: 2 },
  ]
  expect accounts.balances.map(balance => balance.unspent) == [6, 0]
  expect accounts.total == Balance { held: 15, paid: 9, unspent: 6 }
}
