import ./region { Price }

// The even choices are rejections. The others score 61 and 100, and cost 11 and 20.
fn knapsack() -> Ledger {
  problem = Problem { owners: [0, 0, 1, 1], values: [0, 61, 0, 100] }
  var ledger = Ledger.new(problem, 2, [0, 1, 2, 3])
  ledger.add_limit(Limit.new([0, 11, 0, 20], 20))
  ledger
}

fn price(cents: Int) -> Prices {
  Prices { per_value: 1, limits: [Price { limit: 0, price: cents }] }
}

test "the ceiling only falls as far as every region's does, even one that's closed" {
  var ledger = knapsack()
  without = ledger.split(first_region, [0])
  _ = ledger.tighten(first_region, [1, 2], price(5), 0)
  expect ledger.ceiling_of(first_region) == 106 and ledger.ceiling() == 161

  if each(true, false) {
    _ = ledger.tighten(without, [0, 3], price(0), 0)
    ledger.close(without)
    expect ledger.ceiling() == 106
  } else {
    ledger.close(without)
    expect ledger.ceiling() == 161
  }
}

test "asking for more than there is doesn't lower the ceiling" {
  var ledger = knapsack()
  _ = ledger.tighten(first_region, [1, 2], price(5), 106)
  expect ledger.ceiling() >= 105
}
