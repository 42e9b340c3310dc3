import ./subproblem { ExactMultiplier }

// The even choices are rejections. The others score 61 and 100, and cost 11 and 20.
fn knapsack() -> Certificate {
  problem = Problem { owners: [0, 0, 1, 1], values: [0, 61, 0, 100] }
  var certificate = Certificate.new(problem, 2, [0, 1, 2, 3])
  certificate.add_limit(Limit.new([0, 11, 0, 20], 20))
  certificate
}

fn each_cent_worth(value: Int) -> ExactMultipliers {
  ExactMultipliers { per_value: 1, limits: [ExactMultiplier { limit: 0, factor: value }] }
}

test "the ceiling only falls as far as every subproblem's does, even one that's closed" {
  var certificate = knapsack()
  without = certificate.split(first_subproblem, [0])
  _ = certificate.tighten(first_subproblem, [1, 2], each_cent_worth(5), 0)
  expect certificate.ceiling_of(first_subproblem) == 106 and certificate.ceiling() == 161

  if each(true, false) {
    _ = certificate.tighten(without, [0, 3], each_cent_worth(0), 0)
    certificate.close(without)
    expect certificate.ceiling() == 106
  } else {
    certificate.close(without)
    expect certificate.ceiling() == 161
  }
}

test "asking for more than there is doesn't lower the ceiling" {
  var certificate = knapsack()
  _ = certificate.tighten(first_subproblem, [1, 2], each_cent_worth(5), 106)
  expect certificate.ceiling() >= 105
}
