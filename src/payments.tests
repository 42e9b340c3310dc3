import random
import ./model

fn water(year: Int, cents: Int) -> Installment { Installment { purpose: "water", year, cents } }
fn clinic(year: Int, cents: Int) -> Installment { Installment { purpose: "clinic", year, cents } }

test "an earlier payment moves to another fund to make room" {
  funds = [
    Fund { name: "Expiring", cents: 100, last_year: 2027 },
    Fund { name: "Wells", cents: 100, purposes: ["water"] },
  ]
  expect arrange(funds, [water(2027, 100), clinic(2027, 100)]) == :paid([[0, 100], [100, 0]])
}

test "expiring money is spent first, then restricted money, then the rest" {
  funds = [
    Fund { name: "General", cents: 100 },
    Fund { name: "Wells", cents: 100, purposes: ["water"] },
    Fund { name: "Expiring", cents: 100, last_year: 2028 },
  ]
  expect arrange(funds, [water(2027, 150)]) == :paid([[0, 50, 100]])
}

test "one missing cent is a shortage, whatever other funds hold" {
  funds = [
    Fund { name: "Wells", cents: 100, purposes: ["water"] },
    Fund { name: "Expired", cents: 900, last_year: 2026 },
  ]
  expect arrange(funds, [water(2027, 101)])
    == :short(Shortage { is_drained: [true, false], cents: 1 })
}

test "it pays exactly when the model says that it can" (seed: u32) {
  var rng = random.new(seed)
  funds = model.random_funds(edit rng, 30)
  installments = List.filled_by(rng.below(8), _ => model.random_installment(edit rng, 12))
  missing = model.missing_cents(funds, installments)
  match arrange(funds, installments) {
    :short(shortage) => expect missing > 0 and shortage.cents == missing
    :paid(paid) => {
      for i, installment in installments {
        expect paid[i].sum() == installment.cents
        for f, fund in funds { expect paid[i][f] == 0 or model.may_pay(fund, installment) }
      }

      for f, fund in funds { expect paid.sum(row => row[f]) <= fund.cents }
    }
  }
}

test "the funds that should go first pay as much as any arrangement lets them" (seed: u32) {
  var rng = random.new(seed)
  funds = model.random_funds(edit rng, 30)
  installments = List.filled_by(rng.below(8), _ => model.random_installment(edit rng, 12))
  :paid(paid) = arrange(funds, installments) else return

  // A fund with no restriction comes after any that's drawn with one.
  order = List
    .filled_by(funds.size, f => (funds[f].last_year else 2030, funds[f].purposes?.size else 4, f))
    .sorted()
  var first = List<Fund>(), spent = 0
  for (_, _, f) in order {
    first.push(funds[f])
    spent += paid.sum(row => row[f])
    expect spent == installments.sum(each => each.cents) - model.missing_cents(first, installments)
  }
}
