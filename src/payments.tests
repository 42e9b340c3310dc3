import random
import ./model

fn water(year: Int, cents: Int) -> Installment { Installment { purpose: "water", year, cents } }
fn clinic(year: Int, cents: Int) -> Installment { Installment { purpose: "clinic", year, cents } }

test "an earlier payment moves to another fund to make room" {
  funds = [
    Fund { name: "Expiring", cents: 100, last_year: 2027 },
    Fund { name: "Wells", cents: 100, purposes: ["water"] },
  ]
  expect arrange(funds, [water(2027, 100), clinic(2027, 100)]) == :paid([[0, 100], [100, 0]])
}

test "expiring money is spent first, then restricted money, then the rest" {
  funds = [
    Fund { name: "General", cents: 100 },
    Fund { name: "Wells", cents: 100, purposes: ["water"] },
    Fund { name: "Expiring", cents: 100, last_year: 2028 },
  ]
  expect arrange(funds, [water(2027, 150)]) == :paid([[0, 50, 100]])
}

test "one missing cent is a shortage, whatever other funds hold" {
  funds = [
    Fund { name: "Wells", cents: 100, purposes: ["water"] },
    Fund { name: "Expired", cents: 900, last_year: 2026 },
  ]
  expect arrange(funds, [water(2027, 101)])
    == :short(Shortage { is_drained: [true, false], cents: 1 })
}

test "it pays exactly when the model says that it can" (seed: u32) {
  var rng = random.new(seed)
  funds = model.random_funds(edit rng, 30)
  installments = List.filled_by(rng.below(8), _ => model.random_installment(edit rng, 12))
  missing = model.missing_cents(funds, installments)
  match arrange(funds, installments) {
    :short(shortage) => expect missing > 0 and shortage.cents == missing
    :paid(paid) => {
      for i, installment in installments {
        expect paid[i].sum() == installment.cents
        for f, fund in funds { expect paid[i][f] == 0 or model.may_pay(fund, installment) }
      }

      for f, fund in funds { expect paid.sum(row => row[f]) <= fund.cents }
    }
  }
}

fn check_spending_order(funds: [Fund], installments: [Installment], paid: Payments) {
  // A fund with no restriction comes after any that's drawn with one.
  order = List
    .filled_by(funds.size, f => (funds[f].last_year else 2030, funds[f].purposes?.size else 4, f))
    .sorted()
  var first = List<Fund>(), spent = 0
  for (_, _, f) in order {
    first.push(funds[f])
    spent += paid.sum(row => row[f])
    expect spent == installments.sum(each => each.cents) - model.missing_cents(first, installments)
  }
}

test "the funds that should go first pay as much as any arrangement lets them" (seed: u32) {
  var rng = random.new(seed)
  funds = model.random_funds(edit rng, 30)
  installments = List.filled_by(rng.below(8), _ => model.random_installment(edit rng, 12))
  :paid(paid) = arrange(funds, installments) else return
  check_spending_order(funds, installments, paid)
}

test "a sponsor pays before expiring money, but only for its own purposes and years" {
  funds = [
    Fund { name: "Expiring", cents: 100, last_year: 2029 },
    Fund { name: "Wells", cents: 100, purposes: ["water"], first_year: 2028 },
  ]
  expect arrange_sponsored(funds, [water(2027, 10), water(2028, 20), clinic(2028, 30)], [1, 1, 1])
    == [[10, 0], [0, 20], [30, 0]]
}

test "a sponsor holds back just what another award needs, even by way of a third fund" {
  funds = [
    Fund { name: "Gift", cents: 100, last_year: 2028 },
    Fund { name: "Wells", cents: 100, purposes: ["water"], last_year: 2027 },
    Fund { name: "Clinics", cents: 100, purposes: ["clinic"] },
  ]

  // Only Clinics may pay for 2029, which leaves it 41 short for 2028.
  expect arrange_sponsored(
    funds,
    [water(2027, 80), clinic(2028, 71), clinic(2029, 70)],
    [0, none, none],
  ) == [[59, 21, 0], [41, 0, 30], [0, 0, 70]]
}

test "sponsors pay all that they can in turn, and the rest is paid in the usual order" (seed: u32) {
  var rng = random.new(seed), funds = List<Fund>(), installments = List<Installment>()
  while funds.size < 3 { funds = model.random_funds(edit rng, 30) }

  // The funds end up nearly spent, so that sponsors often have to hold back.
  for _ in 0..12 {
    installments.push(model.random_installment(edit rng, 12))
    if model.missing_cents(funds, installments) > 0 { _ = installments.pop() }
  }

  sponsors =
    installments.map(_ => if rng.chance(0.6) { Size.of(rng.below(funds.size)) } else { none })
  shares = model.sponsor_shares(funds, installments, sponsors)
  var paid = arrange_sponsored(funds, installments, sponsors)
  for i, sponsor in sponsors {
    f = sponsor else continue
    expect paid[i][f] == shares[i]
    paid[i][f] = 0
    funds[f].cents -= shares[i]
    installments[i].cents -= shares[i]
  }

  check_spending_order(funds, installments, paid)
  expect arrange(funds, installments) == :paid(paid)
}
