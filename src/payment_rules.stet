// The rules on which fund may pay what, stated for the prover, and the checks that are proved to
// enforce them. Nothing here trusts the flow: it proposes, and these checks decide. The rules about
// a whole portfolio are in audit.stet.
import ./payments { Payments }
import ./round { Cents, Fund, Installment }

// This restates `Fund.permits` on purpose, so that one slip can't change both.
pub spec fn is_permitted(fund: Fund, installment: Installment) -> Bool {
  (fund.purposes is not some(purposes)
      or any purpose in purposes { purpose == installment.purpose })
    and (fund.first_year is not some(first) or first <= installment.year)
    and (fund.last_year is not some(last) or installment.year <= last)
}

// The installment is paid to the cent, and only by funds that may pay it.
pub spec fn pays_one(funds: [Fund], installment: Installment, row: [Cents]) -> Bool {
  row.size == funds.size
    and row.sum() == installment.cents
    and every f in 0..funds.size { row[f] == 0 or is_permitted(funds[f], installment) }
}

pub spec fn spent(paid: [List<Cents>], fund: Int) -> Int { paid.sum(row => row.get(fund) else 0) }

// Every installment is paid properly, and no fund is overdrawn.
pub spec fn pays_all(funds: [Fund], installments: [Installment], paid: [List<Cents>]) -> Bool {
  paid.size == installments.size
    and (every i in 0..paid.size { pays_one(funds, installments[i], paid[i]) })
    and every f in 0..funds.size { spent(paid, f) <= funds[f].cents }
}

// Some arrangement of payments covers these installments.
pub spec fn is_payable(funds: [Fund], installments: [Installment]) -> Bool {
  any paid: Payments { pays_all(funds, installments, paid) }
}

// Asks the flow, and checks its answer either way.
pub fn can_pay(funds: [Fund], installments: [Installment]) -> Bool {
  claim result == is_payable(funds, installments)

  match payments.arrange(funds, installments) {
    :paid(paid) => check_payments(funds, installments, paid) or panic("the payments are wrong")
    :short(shortage) => {
      if not check_shortage(funds, installments, shortage.is_drained) {
        panic("the shortage is wrong")
      }

      false
    }
  }
}

pub fn check_payments(funds: [Fund], installments: [Installment], paid: Payments) -> Bool {
  claim result == pays_all(funds, installments, paid)

  if paid.size != installments.size { return false }
  for i, row in paid {
    if row.size != funds.size or row.sum() != installments[i].cents { return false }
    for f, fund in funds {
      if row[f] > 0 and not fund.permits(installments[i]) { return false }
    }
  }

  for f, fund in funds {
    if paid.sum(row => row[f]) > fund.cents { return false }
  }

  true
}

// Whether no fund but the marked ones may pay this installment.
pub spec fn depends_on(funds: [Fund], marked: [Bool], installment: Installment) -> Bool {
  every f in 0..funds.size {
    marked.get(f) == true or not is_permitted(funds[f], installment)
  }
}

pub spec fn dependent_cost(funds: [Fund], marked: [Bool], installments: [Installment]) -> Int {
  installments.sum(each => if depends_on(funds, marked, each) { each.cents } else { 0 })
}

pub spec fn held(funds: [Fund], marked: [Bool], count: Int) -> Int {
  if count <= 0 or count > funds.size { return 0 }
  held(funds, marked, count - 1)
    + if marked.get(count - 1) == true { funds[count - 1].cents } else { 0 }
}

// Checks that the marked funds hold less than the installments that no other fund may pay.
pub fn check_shortage(funds: [Fund], installments: [Installment], marked: [Bool]) -> Bool {
  require marked.size == funds.size
  claim if result {
    every paid: Payments { not pays_all(funds, installments, paid) }
  }

  available = add_held(funds, marked)
  needed = add_dependent_cost(funds, marked, installments)
  prove every paid: Payments {
    if pays_all(funds, installments, paid) { needed <= available }
  } by {
    payments_fit(funds, marked, installments, paid)
  }

  needed > available
}

pub fn add_held(funds: [Fund], marked: [Bool]) -> Int {
  require marked.size == funds.size
  claim result == held(funds, marked, funds.size)

  var cents = 0
  for f, fund in funds {
    if marked[f] { cents += fund.cents }
  }

  cents
}

pub fn add_dependent_cost(funds: [Fund], marked: [Bool], installments: [Installment]) -> Int {
  require marked.size == funds.size
  claim result == dependent_cost(funds, marked, installments)

  var cents = 0
  for installment in installments {
    if not has_other_payer(funds, marked, installment) { cents += installment.cents }
  }

  cents
}

fn has_other_payer(funds: [Fund], marked: [Bool], installment: Installment) -> Bool {
  require marked.size == funds.size
  claim result == not depends_on(funds, marked, installment)

  for f, fund in funds {
    if not marked[f] and fund.permits(installment) { return true }
  }

  false
}

// What the marked funds among the first `count` pay in all.
spec fn drawn(paid: [List<Cents>], marked: [Bool], count: Int) -> Int {
  if count <= 0 { return 0 }
  drawn(paid, marked, count - 1)
    + if marked.get(count - 1) == true { spent(paid, count - 1) } else { 0 }
}

// In any valid arrangement, what depends on the marked funds is drawn from them, and they hold it.
pub proof fn payments_fit(
  funds: [Fund],
  marked: [Bool],
  installments: [Installment],
  paid: [List<Cents>],
) {
  claim if pays_all(funds, installments, paid) {
    dependent_cost(funds, marked, installments) <= held(funds, marked, funds.size)
  }

  if pays_all(funds, installments, paid) {
    dependent_cost_is_drawn(funds, marked, installments, paid)

    // This is the other half of the argument: no fund is overdrawn.
    drawn_is_held(funds, marked, paid, funds.size)
  }
}

proof fn drawn_is_held(funds: [Fund], marked: [Bool], paid: [List<Cents>], count: Int) {
  require 0 <= count <= funds.size, every f in 0..funds.size { spent(paid, f) <= funds[f].cents }
  claim 0 <= drawn(paid, marked, count) <= held(funds, marked, count)

  if count > 0 { drawn_is_held(funds, marked, paid, count - 1) }
}

proof fn dependent_cost_is_drawn(
  funds: [Fund],
  marked: [Bool],
  installments: [Installment],
  paid: [List<Cents>],
) {
  require paid.size == installments.size
  require every i in 0..paid.size { pays_one(funds, installments[i], paid[i]) }
  claim dependent_cost(funds, marked, installments) <= drawn(paid, marked, funds.size)

  if paid.size > 0 {
    last = paid.size - 1
    dependent_cost_is_drawn(funds, marked, installments[..last], paid[..last])
    last_row_is_drawn(funds, marked, installments[last], paid, funds.size)
  }
}

proof fn last_row_is_drawn(
  funds: [Fund],
  marked: [Bool],
  installment: Installment,
  paid: [List<Cents>],
  count: Int,
) {
  require paid.size > 0, 0 <= count <= funds.size, pays_one(funds, installment, paid[paid.size - 1])
  claim drawn(paid, marked, count)
    >= drawn(paid[..paid.size - 1], marked, count)
      + if depends_on(funds, marked, installment) { paid[paid.size - 1][..count].sum() } else { 0 }

  if count > 0 {
    last_row_is_drawn(funds, marked, installment, paid, count - 1)
  }
}

// Payments for two lists of installments together split into payments for each.
pub proof fn parts_are_paid(
  funds: [Fund],
  first: [Installment],
  second: [Installment],
  paid: Payments,
) {
  require pays_all(funds, first + second, paid)
  claim pays_all(funds, first, paid[..first.size]) and pays_all(funds, second, paid[first.size..])
}
