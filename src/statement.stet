// The accounts as they're printed: each payment by name, and what every fund has left.
import ./audit
import ./payment_rules
import ./payments { Payments }
import ./round { Cents, Fund, Installment, Portfolio, Round, Year }

// What one fund pays toward one installment, which comes to `due` in all.
pub data Payment { proposal: Size, year: Year, fund: Size, cents: Cents, due: Cents }

pub data Balance { held: Int, paid: Int, unspent: Int }

// A sponsor pays only this much of what its award costs.
pub data SponsorNote { proposal: Size, sponsor: Size, paid: Int, cost: Int }

// There's a balance for each fund.
pub data Statement {
  payments: List<Payment>,
  notes: List<SponsorNote>,
  balances: List<Balance>,
  total: Balance,
}

// The payment is toward an awarded installment, from a fund that may pay for the proposal's own
// purpose in that year.
spec fn is_proper(round: Round, portfolio: [Size?], payment: Payment) -> Bool {
  proposal = round.proposals.get(payment.proposal) else return false
  fund = round.funds.get(payment.fund) else return false
  award = portfolio.get(payment.proposal) else return false
  installment = Installment { purpose: proposal.purpose, year: payment.year, cents: payment.due }
  payment.cents > 0
    and audit.owed_to(proposal, award).has(installment)
    and payment_rules.is_permitted(fund, installment)
}

spec fn paid_to(payments: [Payment], proposal: Int, year: Int) -> Int {
  payments.sum(each => if each.proposal == proposal and each.year == year { each.cents } else { 0 })
}

spec fn paid_by(payments: [Payment], fund: Int) -> Int {
  payments.sum(each => if each.fund == fund { each.cents } else { 0 })
}

spec fn due_in(installments: [Installment], year: Int) -> Int {
  installments.sum(each => if each.year == year { each.cents } else { 0 })
}

// In every year, each of the first `count` proposals gets what its award costs, to the cent. A
// rejected one gets nothing.
spec fn pays_awards(round: Round, portfolio: [Size?], payments: [Payment], count: Int) -> Bool {
  count <= round.proposals.size and count <= portfolio.size and every p in 0..count {
    every year: Year {
      paid_to(payments, p, year) == due_in(audit.owed_to(round.proposals[p], portfolio[p]), year)
    }
  }
}

// Every cent of every fund is either in a payment or shown as unspent, and none is overdrawn.
spec fn is_balanced(funds: [Fund], payments: [Payment], balances: [Balance]) -> Bool {
  balances.size == funds.size and every f, balance in balances {
    balance.held == funds[f].cents
      and balance.paid == paid_by(payments, f)
      and balance.unspent >= 0
      and balance.paid + balance.unspent == funds[f].cents
  }
}

spec fn paid_in_all(payments: [Payment], proposal: Int) -> Int {
  payments.sum(each => if each.proposal == proposal { each.cents } else { 0 })
}

spec fn paid_from(payments: [Payment], proposal: Int, fund: Int) -> Int {
  payments.sum(each => if each.proposal == proposal and each.fund == fund { each.cents } else { 0 })
}

// The proposal has a sponsor, and some other fund pays toward it.
spec fn needs_note(round: Round, payments: [Payment], p: Int) -> Bool {
  proposal = round.proposals.get(p) else return false
  sponsor = proposal.sponsor else return false
  paid_from(payments, p, sponsor) < paid_in_all(payments, p)
}

spec fn is_true_note(round: Round, payments: [Payment], note: SponsorNote) -> Bool {
  needs_note(round, payments, note.proposal)
    and round.proposals[note.proposal].sponsor == note.sponsor
    and note.paid == paid_from(payments, note.proposal, note.sponsor)
    and note.cost == paid_in_all(payments, note.proposal)
}

// Of the first `count` proposals, those that need a note have one each, in order, and no other
// does.
spec fn are_noted(round: Round, payments: [Payment], notes: [SponsorNote], count: Int) -> Bool {
  (every note in notes {
    note.proposal < count and is_true_note(round, payments, note)
  })
    and (every at in 1..notes.size { notes[at - 1].proposal < notes[at].proposal })
    and every p in 0..count {
      if needs_note(round, payments, p) {
        any note in notes { note.proposal == p }
      }
    }
}

pub fn draw_up(round: Round, portfolio: Portfolio, paid: Payments) -> Statement {
  proved require audit.is_funded(round, portfolio, paid)
  claim every payment in result.payments { is_proper(round, portfolio, payment) }
  claim pays_awards(round, portfolio, result.payments, round.proposals.size)
  claim are_noted(round, result.payments, result.notes, round.proposals.size)
  claim is_balanced(round.funds, result.payments, result.balances)
  claim result.total.held == result.balances.sum(balance => balance.held)
  claim result.total.paid == result.balances.sum(balance => balance.paid)
  claim result.total.unspent == result.balances.sum(balance => balance.unspent)

  // No money goes to a proposal that the board declined.
  claim if audit.keeps_decisions(round, portfolio) {
    every payment in result.payments {
      every decision in round.decisions {
        decision.proposal != payment.proposal or decision.ruling is not :decline
      }
    }
  }

  payments = itemize(round, portfolio, paid)
  var balances = List<Balance>(), total = Balance { held: 0, paid: 0, unspent: 0 }
  for f, fund in round.funds {
    spent = payments.sum(payment => if payment.fund == f { payment.cents } else { 0 })
    balance = Balance { held: fund.cents, paid: spent, unspent: fund.cents - spent }
    balances.push(balance)
    total.held += balance.held
    total.paid += balance.paid
    total.unspent += balance.unspent
  }

  Statement { payments, notes: sponsor_notes(round, payments), balances, total }
}

fn sponsor_notes(round: Round, payments: [Payment]) -> List<SponsorNote> {
  claim are_noted(round, payments, result, round.proposals.size)

  var notes = List<SponsorNote>()
  for p, proposal in round.proposals {
    sponsor = proposal.sponsor else continue
    cost = payments.sum(each => if each.proposal == p { each.cents } else { 0 })
    paid =
      payments.sum(each => if each.proposal == p and each.fund == sponsor { each.cents } else { 0 })
    if paid < cost { notes.push(SponsorNote { proposal: p, sponsor, paid, cost }) }
  }

  notes
}

// The rows of `paid` are in the order of the awards' installments.
fn itemize(round: Round, portfolio: Portfolio, paid: Payments) -> List<Payment> {
  proved require audit.is_funded(round, portfolio, paid)
  claim every payment in result { is_proper(round, portfolio, payment) }
  claim pays_awards(round, portfolio, result, round.proposals.size)
  claim every f in 0..round.funds.size { paid_by(result, f) == payment_rules.spent(paid, f) }

  var payments = List<Payment>(), next = 0
  for p, proposal in round.proposals {
    invariant next == audit.owed(round, portfolio, p).size <= paid.size
    invariant every payment in payments {
      payment.proposal < p and is_proper(round, portfolio, payment)
    }

    invariant pays_awards(round, portfolio, payments, p)
    invariant every f in 0..round.funds.size {
      paid_by(payments, f) == payment_rules.spent(paid[..next], f)
    }

    installments = proposal.versions[portfolio[p] else continue].installments[..]
    proof audit.owed_grows(round, portfolio, p + 1, portfolio.size)
    rows = paid[next..next + installments.size]
    prove every i in 0..rows.size {
      payment_rules.pays_one(round.funds, installments[i], rows[i])
    }

    payments.append(itemize_award(round, portfolio, p, installments, rows))
    next += installments.size
  }

  payments
}

fn itemize_award(
  round: Round,
  portfolio: Portfolio,
  p: Size,
  installments: [Installment],
  rows: [List<Cents>],
) -> List<Payment> {
  proved require p < round.proposals.size and p < portfolio.size
  proved require installments == audit.owed_to(round.proposals[p], portfolio[p])
  proved require rows.size == installments.size
  proved require every i in 0..rows.size {
    payment_rules.pays_one(round.funds, installments[i], rows[i])
  }

  claim every payment in result {
    payment.proposal == p and is_proper(round, portfolio, payment)
  }

  claim every year: Year { paid_to(result, p, year) == due_in(installments, year) }
  claim every f in 0..round.funds.size { paid_by(result, f) == payment_rules.spent(rows, f) }

  var payments = List<Payment>()
  for i, installment in installments {
    invariant every year: Year {
      paid_to(payments, p, year) == due_in(installments[..i], year)
    }

    payments.append(itemize_row(p, installment, rows[i]))
  }

  payments
}

fn itemize_row(proposal: Size, installment: Installment, row: [Cents]) -> List<Payment> {
  claim every each in result {
    each.proposal == proposal
      and each.year == installment.year
      and each.due == installment.cents
      and each.fund < row.size
      and each.cents == row[each.fund] > 0
  }

  claim every year: Year {
    paid_to(result, proposal, year) == if year == installment.year { row.sum() } else { 0 }
  }

  claim every f in 0..row.size { paid_by(result, f) == row[f] }

  var payments = List<Payment>()
  for fund, cents in row {
    invariant every f in 0..row.size {
      paid_by(payments, f) == if f < fund { row[f] } else { 0 }
    }

    if cents > 0 {
      payments.push(Payment {
        proposal,
        year: installment.year,
        fund,
        cents,
        due: installment.cents,
      })
    }
  }

  payments
}
