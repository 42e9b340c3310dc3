// Small random rounds, and a slow model of the spec that calls none of the program's logic.
import random
import ./round { Fund, Installment }

const purposes: List<Text> = ["water", "clinic", "school"]

pub fn random_installment(edit rng: random.Rng, max_cents: Int) -> Installment {
  Installment {
    purpose: purposes[rng.below(3)],
    year: rng.between(2027, 2029),
    cents: rng.between(1, max_cents),
  }
}

pub fn random_funds(edit rng: random.Rng, max_cents: Int) -> List<Fund> {
  List.filled_by(rng.between(0, 5), index => {
    var fund = Fund { name: "F{index}", cents: rng.between(0, max_cents) }
    if rng.chance(0.5) { fund.purposes = rng.sample(purposes, rng.between(1, 2)) }
    if rng.chance(0.3) { fund.first_year = rng.between(2027, 2028) }
    if rng.chance(0.4) { fund.last_year = rng.between(2028, 2029) }
    fund
  })
}

pub fn may_pay(fund: Fund, installment: Installment) -> Bool {
  (fund.first_year else 0) <= installment.year <= (fund.last_year else 9999)
    and (fund.purposes is not some(allowed) or allowed.has(installment.purpose))
}

// By Hall's theorem, this is the most by which any set of funds falls short of the installments
// that only they may pay.
pub fn missing_cents(funds: [Fund], installments: [Installment]) -> Int {
  payers = installments.map(installment => {
    var set = 0
    for f, fund in funds {
      if may_pay(fund, installment) { set |= 1 << f }
    }

    set
  })

  var worst = 0
  for set in 0..(1 << funds.size) {
    var missing = 0
    for i, installment in installments {
      if (payers[i] | set) == set { missing += installment.cents }
    }

    for f, fund in funds {
      if (set & (1 << f)) != 0 { missing -= fund.cents }
    }

    worst = max(worst, missing)
  }

  worst
}
