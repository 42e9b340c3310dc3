import random
import ./model
import ./payments

const two_funds: List<Fund> = [
  Fund { name: "Wells", cents: 10, purposes: ["water"], last_year: 2027 },
  Fund { name: "General", cents: 10 },
]

fn due(purpose: Str, year: Int, cents: Int) -> Installment { Installment { purpose, year, cents } }

test "the check of payments refuses each kind of mistake" {
  expect check_payments(two_funds, [due("water", 2027, 15)], [[10, 5]])
  expect not check_payments(two_funds, [due("water", 2027, 15)], [[10, 4]])
  expect not check_payments(two_funds, [due("water", 2027, 15)], [[10, 6]])
  expect not check_payments(two_funds, [due("water", 2027, 15)], [[11, 4]])
  expect not check_payments(two_funds, [due("water", 2028, 15)], [[10, 5]])
  expect not check_payments(two_funds, [due("clinic", 2027, 15)], [[10, 5]])
  expect not check_payments(two_funds, [due("water", 2027, 15)], [])
}

test "the check of a shortage needs funds that really fall short" {
  expect check_shortage(two_funds, [due("clinic", 2027, 11)], [false, true])
  expect not check_shortage(two_funds, [due("clinic", 2027, 10)], [false, true])
  expect not check_shortage(two_funds, [due("water", 2027, 11)], [false, true])
}

test "whatever the flow finds passes its check" (seed: u32) {
  var rng = random.new(seed)
  funds = model.random_funds(edit rng, 30)
  installments = List.filled_by(rng.below(8), _ => model.random_installment(edit rng, 12))
  expect match payments.arrange(funds, installments) {
    :paid(paid) => check_payments(funds, installments, paid)
    :short(shortage) => check_shortage(funds, installments, shortage.is_drained)
  }
}
