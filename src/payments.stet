// Works out which fund pays each installment, as a maximum flow from funds to installments.
import ./round { Cents, Fund, Installment }

// `paid[i][f]` is what fund f pays toward installment i.
pub type Payments = List<List<Cents>>

// Every arrangement leaves at least `cents` unpaid. As evidence that something has to be, the
// marked funds together hold less than the installments that no other fund may pay.
pub data Shortage { is_drained: List<Bool>, cents: Cents }

pub type Outcome = paid(Payments) | short(Shortage)

// Pays every installment in full if any arrangement can. Of those that can, it takes the one that
// spends the most from the first fund in `spending_order`, then from the second, and so on.
pub fn arrange(funds: [Fund], installments: [Installment]) -> Outcome {
  var flow = Flow.new(funds, installments)
  for fund in spending_order(funds) {
    while flow.left[fund] > 0 and flow.path_from(fund) is some(path) { flow.pay_along(path) }
  }

  if flow.unpaid.find_max_by(cents => cents) is some(worst) and flow.unpaid[worst] > 0 {
    return :short(Shortage { is_drained: flow.drained_funds(worst), cents: flow.unpaid.sum() })
  }

  :paid(flow.paid)
}

// Pays installments that `arrange` can pay. First each in turn gets all that it can from its
// sponsor, if it has one, and then `arrange` pays what's still owed from what's left.
pub fn arrange_sponsored(
  funds: [Fund],
  installments: [Installment],
  sponsors: [Size?],
) -> Payments {
  require sponsors.size == installments.size

  var left = copy funds, owed = copy installments, pool = pooled(installments)
  for i, installment in installments {
    sponsor = sponsors[i] else continue
    if left[sponsor].cents == 0 or not funds[sponsor].permits(installment) { continue }
    slot = pool.find_where(
      each => each.purpose == installment.purpose and each.year == installment.year
    ) else panic("every installment is pooled")
    owed[i].cents -= pay_share(edit left, edit pool, sponsor, slot, installment.cents)
  }

  var paid = if arrange(left, owed) is :paid(rest) { rest } else { panic("the rest can be paid") }
  for i, sponsor in sponsors {
    if sponsor is some(f) { paid[i][f] += installments[i].cents - owed[i].cents }
  }

  paid
}

// Has a sponsor pay as much of `due` toward `pool[slot]` as leaves the whole pool payable, and
// returns how much that is.
//
// Its money may be all that can pay for something else. Once it has none to spare, each cent more
// that it pays leaves exactly one more unpaid. So an offer is too much by just the shortage that it
// causes.
fn pay_share(
  edit funds: List<Fund>,
  edit pool: List<Installment>,
  sponsor: Size,
  slot: Size,
  due: Cents,
) -> Cents {
  offer = min(funds[sponsor].cents, due)
  funds[sponsor].cents -= offer
  pool[slot].cents -= offer
  :short(shortage) = arrange(funds, pool) else return offer

  funds[sponsor].cents += shortage.cents
  pool[slot].cents += shortage.cents
  offer - shortage.cents
}

// Merges the installments that have the same purpose and year. That makes `arrange` quicker, and
// doesn't change whether there's a shortage, or how large it is.
pub fn pooled(installments: [Installment]) -> List<Installment> {
  var totals = Map<(Text, Int), Int>()
  for each in installments {
    totals.get_or_insert((each.purpose, each.year), 0) += each.cents
  }

  totals.map(((purpose, year), cents) => Installment { purpose, year, cents })
}

// Money that expires soonest goes first, and then the money with the fewest purposes, so that
// what's left over is the easiest to use later.
fn spending_order(funds: [Fund]) -> List<Int> {
  List.filled_by(funds.size, fund => fund).sorted_by(index => {
    fund = funds[index]
    (
      fund.last_year is none,
      fund.last_year else 0,
      fund.purposes is none,
      fund.purposes?.size else 0,
    )
  })
}

type Flow {
  payers: List<List<Int>>,   // For each installment, the funds that may pay it.
  payable: List<List<Int>>,  // For each fund, the installments that it may pay.
  paid: Payments,
  unpaid: List<Cents>,
  left: List<Cents>,
}

// One fund pays more toward one installment. In a path, that frees the next step's fund from paying
// as much toward it, and the last step's installment is one that's still unpaid.
data Step { fund: Int, installment: Int }

fn Flow.new(funds: [Fund], installments: [Installment]) -> Flow {
  var payers = List.filled(installments.size, List<Int>())
  var payable = List.filled(funds.size, List<Int>())
  for i, installment in installments {
    for f, fund in funds {
      if fund.permits(installment) {
        payers[i].push(f)
        payable[f].push(i)
      }
    }
  }

  // The earliest installments are paid first.
  for edit list in payable { list.sort_by(i => installments[i].year) }

  Flow {
    payers,
    payable,
    paid: List.filled(installments.size, List<Cents>.filled(funds.size, 0)),
    unpaid: installments.map(installment => installment.cents),
    left: funds.map(fund => fund.cents),
  }
}

// Finds a shortest path by which more of this fund's money can be used.
fn Flow.path_from(self, start: Int) -> List<Step>? {
  var freed_by = List<Step?>.filled(@left.size, none), queue: List<Int> = [start], next = 0
  var is_visited = List.filled(@unpaid.size, false)
  while queue.get(next) is some(fund) {
    next += 1
    if @payable[fund].first_where(i => @unpaid[i] > 0) is some(installment) {
      var path: List<Step> = [Step { fund, installment }]
      while freed_by[path[path.size - 1].fund] is some(step) { path.push(step) }
      return path.reversed()
    }

    for installment in @payable[fund] {
      if is_visited[installment] { continue }
      is_visited[installment] = true
      for other in @payers[installment] {
        if @paid[installment][other] > 0 and other != start and freed_by[other] is none {
          freed_by[other] = Step { fund, installment }
          queue.push(other)
        }
      }
    }
  }

  none
}

fn Flow.pay_along(edit self, path: [Step]) {
  source = path[0].fund
  target = path[path.size - 1].installment
  var cents = min(@left[source], @unpaid[target])
  for at in 1..path.size {
    cents = min(cents, @paid[path[at - 1].installment][path[at].fund])
  }

  for at in 1..path.size { @paid[path[at - 1].installment][path[at].fund] -= cents }
  for step in path { @paid[step.installment][step.fund] += cents }
  @left[source] -= cents
  @unpaid[target] -= cents
}

// Marks the funds that may pay an unpaid installment, then the funds that could take over from
// those, and so on. Once no path is left, all of them are empty. Starting from just one
// installment keeps unrelated shortages apart, which gives the search fewer and sharper limits.
fn Flow.drained_funds(self, unpaid: Int) -> List<Bool> {
  var is_drained = List.filled(@left.size, false)
  var waiting: List<Int> = [unpaid]
  while waiting.pop() is some(installment) {
    for fund in @payers[installment] {
      if is_drained[fund] { continue }
      is_drained[fund] = true
      waiting.append(@payable[fund].filter(i => @paid[i][fund] > 0))
    }
  }

  is_drained
}
