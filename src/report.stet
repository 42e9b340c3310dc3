// Writes a plan for people to read.
import unicode { Align }
import ./audit
import ./conflict { Conflict }
import ./planner { Plan }
import ./payments
import ./round { Alternative, Decision, Fund, Minimum, Proposal, Round }
import ./sheet { money, name_key, points }
import ./statement { Balance, Statement }

pub fn write(round: Round, plan: Plan) -> Text {
  proved require planner.is_sound(round, plan)

  accounts = statement.draw_up(round, plan.portfolio, plan.paid)
  [
    summary(round, plan, accounts),
    awards(round, plan),
    schedule(round, accounts),
    regions(round, plan),
    balances(round, accounts),
    decisions(round, plan),
    runners_up(round, plan),
  ]
    .filter(text => text != "")
    .join("\n")
}

// The last `numeric` columns are aligned right.
fn section(title: Str, header: List<Text>, numeric: Int, rows: List<List<Text>>) -> Text {
  if rows.is_empty() { return "{title}\n  None.\n" }
  alignments = List<Align>.filled_by(header.size, at => if at < header.size - numeric {
    :left
  } else {
    :right
  })

  "{title}\n" + indented(unicode.format_table([header] + rows, alignments), "  ")
}

fn indented(text: Str, margin: Str) -> Text {
  text.lines().map(each => "{margin}{each}\n").join("")
}

// Like a table's cell, this can't hold control characters, which a name from the input might have.
fn line(text: Str) -> Text { indented(unicode.format_table([[text]], []), "  ") }

fn summary(round: Round, plan: Plan, accounts: Statement) -> Text {
  count = plan.portfolio.count(award => award is not none)
  score = round.score(plan.portfolio)
  headroom = plan.headroom(round)
  verdict = if headroom > 0 {
    "The search stopped early, and one may score up to {points(score + headroom)}. Try a higher --effort."
  } else if plan.is_tie_settled {
    "None scores more, or as much for less money."
  } else {
    "None scores more, but one may score as much for less money. Try a higher --effort."
  }

  """
    PORTFOLIO
      Funds {count} of {round.proposals.size.with_noun("proposal", "proposals")}, with {money(accounts.total.paid)} of the {money(accounts.total.held)} available.
      This portfolio scores {points(score)}. {verdict}

    """
    + cost_of_decisions(round, plan)
}

fn cost_of_decisions(round: Round, plan: Plan) -> Text {
  if round.decisions.is_empty() { return "" }
  score = round.score(plan.undecided.portfolio)
  headroom = plan.undecided_headroom(round)
  doubt = if headroom == 0 {
    ""
  } else {
    " or more. The search stopped early, and one may score up to {points(score + headroom)}"
  }

  line(
    "Only portfolios that keep the decisions are compared. With no decisions, the best scores {points(score)}{doubt}."
  )
}

fn awards(round: Round, plan: Plan) -> Text {
  var rows = List<List<Text>>()
  for p, proposal in round.proposals {
    version = proposal.versions[plan.portfolio[p] else continue]
    rows.push([
      proposal.name,
      version.name,
      proposal.region,
      proposal.purpose,
      points(version.score),
      money(version.cost()),
    ])
  }

  section("AWARDS", ["Proposal", "Version", "Region", "Purpose", "Score", "Total"], 2, rows)
}

// An installment that several funds share has a line for each.
fn schedule(round: Round, accounts: Statement) -> Text {
  var rows = List<List<Text>>()
  for payment in accounts.payments {
    rows.push([
      round.proposals[payment.proposal].name,
      "{payment.year}",
      round.funds[payment.fund].name,
      money(payment.cents),
      money(payment.due),
    ])
  }

  notes = accounts.notes.map(note => {
    sponsor = round.funds[note.sponsor].name
    award = round.proposals[note.proposal].name
    line("Note: {sponsor} sponsors {award}, and pays {money(note.paid)} of its {money(note.cost)}.")
  })

  section("PAYMENTS", ["Proposal", "Year", "Fund", "Pays", "Of installment"], 2, rows)
    + notes.join("")
}

fn regions(round: Round, plan: Plan) -> Text {
  var minimums = Map.of(round.minimums, minimum => (minimum.region, money(minimum.cents)))
  for proposal in round.proposals { _ = minimums.get_or_insert(proposal.region, "-") }
  rows = minimums.map((region, minimum) => {
    row: List<Text> = [region, minimum, money(audit.region_total(round, plan.portfolio, region))]
    row
  })

  section("REGIONS", ["Region", "Minimum", "Awarded"], 2, rows)
}

fn balances(round: Round, accounts: Statement) -> Text {
  var rows = List<List<Text>>(), notes = ""
  for f, fund in round.funds {
    purposes = fund.purposes?.join("; ") else "any"
    rows.push(balance_row([fund.name, purposes, years(fund)], accounts.balances[f]))

    // This is how a misspelled purpose gets noticed.
    for purpose in fund.purposes else [] {
      if round.proposals.any(proposal => proposal.purpose == purpose) { continue }
      notes += line(
        "Note: {fund.name} may pay for \"{purpose}\", but no proposal has that purpose."
      )
    }
  }

  rows.push(balance_row(["Total", "", ""], accounts.total))
  section("UNSPENT BALANCES", ["Fund", "Purposes", "Years", "Amount", "Paid", "Unspent"], 3, rows)
    + notes
}

fn balance_row(labels: List<Text>, balance: Balance) -> List<Text> {
  labels + [money(balance.held), money(balance.paid), money(balance.unspent)]
}

fn years(fund: Fund) -> Text {
  match (fund.first_year, fund.last_year) {
    (some(first), some(last)) => if first == last { "{first}" } else { "{first}-{last}" }
    (some(first), none) => "from {first}"
    (none, some(last)) => "through {last}"
    (none, none) => "any"
  }
}

fn decisions(round: Round, plan: Plan) -> Text {
  if round.decisions.is_empty() { return "" }
  var entries = List<Text>()
  for at, decision in round.decisions {
    gain = round.score(plan.prices[at].portfolio) - round.score(plan.portfolio)
    heading =
      line("{describe(round, decision)}: {price_of_decision(gain, plan.price_headroom(round, at))}")
    table = if gain == 0 { "" } else { changes(round, plan, decision.proposal, plan.prices[at]) }
    entries.push(heading + table)
  }

  "DECISIONS\n" + entries.join("\n")
}

fn price_of_decision(gain: Int, headroom: Int) -> Text {
  price = if gain == 0 {
    "lifting it gains nothing."
  } else {
    "lifting it raises the score by {points(gain)}."
  }

  if headroom == 0 { return price }
  "{price} The search stopped early, and another portfolio may score up to {points(headroom)} more."
}

// The nearest misses come first, and last those that have no trade.
fn runners_up(round: Round, plan: Plan) -> Text {
  var near = List<(Int, Text)>(), far = List<Text>()
  for p, proposal in round.proposals {
    match plan.trades[p] else continue {
      :possible(alternative) => {
        loss = round.score(plan.portfolio) - round.score(alternative.portfolio)
        heading = line("{proposal.name}: {price_of_trade(loss, plan.trade_headroom(round, p))}")
        near.push((loss, heading + changes(round, plan, p, alternative)))
      }
      :unaffordable =>
        far.push(line("{proposal.name}: no trade helps. {shortfall(round, proposal)}"))
      :breaks_minimums => far.push(
        line("{proposal.name}: no trade helps. With it, the regional minimums can't be met.")
      )
      :breaks_decisions =>
        far.push(line("{proposal.name}: no trade helps. The decisions leave no room for it."))
      :breaks_either => far.push(
        line(
          "{proposal.name}: no trade helps. The search stopped early, so the reason is unsettled. Try a higher --effort."
        )
      )
      :out_of_effort => far.push(
        line("{proposal.name}: the search stopped before it found a trade. Try a higher --effort.")
      )
    }
  }

  near.sort_by(entry => entry.0)
  entries = near.map(entry => copy entry.1) + far
  "RUNNERS-UP\n" + if entries.is_empty() { line("None.") } else { entries.join("\n") }
}

fn price_of_trade(loss: Int, headroom: Int) -> Text {
  price = if loss == 0 {
    "including it gives the same score."
  } else {
    "including it lowers the score by {points(loss)}."
  }

  if headroom == 0 { return price }
  "{price} The search stopped early, and another trade may score up to {points(headroom)} more."
}

// Lists the proposal in question, then what it displaces, and then whatever else the freed money
// brings in.
fn changes(round: Round, plan: Plan, subject: Int, alternative: Alternative) -> Text {
  var rows: List<(Int, List<Text>)> = [(0, ["Change", "Proposal", "Version", "Score", "Cost"])]
  for p, proposal in round.proposals {
    if plan.portfolio[p] == alternative.portfolio[p] { continue }
    before = plan.portfolio[p].map(version => copy proposal.versions[version])
    after = alternative.portfolio[p].map(version => copy proposal.versions[version])
    (rank, verb) = if after is none {
      (1, "drop")
    } else if before is not none {
      (2, "resize")
    } else {
      (3, "add")
    }

    versions =
      [before, after].filter_map(version => version.map(each => copy each.name)).join(" -> ")
    score = (after?.score else 0) - (before?.score else 0)
    cost = (after?.cost() else 0) - (before?.cost() else 0)
    cells: List<Text> = [verb, proposal.name, versions, signed(points(score)), signed(money(cost))]
    rows.push((if p == subject { 0 } else { rank }, cells))
  }

  score = round.score(alternative.portfolio) - round.score(plan.portfolio)
  cost = round.cost(alternative.portfolio) - round.cost(plan.portfolio)
  rows.push((4, ["net", "", "", signed(points(score)), signed(money(cost))]))
  rows.sort_by(row => row.0)
  indented(
    unicode.format_table(rows.map(row => copy row.1), [:left, :left, :left, :right, :right]),
    "    ",
  )
}

fn signed(number: Str) -> Text {
  if number.starts_with("-") or number is "0" | "0.00" { number } else { "+{number}" }
}

// Says how near a proposal comes when it has all the funds to itself.
fn shortfall(round: Round, proposal: Proposal) -> Text {
  gaps = proposal.versions.map(version => {
    :short(shortage) = payments.arrange(round.funds, version.installments)
      else panic("no version of an unaffordable proposal can be paid for")
    (shortage.cents, copy version.name)
  })

  (cents, name) =
    gaps.min_by(gap => (gap.0, name_key(gap.1))) else panic("a proposal has a version")
  "Even alone, its \"{name}\" version is {money(cents)} short of money that may pay for it."
}

fn describe(round: Round, decision: Decision) -> Text {
  proposal = round.proposals[decision.proposal]
  match decision.ruling {
    :fund => "fund {proposal.name}"
    :fund_version(version) => "fund {proposal.name} ({proposal.versions[version].name})"
    :decline => "decline {proposal.name}"
  }
}

// Explains that the search stopped with no portfolio, though there may be one.
pub fn unsettled(round: Round) -> Text {
  aim = if round.decisions.is_empty() {
    "meet the minimums"
  } else if round.has_minimum() {
    "keep the decisions and meet the minimums"
  } else {
    "keep the decisions"
  }

  "the search stopped before it found a way to {aim}. Try a higher --effort"
}

// Explains why there's no portfolio.
pub fn unmet(round: Round, named: Conflict) -> Text {
  if named.decisions.is_empty() and named.minimums is [minimum] {
    return unmet_alone(round, minimum)
  }

  minimums = named.minimums.map(each => "{each.region} ({money(each.cents)})")
  refusal = if named.decisions.is_empty() {
    "the funds can't meet these minimums together: {minimums.join(", ")}"
  } else {
    listed =
      named.decisions.map(each => describe(round, each)) + minimums.map(each => "minimum {each}")
    "no portfolio can keep: {listed.join(", ")}"
  }

  if named.is_narrowest { return refusal }
  "{refusal}. The search stopped early, so some of them may not be at fault. Try a higher --effort"
}

fn unmet_alone(round: Round, minimum: Minimum) -> Text {
  asked = round.proposals.filter(proposal => proposal.region == minimum.region).sum(proposal => {
    proposal.versions.map(version => version.cost()).max() else panic("a proposal has a version")
  })

  reason = if asked == 0 {
    "no proposal is in that region"
  } else if asked < minimum.cents {
    "its proposals ask for {money(asked)} at most"
  } else {
    "the funds can't pay for enough of its proposals"
  }

  "the minimum of {money(minimum.cents)} for {minimum.region} can't be met: {reason}"
}
