// Writes a plan for people to read.
import unicode { Align }
import ./amounts { money, points }
import ./audit
import ./conflict { Conflict }
import ./names { name_key }
import ./payments
import ./planner { Plan }
import ./round { Alternative, Decision, Fund, Minimum, Proposal, Round }
import ./statement { Balance, Statement }
import ./trades { Trade }

const stopped_early = "The search stopped early"
const try_harder = "Try a higher --effort"

pub fn write(round: Round, plan: Plan) -> Text {
  proved require planner.is_sound(round, plan)

  accounts = statement.draw_up(round, plan.portfolio, plan.paid)
  [
    summary(round, plan, accounts),
    awards(round, plan),
    schedule(round, accounts),
    regions(round, plan),
    balances(round, accounts),
    decisions(round, plan),
    runners_up(round, plan),
  ]
    .filter(text => text != "")
    .join("\n")
}

// The last `numeric` columns are aligned right.
fn section(title: Str, header: List<Text>, numeric: Int, rows: List<List<Text>>) -> Text {
  if rows.is_empty() { return "{title}\n  None.\n" }
  alignments = List<Align>.filled_by(header.size, at => if at < header.size - numeric {
    :left
  } else {
    :right
  })

  "{title}\n" + indented(unicode.format_table([header] + rows, alignments), "  ")
}

fn indented(text: Str, margin: Str) -> Text {
  text.lines().map(each => "{margin}{each}\n").join("")
}

// Like a table's cell, this can't hold control characters, which a name from the input might have.
fn line(text: Str) -> Text { indented(unicode.format_table([[text]], []), "  ") }

fn might_score(rival: Str, score: Int) -> Text {
  "{stopped_early}, and {rival} may score up to {points(score)}"
}

fn summary(round: Round, plan: Plan, accounts: Statement) -> Text {
  count = plan.portfolio.count(award => award is not none)
  score = round.score(plan.portfolio)
  headroom = plan.headroom(round)
  verdict = if headroom > 0 {
    "{might_score("one", score + headroom)}. {try_harder}."
  } else if plan.is_tie_settled {
    "None scores more, or as much for less money."
  } else {
    "None scores more, but one may score as much for less money. {try_harder}."
  }

  """
    PORTFOLIO
      Funds {count} of {round.proposals.size.with_noun("proposal", "proposals")}, with {money(accounts.total.paid)} of the {money(accounts.total.held)} available.
      This portfolio scores {points(score)}. {verdict}

    """
    + cost_of_decisions(round, plan)
}

fn cost_of_decisions(round: Round, plan: Plan) -> Text {
  if round.decisions.is_empty() { return "" }
  score = round.score(plan.undecided.portfolio)
  headroom = plan.undecided_headroom(round)
  doubt = if headroom == 0 { "" } else { " or more. {might_score("one", score + headroom)}" }

  line(
    "Only portfolios that keep the decisions are compared. With no decisions, the best scores {points(score)}{doubt}."
  )
}

fn awards(round: Round, plan: Plan) -> Text {
  var rows = List<List<Text>>()
  for p, proposal in round.proposals {
    version = proposal.versions[plan.portfolio[p] else continue]
    rows.push([
      proposal.name,
      version.name,
      proposal.region,
      proposal.purpose,
      points(version.score),
      money(version.cost()),
    ])
  }

  section("AWARDS", ["Proposal", "Version", "Region", "Purpose", "Score", "Total"], 2, rows)
}

// An installment that several funds share has a line for each.
fn schedule(round: Round, accounts: Statement) -> Text {
  var rows = List<List<Text>>()
  for payment in accounts.payments {
    rows.push([
      round.proposals[payment.proposal].name,
      "{payment.year}",
      round.funds[payment.fund].name,
      money(payment.cents),
      money(payment.due),
    ])
  }

  notes = accounts.notes.map(note => {
    sponsor = round.funds[note.sponsor].name
    award = round.proposals[note.proposal].name
    line("Note: {sponsor} sponsors {award}, and pays {money(note.paid)} of its {money(note.cost)}.")
  })

  section("PAYMENTS", ["Proposal", "Year", "Fund", "Pays", "Of installment"], 2, rows)
    + notes.join("")
}

fn regions(round: Round, plan: Plan) -> Text {
  var minimums = Map.of(round.minimums, minimum => (minimum.region, money(minimum.cents)))
  for proposal in round.proposals { _ = minimums.get_or_insert(proposal.region, "-") }
  rows = minimums.map((region, minimum) => {
    row: List<Text> = [region, minimum, money(audit.region_total(round, plan.portfolio, region))]
    row
  })

  section("REGIONS", ["Region", "Minimum", "Awarded"], 2, rows)
}

fn balances(round: Round, accounts: Statement) -> Text {
  var rows = List<List<Text>>(), notes = ""
  for f, fund in round.funds {
    purposes = fund.purposes?.join("; ") else "any"
    rows.push(balance_row([fund.name, purposes, years(fund)], accounts.balances[f]))

    // This is how a misspelled purpose gets noticed.
    for purpose in fund.purposes else [] {
      if round.proposals.any(proposal => proposal.purpose == purpose) { continue }
      notes += line(
        "Note: {fund.name} may pay for \"{purpose}\", but no proposal has that purpose."
      )
    }
  }

  rows.push(balance_row(["Total", "", ""], accounts.total))
  section("UNSPENT BALANCES", ["Fund", "Purposes", "Years", "Amount", "Paid", "Unspent"], 3, rows)
    + notes
}

fn balance_row(labels: List<Text>, balance: Balance) -> List<Text> {
  labels + [money(balance.held), money(balance.paid), money(balance.unspent)]
}

fn years(fund: Fund) -> Text {
  match (fund.first_year, fund.last_year) {
    (some(first), some(last)) => if first == last { "{first}" } else { "{first}-{last}" }
    (some(first), none) => "from {first}"
    (none, some(last)) => "through {last}"
    (none, none) => "any"
  }
}

// The two ways to depart from the plan: lifting a decision, and including a runner-up.
table Departure | action: Str    | if_level: Str          | verb: Str | rival: Str {
  lifting       | "lifting it"   | "gains nothing"        | "raises"  | "another portfolio"
  including     | "including it" | "gives the same score" | "lowers"  | "another trade"
}

// `difference` is how far the score moves, in the direction of the verb.
fn Departure.effect(self, difference: Int, headroom: Int) -> Text {
  effect = if difference == 0 {
    "{@action} {@if_level}."
  } else {
    "{@action} {@verb} the score by {points(difference)}."
  }

  if headroom == 0 { effect } else { "{effect} {might_score(@rival, headroom)} more." }
}

fn decisions(round: Round, plan: Plan) -> Text {
  if round.decisions.is_empty() { return "" }
  var entries = List<Text>()
  for at, decision in round.decisions {
    gain = round.score(plan.prices[at].portfolio) - round.score(plan.portfolio)
    effect = Departure.lifting.effect(gain, plan.price_headroom(round, at))
    table = if gain == 0 { "" } else { changes(round, plan, decision.proposal, plan.prices[at]) }
    entries.push(line("{describe(round, decision)}: {effect}") + table)
  }

  "DECISIONS\n" + entries.join("\n")
}

// The nearest misses come first, and last those that have no trade.
fn runners_up(round: Round, plan: Plan) -> Text {
  var near = List<(Int, Text)>(), far = List<Text>()
  for p, proposal in round.proposals {
    trade = plan.trades[p] else continue
    heading = line("{proposal.name}: {prospect(round, plan, p, trade)}")
    if trade is :possible(alternative) {
      near.push((loss(round, plan, alternative), heading + changes(round, plan, p, alternative)))
    } else {
      far.push(heading)
    }
  }

  near.sort_by(entry => entry.0)
  entries = near.map(entry => copy entry.1) + far
  "RUNNERS-UP\n" + if entries.is_empty() { line("None.") } else { entries.join("\n") }
}

fn loss(round: Round, plan: Plan, alternative: Alternative) -> Int {
  round.score(plan.portfolio) - round.score(alternative.portfolio)
}

// Says what a runner-up's trade does to the score, or why it has none.
fn prospect(round: Round, plan: Plan, p: Size, trade: Trade) -> Text {
  match trade {
    :possible(alternative) =>
      Departure.including.effect(loss(round, plan, alternative), plan.trade_headroom(round, p))
    :unaffordable => "no trade helps. {shortfall(round, round.proposals[p])}"
    :breaks_minimums => "no trade helps. With it, the regional minimums can't be met."
    :breaks_decisions => "no trade helps. The decisions leave no room for it."
    :breaks_either => "no trade helps. {stopped_early}, so the reason is unsettled. {try_harder}."
    :out_of_effort => "the search stopped before it found a trade. {try_harder}."
  }
}

// A table of changes lists them in this order, and by these names.
type Change = drop | resize | add

data ChangeRow { proposal: Int, change: Change, cells: List<Text> }

// Lists the proposal in question, then what it displaces, and then whatever else the freed money
// brings in.
fn changes(round: Round, plan: Plan, subject: Int, alternative: Alternative) -> Text {
  var rows = List<ChangeRow>()
  for p, proposal in round.proposals {
    if plan.portfolio[p] == alternative.portfolio[p] { continue }
    before = plan.portfolio[p].map(version => copy proposal.versions[version])
    after = alternative.portfolio[p].map(version => copy proposal.versions[version])
    change: Change = if after is none { :drop } else if before is none { :add } else { :resize }
    versions =
      [before, after].filter_map(version => version.map(each => copy each.name)).join(" -> ")
    score = (after?.score else 0) - (before?.score else 0)
    cost = (after?.cost() else 0) - (before?.cost() else 0)
    cells: List<Text> = [
      change.name,
      proposal.name,
      versions,
      signed(points(score)),
      signed(money(cost)),
    ]
    rows.push(ChangeRow { proposal: p, change, cells })
  }

  rows.sort_by(row => (row.proposal != subject, Int(row.change)))
  score = -loss(round, plan, alternative)
  cost = round.cost(alternative.portfolio) - round.cost(plan.portfolio)
  header: List<Text> = ["Change", "Proposal", "Version", "Score", "Cost"]
  net: List<Text> = ["net", "", "", signed(points(score)), signed(money(cost))]
  table = [header] + rows.map(row => copy row.cells) + [net]
  indented(unicode.format_table(table, [:left, :left, :left, :right, :right]), "    ")
}

fn signed(number: Str) -> Text {
  if number.starts_with("-") or number is "0" | "0.00" { number } else { "+{number}" }
}

// Says how near a proposal comes when it has all the funds to itself.
fn shortfall(round: Round, proposal: Proposal) -> Text {
  gaps = proposal.versions.map(version => {
    :short(shortage) = payments.arrange(round.funds, version.installments)
      else panic("no version of an unaffordable proposal can be paid for")
    (shortage.cents, copy version.name)
  })

  (cents, name) =
    gaps.min_by(gap => (gap.0, name_key(gap.1))) else panic("a proposal has a version")
  "Even alone, its \"{name}\" version is {money(cents)} short of money that may pay for it."
}

fn describe(round: Round, decision: Decision) -> Text {
  proposal = round.proposals[decision.proposal]
  match decision.ruling {
    :fund => "fund {proposal.name}"
    :fund_version(version) => "fund {proposal.name} ({proposal.versions[version].name})"
    :decline => "decline {proposal.name}"
  }
}

// Explains that the search stopped with no portfolio, though there may be one.
pub fn unsettled(round: Round) -> Text {
  aim = if round.decisions.is_empty() {
    "meet the minimums"
  } else if round.has_minimum() {
    "keep the decisions and meet the minimums"
  } else {
    "keep the decisions"
  }

  "the search stopped before it found a way to {aim}. {try_harder}"
}

// Explains why there's no portfolio.
pub fn unmet(round: Round, named: Conflict) -> Text {
  if named.decisions.is_empty() and named.minimums is [minimum] {
    return unmet_alone(round, minimum)
  }

  minimums = named.minimums.map(each => "{each.region} ({money(each.cents)})")
  refusal = if named.decisions.is_empty() {
    "the funds can't meet these minimums together: {minimums.join(", ")}"
  } else {
    listed =
      named.decisions.map(each => describe(round, each)) + minimums.map(each => "minimum {each}")
    "no portfolio can keep: {listed.join(", ")}"
  }

  if named.is_narrowest { return refusal }
  "{refusal}. {stopped_early}, so some of them may not be at fault. {try_harder}"
}

fn unmet_alone(round: Round, minimum: Minimum) -> Text {
  asked = round.proposals.filter(proposal => proposal.region == minimum.region).sum(proposal => {
    proposal.versions.map(version => version.cost()).max() else panic("a proposal has a version")
  })

  reason = if asked == 0 {
    "no proposal is in that region"
  } else if asked < minimum.cents {
    "its proposals ask for {money(asked)} at most"
  } else {
    "the funds can't pay for enough of its proposals"
  }

  "the minimum of {money(minimum.cents)} for {minimum.region} can't be met: {reason}"
}
