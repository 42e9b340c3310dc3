// Writes a plan for people to read.
import unicode { Align }
import ./audit
import ./planner { Plan }
import ./round { Fund, Round }
import ./sheet { money, points }

pub fn write(round: Round, plan: Plan) -> Text {
  [
    summary(round, plan),
    awards(round, plan),
    payments(round, plan),
    regions(round, plan),
    balances(round, plan),
  ].join("\n")
}

// The last `numeric` columns are aligned right.
fn section(title: Str, header: List<Text>, numeric: Int, rows: List<List<Text>>) -> Text {
  if rows.is_empty() { return "{title}\n  None.\n" }
  alignments = List<Align>.filled_by(header.size, at => if at < header.size - numeric {
    :left
  } else {
    :right
  })

  "{title}\n" + indented(unicode.format_table([header] + rows, alignments), "  ")
}

fn indented(text: Str, margin: Str) -> Text {
  text.lines().map(line => "{margin}{line}\n").join("")
}

fn summary(round: Round, plan: Plan) -> Text {
  count = plan.portfolio.count(award => award is not none)
  held = round.funds.sum(fund => fund.cents)
  score = round.score(plan.portfolio)
  verdict = if plan.score_ceiling > score {
    "The search stopped early, and one may score up to {points(plan.score_ceiling)}. Try a higher --effort."
  } else if plan.is_tie_settled {
    "None scores more, or as much for less money."
  } else {
    "None scores more, but one may score as much for less money. Try a higher --effort."
  }

  """
    PORTFOLIO
      Funds {count} of {round.proposals.size.with_noun("proposal", "proposals")}, with {money(round.cost(plan.portfolio))} of the {money(held)} available.
      This portfolio scores {points(score)}. {verdict}

    """
}

fn awards(round: Round, plan: Plan) -> Text {
  var rows = List<List<Text>>()
  for p, proposal in round.proposals {
    version = proposal.versions[plan.portfolio[p] else continue]
    rows.push([
      proposal.name,
      version.name,
      proposal.region,
      proposal.purpose,
      points(version.score),
      money(version.cost()),
    ])
  }

  section("AWARDS", ["Proposal", "Version", "Region", "Purpose", "Score", "Total"], 2, rows)
}

// An installment that several funds share has a line for each.
fn payments(round: Round, plan: Plan) -> Text {
  var rows = List<List<Text>>(), next = 0
  for p, proposal in round.proposals {
    for installment in proposal.versions[plan.portfolio[p] else continue].installments {
      for f, cents in plan.paid[next] {
        if cents == 0 { continue }
        rows.push([
          proposal.name,
          "{installment.year}",
          round.funds[f].name,
          money(cents),
          money(installment.cents),
        ])
      }

      next += 1
    }
  }

  section("PAYMENTS", ["Proposal", "Year", "Fund", "Pays", "Of installment"], 2, rows)
}

fn regions(round: Round, plan: Plan) -> Text {
  var minimums = Map.of(round.minimums, minimum => (minimum.region, money(minimum.cents)))
  for proposal in round.proposals { _ = minimums.get_or_insert(proposal.region, "-") }
  rows = minimums.map((region, minimum) => {
    row: List<Text> = [region, minimum, money(audit.region_total(round, plan.portfolio, region))]
    row
  })

  section("REGIONS", ["Region", "Minimum", "Awarded"], 2, rows)
}

fn balances(round: Round, plan: Plan) -> Text {
  var rows = List<List<Text>>(), notes = List<List<Text>>()
  for f, fund in round.funds {
    spent = plan.paid.sum(row => row[f])
    purposes = fund.purposes?.join("; ") else "any"
    rows.push([
      fund.name,
      purposes,
      years(fund),
      money(fund.cents),
      money(spent),
      money(fund.cents - spent),
    ])

    // This is how a misspelled purpose gets noticed.
    for purpose in fund.purposes else [] {
      if round.proposals.any(proposal => proposal.purpose == purpose) { continue }
      notes.push(["Note: {fund.name} may pay for \"{purpose}\", but no proposal has that purpose."])
    }
  }

  held = round.funds.sum(fund => fund.cents)
  cost = round.cost(plan.portfolio)
  rows.push(["Total", "", "", money(held), money(cost), money(held - cost)])
  section("UNSPENT BALANCES", ["Fund", "Purposes", "Years", "Amount", "Paid", "Unspent"], 3, rows)
    + indented(unicode.format_table(notes, []), "  ")
}

fn years(fund: Fund) -> Text {
  match (fund.first_year, fund.last_year) {
    (some(first), some(last)) => if first == last { "{first}" } else { "{first}-{last}" }
    (some(first), none) => "from {first}"
    (none, some(last)) => "through {last}"
    (none, none) => "any"
  }
}
