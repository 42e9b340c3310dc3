// Runs the real main on drawn rounds, and holds what it prints against the model.
import server/scenarios
import ./command { Sheets, with_main }
import ./model
import ./printout { figure, figure_after, lines_under, rows }
import ./round { Decision, Installment, Portfolio }

fn Round.index_of(self, name: Str) -> Int {
  @proposals.find_where(proposal => proposal.name == name) else panic("{name} is a proposal")
}

fn Proposal.index_of(self, name: Str) -> Size {
  @versions.find_where(version => version.name == name) else panic("{name} is a version")
}

fn read_awards(round: Round, report: Str) -> Portfolio {
  var portfolio = List<Size?>.filled(round.proposals.size, none)
  for row in rows(lines_under(report, "AWARDS")) {
    p = round.index_of(row[0])
    proposal = round.proposals[p]
    v = proposal.index_of(row[1])
    expect portfolio[p] is none and row[2] == proposal.region and row[3] == proposal.purpose
    expect figure(row[4]) == proposal.versions[v].score
    expect figure(row[5]) == proposal.versions[v].installments.sum(each => each.cents)
    portfolio[p] = v
  }

  portfolio
}

fn check_accounts(round: Round, portfolio: Portfolio, report: Str) {
  var owed = Map<(Text, Int), Int>()
  for p, proposal in round.proposals {
    for each in proposal.versions[portfolio[p] else continue].installments {
      owed[(proposal.name, each.year)] = each.cents
    }
  }

  var paid = Map<(Text, Int), Int>(), spent = List.filled(round.funds.size, 0)
  for row in rows(lines_under(report, "PAYMENTS")) {
    purpose = round.proposals[round.index_of(row[0])].purpose
    year = row[1].to_int() else panic("a year")
    f = round.funds.find_where(fund => fund.name == row[2]) else panic("a fund")
    cents = figure(row[3])
    expect model.may_pay(round.funds[f], Installment { purpose, year, cents })
    expect owed.get((row[0], year)) == figure(row[4])
    paid.get_or_insert((row[0], year), 0) += cents
    spent[f] += cents
  }

  expect paid == owed

  held = round.funds.sum(fund => fund.cents)
  var balances = List<(Text, List<Int>)>()
  for f, fund in round.funds {
    expect spent[f] <= fund.cents
    balances.push((fund.name, [fund.cents, spent[f], fund.cents - spent[f]]))
  }

  balances.push(("Total", [held, spent.sum(), held - spent.sum()]))
  expect balances == rows(lines_under(report, "UNSPENT BALANCES"))
    .map(row => { (copy row[0], row.last_items(3).map(cell => figure(cell))) })

  expect figure_after(report, ", with ") == spent.sum() and figure_after(report, " of the ") == held

  listed = rows(lines_under(report, "REGIONS"))
  expect round.minimums.all(minimum => listed.any(row => row[0] == minimum.region))
  for row in listed {
    minimum = round.minimums.first_where(each => each.region == row[0])?.cents
    expect minimum == if row[1] == "-" { none } else { some(figure(row[1])) }
    expect figure(row[2]) == model.cost(round, portfolio, row[0])
  }
}

// Each sponsor pays what the model says, and the notes below the table add up its lines.
fn check_sponsors(round: Round, portfolio: Portfolio, report: Str) {
  var owed = List<Installment>(), sponsors = List<Size?>(), printed = List<Int>()
  var notes = List<(Text, Int?, Int?)>()
  lines = lines_under(report, "PAYMENTS").filter(line => line != "")
  for p, proposal in round.proposals {
    installments = proposal.versions[portfolio[p] else continue].installments
    sponsor = if proposal.sponsor is some(f) { copy round.funds[f].name } else { "" }
    own = rows(lines).filter(row => row[0] == proposal.name)
    sponsored = own.filter(row => row[2] == sponsor)
    for each in installments {
      owed.push(each)
      sponsors.push(proposal.sponsor)
      printed.push(sponsored.filter(row => row[1] == "{each.year}").sum(row => figure(row[3])))
    }

    if sponsor != "" and sponsored != own {
      notes.push(
        (
          "  Note: {sponsor} sponsors {proposal.name}",
          sponsored.sum(row => figure(row[3])),
          own.sum(row => figure(row[3])),
        )
      )
    }
  }

  expect printed == model.sponsor_shares(round.funds, owed, sponsors)
  expect lines.count(line => line.contains("Note:")) == notes.size
  expect notes == lines.last_items(notes.size).map(line => {
    (copy line.cut(',').0, figure_after(line, ", and pays "), figure_after(line, " of its "))
  })
}

// Staff decide how to use an unspent balance by the restrictions that are printed beside it.
fn check_restrictions(round: Round, report: Str) {
  listed = rows(lines_under(report, "UNSPENT BALANCES"))
  for f, fund in round.funds {
    expect fund.purposes
      == if listed[f][1] == "any" {
        none
      } else {
        some(listed[f][1].split_text("; ").map(purpose => copy purpose))
      }

    expect (fund.first_year, fund.last_year) == printout.years(listed[f][2])
  }
}

fn check_summary(round: Round, portfolio: Portfolio, allowed: [Portfolio], report: Str) {
  summary = lines_under(report, "PORTFOLIO")[..2].join("")
  score = model.score(round, portfolio)
  ceiling = figure_after(summary, "may score up to ")
  count = portfolio.count(award => award is not none)
  expect summary.contains("Funds {count} of {portfolio.size} proposal")
  expect figure_after(summary, "portfolio scores ") == score
  expect (ceiling is none) == summary.contains("None scores more")
  expect allowed.all(other => model.score(round, other) <= (ceiling else score))

  // A ceiling that's printed leaves room for more, but not for more than there is.
  if ceiling is some(most) {
    expect score < most <= round.proposals.sum(each => each.versions.map(v => v.score).max() else 0)
  }

  if summary.contains("or as much for less money") {
    expect allowed.all(other => {
      model.score(round, other) < score or model.cost(round, other) >= model.cost(round, portfolio)
    })
  }
}

fn check_undecided(round: Round, portfolio: Portfolio, undecided: [Portfolio], report: Str) {
  lines = lines_under(report, "PORTFOLIO").filter(line => line != "")
  expect lines.size == if round.decisions.is_empty() { 2 } else { 3 }
  line = lines.get(2) else return
  score = figure_after(line, "With no decisions, the best scores ") else panic("it has a score")
  ceiling = figure_after(line, "may score up to ")
  scores = undecided.map(other => model.score(round, other))
  expect scores.has(score) and score >= model.score(round, portfolio)
  expect scores.all(other => other <= (ceiling else score))
  expect ceiling is not some(most) or most > score
}

// Makes the changes that a trade's table lists, and checks the figures beside them.
fn after_trade(round: Round, portfolio: Portfolio, table: [Text]) -> Portfolio {
  var after = copy portfolio
  for row in rows(table) {
    before = if row[0] == "net" { copy portfolio } else { copy after }
    if row[0] != "net" {
      p = round.index_of(row[1])
      named = row[2].split_text(" -> ").map(name => some(round.proposals[p].index_of(name)))
      expect after[p] == if row[0] == "add" { none } else { named[0] }
      after[p] = if row[0] == "drop" { none } else { named[named.size - 1] }
    }

    expect figure(row[row.size - 2]) == model.score(round, after) - model.score(round, before)
    expect figure(row[row.size - 1]) == model.cost(round, after) - model.cost(round, before)
  }

  after
}

// `undecided` holds the portfolios that would be allowed with no decisions.
fn check_runners_up(round: Round, portfolio: Portfolio, undecided: [Portfolio], report: Str) {
  allowed = undecided.filter(other => model.is_allowed(round, other))
  var is_listed = portfolio.map(award => award is not none), last_loss = 0
  for decision in round.decisions { is_listed[decision.proposal] = true }
  for entry in lines_under(report, "RUNNERS-UP").split_where(line => line == "") {
    heading = entry.first() else continue
    p = round.index_of(heading.cut(':').0.trim())
    expect not replace(edit is_listed[p], true)

    versions = round.proposals[p].versions
    for v in 0..versions.size {
      var enlarged = copy portfolio
      enlarged[p] = v
      expect not model.is_payable(round, enlarged)
    }

    best =
      allowed.filter(other => other[p] is not none).map(other => model.score(round, other)).max()
    missing = versions.map(version => model.missing_cents(round.funds, version.installments)).min()
    expect (figure_after(heading, "version is ") else 0) == missing
    if heading.split('"').get(1) is some(name) {
      nearest = versions[round.proposals[p].index_of(name)]
      expect model.missing_cents(round.funds, nearest.installments) == missing
    }

    if entry.size == 1 {
      expect heading.contains("stopped before it found")
        or (heading.contains("no trade helps") and best is none)
      if not heading.contains("stopped") {
        would_fit = undecided.any(other => other[p] is not none)
        expect heading.ends_with("The decisions leave no room for it.") == would_fit
        expect heading.ends_with("minimums can't be met.") == (not would_fit and missing == 0)
      }

      last_loss = Int.max_value()
      continue
    }

    after = after_trade(round, portfolio, entry[1..])
    expect after[p] is not none and model.is_allowed(round, after)

    score = model.score(round, after)
    loss = figure_after(heading, "lowers the score by ") else 0
    expect loss == model.score(round, portfolio) - score and loss >= last_loss
    last_loss = loss

    room = figure_after(heading, "may score up to ") else 0
    expect best is some(top) and top <= score + room
    expect score + room
      <= (figure_after(lines_under(report, "PORTFOLIO")[1], "one may score up to ")
        else score + loss)
  }

  expect is_listed.all(each => each)
}

fn written(round: Round, decision: Decision) -> Text {
  proposal = round.proposals[decision.proposal]
  version = if decision.ruling is :fund_version(v) { " ({proposal.versions[v].name})" } else { "" }
  "{if decision.ruling is :decline { "decline" } else { "fund" }} {proposal.name}{version}"
}

// Reads back the decisions and minimums that a refusal names.
fn check_refusal(round: Round, message: Str) {
  (listed, remark) = message.trim().cut_text(". The search stopped early")
  names = (listed.strip_prefix("grants: no portfolio can keep: ") else return).split_text(", ")
  var named = copy round
  named.decisions.retain(each => names.has(written(round, each)))
  named.minimums.retain(
    each => figure_after(listed.trim_suffix(")").replace("),", ""), "minimum {each.region} (")
      == each.cents
  )
  expect names.size == named.decisions.size + named.minimums.size
  expect names.first_items(named.decisions.size).join(", ")
    == named.decisions.map(each => written(round, each)).join(", ")
  expect model.allowed_portfolios(named).is_empty()
  if remark is not none { return }
  for at in 0..names.size {
    var fewer = copy named
    if at < named.decisions.size {
      _ = fewer.decisions.remove(at)
    } else {
      _ = fewer.minimums.remove(at - named.decisions.size)
    }

    expect not model.allowed_portfolios(fewer).is_empty()
  }
}

fn check_prices(round: Round, portfolio: Portfolio, undecided: [Portfolio], report: Str) {
  expect report.contains("DECISIONS") == not round.decisions.is_empty()
  if round.decisions.is_empty() { return }
  entries = lines_under(report, "DECISIONS")
    .split_where(line => line == "")
    .filter(entry => not entry.is_empty())
  expect entries.size == round.decisions.size
  for at, entry in entries {
    var lifted = copy round
    decision = lifted.decisions.remove(at)
    expect entry[0].starts_with("  {written(round, decision)}: lifting it ")

    after = after_trade(round, portfolio, entry[1..])
    score = model.score(round, after)
    gain = figure_after(entry[0], "raises the score by ") else 0
    expect model.is_allowed(lifted, after) and gain == score - model.score(round, portfolio)
    expect entry[0].contains("gains nothing.") == (gain == 0) and (entry.size == 1) == (gain == 0)
    expect gain == 0 or rows(entry[1..])[0][1] == round.proposals[decision.proposal].name
    expect figure_after(report, "the best scores ") is some(best) and best >= score

    room = figure_after(entry[0], "may score up to ") else 0
    expect undecided.all(other => {
      model.score(round, other) <= score + room or not model.is_allowed(lifted, other)
    })
  }
}

fn check_run(round: Round, effort: Int) {
  undecided = model.allowed_portfolios(Round { ..round, decisions: [] })
  allowed = undecided.filter(portfolio => model.is_allowed(round, portfolio))
  sheets = Sheets.of(round)
  result = sheets.run("--effort {effort}")
  if effort == 0 and result.exit_code == 3 {
    expect result.stdout == ""
      and (not round.minimums.is_empty() or round.decisions.any(each => each.ruling == :fund))
    return
  }

  expect result.exit_code == if allowed.is_empty() { 1 } else { 0 }
  if allowed.is_empty() {
    expect result.stdout == ""
    expect effort == 0 or not result.stderr.contains("stopped")
    if undecided.is_empty() and effort > 0 {
      expect result == Sheets { ..sheets, decisions: none }.run()
    }

    expect undecided.is_empty() or result.stderr.contains("no portfolio can keep")
    check_refusal(round, result.stderr)
    return
  }

  report = result.stdout
  expect effort == 0 or not report.contains("stopped")

  portfolio = read_awards(round, report)
  expect model.is_allowed(round, portfolio)
  check_accounts(round, portfolio, report)
  check_sponsors(round, portfolio, report)
  check_restrictions(round, report)
  check_summary(round, portfolio, allowed, report)
  check_undecided(round, portfolio, undecided, report)
  check_prices(round, portfolio, undecided, report)
  check_runners_up(round, portfolio, undecided, report)
}

test "every figure that's printed is true, whether or not the search finishes" (
  seed: u32,
  scale: model.Scale,
) with scenarios {
  set_time_limit(120s)
  with_main(() => {
    round = model.crowded_round(seed, 9, scale)
    check_run(round, 0)
    check_run(round, 10)
  })
}

test "every figure is true with decisions too" (seed: u32, scale: model.Scale) with scenarios {
  set_time_limit(120s)
  with_main(() => {
    round = model.decided_round(seed, 7, scale)
    check_run(round, 0)
    check_run(round, 10)
  })
}

test "every figure is true with sponsors too" (seed: u32, scale: model.Scale) with scenarios {
  set_time_limit(120s)
  with_main(() => {
    round = model.with_sponsors(seed, model.decided_round(seed, 7, scale))
    check_run(round, 0)
    check_run(round, 10)
  })
}

fn without_accounts(report: Str) -> List<Text> {
  report.split_text("\n\n")
    .filter(part => not part.starts_with("PAYMENTS") and not part.starts_with("UNSPENT BALANCES"))
    .map(part => copy part)
}

test "sponsors only change who pays, and change nothing if none of their proposals is awarded" (
  seed: u32,
  scale: model.Scale,
  is_hurried: Bool,
) with scenarios {
  set_time_limit(120s)
  with_main(() => {
    effort = if is_hurried { "--effort 0" } else { "--effort 10" }
    round = model.decided_round(seed, 9, scale)
    plain = Sheets.of(round).run(effort)
    var sponsored = model.with_sponsors(seed, round)
    result = Sheets.of(sponsored).run(effort)
    expect result.exit_code == plain.exit_code and result.stderr == plain.stderr
    expect without_accounts(result.stdout) == without_accounts(plain.stdout)
    if plain.exit_code != 0 { return }

    for p, award in read_awards(round, plain.stdout) {
      if award is not none { sponsored.proposals[p].sponsor = none }
    }

    expect Sheets.of(sponsored).run(effort) == plain
  })
}
