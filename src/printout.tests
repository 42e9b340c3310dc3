// Writes a round as sheets, and reads a printed report back, without any of the program's code.
import ./round { Round }

fn decimal(hundredths: Int) -> Text { "{hundredths / 100}.{(hundredths % 100).zero_pad(2)}" }

// Reads a figure such as "-1,200.50", "+3" or "0.5" as hundredths.
pub fn figure(text: Str) -> Int {
  plain = text.replace(",", "")
  (whole, fraction) = plain.cut('.')
  "{whole}{(fraction else "").pad_end(2, '0')}".to_int() else panic("{text} is a figure")
}

// The figure that follows these words, if the text has them.
pub fn figure_after(text: Str, words: Str) -> Int? {
  rest = try text.cut_text(words).1
  figure((try rest.words().first()).trim_chars(ascii_set(".,")))
}

// Reads a first and a last year, such as "2027-2028", "from 2027" or "any".
pub fn years(text: Str) -> (Int?, Int?) {
  if text == "any" { return (none, none) }
  if text.strip_prefix("from ") is some(first) { return (first.to_int(), none) }
  if text.strip_prefix("through ") is some(last) { return (none, last.to_int()) }
  (first, last) = text.cut('-')
  (first.to_int(), (last else first).to_int())
}

// The sponsor column is only there if some proposal has a sponsor.
pub fn proposal_sheet(round: Round) -> Text {
  has_sponsors = round.proposals.any(proposal => proposal.sponsor is not none)
  var sheet = "proposal,version,region,purpose,score,2027,2028,2029"
  sheet += if has_sponsors { ",sponsor\n" } else { "\n" }
  for proposal in round.proposals {
    for version in proposal.versions {
      sheet += "{proposal.name},{version.name},{proposal.region},{proposal.purpose},"
      sheet += decimal(version.score)
      for year in 2027..=2029 {
        sheet += ",{decimal(version.installments.first_where(each => each.year == year)?.cents else 0)}"
      }

      if has_sponsors { sheet += "," }
      if proposal.sponsor is some(f) { sheet += round.funds[f].name }
      sheet += "\n"
    }
  }

  sheet
}

fn year_cell(year: Int?) -> Text {
  if year is some(number) { "{number}" } else { "" }
}

pub fn fund_sheet(round: Round) -> Text {
  rows = round.funds.map(fund => {
    purposes = fund.purposes?.join(";") else "any"
    years = "{year_cell(fund.first_year)},{year_cell(fund.last_year)}"
    "{fund.name},{decimal(fund.cents)},{purposes},{years}\n"
  })

  "fund,amount,purposes,first_year,last_year\n" + rows.join("")
}

pub fn minimum_sheet(round: Round) -> Text {
  "region,minimum\n" + round.minimums.map(each => "{each.region},{decimal(each.cents)}\n").join("")
}

pub fn decision_sheet(round: Round) -> Text {
  rows = round.decisions.map(decision => {
    proposal = round.proposals[decision.proposal]
    version = if decision.ruling is :fund_version(v) { copy proposal.versions[v].name } else { "" }
    "{proposal.name},{if decision.ruling is :decline { "decline" } else { "fund" }},{version}\n"
  })

  "proposal,decision,version\n" + rows.join("")
}

// The lines below a title, up to the next title.
pub fn lines_under(report: Str, title: Str) -> List<Text> {
  below = report.cut_text("{title}\n").1 else panic("the report has {title}")
  var lines = List<Text>()
  for line in below.lines() {
    if line != "" and not line.starts_with(" ") { break }
    if line != "  None." { lines.push(line) }
  }

  lines
}

// The cells that aren't blank.
pub fn cells(line: Str) -> List<Text> {
  line.split_text("  ").filter(cell => cell != "").map(cell => copy cell.trim())
}

// The cells in each row below a table's header.
pub fn rows(lines: [Text]) -> List<List<Text>> {
  var found = List<List<Text>>()
  for at, line in lines {
    if at == 0 or line == "" or line.starts_with("  Note:") { continue }
    found.push(cells(line))
  }

  found
}
