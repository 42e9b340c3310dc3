// Reads a round from its sheets of proposals, funds, regional minimums and decisions.
import unicode
import ./amounts
import ./names { name_key }
import ./round { Decision, Fund, Installment, Minimum, Proposal, Ruling, Version, Year }
import ./sheet { Mistake, Row }

// Names with the same key are the same, and each keeps the spelling that it was first given. Use
// one of these for all of a round's sheets.
pub type Spellings { purposes: Names = Names {}, regions: Names = Names {} }

type Names { by_key: Map<Text, Text> = Map() }

pub fn Spellings.new() -> Spellings { Spellings {} }

fn Names.spelling(edit self, name: Str) -> Text { @by_key.get_or_insert(name_key(name), name) }

// Once a whole column is known to add up to an Int, no later sum of a part of it can overflow.
fn add_to_total(edit total: Int, amount: Int, row: Row, what: Str) {
  if amount >= Int.max_value() - total {
    fail row.mistake("the {what} must add up to less than {amounts.money(Int.max_value())}")
  }

  total += amount
}

// The proposals as they stand before the funds are read, which is without their sponsors.
pub type ListedProposals { proposals: List<Proposal>, sponsor_cells: List<SponsorCell> }

// The fund that one row names as its proposal's sponsor. Both names are as that row spells them.
data SponsorCell {
  row: Int,
  proposal: Size,
  is_first: Bool,  // No earlier row has this proposal.
  proposal_name: Text,
  fund_name: Text?,
}

// Each row is one version of a proposal, with a column for each year.
pub fn read_proposals(bytes: [u8], edit spellings: Spellings) -> ListedProposals {
  table = sheet.read(bytes, ["proposal", "region", "purpose", "score"], column => {
    column is "version" | "sponsor" or sheet.parse_year(column) is not none
  })

  years = table.columns.filter_map(column => sheet.parse_year(column)).sorted()
  if years.is_empty() {
    fail Mistake { row: none, message: "there's no column for a year's costs, such as \"2027\"" }
  }

  var proposals = List<Proposal>(), index_of = Map<Text, Size>()
  var sponsor_cells = List<SponsorCell>(), total_cost = 0, total_score = 0
  for row in table.rows {
    name = row.text("proposal")
    region = spellings.regions.spelling(row.text("region"))
    purpose = spellings.purposes.spelling(row.text("purpose"))
    if purpose.has(';') { fail row.mistake("a proposal can only have one purpose") }

    version = read_version(row, purpose, years)
    for each in version.installments { add_to_total(edit total_cost, each.cents, row, "costs") }
    add_to_total(edit total_score, version.score, row, "scores")

    p = index_of.get_or_insert(name_key(name), proposals.size)
    is_first = p == proposals.size
    if is_first {
      proposals.push(Proposal { name, region, purpose, versions: [] })
    }

    edit proposal = proposals[p]
    if proposal.region != region or proposal.purpose != purpose {
      fail row.mistake("an earlier row has \"{name}\" as {proposal.purpose} in {proposal.region}")
    }

    if proposal.versions.any(other => name_key(other.name) == name_key(version.name)) {
      fail row.mistake("\"{name}\" already has a version called \"{version.name}\"")
    }

    // allow(slow-guard): the search for a repeated name has just been over the same versions.
    proposal.versions.push(version)
    sponsor_cells.push(SponsorCell {
      row: row.number,
      proposal: p,
      is_first,
      proposal_name: name,
      fund_name: row.optional("sponsor"),
    })
  }

  ListedProposals { proposals, sponsor_cells }
}

// A proposal's first row gives it its sponsor, and its other rows have to agree.
pub fn ListedProposals.with_sponsors(take self, funds: [Fund]) -> List<Proposal> {
  keys = funds.map(fund => name_key(fund.name))
  for cell in @sponsor_cells {
    sponsor = cell.sponsor(keys)
    edit proposal = @proposals[cell.proposal]
    if cell.is_first { proposal.sponsor = sponsor }
    if sponsor != proposal.sponsor {
      earlier = if proposal.sponsor is some(f) {
        "sponsored by {funds[f].name}"
      } else {
        "with no sponsor"
      }

      fail Mistake {
        row: cell.row,
        message: "an earlier row has \"{cell.proposal_name}\" {earlier}",
      }
    }
  }

  @proposals
}

fn SponsorCell.sponsor(self, fund_keys: [Text]) -> Size? {
  name = try @fund_name
  fund_keys.find(name_key(name))
    else fail Mistake { row: @row, message: "there's no fund called \"{name}\"" }
}

fn read_version(row: Row, purpose: Str, years: [Year]) -> Version {
  score = row.score("score")
  var installments = List<Installment>()
  for year in years {
    column = "{year}"
    if row.optional(column) is none { continue }
    cents = row.cents(column)
    if cents > 0 { installments.push(Installment { purpose, year, cents }) }
  }

  if installments.is_empty() { fail row.mistake("it has no cost in any year") }
  Version { name: row.optional("version") else "full", score, installments }
}

pub fn read_funds(bytes: [u8], edit spellings: Spellings) -> List<Fund> {
  table =
    sheet.read(bytes, ["fund", "amount", "purposes", "last_year"], column => column == "first_year")
  var seen = Set<Text>(), total = 0
  table.rows.map(row => {
    fund = Fund {
      name: row.text("fund"),
      cents: row.cents("amount"),
      purposes: read_purposes(row, edit spellings),
      first_year: row.year("first_year"),
      last_year: row.year("last_year"),
    }

    if not seen.add(name_key(fund.name)) { fail row.mistake("\"{fund.name}\" is listed twice") }

    if fund.first_year is some(first) and fund.last_year is some(last) and first > last {
      fail row.mistake("the first_year is after the last_year")
    }

    add_to_total(edit total, fund.cents, row, "amounts")
    fund
  })
}

// A fund is only unrestricted if it says so, since a cell may be left blank by mistake.
fn read_purposes(row: Row, edit spellings: Spellings) -> List<Text>? {
  advice = "the purposes should be \"any\", or a list such as \"water; clinic\""
  cell = row.optional("purposes") else fail row.mistake(advice)
  if name_key(cell) == "any" { return none }

  var purposes = List<Text>()
  for part in cell.split(';') {
    name = unicode.trim(part)
    if name_key(name) is "" | "any" { fail row.mistake(advice) }
    purposes.push_unique(spellings.purposes.spelling(name))
  }

  purposes
}

pub fn read_minimums(bytes: [u8], edit spellings: Spellings) -> List<Minimum> {
  table = sheet.read(bytes, ["region", "minimum"], _ => false)
  var seen = Set<Text>()
  table.rows.map(row => {
    region = spellings.regions.spelling(row.text("region"))
    if not seen.add(region) { fail row.mistake("\"{region}\" is listed twice") }
    Minimum { region, cents: row.cents("minimum") }
  })
}

pub fn read_decisions(bytes: [u8], proposals: [Proposal]) -> List<Decision> {
  table = sheet.read(bytes, ["proposal", "decision"], column => column == "version")
  keys = proposals.map(proposal => name_key(proposal.name))
  var seen = Set<Int>()
  table.rows.map(row => {
    name = row.text("proposal")
    p = keys.find(name_key(name)) else fail row.mistake("there's no proposal called \"{name}\"")
    if not seen.add(p) { fail row.mistake("\"{name}\" is listed twice") }
    Decision { proposal: p, ruling: read_ruling(row, proposals[p]) }
  })
}

fn read_ruling(row: Row, proposal: Proposal) -> Ruling {
  word = row.text("decision")
  match (name_key(word), row.optional("version")) {
    ("fund", none) => :fund
    ("fund", some(name)) => {
      version = proposal.versions.find_where(each => name_key(each.name) == name_key(name))
        else fail row.mistake("\"{proposal.name}\" has no version called \"{name}\"")
      :fund_version(version)
    }
    ("decline", none) => :decline
    ("decline", some(_)) =>
      fail row.mistake("a decline is of the whole proposal, so its version should be blank")
    else => fail row.mistake("\"{word}\" under decision should be \"fund\" or \"decline\"")
  }
}
