// A funding round: what's asked for, what there is to pay with, what each region is promised, and
// what the board has decided.
//
// Purposes and regions are compared exactly here, so whoever builds a Round gives each one a single
// spelling.

pub type Cents = Int where it >= 0
pub type Year = Int where 1000 <= it <= 9999

// A score counts hundredths of a point. It's positive, so one more award is always an improvement.
pub type Score = Int where it > 0

pub data Installment { purpose: Text, year: Year, cents: Cents }

// The installments are in the order of their years, which is the order that a sponsor pays them in.
pub data Version { name: Text, score: Score, installments: List<Installment> }

// Funds are matched to an installment's purpose, and the report shows the proposal's, so the two
// have to be the same. The sponsor is a fund's index.
pub data Proposal {
  name: Text,
  region: Text,
  purpose: Text,
  versions: List<Version>,
  sponsor: Size? = none,
} where every version in versions { version.is_for(purpose) }

pub data Minimum { region: Text, cents: Cents }

// A restriction that's none doesn't apply.
pub data Fund {
  name: Text,
  cents: Cents,
  purposes: List<Text>? = none,
  first_year: Year? = none,
  last_year: Year? = none,
}

// A proposal and a version are both given by their indexes.
pub data Decision { proposal: Size, ruling: Ruling }
pub type Ruling = fund | fund_version(Size) | decline

pub data Round {
  proposals: List<Proposal>,
  funds: List<Fund>,
  minimums: List<Minimum> = [],
  decisions: List<Decision> = [],
}

pub fn Version.cost(self) -> Int { @installments.sum(installment => installment.cents) }

pub fn Version.is_for(self, purpose: Str) -> Bool {
  @installments.all(installment => installment.purpose == purpose)
}

pub fn Fund.permits(self, installment: Installment) -> Bool {
  if @first_year is some(first) and installment.year < first { return false }
  if @last_year is some(last) and installment.year > last { return false }
  purposes = @purposes else return true
  purposes.has(installment.purpose)
}

// For each proposal, the index of the version that's awarded, or none if it's rejected. So no
// proposal can be awarded twice.
pub type Portfolio = List<Size?>

// The portfolios that a search is among. They keep these decisions, except that they break the
// `overturned` one, and they have the `required` proposal.
pub data Scope { decisions: List<Decision> = [], overturned: Size? = none, required: Size? = none }

// A portfolio to compare with the chosen one, and what a search showed about some scope: that none
// in it scores more than `score_ceiling`.
pub data Alternative { portfolio: Portfolio, score_ceiling: Int }

fn Ruling.allows(self, award: Size?) -> Bool {
  match self {
    :fund => award is not none
    :fund_version(version) => award == version
    :decline => award is none
  }
}

pub fn Scope.allows(self, p: Int, award: Size?) -> Bool {
  if award is none and @required is some(required) and required == p { return false }
  for at, decision in @decisions {
    if decision.proposal == p and decision.ruling.allows(award) == (@overturned == at) {
      return false
    }
  }

  true
}

pub fn Scope.has(self, portfolio: Portfolio) -> Bool {
  if @required is some(p) and portfolio[p] is none { return false }
  for at, decision in @decisions {
    if decision.ruling.allows(portfolio[decision.proposal]) == (@overturned == at) { return false }
  }

  true
}

pub fn Round.has_minimum(self) -> Bool { @minimums.any(minimum => minimum.cents > 0) }

// Whether anything has to be awarded.
pub fn Round.has_obligation(self) -> Bool {
  @has_minimum() or @decisions.any(decision => decision.ruling is not :decline)
}

pub fn Round.is_runner_up(self, portfolio: Portfolio, p: Size) -> Bool {
  portfolio[p] is none and not @decisions.has(Decision { proposal: p, ruling: :decline })
}

pub fn Round.awarded_versions(self, portfolio: Portfolio) -> List<read Version> {
  var versions = List<read Version>()
  for index, proposal in @proposals {
    if portfolio[index] is some(version) { versions.push(proposal.versions[version]) }
  }

  versions
}

pub spec fn score_of(proposal: Proposal, award: Size?) -> Int {
  if award is some(version) and version < proposal.versions.size {
    proposal.versions[version].score
  } else {
    0
  }
}

// The total score of the versions that are awarded to the first `count` proposals.
pub spec fn scored(round: Round, portfolio: [Size?], count: Int) -> Int {
  if count <= 0 or count > round.proposals.size or count > portfolio.size { return 0 }
  scored(round, portfolio, count - 1) + score_of(round.proposals[count - 1], portfolio[count - 1])
}

pub fn Round.score(self, portfolio: Portfolio) -> Int {
  claim result == scored(self, portfolio, @proposals.size)

  var total = 0
  for p, proposal in @proposals {
    if portfolio[p] is some(version) { total += proposal.versions[version].score }
  }

  total
}

pub fn Round.cost(self, portfolio: Portfolio) -> Int {
  @awarded_versions(portfolio).sum(version => version.cost())
}

test "a fund pays from its first year through its last, for its own purposes" {
  fund = Fund { name: "Wells", cents: 1, purposes: ["water"], first_year: 2027, last_year: 2028 }
  year = each(2026..=2029)
  expect fund.permits(Installment { purpose: "water", year, cents: 1 }) == (year is 2027 | 2028)
  expect not fund.permits(Installment { purpose: "clinic", year, cents: 1 })
  expect Fund { name: "General", cents: 1 }.permits(Installment {
    purpose: "clinic",
    year,
    cents: 1,
  })
}
