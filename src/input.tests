import random
import ./typist { disguised }

const proposal_header = "proposal,version,region,purpose,score,2028,2027\n"
const fund_header = "fund,amount,purposes,first_year,last_year\n"

test "versions are gathered, and names keep their first spelling across the sheets" {
  var spellings = Spellings {}
  rows = "Well,,North,Water,9.5,20,$10.01\nPump,,South,water,1,,1\nwell,small,north,WATER,5,0,7\n"
  proposals = read_proposals(proposal_header + rows, edit spellings).proposals
  expect proposals.map(proposal => proposal.name) == ["Well", "Pump"]
  expect proposals[0].versions == [
    Version {
      name: "full",
      score: 950,
      installments: [
        Installment { purpose: "Water", year: 2027, cents: 10_01 },
        Installment { purpose: "Water", year: 2028, cents: 20_00 },
      ],
    },
    Version {
      name: "small",
      score: 500,
      installments: [Installment { purpose: "Water", year: 2027, cents: 7_00 }],
    },
  ]

  expect read_funds(fund_header + "A,5,water; clinic,2027,2028\nB,0,Any,,\n", edit spellings) == [
    Fund {
      name: "A",
      cents: 500,
      purposes: ["Water", "clinic"],
      first_year: 2027,
      last_year: 2028,
    },
    Fund { name: "B", cents: 0 },
  ]
  expect read_minimums("region,minimum\nNORTH,3\n", edit spellings)
    == [Minimum { region: "North", cents: 300 }]
}

fn proposal_mistake(rows: Str) -> Text {
  var spellings = Spellings {}
  _ = read_proposals(proposal_header + rows, edit spellings) catch e { return e.message }
  "accepted"
}

fn fund_mistake(rows: Str) -> Text {
  var spellings = Spellings {}
  _ = read_funds(fund_header + rows, edit spellings) catch e { return e.message }
  "accepted"
}

test "mistakes in proposals are refused" {
  expect proposal_mistake(",,N,w,1,1,1") == "the proposal is blank"
  expect proposal_mistake("A,,N,w,0,1,1").contains("should be a number above 0")
  expect proposal_mistake("A,,N,w,1,-1,1").starts_with(`"-1" under 2028 should be an amount`)
  expect proposal_mistake("A,,N,w,1,0,") == "it has no cost in any year"
  expect proposal_mistake("A,,N,w;c,1,1,1") == "a proposal can only have one purpose"
  expect proposal_mistake("A,,N,w,1,1,1\nA,Full,N,w,1,1,1")
    == `"A" already has a version called "Full"`
  expect proposal_mistake("A,,N,w,1,1,1\nA,b,S,w,1,1,1") == `an earlier row has "A" as w in N`
  expect proposal_mistake("A,,N,w,1,92233720368547758,1")
    .starts_with("the costs must add up to less")
}

test "mistakes in funds are refused" {
  expect fund_mistake(each("A,1,,,", "A,1,any;water,,", "A,1,water;,,"))
    .starts_with("the purposes should")
  expect fund_mistake("A,1,any,,27") == `"27" under last_year should be a year such as 2027`
  expect fund_mistake("A,1,any,2028,2027") == "the first_year is after the last_year"
  expect fund_mistake("A,1,any,,\na,1,any,,") == `"a" is listed twice`
  expect fund_mistake("A,92233720368547758,any,,\nB,1,any,,")
    .starts_with("the amounts must add up to less")
}

test "a region can't have two minimums" {
  var spellings = Spellings {}
  expect read_minimums("region,minimum\nN,1\nn,2", edit spellings) fails Mistake { row: 3, .. }
}

test "a damaged sheet is read or refused, without a panic" (position: u16, byte: u8) {
  var bytes = concat([proposal_header, "A,,N,w,1.5,\"1,000.25\",1\nA,b,N,w,1,,$2\n"])
  bytes[Int(position) % bytes.size] = byte
  var spellings = Spellings {}
  proposals = read_proposals(bytes, edit spellings).proposals catch Mistake(_) { return }
  expect proposals.all(proposal => proposal.versions.all(version => version.cost() > 0))
}

test "a point between thousands isn't taken for a decimal point" {
  expect proposal_mistake("A,,N,w,1,120.000,1").starts_with(`"120.000" under 2028 should be`)
  expect proposal_mistake("A,,N,w,1.500,1,1").starts_with(`"1.500" under score should be`)
  expect fund_mistake("A,250.000,any,,").starts_with(`"250.000" under amount should be`)
}

test "a name is the same in every column of every sheet, however it's retyped" (seed: u32) {
  var rng = random.new(seed), spellings = Spellings {}
  name = "são joão d'el-rei 2"
  other = List.filled_by(6, _ => disguised(name, edit rng))

  rows = "{name},big,{name},{name},1,1,1\n{other[0]},small,{other[1]},{other[2]},1,1,1\n"
  proposals = read_proposals(proposal_header + rows, edit spellings).proposals
  expect proposals.map(each => each.name) == [name] and proposals[0].versions.size == 2
  expect read_funds(fund_header + "A,1,{other[3]},,", edit spellings)[0].purposes == [name]
  expect read_minimums("region,minimum\n{other[4]},1", edit spellings)[0].region == name

  expect proposal_mistake("A,{name},N,w,1,1,1\nA,{other[5]},N,w,1,1,1").contains("already has")
  expect fund_mistake("{name},1,any,,\n{other[5]},1,any,,").ends_with("is listed twice")
  expect read_minimums("region,minimum\n{name},1\n{other[5]},1", edit spellings) fails Mistake {
    row: 3,
    ..,
  }

  header = "fund,amount,purposes,{disguised("last year", edit rng)}\n"
  expect read_funds(header + "A,1,{disguised("any", edit rng)},2027", edit spellings)
    == [Fund { name: "A", cents: 1_00, last_year: 2027 }]
}

test "names that can be told apart stay apart" {
  var spellings = Spellings {}
  names = each<List<Text>>(
    ["são joão 2", "sao joao 2", "sãojoão 2", "são-joão 2", "são joão ²", "são joão"],
    ["Marys", "Mary's", "Mary”s", "Mary`s", "Mary´s", "Mary‚s", "Mary-s", "Mary−s", "Mary‖s"],
    ["iz", "íz", "îz", "ïz", "ịz", "iż", "lz"],
  )
  rows = names.map(name => "{name},,N,w,1,1,1\n").join("")
  expect read_proposals(proposal_header + rows, edit spellings).proposals.size == names.size
}

fn decisions_in(rows: Str, header: Str = "proposal,decision,version\n") -> List<Decision> {
  var spellings = Spellings {}
  versions = "são joão,,N,w,2,2,2\nsão joão,one well,N,w,1,1,1\nB,,N,w,1,1,1\nC,,N,w,1,1,1\n"
  read_decisions(
    header + rows,
    read_proposals(proposal_header + versions, edit spellings).proposals,
  )
}

test "decisions keep their file's order, and a blank version is any version" {
  expect decisions_in("C,decline,\nsão joão,fund,\nB,fund,full") == [
    Decision { proposal: 2, ruling: :decline },
    Decision { proposal: 0, ruling: :fund },
    Decision { proposal: 1, ruling: :fund_version(0) },
  ]
  expect decisions_in("promised,fund,B", "Notes,Decision,Proposal\n")
    == [Decision { proposal: 1, ruling: :fund }]
  expect decisions_in("").is_empty()
}

fn decision_mistake(rows: Str) -> Text {
  _ = decisions_in(rows) catch e { return "{e.row else 0}: {e.message}" }
  "accepted"
}

test "mistakes in decisions are refused, with their rows" {
  expect decision_mistake("B,fund,\nsao joao,fund,") == `3: there's no proposal called "sao joao"`
  expect decision_mistake("B,fund,one well") == `2: "B" has no version called "one well"`
  expect decision_mistake("B,defer,") == `2: "defer" under decision should be "fund" or "decline"`
  expect decision_mistake("B,,full") == "2: the decision is blank"
  expect decision_mistake("B,fund,\n\nb,{each("fund", "decline")},") == `4: "b" is listed twice`
  expect decision_mistake("B,decline,full").starts_with("2: a decline is of the whole proposal")
  expect decisions_in("B,fund,full", "proposal,decision,verison\n") fails Mistake { row: 1, .. }
}

test "a decision is the same however it's retyped" (seed: u32) {
  var rng = random.new(seed)
  retyped = ["são joão", "fund", "one well", "decline"].map(cell => disguised(cell, edit rng))
  expect decisions_in("{retyped[..3].join(",")}\nB,{retyped[3]},") == [
    Decision { proposal: 0, ruling: :fund_version(1) },
    Decision { proposal: 1, ruling: :decline },
  ]
  expect decision_mistake("são joão,fund,\n{retyped[0]},fund,").ends_with("is listed twice")
}

fn sponsors_in(rows: Str) -> List<Size?> {
  var spellings = Spellings {}
  listed =
    read_proposals("proposal,version,Sponsor,region,purpose,score,2027\n{rows}", edit spellings)
  funds = read_funds(fund_header + "General,1,any,,\nsão joão,1,clinic,,", edit spellings)
  listed.with_sponsors(funds).map(proposal => proposal.sponsor)
}

test "a sponsor is a fund, however it's retyped, or blank for none" (seed: u32) {
  var rng = random.new(seed)
  retyped = List.filled_by(2, _ => disguised("são joão", edit rng))
  rows = "A,,{retyped[0]},N,w,1,1\nB,, ,N,w,1,1\nC,,general,N,w,1,1\na,b,{retyped[1]},N,w,1,1"
  expect sponsors_in(rows) == [1, none, 0]
}

// The two sponsors are those of one proposal's versions, in rows 2 and 4.
fn sponsor_mistake(first: Str, second: Str) -> Text {
  rows = "A,big,{first},N,w,1,1\nB,,,N,w,1,1\nA,small,{second},N,w,1,1"
  _ = sponsors_in(rows) catch e { return "{e.row else 0}: {e.message}" }
  "accepted"
}

test "a sponsor that's unknown, or differs between versions, is refused at its first row" {
  expect sponsor_mistake("sao joao", each("sao joao", "são joão", ""))
    == `2: there's no fund called "sao joao"`
  expect sponsor_mistake("General", "Genral") == `4: there's no fund called "Genral"`
  expect sponsor_mistake("general", each("", "são joão"))
    == `4: an earlier row has "A" sponsored by General`
  expect sponsor_mistake("", "General") == `4: an earlier row has "A" with no sponsor`
}

test "a row whose sponsor differs is quoted in its own spelling" {
  expect sponsors_in("Well,big,General,N,w,1,1\nWELL,small,,N,w,1,1") fails Mistake {
    row: 3,
    message: `an earlier row has "WELL" sponsored by General`,
  }
}
