// Runs the real main on a simulated machine, for the tests that go through the whole command.
import server/scenarios { CommandResult, run_command, write_file }
import ./main
import ./printout
import ./round { Round }

pub const fund_header = "fund,amount,purposes,first_year,last_year\n"
pub const minimum_header = "region,minimum\n"
pub const decision_header = "proposal,decision,version\n"

// The whole text of each file. One that's none is left off the command line.
pub data Sheets { proposals: Text, funds: Text, minimums: Text? = none, decisions: Text? = none }

pub fn with_main(scene: fn()) { scenarios.run(main.main, autostart: false, scene) }

pub fn Sheets.of(round: Round) -> Sheets {
  Sheets {
    proposals: printout.proposal_sheet(round),
    funds: printout.fund_sheet(round),
    minimums: printout.minimum_sheet(round),
    decisions: if round.decisions.is_empty() { none } else { printout.decision_sheet(round) },
  }
}

// Saves the sheets as p.csv, f.csv, m.csv and d.csv, and plans them. Call it inside `with_main`.
pub fn Sheets.run(self, options: Str = "") -> CommandResult {
  write_file("p.csv", @proposals)
  write_file("f.csv", @funds)
  var arguments = "p.csv f.csv"
  if @minimums is some(text) {
    write_file("m.csv", text)
    arguments += " --minimums m.csv"
  }

  if @decisions is some(text) {
    write_file("d.csv", text)
    arguments += " --decisions d.csv"
  }

  run_command("{arguments} {options}".trim())
}

// The rows of one of the report's tables, with " | " between their cells, and then its notes.
pub fn table_in(result: CommandResult, title: Str) -> List<Text> {
  expect result.exit_code == 0 and result.stderr == ""
  printout.lines_under(result.stdout, title)[1..]
    .filter(line => line != "")
    .map(line => printout.cells(line).join(" | "))
}
