import cli
import io
import system
import ./input
import ./planner
import ./report
import ./round { Round }
import ./sheet { Mistake }

// The work that one unit of effort allows a search, which takes up to about a second.
const work_per_effort = 500_000_000

type Effort = Int where 0 <= it <= Int.max_value() / work_per_effort

// Chooses the grants with the highest total score that the funds can pay for.
//
// Each file is CSV, with these columns:
//   PROPOSALS    proposal, version, region, purpose, score, sponsor, and one for each year, such as 2027
//   FUNDS        fund, amount, purposes ("any", or a list such as "water; clinic"), first_year, last_year
//   --minimums   region, minimum
//   --decisions  proposal, decision ("fund" or "decline"), version
data Options {
  proposals: cli.File,
  funds: cli.File,
  minimums: cli.File?,   // the least that each region has to be awarded
  decisions: cli.File?,  // the proposals that have to be funded, or mustn't be
  effort: Effort = 10,   // how long to search before settling for the best so far
}

Options is cli.Cli {
  proposals as "PROPOSALS",
  funds as "FUNDS",
  minimums as "--minimums FILE",
  decisions as "--decisions FILE"
}

data Failure { exit_code: u8, message: Text }

fn load<T: Owned>(file: cli.File, parse: fn([u8]) -> T fails Mistake) -> T {
  bytes = io.read(file.path()) catch e { fail Failure { exit_code: 2, message: "{e.unquoted()}" } }
  parse(bytes) catch mistake { fail mistake_in(file, mistake) }
}

fn mistake_in(file: cli.File, mistake: Mistake) -> Failure {
  place = if mistake.row is some(row) { ", row {row}" } else { "" }
  Failure { exit_code: 2, message: "{file.path()}{place}: {mistake.message}" }
}

fn load_round(options: Options) -> Round {
  var spellings = input.Spellings.new()
  listed = load(options.proposals, bytes => input.read_proposals(bytes, edit spellings))
  funds = load(options.funds, bytes => input.read_funds(bytes, edit spellings))
  proposals = listed.with_sponsors(funds) catch e { fail mistake_in(options.proposals, e) }
  var round = Round { proposals, funds }
  if options.minimums is some(file) {
    round.minimums = load(file, bytes => input.read_minimums(bytes, edit spellings))
  }

  if options.decisions is some(file) {
    round.decisions = load(file, bytes => input.read_decisions(bytes, round.proposals))
  }

  round
}

fn run(options: Options) {
  round = load_round(options)
  plan = planner.plan(round, options.effort * work_per_effort) catch reason {
    fail match reason {
      :unmet(conflict) => Failure { exit_code: 1, message: report.unmet(round, conflict) }
      :out_of_effort => Failure { exit_code: 3, message: report.unsettled(round) }
    }
  }

  io.write_stdout(report.write(round, plan)) catch e {
    fail Failure { exit_code: 2, message: "the report is incomplete: {e}" }
  }
}

fn main() -> u8 {
  options = cli.read<Options>("grants", reject_repeats: true) catch e { return cli.report(e) }
  run(options) catch failure {
    return io.report(failure.exit_code, "grants: {system.unquoted_line(failure.message)}")
  }

  0
}
