// These tests run the real main with the board's decisions.
import server/scenarios { CommandResult, run_command, write_file }
import ./main

const five_proposals = """
  proposal,version,region,purpose,score,2027,2028,2029
  Hill Springs,full,North,water,88,120000,80000,
  Hill Springs,two villages,North,water,61,70000,50000,
  Lakeside Clinic,full,South,clinic,92,150000,150000,
  Lakeside Clinic,one ward,South,clinic,64,110000,70000.50,
  River Pumps,full,South,water,57,60000,45000,
  Delta Maternity,full,East,clinic,74,90000,90000,
  Delta Maternity,repairs,East,clinic,31,55000,,
  Mesa Boreholes,full,East,water,66,,95000,85000
  """

// Only the proposals have their header.
data Sheets {
  proposals: Text = five_proposals,
  funds: Text = "General,500000,any,,",
  minimums: Text = "",
  decisions: Text,
}

fn Sheets.run(self, options: Str = "--decisions d.csv") -> CommandResult {
  write_file("p.csv", @proposals)
  write_file("f.csv", "fund,amount,purposes,first_year,last_year\n{@funds}")
  write_file("m.csv", "region,minimum\n{@minimums}")
  write_file("d.csv", "proposal,decision,version\n{@decisions}")
  run_command("p.csv f.csv --minimums m.csv {options}".trim())
}

fn with_main(scene: fn()) { scenarios.run(main.main, autostart: false, scene) }

fn refusal(message: Str) -> CommandResult {
  CommandResult { exit_code: 1, stderr: "grants: {message}\n" }
}

test "a file with no rows changes nothing, and a mistake is refused with its row" with scenarios {
  with_main(() => {
    empty = Sheets { decisions: "" }
    expect empty.run().exit_code == 0 and empty.run() == empty.run("")
    expect empty.run("--decisions d.csv --decisions d.csv").exit_code == 2
    expect Sheets { decisions: "Hill Springs,fund,full\nRiver Pumps,fund,two villages" }.run()
      == CommandResult {
        exit_code: 2,
        stderr: "grants: d.csv, row 3: \"River Pumps\" has no version called \"two villages\"\n",
      }
  })
}

test "a refusal names just the decisions and minimums that are at fault" with scenarios {
  with_main(() => {
    expect Sheets {
      funds: "General,499999.99,any,,",
      minimums: "South,100000",
      decisions: "Lakeside Clinic,fund,full\nMesa Boreholes,decline,\nHill Springs,fund,full",
    }.run()
      == refusal("no portfolio can keep: fund Lakeside Clinic (full), fund Hill Springs (full)")

    expect Sheets {
      minimums: "North,100000\nEast,150000",
      decisions: "River Pumps,fund,\nMesa Boreholes,decline,\nDelta Maternity,fund,repairs",
    }.run()
      == refusal(
        "no portfolio can keep: decline Mesa Boreholes, fund Delta Maternity (repairs), minimum East (150,000.00)"
      )

    expect Sheets {
      funds: "Wells,500000,water,,",
      decisions: "River Pumps,fund,\nlakeside clinic,fund,",
    }.run() == refusal("no portfolio can keep: fund Lakeside Clinic")
  })
}

test "minimums that can't be met anyway aren't blamed on a decision" with scenarios {
  with_main(() => {
    expect Sheets { minimums: "North,1\nWest,1", decisions: "Hill Springs,decline," }.run()
      == refusal("the minimum of 1.00 for West can't be met: no proposal is in that region")
  })
}

// No set of N's costs comes to exactly 22 without E, but it takes a search to see that.
const awkward_costs = """
  proposal,region,purpose,score,2027
  A,N,w,1,7
  B,N,w,1,11
  C,N,w,1,13
  D,N,w,1,17
  E,N,w,9,22
  F,S,w,1,1
  """

test "a search that stops early neither refuses nor blames a decision without saying so"
    with scenarios {
  with_main(() => {
    hurried = "--decisions d.csv --effort 0"
    var sheets = Sheets {
      proposals: awkward_costs,
      funds: "General,22,any,,",
      minimums: "N,22",
      decisions: "E,decline,",
    }

    expect sheets.run() == refusal("no portfolio can keep: decline E, minimum N (22.00)")
    expect sheets.run(hurried) == CommandResult {
      exit_code: 3,
      stderr: "grants: the search stopped before it found a way to keep the decisions and meet the minimums. Try a higher --effort\n",
    }

    sheets.decisions += "\nF,fund,"
    expect sheets.run(hurried).stderr.ends_with(
      ". The search stopped early, so some of them may not be at fault. Try a higher --effort\n"
    )
  })
}
