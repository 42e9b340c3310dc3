// These tests run the real main with sponsors.
import server/scenarios { CommandResult, run_command, write_file }
import ./main

fn with_main(scene: fn()) { scenarios.run(main.main, autostart: false, scene) }

// Of the two sheets, only `proposals` includes its header.
fn run(proposals: Str, funds: Str, options: Str = "") -> CommandResult {
  write_file("p.csv", proposals)
  write_file("f.csv", "fund,amount,purposes,first_year,last_year\n{funds}")
  run_command("p.csv f.csv {options}".trim())
}

test "a sponsor that isn't among the funds is refused with its row" with scenarios {
  with_main(() => {
    proposals = """
      proposal,version,region,purpose,score,2027,sponsor
      River Pumps,full,South,water,57,60000,
      Hill Springs,full,North,water,61,70000,Clean Water Fund
      """
    expect run(proposals, "General,200000,any,,\nClean Water Trust,90000,water,,")
      == CommandResult {
        exit_code: 2,
        stderr: "grants: p.csv, row 3: there's no fund called \"Clean Water Fund\"\n",
      }
  })
}

test "a version that leaves out its proposal's sponsor is refused with its row" with scenarios {
  with_main(() => {
    proposals = """
      proposal,version,region,purpose,score,2027,sponsor
      River Pumps,full,South,water,57,60000,
      Hill Springs,full,North,water,88,120000,Clean Water Trust
      Hill Springs,two villages,North,water,61,70000,
      """
    expect run(proposals, "General,200000,any,,\nClean Water Trust,90000,water,,")
      == CommandResult {
        exit_code: 2,
        stderr: "grants: p.csv, row 4: an earlier row has \"Hill Springs\" sponsored by Clean Water Trust\n",
      }
  })
}
