// These tests run the real main on a simulated machine.
import server/scenarios { CommandResult, run_command, write_file }

const proposals: [u8] = embed "../example/proposals.csv"
const funds: [u8] = embed "../example/funds.csv"
const minimums: [u8] = embed "../example/minimums.csv"
const decisions: [u8] = embed "../example/decisions.csv"
const decided_report: [u8] = embed "../example/decided_report.txt"
const example_report: [u8] = embed "../example/report.txt"

fn with_example(scene: fn()) {
  files: List<(Str, [u8])> = [
    ("p.csv", proposals),
    ("f.csv", funds),
    ("m.csv", minimums),
    ("d.csv", decisions),
  ]
  scenarios.run(main, autostart: false, files: files, scene)
}

test "the example prints its report" with scenarios {
  with_example(() => {
    expect run_command("p.csv f.csv --minimums m.csv")
      == CommandResult { stdout: example_report.utf8_lossy() }
    expect run_command("p.csv f.csv --minimums m.csv --decisions d.csv")
      == CommandResult { stdout: decided_report.utf8_lossy() }
  })
}

test "bad input is named, and nothing is printed" with scenarios {
  with_example(() => {
    expect run_command("p.csv x.csv")
      == CommandResult { exit_code: 2, stderr: "grants: x.csv: no such file or folder\n" }
    expect run_command("f.csv p.csv") == CommandResult {
      exit_code: 2,
      stderr: "grants: f.csv, row 1: \"fund\" isn't a known column\n",
    }

    expect run_command("p.csv f.csv --effort -1").exit_code == 2
  })
}

fn refusal(minimum_rows: Str) -> Text {
  write_file("m.csv", "region,minimum\n{minimum_rows}\n")
  result = run_command("p.csv f.csv --minimums m.csv")
  expect result.exit_code == 1 and result.stdout == ""
  result.stderr
}

test "minimums that can't be met give no portfolio, and the reason" with scenarios {
  with_example(() => {
    expect refusal("North,1\nWest,1")
      == "grants: the minimum of 1.00 for West can't be met: no proposal is in that region\n"
    expect refusal("North,340000.01").ends_with("its proposals ask for 340,000.00 at most\n")
    expect refusal("South,500000").ends_with("the funds can't pay for enough of its proposals\n")
    expect refusal("North,340000\nSouth,400000\nEast,1")
      == "grants: the funds can't meet these minimums together: North (340,000.00), South (400,000.00)\n"
  })
}

test "a runner-up may tie, or be shut out by a minimum" with scenarios {
  with_example(() => {
    write_file(
      "p.csv",
      "proposal,region,purpose,score,2027\nA,S,water,9,10\nB,N,water,5,10\nC,N,water,5,9\n",
    )
    write_file("f.csv", "fund,amount,purposes,last_year\nF,10,any,\n")
    write_file("m.csv", "region,minimum\nN,1\n")
    expect run_command("p.csv f.csv --minimums m.csv").stdout.ends_with("""
      RUNNERS-UP
        B: including it gives the same score.
          Change  Proposal  Version  Score    Cost
          add     B         full        +5  +10.00
          drop    C         full        -5   -9.00
          net                            0   +1.00

        A: no trade helps. With it, the regional minimums can't be met.

      """)
  })
}

test "a search that's cut short says so, and doesn't call the minimums impossible" with scenarios {
  with_example(() => {
    hurried = run_command("p.csv f.csv --effort 0").stdout
    expect hurried.contains("The search stopped early, and one may score up to")
    expect hurried.contains("The search stopped early, and another trade may score up to")

    // No set of these costs comes to exactly 22, but it takes a search to see that.
    write_file(
      "p.csv",
      "proposal,region,purpose,score,2027\nA,N,w,1,7\nB,N,w,1,11\nC,N,w,1,13\nD,N,w,1,17\n",
    )
    write_file("f.csv", "fund,amount,purposes,last_year\nF,22,any,\n")
    write_file("m.csv", "region,minimum\nN,22\n")
    expect run_command("p.csv f.csv --minimums m.csv --effort 0").exit_code == 3
    expect run_command("p.csv f.csv --minimums m.csv").exit_code == 1
  })
}

test "identical proposals, and no proposals or funds at all, are planned exactly" with scenarios {
  with_example(() => {
    header = "proposal,region,purpose,score,2027\n"
    write_file("p.csv", header + List.filled_by(40, n => "Well {n},N,water,7,1000\n").join(""))
    write_file("f.csv", "fund,amount,purposes,last_year\nF,20500,any,\n")
    printed = run_command("p.csv f.csv").stdout
    expect printed.contains("This portfolio scores 140. None scores more, or as much for less")
    expect printed.count("gives the same score.\n") == 20 and printed.count("drop") == 20

    write_file("p.csv", header)
    write_file("f.csv", "fund,amount,purposes,last_year\n")
    expect run_command("p.csv f.csv").stdout
      .contains("Funds 0 of 0 proposals, with 0.00 of the 0.00")
  })
}

test "a fund that no proposal can use is pointed out, and stays unspent" with scenarios {
  with_example(() => {
    write_file("f.csv", "fund,amount,purposes,last_year\nWells,900000,watr,\n")
    printed = run_command("p.csv f.csv").stdout
    expect printed.contains("AWARDS\n  None.\n")
    expect printed.contains("  Wells  watr      any    900,000.00  0.00  900,000.00\n")
    expect printed.contains("Note: Wells may pay for \"watr\", but no proposal has that purpose.\n")
  })
}

test "a name can't send commands to the terminal" with scenarios {
  with_example(() => {
    write_file(
      "p.csv",
      "proposal,region,purpose,score,2027\nA\u{1b},B\u{1b},C\u{1b},1,1\nD\u{1b},B,E\u{1b},1,9\n",
    )
    write_file("f.csv", "fund,amount,purposes,last_year\nF\u{1b},1,C\u{1b};G\u{1b},\n")
    result = run_command("p.csv f.csv")
    expect result.exit_code == 0 and not result.stdout.contains("\u{1b}")
  })
}

test "a proposal is awarded once, even if its rows differ in what can't be seen" with scenarios {
  with_example(() => {
    pasted = each("Hill\u{a0}Springs", "Hill  Springs", "Hill Springs\u{200e}")
    write_file(
      "p.csv",
      "proposal,version,region,purpose,score,2027\nHill Springs,,N,w,9,100\n{pasted},small,N,w,5,50\n",
    )
    expect run_command("p.csv f.csv").stdout.contains("Funds 1 of 1 proposal, with 100.00 of")
  })
}

test "a second file of minimums is refused, and doesn't replace the first" with scenarios {
  with_example(() => {
    write_file("west.csv", "region,minimum\nWest,1\n")
    result = run_command("p.csv f.csv --minimums west.csv --minimums m.csv")
    expect result.exit_code == 2 and result.stdout == ""
    expect result.stderr.contains("--minimums was given twice")
  })
}

test "a hurried refusal doesn't blame a region that may not be at fault" with scenarios {
  with_example(() => {
    // No set of N's costs comes to exactly 22, with or without S, but it takes a search to see
    // that.
    write_file(
      "p.csv",
      "proposal,region,purpose,score,2027\nA,N,w,1,7\nB,N,w,1,11\nC,N,w,1,13\nD,N,w,1,17\nE,S,w,1,1\n",
    )
    write_file("f.csv", "fund,amount,purposes,last_year\nF,22,any,\n")
    expect refusal("N,22\nS,1").starts_with("grants: the minimum of 22.00 for N can't be met")
    expect run_command("p.csv f.csv --minimums m.csv --effort 0") == CommandResult {
      exit_code: 1,
      stderr: "grants: the funds can't meet these minimums together: N (22.00), S (1.00). "
        + "The search stopped early, so some of them may not be at fault. Try a higher --effort\n",
    }
  })
}

test "a proposal that can't be paid for is told which version comes nearest" with scenarios {
  with_example(() => {
    write_file(
      "p.csv",
      "proposal,version,region,purpose,score,2027,2028\nA,big,N,w,3,40,\nA,slow,N,w,2,12,1\nA,late,N,w,1,,5\n",
    )
    write_file("f.csv", "fund,amount,purposes,last_year\nF,10,any,2027\n")
    expect run_command("p.csv f.csv").stdout
      .contains(`A: no trade helps. Even alone, its "slow" version is 3.00 short`)
  })
}
