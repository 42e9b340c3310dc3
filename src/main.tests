// These tests run the real main on a simulated machine.
import server/scenarios { CommandResult, run_command, write_file }
import ./command { Sheets, fund_header, minimum_header, with_main }

const example_proposals: [u8] = embed "../example/proposals.csv"
const example_funds: [u8] = embed "../example/funds.csv"
const example_minimums: [u8] = embed "../example/minimums.csv"
const example_decisions: [u8] = embed "../example/decisions.csv"
const decided_report: [u8] = embed "../example/decided_report.txt"
const example_report: [u8] = embed "../example/report.txt"

fn with_example(scene: fn()) {
  files: List<(Str, [u8])> = [
    ("p.csv", example_proposals),
    ("f.csv", example_funds),
    ("m.csv", example_minimums),
    ("d.csv", example_decisions),
  ]
  scenarios.run(main, autostart: false, files: files, scene)
}

test "the example prints its report" with scenarios {
  with_example(() => {
    expect run_command("p.csv f.csv --minimums m.csv")
      == CommandResult { stdout: example_report.utf8_lossy() }
    expect run_command("p.csv f.csv --minimums m.csv --decisions d.csv")
      == CommandResult { stdout: decided_report.utf8_lossy() }
  })
}

test "bad input is named, and nothing is printed" with scenarios {
  with_example(() => {
    expect run_command("p.csv x.csv")
      == CommandResult { exit_code: 2, stderr: "grants: x.csv: no such file or folder\n" }
    expect run_command("f.csv p.csv") == CommandResult {
      exit_code: 2,
      stderr: "grants: f.csv, row 1: \"fund\" isn't a known column\n",
    }

    expect run_command("p.csv f.csv --effort -1").exit_code == 2
  })
}

fn refusal(minimum_rows: Str) -> Text {
  write_file("m.csv", "region,minimum\n{minimum_rows}\n")
  result = run_command("p.csv f.csv --minimums m.csv")
  expect result.exit_code == 1 and result.stdout == ""
  result.stderr
}

test "minimums that can't be met give no portfolio, and the reason" with scenarios {
  with_example(() => {
    expect refusal("North,1\nWest,1")
      == "grants: the minimum of 1.00 for West can't be met: no proposal is in that region\n"
    expect refusal("North,340000.01").ends_with("its proposals ask for 340,000.00 at most\n")
    expect refusal("South,500000").ends_with("the funds can't pay for enough of its proposals\n")
    expect refusal("North,340000\nSouth,400000\nEast,1")
      == "grants: the funds can't meet these minimums together: North (340,000.00), South (400,000.00)\n"
  })
}

test "a runner-up may tie, or be shut out by a minimum" with scenarios {
  with_example(() => {
    write_file(
      "p.csv",
      "proposal,region,purpose,score,2027\nA,S,water,9,10\nB,N,water,5,10\nC,N,water,5,9\n",
    )
    write_file("f.csv", "fund,amount,purposes,last_year\nF,10,any,\n")
    write_file("m.csv", "region,minimum\nN,1\n")
    expect run_command("p.csv f.csv --minimums m.csv").stdout.ends_with("""
      RUNNERS-UP
        B: including it gives the same score.
          Change  Proposal  Version  Score    Cost
          add     B         full        +5  +10.00
          drop    C         full        -5   -9.00
          net                            0   +1.00

        A: no trade helps. With it, the regional minimums can't be met.

      """)
  })
}

test "a search that's cut short says so, and doesn't call the minimums impossible" with scenarios {
  with_example(() => {
    hurried = run_command("p.csv f.csv --effort 0").stdout
    expect hurried.contains("The search stopped early, and one may score up to")
    expect hurried.contains("The search stopped early, and another trade may score up to")

    // No set of these costs comes to exactly 22, but it takes a search to see that.
    write_file(
      "p.csv",
      "proposal,region,purpose,score,2027\nA,N,w,1,7\nB,N,w,1,11\nC,N,w,1,13\nD,N,w,1,17\n",
    )
    write_file("f.csv", "fund,amount,purposes,last_year\nF,22,any,\n")
    write_file("m.csv", "region,minimum\nN,22\n")
    expect run_command("p.csv f.csv --minimums m.csv --effort 0").exit_code == 3
    expect run_command("p.csv f.csv --minimums m.csv").exit_code == 1
  })
}

test "identical proposals, and no proposals or funds at all, are planned exactly" with scenarios {
  with_example(() => {
    header = "proposal,region,purpose,score,2027\n"
    write_file("p.csv", header + List.filled_by(40, n => "Well {n},N,water,7,1000\n").join(""))
    write_file("f.csv", "fund,amount,purposes,last_year\nF,20500,any,\n")
    printed = run_command("p.csv f.csv").stdout
    expect printed.contains("This portfolio scores 140. None scores more, or as much for less")
    expect printed.count("gives the same score.\n") == 20 and printed.count("drop") == 20

    write_file("p.csv", header)
    write_file("f.csv", "fund,amount,purposes,last_year\n")
    expect run_command("p.csv f.csv").stdout
      .contains("Funds 0 of 0 proposals, with 0.00 of the 0.00")
  })
}

test "a fund that no proposal can use is pointed out, and stays unspent" with scenarios {
  with_example(() => {
    write_file("f.csv", "fund,amount,purposes,last_year\nWells,900000,watr,\n")
    printed = run_command("p.csv f.csv").stdout
    expect printed.contains("AWARDS\n  None.\n")
    expect printed.contains("  Wells  watr      any    900,000.00  0.00  900,000.00\n")
    expect printed.contains("Note: Wells may pay for \"watr\", but no proposal has that purpose.\n")
  })
}

test "a name can't send commands to the terminal" with scenarios {
  with_example(() => {
    write_file(
      "p.csv",
      "proposal,region,purpose,score,2027\nA\u{1b},B\u{1b},C\u{1b},1,1\nD\u{1b},B,E\u{1b},1,9\n",
    )
    write_file("f.csv", "fund,amount,purposes,last_year\nF\u{1b},1,C\u{1b};G\u{1b},\n")
    result = run_command("p.csv f.csv")
    expect result.exit_code == 0 and not result.stdout.contains("\u{1b}")
  })
}

test "a proposal is awarded once, even if its rows differ in what can't be seen" with scenarios {
  with_example(() => {
    pasted = each("Hill\u{a0}Springs", "Hill  Springs", "Hill Springs\u{200e}")
    write_file(
      "p.csv",
      "proposal,version,region,purpose,score,2027\nHill Springs,,N,w,9,100\n{pasted},small,N,w,5,50\n",
    )
    expect run_command("p.csv f.csv").stdout.contains("Funds 1 of 1 proposal, with 100.00 of")
  })
}

test "a second file of minimums is refused, and doesn't replace the first" with scenarios {
  with_example(() => {
    write_file("west.csv", "region,minimum\nWest,1\n")
    result = run_command("p.csv f.csv --minimums west.csv --minimums m.csv")
    expect result.exit_code == 2 and result.stdout == ""
    expect result.stderr.contains("--minimums was given twice")
  })
}

test "a hurried refusal doesn't blame a region that may not be at fault" with scenarios {
  with_example(() => {
    // No set of N's costs comes to exactly 22, with or without S, but it takes a search to see
    // that.
    write_file(
      "p.csv",
      "proposal,region,purpose,score,2027\nA,N,w,1,7\nB,N,w,1,11\nC,N,w,1,13\nD,N,w,1,17\nE,S,w,1,1\n",
    )
    write_file("f.csv", "fund,amount,purposes,last_year\nF,22,any,\n")
    expect refusal("N,22\nS,1").starts_with("grants: the minimum of 22.00 for N can't be met")
    expect run_command("p.csv f.csv --minimums m.csv --effort 0") == CommandResult {
      exit_code: 1,
      stderr: "grants: the funds can't meet these minimums together: N (22.00), S (1.00). "
        + "The search stopped early, so some of them may not be at fault. Try a higher --effort\n",
    }
  })
}

test "a proposal that can't be paid for is told which version comes nearest" with scenarios {
  with_example(() => {
    write_file(
      "p.csv",
      "proposal,version,region,purpose,score,2027,2028\nA,big,N,w,3,40,\nA,slow,N,w,2,12,1\nA,late,N,w,1,,5\n",
    )
    write_file("f.csv", "fund,amount,purposes,last_year\nF,10,any,2027\n")
    expect run_command("p.csv f.csv").stdout
      .contains(`A: no trade helps. Even alone, its "slow" version is 3.00 short`)
  })
}

test "files are read as a spreadsheet saves them, with their years in any order" with scenarios {
  with_main(() => {
    proposals = "\u{feff}Proposal,Region,Purpose,Score,2028,2027,Notes\r\n"
      + "Hill Springs,North,water,61.25,\"$1,200.50\",\"$70,000\",site visited\r\n"
      + "Lakeside Clinic,South,clinic,64,0,70000.00,\r\n"
    funds = "Fund,Amount,Purposes,First Year,Last Year\r\n"
      + "Okafor Bequest,70000,Any,,2027\r\n"
      + "Clean Water Trust,70000,Water; sanitation,2026,2027\r\n"
      + "Reyes Gift,5000,any,2028,\r\n"

    report = """
      PORTFOLIO
        Funds 2 of 2 proposals, with 141,200.50 of the 145,000.00 available.
        This portfolio scores 125.25. None scores more, or as much for less money.

      AWARDS
        Proposal         Version  Region  Purpose  Score      Total
        Hill Springs     full     North   water    61.25  71,200.50
        Lakeside Clinic  full     South   clinic      64  70,000.00

      PAYMENTS
        Proposal         Year  Fund                    Pays  Of installment
        Hill Springs     2027  Clean Water Trust  70,000.00       70,000.00
        Hill Springs     2028  Reyes Gift          1,200.50        1,200.50
        Lakeside Clinic  2027  Okafor Bequest     70,000.00       70,000.00

      REGIONS
        Region  Minimum    Awarded
        North         -  71,200.50
        South         -  70,000.00

      UNSPENT BALANCES
        Fund               Purposes           Years             Amount        Paid   Unspent
        Okafor Bequest     any                through 2027   70,000.00   70,000.00      0.00
        Clean Water Trust  water; sanitation  2026-2027      70,000.00   70,000.00      0.00
        Reyes Gift         any                from 2028       5,000.00    1,200.50  3,799.50
        Total                                               145,000.00  141,200.50  3,799.50
        Note: Clean Water Trust may pay for "sanitation", but no proposal has that purpose.

      RUNNERS-UP
        None.

      """
    expect Sheets { proposals, funds }.run() == CommandResult { stdout: report }
  })
}

test "a cent settles a tie in score, and the alphabet one between short versions" with scenarios {
  with_main(() => {
    proposals = """
      proposal,version,region,purpose,score,2027
      Well A,,North,water,50,40000
      Well B,,North,water,50,39999.99
      Town Mains,West side,South,water,90,65000
      Town Mains,east side,South,water,80,65000
      """
    funds = fund_header + "General,60000,any,,"

    report = """
      PORTFOLIO
        Funds 1 of 3 proposals, with 39,999.99 of the 60,000.00 available.
        This portfolio scores 50. None scores more, or as much for less money.

      AWARDS
        Proposal  Version  Region  Purpose  Score      Total
        Well B    full     North   water       50  39,999.99

      PAYMENTS
        Proposal  Year  Fund          Pays  Of installment
        Well B    2027  General  39,999.99       39,999.99

      REGIONS
        Region  Minimum    Awarded
        North         -  39,999.99
        South         -       0.00

      UNSPENT BALANCES
        Fund     Purposes  Years     Amount       Paid    Unspent
        General  any       any    60,000.00  39,999.99  20,000.01
        Total                     60,000.00  39,999.99  20,000.01

      RUNNERS-UP
        Well A: including it gives the same score.
          Change  Proposal  Version  Score        Cost
          add     Well A    full       +50  +40,000.00
          drop    Well B    full       -50  -39,999.99
          net                            0       +0.01

        Town Mains: no trade helps. Even alone, its "east side" version is 5,000.00 short of money that may pay for it.

      """
    expect Sheets { proposals, funds }.run() == CommandResult { stdout: report }
  })
}

test "a trade lists its runner-up, then the drops, the resizes and the other additions"
    with scenarios {
  with_main(() => {
    proposals = """
      proposal,version,region,purpose,score,2027
      Village Taps,full,North,water,12,10000
      Lakeside Clinic,full,South,clinic,70,60000
      Lakeside Clinic,one ward,South,clinic,45,30000
      River Pumps,full,South,water,50,40000
      Mesa Boreholes,full,East,water,58,60000
      """
    funds = fund_header + "General,100000,any,,"

    report = """
      PORTFOLIO
        Funds 2 of 4 proposals, with 100,000.00 of the 100,000.00 available.
        This portfolio scores 120. None scores more, or as much for less money.

      AWARDS
        Proposal         Version  Region  Purpose  Score      Total
        Lakeside Clinic  full     South   clinic      70  60,000.00
        River Pumps      full     South   water       50  40,000.00

      PAYMENTS
        Proposal         Year  Fund          Pays  Of installment
        Lakeside Clinic  2027  General  60,000.00       60,000.00
        River Pumps      2027  General  40,000.00       40,000.00

      REGIONS
        Region  Minimum     Awarded
        North         -        0.00
        South         -  100,000.00
        East          -        0.00

      UNSPENT BALANCES
        Fund     Purposes  Years      Amount        Paid  Unspent
        General  any       any    100,000.00  100,000.00     0.00
        Total                     100,000.00  100,000.00     0.00

      RUNNERS-UP
        Village Taps: including it lowers the score by 5.
          Change  Proposal         Version           Score        Cost
          add     Village Taps     full                +12  +10,000.00
          drop    River Pumps      full                -50  -40,000.00
          resize  Lakeside Clinic  full -> one ward    -25  -30,000.00
          add     Mesa Boreholes   full                +58  +60,000.00
          net                                           -5        0.00

        Mesa Boreholes: including it lowers the score by 5.
          Change  Proposal         Version           Score        Cost
          add     Mesa Boreholes   full                +58  +60,000.00
          drop    River Pumps      full                -50  -40,000.00
          resize  Lakeside Clinic  full -> one ward    -25  -30,000.00
          add     Village Taps     full                +12  +10,000.00
          net                                           -5        0.00

      """
    expect Sheets { proposals, funds }.run() == CommandResult { stdout: report }
  })
}

test "a region can be awarded no more than each of its proposals' largest versions" with scenarios {
  with_main(() => {
    proposals = """
      proposal,version,region,purpose,score,2027,2028
      Hill Springs,full,North,water,88,120000,80000
      Hill Springs,two villages,North,water,61,70000,50000
      """
    funds = fund_header + "General,500000,any,,"
    expect Sheets { proposals, funds, minimums: minimum_header + "North,200000.01" }.run()
      == CommandResult {
        exit_code: 1,
        stderr: "grants: the minimum of 200,000.01 for North can't be met: its proposals ask for 200,000.00 at most\n",
      }
  })
}
