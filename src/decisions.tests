// These tests run the real main with the board's decisions.
import server/scenarios { CommandResult }
import ./command { Sheets, decision_header, fund_header, minimum_header, with_main }

const five_proposals = """
  proposal,version,region,purpose,score,2027,2028,2029
  Hill Springs,full,North,water,88,120000,80000,
  Hill Springs,two villages,North,water,61,70000,50000,
  Lakeside Clinic,full,South,clinic,92,150000,150000,
  Lakeside Clinic,one ward,South,clinic,64,110000,70000.50,
  River Pumps,full,South,water,57,60000,45000,
  Delta Maternity,full,East,clinic,74,90000,90000,
  Delta Maternity,repairs,East,clinic,31,55000,,
  Mesa Boreholes,full,East,water,66,,95000,85000
  """

const undecided = Sheets {
  proposals: five_proposals,
  funds: fund_header + "General,500000,any,,",
  minimums: minimum_header,
}

fn refusal(message: Str) -> CommandResult {
  CommandResult { exit_code: 1, stderr: "grants: {message}\n" }
}

test "a file with no rows changes nothing, and a mistake is refused with its row" with scenarios {
  with_main(() => {
    empty = Sheets { ..undecided, decisions: decision_header }
    expect empty.run().exit_code == 0 and empty.run() == undecided.run()
    expect empty.run("--decisions d.csv").exit_code == 2
    expect Sheets {
      ..undecided,
      decisions: decision_header + "Hill Springs,fund,full\nRiver Pumps,fund,two villages",
    }.run()
      == CommandResult {
        exit_code: 2,
        stderr: "grants: d.csv, row 3: \"River Pumps\" has no version called \"two villages\"\n",
      }
  })
}

test "a file without even a header is refused" with scenarios {
  with_main(() => {
    expect Sheets { ..undecided, decisions: "" }.run()
      == CommandResult { exit_code: 2, stderr: "grants: d.csv: it's empty\n" }
  })
}

test "a refusal names just the decisions and minimums that are at fault" with scenarios {
  with_main(() => {
    expect Sheets {
      ..undecided,
      funds: fund_header + "General,499999.99,any,,",
      minimums: minimum_header + "South,100000",
      decisions: decision_header
        + "Lakeside Clinic,fund,full\nMesa Boreholes,decline,\nHill Springs,fund,full",
    }.run()
      == refusal("no portfolio can keep: fund Lakeside Clinic (full), fund Hill Springs (full)")

    expect Sheets {
      ..undecided,
      minimums: minimum_header + "North,100000\nEast,150000",
      decisions: decision_header
        + "River Pumps,fund,\nMesa Boreholes,decline,\nDelta Maternity,fund,repairs",
    }.run()
      == refusal(
        "no portfolio can keep: decline Mesa Boreholes, fund Delta Maternity (repairs), minimum East (150,000.00)"
      )

    expect Sheets {
      ..undecided,
      funds: fund_header + "Wells,500000,water,,",
      decisions: decision_header + "River Pumps,fund,\nlakeside clinic,fund,",
    }.run() == refusal("no portfolio can keep: fund Lakeside Clinic")
  })
}

test "minimums that can't be met anyway aren't blamed on a decision" with scenarios {
  with_main(() => {
    expect Sheets {
      ..undecided,
      minimums: minimum_header + "North,1\nWest,1",
      decisions: decision_header + "Hill Springs,decline,",
    }.run() == refusal("the minimum of 1.00 for West can't be met: no proposal is in that region")
  })
}

// No set of N's costs comes to exactly 22 without E, but it takes a search to see that.
const awkward_costs = """
  proposal,region,purpose,score,2027
  A,N,w,1,7
  B,N,w,1,11
  C,N,w,1,13
  D,N,w,1,17
  E,N,w,9,22
  F,S,w,1,1
  """

test "a search that stops early neither refuses nor blames a decision without saying so"
    with scenarios {
  with_main(() => {
    hurried = "--effort 0"
    var sheets = Sheets {
      proposals: awkward_costs,
      funds: fund_header + "General,22,any,,",
      minimums: minimum_header + "N,22",
      decisions: decision_header + "E,decline,",
    }

    expect sheets.run() == refusal("no portfolio can keep: decline E, minimum N (22.00)")
    expect sheets.run(hurried) == CommandResult {
      exit_code: 3,
      stderr: "grants: the search stopped before it found a way to keep the decisions and meet the minimums. Try a higher --effort\n",
    }

    sheets.decisions = decision_header + "E,decline,\nF,fund,"
    expect sheets.run(hurried).stderr.ends_with(
      ". The search stopped early, so some of them may not be at fault. Try a higher --effort\n"
    )
  })
}

test "a proposal that has to be funded gets whichever version suits the portfolio" with scenarios {
  with_main(() => {
    sheets = Sheets { ..undecided, decisions: "proposal,decision\nLakeside Clinic,fund" }

    report = """
      PORTFOLIO
        Funds 4 of 5 proposals, with 460,000.50 of the 500,000.00 available.
        This portfolio scores 213. None scores more, or as much for less money.
        Only portfolios that keep the decisions are compared. With no decisions, the best scores 219.

      AWARDS
        Proposal         Version       Region  Purpose  Score       Total
        Hill Springs     two villages  North   water       61  120,000.00
        Lakeside Clinic  one ward      South   clinic      64  180,000.50
        River Pumps      full          South   water       57  105,000.00
        Delta Maternity  repairs       East    clinic      31   55,000.00

      PAYMENTS
        Proposal         Year  Fund           Pays  Of installment
        Hill Springs     2027  General   70,000.00       70,000.00
        Hill Springs     2028  General   50,000.00       50,000.00
        Lakeside Clinic  2027  General  110,000.00      110,000.00
        Lakeside Clinic  2028  General   70,000.50       70,000.50
        River Pumps      2027  General   60,000.00       60,000.00
        River Pumps      2028  General   45,000.00       45,000.00
        Delta Maternity  2027  General   55,000.00       55,000.00

      REGIONS
        Region  Minimum     Awarded
        North         -  120,000.00
        South         -  285,000.50
        East          -   55,000.00

      UNSPENT BALANCES
        Fund     Purposes  Years      Amount        Paid    Unspent
        General  any       any    500,000.00  460,000.50  39,999.50
        Total                     500,000.00  460,000.50  39,999.50

      DECISIONS
        fund Lakeside Clinic: lifting it raises the score by 6.
          Change  Proposal         Version               Score         Cost
          drop    Lakeside Clinic  one ward                -64  -180,000.50
          resize  Hill Springs     two villages -> full    +27   +80,000.00
          resize  Delta Maternity  repairs -> full         +43  +125,000.00
          net                                               +6   +24,999.50

      RUNNERS-UP
        Mesa Boreholes: including it lowers the score by 22.
          Change  Proposal         Version  Score         Cost
          add     Mesa Boreholes   full       +66  +180,000.00
          drop    River Pumps      full       -57  -105,000.00
          drop    Delta Maternity  repairs    -31   -55,000.00
          net                                 -22   +20,000.00

      """
    expect sheets.run() == CommandResult { stdout: report }
  })
}

test "decisions are listed in their file's order, and spelled as the proposals are" with scenarios {
  with_main(() => {
    sheets = Sheets {
      ..undecided,
      minimums: minimum_header + "East,50000",
      decisions: "Proposal,Decision,Version,Notes\nriver pumps,FUND,,promised last year\nHILL  SPRINGS,Fund,Full,\nDelta Maternity,decline,,no permit",
    }

    report = """
      PORTFOLIO
        Funds 3 of 5 proposals, with 485,000.00 of the 500,000.00 available.
        This portfolio scores 211. None scores more, or as much for less money.
        Only portfolios that keep the decisions are compared. With no decisions, the best scores 219.

      AWARDS
        Proposal        Version  Region  Purpose  Score       Total
        Hill Springs    full     North   water       88  200,000.00
        River Pumps     full     South   water       57  105,000.00
        Mesa Boreholes  full     East    water       66  180,000.00

      PAYMENTS
        Proposal        Year  Fund           Pays  Of installment
        Hill Springs    2027  General  120,000.00      120,000.00
        Hill Springs    2028  General   80,000.00       80,000.00
        River Pumps     2027  General   60,000.00       60,000.00
        River Pumps     2028  General   45,000.00       45,000.00
        Mesa Boreholes  2028  General   95,000.00       95,000.00
        Mesa Boreholes  2029  General   85,000.00       85,000.00

      REGIONS
        Region    Minimum     Awarded
        East    50,000.00  180,000.00
        North           -  200,000.00
        South           -  105,000.00

      UNSPENT BALANCES
        Fund     Purposes  Years      Amount        Paid    Unspent
        General  any       any    500,000.00  485,000.00  15,000.00
        Total                     500,000.00  485,000.00  15,000.00

      DECISIONS
        fund River Pumps: lifting it gains nothing.

        fund Hill Springs (full): lifting it gains nothing.

        decline Delta Maternity: lifting it raises the score by 8.
          Change  Proposal         Version  Score         Cost
          add     Delta Maternity  full       +74  +180,000.00
          drop    Mesa Boreholes   full       -66  -180,000.00
          net                                  +8         0.00

      RUNNERS-UP
        Lakeside Clinic: no trade helps. The decisions leave no room for it.

      """
    expect sheets.run() == CommandResult { stdout: report }
  })
}

test "a decided version isn't enlarged, and a declined proposal isn't a runner-up" with scenarios {
  with_main(() => {
    sheets = Sheets {
      ..undecided,
      proposals: """
        proposal,version,region,purpose,score,2027,2028
        Hill Springs,full,North,water,88,120000,80000
        Hill Springs,two villages,North,water,61,70000,50000
        River Pumps,full,South,water,57,60000,45000
        """,
      funds: fund_header + "General,400000,any,,",
      decisions: decision_header + "Hill Springs,fund,two villages\nRiver Pumps,decline,",
    }

    report = """
      PORTFOLIO
        Funds 1 of 2 proposals, with 120,000.00 of the 400,000.00 available.
        This portfolio scores 61. None scores more, or as much for less money.
        Only portfolios that keep the decisions are compared. With no decisions, the best scores 145.

      AWARDS
        Proposal      Version       Region  Purpose  Score       Total
        Hill Springs  two villages  North   water       61  120,000.00

      PAYMENTS
        Proposal      Year  Fund          Pays  Of installment
        Hill Springs  2027  General  70,000.00       70,000.00
        Hill Springs  2028  General  50,000.00       50,000.00

      REGIONS
        Region  Minimum     Awarded
        North         -  120,000.00
        South         -        0.00

      UNSPENT BALANCES
        Fund     Purposes  Years      Amount        Paid     Unspent
        General  any       any    400,000.00  120,000.00  280,000.00
        Total                     400,000.00  120,000.00  280,000.00

      DECISIONS
        fund Hill Springs (two villages): lifting it raises the score by 27.
          Change  Proposal      Version               Score        Cost
          resize  Hill Springs  two villages -> full    +27  +80,000.00
          net                                           +27  +80,000.00

        decline River Pumps: lifting it raises the score by 57.
          Change  Proposal     Version  Score         Cost
          add     River Pumps  full       +57  +105,000.00
          net                             +57  +105,000.00

      RUNNERS-UP
        None.

      """
    expect sheets.run() == CommandResult { stdout: report }
  })
}

test "a runner-up is blamed on the decisions only if it would have a trade without them"
    with scenarios {
  with_main(() => {
    sheets = Sheets {
      proposals: """
        proposal,version,region,purpose,score,2027,2028
        Well A,full,North,water,20,40000,
        Well B,full,North,water,15,30000,
        Town Mains,full,North,water,90,100000,
        Hospital Wing,full,South,clinic,97,,250000
        City Clinic,full,South,clinic,80,,60000
        Health Post,full,East,clinic,30,,25000
        """,
      funds: fund_header + "Water Trust,100000,water,,\nHealth Appeal,70000,clinic,2028,2028",
      minimums: minimum_header + "East,20000",
      decisions: decision_header + "Well A,fund,\nWell B,fund,full",
    }

    report = """
      PORTFOLIO
        Funds 3 of 6 proposals, with 95,000.00 of the 170,000.00 available.
        This portfolio scores 65. None scores more, or as much for less money.
        Only portfolios that keep the decisions are compared. With no decisions, the best scores 120.

      AWARDS
        Proposal     Version  Region  Purpose  Score      Total
        Well A       full     North   water       20  40,000.00
        Well B       full     North   water       15  30,000.00
        Health Post  full     East    clinic      30  25,000.00

      PAYMENTS
        Proposal     Year  Fund                Pays  Of installment
        Well A       2027  Water Trust    40,000.00       40,000.00
        Well B       2027  Water Trust    30,000.00       30,000.00
        Health Post  2028  Health Appeal  25,000.00       25,000.00

      REGIONS
        Region    Minimum    Awarded
        East    20,000.00  25,000.00
        North           -  70,000.00
        South           -       0.00

      UNSPENT BALANCES
        Fund           Purposes  Years      Amount       Paid    Unspent
        Water Trust    water     any    100,000.00  70,000.00  30,000.00
        Health Appeal  clinic    2028    70,000.00  25,000.00  45,000.00
        Total                           170,000.00  95,000.00  75,000.00

      DECISIONS
        fund Well A: lifting it gains nothing.

        fund Well B (full): lifting it gains nothing.

      RUNNERS-UP
        Town Mains: no trade helps. The decisions leave no room for it.

        Hospital Wing: no trade helps. Even alone, its "full" version is 180,000.00 short of money that may pay for it.

        City Clinic: no trade helps. With it, the regional minimums can't be met.

      """
    expect sheets.run() == CommandResult { stdout: report }
  })
}

test "a decided award is paid from whichever fund leaves the most room" with scenarios {
  with_main(() => {
    sheets = Sheets {
      ..undecided,
      proposals: """
        proposal,version,region,purpose,score,2027,2028
        Old Promise,full,North,water,10,50000,
        New Clinic,full,South,clinic,70,60000,
        New Wells,full,South,water,40.50,,50000
        """,
      funds: fund_header + "Bequest,60000,any,,2027\nWater Trust,50000,water,,",
      decisions: decision_header + "Old Promise,fund,full",
    }

    report = """
      PORTFOLIO
        Funds 2 of 3 proposals, with 110,000.00 of the 110,000.00 available.
        This portfolio scores 80. None scores more, or as much for less money.
        Only portfolios that keep the decisions are compared. With no decisions, the best scores 110.5.

      AWARDS
        Proposal     Version  Region  Purpose  Score      Total
        Old Promise  full     North   water       10  50,000.00
        New Clinic   full     South   clinic      70  60,000.00

      PAYMENTS
        Proposal     Year  Fund              Pays  Of installment
        Old Promise  2027  Water Trust  50,000.00       50,000.00
        New Clinic   2027  Bequest      60,000.00       60,000.00

      REGIONS
        Region  Minimum    Awarded
        North         -  50,000.00
        South         -  60,000.00

      UNSPENT BALANCES
        Fund         Purposes  Years             Amount        Paid  Unspent
        Bequest      any       through 2027   60,000.00   60,000.00     0.00
        Water Trust  water     any            50,000.00   50,000.00     0.00
        Total                                110,000.00  110,000.00     0.00

      DECISIONS
        fund Old Promise (full): lifting it raises the score by 30.5.
          Change  Proposal     Version  Score        Cost
          drop    Old Promise  full       -10  -50,000.00
          add     New Wells    full     +40.5  +50,000.00
          net                           +30.5        0.00

      RUNNERS-UP
        New Wells: including it lowers the score by 29.5.
          Change  Proposal    Version  Score        Cost
          add     New Wells   full     +40.5  +50,000.00
          drop    New Clinic  full       -70  -60,000.00
          net                          -29.5  -10,000.00

      """
    expect sheets.run() == CommandResult { stdout: report }
  })
}

test "a runner-up that the decisions leave a cent short is settled, however many others there are"
    with scenarios {
  with_main(() => {
    clinics = List.filled_by(30, n => "Clinic {n},N,clinic,{50 + n},{1000 + n}\n").join("")
    report = Sheets {
      ..undecided,
      proposals: "proposal,region,purpose,score,2027\nDam,N,water,9,3000000\nMains,N,water,9,2000000.01\n{clinics}",
      funds: fund_header + "Water,5000000,water,,\nHealth,90000,clinic,,",
      decisions: decision_header + "Dam,fund,",
    }.run("--effort 1").stdout

    expect report.ends_with("  Mains: no trade helps. The decisions leave no room for it.\n")
  })
}

test "a runner-up's reason is left unsettled if the search can't tell which it is" with scenarios {
  with_main(() => {
    // With F, N would need exactly 22.
    sheets = Sheets {
      proposals: awkward_costs.replace("9,22", "9,23"),
      funds: fund_header + "General,23,any,,",
      minimums: minimum_header + "N,22",
      decisions: decision_header + "E,fund,",
    }

    expect sheets.run().stdout.contains("F: no trade helps. With it, the regional minimums can't")
    expect sheets.run("--effort 0").stdout
      .contains("F: no trade helps. The search stopped early, so the reason is unsettled.")
  })
}
