// These tests run the real main with sponsors.
import server/scenarios { CommandResult }
import ./command { Sheets, decision_header, fund_header, minimum_header, table_in, with_main }

test "a sponsor that isn't among the funds is refused with its row" with scenarios {
  with_main(() => {
    proposals = """
      proposal,version,region,purpose,score,2027,sponsor
      River Pumps,full,South,water,57,60000,
      Hill Springs,full,North,water,61,70000,Clean Water Fund
      """
    funds = fund_header + "General,200000,any,,\nClean Water Trust,90000,water,,"
    expect Sheets { proposals, funds }.run() == CommandResult {
      exit_code: 2,
      stderr: "grants: p.csv, row 3: there's no fund called \"Clean Water Fund\"\n",
    }
  })
}

test "a version that leaves out its proposal's sponsor is refused with its row" with scenarios {
  with_main(() => {
    proposals = """
      proposal,version,region,purpose,score,2027,sponsor
      River Pumps,full,South,water,57,60000,
      Hill Springs,full,North,water,88,120000,Clean Water Trust
      Hill Springs,two villages,North,water,61,70000,
      """
    funds = fund_header + "General,200000,any,,\nClean Water Trust,90000,water,,"
    expect Sheets { proposals, funds }.run() == CommandResult {
      exit_code: 2,
      stderr: "grants: p.csv, row 4: an earlier row has \"Hill Springs\" sponsored by Clean Water Trust\n",
    }
  })
}

test "a sponsor pays before money that expires sooner" with scenarios {
  with_main(() => {
    proposals = """
      proposal,version,region,purpose,score,2027,2028,sponsor
      Hill Springs,full,North,water,61,70000,50000,Clean Water Trust
      River Pumps,full,South,water,57,60000,,
      """
    funds = fund_header + "Okafor Bequest,100000,any,,2027\nClean Water Trust,150000,water,,"

    report = """
      PORTFOLIO
        Funds 2 of 2 proposals, with 180,000.00 of the 250,000.00 available.
        This portfolio scores 118. None scores more, or as much for less money.

      AWARDS
        Proposal      Version  Region  Purpose  Score       Total
        Hill Springs  full     North   water       61  120,000.00
        River Pumps   full     South   water       57   60,000.00

      PAYMENTS
        Proposal      Year  Fund                    Pays  Of installment
        Hill Springs  2027  Clean Water Trust  70,000.00       70,000.00
        Hill Springs  2028  Clean Water Trust  50,000.00       50,000.00
        River Pumps   2027  Okafor Bequest     60,000.00       60,000.00

      REGIONS
        Region  Minimum     Awarded
        North         -  120,000.00
        South         -   60,000.00

      UNSPENT BALANCES
        Fund               Purposes  Years             Amount        Paid    Unspent
        Okafor Bequest     any       through 2027  100,000.00   60,000.00  40,000.00
        Clean Water Trust  water     any           150,000.00  120,000.00  30,000.00
        Total                                      250,000.00  180,000.00  70,000.00

      RUNNERS-UP
        None.

      """
    expect Sheets { proposals, funds }.run() == CommandResult { stdout: report }
  })
}

test "what a sponsor has left pays for other awards in the usual order" with scenarios {
  with_main(() => {
    proposals = """
      proposal,version,region,purpose,score,2027,2028,Sponsor
      Well A,full,North,water,50,40000,,
      Well B,full,North,water,45,30000,, clean  WATER trust
      Health Post,full,South,clinic,55,,25000,General
      """
    funds = fund_header
      + "General,80000,any,,\nClean Water Trust,50000,water,,\nHealth Appeal,25000,clinic,2028,2028"

    report = """
      PORTFOLIO
        Funds 3 of 3 proposals, with 95,000.00 of the 155,000.00 available.
        This portfolio scores 150. None scores more, or as much for less money.

      AWARDS
        Proposal     Version  Region  Purpose  Score      Total
        Well A       full     North   water       50  40,000.00
        Well B       full     North   water       45  30,000.00
        Health Post  full     South   clinic      55  25,000.00

      PAYMENTS
        Proposal     Year  Fund                    Pays  Of installment
        Well A       2027  General            20,000.00       40,000.00
        Well A       2027  Clean Water Trust  20,000.00       40,000.00
        Well B       2027  Clean Water Trust  30,000.00       30,000.00
        Health Post  2028  General            25,000.00       25,000.00

      REGIONS
        Region  Minimum    Awarded
        North         -  70,000.00
        South         -  25,000.00

      UNSPENT BALANCES
        Fund               Purposes  Years      Amount       Paid    Unspent
        General            any       any     80,000.00  45,000.00  35,000.00
        Clean Water Trust  water     any     50,000.00  50,000.00       0.00
        Health Appeal      clinic    2028    25,000.00       0.00  25,000.00
        Total                               155,000.00  95,000.00  60,000.00

      RUNNERS-UP
        None.

      """
    expect Sheets { proposals, funds }.run() == CommandResult { stdout: report }
  })
}

test "a sponsor doesn't win its proposal an award" with scenarios {
  with_main(() => {
    proposals = """
      proposal,version,region,purpose,score,2027,sponsor
      Hill Springs,full,North,water,40,90000,Clean Water Trust
      River Pumps,full,South,water,57,80000,
      """
    funds = fund_header + "Okafor Bequest,50000,any,,2027\nClean Water Trust,60000,water,,"

    report = """
      PORTFOLIO
        Funds 1 of 2 proposals, with 80,000.00 of the 110,000.00 available.
        This portfolio scores 57. None scores more, or as much for less money.

      AWARDS
        Proposal     Version  Region  Purpose  Score      Total
        River Pumps  full     South   water       57  80,000.00

      PAYMENTS
        Proposal     Year  Fund                    Pays  Of installment
        River Pumps  2027  Okafor Bequest     50,000.00       80,000.00
        River Pumps  2027  Clean Water Trust  30,000.00       80,000.00

      REGIONS
        Region  Minimum    Awarded
        North         -       0.00
        South         -  80,000.00

      UNSPENT BALANCES
        Fund               Purposes  Years             Amount       Paid    Unspent
        Okafor Bequest     any       through 2027   50,000.00  50,000.00       0.00
        Clean Water Trust  water     any            60,000.00  30,000.00  30,000.00
        Total                                      110,000.00  80,000.00  30,000.00

      RUNNERS-UP
        Hill Springs: including it lowers the score by 17.
          Change  Proposal      Version  Score        Cost
          add     Hill Springs  full       +40  +90,000.00
          drop    River Pumps   full       -57  -80,000.00
          net                              -17  +10,000.00

      """
    expect Sheets { proposals, funds }.run() == CommandResult { stdout: report }
  })
}

test "a sponsor that runs out pays the earliest year first, and gets a note" with scenarios {
  with_main(() => {
    proposals = """
      proposal,version,region,purpose,score,2027,2028,sponsor
      Hill Springs,full,North,water,61,70000,50000,Clean Water Trust
      """
    funds = fund_header + "General,200000,any,,2028\nClean Water Trust,90000,water,,"

    report = """
      PORTFOLIO
        Funds 1 of 1 proposal, with 120,000.00 of the 290,000.00 available.
        This portfolio scores 61. None scores more, or as much for less money.

      AWARDS
        Proposal      Version  Region  Purpose  Score       Total
        Hill Springs  full     North   water       61  120,000.00

      PAYMENTS
        Proposal      Year  Fund                    Pays  Of installment
        Hill Springs  2027  Clean Water Trust  70,000.00       70,000.00
        Hill Springs  2028  General            30,000.00       50,000.00
        Hill Springs  2028  Clean Water Trust  20,000.00       50,000.00
        Note: Clean Water Trust sponsors Hill Springs, and pays 90,000.00 of its 120,000.00.

      REGIONS
        Region  Minimum     Awarded
        North         -  120,000.00

      UNSPENT BALANCES
        Fund               Purposes  Years             Amount        Paid     Unspent
        General            any       through 2028  200,000.00   30,000.00  170,000.00
        Clean Water Trust  water     any            90,000.00   90,000.00        0.00
        Total                                      290,000.00  120,000.00  170,000.00

      RUNNERS-UP
        None.

      """
    expect Sheets { proposals, funds }.run() == CommandResult { stdout: report }
  })
}

test "awards take turns at a sponsor in the order of their file" with scenarios {
  with_main(() => {
    proposals = """
      proposal,version,region,purpose,score,2027,2028,sponsor
      River Pumps,full,South,water,40,,45000,Reyes Gift
      Ridge Health Post,full,North,clinic,70,20000.25,35000,Reyes Gift
      Mesa Boreholes,full,East,water,66,30000,,Reyes Gift
      """
    funds = fund_header + "Reyes Gift,60000,any,,\nGeneral,100000,any,,2028"

    report = """
      PORTFOLIO
        Funds 3 of 3 proposals, with 130,000.25 of the 160,000.00 available.
        This portfolio scores 176. None scores more, or as much for less money.

      AWARDS
        Proposal           Version  Region  Purpose  Score      Total
        River Pumps        full     South   water       40  45,000.00
        Ridge Health Post  full     North   clinic      70  55,000.25
        Mesa Boreholes     full     East    water       66  30,000.00

      PAYMENTS
        Proposal           Year  Fund             Pays  Of installment
        River Pumps        2028  Reyes Gift  45,000.00       45,000.00
        Ridge Health Post  2027  Reyes Gift  15,000.00       20,000.25
        Ridge Health Post  2027  General      5,000.25       20,000.25
        Ridge Health Post  2028  General     35,000.00       35,000.00
        Mesa Boreholes     2027  General     30,000.00       30,000.00
        Note: Reyes Gift sponsors Ridge Health Post, and pays 15,000.00 of its 55,000.25.
        Note: Reyes Gift sponsors Mesa Boreholes, and pays 0.00 of its 30,000.00.

      REGIONS
        Region  Minimum    Awarded
        South         -  45,000.00
        North         -  55,000.25
        East          -  30,000.00

      UNSPENT BALANCES
        Fund        Purposes  Years             Amount        Paid    Unspent
        Reyes Gift  any       any            60,000.00   60,000.00       0.00
        General     any       through 2028  100,000.00   70,000.25  29,999.75
        Total                               160,000.00  130,000.25  29,999.75

      RUNNERS-UP
        None.

      """
    expect Sheets { proposals, funds }.run() == CommandResult { stdout: report }
  })
}

test "a sponsor pays first for the version that's awarded, with minimums and decisions"
    with scenarios {
  with_main(() => {
    proposals = """
      proposal,version,region,purpose,score,2027,2028,sponsor
      Hill Springs,full,North,water,88,120000,80000,Reyes Gift
      Hill Springs,two villages,North,water,61,70000,50000,Reyes Gift
      Lakeside Clinic,full,South,clinic,92,130000,,
      Delta Maternity,full,East,clinic,31,,55000,
      """
    funds = fund_header + "General,100000,any,,2028\nReyes Gift,100000,any,,"
    minimums = minimum_header + "East,50000\n"
    decisions = decision_header + "Hill Springs,fund,\n"

    report = """
      PORTFOLIO
        Funds 2 of 3 proposals, with 175,000.00 of the 200,000.00 available.
        This portfolio scores 92. None scores more, or as much for less money.
        Only portfolios that keep the decisions are compared. With no decisions, the best scores 123.

      AWARDS
        Proposal         Version       Region  Purpose  Score       Total
        Hill Springs     two villages  North   water       61  120,000.00
        Delta Maternity  full          East    clinic      31   55,000.00

      PAYMENTS
        Proposal         Year  Fund             Pays  Of installment
        Hill Springs     2027  Reyes Gift  70,000.00       70,000.00
        Hill Springs     2028  General     20,000.00       50,000.00
        Hill Springs     2028  Reyes Gift  30,000.00       50,000.00
        Delta Maternity  2028  General     55,000.00       55,000.00
        Note: Reyes Gift sponsors Hill Springs, and pays 100,000.00 of its 120,000.00.

      REGIONS
        Region    Minimum     Awarded
        East    50,000.00   55,000.00
        North           -  120,000.00
        South           -        0.00

      UNSPENT BALANCES
        Fund        Purposes  Years             Amount        Paid    Unspent
        General     any       through 2028  100,000.00   75,000.00  25,000.00
        Reyes Gift  any       any           100,000.00  100,000.00       0.00
        Total                               200,000.00  175,000.00  25,000.00

      DECISIONS
        fund Hill Springs: lifting it raises the score by 31.
          Change  Proposal         Version       Score         Cost
          drop    Hill Springs     two villages    -61  -120,000.00
          add     Lakeside Clinic  full            +92  +130,000.00
          net                                      +31   +10,000.00

      RUNNERS-UP
        Lakeside Clinic: no trade helps. The decisions leave no room for it.

      """
    expect Sheets { proposals, funds, minimums, decisions }.run()
      == CommandResult { stdout: report }
  })
}

test "a sponsor leaves another award the money that it can't do without" with scenarios {
  with_main(() => {
    proposals = """
      proposal,region,purpose,score,2028,2027,sponsor
      Well,N,water,5,40,40,Gift
      Clinic,N,clinic,1,,50.01,
      """
    funds = fund_header + "Gift,100,any,,\nWater,100,water,,"
    expect table_in(Sheets { proposals, funds }.run(), "PAYMENTS") == [
      "Well | 2027 | Gift | 40.00 | 40.00",
      "Well | 2028 | Gift | 9.99 | 40.00",
      "Well | 2028 | Water | 30.01 | 40.00",
      "Clinic | 2027 | Gift | 50.01 | 50.01",
      "Note: Gift sponsors Well, and pays 49.99 of its 80.00.",
    ]
  })
}

test "a sponsor saves enough for a later year that only it may pay" with scenarios {
  with_main(() => {
    proposals = "proposal,region,purpose,score,2027,2028,sponsor\nWell,N,water,5,40,40,Gift"
    funds = fund_header + "Gift,50,any,,\nBequest,100,any,,2027"
    expect table_in(Sheets { proposals, funds }.run(), "PAYMENTS") == [
      "Well | 2027 | Gift | 10.00 | 40.00",
      "Well | 2027 | Bequest | 30.00 | 40.00",
      "Well | 2028 | Gift | 40.00 | 40.00",
      "Note: Gift sponsors Well, and pays 50.00 of its 80.00.",
    ]
  })
}

test "a sponsor that may not pay is accepted, and its note says what it does pay" with scenarios {
  with_main(() => {
    proposals = """
      proposal,region,purpose,score,2027,2028,sponsor
      Clinic,N,clinic,1,5,,WELLS
      Well,N,water,5,10,20,wells
      """
    funds = fund_header + "General,100,any,,\nWells,100,water,2028,"
    expect table_in(Sheets { proposals, funds }.run(), "PAYMENTS") == [
      "Clinic | 2027 | General | 5.00 | 5.00",
      "Well | 2027 | General | 10.00 | 10.00",
      "Well | 2028 | Wells | 20.00 | 20.00",
      "Note: Wells sponsors Clinic, and pays 0.00 of its 5.00.",
      "Note: Wells sponsors Well, and pays 20.00 of its 30.00.",
    ]
  })
}

test "a note can't send commands to the terminal" with scenarios {
  with_main(() => {
    proposals = "proposal,region,purpose,score,2027,sponsor\nA\u{1b},N,w,1,2,F\u{1b}"
    funds = fund_header + "F\u{1b},1,any,,\nG,1,any,,"
    report = Sheets { proposals, funds }.run().stdout
    expect report.contains("and pays 1.00 of its 2.00.") and not report.contains("\u{1b}")
  })
}

test "a sponsor holds back what an award needs that its own sponsor may not pay" with scenarios {
  with_main(() => {
    proposals = """
      proposal,region,purpose,score,2027,sponsor
      Hill Springs,North,water,61,70000,Reyes Gift
      Health Post,East,clinic,43,50000.01,Clean Water Trust
      """
    funds = fund_header + "Reyes Gift,100000,any,,\nClean Water Trust,90000,water,,"

    report = """
      PORTFOLIO
        Funds 2 of 2 proposals, with 120,000.01 of the 190,000.00 available.
        This portfolio scores 104. None scores more, or as much for less money.

      AWARDS
        Proposal      Version  Region  Purpose  Score      Total
        Hill Springs  full     North   water       61  70,000.00
        Health Post   full     East    clinic      43  50,000.01

      PAYMENTS
        Proposal      Year  Fund                    Pays  Of installment
        Hill Springs  2027  Reyes Gift         49,999.99       70,000.00
        Hill Springs  2027  Clean Water Trust  20,000.01       70,000.00
        Health Post   2027  Reyes Gift         50,000.01       50,000.01
        Note: Reyes Gift sponsors Hill Springs, and pays 49,999.99 of its 70,000.00.
        Note: Clean Water Trust sponsors Health Post, and pays 0.00 of its 50,000.01.

      REGIONS
        Region  Minimum    Awarded
        North         -  70,000.00
        East          -  50,000.01

      UNSPENT BALANCES
        Fund               Purposes  Years      Amount        Paid    Unspent
        Reyes Gift         any       any    100,000.00  100,000.00       0.00
        Clean Water Trust  water     any     90,000.00   20,000.01  69,999.99
        Total                               190,000.00  120,000.01  69,999.99

      RUNNERS-UP
        None.

      """
    expect Sheets { proposals, funds }.run() == CommandResult { stdout: report }
  })
}

test "a mistake in the funds is reported before an unknown sponsor" with scenarios {
  with_main(() => {
    proposals =
      "proposal,region,purpose,score,2027,sponsor\nHill Springs,North,water,61,70000,Genral"
    expect Sheets { proposals, funds: fund_header + "General,250.000,any,," }.run()
      == CommandResult {
        exit_code: 2,
        stderr: "grants: f.csv, row 2: \"250.000\" under amount should be an amount such as 12500 or 12,500.75\n",
      }
  })
}
