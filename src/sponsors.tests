// These tests run the real main with sponsors.
import server/scenarios { CommandResult, run_command, write_file }
import ./main

fn with_main(scene: fn()) { scenarios.run(main.main, autostart: false, scene) }

// Of the two sheets, only `proposals` includes its header.
fn run(proposals: Str, funds: Str, options: Str = "") -> CommandResult {
  write_file("p.csv", proposals)
  write_file("f.csv", "fund,amount,purposes,first_year,last_year\n{funds}")
  run_command("p.csv f.csv {options}".trim())
}

test "a sponsor that isn't among the funds is refused with its row" with scenarios {
  with_main(() => {
    proposals = """
      proposal,version,region,purpose,score,2027,sponsor
      River Pumps,full,South,water,57,60000,
      Hill Springs,full,North,water,61,70000,Clean Water Fund
      """
    expect run(proposals, "General,200000,any,,\nClean Water Trust,90000,water,,")
      == CommandResult {
        exit_code: 2,
        stderr: "grants: p.csv, row 3: there's no fund called \"Clean Water Fund\"\n",
      }
  })
}

test "a version that leaves out its proposal's sponsor is refused with its row" with scenarios {
  with_main(() => {
    proposals = """
      proposal,version,region,purpose,score,2027,sponsor
      River Pumps,full,South,water,57,60000,
      Hill Springs,full,North,water,88,120000,Clean Water Trust
      Hill Springs,two villages,North,water,61,70000,
      """
    expect run(proposals, "General,200000,any,,\nClean Water Trust,90000,water,,")
      == CommandResult {
        exit_code: 2,
        stderr: "grants: p.csv, row 4: an earlier row has \"Hill Springs\" sponsored by Clean Water Trust\n",
      }
  })
}

test "a sponsor pays before money that expires sooner" with scenarios {
  with_main(() => {
    proposals = """
      proposal,version,region,purpose,score,2027,2028,sponsor
      Hill Springs,full,North,water,61,70000,50000,Clean Water Trust
      River Pumps,full,South,water,57,60000,,
      """
    funds = "Okafor Bequest,100000,any,,2027\nClean Water Trust,150000,water,,"

    report = """
      PORTFOLIO
        Funds 2 of 2 proposals, with 180,000.00 of the 250,000.00 available.
        This portfolio scores 118. None scores more, or as much for less money.

      AWARDS
        Proposal      Version  Region  Purpose  Score       Total
        Hill Springs  full     North   water       61  120,000.00
        River Pumps   full     South   water       57   60,000.00

      PAYMENTS
        Proposal      Year  Fund                    Pays  Of installment
        Hill Springs  2027  Clean Water Trust  70,000.00       70,000.00
        Hill Springs  2028  Clean Water Trust  50,000.00       50,000.00
        River Pumps   2027  Okafor Bequest     60,000.00       60,000.00

      REGIONS
        Region  Minimum     Awarded
        North         -  120,000.00
        South         -   60,000.00

      UNSPENT BALANCES
        Fund               Purposes  Years             Amount        Paid    Unspent
        Okafor Bequest     any       through 2027  100,000.00   60,000.00  40,000.00
        Clean Water Trust  water     any           150,000.00  120,000.00  30,000.00
        Total                                      250,000.00  180,000.00  70,000.00

      RUNNERS-UP
        None.

      """
    expect run(proposals, funds) == CommandResult { stdout: report }
  })
}

test "what a sponsor has left pays for other awards in the usual order" with scenarios {
  with_main(() => {
    proposals = """
      proposal,version,region,purpose,score,2027,2028,Sponsor
      Well A,full,North,water,50,40000,,
      Well B,full,North,water,45,30000,, clean  WATER trust
      Health Post,full,South,clinic,55,,25000,General
      """
    funds =
      "General,80000,any,,\nClean Water Trust,50000,water,,\nHealth Appeal,25000,clinic,2028,2028"

    report = """
      PORTFOLIO
        Funds 3 of 3 proposals, with 95,000.00 of the 155,000.00 available.
        This portfolio scores 150. None scores more, or as much for less money.

      AWARDS
        Proposal     Version  Region  Purpose  Score      Total
        Well A       full     North   water       50  40,000.00
        Well B       full     North   water       45  30,000.00
        Health Post  full     South   clinic      55  25,000.00

      PAYMENTS
        Proposal     Year  Fund                    Pays  Of installment
        Well A       2027  General            20,000.00       40,000.00
        Well A       2027  Clean Water Trust  20,000.00       40,000.00
        Well B       2027  Clean Water Trust  30,000.00       30,000.00
        Health Post  2028  General            25,000.00       25,000.00

      REGIONS
        Region  Minimum    Awarded
        North         -  70,000.00
        South         -  25,000.00

      UNSPENT BALANCES
        Fund               Purposes  Years      Amount       Paid    Unspent
        General            any       any     80,000.00  45,000.00  35,000.00
        Clean Water Trust  water     any     50,000.00  50,000.00       0.00
        Health Appeal      clinic    2028    25,000.00       0.00  25,000.00
        Total                               155,000.00  95,000.00  60,000.00

      RUNNERS-UP
        None.

      """
    expect run(proposals, funds) == CommandResult { stdout: report }
  })
}

test "a sponsor doesn't win its proposal an award" with scenarios {
  with_main(() => {
    proposals = """
      proposal,version,region,purpose,score,2027,sponsor
      Hill Springs,full,North,water,40,90000,Clean Water Trust
      River Pumps,full,South,water,57,80000,
      """
    funds = "Okafor Bequest,50000,any,,2027\nClean Water Trust,60000,water,,"

    report = """
      PORTFOLIO
        Funds 1 of 2 proposals, with 80,000.00 of the 110,000.00 available.
        This portfolio scores 57. None scores more, or as much for less money.

      AWARDS
        Proposal     Version  Region  Purpose  Score      Total
        River Pumps  full     South   water       57  80,000.00

      PAYMENTS
        Proposal     Year  Fund                    Pays  Of installment
        River Pumps  2027  Okafor Bequest     50,000.00       80,000.00
        River Pumps  2027  Clean Water Trust  30,000.00       80,000.00

      REGIONS
        Region  Minimum    Awarded
        North         -       0.00
        South         -  80,000.00

      UNSPENT BALANCES
        Fund               Purposes  Years             Amount       Paid    Unspent
        Okafor Bequest     any       through 2027   50,000.00  50,000.00       0.00
        Clean Water Trust  water     any            60,000.00  30,000.00  30,000.00
        Total                                      110,000.00  80,000.00  30,000.00

      RUNNERS-UP
        Hill Springs: including it lowers the score by 17.
          Change  Proposal      Version  Score        Cost
          add     Hill Springs  full       +40  +90,000.00
          drop    River Pumps   full       -57  -80,000.00
          net                              -17  +10,000.00

      """
    expect run(proposals, funds) == CommandResult { stdout: report }
  })
}
