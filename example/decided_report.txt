PORTFOLIO
  Funds 5 of 7 proposals, with 715,000.00 of the 780,000.00 available.
  This portfolio scores 301. None scores more, or as much for less money.
  Only portfolios that keep the decisions are compared. With no decisions, the best scores 304.

AWARDS
  Proposal           Version       Region  Purpose  Score       Total
  Hill Springs       two villages  North   water       61  120,000.00
  River Pumps        full          South   water       57  105,000.00
  Delta Maternity    full          East    clinic      74  210,000.00
  Mesa Boreholes     full          East    water       66  180,000.00
  Ridge Health Post  full          North   clinic      43  100,000.00

PAYMENTS
  Proposal           Year  Fund                    Pays  Of installment
  Hill Springs       2027  Okafor Bequest     70,000.00       70,000.00
  Hill Springs       2028  Clean Water Trust  50,000.00       50,000.00
  River Pumps        2027  Okafor Bequest     60,000.00       60,000.00
  River Pumps        2028  Clean Water Trust  45,000.00       45,000.00
  Delta Maternity    2027  General            80,000.00       90,000.00
  Delta Maternity    2027  Okafor Bequest     10,000.00       90,000.00
  Delta Maternity    2028  Health Appeal      90,000.00       90,000.00
  Delta Maternity    2029  General             5,000.00       30,000.00
  Delta Maternity    2029  Health Appeal      25,000.00       30,000.00
  Mesa Boreholes     2028  Clean Water Trust  95,000.00       95,000.00
  Mesa Boreholes     2029  General            45,000.00       85,000.00
  Mesa Boreholes     2029  Clean Water Trust  40,000.00       85,000.00
  Ridge Health Post  2027  General            65,000.00       65,000.00
  Ridge Health Post  2028  Health Appeal      35,000.00       35,000.00

REGIONS
  Region     Minimum     Awarded
  North   100,000.00  220,000.00
  East    150,000.00  390,000.00
  South            -  105,000.00

UNSPENT BALANCES
  Fund               Purposes  Years             Amount        Paid    Unspent
  General            any       any           260,000.00  195,000.00  65,000.00
  Okafor Bequest     any       through 2027  140,000.00  140,000.00       0.00
  Clean Water Trust  water     any           230,000.00  230,000.00       0.00
  Health Appeal      clinic    2028-2029     150,000.00  150,000.00       0.00
  Total                                      780,000.00  715,000.00  65,000.00

DECISIONS
  fund Hill Springs: lifting it raises the score by 3.
    Change  Proposal         Version       Score         Cost
    drop    Hill Springs     two villages    -61  -120,000.00
    add     Lakeside Clinic  one ward        +64  +180,000.50
    net                                       +3   +60,000.50

  fund River Pumps (full): lifting it gains nothing.

  decline City Hospital Wing: lifting it gains nothing.

RUNNERS-UP
  Lakeside Clinic: including it lowers the score by 2.
    Change  Proposal         Version   Score         Cost
    add     Lakeside Clinic  one ward    +64  +180,000.50
    drop    Mesa Boreholes   full        -66  -180,000.00
    net                                   -2        +0.50
