PORTFOLIO
  Funds 5 of 7 proposals, with 775,000.50 of the 780,000.00 available.
  This portfolio scores 304. None scores more, or as much for less money.

AWARDS
  Proposal           Version   Region  Purpose  Score       Total
  Lakeside Clinic    one ward  South   clinic      64  180,000.50
  River Pumps        full      South   water       57  105,000.00
  Delta Maternity    full      East    clinic      74  210,000.00
  Mesa Boreholes     full      East    water       66  180,000.00
  Ridge Health Post  full      North   clinic      43  100,000.00

PAYMENTS
  Proposal           Year  Fund                     Pays  Of installment
  Lakeside Clinic    2027  Okafor Bequest     110,000.00      110,000.00
  Lakeside Clinic    2028  Health Appeal       70,000.50       70,000.50
  River Pumps        2027  Okafor Bequest      30,000.00       60,000.00
  River Pumps        2027  Clean Water Trust   30,000.00       60,000.00
  River Pumps        2028  Clean Water Trust   45,000.00       45,000.00
  Delta Maternity    2027  General             90,000.00       90,000.00
  Delta Maternity    2028  General             10,000.50       90,000.00
  Delta Maternity    2028  Health Appeal       79,999.50       90,000.00
  Delta Maternity    2029  General             30,000.00       30,000.00
  Mesa Boreholes     2028  Clean Water Trust   95,000.00       95,000.00
  Mesa Boreholes     2029  General             25,000.00       85,000.00
  Mesa Boreholes     2029  Clean Water Trust   60,000.00       85,000.00
  Ridge Health Post  2027  General             65,000.00       65,000.00
  Ridge Health Post  2028  General             35,000.00       35,000.00

REGIONS
  Region     Minimum     Awarded
  North   100,000.00  100,000.00
  East    150,000.00  390,000.00
  South            -  285,000.50

UNSPENT BALANCES
  Fund               Purposes  Years             Amount        Paid   Unspent
  General            any       any           260,000.00  255,000.50  4,999.50
  Okafor Bequest     any       through 2027  140,000.00  140,000.00      0.00
  Clean Water Trust  water     any           230,000.00  230,000.00      0.00
  Health Appeal      clinic    2028-2029     150,000.00  150,000.00      0.00
  Total                                      780,000.00  775,000.50  4,999.50

RUNNERS-UP
  Hill Springs: including it lowers the score by 3.
    Change  Proposal         Version       Score         Cost
    add     Hill Springs     two villages    +61  +120,000.00
    drop    Lakeside Clinic  one ward        -64  -180,000.50
    net                                       -3   -60,000.50

  City Hospital Wing: no trade helps. Even alone, its "full" version is 200,000.00 short of money that may pay for it.
