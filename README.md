# Grant Portfolio Planner

`grants` is a command for a foundation that has more good proposals than it can pay for. It chooses
the multi-year grants with the highest total score that the funds can cover, and works out which fund
pays each installment. It prints the awards, the payments, each region's total and the unspent
balances. For each proposal that's left out, called a runner-up, it shows the trade that would
include it.

## A first run
You describe a round in CSV files, as a spreadsheet saves them. There's a small one in
[example/](example). Each row of `proposals.csv` is one version of a proposal, with its score and its
cost in each year. A proposal is funded in one version or not at all. The file begins like this:

    proposal,version,region,purpose,score,2027,2028,2029
    Hill Springs,full,North,water,88,120000,80000,40000
    Hill Springs,two villages,North,water,61,70000,50000,
    Lakeside Clinic,full,South,clinic,92,150000,150000,60000
    Lakeside Clinic,one ward,South,clinic,64,110000,70000.50,

Each row of `funds.csv` is a pot of money, which may be limited to some purposes or years:

    fund,amount,purposes,first_year,last_year
    General,260000,any,,
    Okafor Bequest,140000,any,,2027
    Clean Water Trust,230000,water,,
    Health Appeal,150000,clinic,2028,2029

The optional `minimums.csv` gives the least that a region has to be awarded over all years:

    region,minimum
    North,100000
    East,150000

From the project's top folder, build the command and run it:

    stet release -o out/grants
    out/grants example/proposals.csv example/funds.csv --minimums example/minimums.csv

It prints [example/report.txt](example/report.txt), which begins with the awards:

    PORTFOLIO
      Funds 5 of 7 proposals, with 775,000.50 of the 780,000.00 available.
      This portfolio scores 304. None scores more, or as much for less money.

    AWARDS
      Proposal           Version   Region  Purpose  Score       Total
      Lakeside Clinic    one ward  South   clinic      64  180,000.50
      River Pumps        full      South   water       57  105,000.00
      Delta Maternity    full      East    clinic      74  210,000.00
      Mesa Boreholes     full      East    water       66  180,000.00
      Ridge Health Post  full      North   clinic      43  100,000.00

The payments, the regions and the balances follow, and last come the runners-up. The nearest miss
would have displaced one award:

    Hill Springs: including it lowers the score by 3.
      Change  Proposal         Version       Score         Cost
      add     Hill Springs     two villages    +61  +120,000.00
      drop    Lakeside Clinic  one ward        -64  -180,000.50
      net                                       -3   -60,000.50

The exit code is 0 for a report, 1 if the minimums or the board's decisions can't be kept (it names
those at fault), 2 for a mistake in the input or a report that couldn't be written in full, and 3 if
the search stopped before it could tell whether they can be kept.

## The files
The files are CSV in UTF-8, and their first row names their columns.
- The proposals need `proposal`, `region`, `purpose`, `score`, and a column of costs for each year,
  such as `2027`. They may have a `version`, which is "full" if it's blank, and a `sponsor`.
- The funds need `fund`, `amount`, `purposes` and `last_year`, and may have a `first_year`. The
  purposes are `any`, or a list such as `water; clinic`. The last year is the last that the fund may
  pay for, and is blank if it never expires.
- The minimums need `region` and `minimum`.
- The decisions need `proposal` and `decision`, which is `fund` or `decline`. A `fund` decision may
  name a `version`. If that's blank, the proposal gets whichever makes the best portfolio.

Any file may also have a `notes` column, which is ignored. A cell with only spaces and invisible
characters is blank, and a row of such cells is skipped.

### The board's decisions
Once the board has ruled on some proposals, plan around its decisions:

    out/grants example/proposals.csv example/funds.csv --minimums example/minimums.csv \
      --decisions example/decisions.csv

That prints [example/decided_report.txt](example/decided_report.txt). The portfolio and every trade
keep all the decisions, and each decision has a price, which is what lifting it alone would gain:

    fund Hill Springs: lifting it raises the score by 3.
      Change  Proposal         Version       Score         Cost
      drop    Hill Springs     two villages    -61  -120,000.00
      add     Lakeside Clinic  one ward        +64  +180,000.50
      net                                       +3   +60,000.50

### Sponsors
A proposal's `sponsor` is the fund whose donor was told that it would pay for it, or blank for none.
It has to be in the funds file, and the same in all the proposal's versions. It doesn't raise a score
or promise an award. But if the proposal is awarded, its sponsor pays before any other fund does,
earliest year first, and sponsored awards take their turns in the order of the proposals file. What's
still owed is then paid from what's left in all the funds, with the money that expires soonest first.

A sponsor still pays only for its own purposes and years, and it holds back any money that the rest
of the awards' installments can't be paid without. Whenever it pays less than the whole award, a line
under PAYMENTS says what to tell the donor:

    Note: Clean Water Trust sponsors Hill Springs, and pays 90,000.00 of its 120,000.00.

### Which names match
Names are shown as first spelled. In all four files, these differences between names are ignored:
- Capitals, where `I`, `i`, `İ` and `ı` all count as one letter.
- The kind and number of spaces between words, and any at either end. A tab or a line break is a space.
- Invisible characters, which are the other control characters, and those that Unicode says to ignore,
  such as a zero-width space or an optional hyphen.
- The kind of apostrophe (`'`, `‘`, `’`), quotation mark (`"`, `“`, `”`) or hyphen (`-`, and U+2010 to
  U+2015, which include the dashes).
- Whether an accented letter was typed as one character or two.

Any other difference makes two names, and so two proposals that may both be funded. `St Marys` isn't
`St Mary's`, and the Greek capitals `ΚΛΙΝΙΚΗ`, without their accent, aren't `Κλινική`.

## What's proved, and what's only tested
The code that chooses the awards and the payments isn't proved. Its answers are **checked on every
run**, at any effort, before anything is printed, and one that failed a check would stop the program.
It's **proved** that whatever passes the checks keeps the rules below.

A portfolio is *valid* if it keeps these three, and the one that's printed does:
- Each award is one version of its proposal, and each of its installments is paid to the cent.
- A fund pays only in its years and for its purposes, and never more than it holds.
- Every region gets its minimum.

This is proved of the portfolio:
- It keeps every decision.
- No valid portfolio that keeps the decisions scores more, unless the report says that the search
  stopped early. Then none scores more than the figure after "may score up to".
- The score "with no decisions" is that of a valid portfolio. None scores more, or if the search
  stopped early, more than the report says that one may.

This is proved of the payments:
- The lines under PAYMENTS add up to each award's cost in each year, and none is for a proposal that
  wasn't awarded. Each fund's lines and its unspent balance add up to its amount.
- A sponsored award has one note if its sponsor pays less than all of it, and otherwise none. The
  note's figures agree with those lines, and the notes are in the awards' order.

This is proved of the runners-up:
- They are the proposals that were neither awarded nor declined. No version of one could be added to
  the awards, however the payments were rearranged.
- Each trade leads to a valid portfolio that has its runner-up and keeps the decisions. No other such
  portfolio scores more, or if the search stopped early, more than the report says that one may.
- "No trade helps" is true: no valid portfolio has that proposal and keeps the decisions. It blames
  money exactly when no version can be paid for even alone. It blames the decisions only if there
  would be a trade without them, and the minimums only if there wouldn't.
- If there are no minimums and no `fund` decisions, every runner-up that could be paid for alone has
  a trade.

This is proved of the decisions and refusals:
- The changes under a decision raise the score, and lead to a valid portfolio that breaks that
  decision and no other. Lifting that decision can't gain more than the report says that it does, or
  if the search stopped early, that it may.
- The decisions and minimums that a refusal names can't be kept together. Dropping any one of them
  would let the other named ones be kept, unless the refusal says that the search stopped early.
- A round with no minimums and no `fund` decisions is never refused for want of a portfolio, whatever
  the effort.

All of these proofs begin after the files are read, and end before the figures are written as text.
So they take it on trust which names are the same: two rows whose names don't match count as two
proposals, and both may be funded. Nor do the proofs say that the program finishes, or that it never
stops with an internal error.

The following jobs are **only tested**:
- **Finding a plan when there is one, and finishing the search,** so that "may score up to" is no
  higher than it needs to be. Plans are held against every portfolio of random rounds with up to 9
  proposals, or 7 with decisions, and against a table for 40 proposals with three funds and a minimum.
- **Settling a round with one fund and small minimums in time.** Random rounds of 75 proposals in up to
  40 regions have to be settled, whether their proposals are varied or alike. A script gives the built
  program ten seconds for each of 18 rounds, and holds their scores against a table.
- **Breaking ties.** The words "or as much for less money" are held against every portfolio of random
  rounds with up to 9 proposals. So is the trade or price with the fewest changes, with up to 6.
- **Wording a refusal.** Only examples test the reason that's given when a single minimum can't be met.
  Examples and random rounds test that minimums that can't be met anyway are refused without naming a
  decision, and that what's named is in file order.
- **Choosing which fund pays.** A model checks on random funds that a sponsor pays first, and all that
  it can in its turn, and which fund's money is spent next. A script checks that no sponsor could pay
  a cent more, in a round of 1,000 proposals.
- **Keeping sponsors out of the awards.** Random rounds go through the real command with and without
  sponsors, which may only change who pays, and nothing if none of their proposals is awarded.
- **Reading amounts.** Every run of up to eight of `0`, `5`, `.` and `,` is held against the written
  rule.
- **Matching names, and telling what's blank.** Every letter is tried against its other cases, and so
  is every control character. Random rounds go through the real command again with all their names
  retyped, and with invisible characters in their blanks.
- **Reading the files, and turning the plan into text.** That includes the wording, each table of
  changes, and how far short an unaffordable proposal is. Random rounds go through the real command,
  at low and normal effort. The report is read back and held against a model, and each trade and price
  is made as printed and has to be payable. Scripts do the like for 1,000 proposals, and for 400 with
  40 decisions. There, what a low-effort run says may be scored has to cover what a finished run scores.

`stet prove --thorough` checks the proofs, and `stet test --thorough --scripts` runs the tests.

## How long it takes
A round of up to about 75 proposals with one fund, in which any one award meets its region's minimum,
gets its best portfolio and every trade, or its refusal, within ten seconds at the default effort.
Most take well under a second. The one exception is a round whose scores follow its costs to two
decimals, which may leave trades unsettled, and then says so.

Most of the time goes on the trades, since each runner-up has searches of its own. So has each
decision. The kinds of round below are slow, and may stop early. Their times are for generated rounds,
on four cores, at the default effort.
- **A thousand proposals or more with many overlapping funds** vary widely. With 1,000 proposals and
  30 funds, three rounds took 2, 19 and 74 seconds, and a fourth hadn't finished after 90.
- **Many funds that don't overlap,** such as yearly budgets or gifts for single projects, slow even a
  modest round. With 20 one-year funds, 150 proposals took 22 seconds. With 60 such gifts, 200 took 53.
- **Many minimums that each take two awards** can take minutes. A round of 200 proposals in 50 such
  regions hadn't finished after 90 seconds.
- **Minimums that can barely be met** slow a large round too, with or without decisions.

Wherever the search for a score stops early, the report says so, and how much better an answer might
be. `--effort 100` allows each search ten times as much work as the default. `--effort 0` gives a
rough answer, though for 1,000 proposals it may be no quicker than the default. The effort isn't a
limit on the whole run: if a trade turns out to beat the portfolio, it takes its place, and all the
trades are worked out again. The same input and effort always give the same report.

## The code
| In src/ | |
|-|-|
| round | Proposals, funds, minimums and decisions |
| sheet, input, report, main | Reading, printing and the command line |
| names, amounts | Which names match, and how money and scores are written |
| payments | Which fund pays what, by maximum flow |
| program, relaxation, matrix, search | The choice of awards, by branch and bound |
| planner, trades, prices, conflict | The portfolio, its runners-up, each decision's price, and what can't be kept |
| feasibility | Whether any portfolio at all keeps some decisions and the minimums |
| payment_rules, audit | The rules, their checks and the proofs |
| subproblem, certificate, ceilings, proofs/ | The proved ceilings on the score, which the search is pruned by |
| frontier | Dynamic programming with a proved ceiling, which finishes a slow search if there's one fund and the minimums are small |
| statement | The payments, sponsors' notes and balances, as they're printed |

A module's tests are in the .tests file of the same name, and decisions.tests, sponsors.tests and
minimums.tests each follow one feature through the whole command. The tests share these helpers:

| In src/ | |
|-|-|
| command.tests | Writing a round's sheets, running the real command and reading a table from its report |
| model.tests | Random rounds, and a slow model that restates the rules on purpose |
| samples.tests | Proposals for rounds that are written out by hand |
| printout.tests, typist.tests | Writing sheets, reading reports and retyping names, without the program's code |
