# Grant Portfolio Planner

`grants` chooses the multi-year grants with the highest total score that a foundation's funds can
pay for, and works out which fund pays each installment. It prints the awards, the payments, each
region's total, the unspent balances, and the trade that would include each runner-up.

## Running it
Build it with `stet release -o out/grants`. Then:

    out/grants example/proposals.csv example/funds.csv --minimums example/minimums.csv

That prints [example/report.txt](example/report.txt), whose nearest miss is:

    Hill Springs: including it lowers the score by 3.
      Change  Proposal         Version       Score         Cost
      add     Hill Springs     two villages    +61  +120,000.00
      drop    Lakeside Clinic  one ward        -64  -180,000.50
      net                                       -3   -60,000.50

Once the board has ruled on some proposals, plan around its decisions:

    out/grants example/proposals.csv example/funds.csv --minimums example/minimums.csv \
      --decisions example/decisions.csv

That prints [example/decided_report.txt](example/decided_report.txt). The portfolio and every trade
keep all the decisions, and each decision has a price, which is what lifting it alone would gain:

    fund Hill Springs: lifting it raises the score by 3.
      Change  Proposal         Version       Score         Cost
      drop    Hill Springs     two villages    -61  -120,000.00
      add     Lakeside Clinic  one ward        +64  +180,000.50
      net                                       +3   +60,000.50

The inputs are CSV files in UTF-8, such as those in [example/](example).

| File | A row is | Columns |
|-|-|-|
| Proposals | one version of a proposal | `proposal`, `version` (optional, "full" if blank), `region`, `purpose`, `score`, `sponsor` (optional), and a column of costs for each year, such as `2027` |
| Funds | one pot of money | `fund`, `amount`, `purposes` (`any`, or a list such as `water; clinic`), `first_year` (optional), `last_year` (the last year that it may pay for, or blank if it never expires) |
| `--minimums` | one region | `region`, `minimum` (the least that it's awarded over all years) |
| `--decisions` | one proposal | `proposal`, `decision` (`fund` or `decline`), `version` (optional, for `fund` only, and if it's blank, whichever makes the best portfolio) |

Any file may also have a `notes` column, which is ignored. A cell with only spaces and invisible
characters is blank, and a row of such cells is skipped.

Names are shown as first spelled. In all four files, these differences between names are ignored:
- Capitals, where `I`, `i`, `İ` and `ı` all count as one letter.
- The kind and number of spaces between words, and any at either end. A tab or a line break is a space.
- Invisible characters, which are the other control characters, and those that Unicode says to ignore,
  such as a zero-width space or an optional hyphen.
- The kind of apostrophe (`'`, `‘`, `’`), quotation mark (`"`, `“`, `”`) or hyphen (`-`, and U+2010 to
  U+2015, which include the dashes).
- Whether an accented letter was typed as one character or two.

Any other difference makes two names, and so two proposals that may both be funded. `St Marys` isn't
`St Mary's`, and the Greek capitals `ΚΛΙΝΙΚΗ`, without their accent, aren't `Κλινική`.

A proposal's `sponsor` is the fund whose donor was told that it would pay for it, or blank for none.
It has to be in the funds file, and the same in all the proposal's versions. It doesn't raise a score
or promise an award. But if the proposal is awarded, its sponsor pays before any other fund does,
earliest year first, and sponsored awards take their turns in the order of the proposals file. What's
still owed is then paid from what's left in all the funds, with the money that expires soonest first.

A sponsor still pays only for its own purposes and years, and it holds back any money that the rest
of the awards' installments can't be paid without. Whenever it pays less than the whole award, a line
under PAYMENTS says what to tell the donor:

    Note: Clean Water Trust sponsors Hill Springs, and pays 90,000.00 of its 120,000.00.

The exit code is 0 for a report, 1 if the minimums or the decisions can't be kept (it names those at
fault), 2 for a mistake in the input or a report that couldn't be written in full, and 3 if the
search stopped before it could tell whether they can be kept.

## How long it takes
A round of up to about 75 proposals with one fund, in which any one award meets its region's minimum,
gets its best portfolio and every trade, or its refusal, within ten seconds at the default effort.
The one exception that's known is when scores have decimals and follow the costs almost exactly, which
can leave a few trades unsettled. Harder rounds may stop early, and say so.

Most of the time goes on the trades, since each runner-up has searches of its own. So has each
decision. These are generated rounds, on four cores, at the default effort:

| Round | Time | Result |
|-|-|-|
| 75 proposals, one fund, up to 75 regions whose minimums any one award meets | Under a second in each of 440 rounds | The best portfolio and every trade, or the refusal |
| The same, with scores that follow the costs to two decimals | Up to 9 seconds | The best portfolio. 4 of 28 rounds had up to 9 trades unsettled |
| 200 proposals, one fund or four, 50 regions whose minimums any one award meets | Under a second | The best portfolio and every trade |
| 1,000 proposals, one fund, 100 such regions | 6 seconds | The best portfolio and every trade |
| 1,000 proposals, 30 overlapping funds | Often 2 to 30 seconds, and up to 500 MB. Two rounds hadn't finished after 110 | The best portfolio, with up to 18 trades unsettled |
| 400 proposals, 30 overlapping funds, 40 decisions | Mostly under 3 seconds. With minimums that can barely be met, up to 90, and such a round is slow without decisions too | The best portfolio and nearly every price, except in the slow rounds |
| 1,000 proposals, 30 overlapping funds, 100 to 1,000 decisions | 9 to 28 seconds | The best portfolio, with up to 13 prices unsettled, or the decisions that are at fault |
| 3,000 proposals, 30 overlapping funds | 42 seconds for one round. Another hadn't finished after 8 minutes | The first was solved exactly |
| 150 proposals, 20 one-year funds that don't overlap | 36 seconds | Within 0.5% of the best score, with many trades far from settled |
| 200 proposals, one fund, 50 regions whose minimums often take two awards | 7 minutes | Within 7% of the best score, with many trades unsettled |

With 1,000 proposals and up to 300 funds, giving every proposal a sponsor added under 2 seconds.

Wherever the search for a score stops early, the report says so, and how much better an answer might
be. `--effort 100` allows each search ten times as much work as the default. `--effort 0` gives a
rough answer, within a few seconds for 200 proposals, but for 1,000 it may be no quicker than the
default. The effort isn't a limit on the whole run: if a trade turns out to beat the portfolio, it
takes its place, and all the trades are worked out again. The same input and effort always give the
same report.

## What's proved, and what's only tested
The code that chooses the awards and the payments isn't proved. Its answers are **checked on every
run**, at any effort, before anything is printed, and one that failed a check would stop the program.
It's **proved** that whatever passes the checks keeps the rules below.

A portfolio is *valid* if it keeps these three, and the one that's printed does:
- Each award is one version of its proposal, and each of its installments is paid to the cent.
- A fund pays only in its years and for its purposes, and never more than it holds.
- Every region gets its minimum.

The portfolio:
- It keeps every decision.
- No valid portfolio that keeps the decisions scores more, unless the report says that the search
  stopped early. Then none scores more than the figure after "may score up to".
- The score "with no decisions" is that of a valid portfolio. None scores more, or if the search
  stopped early, more than the report says that one may.

The payments:
- The lines under PAYMENTS add up to each award's cost in each year, and none is for a proposal that
  wasn't awarded. Each fund's lines and its unspent balance add up to its amount.
- A sponsored award has one note if its sponsor pays less than all of it, and otherwise none. The
  note's figures agree with those lines, and the notes are in the awards' order.

The runners-up:
- They are the proposals that were neither awarded nor declined. No version of one could be added to
  the awards, however the payments were rearranged.
- Each trade leads to a valid portfolio that has its runner-up and keeps the decisions. No other such
  portfolio scores more, or if the search stopped early, more than the report says that one may.
- "No trade helps" is true: no valid portfolio has that proposal and keeps the decisions. It blames
  money exactly when no version can be paid for even alone. It blames the decisions only if there
  would be a trade without them, and the minimums only if there wouldn't.
- If there are no minimums and no `fund` decisions, every runner-up that could be paid for alone has
  a trade.

The decisions and refusals:
- The changes under a decision raise the score, and lead to a valid portfolio that breaks that
  decision and no other. Lifting that decision can't gain more than the report says that it does, or
  if the search stopped early, that it may.
- The decisions and minimums that a refusal names can't be kept together. Dropping any one of them
  would let the other named ones be kept, unless the refusal says that the search stopped early.
- A round with no minimums and no `fund` decisions is never refused for want of a portfolio, whatever
  the effort.

All of these proofs begin after the files are read, and end before the figures are written as text.
So they take it on trust which names are the same: two rows whose names don't match count as two
proposals, and both may be funded. Nor do the proofs say that the program finishes, or that it never
stops with an internal error. These jobs are **only tested**:

| Job | How it's tested |
|-|-|
| Finding a plan when there is one, and finishing the search, so that "may score up to" is no higher than it needs to be | Against every portfolio of random rounds with up to 9 proposals, or 7 with decisions, and against a table for 40 proposals with three funds and a minimum |
| Settling a round with one fund and small minimums, and the time that it takes | Random rounds of 75 proposals in up to 40 regions, whose proposals are varied or alike. A script gives the built program ten seconds for each of 18 rounds, and holds their scores against a table |
| Breaking ties: "or as much for less money", and the trade or price with the fewest changes | Against every portfolio of random rounds, with up to 9 proposals for the cost and 6 for the changes |
| The reason that's given when a single minimum can't be met | Examples only |
| Refusing minimums that can't be met anyway without naming a decision, and listing what's named in file order | Examples, and random rounds against a model |
| That a sponsor pays first, and all that it can in its turn, and which fund's money is spent next | Against a model, on random funds. A script checks that no sponsor could pay a cent more, in a round of 1,000 proposals |
| That sponsors only change who pays, and change nothing if none of their proposals is awarded | Random rounds go through the real command with and without the column |
| Reading amounts | Every run of up to eight of `0`, `5`, `.` and `,` against the written rule |
| Matching names, and what counts as blank | Every letter against its other cases, and every control character. Random rounds go through the real command again with all their names retyped, and with invisible characters in their blanks |
| Reading the files, and turning the plan into text. That includes the wording, each table of changes, and how far short an unaffordable proposal is | Random rounds go through the real command, at low and normal effort. The report is read back and held against a model, and each trade and price is made as printed and has to be payable. Scripts do the like for 1,000 proposals, and for 400 with 40 decisions, where what a low-effort run says may be scored has to cover what a finished run scores |

## The code
| In src/ | |
|-|-|
| round | Proposals, funds, minimums and decisions |
| sheet, input, report, main | Reading, printing and the command line |
| names, amounts | Which names match, and how money and scores are written |
| payments | Which fund pays what, by maximum flow |
| program, relaxation, matrix, search | The choice of awards, by branch and bound |
| planner, trades, prices, conflict | The portfolio, its runners-up, each decision's price, and what can't be kept |
| feasibility | Whether any portfolio at all keeps some decisions and the minimums |
| payment_rules, audit | The rules, their checks and the proofs |
| subproblem, certificate, ceilings, proofs/ | The proved ceilings on the score, which the search is pruned by |
| frontier | Dynamic programming with a proved ceiling, which finishes a slow search if there's one fund and the minimums are small |
| statement | The payments, sponsors' notes and balances, as they're printed |
