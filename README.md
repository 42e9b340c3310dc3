# Grant Portfolio Planner

`grants` chooses the multi-year grants with the highest total score that a foundation's funds can
pay for, and works out which fund pays each installment. It prints the awards, the payments, each
region's total, the unspent balances, and the trade that would include each runner-up.

## Running it
Build it with `stet release -o out/grants`. Then:

    out/grants example/proposals.csv example/funds.csv --minimums example/minimums.csv

That prints [example/report.txt](example/report.txt), whose nearest miss is:

    Hill Springs: including it lowers the score by 3.
      Change  Proposal         Version       Score         Cost
      add     Hill Springs     two villages    +61  +120,000.00
      drop    Lakeside Clinic  one ward        -64  -180,000.50
      net                                       -3   -60,000.50

The inputs are CSV files in UTF-8, such as those in [example/](example).

| File | A row is | Columns |
|-|-|-|
| Proposals | one version of a proposal | `proposal`, `version` (optional, "full" if blank), `region`, `purpose`, `score`, and a column of costs for each year, such as `2027` |
| Funds | one pot of money | `fund`, `amount`, `purposes` (`any`, or a list such as `water; clinic`), `first_year` (optional), `last_year` (the last year that it may pay for, or blank if it never expires) |
| `--minimums` | one region | `region`, `minimum` (the least that it's awarded over all years) |

Any file may also have a `notes` column, which is ignored.

The exit code is 0 for a report, 1 if the minimums can't be met (it names those at fault), 2 for a
mistake in the input, and 3 if the search stopped before it could tell whether they can be met.

## How long it takes
On four cores, a generated round of 1,000 proposals and 30 overlapping funds took 2 seconds, and one
of 3,000 took 42 seconds and 500 MB. Both were solved exactly. Many small funds that don't overlap
are much harder: with 150 proposals and 20 one-year funds, the search stopped after 36 seconds,
within 0.5% of the best possible score, and many of its trades were far from settled.

Wherever the search stops early, the report says so, and how much better an answer might be.
`--effort 100` searches up to ten times as long as the default, and `--effort 0` gives a rough answer
quickly. The same input and effort always give the same report.

## What's proved, and what's only tested
These rules are **checked on every run**, at any effort, before anything is printed. It's **proved**
that every plan that passes the checks keeps them. A plan that didn't would stop the program.
- Each award is one version of its proposal, and each of its installments is paid to the cent.
- A fund pays only for its purposes and years, and never more than it holds.
- Every region gets its minimum.
- No version of a rejected proposal could be added to the awards, under any arrangement of payments.
- Each trade that's offered includes its runner-up, and can be funded within the first three rules.

The rest is **only tested**:
- That the search gives a plan whenever there's one, that its portfolio and trades are the best when
  it says so, and that it's right when it says that no trade helps or that minimums conflict. These
  are compared with trying every portfolio, on small random rounds.
- Which fund's money is spent first.
- Reading the files, and printing the plan, including the unspent balances. A script checks the
  printed report for 1,000 proposals against its input.

## The code
| In src/ | |
|-|-|
| round | Proposals, funds and minimums |
| sheet, input, report, main | Reading, printing and the command line |
| payments | Which fund pays what, by maximum flow |
| program, relaxation, matrix, search | The choice of awards, by branch and bound |
| planner, trades, conflict | The portfolio, its runners-up, and minimums that can't be met |
| rules, audit | The rules, their checks and the proofs |
