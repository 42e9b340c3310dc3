# Notes

## Rules that must always hold
1. A chosen proposal is funded in exactly one version, to the cent, for all its years.
2. Restricted money goes only to its permitted purposes and dates.
3. No fund pays out more than it holds, and every cent of it is either paid or shown as unspent.
4. No proposal is rejected for lack of money if rearranging which funds pay would cover it. One
   that the board declines isn't rejected for lack of money.
5. Every region gets at least its minimum.
6. Whatever is shown can really be done, at any effort. The portfolio, and the one after each trade
   or each decision's changes, keeps rules 1, 2, 3 and 5, and every decision that isn't being lifted.
7. A portfolio, a trade, a decision's price or the score with no decisions is only called the best if
   none of its kind scores higher. If the search stops early, none scores higher than the report says
   that one may.
8. Nothing is called impossible, or blamed, unless it is. "No trade helps" is only said if no
   portfolio with that proposal keeps rule 6. Minimums and decisions are only refused, or blamed for
   a runner-up, if they really can't be kept. A refusal names none that isn't at fault, unless it
   says that the search stopped early.
9. A sponsor only changes which fund pays what, and only if its proposal is awarded. It never changes
   the awards, the trades or the prices.
10. A sponsored award has a note exactly when its sponsor pays less than all of it, and the note's
    figures agree with the payments.
11. Retyping a name in a way that README.md says is ignored changes nothing in the report but its
    spelling.

## Other rules
These are the ones that neither SPEC.md nor README.md gives.

### The portfolio, trades and prices
- Each version has its own score, and scores are added up. So staff should score a version by the
  good that it does in all, and not per dollar.
- Awards that the board has decided on count toward their regions' minimums.
- Of portfolios with the same score, the cheapest is chosen, unless the report says that one may
  cost less or score more. If they cost the same too, the choice is repeatable but arbitrary, and
  the proposal left out shows a trade with the same score.
- Every runner-up's trade is worked out, however long that takes in all. A trade may also resize
  awards, or bring in other proposals. Each stands alone: two of them may not be possible together.
- Of trades with the same score, the one that changes the fewest proposals is shown, and likewise
  for a decision's price. If the effort runs out during that tie-break, the simplest so far is
  shown, without a remark.
- Runners-up are listed by the score that their trades lose, least first, and those with no trade
  come last. If the search can't tell why one has no trade, the report says so.
- If several versions of an unaffordable proposal are equally short, the report names the first in
  alphabetical order, whatever their capitals.
- Each decision's price is measured from the portfolio that's printed. So prices needn't add up to
  the gap between the portfolio and the best with no decisions.
- Minimums that can't be met even with no decisions are refused without naming a decision. But if
  the search stops before it can tell that, and the decisions can't be kept, it may name those.
- If several sets of decisions and minimums can't be kept, a refusal names just one of them.

### Payments
- A fund's amount is one pot for all its years, and earns nothing. A yearly budget is a fund whose
  first and last years are the same. Today's date plays no part.
- Two funds may share one installment.
- A sponsored award's turn goes by its proposal's first row. A turn never takes back what a sponsor
  paid in an earlier one.
- Of funds that expire in the same year, or never, the one with the fewest purposes is spent first,
  and then they go in the order of their file.
- A fund's purpose that no proposal has is pointed out under the balances, in case it's misspelled.

### The input
- A proposal has one region and one purpose, which all its versions have to repeat.
- A sponsor that isn't among the funds is refused, even if its proposal wouldn't be awarded. One
  that may not pay for its proposal isn't refused, and the award gets a note.
- A score is above 0, with two decimals at most. A version has to cost something.
- An amount has two decimals at most, and is never rounded, so 12.500 is refused. It may begin with
  $, and have commas between thousands. A blank cost is 0. Years have four digits.
- The costs, the scores and the funds each have to add up to less than 92,233,720,368,547,758.07.
- Column titles, `any`, `fund` and `decline` are matched as names are. An amount, a score or a year
  with an invisible character in it is refused.
- An unknown column, a blank `purposes`, or a repeated version, fund, minimum or option is refused,
  so that a slip can't drop a cost or lift a restriction.
- A decision is refused if its proposal, version or word is unknown, if it's the second for its
  proposal, or if it declines one version. A file with just a header has no decisions. One without
  even a header is refused as empty, so that a failed export can't lift every decision.
- Only one mistake is reported. The proposals are checked first, then the funds, then the proposals'
  sponsors, then the minimums, and then the decisions.
