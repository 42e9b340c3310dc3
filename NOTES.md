# Notes

## Open questions about the spec
- **Do the ten seconds for small minimums have to cover scores that follow the costs to two decimals?**
  Such a round is a search for the sum nearest the fund, and is hard with or without minimums. Taken
  to be one of the harder rounds, which may leave a few trades unsettled and say so.

## Rules that must always hold
1. A chosen proposal is funded in exactly one version, to the cent, for all its years.
2. Restricted money goes only to its permitted purposes and dates.
3. No fund pays out more than it holds, and every cent of it is either paid or shown as unspent.
4. No proposal is rejected for lack of money if rearranging which funds pay would cover it. One
   that the board declines isn't rejected for lack of money.
5. Every region gets at least its minimum.
6. A trade that's shown can really be made: the portfolio after it keeps rules 1, 2, 3 and 5.
7. A portfolio or a trade is only called the best if none that keeps the decisions scores higher. If
   the search stops early, none scores higher than the report says that one may. The same goes for
   the best score with no decisions, among all portfolios.
8. "No trade helps" is only said if no portfolio with that proposal keeps the decisions and rules 1,
   2, 3 and 5, and minimums are only refused if they can't be met. A refusal names no minimum or
   decision that isn't at fault, unless it says that the search stopped early.
9. The portfolio and every runner-up's trade keep every decision, at any effort. A decision never
   bends a fund's limits or a minimum.
10. A decision's price is true: its changes can be paid for and keep the minimums and the other
    decisions, and no such portfolio scores more than the report allows.
11. Decisions are only refused, or blamed for a runner-up, if they really can't be kept.
12. A round in which no sponsored proposal is awarded gets the same report as it would without the
    `sponsor` column. In any round, sponsors only change which fund pays what, and never the awards,
    the trades or the prices.
13. A sponsored award has a note exactly when its sponsor pays less than all of it, and the note's
    figures agree with the payments.
14. Retyping a name in a way that README.md says is ignored changes nothing in the report but its
    spelling.

## Other rules
- The best portfolio has the highest sum of scores, where each version has its own score. So staff
  should score a version by the good that it does in all, and not per dollar.
- A regional minimum counts money, added up over all years, and decided awards count toward it.
- Two funds may share one installment.
- Every proposal that's rejected and wasn't declined is a runner-up, and its trade is worked out,
  however long that takes in all. The trade is the difference between the chosen portfolio and the
  best one that includes it, so it may also resize awards, or bring in other proposals.
- Of portfolios with the same score, the cheapest is chosen, unless the report says that one may
  cost less or score more. If they cost the same too, the choice is repeatable but arbitrary, and
  the proposal left out shows a trade with the same score.
- Of trades with the same score, the one that changes the fewest proposals is shown, and likewise
  for a decision's price. If the effort runs out during that tie-break, the simplest so far is
  shown, without a remark.
- Runners-up are listed by the score that their trades lose, least first, and those with no trade
  come last. Each trade stands alone: two of them may not be possible together.
- A decision's price is measured from the portfolio that's printed, with that decision alone lifted.
  So prices needn't add up to the gap between the portfolio and the best with no decisions.
- A runner-up is blamed on the decisions only if it would have a trade with none of them. If it
  wouldn't, it's blamed on the money or the minimums. If the search can't tell, the report says so.
- Minimums that can't be met even with no decisions are refused without naming a decision. But if
  the search stops before it can tell that, and the decisions can't be kept, it may name those.
- If several sets of decisions and minimums can't be kept, a refusal names just one of them.
- A fund's amount is one pot for all its years, and earns nothing. A yearly budget is a fund whose
  first and last years are the same. Today's date plays no part.
- Sponsors pay first. Sponsored awards take turns in the order of their proposals' first rows, each
  from its earliest year. A turn never takes back what a sponsor paid in an earlier one.
- For what's still owed, money that expires soonest is spent first, then money with the fewest
  purposes, and then funds go in the order of their file.
- A proposal has one region, one purpose, and one sponsor or none, which all its versions have to
  repeat. A sponsor that isn't among the funds is refused, even if its proposal wouldn't be awarded.
  One that may not pay for its proposal isn't refused, and the award gets a note.
- A score is above 0, with two decimals at most. A version has to cost something.
- An amount has two decimals at most, and is never rounded, so 12.500 is refused. It may begin with
  $, and have commas between thousands. A blank cost is 0. Years have four digits.
- The costs, the scores and the funds each have to add up to less than 92,233,720,368,547,758.07.
- Column titles, `any`, `fund` and `decline` are matched as names are. An amount, a score or a year
  with an invisible character in it is refused.
- If several versions of an unaffordable proposal are equally short, the report names the first in
  alphabetical order, whatever their capitals.
- An unknown column, a blank `purposes`, or a repeated version, fund, minimum or option is refused,
  so that a slip can't drop a cost or lift a restriction.
- A decision is refused if its proposal, version or word is unknown, if it's the second for its
  proposal, or if it declines one version. A blank version means any version, and not "full". A file
  with just a header changes nothing. One without even a header is refused as empty, so that a
  failed export can't lift every decision.
- A fund's purpose that no proposal has is pointed out under the balances, in case it's misspelled.
