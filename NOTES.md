# Notes

## Open questions about the spec
- **What makes one portfolio better than another?** Taken to be the highest sum of scores, where
  each version has its own score. A sum can favor several small grants over one large one, so staff
  should score a version by the good that it does in all, and not per dollar.
- **What does a regional minimum count?** Taken to be money, added up over all years, and not a
  number of grants. It's a hard rule: if the minimums can't be met, no portfolio is printed.
- **May two funds share one installment?** Taken to be yes, since otherwise a proposal could be
  rejected while there's money that may pay for it.
- **What's a runner-up, and what's its trade?** Taken to be every rejected proposal, and the
  difference between the chosen portfolio and the best one that includes it. So a trade may also
  resize awards, or bring in other proposals with the money that it frees.
- **How large is a round, and how long may it take?** Taken to be hundreds of proposals, with the
  best trade for every runner-up, however long that takes in all. README.md has the times. Working
  out only the nearest misses, or limiting the whole run, would be quicker, but would leave some
  runners-up with a rough trade or none.

## Rules that must always hold
1. A chosen proposal is funded in exactly one version, to the cent, for all its years.
2. Restricted money goes only to its permitted purposes and dates.
3. No fund pays out more than it holds, and every cent of it is either paid or shown as unspent.
4. No proposal is rejected for lack of money if rearranging which funds pay would cover it.
5. Every region gets at least its minimum.
6. A trade that's shown can really be made: the portfolio after it keeps rules 1, 2, 3 and 5.
7. A portfolio or a trade is only called the best if none scores higher. If the search stops early,
   none scores higher than the report says that one may.
8. "No trade helps" is only said if no portfolio with that proposal keeps rules 1, 2, 3 and 5, and
   minimums are only refused if they can't be met. A refusal names no minimum that isn't at fault,
   unless it says that the search stopped early.

## Other rules
- Of portfolios with the same score, the cheapest is chosen, unless the report says that one may
  cost less or score more. If they cost the same too, the choice is repeatable but arbitrary, and
  the proposal left out shows a trade with the same score.
- Of trades with the same score, the one that changes the fewest proposals is shown. If the effort
  runs out during that tie-break, the simplest so far is shown, without a remark.
- Runners-up are listed by the score that their trades lose, least first, and those with no trade
  come last. Each trade stands alone: two of them may not be possible together.
- A fund's amount is one pot for all its years, and earns nothing. A yearly budget is a fund whose
  first and last years are the same. Today's date plays no part.
- Money that expires soonest is spent first, then money with the fewest purposes, and then funds go
  in the order of their file.
- A proposal has one region and one purpose, which all its versions have to repeat.
- A score is above 0, with two decimals at most. A version has to cost something.
- An amount has two decimals at most, and is never rounded, so 12.500 is refused. It may begin with
  $, and have commas between thousands. A blank cost is 0. Years have four digits.
- The costs, the scores and the funds each have to add up to less than 92,233,720,368,547,758.07.
- Names and column titles match whatever their case, the kind and number of spaces between their
  words, and any invisible characters. Accents and punctuation count. Names are shown as first
  spelled.
- An unknown column, a blank `purposes`, or a repeated version, fund, minimum or option is refused,
  so that a slip can't drop a cost or lift a restriction.
- A fund's purpose that no proposal has is pointed out under the balances, in case it's misspelled.
