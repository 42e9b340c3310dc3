# Notes

## Open questions about the spec
- **What makes one portfolio better than another?** Taken to be the highest sum of scores, where
  each version has its own score. A sum can favor several small grants over one large one, so staff
  should score a version by the good that it does in all, and not per dollar.
- **What does a regional minimum count?** Taken to be money, added up over all years, and not a
  number of grants. It's a hard rule: if the minimums can't be met, no portfolio is printed.
- **May two funds share one installment?** Taken to be yes, since otherwise a proposal could be
  rejected while there's money that may pay for it.
- **What's a runner-up, and what's its trade?** Taken to be every rejected proposal, and the
  difference between the chosen portfolio and the best one that includes it. So a trade may also
  resize awards, or bring in other proposals with the money that it frees.

## Rules that must always hold
1. A chosen proposal is funded in exactly one version, to the cent, for all its years.
2. Restricted money goes only to its permitted purposes and dates.
3. No fund pays out more than it holds, and every cent of it is either paid or shown as unspent.
4. No proposal is rejected for lack of money if rearranging which funds pay would cover it.
5. Every region gets at least its minimum.
6. A trade that's shown can really be made: the portfolio after it keeps rules 1, 2, 3 and 5.
7. A portfolio or a trade is only called the best if none scores higher.
