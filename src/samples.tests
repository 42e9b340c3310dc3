// Proposals for the tests that write a round out by hand.
import ./round { Cents, Installment, Proposal, Score, Version, Year }

pub fn one_version(
  purpose: Str,
  costs: [(Year, Cents)],
  score: Score = 1,
  region: Str = "North",
) -> Proposal {
  installments = costs.map(((year, cents)) => Installment { purpose, year, cents })
  versions: List<Version> = [Version { name: "full", score, installments }]
  Proposal { name: "P", region, purpose, versions }
}

// A water proposal that's paid for in one year.
pub fn well(cents: Cents, score: Score = 1, region: Str = "North") -> Proposal {
  one_version("water", [(2027, cents)], score, region)
}
