// Rounds with one fund and many regions, where any one award meets its region's minimum.
import random
import server/scenarios { CommandResult }
import ./command { Sheets, fund_header, minimum_header, with_main }
import ./model
import ./planner { NoPlan }
import ./round { Fund, Minimum, Proposal, Round }
import ./samples { well }

// There's a minimum of 10,000 for each of 25 regions.
fn in_25_regions(proposal_rows: [Text], dollars: Int) -> Sheets {
  Sheets {
    proposals: "proposal,region,purpose,score,2027\n" + proposal_rows.join(""),
    funds: fund_header + "General,{dollars},any,,\n",
    minimums: minimum_header + List.filled_by(25, r => "R{r},10000\n").join(""),
  }
}

fn three_in_each_region() -> List<Text> {
  List.filled_by(75, p => "P{p},R{p % 25},water,{40 + p * 7 % 60},{(20 + p * p % 181) * 1000}\n")
}

fn small_and_large_in_each_region() -> List<Text> {
  List.filled_by(25, r => "S{r},R{r},water,50,20000\nL{r},R{r},water,70,50000\n")
}

const shut_out = "no trade helps. With it, the regional minimums can't be met.\n"

test "75 proposals in 25 regions get their best portfolio, and every trade" with scenarios {
  with_main(() => {
    tight = in_25_regions(three_in_each_region(), 1_690_000).run().stdout
    expect tight.starts_with("""
      PORTFOLIO
        Funds 28 of 75 proposals, with 1,690,000.00 of the 1,690,000.00 available.
        This portfolio scores 1903. None scores more, or as much for less money.
      """)
    expect tight.count("including it") == 45 and not tight.contains("stopped")
    expect tight.ends_with("  P30: {shut_out}\n  P52: {shut_out}")

    looser = in_25_regions(three_in_each_region(), 1_850_000).run().stdout
    expect looser.contains("This portfolio scores 2087. None scores more, or as much")
    expect not looser.contains("stopped")
  })
}

test "money for just each region's cheapest proposal leaves no trade" with scenarios {
  with_main(() => {
    printed = in_25_regions(small_and_large_in_each_region(), 500_000).run().stdout
    expect printed.contains("Funds 25 of 50 proposals, with 500,000.00 of the 500,000.00")
    expect printed.contains("This portfolio scores 1250. None scores more, or as much")
    expect printed.ends_with(
      "RUNNERS-UP\n" + List.filled_by(25, r => "  L{r}: {shut_out}").join("\n")
    )
  })
}

test "regions whose proposals are all alike get their best portfolio, and every trade"
    with scenarios {
  with_main(() => {
    printed = in_25_regions(small_and_large_in_each_region(), 890_000).run().stdout
    expect printed.contains("This portfolio scores 1760. None scores more, or as much")
    expect printed.count("including it gives the same score.\n") == 18

    // Each runner-up takes the place of just one that's like it.
    expect printed.count("  add  ") == 18 and printed.count("  drop  ") == 18
  })
}

test "too little for each region's cheapest proposal is refused" with scenarios {
  with_main(() => {
    named = List.filled_by(25, r => "R{r} (10,000.00)").join(", ")
    expect in_25_regions(small_and_large_in_each_region(), 490_000).run() == CommandResult {
      exit_code: 1,
      stderr: "grants: the funds can't meet these minimums together: {named}\n",
    }
  })
}

// A tenth of what the default effort allows.
const modest_work = 500_000_000

// Deals the proposals out among the regions. Each minimum is no more than its region's cheapest
// version, and the fund is often near the sum of those.
fn with_small_minimums(edit rng: random.Rng, take proposals: List<Proposal>) -> Round {
  count = rng.between(1, 40)
  var cheapest = Map<Text, Int>()
  for p, edit proposal in proposals {
    proposal.region = "R{p % count}"
    for version in proposal.versions {
      edit least = cheapest.get_or_insert(proposal.region, version.cost())
      least = min(least, version.cost())
    }
  }

  minimums = cheapest.map((region, cents) => Minimum { region, cents: rng.between(1, cents) })
  needed = cheapest.values().sum()
  spare = [-1, 0, rng.below(needed / 4 + 1), rng.below(4 * needed)][rng.below(4)]
  Round { proposals, funds: [Fund { name: "General", cents: needed + spare }], minimums }
}

// Whatever is settled is proved to be right, so this only asks that no search stops early.
fn check_settled(round: Round) {
  plan = planner.plan(round, modest_work) catch reason {
    expect reason is :unmet(named) and named.is_narrowest
    return
  }

  expect plan.headroom(round) == 0 and plan.is_tie_settled
  for p, trade in plan.trades {
    match trade else continue {
      :possible(_) => expect plan.trade_headroom(round, p) == 0
      :unaffordable | :breaks_minimums | :breaks_decisions => {}
      :breaks_either | :out_of_effort => panic("P{p} has no trade, and no reason")
    }
  }
}

test "a round of 75 proposals is settled, however many regions have a minimum" (seed: u32) {
  set_time_limit(120s)
  var rng = random.new(seed)
  proposals = model.random_proposals(edit rng, 75, 70_000_00, 100)
  check_settled(with_small_minimums(edit rng, proposals))
}

// Ways for proposals to be so alike that a great many portfolios come close to the best.
type Likeness = few_kinds | nearly_one_cost | score_follows_cost

test "a round of 75 proposals is settled, however alike they are" (seed: u32, likeness: Likeness) {
  set_time_limit(120s)
  var rng = random.new(seed)
  kinds =
    List.filled_by(rng.between(2, 4), _ => (rng.between(40, 99), rng.between(20, 200) * 1000_00))
  proposals = List.filled_by(75, _ => {
    (score, cents) = match likeness {
      :few_kinds => kinds[rng.below(kinds.size)]
      :nearly_one_cost => (rng.between(40, 99), rng.between(95_000_00, 105_000_00))
      :score_follows_cost => {
        thousands = rng.between(5, 40)
        (thousands + 10, thousands * 1000_00)
      }
    }

    well(cents, score)
  })

  check_settled(with_small_minimums(edit rng, proposals))
}
