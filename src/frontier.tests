import random
import ./model
import ./program { Program }
import ./round { Fund, Minimum, Round }

// A round with one fund, in which some regions have to get an award.
fn small_round(edit rng: random.Rng, scale: model.Scale) -> Round {
  Round {
    proposals: model.random_proposals(edit rng, 6, scale.max_cents, scale.max_score),
    funds: [Fund { name: "General", cents: rng.between(1, 5 * scale.max_cents) }],
    minimums: rng.sample(["North", "South", "East"], rng.between(0, 3))
      .map(region => Minimum { region, cents: rng.between(0, 1) }),
  }
}

fn problem_of(program: Program, cents: Int) -> Problem {
  budget = Limit.new(program.choices.map(choice => choice.cost), cents, :funds([true]))
  owners = program.choices.map(choice => choice.proposal)
  Problem {
    owners,
    values: program.choices.map(choice => choice.score),
    limits: program.limits + [budget],
  }
}

test "the peak has the best score, and of those the lowest penalty" (
  seed: u32,
  scale: model.Scale,
) {
  var rng = random.new(seed)
  round = small_round(edit rng, scale)
  program = Program.new(round)
  penalties = program.choices.map(_ => rng.below(4))

  // Any choice may be the key, and a proposal may be left with no other.
  var shuffled = program.all_choices()
  rng.shuffle(edit shuffled)
  keys = List.filled_by(6, p => {
    shuffled.first_where(choice => program.choices[choice].proposal == p)
      else panic("it has a choice")
  })

  others = shuffled.filter(choice => not keys.has(choice) and rng.chance(0.8))
  candidates = model.allowed_portfolios(round)
    .filter_map(portfolio => program.selection(portfolio))
    .filter(selection => selection.all(choice => keys.has(choice) or others.has(choice)))
  ranks = candidates.map(selection => {
    (model.score(round, program.portfolio(selection)), -selection.sum(choice => penalties[choice]))
  })

  found = peak(problem_of(program, round.funds[0].cents), keys, others, penalties, 1_000_000)
    else panic("the frontier is small")
  expect found.ceiling == (ranks.max()?.0 else Int.min_value())
  expect found.best.map(best => ranks[candidates.find(best) else panic("it's allowed")])
    == ranks.max()
}

test "there's no peak if a minimum takes several awards, or the frontier would be too large" {
  var rng = random.new(1)
  (cents, max_entries, has_peak) = each((1, 1000, true), (1, 30, false), (150, 1000, false))
  program = Program.new(Round {
    proposals: model.random_proposals(edit rng, 6, 50, 100),
    funds: [Fund { name: "General", cents: 300 }],
    minimums: [Minimum { region: "North", cents }],
  })

  rejections = program.all_choices().filter(choice => program.choices[choice].version is none)
  awards = program.all_choices().filter(choice => not rejections.has(choice))
  found =
    peak(problem_of(program, 300), rejections, awards, program.choices.map(_ => 0), max_entries)
  expect (found is not none) == has_peak
}
