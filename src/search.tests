import random
import ./model
import ./round { Fund, Minimum, Round }

const plenty = 1_000_000_000

fn whole(program: Program) -> Branch { Branch.new(program, program.all_choices()) }

test "the search finds the best score that any portfolio has" (seed: u32, scale: model.Scale) {
  round = model.random_round(seed, 6, scale.max_cents, scale.max_score)
  allowed = model.all_portfolios(round).filter(portfolio => model.is_allowed(round, portfolio))
  best_score = allowed.map(portfolio => round.score(portfolio)).max()

  var program = Program.new(round)
  answer = maximize(edit program, whole(program), none, plenty)
  expect answer.ceiling.map(value => value * program.goal.unit) == best_score
  expect answer.best.map(best => round.score(program.portfolio(best))) == best_score
  if answer.best is some(best) { expect allowed.has(program.portfolio(best)) }

  // Stopped after one dive, it may miss the best, but its ceiling has to allow for that.
  var hurried = Program.new(round)
  early = maximize(edit hurried, whole(hurried), none, 0)
  if early.best is some(best) { expect allowed.has(hurried.portfolio(best)) }
  if best_score is some(score) {
    expect early.ceiling is some(ceiling) and ceiling * hurried.goal.unit >= score
  }
}

// The best score for a round that has one unrestricted fund, by dynamic programming.
fn best_by_table(round: Round, cents: Int) -> Int {
  var best = List.filled(cents + 1, 0)
  for proposal in round.proposals {
    for budget in reverse 0..cents + 1 {
      for version in proposal.versions {
        cost = version.installments.sum(installment => installment.cents)
        if cost <= budget {
          best[budget] = max(best[budget], best[budget - cost] + version.score)
        }
      }
    }
  }

  best[cents]
}

test "a larger round agrees with a table, even if memory forces the search depth first" (
  seed: u32,
  is_depth_first: Bool,
) {
  funds: List<Fund> = [Fund { name: "General", cents: 700 }]
  round = Round { proposals: model.random_round(seed, 60, 40, 100).proposals, funds }
  var program = Program.new(round)
  var search = Search.start(edit program, whole(program), none, plenty)
  if is_depth_first { search.max_waiting = 0 }
  while search.dive_again(edit program) {}
  expect search.best.map(best => round.score(program.portfolio(best))) == best_by_table(round, 700)
}

test "with money to spare, a first selection takes little work, whatever the minimums" (seed: u32) {
  var rng = random.new(seed), proposals = model.random_proposals(edit rng, 72, 70_000_00, 100)
  for p, edit proposal in proposals { proposal.region = "R{p % 6}" }
  program = Program.new(Round {
    proposals,
    funds: [Fund { name: "General", cents: 5_000_000_00 }],
    minimums: List.filled_by(6, r => Minimum { region: "R{r}", cents: rng.between(1, 200_000_00) }),
  })

  expect frugal_selection(program, program.all_choices(), 1_000_000) is not none
}
