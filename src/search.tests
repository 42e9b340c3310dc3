import ./model

const plenty = 1_000_000_000

fn whole(program: Program) -> Branch { Branch.new(program, program.all_choices()) }

test "the search finds the best score that any portfolio has" (seed: u32, scale: model.Scale) {
  round = model.random_round(seed, 6, scale.max_cents, scale.max_score)
  allowed = model.all_portfolios(round).filter(portfolio => model.is_allowed(round, portfolio))
  best_score = allowed.map(portfolio => round.score(portfolio)).max()

  var program = Program.new(round)
  answer = maximize(edit program, whole(program), none, plenty)
  expect answer.ceiling.map(value => value * program.goal.unit) == best_score
  expect answer.best.map(best => round.score(program.portfolio(best))) == best_score
  if answer.best is some(best) { expect allowed.has(program.portfolio(best)) }

  // Stopped after one dive, it may miss the best, but its ceiling has to allow for that.
  var hurried = Program.new(round)
  early = maximize(edit hurried, whole(hurried), none, 0)
  if early.best is some(best) { expect allowed.has(hurried.portfolio(best)) }
  if best_score is some(score) {
    expect early.ceiling is some(ceiling) and ceiling * hurried.goal.unit >= score
  }
}
