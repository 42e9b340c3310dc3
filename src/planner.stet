// Chooses a round's portfolio, the trade that would include each runner-up, and the price of each
// decision.
import ./audit
import ./ceilings { Checker }
import ./conflict { Conflict }
import ./feasibility
import ./payments { Payments }
import ./prices
import ./program { Program, Selection }
import ./relaxation { Branch }
import ./round { Alternative, Decision, Portfolio, Round, Scope, scored }
import ./search
import ./trades { Trade }

// If the search finished, `score_ceiling` is the portfolio's own score.
pub data Plan {
  portfolio: Portfolio,
  paid: Payments,          // There's a row for each of `audit.installments_of`.
  score_ceiling: Int,      // None that keeps the decisions scores more.
  is_tie_settled: Bool,    // No portfolio that scores as much costs less.
  trades: List<Trade?>,    // For each proposal, none unless it's a runner-up.
  undecided: Alternative,  // The best portfolio with no decisions. Its ceiling covers every one.

  // For each decision, the best portfolio if it's lifted. Each ceiling covers only the portfolios
  // that break that decision and no other, so it may be below the score of the one beside it. Use
  // `price_headroom` for how much more lifting the decision may gain.
  prices: List<Alternative>,
}

pub type NoPlan = unmet(Conflict) | out_of_effort

// There's a search for each runner-up and each decision, so each gets only a part of what the
// portfolio's does.
const trades_per_portfolio = 20

// All that's proved of a plan. The report won't take one that isn't known to meet this.
pub spec fn is_sound(round: Round, plan: Plan) -> Bool {
  audit.is_funded(round, plan.portfolio, plan.paid)
    and audit.keeps_decisions(round, plan.portfolio)
    and audit.is_full(round, plan.portfolio)
    and audit.are_real_trades(round, plan.portfolio, plan.trades)
    and audit.is_ceiling(round, Scope { decisions: round.decisions }, plan.score_ceiling)
    and trades.are_bounded(round, plan.trades)
    and audit.are_real_prices(round, plan.portfolio, plan.prices)
    and prices.are_bounded(round, plan.prices)
    and (any paid: Payments { audit.is_funded(round, plan.undecided.portfolio, paid) })
    and audit.is_ceiling(round, Scope {}, plan.undecided.score_ceiling)
}

// `max_work` limits each search for the portfolio (see `search.maximize`).
pub fn plan(round: Round, max_work: Int) -> Plan {
  claim if succeeds { is_sound(round, result) }
  claim if fails NoPlan.unmet(named) { conflict.is_sound(round, named) }
  claim if fails NoPlan.out_of_effort { audit.has_obligation(round) }

  // The search with no decisions comes first, so that they aren't blamed for the minimums.
  var program = Program.new(round)
  open = explore(round, edit program, [], none, max_work)
  decided = if round.decisions.is_empty() {
    copy open
  } else {
    explore_decided(edit program, open, max_work)
  }

  (cheapest, is_tie_settled) = cheapest_of_best(program, decided, max_work)
  work_for_each = max_work / trades_per_portfolio
  (chosen, found) = improve_by_trades(program, decided, cheapest, work_for_each)
  lifted = prices.find_all(decided.checker, program, chosen, open.best, work_for_each)

  portfolio = program.portfolio(chosen)
  proposed = Plan {
    portfolio,
    paid: audit.settle_sponsored(round, portfolio),
    score_ceiling: min(decided.score_ceiling, open.score_ceiling),
    is_tie_settled: is_tie_settled and chosen == cheapest,
    trades: found,
    undecided: best_undecided(program, open, chosen, lifted),
    prices: lifted,
  }

  confirm(round, proposed)
  proposed
}

// Checks the parts of `is_sound` that aren't already proved of the payments and the ceilings.
fn confirm(round: Round, proposed: Plan) {
  claim audit.keeps_decisions(round, proposed.portfolio)
  claim audit.is_full(round, proposed.portfolio)
  claim audit.are_real_trades(round, proposed.portfolio, proposed.trades)
  claim audit.are_real_prices(round, proposed.portfolio, proposed.prices)
  claim any paid: Payments { audit.is_funded(round, proposed.undecided.portfolio, paid) }

  audit.confirm_within(proposed.portfolio, Scope { decisions: round.decisions })
  audit.confirm_full(round, proposed.portfolio)
  audit.confirm_trades(round, proposed.portfolio, proposed.trades)
  audit.confirm_prices(round, proposed.portfolio, proposed.prices)
  _ = audit.settle(round, proposed.undecided.portfolio)
}

// How much more than the plan's portfolio another might score. The report calls it the best at 0.
pub fn Plan.headroom(self, round: Round) -> Int {
  claim if is_sound(round, self) {
    result >= 0
      and audit.is_ceiling(
        round,
        Scope { decisions: round.decisions },
        scored(round, @portfolio, @portfolio.size) + result,
      )
  }

  @score_ceiling - round.score(@portfolio)
}

// The same for a runner-up's trade, among the portfolios that include it.
pub fn Plan.trade_headroom(self, round: Round, p: Size) -> Int {
  claim if is_sound(round, self) {
    @trades[p] is some(:possible(trade))
      and result >= 0
      and audit.is_ceiling(
        round,
        Scope { decisions: round.decisions, required: p },
        scored(round, trade.portfolio, trade.portfolio.size) + result,
      )
  }

  some(:possible(trade)) = @trades[p] else panic("the proposal has a trade")
  min(trade.score_ceiling, @score_ceiling) - round.score(trade.portfolio)
}

// The same for a decision's price, among the portfolios that keep the other decisions.
pub fn Plan.price_headroom(self, round: Round, at: Size) -> Int {
  claim if is_sound(round, self) {
    at < @prices.size
      and result >= 0
      and audit.is_lifted_ceiling(
        round,
        at,
        scored(round, @prices[at].portfolio, @prices[at].portfolio.size) + result,
      )
  }

  // Each of them either breaks the decision or keeps it.
  ceiling = max(@prices[at].score_ceiling, @score_ceiling)
  min(ceiling, @undecided.score_ceiling) - round.score(@prices[at].portfolio)
}

// The same for the best portfolio with no decisions, among all portfolios.
pub fn Plan.undecided_headroom(self, round: Round) -> Int {
  spec best = @undecided.portfolio
  claim if is_sound(round, self) {
    result >= 0 and audit.is_ceiling(round, Scope {}, scored(round, best, best.size) + result)
  }

  @undecided.score_ceiling - round.score(@undecided.portfolio)
}

// What came of a search for the best portfolio that keeps some decisions. `root` holds all that do.
data Explored { checker: Checker, root: Branch, best: Selection?, score_ceiling: Int }

// `start` is a valid selection to improve on.
fn explore(
  round: Round,
  edit program: Program,
  decisions: List<Decision>,
  start: Selection?,
  max_work: Int,
) -> Explored {
  proved require every decision in decisions { round.decisions.has(decision) }
  claim if succeeds { result.checker.round == round }
  claim if succeeds {
    audit.is_ceiling(round, Scope { decisions }, result.score_ceiling)
  }

  claim if fails {
    fails NoPlan.unmet(named) and conflict.is_sound(round, named)
  }

  scope = Scope { decisions }
  allowed = program.choices_in(scope)
  var root = Branch.new(program, allowed)
  search.prepare(edit program, edit root)

  known = program.best_of([search.frugal_selection(program, allowed, max_work), start])
  answer = search.maximize(edit program, root, known, max_work)
  checker = Checker.new(round, program.choices, program.limits)
  if answer.ceiling is none {
    checker.confirm_impossible(answer.certificate, scope)
    fail NoPlan.unmet(conflict.narrow(round, decisions, max_work))
  }

  score_ceiling = checker.ceiling(answer.certificate, program.goal.unit, scope)
  Explored { checker, root, best: answer.best, score_ceiling }
}

// Goes on from the search with no decisions to the one with all of them.
fn explore_decided(edit program: Program, open: Explored, max_work: Int) -> Explored {
  spec given = open.checker.round
  claim if succeeds { result.checker.round == given }
  claim if succeeds {
    audit.is_ceiling(given, Scope { decisions: given.decisions }, result.score_ceiling)
  }

  claim if fails {
    fails NoPlan.unmet(named) and conflict.is_sound(given, named)
  }

  round = open.checker.round
  scope = Scope { decisions: round.decisions }

  // One dive finds most of the decisions that can't be kept, even by a cent. Those may include a
  // proposal with no choice left, which `explore` can't search.
  first = match feasibility.try_to_meet(open.checker, program, scope, search.one_dive) {
    :met(portfolio) => program.selection(portfolio)
    :impossible => fail NoPlan.unmet(conflict.narrow(round, round.decisions, max_work))
    :out_of_effort => none
  }

  start = program.if_within(open.best, scope) else first
  explore(round, edit program, round.decisions, start, max_work)
}

// Of the selections that score as much as the best that was found, looks for the cheapest. Also
// returns whether that search finished.
fn cheapest_of_best(program: Program, decided: Explored, max_work: Int) -> (Selection, Bool) {
  claim if fails {
    fails NoPlan.out_of_effort and audit.has_obligation(decided.checker.round)
  }

  best = decided.best else {
    if not decided.checker.round.has_obligation() { panic("awarding nothing is a portfolio") }
    fail NoPlan.out_of_effort
  }

  costs = program.choices.map(choice => choice.cost)
  search.break_tie(program, decided.root, best, costs, max_work)
}

// Returns the selection to print, and its trades.
//
// A finished search leaves no room to top up, and no trade that scores more. One that was cut short
// may leave either, and then the better portfolio takes its place.
fn improve_by_trades(
  program: Program,
  decided: Explored,
  take chosen: Selection,
  max_work: Int,
) -> (Selection, List<Trade?>) {
  claim trades.are_bounded(decided.checker.round, result.1)

  round = decided.checker.round
  loop {
    chosen = program.topped_up(chosen, decided.root.allowed())
    found = trades.find_all(decided.checker, program, decided.root, chosen, max_work)
    rival = best_alternative(round, found) else return (chosen, found)
    if round.score(rival) <= round.score(program.portfolio(chosen)) { return (chosen, found) }
    chosen = program.selection(rival) else panic("a trade is made of the program's choices")
  }
}

fn best_alternative(round: Round, found: [Trade?]) -> Portfolio? {
  found
    .filter_map(trade => if trade is some(:possible(each)) {
      some(copy each.portfolio)
    } else {
      none
    })
    .max_by(portfolio => round.score(portfolio))
}

// If the search with no decisions was cut short, a later one may have done better.
fn best_undecided(
  program: Program,
  open: Explored,
  chosen: Selection,
  lifted: [Alternative],
) -> Alternative {
  claim result.score_ceiling == open.score_ceiling

  later = lifted.map(price => program.selection(price.portfolio))
  highest = program.best_of(later + [open.best, chosen]) else panic("there's a portfolio")
  Alternative { portfolio: program.portfolio(highest), score_ceiling: open.score_ceiling }
}
