// Branch and bound: finds the selection of greatest value that keeps the limits and can be paid
// for.
//
// Most searches end sooner than a frontier would, so each first runs for a trial. One that outlasts
// it is handed over to a frontier, if the limits are simple enough. Otherwise, or if the frontier
// can't settle it either, the search goes on from where it was.
import ./certificate { Certificate, first_subproblem }
import ./frontier
import ./program { ChoiceId, Goal, Limit, Program, Selection }
import ./relaxation { Branch }

// No selection is worth more than `ceiling`, which is none if there's no selection at all. So the
// answer is exact if `ceiling` is the value of `best`, or if both are none. The certificate is the
// evidence.
pub data Answer { best: Selection?, ceiling: Int?, certificate: Certificate }

// `subproblem` is where the certificate keeps the branch's selections.
data Waiting { branch: Branch, subproblem: Int, promise: F64 }

type Search {
  certificate: Certificate,
  best: Selection?,
  wanted: Int,  // The least value that would be an improvement.
  work_left: Int,
  has_outlasted_trial: Bool = false,
  waiting: Heap<Waiting> = Heap(),  // The most promising is taken first.
  max_waiting: Int,

  // Branches to take before any in `waiting`, newest first. They are the last splits of dives that
  // ended with no selection known, and the branches that `waiting` had no room for.
  urgent: List<Waiting> = [],
}

// What a frontier found. `best` is none if its subproblem has no selection that keeps the limits.
data Handover { best: Selection?, certificate: Certificate }

// A search makes its first dive however little work it's allowed, so with this much it stops there.
pub const one_dive = 0

// Once the waiting branches hold this many choices, the search goes depth first, which takes no
// more memory.
const max_waiting_choices = 20_000_000

// The more proposals there are, the longer a frontier takes, and so the longer a trial is. With
// this many it gets all the search's work, and with fewer a part in proportion, such as 5% for 100.
const proposals_for_longest_trial = 2000

// A frontier's entry takes about as long as this much of a search's work, and the cap on their
// number is for memory.
const work_per_entry = 25
const max_frontier_entries = 20_000_000

// Solves a branch that holds every selection, and adds the fund limits that its shares break.
pub fn prepare(edit program: Program, edit root: Branch) {
  loop {
    _ = root.solve(program, Int.min_value())
    limit = program.broken_limit(root.demand(program)) else return
    if program.limits.any(known => known.most == limit.most and known.weights == limit.weights) {
      return
    }

    program.limits.push(limit)
  }
}

// `known` is a valid selection to improve on, which needn't be in `root`. The search stops soon
// after it has done `max_work`, which is counted and not timed, so that the same input always gives
// the same answer.
pub fn maximize(
  edit program: Program,
  take root: Branch,
  take known: Selection?,
  max_work: Int,
) -> Answer {
  var search = Search.start(edit program, root, known, max_work)
  search.run_trial(edit program)
  if search.suits_frontier(program.limits) {
    certificate = narrow(program, edit root, search.wanted)
    no_penalties = List.filled(program.choices.size, 0)
    if hand_over(program, certificate, no_penalties, max_work) is some(found) {
      return Answer.new(
        program.best_of([search.best, found.best]),
        search.wanted,
        found.certificate,
      )
    }
  }

  search.finish(edit program)
}

// Returns the first valid selection that turns up in a search for a low total penalty.
//
// A search for the best score presses against every limit at once, and under tight minimums it can
// run out of work with nothing to show. Under a gentler goal a selection turns up quickly, and
// gives that search a start.
pub fn any_selection(
  take program: Program,
  allowed: [ChoiceId],
  penalties: [Int],
  max_work: Int,
) -> Selection? {
  program.goal = Goal.new(penalties.map(penalty => -penalty))
  var search = Search.start(edit program, Branch.new(program, allowed), none, max_work)
  while search.best is none and search.dive_again(edit program) {}
  search.best
}

// Meets the minimums cheaply, and then spends what's left. This always succeeds if there are no
// minimums, and one proposal at most has to be awarded.
pub fn frugal_selection(program: Program, allowed: [ChoiceId], max_work: Int) -> Selection? {
  costs = program.choices.map(choice => choice.cost)
  program.topped_up(try any_selection(program, allowed, costs, max_work), allowed)
}

// Of the selections in `root` that are worth as much as `best`, looks for the one with the lowest
// total penalty. Also returns whether the search finished.
pub fn break_tie(
  take program: Program,
  take root: Branch,
  take best: Selection,
  penalties: [Int],
  max_work: Int,
) -> (Selection, Bool) {
  value = program.value(best)
  certificate = narrow(program, edit root, value)

  program.limits.push(Limit.new(program.goal.values.map(each => -each), -value))
  program.goal = Goal.new(penalties.map(penalty => -penalty))
  var search = Search.start(edit program, Branch.new(program, root.allowed()), best, max_work)
  search.run_trial(edit program)

  // A frontier breaks ties by itself, so its certificate has the goal and limits as they were.
  if search.suits_frontier(certificate.problem.limits)
      and hand_over(program, certificate, penalties, max_work)?.best is some(winner) {
    return (winner, true)
  }

  answer = search.finish(edit program)
  winner = answer.best else panic("the search began with a selection")
  (winner, answer.ceiling == program.value(winner))
}

// Rules out the choices that can't be part of a selection that's worth `wanted`. Returns a
// certificate whose first subproblem holds the rest.
fn narrow(program: Program, edit root: Branch, wanted: Int) -> Certificate {
  _ = root.solve(program, wanted)
  var certificate = root.open_certificate(program)
  _ = root.tighten(program, edit certificate, first_subproblem, wanted)
  certificate
}

// Has a frontier settle the certificate's first subproblem. Returns none if it can't.
fn hand_over(
  program: Program,
  take certificate: Certificate,
  penalties: [Int],
  max_work: Int,
) -> Handover? {
  max_entries = min(max_work / work_per_entry, max_frontier_entries)
  peak = try certificate.close_by_frontier(first_subproblem, penalties, max_entries)

  // With several funds, the certificate may not have all their limits yet.
  is_payable = peak.best is not some(best) or program.broken_limit(program.demand(best)) is none
  if is_payable { Handover { best: peak.best, certificate } } else { none }
}

fn Answer.new(take best: Selection?, wanted: Int, take certificate: Certificate) -> Answer {
  certificate.close_all()
  ceiling = certificate.ceiling()
  is_empty = best is none and ceiling < wanted
  Answer { best, ceiling: if is_empty { none } else { ceiling }, certificate }
}

fn is_more_promising(a: Waiting, b: Waiting) -> Bool { a.promise > b.promise }

// Makes the first dive, however little work is allowed.
fn Search.start(
  edit program: Program,
  take root: Branch,
  take known: Selection?,
  max_work: Int,
) -> Search {
  prepare(edit program, edit root)
  wanted = if known is some(selection) {
    program.value(selection) + 1
  } else {
    program.goal.values.sum(value => min(value, 0))
  }

  var search = Search {
    certificate: root.open_certificate(program),
    best: known,
    wanted,
    work_left: max_work,
    max_waiting: max_waiting_choices / (program.choices.size + 1),
  }

  search.dive(edit program, Waiting {
    branch: root,
    subproblem: first_subproblem,
    promise: F64.infinity(),
  })

  search
}

// Goes on until the search ends, or has used up its trial's part of the work.
fn Search.run_trial(edit self, edit program: Program) {
  proposals = min(program.proposal_count, proposals_for_longest_trial)
  work_after_trial = @work_left - @work_left / proposals_for_longest_trial * proposals
  while not @has_outlasted_trial and @dive_again(edit program) {
    @has_outlasted_trial = @work_left < work_after_trial
  }
}

// A frontier would itself turn down limits that have no budget. Asking first saves narrowing a
// problem for it in vain, which takes a solve.
fn Search.suits_frontier(self, limits: [Limit]) -> Bool {
  @has_outlasted_trial and frontier.budget_in(limits) is not none
}

fn Search.finish(take self, edit program: Program) -> Answer {
  while @dive_again(edit program) {}
  Answer.new(@best, @wanted, @certificate)
}

// Returns false if there's no branch left to try, or no work left to try it with.
fn Search.dive_again(edit self, edit program: Program) -> Bool {
  if @work_left <= 0 { return false }
  next = @urgent.pop() else @waiting.pop(is_more_promising) else return false
  if @certificate.ceiling_of(next.subproblem) >= @wanted {
    @dive(edit program, next)
  } else {
    @certificate.close(next.subproblem)
  }

  true
}

// Follows the likelier side of each split to its end, and leaves the other sides waiting.
fn Search.dive(edit self, edit program: Program, take start: Waiting) {
  var branch = take start.branch, promise = start.promise, latest: Waiting? = none
  loop {
    @work_left -= branch.solve(program, @wanted) + program.proposal_count
    if branch.value >= @wanted and branch.keys_keep_limits() {
      if program.broken_limit(program.demand(branch.keys)) is some(limit) {
        program.limits.push(limit)
        continue
      }

      @best = branch.keys
      @wanted = branch.value + 1
    }

    // If the simplex method stopped early, the promise from before the split may be the lower one.
    promise = min(promise, branch.tighten(program, edit @certificate, start.subproblem, @wanted))
    if @certificate.ceiling_of(start.subproblem) < @wanted { break }

    (rest, moved) = branch.split(program) else break
    other = Waiting {
      branch: rest,
      subproblem: @certificate.split(start.subproblem, moved),
      promise,
    }

    if replace(edit latest, other) is some(earlier) { @postpone(earlier) }
  }

  // A dive can turn down a small share of one award after another, until a minimum is out of reach.
  // Its last split is then the one to undo, however unpromising the other side looks.
  if take latest is some(last) {
    if @best is none { @urgent.push(last) } else { @postpone(last) }
  }

  @certificate.close(start.subproblem)
}

fn Search.postpone(edit self, take other: Waiting) {
  if @waiting.size < @max_waiting {
    @waiting.push(other, is_more_promising)
  } else {
    @urgent.push(other)
  }
}
