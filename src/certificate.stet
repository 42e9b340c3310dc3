// Accounts for every selection during a search, so that its ceiling holds however the search
// behaves. A subproblem can be split, tightened or closed, but there's no way to forget one.
import ./frontier { Peak }
import ./program { ChoiceId, Limit, Selection }
import ./subproblem { ExactMultipliers, Problem, Subproblem, Tightened, is_selection, keeps, total }

pub type Certificate {
  pub readonly problem: Problem,
  pub readonly proposal_count: Size,
  pub readonly allowed: List<ChoiceId>,  // The choices that the search began with.
  subproblems: List<Subproblem?>,
  vacant: List<Int> = [],  // The places in `subproblems` that hold none.
  closed_ceiling: Int = Int.min_value(),
}
  claim every place in @subproblems {
    if place is some(subproblem) { subproblem.fits(@problem) }
  }
  claim every selection: Selection {
    if is_candidate(@problem, @proposal_count, @allowed, selection) {
      is_covered(@problem, @subproblems, @closed_ceiling, selection)
    }
  }

// The selection takes an allowed choice for each proposal, and keeps the limits.
pub spec fn is_candidate(
  problem: Problem,
  count: Int,
  allowed: [ChoiceId],
  selection: [ChoiceId],
) -> Bool {
  selection.size == count
    and is_selection(problem.owners, selection)
    and (every choice in selection { allowed.has(choice) })
    and keeps(problem.limits, selection)
}

spec fn is_covered(
  problem: Problem,
  subproblems: [Subproblem?],
  closed_ceiling: Int,
  selection: [ChoiceId],
) -> Bool {
  total(problem.values, selection) <= closed_ceiling or any place in subproblems {
    place is some(subproblem) and subproblem.covers(problem, selection)
  }
}

// The subproblem that a new certificate has, which holds every selection.
pub const first_subproblem = 0

pub fn Certificate.new(
  take problem: Problem,
  proposal_count: Size,
  take allowed: List<ChoiceId>,
) -> Certificate {
  whole = Subproblem.new(problem, proposal_count, allowed)
  Certificate { problem, proposal_count, allowed, subproblems: [whole] }
}

pub spec fn Certificate.has(self, selection: [ChoiceId]) -> Bool {
  is_candidate(@problem, @proposal_count, @allowed, selection)
}

pub fn Certificate.ceiling(self) -> Int {
  claim every selection: Selection {
    if @has(selection) { total(@problem.values, selection) <= result }
  }

  var ceiling = @closed_ceiling
  for at, place in @subproblems {
    invariant every seen in @subproblems[..at] {
      if seen is some(subproblem) { subproblem.ceiling <= ceiling }
    }

    if place is some(subproblem) { ceiling = max(ceiling, subproblem.ceiling) }
  }

  ceiling
}

pub fn Certificate.ceiling_of(self, at: Int) -> Int {
  @subproblems[at]?.ceiling else panic("the subproblem is open")
}

pub fn Certificate.add_limit(edit self, take limit: Limit) { @problem.limits.push(limit) }

// See `Subproblem.tighten`.
pub fn Certificate.tighten(
  edit self,
  at: Int,
  keys: Selection,
  multipliers: ExactMultipliers,
  wanted: Int,
) -> Tightened {
  @closed_ceiling = max(@closed_ceiling, wanted - 1)
  edit subproblem = @subproblems[at] else panic("the subproblem is open")
  subproblem.follow(@problem, keys)
  subproblem.tighten(@problem, multipliers, wanted)
}

// Closes a subproblem with the ceiling from `frontier.peak`, or leaves it open if that returns
// none.
pub fn Certificate.close_by_frontier(
  edit self,
  at: Int,
  penalties: [Int],
  max_entries: Int,
) -> Peak? {
  subproblem = @subproblems[at] else panic("the subproblem is open")
  peak = try frontier.peak(@problem, subproblem.keys, subproblem.others, penalties, max_entries)
  @closed_ceiling = max(@closed_ceiling, peak.ceiling)
  @subproblems[at] = none
  @vacant.push(at)
  peak
}

// Moves these choices of one proposal to a new subproblem, and returns it.
pub fn Certificate.split(edit self, at: Int, moved: [ChoiceId]) -> Int {
  proposal = @problem.owners[moved[0]]
  edit subproblem = @subproblems[at] else panic("the subproblem is open")
  var other = copy subproblem
  subproblem.restrict(@problem, proposal, moved, false)
  other.restrict(@problem, proposal, moved, true)

  place = @vacant.pop() else {
    @subproblems.push(other)
    return @subproblems.size - 1
  }

  if @subproblems[place] is not none { panic("a vacant place holds no subproblem") }
  @subproblems[place] = other
  place
}

// Gives up on a subproblem, so that the certificate's ceiling can never fall below this one's.
pub fn Certificate.close(edit self, at: Int) {
  subproblem = @subproblems[at].take() else panic("the subproblem is open")
  @closed_ceiling = max(@closed_ceiling, subproblem.ceiling)
  @vacant.push(at)
}

// Frees the subproblems that are still open, and keeps their ceiling.
pub fn Certificate.close_all(edit self) {
  @closed_ceiling = @ceiling()
  @subproblems = []
  @vacant = []
}
