// Accounts for every selection during a search, so that its ceiling holds however the search
// behaves. A region can be split, tightened or closed, but there's no way to forget one.
import ./frontier { Peak }
import ./program { ChoiceId, Limit, Selection }
import ./region { Prices, Problem, Region, Tightened, is_selection, keeps, total }

pub type Ledger {
  pub readonly problem: Problem,
  pub readonly proposal_count: Size,
  pub readonly allowed: List<ChoiceId>,  // The choices that the search began with.
  regions: List<Region?>,
  vacant: List<Int> = [],  // The places in `regions` that hold none.
  closed_ceiling: Int = Int.min_value(),
}
  claim every place in @regions {
    if place is some(region) { region.fits(@problem) }
  }
  claim every selection: Selection {
    if is_candidate(@problem, @proposal_count, @allowed, selection) {
      is_accounted_for(@problem, @regions, @closed_ceiling, selection)
    }
  }

// The selection takes an allowed choice for each proposal, and keeps the limits.
pub spec fn is_candidate(
  problem: Problem,
  count: Int,
  allowed: [ChoiceId],
  selection: [ChoiceId],
) -> Bool {
  selection.size == count
    and is_selection(problem.owners, selection)
    and (every choice in selection { allowed.has(choice) })
    and keeps(problem.limits, selection)
}

spec fn is_accounted_for(
  problem: Problem,
  regions: [Region?],
  closed_ceiling: Int,
  selection: [ChoiceId],
) -> Bool {
  total(problem.values, selection) <= closed_ceiling
    or any place in regions { place is some(region) and region.covers(problem, selection) }
}

// The region that a new ledger has, which holds every selection.
pub const first_region = 0

pub fn Ledger.new(
  take problem: Problem,
  proposal_count: Size,
  take allowed: List<ChoiceId>,
) -> Ledger {
  whole = Region.new(problem, proposal_count, allowed)
  Ledger { problem, proposal_count, allowed, regions: [whole] }
}

pub spec fn Ledger.has(self, selection: [ChoiceId]) -> Bool {
  is_candidate(@problem, @proposal_count, @allowed, selection)
}

pub fn Ledger.ceiling(self) -> Int {
  claim every selection: Selection {
    if @has(selection) { total(@problem.values, selection) <= result }
  }

  var ceiling = @closed_ceiling
  for at, place in @regions {
    invariant every seen in @regions[..at] {
      if seen is some(region) { region.ceiling <= ceiling }
    }

    if place is some(region) { ceiling = max(ceiling, region.ceiling) }
  }

  ceiling
}

pub fn Ledger.ceiling_of(self, at: Int) -> Int {
  @regions[at]?.ceiling else panic("the region is open")
}

pub fn Ledger.add_limit(edit self, take limit: Limit) { @problem.limits.push(limit) }

// See `Region.tighten`.
pub fn Ledger.tighten(
  edit self,
  at: Int,
  keys: Selection,
  prices: Prices,
  wanted: Int,
) -> Tightened {
  @closed_ceiling = max(@closed_ceiling, wanted - 1)
  edit region = @regions[at] else panic("the region is open")
  region.follow(@problem, keys)
  region.tighten(@problem, prices, wanted)
}

// Closes a region with the ceiling from `frontier.peak`, or leaves it open if that returns none.
pub fn Ledger.close_by_frontier(edit self, at: Int, penalties: [Int], max_entries: Int) -> Peak? {
  region = @regions[at] else panic("the region is open")
  peak = try frontier.peak(@problem, region.keys, region.others, penalties, max_entries)
  @closed_ceiling = max(@closed_ceiling, peak.ceiling)
  @regions[at] = none
  @vacant.push(at)
  peak
}

// Moves these choices of one proposal to a new region, and returns it.
pub fn Ledger.split(edit self, at: Int, moved: [ChoiceId]) -> Int {
  proposal = @problem.owners[moved[0]]
  edit region = @regions[at] else panic("the region is open")
  var other = copy region
  region.restrict(@problem, proposal, moved, false)
  other.restrict(@problem, proposal, moved, true)

  place = @vacant.pop() else {
    @regions.push(other)
    return @regions.size - 1
  }

  if @regions[place] is not none { panic("a vacant place holds no region") }
  @regions[place] = other
  place
}

// Gives up on a region, so that the ledger's ceiling can never fall below this one's.
pub fn Ledger.close(edit self, at: Int) {
  region = @regions[at].take() else panic("the region is open")
  @closed_ceiling = max(@closed_ceiling, region.ceiling)
  @vacant.push(at)
}

// Frees the regions that are still open, and keeps their ceiling.
pub fn Ledger.close_all(edit self) {
  @closed_ceiling = @ceiling()
  @regions = []
  @vacant = []
}
