// Dynamic programming, for a problem with one budget, whose other limits each just ask for an
// award.
//
// The frontier takes in one proposal at a time, and keeps only the ways of choosing that no other
// beats on both value and weight. So proposals that are alike add little to it, though they
// multiply a search's branches.
import ./program { ChoiceId, Limit, Selection }
import ./subproblem { Problem, extra, is_drawn, keeps, total }

// What a selection adds up to, or what a choice adds in place of its key. The weight is toward the
// budget, and `is_met` says whether there's an award for the limit that's being worked on.
data Totals { value: Int, weight: Int, penalty: Int = 0, is_met: Bool = false }

// The last choice that went into an entry, and the earlier entry that it was added to.
data Link { choice: ChoiceId = 0, previous: u32 = 0 }

data Entry { totals: Totals, link: Link = Link {} }

// In each entry, a proposal that isn't done yet takes its key.
data Frontier {
  values: [Int],
  weights: [Int],
  penalties: [Int],
  keys: [ChoiceId],
  options: [List<ChoiceId>],  // For each proposal, the choices that it may take.
  is_done: List<Bool>,
  entries: List<Entry>,
  history: List<List<Link>> = [],  // The entries' links before each proposal was added.
  max_width: Int,                  // The most entries that it may have at a time.
}

// `best` is none if no selection keeps the limits.
pub data Peak { ceiling: Int, best: Selection? }

// One of the entries is at least as good as this.
spec fn reaches(entries: [Entry], value: Int, weight: Int, is_met: Bool) -> Bool {
  any entry in entries {
    entry.totals.value >= value
      and entry.totals.weight <= weight
      and (entry.totals.is_met or not is_met)
  }
}

spec fn is_among(options: [List<ChoiceId>], selection: [ChoiceId]) -> Bool {
  selection.size == options.size and every p, choice in selection { options[p].has(choice) }
}

// The selection, with the keys in place of its choices for the proposals that aren't done.
spec fn so_far(keys: [ChoiceId], is_done: [Bool], selection: [ChoiceId]) -> [ChoiceId] {
  range_list(0, keys.size)
    .map(p => (if is_done.get(p) == true { selection.get(p) } else { keys.get(p) }) else 0)
}

spec fn Frontier.tracks(self, selection: [ChoiceId], is_met: Bool) -> Bool {
  taken = so_far(@keys, @is_done, selection)
  reaches(@entries, total(@values, taken), total(@weights, taken), is_met)
}

spec fn helps(needs: [Int], selection: [ChoiceId], p: Int) -> Bool {
  selection.get(p) is some(choice) and needs.get(choice) is some(need) and need < 0
}

// Finds the funds' limit, if every other limit asks for one award at most.
pub fn budget_in(limits: [Limit]) -> Size? {
  at = try limits.find_where(limit => limit.source is :funds(_))
  for other, limit in limits {
    asks_for_award = limit.most >= -1 and limit.weights.all(weight => weight is -1 | 0)
    if other != at and not asks_for_award { return none }
  }

  at
}

// Finds the most valuable selection that takes each proposal's key or one of `others`, and of
// those, the one with the lowest penalty. Returns none if the problem has no budget, or it would
// take more than `max_entries` in all.
pub fn peak(
  problem: Problem,
  keys: Selection,
  others: [ChoiceId],
  penalties: [Int],
  max_entries: Int,
) -> Peak? {
  claim every selection: Selection {
    if result is some(found)
        and is_drawn(problem.owners, keys, others, selection)
        and keeps(problem.limits, selection) {
      total(problem.values, selection) <= found.ceiling
    }
  }

  budget = problem.limits[try budget_in(problem.limits)]
  options = options_of(problem.owners, keys, others)
  start = Totals {
    value: subproblem.add_up(problem.values, keys),
    weight: subproblem.add_up(budget.weights, keys),
  }

  var frontier = Frontier {
    values: problem.values,
    weights: budget.weights,
    penalties,
    keys,
    options,
    is_done: options.map(choices => choices.size == 1),
    entries: [Entry { totals: start }],
    max_width: width_within(max_entries, others.size),
  }

  prove every selection: Selection {
    if is_drawn(problem.owners, keys, others, selection) { frontier.tracks(selection, false) }
  } by {
    prove so_far(keys, frontier.is_done, selection) == keys
  }

  for limit in problem.limits {
    invariant every selection: Selection {
      if is_drawn(problem.owners, keys, others, selection) and keeps(problem.limits, selection) {
        frontier.tracks(selection, false)
      }
    }

    if not frontier.meet(limit) { return none }
  }

  rest = List.filled_by(keys.size, p => p).filter(p => not frontier.is_done[p])
  if not frontier.add_all(rest, budget.weights) { return none }
  prove every selection: Selection {
    if is_drawn(problem.owners, keys, others, selection) and keeps(problem.limits, selection) {
      reaches(frontier.entries, total(problem.values, selection), budget.most, false)
    }
  } by {
    prove so_far(keys, frontier.is_done, selection) == selection
  }

  top = frontier.entries
      .filter(entry => entry.totals.weight <= budget.most)
      .max_by(entry => (entry.totals.value, -entry.totals.penalty))
    else return Peak { ceiling: Int.min_value(), best: none }

  var best = copy keys, link = top.link
  for links in reverse frontier.history {
    best[problem.owners[link.choice]] = link.choice
    link = links[link.previous]
  }

  Peak { ceiling: top.totals.value, best }
}

// The width at which a frontier makes no more than `max_entries` from start to end.
//
// Adding a proposal extends each entry once by its key, and once by each of its other choices. Only
// a proposal with another choice is added, so in all that's at most two extensions for each of the
// `other_count`. The first entry is the one more, which also keeps this from dividing by 0.
fn width_within(max_entries: Int, other_count: Size) -> Int { max_entries / (2 * other_count + 1) }

fn options_of(owners: [Int], keys: Selection, others: [ChoiceId]) -> List<List<ChoiceId>> {
  claim result.size == keys.size and every p, choices in result { choices.has(keys[p]) }
  claim every selection: Selection {
    if is_drawn(owners, keys, others, selection) { is_among(result, selection) }
  }

  var options = keys.map(key => List.filled(1, key))
  for at, choice in others {
    invariant every seen in others[..at] {
      owners.get(seen) is some(p) and options.get(p) is some(choices) and choices.has(seen)
    }

    options[owners[choice]].push(choice)
  }

  options
}

// If the limit asks for an award, adds the proposals that could have one, and keeps the entries in
// which one does. Returns false if the frontier grows too wide.
fn Frontier.meet(edit self, limit: Limit) -> Bool {
  claim every selection: Selection {
    if result
        and is_among(@options, selection)
        and total(limit.weights, selection) <= limit.most
        and (old self).tracks(selection, false) {
      @tracks(selection, false)
    }
  }

  if limit.most >= 0 { return true }
  members = List
    .filled_by(@options.size, p => p)
    .filter(p => @options[p].any(choice => limit.weights[choice] < 0))

  // A proposal with just one choice is done from the start, so the limit is already met.
  if members.any(p => @is_done[p]) { return true }
  if not @add_all(members, limit.weights) { return false }
  @entries = @entries
    .filter(entry => entry.totals.is_met)
    .map(entry => Entry { ..entry, totals: Totals { ..entry.totals, is_met: false } })
  true
}

// A choice meets the limit that's being worked on if it's negative in `needs`. Returns false if the
// frontier grows too wide.
fn Frontier.add_all(edit self, members: [Int], needs: [Int]) -> Bool {
  claim @is_done.size == (old @is_done).size
  claim if result {
    every p, is_done in @is_done { is_done == ((old @is_done)[p] or members.has(p)) }
  }

  claim every selection: Selection {
    if result and is_among(@options, selection) and (old self).tracks(selection, false) {
      @tracks(selection, any p in members { helps(needs, selection, p) })
    }
  }

  for p in members {
    @add(p, needs)
    if @entries.size > @max_width { return false }
  }

  true
}

fn Frontier.add(edit self, p: Int, needs: [Int]) {
  require not @is_done[p]
  claim @is_done == (old @is_done).with_item_at(p, true)
  claim every selection: Selection {
    every was_met: Bool {
      if is_among(@options, selection) and (old self).tracks(selection, was_met) {
        @tracks(selection, was_met or helps(needs, selection, p))
      }
    }
  }

  key = @keys[p]
  var candidates = List<Entry>()
  for at, choice in @options[p] {
    invariant every seen in @options[p][..at] {
      every entry in @entries {
        reaches(
          candidates,
          entry.totals.value + extra(@values, seen, key),
          entry.totals.weight + extra(@weights, seen, key),
          entry.totals.is_met or (needs.get(seen) else 0) < 0,
        )
      }
    }

    change = Totals {
      value: @values[choice] - @values[key],
      weight: @weights[choice] - @weights[key],
      penalty: @penalties[choice] - @penalties[key],
      is_met: needs[choice] < 0,
    }

    candidates.append(List.filled_by(@entries.size, previous => Entry {
      totals: @entries[previous].totals.plus(change),
      link: Link { choice, previous: u32(previous) },
    }))
  }

  @history.push(@entries.map(entry => entry.link))
  @entries = unbeaten(candidates)
  @is_done[p] = true
  prove every selection: Selection {
    every was_met: Bool {
      if is_among(@options, selection) and (old self).tracks(selection, was_met) {
        @tracks(selection, was_met or helps(needs, selection, p))
      }
    }
  } by {
    before = so_far(@keys, old @is_done, selection)
    prove so_far(@keys, @is_done, selection) == before.with_item_at(p, selection[p])
  }
}

fn Totals.plus(self, other: Totals) -> Totals {
  Totals {
    value: @value + other.value,
    weight: @weight + other.weight,
    penalty: @penalty + other.penalty,
    is_met: @is_met or other.is_met,
  }
}

fn Totals.beats(self, other: Totals) -> Bool {
  @weight <= other.weight
    and (@is_met or not other.is_met)
    and (@value > other.value or (@value == other.value and @penalty <= other.penalty))
}

fn unbeaten(take entries: List<Entry>) -> List<Entry> {
  claim every entry in old entries {
    reaches(result, entry.totals.value, entry.totals.weight, entry.totals.is_met)
  }

  // In this order, only the last entry that was kept of each kind can beat the next.
  entries.sort_by(entry => (entry.totals.weight, -entry.totals.value, entry.totals.penalty))
  var kept = List<Entry>(), met: Totals? = none, unmet: Totals? = none
  for at, entry in entries {
    invariant met is not some(rival) or reaches(kept, rival.value, rival.weight, rival.is_met)
    invariant unmet is not some(rival) or reaches(kept, rival.value, rival.weight, rival.is_met)
    invariant every seen in entries[..at] {
      reaches(kept, seen.totals.value, seen.totals.weight, seen.totals.is_met)
    }

    if met is some(rival) and rival.beats(entry.totals) { continue }
    if unmet is some(rival) and rival.beats(entry.totals) { continue }
    if entry.totals.is_met { met = entry.totals } else { unmet = entry.totals }
    kept.push(entry)
  }

  kept
}
