// A set of selections, with a ceiling on their value that's worked out in exact arithmetic.
//
// The search proposes a multiplier for each limit, which is the value that a unit of it is taken
// to be worth. The ceiling is proved for any multipliers at all, so rounding in the search can
// only make it less tight.
part proofs/subproblem

import ./program { ChoiceId, Limit, Selection }

// An integer program: take one choice for each proposal, within the limits, for the greatest value.
pub data Problem {
  owners: List<Int>,  // For each choice, its proposal.
  values: List<Int>,
  limits: List<Limit> = [],
}

// Each proposal takes its key, or one of its choices in `others`.
pub type Subproblem {
  pub readonly keys: Selection,
  pub readonly others: List<ChoiceId>,
  pub readonly ceiling: Int,
  value: Int,         // The keys' total value.
  slacks: List<Int>,  // What the keys leave of each limit, as far as that's been worked out.
}

// A unit of a limit is worth `factor / per_value` units of value.
pub data ExactMultipliers { per_value: Divisor, limits: List<ExactMultiplier> }
pub data ExactMultiplier { limit: Int, factor: Factor }
pub type Divisor = Int where it > 0
pub type Factor = Int where it >= 0

pub spec fn total(weights: [Int], selection: [ChoiceId]) -> Int {
  selection.sum(choice => weights.get(choice) else 0)
}

pub spec fn is_selection(owners: [Int], selection: [ChoiceId]) -> Bool {
  every p, choice in selection { owners.get(choice) == p }
}

pub spec fn keeps(limits: [Limit], selection: [ChoiceId]) -> Bool {
  every limit in limits { total(limit.weights, selection) <= limit.most }
}

pub spec fn is_drawn(
  owners: [Int],
  keys: [ChoiceId],
  others: [ChoiceId],
  selection: [ChoiceId],
) -> Bool {
  selection.size == keys.size
    and is_selection(owners, selection)
    and every p, choice in selection { choice == keys[p] or others.has(choice) }
}

// The selection is in this subproblem, and isn't above its ceiling.
pub spec fn Subproblem.covers(self, problem: Problem, selection: [ChoiceId]) -> Bool {
  is_drawn(problem.owners, @keys, @others, selection)
    and total(problem.values, selection) <= @ceiling
}

// The totals that the subproblem keeps are up to date.
pub spec fn Subproblem.fits(self, problem: Problem) -> Bool {
  is_selection(problem.owners, @keys)
    and @value == total(problem.values, @keys)
    and @slacks.size <= problem.limits.size
    and every at, slack in @slacks {
      slack == problem.limits[at].most - total(problem.limits[at].weights, @keys)
    }
}

// `allowed` has to have a choice for each of the `count` proposals.
pub fn Subproblem.new(problem: Problem, count: Size, allowed: [ChoiceId]) -> Subproblem {
  claim result.fits(problem)
  claim every selection: Selection {
    if selection.size == count
        and is_selection(problem.owners, selection)
        and every choice in selection { allowed.has(choice) } {
      result.covers(problem, selection)
    }
  }

  keys = most_valuable(problem, count, allowed)
  others = allowed.filter(choice => keys[problem.owners[choice]] != choice)
  value = add_up(problem.values, keys)

  Subproblem { keys, others, ceiling: value, value, slacks: [] }
}

fn most_valuable(problem: Problem, count: Size, allowed: [ChoiceId]) -> Selection {
  claim result.size == count and is_selection(problem.owners, result)
  claim every choice in allowed {
    choice < problem.owners.size
      and result.get(problem.owners[choice]) is some(key)
      and extra(problem.values, choice, key) <= 0
  }

  var best = List<ChoiceId?>.filled(count, none)
  for at, choice in allowed {
    invariant every p, place in best {
      if place is some(key) { problem.owners.get(key) == p }
    }

    invariant every seen in allowed[..at] {
      seen < problem.owners.size
        and best.get(problem.owners[seen]) is some(some(key))
        and extra(problem.values, seen, key) <= 0
    }

    edit place = best[problem.owners[choice]]
    if place is not some(key) or problem.values[choice] > problem.values[key] { place = choice }
  }

  best.map(place => place else panic("every proposal has a choice"))
}

pub fn add_up(weights: [Int], selection: Selection) -> Int {
  claim result == total(weights, selection)

  selection.sum(choice => weights[choice])
}

// Makes `others[at]` its proposal's key.
fn Subproblem.swap_key(edit self, problem: Problem, at: Int) {
  proved require @fits(problem)
  claim @fits(problem) and @others.size == (old @others).size and @slacks.size == (old @slacks).size
  claim @keys.size == (old @keys).size
    and @keys.get(problem.owners[(old @others)[at]]) == (old @others)[at]
  claim every selection: Selection {
    if (old self).covers(problem, selection) { @covers(problem, selection) }
  }

  choice = @others[at]
  former = replace(edit @keys[problem.owners[choice]], choice)
  @others[at] = former
  @value += problem.values[choice] - problem.values[former]
  for index in 0..@slacks.size {
    weights = problem.limits[index].weights[..]
    @slacks[index] -= weights[choice] - weights[former]
  }
}

// Takes up the keys that the multipliers were made for, since those give the lowest ceiling.
pub fn Subproblem.follow(edit self, problem: Problem, keys: Selection) {
  proved require @fits(problem)
  claim @fits(problem)
  claim every selection: Selection {
    if (old self).covers(problem, selection) { @covers(problem, selection) }
  }

  for at in 0..@others.size {
    if keys[problem.owners[@others[at]]] == @others[at] { @swap_key(problem, at) }
  }

  while @slacks.size < problem.limits.size {
    limit = problem.limits[@slacks.size]
    @slacks.push(limit.most - add_up(limit.weights, @keys))
  }
}

// Keeps only one proposal's choices that are in `group`, or only those that aren't.
pub fn Subproblem.restrict(
  edit self,
  problem: Problem,
  proposal: Int,
  group: [ChoiceId],
  is_inside: Bool,
) {
  proved require @fits(problem)
  claim @fits(problem) and 0 <= proposal < (old @keys).size
  claim every selection: Selection {
    if (old self).covers(problem, selection) and group.has(selection[proposal]) == is_inside {
      @covers(problem, selection)
    }
  }

  if group.has(@keys[proposal]) != is_inside {
    heir = @others.find_where(
      choice => problem.owners[choice] == proposal and group.has(choice) == is_inside
    ) else panic("each side of a split has a choice")
    @swap_key(problem, heir)
  }

  @others.retain(choice => problem.owners[choice] != proposal or group.has(choice) == is_inside)
}

// `dropped` holds the choices that were ruled out. `promise` is the ceiling before it's rounded.
pub data Tightened { dropped: List<ChoiceId>, promise: F64 }

// Lowers the ceiling as far as these multipliers allow, and rules out each choice that can't be
// part of a selection that's worth `wanted`.
//
// A selection that keeps the limits is worth no more than its value plus the slack that it
// leaves, weighted by the multipliers. That is the same sum for the keys, plus the gain of each
// choice that replaces one.
pub fn Subproblem.tighten(
  edit self,
  problem: Problem,
  multipliers: ExactMultipliers,
  wanted: Int,
) -> Tightened {
  proved require @fits(problem)
  claim @fits(problem)
  claim every selection: Selection {
    if (old self).covers(problem, selection) and keeps(problem.limits, selection) {
      @covers(problem, selection) or total(problem.values, selection) < wanted
    }
  }

  gains = @gains(problem, multipliers)
  most = @most_worth(problem, multipliers, gains)
  prove every selection: Selection {
    if @covers(problem, selection) and keeps(problem.limits, selection) {
      multipliers.per_value * total(problem.values, selection) <= most
        and every at, choice in @others {
          if selection.has(choice) and gains[at] < 0 {
            multipliers.per_value * total(problem.values, selection) <= most + gains[at]
          }
        }
    }
  } by {
    value_is_bounded(problem, multipliers, @keys, @others, gains, selection)
  }

  bound = most.floor_div(multipliers.per_value)
  if bound < @ceiling { @ceiling = Int(max(bound, i128(Int.min_value()))) }

  var dropped = List<ChoiceId>()
  margin = most - product(multipliers.per_value, wanted)
  if margin >= 0 {
    var kept = List<ChoiceId>()
    kept.reserve(@others.size)
    for at, choice in @others {
      invariant every seen in 0..at { kept.has(@others[seen]) or gains[seen] + margin < 0 }

      if gains[at] < -margin { dropped.push(choice) } else { kept.push(choice) }
    }

    @others = kept
  }

  // With only the keys left, no multipliers are needed.
  if @others.is_empty() {
    prove every selection: Selection {
      if @covers(problem, selection) { selection == @keys }
    }

    @ceiling = if @slacks.any(slack => slack < 0) { Int.min_value() } else { min(@ceiling, @value) }
  }

  Tightened { dropped, promise: F64(most) / F64(multipliers.per_value) }
}

// What taking each of `others` in place of its key would gain, less the weighted limits that it
// uses.
fn Subproblem.gains(self, problem: Problem, multipliers: ExactMultipliers) -> List<i128> {
  claim are_gains(problem, multipliers, @keys, @others, result)

  keys = @others.map(choice => @keys[problem.owners[choice]])
  var gains = List.filled(@others.size, i128(0))
  add_extras(edit gains, multipliers.per_value, problem.values, @others, keys)
  for each in multipliers.limits {
    add_extras(edit gains, -each.factor, problem.limits[each.limit].weights, @others, keys)
  }

  gains
}

// Adds what each choice weighs beyond the key beside it, times `factor`.
fn add_extras(
  edit sums: [i128],
  factor: Int,
  weights: [Int],
  choices: [ChoiceId],
  keys: [ChoiceId],
) {
  require choices.size == sums.size, keys.size == sums.size
  claim every at, sum in sums {
    sum == (old sums)[at] + factor * extra(weights, choices[at], keys[at])
  }

  for at, edit sum in sums {
    sum += product(factor, weights[choices[at]] - weights[keys[at]])
  }
}

// Taking Ints keeps this to one multiplication.
inline fn product(a: Int, b: Int) -> i128 { i128(a) * i128(b) }

// The most that a selection here can be worth, with its weighted slack, times `per_value`.
fn Subproblem.most_worth(
  self,
  problem: Problem,
  multipliers: ExactMultipliers,
  gains: [i128],
) -> i128 {
  proved require @fits(problem)
  claim result == worth(problem, multipliers, @keys) + gains.sum(each => max(each, 0))

  var most = product(multipliers.per_value, @value)
  for at, each in multipliers.limits {
    invariant most
      == multipliers.per_value * @value
        + weighted_slack(problem.limits, multipliers.limits[..at], @keys)

    most += product(each.factor, @slacks[each.limit])
  }

  most + gains.sum(each => max(each, 0))
}
