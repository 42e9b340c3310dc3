// One branch of the search, and its linear relaxation, in which choices may be taken in part.
//
// Each proposal has a *key* choice, which is taken for whatever share its other choices leave. So
// the dual simplex method only needs a matrix as large as the number of limits that are tight, and
// that's factored afresh at each step, which keeps errors from building up.
//
// The simplex method only proposes a multiplier for each limit. The certificate's ceiling holds for
// any multipliers at all, so a poor step can slow the search, but can't make it miss a better
// selection.
import ./certificate { Certificate }
import ./matrix { Matrix }
import ./program { ChoiceId, Program, Selection }
import ./subproblem { ExactMultipliers, Problem }

// A share or a scaled slack within this much of zero is taken as zero.
const tolerance = 1e-9

// How far to move the multipliers when nothing stops them, which means that the branch is empty.
const unbounded_step = 1e9

// What the whole-number multipliers add up to. It's as fine as leaves room in an i128 to add their
// products with any weights.
const multiplier_total = 1 << 58

// A choice that's taken in part, in place of its proposal's key. One that's banned stays here until
// the simplex method takes its share away.
data Partial { choice: ChoiceId, share: F64 = 0.0, is_banned: Bool = false }

// The value that a unit of a limit is taken to be worth, on the scale of the floats.
data Multiplier { limit: Int, factor: F64 }

pub type Branch {
  pub readonly keys: Selection,
  pub readonly value: Int,       // The keys' total value.
  slacks: List<Int>,             // What the keys leave of each limit.
  partials: List<Partial> = [],  // There's one for each tight limit.
  tight: List<Int> = [],
  idle: List<ChoiceId>,  // The other choices that are still allowed.
  multipliers: List<Multiplier> = [],
}

// What's wrong with the current shares. `exceeded` holds a limit, and the others an index into
// `partials`. An `overfilled` one leaves its key a negative share.
type Fault = negative(Int) | banned(Int) | overfilled(Int) | exceeded(Int)

// What mends a fault, by an index into `idle` or `tight`.
type Remedy = take_up(Int) | loosen(Int)

// `allowed` has to have a choice for every proposal.
pub fn Branch.new(program: Program, allowed: [ChoiceId]) -> Branch {
  values = program.goal.values[..]
  var best = List<ChoiceId?>.filled(program.proposal_count, none)
  for choice in allowed {
    edit key = best[program.choices[choice].proposal]
    if key is not some(rival) or values[choice] > values[rival] { key = choice }
  }

  keys = best.map(key => key else panic("every proposal has a choice"))
  idle = allowed.filter(choice => keys[program.choices[choice].proposal] != choice)
  var branch = Branch { value: program.value(keys), keys, slacks: [], idle }
  branch.add_new_limits(program)
  branch
}

// A certificate whose first subproblem holds this branch's choices.
pub fn Branch.open_certificate(self, program: Program) -> Certificate {
  owners = program.choices.map(choice => choice.proposal)
  Certificate.new(Problem { owners, values: program.goal.values }, @keys.size, @allowed())
}

fn Branch.add_new_limits(edit self, program: Program) {
  for limit in program.limits[@slacks.size..] {
    @slacks.push(limit.most - @keys.sum(key => limit.weights[key]))
  }
}

inline fn Branch.key_beside(self, program: Program, choice: ChoiceId) -> ChoiceId {
  @keys[program.choices[choice].proposal]
}

// Makes this choice its proposal's key, and returns the old one.
fn Branch.swap_key(edit self, program: Program, choice: ChoiceId) -> ChoiceId {
  former = replace(edit @keys[program.choices[choice].proposal], choice)
  @value += program.goal.values[choice] - program.goal.values[former]
  for index, edit slack in @slacks {
    weights = program.limits[index].weights[..]
    slack -= weights[choice] - weights[former]
  }

  former
}

// How much of a limit, or of the goal, a choice has beyond its key.
inline fn Branch.extra(self, program: Program, scaled: [F64], choice: ChoiceId) -> F64 {
  scaled[choice] - scaled[@key_beside(program, choice)]
}

// What a choice uses beyond its key, weighted by the multipliers.
inline fn Branch.weighted_extra(
  self,
  program: Program,
  multipliers: [Multiplier],
  choice: ChoiceId,
) -> F64 {
  key = @key_beside(program, choice)
  var total = 0.0
  for each in multipliers {
    scaled = program.limits[each.limit].scaled[..]
    total += each.factor * (scaled[choice] - scaled[key])
  }

  total
}

// This is `weighted_extra` for many choices, which is quicker a limit at a time.
fn weighted_extras(
  program: Program,
  multipliers: [Multiplier],
  choices: [ChoiceId],
  keys: [ChoiceId],
) -> List<F64> {
  require keys.size == choices.size

  var totals = List.filled(choices.size, 0.0)
  for each in multipliers {
    scaled = program.limits[each.limit].scaled[..]
    for at, edit total in totals {
      total += each.factor * (scaled[choices[at]] - scaled[keys[at]])
    }
  }

  totals
}

// What taking a choice in place of its key would gain, less the weighted limits that it uses.
inline fn Branch.gain(self, program: Program, choice: ChoiceId) -> F64 {
  @extra(program, program.goal.scaled, choice) - @weighted_extra(program, @multipliers, choice)
}

fn Branch.scaled_slack(self, program: Program, limit: Int) -> F64 {
  F64(@slacks[limit]) * program.limits[limit].scale
}

// Improves the multipliers until they're the best, or show that the branch can't reach `wanted`.
// Returns a measure of the work that it took.
pub fn Branch.solve(edit self, program: Program, wanted: Int) -> Int {
  @add_new_limits(program)
  var work = 0

  // Ties can make the simplex method go round in circles, so it only gets so many steps.
  for _ in 0..100 + 4 * @idle.size {
    order = @tight.size
    work += (order + 4) * (@idle.size + @slacks.size + 5 * order + 40)
    basis = @basis(program) else {
      self = Branch.new(program, @allowed())
      break
    }

    estimate = @set_shares_and_multipliers(program, basis)
    if estimate < F64(wanted) * program.goal.scale - 1000.0 * tolerance { break }
    fault = @worst_fault(program) else break
    if not @mend(program, basis, fault) { break }
  }

  work
}

// How much of each tight limit each partial choice uses. Only rounding can make this singular.
fn Branch.basis(self, program: Program) -> Matrix? {
  Matrix.factored(@tight.size, (row, column) => {
    @extra(program, program.limits[@tight[row]].scaled, @partials[column].choice)
  })
}

// Returns the scaled value of the shares.
fn Branch.set_shares_and_multipliers(edit self, program: Program, basis: Matrix) -> F64 {
  shares = basis.solve_column(@tight.map(limit => @scaled_slack(program, limit)))
  extras = @partials.map(partial => @extra(program, program.goal.scaled, partial.choice))
  var value = F64(@value) * program.goal.scale
  @multipliers.clear()
  for at, factor in basis.solve_row(extras) {
    @partials[at].share = shares[at]
    @multipliers.push(Multiplier { limit: @tight[at], factor: non_negative(factor) })
    value += shares[at] * extras[at]
  }

  value
}

fn non_negative(number: F64) -> F64 {
  if number > 0.0 { number } else { 0.0 }
}

fn Branch.key_share(self, program: Program, proposal: Int) -> F64 {
  var share = 1.0
  for partial in @partials {
    if program.choices[partial.choice].proposal == proposal { share -= partial.share }
  }

  share
}

fn Branch.worst_fault(self, program: Program) -> Fault? {
  // These come first, so that a banned choice is never needed as a key.
  if @partials.find_where(partial => partial.is_banned and partial.share > tolerance) is some(at) {
    return :banned(at)
  }

  var worst: Fault? = none, lowest = -tolerance
  for at, partial in @partials {
    if partial.share < lowest { (worst, lowest) = (:negative(at), partial.share) }
    share = @key_share(program, program.choices[partial.choice].proposal)
    if share < lowest and not partial.is_banned { (worst, lowest) = (:overfilled(at), share) }
  }

  for index, limit in program.limits {
    var slack = @scaled_slack(program, index)
    for partial in @partials {
      slack -= partial.share * @extra(program, limit.scaled, partial.choice)
    }

    if slack < lowest and not @tight.has(index) { (worst, lowest) = (:exceeded(index), slack) }
  }

  worst
}

// Takes one step of the dual simplex method. Returns false if nothing can mend the fault.
fn Branch.mend(edit self, program: Program, basis: Matrix, fault: Fault) -> Bool {
  direction = @multiplier_direction(program, basis, fault)
  if fault is :overfilled(at) {
    @partials[at].choice = @swap_key(program, @partials[at].choice)
  }

  remedy = @cheapest_remedy(program, direction) else {
    for each in direction {
      @multipliers.push(Multiplier {
        limit: each.limit,
        factor: non_negative(each.factor * unbounded_step),
      })
    }

    return false
  }

  match remedy {
    :take_up(at) => @partials.push(Partial { choice: @idle.swap_remove(at) })
    :loosen(at) => _ = @tight.swap_remove(at)
  }

  match fault {
    :exceeded(limit) => @tight.push(limit)
    :negative(at) | :banned(at) | :overfilled(at) => {
      partial = @partials.swap_remove(at)
      if not partial.is_banned { @idle.push(partial.choice) }
    }
  }

  true
}

// How the multipliers have to change to press on the fault, while the other partial choices break
// even.
fn Branch.multiplier_direction(
  self,
  program: Program,
  basis: Matrix,
  fault: Fault,
) -> List<Multiplier> {
  pressure = List.filled_by(@partials.size, index => {
    choice = @partials[index].choice
    match fault {
      :negative(at) => if index == at { 1.0 } else { 0.0 }
      :banned(at) => if index == at { -1.0 } else { 0.0 }
      :overfilled(at) => {
        is_sibling = @key_beside(program, choice) == @key_beside(program, @partials[at].choice)
        if is_sibling { -1.0 } else { 0.0 }
      }
      :exceeded(limit) => -@extra(program, program.limits[limit].scaled, choice)
    }
  })

  var direction = List<Multiplier>()
  for at, factor in basis.solve_row(pressure) {
    direction.push(Multiplier { limit: @tight[at], factor })
  }

  if fault is :exceeded(limit) { direction.push(Multiplier { limit, factor: 1.0 }) }
  direction
}

// As the multipliers move, finds the first idle choice to break even, or the first multiplier to
// reach zero. Adding the tolerance settles a tie in favor of the larger rate, which is the steadier
// step.
fn Branch.cheapest_remedy(self, program: Program, direction: [Multiplier]) -> Remedy? {
  var remedy: Remedy? = none, shortest = F64.infinity()
  keys = @idle.map(choice => @key_beside(program, choice))
  for at, change in weighted_extras(program, direction, @idle, keys) {
    rate = -change
    if rate <= tolerance { continue }
    step = (non_negative(-@gain(program, @idle[at])) + tolerance) / rate
    if step < shortest { (remedy, shortest) = (:take_up(at), step) }
  }

  for at, each in @multipliers {
    rate = -direction[at].factor
    if rate <= tolerance { continue }
    step = (each.factor + tolerance) / rate
    if step < shortest { (remedy, shortest) = (:loosen(at), step) }
  }

  remedy
}

pub fn Branch.allowed(self) -> List<ChoiceId> { copy @keys + @taken_in_part() + copy @idle }

fn Branch.taken_in_part(self) -> List<ChoiceId> {
  @partials.filter(partial => not partial.is_banned).map(partial => partial.choice)
}

// One proposal's choices that are still allowed, apart from its key.
fn Branch.alternatives(self, program: Program, proposal: Int) -> List<ChoiceId> {
  var found = @taken_in_part()
  found.retain(choice => program.choices[choice].proposal == proposal)
  for choice in @idle {
    if program.choices[choice].proposal == proposal { found.push(choice) }
  }

  found
}

// The multipliers in the goal's and the limits' own units, rounded to whole numbers.
fn Branch.exact_multipliers(self, program: Program) -> ExactMultipliers {
  unscaled = @multipliers.map(each => each.factor * program.limits[each.limit].scale)
  stretch = F64(multiplier_total) / (program.goal.scale + unscaled.sum())
  ExactMultipliers {
    per_value: (program.goal.scale * stretch).to_int_clamped(1, multiplier_total),
    limits: List.filled_by(@multipliers.size, at => subproblem.ExactMultiplier {
      limit: @multipliers[at].limit,
      factor: (unscaled[at] * stretch).to_int_clamped(0, multiplier_total),
    }),
  }
}

// Puts the multipliers to the certificate, for the subproblem that holds this branch's choices, and
// gives up the choices that it rules out. Returns how promising the branch is.
pub fn Branch.tighten(
  edit self,
  program: Program,
  edit certificate: Certificate,
  at: Int,
  wanted: Int,
) -> F64 {
  for limit in program.limits[certificate.problem.limits.size..] { certificate.add_limit(limit) }
  tightened = certificate.tighten(at, @keys, @exact_multipliers(program), wanted)
  if not tightened.dropped.is_empty() {
    var is_dropped = List.filled(program.choices.size, false)
    for choice in tightened.dropped { is_dropped[choice] = true }
    @idle.retain(choice => not is_dropped[choice])
    for edit partial in @partials {
      if is_dropped[partial.choice] { partial.is_banned = true }
    }
  }

  tightened.promise
}

pub fn Branch.keys_keep_limits(self) -> Bool { @slacks.all(slack => slack >= 0) }

// What the shares cost in each slot, to about a cent.
pub fn Branch.demand(self, program: Program) -> List<Int> {
  var demand = program.demand(@keys).map(cents => F64(cents))
  for partial in @partials {
    for due in program.choices[partial.choice].dues {
      demand[due.slot] += partial.share * F64(due.cents)
    }

    for due in program.choices[@key_beside(program, partial.choice)].dues {
      demand[due.slot] -= partial.share * F64(due.cents)
    }
  }

  // Shares can be out of range if the simplex method stopped early.
  demand.map(cents => cents.to_int_clamped(0, Int.max_value() / (demand.size + 1)))
}

// Rules out one choice. Returns false, and changes nothing, if it's the last for its proposal.
pub fn Branch.ban(edit self, program: Program, choice: ChoiceId) -> Bool {
  if @key_beside(program, choice) == choice {
    siblings = @alternatives(program, program.choices[choice].proposal)
    heir = siblings.first_where(other => @partials.any(partial => partial.choice == other))
      else siblings.max_by(other => @gain(program, other))
      else return false
    _ = @swap_key(program, heir)
    for edit partial in @partials {
      if partial.choice == heir { partial = Partial { choice, is_banned: true } }
    }

    @idle.retain(other => other != heir)
    return true
  }

  for edit partial in @partials {
    if partial.choice == choice { partial.is_banned = true }
  }

  @idle.retain(other => other != choice)
  true
}

// Divides one proposal's choices between this branch and a new one, and keeps the side that has
// the larger share. Returns the new branch and its share of those choices, or none if only the keys
// are left.
pub fn Branch.split(edit self, program: Program) -> (Branch, List<ChoiceId>)? {
  rival = try @most_contested(program)
  proposal = program.choices[rival.choice].proposal
  key = @keys[proposal]

  // The other choices each go with whichever of the two is nearer in what it uses of the limits.
  rival_use = @weighted_extra(program, @multipliers, rival.choice)
  var with_key: List<ChoiceId> = [key], with_rival: List<ChoiceId> = [rival.choice]
  for choice in @alternatives(program, proposal) {
    if choice == rival.choice { continue }
    use = @weighted_extra(program, @multipliers, choice)
    if use.abs() <= (use - rival_use).abs() {
      with_key.push(choice)
    } else {
      with_rival.push(choice)
    }
  }

  if rival.share > @key_share(program, proposal) { swap(edit with_key, edit with_rival) }
  var other = copy self
  for choice in reverse with_rival { _ = @ban(program, choice) }
  for choice in reverse with_key { _ = other.ban(program, choice) }
  (other, with_rival)
}

// The partial choice with the most at stake, or any other if none is taken in part.
fn Branch.most_contested(self, program: Program) -> Partial? {
  contested = @partials.filter(partial => not partial.is_banned).max_by(partial => {
    share = min(partial.share, @key_share(program, program.choices[partial.choice].proposal))
    share * (@extra(program, program.goal.scaled, partial.choice).abs() + tolerance)
  })

  contested else Partial { choice: try @idle.first() }
}
