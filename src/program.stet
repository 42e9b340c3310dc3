// A round as an integer program: take one choice for each proposal, within linear limits, for the
// greatest total value.
//
// Payments don't appear in it. Awards can be paid for exactly when no set of funds holds less than
// the installments that depend on it (Hall's theorem). That's one limit for each set, which is too
// many to list, so a limit is added only when the flow finds that it's broken.
import ./payments
import ./round { Fund, Installment, Portfolio, Round, Scope }

// One version of a proposal, or its rejection.
pub data Choice { proposal: Int, version: Size?, score: Int, cost: Int, dues: List<Due> }

// An installment, with its purpose and year as an index into `Program.slots`.
pub data Due { slot: Int, cents: Int }

// Where a limit comes from: one of the round's minimums, what the marked funds hold, or a search's
// own wishes.
pub type Source = minimum(Int) | funds(List<Bool>) | search

// The weights of the choices that are taken may add up to `most`, counted in `unit`s. The floats
// are the same weights times `scale`, which brings them between -1 and 1.
pub type Limit {
  pub readonly source: Source,
  pub readonly unit: Int,
  pub readonly weights: List<Int>,
  pub readonly most: Int,
  pub readonly scale: F64,
  pub readonly scaled: List<F64>,
}

// A value for each choice, counted in `unit`s so that every total is a whole number of them.
pub type Goal {
  pub readonly values: List<Int>,
  pub readonly unit: Int,
  pub readonly scale: F64,
  pub readonly scaled: List<F64>,
}

pub type Program {
  pub readonly choices: List<Choice>,
  pub readonly proposal_count: Int,
  pub limits: List<Limit> = [],
  pub goal: Goal,
  funds: List<Fund>,
  slots: List<Installment>,
}

// An index into `Program.choices`. Lists of these are most of what a search copies and stores.
pub type ChoiceId = u32

// For each proposal, the choice that's taken.
pub type Selection = List<ChoiceId>

pub fn Limit.new(take weights: List<Int>, most: Int, take source: Source = :search) -> Limit {
  // Every total is a multiple of the weights' common factor, so rounding down loses nothing.
  unit = common_factor(weights)
  for edit weight in weights { weight /= unit }
  scale = scale_of(weights)
  scaled = weights.map(weight => F64(weight) * scale)
  Limit { source, unit, weights, most: most.floor_div(unit), scale, scaled }
}

pub fn Goal.new(take values: List<Int>) -> Goal {
  unit = common_factor(values)
  for edit value in values { value /= unit }
  scale = scale_of(values)
  scaled = values.map(value => F64(value) * scale)
  Goal { values, unit, scale, scaled }
}

fn common_factor(numbers: [Int]) -> Int {
  var factor = 0
  for number in numbers { factor = factor.gcd(number) }
  if factor == 0 { 1 } else { factor }
}

fn scale_of(numbers: [Int]) -> F64 {
  var largest = 1
  for number in numbers { largest = max(largest, number.abs()) }
  1.0 / F64(largest)
}

// The goal is the total score. Versions that couldn't be paid for even alone are left out.
pub fn Program.new(round: Round) -> Program {
  var choices = List<Choice>(), slots = List<Installment>(), slot_of = Map<(Text, Int), Int>()
  for p, proposal in round.proposals {
    choices.push(Choice { proposal: p, version: none, score: 0, cost: 0, dues: [] })
    for v, version in proposal.versions {
      if payments.arrange(round.funds, version.installments) is :short(_) { continue }
      dues = version.installments.map(installment => {
        slot = slot_of.get_or_insert((installment.purpose, installment.year), slots.size)
        if slot == slots.size { slots.push(Installment { ..installment, cents: 0 }) }
        Due { slot, cents: installment.cents }
      })

      choices.push(Choice {
        proposal: p,
        version: v,
        score: version.score,
        cost: version.cost(),
        dues,
      })
    }
  }

  limits = List.filled_by(round.minimums.size, at => {
    minimum = round.minimums[at]

    // An award counts for no more than the minimum. The same selections keep the limit either way,
    // but the relaxation would otherwise meet it with a sliver of one large award.
    weights = choices.map(choice => {
      is_in_region = round.proposals[choice.proposal].region == minimum.region
      if is_in_region { -min(choice.cost, minimum.cents) } else { 0 }
    })

    Limit.new(weights, -minimum.cents, :minimum(at))
  })

  goal = Goal.new(choices.map(choice => choice.score))
  Program { choices, proposal_count: round.proposals.size, limits, goal, funds: round.funds, slots }
}

pub fn Program.portfolio(self, selection: Selection) -> Portfolio {
  selection.map(choice => @choices[choice].version)
}

// Returns none if the portfolio has a version that was left out.
pub fn Program.selection(self, portfolio: Portfolio) -> Selection? {
  selection = @all_choices()
    .filter(choice => @choices[choice].version == portfolio[@choices[choice].proposal])
  if selection.size == @proposal_count { selection } else { none }
}

pub fn Program.value(self, selection: Selection) -> Int {
  selection.sum(choice => @goal.values[choice])
}

pub fn Program.best_of(self, selections: [Selection?]) -> Selection? {
  selections.filter_map(each => copy each).max_by(selection => @value(selection))
}

pub fn Program.if_within(self, selection: Selection?, scope: Scope) -> Selection? {
  if scope.has(@portfolio(try selection)) { selection } else { none }
}

// For each choice, 1 if taking it would change the selection, and otherwise 0.
pub fn Program.changes_from(self, selection: Selection) -> List<Int> {
  @all_choices().map(choice => Int(selection[@choices[choice].proposal] != choice))
}

// What these choices cost in each slot.
pub fn Program.demand(self, taken: [ChoiceId]) -> List<Int> {
  var demand = List.filled(@slots.size, 0)
  for choice in taken {
    for due in @choices[choice].dues { demand[due.slot] += due.cents }
  }

  demand
}

fn Program.shortage(self, demand: [Int]) -> payments.Shortage? {
  installments =
    List.filled_by(@slots.size, slot => Installment { ..@slots[slot], cents: demand[slot] })
  if payments.arrange(@funds, installments) is :short(shortage) { shortage } else { none }
}

// If the funds can't meet this demand, returns a limit that it breaks, and that every selection
// that can be paid for keeps.
pub fn Program.broken_limit(self, demand: [Int]) -> Limit? {
  shortage = try @shortage(demand)
  var held = 0, is_dependent = List.filled(@slots.size, true)
  for f, fund in @funds {
    if shortage.is_drained[f] {
      held += fund.cents
      continue
    }

    for slot, installment in @slots {
      if fund.permits(installment) { is_dependent[slot] = false }
    }
  }

  weights = @choices.map(choice => {
    choice.dues.sum(due => if is_dependent[due.slot] { due.cents } else { 0 })
  })

  Limit.new(weights, held, :funds(shortage.is_drained))
}

pub fn Program.all_choices(self) -> List<ChoiceId> {
  List.filled_by(@choices.size, choice => ChoiceId(choice))
}

pub fn Program.choices_in(self, scope: Scope) -> List<ChoiceId> {
  @all_choices().filter(choice => scope.allows(@choices[choice].proposal, @choices[choice].version))
}

// Adds each allowed version that can be paid for, if its proposal is still rejected, taking those
// with the most score for their cost first. Awards only use up room, so one pass leaves none that
// fits.
pub fn Program.topped_up(self, take selection: Selection, allowed: [ChoiceId]) -> Selection {
  awards = allowed.sorted().filter(choice => @choices[choice].version is not none)
  var demand = @demand(selection)
  for index in awards.sorted_by(each => F64(@choices[each].cost) / F64(@choices[each].score)) {
    choice = @choices[index]
    if @choices[selection[choice.proposal]].version is not none { continue }
    var enlarged = copy demand
    for due in choice.dues { enlarged[due.slot] += due.cents }
    if @shortage(enlarged) is none {
      demand = enlarged
      selection[choice.proposal] = index
    }
  }

  selection
}
