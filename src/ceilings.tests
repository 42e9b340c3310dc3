import sim
import tasks
import ./certificate { first_subproblem }
import ./program { Program }
import ./round { Decision, Fund, Minimum, Ruling }
import ./samples { well }
import ./subproblem { ExactMultiplier, ExactMultipliers, Problem }

// The best portfolio has just the first well. The even choices are rejections.
fn two_wells() -> Round {
  Round {
    proposals: [well(6, score: 60), well(8, score: 40, region: "South")],
    funds: [Fund { name: "General", cents: 11 }],
    minimums: [Minimum { region: "North", cents: 5 }],
  }
}

fn checker() -> Checker {
  program = Program.new(two_wells())
  Checker.new(two_wells(), program.choices, program.limits)
}

const funds_limit = Limit.new([0, 6, 0, 8], 11, :funds([true]))
const north_limit = Limit.new([0, -6, 0, 0], -5, :minimum(0))

// The scores are in units of 20.
fn certificate_of(limits: List<Limit>, allowed: List<ChoiceId> = [0, 1, 2, 3]) -> Certificate {
  Certificate.new(Problem { owners: [0, 0, 1, 1], values: [0, 3, 0, 2], limits }, 2, allowed)
}

fn ceiling_from(certificate: Certificate, unit: Int = 20, scope: Scope = Scope {}) -> Int? {
  tasks.isolated(() => checker().ceiling(certificate, unit, scope)) catch _ { return none }
}

test "a sound certificate gives its ceiling as a score" {
  var certificate = certificate_of([north_limit, funds_limit])
  expect ceiling_from(certificate) == 100

  multipliers = ExactMultipliers { per_value: 2, limits: [ExactMultiplier { limit: 1, factor: 1 }] }
  _ = certificate.tighten(first_subproblem, [1, 2], multipliers, 0)
  expect ceiling_from(certificate) == 80
}

test "a limit that the round doesn't impose is stopped" {
  sim.allow_panics(1)
  limit = each(
    Limit.new([0, 6, 0, 8], 9, :funds([true])),
    Limit.new([0, 6, 0, 10], 11, :funds([true])),
    Limit.new([0, -6, 0, 0], -7, :minimum(0)),
    Limit.new([0, 0, 0, -8], -5, :minimum(0)),
    Limit.new([0, 6, 0, 8], 11),
  )
  expect ceiling_from(certificate_of([limit])) is none
}

test "an award may count for just the minimum that it meets, and no less" {
  sim.allow_panics(1)
  expect ceiling_from(certificate_of([Limit.new([0, -5, 0, 0], -5, :minimum(0))])) == 100
  expect ceiling_from(certificate_of([Limit.new([0, -4, 0, 0], -5, :minimum(0))])) is none
}

test "a search of too few choices, or for the wrong goal, is stopped" {
  sim.allow_panics(5)
  expect ceiling_from(certificate_of([], [0, 1, 2])) is none
  expect ceiling_from(certificate_of([], [0, 1, 3])) is none
  expect ceiling_from(certificate_of([], [0, 1, 3]), scope: Scope { required: 0 }) is none
  expect ceiling_from(certificate_of([], [0, 1, 3]), scope: Scope { required: 1 }) == 100
  expect ceiling_from(certificate_of([]), unit: 10) is none

  choices = Program.new(two_wells()).choices
  expect tasks.isolated(() => Checker.new(two_wells(), choices[..3], [])) fails tasks.StopReport {
    ..,
  }
}

test "a proposal is only shut out once every portfolio with it has been ruled out" {
  sim.allow_panics(1)
  var certificate = certificate_of([north_limit, funds_limit], [0, 1, 3])
  no_multipliers = ExactMultipliers { per_value: 1, limits: [] }
  alone = certificate.split(first_subproblem, [0])
  _ = certificate.tighten(first_subproblem, [1, 3], no_multipliers, 0)
  scope = Scope { required: 1 }
  expect tasks.isolated(
    () => checker().confirm_impossible(certificate, scope)
  ) fails tasks.StopReport { .. }

  _ = certificate.tighten(alone, [0, 3], no_multipliers, 0)
  checker().confirm_impossible(certificate, scope)
}

test "a search may only leave out what a decision rules out, or the rest if it's overturned" {
  sim.allow_panics(2)
  (ruling, if_kept, if_overturned) = each(
    (Ruling.fund, ChoiceId(3), ChoiceId(2)),
    (Ruling.fund_version(0), ChoiceId(3), ChoiceId(2)),
    (Ruling.decline, ChoiceId(2), ChoiceId(3)),
  )
  kept = Scope { decisions: [Decision { proposal: 1, ruling }] }
  expect ceiling_from(certificate_of([], [0, 1, if_kept]), scope: kept) is not none
  expect ceiling_from(certificate_of([], [0, 1, if_overturned]), scope: kept) is none

  overturned = Scope { ..kept, overturned: 0 }
  expect ceiling_from(certificate_of([], [0, 1, if_overturned]), scope: overturned) is not none
  expect ceiling_from(certificate_of([], [0, 1, if_kept]), scope: overturned) is none
}

test "funding what can't be paid for even alone leaves no choice" {
  cents = each(7, 8)
  round = Round { ..two_wells(), funds: [Fund { name: "General", cents }] }
  strict = Checker.new(round, Program.new(round).choices, [])
  funded = Scope { decisions: [Decision { proposal: 1, ruling: :fund }] }
  expect strict.leaves_no_choice(funded) == (cents == 7)
  expect not strict.leaves_no_choice(Scope { ..funded, overturned: 0 })
}
