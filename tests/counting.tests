// Which failures count against the policy, and in what order.

import rollout { Member, Outcome, Plan, Policy, Rollout, StepId, Temporary, Timeouts }
import ./helpers { at, group, names }
import ./operator { Operator }

const drain = StepId(0)
const add = StepId(1)

// a and b share a domain, and b needs a temporary member. The first two steps are in flight.
fn started(tolerated_failures: Size, timeouts: Timeouts = Timeouts {}) -> Operator {
  ids = names("a b")
  plan = Plan<Text, Int> {
    members: ids.map(id => Member { id, domain: "east", version: 1 }),
    groups: [group("b", 1)],
    target: 2,
    policy: Policy { soak: 600s, surge: 1, tolerated_failures, timeouts },
  }

  var operator = Operator { change: Rollout.new(plan), health: Map.of(ids, id => (id, :healthy)) }
  expect operator.ask() == ["0: drain a", "0: add 0 like b 1"]
  operator
}

fn ask_at(edit operator: Operator, second: Int) -> List<Text> {
  operator.now = at(second)
  operator.ask()
}

fn failures(operator: Operator) -> List<Text> {
  operator.change.failures.map(failure => "{failure}")
}

test "a forward add that fails doesn't pause the rollback, but the rollback's retirement does" {
  var operator = started(tolerated_failures: 0)
  operator.change.record(drain, :failed, at(10))
  operator.change.record(add, :failed, at(20))
  expect ask_at(edit operator, 20) == ["20: drain a", "20: retire 0"]
  expect failures(operator) == ["failed to drain a", "failed to add temporary 0 like b, on 1"]
  expect operator.change.is_rolling_back() and not operator.change.is_paused

  operator.change.record(operator.decision.steps[1].id, :failed, at(30))
  expect operator.change.is_paused
}

test "nor does one that times out, but its temporary member's ill health does" {
  var operator = started(tolerated_failures: 0)
  operator.change.record(drain, :failed, at(10))
  operator.change.record(add, :succeeded, at(3600))
  expect failures(operator)
    == ["failed to drain a", "took too long to add temporary 0 like b, on 1"]
  expect not operator.change.is_paused

  operator.change.report_temporary(Temporary(0), :unhealthy, at(3610), at(3610))
  expect operator.change.is_paused
}

test "nor does a forward retirement" {
  var operator = started(tolerated_failures: 0)
  while operator.decision.steps.all(step => step.action is not :retire(_)) {
    for step in operator.change.in_flight() { operator.change.record(step.id, :succeeded, at(0)) }
    _ = operator.ask()
  }

  operator.change.roll_back()
  (outcome, second) = each((Outcome.failed, 10), (Outcome.succeeded, 3600))
  operator.change.record(operator.decision.steps[0].id, outcome, at(second))
  expect operator.change.failures.size == 1 and not operator.change.is_paused
}

// The update is late at 600, and the add at 3600.
fn updating() -> Operator {
  var operator = started(tolerated_failures: 1, timeouts: Timeouts { update: 600s })
  operator.change.record(drain, :succeeded, at(0))
  expect operator.ask() == ["0: update a 2"]
  operator
}

const late_add = "took too long to add temporary 0 like b, on 1"

test "timeouts are listed by deadline, however seldom I ask" {
  var operator = updating()
  if each(false, true) { _ = ask_at(edit operator, 600) }
  _ = ask_at(edit operator, 3600)
  expect failures(operator) == ["took too long to update a to 2", late_add]
  expect operator.change.is_paused and not operator.change.is_rolling_back()
}

test "a step's failure comes after another's timeout that was already due" {
  var operator = updating()
  operator.change.record(add, :failed, at(700))
  _ = ask_at(edit operator, 700)
  expect failures(operator)
    == ["took too long to update a to 2", "failed to add temporary 0 like b, on 1"]
  expect operator.change.is_paused and not operator.change.is_rolling_back()
}

test "a step that was given more time is listed by its new deadline, and a tie by the steps' order" {
  var operator = started(tolerated_failures: 1)
  is_extended = each(false, true)
  if is_extended { _ = operator.change.extend_deadline(drain, at(3000), 1800s) }
  if each(false, true) { _ = ask_at(edit operator, 3600) }
  _ = ask_at(edit operator, 4800)
  late_drain = "took too long to drain a"
  expect failures(operator)
    == if is_extended { [late_add, late_drain] } else { [late_drain, late_add] }
  expect operator.change.is_rolling_back() == is_extended
  expect operator.change.is_paused != is_extended
}

test "a failure in a step's extra time comes after a timeout that was already due" {
  var operator = started(tolerated_failures: 1)
  _ = operator.change.extend_deadline(drain, at(3000), 1800s)
  operator.change.record(drain, :failed, at(4000))
  _ = ask_at(edit operator, 4000)
  expect failures(operator) == [late_add, "failed to drain a"]
  expect operator.change.is_rolling_back() and not operator.change.is_paused
}

// a has been changed, and the add has no result.
fn verified() -> Operator {
  var operator = started(tolerated_failures: 1)
  for step in [0, 2, 3] {
    operator.change.record(StepId(step), :succeeded, at(0))
    _ = operator.ask()
  }

  operator
}

test "ill health comes after a timeout that was already due" {
  var operator = verified()
  operator.health["a"] = :unhealthy
  _ = ask_at(edit operator, 4000)
  expect failures(operator) == [late_add, "a turned unhealthy after its change"]
  expect operator.change.is_rolling_back() and not operator.change.is_paused
}

test "so does a temporary member's" {
  var operator = updating()
  operator.change.record(add, :succeeded, at(0))
  operator.change.report_temporary(Temporary(0), :unhealthy, at(500), at(700))
  expect failures(operator) == ["took too long to update a to 2", "temporary 0 turned unhealthy"]
  expect operator.change.is_paused and not operator.change.is_rolling_back()
}

test "a repeated result, a refused call or a healthy report lists no timeout" {
  var operator = verified()
  before = operator.change
  operator.change.record(drain, :failed, at(4000))
  expect operator.change.record(StepId(4), :failed, at(4000)) fails :step
  expect operator.change.report("c", :unhealthy, at(4000), at(4000)) fails :member
  expect operator.change.report_temporary(
    Temporary(1),
    :unhealthy,
    at(4000),
    at(4000),
  ) fails :temporary
  expect operator.change == before

  operator.change.report("a", :healthy, at(4000), at(4000))
  expect failures(operator) == []
}

test "a rollback that I start comes before a timeout that isn't yet listed" {
  var operator = started(tolerated_failures: 0)
  operator.change.roll_back()
  _ = ask_at(edit operator, 4000)
  expect operator.change.failures.size == 2 and not operator.change.is_paused
}
