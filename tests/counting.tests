// Which failures count against the policy, and in what order.

import rollout { Member, Outcome, Plan, Policy, Rollout, StepId, Temporary, Timeouts }
import ./helpers { at, group, names }
import ./operator { Operator }

const drain = StepId(0)
const add = StepId(1)

// a and b share a domain, and b needs a temporary member. The first two steps are in flight.
fn started(tolerated_failures: Size, timeouts: Timeouts = Timeouts {}) -> Operator {
  ids = names("a b")
  plan = Plan<Text, Int> {
    members: ids.map(id => Member { id, domain: "east", version: 1 }),
    groups: [group("b", 1)],
    target: 2,
    policy: Policy { soak: 600s, surge: 1, tolerated_failures, timeouts },
  }

  var operator = Operator { change: Rollout.new(plan), health: Map.of(ids, id => (id, :healthy)) }
  expect operator.ask() == ["0: drain a", "0: add 0 like b 1"]
  operator
}

fn ask_at(edit operator: Operator, second: Int) -> List<Text> {
  operator.now = at(second)
  operator.ask()
}

fn failures(operator: Operator) -> List<Text> {
  operator.change.failures.map(failure => "{failure}")
}

test "a forward add that fails doesn't pause the rollback, but the rollback's retirement does" {
  var operator = started(tolerated_failures: 0)
  operator.change.record(drain, :failed, at(10))
  operator.change.record(add, :failed, at(20))
  expect ask_at(edit operator, 20) == ["20: drain a", "20: retire 0"]
  expect failures(operator) == ["failed to drain a", "failed to add temporary 0 like b, on 1"]
  expect operator.change.is_rolling_back() and not operator.change.is_paused

  operator.change.record(operator.decision.steps[1].id, :failed, at(30))
  expect operator.change.is_paused
}

test "nor does one that times out, but its temporary member's ill health does" {
  var operator = started(tolerated_failures: 0)
  operator.change.record(drain, :failed, at(10))
  operator.change.record(add, :succeeded, at(3600))
  expect failures(operator)
    == ["failed to drain a", "took too long to add temporary 0 like b, on 1"]
  expect not operator.change.is_paused

  operator.change.report_temporary(Temporary(0), :unhealthy, at(3610), at(3610))
  expect operator.change.is_paused
}

test "nor does a forward retirement" {
  var operator = started(tolerated_failures: 0)
  while operator.decision.steps.all(step => step.action is not :retire(_)) {
    for step in operator.change.in_flight() { operator.change.record(step.id, :succeeded, at(0)) }
    _ = operator.ask()
  }

  operator.change.roll_back()
  (outcome, second) = each((Outcome.failed, 10), (Outcome.succeeded, 3600))
  operator.change.record(operator.decision.steps[0].id, outcome, at(second))
  expect operator.change.failures.size == 1 and not operator.change.is_paused
}
