// Which failures count against the policy, and in what order.

import rollout { Outcome, Policy, StepId, Temporary, Timeouts }
import ./helpers { Bench, at, group, plan }

const drain = StepId(0)
const add = StepId(1)

// a and b share a domain, and b needs a temporary member. The first two steps are in flight.
fn draining_and_adding(tolerated_failures: Size, timeouts: Timeouts = Timeouts {}) -> Bench {
  policy = Policy { soak: 600s, surge: 1, tolerated_failures, timeouts }
  var bench = Bench.new(plan("a:east b:east", [group("b", 1)], policy))
  expect bench.next() == "drain a, add 0 like b 1"
  bench
}

test "a forward add that fails doesn't pause the rollback, but the rollback's retirement does" {
  var bench = draining_and_adding(tolerated_failures: 0)
  bench.change.record(drain, :failed, at(10))
  bench.change.record(add, :failed, at(20))
  expect bench.ask_at(20) == "drain a, retire 0"
  expect bench.failures() == ["failed to drain a", "failed to add temporary 0 like b, on 1"]
  expect bench.change.is_rolling_back() and not bench.change.is_paused

  bench.change.record(bench.decision.steps[1].id, :failed, at(30))
  expect bench.change.is_paused
}

test "nor does one that times out, but its temporary member's ill health does" {
  var bench = draining_and_adding(tolerated_failures: 0)
  bench.change.record(drain, :failed, at(10))
  bench.change.record(add, :succeeded, at(3600))
  expect bench.failures() == ["failed to drain a", "took too long to add temporary 0 like b, on 1"]
  expect not bench.change.is_paused

  bench.change.report_temporary(Temporary(0), :unhealthy, at(3610), at(3610))
  expect bench.change.is_paused
}

test "nor does a forward retirement" {
  var bench = draining_and_adding(tolerated_failures: 0)
  while bench.decision.steps.all(step => step.action is not :retire(_)) {
    for step in bench.change.in_flight() { bench.change.record(step.id, :succeeded, at(0)) }
    _ = bench.ask()
  }

  bench.change.roll_back()
  (outcome, second) = each((Outcome.failed, 10), (Outcome.succeeded, 3600))
  bench.change.record(bench.decision.steps[0].id, outcome, at(second))
  expect bench.change.failures.size == 1 and not bench.change.is_paused
}

// The update is late at 600, and the add at 3600.
fn updating() -> Bench {
  var bench = draining_and_adding(tolerated_failures: 1, timeouts: Timeouts { update: 600s })
  bench.change.record(drain, :succeeded, at(0))
  expect bench.ask() == "update a 2"
  bench
}

const late_add = "took too long to add temporary 0 like b, on 1"

test "timeouts are listed by deadline, however seldom I ask" {
  var bench = updating()
  if each(false, true) { _ = bench.ask_at(600) }
  _ = bench.ask_at(3600)
  expect bench.failures() == ["took too long to update a to 2", late_add]
  expect bench.change.is_paused and not bench.change.is_rolling_back()
}

test "a step's failure comes after another's timeout that was already due" {
  var bench = updating()
  bench.change.record(add, :failed, at(700))
  _ = bench.ask_at(700)
  expect bench.failures()
    == ["took too long to update a to 2", "failed to add temporary 0 like b, on 1"]
  expect bench.change.is_paused and not bench.change.is_rolling_back()
}

test "a step that was given more time is listed by its new deadline, and a tie by the steps' order" {
  var bench = draining_and_adding(tolerated_failures: 1)
  is_extended = each(false, true)
  if is_extended { _ = bench.change.extend_deadline(drain, at(3000), 1800s) }
  if each(false, true) { _ = bench.ask_at(3600) }
  _ = bench.ask_at(4800)
  late_drain = "took too long to drain a"
  expect bench.failures()
    == if is_extended { [late_add, late_drain] } else { [late_drain, late_add] }
  expect bench.change.is_rolling_back() == is_extended
  expect bench.change.is_paused != is_extended
}

test "a failure in a step's extra time comes after a timeout that was already due" {
  var bench = draining_and_adding(tolerated_failures: 1)
  _ = bench.change.extend_deadline(drain, at(3000), 1800s)
  bench.change.record(drain, :failed, at(4000))
  _ = bench.ask_at(4000)
  expect bench.failures() == [late_add, "failed to drain a"]
  expect bench.change.is_rolling_back() and not bench.change.is_paused
}

// a has been changed, and the add has no result.
fn verified() -> Bench {
  var bench = draining_and_adding(tolerated_failures: 1)
  for step in [0, 2, 3] {
    bench.change.record(StepId(step), :succeeded, at(0))
    _ = bench.ask()
  }

  bench
}

test "ill health comes after a timeout that was already due" {
  var bench = verified()
  bench.health["a"] = :unhealthy
  _ = bench.ask_at(4000)
  expect bench.failures() == [late_add, "a turned unhealthy after its change"]
  expect bench.change.is_rolling_back() and not bench.change.is_paused
}

test "so does a temporary member's" {
  var bench = updating()
  bench.change.record(add, :succeeded, at(0))
  bench.change.report_temporary(Temporary(0), :unhealthy, at(500), at(700))
  expect bench.failures() == ["took too long to update a to 2", "temporary 0 turned unhealthy"]
  expect bench.change.is_paused and not bench.change.is_rolling_back()
}

test "a repeated result, a refused call or a healthy report lists no timeout" {
  var bench = verified()
  before = bench.change
  bench.change.record(drain, :failed, at(4000))
  expect bench.change.record(StepId(4), :failed, at(4000)) fails :step
  expect bench.change.report("c", :unhealthy, at(4000), at(4000)) fails :member
  expect bench.change.report_temporary(
    Temporary(1),
    :unhealthy,
    at(4000),
    at(4000),
  ) fails :temporary
  expect bench.change == before

  bench.change.report("a", :healthy, at(4000), at(4000))
  expect bench.failures() == []
}

test "a rollback that I start comes before a timeout that isn't yet listed" {
  var bench = draining_and_adding(tolerated_failures: 0)
  bench.change.roll_back()
  _ = bench.ask_at(4000)
  expect bench.change.failures.size == 2 and not bench.change.is_paused
}
