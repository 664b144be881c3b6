// Steps that are late: when they time out, the order of their failures, and giving them more time.

import rollout { ExtendError, NotFound, Outcome, Policy, Response, StepId, Temporary, Timeouts }
import ./helpers { Bench, at, group, plan }

// Step 0 is a's drain, which has just been issued and has an hour.
fn draining(policy: Policy = Policy { soak: 10m }) -> Bench {
  var bench = Bench.new(plan("a b", [group("a b", 1)], policy))
  expect bench.next() == "drain a" and deadlines(bench) == [at(3600)]
  bench
}

fn deadlines(bench: Bench) -> List<Moment> { bench.change.in_flight().map(step => step.deadline) }

// Has the step succeed at that second, and then asks.
fn succeed_at(edit bench: Bench, step: Int, second: Int) -> Text {
  bench.change.record(StepId(step), :succeeded, at(second))
  bench.ask_at(second)
}

// When a step times out.

test "a step that times out is one failure, and stays in flight until its result" {
  policy = Policy { timeouts: Timeouts { drain: 1m }, tolerated_failures: 1 }
  var bench = Bench.new(plan("a1 a2", [group("a1 a2", 1)], policy))
  expect bench.next() == "drain a1" and bench.decision.wake_at == bench.now + 1m
  bench.now += 1m - 1us
  expect bench.next() == "" and bench.change.failures.is_empty()
  bench.now += 1us
  expect bench.next() == "" and bench.next() == ""

  outcome = each(Outcome.all)
  bench.finish("drain a1", outcome)
  expect bench.change.failures == [:timed_out(:drain("a1"))]
  expect bench.next() == if outcome is :succeeded { "update a1 2" } else { "" }
}

test "a result at or after the deadline is a timeout, even if nobody asked in between" {
  var bench = draining()
  bench.now += each(60m, 150m)
  bench.finish("drain a")
  expect bench.change.failures == [:timed_out(:drain("a"))] and bench.change.is_rolling_back()
  expect bench.next() == "verify a 1"
}

test "a result before the deadline is on time, however late it's repeated" {
  var bench = draining()
  start = bench.now
  bench.now = start + each(59m, 60m - 1us)
  bench.finish("drain a")
  bench.now = start + 150m
  bench.change.record(StepId(0), :succeeded, bench.now)
  expect bench.next() == "update a 2" and bench.change.failures.is_empty()
}

test "a late result is one failure, whether or not it's a success" {
  var bench = draining(Policy { soak: 10m, tolerated_failures: 1 })
  bench.now += 150m
  outcome = each(Outcome.all)
  bench.finish("drain a", outcome)
  expect bench.change.failures == [:timed_out(:drain("a"))]
  expect bench.next() == if outcome is :succeeded { "update a 2" } else { "" }
  expect bench.change.failures.size == 1 and not bench.change.is_rolling_back()
}

test "a late add pauses, and doesn't roll back" {
  var bench = Bench.new(plan("a b", [group("a b", 2)], Policy { soak: 10m, surge: 1 }))
  expect bench.next() == "add 0 like a 1"
  step = bench.decision.steps[0]
  bench.now += 150m
  bench.finish("add 0 like a 1")
  expect bench.change.failures == [:timed_out(step.action)]
  expect bench.change.is_paused and not bench.change.is_rolling_back()
}

test "a late result of any step has the same effects as asking just before it" {
  policy = Policy { surge: 1, tolerated_failures: each(0, 1), on_failure: each(Response.all) }
  var silent = Bench.new(plan("a", [group("a", 1)], policy))
  if each(false, true) {
    _ = silent.run()
    silent.change.roll_back()
  }

  kind = each("add", "drain", "update", "verify", "retire")
  while not silent.next().starts_with(kind) { silent.finish_all() }
  step = silent.decision.steps[0]
  if each(false, true) { silent.change.pause() }
  silent.now = step.deadline + each(0s, 90m)

  var asking = copy silent
  expect asking.next() == ""
  outcome = each(Outcome.all)
  silent.change.record(step.id, outcome, silent.now)
  asking.change.record(step.id, outcome, asking.now)
  expect silent.change.failures == [:timed_out(step.action)]
  expect silent.next() == asking.next() and silent.change == asking.change
}

test "each kind of step has its own timeout, and asks to be woken for it" {
  timeouts = Timeouts { add: 1m, drain: 2m, update: 3m, verify: 4m, retire: 5m }
  var bench = Bench.new(plan("a", [group("a", 1)], Policy { surge: 1, soak: 1h, timeouts }))
  if each(false, true) {
    _ = bench.run()
    bench.change.roll_back()
  }

  for number, kind in ["add", "drain", "update", "verify", "retire"] {
    deadline = bench.now + (number + 1) * 1m
    expect bench.next().starts_with(kind)
    expect bench.decision.steps[0].deadline == deadline and bench.decision.wake_at == deadline
    bench.finish_all()
  }
}

test "a retirement is still timed after the last domain has soaked" {
  var bench = Bench.new(plan("a", [group("a", 1)], Policy { surge: 1, soak: 10m }))
  while bench.next() != "retire 0" { bench.finish_all() }
  step = bench.decision.steps[0]
  expect bench.decision.wake_at == bench.now + 10m
  bench.now += 10m
  expect bench.next() == "" and bench.decision.wake_at == step.deadline
  bench.now = step.deadline
  expect bench.next() == "" and bench.decision.wake_at is none
  expect bench.change.failures == [:timed_out(step.action)]
}

test "a step can still time out after its member is set aside" {
  var bench = Bench.new(plan("a1", policy: Policy { on_failure: :pause }))
  _ = bench.next()
  bench.change.set_aside("a1")
  bench.now += 1h
  expect bench.next() == "" and bench.change.failures == [:timed_out(:drain("a1"))]
  expect bench.decision.blockers == [:paused, :overdue(StepId(0))]
}

// The order of timeouts and other failures.

const drain = StepId(0)
const add = StepId(1)

// a and b share a domain, and b needs a temporary member. The first two steps are in flight.
fn draining_and_adding(tolerated_failures: Size, timeouts: Timeouts = Timeouts {}) -> Bench {
  policy = Policy { soak: 600s, surge: 1, tolerated_failures, timeouts }
  var bench = Bench.new(plan("a:east b:east", [group("b", 1)], policy))
  expect bench.next() == "drain a, add 0 like b 1"
  bench
}

// The update is late at 600, and the add at 3600.
fn updating() -> Bench {
  var bench = draining_and_adding(tolerated_failures: 1, timeouts: Timeouts { update: 600s })
  bench.change.record(drain, :succeeded, at(0))
  expect bench.ask() == "update a 2"
  bench
}

const late_add = "took too long to add temporary 0 like b, on 1"

test "timeouts are listed by deadline, however seldom I ask" {
  var bench = updating()
  if each(false, true) { _ = bench.ask_at(600) }
  _ = bench.ask_at(3600)
  expect bench.failures() == ["took too long to update a to 2", late_add]
  expect bench.change.is_paused and not bench.change.is_rolling_back()
}

test "a step's failure comes after another's timeout that was already due" {
  var bench = updating()
  bench.change.record(add, :failed, at(700))
  _ = bench.ask_at(700)
  expect bench.failures()
    == ["took too long to update a to 2", "failed to add temporary 0 like b, on 1"]
  expect bench.change.is_paused and not bench.change.is_rolling_back()
}

test "a step with more time is listed by its new deadline, and a tie by the steps' order" {
  var bench = draining_and_adding(tolerated_failures: 1)
  is_extended = each(false, true)
  if is_extended { _ = bench.change.extend_deadline(drain, at(3000), 1800s) }
  if each(false, true) { _ = bench.ask_at(3600) }
  _ = bench.ask_at(4800)
  late_drain = "took too long to drain a"
  expect bench.failures()
    == if is_extended { [late_add, late_drain] } else { [late_drain, late_add] }
  expect bench.change.is_rolling_back() == is_extended
  expect bench.change.is_paused != is_extended
}

test "a failure in a step's extra time comes after a timeout that was already due" {
  var bench = draining_and_adding(tolerated_failures: 1)
  _ = bench.change.extend_deadline(drain, at(3000), 1800s)
  bench.change.record(drain, :failed, at(4000))
  _ = bench.ask_at(4000)
  expect bench.failures() == [late_add, "failed to drain a"]
  expect bench.change.is_rolling_back() and not bench.change.is_paused
}

// a has been changed, and the add has no result.
fn verified() -> Bench {
  var bench = draining_and_adding(tolerated_failures: 1)
  for step in [0, 2, 3] {
    bench.change.record(StepId(step), :succeeded, at(0))
    _ = bench.ask()
  }

  bench
}

test "ill health comes after a timeout that was already due" {
  var bench = verified()
  bench.health["a"] = :unhealthy
  _ = bench.ask_at(4000)
  expect bench.failures() == [late_add, "a turned unhealthy after its change"]
  expect bench.change.is_rolling_back() and not bench.change.is_paused
}

test "a temporary member's ill health comes after a timeout that was already due" {
  var bench = updating()
  bench.change.record(add, :succeeded, at(0))
  bench.change.report_temporary(Temporary(0), :unhealthy, at(500), at(700))
  expect bench.failures() == ["took too long to update a to 2", "temporary 0 turned unhealthy"]
  expect bench.change.is_paused and not bench.change.is_rolling_back()
}

test "a repeated result, a refused call or a healthy report lists no timeout" {
  var bench = verified()
  before = bench.change
  bench.change.record(drain, :failed, at(4000))
  expect bench.change.record(StepId(4), :failed, at(4000)) fails :step
  expect bench.change.report("c", :unhealthy, at(4000), at(4000)) fails :member
  expect bench.change.report_temporary(
    Temporary(1),
    :unhealthy,
    at(4000),
    at(4000),
  ) fails :temporary
  expect bench.change == before

  bench.change.report("a", :healthy, at(4000), at(4000))
  expect bench.failures() == []
}

test "a timeout from before a resume pauses again, unless I ask before I resume" {
  policy = Policy { soak: 10m, on_failure: :pause }
  var bench = Bench.new(plan("a:east b:east", policy: policy))
  expect bench.next() == "drain a, drain b"
  bench.now = at(10)
  bench.finish("drain a", :failed)

  bench.now = at(4000)
  asks_first = each(false, true)
  if asks_first { _ = bench.next() }
  bench.change.resume()
  _ = bench.next()
  expect bench.change.failures == [:step_failed(:drain("a")), :timed_out(:drain("b"))]
  expect bench.change.is_paused != asks_first
}

test "ill health is no failure if a timeout that was already due starts a rollback" {
  var bench = Bench.new(plan("a:east b:east", policy: Policy { soak: 10m }))
  expect bench.next() == "drain a, drain b"
  for step in ["drain a", "update a 2", "verify a 2"] {
    bench.finish(step)
    bench.probe("a", 0)
    _ = bench.next()
  }

  bench.now = at(4000)
  bench.change.report("a", :unhealthy, bench.now, bench.now)
  expect bench.next() == "drain a"
  expect bench.change.failures == [:timed_out(:drain("b"))]
  expect bench.change.is_rolling_back() and not bench.change.is_paused
}

// Steps from before a rollback.

test "forward steps that fail or time out during a rollback don't stop it" {
  var bench = Bench.new(plan("a1 a2 a3", policy: Policy { timeouts: Timeouts { update: 1m } }))
  _ = bench.next()
  bench.finish_all()
  _ = bench.next()
  for member in ["a1", "a2"] { bench.finish("update {member} 2", :failed) }
  bench.now += 1m
  expect bench.next() == "update a1 1, update a2 1"
  expect bench.change.failures.size == 3 and not bench.change.is_paused
}

test "a forward add that fails doesn't pause the rollback, but the rollback's retirement does" {
  var bench = draining_and_adding(tolerated_failures: 0)
  bench.change.record(drain, :failed, at(10))
  bench.change.record(add, :failed, at(20))
  expect bench.ask_at(20) == "drain a, retire 0"
  expect bench.failures() == ["failed to drain a", "failed to add temporary 0 like b, on 1"]
  expect bench.change.is_rolling_back() and not bench.change.is_paused

  bench.change.record(bench.decision.steps[1].id, :failed, at(30))
  expect bench.change.is_paused
}

test "a forward add's timeout doesn't pause a rollback, but the added member's ill health does" {
  var bench = draining_and_adding(tolerated_failures: 0)
  bench.change.record(drain, :failed, at(10))
  bench.change.record(add, :succeeded, at(3600))
  expect bench.failures() == ["failed to drain a", "took too long to add temporary 0 like b, on 1"]
  expect not bench.change.is_paused

  bench.change.report_temporary(Temporary(0), :unhealthy, at(3610), at(3610))
  expect bench.change.is_paused
}

test "a forward retirement that fails or times out doesn't pause the rollback" {
  var bench = draining_and_adding(tolerated_failures: 0)
  while bench.decision.steps.all(step => step.action is not :retire(_)) {
    for step in bench.change.in_flight() { bench.change.record(step.id, :succeeded, at(0)) }
    _ = bench.ask()
  }

  bench.change.roll_back()
  (outcome, second) = each((Outcome.failed, 10), (Outcome.succeeded, 3600))
  bench.change.record(bench.decision.steps[0].id, outcome, at(second))
  expect bench.change.failures.size == 1 and not bench.change.is_paused
}

test "a rollback that I start comes before a timeout that isn't yet listed" {
  var bench = draining_and_adding(tolerated_failures: 0)
  bench.change.roll_back()
  _ = bench.ask_at(4000)
  expect bench.change.failures.size == 2 and not bench.change.is_paused
}

// Giving a step more time.

test "a step that's given more time may pass its old deadline, and the next gets the usual time" {
  var bench = draining()
  expect bench.change.extend_deadline(StepId(0), at(3000), 1800s) == at(4800)
  expect deadlines(bench) == [at(4800)]
  expect bench.ask_at(3600) == "" and bench.decision.wake_at == at(4800)
  expect bench.change.failures == []
  expect succeed_at(edit bench, 0, 4200) == "update a 2"
  expect deadlines(bench) == [at(7800)] and bench.change.failures == []
}

test "a step that's given more time times out at its new deadline" {
  var bench = draining()
  _ = bench.change.extend_deadline(StepId(0), at(3000), 1800s)
  expect bench.ask_at(4799) == "" and bench.change.failures == []
  expect bench.ask_at(4800) == ""
  expect bench.change.failures == [:timed_out(:drain("a"))] and bench.change.is_rolling_back()
}

test "a request for more time may be repeated, and only ever moves the deadline later" {
  var change = draining().change
  expect change.extend_deadline(StepId(0), at(100), 600s) == at(3600)
  expect change.extend_deadline(StepId(0), at(3000), 1800s) == at(4800)
  expect change.extend_deadline(StepId(0), at(3000), 1800s) == at(4800)
  expect change.extend_deadline(StepId(0), at(4000), 0s) == at(4800)
  expect change.extend_deadline(StepId(0), at(4700), 1800s) == at(6500)
}

test "giving one step more time moves no other step's deadline" {
  var bench = Bench.new(plan("a:east b:east", [group("a b", 0)], Policy { soak: 10m }))
  expect bench.ask() == "drain a, drain b"
  _ = bench.change.extend_deadline(StepId(0), at(3000), 1800s)
  expect bench.ask_at(3000) == "" and bench.decision.wake_at == at(3600)
  expect bench.ask_at(3600) == "" and bench.decision.wake_at == at(4800)
  expect bench.change.failures == [:timed_out(:drain("b"))]
}

test "more time is given in a pause, which goes on, and to a member that's set aside" {
  var bench = draining()
  bench.change.pause()
  bench.change.set_aside("a")
  expect bench.change.extend_deadline(StepId(0), at(3000), 1800s) == at(4800)
  expect bench.ask_at(4000) == "" and bench.change.is_paused
  expect succeed_at(edit bench, 0, 4200) == "" and bench.change.failures == []
}

test "a temporary member's add can be given more time" {
  var bench = Bench.new(plan("a b", [group("a b", 2)], Policy { soak: 10m, surge: 1 }))
  expect bench.ask() == "add 0 like a 1"
  expect bench.change.extend_deadline(StepId(0), at(3000), 1800s) == at(4800)
  expect succeed_at(edit bench, 0, 4200) == "drain a"
  expect deadlines(bench) == [at(7800)]
  expect bench.change.failures == [] and not bench.change.is_paused
}

test "more time is refused for a step that has its result, or was never issued" {
  var bench = draining()
  expect succeed_at(edit bench, 0, 60) == "update a 2"
  before = bench.change
  expect bench.change.extend_deadline(StepId(0), at(70), 9000s) fails ExtendError.has_result
  expect bench.change.extend_deadline(StepId(each(99, 2, -1)), at(70), 9000s) fails NotFound.step
  expect deadlines(bench) == [at(3660)] and bench.change == before
}

test "a rollback's step can be given more time" {
  var bench = Bench.new(plan("a b", [group("a b", 1)], Policy { soak: 10m }))
  expect bench.run_to(100) == ["0: drain a", "0: update a 2", "0: verify a 2"]
  bench.change.roll_back()
  expect bench.ask() == "drain a" and deadlines(bench) == [at(3700)]
  expect bench.change.extend_deadline(StepId(3), at(3500), 1000s) == at(4500)
  expect succeed_at(edit bench, 3, 4400) == "update a 1"
  expect deadlines(bench) == [at(8000)] and bench.change.failures == []
}

test "every kind of step can have more time, forward or back" {
  var bench = Bench.new(plan("a", [group("a", 1)], Policy { surge: 1, soak: 10h }))
  if each(false, true) {
    _ = bench.run()
    bench.change.roll_back()
  }

  for kind in ["add", "drain", "update", "verify", "retire"] {
    expect bench.next().starts_with(kind) and bench.decision.wake_at == bench.now + 1h
    step = bench.decision.steps[0]
    deadline = step.deadline - 1us + 30m
    expect bench.change.extend_deadline(step.id, step.deadline - 1us, 30m) == deadline
    bench.now = deadline - 1us
    expect bench.next() == "" and bench.decision.wake_at == deadline
    bench.finish_all()
    expect bench.change.failures == []
  }
}

test "more time is refused from the deadline on, and the timeout counts once, asked about or not" {
  var bench = draining()
  late = each(3600, 3601, 9000)
  if each(false, true) { _ = bench.ask_at(late) }
  before = bench.change
  expect bench.change.extend_deadline(
    StepId(0),
    at(late),
    each(0s, 1800s),
  ) fails ExtendError.timed_out(at(3600))
  expect bench.change == before
  bench.change.record(StepId(0), each(Outcome.all), at(late))
  expect bench.change.failures == [:timed_out(:drain("a"))]
  expect bench.change.extend_deadline(StepId(0), at(late), 1800s) fails ExtendError.has_result
}

test "setting the clock back doesn't undo a timeout, or move a deadline earlier" {
  var bench = draining()
  _ = bench.change.extend_deadline(StepId(0), at(3000), 1800s)
  expect bench.change.extend_deadline(StepId(0), at(-9000), 1800s) == at(4800)
  _ = bench.ask_at(4800)
  expect bench.change.extend_deadline(StepId(0), at(3000), 9000s) fails ExtendError.timed_out(
    at(4800)
  )
}

test "extra time that's too short to matter changes nothing, and none is too long" {
  var change = draining().change
  before = change
  length = each(600s, 0s, -1s, Duration.from_ms(Int.min_value()))
  expect change.extend_deadline(StepId(0), at(3000), length) == at(3600) and change == before
  deadline = change.extend_deadline(StepId(0), at(3000), Duration.from_ms(Int.max_value()))
  expect change.next(at(0) + 10_000 * 365 * 24h).wake_at == deadline and change.failures == []
}

test "a refusal of more time says why" {
  expect "{ExtendError.has_result}" == "the step already has its result"
  expect "{ExtendError.timed_out(at(3600))}" == "the step timed out at 1970-01-01T01:00:00.000Z"
}
