import rollout { ExtendError, NotFound, Outcome, Policy, StepId }
import ./helpers { Bench, at, group, plan }

// Step 0 is a's drain, which has just been issued and has an hour.
fn draining(policy: Policy = Policy { soak: 10m }) -> Bench {
  var bench = Bench.new(plan("a b", [group("a b", 1)], policy))
  expect bench.next() == "drain a" and deadlines(bench) == [at(3600)]
  bench
}

fn deadlines(bench: Bench) -> List<Moment> { bench.change.in_flight().map(step => step.deadline) }

// Has the step succeed at that second, and then asks.
fn succeed_at(edit bench: Bench, step: Int, second: Int) -> Text {
  bench.change.record(StepId(step), :succeeded, at(second))
  bench.ask_at(second)
}

test "a step that's given more time may pass its old deadline, and the next gets the usual time" {
  var bench = draining()
  expect bench.change.extend_deadline(StepId(0), at(3000), 1800s) == at(4800)
  expect deadlines(bench) == [at(4800)]
  expect bench.ask_at(3600) == "" and bench.decision.wake_at == at(4800)
  expect bench.change.failures == []
  expect succeed_at(edit bench, 0, 4200) == "update a 2"
  expect deadlines(bench) == [at(7800)] and bench.change.failures == []
}

test "it times out at its new deadline" {
  var bench = draining()
  _ = bench.change.extend_deadline(StepId(0), at(3000), 1800s)
  expect bench.ask_at(4799) == "" and bench.change.failures == []
  expect bench.ask_at(4800) == ""
  expect bench.change.failures == [:timed_out(:drain("a"))] and bench.change.is_rolling_back()
}

test "the call may be repeated, and only ever moves the deadline later" {
  var change = draining().change
  expect change.extend_deadline(StepId(0), at(100), 600s) == at(3600)
  expect change.extend_deadline(StepId(0), at(3000), 1800s) == at(4800)
  expect change.extend_deadline(StepId(0), at(3000), 1800s) == at(4800)
  expect change.extend_deadline(StepId(0), at(4000), 0s) == at(4800)
  expect change.extend_deadline(StepId(0), at(4700), 1800s) == at(6500)
}

test "another step in flight keeps its deadline" {
  var bench = Bench.new(plan("a:east b:east", [group("a b", 0)], Policy { soak: 10m }))
  expect bench.ask() == "drain a, drain b"
  _ = bench.change.extend_deadline(StepId(0), at(3000), 1800s)
  expect bench.ask_at(3000) == "" and bench.decision.wake_at == at(3600)
  expect bench.ask_at(3600) == "" and bench.decision.wake_at == at(4800)
  expect bench.change.failures == [:timed_out(:drain("b"))]
}

test "it works in a pause, which goes on, and for a member that's set aside" {
  var bench = draining()
  bench.change.pause()
  bench.change.set_aside("a")
  expect bench.change.extend_deadline(StepId(0), at(3000), 1800s) == at(4800)
  expect bench.ask_at(4000) == "" and bench.change.is_paused
  expect succeed_at(edit bench, 0, 4200) == "" and bench.change.failures == []
}

test "it works for a temporary member's add" {
  var bench = Bench.new(plan("a b", [group("a b", 2)], Policy { soak: 10m, surge: 1 }))
  expect bench.ask() == "add 0 like a 1"
  expect bench.change.extend_deadline(StepId(0), at(3000), 1800s) == at(4800)
  expect succeed_at(edit bench, 0, 4200) == "drain a"
  expect deadlines(bench) == [at(7800)]
  expect bench.change.failures == [] and not bench.change.is_paused
}

test "it's refused for a step that has its result, or was never issued" {
  var bench = draining()
  expect succeed_at(edit bench, 0, 60) == "update a 2"
  before = bench.change
  expect bench.change.extend_deadline(StepId(0), at(70), 9000s) fails ExtendError.has_result
  expect bench.change.extend_deadline(StepId(each(99, 2, -1)), at(70), 9000s) fails NotFound.step
  expect deadlines(bench) == [at(3660)] and bench.change == before
}

test "it works in a rollback" {
  var bench = Bench.new(plan("a b", [group("a b", 1)], Policy { soak: 10m }))
  expect bench.run_to(100) == ["0: drain a", "0: update a 2", "0: verify a 2"]
  bench.change.roll_back()
  expect bench.ask() == "drain a" and deadlines(bench) == [at(3700)]
  expect bench.change.extend_deadline(StepId(3), at(3500), 1000s) == at(4500)
  expect succeed_at(edit bench, 3, 4400) == "update a 1"
  expect deadlines(bench) == [at(8000)] and bench.change.failures == []
}

test "every kind of step can have more time, forward or back" {
  var bench = Bench.new(plan("a", [group("a", 1)], Policy { surge: 1, soak: 10h }))
  if each(false, true) {
    _ = bench.run()
    bench.change.roll_back()
  }

  for kind in ["add", "drain", "update", "verify", "retire"] {
    expect bench.next().starts_with(kind) and bench.decision.wake_at == bench.now + 1h
    step = bench.decision.steps[0]
    deadline = step.deadline - 1us + 30m
    expect bench.change.extend_deadline(step.id, step.deadline - 1us, 30m) == deadline
    bench.now = deadline - 1us
    expect bench.next() == "" and bench.decision.wake_at == deadline
    bench.finish_all()
    expect bench.change.failures == []
  }
}

test "at or after the deadline it's refused, and the timeout counts once, asked about or not" {
  var bench = draining()
  late = each(3600, 3601, 9000)
  if each(false, true) { _ = bench.ask_at(late) }
  before = bench.change
  expect bench.change.extend_deadline(
    StepId(0),
    at(late),
    each(0s, 1800s),
  ) fails ExtendError.timed_out(at(3600))
  expect bench.change == before
  bench.change.record(StepId(0), each(Outcome.all), at(late))
  expect bench.change.failures == [:timed_out(:drain("a"))]
  expect bench.change.extend_deadline(StepId(0), at(late), 1800s) fails ExtendError.has_result
}

test "setting the clock back doesn't undo a timeout, or move a deadline earlier" {
  var bench = draining()
  _ = bench.change.extend_deadline(StepId(0), at(3000), 1800s)
  expect bench.change.extend_deadline(StepId(0), at(-9000), 1800s) == at(4800)
  _ = bench.ask_at(4800)
  expect bench.change.extend_deadline(StepId(0), at(3000), 9000s) fails ExtendError.timed_out(
    at(4800)
  )
}

test "a length that's too short to matter changes nothing, and none is too long" {
  var change = draining().change
  before = change
  length = each(600s, 0s, -1s, Duration.from_ms(Int.min_value()))
  expect change.extend_deadline(StepId(0), at(3000), length) == at(3600) and change == before
  deadline = change.extend_deadline(StepId(0), at(3000), Duration.from_ms(Int.max_value()))
  expect change.next(at(0) + 10_000 * 365 * 24h).wake_at == deadline and change.failures == []
}

test "a refusal says why" {
  expect "{ExtendError.has_result}" == "the step already has its result"
  expect "{ExtendError.timed_out(at(3600))}" == "the step timed out at 1970-01-01T01:00:00.000Z"
}
