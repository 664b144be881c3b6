import rollout { ExtendError, Group, Health, Member, NotFound, Outcome, Plan, Policy }
import rollout { Rollout, StepId }
import ./helpers { Bench, at, group, names, plan }
import ./operator { Operator }

// A rollout of a and b, where a is in the east. Every timeout is 3600 seconds.
fn pair(domain_of_b: Text = "west", required: Size = 1, surge: Size = 0) -> Operator {
  plan = Plan<Text, Int> {
    members: [
      Member { id: "a", domain: "east", version: 1 },
      Member { id: "b", domain: domain_of_b, version: 1 },
    ],
    groups: [Group { name: "all", members: names("a b"), required }],
    target: 2,
    policy: Policy { soak: 600s, surge },
  }

  Operator { change: Rollout.new(plan), health: Map.of(names("a b"), id => (id, Health.healthy)) }
}

// Step 0 is a's drain.
fn draining() -> Operator {
  var operator = pair()
  expect operator.ask() == ["0: drain a"] and deadlines(operator) == [at(3600)]
  operator
}

fn deadlines(operator: Operator) -> List<Moment> {
  operator.change.in_flight().map(step => step.deadline)
}

fn ask_at(edit operator: Operator, second: Int) -> List<Text> {
  operator.now = at(second)
  operator.ask()
}

// Has the step succeed at that second, and then asks.
fn succeed_at(edit operator: Operator, step: Int, second: Int) -> List<Text> {
  operator.change.record(StepId(step), :succeeded, at(second))
  ask_at(edit operator, second)
}

test "a step that's given more time may pass its old deadline, and the next gets the usual time" {
  var operator = draining()
  expect operator.change.extend_deadline(StepId(0), at(3000), 1800s) == at(4800)
  expect deadlines(operator) == [at(4800)]
  expect ask_at(edit operator, 3600) == [] and operator.decision.wake_at == at(4800)
  expect operator.change.failures == []
  expect succeed_at(edit operator, 0, 4200) == ["4200: update a 2"]
  expect deadlines(operator) == [at(7800)] and operator.change.failures == []
}

test "it times out at its new deadline" {
  var operator = draining()
  _ = operator.change.extend_deadline(StepId(0), at(3000), 1800s)
  expect ask_at(edit operator, 4799) == [] and operator.change.failures == []
  expect ask_at(edit operator, 4800) == []
  expect operator.change.failures == [:timed_out(:drain("a"))] and operator.change.is_rolling_back()
}

test "the call may be repeated, and only ever moves the deadline later" {
  var change = draining().change
  expect change.extend_deadline(StepId(0), at(100), 600s) == at(3600)
  expect change.extend_deadline(StepId(0), at(3000), 1800s) == at(4800)
  expect change.extend_deadline(StepId(0), at(3000), 1800s) == at(4800)
  expect change.extend_deadline(StepId(0), at(4000), 0s) == at(4800)
  expect change.extend_deadline(StepId(0), at(4700), 1800s) == at(6500)
}

test "another step in flight keeps its deadline" {
  var operator = pair("east", required: 0)
  expect operator.ask() == ["0: drain a", "0: drain b"]
  _ = operator.change.extend_deadline(StepId(0), at(3000), 1800s)
  expect ask_at(edit operator, 3000) == [] and operator.decision.wake_at == at(3600)
  expect ask_at(edit operator, 3600) == [] and operator.decision.wake_at == at(4800)
  expect operator.change.failures == [:timed_out(:drain("b"))]
}

test "it works in a pause, which goes on, and for a member that's set aside" {
  var operator = draining()
  operator.change.pause()
  operator.change.set_aside("a")
  expect operator.change.extend_deadline(StepId(0), at(3000), 1800s) == at(4800)
  expect ask_at(edit operator, 4000) == [] and operator.change.is_paused
  expect succeed_at(edit operator, 0, 4200) == [] and operator.change.failures == []
}

test "it works for a temporary member's add" {
  var operator = pair(required: 2, surge: 1)
  expect operator.ask() == ["0: add 0 like a 1"]
  expect operator.change.extend_deadline(StepId(0), at(3000), 1800s) == at(4800)
  expect succeed_at(edit operator, 0, 4200) == ["4200: drain a"]
  expect deadlines(operator) == [at(7800)]
  expect operator.change.failures == [] and not operator.change.is_paused
}

test "it's refused for a step that has its result, or was never issued" {
  var operator = draining()
  expect succeed_at(edit operator, 0, 60) == ["60: update a 2"]
  before = operator.change
  expect operator.change.extend_deadline(StepId(0), at(70), 9000s) fails ExtendError.has_result
  expect operator.change.extend_deadline(StepId(each(99, 2, -1)), at(70), 9000s) fails NotFound.step
  expect deadlines(operator) == [at(3660)] and operator.change == before
}

test "it works in a rollback" {
  var operator = pair()
  expect operator.run_to(100) == ["0: drain a", "0: update a 2", "0: verify a 2"]
  operator.change.roll_back()
  expect operator.ask() == ["100: drain a"] and deadlines(operator) == [at(3700)]
  expect operator.change.extend_deadline(StepId(3), at(3500), 1000s) == at(4500)
  expect succeed_at(edit operator, 3, 4400) == ["4400: update a 1"]
  expect deadlines(operator) == [at(8000)] and operator.change.failures == []
}

test "every kind of step can have more time, forward or back" {
  var bench = Bench.new(plan("a", [group("a", 1)], Policy { surge: 1, soak: 10h }))
  if each(false, true) {
    _ = bench.run()
    bench.change.roll_back()
  }

  for kind in ["add", "drain", "update", "verify", "retire"] {
    expect bench.next().starts_with(kind) and bench.decision.wake_at == bench.now + 1h
    step = bench.decision.steps[0]
    deadline = step.deadline - 1us + 30m
    expect bench.change.extend_deadline(step.id, step.deadline - 1us, 30m) == deadline
    bench.now = deadline - 1us
    expect bench.next() == "" and bench.decision.wake_at == deadline
    bench.finish_all()
    expect bench.change.failures == []
  }
}

test "at or after the deadline it's refused, and the timeout counts once, asked about or not" {
  var operator = draining()
  late = each(3600, 3601, 9000)
  if each(false, true) { _ = ask_at(edit operator, late) }
  before = operator.change
  expect operator.change.extend_deadline(
    StepId(0),
    at(late),
    each(0s, 1800s),
  ) fails ExtendError.timed_out(at(3600))
  expect operator.change == before
  operator.change.record(StepId(0), each(Outcome.all), at(late))
  expect operator.change.failures == [:timed_out(:drain("a"))]
  expect operator.change.extend_deadline(StepId(0), at(late), 1800s) fails ExtendError.has_result
}

test "setting the clock back doesn't undo a timeout, or move a deadline earlier" {
  var operator = draining()
  _ = operator.change.extend_deadline(StepId(0), at(3000), 1800s)
  expect operator.change.extend_deadline(StepId(0), at(-9000), 1800s) == at(4800)
  _ = ask_at(edit operator, 4800)
  expect operator.change.extend_deadline(StepId(0), at(3000), 9000s) fails ExtendError.timed_out(
    at(4800)
  )
}

test "a length that's too short to matter changes nothing, and none is too long" {
  var change = draining().change
  before = change
  length = each(600s, 0s, -1s, Duration.from_ms(Int.min_value()))
  expect change.extend_deadline(StepId(0), at(3000), length) == at(3600) and change == before
  deadline = change.extend_deadline(StepId(0), at(3000), Duration.from_ms(Int.max_value()))
  expect change.next(at(0) + 10_000 * 365 * 24h).wake_at == deadline and change.failures == []
}

test "a refusal says why" {
  expect "{ExtendError.has_result}" == "the step already has its result"
  expect "{ExtendError.timed_out(at(3600))}" == "the step timed out at 1970-01-01T01:00:00.000Z"
}
