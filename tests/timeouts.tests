import rollout { Outcome, Policy, Response, StepId, Timeouts }
import ./helpers { Bench, at, group, plan }

// The first step has just been issued, and has an hour.
fn started(policy: Policy = Policy { soak: 10m }) -> Bench {
  var bench = Bench.new(plan("a b", [group("a b", 1)], policy))
  expect bench.next() == "drain a" and bench.decision.steps[0].deadline == bench.now + 60m
  bench
}

test "a result at or after the deadline is a timeout, even if nobody asked in between" {
  var bench = started()
  bench.now += each(60m, 150m)
  bench.finish("drain a")
  expect bench.change.failures == [:timed_out(:drain("a"))] and bench.change.is_rolling_back()
  expect bench.next() == "verify a 1"
}

test "a result before the deadline is on time, however late it's repeated" {
  var bench = started()
  start = bench.now
  bench.now = start + each(59m, 60m - 1us)
  bench.finish("drain a")
  bench.now = start + 150m
  bench.change.record(StepId(0), :succeeded, bench.now)
  expect bench.next() == "update a 2" and bench.change.failures.is_empty()
}

test "a late result is one failure, whether or not it's a success" {
  var bench = started(Policy { soak: 10m, tolerated_failures: 1 })
  bench.now += 150m
  outcome = each(Outcome.all)
  bench.finish("drain a", outcome)
  expect bench.change.failures == [:timed_out(:drain("a"))]
  expect bench.next() == if outcome is :succeeded { "update a 2" } else { "" }
  expect bench.change.failures.size == 1 and not bench.change.is_rolling_back()
}

test "a late add pauses, and doesn't roll back" {
  var bench = Bench.new(plan("a b", [group("a b", 2)], Policy { soak: 10m, surge: 1 }))
  expect bench.next() == "add 0 like a 1"
  step = bench.decision.steps[0]
  bench.now += 150m
  bench.finish("add 0 like a 1")
  expect bench.change.failures == [:timed_out(step.action)]
  expect bench.change.is_paused and not bench.change.is_rolling_back()
}

test "a late result of any step has the same effects as asking just before it" {
  policy = Policy { surge: 1, tolerated_failures: each(0, 1), on_failure: each(Response.all) }
  var silent = Bench.new(plan("a", [group("a", 1)], policy))
  if each(false, true) {
    _ = silent.run()
    silent.change.roll_back()
  }

  kind = each("add", "drain", "update", "verify", "retire")
  while not silent.next().starts_with(kind) { silent.finish_all() }
  step = silent.decision.steps[0]
  if each(false, true) { silent.change.pause() }
  silent.now = step.deadline + each(0s, 90m)

  var asking = copy silent
  expect asking.next() == ""
  outcome = each(Outcome.all)
  silent.change.record(step.id, outcome, silent.now)
  asking.change.record(step.id, outcome, asking.now)
  expect silent.change.failures == [:timed_out(step.action)]
  expect silent.next() == asking.next() and silent.change == asking.change
}

test "each kind of step has its own timeout, and asks to be woken for it" {
  timeouts = Timeouts { add: 1m, drain: 2m, update: 3m, verify: 4m, retire: 5m }
  var bench = Bench.new(plan("a", [group("a", 1)], Policy { surge: 1, soak: 1h, timeouts }))
  if each(false, true) {
    _ = bench.run()
    bench.change.roll_back()
  }

  for number, kind in ["add", "drain", "update", "verify", "retire"] {
    deadline = bench.now + (number + 1) * 1m
    expect bench.next().starts_with(kind)
    expect bench.decision.steps[0].deadline == deadline and bench.decision.wake_at == deadline
    bench.finish_all()
  }
}

test "a retirement is still timed after the last domain has soaked" {
  var bench = Bench.new(plan("a", [group("a", 1)], Policy { surge: 1, soak: 10m }))
  while bench.next() != "retire 0" { bench.finish_all() }
  step = bench.decision.steps[0]
  expect bench.decision.wake_at == bench.now + 10m
  bench.now += 10m
  expect bench.next() == "" and bench.decision.wake_at == step.deadline
  bench.now = step.deadline
  expect bench.next() == "" and bench.decision.wake_at is none
  expect bench.change.failures == [:timed_out(step.action)]
}

test "a timeout from before a resume pauses again, unless I ask before I resume" {
  policy = Policy { soak: 10m, on_failure: :pause }
  var bench = Bench.new(plan("a:east b:east", policy: policy))
  expect bench.next() == "drain a, drain b"
  bench.now = at(10)
  bench.finish("drain a", :failed)

  bench.now = at(4000)
  asks_first = each(false, true)
  if asks_first { _ = bench.next() }
  bench.change.resume()
  _ = bench.next()
  expect bench.change.failures == [:step_failed(:drain("a")), :timed_out(:drain("b"))]
  expect bench.change.is_paused != asks_first
}

test "ill health is no failure if a timeout that was already due starts a rollback" {
  var bench = Bench.new(plan("a:east b:east", policy: Policy { soak: 10m }))
  expect bench.next() == "drain a, drain b"
  for step in ["drain a", "update a 2", "verify a 2"] {
    bench.finish(step)
    bench.probe("a", 0)
    _ = bench.next()
  }

  bench.now = at(4000)
  bench.change.report("a", :unhealthy, bench.now, bench.now)
  expect bench.next() == "drain a"
  expect bench.change.failures == [:timed_out(:drain("b"))]
  expect bench.change.is_rolling_back() and not bench.change.is_paused
}
