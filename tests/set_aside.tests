import rollout { Outcome, Policy, StepId }
import ./helpers { Bench, at, changed, group, plan, three_sites }

test "a member that's switched off sits out, and a rollback doesn't need it" {
  var bench = Bench.new(three_sites())
  bench.health["c"] = :unhealthy
  bench.change.set_aside("c")
  expect bench.end_at(1200) == changed("a", 0) + changed("b", 600)
  expect bench.decision.progress == :incomplete(["c"]) and bench.change.failures.is_empty()

  bench.change.roll_back()
  expect bench.end_at(2400) == changed("b", 1200, 1) + changed("a", 1800, 1)
  expect bench.decision.progress == :rolled_back and bench.change.members_set_aside() == ["c"]
}

test "a drain that fails after its member is set aside still starts a rollback" {
  var bench = Bench.new(three_sites())
  expect bench.ask() == "drain a"
  bench.change.set_aside("a")
  expect bench.ask().is_empty() and bench.decision.blockers == [:awaiting_result(StepId(0))]
  bench.now = at(10)
  bench.change.record(StepId(0), :failed, at(10))
  expect bench.change.failures == [:step_failed(:drain("a"))]
  expect bench.change.is_rolling_back()
  expect bench.end_at(610).is_empty() and bench.decision.progress == :incomplete(["a"])
}

test "a temporary member that was added for one that's set aside serves another, and is retired" {
  var bench = Bench.new(three_sites(required: 3, surge: 1))
  expect bench.ask() == "add 0 like a 1"
  bench.change.record(StepId(0), :succeeded, at(0))
  bench.change.set_aside("a")
  expect bench.end_at(1200)
    == changed("b", 0)
      + ["0: retire 0", "600: add 1 like c 1"]
      + changed("c", 600)
      + ["600: retire 1"]

  expect bench.decision.progress == :incomplete(["a"])
  expect bench.change.temporaries().is_empty()
}

test "a member that's set aside keeps its place only until its step's result" {
  var bench = Bench.new(plan("a1 a2", policy: Policy { max_at_once: 1, tolerated_failures: 1 }))
  expect bench.next() == "drain a1"
  bench.change.set_aside("a1")
  expect bench.next() == ""
  bench.finish("drain a1", each(Outcome.all))
  expect bench.run() == ["drain a2", "update a2 2", "verify a2 2"]
}

test "a member that's set aside counts for its groups while it's healthy" {
  var bench = Bench.new(plan("a1 b1", [group("a1 b1", 1)]))
  bench.change.set_aside("b1")
  bench.report("b1", :unhealthy)
  expect bench.next() == ""
  expect "{bench.decision.blockers[0]}" == "can't drain a1: a1 b1 needs 1 and has 1, without b1"
  bench.report("b1", :healthy)
  expect bench.next() == "drain a1"
}

test "a soak keeps its end, whether a member that's set aside is then ill or silent" {
  var bench = Bench.new(plan("a1 b1", policy: Policy { soak: 10m, max_report_age: 2m }))
  bench.run_until_quiet()
  soaking = bench.decision.blockers
  bench.change.set_aside("a1")
  bench.now += 5m
  expect bench.next() == "" and bench.decision.blockers == soaking
  bench.report("a1", each(:healthy, :unhealthy))
  expect bench.next() == "" and bench.decision.blockers == soaking
  bench.now += 5m
  expect bench.next() == "drain b1" and bench.change.failures.is_empty()
}

test "an ending names a set-aside member once, in order with the failed, unless it needs no step" {
  var fleet = plan("a1 a2 a3 a4 a5", policy: Policy { tolerated_failures: 2 })
  fleet.members[4].version = 2
  var bench = Bench.new(fleet)
  for member in ["a5", "a4", "a1", "a4"] { bench.change.set_aside(member) }
  bench.report("a5", :unhealthy)
  expect bench.next() == "drain a2, drain a3"
  for member in ["a3", "a2"] { bench.finish("drain {member}", :failed) }
  bench.change.set_aside("a3")
  expect bench.run().is_empty() and bench.decision.progress == :incomplete(["a1", "a2", "a3", "a4"])
  expect bench.change.members_set_aside() == ["a1", "a3", "a4", "a5"]
}

test "retrying a member that's set aside is no new work" {
  var bench = Bench.new(plan("a1", policy: Policy { on_failure: :pause }))
  _ = bench.next()
  bench.finish("drain a1", :failed)
  bench.change.resume()
  _ = bench.run()
  bench.change.pause()
  bench.change.set_aside("a1")
  bench.change.retry("a1")
  expect bench.next() == "" and bench.decision.progress == :incomplete(["a1"])
}

test "setting aside a stranger, or a member twice, changes nothing" {
  var bench = Bench.new(plan("a1"))
  _ = bench.next()
  bench.change.set_aside("a1")
  before = bench.change
  bench.change.set_aside("a1")
  expect bench.change.set_aside("b1") fails :member
  expect bench.change == before
}
