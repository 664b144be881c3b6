import rollout { Policy }
import ./helpers { Bench, at, group, plan }

test "a failed verification rolls back the changed domains in reverse, each to its own version" {
  var fleet = plan("a1 b1 c1", policy: Policy { soak: 0s })
  fleet.members[0].version = 0
  var bench = Bench.new(fleet)
  while bench.next() != "verify b1 2" { bench.finish_all() }
  bench.finish("verify b1 2", :failed)
  expect bench.run()
    == ["drain b1", "update b1 1", "verify b1 1", "drain a1", "update a1 0", "verify a1 0"]

  expect bench.decision.progress == :rolled_back
}

test "a member that turns unhealthy during its soak starts a rollback" {
  var bench = Bench.new(plan("a1 b1", [group("a1 b1", 1)]))
  bench.run_until_quiet()
  bench.report("a1", :unhealthy)
  expect bench.run() == ["drain a1", "update a1 1", "verify a1 1"]
}

test "a rollback waits for the step in flight, and undoes only what was done" {
  var bench = Bench.new(plan("a1 a2"))
  _ = bench.next()
  bench.finish("drain a1")
  expect bench.next() == "update a1 2"
  bench.change.roll_back()
  expect bench.next() == ""
  expect bench.run() == ["update a1 1, verify a2 1", "verify a1 1"]
}

test "a finished rollout can be rolled back, with the same limits and soaks" {
  var bench = Bench.new(plan("a1 b1 b2", [group("a1 b1 b2", 2)]))
  _ = bench.run()
  bench.change.roll_back()
  expect bench.next() == "drain b1"
  bench.run_until_quiet()
  expect bench.decision.wake_at == bench.now + 5m
  bench.now += 5m
  expect bench.next() == "drain a1"
}

test "a rollback doesn't soak a domain that was never touched" {
  var bench = Bench.new(plan("a1 b1", [group("b1", 1)]))
  _ = bench.run()
  bench.change.roll_back()
  expect bench.next() == "drain a1"
}

test "a rollback that fails pauses, and can be resumed without that member" {
  var bench = Bench.new(plan("a1 b1"))
  _ = bench.run()
  bench.change.roll_back()
  expect bench.next() == "drain b1"
  bench.finish("drain b1", :failed)
  bench.change.roll_back()
  expect bench.run().is_empty() and bench.change.is_paused
  bench.change.resume()
  expect bench.run().size == 3 and bench.decision.progress == :incomplete(["b1"])
}

test "a failure during a pause turns the rollout around, and leaves it paused" {
  var bench = Bench.new(plan("a1"))
  _ = bench.next()
  bench.change.pause()
  bench.finish("drain a1", :failed)
  expect bench.next() == "" and bench.change.is_rolling_back()
  bench.change.resume()
  expect bench.run() == ["drain a1", "verify a1 1"]
}

test "two failed drains hold each other up, until one of the members is reported unhealthy" {
  fleet = plan("a:east b:east c", [group("a b c", 2, name: "all")], Policy { soak: 10m })
  var bench = Bench.new(fleet)
  expect bench.next() == "drain a"
  bench.now = at(10)
  bench.change.report("b", :unhealthy, bench.now, bench.now)
  expect bench.next() == "drain b"
  bench.now = at(20)
  for step in ["drain a", "drain b"] { bench.finish(step, :failed) }

  bench.probe("a b c", 30)
  expect bench.next() == "" and bench.decision.wake_at is none
  expect bench.change.is_rolling_back() and not bench.change.is_paused
  expect bench.why() == ["can't drain a: all needs 2 and has 1, without a, b"]

  bench.now = at(40)
  bench.change.report("a", :unhealthy, bench.now, bench.now)
  expect bench.next() == "drain a"
}
