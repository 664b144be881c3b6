import rollout { Policy, StepId }
import ./helpers { Bench, group, plan }

test "a pause issues nothing, and results that arrive during it count" {
  var bench = Bench.new(plan("a1"))
  expect bench.next() == "drain a1"
  bench.change.pause()
  bench.finish("drain a1")
  expect bench.next() == "" and bench.change.in_flight().is_empty()
  bench.change.resume()
  expect bench.next() == "update a1 2"
}

test "neither a retry nor a rollback ends a pause" {
  var bench = Bench.new(plan("a1", policy: Policy { on_failure: :pause }))
  _ = bench.next()
  bench.finish("drain a1", :failed)
  if each(false, true) { bench.change.retry("a1") } else { bench.change.roll_back() }
  expect bench.next() == "" and bench.change.is_paused
  bench.change.resume()
  expect bench.next() == "drain a1"
}

test "a soak that ends during a pause doesn't start the next domain, or ask to be woken" {
  var bench = Bench.new(plan("a1 b1"))
  bench.run_until_quiet()
  bench.change.pause()
  bench.now += 1h
  expect bench.next() == "" and bench.decision.wake_at is none
  bench.change.resume()
  expect bench.next() == "drain b1"
}

test "a tolerated failure leaves that member behind, until it's retried" {
  var bench = Bench.new(plan("a1 b1", policy: Policy { tolerated_failures: 1 }))
  expect bench.next() == "drain a1"
  bench.finish("drain a1", :failed)
  bench.change.record(StepId(0), :failed, bench.now)
  expect bench.change.failures == [:step_failed(:drain("a1"))]
  expect bench.run() == ["drain b1", "update b1 2", "verify b1 2"]
  expect bench.decision.progress == :incomplete(["a1"])

  bench.change.retry("a1")
  expect bench.run() == ["drain a1", "update a1 2", "verify a1 2"]
  expect bench.decision.progress == :updated
}

test "a member that fails is left behind unless it's healthy on the right version" {
  var bench = Bench.new(plan("a1", policy: Policy { tolerated_failures: 1 }))
  bench.run_until_quiet()
  bench.report("a1", :unhealthy)
  expect bench.run().is_empty() and bench.decision.progress == :incomplete(["a1"])
  bench.report("a1", :healthy)
  expect bench.next() == "" and bench.decision.progress == :updated
}

test "a member whose step failed doesn't count for its group, whatever it reports" {
  var bench = Bench.new(plan("a1 b1", [group("a1 b1", 1)], Policy { tolerated_failures: 1 }))
  expect bench.next() == "drain a1"
  bench.finish("drain a1", :failed)
  bench.report("a1", :healthy)
  expect bench.run().is_empty() and bench.decision.progress == :under_way
}

test "each failure past the tolerated ones pauses the rollout" {
  var bench =
    Bench.new(plan("a1 a2 a3", policy: Policy { tolerated_failures: 1, on_failure: :pause }))
  _ = bench.next()
  for (member, is_paused) in [("a1", false), ("a2", true), ("a3", true)] {
    bench.finish("drain {member}", :failed)
    expect bench.change.is_paused == is_paused
    bench.change.resume()
  }
}

test "a lapse during the soak is one failure, and starts the soak again" {
  var bench = Bench.new(plan("a1 b1", policy: Policy { soak: 10m, tolerated_failures: 1 }))
  bench.run_until_quiet()
  bench.now += 9m
  for _ in 0..2 {
    bench.report("a1", :unhealthy)
    bench.report("a1", :healthy)
  }

  expect bench.change.failures == [:turned_unhealthy("a1")]
  expect bench.next() == "" and bench.decision.wake_at == bench.now + 10m
  expect bench.run().size == 3 and bench.decision.progress == :updated
}

test "a lapse during the soak is a failure even if the report of the recovery overtakes it" {
  var bench = Bench.new(plan("a1 b1"))
  bench.run_until_quiet()
  fell_ill = bench.now + 60s
  bench.now += 70s
  bench.report("a1", :healthy)
  bench.change.report("a1", :unhealthy, fell_ill, bench.now)
  expect bench.change.failures == [:turned_unhealthy("a1")]
  bench.now += 5m
  expect bench.next() == "drain a1" and bench.change.is_rolling_back()
}

test "a late report of ill health is a failure only if it's from since the verification" {
  var bench = Bench.new(plan("a1"))
  while bench.next() != "verify a1 2" { bench.finish_all() }
  verified_at = bench.now
  bench.finish_all()
  is_from_before = each(false, true)
  seen_at = if is_from_before { verified_at - 1us } else { verified_at }
  bench.change.report("a1", :unhealthy, seen_at, bench.now)
  expect bench.change.failures.is_empty() == is_from_before
}

test "ill health isn't the rollout's failure before a change, during it or after its soak" {
  var bench = Bench.new(plan("a1 b1", policy: Policy { soak: 0s }))
  bench.report("b1", :unhealthy)
  for _ in 0..3 {
    _ = bench.next()
    bench.report("a1", :unhealthy)
    bench.finish_all()
  }

  expect bench.next() == "drain b1"
  bench.report("a1", :unhealthy)
  expect bench.change.failures.is_empty()
}
