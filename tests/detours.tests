import rollout { Policy }
import ./helpers { Bench, group, plan }

test "a rollback that's stuck first repairs the member that's using up the room" {
  var bench = Bench.new(plan("a1 b1 c1", [group("a1 b1 c1", 2)]))
  bench.run_until_quiet()
  bench.now += 5m
  bench.run_until_quiet()

  // The new version kills a1 while b1 is soaking. That soak still has to run out.
  soak_ends = bench.now + 5m
  bench.report("a1", :unhealthy)
  bench.change.roll_back()
  expect bench.next() == "" and bench.decision.wake_at == soak_ends
  expect bench.run()
    == ["drain a1", "update a1 1", "verify a1 1", "drain b1", "update b1 1", "verify b1 1"]

  expect bench.decision.progress == :rolled_back
}

test "retrying a member frees the later domain that it was holding up" {
  var bench = Bench.new(plan("a1 b1", [group("a1 b1", 1)], Policy { tolerated_failures: 1 }))
  _ = bench.next()
  bench.finish("drain a1", :failed)
  expect bench.run().is_empty()
  bench.change.retry("a1")
  expect bench.next() == "drain a1"
  expect bench.run().size == 5 and bench.decision.progress == :updated
}

test "a rollback that's stuck first repairs a member that a failed update left drained" {
  var bench = Bench.new(plan("a1 b1 b2", [group("a1 b2", 1)], Policy { tolerated_failures: 1 }))
  while bench.next() != "update a1 2" { bench.finish_all() }
  bench.finish("update a1 2", :failed)
  bench.report("b2", :unhealthy)
  expect bench.run().size == 3 and bench.decision.progress == :incomplete(["a1"])
  bench.change.roll_back()
  expect bench.run()[3..6] == ["update a1 1", "verify a1 1", "drain b2"]
  expect bench.decision.progress == :rolled_back
}

test "retrying a member that turned unhealthy changes it again" {
  var bench = Bench.new(plan("a1", policy: Policy { tolerated_failures: 1 }))
  bench.run_until_quiet()
  bench.report("a1", :unhealthy)
  expect bench.run().is_empty() and bench.decision.progress == :incomplete(["a1"])
  bench.change.retry("a1")
  expect bench.run() == ["drain a1", "update a1 2", "verify a1 2"]
}

test "a later domain doesn't get the target early, even to repair it" {
  var bench = Bench.new(plan("a1 b1", [group("a1 b1", 1)]))
  bench.report("b1", :unhealthy)
  expect bench.run().is_empty() and bench.decision.progress == :under_way
}

test "a stuck domain's soak ends during a pause too, and the repair follows the resume" {
  var bench = Bench.new(plan("a1 b1 b2", [group("a1 b2", 1)], Policy { tolerated_failures: 1 }))
  _ = bench.next()
  bench.finish("drain a1", :failed)
  bench.run_until_quiet()
  bench.now += 5m
  bench.run_until_quiet()

  // b1 has been changed, and b2 has to wait for a1.
  bench.change.retry("a1")
  bench.change.pause()
  expect bench.next() == "" and bench.decision.wake_at == bench.now + 5m
  bench.now += 5m
  _ = bench.next()
  bench.report("b1", :unhealthy)
  expect bench.change.failures == [:step_failed(:drain("a1"))]
  bench.change.resume()
  expect bench.next() == "drain a1"
  expect bench.run().has("drain b2") and bench.decision.progress == :updated
}

test "a temporary member that's still unused is retired when the rollout leaves to repair" {
  var bench = Bench.new(plan("a1 b1", [group("b1", 1)], Policy { surge: 1, tolerated_failures: 1 }))
  _ = bench.next()
  bench.finish("drain a1", :failed)
  expect bench.next() == ""
  bench.now += 5m
  expect bench.next() == "add 0 like b1 1"
  bench.finish("add 0 like b1 1")
  bench.change.retry("a1")
  expect bench.next() == "drain a1, retire 0"
}

test "the domain that was retried last is visited first, and each only once" {
  var bench = Bench.new(plan("a1 a2 b1", policy: Policy { tolerated_failures: 3 }))
  _ = bench.next()
  for member in ["a1", "a2"] { bench.finish("drain {member}", :failed) }
  _ = bench.next()
  bench.now += 5m
  _ = bench.next()
  bench.finish("drain b1", :failed)
  expect bench.run().is_empty()

  for member in ["a1", "b1", "a2"] { bench.change.retry(member) }
  drains = bench.drains()
  expect drains == ["drain a1, drain a2", "drain b1"] and bench.decision.progress == :updated
}

test "a stuck domain's soak keeps its end if the member to repair is set aside or removed" {
  var bench = Bench.new(plan("a1 b1 b2", [group("a1 b2", 1)], Policy { tolerated_failures: 1 }))
  _ = bench.next()
  bench.finish("drain a1", :failed)
  bench.run_until_quiet()
  bench.now += 5m
  bench.run_until_quiet()

  // b1 has been changed, and b2 has to wait for a1.
  bench.change.retry("a1")
  soak_ends = bench.now + 5m
  expect bench.next() == "" and bench.decision.wake_at == soak_ends
  bench.now += 1m
  if each(false, true) { bench.change.set_aside("a1") } else { bench.change.remove("a1") }
  for _ in 0..2 {
    expect bench.next() == "" and bench.decision.wake_at == soak_ends
  }

  // b1 has had its soak, so nothing is left to wait for once b2 sits out.
  bench.now = soak_ends
  expect bench.next() == "" and bench.decision.progress == :under_way
  bench.change.set_aside("b2")
  expect bench.next() == "" and bench.decision.progress is :incomplete(_)
}
