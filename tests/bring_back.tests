import rollout { Policy, StepId }
import ./helpers { Bench, at, changed, group, plan, three_sites }

test "a member that comes back after the end puts the rollout under way again" {
  var bench = Bench.new(three_sites())
  bench.health["c"] = :unhealthy
  bench.change.set_aside("c")
  _ = bench.run_to(2000)
  bench.health["c"] = :healthy
  bench.change.bring_back("c")
  expect bench.end_at(2600) == changed("c", 2000) and bench.decision.progress == :updated
  expect bench.change.members_set_aside().is_empty()
}

test "a member that was set aside before its soak is changed afresh when it's back" {
  var bench = Bench.unreported(three_sites())
  bench.health.swap_remove("a")
  expect bench.run_to(100) == changed("a", 0)
  expect bench.decision.blockers == [:awaiting_report("a")]
  bench.change.set_aside("a")
  expect bench.run_to(130).is_empty()
  expect bench.decision.blockers == [:soaking("east", at(700))]

  bench.health["a"] = :unhealthy
  expect bench.end_at(1900) == changed("b", 700) + changed("c", 1300)
  expect bench.decision.progress == :incomplete(["a"]) and bench.change.failures.is_empty()

  bench.change.report("a", :healthy, at(1900), at(1900))
  bench.health["a"] = :healthy
  bench.change.bring_back("a")
  expect bench.end_at(2500) == changed("a", 1900) and bench.decision.progress == :updated
}

test "a member that comes back drained carries on once the current domain has soaked" {
  var bench = Bench.new(three_sites())
  expect bench.ask() == "drain a"
  bench.change.set_aside("a")
  bench.now = at(10)
  bench.change.record(StepId(0), :succeeded, at(10))
  expect bench.run_to(620) == changed("b", 610)
  bench.change.bring_back("a")
  expect bench.end_at(2410) == ["1210: update a 2", "1210: verify a 2"] + changed("c", 1810)
}

test "neither a rollback nor a retry brings a member back" {
  var bench = Bench.new(three_sites())
  _ = bench.run_to(700)
  bench.change.set_aside("a")
  bench.change.roll_back()
  expect bench.end_at(1300) == changed("b", 700, 1)
  expect bench.decision.progress == :incomplete(["a"])
  bench.change.retry("a")
  expect bench.run_to(1400).is_empty() and bench.decision.progress == :incomplete(["a"])
  bench.change.bring_back("a")
  expect bench.end_at(2000) == changed("a", 1400, 1)
  expect bench.decision.progress == :rolled_back
}

test "bringing back a member that had soaked, or whose turn is still to come, disturbs nothing" {
  var bench = Bench.new(three_sites())
  _ = bench.run_to(700)
  member = each("a", "c")
  bench.change.set_aside(member)
  expect bench.run_to(800).is_empty()
  bench.change.bring_back(member)
  expect bench.end_at(1800) == changed("c", 1200) and bench.decision.progress == :updated
}

test "a member that comes back to the current domain is changed there, and the soak starts again" {
  var bench = Bench.new(three_sites())
  _ = bench.run_to(100)
  bench.change.set_aside("a")
  expect bench.run_to(200).is_empty()
  bench.change.bring_back("a")
  expect bench.end_at(2000) == changed("a", 200) + changed("b", 800) + changed("c", 1400)
}

test "an update in flight when its member is set aside is done again, whenever its result comes" {
  var bench = Bench.new(plan("a1"))
  while bench.next() != "update a1 2" { bench.finish_all() }
  bench.change.set_aside("a1")
  if each(false, true) { bench.finish_all() }
  bench.change.bring_back("a1")
  expect bench.run() == ["update a1 2", "verify a1 2"] and bench.decision.progress == :updated
}

test "a member that comes back drained waits for a place, and is the first to get one" {
  var bench = Bench.new(plan("a1 a2 a3", policy: Policy { max_at_once: 1 }))
  _ = bench.next()
  bench.finish("drain a1")
  bench.change.set_aside("a1")
  expect bench.next() == "drain a2"
  bench.change.bring_back("a1")
  expect bench.next() == "" and bench.decision.blockers.has(:at_once_limit)
  expect bench.run().first_items(5)
    == ["update a2 2", "verify a2 2", "update a1 2", "verify a1 2", "drain a3"]
}

test "a failed member that's set aside still needs its retry, before or after it's back" {
  var bench = Bench.new(plan("a1", policy: Policy { tolerated_failures: 1 }))
  _ = bench.next()
  bench.finish("drain a1", :failed)
  bench.change.set_aside("a1")
  _ = bench.run()
  is_retried_first = each(false, true)
  if is_retried_first { bench.change.retry("a1") } else { bench.change.bring_back("a1") }
  expect bench.run().is_empty() and bench.decision.progress == :incomplete(["a1"])
  if is_retried_first { bench.change.bring_back("a1") } else { bench.change.retry("a1") }
  expect bench.run().size == 3 and bench.decision.progress == :updated
  expect bench.change.failures == [:step_failed(:drain("a1"))]
}

test "a member that comes back after its turn is repaired, if it's holding up the current domain" {
  var bench = Bench.new(plan("a1 b1", [group("a1 b1", 1)]))
  bench.report("a1", :unhealthy)
  bench.change.set_aside("a1")
  expect bench.run().is_empty() and bench.decision.progress == :under_way
  bench.change.bring_back("a1")
  expect bench.next() == "drain a1"
  expect bench.run().size == 5 and bench.decision.progress == :updated
}

test "a member that comes back in a rollback waits for its domain's turn in the reverse order" {
  var bench = Bench.new(plan("a1 b1 c1"))
  _ = bench.run()
  bench.change.set_aside("a1")
  bench.change.roll_back()
  bench.run_until_quiet()
  bench.change.bring_back("a1")
  expect bench.drains() == ["drain b1", "drain a1"]
}

test "bringing back a stranger, or a member that isn't set aside, changes nothing" {
  var bench = Bench.new(plan("a1"))
  bench.run_until_quiet()
  before = bench.change
  bench.change.bring_back("a1")
  expect bench.change.bring_back("b1") fails :member
  expect bench.change == before
}
