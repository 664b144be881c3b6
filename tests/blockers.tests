import rollout { Policy, Shortage }
import ./helpers { Bench, group, plan }

test "a group with no room is named once, with the members that it's missing" {
  var bench = Bench.new(plan("a1 a2 b1", [group("a1 a2 b1", 2), group("a1 a2", 1)]))
  bench.report("b1", :unhealthy)
  _ = bench.next()
  expect bench.why() == ["can't drain a1: a1 a2 b1 needs 2 and has 2, without b1"]
  shortage = Shortage<Text> { group: "a1 a2 b1", required: 2, available: 2, unavailable: ["b1"] }
  expect bench.decision.blockers == [:cannot_drain("a1", shortage)]
}

test "each wait on the way through a domain is explained" {
  var bench = Bench.new(plan("a1", policy: Policy { tolerated_failures: 1 }))
  _ = bench.next()
  expect bench.why() == ["waiting for the result of step 0"]
  bench.now += 1h
  bench.change.pause()
  _ = bench.next()
  expect bench.why() == ["paused", "step 0 has timed out, and needs a result"]
  bench.change.resume()
  while bench.next() != "verify a1 2" { bench.finish_all() }
  bench.finish("verify a1 2")
  _ = bench.next()
  expect bench.why() == ["waiting for a report on a1"]
  bench.report("a1", :healthy)
  _ = bench.next()
  expect bench.why() == ["soaking a until {bench.now + 5m}"]
  bench.now += 5m
  _ = bench.next()
  expect bench.why().is_empty()
}

test "the limit on members at once is explained" {
  var bench = Bench.new(plan("a1 a2", policy: Policy { max_at_once: 1 }))
  _ = bench.next()
  expect bench.why()[1] == "as many members are changing as the policy allows"
}

test "the surge limit is explained" {
  var bench = Bench.new(plan("a1 b1", [group("a1 b1", 2)], Policy { surge: 1 }))
  bench.report("b1", :unhealthy)
  _ = bench.next()
  expect bench.why() == [
    "can't drain a1: a1 b1 needs 2 and has 1, without b1",
    "a1 needs more temporary members than the surge limit has left",
  ]
}

test "a temporary member that's silent, or still needed, is explained" {
  var bench = Bench.new(plan("a1", [group("a1", 1)], Policy { surge: 1 }))
  _ = bench.next()
  bench.finish("add 0 like a1 1")
  _ = bench.next()
  expect bench.why()
    == ["can't drain a1: a1 needs 1 and has 1", "waiting for a report on temporary 0"]

  bench.report_temporary(0, :healthy)
  _ = bench.next()
  expect bench.why()[1] == "can't retire temporary 0: a1 needs 1 and has 1, without a1"
}

test "a group that holds back several temporary members is named once" {
  var bench = Bench.new(plan("a1 a2", [group("a1 a2", 2)], Policy { surge: 2 }))
  _ = bench.next()
  bench.finish_all()
  expect bench.next() == "drain a1, drain a2"
  expect bench.decision.blockers.count(blocker => blocker is :cannot_retire(_, _)) == 1
}
