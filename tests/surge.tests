import rollout { Policy, Temporary }
import ./helpers { Bench, group, plan }

test "one temporary member serves a whole domain of a group that has no room" {
  var bench = Bench.new(plan("a1 a2", [group("a1 a2", 2)], Policy { surge: 1 }))
  expect bench.run() == [
    "add 0 like a1 1",
    "drain a1",
    "update a1 2",
    "verify a1 2",
    "drain a2",
    "update a2 2",
    "verify a2 2",
    "retire 0",
  ]

  expect bench.decision.progress == :updated and bench.change.temporaries().is_empty()
}

test "no temporary member is added for a member that can be drained without one" {
  var bench = Bench.new(plan("a1 b1", [group("a1 b1", 1)], Policy { surge: 5 }))
  expect bench.run().all(round => not round.contains("add"))
}

test "no more temporary members are added than can be used at once" {
  policy = Policy { surge: 5, max_at_once: 2 }
  var bench = Bench.new(plan("a1 a2 a3", [group("a1 a2 a3", 3)], policy))
  expect bench.next() == "add 0 like a1 1, add 1 like a2 1" and bench.next() == ""
}

test "a temporary member counts only once it's reported healthy" {
  var bench = Bench.new(plan("a1", [group("a1", 1)], Policy { surge: 2 }))
  _ = bench.next()
  bench.finish("add 0 like a1 1")
  expect bench.next() == ""
  bench.report_temporary(0, :healthy)
  expect bench.next() == "drain a1"
  expect bench.change.report_temporary(
    Temporary(each(-1, 1)),
    :healthy,
    bench.now,
    bench.now,
  ) fails :temporary
}

test "a temporary member that's being retired still counts against the surge limit" {
  var bench = Bench.new(plan("a1 a2", [group("a1", 1), group("a2", 1)], Policy { surge: 1 }))
  while bench.next() != "retire 0" { bench.finish_all() }
  expect bench.next() == ""
  bench.finish("retire 0")
  expect bench.next() == "add 1 like a2 1"
}

test "a member gets all the temporaries that it needs, or none" {
  surge = each(1, 2)
  var bench = Bench.new(plan("a1 b1", [group("a1 b1", 2)], Policy { surge }))
  bench.report("b1", :unhealthy)
  expect bench.next() == if surge == 2 { "add 0 like a1 1, add 1 like a1 1" } else { "" }
}

test "a member that needs more than the surge limit has doesn't hold up the next" {
  var bench = Bench.new(plan("a1 a2 b1", [group("a1 b1", 2), group("a2", 1)], Policy { surge: 1 }))
  bench.report("b1", :unhealthy)
  expect bench.next() == "add 0 like a2 1"
}

test "a temporary member isn't retired while a group depends on it" {
  var fleet = plan("a1 b1", [group("a1 b1", 2)], Policy { surge: 1 })
  fleet.members[1].version = 2
  var bench = Bench.new(fleet)
  while bench.next() != "verify a1 2" { bench.finish_all() }
  bench.report("b1", :unhealthy)
  expect bench.run().is_empty() and bench.decision.progress == :under_way
  bench.report("b1", :healthy)
  expect bench.run() == ["retire 0"] and bench.decision.progress == :updated
}

test "a failed add pauses without rolling back, and is cleaned up before another is tried" {
  var bench = Bench.new(plan("a1", [group("a1", 1)], Policy { surge: 1 }))
  _ = bench.next()
  bench.finish("add 0 like a1 1", :failed)
  expect bench.change.is_paused and not bench.change.is_rolling_back()
  bench.change.resume()
  expect bench.next() == "retire 0"
  bench.finish("retire 0", :failed)
  bench.change.resume()
  expect bench.run().first_items(2) == ["retire 0", "add 1 like a1 1"]
}

test "a temporary member that turns unhealthy is a failure, and is replaced" {
  var bench = Bench.new(plan("a1", [group("a1", 1)], Policy { surge: 1, tolerated_failures: 1 }))
  _ = bench.next()
  bench.finish_all()
  for _ in 0..2 { bench.report_temporary(0, :unhealthy) }
  expect bench.change.failures == [:temporary_unhealthy(Temporary(0))]
  expect bench.run().first_items(2) == ["retire 0", "add 1 like a1 1"]
}

test "a temporary member's ill health is a failure even if news of its recovery overtakes it" {
  var bench = Bench.new(plan("a1", [group("a1", 1)], Policy { surge: 1 }))
  expect bench.next() == "add 0 like a1 1"
  bench.finish_all()
  fell_ill = bench.now + 60s
  bench.now += 70s
  bench.report_temporary(0, :healthy)
  bench.change.report_temporary(Temporary(0), :unhealthy, fell_ill, bench.now)
  expect bench.change.failures == [:temporary_unhealthy(Temporary(0))]
  expect bench.next() == "" and bench.change.is_paused
}

test "a failed temporary member isn't waited for, if the surge limit has room for another" {
  policy = Policy { surge: 3, tolerated_failures: 1 }
  var bench = Bench.new(plan("a1 b1", [group("a1 b1", 2)], policy))
  bench.report("b1", :unhealthy)
  _ = bench.next()
  bench.finish("add 0 like a1 1", :failed)
  expect bench.next() == "add 2 like a1 1"
}

test "a temporary member is retired as soon as its group can do without it" {
  var bench = Bench.new(plan("a1 b1", [group("a1 b1", 1)], Policy { surge: 1 }))
  bench.report("b1", :unhealthy)
  while bench.next() != "drain a1" { bench.finish_all() }
  bench.report("b1", :healthy)
  expect bench.next() == "retire 0"
}

test "a rollback adds and retires temporary members too" {
  var bench = Bench.new(plan("a1", [group("a1", 1)], Policy { surge: 1 }))
  _ = bench.run()
  bench.change.roll_back()
  expect bench.run() == ["add 1 like a1 1", "drain a1", "update a1 1", "verify a1 1", "retire 1"]
}

test "asking before the first reports adds temporary members that healthy ones would have saved" {
  fleet = plan("a b c d e", [group("a b c d e", 3)], Policy { soak: 10m, surge: 3 })
  var early = Bench.unreported(fleet)
  expect early.next() == "add 0 like a 1, add 1 like a 1, add 2 like a 1"
  var informed = Bench.new(fleet)
  expect informed.next() == "drain a"
}
