// Where a rollout goes when it can do nothing at all in its domain.

import rollout { Group, Policy, Temporary }
import ./helpers { Bench, at, changed, group, plan }

// The steps that change a member with the help of that temporary one.
fn surged(member: Str, temporary: Int, second: Int, version: Int = 2) -> List<Text> {
  ["{second}: add {temporary} like {member} 1"]
    + changed(member, second, version)
    + ["{second}: retire {temporary}"]
}

// At 600, b is soaking on the target, and can't be drained without c.
fn held_up_rollback() -> Bench {
  var bench = Bench.new(plan("a b c", [group("b c", 1)], Policy { soak: 10m }))
  expect bench.run_to(600) == changed("a", 0) + changed("b", 600)
  bench.health["c"] = :unhealthy
  bench.change.roll_back()
  bench
}

test "a dead member doesn't hold up the rollback of one that shares no group with it" {
  var bench = held_up_rollback()
  expect bench.ask() == "" and bench.decision.wake_at == at(1200)
  expect bench.run_to(1800) == changed("a", 1200, version: 1)
  expect bench.why() == ["can't drain b: b c needs 1 and has 1, without c"]
  expect bench.run_to(5000) == []
  bench.health["c"] = :healthy
  expect bench.end_at(5600) == changed("b", 5000, version: 1)
  expect bench.decision.progress == :rolled_back
}

// At 600, a's drain has failed, and b would need two temporary members.
fn stuck_after_failed_drain() -> Bench {
  policy = Policy { soak: 10m, surge: 1, tolerated_failures: 1 }
  var bench = Bench.new(plan("a b c", [group("a b c", 2)], policy))
  expect bench.ask() == "drain a"
  bench.finish("drain a", :failed)
  expect bench.run_to(599) == []
  bench.now = at(600)
  bench.health["c"] = :unhealthy
  expect bench.ask() == ""
  bench
}

test "a retried member gets the temporary member that it needs while the domain is stuck" {
  var bench = stuck_after_failed_drain()
  bench.change.retry("a")
  expect bench.run_to(1799) == surged("a", 0, 600) + surged("b", 1, 1200)
  bench.now = at(1800)
  bench.health["c"] = :healthy
  expect bench.end_at(2400) == changed("c", 1800) and bench.decision.progress == :updated
}

test "a member that's retried in a rollback gets its temporary member while the domain is stuck" {
  policy = Policy { soak: 10m, surge: 1 }
  var bench = Bench.new(plan("a b c", [group("a b c", 2)], policy))
  expect bench.run_to(700) == changed("a", 0) + changed("b", 600)
  bench.change.roll_back()
  expect bench.ask() == "drain b"
  bench.finish("drain b", :failed)
  bench.change.resume()
  expect bench.run_to(1299) == []
  bench.now = at(1300)
  bench.health["c"] = :unhealthy
  expect bench.ask() == ""

  bench.change.retry("b")
  expect bench.end_at(2500) == surged("b", 0, 1300, version: 1) + surged("a", 1, 1900, version: 1)
  expect bench.decision.progress == :rolled_back
}

test "a member isn't due while it's failed or set aside" {
  var bench = stuck_after_failed_drain()
  expect bench.run_to(1000) == []
  bench.change.set_aside("a")
  bench.change.retry("a")
  expect bench.run_to(2000) == []
  bench.change.bring_back("a")
  expect bench.ask() == "add 0 like a 1"
}

test "going forward, a healthy member is due if it joined after its domain's turn, but not before" {
  var bench = Bench.new(plan("a b c", [group("b", 1)], Policy { soak: 10m }))
  expect bench.run_to(1000) == changed("a", 0)
  for id in ["a2", "c2"] { bench.join(id) }
  expect bench.run_to(9000) == changed("a2", 1000)
}

test "a stalled domain's soak runs during a pause, and the rollout leaves at the resume" {
  var bench = held_up_rollback()
  bench.change.pause()
  expect bench.ask() == "" and bench.decision.wake_at == at(1200)
  expect bench.run_to(1500) == [] and bench.decision.wake_at is none
  bench.change.resume()
  expect bench.ask() == "drain a"
}

test "a rollout isn't stalled while there's an add to give, or a temporary member to wait for" {
  var bench = Bench.new(plan("a b c", [group("b c", 1)], Policy { soak: 0s, surge: 1 }))
  _ = bench.run()
  bench.change.roll_back()
  while bench.next() != "verify c 1" { bench.finish_all() }
  bench.change.set_aside("c")
  bench.finish("verify c 1")
  expect bench.next() == "add 0 like b 1" and bench.next() == ""
  bench.finish("add 0 like b 1")
  expect bench.next() == ""
    and bench.decision.blockers.has(:awaiting_temporary_report(Temporary(0)))
  bench.report_temporary(0, :healthy)
  expect bench.next() == "drain b"
}

// Every member has been changed, and z can't be drained, since its partner y is down.
fn stalled_rollback(members: Str, take groups: List<Group<Text>> = []) -> Bench {
  var fleet = plan("{members} z y", groups + [group("z y", 2)], Policy { soak: 0s, surge: 1 })
  fleet.members[fleet.members.size - 1].version = 2
  var bench = Bench.new(fleet)
  _ = bench.run()
  bench.report("y", :unhealthy)
  bench.change.roll_back()
  bench
}

test "a stalled rollout goes first to members that aren't healthy, and then to the last domain" {
  var bench = stalled_rollback("a1 b1 c1 d1 a2")
  for member in ["a2", "b1"] { bench.report(member, :unhealthy) }
  expect bench.drains() == ["drain b1", "drain a2, drain a1", "drain d1", "drain c1"]
}

test "a detour waits for the temporary member that it came to add, however often I ask" {
  var bench = stalled_rollback("a b", [group("b", 1)])
  bench.report("a", :unhealthy)

  // b's report is lost in a set-back, so it isn't healthy, and yet may be serving.
  bench.change.report("b", :unhealthy, at(-2), at(-1))
  expect bench.next() == "add 2 like b 1" and bench.next() == ""
  expect bench.drains() == ["drain b", "drain a, retire 2"]
}

test "a temporary member's report is awaited even after its add has failed" {
  policy = Policy { soak: 10m, surge: 1, tolerated_failures: 1 }
  var bench = Bench.new(plan("a b c", [group("b c", 2)], policy))
  while bench.next() != "verify a 2" { bench.finish_all() }
  bench.finish("verify a 2")
  bench.probe("a", 0)
  expect bench.next() == ""
  bench.now = at(600)
  expect bench.next() == "add 0 like b 1"

  bench.now = at(610)
  bench.change.report("c", :unhealthy, bench.now, bench.now)
  bench.finish("add 0 like b 1", :failed)
  bench.join("d:a")
  bench.probe("d", 610)
  for second in [610, 5000] {
    bench.now = at(second)
    expect bench.next() == "" and bench.decision.wake_at is none
    expect bench.why().has("waiting for a report on temporary 0")
  }

  bench.change.report_temporary(Temporary(0), :healthy, bench.now, bench.now)
  expect bench.next() == "drain d"
}
