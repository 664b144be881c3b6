import rollout { Policy, Rollout, Temporary }
import ./helpers { Bench, at, group, plan }

// b1 is down, so the group can't spare a1. Then the clock slips back by a millisecond.
fn after_slip() -> Bench {
  var bench = Bench.new(plan("a1 b1", [group("a1 b1", 1)]))
  bench.now = at(3600)
  bench.report("a1", :healthy)
  bench.report("b1", :unhealthy)
  bench.now -= 1ms
  bench
}

test "an hour-old healthy report doesn't make room in a group when the clock slips back" {
  var bench = after_slip()
  bench.change.report("b1", :healthy, at(1), bench.now)
  expect bench.next() == ""
}

test "hour-old ill health doesn't make a member free to drain when the clock slips back" {
  var bench = after_slip()
  bench.change.report("a1", :unhealthy, at(1), bench.now)
  expect bench.next() == ""
}

test "ill health from during an update doesn't start a rollback when the clock slips back" {
  var bench = Bench.new(plan("a1"))
  bench.now = at(1)  // So the update is still on time at 3600.
  while bench.next() != "update a1 2" { bench.finish_all() }
  bench.now = at(3600)
  bench.run_until_quiet()
  bench.change.report("a1", :unhealthy, at(60), bench.now - 1ms)
  expect bench.change.failures.is_empty()
}

test "after the clock is set back, a report in doubt restarts the soak, and the next is believed" {
  var bench = Bench.new(plan("a1"))
  bench.now = at(3600)
  bench.run_until_quiet()
  bench.change.report("a1", :unhealthy, at(6), at(7))
  expect bench.change.next(at(7)).blockers == [:awaiting_report("a1")]
  bench.change.report("a1", :healthy, at(9), at(10))
  expect bench.change.next(at(10)).blockers == [:soaking("a", at(10) + 5m)]
  bench.change.report("a1", :unhealthy, at(8), at(11))
  expect bench.change.failures == [:turned_unhealthy("a1")]
}

// The group can spare a only while b counts, and b has just been reported healthy at 3600.
fn before_set_back(policy: Policy = Policy { max_report_age: 1m }) -> Bench {
  var bench = Bench.unreported(plan("a b", [group("a b", 1)], policy))
  bench.probe("b", 3600)
  bench
}

test "a report that's dated too far ahead expires, and stays so until the member reports again" {
  var bench = before_set_back()
  for second in [1800, 3600] {
    bench.probe("a", second)
    expect bench.next() == ""
    expect bench.why() == ["can't drain a: a b needs 1 and has 1, without b"]
  }

  bench.probe("b", 3600)
  expect bench.next() == "drain a"
}

test "setting the clock back by no more than the report age expires nothing" {
  var bench = before_set_back()
  second = each(3540, 3539)
  bench.probe("a", second)
  expect bench.next() == if second == 3540 { "drain a" } else { "" }
}

test "with no report age, setting the clock back expires nothing" {
  var bench = before_set_back(Policy {})
  bench.probe("a", 1800)
  expect bench.next() == "drain a"
}

test "ill health that's dated too far ahead doesn't make a member free to drain" {
  var bench = Bench.new(plan("a", [group("a", 1)], Policy { max_report_age: 1m }))
  bench.now = at(3600)
  bench.report("a", :unhealthy)
  bench.now = at(1800)
  expect bench.next() == ""
}

test "a temporary member's report expires when it's dated too far ahead" {
  var bench = Bench.new(plan("a", [group("a", 1)], Policy { surge: 1, max_report_age: 1m }))
  bench.now = at(1)  // So the add is still on time at 3600.
  expect bench.next() == "add 0 like a 1"
  bench.now = at(3600)
  bench.finish_all()
  bench.probe("a", 1800)
  expect bench.next() == ""
    and bench.decision.blockers.has(:awaiting_temporary_report(Temporary(0)))
  bench.report_temporary(0, :healthy)
  expect bench.next() == "drain a"
}

test "a report that's dated too far ahead restarts a soak, and isn't a failure" {
  var bench = Bench.new(plan("a", policy: Policy { max_report_age: 1m }))
  bench.now = at(3600)
  bench.run_until_quiet()
  bench.now = at(1800)
  expect bench.next() == "" and bench.decision.blockers == [:awaiting_report("a")]
  bench.probe("a", 1810)
  expect bench.next() == "" and bench.decision.blockers == [:soaking("a", at(1810) + 5m)]
  expect bench.change.failures.is_empty()
}

test "an old report that turns up after the clock is set back doesn't renew the one on file" {
  var bench = before_set_back()
  bench.probe("a", 1800)
  seen = each(100, 1739, 1740)
  bench.change.report("b", :healthy, at(seen), bench.now)
  expect bench.next() == if seen == 1740 { "drain a" } else { "" }
}

test "a delayed report expires by its own date after the clock is set back" {
  var bench = before_set_back()
  bench.change.report("b", :healthy, at(1790), at(1800))
  second = each(1850, 1851)
  bench.probe("a", second)
  expect bench.next() == if second == 1850 { "drain a" } else { "" }
}

test "an old report neither cuts short nor renews the one on file when the clock slips" {
  var bench = before_set_back()
  bench.change.report("b", :healthy, at(100), at(3560))
  (second, steps) = each((3539, ""), (3540, "drain a"), (3620, "drain a"), (3621, ""))
  bench.probe("a", second)
  expect bench.next() == steps
}

test "an old report after the clock is set back doesn't renew a temporary member's" {
  var bench = Bench.new(plan("a", [group("a", 1)], Policy { surge: 1, max_report_age: 1m }))
  bench.now = at(1)  // So the add is still on time at 3600.
  _ = bench.next()
  bench.now = at(3600)
  bench.finish_all()
  bench.probe("a", 1800)
  seen = each(100, 1790)
  bench.change.report_temporary(Temporary(0), :healthy, at(seen), bench.now)
  expect bench.next() == if seen == 1790 { "drain a" } else { "" }
}

test "after the clock is set back, a gap in a soak is measured from a delayed report's own date" {
  var bench = Bench.new(plan("a", policy: Policy { max_report_age: 1m }))
  bench.now = at(3600)
  bench.run_until_quiet()
  end = bench.now + 5m

  // One that's too old to count leaves no gap.
  (seen, second, restarts) = each((1790, 1850, false), (1790, 1851, true), (100, 1851, false))
  bench.change.report("a", :healthy, at(seen), at(1800))
  bench.probe("a", second)
  _ = bench.next()
  expect bench.decision.blockers == [:soaking("a", if restarts { bench.now + 5m } else { end })]
}

// Both are reported healthy at 100. The clock then slips back, as a report on b shows at 98.
fn after_agreeing_report(policy: Policy = Policy {}) -> Bench {
  var bench = Bench.unreported(plan("a b", [group("a b", 1)], policy))
  bench.probe("a b", 100)
  bench.change.report("b", :healthy, at(96), at(98))
  bench
}

test "after the clock slips back, a report that agrees doesn't hide ill health" {
  var bench = after_agreeing_report(each(Policy {}, Policy { max_report_age: 1m }))
  bench.now = at(each(98, 101))
  bench.change.report("b", :unhealthy, at(97), bench.now)
  expect bench.next() == ""
  expect bench.why() == ["can't drain a: a b needs 1 and has 1, without b"]

  bench.probe("b", 102)
  expect bench.next() == "drain a"
}

test "after the clock slips back, a report that agrees doesn't hide a recovery" {
  var change = Rollout.new(plan("a", [group("a", 1)]))
  change.report("a", :unhealthy, at(100), at(100))
  change.report("a", :unhealthy, at(96), at(98))
  change.report("a", :healthy, at(97), at(98))
  expect change.next(at(98)).steps.is_empty()
}

test "after the clock slips back, an agreeing report hides no temporary member's ill health" {
  var bench = Bench.new(plan("a", [group("a", 1)], Policy { surge: 1, tolerated_failures: 1 }))
  _ = bench.next()
  bench.finish("add 0 like a 1")
  bench.change.report_temporary(Temporary(0), :healthy, at(100), at(100))
  bench.change.report_temporary(Temporary(0), :healthy, at(96), at(98))
  bench.change.report_temporary(Temporary(0), :unhealthy, at(97), at(98))
  bench.now = at(98)
  expect bench.next() == "retire 0"
}

test "a report that's dated at the call which showed the set-back is new, and ends the doubt" {
  var change = Rollout.new(plan("a b", [group("a b", 1)]))
  change.report("b", :unhealthy, at(100), at(100))
  change.report("b", :unhealthy, at(96), at(98))
  change.report("b", :healthy, at(98), at(99))
  change.report("b", :unhealthy, at(97), at(99))
  expect change.next(at(99)).steps.map(step => step.action) == [:drain("a")]
}

test "a set-back goes unseen for a member if the clock catches up before its next report" {
  var bench = after_agreeing_report()
  bench.change.report("a", :unhealthy, at(97), at(100))
  bench.change.report("b", :unhealthy, at(97), at(100))
  bench.now = at(100)

  // The report on a is taken for an old one, so a still counts.
  expect bench.next() == ""
  expect bench.why() == ["can't drain a: a b needs 1 and has 1, without b"]
}
