import rollout { Policy }
import ./helpers { Bench, at, group, plan }

// b1 is down, so the group can't spare a1. Then the clock slips back by a millisecond.
fn after_slip() -> Bench {
  var bench = Bench.new(plan("a1 b1", [group("a1 b1", 1)]))
  bench.now = at(3600)
  bench.report("a1", :healthy)
  bench.report("b1", :unhealthy)
  bench.now -= 1ms
  bench
}

test "an hour-old healthy report doesn't make room in a group when the clock slips back" {
  var bench = after_slip()
  bench.change.report("b1", :healthy, at(1), bench.now)
  expect bench.next() == ""
}

test "hour-old ill health doesn't make a member free to drain when the clock slips back" {
  var bench = after_slip()
  bench.change.report("a1", :unhealthy, at(1), bench.now)
  expect bench.next() == ""
}

test "ill health from during an update doesn't start a rollback when the clock slips back" {
  var bench = Bench.new(plan("a1"))
  while bench.next() != "update a1 2" { bench.finish_all() }
  bench.now = at(3600)
  bench.run_until_quiet()
  bench.change.report("a1", :unhealthy, at(60), bench.now - 1ms)
  expect bench.change.failures.is_empty()
}

test "after the clock is set back, a report in doubt restarts the soak, and the next is believed" {
  var bench = Bench.new(plan("a1"))
  bench.now = at(3600)
  bench.run_until_quiet()
  bench.change.report("a1", :unhealthy, at(6), at(7))
  expect bench.change.next(at(7)).blockers == [:awaiting_report("a1")]
  bench.change.report("a1", :healthy, at(9), at(10))
  expect bench.change.next(at(10)).blockers == [:soaking("a", at(10) + 5m)]
  bench.change.report("a1", :unhealthy, at(8), at(11))
  expect bench.change.failures == [:turned_unhealthy("a1")]
}
