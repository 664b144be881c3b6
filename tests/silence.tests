// What a soak makes of a member that stops reporting.

import rollout { Policy, Timeouts }
import ./helpers { Bench, at, group, plan }

const strict = Policy { soak: 10m, max_report_age: 1m }

// Takes a through its three steps, ten seconds apart, and starts its soak ten seconds later.
fn change_a(edit bench: Bench, version: Int) {
  for step in ["drain a", "update a {version}", "verify a {version}"] {
    expect bench.next() == step
    bench.now += 10s
    bench.finish(step)
  }

  bench.probe("a", bench.now.seconds() + 10)
  expect bench.next() == "" and bench.decision.blockers == [:soaking("a", bench.now + 10m)]
}

// It's 40, and a is soaking until 640.
fn soaking(policy: Policy = strict) -> Bench {
  var bench = Bench.new(plan("a b", [group("a b", 1)], policy))
  change_a(edit bench, 2)
  bench
}

test "a soak wakes the caller after half the report age, rounded up" {
  (age, wait) = each((1m, 30s), (61s, 30.5s), (1m + 1us, 30s + 1us), (1h, 10m))
  expect soaking(Policy { ..strict, max_report_age: age }).decision.wake_at == at(40) + wait
}

test "a caller that wakes a second late each time gets through a soak" {
  var bench = soaking()
  for second in 71..=629 by 31 {
    expect bench.decision.wake_at == at(second - 1)
    bench.probe("a b", second)
    expect bench.next() == ""
  }

  expect bench.decision.wake_at == at(640)
  bench.probe("a b", 641)
  expect bench.next() == "drain b"
}

test "a caller that probes whenever it's woken never has a soak start again" {
  age = each(1us, 2us, 3us, 7us, 20us, 1h)
  var bench = Bench.new(plan("a", policy: Policy { soak: 20us, max_report_age: age }))
  bench.run_until_quiet()
  end = bench.now + 20us
  if each(false, true) { bench.change.pause() }
  while bench.now < end {
    expect bench.decision.blockers.has(:soaking("a", end))
    bench.now = bench.decision.wake_at else panic("it wasn't told when to ask")
    bench.change.report("a", :healthy, bench.now, bench.now)
    _ = bench.next()
  }

  bench.change.resume()
  expect bench.next() == "" and bench.decision.progress == :updated and bench.now == end
}

test "only a soak wakes the caller to probe, and a deadline may come first" {
  policy = Policy { ..strict, surge: 1, timeouts: Timeouts { retire: 10s } }
  var bench = Bench.new(plan("a", [group("a", 1)], policy))
  expect bench.next() == "add 0 like a 1" and bench.decision.wake_at == bench.now + 1h
  while bench.next() != "retire 0" { bench.finish_all() }
  expect bench.decision.blockers.has(:soaking("a", bench.now + 10m))
  expect bench.decision.wake_at == bench.now + 10s
}

test "with no report age, a soak needs no reports and wakes the caller only at its end" {
  var bench = soaking(Policy { soak: 10m })
  expect bench.decision.wake_at == at(640)
  bench.probe("a b", 640)
  expect bench.next() == "drain b"
}

// Whether the next decision issues nothing, blames nobody, and has a soaking until that second.
fn soaks_until(edit bench: Bench, second: Int) -> Bool {
  bench.next() == ""
    and bench.decision.progress == :under_way
    and bench.decision.blockers == [:soaking("a", at(second))]
    and bench.change.failures.is_empty()
}

test "a member that's silent for its whole soak has to soak again" {
  var bench = soaking()
  bench.probe("a b", 640)
  expect soaks_until(edit bench, 1240)
}

test "the reports' dates decide whether a member was silent, even if they're handed in late" {
  var bench = soaking()
  first = each(100, 101)
  is_late = each(false, true)
  for second in 100..=640 by 60 {
    seen_at = at(max(second, first))
    bench.change.report("a", :healthy, seen_at, if is_late { at(640) } else { seen_at })
  }

  bench.probe("b", 640)
  if first == 100 { expect bench.next() == "drain b" } else { expect soaks_until(edit bench, 1240) }
}

test "silence during a pause restarts a soak, unless the last report lasted to its end" {
  var bench = soaking()
  bench.change.pause()
  last = each(580, 579)
  for second in 100..=580 by 60 { bench.probe("a", min(second, last)) }
  bench.probe("a b", 5000)
  bench.change.resume()
  if last == 580 { expect bench.next() == "drain b" } else { expect soaks_until(edit bench, 5600) }
}

test "silence restarts a soak in a rollback too" {
  var bench = soaking()
  bench.change.roll_back()
  change_a(edit bench, 1)
  expect soaks_until(edit bench, 680)
  bench.probe("a b", 680)
  expect soaks_until(edit bench, 1280)
}

test "a report that fills a gap in a soak afterward doesn't undo the restart" {
  var bench = soaking()
  bench.probe("a", 101)
  bench.change.report("a", :healthy, at(70), at(102))
  bench.now = at(110)
  expect soaks_until(edit bench, 710)
}

test "a report that's dated in the future leaves no gap, since it's taken as seen now" {
  var bench = soaking()
  bench.now = at(100)
  bench.change.report("a", :healthy, at(5000), bench.now)
  expect soaks_until(edit bench, 640)
}

test "a soak doesn't mind silence from a member that has failed, or wasn't changed" {
  var fleet = plan("a1 a2 a3 b1", policy: Policy { ..strict, tolerated_failures: 1 })
  fleet.members[2].version = 2
  var bench = Bench.new(fleet)
  bench.run_until_quiet()
  bench.report("a2", :unhealthy)
  bench.probe("a1", 10)
  _ = bench.next()
  for second in 70..=610 by 60 { bench.probe("a1", second) }
  bench.probe("a2 a3 b1", 610)
  expect bench.next() == "drain b1"
}

test "silence from a member that's waiting to be rolled back doesn't hold up a repair" {
  var bench = Bench.new(plan("a1 b1 c1", [group("a1 b1 c1", 2)], Policy { ..strict, soak: 2m }))
  bench.run_until_quiet()
  for second in [60, 120, 130] { bench.probe("a1 b1 c1", second) }
  bench.run_until_quiet()

  // b1 is soaking, and can't be spared until a1 is repaired.
  bench.report("a1", :unhealthy)
  bench.change.roll_back()
  expect bench.next() == ""
  bench.probe("b1 c1", 260)
  bench.report("a1", :unhealthy)
  expect bench.next() == "drain a1"
}
