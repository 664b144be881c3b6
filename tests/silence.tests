// What a soak makes of a member that stops reporting.

import rollout { Policy, Rollout, Timeouts }
import ./helpers { Bench, at, group, plan }

const strict = Policy { soak: 10m, max_report_age: 1m }

// Takes a through its three steps, ten seconds apart, and starts its soak ten seconds later.
fn change_a(edit bench: Bench, version: Int) {
  for step in ["drain a", "update a {version}", "verify a {version}"] {
    expect bench.next() == step
    bench.now += 10s
    bench.finish(step)
  }

  bench.probe("a", bench.now.seconds() + 10)
  expect bench.next() == "" and bench.decision.blockers == [:soaking("a", bench.now + 10m)]
}

// It's 40, and a is soaking until 640.
fn soaking(policy: Policy = strict) -> Bench {
  var bench = Bench { change: Rollout.new(plan("a b", [group("a b", 1)], policy)) }
  bench.probe("a b", 0)
  change_a(edit bench, 2)
  bench
}

test "a soak wakes the caller after half the report age, rounded up" {
  (age, wait) = each((1m, 30s), (61s, 30.5s), (1m + 1us, 30s + 1us), (1h, 10m))
  expect soaking(Policy { ..strict, max_report_age: age }).decision.wake_at == at(40) + wait
}

test "a caller that wakes a second late each time gets through a soak" {
  var bench = soaking()
  for second in 71..=629 by 31 {
    expect bench.decision.wake_at == at(second - 1)
    bench.probe("a b", second)
    expect bench.next() == ""
  }

  expect bench.decision.wake_at == at(640)
  bench.probe("a b", 641)
  expect bench.next() == "drain b"
}

test "a caller that probes whenever it's woken never has a soak start again" {
  age = each(1us, 2us, 3us, 7us, 20us, 1h)
  var bench = Bench.new(plan("a", policy: Policy { soak: 20us, max_report_age: age }))
  bench.run_until_quiet()
  end = bench.now + 20us
  if each(false, true) { bench.change.pause() }
  while bench.now < end {
    expect bench.decision.blockers.has(:soaking("a", end))
    bench.now = bench.decision.wake_at else panic("it wasn't told when to ask")
    bench.change.report("a", :healthy, bench.now, bench.now)
    _ = bench.next()
  }

  bench.change.resume()
  expect bench.next() == "" and bench.decision.progress == :updated and bench.now == end
}

test "only a soak wakes the caller to probe, and a deadline may come first" {
  policy = Policy { ..strict, surge: 1, timeouts: Timeouts { retire: 10s } }
  var bench = Bench.new(plan("a", [group("a", 1)], policy))
  expect bench.next() == "add 0 like a 1" and bench.decision.wake_at == bench.now + 1h
  while bench.next() != "retire 0" { bench.finish_all() }
  expect bench.decision.blockers.has(:soaking("a", bench.now + 10m))
  expect bench.decision.wake_at == bench.now + 10s
}

test "with no report age, a soak needs no reports and wakes the caller only at its end" {
  var bench = soaking(Policy { soak: 10m })
  expect bench.decision.wake_at == at(640)
  bench.probe("a b", 640)
  expect bench.next() == "drain b"
}
