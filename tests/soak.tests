import rollout { Policy }
import ./helpers { Bench, at, group, plan }

test "the next domain starts when the soak ends, and no sooner" {
  var bench = Bench.new(plan("a1 b1", policy: Policy { soak: 10m }))
  bench.run_until_quiet()
  expect bench.decision.wake_at == bench.now + 10m
  bench.now += 10m - 1us
  expect bench.next() == ""
  bench.now += 1us
  expect bench.next() == "drain b1"
}

test "the last domain soaks too" {
  var bench = Bench.new(plan("a1", policy: Policy { soak: 10m }))
  bench.run_until_quiet()
  expect bench.decision.progress == :under_way
  bench.now += 10m
  expect bench.next() == "" and bench.decision.progress == :updated
}

test "a soak starts again if a changed member falls silent" {
  var bench = Bench.new(plan("a1 b1", policy: Policy { soak: 10m, max_report_age: 15m }))
  bench.run_until_quiet()
  bench.now += 16m
  expect bench.next() == ""
  bench.report("a1", :healthy)
  expect bench.next() == "" and bench.decision.blockers == [:soaking("a", bench.now + 10m)]
  expect bench.decision.wake_at == bench.now + 450s
}

// a has been changed, and is soaking until minute 14, when the rollout is paused at minute 4.
fn paused_while_soaking(policy: Policy = Policy { soak: 10m }) -> Bench {
  var bench = Bench.new(plan("a b", [group("a b", 1)], policy))
  for minute, step in ["drain a", "update a 2", "verify a 2"] {
    expect bench.next() == step
    bench.now = at((minute + 1) * 60)
    bench.finish(step)
  }

  bench.now = at(4 * 60)
  bench.change.report("a", :healthy, bench.now, bench.now)
  expect bench.next() == "" and bench.decision.blockers == [:soaking("a", at(14 * 60))]
  bench.change.pause()
  bench
}

test "a soak ends during a pause, and ill health after that isn't a failure" {
  var bench = paused_while_soaking()
  bench.now = at(each(14, 20) * 60)
  expect bench.next() == "" and bench.decision.blockers == [:paused]
  bench.now = at(1500 * 60)
  bench.report("a", :unhealthy)
  expect bench.change.failures.is_empty() and not bench.change.is_rolling_back()
  bench.now += 1m
  bench.report("a", :healthy)
  bench.change.resume()
  expect bench.next() == "drain b"
}

test "ill health after a soak that ended during a pause still counts for the groups" {
  var bench = paused_while_soaking()
  bench.now = at(20 * 60)
  _ = bench.next()
  bench.now = at(1500 * 60)
  bench.report("a", :unhealthy)
  bench.change.resume()
  expect bench.next() == "" and bench.change.failures.is_empty()
  expect bench.why() == ["can't drain b: a b needs 1 and has 1, without a"]
}

test "ill health is a failure until a decision has found the soak over" {
  var bench = paused_while_soaking()
  bench.now = at(14 * 60) - 1us
  expect bench.next() == "" and bench.decision.blockers == [:paused, :soaking("a", at(14 * 60))]
  bench.now = at(20 * 60)
  bench.report("a", :unhealthy)
  expect bench.change.failures == [:turned_unhealthy("a")]
  expect bench.change.is_rolling_back() and bench.change.is_paused
}

test "silence doesn't restart a soak that ended during a pause" {
  var bench = paused_while_soaking(Policy { soak: 10m, max_report_age: 30m })
  for minute in [20, 1500] {
    bench.now = at(minute * 60)
    expect bench.next() == "" and bench.decision.blockers == [:paused]
  }

  bench.report("a", :healthy)
  bench.report("b", :healthy)
  bench.change.resume()
  expect bench.next() == "drain b"
}

test "a paused rollout whose last soak is over stays under way until it's resumed" {
  var bench = Bench.new(plan("a"))
  bench.run_until_quiet()
  bench.change.pause()
  bench.now += 5m
  for _ in 0..2 {
    expect bench.next() == "" and bench.decision.progress == :under_way
    expect bench.decision.blockers == [:paused]
    bench.report("a", :unhealthy)
  }

  bench.change.resume()
  expect bench.next() == "" and bench.decision.progress == :updated
  bench.change.pause()
  expect bench.next() == "" and bench.decision.progress == :updated
}

test "a rollback soaks a domain afresh, though its first soak ended during a pause" {
  var bench = paused_while_soaking()
  bench.now = at(20 * 60)
  _ = bench.next()
  bench.change.roll_back()
  bench.change.resume()
  bench.run_until_quiet()
  expect bench.decision.blockers == [:soaking("a", bench.now + 10m)]
  bench.report("a", :unhealthy)
  expect bench.change.failures == [:turned_unhealthy("a")]
}

test "a retry after a soak that ended during a pause soaks only the retried member" {
  var bench = Bench.new(plan("a1 a2", policy: Policy { tolerated_failures: 1 }))
  _ = bench.next()
  bench.finish("drain a1", :failed)
  bench.run_until_quiet()
  bench.change.pause()
  bench.now += 5m
  _ = bench.next()
  bench.change.retry("a1")
  bench.change.resume()
  bench.run_until_quiet()
  bench.report("a2", :unhealthy)
  expect bench.next() == "" and bench.decision.blockers == [:soaking("a", bench.now - 1us + 5m)]
  expect bench.change.failures == [:step_failed(:drain("a1"))]
}
