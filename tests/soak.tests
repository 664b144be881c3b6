import rollout { Policy }
import ./helpers { Bench, group, plan }

test "the next domain starts when the soak ends, and no sooner" {
  var bench = Bench.new(plan("a1 b1", policy: Policy { soak: 10m }))
  bench.run_until_quiet()
  expect bench.decision.wake_at == bench.now + 10m
  bench.now += 10m - 1us
  expect bench.next() == ""
  bench.now += 1us
  expect bench.next() == "drain b1"
}

test "the last domain soaks too" {
  var bench = Bench.new(plan("a1", policy: Policy { soak: 10m }))
  bench.run_until_quiet()
  expect bench.decision.progress == :under_way
  bench.now += 10m
  expect bench.next() == "" and bench.decision.progress == :updated
}

test "a soak starts again if a changed member falls silent" {
  var bench = Bench.new(plan("a1 b1", policy: Policy { soak: 10m, max_report_age: 15m }))
  bench.run_until_quiet()
  bench.now += 16m
  expect bench.next() == ""
  bench.report("a1", :healthy)
  expect bench.next() == "" and bench.decision.wake_at == bench.now + 10m
}

test "an old report doesn't make room in a group" {
  var bench = Bench.new(plan("a1 b1", [group("a1 b1", 1)], Policy { max_report_age: 1m }))
  bench.now += 2m
  bench.report("a1", :healthy)
  expect bench.next() == ""
  bench.report("b1", :healthy)
  expect bench.next() == "drain a1"
}

test "an old report of ill health doesn't make a member free to drain" {
  var bench = Bench.new(plan("a1", [group("a1", 1)], Policy { max_report_age: 1m }))
  bench.report("a1", :unhealthy)
  bench.now += 2m
  expect bench.next() == ""
}
