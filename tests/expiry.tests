import rollout { Policy }
import ./helpers { Bench, group, plan }

test "a report counts until it's older than the limit" {
  var bench = Bench.new(plan("a1 b1", [group("a1 b1", 1)], Policy { max_report_age: 1m }))
  is_older = each(false, true)
  bench.now += if is_older { 1m + 1us } else { 1m }
  expect bench.next() == if is_older { "" } else { "drain a1" }
}

test "an old report doesn't make room in a group" {
  var bench = Bench.new(plan("a1 b1", [group("a1 b1", 1)], Policy { max_report_age: 1m }))
  bench.now += 2m
  bench.report("a1", :healthy)
  expect bench.next() == ""
  bench.report("b1", :healthy)
  expect bench.next() == "drain a1"
}

test "an old report of ill health doesn't make a member free to drain" {
  var bench = Bench.new(plan("a1", [group("a1", 1)], Policy { max_report_age: 1m }))
  bench.report("a1", :unhealthy)
  bench.now += 2m
  expect bench.next() == ""
}

test "a temporary member's old report doesn't make room for a drain" {
  var bench = Bench.new(plan("a1", [group("a1", 1)], Policy { surge: 1, max_report_age: 1m }))
  expect bench.next() == "add 0 like a1 1"
  bench.finish_all()
  bench.now += 2m
  bench.report("a1", :healthy)
  expect bench.next() == ""
  bench.report_temporary(0, :healthy)
  expect bench.next() == "drain a1"
}

test "an old report doesn't make room for a retirement" {
  var fleet = plan("a1 b1", [group("a1 b1", 2)], Policy { surge: 1, max_report_age: 1m })
  fleet.members[1].version = 2
  var bench = Bench.new(fleet)
  while bench.next() != "verify a1 2" { bench.finish_all() }
  bench.now += 2m
  bench.finish_all()
  bench.report_temporary(0, :healthy)
  expect bench.next() == ""
  bench.report("b1", :healthy)
  expect bench.next() == "retire 0"
}

test "reports expire during a rollback too" {
  var fleet = plan("a1 b1", [group("a1 b1", 1)], Policy { max_report_age: 1h })
  fleet.members[0].version = 2
  var bench = Bench.new(fleet)
  _ = bench.run()
  bench.change.roll_back()
  bench.now += 2h
  bench.report("b1", :healthy)
  expect bench.next() == ""
  bench.report("a1", :healthy)
  expect bench.next() == "drain b1"
}

test "a report that's dated in the future expires as one dated now would" {
  var bench = Bench.new(plan("a1 b1", [group("a1 b1", 1)], Policy { max_report_age: 1m }))
  bench.change.report("b1", :healthy, seen_at: bench.now + 24h, now: bench.now)
  bench.now += 2m
  expect bench.next() == ""
}
