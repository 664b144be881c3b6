import rollout { Policy }
import ./helpers { Bench, group, plan }

test "a rollback changes no more members at once than the policy allows" {
  var bench = Bench.new(plan("a1 a2 a3", policy: Policy { max_at_once: 2 }))
  _ = bench.run()
  bench.change.roll_back()
  expect bench.run() == [
    "drain a1, drain a2",
    "update a1 1, update a2 1",
    "verify a1 1, verify a2 1",
    "drain a3",
    "update a3 1",
    "verify a3 1",
  ]
}

// a1's update has failed and left it drained, and a2 has taken the only place.
fn after_failed_update() -> Bench {
  var bench = Bench.new(plan("a1 a2 a3", policy: Policy { max_at_once: 1, tolerated_failures: 1 }))
  while bench.next() != "update a1 2" { bench.finish_all() }
  bench.finish("update a1 2", :failed)
  expect bench.next() == "drain a2"
  bench
}

test "a drained member that's retried waits for a place, and is the first to get one" {
  var bench = after_failed_update()
  bench.change.retry("a1")
  expect bench.next() == "" and bench.decision.blockers.has(:at_once_limit)
  expect bench.run().first_items(5)
    == ["update a2 2", "verify a2 2", "update a1 2", "verify a1 2", "drain a3"]
}

test "a rollback repairs the members that failed no more at once than the policy allows" {
  var bench = after_failed_update()
  while bench.next() != "update a2 2" { bench.finish_all() }
  bench.finish("update a2 2", :failed)
  expect bench.next() == "update a1 1" and bench.decision.blockers.has(:at_once_limit)
  expect bench.run() == ["verify a1 1", "update a2 1", "verify a2 1"]
  expect bench.decision.progress == :rolled_back
}

test "a member that its group holds back doesn't use up a place" {
  var bench = Bench.new(plan("a1 a2", [group("a1", 1)], Policy { max_at_once: 1 }))
  expect bench.next() == "drain a2"
}
