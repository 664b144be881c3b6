import rollout { Outcome, Policy, StepId }
import ./helpers { Bench, group, plan }

test "domains are changed one at a time, in the order that they first appear" {
  var bench = Bench.new(plan("b1 a1 b2"))
  expect bench.run() == [
    "drain b1, drain b2",
    "update b1 2, update b2 2",
    "verify b1 2, verify b2 2",
    "drain a1",
    "update a1 2",
    "verify a1 2",
  ]

  expect bench.decision.progress == :updated
}

test "an empty fleet is already updated" {
  var bench = Bench.new(plan(""))
  expect bench.next() == "" and bench.decision.progress == :updated
}

test "a member that's already on the target is left alone" {
  var fleet = plan("a1 b1")
  fleet.members[0].version = 2
  var bench = Bench.new(fleet)
  expect bench.run() == ["drain b1", "update b1 2", "verify b1 2"]
}

test "a member that overlapping groups hold back doesn't hold up the next" {
  var bench = Bench.new(plan("a1 a2 a3", [group("a1 a2", 1), group("a2 a3", 1)]))
  expect bench.next() == "drain a1, drain a3"
  expect bench.run()[2] == "drain a2"
}

test "a failure in another domain uses up the room in a group" {
  var bench = Bench.new(plan("a1 b1 c1", [group("a1 b1 c1", 2)]))
  bench.report("c1", :unhealthy)
  expect bench.next() == ""
  bench.report("c1", :healthy)
  expect bench.next() == "drain a1"
}

test "unhealthy members go first" {
  var bench = Bench.new(plan("a1 a2", policy: Policy { max_at_once: 1 }))
  bench.report("a2", :unhealthy)
  expect bench.next() == "drain a2"
}

test "a member holds its place until it has been seen healthy on the new version" {
  var bench = Bench.new(plan(each("a1 a2", "a1 b1"), policy: Policy { soak: 0s, max_at_once: 1 }))
  for words in ["drain a1", "update a1 2", "verify a1 2"] {
    expect bench.next() == words and bench.next() == ""
    bench.finish(words)
  }

  expect bench.next() == ""
  bench.report("a1", :healthy)
  expect bench.next().starts_with("drain")
}

test "a repeated result changes nothing, even if it disagrees with the first" {
  var bench = Bench.new(plan("a1"))
  expect bench.next() == "drain a1"
  bench.finish("drain a1")
  expect bench.next() == "update a1 2"
  bench.change.record(StepId(0), each(Outcome.all), bench.now)
  expect bench.next() == ""
  expect bench.run() == ["verify a1 2"] and bench.decision.progress == :updated
}

test "a result for a step that was never issued is refused" {
  var bench = Bench.new(plan("a1"))
  _ = bench.next()
  expect bench.change.record(StepId(each(-1, 1)), :succeeded, bench.now) fails :step
}
