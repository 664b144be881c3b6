import rollout { JoinError, Member, Policy, RemoveError, Temporary }
import ./helpers { Bench, at, changed, group, plan, three_sites }

test "a dead member is replaced by one with the same id" {
  var bench = Bench.new(three_sites(required: 2))
  bench.health["c"] = :unhealthy
  expect bench.run_to(100).is_empty()
  expect bench.why() == ["can't drain a: all needs 2 and has 2, without c"]
  bench.remove("c")
  expect bench.run_to(200).is_empty() and bench.why() == ["can't drain a: all needs 2 and has 2"]
  expect bench.change.remove("b") fails RemoveError.too_few_members("all")
  expect bench.change.report("c", :healthy, at(200), at(200)) fails :member

  replacement = Member<Text, Int> { id: "c", domain: "north", version: 2 }
  bench.change.join(replacement, ["all"], at(200), roll_back_to: 1)
  bench.change.report("c", :healthy, at(199), at(200))
  expect bench.ask().is_empty()
  bench.health["c"] = :healthy
  expect bench.end_at(1400) == changed("a", 200) + changed("b", 800)
  expect bench.decision.progress == :updated

  bench.change.roll_back()
  expect bench.end_at(3200) == changed("c", 1400, 1) + changed("b", 2000, 1) + changed("a", 2600, 1)
  expect bench.decision.progress == :rolled_back
}

test "members join a past, the current, a new and a later domain" {
  var bench = Bench.new(three_sites())
  _ = bench.run_to(700)
  for member in ["d:east", "e:west", "f:south", "h:north"] {
    bench.join(member, "all")
    expect bench.ask() == if member == "e:west" { "drain e" } else { "" }
  }

  together = ["drain c", "drain h", "update c 2", "update h 2", "verify c 2", "verify h 2"]
  expect bench.end_at(3100)
    == ["700: update e 2", "700: verify e 2"]
      + changed("d", 1300)
      + together.map(step => "1900: {step}")
      + changed("f", 2500)

  expect bench.decision.progress == :updated
}

test "a member that joins and needs no change disturbs no soak" {
  var bench = Bench.new(three_sites())
  _ = bench.run_to(700)
  bench.join("d:east", "all")
  bench.join("e:west", "all", version: 2)
  bench.health["e"] = each(:healthy, :unhealthy)
  expect bench.end_at(2400) == changed("d", 1200) + changed("c", 1800)
  expect bench.decision.progress == :updated and bench.change.failures.is_empty()
}

test "a join after the end puts the rollout under way, unless it's refused, and ends no pause" {
  var bench = Bench.new(three_sites())
  _ = bench.end_at(1800)
  bench.change.pause()
  _ = bench.run_to(2000)
  before = bench.change
  expect bench.join("b:east", "all") fails :id_in_use
  newcomer = Member<Text, Int> { id: "d", domain: "east", version: 1 }
  expect bench.change.join(newcomer, ["all", "none"], at(2000)) fails :unknown_group("none")
  expect bench.change == before

  bench.join("d:east", "all")
  expect bench.ask().is_empty() and bench.decision.progress == :under_way
  expect bench.decision.blockers == [:paused]
  bench.change.resume()
  expect bench.end_at(2600) == changed("d", 2000) and bench.decision.progress == :updated
}

test "a refused join says why" {
  expect "{JoinError.id_in_use}" == "a member of the fleet already has that id"
  expect "{JoinError.unknown_group("orders")}" == "there's no group named orders"
}

test "a member that joins and needs no change leaves a paused rollout ended, even in a new domain" {
  var bench = Bench.new(plan("a1"))
  _ = bench.run()
  bench.change.pause()
  bench.join(each("a2", "b1"), version: 2)
  expect bench.next() == "" and bench.decision.progress == :updated
  bench.join("b2")
  bench.change.resume()
  expect bench.drains() == ["drain b2"]
}

test "new domains keep their order, even one that had nothing to change at first" {
  var bench = Bench.new(plan(each("", "a1")))
  _ = bench.run()
  bench.join("b1")
  bench.join("c1", version: 2)
  bench.join("d1")
  bench.join("c2")
  expect bench.drains() == ["drain b1", "drain c2", "drain d1"]
}

test "of the domains whose turn is past, the one that was joined last is visited first" {
  var bench = Bench.new(plan("a1 b1"))
  _ = bench.run()
  for id in ["a2", "b2", "a3"] { bench.join(id) }
  expect bench.drains() == ["drain a2, drain a3", "drain b2"]
}

test "a rollback takes a new domain next, and by default leaves a member as it came" {
  var bench = Bench.new(plan("a1 b1"))
  _ = bench.run()
  bench.change.roll_back()
  bench.run_until_quiet()
  bench.join("c1", version: 2, roll_back_to: 0)
  bench.join("c2", version: 2)
  expect bench.run()
    == ["drain c1", "update c1 0", "verify c1 0", "drain a1", "update a1 1", "verify a1 1"]

  expect bench.decision.progress == :rolled_back
}

test "a member joins while a temporary one exists, and gets its own on its rollback version" {
  var bench = Bench.new(plan("a1", [group("a1", 1)], Policy { surge: 1 }))
  expect bench.next() == "add 0 like a1 1"
  bench.change.join(Member { id: "b1", domain: "b", version: 3 }, ["a1", "a1"], bench.now, 0)
  bench.finish_all()
  expect bench.next() == "drain a1" and bench.change.temporaries() == [Temporary(0)]
  bench.run_until_quiet()

  // The group was named twice, and b1 is in it once.
  bench.change.remove("a1")
  expect bench.change.remove("b1") fails RemoveError.too_few_members("a1")
  bench.report("b1", :healthy)
  expect bench.run().has("add 1 like b1 0") and bench.decision.progress == :updated
}

test "an old result doesn't touch the member that has taken over the id" {
  var bench = Bench.new(plan("a1"))
  _ = bench.next()
  drain = bench.decision.steps[0].id
  bench.finish("drain a1")
  bench.change.remove("a1")
  bench.join("a1")
  expect bench.next() == "drain a1"
  before = bench.change
  bench.change.record(drain, :failed, bench.now)
  expect bench.change == before
}

test "a newcomer that's to stay on the target, and falls ill there, doesn't stop the rollback too" {
  var bench = Bench.new(plan("a1"))
  _ = bench.run()
  bench.join("b1", roll_back_to: 2)
  bench.run_until_quiet()
  was_well = bench.now
  bench.report("b1", :unhealthy)
  expect bench.change.is_rolling_back()
  bench.change.report("b1", :healthy, was_well, bench.now)
  bench.report("b1", :unhealthy)
  expect bench.change.failures == [:turned_unhealthy("b1")]
  expect bench.drains() == ["drain a1"] and bench.decision.progress == :incomplete(["b1"])
  bench.report("b1", :healthy)
  expect bench.next() == "" and bench.decision.progress == :rolled_back
}
