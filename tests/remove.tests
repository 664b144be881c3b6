import rollout { Outcome, Policy, RemoveError, StepId, Temporary }
import ./helpers { Bench, changed, group, plan, three_sites }

test "a domain soaks in full, though the member that was changed is removed" {
  var bench = Bench.unreported(three_sites())
  bench.health.swap_remove("a")
  expect bench.run_to(100) == changed("a", 0)
  bench.remove("a")
  expect bench.end_at(1900) == changed("b", 700) + changed("c", 1300)
  expect bench.decision.progress == :updated
}

test "removing a member leaves a running soak's end alone, and a rollback skips the member" {
  var bench = Bench.new(three_sites())
  _ = bench.run_to(100)
  bench.remove("a")
  expect bench.end_at(1800) == changed("b", 600) + changed("c", 1200)
  bench.change.roll_back()
  expect bench.end_at(3000) == changed("c", 1800, 1) + changed("b", 2400, 1)
  expect bench.decision.progress == :rolled_back
}

test "a member with a step in flight can't be removed, even if it's set aside or overdue" {
  var bench = Bench.new(plan("a1", policy: Policy { on_failure: :pause }))
  _ = bench.next()
  if each(false, true) { bench.change.set_aside("a1") }
  bench.now += each(0s, 1h)
  _ = bench.next()
  before = bench.change
  expect bench.change.remove("a1") fails RemoveError.step_in_flight(StepId(0))
  expect bench.change == before
}

test "a removal is refused if any group would be too small, whatever its temporary members" {
  var bench = Bench.new(plan("a1 b1", [group("a1 b1", 1), group("a1", 1)], Policy { surge: 1 }))
  expect bench.next() == "add 0 like a1 1"
  bench.finish_all()
  before = bench.change
  expect bench.change.remove("a1") fails RemoveError.too_few_members("a1")
  expect bench.change == before
}

test "a refused removal says why" {
  expect "{RemoveError.step_in_flight(StepId(3))}" == "the member's step 3 needs a result first"
  expect "{RemoveError.too_few_members("orders")}"
    == "group orders would have fewer members than it requires"
}

test "a removed member stops counting at once, and is named in no shortage" {
  var bench = Bench.new(plan("a1 b1", [group("a1 b1", 1)]))
  bench.change.remove("b1")
  expect bench.next() == ""
  expect "{bench.decision.blockers[0]}" == "can't drain a1: a1 b1 needs 1 and has 1"
}

test "a removed member keeps its failure, but is named in no ending and its id is a stranger's" {
  var bench = Bench.new(plan("a1 b1", policy: Policy { tolerated_failures: 1 }))
  _ = bench.next()
  bench.finish("drain a1", :failed)
  bench.change.set_aside("a1")
  bench.change.remove("a1")
  expect bench.run().size == 3 and bench.decision.progress == :updated
  expect bench.change.failures == [:step_failed(:drain("a1"))]
  expect bench.change.members_set_aside().is_empty()

  before = bench.change
  bench.change.record(StepId(0), each(Outcome.all), bench.now)
  expect bench.change.report("a1", :healthy, bench.now, bench.now) fails :member
  expect bench.change.retry("a1") fails :member
  expect bench.change.set_aside("a1") fails :member
  expect bench.change.bring_back("a1") fails :member
  expect bench.change.remove("a1") fails :member
  expect bench.change == before
}

test "a drained member that's removed frees its place" {
  var bench = Bench.new(plan("a1 a2", policy: Policy { max_at_once: 1 }))
  _ = bench.next()
  bench.finish("drain a1")
  bench.change.remove("a1")
  expect bench.run() == ["drain a2", "update a2 2", "verify a2 2"]
}

test "a temporary member that was added for a removed one stays while its groups need it" {
  var bench = Bench.new(plan("a1 b1 c1", [group("a1 b1 c1", 2)], Policy { surge: 1 }))
  bench.report("c1", :unhealthy)
  expect bench.next() == "add 0 like a1 1"
  bench.change.remove("a1")
  bench.finish_all()
  expect bench.next() == "" and bench.change.temporaries() == [Temporary(0)]
  bench.report("c1", :healthy)
  expect bench.run().first_items(4) == ["drain b1", "update b1 2", "verify b1 2", "retire 0"]
  expect bench.decision.progress == :updated
}
