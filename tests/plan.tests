import rollout { Rollout }
import ./helpers { at, group, plan }

test "a plan with a mistake is refused" {
  expect Rollout.new(plan("a1 a2 a1")) fails :repeated_member(2)
  expect Rollout.new(plan("a1", [group("a1", 0), group("a1", 1)])) fails :repeated_group("a1")
  expect Rollout.new(plan("a1", [group("a1 b1", 1)])) fails :unknown_member("a1 b1", 1)
  expect Rollout.new(plan("a1 b1", [group("a1 b1", 3)])) fails :too_few_members("a1 b1")
}

test "a member that a group lists twice counts once" {
  _ = Rollout.new(plan("a1", [group("a1 a1", 1)]))
  expect Rollout.new(plan("a1", [group("a1 a1", 2)])) fails :too_few_members(_)
}

test "a report about a stranger is refused" {
  var change = Rollout.new(plan("a1"))
  change.report("a1", :healthy, at(0), at(0))
  expect change.report("b1", :healthy, at(0), at(0)) fails :member
}
