import rollout { Member, Plan, Policy, Rollout, StepId, Temporary }
import ./helpers { at, group, plan }

data Robot { line: Int, station: Int }
type Firmware = stable | beta

Robot is Shown {
  fn text(self) -> Text { "robot {@line}.{@station}" }
}

test "members and versions can be the user's own types, and are shown in the user's words" {
  robot = Robot { line: 1, station: 2 }
  var change = Rollout.new(Plan<Robot, Firmware> {
    members: [Member { id: robot, domain: "hall", version: :stable }],
    groups: [],
    target: :beta,
    policy: Policy { soak: 0s, tolerated_failures: 1 },
  })

  drain = change.next(at(0)).steps[0]
  expect "{drain.action}" == "drain robot 1.2"
  change.record(drain.id, :succeeded, at(1))
  change.record(change.next(at(1)).steps[0].id, :failed, at(2))
  expect "{change.failures[0]}" == "failed to update robot 1.2 to beta"
  expect "{change.next(at(2)).progress}" == "incomplete, without robot 1.2"
}

fn refusal(fleet: Plan<Text, Int>) -> Text {
  _ = Rollout.new(fleet) catch e { return "{e}" }
  "accepted"
}

test "a refused plan says what its mistake is" {
  expect refusal(plan("a b a")) == "members[2] has the same id as an earlier member"
  expect refusal(plan("a b", [group("a", 1, name: "g"), group("b", 1, name: "g")]))
    == "there are two groups named g"
  expect refusal(plan("a b", [group("a c", 1, name: "g")]))
    == "members[1] of group g isn't in the fleet"
  expect refusal(plan("a b", [group("a b", 3, name: "g")]))
    == "group g requires more members than it has"
}

test "a call that names an unknown member, temporary member or step says which it was" {
  var change = Rollout.new(plan("a b")), refusals = List<Text>()
  change.retry("c") catch e { refusals.push("{e}") }
  change.report_temporary(Temporary(0), :healthy, at(0), at(0)) catch e { refusals.push("{e}") }
  change.record(StepId(0), :succeeded, at(0)) catch e { refusals.push("{e}") }
  expect refusals == [
    "the rollout has no such member",
    "the rollout has no such temporary",
    "the rollout has no such step",
  ]
}
