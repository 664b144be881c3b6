import rollout { Member, Plan, Policy, Rollout }
import ./helpers { at }

data Robot { line: Int, station: Int }
type Firmware = stable | beta

Robot is Shown {
  fn text(self) -> Text { "robot {@line}.{@station}" }
}

test "members and versions can be the user's own types, and are shown in the user's words" {
  robot = Robot { line: 1, station: 2 }
  var change = Rollout.new(Plan<Robot, Firmware> {
    members: [Member { id: robot, domain: "hall", version: :stable }],
    groups: [],
    target: :beta,
    policy: Policy { soak: 0s, tolerated_failures: 1 },
  })

  drain = change.next(at(0)).steps[0]
  expect "{drain.action}" == "drain robot 1.2"
  change.record(drain.id, :succeeded, at(1))
  change.record(change.next(at(1)).steps[0].id, :failed, at(2))
  expect "{change.failures[0]}" == "failed to update robot 1.2 to beta"
  expect "{change.next(at(2)).progress}" == "incomplete, without robot 1.2"
}
