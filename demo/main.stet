// Upgrades a pretend database of two shards from version 15 to 16. The new version turns out not to
// work on the last replica, so the rollout puts everything back.

import rollout { Action, Group, Member, Outcome, Plan, Policy, Rollout }

fn plan() -> Plan<Text, Int> {
  Plan {
    members: [
      Member { id: "db1", domain: "east", version: 15 },
      Member { id: "db2", domain: "east", version: 15 },
      Member { id: "db3", domain: "west", version: 15 },
    ],
    groups: [
      Group { name: "orders", members: ["db1", "db2", "db3"], required: 2 },
      Group { name: "billing", members: ["db2", "db3"], required: 2 },
    ],
    target: 16,
    policy: Policy { surge: 1, soak: 10m },
  }
}

// A real program would start the work here, and record the result when it ends.
fn carry_out(action: Action<Text, Int>) -> Outcome {
  if action == :verify("db3", 16) { :failed } else { :succeeded }
}

fn main() {
  fleet = plan()
  var change = Rollout.new(fleet), now = Moment.epoch()
  loop {
    // A real program would probe each member, and pass the time that the probe began as `seen_at`.
    for member in fleet.members { change.report(member.id, :healthy, seen_at: now, now: now) }
    for id in change.temporaries() {
      change.report_temporary(id, :healthy, seen_at: now, now: now)
    }

    decision = change.next(now)
    if decision.progress is not :under_way {
      Console.print("The end: {decision.progress}")
      return
    }

    if decision.steps.is_empty() {
      for blocker in decision.blockers { Console.print("  {blocker}") }
      now = decision.wake_at else (now + 1m)
    }

    for step in decision.steps {
      outcome = carry_out(step.action)
      Console.print("{step.action}: {outcome}")
      now += 1m
      change.record(step.id, outcome, now)
    }
  }
}
