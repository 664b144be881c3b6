// Updates large fleets of several shapes and then rolls them back, and prints how long each took.

import rollout { Group, Member, Plan, Policy, Progress, Rollout }

data Shape { name: Text, size: Size, domains: Size, spare: Size, policy: Policy }

// The members are in shards of five that each have `spare` to spare, and all are in one more group.
fn plan_for(shape: Shape) -> Plan<Int, Int> {
  ids = List.filled_by(shape.size, id => Int(id))
  var groups = List<Group<Int>>()
  groups.push(Group { name: "all", members: ids, required: shape.size * 9 / 10 })
  for shard in ids.chunks(5) {
    groups.push(Group { name: "{shard[0]}", members: copy shard, required: 5 - shape.spare })
  }

  members = ids.map(id => Member { id, domain: "{id % shape.domains}", version: 1 })
  Plan { members, groups, target: 2, policy: shape.policy }
}

fn probe_all(edit change: Rollout<Int, Int>, shape: Shape, now: Moment) {
  for id in 0..shape.size { change.report(id, :healthy, now, now) }
}

fn run_to_end(edit change: Rollout<Int, Int>, shape: Shape, edit now: Moment) -> Progress<Int> {
  loop {
    decision = change.next(now)
    if decision.progress is not :under_way { return decision.progress }
    if decision.steps.is_empty() {
      now = decision.wake_at else panic("it's stuck")
      if shape.policy.max_report_age is not none { probe_all(edit change, shape, now) }
    }

    for step in decision.steps {
      change.record(step.id, :succeeded, now)
      if step.action is :verify(member, _) { change.report(member, :healthy, now, now) }
      if step.action is :add(id, _, _) { change.report_temporary(id, :healthy, now, now) }
    }
  }
}

fn main() {
  for shape in [
    Shape { name: "wide", size: 100_000, domains: 5, spare: 1, policy: Policy {} },
    Shape {
      name: "probed when woken",
      size: 100_000,
      domains: 5,
      spare: 1,
      policy: Policy { max_report_age: 1m },
    },
    Shape { name: "surging", size: 100_000, domains: 5, spare: 0, policy: Policy { surge: 1000 } },
    Shape { name: "a domain each", size: 100_000, domains: 100_000, spare: 1, policy: Policy {} },
    Shape {
      name: "one by one",
      size: 5000,
      domains: 5,
      spare: 1,
      policy: Policy { max_at_once: 1 },
    },
    Shape {
      name: "one by one, surging",
      size: 2000,
      domains: 5,
      spare: 0,
      policy: Policy { surge: 1 },
    },
    Shape {
      name: "a domain each, surging",
      size: 5000,
      domains: 5000,
      spare: 0,
      policy: Policy { surge: 1 },
    },
  ] {
    started = Clock.monotonic()
    var change = Rollout.new(plan_for(shape)), now = Moment.epoch()
    probe_all(edit change, shape, now)
    if run_to_end(edit change, shape, edit now) is not :updated { panic("it wasn't updated") }
    change.roll_back()
    if run_to_end(edit change, shape, edit now) is not :rolled_back {
      panic("it wasn't rolled back")
    }

    Console.print("{shape.name}, {shape.size} members: {Clock.monotonic() - started}")
  }
}
