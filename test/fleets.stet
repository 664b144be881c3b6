// Builds large fleets and carries out their steps, for the scripts in this folder.

import rollout { Decision, Group, Member, Plan, Policy, Progress, Rollout }

// A rollout from version 1 to version 2, with no groups. The members' ids count up from 0, and
// neighbors are in different domains.
pub fn plain_plan(size: Size, domains: Size, policy: Policy = Policy {}) -> Plan<Int, Int> {
  members = List.filled_by(size, id => Member { id: Int(id), domain: "{id % domains}", version: 1 })
  Plan { members, groups: [], target: 2, policy }
}

// The members are in shards of five that each have `spare` to spare, and all are in one more group.
// A shard is named by its first id.
pub fn sharded_plan(
  size: Size,
  domains: Size,
  spare: Size = 1,
  policy: Policy = Policy {},
) -> Plan<Int, Int> {
  var plan = plain_plan(size, domains, policy)
  ids = List.filled_by(size, id => Int(id))
  plan.groups.push(Group { name: "all", members: ids, required: size * 9 / 10 })
  for shard in ids.chunks(5) {
    plan.groups.push(Group { name: "{shard[0]}", members: copy shard, required: 5 - spare })
  }

  plan
}

// Carries out a rollout's steps at once, and reports each member healthy as it goes into service.
pub data Worker {
  change: Rollout<Int, Int>,
  size: Size,
  now: Moment = Moment.epoch(),
  // All other kinds of step always succeed.
  fails_updates: Bool = false,
  probes_when_woken: Bool = false,
  // How many verifications it has done.
  verified: Int = 0,
}

pub fn Worker.new(plan: Plan<Int, Int>) -> Worker {
  Worker { change: Rollout.new(plan), size: plan.members.size }
}

// Reports every member of the plan healthy.
pub fn Worker.probe(edit self) {
  for id in 0..@size { @change.report(id, :healthy, @now, @now) }
}

// Asks for steps and carries them out, and returns the first decision that has none.
pub fn Worker.work(edit self) -> Decision<Int, Int> {
  loop {
    decision = @change.next(@now)
    if decision.steps.is_empty() { return decision }
    for step in decision.steps {
      has_failed = @fails_updates and step.action is :update(_, _)
      @change.record(step.id, if has_failed { :failed } else { :succeeded }, @now)
      if step.action is :add(id, _, _) { @change.report_temporary(id, :healthy, @now, @now) }
      if step.action is :verify(member, _) {
        @change.report(member, :healthy, @now, @now)
        @verified += 1
      }
    }
  }
}

// Works and waits out each soak, until the rollout has ended or can go no further.
pub fn Worker.run_to_rest(edit self) -> Progress<Int> {
  loop {
    decision = @work()
    @now = decision.wake_at else return decision.progress
    if @probes_when_woken { @probe() }
  }
}
