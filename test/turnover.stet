// Makes a thousand changes to a large fleet in the middle of its rollout, and checks that they take
// seconds at most, even with a decision after each.

import rollout { Group, Member, Plan, Progress, Rollout }

const size = 100_000

// The members are in shards of five, and all are in one more group.
fn plan_for(domains: Size) -> Plan<Int, Int> {
  ids = List.filled_by(size, id => Int(id))
  var groups = List<Group<Int>>()
  groups.push(Group { name: "all", members: ids, required: size * 9 / 10 })
  for shard in ids.chunks(5) {
    groups.push(Group { name: "{shard[0]}", members: copy shard, required: 4 })
  }

  members = ids.map(id => Member { id, domain: "{id % domains}", version: 1 })
  Plan { members, groups, target: 2 }
}

// Has every step succeed until there are none, and returns when to ask again.
fn work(edit change: Rollout<Int, Int>, now: Moment) -> Moment? {
  loop {
    decision = change.next(now)
    if decision.steps.is_empty() { return decision.wake_at }
    for step in decision.steps {
      change.record(step.id, :succeeded, now)
      if step.action is :verify(member, _) { change.report(member, :healthy, now, now) }
    }
  }
}

fn finish(edit change: Rollout<Int, Int>, edit now: Moment) -> Progress<Int> {
  while work(edit change, now) is some(time) { now = time }
  change.next(now).progress
}

// Each member in turn is set aside, brought back, removed and replaced. Half of the replacements
// are in a new domain.
fn make_call(edit change: Rollout<Int, Int>, number: Size, domains: Size, now: Moment) {
  id = number / 4 * 397
  match number % 4 {
    0 => change.set_aside(id)
    1 => change.bring_back(id)
    2 => change.remove(id)
    else => {
      domain = if id % 2 == 0 { "{id % domains}" } else { "new {id}" }
      change.join(Member { id, domain, version: 1 }, ["all", "{id - id % 5}"], now)
      change.report(id, :healthy, now, now)
    }
  }
}

fn main() {
  for domains in [1, 5, size] {
    var change = Rollout.new(plan_for(domains)), now = Moment.epoch()
    for id in 0..size { change.report(id, :healthy, now, now) }
    _ = work(edit change, now)

    // It's paused, so that no member has a step in flight when it's removed.
    change.pause()
    var calls = 0s, decisions = 0s
    for number in 0..1000 {
      started = Clock.monotonic()
      make_call(edit change, number, domains, now)
      called = Clock.monotonic()
      _ = change.next(now)
      calls += called - started
      decisions += Clock.monotonic() - called
    }

    Console.print("{size} members in {domains} domains: {calls}, and {decisions} to decide")
    if calls > 5s { panic("the calls took too long") }

    change.resume()
    if finish(edit change, edit now) is not :updated { panic("it wasn't updated") }
    change.roll_back()
    if finish(edit change, edit now) is not :rolled_back { panic("it wasn't rolled back") }
  }
}
