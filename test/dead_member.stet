// Rolls back a large fleet whose last domain is stuck behind a dead member, and checks that all the
// other members go back, in seconds at most.

import rollout { Group, Member, Plan, Rollout }

const size = 100_000

// Has every step succeed and every soak pass, and returns how many members were changed.
fn run_to_rest(edit change: Rollout<Int, Int>, edit now: Moment) -> Int {
  var changed = 0
  loop {
    decision = change.next(now)
    if decision.steps.is_empty() { now = decision.wake_at else return changed }
    for step in decision.steps {
      change.record(step.id, :succeeded, now)
      if step.action is :verify(member, _) {
        change.report(member, :healthy, now, now)
        changed += 1
      }
    }
  }
}

fn main() {
  for domains in [5, 1000] {
    // The dead member is on the target already, so no change would repair it.
    dead = size - 2
    members = List.filled_by(size, id => Member {
      id: Int(id),
      domain: "{id % domains}",
      version: if id == dead { 2 } else { 1 },
    })

    groups = [Group<Int> { name: "pair", members: [dead, size - 1], required: 1 }]
    var change = Rollout.new(Plan { members, groups, target: 2 }), now = Moment.epoch()
    for id in 0..size { change.report(id, :healthy, now, now) }
    if run_to_rest(edit change, edit now) != size - 1 { panic("it wasn't updated") }

    started = Clock.monotonic()
    change.report(dead, :unhealthy, now, now)
    change.roll_back()
    if run_to_rest(edit change, edit now) != size - 2 { panic("the wrong members went back") }

    elapsed = Clock.monotonic() - started
    Console.print("{size} members in {domains} domains: {elapsed}")
    if elapsed > 20s { panic("the rollback took too long") }
  }
}
