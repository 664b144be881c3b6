// Rolls back a large fleet whose last domain is stuck behind a dead member, and checks that all the
// other members go back, in seconds at most.

import rollout { Group }
import ./fleets { Worker, plain_plan }

const size = 100_000

fn main() {
  for domains in [5, 1000] {
    // The dead member is on the target already, so no change would repair it.
    dead = size - 2
    var plan = plain_plan(size, domains)
    plan.members[dead].version = 2
    plan.groups.push(Group { name: "pair", members: [dead, size - 1], required: 1 })

    var worker = Worker.new(plan)
    worker.probe()
    _ = worker.run_to_rest()
    if worker.verified != size - 1 { panic("it wasn't updated") }

    started = Clock.monotonic()
    worker.verified = 0
    worker.change.report(dead, :unhealthy, worker.now, worker.now)
    worker.change.roll_back()
    _ = worker.run_to_rest()
    if worker.verified != size - 2 { panic("the wrong members went back") }

    elapsed = Clock.monotonic() - started
    Console.print("{size} members in {domains} domains: {elapsed}")
    if elapsed > 20s { panic("the rollback took too long") }
  }
}
