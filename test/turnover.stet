// Makes a thousand changes to a large fleet in the middle of its rollout, and checks that they take
// seconds at most, even with a decision after each.

import rollout { Member, Rollout }
import ./fleets { Worker, sharded_plan }

const size = 100_000

// Each member in turn is set aside, brought back, removed and replaced. Half of the replacements
// are in a new domain.
fn make_call(edit change: Rollout<Int, Int>, number: Size, domains: Size, now: Moment) {
  id = number / 4 * 397
  match number % 4 {
    0 => change.set_aside(id)
    1 => change.bring_back(id)
    2 => change.remove(id)
    else => {
      domain = if id % 2 == 0 { "{id % domains}" } else { "new {id}" }
      change.join(Member { id, domain, version: 1 }, ["all", "{id - id % 5}"], now)
      change.report(id, :healthy, now, now)
    }
  }
}

fn main() {
  for domains in [1, 5, size] {
    var worker = Worker.new(sharded_plan(size, domains))
    worker.probe()
    _ = worker.work()

    // It's paused, so that no member has a step in flight when it's removed.
    worker.change.pause()
    var calls = 0s, decisions = 0s
    for number in 0..1000 {
      started = Clock.monotonic()
      make_call(edit worker.change, number, domains, worker.now)
      called = Clock.monotonic()
      _ = worker.change.next(worker.now)
      calls += called - started
      decisions += Clock.monotonic() - called
    }

    Console.print("{size} members in {domains} domains: {calls}, and {decisions} to decide")
    if calls > 5s { panic("the calls took too long") }

    worker.change.resume()
    if worker.run_to_rest() is not :updated { panic("it wasn't updated") }
    worker.change.roll_back()
    if worker.run_to_rest() is not :rolled_back { panic("it wasn't rolled back") }
  }
}
