// Has every update in a large fleet fail and be retried, and checks that the rollout then takes
// about as long as one with no failures.

import rollout { Policy }
import ./fleets { Worker, plain_plan }

const size = 100_000

fn time_rollout(domains: Size, is_retried: Bool) -> Duration {
  started = Clock.monotonic()
  var worker = Worker.new(plain_plan(size, domains, Policy { soak: 0s, tolerated_failures: size }))
  if is_retried {
    worker.fails_updates = true
    _ = worker.work()
    for id in 0..size { worker.change.retry(id) }
    worker.fails_updates = false
  }

  if worker.work().progress is not :updated { panic("it wasn't updated") }
  Clock.monotonic() - started
}

fn main() {
  // Neighbors are in different domains, so the retries take the domains in turn.
  for domains in [1, 3, 100] {
    plain = time_rollout(domains, is_retried: false)
    retried = time_rollout(domains, is_retried: true)
    Console.print("{size} members in {domains} domains: {plain}, or {retried} with retries")

    // There are under twice as many steps. The rest of the margin is for a busy machine.
    if retried > plain * 20 + 2s { panic("the retries took too long") }
  }
}
