// Has every update in a large fleet fail and be retried, and checks that the rollout then takes
// about as long as one with no failures.

import rollout { Member, Plan, Policy, Rollout }

const size = 100_000

fn time_rollout(domains: Size, is_retried: Bool) -> Duration {
  started = Clock.monotonic()
  members = List.filled_by(size, id => Member { id: Int(id), domain: "{id % domains}", version: 1 })
  policy = Policy { soak: 0s, tolerated_failures: size }
  var change = Rollout.new(Plan { members, groups: [], target: 2, policy })
  if is_retried {
    run_to_end(edit change, fails_updates: true)
    for id in 0..size { change.retry(id) }
  }

  run_to_end(edit change, fails_updates: false)
  if change.next(Moment.epoch()).progress is not :updated { panic("it wasn't updated") }
  Clock.monotonic() - started
}

fn run_to_end(edit change: Rollout<Int, Int>, fails_updates: Bool) {
  now = Moment.epoch()
  loop {
    steps = change.next(now).steps
    if steps.is_empty() { return }
    for step in steps {
      has_failed = fails_updates and step.action is :update(_, _)
      change.record(step.id, if has_failed { :failed } else { :succeeded }, now)
      if step.action is :verify(member, _) { change.report(member, :healthy, now, now) }
    }
  }
}

fn main() {
  // Neighbors are in different domains, so the retries take the domains in turn.
  for domains in [1, 3, 100] {
    plain = time_rollout(domains, is_retried: false)
    retried = time_rollout(domains, is_retried: true)
    Console.print("{size} members in {domains} domains: {plain}, or {retried} with retries")

    // There are under twice as many steps. The rest of the margin is for a busy machine.
    if retried > plain * 20 + 2s { panic("the retries took too long") }
  }
}
