// Has every drain in a large fleet ask for more time, again and again, and checks that the calls
// take seconds at most and that only the one which stops asking times out.

import rollout { Rollout }
import ./fleets { plain_plan }

const size = 100_000
const rounds = 20

fn main() {
  var change = Rollout.new(plain_plan(size, domains: 1)), now = Moment.epoch()
  steps = change.next(now).steps
  if steps.size != size { panic("they weren't all drained at once") }

  var calls = 0s
  for _ in 0..rounds {
    now += 10m
    started = Clock.monotonic()
    for step in steps[1..] { _ = change.extend_deadline(step.id, now, 30m) }

    calls += Clock.monotonic() - started
    _ = change.next(now)
  }

  Console.print("{size} steps, given more time {rounds} times each: {calls}")
  if calls > 5s { panic("the calls took too long") }
  if change.failures != [:timed_out(steps[0].action)] { panic("the wrong steps timed out") }
  if change.next(now).wake_at != now + 30m { panic("it's woken at the wrong time") }
}
