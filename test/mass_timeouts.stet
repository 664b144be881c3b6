// Has 100,000 steps fail or time out, each with a deadline of its own, and checks that they're
// listed in order and that the calls take seconds at most.

import rollout { Failure, Policy, Rollout }
import ./fleets { plain_plan }

const size = 100_000

// What happens just before each deadline, from the first to the last.
type Event = nothing | own_failure | late_result | ill_health

fn time_steps(event: Event) -> Duration {
  policy = Policy { tolerated_failures: size / 2 }
  var change = Rollout.new(plain_plan(size, domains: 1, policy: policy))
  start = Moment.epoch()

  // The step that was issued last is the first to be late.
  steps = change.next(start).steps.reversed()
  for at, step in steps { _ = change.extend_deadline(step.id, start, 2h + at * 1s) }

  started = Clock.monotonic()
  for at, step in steps {
    now = start + 2h + at * 1s - 1ms
    match event {
      :nothing => {}
      :own_failure => change.record(step.id, :failed, now)
      :late_result => if at > 0 { change.record(steps[at - 1].id, :failed, now) }
      :ill_health => change.report(at, :unhealthy, now, now)
    }
  }

  _ = change.next(start + 100h)
  elapsed = Clock.monotonic() - started

  for at, step in steps {
    expected: Failure<Int, Int> = if event is :own_failure {
      :step_failed(step.action)
    } else {
      :timed_out(step.action)
    }

    if change.failures[at] != expected { panic("the failures are out of order") }
  }

  if change.failures.size != size { panic("there are too many failures") }
  if change.is_paused or not change.is_rolling_back() { panic("it isn't rolling back") }
  elapsed
}

fn main() {
  for event in Event.all {
    elapsed = time_steps(event)
    Console.print("{size} steps, with {event.name} before each deadline: {elapsed}")
    if elapsed > 5s { panic("the calls took too long") }
  }
}
