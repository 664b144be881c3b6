// Gives a slow step more time.

part of rollout

pub type ExtendError = has_result | timed_out(deadline: Moment)

ExtendError is Shown {
  fn text(self) -> Text {
    match self {
      :has_result => "the step already has its result"
      :timed_out(deadline) => "the step timed out at {deadline}"
    }
  }
}

// Gives a step that's in flight at least `length` from now, and returns the deadline that's then in
// force. The call has to come before the step's deadline.
pub fn Rollout.extend_deadline(edit self, id: StepId, now: Moment, length: Duration) -> Moment
    fails NotFound | ExtendError {
  // It's granted for just the steps that are in flight and haven't timed out.
  claim succeeds
    == ((old @fleet).is_running(Int(id))
      and now < (old @fleet.steps)[Int(id)].deadline
      and not (old @overdue).has(Int(id)))
  claim if fails { identical(self, old self) }

  // It changes that step's deadline to the one that it returns, and changes nothing else.
  claim if succeeds {
    result == max((old @fleet.steps)[Int(id)].deadline, now + length)
      and @fleet.only_moves_deadline(old @fleet, Int(id), result)
      and identical(self, Rollout { ..old self, fleet: @fleet })
  }

  step = Int(id)
  if not 0 <= step < @fleet.steps.size { fail NotFound.step }
  if not @fleet.is_in_flight(step) { fail ExtendError.has_result }

  // A late step has timed out even if `next` hasn't seen it, or asking less often would save it.
  deadline = @fleet.steps[step].deadline
  if now >= deadline or @overdue.has(step) { fail ExtendError.timed_out(deadline) }

  @fleet.extend_deadline(step, now + length)
  @fleet.steps[step].deadline
}
