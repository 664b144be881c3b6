// Gives each step a deadline, moves it on request, and finds the steps that have missed theirs.

part of rollout

fn Rollout.to_issue(self, node: NodeId, kind: Kind, now: Moment) -> Issued {
  Issued { node, kind, deadline: now + @policy.timeouts.of(kind) }
}

pub type ExtendError = has_result | timed_out(deadline: Moment)

ExtendError is Shown {
  fn text(self) -> Text {
    match self {
      :has_result => "the step already has its result"
      :timed_out(deadline) => "the step timed out at {deadline}"
    }
  }
}

// Gives a step that's in flight at least `length` from now, and returns the deadline that's then in
// force. The call has to come before the step's deadline.
pub fn Rollout.extend_deadline(edit self, id: StepId, now: Moment, length: Duration) -> Moment
    fails NotFound | ExtendError {
  // It's granted for just the steps that are in flight and haven't timed out.
  claim succeeds
    == ((old @fleet).is_running(Int(id))
      and now < (old @fleet.steps)[Int(id)].deadline
      and not (old @overdue).has(Int(id)))
  claim if fails { identical(self, old self) }

  // It changes that step's deadline to the one that it returns, and changes nothing else.
  claim if succeeds {
    result == max((old @fleet.steps)[Int(id)].deadline, now + length)
      and @fleet.only_moves_deadline(old @fleet, Int(id), result)
      and identical(self, Rollout { ..old self, fleet: @fleet })
  }

  step = Int(id)
  if not 0 <= step < @fleet.steps.size { fail NotFound.step }
  if not @fleet.is_in_flight(step) { fail ExtendError.has_result }

  // A late step has timed out even if `next` hasn't seen it, or asking less often would save it.
  deadline = @fleet.steps[step].deadline
  if now >= deadline or @overdue.has(step) { fail ExtendError.timed_out(deadline) }

  @fleet.extend_deadline(step, now + length)
  @fleet.steps[step].deadline
}

// An alarm for each step in flight that hasn't timed out, at or before its deadline. It's kept so
// that a batch of results takes only one search for those steps. It holds until another step is
// issued, which `step_count` shows, so the code that issues steps needn't know about it.
type AlarmCache { alarms: Alarms, step_count: Size }

// Marks each step that's late as timed out, and lists its failure.
fn Rollout.note_timeouts(edit self, now: Moment) {
  claim identical(@fleet, old @fleet) and @visit == old @visit and @keeps_watch(old self)
  claim @has_noted_timeouts(old self, now) and @failures.size == @end_of_timeouts(old self)
  claim if (old self).is_rollback_on_time(now) { @counts_nothing_since(old self) }
  claim @only_turns_for_timeout(old self)

  var alarms = @take_alarms()
  steps = @late_steps(edit alarms, now)
  for at, step in steps {
    invariant every other: Size {
      @overdue.has(other) == ((old @overdue).has(other) or steps[..at].has(other))
    }

    invariant @failures.size == @end_of_timeouts(old self) and @overdue.size >= old @overdue.size
    invariant every n in old @failures.size..@failures.size { @failures[n] is :timed_out(_) }
    invariant if (old self).is_rollback_on_time(now) { @counts_nothing_since(old self) }
    invariant @only_turns_for_timeout(old self)

    @note_timeout(step)
  }

  @alarm_cache = AlarmCache { alarms, step_count: @fleet.steps.size }
}

// A step that times out stays in flight. It may still be running, and would collide with another.
fn Rollout.note_timeout(edit self, step: Size) {
  proved require @fleet.is_running(step)
  claim @only_turns_for_timeout(old self)

  if @overdue.has(step) { return }
  @overdue.add(step)
  @add_failure(:timed_out(@action(step)), @response_to(step))
}

// Takes the alarms out of the cache if they still hold, and otherwise sets new ones.
fn Rollout.take_alarms(edit self) -> Alarms {
  claim @is_covered_by(result) and identical(self, Rollout { ..old self, alarm_cache: none })

  if @alarm_cache.take() is some(cache) and cache.step_count == @fleet.steps.size {
    return take cache.alarms
  }

  steps = @steps_in_flight().filter(step => not @overdue.has(step))
  Alarms.new(steps.map(step => Alarm { time: @fleet.steps[step].deadline, step }))
}

// Uses up the alarms that are due, and returns the late steps among them in the order that they
// timed out. A step that has been given more time gets a new alarm.
fn Rollout.late_steps(self, edit alarms: Alarms, now: Moment) -> List<Size> {
  proved require @is_covered_by(alarms)
  claim every step in result {
    @fleet.is_running(step) and @fleet.steps[step].deadline <= now
  }

  claim every id, step in @fleet.steps {
    if @fleet.is_running(id) and not @overdue.has(id) {
      if step.deadline <= now { result.has(id) } else { alarms.rings_by(id, step.deadline) }
    }
  }

  var late = List<Size>()
  while alarms.pop_due(now) is some(step) {
    invariant every id, issued in @fleet.steps {
      if @fleet.is_running(id) and not @overdue.has(id) {
        late.has(id) or alarms.rings_by(id, issued.deadline)
      }
    }

    if not @fleet.is_in_flight(step) { continue }
    deadline = @fleet.steps[step].deadline
    if deadline <= now { late.push(step) } else { alarms.add(Alarm { time: deadline, step }) }
  }

  late.sorted_by(step => (@fleet.steps[step].deadline, step))
}
