// What counts as a failure, and what a rollout does when there are too many.

part of rollout

pub type Failure<M: Owned, V: Owned> =
  | step_failed(Action<M, V>)
  | timed_out(Action<M, V>)
  // A changed member was reported unhealthy before its domain had finished soaking.
  | turned_unhealthy(M)
  | temporary_unhealthy(Temporary)

// Issues nothing new until `resume`. Results and reports are still recorded.
pub fn Rollout.pause(edit self) {
  claim @is_paused

  @is_paused = true
}

// The failures so far still count, so if they caused the pause, one more causes another.
pub fn Rollout.resume(edit self) { @is_paused = false }

// Changes a member that failed once more, and does nothing to one that didn't. If the rollout has
// left its domain, it goes back there at the latest when the current one is finished, or is stalled
// while the member could be changed.
pub fn Rollout.retry(edit self, member: M) fails NotFound {
  claim fails == not (old @positions).has(member)

  position = @position_of(member)
  if not @members[position].has_failed { return }
  @members[position].has_failed = false
  @members[position].change_afresh()
  if not @members[position].is_set_aside { @visit_next(@members[position].domain) }
}

fn Rollout.note_failure(edit self, take failure: Failure<M, V>, response: Response) {
  @failures.push(failure)
  @counted_failures += 1
  if @counted_failures <= @policy.tolerated_failures { return }
  if response is :roll_back and not @is_rolling_back() { @roll_back() } else { @pause() }
}

fn Rollout.note_failure_of(edit self, step: Size, take failure: Failure<M, V>) {
  claim identical(@failures, old @failures + [old failure]) and identical(@overdue, old @overdue)

  if @is_superseded(step) {
    // The steps that were in flight when a rollback began may well fail too, and mustn't stop it.
    @failures.push(failure)
  } else if @fleet.steps[step].node is :temporary(_) {
    // This says nothing about the target version, so a rollback wouldn't help.
    @note_failure(failure, :pause)
  } else {
    @note_failure(failure, @policy.on_failure)
  }
}

fn Rollout.note_failed_step(edit self, step: Size) {
  match @fleet.steps[step].node {
    :temporary(number) => @tracked_temporaries[number].has_failed = true
    :member(at) => if not @is_superseded(step) {
      @members[at].has_failed = true
      @members[at].was_interrupted = true
    }
  }

  // If it timed out first, it has been counted already.
  if not @overdue.has(step) { @note_failure_of(step, :step_failed(@action(step))) }
}

fn Rollout.note_timeouts(edit self, now: Moment) {
  claim identical(@fleet, old @fleet) and @visit == old @visit and @keeps_watch(old self)
  claim @has_noted_timeouts(old self, now) and @failures.size == @end_of_timeouts(old self)
  claim if (old self).is_rollback_on_time(now) { @counts_nothing_since(old self) }
  claim @only_turns_for_timeout(old self)

  var alarms = @alarms.take() else @new_alarms()
  steps = @late_steps(edit alarms, now)
  for at, step in steps {
    invariant every other: Size {
      @overdue.has(other) == ((old @overdue).has(other) or steps[..at].has(other))
    }

    invariant @failures.size == @end_of_timeouts(old self) and @overdue.size >= old @overdue.size
    invariant every n in old @failures.size..@failures.size { @failures[n] is :timed_out(_) }
    invariant if (old self).is_rollback_on_time(now) { @counts_nothing_since(old self) }
    invariant @only_turns_for_timeout(old self)

    @note_timeout(step)
  }

  @alarms = alarms
}

fn Rollout.new_alarms(self) -> Alarms {
  claim @is_covered_by(result)

  steps = @steps_in_flight().filter(step => not @overdue.has(step))
  Alarms.new(steps.map(step => Alarm { time: @fleet.steps[step].deadline, step }))
}

// Uses up the alarms that are due, and returns the late steps among them in the order that they
// timed out. A step that has been given more time gets a new alarm.
fn Rollout.late_steps(self, edit alarms: Alarms, now: Moment) -> List<Size> {
  proved require @is_covered_by(alarms)
  claim every step in result {
    @fleet.is_running(step) and @fleet.steps[step].deadline <= now
  }

  claim every id, step in @fleet.steps {
    if @fleet.is_running(id) and not @overdue.has(id) {
      if step.deadline <= now { result.has(id) } else { alarms.rings_by(id, step.deadline) }
    }
  }

  var late = List<Size>()
  while alarms.pop_due(now) is some(step) {
    invariant every id, issued in @fleet.steps {
      if @fleet.is_running(id) and not @overdue.has(id) {
        late.has(id) or alarms.rings_by(id, issued.deadline)
      }
    }

    if not @fleet.is_in_flight(step) { continue }
    deadline = @fleet.steps[step].deadline
    if deadline <= now { late.push(step) } else { alarms.add(Alarm { time: deadline, step }) }
  }

  late.sorted_by(step => (@fleet.steps[step].deadline, step))
}

// A step that times out stays in flight. It may still be running, and would collide with another.
fn Rollout.note_timeout(edit self, step: Size) {
  proved require @fleet.is_running(step)
  claim @only_turns_for_timeout(old self)

  if @overdue.has(step) { return }
  @overdue.add(step)
  @note_failure_of(step, :timed_out(@action(step)))
}

// This runs on each report, so that a lapse counts even if it's over before the next decision.
// Silence starts the soak again, but only ill health is a failure.
fn Rollout.note_lapse(edit self, member: Size, has_lapsed: Bool, was_silent: Bool) {
  if not @members[member].is_watched or @stage(member) is not :settling | :done { return }
  if has_lapsed or was_silent or @stage(member) is :settling { @set_soak(:not_started) }
  if has_lapsed {
    @members[member].has_failed = true
    @note_failure(:turned_unhealthy(@members[member].id), @policy.on_failure)
  }
}

// Returns the members that aren't in service on the right version, and those that failed and
// haven't recovered.
fn Rollout.left_behind(self) -> List<M> {
  claim if result.is_empty() { @is_all_on_goal() }

  var left = List<M>()
  for at, member in @members {
    if @is_removed(at) { continue }
    state = @condition(at)
    is_working = if member.has_failed { state.is_available() } else { state.service is :serving }
    if not (is_working and @runs_goal(at)) { left.push(member.id) }
  }

  left
}
