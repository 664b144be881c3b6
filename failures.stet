// What counts as a failure, and what a rollout does when there are too many.

part of rollout

pub type Failure<M: Owned, V: Owned> =
  | step_failed(Action<M, V>)
  | timed_out(Action<M, V>)
  // A changed member was reported unhealthy before its domain had finished soaking.
  | turned_unhealthy(M)
  | temporary_unhealthy(Temporary)

// Issues nothing new until `resume`. Results and reports are still recorded.
pub fn Rollout.pause(edit self) {
  claim @is_paused

  @is_paused = true
}

// The failures so far still count, so if they caused the pause, one more causes another.
pub fn Rollout.resume(edit self) { @is_paused = false }

// Changes a member that failed once more, and does nothing to one that didn't. If the rollout has
// left its domain, it goes back there at the latest when the current one is finished, or is stalled
// while the member could be changed.
pub fn Rollout.retry(edit self, member: M) fails NotFound {
  claim fails == not (old @positions).has(member)

  position = @position_of(member)
  if not @members[position].has_failed { return }
  @members[position].has_failed = false
  @members[position].change_afresh()
  if not @members[position].is_set_aside { @visit_next(@members[position].domain) }
}

// Lists a failure, and responds if that makes too many. One with no response doesn't count.
fn Rollout.add_failure(edit self, take failure: Failure<M, V>, response: Response?) {
  claim identical(@failures, old @failures + [old failure]) and identical(@overdue, old @overdue)

  @failures.push(failure)
  if response is none { return }
  @counted_failures += 1
  if @counted_failures <= @policy.tolerated_failures { return }
  if response == :roll_back and not @is_rolling_back() { @roll_back() } else { @pause() }
}

// What to do if this step's failure or timeout is one too many.
fn Rollout.response_to(self, step: Size) -> Response? {
  // The steps that were in flight when a rollback began may well fail too, and mustn't stop it.
  if @is_superseded(step) { return none }

  // A temporary member's step says nothing about the target version, so a rollback wouldn't help.
  if @fleet.steps[step].node is :temporary(_) { :pause } else { @policy.on_failure }
}

// Marks the step's member as failed, unless a rollback has since taken that member over.
fn Rollout.mark_member_failed(edit self, step: Size) {
  match @fleet.steps[step].node {
    :temporary(number) => @tracked_temporaries[number].has_failed = true
    :member(at) => if not @is_superseded(step) {
      @members[at].has_failed = true
      @members[at].was_interrupted = true
    }
  }
}

// This runs on each report, so that a lapse counts even if it's over before the next decision.
// Silence starts the soak again, but only ill health is a failure.
fn Rollout.note_lapse(edit self, member: Size, has_lapsed: Bool, was_silent: Bool) {
  if not @members[member].is_watched or @stage(member) is not :settling | :done { return }
  if has_lapsed or was_silent or @stage(member) is :settling { @set_soak(:not_started) }
  if has_lapsed {
    @members[member].has_failed = true
    @add_failure(:turned_unhealthy(@members[member].id), @policy.on_failure)
  }
}
