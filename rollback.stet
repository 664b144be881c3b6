// Turns a rollout around. A rollback only changes each member's goal and the order of the domains,
// so its steps pass the same checks as any others.

part of rollout

// Starts returning each changed member to the version that it had, from the current domain back to
// the first. It can't be undone, and doesn't end a pause.
pub fn Rollout.roll_back(edit self) {
  claim @first_rollback_step is not none

  if @is_rolling_back() { return }
  @first_rollback_step = @fleet.steps.size
  @counted_failures = 0
  @upcoming = List.filled_by(@domains.size, domain => domain)
  @reached.clear()
  if @visit is some(visit) { @reached.add(visit.domain) }

  // A member that joined with the target to roll back to has nothing to undo. If it turned
  // unhealthy it stays failed, or the same illness would count again and stop the rollback.
  for at in 0..@members.size {
    is_unchanged = @condition(at).service is :serving and @runs_goal(at)
    if not is_unchanged { @members[at].has_failed = false }
  }
}

pub fn Rollout.is_rolling_back(self) -> Bool { @first_rollback_step is not none }

fn Rollout.is_rollback_step(self, step: Size) -> Bool {
  @first_rollback_step is some(first) and step >= first
}

// Whether the step was heading for the target, and the rollout has since turned around.
fn Rollout.is_superseded(self, step: Size) -> Bool {
  @is_rolling_back() and not @is_rollback_step(step)
}

// The version that a member's step installs or checks.
fn Rollout.version_for(self, step: Size, member: Size) -> V {
  if @is_rollback_step(step) { @members[member].original } else { @target }
}

fn Rollout.runs_goal(self, member: Size) -> Bool {
  version = @members[member].version else return false
  if @is_rolling_back() { version == @members[member].original } else { version == @target }
}
