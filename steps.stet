// What a rollout tells its caller to do.

part of rollout

// A rollout numbers its steps from 0, and never uses a number twice.
pub type StepId = distinct Int

pub data Step<M: Owned, V: Owned> { id: StepId, action: Action<M, V>, deadline: Moment }

pub type Action<M: Owned, V: Owned> =
  // Take the member out of service.
  | drain(M)
  // Install the version on a member that's drained.
  | update(M, V)
  // Check that the member works on the version, and if so, put it back in service.
  | verify(M, V)

// Returns the steps that are waiting for their results, oldest first.
pub fn Rollout.in_flight(self) -> List<Step<M, V>> {
  @steps_in_flight().map(step => @describe(step))
}

fn Rollout.steps_in_flight(self) -> List<Size> {
  visit = @visit else return []
  @domains[visit.domain].members.filter_map(member => @condition(member).step).sorted()
}

fn Rollout.describe(self, step: Size) -> Step<M, V> {
  issued = @fleet.steps[step]
  id = @members[issued.node].id
  action: Action<M, V> = match issued.kind {
    :drain => :drain(id)
    :update => :update(id, @version_for(step))
    :verify => :verify(id, @version_for(step))
  }

  Step { id: StepId(step), action, deadline: issued.deadline }
}

// Starts a step if the fleet finds it safe, and says whether it did.
fn Rollout.start(edit self, node: Size, kind: Kind, now: Moment) -> Bool {
  @fleet.start(Issued { node, kind, deadline: now + @policy.timeouts.of(kind) })
}
