// What a rollout tells its caller to do.

part of rollout

// A rollout numbers its steps from 0, and never uses a number twice.
pub type StepId = distinct Int

pub data Step<M: Owned, V: Owned> { id: StepId, action: Action<M, V>, deadline: Moment }

pub type Action<M: Owned, V: Owned> =
  // Take the member out of service.
  | drain(M)
  // Install the version on a member that's drained.
  | update(M, V)
  // Check that the member works on the version, and if so, put it back in service.
  | verify(M, V)
  // Create a member on the version, in the same groups as the one it's like, and put it in service.
  | add(temporary: Temporary, like: M, version: V)
  // Take the temporary member out of service and destroy it, or whatever a failed `add` left of it.
  | retire(Temporary)

// Returns the steps that are waiting for their results, oldest first.
pub fn Rollout.in_flight(self) -> List<Step<M, V>> {
  claim every step in result { @fleet.is_running(Int(step.id)) }
  claim every step in result { step.deadline == @fleet.steps[Int(step.id)].deadline }
  claim every id in 0..@fleet.steps.size {
    if @fleet.is_running(id) {
      any step in result { Int(step.id) == id }
    }
  }

  @steps_in_flight().map(step => @describe(step))
}

fn Rollout.steps_in_flight(self) -> List<Size> {
  claim every step: Size { result.has(step) == @fleet.is_running(step) }

  var steps = @fleet.live_temporaries.keys()
    .filter_map(number => @fleet.all_temporaries[number].condition.step)
  if @visit is some(visit) {
    steps.append(@domains[visit.domain].members.filter_map(member => @condition(member).step))
  }

  steps.sorted()
}

fn Rollout.describe(self, step: Size) -> Step<M, V> {
  Step { id: StepId(step), action: @action(step), deadline: @fleet.steps[step].deadline }
}

fn Rollout.action(self, step: Size) -> Action<M, V> {
  issued = @fleet.steps[step]
  match (issued.kind, issued.node) {
    (:drain, :member(at)) => :drain(@members[at].id)
    (:update, :member(at)) => :update(@members[at].id, @version_for(step, at))
    (:verify, :member(at)) => :verify(@members[at].id, @version_for(step, at))
    // It gets the version that's known to work, so a rollback never has to change it.
    (:add, :temporary(number)) => {
      like = @members[@tracked_temporaries[number].like]
      :add(Temporary(number), like.id, like.original)
    }
    (:retire, :temporary(number)) => :retire(Temporary(number))
    else => panic("each kind of step is for just one kind of member")
  }
}
