// Changes who is in the fleet.

part of rollout

pub type RemoveError = step_in_flight(StepId) | too_few_members(group: Text)

RemoveError is Shown {
  fn text(self) -> Text {
    match self {
      :step_in_flight(id) => "the member's step {Int(id)} needs a result first"
      :too_few_members(group) => "group {group} would have fewer members than it requires"
    }
  }
}

// Takes a member that's gone for good out of the fleet, and frees its id.
pub fn Rollout.remove(edit self, member: M) fails NotFound | RemoveError {
  position = @position_of(member)
  if @condition(position).step is some(step) { fail RemoveError.step_in_flight(StepId(step)) }
  for group in @fleet.members[position].groups {
    if @groups[group].members.size <= @fleet.required[group] {
      fail RemoveError.too_few_members(@groups[group].name)
    }
  }

  // It stays in its domain's roster, since that still has to soak if the member was touched.
  for group in @fleet.members[position].groups {
    @groups[group].members.retain(other => other != position)
  }

  @positions.swap_remove(member)
  @members[position].is_set_aside = false
  @fleet.remove(position)
  @doubt_detour()
}

fn Rollout.is_removed(self, member: Size) -> Bool { @condition(member).service is :retired }
