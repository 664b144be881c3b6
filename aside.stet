// Lets a member sit out of a rollout, while it still counts for its groups.

part of rollout

// Gives the member no new step, and stops waiting for it. A step that's in flight stays so.
pub fn Rollout.set_aside(edit self, member: M) fails NotFound {
  claim fails == not (old @positions).has(member)
  claim if fails or (old self).has_set_aside(member) { identical(self, old self) }
  claim @only_marks(old self, member, true) and @keeps_course(old self)

  position = @position_of(member)
  if @members[position].is_set_aside { return }
  @commit_to_soak()
  edit tracked = @members[position]
  tracked.is_set_aside = true

  // Nobody will see it through its soak, so what was done to it can't be trusted.
  if tracked.is_watched {
    tracked.change_afresh()
    tracked.was_interrupted = true
  }
}

// Lets a member that's set aside take part again, and does nothing to one that isn't. If it failed,
// it still needs a retry.
pub fn Rollout.bring_back(edit self, member: M) fails NotFound {
  claim fails == not (old @positions).has(member)
  claim if not (old self).has_set_aside(member) { identical(self, old self) }
  claim @only_marks(old self, member, false) and @keeps_course(old self)

  position = @position_of(member)
  if not @members[position].is_set_aside { return }
  @members[position].is_set_aside = false
  @arrange_turn(position)
}

// Returns the members that are set aside, in the fleet's order.
pub fn Rollout.members_set_aside(self) -> List<M> {
  @members.filter(member => member.is_set_aside).map(member => member.id)
}
