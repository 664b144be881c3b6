// Leaves a stuck domain for another in which something can be done, and comes back later.

part of rollout

// Why the rollout soaks and leaves a domain that isn't finished.
type EarlyExit =
  // The domain is stuck, and there's another to leave for.
  | for_detour
  // So it was, until a member was set aside or removed. That may have left nowhere to go, but it
  // never restarts a soak, so this one runs on for as long as the domain is stuck.
  | to_finish_soak

// Decides whether to stay in a domain that isn't finished, or to leave it early.
fn Rollout.review_unfinished(self, visit: Visit) -> Visit {
  proved require visit.domain < @domains.size
  claim result.domain == visit.domain and result.soak == visit.soak
  claim if result.early_exit is not none { @is_idle(visit.domain) }

  stays_for_adds = visit.stays_for_adds and not @arriving().is_empty()
  early_exit = if stays_for_adds { none } else { @reason_to_leave(visit) }
  Visit { ..visit, early_exit, stays_for_adds }
}

fn Rollout.reason_to_leave(self, visit: Visit) -> EarlyExit? {
  if @detour_from(visit.domain) is not none { return :for_detour }
  has_soak_to_finish = visit.early_exit == :to_finish_soak and visit.soak is not :not_started
  if has_soak_to_finish and @is_stuck(visit.domain) { :to_finish_soak } else { none }
}

// Lets a soak that began for a detour run on, now that a member has been set aside or removed.
fn Rollout.commit_to_soak(edit self) {
  if edit @visit is some(visit) and visit.early_exit is not none {
    visit.early_exit = :to_finish_soak
  }
}

// Returns the visit that a detour begins. A stall can choose a domain that's stuck until it has
// temporary members, over a repair that could start now. Adding them ends the stall, so unless the
// rollout stays for them, the next decision would send it off to that repair.
fn Rollout.detour_to(self, domain: Size) -> Visit {
  Visit { domain, stays_for_adds: @is_stuck(domain) and @domain_to_repair() is not none }
}

// Whether none of the domain's members is being changed or waited for, or could be drained.
fn Rollout.is_stuck(self, domain: Size) -> Bool {
  claim if result { @is_idle(domain) }

  @domains[domain].members.all(member => match @stage(member) {
    :done | :left_alone => true
    :waiting => not @fleet.can_start(:member(member), :drain)
    :queued | :changing | :settling => false
  })
}

// Whether a stuck domain has no add or retirement to give, and no result or report to wait for. A
// pause makes no difference.
fn Rollout.is_stalled(self, domain: Size) -> Bool {
  @fleet.live_temporaries.all(number => {
    state = @fleet.all_temporaries[number].condition
    state.step is none
      and state.health is not none
      and not @fleet.can_start(:temporary(number), :retire)
  })
    and not @domains[domain].members.any(
      member => @stage(member) is :waiting and @fits_surge(member)
    )
}

// If nothing can be done in this domain, returns another to go to. Otherwise a member that the
// change broke could use up a group's room, or one that's dead could hold up the rest forever.
fn Rollout.detour_from(self, domain: Size) -> Size? {
  claim if result is some(other) { @is_idle(domain) and @has_work_in(other) }

  if not @is_stuck(domain) { return none }
  if @is_stalled(domain) { @domain_after_stall() } else { @domain_to_repair() }
}

// A domain that's only stuck may yet free itself, so it's left just for a repair that can start at
// once. Returns the domain of the last such member in the fleet.
fn Rollout.domain_to_repair(self) -> Size? {
  found = try @last_member_where(member => @is_down(member) and @can_change_now(member))
  @members[found].domain
}

// A stalled domain is left for any member that could be changed. Those that are down come first,
// since repairing one may make room for the others.
fn Rollout.domain_after_stall(self) -> Size? {
  claim if result is some(domain) { @has_work_in(domain) }

  @last_domain_with(member => @is_down(member) and @can_change_with_surge(member))
    else @last_domain_with(member => not @is_down(member) and @can_change_with_surge(member))
}

fn Rollout.last_member_where(self, is_wanted: fn(Size) -> Bool) -> Size? {
  for member in reverse 0..@members.size {
    if is_wanted(member) { return member }
  }

  none
}

// Returns the last domain in the order that has such a member, which needn't be the last member's.
fn Rollout.last_domain_with(self, is_wanted: fn(Size) -> Bool) -> Size? {
  found = try @last_member_where(is_wanted)
  var last = @members[found].domain
  for member in reverse 0..found {
    // Each domain began with a member, so no member's domain is numbered higher than it is.
    if member <= last { break }
    if @members[member].domain > last and is_wanted(member) { last = @members[member].domain }
  }

  last
}

fn Rollout.is_down(self, member: Size) -> Bool { not @condition(member).is_available() }

fn Rollout.can_change_now(self, member: Size) -> Bool {
  @can_change(member, () => @fleet.can_start(:member(member), :drain))
}

fn Rollout.can_change_with_surge(self, member: Size) -> Bool {
  @can_change(member, () => @fits_surge(member))
}

// Whether the member is due, and either is drained already or has room to be. One that the rollout
// hasn't reached is never due, so no domain gets the target early.
fn Rollout.can_change(self, member: Size, has_room: fn() -> Bool) -> Bool {
  match @stage(member) {
    :queued | :changing => true
    :waiting => (@is_rolling_back() or @members[member].is_due_going_forward) and has_room()
    :settling | :done | :left_alone => false
  }
}
