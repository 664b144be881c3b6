// Leaves a stuck domain for another in which something can be done, and comes back later.

part of rollout

// Why the rollout soaks and leaves a domain that isn't finished.
type EarlyExit =
  // The domain is stuck, and there's another to leave for.
  | for_detour
  // So it was, until a member was set aside or removed. That may have left nowhere to go, but it
  // never restarts a soak, so this one runs on for as long as the domain is stuck.
  | to_finish_soak

// Decides whether to stay in a domain that isn't finished, or to leave it early.
fn Rollout.review_unfinished(self, visit: Visit) -> Visit {
  proved require visit.domain < @domains.size
  claim result.domain == visit.domain and result.soak == visit.soak
  claim if result.early_exit is not none { @is_idle(visit.domain) }

  stays_for_adds = visit.stays_for_adds and not @arriving().is_empty()
  early_exit = if stays_for_adds { none } else { @reason_to_leave(visit) }
  Visit { ..visit, early_exit, stays_for_adds }
}

fn Rollout.reason_to_leave(self, visit: Visit) -> EarlyExit? {
  if @detour_from(visit.domain) is not none { return :for_detour }
  has_soak_to_finish = visit.early_exit == :to_finish_soak and visit.soak is not :not_started
  if has_soak_to_finish and @is_stuck(visit.domain) { :to_finish_soak } else { none }
}

// Lets a soak that began for a detour run on, now that a member has been set aside or removed.
fn Rollout.commit_to_soak(edit self) {
  if edit @visit is some(visit) and visit.early_exit is not none {
    visit.early_exit = :to_finish_soak
  }
}

// Returns the visit that a detour begins. A stall can choose a domain that's stuck until it has
// temporary members, over a repair that could start now. Adding them ends the stall, so unless the
// rollout stays for them, the next decision would send it off to that repair.
fn Rollout.detour_to(self, domain: Size) -> Visit {
  Visit { domain, stays_for_adds: @is_stuck(domain) and @domain_to_repair() is not none }
}

fn Rollout.is_stuck(self, domain: Size) -> Bool {
  claim if result { @is_idle(domain) }

  @domains[domain].members.all(member => match @stage(member) {
    :done | :left_alone => true
    :waiting => not @fleet.can_start(:member(member), :drain)
    :queued | :changing | :settling => false
  })
}

// Whether a stuck domain has no add or retirement to give, and no result or report to wait for. A
// pause makes no difference.
fn Rollout.is_stalled(self, domain: Size) -> Bool {
  @fleet.temporaries.all(number => {
    state = @fleet.substitutes[number].condition
    state.step is none
      and state.health is not none
      and not @fleet.can_start(:temporary(number), :retire)
  })
    and not @domains[domain].members.any(
      member => @stage(member) is :waiting and @fits_surge(member)
    )
}

// If nothing can be done in this domain, returns another to go to. Otherwise a member that the
// change broke could use up a group's room, or one that's dead could hold up the rest forever.
fn Rollout.detour_from(self, domain: Size) -> Size? {
  claim if result is some(other) { @is_idle(domain) and @has_work_in(other) }

  if not @is_stuck(domain) { return none }
  if not @is_stalled(domain) { return @domain_to_repair() }
  @last_domain_to_change(is_available: false) else @last_domain_to_change(is_available: true)
}

// Returns the last domain with a member that's due and could be changed, of those members that
// count for their groups, or else of those that don't.
fn Rollout.last_domain_to_change(self, is_available: Bool) -> Size? {
  claim if result is some(domain) { @has_work_in(domain) }

  var last: Size? = none
  for member in reverse 0..@members.size {
    if @condition(member).is_available() != is_available { continue }

    // Each domain began with a member, so no member's domain is numbered higher than it is.
    if last is some(found) and member <= found { break }
    domain = @members[member].domain
    if last is some(found) and domain <= found { continue }
    if @is_due(member) and (@stage(member) is not :waiting or @fits_surge(member)) { last = domain }
  }

  last
}

fn Rollout.domain_to_repair(self) -> Size? {
  for member in reverse 0..@members.size {
    if @can_repair(member) { return @members[member].domain }
  }

  none
}

fn Rollout.can_repair(self, member: Size) -> Bool {
  not @condition(member).is_available()
    and @is_due(member)
    and (@stage(member) is not :waiting or @fleet.can_start(:member(member), :drain))
}

// A member that the rollout hasn't reached is never due, so no domain gets the target early.
fn Rollout.is_due(self, member: Size) -> Bool {
  match @stage(member) {
    :queued | :changing => true
    :waiting =>
      @is_rolling_back() or @members[member].version is none or @members[member].missed_turn
    :settling | :done | :left_alone => false
  }
}
