// Moves from one domain to the next, with a soak in between.

part of rollout

// The rollout's stay in a domain. Only that domain's members are given steps.
type Visit { domain: Size, soak_ends: Moment? = none }

// Leaves the current domain if it has soaked, and enters the next that has something to change.
fn Rollout.advance(edit self, now: Moment) {
  if @visit is some(visit) {
    soak_ends = visit.soak_ends else return
    if now < soak_ends { return }
    for member in @domains[visit.domain].members { @members[member].is_watched = false }
    if not @is_finished(visit.domain) { @upcoming.push(visit.domain) }
    @visit = none
  }

  while @upcoming.pop() is some(domain) {
    if @is_finished(domain) { continue }
    detour = @detour_from(domain)
    if detour is not none { @upcoming.push(domain) }
    @visit = Visit { domain: detour else domain }
    return
  }
}

// The soak runs only while the domain is ready to be left, with its changed members healthy.
fn Rollout.update_soak(edit self, now: Moment) {
  visit = @visit else return
  if not @is_finished(visit.domain) and @detour_from(visit.domain) is none {
    @restart_soak()
  } else if visit.soak_ends is none {
    // A rollback or a detour can find that nothing in the domain has been touched.
    was_changed = @domains[visit.domain].members.any(member => @members[member].is_watched)
    @visit = Visit { ..visit, soak_ends: if was_changed { now + @policy.soak } else { now } }
  }
}

fn Rollout.restart_soak(edit self) {
  if edit @visit is some(visit) { visit.soak_ends = none }
}

fn Rollout.is_finished(self, domain: Size) -> Bool {
  @domains[domain].members.all(member => @stage(member) is :done | :failed)
}

// If nothing can be done in this domain, returns another that has a member to repair. Otherwise a
// member that the change broke could use up a group's room, and wait for its turn forever.
fn Rollout.detour_from(self, domain: Size) -> Size? {
  is_stuck = @domains[domain].members.all(member => match @stage(member) {
    :done | :failed => true
    :waiting => not @fleet.can_start(member, :drain)
    :changing | :settling => false
  })

  if not is_stuck { return none }
  for member in reverse 0..@members.size {
    if @can_repair(member) { return @members[member].domain }
  }

  none
}

// A member that the rollout hasn't reached is never repaired, so no domain gets the target early.
fn Rollout.can_repair(self, member: Size) -> Bool {
  state = @condition(member)
  if state.is_available() { return false }
  match @stage(member) {
    :changing => true
    :waiting =>
      (@is_rolling_back() or @members[member].version is none) and @fleet.can_start(member, :drain)
    :settling | :done | :failed => false
  }
}
