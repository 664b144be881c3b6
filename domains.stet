// Moves from one domain to the next, with a soak in between.

part of rollout

// The rollout's stay in a domain. Only that domain's members are given steps.
type Visit { domain: Size, soak: Soak = :not_started, detour: Detour = :not_planned }

// Whether the soak is for a stuck domain, so that the rollout can leave for another. That's
// `in_doubt` if a member has been set aside or removed since, which may have left nothing to leave
// for. It's `put_off` if the rollout chose this domain over a repair, and is waiting for the
// temporary members that it came to add.
type Detour = not_planned | planned | in_doubt | put_off

// A soak that's over stays so until the domain is left, or has more members to change.
type Soak = not_started | until(Moment) | over

// Leaves the current domain if it has soaked, and enters the next that has something to change.
fn Rollout.advance(edit self) {
  claim if (old self).has_work_or_soak() { @has_work_or_soak() }
  claim if old @visit?.soak is none | some(:over) {
    @visit?.soak is none | some(:not_started)
  } else {
    @visit == old @visit
  }

  claim if @visit is some(visit) { visit.soak is not :over } else { @upcoming.is_empty() }

  if @visit is some(visit) {
    if visit.soak is not :over { return }
    if not @is_finished(visit.domain) { @visit_next(visit.domain) }
    @visit = none
  }

  while @upcoming.pop() is some(domain) {
    @reached.add(domain)
    if @is_finished(domain) { continue }
    if @detour_from(domain) is some(other) {
      @visit_next(domain)
      would_leave = @is_stuck(other) and @domain_to_repair() is not none
      @visit = Visit { domain: other, detour: if would_leave { :put_off } else { :not_planned } }
    } else {
      @visit = Visit { domain }
    }

    return
  }
}

// Puts the domain ahead of the others that are still to be visited.
fn Rollout.visit_next(edit self, domain: Size) {
  proved require domain < @domains.size

  if @upcoming.find(domain) is some(at) { @upcoming.remove(at) }
  @upcoming.push(domain)
}

// A new domain is last in the order, so its turn is past in a rollback, which takes them in
// reverse. Nor does it put a rollout that has ended under way again, unless it has something to
// change.
fn Rollout.arrange_first_turn(edit self, domain: Size) {
  proved require domain < @domains.size and not @upcoming.has(domain)

  if @is_rolling_back() or (not @has_domains_left() and @is_finished(domain)) {
    @reached.add(domain)
  } else {
    @upcoming.insert(0, domain)
  }
}

fn Rollout.has_domains_left(self) -> Bool { @visit is not none or not @upcoming.is_empty() }

// Sees that the rollout gets to a member that has just joined or come back, if it needs a change.
fn Rollout.arrange_turn(edit self, member: Size) {
  proved require member < @members.size

  domain = @members[member].domain
  if @stage(member) is :done | :left_alone { return }
  if @visit?.domain == domain or not @reached.has(domain) { return }
  @members[member].missed_turn = true
  @visit_next(domain)
}

// The soak runs only while the domain is ready to be left, with its changed members healthy. It
// starts and ends here, so a pause makes no difference to it.
fn Rollout.update_soak(edit self, now: Moment) {
  claim @has_work_or_soak()
  claim if @visit?.soak is some(:until(end)) { now < end and end == (old self).soak_end(now) }
  claim every at, member in old @members {
    if member.is_watched and not @members[at].is_watched { (old self).soak_end(now) <= now }
  }

  claim every at, member in old @members {
    if member.is_watched and @is_unconfirmed(at) {
      @members[at].is_watched and @visit?.soak == :not_started
    }
  }

  visit = @visit else return
  is_finished = @is_finished(visit.domain)
  detour = if is_finished { Detour.not_planned } else { @review_detour(visit) }
  @visit = Visit { ..visit, detour }
  if not is_finished and detour is :not_planned | :put_off {
    @set_soak(:not_started)
  } else if visit.soak is :not_started {
    // A rollback or a detour can find that nothing in the domain has been touched.
    was_changed = @domains[visit.domain].members.any(member => @members[member].is_watched)
    @set_soak(:until(if was_changed { now + @policy.soak } else { now }))
  }

  if @visit?.soak is some(:until(end)) and end <= now {
    for member in @domains[visit.domain].members { @members[member].is_watched = false }
    @set_soak(:over)
  }
}

// Setting a member aside or removing it never restarts a soak, even one that was for its repair.
fn Rollout.review_detour(self, visit: Visit) -> Detour {
  proved require visit.domain < @domains.size
  claim if result is :planned | :in_doubt { @is_idle(visit.domain) }

  if visit.detour is :put_off and not @arriving().is_empty() { return :put_off }
  if @detour_from(visit.domain) is not none { return :planned }
  runs_on = visit.detour is :in_doubt and visit.soak is not :not_started and @is_stuck(visit.domain)
  if runs_on { :in_doubt } else { :not_planned }
}

fn Rollout.doubt_detour(edit self) {
  if edit @visit is some(visit) and visit.detour is :planned { visit.detour = :in_doubt }
}

fn Rollout.set_soak(edit self, soak: Soak) {
  proved require soak is :not_started or every at, member in @members {
    @fleet.members[at].condition.step is none and not (member.is_watched and soak is :over)
  }

  if edit @visit is some(visit) { visit.soak = soak }
}

// Whether a report with this date comes too long after the member's latest for the running soak to
// count. Silence after the soak's end doesn't matter.
fn Rollout.has_gap_in_soak(self, member: Size, date: Moment) -> Bool {
  age = @policy.max_report_age else return false
  state = @condition(member)
  latest = min(state.reported_at else date, state.as_of else date)
  @visit?.soak is some(:until(end)) and min(date, end) - latest > age
}

fn Rollout.is_finished(self, domain: Size) -> Bool {
  @domains[domain].members.all(member => @stage(member) is :done | :left_alone)
}

fn Rollout.is_stuck(self, domain: Size) -> Bool {
  claim if result { @is_idle(domain) }

  @domains[domain].members.all(member => match @stage(member) {
    :done | :left_alone => true
    :waiting => not @fleet.can_start(:member(member), :drain)
    :queued | :changing | :settling => false
  })
}

// Whether a stuck domain has no add or retirement to give, and no result or report to wait for. A
// pause makes no difference.
fn Rollout.is_stalled(self, domain: Size) -> Bool {
  @fleet.temporaries.all(number => {
    state = @fleet.substitutes[number].condition
    state.step is none
      and state.health is not none
      and not @fleet.can_start(:temporary(number), :retire)
  })
    and not @domains[domain].members.any(
      member => @stage(member) is :waiting and @fits_surge(member)
    )
}

// If nothing can be done in this domain, returns another to go to. Otherwise a member that the
// change broke could use up a group's room, or one that's dead could hold up the rest forever.
fn Rollout.detour_from(self, domain: Size) -> Size? {
  claim if result is some(other) { @is_idle(domain) and @has_work_in(other) }

  if not @is_stuck(domain) { return none }
  if not @is_stalled(domain) { return @domain_to_repair() }
  @last_domain_to_change(is_available: false) else @last_domain_to_change(is_available: true)
}

// Returns the last domain with a member that's due and could be changed, of those members that
// count for their groups, or else of those that don't.
fn Rollout.last_domain_to_change(self, is_available: Bool) -> Size? {
  claim if result is some(domain) { @has_work_in(domain) }

  var last: Size? = none
  for member in reverse 0..@members.size {
    if @condition(member).is_available() != is_available { continue }

    // Each domain began with a member, so no member's domain is numbered higher than it is.
    if last is some(found) and member <= found { break }
    domain = @members[member].domain
    if last is some(found) and domain <= found { continue }
    if @is_due(member) and (@stage(member) is not :waiting or @fits_surge(member)) { last = domain }
  }

  last
}

fn Rollout.domain_to_repair(self) -> Size? {
  for member in reverse 0..@members.size {
    if @can_repair(member) { return @members[member].domain }
  }

  none
}

fn Rollout.can_repair(self, member: Size) -> Bool {
  not @condition(member).is_available()
    and @is_due(member)
    and (@stage(member) is not :waiting or @fleet.can_start(:member(member), :drain))
}

// A member that the rollout hasn't reached is never due, so no domain gets the target early.
fn Rollout.is_due(self, member: Size) -> Bool {
  match @stage(member) {
    :queued | :changing => true
    :waiting =>
      @is_rolling_back() or @members[member].version is none or @members[member].missed_turn
    :settling | :done | :left_alone => false
  }
}
