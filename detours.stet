// Leaves a stuck domain for another in which something can be done, and comes back later.

part of rollout

// Whether the soak is for a stuck domain, so that the rollout can leave for another. That's
// `in_doubt` if a member has been set aside or removed since, which may have left nothing to leave
// for. It's `put_off` if the rollout chose this domain over a repair, and is waiting for the
// temporary members that it came to add.
type Detour = not_planned | planned | in_doubt | put_off

// Setting a member aside or removing it never restarts a soak, even one that was for its repair.
fn Rollout.review_detour(self, visit: Visit) -> Detour {
  proved require visit.domain < @domains.size
  claim if result is :planned | :in_doubt { @is_idle(visit.domain) }

  if visit.detour is :put_off and not @arriving().is_empty() { return :put_off }
  if @detour_from(visit.domain) is not none { return :planned }
  runs_on = visit.detour is :in_doubt and visit.soak is not :not_started and @is_stuck(visit.domain)
  if runs_on { :in_doubt } else { :not_planned }
}

fn Rollout.doubt_detour(edit self) {
  if edit @visit is some(visit) and visit.detour is :planned { visit.detour = :in_doubt }
}

fn Rollout.is_stuck(self, domain: Size) -> Bool {
  claim if result { @is_idle(domain) }

  @domains[domain].members.all(member => match @stage(member) {
    :done | :left_alone => true
    :waiting => not @fleet.can_start(:member(member), :drain)
    :queued | :changing | :settling => false
  })
}

// Whether a stuck domain has no add or retirement to give, and no result or report to wait for. A
// pause makes no difference.
fn Rollout.is_stalled(self, domain: Size) -> Bool {
  @fleet.temporaries.all(number => {
    state = @fleet.substitutes[number].condition
    state.step is none
      and state.health is not none
      and not @fleet.can_start(:temporary(number), :retire)
  })
    and not @domains[domain].members.any(
      member => @stage(member) is :waiting and @fits_surge(member)
    )
}

// If nothing can be done in this domain, returns another to go to. Otherwise a member that the
// change broke could use up a group's room, or one that's dead could hold up the rest forever.
fn Rollout.detour_from(self, domain: Size) -> Size? {
  claim if result is some(other) { @is_idle(domain) and @has_work_in(other) }

  if not @is_stuck(domain) { return none }
  if not @is_stalled(domain) { return @domain_to_repair() }
  @last_domain_to_change(is_available: false) else @last_domain_to_change(is_available: true)
}

// Returns the last domain with a member that's due and could be changed, of those members that
// count for their groups, or else of those that don't.
fn Rollout.last_domain_to_change(self, is_available: Bool) -> Size? {
  claim if result is some(domain) { @has_work_in(domain) }

  var last: Size? = none
  for member in reverse 0..@members.size {
    if @condition(member).is_available() != is_available { continue }

    // Each domain began with a member, so no member's domain is numbered higher than it is.
    if last is some(found) and member <= found { break }
    domain = @members[member].domain
    if last is some(found) and domain <= found { continue }
    if @is_due(member) and (@stage(member) is not :waiting or @fits_surge(member)) { last = domain }
  }

  last
}

fn Rollout.domain_to_repair(self) -> Size? {
  for member in reverse 0..@members.size {
    if @can_repair(member) { return @members[member].domain }
  }

  none
}

fn Rollout.can_repair(self, member: Size) -> Bool {
  not @condition(member).is_available()
    and @is_due(member)
    and (@stage(member) is not :waiting or @fleet.can_start(:member(member), :drain))
}

// A member that the rollout hasn't reached is never due, so no domain gets the target early.
fn Rollout.is_due(self, member: Size) -> Bool {
  match @stage(member) {
    :queued | :changing => true
    :waiting =>
      @is_rolling_back() or @members[member].version is none or @members[member].missed_turn
    :settling | :done | :left_alone => false
  }
}
