// Takes the domains in turn.

part of rollout

// The rollout's stay in a domain. Only that domain's members are given steps.
type Visit {
  domain: Size,
  soak: Soak = :not_started,
  // Why the latest decision was to leave before the domain is finished, if it was.
  early_exit: EarlyExit? = none,
  // Whether a detour brought the rollout here to add temporary members, which it's to wait for.
  stays_for_adds: Bool = false,
}

// Leaves the current domain if it has soaked, and enters the next that has something to change.
fn Rollout.advance(edit self) {
  claim if (old self).has_work_or_soak() { @has_work_or_soak() }
  claim if old @visit?.soak is none | some(:over) {
    @visit?.soak is none | some(:not_started)
  } else {
    @visit == old @visit
  }

  claim if @visit is some(visit) { visit.soak is not :over } else { @upcoming.is_empty() }

  if @visit is some(visit) {
    if visit.soak is not :over { return }
    if not @is_finished(visit.domain) { @visit_next(visit.domain) }
    @visit = none
  }

  while @upcoming.pop() is some(domain) {
    @reached.add(domain)
    if @is_finished(domain) { continue }
    if @detour_from(domain) is some(other) {
      @visit_next(domain)
      @visit = @detour_to(other)
    } else {
      @visit = Visit { domain }
    }

    return
  }
}

// Puts the domain ahead of the others that are still to be visited.
fn Rollout.visit_next(edit self, domain: Size) {
  proved require domain < @domains.size

  if @upcoming.find(domain) is some(at) { @upcoming.remove(at) }
  @upcoming.push(domain)
}

// A new domain is last in the order, so its turn is past in a rollback, which takes them in
// reverse. Nor does it put a rollout that has ended under way again, unless it has something to
// change.
fn Rollout.arrange_first_turn(edit self, domain: Size) {
  proved require domain < @domains.size and not @upcoming.has(domain)

  if @is_rolling_back() or (not @has_domains_left() and @is_finished(domain)) {
    @reached.add(domain)
  } else {
    @upcoming.insert(0, domain)
  }
}

fn Rollout.has_domains_left(self) -> Bool { @visit is not none or not @upcoming.is_empty() }

// Sees that the rollout gets to a member that has just joined or come back, if it needs a change.
fn Rollout.arrange_turn(edit self, member: Size) {
  proved require member < @members.size

  domain = @members[member].domain
  if @stage(member) is :done | :left_alone { return }
  if @visit?.domain == domain or not @reached.has(domain) { return }
  @members[member].is_due_going_forward = true
  @visit_next(domain)
}

fn Rollout.is_finished(self, domain: Size) -> Bool {
  @domains[domain].members.all(member => @stage(member) is :done | :left_alone)
}
