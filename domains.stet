// Moves from one domain to the next, with a soak in between.

part of rollout

type Domain { name: Text, members: List<Size> }

// The rollout's stay in a domain. Only that domain's members are given steps.
type Visit { domain: Size, soak_ends: Moment? = none }

// Leaves the current domain if it has soaked, and enters the next that has something to change.
fn Rollout.advance(edit self, now: Moment) {
  if @visit is some(visit) {
    soak_ends = visit.soak_ends else return
    if now < soak_ends { return }
    for member in @domains[visit.domain].members { @members[member].is_watched = false }
    @visit = none
  }

  while @upcoming.pop() is some(domain) {
    if not @is_finished(domain) {
      @visit = Visit { domain }
      return
    }
  }
}

// The soak runs only while the domain is finished, with its changed members healthy.
fn Rollout.update_soak(edit self, now: Moment) {
  visit = @visit else return
  if not @is_finished(visit.domain) {
    @restart_soak()
  } else if visit.soak_ends is none {
    // A rollback can find that nothing in the domain has been touched.
    was_changed = @domains[visit.domain].members.any(member => @members[member].is_watched)
    @visit = Visit { ..visit, soak_ends: if was_changed { now + @policy.soak } else { now } }
  }
}

fn Rollout.restart_soak(edit self) {
  if edit @visit is some(visit) { visit.soak_ends = none }
}

fn Rollout.is_finished(self, domain: Size) -> Bool {
  @domains[domain].members.all(member => @stage(member) is :done | :failed)
}
