// Has a domain soak before the rollout leaves it.

part of rollout

// A soak that's over stays so until the domain is left, or has more members to change.
type Soak = not_started | until(Moment) | over

// The soak runs only while the domain is ready to be left, with its changed members healthy. It
// starts and ends here, so a pause makes no difference to it.
fn Rollout.update_soak(edit self, now: Moment) {
  claim @has_work_or_soak()
  claim if @visit?.soak is some(:until(end)) { now < end and end == (old self).soak_end(now) }
  claim every at, member in old @members {
    if member.is_watched and not @members[at].is_watched { (old self).soak_end(now) <= now }
  }

  claim every at, member in old @members {
    if member.is_watched and @is_unconfirmed(at) {
      @members[at].is_watched and @visit?.soak == :not_started
    }
  }

  previous = @visit else return
  is_finished = @is_finished(previous.domain)
  visit = if is_finished {
    Visit { ..previous, early_exit: none, stays_for_adds: false }
  } else {
    @review_unfinished(previous)
  }

  @visit = visit
  if not is_finished and visit.early_exit is none {
    @set_soak(:not_started)
  } else if visit.soak is :not_started {
    // A rollback or a detour can find that nothing in the domain has been touched.
    was_changed = @domains[visit.domain].members.any(member => @members[member].is_watched)
    @set_soak(:until(if was_changed { now + @policy.soak } else { now }))
  }

  if @visit?.soak is some(:until(end)) and end <= now {
    for member in @domains[visit.domain].members { @members[member].is_watched = false }
    @set_soak(:over)
  }
}

fn Rollout.set_soak(edit self, soak: Soak) {
  proved require soak is :not_started or every at, member in @members {
    @fleet.members[at].condition.step is none and not (member.is_watched and soak is :over)
  }

  if edit @visit is some(visit) { visit.soak = soak }
}

// Whether a report with this date comes too long after the member's latest for the running soak to
// count. Silence after the soak's end doesn't matter.
fn Rollout.has_gap_in_soak(self, member: Size, date: Moment) -> Bool {
  age = @policy.max_report_age else return false
  some(:until(end)) = @visit?.soak else return false
  @condition(member).lifetime(age) is some(life) and life.until < min(date, end)
}
