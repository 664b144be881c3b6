// The terms that the rollout's claims are written in. None of this is compiled.

part of rollout

// Whether the members, groups and limits that the rollout works with are those in the plan.
internal spec fn Rollout.follows(self, plan: Plan<M, V>) -> Bool {
  @policy == plan.policy
    and identical(@target, plan.target)
    and @fleet.surge == plan.policy.surge
    and @fleet.required == plan.groups.map(group => group.required)
    and @members.size == plan.members.size
    and (every id, at in @positions { plan.members.get(at)?.id == id })
    and (every name, number in @group_positions { plan.groups.get(number)?.name == name })
    and (every at, member in plan.members {
      identical(@members[at].id, member.id)
        and identical(@members[at].original, member.version)
        and not @members[at].is_set_aside
        and @positions.get(member.id) == at
        and @domains.get(@members[at].domain)?.name == member.domain
    })
    and every at, member in plan.members {
      every number, group in plan.groups {
        @fleet.members[at].groups.has(number) == group.members.has(member.id)
      }
    }
}

// Whether the limits are as they were, and each earlier member's id, domain, groups and version to
// roll back to.
spec fn Rollout.keeps_plan(self, before: Rollout<M, V>) -> Bool {
  @policy == before.policy
    and identical(@target, before.target)
    and identical(@group_positions, before.group_positions)
    and @fleet.keeps_groups(before.fleet)
    and @domains.size >= before.domains.size
    and (every number, domain in before.domains { @domains[number].name == domain.name })
    and @members.size >= before.members.size
    and every at, member in before.members {
      identical(@members[at].id, member.id)
        and identical(@members[at].original, member.original)
        and @members[at].domain == member.domain
    }
}

// Whether each domain lists just the members that are in it.
spec fn are_sorted_into<M: Owned, V: Owned>(members: [Tracked<M, V>], domains: [Roster]) -> Bool {
  (every at, member in members {
    member.domain < domains.size and domains[member.domain].members.has(at)
  })
    and every number, domain in domains {
      every member in domain.members { member < members.size and members[member].domain == number }
    }
}

// Whether a step that the caller is given is the one that the fleet found safe.
spec fn Rollout.is_faithful(self, step: Step<M, V>, issued: Issued) -> Bool {
  match step.action {
    :drain(member) => issued.kind is :drain and @is_member_at(issued.node, member)
    :update(member, _) => issued.kind is :update and @is_member_at(issued.node, member)
    :verify(member, _) => issued.kind is :verify and @is_member_at(issued.node, member)
    :add(id, like, _) => issued.kind is :add
      and issued.node is :temporary(number)
      and number == Int(id)
      and @tracked_temporaries.get(Int(id)) is some(temporary)
      and @is_member_at(:member(temporary.like), like)
    :retire(id) =>
      issued.kind is :retire and issued.node is :temporary(number) and number == Int(id)
  }
}

spec fn Rollout.is_member_at(self, node: NodeId, member: M) -> Bool {
  node is :member(at) and at < @members.size and identical(@members[at].id, member)
}

spec fn Rollout.time_allowed(self, kind: Kind) -> Duration {
  Timeouts { drain, update, verify, add, retire } = @policy.timeouts
  match kind {
    :drain => drain
    :update => update
    :verify => verify
    :add => add
    :retire => retire
  }
}

spec fn Rollout.is_out_of_date(self, state: Condition, now: Moment) -> Bool {
  age = @policy.max_report_age else return false
  (state.reported_at is some(date) and not now - age <= date <= now + age)
    or (state.as_of() is some(date) and not now - age <= date <= now + age)
}

// Whether the nodes have lost just the reports that are out of date, though they may have new
// steps.
spec fn Rollout.keeps_current_reports(self, nodes: [Node], before: [Node], now: Moment) -> Bool {
  nodes.size >= before.size and every at, node in before {
    after = nodes[at].condition
    health = if @is_out_of_date(node.condition, now) { none } else { node.condition.health }
    after == Condition { ..node.condition, health, step: after.step }
  }
}

// Whether that one node has been given the report, and every other is as it was.
spec fn Rollout.only_takes_report(
  self,
  before: Rollout<M, V>,
  id: NodeId,
  health: Health,
  seen_at: Moment,
  now: Moment,
) -> Bool {
  node = before.fleet.get(id) else return false
  after = node.condition.after_report(health, seen_at, now, @policy.max_report_age)
  @fleet.only_sets(before.fleet, id, after)
}

// Whether just the steps that were late have been marked, each with one new failure, and any other
// new failure comes after those.
spec fn Rollout.has_noted_timeouts(self, before: Rollout<M, V>, now: Moment) -> Bool {
  (every step: Size {
    is_late = before.fleet.is_running(step) and before.fleet.steps[step].deadline <= now
    @overdue.has(step) == (before.overdue.has(step) or is_late)
  })
    and before.failures.size <= @end_of_timeouts(before) <= @failures.size
    and every n in before.failures.size..@end_of_timeouts(before) { @failures[n] is :timed_out(_) }
}

// Where the new timeouts end in the list of failures, if they come first.
spec fn Rollout.end_of_timeouts(self, before: Rollout<M, V>) -> Int {
  before.failures.size + @overdue.size - before.overdue.size
}

// Whether the members are as they were, or else a new timeout has started a rollback. No soak was
// running then, since that step is a permanent member's.
spec fn Rollout.only_turns_for_timeout(self, before: Rollout<M, V>) -> Bool {
  if @first_rollback_step == before.first_rollback_step {
    return identical(@members, before.members)
  }

  before.first_rollback_step is none
    and @overdue.size > before.overdue.size
    and @visit?.soak == :not_started
}

// Whether each step in flight that hasn't timed out has an alarm, at or before its deadline.
spec fn Rollout.is_covered_by(self, alarms: Alarms) -> Bool {
  every id, step in @fleet.steps {
    if @fleet.is_running(id) and not @overdue.has(id) { alarms.rings_by(id, step.deadline) }
  }
}

// Whether it's rolling back, and none of the steps that were issued since is late.
spec fn Rollout.is_rollback_on_time(self, now: Moment) -> Bool {
  @first_rollback_step is some(first) and every step in first..@fleet.steps.size {
    if @fleet.is_running(step) { now < @fleet.steps[step].deadline }
  }
}

// Whether no failure has counted against the policy, or caused a pause.
spec fn Rollout.counts_nothing_since(self, before: Rollout<M, V>) -> Bool {
  @counted_failures == before.counted_failures and @is_paused == before.is_paused
}

// Whether the time to wake is still to come, and no deadline or end of a soak falls before it.
// During a soak, it's also no more than half the report age away, rounded up.
spec fn Rollout.is_timely(self, wake_at: Moment?, now: Moment) -> Bool {
  (if wake_at is some(time) { now < time })
    and (if @visit?.soak is some(:until(end)) { is_in_time(wake_at, end, now) })
    and (if @visit?.soak is some(:until(end))
        and now < end
        and @policy.max_report_age is some(age) {
          wake_at is some(time) and 2 * (time - now).micros() <= age.micros() + 1
        })
    and every id, step in @fleet.steps {
      if @fleet.is_running(id) { is_in_time(wake_at, step.deadline, now) }
    }
}

spec fn is_in_time(wake_at: Moment?, due: Moment, now: Moment) -> Bool {
  due <= now or (wake_at is some(time) and time <= due)
}

// The next six show that a rollout which starts nothing has a reason to give.

// Whether the current domain is soaking or has soaked, or else has a member that isn't finished.
spec fn Rollout.has_work_or_soak(self) -> Bool {
  visit = @visit else return true
  visit.soak is not :not_started or @has_work_in(visit.domain)
}

spec fn Rollout.has_work_in(self, domain: Size) -> Bool {
  domain < @domains.size
    and any member in @domains[domain].members { @stage(member) is not :done | :left_alone }
}

// Whether the rollout has ended, or there's something that stops it from going on.
spec fn Rollout.is_blocked(self) -> Bool {
  visit = @visit
    else return @upcoming.is_empty()
      and every number in @fleet.live_temporaries { not @could_retire(number) }

  visit.soak is :until(_) or any member in @domains[visit.domain].members {
    @stage(member) is not :done | :left_alone
      and not @could_continue(member, visit.domain)
      and not @could_drain(member, visit.domain)
  }
}

spec fn Rollout.could_continue(self, member: Size, domain: Size) -> Bool {
  match @stage(member) {
    :changing => @fleet.members[member].condition.step is none
    :queued => @openings(domain) > 0
    else => false
  }
}

spec fn Rollout.could_drain(self, member: Size, domain: Size) -> Bool {
  @stage(member) is :waiting and @openings(domain) > 0 and not @fleet.is_needed(:member(member))
}

spec fn Rollout.could_retire(self, number: Size) -> Bool {
  @visit is none
    and @fleet.all_temporaries[number].condition.step is none
    and not @fleet.is_needed(:temporary(number))
}

// Whether each of the domain's members is finished, or has yet to start.
spec fn Rollout.is_idle(self, domain: Size) -> Bool {
  domain < @domains.size and every member in @domains[domain].members {
    @stage(member) is :waiting | :done | :left_alone
  }
}

// Whether this is the current domain, and it hasn't begun to soak.
spec fn Rollout.is_changing(self, domain: Int) -> Bool {
  @visit is some(visit) and visit.domain == domain and visit.soak is :not_started
}

// The end of the soak that's running, or else of one that starts now.
spec fn Rollout.soak_end(self, now: Moment) -> Moment {
  if @visit?.soak is some(:until(end)) { end } else { now + @policy.soak }
}

// Whether the same members are watched as before, and no soak has begun or ended.
spec fn Rollout.keeps_watch(self, before: Rollout<M, V>) -> Bool {
  @visit?.domain == before.visit?.domain
    and (@visit?.soak == before.visit?.soak or @visit?.soak == :not_started)
    and @members.size >= before.members.size
    and every at, member in before.members { @members[at].is_watched == member.is_watched }
}

// Whether the only news since `before` is some steps that were started, and were safe.
spec fn Rollout.only_starts_steps(self, before: Rollout<M, V>, now: Moment) -> Bool {
  @fleet.safely_follows(before.fleet)
    and (every step in before.fleet.steps.size..@fleet.steps.size {
      @fleet.steps[step].deadline == now + before.time_allowed(@fleet.steps[step].kind)
        and @is_for_participant(step)
    })
    and @is_paused == before.is_paused
    and identical(@failures, before.failures)
    and identical(@overdue, before.overdue)
    and @first_rollback_step == before.first_rollback_step
    and @members.size == before.members.size
    and every at, member in before.members {
      @members[at].has_failed == member.has_failed
        and @members[at].is_set_aside == member.is_set_aside
        and identical(@members[at].version, member.version)
        and (@members[at].is_watched or not member.is_watched)
    }
}

// Whether the step is a temporary member's, or else its member isn't set aside. A removed member
// never has a step in flight.
spec fn Rollout.is_for_participant(self, step: Int) -> Bool {
  issued = @fleet.steps.get(step) else return false
  if issued.node is :member(at) { @members.get(at)?.is_set_aside == false }
}

// Whether a change to the fleet has left the soak, the steps, the failures and a pause as they
// were.
spec fn Rollout.keeps_course(self, before: Rollout<M, V>) -> Bool {
  @visit?.soak == before.visit?.soak
    and @fleet.steps == before.fleet.steps
    and (every step in 0..@fleet.steps.size {
      @fleet.is_running(step) == before.fleet.is_running(step)
    })
    and identical(@failures, before.failures)
    and @is_paused == before.is_paused
    and @first_rollback_step == before.first_rollback_step
}

// Whether that member is set aside or not, as given, and every other is as it was.
spec fn Rollout.only_marks(self, before: Rollout<M, V>, id: M, is_set_aside: Bool) -> Bool {
  @members.size == before.members.size and every at, member in before.members {
    @members[at].is_set_aside
      == if before.positions.get(id) == at { is_set_aside } else { member.is_set_aside }
  }
}

// Whether these are just the groups that have those names.
spec fn Rollout.are_named(self, groups: Set<Size>, names: [Text]) -> Bool {
  every number: Size {
    groups.has(number) == names.any(name => @group_positions.get(name) == number)
  }
}

spec fn Rollout.is_all_on_goal(self) -> Bool {
  every at in 0..@members.size { @is_on_goal_or_removed(at) }
}

spec fn Rollout.is_on_goal_or_removed(self, at: Int) -> Bool {
  service = @fleet.members[at].condition.service
  service is :gone or (service is :serving and @members[at].version == @goal(at))
}

// Whether the member is in service on the version that it should have, and isn't left alone.
spec fn Rollout.serves_goal(self, at: Int) -> Bool {
  member = @members.get(at) else return false
  state = @fleet.members[at].condition
  state.service is :serving
    and state.step is none
    and not member.has_failed
    and not member.is_set_aside
    and member.version == @goal(at)
}

// Whether a report was seen no earlier than the result of the member's latest step.
spec fn Rollout.is_since_last_step(self, at: Int, seen_at: Moment, now: Moment) -> Bool {
  @fleet.members[at].condition.changed_at is some(ended) and ended <= seen_at and ended <= now
}

// Whether the member's latest report ran out before `time`, and before the end of a running soak.
spec fn Rollout.was_silent_in_soak(self, at: Int, time: Moment) -> Bool {
  age = @policy.max_report_age else return false
  some(:until(end)) = @visit?.soak else return false
  state = @fleet.members[at].condition
  (state.reported_at is some(date) and date + age < time and date + age < end)
    or (state.as_of() is some(date) and date + age < time and date + age < end)
}

spec fn Rollout.goal(self, at: Int) -> V {
  if @first_rollback_step is none { @target } else { @members[at].original }
}

spec fn Rollout.is_unconfirmed(self, at: Int) -> Bool {
  @serves_goal(at) and @fleet.members[at].condition.health != :healthy
}

// The rest are for proved.stet, which can't read the rollout's fields.

internal spec fn Rollout.step_count(self) -> Int { @fleet.steps.size }
internal spec fn Rollout.is_running(self, step: Int) -> Bool { @fleet.is_running(step) }
internal spec fn Rollout.has_timed_out(self, step: Int) -> Bool { @overdue.has(step) }

// The position in the fleet of the member that a step is for, or none if that's a temporary one.
internal spec fn Rollout.member_for(self, step: Int) -> Size? {
  issued = try @fleet.steps.get(step)
  if issued.node is :member(at) { at } else { none }
}

internal spec fn Rollout.soak_time(self) -> Duration { @policy.soak }

internal spec fn Rollout.domain_at(self, at: Int) -> Text? {
  member = try @members.get(at)
  @domains.get(member.domain)?.name
}

// The domain of the member that has this id now, if there's one.
internal spec fn Rollout.domain_of(self, id: M) -> Text? { @domain_at(try @positions.get(id)) }

internal spec fn Rollout.has_set_aside(self, id: M) -> Bool {
  @positions.get(id) is some(at) and @members.get(at)?.is_set_aside == true
}

// Whether the member's domain has yet to soak, and no soak that's running ends before `time`.
internal spec fn Rollout.is_held_until(self, at: Int, time: Moment) -> Bool {
  @members.get(at)?.is_watched == true and if @visit?.soak is some(:until(end)) { time <= end }
}
