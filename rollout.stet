// Decides which members of a fleet to drain, update and verify next, without taking any group below
// its required healthy count. It does none of the work and never reads a clock: its caller gives it
// the time, health reports and results, and carries out the steps that it returns.

pub module

part plan
part policy
part steps
part timeouts
part members
part domains
part soak
part detours
part failures
part rollback
part surge
part aside
part membership
part blockers
part words
part rules

import ./core/alarms { Alarm, Alarms }
import ./core/condition { Condition, Kind }
import ./core/fleet { Fleet, Issued, Node, NodeId, safe_steps_add_up }

pub type Health = condition.Health
pub type Outcome = condition.Outcome

// M identifies a member, and V is a version. Both are the user's own types.
pub type Rollout<M: Key + Copy + Owned, V: Equal + Copy + Owned> {
  target: V,
  policy: Policy,
  // A member has the same position here as in the fleet. One that's removed keeps its position,
  // but loses its entry in `positions` and in the groups.
  members: List<Tracked<M, V>>,
  positions: Map<M, Size>,
  // What the rollout knows of each temporary member so far, beyond what the fleet does.
  tracked_temporaries: List<TrackedTemporary> = [],
  domains: List<Roster>,
  domain_positions: Map<Text, Size>,
  groups: List<Roster>,
  group_positions: Map<Text, Size>,
  fleet: Fleet,
  visit: Visit? = none,
  // The domains that are still to be visited, with the next one last.
  upcoming: List<Size>,
  // The domains whose turn has come. The rollout only returns to one for new work.
  reached: Set<Size> = Set(),
  pub readonly is_paused: Bool = false,
  // Every failure so far, in order.
  pub readonly failures: List<Failure<M, V>> = [],
  // The failures that count against the policy. A rollback starts again from 0.
  counted_failures: Size = 0,
  // The steps that have timed out.
  overdue: Set<Size> = Set(),
  alarm_cache: AlarmCache? = none,
  first_rollback_step: Size? = none,
}
  claim @members.size == @fleet.members.size
  claim are_sorted_into(@members, @domains)
  claim if @visit is some(visit) { visit.domain < @domains.size }
  claim every domain in @upcoming { domain < @domains.size }
  claim if @first_rollback_step is some(first) { first <= @fleet.steps.size }
  claim if @alarm_cache is some(cache) {
    cache.step_count < @fleet.steps.size
      or (cache.step_count == @fleet.steps.size and @is_covered_by(cache.alarms))
  }

  // An id or a domain's name leads to the right one, and only a removed member has lost its id.
  claim every id, at in @positions { at < @members.size and identical(@members[at].id, id) }
  claim every at, member in @members {
    (@positions.get(member.id) == at) == (@fleet.members[at].condition.service is not :gone)
  }

  claim every name, domain in @domain_positions { @domains.get(domain)?.name == name }

  // Each of these costs a pass over its domain, so no calls may pile them up.
  claim every later, domain in @upcoming {
    every earlier in 0..later { @upcoming[earlier] != domain }
  }

  // A temporary member is counted for the same groups as the member that it's like.
  claim @tracked_temporaries.size == @fleet.all_temporaries.size
  claim every number, temporary in @tracked_temporaries {
    temporary.like < @members.size
      and identical(@fleet.all_temporaries[number].groups, @fleet.members[temporary.like].groups)
  }

  // Only one domain is changed at a time. A member is watched from its first step until its domain
  // has soaked, and no soak runs while a step is in flight.
  claim every at, member in @members {
    if @fleet.members[at].condition.step is not none {
      member.is_watched and @visit?.soak == :not_started
    }
  }

  claim every member in @members {
    if member.is_watched { @visit?.domain == member.domain and @visit?.soak != :over }
  }

  // Only `next` starts or ends a soak. Other calls can at most make it start again.
  claim every pub method except [next] { @keeps_watch(old self) }

  // No failure is forgotten, and a step that has timed out stays marked.
  claim every method {
    (old @failures).is_prefix_of(@failures) and every step in old @overdue { @overdue.has(step) }
  }

  claim every pub method except [next, record, report, report_temporary] {
    identical(@overdue, old @overdue)
  }

  // No other call issues a step, or changes what's known of a member.
  claim every pub method except [
    next,
    record,
    report,
    report_temporary,
    join,
    remove,
    extend_deadline,
  ] { identical(@fleet, old @fleet) }

  // A deadline never moves earlier, and only `extend_deadline` moves one at all.
  claim every pub method {
    every id, step in old @fleet.steps { @fleet.steps[id].deadline >= step.deadline }
  }

  claim every pub method except [extend_deadline] { (old @fleet.steps).is_prefix_of(@fleet.steps) }

  // Only `resume` ends a pause.
  claim every method except [resume] {
    if old @is_paused { @is_paused }
  }

  // No call changes what was taken from the plan, or from a member that joined.
  claim every method { @keeps_plan(old self) }

  // Only the calls that are meant to change who's in the fleet, or who's set aside.
  claim every method except [join] { @members.size == old @members.size }
  claim every method except [join, remove] { identical(@positions, old @positions) }
  claim every method except [set_aside, bring_back, remove] {
    every at, member in old @members { @members[at].is_set_aside == member.is_set_aside }
  }

// A domain's or a group's permanent members.
type Roster { name: Text, members: List<Size> }

pub data Decision<M: Owned, V: Owned> {
  // Start all of these. They may run at the same time, and each is returned only once.
  steps: List<Step<M, V>>,
  progress: Progress<M>,
  // What it's waiting for, now that those steps are in flight.
  blockers: List<Blocker<M>> = [],
  // When to call `next` again, if no report or result comes first.
  wake_at: Moment? = none,
}

pub type Progress<M: Owned> =
  | under_way
  // Every member is on the target version.
  | updated
  // Every member is on the version that it started with, or that was given for it when it joined.
  | rolled_back
  // There's nothing left to do, but these members failed or are set aside, and were left as they
  // were.
  | incomplete(List<M>)

// A call named something that this rollout doesn't have. Nothing was changed.
pub type NotFound = member | temporary | step

NotFound is Shown {
  fn text(self) -> Text { "the rollout has no such {@name}" }
}

// Decides what to do now. Call it after giving reports or results, and as time passes.
pub fn Rollout.next(edit self, now: Moment) -> Decision<M, V> {
  // The caller is given exactly the steps that were started, and each of them is safe.
  claim @fleet.steps.size == old @fleet.steps.size + result.steps.size
  claim every n, step in result.steps {
    Int(step.id) == old @fleet.steps.size + n
      and @fleet.is_safely_in_flight(Int(step.id))
      and @is_faithful(step, @fleet.steps[Int(step.id)])
  }

  // Each has the time that the policy gives its kind, and the right version.
  claim every step in result.steps {
    issued = @fleet.steps[Int(step.id)]
    step.deadline == now + @time_allowed(issued.kind) and match step.action {
      :update(_, version) | :verify(_, version) =>
        issued.node is :member(at) and identical(version, @goal(at))
      :add(_, like, version) => any member in @members {
        identical(member.id, like) and identical(member.original, version)
      }
      :drain(_) | :retire(_) => true
    }
  }

  // The steps that were issued before are as they were.
  claim (old @fleet.steps).is_prefix_of(@fleet.steps)
  claim every step in 0..old @fleet.steps.size {
    @fleet.is_running(step) == (old @fleet).is_running(step)
  }

  // No group falls below its required count, or any further below it, unless reports expire.
  claim @fleet.required == old @fleet.required and @fleet.surge == old @fleet.surge
  claim @policy.max_report_age is not none or every group, required in @fleet.required {
    @fleet.available_in(group) >= min(required, (old @fleet).available_in(group))
  }

  // Those counts rest on no report that's dated too far from now, either way, and all else that's
  // known of a member stands.
  claim @keeps_current_reports(@fleet.members, old @fleet.members, now)
  claim @keeps_current_reports(@fleet.all_temporaries, old @fleet.all_temporaries, now)

  claim if @is_paused { result.steps.is_empty() }

  // A member that's set aside or removed gets no new step.
  claim every step in old @fleet.steps.size..@fleet.steps.size { @is_for_participant(step) }

  // It only says that it's done if every member in the fleet is in service on the right version.
  claim if result.progress is :updated { @first_rollback_step is none and @is_all_on_goal() }
  claim if result.progress is :rolled_back {
    @first_rollback_step is not none and @is_all_on_goal()
  }

  // A soak is as long as the policy says, and a member is watched until the end of one.
  claim if @visit?.soak is some(:until(end)) { end == (old self).soak_end(now) }
  claim every at, member in old @members {
    if member.is_watched and not @members[at].is_watched { (old self).soak_end(now) <= now }
  }

  // No soak runs or ends while a verified member has no current healthy report.
  claim every at, member in old @members {
    if member.is_watched and @is_unconfirmed(at) {
      @members[at].is_watched and @visit?.soak == :not_started
    }
  }

  // Until it has ended, it always says what it's waiting for.
  claim if result.progress is :under_way { not result.blockers.is_empty() }

  // It never waits for a soak whose end has come, paused or not.
  claim every blocker in result.blockers {
    if blocker is :soaking(_, until) { now < until }
  }

  // Each step that's late is marked as timed out, and adds one failure when it's first marked.
  claim @has_noted_timeouts(old self, now) and @failures.size == @end_of_timeouts(old self)

  // The timeout of a step from before a rollback doesn't count against it.
  claim if (old self).is_rollback_on_time(now) { @counts_nothing_since(old self) }

  // The caller is woken in time for every deadline, for the end of a soak, and to report during it.
  claim @is_timely(result.wake_at, now)

  first = @fleet.steps.size
  if @policy.max_report_age is some(age) { @fleet.expire_reports(now, age) }
  @note_timeouts(now)

  // The cache is only for the calls between decisions. Asking again mustn't change even that.
  @alarm_cache = none
  @update_soak(now)
  if not @is_paused { @start_steps(now) }

  steps = List.filled_by(@fleet.steps.size - first, n => @describe(first + n))
  Decision { steps, progress: @progress(), blockers: @blockers(), wake_at: @wake_at(now) }
}

fn Rollout.start_steps(edit self, now: Moment) {
  proved require @has_work_or_soak()
  claim @only_starts_steps(old self, now)
  claim @visit == old @visit
    or (old @visit?.soak != :not_started and @visit?.soak is none | some(:not_started))
  claim @fleet.steps.size > old @fleet.steps.size or @is_blocked()

  spec first = @fleet
  @advance()
  if @visit is some(visit) and visit.soak is :not_started {
    @continue_drained(visit.domain, now)
    spec continued = @fleet
    @drain_waiting(visit.domain, now)
    proof safe_steps_add_up(first, continued, @fleet)
  }

  @retire_temporaries(now)
  if @visit is some(visit) { @add_temporaries(visit.domain, now) }
}

fn Rollout.wake_at(self, now: Moment) -> Moment? {
  claim @is_timely(result, now)

  var times = @steps_in_flight().map(step => @fleet.steps[step].deadline)
  if @visit?.soak is some(:until(end)) {
    times.push(end)

    // A caller that only probes when it's woken has to report before its last reports expire.
    if @policy.max_report_age is some(age) { times.push(now + age.round_up(2us) / 2) }
  }

  times.filter(time => time > now).min()
}

fn Rollout.progress(self) -> Progress<M> {
  claim (result is :under_way) == (@has_domains_left() or not @fleet.live_temporaries.is_empty())
  claim if result is :updated { @first_rollback_step is none and @is_all_on_goal() }
  claim if result is :rolled_back { @first_rollback_step is not none and @is_all_on_goal() }

  if @has_domains_left() or not @fleet.live_temporaries.is_empty() { return :under_way }
  left = @left_behind()
  if not left.is_empty() { return :incomplete(left) }
  if @is_rolling_back() { :rolled_back } else { :updated }
}

// Returns the members that aren't in service on the right version, and those that failed and
// haven't recovered.
fn Rollout.left_behind(self) -> List<M> {
  claim if result.is_empty() { @is_all_on_goal() }

  var left = List<M>()
  for at, member in @members {
    if @is_removed(at) { continue }
    state = @condition(at)
    is_working = if member.has_failed { state.is_available() } else { state.service is :serving }
    if not (is_working and @runs_goal(at)) { left.push(member.id) }
  }

  left
}

// Gives the result of a step that has stopped running. Only a step's first result counts. It comes
// after every timeout that's due by now, which may include the step's own.
pub fn Rollout.record(edit self, id: StepId, outcome: Outcome, now: Moment) fails NotFound {
  // The result is taken whether or not the rollout is paused, and a second one changes nothing.
  claim fails == not 0 <= Int(id) < old @fleet.steps.size
  claim @fleet.steps == old @fleet.steps
  claim if succeeds { not @fleet.is_in_flight(Int(id)) }
  claim every step in 0..@fleet.steps.size {
    step == Int(id) or @fleet.is_running(step) == (old @fleet).is_running(step)
  }

  claim if fails or not (old @fleet).is_in_flight(Int(id)) { identical(self, old self) }

  // A first result changes what's known of the step's own member, and of no other.
  claim if succeeds and (old @fleet).is_running(Int(id)) {
    issued = @fleet.steps[Int(id)]
    @fleet.only_sets(old @fleet, issued.node, Condition.after_result(issued.kind, outcome, now))
  }

  // A first result lists every timeout that's due, even its own step's. It then adds a failure only
  // if the step failed, and hasn't timed out.
  claim if succeeds and (old @fleet).is_running(Int(id)) {
    @has_noted_timeouts(old self, now)
      and if outcome is :failed and not @overdue.has(Int(id)) {
        @failures[@end_of_timeouts(old self)..] is [:step_failed(_)]
      } else {
        @failures.size == @end_of_timeouts(old self)
      }
  }

  // Nothing that becomes of a step from before a rollback counts against it.
  claim if old @first_rollback_step is some(first) and Int(id) < first {
    if (old self).is_rollback_on_time(now) { @counts_nothing_since(old self) }
  }

  step = Int(id)
  if not 0 <= step < @fleet.steps.size { fail :step }
  if not @fleet.is_in_flight(step) { return }

  // The timeouts came first, so a rollback that one starts supersedes the result.
  @note_timeouts(now)
  _ = @fleet.finish(step, outcome, now)
  @update_version(step, outcome)
  if outcome is :succeeded { return }
  @mark_member_failed(step)

  // If it timed out first, it has been counted already.
  if not @overdue.has(step) {
    @add_failure(:step_failed(@action(step)), @response_to(step))
  }
}

// Gives a member's health as it was at `seen_at`. Reports may be repeated, or arrive out of order.
// One of ill health comes after every timeout that's due by now.
pub fn Rollout.report(edit self, member: M, health: Health, seen_at: Moment, now: Moment)
    fails NotFound {
  // The report is about that member, and no other.
  claim fails == not (old @positions).has(member)
  claim if fails { identical(self, old self) }
  claim if @positions.get(member) is some(at) {
    @only_takes_report(old self, :member(at), health, seen_at, now)
  }

  // Ill health lists every timeout that's due, ahead of its own failure. A healthy report lists
  // none.
  claim if succeeds and health is :unhealthy {
    @has_noted_timeouts(old self, now)
  } else {
    identical(@overdue, old @overdue)
  }

  // A verified member that's unhealthy before its soak is over is a failure, and the soak restarts.
  // That's so even if a later report of its health came first, but not if a timeout has just
  // started a rollback, which has to change the member again.
  claim if @positions.get(member) is some(at) and @members.get(at)?.is_watched == true {
    was_ill = @fleet.members[at].condition.health == :unhealthy
      or (health is :unhealthy and (old self).is_since_last_step(at, seen_at, now))

    if (old self).serves_goal(at) and was_ill {
      @visit?.soak == :not_started and match @failures[@end_of_timeouts(old self)..] {
        [:turned_unhealthy(_)] => true
        [] => @overdue.size > old @overdue.size
          and old @first_rollback_step is none
          and @first_rollback_step is not none
        else => false
      }
    }
  }

  // A soak doesn't run on past a time for which a verified member had no current report.
  claim if @positions.get(member) is some(at) and @members.get(at)?.is_watched == true {
    if (old self).serves_goal(at) and (old self).was_silent_in_soak(at, min(seen_at, now)) {
      @visit?.soak == :not_started
    }
  }

  // Short of that, a healthy member that stays so leaves the soak alone. It's never a failure.
  claim if @positions.get(member) is some(at) and health is :healthy {
    if (old @fleet).members.get(at)?.condition.health == :healthy {
      identical(@failures, old @failures)
        and (@visit == old @visit or (old self).was_silent_in_soak(at, min(seen_at, now)))
    }
  }

  position = @position_of(member)
  if health is :unhealthy { @note_timeouts(now) }
  was_silent = @has_gap_in_soak(position, min(seen_at, now))
  @fleet.report(:member(position), health, seen_at, now, @policy.max_report_age)
  @note_lapse(position, @condition(position).has_lapsed(health, seen_at, now), was_silent)
}

fn Rollout.position_of(self, member: M) -> Size { @positions.get(member) else fail NotFound.member }
