// Runs rollouts against a fleet in which anything may fail, and checks each step against the rules
// in NOTES.md. The world keeps its own books, from what it says and hears through the public calls.

import random
import rollout { Action, Blocker, Decision, Failure, Group, Health, Member, Outcome, Plan, Policy }
import rollout { ExtendError, JoinError, NotFound, RemoveError }
import rollout { Progress, Response, Rollout, Shortage, Step, StepId, Temporary, Timeouts }

const target = 9
const soak = 10m

// No two kinds of step have the same timeout, so a mix-up shows.
const timeouts = Timeouts { drain: 50m, update: 70m, verify: 40m, add: 60m, retire: 30m }

// The world knows a machine by its position, which it calls its id.
data Machine {
  // What the rollout calls it, which is a member's id or a temporary one's number.
  name: Int,
  // This is none for a temporary member.
  domain: Text? = none,
  // The version that it came with, and the one that a rollback gives it.
  first_version: Int,
  original: Int,
  groups: List<Int>,
  // This is none if a failure has left the version in doubt.
  version: Int?,
  is_serving: Bool = true,
  is_drained: Bool = false,
  is_busy: Bool = false,
  is_gone: Bool = false,
  // Whether it has had a step since the last soak ended.
  is_unsoaked: Bool = false,
  has_failed: Bool = false,
  // Whether it has had a step, and hasn't failed or been set aside since.
  is_under_way: Bool = false,
  is_set_aside: Bool = false,
  // Whether it joined or came back after its domain's turn, and needed a change.
  is_late: Bool = false,
  health: Health? = none,
  seen_at: Moment = Moment.epoch(),
  // The date that the report came with, which stays as it is if the clock is set back.
  dated: Moment = Moment.epoch(),
  // When a report's call showed that the clock had gone back, if none that's dated since has come.
  set_back_at: Moment? = none,
  // When its latest step ended.
  ended_at: Moment = Moment.epoch(),
  // Every report that it has given, whatever the rollout made of it.
  reports: List<Report> = [],
}

data Report { health: Health, date: Moment }

// `is_only_recent_one` says that this report is within the report age, and the one on file isn't.
fn Machine.take_report(edit self, report: Report, now: Moment, is_only_recent_one: Bool) {
  Report { health, date } = report
  @reports.push(report)
  is_latest = date > @seen_at or (date == @seen_at and @health != :unhealthy)
  if now < @seen_at {
    @set_back_at = now
    @seen_at = now
    @ended_at = min(@ended_at, now)
  }

  if @set_back_at is some(time) and date < time {
    if @health != health { @health = none }
    if is_only_recent_one { @dated = date }
  } else if is_latest or @set_back_at is not none {
    @set_back_at = none
    @health = health
    @seen_at = date
    @dated = date
  }
}

fn Machine.take_result(edit self, action: Action<Int, Int>, outcome: Outcome, now: Moment) {
  worked = outcome is :succeeded
  @is_busy = false
  @health = none
  @seen_at = now
  @set_back_at = none
  @ended_at = now
  @is_serving = worked and action is :verify(_, _) | :add(_, _, _)
  @is_drained = action is :update(_, _) or (worked and action is :drain(_))
  @is_gone = worked and action is :retire(_)
  if action is :update(_, version) | :verify(_, version) {
    // Nothing is trusted of a member that was set aside during the step.
    @version = if worked and @is_under_way { version } else { none }
  }
}

// Any ill health since it went into service is a failure, whatever else has been reported.
fn Machine.has_lapsed(self, report: Report) -> Bool {
  was_down = report.health is :unhealthy and report.date >= @ended_at
  was_down and @is_serving and not @is_busy and not @has_failed
}

type World {
  rng: random.Rng,
  plan: Plan<Int, Int>,
  change: Rollout<Int, Int>,
  machines: List<Machine>,
  // The domains in the fleet's order, the one that's being visited, and those still to come.
  domains: List<Text>,
  visiting: Text? = none,
  turns: List<Text>,
  past: Set<Text> = Set(),
  now: Moment = Moment.epoch() + 1000h,
  // How far the clock has been set back, in all.
  time_lost: Duration = 0s,
  running: List<Step<Int, Int>> = [],
  finished: List<StepId> = [],
  timed_out: List<StepId> = [],
  // The domain of the latest step for a permanent member, and when the latest of those truly ended.
  last_changed_domain: Text? = none,
  changed_at: Moment = Moment.epoch(),
  soak_ends: Moment? = none,
  // Whether the soak was for a repair when last asked, and a member has since been taken out.
  soaks_for_repair: Bool = false,
  has_lost_member: Bool = false,
  // Whether a stall brought it here to add temporary members, though there was a repair to make.
  stays_for_adds: Bool = false,
  is_paused: Bool = false,
  is_rolling_back: Bool = false,
  // The steps that were running when the rollback began.
  superseded: List<StepId> = [],
  failures: List<Failure<Int, Int>> = [],
  // How many of those count against the policy.
  strikes: Int = 0,
}

// Every group has a member to spare, unless there's a surge, so the rollout can always finish.
fn random_plan(edit rng: random.Rng) -> Plan<Int, Int> {
  size = 1 + rng.below(8)
  surge = rng.below(3)
  var members = List<Member<Int, Int>>(), groups = List<Group<Int>>()
  for id in 0..size {
    members.push(Member { id, domain: "{rng.below(3)}", version: [1, 1, 2, target][rng.below(4)] })
  }

  for number in 0..rng.below(4) {
    var ids = List<Int>()
    for id in 0..size {
      if rng.below(3) > 0 { ids.push(id) }
    }

    spare = rng.below(2) + Int(surge == 0)
    groups.push(Group { name: "{number}", required: max(0, ids.size - spare), members: ids })
  }

  var policy = Policy { surge, soak, timeouts, tolerated_failures: rng.below(4) }
  policy.on_failure = Response.all[rng.below(2)]
  if rng.below(2) == 0 { policy.max_at_once = 1 + rng.below(2) }
  if rng.below(2) == 0 { policy.max_report_age = [8m, 30m][rng.below(2)] }
  Plan { members, groups, target, policy }
}

fn World.new(seed: u64) -> World {
  var rng = random.new(seed)
  plan = random_plan(edit rng)
  machines = plan.members.map(member => Machine {
    name: member.id,
    domain: member.domain,
    first_version: member.version,
    original: member.version,
    groups: List
      .filled_by(plan.groups.size, n => Int(n))
      .filter(n => plan.groups[n].members.has(member.id)),
    version: member.version,
  })

  domains = Set.of(plan.members.map(member => member.domain)).keys()
  World { rng, change: Rollout.new(plan), plan, machines, domains, turns: domains }
}

fn World.is_permanent(self, id: Int) -> Bool { @machines[id].domain is not none }

// The ids of the permanent members that are in the fleet, in its order.
fn World.members(self) -> List<Int> {
  var ids = List<Int>()
  for id, machine in @machines {
    if machine.domain is not none and not machine.is_gone { ids.push(id) }
  }

  ids
}

fn World.members_in(self, domain: Text?) -> List<Int> {
  @members().filter(id => @machines[id].domain == domain)
}

fn World.find_member(self, name: Int) -> Int? {
  @machines.find_where(it => it.name == name and it.domain is not none and not it.is_gone)
}

fn World.member_named(self, name: Int) -> Int {
  @find_member(name) else panic("isn't in the fleet")
}

fn World.machine_of(self, action: Action<Int, Int>) -> Int {
  match action {
    :drain(name) | :update(name, _) | :verify(name, _) => @member_named(name)
    :add(temporary, _, _) | :retire(temporary) => @machines.find_where(
      it => it.name == Int(temporary) and it.domain is none
    ) else @machines.size
  }
}

// A report that's too old, or too far ahead, counts as no report.
fn World.health_of(self, machine: Machine) -> Health? {
  if @is_recent(machine.seen_at) and @is_recent(machine.dated) { machine.health } else { none }
}

fn World.is_recent(self, date: Moment) -> Bool {
  age = @plan.policy.max_report_age else return true
  @now - date <= age and date - @now <= age
}

fn World.is_available(self, machine: Machine) -> Bool {
  @health_of(machine) == :healthy and machine.is_serving and not machine.is_busy
}

fn World.healthy_in(self, group: Int) -> Int {
  @machines.count(it => it.groups.has(group) and @is_available(it))
}

fn World.decide(edit self) -> Decision<Int, Int> {
  if @is_paused { @compare_soak_with_resumed() }
  @list_timeouts()
  @expire_reports()
  @follow_soak()
  if @soak_ends is some(end) and end <= @now {
    @check_nobody_was_silent(end - soak, end)
    @end_soak()
  }

  if not @is_paused { @move_on() }
  decision = @change.next(@now)
  expect decision.steps.is_empty() or not @is_paused
  for step in decision.steps { @begin(step) }
  @check_status()
  expect @change.in_flight() == @running
  @check_decision(decision)

  // Asking again changes nothing, so it doesn't matter how often the caller asks.
  var again = copy @change
  expect again.next(@now) == Decision { ..decision, steps: [] } and again == @change
  decision
}

// A report that has expired stays so, whatever the clock does next.
fn World.expire_reports(edit self) {
  for id in 0..@machines.size { @machines[id].health = @health_of(@machines[id]) }
}

// Checks a decision, once its steps are in the books.
fn World.check_decision(self, decision: Decision<Int, Int>) {
  expect soak_end(decision.blockers) == @soak_ends
  expect decision.wake_at == @next_alarm()
  @check_blockers(decision.blockers)
  if not @is_paused { @check_nothing_is_held_back() }
  if decision.blockers.all(is_limit) { @check_nobody_could_be_changed() }
  expect decision.progress is not :under_way or not decision.blockers.is_empty()
  if decision.progress is not :under_way { @check_ending(decision.progress) }
}

// Each reason that's given is true, and no step or report that's awaited is left out.
fn World.check_blockers(self, blockers: [Blocker<Int>]) {
  var awaited: List<Blocker<Int>> = if @is_paused { [:paused] } else { [] }
  for step in @running {
    is_overdue = @timed_out.has(step.id)
    awaited.push(if is_overdue { :overdue(step.id) } else { :awaiting_result(step.id) })
  }

  for id, machine in @machines {
    if @is_permanent(id) {
      if @serves_goal(id) and not @is_settled(id) { awaited.push(:awaiting_report(machine.name)) }
    } else if not machine.is_gone and not machine.is_busy and @health_of(machine) is none {
      awaited.push(:awaiting_temporary_report(Temporary(machine.name)))
    }
  }

  expect awaited.all(blocker => blockers.has(blocker))
  for blocker in blockers {
    match blocker {
      :cannot_drain(name, shortage) => {
        id = @member_named(name)
        expect @is_waiting(id) and @machines[id].domain == @visiting
        @check_shortage(id, shortage)
      }
      :cannot_retire(temporary, shortage) =>
        @check_shortage(@machine_of(:retire(temporary)), shortage)
      :surge_limit(name) =>
        expect @is_waiting(@member_named(name)) and not @can_spare(@member_named(name))
      :at_once_limit => expect not @has_free_place()
      :soaking(domain, _) => expect @last_changed_domain == domain
      else => expect awaited.has(blocker)
    }
  }
}

fn World.check_shortage(self, id: Int, shortage: Shortage<Int>) {
  number = shortage.group.to_int() else panic("a group is named by its number")
  group = @plan.groups[number]
  machine = @machines[id]
  expect machine.groups.has(number) and not machine.is_busy and not @can_spare(id)
  expect shortage.available - Int(@is_available(machine)) < group.required
  expect shortage.required == group.required and shortage.available == @healthy_in(number)
  missing = @members_of(number).filter(it => not @is_available(@machines[it]))
  expect shortage.unavailable == missing.map(it => @machines[it].name)
}

fn World.members_of(self, group: Int) -> List<Int> {
  @members().filter(id => @machines[id].groups.has(group))
}

// A rollout that did nothing would be safe. So while a domain is being changed, each of its members
// goes ahead as soon as it may.
fn World.check_nothing_is_held_back(self) {
  for id in @members_in(@visiting) {
    machine = @machines[id]
    if machine.is_busy or @is_left_alone(id) { continue }
    if machine.is_drained { expect not @has_place(id) and not @has_free_place() }
    if @is_waiting(id) { expect not (@can_spare(id) and @has_free_place()) }
  }
}

// Whether the reason for waiting is a limit of the user's, which no result, report or time is owed
// for.
fn is_limit(blocker: Blocker<Int>) -> Bool {
  blocker is :cannot_drain(_, _) | :cannot_retire(_, _) | :surge_limit(_) | :at_once_limit
}

// A rollout only comes to rest if those limits hold back every member that's due, in any domain.
fn World.check_nobody_could_be_changed(self) {
  for id in @members() {
    if not @is_due(id) { continue }
    machine = @machines[id]
    expect not machine.is_drained and @health_of(machine) != :unhealthy
    expect machine.groups.any(group => {
      others = @members_of(group).count(it => it != id and @is_available(@machines[it]))
      helpers =
        @machines.count(it => it.domain is none and it.groups.has(group) and @is_available(it))
      others + helpers + @surge_room() < @plan.groups[group].required
    })
  }
}

fn World.is_due(self, id: Int) -> Bool {
  machine = @machines[id]
  not @is_left_alone(id)
    and not @serves_goal(id)
    and (@is_rolling_back or machine.version is none or machine.is_late)
}

// A rollout ends only when nothing is left to do, and names each member that it has left behind.
fn World.check_ending(self, progress: Progress<Int>) {
  expect @running.is_empty() and @temporaries().is_empty()
  expect not @machines.any(it => it.is_unsoaked)
  var left_behind = List<Int>()
  for id in @members() {
    machine = @machines[id]
    expect @is_settled(id)
    has_recovered = @serves_goal(id) and @is_available(machine)
    would_need_step = machine.is_set_aside and not @serves_goal(id)
    if (machine.has_failed and not has_recovered) or would_need_step {
      left_behind.push(machine.name)
    }

    if progress is :updated | :rolled_back { expect machine.version == @goal(id) }
  }

  complete: Progress<Int> = if @is_rolling_back { :rolled_back } else { :updated }
  expect progress == if left_behind.is_empty() { complete } else { :incomplete(left_behind) }
}

fn World.temporaries(self) -> List<Temporary> {
  @machines.filter_map(it => if it.domain is none and not it.is_gone {
    Temporary(it.name)
  } else {
    none
  })
}

fn World.check_status(self) {
  expect @change.failures == @failures and @change.temporaries() == @temporaries()
  aside = @machines.filter_map(it => if it.is_set_aside { it.name } else { none })
  expect @change.members_set_aside() == aside
  expect @change.is_paused == @is_paused and @change.is_rolling_back() == @is_rolling_back
}

// Returns the first deadline, end of a soak or time to probe that's still to come.
fn World.next_alarm(self) -> Moment? {
  var times = @running.map(step => step.deadline)
  if @soak_ends is some(end) { times.push(end) }
  if @soak_ends is not none and @plan.policy.max_report_age is some(age) {
    times.push(@now + age / 2)
  }

  times.sorted().first_where(time => time > @now)
}

// A pause makes no difference to when the soak ends, or to whose ill health would be a failure.
fn World.compare_soak_with_resumed(self) {
  var paused = copy @change, resumed = copy @change
  resumed.resume()
  expect soak_end(paused.next(@now).blockers) == soak_end(resumed.next(@now).blockers)
  for id in @members() { expect @would_fail(paused, id) == @would_fail(resumed, id) }
}

fn World.would_fail(self, change: Rollout<Int, Int>, id: Int) -> Bool {
  var trial = copy change
  trial.report(@machines[id].name, :unhealthy, @now, @now)
  trial.failures.size > change.failures.size
}

fn soak_end(blockers: [Blocker<Int>]) -> Moment? {
  for blocker in blockers {
    if blocker is :soaking(_, until) { return until }
  }

  none
}

// A soak runs while its domain is ready to be left.
fn World.follow_soak(edit self) {
  // Taking out a member doesn't stop a soak, even if that leaves nothing to repair.
  is_unfinished = not @is_finished(@visiting)
  @stays_for_adds = @stays_for_adds and is_unfinished and @machines.any(it => @is_arriving(it))
  has_repair = is_unfinished and @detour_from(@visiting) is not none
  @has_lost_member = @has_lost_member
    and is_unfinished
    and not has_repair
    and (@soak_ends is not none or not @machines.any(it => it.is_unsoaked))
    and @is_stuck(@visiting)
  @soaks_for_repair = has_repair
  if not @machines.any(it => it.is_unsoaked) { return }
  @soak_ends = if @is_ready_to_leave() { @soak_ends else (@now + soak) } else { none }
}

// Nothing waits for the domain's members any more, until they're changed again.
fn World.end_soak(edit self) {
  @soak_ends = none
  for edit machine in @machines { machine.is_unsoaked = false }
}

// No stretch of a soak that's longer than the report age passes without news of a changed member.
fn World.check_nobody_was_silent(self, start: Moment, end: Moment) {
  age = @plan.policy.max_report_age else return
  for id, machine in @machines {
    if not @is_watched(id) { continue }
    dates = machine.reports.map(report => report.date).filter(date => start < date < end)
    times = (dates + [start, end]).sorted()
    for at in 1..times.size { expect times[at] - times[at - 1] <= age }
  }
}

// Whether the domain is finished, or is stuck while there's another to leave for.
fn World.is_ready_to_leave(self) -> Bool {
  @is_finished(@visiting) or @detour_from(@visiting) is not none or @has_lost_member
}

fn World.is_finished(self, domain: Text?) -> Bool { @members_in(domain).all(id => @is_settled(id)) }

fn World.is_stuck(self, domain: Text?) -> Bool {
  @members_in(domain).all(id => @is_settled(id) or (@is_waiting(id) and not @can_spare(id)))
}

fn World.is_stalled(self, domain: Text?) -> Bool {
  temporaries = @temporaries().map(it => @machine_of(:retire(it)))
  @is_stuck(domain)
    and @running.is_empty()
    and temporaries.all(id => @health_of(@machines[id]) is not none and not @can_spare(id))
    and not @members_in(domain).any(id => @is_waiting(id) and @can_spare(id, @surge_room()))
}

fn World.surge_room(self) -> Int { @plan.policy.surge - @temporaries().size }

fn World.is_arriving(self, machine: Machine) -> Bool {
  if machine.domain is not none or machine.is_gone { return false }
  if not machine.is_busy { return not machine.has_failed and not @is_available(machine) }
  @running.any(step => step.action is :add(temporary, _, _) and Int(temporary) == machine.name)
}

fn World.detour_from(self, domain: Text?) -> Text? {
  if not @is_stuck(domain) or @stays_for_adds { return none }
  members = @members()
  if not @is_stalled(domain) {
    return @machines[try members.last_where(id => @can_repair(id))].domain
  }

  due = members.filter(id => @could_change(id, added: @surge_room()))
  ailing = due.filter(id => not @is_available(@machines[id]))
  first = if ailing.is_empty() { due } else { ailing }
  @domains[try @domains.find_last_where(name => first.any(id => @machines[id].domain == name))]
}

// Leaves a domain that has soaked, for the next that has something to change.
fn World.move_on(edit self) {
  if @machines.any(it => it.is_unsoaked) or not @is_ready_to_leave() { return }
  if @visiting is some(domain) and not @is_finished(domain) { @visit_next(domain) }
  @visiting = none
  @soaks_for_repair = false
  @has_lost_member = false
  while @visiting is none and not @turns.is_empty() {
    domain = @turns.remove(0)
    @past.add(domain)
    if @is_finished(domain) { continue }
    detour = @detour_from(domain)
    if detour is not none { @visit_next(domain) }
    @visiting = detour else domain
    @stays_for_adds = @is_stuck(@visiting) and @members().any(id => @can_repair(id))
  }
}

fn World.visit_next(edit self, domain: Text) {
  @turns.retain(other => other != domain)
  @turns.insert(0, domain)
}

fn World.is_left_alone(self, id: Int) -> Bool {
  machine = @machines[id]
  not machine.is_busy and (machine.has_failed or machine.is_set_aside or machine.is_gone)
}

fn World.is_settled(self, id: Int) -> Bool {
  machine = @machines[id]
  @is_left_alone(id) or (@serves_goal(id) and (@is_available(machine) or not machine.is_unsoaked))
}

fn World.serves_goal(self, id: Int) -> Bool {
  machine = @machines[id]
  machine.is_serving and not machine.is_busy and machine.version == @goal(id)
}

fn World.is_waiting(self, id: Int) -> Bool {
  machine = @machines[id]
  not (machine.is_busy or machine.is_drained or @is_left_alone(id) or @serves_goal(id))
}

fn World.can_spare(self, id: Int, added: Int = 0) -> Bool {
  machine = @machines[id]
  @health_of(machine) == :unhealthy
    or machine.groups.all(
      group => @healthy_in(group) + added - Int(@is_available(machine))
        >= @plan.groups[group].required
    )
}

// Whether the member is due, and could take its next step with that many more temporary members.
fn World.could_change(self, id: Int, added: Int) -> Bool {
  @is_due(id) and (@machines[id].is_drained or @can_spare(id, added))
}

fn World.can_repair(self, id: Int) -> Bool {
  not @is_available(@machines[id]) and @could_change(id, added: 0)
}

// Steps time out in the order of their deadlines, and in a tie, in the order that they were issued.
fn World.list_timeouts(edit self) {
  for step in @running.sorted_by(step => step.deadline) {
    if @now < step.deadline or @timed_out.has(step.id) { continue }
    @timed_out.push(step.id)
    @fail_step(step, :timed_out(step.action))
  }
}

fn World.fail_step(edit self, step: Step<Int, Int>, failure: Failure<Int, Int>) {
  @failures.push(failure)
  if not @superseded.has(step.id) { @strike(@machine_of(step.action)) }
}

// Counts a machine's failure against the policy.
fn World.strike(edit self, id: Int) {
  @strikes += 1
  if @strikes <= @plan.policy.tolerated_failures { return }
  if @is_rolling_back or not @is_permanent(id) or @plan.policy.on_failure is :pause {
    @is_paused = true
  } else {
    @turn_around()
  }
}

fn World.turn_around(edit self) {
  @is_rolling_back = true
  @superseded = @running.map(step => step.id)
  @strikes = 0
  @turns = @domains.reversed()
  @past.clear()
  if @visiting is some(domain) { @past.add(domain) }
  for id in @members() {
    if not @serves_goal(id) { @machines[id].has_failed = false }
  }
}

fn time_allowed(action: Action<Int, Int>) -> Duration {
  match action {
    :drain(_) => timeouts.drain
    :update(_, _) => timeouts.update
    :verify(_, _) => timeouts.verify
    :add(_, _, _) => timeouts.add
    :retire(_) => timeouts.retire
  }
}

fn World.begin(edit self, step: Step<Int, Int>) {
  @check_step(step)
  before = @healthy_counts()
  @note_step(step)
  @check_limits(step, before)
}

// Checks a new step, before it's in the books.
fn World.check_step(self, step: Step<Int, Int>) {
  expect step.deadline == @now + time_allowed(step.action)
  id = @machine_of(step.action)
  match step.action {
    :add(temporary, like, version) => {
      expect id == @machines.size and version == @machines[@member_named(like)].original
      expect Int(temporary) == @machines.count(it => it.domain is none)
      return
    }
    :update(_, version) | :verify(_, version) => {
      expect @machines[id].is_drained and version == @goal(id)
      expect step.action is :update(_, _) or @machines[id].version == version
    }
    :drain(_) | :retire(_) => @check_rests_on_recent_reports(id)
  }

  expect not @machines[id].is_busy and not @machines[id].is_gone
  if @machines[id].domain is some(domain) {
    @check_domain_has_its_turn(domain)
    @check_member_may_go_ahead(id, step.action)
  }
}

fn World.check_domain_has_its_turn(self, domain: Text) {
  expect @visiting == domain
  if @last_changed_domain is some(previous) and previous != domain {
    expect @members().all(id => not @machines[id].is_busy)
    expect @now + @time_lost - @changed_at >= soak
    expect not @machines.any(it => it.is_unsoaked)
  }
}

fn World.check_member_may_go_ahead(self, id: Int, action: Action<Int, Int>) {
  machine = @machines[id]
  expect not machine.has_failed and not machine.is_set_aside
  expect machine.first_version != target or @goal(id) != target
  expect action is not :drain(_) or @is_waiting(id)
  if @plan.policy.max_at_once is some(limit) {
    expect @members().count(it => @machines[it].is_busy) < limit
  }

  expect @has_place(id) or @has_free_place()
}

// Checks the groups and the surge limit once the step is in flight. `before` has the groups' counts
// from just before it.
fn World.check_limits(self, step: Step<Int, Int>, before: [Int]) {
  for number, group in @plan.groups {
    expect @healthy_in(number) >= min(group.required, before[number])
  }

  // A member without a current report may be serving, so its groups need enough without it.
  machine = @machines[@machine_of(step.action)]
  if step.action is :drain(_) | :retire(_) and @health_of(machine) != :unhealthy {
    for group in machine.groups { expect @healthy_in(group) >= @plan.groups[group].required }
  }

  expect @temporaries().size <= @plan.policy.surge
}

fn World.healthy_counts(self) -> List<Int> {
  List.filled_by(@plan.groups.size, group => @healthy_in(group))
}

fn World.note_step(edit self, step: Step<Int, Int>) {
  if step.action is :add(temporary, like, version) {
    @machines.push(Machine {
      name: Int(temporary),
      first_version: version,
      original: version,
      groups: @machines[@member_named(like)].groups,
      version,
      is_serving: false,
    })
  }

  id = @machine_of(step.action)
  @running.push(step)
  @machines[id].is_busy = true
  if @is_permanent(id) {
    @last_changed_domain = @machines[id].domain
    @machines[id].is_under_way = true
    @machines[id].is_unsoaked = true
  }
}

// Whatever the clock has done, there are reports from about now to justify taking the machine out.
fn World.check_rests_on_recent_reports(self, id: Int) {
  if @was_recently(@machines[id], :unhealthy) { return }
  for group in @machines[id].groups {
    var others = 0
    for other, machine in @machines {
      is_working = machine.groups.has(group) and machine.is_serving and not machine.is_busy
      if other != id and is_working and @was_recently(machine, :healthy) { others += 1 }
    }

    expect others >= @plan.groups[group].required
  }
}

fn World.was_recently(self, machine: Machine, health: Health) -> Bool {
  machine.reports.any(report => report.health == health and @is_recent(report.date))
}

// Whether the member counts against `max_at_once`.
fn World.has_place(self, id: Int) -> Bool {
  machine = @machines[id]
  machine.is_busy
    or (machine.is_drained and machine.is_under_way)
    or (@serves_goal(id) and not @is_settled(id))
}

fn World.has_free_place(self) -> Bool {
  limit = @plan.policy.max_at_once else return true
  @members().count(id => @has_place(id)) < limit
}

fn World.goal(self, id: Int) -> Int {
  if @is_rolling_back { @machines[id].original } else { target }
}

// Gives the result of the step that's at that place among those running.
fn World.finish(edit self, at: Int, outcome: Outcome) {
  @now += 1ms
  id = @running[at].id
  @note_result(at, outcome)
  @change.record(id, outcome, @now)
  @check_status()
}

fn World.note_result(edit self, at: Int, outcome: Outcome) {
  @list_timeouts()
  step = @running.remove(at)
  @finished.push(step.id)
  id = @machine_of(step.action)
  if @is_permanent(id) { @changed_at = @now + @time_lost }
  @machines[id].take_result(step.action, outcome, @now)
  if outcome is :succeeded { return }

  if not @superseded.has(step.id) or not @is_permanent(id) {
    @machines[id].has_failed = true
    @machines[id].is_under_way = false
  }

  if not @timed_out.has(step.id) { @fail_step(step, :step_failed(step.action)) }
}

fn World.report(edit self, id: Int, health: Health, delay: Duration = 0s) {
  if @is_permanent(id) and @machines[id].is_gone { return }
  @now += 1ms
  dated = @now - delay
  @note_report(id, Report { health, date: min(dated, @now) })
  name = @machines[id].name
  if @is_permanent(id) {
    @change.report(name, health, dated, @now)
  } else {
    @change.report_temporary(Temporary(name), health, dated, @now)
  }

  @check_status()
}

fn World.note_report(edit self, id: Int, report: Report) {
  if report.health is :unhealthy { @list_timeouts() }
  was_silent = @was_silent_in_soak(id, report.date)
  is_only_recent_one = @is_recent(report.date) and @health_of(@machines[id]) is none
  @machines[id].take_report(report, @now, is_only_recent_one)

  name = @machines[id].name
  has_lapsed = @machines[id].has_lapsed(report)
  if not @is_permanent(id) {
    if has_lapsed { @fail_machine(id, :temporary_unhealthy(Temporary(name))) }
  } else if @is_watched(id) {
    if has_lapsed or was_silent or @machines[id].health is none { @soak_ends = none }
    if has_lapsed { @fail_machine(id, :turned_unhealthy(name)) }
  }
}

// Whether the machine's latest report expired before that date, and before the running soak's end.
fn World.was_silent_in_soak(self, id: Int, date: Moment) -> Bool {
  age = @plan.policy.max_report_age else return false
  expires_at = min(@machines[id].seen_at, @machines[id].dated) + age
  expires_at < date and @soak_ends is some(end) and expires_at < end
}

// Whether the member's health matters to a soak.
fn World.is_watched(self, id: Int) -> Bool {
  @machines[id].is_unsoaked and not @is_left_alone(id) and @serves_goal(id)
}

fn World.fail_machine(edit self, id: Int, failure: Failure<Int, Int>) {
  @machines[id].has_failed = true
  @failures.push(failure)
  @strike(id)
}

fn World.repeat_result(edit self, id: StepId, outcome: Outcome) {
  before = @change
  @change.record(id, outcome, @now)
  expect @change == before
}

// Asks for more time for a step, which may have ended or timed out, or not have been issued.
fn World.extend_deadline(edit self, id: StepId, length: Duration) {
  before = @change
  if @running.find_where(step => step.id == id) is some(at) {
    deadline = @running[at].deadline
    if @timed_out.has(id) or deadline <= @now {
      expect @change.extend_deadline(id, @now, length) fails ExtendError.timed_out(deadline)
    } else if @now + length <= deadline {
      expect @change.extend_deadline(id, @now, length) == deadline
    } else {
      @running[at].deadline = @now + length
      expect @change.extend_deadline(id, @now, length) == @now + length
      expect @change.in_flight() == @running
      return
    }
  } else if @finished.has(id) {
    expect @change.extend_deadline(id, @now, length) fails ExtendError.has_result
  } else {
    expect @change.extend_deadline(id, @now, length) fails NotFound.step
  }

  expect @change == before
}

fn World.extend_at_random(edit self) {
  var id = StepId(@rng.below(@running.size + @finished.size + 2) - 1)
  if @rng.below(4) > 0 and @rng.choice(@running) is some(step) { id = step.id }
  @extend_deadline(id, [-5m, 0s, 20m, 45m, 80m, 3h][@rng.below(6)])
}

fn World.retry(edit self, id: Int) {
  before = @change
  @change.retry(@machines[id].name)
  if @machines[id].has_failed { @note_retry(id) } else { expect @change == before }
}

fn World.note_retry(edit self, id: Int) {
  @machines[id].has_failed = false
  @machines[id].version = none
  if @machines[id].domain is some(domain) and not @machines[id].is_set_aside { @visit_next(domain) }
}

fn World.roll_back(edit self) {
  if not @is_rolling_back { @turn_around() }
  @change.roll_back()
}

fn World.set_paused(edit self, is_paused: Bool) {
  @is_paused = is_paused
  if is_paused { @change.pause() } else { @change.resume() }
}

fn World.set_clock_back(edit self, amount: Duration) {
  @now -= amount
  @time_lost += amount
}

fn World.set_aside(edit self, id: Int) {
  @change.set_aside(@machines[id].name)
  @note_set_aside(id)
}

fn World.note_set_aside(edit self, id: Int) {
  edit machine = @machines[id]
  if machine.is_set_aside { return }
  machine.is_set_aside = true
  if machine.is_unsoaked {
    machine.version = none
    machine.is_under_way = false
  }

  if @soaks_for_repair { @has_lost_member = true }
}

fn World.bring_back(edit self, id: Int) {
  @change.bring_back(@machines[id].name)
  @note_brought_back(id)
}

fn World.note_brought_back(edit self, id: Int) {
  if replace(edit @machines[id].is_set_aside, false) { @welcome(id) }
}

// The rollout goes back for a member that needs a change, if its domain's turn is past.
fn World.welcome(edit self, id: Int) {
  domain = @machines[id].domain else panic("it's a permanent member")
  if @is_settled(id) or @visiting == domain or not @past.has(domain) { return }
  @machines[id].is_late = true
  @visit_next(domain)
}

fn World.remove(edit self, id: Int) {
  before = @change
  machine = @machines[id]
  if machine.is_busy {
    expect @change.remove(machine.name) fails RemoveError.step_in_flight(_)
  } else if machine.groups.any(group => @members_of(group).size == @plan.groups[group].required) {
    expect @change.remove(machine.name) fails RemoveError.too_few_members(_)
  } else {
    @change.remove(machine.name)
    @note_removal(id)
    return
  }

  expect @change == before
}

fn World.note_removal(edit self, id: Int) {
  @machines[id] = Machine { ..@machines[id], is_gone: true, is_serving: false, is_set_aside: false }
  if @soaks_for_repair { @has_lost_member = true }
}

fn World.join(edit self, member: Member<Int, Int>, groups: List<Int>, roll_back_to: Int? = none) {
  before = @change
  names = groups.map(group => "{group}")
  if @find_member(member.id) is not none or groups.has(@plan.groups.size) {
    expect @change.join(member, names, @now, roll_back_to) fails JoinError(_)
    expect @change == before
    return
  }

  @change.join(member, names, @now, roll_back_to)
  @note_join(member, groups, roll_back_to)
}

fn World.note_join(edit self, member: Member<Int, Int>, groups: List<Int>, roll_back_to: Int?) {
  id = @machines.size
  @machines.push(Machine {
    name: member.id,
    domain: member.domain,
    first_version: member.version,
    original: roll_back_to else member.version,
    groups,
    version: member.version,
    seen_at: @now,
    dated: @now,
    ended_at: @now,
  })

  if not @domains.has(member.domain) {
    @domains.push(member.domain)
    has_ended = @visiting is none and @turns.is_empty() and @is_settled(id)
    if @is_rolling_back or has_ended {
      @past.add(member.domain)
    } else {
      @turns.push(member.domain)
    }
  }

  @welcome(id)
}

// An id may be in use, or be a removed member's, and a domain or a group may be unknown.
fn World.join_at_random(edit self, name: Int) {
  member = Member<Int, Int> {
    id: name,
    domain: "{@rng.below(5)}",
    version: [1, 2, target][@rng.below(3)],
  }

  var groups = List<Int>()
  for group in 0..@plan.groups.size {
    if @rng.below(3) > 0 { groups.push(group) }
  }

  if @rng.below(10) == 0 { groups.push(@plan.groups.size) }
  roll_back_to: Int? = if @rng.below(2) == 0 { none } else { [0, 1, target][@rng.below(3)] }
  @join(member, groups, roll_back_to)
}

fn World.change_fleet(edit self) {
  name = @rng.below(@plan.members.size + 2)
  match (@rng.below(10), @find_member(name)) {
    (0..=2, some(id)) => @set_aside(id)
    (3..=7, some(id)) => @bring_back(id)
    (8, some(id)) => @remove(id)
    (0..=2, none) => expect @change.report(name, :healthy, @now, @now) fails :member
    else => @join_at_random(name)
  }

  @check_status()
}

// Brings everyone back, and gives each group a member to spare if there's no surge.
fn World.restore_fleet(edit self) {
  for id in @members() { @bring_back(id) }
  for number in 0..@plan.groups.size {
    required = @plan.groups[number].required
    if @plan.policy.surge == 0 and required > 0 and @members_of(number).size == required {
      @join(Member { id: 100 + number, domain: "0", version: 1 }, [number])
    }
  }
}

// One in `odds` of the results and reports is bad.
fn World.random_event(edit self, odds: Int) {
  is_bad = @rng.below(odds) == 0
  health: Health = if is_bad { :unhealthy } else { :healthy }
  id = @rng.below(@machines.size)
  unlisted = @running.filter(step => not @timed_out.has(step.id))
  failure_count = @change.failures.size
  match @rng.below(109) {
    0..=24 => _ = @decide()
    25..=49 => if not @running.is_empty() {
      @finish(@rng.below(@running.size), if is_bad { :failed } else { :succeeded })
    }
    50..=75 => @report(id, health)
    76..=77 => @report(id, health, (@rng.below(120) - 60) * 1m)  // The prober's clock is wrong.
    78..=82 => @report(id, health, @rng.below(50) * 1ms)
    83..=86 => if @rng.choice(@finished) is some(step) {
      @repeat_result(step, Outcome.all[@rng.below(2)])
    }
    87..=91 => @now += if is_bad { 2h } else { 6m }
    92 => @set_paused(true)
    93..=96 => @set_paused(false)
    97..=98 => {
      members = @members()
      if not members.is_empty() { @retry(members[id % members.size]) }
    }
    99 => @set_clock_back([5ms, 3m, 1h][@rng.below(3)])
    100..=107 => @extend_at_random()
    else => if is_bad { @roll_back() }
  }

  @check_no_failure_is_early(@change.failures[failure_count..], unlisted)
  @check_status()
}

// Whatever the call was, none of the failures that it added is ahead of a timeout that was due
// first.
fn World.check_no_failure_is_early(self, added: [Failure<Int, Int>], unlisted: [Step<Int, Int>]) {
  for at, failure in added {
    own = unlisted.first_where(step => failure == :timed_out(step.action))
    for step in unlisted {
      was_due = if own is some(late) {
        (step.deadline, step.id) < (late.deadline, late.id)
      } else {
        step.deadline <= @now
      }

      if was_due { expect added[..at].has(:timed_out(step.action)) }
    }
  }
}

// Has the rollout get as far as it can while some members are dead, and the rest are all reported
// healthy, even those whose step has failed.
fn World.carry_on_with_losses(edit self) {
  dead = @members().filter(_ => @rng.below(4) == 0)
  if @rng.below(2) == 0 { @roll_back() }
  for id in @members() { @retry(id) }
  for _ in 0..60 {
    while not @running.is_empty() { @finish(0, :succeeded) }
    @now += soak / 2
    for id in 0..@machines.size {
      @report(id, if dead.has(id) { :unhealthy } else { :healthy })
    }

    @set_paused(false)
    if @decide().blockers.all(is_limit) { return }
  }
}

// Stops all the failures, and has the operator resume and retry until the rollout ends.
fn World.recover(edit self) {
  for _ in 0..200 {
    while not @running.is_empty() { @finish(0, :succeeded) }
    @now += soak / 2  // The shortest report age is less than a soak.
    for id in 0..@machines.size {
      @report(id, if @machines[id].is_serving { :healthy } else { :unhealthy })
    }

    for id in @members() { @retry(id) }
    @set_paused(false)
    progress = @decide().progress
    if progress is :under_way { continue }
    expect progress == if @is_rolling_back { :rolled_back } else { :updated }
    return
  }

  // It's stuck, and this shows why.
  expect @decide().blockers == []
}

fn run_fleet(seed: u64, has_turnover: Bool = false, has_losses: Bool = false) {
  var world = World.new(seed)
  odds = [3, 15, 100][world.rng.below(3)]
  for _ in 0..world.rng.below(600) {
    if has_turnover and world.rng.below(12) == 0 { world.change_fleet() }
    world.random_event(odds)
  }

  if has_losses { world.carry_on_with_losses() }
  if has_turnover { world.restore_fleet() }
  world.recover()
  world.check_all_on_goal()
}

// Every member is in service on the version that it should have, and no temporary one is left.
fn World.check_all_on_goal(self) {
  for id, machine in @machines {
    if @is_permanent(id) and not machine.is_gone {
      expect machine.is_serving and machine.version == @goal(id)
    } else {
      expect machine.is_gone
    }
  }
}

test "the rules hold whatever fails, and the rollout ends once the failures do" (seed: u64) {
  run_fleet(seed)
}

// Some slips show in only one fleet in a thousand, and the test above tries fewer than that.
test "the same, for many fleets on every run" {
  set_time_limit(120s)
  run_fleet(u64(each(0..10_000)))
}

test "the rules hold while members sit out, leave and join" (seed: u64) {
  run_fleet(seed, has_turnover: true)
}

test "the same, for many changing fleets on every run" {
  set_time_limit(120s)
  run_fleet(u64(each(0..10_000)), has_turnover: true)
}

test "dead members hold up only those that can't be changed without them" {
  set_time_limit(120s)
  run_fleet(u64(each(10_000..15_000)), has_turnover: each(false, true), has_losses: true)
}
