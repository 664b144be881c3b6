// A slow, plain model of what a rollout should know and do. It's kept from the calls that are made
// and the steps that come back, and shares no code with the rollout, so that one slip can't change
// both.

import rollout { Action, Failure, Health, Member, Outcome, Plan, Step, StepId, Temporary, Timeouts }
import ./machine { Machine, Report }

pub const target = 9
pub const soak = 10m

// No two kinds of step have the same timeout, so a mix-up shows.
pub const timeouts = Timeouts { drain: 50m, update: 70m, verify: 40m, add: 60m, retire: 30m }

pub data Books {
  plan: Plan<Int, Int>,
  machines: List<Machine>,
  // The domains in the fleet's order, the one that's being visited, and those still to come.
  domains: List<Text>,
  visiting: Text? = none,
  turns: List<Text>,
  past: Set<Text> = Set(),
  now: Moment = Moment.epoch() + 1000h,
  // How far the clock has been set back, in all.
  time_lost: Duration = 0s,
  running: List<Step<Int, Int>> = [],
  finished: List<StepId> = [],
  timed_out: List<StepId> = [],
  // The domain of the latest step for a permanent member, and when the latest of those truly ended.
  last_changed_domain: Text? = none,
  changed_at: Moment = Moment.epoch(),
  soak_ends: Moment? = none,
  // Whether the soak was for a repair when last asked, and a member has since been taken out.
  soaks_for_repair: Bool = false,
  has_lost_member: Bool = false,
  // Whether a stall brought it here to add temporary members, though there was a repair to make.
  stays_for_adds: Bool = false,
  is_paused: Bool = false,
  is_rolling_back: Bool = false,
  // The steps that were running when the rollback began.
  superseded: List<StepId> = [],
  failures: List<Failure<Int, Int>> = [],
  // How many of those count against the policy.
  strikes: Int = 0,
}

pub fn Books.new(plan: Plan<Int, Int>) -> Books {
  machines = plan.members.map(member => Machine {
    name: member.id,
    domain: member.domain,
    first_version: member.version,
    original: member.version,
    groups: List
      .filled_by(plan.groups.size, n => Int(n))
      .filter(n => plan.groups[n].members.has(member.id)),
    version: member.version,
  })

  domains = Set.of(plan.members.map(member => member.domain)).keys()
  Books { plan, machines, domains, turns: domains }
}

// Who's in the fleet.

pub fn Books.is_permanent(self, id: Int) -> Bool { @machines[id].domain is not none }

// The ids of the permanent members that are in the fleet, in its order.
pub fn Books.members(self) -> List<Int> {
  var ids = List<Int>()
  for id, machine in @machines {
    if machine.domain is not none and not machine.is_gone { ids.push(id) }
  }

  ids
}

pub fn Books.members_in(self, domain: Text?) -> List<Int> {
  @members().filter(id => @machines[id].domain == domain)
}

pub fn Books.members_of(self, group: Int) -> List<Int> {
  @members().filter(id => @machines[id].groups.has(group))
}

pub fn Books.temporaries(self) -> List<Temporary> {
  @machines.filter_map(it => if it.domain is none and not it.is_gone {
    Temporary(it.name)
  } else {
    none
  })
}

pub fn Books.find_member(self, name: Int) -> Int? {
  @machines.find_where(it => it.name == name and it.domain is not none and not it.is_gone)
}

pub fn Books.member_named(self, name: Int) -> Int {
  @find_member(name) else panic("isn't in the fleet")
}

pub fn Books.machine_of(self, action: Action<Int, Int>) -> Int {
  match action {
    :drain(name) | :update(name, _) | :verify(name, _) => @member_named(name)
    :add(temporary, _, _) | :retire(temporary) => @machines.find_where(
      it => it.name == Int(temporary) and it.domain is none
    ) else @machines.size
  }
}

// Health, and the groups' counts.

// A report that's too old, or too far ahead, counts as no report.
pub fn Books.health_of(self, machine: Machine) -> Health? {
  if @is_recent(machine.seen_at) and @is_recent(machine.dated) { machine.health } else { none }
}

pub fn Books.is_recent(self, date: Moment) -> Bool {
  age = @plan.policy.max_report_age else return true
  @now - date <= age and date - @now <= age
}

// A report that has expired stays so, whatever the clock does next.
pub fn Books.expire_reports(edit self) {
  for id in 0..@machines.size { @machines[id].health = @health_of(@machines[id]) }
}

pub fn Books.is_available(self, machine: Machine) -> Bool {
  @health_of(machine) == :healthy and machine.is_serving and not machine.is_busy
}

pub fn Books.healthy_in(self, group: Int) -> Int {
  @machines.count(it => it.groups.has(group) and @is_available(it))
}

pub fn Books.healthy_counts(self) -> List<Int> {
  List.filled_by(@plan.groups.size, group => @healthy_in(group))
}

pub fn Books.can_spare(self, id: Int, added: Int = 0) -> Bool {
  machine = @machines[id]
  @health_of(machine) == :unhealthy
    or machine.groups.all(
      group => @healthy_in(group) + added - Int(@is_available(machine))
        >= @plan.groups[group].required
    )
}

pub fn Books.surge_room(self) -> Int { @plan.policy.surge - @temporaries().size }

// Where each member stands.

pub fn Books.goal(self, id: Int) -> Int {
  if @is_rolling_back { @machines[id].original } else { target }
}

pub fn Books.serves_goal(self, id: Int) -> Bool {
  machine = @machines[id]
  machine.is_serving and not machine.is_busy and machine.version == @goal(id)
}

pub fn Books.is_left_alone(self, id: Int) -> Bool {
  machine = @machines[id]
  not machine.is_busy and (machine.has_failed or machine.is_set_aside or machine.is_gone)
}

pub fn Books.is_settled(self, id: Int) -> Bool {
  machine = @machines[id]
  @is_left_alone(id) or (@serves_goal(id) and (@is_available(machine) or not machine.is_unsoaked))
}

pub fn Books.is_waiting(self, id: Int) -> Bool {
  machine = @machines[id]
  not (machine.is_busy or machine.is_drained or @is_left_alone(id) or @serves_goal(id))
}

// Whether the member's health matters to a soak.
pub fn Books.is_watched(self, id: Int) -> Bool {
  @machines[id].is_unsoaked and not @is_left_alone(id) and @serves_goal(id)
}

fn Books.is_arriving(self, machine: Machine) -> Bool {
  if machine.domain is not none or machine.is_gone { return false }
  if not machine.is_busy { return not machine.has_failed and not @is_available(machine) }
  @running.any(step => step.action is :add(temporary, _, _) and Int(temporary) == machine.name)
}

// Whether the member counts against `max_at_once`.
pub fn Books.has_place(self, id: Int) -> Bool {
  machine = @machines[id]
  machine.is_busy
    or (machine.is_drained and machine.is_under_way)
    or (@serves_goal(id) and not @is_settled(id))
}

pub fn Books.has_free_place(self) -> Bool {
  limit = @plan.policy.max_at_once else return true
  @members().count(id => @has_place(id)) < limit
}

pub fn Books.is_due(self, id: Int) -> Bool {
  machine = @machines[id]
  not @is_left_alone(id)
    and not @serves_goal(id)
    and (@is_rolling_back or machine.version is none or machine.is_late)
}

// Whether the member is due, and could take its next step with that many more temporary members.
fn Books.could_change(self, id: Int, added: Int) -> Bool {
  @is_due(id) and (@machines[id].is_drained or @can_spare(id, added))
}

fn Books.can_repair(self, id: Int) -> Bool {
  not @is_available(@machines[id]) and @could_change(id, added: 0)
}

// Soaks, and the order of the domains.

// A soak runs while its domain is ready to be left.
pub fn Books.follow_soak(edit self) {
  // Taking out a member doesn't stop a soak, even if that leaves nothing to repair.
  is_unfinished = not @is_finished(@visiting)
  @stays_for_adds = @stays_for_adds and is_unfinished and @machines.any(it => @is_arriving(it))
  has_repair = is_unfinished and @detour_from(@visiting) is not none
  @has_lost_member = @has_lost_member
    and is_unfinished
    and not has_repair
    and (@soak_ends is not none or not @machines.any(it => it.is_unsoaked))
    and @is_stuck(@visiting)
  @soaks_for_repair = has_repair
  if not @machines.any(it => it.is_unsoaked) { return }
  @soak_ends = if @is_ready_to_leave() { @soak_ends else (@now + soak) } else { none }
}

// Nothing waits for the domain's members any more, until they're changed again.
pub fn Books.end_soak(edit self) {
  @soak_ends = none
  for edit machine in @machines { machine.is_unsoaked = false }
}

// Whether the machine's latest report expired before that date, and before the running soak's end.
fn Books.was_silent_in_soak(self, id: Int, date: Moment) -> Bool {
  age = @plan.policy.max_report_age else return false
  expires_at = min(@machines[id].seen_at, @machines[id].dated) + age
  expires_at < date and @soak_ends is some(end) and expires_at < end
}

// Whether the domain is finished, or is stuck while there's another to leave for.
fn Books.is_ready_to_leave(self) -> Bool {
  @is_finished(@visiting) or @detour_from(@visiting) is not none or @has_lost_member
}

fn Books.is_finished(self, domain: Text?) -> Bool { @members_in(domain).all(id => @is_settled(id)) }

fn Books.is_stuck(self, domain: Text?) -> Bool {
  @members_in(domain).all(id => @is_settled(id) or (@is_waiting(id) and not @can_spare(id)))
}

fn Books.is_stalled(self, domain: Text?) -> Bool {
  temporaries = @temporaries().map(it => @machine_of(:retire(it)))
  @is_stuck(domain)
    and @running.is_empty()
    and temporaries.all(id => @health_of(@machines[id]) is not none and not @can_spare(id))
    and not @members_in(domain).any(id => @is_waiting(id) and @can_spare(id, @surge_room()))
}

fn Books.detour_from(self, domain: Text?) -> Text? {
  if not @is_stuck(domain) or @stays_for_adds { return none }
  members = @members()
  if not @is_stalled(domain) {
    return @machines[try members.last_where(id => @can_repair(id))].domain
  }

  due = members.filter(id => @could_change(id, added: @surge_room()))
  ailing = due.filter(id => not @is_available(@machines[id]))
  first = if ailing.is_empty() { due } else { ailing }
  @domains[try @domains.find_last_where(name => first.any(id => @machines[id].domain == name))]
}

// Leaves a domain that has soaked, for the next that has something to change.
pub fn Books.move_on(edit self) {
  if @machines.any(it => it.is_unsoaked) or not @is_ready_to_leave() { return }
  if @visiting is some(domain) and not @is_finished(domain) { @visit_next(domain) }
  @visiting = none
  @soaks_for_repair = false
  @has_lost_member = false
  while @visiting is none and not @turns.is_empty() {
    domain = @turns.remove(0)
    @past.add(domain)
    if @is_finished(domain) { continue }
    detour = @detour_from(domain)
    if detour is not none { @visit_next(domain) }
    @visiting = detour else domain
    @stays_for_adds = @is_stuck(@visiting) and @members().any(id => @can_repair(id))
  }
}

fn Books.visit_next(edit self, domain: Text) {
  @turns.retain(other => other != domain)
  @turns.insert(0, domain)
}

// The rollout goes back for a member that needs a change, if its domain's turn is past.
fn Books.welcome(edit self, id: Int) {
  domain = @machines[id].domain else panic("it's a permanent member")
  if @is_settled(id) or @visiting == domain or not @past.has(domain) { return }
  @machines[id].is_late = true
  @visit_next(domain)
}

// Failures.

// Steps time out in the order of their deadlines, and in a tie, in the order that they were issued.
pub fn Books.list_timeouts(edit self) {
  for step in @running.sorted_by(step => step.deadline) {
    if @now < step.deadline or @timed_out.has(step.id) { continue }
    @timed_out.push(step.id)
    @fail_step(step, :timed_out(step.action))
  }
}

fn Books.fail_step(edit self, step: Step<Int, Int>, failure: Failure<Int, Int>) {
  @failures.push(failure)
  if not @superseded.has(step.id) { @strike(@machine_of(step.action)) }
}

fn Books.fail_machine(edit self, id: Int, failure: Failure<Int, Int>) {
  @machines[id].has_failed = true
  @failures.push(failure)
  @strike(id)
}

// Counts a machine's failure against the policy.
fn Books.strike(edit self, id: Int) {
  @strikes += 1
  if @strikes <= @plan.policy.tolerated_failures { return }
  if @is_rolling_back or not @is_permanent(id) or @plan.policy.on_failure is :pause {
    @is_paused = true
  } else {
    @turn_around()
  }
}

pub fn Books.turn_around(edit self) {
  @is_rolling_back = true
  @superseded = @running.map(step => step.id)
  @strikes = 0
  @turns = @domains.reversed()
  @past.clear()
  if @visiting is some(domain) { @past.add(domain) }
  for id in @members() {
    if not @serves_goal(id) { @machines[id].has_failed = false }
  }
}

// What each step and call changes.

pub fn Books.note_step(edit self, step: Step<Int, Int>) {
  if step.action is :add(temporary, like, version) {
    @machines.push(Machine {
      name: Int(temporary),
      first_version: version,
      original: version,
      groups: @machines[@member_named(like)].groups,
      version,
      is_serving: false,
    })
  }

  id = @machine_of(step.action)
  @running.push(step)
  @machines[id].is_busy = true
  if @is_permanent(id) {
    @last_changed_domain = @machines[id].domain
    @machines[id].is_under_way = true
    @machines[id].is_unsoaked = true
  }
}

pub fn Books.note_result(edit self, at: Int, outcome: Outcome) {
  @list_timeouts()
  step = @running.remove(at)
  @finished.push(step.id)
  id = @machine_of(step.action)
  if @is_permanent(id) { @changed_at = @now + @time_lost }
  @machines[id].take_result(step.action, outcome, @now)
  if outcome is :succeeded { return }

  if not @superseded.has(step.id) or not @is_permanent(id) {
    @machines[id].has_failed = true
    @machines[id].is_under_way = false
  }

  if not @timed_out.has(step.id) { @fail_step(step, :step_failed(step.action)) }
}

pub fn Books.note_report(edit self, id: Int, report: Report) {
  if report.health is :unhealthy { @list_timeouts() }
  was_silent = @was_silent_in_soak(id, report.date)
  is_only_recent_one = @is_recent(report.date) and @health_of(@machines[id]) is none
  @machines[id].take_report(report, @now, is_only_recent_one)

  name = @machines[id].name
  has_lapsed = @machines[id].has_lapsed(report)
  if not @is_permanent(id) {
    if has_lapsed { @fail_machine(id, :temporary_unhealthy(Temporary(name))) }
  } else if @is_watched(id) {
    if has_lapsed or was_silent or @machines[id].health is none { @soak_ends = none }
    if has_lapsed { @fail_machine(id, :turned_unhealthy(name)) }
  }
}

pub fn Books.note_retry(edit self, id: Int) {
  @machines[id].has_failed = false
  @machines[id].version = none
  if @machines[id].domain is some(domain) and not @machines[id].is_set_aside { @visit_next(domain) }
}

pub fn Books.note_set_aside(edit self, id: Int) {
  edit machine = @machines[id]
  if machine.is_set_aside { return }
  machine.is_set_aside = true
  if machine.is_unsoaked {
    machine.version = none
    machine.is_under_way = false
  }

  if @soaks_for_repair { @has_lost_member = true }
}

pub fn Books.note_brought_back(edit self, id: Int) {
  if replace(edit @machines[id].is_set_aside, false) { @welcome(id) }
}

pub fn Books.note_removal(edit self, id: Int) {
  @machines[id] = Machine { ..@machines[id], is_gone: true, is_serving: false, is_set_aside: false }
  if @soaks_for_repair { @has_lost_member = true }
}

pub fn Books.note_join(edit self, member: Member<Int, Int>, groups: List<Int>, roll_back_to: Int?) {
  id = @machines.size
  @machines.push(Machine {
    name: member.id,
    domain: member.domain,
    first_version: member.version,
    original: roll_back_to else member.version,
    groups,
    version: member.version,
    seen_at: @now,
    dated: @now,
    ended_at: @now,
  })

  if not @domains.has(member.domain) {
    @domains.push(member.domain)
    has_ended = @visiting is none and @turns.is_empty() and @is_settled(id)
    if @is_rolling_back or has_ended {
      @past.add(member.domain)
    } else {
      @turns.push(member.domain)
    }
  }

  @welcome(id)
}
