// Runs rollouts against a fleet in which anything may fail, and checks each step against the rules
// in NOTES.md. The world keeps its own books, from what it says and hears through the public calls.

import random
import rollout { Action, Blocker, Decision, Failure, Group, Health, Member, Outcome, Plan, Policy }
import rollout { ExtendError, JoinError, NotFound, RemoveError }
import rollout { Progress, Response, Rollout, Shortage, Step, StepId, Temporary, Timeouts }
import ./world/books { Books, soak, target }
import ./world/machine { Machine, Report }

// No two kinds of step have the same timeout, so a mix-up shows.
const timeouts = Timeouts { drain: 50m, update: 70m, verify: 40m, add: 60m, retire: 30m }

type World { rng: random.Rng, change: Rollout<Int, Int>, books: Books }

// Every group has a member to spare, unless there's a surge, so the rollout can always finish.
fn random_plan(edit rng: random.Rng) -> Plan<Int, Int> {
  size = 1 + rng.below(8)
  surge = rng.below(3)
  var members = List<Member<Int, Int>>(), groups = List<Group<Int>>()
  for id in 0..size {
    members.push(Member { id, domain: "{rng.below(3)}", version: [1, 1, 2, target][rng.below(4)] })
  }

  for number in 0..rng.below(4) {
    var ids = List<Int>()
    for id in 0..size {
      if rng.below(3) > 0 { ids.push(id) }
    }

    spare = rng.below(2) + Int(surge == 0)
    groups.push(Group { name: "{number}", required: max(0, ids.size - spare), members: ids })
  }

  var policy = Policy { surge, soak, timeouts, tolerated_failures: rng.below(4) }
  policy.on_failure = Response.all[rng.below(2)]
  if rng.below(2) == 0 { policy.max_at_once = 1 + rng.below(2) }
  if rng.below(2) == 0 { policy.max_report_age = [8m, 30m][rng.below(2)] }
  Plan { members, groups, target, policy }
}

fn World.new(seed: u64) -> World {
  var rng = random.new(seed)
  plan = random_plan(edit rng)
  World { rng, change: Rollout.new(plan), books: Books.new(plan) }
}

fn World.decide(edit self) -> Decision<Int, Int> {
  if @books.is_paused { @compare_soak_with_resumed() }
  @books.list_timeouts()
  @books.expire_reports()
  @books.follow_soak()
  if @books.soak_ends is some(end) and end <= @books.now {
    @check_nobody_was_silent(end - soak, end)
    @books.end_soak()
  }

  if not @books.is_paused { @books.move_on() }
  decision = @change.next(@books.now)
  expect decision.steps.is_empty() or not @books.is_paused
  for step in decision.steps { @begin(step) }
  @check_status()
  expect @change.in_flight() == @books.running
  @check_decision(decision)

  // Asking again changes nothing, so it doesn't matter how often the caller asks.
  var again = copy @change
  expect again.next(@books.now) == Decision { ..decision, steps: [] } and again == @change
  decision
}

// Checks a decision, once its steps are in the books.
fn World.check_decision(self, decision: Decision<Int, Int>) {
  expect soak_end(decision.blockers) == @books.soak_ends
  expect decision.wake_at == @next_alarm()
  @check_blockers(decision.blockers)
  if not @books.is_paused { @check_nothing_is_held_back() }
  if decision.blockers.all(is_limit) { @check_nobody_could_be_changed() }
  expect decision.progress is not :under_way or not decision.blockers.is_empty()
  if decision.progress is not :under_way { @check_ending(decision.progress) }
}

// Each reason that's given is true, and no step or report that's awaited is left out.
fn World.check_blockers(self, blockers: [Blocker<Int>]) {
  var awaited: List<Blocker<Int>> = if @books.is_paused { [:paused] } else { [] }
  for step in @books.running {
    is_overdue = @books.timed_out.has(step.id)
    awaited.push(if is_overdue { :overdue(step.id) } else { :awaiting_result(step.id) })
  }

  for id, machine in @books.machines {
    if @books.is_permanent(id) {
      if @books.serves_goal(id) and not @books.is_settled(id) {
        awaited.push(:awaiting_report(machine.name))
      }
    } else if not machine.is_gone and not machine.is_busy and @books.health_of(machine) is none {
      awaited.push(:awaiting_temporary_report(Temporary(machine.name)))
    }
  }

  expect awaited.all(blocker => blockers.has(blocker))
  for blocker in blockers {
    match blocker {
      :cannot_drain(name, shortage) => {
        id = @books.member_named(name)
        expect @books.is_waiting(id) and @books.machines[id].domain == @books.visiting
        @check_shortage(id, shortage)
      }
      :cannot_retire(temporary, shortage) =>
        @check_shortage(@books.machine_of(:retire(temporary)), shortage)
      :surge_limit(name) => expect @books.is_waiting(@books.member_named(name))
        and not @books.can_spare(@books.member_named(name))
      :at_once_limit => expect not @books.has_free_place()
      :soaking(domain, _) => expect @books.last_changed_domain == domain
      else => expect awaited.has(blocker)
    }
  }
}

fn World.check_shortage(self, id: Int, shortage: Shortage<Int>) {
  number = shortage.group.to_int() else panic("a group is named by its number")
  group = @books.plan.groups[number]
  machine = @books.machines[id]
  expect machine.groups.has(number) and not machine.is_busy and not @books.can_spare(id)
  expect shortage.available - Int(@books.is_available(machine)) < group.required
  expect shortage.required == group.required and shortage.available == @books.healthy_in(number)
  missing = @books.members_of(number).filter(it => not @books.is_available(@books.machines[it]))
  expect shortage.unavailable == missing.map(it => @books.machines[it].name)
}

// A rollout that did nothing would be safe. So while a domain is being changed, each of its members
// goes ahead as soon as it may.
fn World.check_nothing_is_held_back(self) {
  for id in @books.members_in(@books.visiting) {
    machine = @books.machines[id]
    if machine.is_busy or @books.is_left_alone(id) { continue }
    if machine.is_drained {
      expect not @books.has_place(id) and not @books.has_free_place()
    }

    if @books.is_waiting(id) {
      expect not (@books.can_spare(id) and @books.has_free_place())
    }
  }
}

// Whether the reason for waiting is a limit of the user's, which no result, report or time is owed
// for.
fn is_limit(blocker: Blocker<Int>) -> Bool {
  blocker is :cannot_drain(_, _) | :cannot_retire(_, _) | :surge_limit(_) | :at_once_limit
}

// A rollout only comes to rest if those limits hold back every member that's due, in any domain.
fn World.check_nobody_could_be_changed(self) {
  for id in @books.members() {
    if not @books.is_due(id) { continue }
    machine = @books.machines[id]
    expect not machine.is_drained and @books.health_of(machine) != :unhealthy
    expect machine.groups.any(group => {
      others =
        @books.members_of(group).count(it => it != id and @books.is_available(@books.machines[it]))
      helpers = @books.machines.count(
        it => it.domain is none and it.groups.has(group) and @books.is_available(it)
      )
      others + helpers + @books.surge_room() < @books.plan.groups[group].required
    })
  }
}

// A rollout ends only when nothing is left to do, and names each member that it has left behind.
fn World.check_ending(self, progress: Progress<Int>) {
  expect @books.running.is_empty() and @books.temporaries().is_empty()
  expect not @books.machines.any(it => it.is_unsoaked)
  var left_behind = List<Int>()
  for id in @books.members() {
    machine = @books.machines[id]
    expect @books.is_settled(id)
    has_recovered = @books.serves_goal(id) and @books.is_available(machine)
    would_need_step = machine.is_set_aside and not @books.serves_goal(id)
    if (machine.has_failed and not has_recovered) or would_need_step {
      left_behind.push(machine.name)
    }

    if progress is :updated | :rolled_back { expect machine.version == @books.goal(id) }
  }

  complete: Progress<Int> = if @books.is_rolling_back { :rolled_back } else { :updated }
  expect progress == if left_behind.is_empty() { complete } else { :incomplete(left_behind) }
}

fn World.check_status(self) {
  expect @change.failures == @books.failures and @change.temporaries() == @books.temporaries()
  aside = @books.machines.filter_map(it => if it.is_set_aside { it.name } else { none })
  expect @change.members_set_aside() == aside
  expect @change.is_paused == @books.is_paused
    and @change.is_rolling_back() == @books.is_rolling_back
}

// Returns the first deadline, end of a soak or time to probe that's still to come.
fn World.next_alarm(self) -> Moment? {
  var times = @books.running.map(step => step.deadline)
  if @books.soak_ends is some(end) { times.push(end) }
  if @books.soak_ends is not none and @books.plan.policy.max_report_age is some(age) {
    times.push(@books.now + age / 2)
  }

  times.sorted().first_where(time => time > @books.now)
}

// A pause makes no difference to when the soak ends, or to whose ill health would be a failure.
fn World.compare_soak_with_resumed(self) {
  var paused = copy @change, resumed = copy @change
  resumed.resume()
  expect soak_end(paused.next(@books.now).blockers) == soak_end(resumed.next(@books.now).blockers)
  for id in @books.members() { expect @would_fail(paused, id) == @would_fail(resumed, id) }
}

fn World.would_fail(self, change: Rollout<Int, Int>, id: Int) -> Bool {
  var trial = copy change
  trial.report(@books.machines[id].name, :unhealthy, @books.now, @books.now)
  trial.failures.size > change.failures.size
}

fn soak_end(blockers: [Blocker<Int>]) -> Moment? {
  for blocker in blockers {
    if blocker is :soaking(_, until) { return until }
  }

  none
}

// No stretch of a soak that's longer than the report age passes without news of a changed member.
fn World.check_nobody_was_silent(self, start: Moment, end: Moment) {
  age = @books.plan.policy.max_report_age else return
  for id, machine in @books.machines {
    if not @books.is_watched(id) { continue }
    dates = machine.reports.map(report => report.date).filter(date => start < date < end)
    times = (dates + [start, end]).sorted()
    for at in 1..times.size { expect times[at] - times[at - 1] <= age }
  }
}

fn time_allowed(action: Action<Int, Int>) -> Duration {
  match action {
    :drain(_) => timeouts.drain
    :update(_, _) => timeouts.update
    :verify(_, _) => timeouts.verify
    :add(_, _, _) => timeouts.add
    :retire(_) => timeouts.retire
  }
}

fn World.begin(edit self, step: Step<Int, Int>) {
  @check_step(step)
  before = @books.healthy_counts()
  @books.note_step(step)
  @check_limits(step, before)
}

// Checks a new step, before it's in the books.
fn World.check_step(self, step: Step<Int, Int>) {
  expect step.deadline == @books.now + time_allowed(step.action)
  id = @books.machine_of(step.action)
  match step.action {
    :add(temporary, like, version) => {
      expect id == @books.machines.size
        and version == @books.machines[@books.member_named(like)].original
      expect Int(temporary) == @books.machines.count(it => it.domain is none)
      return
    }
    :update(_, version) | :verify(_, version) => {
      expect @books.machines[id].is_drained and version == @books.goal(id)
      expect step.action is :update(_, _) or @books.machines[id].version == version
    }
    :drain(_) | :retire(_) => @check_rests_on_recent_reports(id)
  }

  expect not @books.machines[id].is_busy and not @books.machines[id].is_gone
  if @books.machines[id].domain is some(domain) {
    @check_domain_has_its_turn(domain)
    @check_member_may_go_ahead(id, step.action)
  }
}

fn World.check_domain_has_its_turn(self, domain: Text) {
  expect @books.visiting == domain
  if @books.last_changed_domain is some(previous) and previous != domain {
    expect @books.members().all(id => not @books.machines[id].is_busy)
    expect @books.now + @books.time_lost - @books.changed_at >= soak
    expect not @books.machines.any(it => it.is_unsoaked)
  }
}

fn World.check_member_may_go_ahead(self, id: Int, action: Action<Int, Int>) {
  machine = @books.machines[id]
  expect not machine.has_failed and not machine.is_set_aside
  expect machine.first_version != target or @books.goal(id) != target
  expect action is not :drain(_) or @books.is_waiting(id)
  if @books.plan.policy.max_at_once is some(limit) {
    expect @books.members().count(it => @books.machines[it].is_busy) < limit
  }

  expect @books.has_place(id) or @books.has_free_place()
}

// Checks the groups and the surge limit once the step is in flight. `before` has the groups' counts
// from just before it.
fn World.check_limits(self, step: Step<Int, Int>, before: [Int]) {
  for number, group in @books.plan.groups {
    expect @books.healthy_in(number) >= min(group.required, before[number])
  }

  // A member without a current report may be serving, so its groups need enough without it.
  machine = @books.machines[@books.machine_of(step.action)]
  if step.action is :drain(_) | :retire(_) and @books.health_of(machine) != :unhealthy {
    for group in machine.groups {
      expect @books.healthy_in(group) >= @books.plan.groups[group].required
    }
  }

  expect @books.temporaries().size <= @books.plan.policy.surge
}

// Whatever the clock has done, there are reports from about now to justify taking the machine out.
fn World.check_rests_on_recent_reports(self, id: Int) {
  if @was_recently(@books.machines[id], :unhealthy) { return }
  for group in @books.machines[id].groups {
    var others = 0
    for other, machine in @books.machines {
      is_working = machine.groups.has(group) and machine.is_serving and not machine.is_busy
      if other != id and is_working and @was_recently(machine, :healthy) { others += 1 }
    }

    expect others >= @books.plan.groups[group].required
  }
}

fn World.was_recently(self, machine: Machine, health: Health) -> Bool {
  machine.reports.any(report => report.health == health and @books.is_recent(report.date))
}

// Gives the result of the step that's at that place among those running.
fn World.finish(edit self, at: Int, outcome: Outcome) {
  @books.now += 1ms
  id = @books.running[at].id
  @books.note_result(at, outcome)
  @change.record(id, outcome, @books.now)
  @check_status()
}

fn World.report(edit self, id: Int, health: Health, delay: Duration = 0s) {
  if @books.is_permanent(id) and @books.machines[id].is_gone { return }
  @books.now += 1ms
  dated = @books.now - delay
  @books.note_report(id, Report { health, date: min(dated, @books.now) })
  name = @books.machines[id].name
  if @books.is_permanent(id) {
    @change.report(name, health, dated, @books.now)
  } else {
    @change.report_temporary(Temporary(name), health, dated, @books.now)
  }

  @check_status()
}

fn World.repeat_result(edit self, id: StepId, outcome: Outcome) {
  before = @change
  @change.record(id, outcome, @books.now)
  expect @change == before
}

// Asks for more time for a step, which may have ended or timed out, or not have been issued.
fn World.extend_deadline(edit self, id: StepId, length: Duration) {
  before = @change
  if @books.running.find_where(step => step.id == id) is some(at) {
    deadline = @books.running[at].deadline
    if @books.timed_out.has(id) or deadline <= @books.now {
      expect @change.extend_deadline(id, @books.now, length) fails ExtendError.timed_out(deadline)
    } else if @books.now + length <= deadline {
      expect @change.extend_deadline(id, @books.now, length) == deadline
    } else {
      @books.running[at].deadline = @books.now + length
      expect @change.extend_deadline(id, @books.now, length) == @books.now + length
      expect @change.in_flight() == @books.running
      return
    }
  } else if @books.finished.has(id) {
    expect @change.extend_deadline(id, @books.now, length) fails ExtendError.has_result
  } else {
    expect @change.extend_deadline(id, @books.now, length) fails NotFound.step
  }

  expect @change == before
}

fn World.extend_at_random(edit self) {
  var id = StepId(@rng.below(@books.running.size + @books.finished.size + 2) - 1)
  if @rng.below(4) > 0 and @rng.choice(@books.running) is some(step) { id = step.id }
  @extend_deadline(id, [-5m, 0s, 20m, 45m, 80m, 3h][@rng.below(6)])
}

fn World.retry(edit self, id: Int) {
  before = @change
  @change.retry(@books.machines[id].name)
  if @books.machines[id].has_failed { @books.note_retry(id) } else { expect @change == before }
}

fn World.roll_back(edit self) {
  if not @books.is_rolling_back { @books.turn_around() }
  @change.roll_back()
}

fn World.set_paused(edit self, is_paused: Bool) {
  @books.is_paused = is_paused
  if is_paused { @change.pause() } else { @change.resume() }
}

fn World.set_clock_back(edit self, amount: Duration) {
  @books.now -= amount
  @books.time_lost += amount
}

fn World.set_aside(edit self, id: Int) {
  @change.set_aside(@books.machines[id].name)
  @books.note_set_aside(id)
}

fn World.bring_back(edit self, id: Int) {
  @change.bring_back(@books.machines[id].name)
  @books.note_brought_back(id)
}

fn World.remove(edit self, id: Int) {
  before = @change
  machine = @books.machines[id]
  if machine.is_busy {
    expect @change.remove(machine.name) fails RemoveError.step_in_flight(_)
  } else if machine.groups.any(
    group => @books.members_of(group).size == @books.plan.groups[group].required
  ) {
    expect @change.remove(machine.name) fails RemoveError.too_few_members(_)
  } else {
    @change.remove(machine.name)
    @books.note_removal(id)
    return
  }

  expect @change == before
}

fn World.join(edit self, member: Member<Int, Int>, groups: List<Int>, roll_back_to: Int? = none) {
  before = @change
  names = groups.map(group => "{group}")
  if @books.find_member(member.id) is not none or groups.has(@books.plan.groups.size) {
    expect @change.join(member, names, @books.now, roll_back_to) fails JoinError(_)
    expect @change == before
    return
  }

  @change.join(member, names, @books.now, roll_back_to)
  @books.note_join(member, groups, roll_back_to)
}

// An id may be in use, or be a removed member's, and a domain or a group may be unknown.
fn World.join_at_random(edit self, name: Int) {
  member = Member<Int, Int> {
    id: name,
    domain: "{@rng.below(5)}",
    version: [1, 2, target][@rng.below(3)],
  }

  var groups = List<Int>()
  for group in 0..@books.plan.groups.size {
    if @rng.below(3) > 0 { groups.push(group) }
  }

  if @rng.below(10) == 0 { groups.push(@books.plan.groups.size) }
  roll_back_to: Int? = if @rng.below(2) == 0 { none } else { [0, 1, target][@rng.below(3)] }
  @join(member, groups, roll_back_to)
}

fn World.change_fleet(edit self) {
  name = @rng.below(@books.plan.members.size + 2)
  match (@rng.below(10), @books.find_member(name)) {
    (0..=2, some(id)) => @set_aside(id)
    (3..=7, some(id)) => @bring_back(id)
    (8, some(id)) => @remove(id)
    (0..=2, none) => expect @change.report(name, :healthy, @books.now, @books.now) fails :member
    else => @join_at_random(name)
  }

  @check_status()
}

// Brings everyone back, and gives each group a member to spare if there's no surge.
fn World.restore_fleet(edit self) {
  for id in @books.members() { @bring_back(id) }
  for number in 0..@books.plan.groups.size {
    required = @books.plan.groups[number].required
    if @books.plan.policy.surge == 0
        and required > 0
        and @books.members_of(number).size == required {
      @join(Member { id: 100 + number, domain: "0", version: 1 }, [number])
    }
  }
}

// One in `odds` of the results and reports is bad.
fn World.random_event(edit self, odds: Int) {
  is_bad = @rng.below(odds) == 0
  health: Health = if is_bad { :unhealthy } else { :healthy }
  id = @rng.below(@books.machines.size)
  unlisted = @books.running.filter(step => not @books.timed_out.has(step.id))
  failure_count = @change.failures.size
  match @rng.below(109) {
    0..=24 => _ = @decide()
    25..=49 => if not @books.running.is_empty() {
      @finish(@rng.below(@books.running.size), if is_bad { :failed } else { :succeeded })
    }
    50..=75 => @report(id, health)
    76..=77 => @report(id, health, (@rng.below(120) - 60) * 1m)  // The prober's clock is wrong.
    78..=82 => @report(id, health, @rng.below(50) * 1ms)
    83..=86 => if @rng.choice(@books.finished) is some(step) {
      @repeat_result(step, Outcome.all[@rng.below(2)])
    }
    87..=91 => @books.now += if is_bad { 2h } else { 6m }
    92 => @set_paused(true)
    93..=96 => @set_paused(false)
    97..=98 => {
      members = @books.members()
      if not members.is_empty() { @retry(members[id % members.size]) }
    }
    99 => @set_clock_back([5ms, 3m, 1h][@rng.below(3)])
    100..=107 => @extend_at_random()
    else => if is_bad { @roll_back() }
  }

  @check_no_failure_is_early(@change.failures[failure_count..], unlisted)
  @check_status()
}

// Whatever the call was, none of the failures that it added is ahead of a timeout that was due
// first.
fn World.check_no_failure_is_early(self, added: [Failure<Int, Int>], unlisted: [Step<Int, Int>]) {
  for at, failure in added {
    own = unlisted.first_where(step => failure == :timed_out(step.action))
    for step in unlisted {
      was_due = if own is some(late) {
        (step.deadline, step.id) < (late.deadline, late.id)
      } else {
        step.deadline <= @books.now
      }

      if was_due { expect added[..at].has(:timed_out(step.action)) }
    }
  }
}

// Has the rollout get as far as it can while some members are dead, and the rest are all reported
// healthy, even those whose step has failed.
fn World.carry_on_with_losses(edit self) {
  dead = @books.members().filter(_ => @rng.below(4) == 0)
  if @rng.below(2) == 0 { @roll_back() }
  for id in @books.members() { @retry(id) }
  for _ in 0..60 {
    while not @books.running.is_empty() { @finish(0, :succeeded) }
    @books.now += soak / 2
    for id in 0..@books.machines.size {
      @report(id, if dead.has(id) { :unhealthy } else { :healthy })
    }

    @set_paused(false)
    if @decide().blockers.all(is_limit) { return }
  }
}

// Stops all the failures, and has the operator resume and retry until the rollout ends.
fn World.recover(edit self) {
  for _ in 0..200 {
    while not @books.running.is_empty() { @finish(0, :succeeded) }
    @books.now += soak / 2  // The shortest report age is less than a soak.
    for id in 0..@books.machines.size {
      @report(id, if @books.machines[id].is_serving { :healthy } else { :unhealthy })
    }

    for id in @books.members() { @retry(id) }
    @set_paused(false)
    progress = @decide().progress
    if progress is :under_way { continue }
    expect progress == if @books.is_rolling_back { :rolled_back } else { :updated }
    return
  }

  // It's stuck, and this shows why.
  expect @decide().blockers == []
}

fn run_fleet(seed: u64, has_turnover: Bool = false, has_losses: Bool = false) {
  var world = World.new(seed)
  odds = [3, 15, 100][world.rng.below(3)]
  for _ in 0..world.rng.below(600) {
    if has_turnover and world.rng.below(12) == 0 { world.change_fleet() }
    world.random_event(odds)
  }

  if has_losses { world.carry_on_with_losses() }
  if has_turnover { world.restore_fleet() }
  world.recover()
  world.check_all_on_goal()
}

// Every member is in service on the version that it should have, and no temporary one is left.
fn World.check_all_on_goal(self) {
  for id, machine in @books.machines {
    if @books.is_permanent(id) and not machine.is_gone {
      expect machine.is_serving and machine.version == @books.goal(id)
    } else {
      expect machine.is_gone
    }
  }
}

test "the rules hold whatever fails, and the rollout ends once the failures do" (seed: u64) {
  run_fleet(seed)
}

// Some slips show in only one fleet in a thousand, and the test above tries fewer than that.
test "the same, for many fleets on every run" {
  set_time_limit(120s)
  run_fleet(u64(each(0..10_000)))
}

test "the rules hold while members sit out, leave and join" (seed: u64) {
  run_fleet(seed, has_turnover: true)
}

test "the same, for many changing fleets on every run" {
  set_time_limit(120s)
  run_fleet(u64(each(0..10_000)), has_turnover: true)
}

test "dead members hold up only those that can't be changed without them" {
  set_time_limit(120s)
  run_fleet(u64(each(10_000..15_000)), has_turnover: each(false, true), has_losses: true)
}
