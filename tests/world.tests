// Runs rollouts against a fleet in which anything may fail, and checks each step against the rules
// in NOTES.md. The world keeps its own books, from what it says and hears through the public calls.

import random
import rollout { Decision, ExtendError, Group, Health, JoinError, Member, NotFound, Outcome, Plan }
import rollout { Policy, RemoveError, Response, Rollout, Step, StepId, Temporary }
import ./world/books { Books, soak, target, timeouts }
import ./world/checks
import ./world/machine { Report }

type World { rng: random.Rng, change: Rollout<Int, Int>, books: Books }

// Every group has a member to spare, unless there's a surge, so the rollout can always finish.
fn random_plan(edit rng: random.Rng) -> Plan<Int, Int> {
  size = 1 + rng.below(8)
  surge = rng.below(3)
  var members = List<Member<Int, Int>>(), groups = List<Group<Int>>()
  for id in 0..size {
    members.push(Member { id, domain: "{rng.below(3)}", version: [1, 1, 2, target][rng.below(4)] })
  }

  for number in 0..rng.below(4) {
    var ids = List<Int>()
    for id in 0..size {
      if rng.below(3) > 0 { ids.push(id) }
    }

    spare = rng.below(2) + Int(surge == 0)
    groups.push(Group { name: "{number}", required: max(0, ids.size - spare), members: ids })
  }

  var policy = Policy { surge, soak, timeouts, tolerated_failures: rng.below(4) }
  policy.on_failure = Response.all[rng.below(2)]
  if rng.below(2) == 0 { policy.max_at_once = 1 + rng.below(2) }
  if rng.below(2) == 0 { policy.max_report_age = [8m, 30m][rng.below(2)] }
  Plan { members, groups, target, policy }
}

fn World.new(seed: u64) -> World {
  var rng = random.new(seed)
  plan = random_plan(edit rng)
  World { rng, change: Rollout.new(plan), books: Books.new(plan) }
}

fn World.decide(edit self) -> Decision<Int, Int> {
  if @books.is_paused { checks.compare_soak_with_resumed(@books, @change) }
  @books.list_timeouts()
  @books.expire_reports()
  @books.follow_soak()
  if @books.soak_ends is some(end) and end <= @books.now {
    checks.check_nobody_was_silent(@books, end - soak, end)
    @books.end_soak()
  }

  if not @books.is_paused { @books.move_on() }
  decision = @change.next(@books.now)
  expect decision.steps.is_empty() or not @books.is_paused
  for step in decision.steps { @begin(step) }
  checks.check_status(@books, @change)
  expect @change.in_flight() == @books.running
  checks.check_decision(@books, decision)

  // Asking again changes nothing, so it doesn't matter how often the caller asks.
  var again = copy @change
  expect again.next(@books.now) == Decision { ..decision, steps: [] } and again == @change
  decision
}

fn World.begin(edit self, step: Step<Int, Int>) {
  checks.check_step(@books, step)
  before = @books.healthy_counts()
  @books.note_step(step)
  checks.check_limits(@books, step, before)
}

// Gives the result of the step that's at that place among those running.
fn World.finish(edit self, at: Int, outcome: Outcome) {
  @books.now += 1ms
  id = @books.running[at].id
  @books.note_result(at, outcome)
  @change.record(id, outcome, @books.now)
  checks.check_status(@books, @change)
}

fn World.report(edit self, id: Int, health: Health, delay: Duration = 0s) {
  if @books.is_permanent(id) and @books.machines[id].is_gone { return }
  @books.now += 1ms
  dated = @books.now - delay
  @books.note_report(id, Report { health, date: min(dated, @books.now) })
  name = @books.machines[id].name
  if @books.is_permanent(id) {
    @change.report(name, health, dated, @books.now)
  } else {
    @change.report_temporary(Temporary(name), health, dated, @books.now)
  }

  checks.check_status(@books, @change)
}

fn World.repeat_result(edit self, id: StepId, outcome: Outcome) {
  before = @change
  @change.record(id, outcome, @books.now)
  expect @change == before
}

// Asks for more time for a step, which may have ended or timed out, or not have been issued.
fn World.extend_deadline(edit self, id: StepId, length: Duration) {
  before = @change
  if @books.running.find_where(step => step.id == id) is some(at) {
    deadline = @books.running[at].deadline
    if @books.timed_out.has(id) or deadline <= @books.now {
      expect @change.extend_deadline(id, @books.now, length) fails ExtendError.timed_out(deadline)
    } else if @books.now + length <= deadline {
      expect @change.extend_deadline(id, @books.now, length) == deadline
    } else {
      @books.running[at].deadline = @books.now + length
      expect @change.extend_deadline(id, @books.now, length) == @books.now + length
      expect @change.in_flight() == @books.running
      return
    }
  } else if @books.finished.has(id) {
    expect @change.extend_deadline(id, @books.now, length) fails ExtendError.has_result
  } else {
    expect @change.extend_deadline(id, @books.now, length) fails NotFound.step
  }

  expect @change == before
}

fn World.extend_at_random(edit self) {
  var id = StepId(@rng.below(@books.running.size + @books.finished.size + 2) - 1)
  if @rng.below(4) > 0 and @rng.choice(@books.running) is some(step) { id = step.id }
  @extend_deadline(id, [-5m, 0s, 20m, 45m, 80m, 3h][@rng.below(6)])
}

fn World.retry(edit self, id: Int) {
  before = @change
  @change.retry(@books.machines[id].name)
  if @books.machines[id].has_failed { @books.note_retry(id) } else { expect @change == before }
}

fn World.roll_back(edit self) {
  if not @books.is_rolling_back { @books.turn_around() }
  @change.roll_back()
}

fn World.set_paused(edit self, is_paused: Bool) {
  @books.is_paused = is_paused
  if is_paused { @change.pause() } else { @change.resume() }
}

fn World.set_clock_back(edit self, amount: Duration) {
  @books.now -= amount
  @books.time_lost += amount
}

fn World.set_aside(edit self, id: Int) {
  @change.set_aside(@books.machines[id].name)
  @books.note_set_aside(id)
}

fn World.bring_back(edit self, id: Int) {
  @change.bring_back(@books.machines[id].name)
  @books.note_brought_back(id)
}

fn World.remove(edit self, id: Int) {
  before = @change
  machine = @books.machines[id]
  if machine.is_busy {
    expect @change.remove(machine.name) fails RemoveError.step_in_flight(_)
  } else if machine.groups.any(
    group => @books.members_of(group).size == @books.plan.groups[group].required
  ) {
    expect @change.remove(machine.name) fails RemoveError.too_few_members(_)
  } else {
    @change.remove(machine.name)
    @books.note_removal(id)
    return
  }

  expect @change == before
}

fn World.join(edit self, member: Member<Int, Int>, groups: List<Int>, roll_back_to: Int? = none) {
  before = @change
  names = groups.map(group => "{group}")
  if @books.find_member(member.id) is not none or groups.has(@books.plan.groups.size) {
    expect @change.join(member, names, @books.now, roll_back_to) fails JoinError(_)
    expect @change == before
    return
  }

  @change.join(member, names, @books.now, roll_back_to)
  @books.note_join(member, groups, roll_back_to)
}

// An id may be in use, or be a removed member's, and a domain or a group may be unknown.
fn World.join_at_random(edit self, name: Int) {
  member = Member<Int, Int> {
    id: name,
    domain: "{@rng.below(5)}",
    version: [1, 2, target][@rng.below(3)],
  }

  var groups = List<Int>()
  for group in 0..@books.plan.groups.size {
    if @rng.below(3) > 0 { groups.push(group) }
  }

  if @rng.below(10) == 0 { groups.push(@books.plan.groups.size) }
  roll_back_to: Int? = if @rng.below(2) == 0 { none } else { [0, 1, target][@rng.below(3)] }
  @join(member, groups, roll_back_to)
}

fn World.change_fleet(edit self) {
  name = @rng.below(@books.plan.members.size + 2)
  match (@rng.below(10), @books.find_member(name)) {
    (0..=2, some(id)) => @set_aside(id)
    (3..=7, some(id)) => @bring_back(id)
    (8, some(id)) => @remove(id)
    (0..=2, none) => expect @change.report(name, :healthy, @books.now, @books.now) fails :member
    else => @join_at_random(name)
  }

  checks.check_status(@books, @change)
}

// Brings everyone back, and gives each group a member to spare if there's no surge.
fn World.restore_fleet(edit self) {
  for id in @books.members() { @bring_back(id) }
  for number in 0..@books.plan.groups.size {
    required = @books.plan.groups[number].required
    if @books.plan.policy.surge == 0
        and required > 0
        and @books.members_of(number).size == required {
      @join(Member { id: 100 + number, domain: "0", version: 1 }, [number])
    }
  }
}

// One in `odds` of the results and reports is bad.
fn World.random_event(edit self, odds: Int) {
  is_bad = @rng.below(odds) == 0
  health: Health = if is_bad { :unhealthy } else { :healthy }
  id = @rng.below(@books.machines.size)
  unlisted = @books.running.filter(step => not @books.timed_out.has(step.id))
  failure_count = @change.failures.size
  match @rng.below(109) {
    0..=24 => _ = @decide()
    25..=49 => if not @books.running.is_empty() {
      @finish(@rng.below(@books.running.size), if is_bad { :failed } else { :succeeded })
    }
    50..=75 => @report(id, health)
    76..=77 => @report(id, health, (@rng.below(120) - 60) * 1m)  // The prober's clock is wrong.
    78..=82 => @report(id, health, @rng.below(50) * 1ms)
    83..=86 => if @rng.choice(@books.finished) is some(step) {
      @repeat_result(step, Outcome.all[@rng.below(2)])
    }
    87..=91 => @books.now += if is_bad { 2h } else { 6m }
    92 => @set_paused(true)
    93..=96 => @set_paused(false)
    97..=98 => {
      members = @books.members()
      if not members.is_empty() { @retry(members[id % members.size]) }
    }
    99 => @set_clock_back([5ms, 3m, 1h][@rng.below(3)])
    100..=107 => @extend_at_random()
    else => if is_bad { @roll_back() }
  }

  checks.check_no_failure_is_early(@books, @change.failures[failure_count..], unlisted)
  checks.check_status(@books, @change)
}

// Has the rollout get as far as it can while some members are dead, and the rest are all reported
// healthy, even those whose step has failed.
fn World.carry_on_with_losses(edit self) {
  dead = @books.members().filter(_ => @rng.below(4) == 0)
  if @rng.below(2) == 0 { @roll_back() }
  for id in @books.members() { @retry(id) }
  for _ in 0..60 {
    while not @books.running.is_empty() { @finish(0, :succeeded) }
    @books.now += soak / 2
    for id in 0..@books.machines.size {
      @report(id, if dead.has(id) { :unhealthy } else { :healthy })
    }

    @set_paused(false)
    if @decide().blockers.all(checks.is_limit) { return }
  }
}

// Stops all the failures, and has the operator resume and retry until the rollout ends.
fn World.recover(edit self) {
  for _ in 0..200 {
    while not @books.running.is_empty() { @finish(0, :succeeded) }
    @books.now += soak / 2  // The shortest report age is less than a soak.
    for id in 0..@books.machines.size {
      @report(id, if @books.machines[id].is_serving { :healthy } else { :unhealthy })
    }

    for id in @books.members() { @retry(id) }
    @set_paused(false)
    progress = @decide().progress
    if progress is :under_way { continue }
    expect progress == if @books.is_rolling_back { :rolled_back } else { :updated }
    return
  }

  // It's stuck, and this shows why.
  expect @decide().blockers == []
}

fn run_fleet(seed: u64, has_turnover: Bool = false, has_losses: Bool = false) {
  var world = World.new(seed)
  odds = [3, 15, 100][world.rng.below(3)]
  for _ in 0..world.rng.below(600) {
    if has_turnover and world.rng.below(12) == 0 { world.change_fleet() }
    world.random_event(odds)
  }

  if has_losses { world.carry_on_with_losses() }
  if has_turnover { world.restore_fleet() }
  world.recover()
  checks.check_all_on_goal(world.books)
}

test "the rules hold whatever fails, and the rollout ends once the failures do" (seed: u64) {
  run_fleet(seed)
}

// Some slips show in only one fleet in a thousand, and the test above tries fewer than that.
test "the same, for many fleets on every run" {
  set_time_limit(120s)
  run_fleet(u64(each(0..10_000)))
}

test "the rules hold while members sit out, leave and join" (seed: u64) {
  run_fleet(seed, has_turnover: true)
}

test "the same, for many changing fleets on every run" {
  set_time_limit(120s)
  run_fleet(u64(each(0..10_000)), has_turnover: true)
}

test "dead members hold up only those that can't be changed without them" {
  set_time_limit(120s)
  run_fleet(u64(each(10_000..15_000)), has_turnover: each(false, true), has_losses: true)
}
