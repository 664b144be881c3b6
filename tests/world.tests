// Runs rollouts against a fleet in which anything may fail, and checks each step against the rules
// in NOTES.md. The world keeps its own books, from what it says and hears through the public calls.

import random
import rollout { Action, Blocker, Decision, Failure, Group, Health, Member, Outcome, Plan, Policy }
import rollout { Response, Rollout, Step, StepId, Temporary, Timeouts }

const target = 9
const soak = 10m

// No two kinds of step have the same timeout, so a mix-up shows.
const timeouts = Timeouts { drain: 50m, update: 70m, verify: 40m, add: 60m, retire: 30m }

// The temporary members follow the permanent ones, so a machine's position is its id.
data Machine {
  groups: List<Int>,
  version: Int,
  is_serving: Bool = true,
  is_busy: Bool = false,
  is_gone: Bool = false,
  // Whether it has had a step since a soak was last known to be over.
  is_unsoaked: Bool = false,
  health: Health? = none,
  seen_at: Moment = Moment.epoch(),
}

type World {
  rng: random.Rng,
  plan: Plan<Int, Int>,
  change: Rollout<Int, Int>,
  machines: List<Machine>,
  now: Moment = Moment.epoch() + 1h,
  running: List<Step<Int, Int>> = [],
  finished: List<StepId> = [],
  timed_out: List<StepId> = [],
  // The domain of the latest step for a permanent member, and when the latest of those ended.
  domain: Text? = none,
  changed_at: Moment = Moment.epoch(),
  // The end of the soak that the last decision gave, unless it may have to start again.
  soak_ends: Moment? = none,
}

// Every group has a member to spare, unless there's a surge, so the rollout can always finish.
fn random_plan(edit rng: random.Rng) -> Plan<Int, Int> {
  size = 1 + rng.below(8)
  surge = rng.below(3)
  var members = List<Member<Int, Int>>(), groups = List<Group<Int>>()
  for id in 0..size {
    members.push(Member { id, domain: "{rng.below(3)}", version: [1, 1, 2, target][rng.below(4)] })
  }

  for number in 0..rng.below(4) {
    var ids = List<Int>()
    for id in 0..size {
      if rng.below(3) > 0 { ids.push(id) }
    }

    spare = rng.below(2) + Int(surge == 0)
    groups.push(Group { name: "{number}", required: max(0, ids.size - spare), members: ids })
  }

  var policy = Policy { surge, soak, timeouts, tolerated_failures: rng.below(4) }
  policy.on_failure = Response.all[rng.below(2)]
  if rng.below(2) == 0 { policy.max_at_once = 1 + rng.below(2) }
  if rng.below(2) == 0 { policy.max_report_age = [8m, 30m][rng.below(2)] }
  Plan { members, groups, target, policy }
}

fn World.new(seed: u64) -> World {
  var rng = random.new(seed)
  plan = random_plan(edit rng)
  machines = plan.members.map(member => Machine {
    groups: List
      .filled_by(plan.groups.size, n => Int(n))
      .filter(n => plan.groups[n].members.has(member.id)),
    version: member.version,
  })

  World { rng, change: Rollout.new(plan), plan, machines }
}

fn World.machine_of(self, action: Action<Int, Int>) -> Int {
  match action {
    :drain(id) | :update(id, _) | :verify(id, _) => id
    :add(temporary, _, _) | :retire(temporary) => @plan.members.size + Int(temporary)
  }
}

// A report that's too old counts as no report.
fn World.health_of(self, machine: Machine) -> Health? {
  if @plan.policy.max_report_age is some(age) and @now - machine.seen_at > age { return none }
  machine.health
}

fn World.is_available(self, machine: Machine) -> Bool {
  @health_of(machine) == :healthy and machine.is_serving and not machine.is_busy
}

fn World.healthy_in(self, group: Int) -> Int {
  @machines.count(it => it.groups.has(group) and @is_available(it))
}

fn World.decide(edit self) -> Decision<Int, Int> {
  was_paused = @change.is_paused
  var failures = copy @change.failures
  for step in copy @running { failures.append(@time_out(step)) }
  if was_paused { @compare_soak_with_resumed() }
  decision = @change.next(@now)
  expect @change.failures == failures
  @follow_soak(decision.blockers)
  expect decision.steps.is_empty() or not (was_paused or @change.is_paused)
  for step in decision.steps { @begin(step) }
  expect @change.in_flight() == @running
  expect decision.wake_at == @next_alarm(decision.blockers)
  expect decision.progress is not :under_way or not decision.blockers.is_empty()
  expect decision.progress is :under_way or @running.is_empty()
  decision
}

// Returns the first deadline or end of a soak that's still to come.
fn World.next_alarm(self, blockers: [Blocker<Int>]) -> Moment? {
  var times = @running.map(step => step.deadline)
  if soak_end(blockers) is some(end) { times.push(end) }
  times.sorted().first_where(time => time > @now)
}

// A pause makes no difference to when the soak ends, or to whose ill health would be a failure.
fn World.compare_soak_with_resumed(self) {
  var paused = copy @change, resumed = copy @change
  resumed.resume()
  expect soak_end(paused.next(@now).blockers) == soak_end(resumed.next(@now).blockers)
  for member in @plan.members {
    expect @would_fail(paused, member.id) == @would_fail(resumed, member.id)
  }
}

fn World.would_fail(self, change: Rollout<Int, Int>, id: Int) -> Bool {
  var trial = copy change
  trial.report(id, :unhealthy, @now, @now)
  trial.failures.size > change.failures.size
}

fn soak_end(blockers: [Blocker<Int>]) -> Moment? {
  for blocker in blockers {
    if blocker is :soaking(_, until) { return until }
  }

  none
}

// Once a soak is over, nothing waits for its members until they're changed again.
fn World.follow_soak(edit self, blockers: [Blocker<Int>]) {
  has_expired = @plan.policy.max_report_age is some(age)
    and @machines.any(it => it.is_unsoaked and it.seen_at < @now - age)

  if @soak_ends is some(end) and end <= @now and not has_expired {
    for edit machine in @machines { machine.is_unsoaked = false }
  }

  for blocker in blockers {
    if blocker is :soaking(_, until) { expect @now < until and @machines.any(it => it.is_unsoaked) }
    if blocker is :awaiting_report(id) { expect @machines[id].is_unsoaked }
  }

  // A stuck domain gives up its soak if a report makes room.
  is_stuck = blockers.any(blocker => blocker is :cannot_drain(_, _))
  @soak_ends = if is_stuck { none } else { soak_end(blockers) }
}

// Returns the step's timeout, the first time that it's seen at or after its deadline.
fn World.time_out(edit self, step: Step<Int, Int>) -> List<Failure<Int, Int>> {
  if @now < step.deadline or @timed_out.has(step.id) { return [] }
  @timed_out.push(step.id)
  [:timed_out(step.action)]
}

fn time_allowed(action: Action<Int, Int>) -> Duration {
  match action {
    :drain(_) => timeouts.drain
    :update(_, _) => timeouts.update
    :verify(_, _) => timeouts.verify
    :add(_, _, _) => timeouts.add
    :retire(_) => timeouts.retire
  }
}

fn World.begin(edit self, step: Step<Int, Int>) {
  expect step.deadline == @now + time_allowed(step.action)

  before = List.filled_by(@plan.groups.size, group => @healthy_in(group))
  id = @machine_of(step.action)
  match step.action {
    :add(_, like, version) => {
      expect id == @machines.size and version == @plan.members[like].version
      @machines.push(Machine { groups: @machines[like].groups, version, is_serving: false })
    }
    :update(_, version) | :verify(_, version) => {
      expect not @machines[id].is_serving and version == @goal(id)
      expect step.action is :update(_, _) or @machines[id].version == version
    }
    :drain(_) | :retire(_) => {}
  }

  expect not @machines[id].is_busy and not @machines[id].is_gone
  if id < @plan.members.size {
    @enter(@plan.members[id].domain)
    @machines[id].is_unsoaked = true
  }

  @machines[id].is_busy = true
  @running.push(step)

  for number, group in @plan.groups {
    expect @healthy_in(number) >= min(group.required, before[number])
  }

  // A member without a current report may be serving, so its groups need enough without it.
  if step.action is :drain(_) | :retire(_) and @health_of(@machines[id]) != :unhealthy {
    for group in @machines[id].groups { expect @healthy_in(group) >= @plan.groups[group].required }
  }

  expect @machines[@plan.members.size..].count(it => not it.is_gone) <= @plan.policy.surge
}

fn World.goal(self, id: Int) -> Int {
  if @change.is_rolling_back() { @plan.members[id].version } else { target }
}

fn World.enter(edit self, domain: Str) {
  if @domain is some(previous) and previous != domain {
    expect @machines[..@plan.members.size].all(it => not it.is_busy)
    expect @now - @changed_at >= soak
  }

  @domain = "{domain}"
}

fn World.finish(edit self, at: Int, outcome: Outcome) {
  @now += 1ms
  step = @running.remove(at)
  id = @machine_of(step.action)
  if id < @plan.members.size { @changed_at = @now }

  edit machine = @machines[id]
  worked = outcome is :succeeded
  machine.is_busy = false
  machine.health = none
  machine.seen_at = @now
  machine.is_serving = worked and step.action is :verify(_, _) | :add(_, _, _)
  machine.is_gone = worked and step.action is :retire(_)
  if step.action is :update(_, version) {
    machine.version = if worked { version } else { -1 }
  }

  var failures = copy @change.failures
  failures.append(@time_out(step))
  if not worked and not @timed_out.has(step.id) { failures.push(:step_failed(step.action)) }
  @change.record(step.id, outcome, @now)
  expect @change.failures == failures
  @finished.push(step.id)
}

fn World.report(edit self, id: Int, health: Health, delay: Duration = 0s) {
  @now += 1ms
  seen_at = @now - delay
  edit machine = @machines[id]
  if seen_at > machine.seen_at or (seen_at == machine.seen_at and machine.health != :unhealthy) {
    machine.health = health
    machine.seen_at = seen_at
  }

  if id < @plan.members.size {
    failure_count = @change.failures.size
    @change.report(id, health, seen_at, @now)
    if @change.failures.size > failure_count {
      expect @machines[id].is_unsoaked
      @soak_ends = none
    }
  } else {
    @change.report_temporary(Temporary(id - @plan.members.size), health, seen_at, @now)
  }
}

fn World.repeat_result(edit self) {
  id = @rng.choice(@finished) else return
  before = @change
  @change.record(id, Outcome.all[@rng.below(2)], @now)
  expect @change == before
}

fn World.retry(edit self, id: Int) {
  before = @change
  @change.retry(id)
  if @change != before { @soak_ends = none }
}

fn World.roll_back(edit self) {
  if not @change.is_rolling_back() { @soak_ends = none }
  @change.roll_back()
}

// One in `odds` of the results and reports is bad.
fn World.random_event(edit self, odds: Int) {
  is_bad = @rng.below(odds) == 0
  health: Health = if is_bad { :unhealthy } else { :healthy }
  id = @rng.below(@machines.size)
  match @rng.below(100) {
    0..=24 => _ = @decide()
    25..=49 => if not @running.is_empty() {
      @finish(@rng.below(@running.size), if is_bad { :failed } else { :succeeded })
    }
    50..=77 => @report(id, health)
    78..=82 => @report(id, health, @rng.below(50) * 1ms)
    83..=86 => @repeat_result()
    87..=91 => @now += if is_bad { 2h } else { 6m }
    92 => @change.pause()
    93..=96 => @change.resume()
    97..=98 => @retry(id % @plan.members.size)
    else => if is_bad { @roll_back() }
  }
}

// Stops all the failures, and has the operator resume and retry until the rollout ends.
fn World.recover(edit self) {
  for _ in 0..200 {
    while not @running.is_empty() { @finish(0, :succeeded) }
    @now += soak
    for id in 0..@machines.size {
      @report(id, if @machines[id].is_serving { :healthy } else { :unhealthy })
    }

    for id in 0..@plan.members.size { @retry(id) }
    @change.resume()
    progress = @decide().progress
    if progress is :under_way { continue }
    expect progress == if @change.is_rolling_back() { :rolled_back } else { :updated }
    return
  }

  // It's stuck, and this shows why.
  expect @decide().blockers == []
}

test "the rules hold whatever fails, and the rollout ends once the failures do" (seed: u64) {
  var world = World.new(seed)
  odds = [3, 15, 100][world.rng.below(3)]
  for _ in 0..world.rng.below(600) { world.random_event(odds) }
  world.recover()

  for id, machine in world.machines {
    if id < world.plan.members.size {
      expect machine.is_serving and machine.version == world.goal(id)
    } else {
      expect machine.is_gone
    }
  }
}
