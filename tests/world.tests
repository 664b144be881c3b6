// Runs rollouts against random fleets in which anything may fail. This file picks the plans and the
// events. In world/, calls.tests makes each call, books.tests works out what should come of it, and
// checks.tests holds the rollout to that and to the rules in NOTES.md.

import random
import rollout { Group, Health, Member, Outcome, Plan, Policy, Response, StepId }
import ./world/books { soak, target, timeouts }
import ./world/calls { World }
import ./world/checks

fn run_fleet(seed: u64, has_turnover: Bool = false, has_losses: Bool = false) {
  var rng = random.new(seed)
  var world = World.new(random_plan(edit rng))
  odds = [3, 15, 100][rng.below(3)]
  for _ in 0..rng.below(600) {
    if has_turnover and rng.below(12) == 0 { world.change_fleet(edit rng) }
    world.random_event(edit rng, odds)
  }

  if has_losses { world.carry_on_with_losses(edit rng) }
  if has_turnover { world.restore_fleet() }
  world.recover()
  checks.check_all_on_goal(world.books)
}

// Every group has a member to spare, unless there's a surge, so the rollout can always finish.
fn random_plan(edit rng: random.Rng) -> Plan<Int, Int> {
  size = 1 + rng.below(8)
  surge = rng.below(3)
  var members = List<Member<Int, Int>>(), groups = List<Group<Int>>()
  for id in 0..size {
    members.push(Member { id, domain: "{rng.below(3)}", version: [1, 1, 2, target][rng.below(4)] })
  }

  for number in 0..rng.below(4) {
    var ids = List<Int>()
    for id in 0..size {
      if rng.below(3) > 0 { ids.push(id) }
    }

    spare = rng.below(2) + Int(surge == 0)
    groups.push(Group { name: "{number}", required: max(0, ids.size - spare), members: ids })
  }

  var policy = Policy { surge, soak, timeouts, tolerated_failures: rng.below(4) }
  policy.on_failure = Response.all[rng.below(2)]
  if rng.below(2) == 0 { policy.max_at_once = 1 + rng.below(2) }
  if rng.below(2) == 0 { policy.max_report_age = [8m, 30m][rng.below(2)] }
  Plan { members, groups, target, policy }
}

// One in `odds` of the results and reports is bad.
fn World.random_event(edit self, edit rng: random.Rng, odds: Int) {
  is_bad = rng.below(odds) == 0
  health: Health = if is_bad { :unhealthy } else { :healthy }
  id = rng.below(@books.machines.size)
  unlisted = @books.running.filter(step => not @books.timed_out.has(step.id))
  failure_count = @change.failures.size
  match rng.below(109) {
    0..=24 => _ = @decide()
    25..=49 => if not @books.running.is_empty() {
      @finish(rng.below(@books.running.size), if is_bad { :failed } else { :succeeded })
    }
    50..=75 => @report(id, health)
    76..=77 => @report(id, health, (rng.below(120) - 60) * 1m)  // The prober's clock is wrong.
    78..=82 => @report(id, health, rng.below(50) * 1ms)
    83..=86 => if rng.choice(@books.finished) is some(step) {
      @repeat_result(step, Outcome.all[rng.below(2)])
    }
    87..=91 => @books.now += if is_bad { 2h } else { 6m }
    92 => @set_paused(true)
    93..=96 => @set_paused(false)
    97..=98 => {
      members = @books.members()
      if not members.is_empty() { @retry(members[id % members.size]) }
    }
    99 => @set_clock_back([5ms, 3m, 1h][rng.below(3)])
    100..=107 => @extend_at_random(edit rng)
    else => if is_bad { @roll_back() }
  }

  checks.check_no_failure_is_early(@books, @change.failures[failure_count..], unlisted)
  checks.check_status(@books, @change)
}

fn World.extend_at_random(edit self, edit rng: random.Rng) {
  var id = StepId(rng.below(@books.running.size + @books.finished.size + 2) - 1)
  if rng.below(4) > 0 and rng.choice(@books.running) is some(step) { id = step.id }
  @extend_deadline(id, [-5m, 0s, 20m, 45m, 80m, 3h][rng.below(6)])
}

fn World.change_fleet(edit self, edit rng: random.Rng) {
  name = rng.below(@books.plan.members.size + 2)
  match (rng.below(10), @books.find_member(name)) {
    (0..=2, some(id)) => @set_aside(id)
    (3..=7, some(id)) => @bring_back(id)
    (8, some(id)) => @remove(id)
    (0..=2, none) => expect @change.report(name, :healthy, @books.now, @books.now) fails :member
    else => @join_at_random(edit rng, name)
  }

  checks.check_status(@books, @change)
}

// An id may be in use, or be a removed member's, and a domain or a group may be unknown.
fn World.join_at_random(edit self, edit rng: random.Rng, name: Int) {
  member = Member<Int, Int> {
    id: name,
    domain: "{rng.below(5)}",
    version: [1, 2, target][rng.below(3)],
  }

  var groups = List<Int>()
  for group in 0..@books.plan.groups.size {
    if rng.below(3) > 0 { groups.push(group) }
  }

  if rng.below(10) == 0 { groups.push(@books.plan.groups.size) }
  roll_back_to: Int? = if rng.below(2) == 0 { none } else { [0, 1, target][rng.below(3)] }
  @join(member, groups, roll_back_to)
}

// Has the rollout get as far as it can while some members are dead, and the rest are all reported
// healthy, even those whose step has failed.
fn World.carry_on_with_losses(edit self, edit rng: random.Rng) {
  dead = @books.members().filter(_ => rng.below(4) == 0)
  if rng.below(2) == 0 { @roll_back() }
  for id in @books.members() { @retry(id) }
  for _ in 0..60 {
    while not @books.running.is_empty() { @finish(0, :succeeded) }
    @books.now += soak / 2
    for id in 0..@books.machines.size {
      @report(id, if dead.has(id) { :unhealthy } else { :healthy })
    }

    @set_paused(false)
    if @decide().blockers.all(checks.is_limit) { return }
  }
}

// Brings everyone back, and gives each group a member to spare if there's no surge.
fn World.restore_fleet(edit self) {
  for id in @books.members() { @bring_back(id) }
  for number in 0..@books.plan.groups.size {
    required = @books.plan.groups[number].required
    if @books.plan.policy.surge == 0
        and required > 0
        and @books.members_of(number).size == required {
      @join(Member { id: 100 + number, domain: "0", version: 1 }, [number])
    }
  }
}

// Stops all the failures, and has the operator resume and retry until the rollout ends.
fn World.recover(edit self) {
  for _ in 0..200 {
    while not @books.running.is_empty() { @finish(0, :succeeded) }
    @books.now += soak / 2  // The shortest report age is less than a soak.
    for id in 0..@books.machines.size {
      @report(id, if @books.machines[id].is_serving { :healthy } else { :unhealthy })
    }

    for id in @books.members() { @retry(id) }
    @set_paused(false)
    progress = @decide().progress
    if progress is :under_way { continue }
    expect progress == if @books.is_rolling_back { :rolled_back } else { :updated }
    return
  }

  // It's stuck, and this shows why.
  expect @decide().blockers == []
}

test "the rules hold whatever fails, and the rollout ends once the failures do" (seed: u64) {
  run_fleet(seed)
}

// Some slips show in only one fleet in a thousand, and the test above tries fewer than that.
test "the rules hold whatever fails, in the same 10,000 fleets on every run" {
  set_time_limit(120s)
  run_fleet(u64(each(0..10_000)))
}

test "the rules hold while members sit out, leave and join" (seed: u64) {
  run_fleet(seed, has_turnover: true)
}

test "the rules hold while members come and go, in the same 10,000 fleets on every run" {
  set_time_limit(120s)
  run_fleet(u64(each(0..10_000)), has_turnover: true)
}

test "dead members hold up only those that can't be changed without them" {
  set_time_limit(120s)
  run_fleet(u64(each(10_000..15_000)), has_turnover: each(false, true), has_losses: true)
}
