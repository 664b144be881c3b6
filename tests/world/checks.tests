// Checks what a rollout says against the books. Nothing here changes either.

import rollout { Action, Blocker, Decision, Failure, Health, Progress, Rollout, Shortage, Step }
import rollout { Temporary }
import ./books { Books, soak, target, timeouts }
import ./machine { Machine }

// Checks a new step, before it's in the books.
pub fn check_step(books: Books, step: Step<Int, Int>) {
  expect step.deadline == books.now + time_allowed(step.action)
  id = books.machine_of(step.action)
  match step.action {
    :add(temporary, like, version) => {
      expect id == books.machines.size
        and version == books.machines[books.member_named(like)].original
      expect Int(temporary) == books.machines.count(it => it.domain is none)
      return
    }
    :update(_, version) | :verify(_, version) => {
      expect books.machines[id].is_drained and version == books.goal(id)
      expect step.action is :update(_, _) or books.machines[id].version == version
    }
    :drain(_) | :retire(_) => check_rests_on_recent_reports(books, id)
  }

  expect not books.machines[id].is_busy and not books.machines[id].is_gone
  if books.machines[id].domain is some(domain) {
    check_domain_has_its_turn(books, domain)
    check_member_may_go_ahead(books, id, step.action)
  }
}

fn check_domain_has_its_turn(books: Books, domain: Text) {
  expect books.visiting == domain
  if books.last_changed_domain is some(previous) and previous != domain {
    expect books.members().all(id => not books.machines[id].is_busy)
    expect books.now + books.time_lost - books.changed_at >= soak
    expect not books.machines.any(it => it.is_unsoaked)
  }
}

fn check_member_may_go_ahead(books: Books, id: Int, action: Action<Int, Int>) {
  machine = books.machines[id]
  expect not machine.has_failed and not machine.is_set_aside
  expect machine.first_version != target or books.goal(id) != target
  expect action is not :drain(_) or books.is_waiting(id)
  if books.plan.policy.max_at_once is some(limit) {
    expect books.members().count(it => books.machines[it].is_busy) < limit
  }

  expect books.has_place(id) or books.has_free_place()
}

// Whatever the clock has done, there are reports from about now to justify taking the machine out.
fn check_rests_on_recent_reports(books: Books, id: Int) {
  if was_recently(books, books.machines[id], :unhealthy) { return }
  for group in books.machines[id].groups {
    var others = 0
    for other, machine in books.machines {
      is_working = machine.groups.has(group) and machine.is_serving and not machine.is_busy
      if other != id and is_working and was_recently(books, machine, :healthy) { others += 1 }
    }

    expect others >= books.plan.groups[group].required
  }
}

fn was_recently(books: Books, machine: Machine, health: Health) -> Bool {
  machine.reports.any(report => report.health == health and books.is_recent(report.date))
}

fn time_allowed(action: Action<Int, Int>) -> Duration {
  match action {
    :drain(_) => timeouts.drain
    :update(_, _) => timeouts.update
    :verify(_, _) => timeouts.verify
    :add(_, _, _) => timeouts.add
    :retire(_) => timeouts.retire
  }
}

// Checks the groups and the surge limit once the step is in flight. `before` has the groups' counts
// from just before it.
pub fn check_limits(books: Books, step: Step<Int, Int>, before: [Int]) {
  for number, group in books.plan.groups {
    expect books.healthy_in(number) >= min(group.required, before[number])
  }

  // A member without a current report may be serving, so its groups need enough without it.
  machine = books.machines[books.machine_of(step.action)]
  if step.action is :drain(_) | :retire(_) and books.health_of(machine) != :unhealthy {
    for group in machine.groups {
      expect books.healthy_in(group) >= books.plan.groups[group].required
    }
  }

  expect books.temporaries().size <= books.plan.policy.surge
}

// Checks a decision, once its steps are in the books.
pub fn check_decision(books: Books, decision: Decision<Int, Int>) {
  expect soak_end(decision.blockers) == books.soak_ends
  expect decision.wake_at == next_alarm(books)
  check_blockers(books, decision.blockers)
  if not books.is_paused { check_nothing_is_held_back(books) }
  if decision.blockers.all(is_limit) { check_nobody_could_be_changed(books) }
  expect decision.progress is not :under_way or not decision.blockers.is_empty()
  if decision.progress is not :under_way { check_ending(books, decision.progress) }
}

// Returns the first deadline, end of a soak or time to probe that's still to come.
fn next_alarm(books: Books) -> Moment? {
  var times = books.running.map(step => step.deadline)
  if books.soak_ends is some(end) { times.push(end) }
  if books.soak_ends is not none and books.plan.policy.max_report_age is some(age) {
    times.push(books.now + age / 2)
  }

  times.sorted().first_where(time => time > books.now)
}

fn soak_end(blockers: [Blocker<Int>]) -> Moment? {
  for blocker in blockers {
    if blocker is :soaking(_, until) { return until }
  }

  none
}

// Each reason that's given is true, and no step or report that's awaited is left out.
fn check_blockers(books: Books, blockers: [Blocker<Int>]) {
  var awaited: List<Blocker<Int>> = if books.is_paused { [:paused] } else { [] }
  for step in books.running {
    is_overdue = books.timed_out.has(step.id)
    awaited.push(if is_overdue { :overdue(step.id) } else { :awaiting_result(step.id) })
  }

  for id, machine in books.machines {
    if books.is_permanent(id) {
      if books.serves_goal(id) and not books.is_settled(id) {
        awaited.push(:awaiting_report(machine.name))
      }
    } else if not machine.is_gone and not machine.is_busy and books.health_of(machine) is none {
      awaited.push(:awaiting_temporary_report(Temporary(machine.name)))
    }
  }

  expect awaited.all(blocker => blockers.has(blocker))
  for blocker in blockers {
    match blocker {
      :cannot_drain(name, shortage) => {
        id = books.member_named(name)
        expect books.is_waiting(id) and books.machines[id].domain == books.visiting
        check_shortage(books, id, shortage)
      }
      :cannot_retire(temporary, shortage) =>
        check_shortage(books, books.machine_of(:retire(temporary)), shortage)
      :surge_limit(name) => expect books.is_waiting(books.member_named(name))
        and not books.can_spare(books.member_named(name))
      :at_once_limit => expect not books.has_free_place()
      :soaking(domain, _) => expect books.last_changed_domain == domain
      else => expect awaited.has(blocker)
    }
  }
}

fn check_shortage(books: Books, id: Int, shortage: Shortage<Int>) {
  number = shortage.group.to_int() else panic("a group is named by its number")
  group = books.plan.groups[number]
  machine = books.machines[id]
  expect machine.groups.has(number) and not machine.is_busy and not books.can_spare(id)
  expect shortage.available - Int(books.is_available(machine)) < group.required
  expect shortage.required == group.required and shortage.available == books.healthy_in(number)
  missing = books.members_of(number).filter(it => not books.is_available(books.machines[it]))
  expect shortage.unavailable == missing.map(it => books.machines[it].name)
}

// A rollout that did nothing would be safe. So while a domain is being changed, each of its members
// goes ahead as soon as it may.
fn check_nothing_is_held_back(books: Books) {
  for id in books.members_in(books.visiting) {
    machine = books.machines[id]
    if machine.is_busy or books.is_left_alone(id) { continue }
    if machine.is_drained {
      expect not books.has_place(id) and not books.has_free_place()
    }

    if books.is_waiting(id) { expect not (books.can_spare(id) and books.has_free_place()) }
  }
}

// Whether the reason for waiting is a limit of the user's, which no result, report or time is owed
// for.
pub fn is_limit(blocker: Blocker<Int>) -> Bool {
  blocker is :cannot_drain(_, _) | :cannot_retire(_, _) | :surge_limit(_) | :at_once_limit
}

// A rollout only comes to rest if those limits hold back every member that's due, in any domain.
fn check_nobody_could_be_changed(books: Books) {
  for id in books.members() {
    if not books.is_due(id) { continue }
    machine = books.machines[id]
    expect not machine.is_drained and books.health_of(machine) != :unhealthy
    expect machine.groups.any(group => {
      others =
        books.members_of(group).count(it => it != id and books.is_available(books.machines[it]))
      helpers = books.machines.count(
        it => it.domain is none and it.groups.has(group) and books.is_available(it)
      )
      others + helpers + books.surge_room() < books.plan.groups[group].required
    })
  }
}

// A rollout ends only when nothing is left to do, and names each member that it has left behind.
fn check_ending(books: Books, progress: Progress<Int>) {
  expect books.running.is_empty() and books.temporaries().is_empty()
  expect not books.machines.any(it => it.is_unsoaked)
  var left_behind = List<Int>()
  for id in books.members() {
    machine = books.machines[id]
    expect books.is_settled(id)
    has_recovered = books.serves_goal(id) and books.is_available(machine)
    would_need_step = machine.is_set_aside and not books.serves_goal(id)
    if (machine.has_failed and not has_recovered) or would_need_step {
      left_behind.push(machine.name)
    }

    if progress is :updated | :rolled_back { expect machine.version == books.goal(id) }
  }

  complete: Progress<Int> = if books.is_rolling_back { :rolled_back } else { :updated }
  expect progress == if left_behind.is_empty() { complete } else { :incomplete(left_behind) }
}

// No stretch of a soak that's longer than the report age passes without news of a changed member.
pub fn check_nobody_was_silent(books: Books, start: Moment, end: Moment) {
  age = books.plan.policy.max_report_age else return
  for id, machine in books.machines {
    if not books.is_watched(id) { continue }
    dates = machine.reports.map(report => report.date).filter(date => start < date < end)
    times = (dates + [start, end]).sorted()
    for at in 1..times.size { expect times[at] - times[at - 1] <= age }
  }
}

pub fn check_status(books: Books, change: Rollout<Int, Int>) {
  expect change.failures == books.failures and change.temporaries() == books.temporaries()
  aside = books.machines.filter_map(it => if it.is_set_aside { it.name } else { none })
  expect change.members_set_aside() == aside
  expect change.is_paused == books.is_paused and change.is_rolling_back() == books.is_rolling_back
}

// A pause makes no difference to when the soak ends, or to whose ill health would be a failure.
pub fn compare_soak_with_resumed(books: Books, change: Rollout<Int, Int>) {
  var paused = copy change, resumed = copy change
  resumed.resume()
  expect soak_end(paused.next(books.now).blockers) == soak_end(resumed.next(books.now).blockers)
  for id in books.members() {
    expect would_fail(books, paused, id) == would_fail(books, resumed, id)
  }
}

fn would_fail(books: Books, change: Rollout<Int, Int>, id: Int) -> Bool {
  var trial = copy change
  trial.report(books.machines[id].name, :unhealthy, books.now, books.now)
  trial.failures.size > change.failures.size
}

// Whatever the call was, none of the failures that it added is ahead of a timeout that was due
// first.
pub fn check_no_failure_is_early(
  books: Books,
  added: [Failure<Int, Int>],
  unlisted: [Step<Int, Int>],
) {
  for at, failure in added {
    own = unlisted.first_where(step => failure == :timed_out(step.action))
    for step in unlisted {
      was_due = if own is some(late) {
        (step.deadline, step.id) < (late.deadline, late.id)
      } else {
        step.deadline <= books.now
      }

      if was_due { expect added[..at].has(:timed_out(step.action)) }
    }
  }
}

// Every member is in service on the version that it should have, and no temporary one is left.
pub fn check_all_on_goal(books: Books) {
  for id, machine in books.machines {
    if books.is_permanent(id) and not machine.is_gone {
      expect machine.is_serving and machine.version == books.goal(id)
    } else {
      expect machine.is_gone
    }
  }
}
