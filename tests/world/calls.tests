// Makes each call on both a rollout and the books, and checks that they still agree.

import rollout { Decision, ExtendError, Health, JoinError, Member, NotFound, Outcome, Plan }
import rollout { RemoveError, Rollout, Step, StepId, Temporary }
import ./books { Books, soak }
import ./checks
import ./machine { Report }

pub data World { change: Rollout<Int, Int>, books: Books }

pub fn World.new(plan: Plan<Int, Int>) -> World {
  World { change: Rollout.new(plan), books: Books.new(plan) }
}

pub fn World.decide(edit self) -> Decision<Int, Int> {
  if @books.is_paused { checks.compare_soak_with_resumed(@books, @change) }
  @books.list_timeouts()
  @books.expire_reports()
  @books.follow_soak()
  if @books.soak_ends is some(end) and end <= @books.now {
    checks.check_nobody_was_silent(@books, end - soak, end)
    @books.end_soak()
  }

  if not @books.is_paused { @books.move_on() }
  decision = @change.next(@books.now)
  expect decision.steps.is_empty() or not @books.is_paused
  for step in decision.steps { @begin(step) }
  checks.check_status(@books, @change)
  expect @change.in_flight() == @books.running
  checks.check_decision(@books, decision)

  // Asking again changes nothing, so it doesn't matter how often the caller asks.
  var again = copy @change
  expect again.next(@books.now) == Decision { ..decision, steps: [] } and again == @change
  decision
}

fn World.begin(edit self, step: Step<Int, Int>) {
  checks.check_step(@books, step)
  before = @books.healthy_counts()
  @books.note_step(step)
  checks.check_limits(@books, step, before)
}

// Gives the result of the step that's at that place among those running.
pub fn World.finish(edit self, at: Int, outcome: Outcome) {
  @books.now += 1ms
  id = @books.running[at].id
  @books.note_result(at, outcome)
  @change.record(id, outcome, @books.now)
  checks.check_status(@books, @change)
}

pub fn World.repeat_result(edit self, id: StepId, outcome: Outcome) {
  before = @change
  @change.record(id, outcome, @books.now)
  expect @change == before
}

pub fn World.report(edit self, id: Int, health: Health, delay: Duration = 0s) {
  if @books.is_permanent(id) and @books.machines[id].is_gone { return }
  @books.now += 1ms
  dated = @books.now - delay
  @books.note_report(id, Report { health, date: min(dated, @books.now) })
  name = @books.machines[id].name
  if @books.is_permanent(id) {
    @change.report(name, health, dated, @books.now)
  } else {
    @change.report_temporary(Temporary(name), health, dated, @books.now)
  }

  checks.check_status(@books, @change)
}

// Asks for more time for a step, which may have ended or timed out, or not have been issued.
pub fn World.extend_deadline(edit self, id: StepId, length: Duration) {
  before = @change
  if @books.running.find_where(step => step.id == id) is some(at) {
    deadline = @books.running[at].deadline
    if @books.timed_out.has(id) or deadline <= @books.now {
      expect @change.extend_deadline(id, @books.now, length) fails ExtendError.timed_out(deadline)
    } else if @books.now + length <= deadline {
      expect @change.extend_deadline(id, @books.now, length) == deadline
    } else {
      @books.running[at].deadline = @books.now + length
      expect @change.extend_deadline(id, @books.now, length) == @books.now + length
      expect @change.in_flight() == @books.running
      return
    }
  } else if @books.finished.has(id) {
    expect @change.extend_deadline(id, @books.now, length) fails ExtendError.has_result
  } else {
    expect @change.extend_deadline(id, @books.now, length) fails NotFound.step
  }

  expect @change == before
}

pub fn World.retry(edit self, id: Int) {
  before = @change
  @change.retry(@books.machines[id].name)
  if @books.machines[id].has_failed { @books.note_retry(id) } else { expect @change == before }
}

pub fn World.roll_back(edit self) {
  if not @books.is_rolling_back { @books.turn_around() }
  @change.roll_back()
}

pub fn World.set_paused(edit self, is_paused: Bool) {
  @books.is_paused = is_paused
  if is_paused { @change.pause() } else { @change.resume() }
}

pub fn World.set_clock_back(edit self, amount: Duration) {
  @books.now -= amount
  @books.time_lost += amount
}

pub fn World.set_aside(edit self, id: Int) {
  @change.set_aside(@books.machines[id].name)
  @books.note_set_aside(id)
}

pub fn World.bring_back(edit self, id: Int) {
  @change.bring_back(@books.machines[id].name)
  @books.note_brought_back(id)
}

pub fn World.remove(edit self, id: Int) {
  before = @change
  machine = @books.machines[id]
  if machine.is_busy {
    expect @change.remove(machine.name) fails RemoveError.step_in_flight(_)
  } else if machine.groups.any(
    group => @books.members_of(group).size == @books.plan.groups[group].required
  ) {
    expect @change.remove(machine.name) fails RemoveError.too_few_members(_)
  } else {
    @change.remove(machine.name)
    @books.note_removal(id)
    return
  }

  expect @change == before
}

pub fn World.join(
  edit self,
  member: Member<Int, Int>,
  groups: List<Int>,
  roll_back_to: Int? = none,
) {
  before = @change
  names = groups.map(group => "{group}")
  if @books.find_member(member.id) is not none or groups.has(@books.plan.groups.size) {
    expect @change.join(member, names, @books.now, roll_back_to) fails JoinError(_)
    expect @change == before
    return
  }

  @change.join(member, names, @books.now, roll_back_to)
  @books.note_join(member, groups, roll_back_to)
}
