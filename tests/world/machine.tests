// The books' entry for one member, permanent or temporary.

import rollout { Action, Health, Outcome }

// The books know a machine by its position, which they call its id.
pub data Machine {
  // What the rollout calls it, which is a member's id or a temporary one's number.
  name: Int,
  // This is none for a temporary member.
  domain: Text? = none,
  // The version that it came with, and the one that a rollback gives it.
  first_version: Int,
  original: Int,
  groups: List<Int>,
  // This is none if a failure has left the version in doubt.
  version: Int?,
  is_serving: Bool = true,
  is_drained: Bool = false,
  is_busy: Bool = false,
  is_gone: Bool = false,
  // Whether it has had a step since the last soak ended.
  is_unsoaked: Bool = false,
  has_failed: Bool = false,
  // Whether it has had a step, and hasn't failed or been set aside since.
  is_under_way: Bool = false,
  is_set_aside: Bool = false,
  // Whether it joined or came back after its domain's turn, and needed a change.
  is_late: Bool = false,
  health: Health? = none,
  seen_at: Moment = Moment.epoch(),
  // The date that the report came with, which stays as it is if the clock is set back.
  dated: Moment = Moment.epoch(),
  // When a report's call showed that the clock had gone back, if none that's dated since has come.
  set_back_at: Moment? = none,
  // When its latest step ended.
  ended_at: Moment = Moment.epoch(),
  // Every report that it has given, whatever the rollout made of it.
  reports: List<Report> = [],
}

pub data Report { health: Health, date: Moment }

// `is_only_recent_one` says that this report is within the report age, and the one on file isn't.
pub fn Machine.take_report(edit self, report: Report, now: Moment, is_only_recent_one: Bool) {
  Report { health, date } = report
  @reports.push(report)
  is_latest = date > @seen_at or (date == @seen_at and @health != :unhealthy)
  if now < @seen_at {
    @set_back_at = now
    @seen_at = now
    @ended_at = min(@ended_at, now)
  }

  if @set_back_at is some(time) and date < time {
    if @health != health { @health = none }
    if is_only_recent_one { @dated = date }
  } else if is_latest or @set_back_at is not none {
    @set_back_at = none
    @health = health
    @seen_at = date
    @dated = date
  }
}

pub fn Machine.take_result(edit self, action: Action<Int, Int>, outcome: Outcome, now: Moment) {
  worked = outcome is :succeeded
  @is_busy = false
  @health = none
  @seen_at = now
  @set_back_at = none
  @ended_at = now
  @is_serving = worked and action is :verify(_, _) | :add(_, _, _)
  @is_drained = action is :update(_, _) or (worked and action is :drain(_))
  @is_gone = worked and action is :retire(_)
  if action is :update(_, version) | :verify(_, version) {
    // Nothing is trusted of a member that was set aside during the step.
    @version = if worked and @is_under_way { version } else { none }
  }
}

// Any ill health since it went into service is a failure, whatever else has been reported.
pub fn Machine.has_lapsed(self, report: Report) -> Bool {
  was_down = report.health is :unhealthy and report.date >= @ended_at
  was_down and @is_serving and not @is_busy and not @has_failed
}
