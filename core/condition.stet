// What the controller knows about one member, and how reports and results change that.

pub type Health = healthy | unhealthy
pub type Outcome = succeeded | failed
pub type Kind = drain | update | verify | add | retire

// A member is `uncertain` when a step has left it unclear whether it's in service. It's `gone` once
// it has been removed from the fleet, or was temporary and has been retired.
pub type Service = serving | drained | uncertain | gone

pub data Condition {
  service: Service = :serving,
  // The step that's in flight for this member.
  step: Size? = none,
  // The latest report, if there's one that still applies.
  health: Health? = none,
  // That report's own date, which is kept after it expires.
  reported_at: Moment? = none,
  // The time of a call that showed the clock to have been set back, until a report comes that's
  // dated at or after it.
  set_back_at: Moment? = none,
  // When it joined, or its latest step ended. Earlier reports are about the member as it used to
  // be.
  changed_at: Moment? = none,
}

// When the member was last heard of. After a set-back the other dates may be in the future, so the
// call that showed it stands in for them.
fn Condition.last_heard(self) -> Moment? { @set_back_at else @reported_at else @changed_at }

// The same for the claims, which mustn't share a slip with the code.
pub spec fn Condition.as_of(self) -> Moment? {
  if @set_back_at is not none { return @set_back_at }
  if @reported_at is not none { @reported_at } else { @changed_at }
}

// Whether the member counts toward its groups' required healthy counts.
pub fn Condition.is_available(self) -> Bool {
  claim result == (@service == :serving and @step is none and @health == :healthy)

  @service is :serving and @step is none and @health is some(:healthy)
}

// Whether the member has been unhealthy since its latest step, going by the report that it has just
// been given. That one may have been overtaken by news of its recovery.
pub fn Condition.has_lapsed(self, health: Health, seen_at: Moment, now: Moment) -> Bool {
  if @health is some(:unhealthy) { return true }
  health is :unhealthy and @changed_at is some(start) and min(seen_at, now) >= start
}

pub spec fn Condition.is_gone_with_no_step(self) -> Bool { @service is :gone and @step is none }

// The first and the last time at which a report counts.
pub data Lifetime { from: Moment, until: Moment }

// Returns when the report on file counts, or none if the member has never been heard of.
pub fn Condition.lifetime(self, max_age: Duration) -> Lifetime? {
  heard = try @last_heard()
  if @set_back_at is none {
    return Lifetime { from: heard - max_age, until: heard + max_age }
  }

  // A set-back hides a report's true age, so it has to be near both its own date and that call.
  dated = @reported_at else heard
  Lifetime { from: max(heard, dated) - max_age, until: min(heard, dated) + max_age }
}

pub fn Condition.has_expired(self, now: Moment, max_age: Duration) -> Bool {
  @lifetime(max_age) is some(life) and not life.from <= now <= life.until
}

pub spec fn Condition.after_expiry(self, now: Moment, max_age: Duration) -> Condition {
  if @has_expired(now, max_age) { Condition { ..self, health: none } } else { self }
}

// Returns the condition after a report, which may have been delayed or repeated on its way.
pub fn Condition.after_report(
  self,
  health: Health,
  seen_at: Moment,
  now: Moment,
  max_age: Duration? = none,
) -> Condition {
  claim result.service == @service and result.step == @step

  // Only a clock that has been set back moves the end of the latest step, and only to `now`.
  claim result.changed_at == @changed_at
    or (@changed_at is some(end) and now < end and result.changed_at == now)

  spec dated = min(seen_at, now)
  spec set_back_at = if @as_of() is some(as_of) and now < as_of { now } else { @set_back_at }
  claim match set_back_at {
    // Ordinarily the later report wins. In a tie, either may.
    none => (result == self and @as_of() is some(as_of) and dated <= as_of)
      or (result.believes(health, dated) and dated >= (@as_of() else dated))
    // A set-back is ended by a report that's dated at or after the call which showed it.
    some(time) if dated >= time => result.believes(health, dated)
    // Until then, one that disagrees leaves no health on file, and no date is made up.
    some(time) => result.set_back_at == time
      and result.health == (if @health == health { @health } else { none })
      and (result.reported_at == @reported_at or result.reported_at == dated)
  }

  // A date in the future would outrank every true report until that day came.
  date = min(seen_at, now)
  match @set_back_seen_by(now) {
    none => @after_ordinary_report(health, date)
    some(time) => @after_report_in_set_back(time, health, date, now, max_age)
  }
}

// Whether this is the report on file, and no set-back casts doubt on it.
spec fn Condition.believes(self, health: Health, date: Moment) -> Bool {
  @health == health and @reported_at == date and @set_back_at is none
}

// Returns the time of the call that showed the clock to have been set back, which may be this one.
fn Condition.set_back_seen_by(self, now: Moment) -> Moment? {
  if @last_heard() is some(heard) and now < heard { now } else { @set_back_at }
}

fn Condition.after_ordinary_report(self, health: Health, date: Moment) -> Condition {
  if @last_heard() is some(heard) {
    if date < heard or (date == heard and @health is some(:unhealthy)) { return self }
  }

  Condition { ..self, health, reported_at: date }
}

fn Condition.after_report_in_set_back(
  self,
  set_back_at: Moment,
  health: Health,
  date: Moment,
  now: Moment,
  max_age: Duration?,
) -> Condition {
  changed_at = @changed_at.map(end => min(end, now))
  if date >= set_back_at {
    return Condition { ..self, health, reported_at: date, set_back_at: none, changed_at }
  }

  // The report may be older or newer than the one on file. Either health is unsafe to assume, so if
  // they disagree, neither counts. If they agree, the one on file stands, unless only the new one
  // is recent enough to count.
  takes_over = max_age is some(age) and @has_expired(now, age) and now - date <= age
  Condition {
    ..self,
    health: if @health == health { health } else { none },
    reported_at: if takes_over { date } else { @reported_at },
    set_back_at,
    changed_at,
  }
}

pub spec data Report { health: Health, seen_at: Moment, now: Moment }

spec fn Condition.after(self, report: Report, max_age: Duration?) -> Condition {
  @after_report(report.health, report.seen_at, report.now, max_age)
}

// Whatever the clock does, a delayed report is never believed over what's dated later.
pub proof fn delay_gains_nothing(before: Condition, report: Report, max_age: Duration?) {
  require before.as_of() is some(as_of) and report.seen_at < as_of and report.seen_at < report.now

  spec health = before.after(report, max_age).health
  claim health is none or health == before.health
}

// Ill health that's seen now always stops the member from counting for its groups.
pub proof fn fresh_ill_health_counts(before: Condition, report: Report, max_age: Duration?) {
  require report.health is :unhealthy and report.seen_at >= report.now
  claim not before.after(report, max_age).is_available()
}

// A report that agrees with the one on file never hides a later one that disagrees.
pub proof fn agreement_hides_nothing(
  before: Condition,
  first: Report,
  later: Report,
  max_age: Duration?,
) {
  require before.health == first.health and later.health != first.health
  require min(first.seen_at, first.now) < min(later.seen_at, later.now)

  // The later one is heard if it would have been by itself, and always once a set-back has shown.
  claim if before.after(later, max_age).health != before.health
      or (before.as_of() is some(as_of) and first.now < as_of) {
    before.after(first, max_age).after(later, max_age).health != before.health
  }
}

// Returns the condition after the result of the step that was in flight. Earlier reports were about
// the member as it was before, so they no longer apply.
pub fn Condition.after_result(kind: Kind, outcome: Outcome, now: Moment) -> Condition {
  claim result.step is none and result.health is none
  claim result.as_of() == now and result.changed_at == now

  // Nothing is taken to be in service, out of it or gone on the strength of a step that failed. An
  // update is only ever given to a member that's drained already.
  claim (result.service is :serving) == (outcome is :succeeded and kind is :verify | :add)
  claim (result.service is :gone) == (outcome is :succeeded and kind is :retire)
  claim (result.service is :drained)
    == (kind is :update or (outcome is :succeeded and kind is :drain))

  Condition { service: service_after(kind, outcome), changed_at: now }
}

table service_after(kind: Kind, outcome: Outcome) -> Service {
  :drain          | :succeeded => :drained
  :update         | _          => :drained
  :verify or :add | :succeeded => :serving
  :retire         | :succeeded => :gone
  _               | :failed    => :uncertain
}
