// Small fleets for the tests, and a Bench to drive a rollout of one. Every rollout is from version
// 1 to version 2.

import rollout { Action, Decision, Group, Health, Member, Outcome, Plan, Policy, Rollout }
import rollout { Temporary }

pub fn at(seconds: Int) -> Moment { Moment.epoch() + seconds * 1s }

pub fn names(words: Str) -> List<Text> { words.words().map(word => "{word}") }

// A member's domain is the first letter of its id, unless it's given, as in "a:east".
pub fn new_member(word: Str, version: Int = 1) -> Member<Text, Int> {
  (id, domain) = word.cut(':')
  Member { id, domain: domain else id.first_bytes(1), version }
}

// A group is named by its members, unless it's given a name.
pub fn group(members: Str, required: Size, name: Str? = none) -> Group<Text> {
  Group { name: name else members, members: names(members), required }
}

pub fn plan(
  members: Str,
  take groups: List<Group<Text>> = [],
  policy: Policy = Policy {},
) -> Plan<Text, Int> {
  Plan { members: members.words().map(word => new_member(word)), groups, target: 2, policy }
}

// Members a, b and c, in the domains east, west and north and the group "all". A soak is 600
// seconds.
pub fn three_sites(required: Size = 1, surge: Size = 0) -> Plan<Text, Int> {
  all = group("a b c", required, name: "all")
  plan("a:east b:west c:north", [all], Policy { soak: 600s, surge })
}

// A rollout, with the time and its latest decision.
pub type Bench {
  pub change: Rollout<Text, Int>,
  pub now: Moment = at(0),
  pub decision: Decision<Text, Int> = Decision { steps: [], progress: :under_way },
  // What `ask` reports of each member. One that isn't here is silent.
  pub health: Map<Text, Health>,
}

// Every member has been reported healthy at 0.
pub fn Bench.new(plan: Plan<Text, Int>) -> Bench {
  var bench = Bench.unreported(plan)
  bench.report_all()
  bench
}

pub fn Bench.unreported(plan: Plan<Text, Int>) -> Bench {
  health = Map.of(plan.members, member => (member.id, Health.healthy))
  Bench { change: Rollout.new(plan), health }
}

// Each report is a microsecond later than the last.
pub fn Bench.report(edit self, member: Str, health: Health) {
  @now += 1us
  @change.report("{member}", health, @now, @now)
}

pub fn Bench.report_temporary(edit self, number: Int, health: Health) {
  @now += 1us
  @change.report_temporary(Temporary(number), health, @now, @now)
}

// Sets the clock to exactly that second, and reports each of the members healthy.
pub fn Bench.probe(edit self, members: Str, second: Int) {
  @now = at(second)
  for member in names(members) { @change.report(member, :healthy, @now, @now) }
}

fn Bench.report_all(edit self) {
  for member, health in @health { @change.report(member, health, @now, @now) }
  for id in @change.temporaries() { @change.report_temporary(id, :healthy, @now, @now) }
}

// The member has no report until the test gives one, or calls `ask`.
pub fn Bench.join(
  edit self,
  word: Str,
  groups: Str = "",
  version: Int = 1,
  roll_back_to: Int? = none,
) {
  member = new_member(word, version)
  @change.join(member, names(groups), @now, roll_back_to)
  @health[member.id] = :healthy
}

pub fn Bench.remove(edit self, member: Text) {
  @change.remove(member)
  @health.swap_remove(member)
}

// Returns the new steps, as in "drain a1, update a2 2", and leaves them in flight.
pub fn Bench.next(edit self) -> Text {
  @decision = @change.next(@now)
  @decision.steps.map(step => in_words(step.action)).join(", ")
}

// Does what `next` does, after giving `health` and reporting each temporary member healthy.
pub fn Bench.ask(edit self) -> Text {
  @report_all()
  @next()
}

pub fn Bench.ask_at(edit self, second: Int) -> Text {
  @now = at(second)
  @ask()
}

// The latest decision's blockers, in words.
pub fn Bench.why(self) -> List<Text> { @decision.blockers.map(blocker => "{blocker}") }

pub fn Bench.failures(self) -> List<Text> { @change.failures.map(failure => "{failure}") }

// Records the result of the step that's in flight and reads like this.
pub fn Bench.finish(edit self, words: Str, outcome: Outcome = :succeeded) {
  steps = @change.in_flight()
  step = steps.first_where(step => in_words(step.action) == words) else panic("isn't in flight")
  @change.record(step.id, outcome, @now)
}

// Has every step in flight succeed, and each member that's back in service report itself healthy.
pub fn Bench.finish_all(edit self) {
  for step in @change.in_flight() {
    @change.record(step.id, :succeeded, @now)
    if step.action is :verify(member, _) { @report(member, :healthy) }
    if step.action is :add(temporary, _, _) { @report_temporary(Int(temporary), :healthy) }
  }
}

// Has every step succeed and every soak pass, and returns each decision's steps.
pub fn Bench.run(edit self) -> List<Text> {
  var rounds = List<Text>()
  loop {
    @finish_all()
    round = @next()
    if round.is_empty() { @now = @decision.wake_at else return rounds } else { rounds.push(round) }
  }
}

// Has every step succeed, and stops as soon as there are none.
pub fn Bench.run_until_quiet(edit self) {
  @finish_all()
  while not @next().is_empty() { @finish_all() }
}

// Runs as `run` does, and returns just the decisions that begin with a drain.
pub fn Bench.drains(edit self) -> List<Text> { @run().filter(round => round.starts_with("drain")) }

// Has each step succeed at once, up to that second. It asks now, after each result and whenever
// it's told to, and returns the steps with their times, as in "600: drain b".
pub fn Bench.run_to(edit self, second: Int) -> List<Text> {
  var steps = List<Text>()
  loop {
    _ = @ask()
    for step in @decision.steps { steps.push("{@now.seconds()}: {in_words(step.action)}") }
    if @change.in_flight().first() is some(step) {
      @change.record(step.id, :succeeded, @now)
    } else if @decision.wake_at is some(time) and time <= at(second) {
      @now = time
    } else {
      @now = at(second)
      return steps
    }
  }
}

// Runs to that second, and checks that the rollout ends then and no sooner.
pub fn Bench.end_at(edit self, second: Int) -> List<Text> {
  steps = @run_to(second - 1)
  expect @decision.progress == :under_way and @decision.wake_at == at(second)
  expect @run_to(second).is_empty() and @decision.progress != :under_way
  steps
}

// What `run_to` returns for a member that's changed at that second.
pub fn changed(member: Str, second: Int, version: Int = 2) -> List<Text> {
  [
    "{second}: drain {member}",
    "{second}: update {member} {version}",
    "{second}: verify {member} {version}",
  ]
}

fn in_words(action: Action<Text, Int>) -> Text {
  match action {
    :drain(member) => "drain {member}"
    :update(member, version) => "update {member} {version}"
    :verify(member, version) => "verify {member} {version}"
    :add(temporary, like, version) => "add {Int(temporary)} like {like} {version}"
    :retire(temporary) => "retire {Int(temporary)}"
  }
}
