// Small fleets for the tests. Every rollout is from version 1 to version 2.

import rollout {
  Action, Decision, Group, Health, Member, Outcome, Plan, Policy, Rollout, Temporary,
}

pub fn at(seconds: Int) -> Moment { Moment.epoch() + seconds * 1s }

pub fn names(words: Str) -> List<Text> { words.words().map(word => "{word}") }

// A member's domain is the first letter of its id, unless it's given, as in "a:east".
pub fn new_member(word: Str, version: Int = 1) -> Member<Text, Int> {
  (id, domain) = word.cut(':')
  Member { id, domain: domain else id.first_bytes(1), version }
}

// A group is named by its members, unless it's given a name.
pub fn group(members: Str, required: Size, name: Str? = none) -> Group<Text> {
  Group { name: name else members, members: names(members), required }
}

pub fn plan(
  members: Str,
  take groups: List<Group<Text>> = [],
  policy: Policy = Policy {},
) -> Plan<Text, Int> {
  Plan { members: members.words().map(word => new_member(word)), groups, target: 2, policy }
}

// A rollout, with the time and its latest decision. Every member starts healthy.
pub type Bench {
  pub change: Rollout<Text, Int>,
  pub now: Moment = at(0),
  pub decision: Decision<Text, Int> = Decision { steps: [], progress: :under_way },
}

pub fn Bench.new(plan: Plan<Text, Int>) -> Bench {
  var bench = Bench { change: Rollout.new(plan) }
  for member in plan.members { bench.report(member.id, :healthy) }
  bench
}

// Each report is a microsecond later than the last.
pub fn Bench.report(edit self, member: Str, health: Health) {
  @now += 1us
  @change.report("{member}", health, @now, @now)
}

// The member is in no group, and isn't reported on.
pub fn Bench.join(edit self, id: Text, version: Int = 1, roll_back_to: Int? = none) {
  @change.join(Member { id, domain: id.first_bytes(1), version }, [], @now, roll_back_to)
}

// Sets the clock to exactly that second, and reports each of the members healthy.
pub fn Bench.probe(edit self, members: Str, second: Int) {
  @now = at(second)
  for member in names(members) { @change.report(member, :healthy, @now, @now) }
}

pub fn Bench.report_temporary(edit self, number: Int, health: Health) {
  @now += 1us
  @change.report_temporary(Temporary(number), health, @now, @now)
}

// Returns the new steps, as in "drain a1, update a2 2".
pub fn Bench.next(edit self) -> Text {
  @decision = @change.next(@now)
  @decision.steps.map(step => in_words(step.action)).join(", ")
}

// Records the result of the step that's in flight and reads like this.
pub fn Bench.finish(edit self, words: Str, outcome: Outcome = :succeeded) {
  steps = @change.in_flight()
  step = steps.first_where(step => in_words(step.action) == words) else panic("isn't in flight")
  @change.record(step.id, outcome, @now)
}

// Has every step in flight succeed, and each member that's back in service report itself healthy.
pub fn Bench.finish_all(edit self) {
  for step in @change.in_flight() {
    @change.record(step.id, :succeeded, @now)
    if step.action is :verify(member, _) { @report(member, :healthy) }
    if step.action is :add(temporary, _, _) { @report_temporary(Int(temporary), :healthy) }
  }
}

// Has every step succeed and every soak pass, and returns each decision's steps.
pub fn Bench.run(edit self) -> List<Text> {
  var rounds = List<Text>()
  loop {
    @finish_all()
    round = @next()
    if round.is_empty() { @now = @decision.wake_at else return rounds } else { rounds.push(round) }
  }
}

// Has every step succeed, and stops as soon as there are none.
pub fn Bench.run_until_quiet(edit self) {
  @finish_all()
  while not @next().is_empty() { @finish_all() }
}

pub fn in_words(action: Action<Text, Int>) -> Text {
  match action {
    :drain(member) => "drain {member}"
    :update(member, version) => "update {member} {version}"
    :verify(member, version) => "verify {member} {version}"
    :add(temporary, like, version) => "add {Int(temporary)} like {like} {version}"
    :retire(temporary) => "retire {Int(temporary)}"
  }
}
