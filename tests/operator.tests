// Runs a rollout of a, b and c, which are in the domains east, west and north and the group "all".
// It's from version 1 to version 2, with a soak of 600 seconds.

import rollout { Decision, Group, Health, Member, Plan, Policy, Rollout }
import ./helpers { at, in_words, names }

// Reports on every member before each decision, and has every step succeed at once.
pub type Operator {
  pub change: Rollout<Text, Int>,
  pub now: Moment = at(0),
  pub decision: Decision<Text, Int> = Decision { steps: [], progress: :under_way },
  // What to report of each member. One that isn't here is silent.
  pub health: Map<Text, Health>,
}

pub fn Operator.new(required: Size = 1, surge: Size = 0) -> Operator {
  ids = names("a b c")
  domains = names("east west north")
  plan = Plan<Text, Int> {
    members: List.filled_by(3, n => Member { id: ids[n], domain: domains[n], version: 1 }),
    groups: [Group { name: "all", members: ids, required }],
    target: 2,
    policy: Policy { soak: 600s, surge },
  }

  Operator { change: Rollout.new(plan), health: Map.of(ids, id => (id, Health.healthy)) }
}

// Returns the new steps, as in "600: drain b", and leaves them in flight.
pub fn Operator.ask(edit self) -> List<Text> {
  for member, health in @health { @change.report(member, health, @now, @now) }
  for id in @change.temporaries() { @change.report_temporary(id, :healthy, @now, @now) }
  @decision = @change.next(@now)
  @decision.steps.map(step => "{(@now - at(0)).seconds()}: {in_words(step.action)}")
}

// Asks now, after each result and whenever it's told to, up to that second. Returns the steps.
pub fn Operator.run_to(edit self, second: Int) -> List<Text> {
  var steps = @ask()
  loop {
    if @change.in_flight().first() is some(step) {
      @change.record(step.id, :succeeded, @now)
    } else if @decision.wake_at is some(time) and time <= at(second) {
      @now = time
    } else {
      @now = at(second)
      return steps
    }

    steps.append(@ask())
  }
}

// Runs to that second, and checks that the rollout ends then and no sooner.
pub fn Operator.end_at(edit self, second: Int) -> List<Text> {
  steps = @run_to(second - 1)
  expect @decision.progress == :under_way and @decision.wake_at == at(second)
  expect @run_to(second).is_empty() and @decision.progress != :under_way
  steps
}

pub fn Operator.join(
  edit self,
  id: Text,
  domain: Text,
  version: Int = 1,
  roll_back_to: Int? = none,
) {
  @change.join(Member { id, domain, version }, ["all"], @now, roll_back_to)
  @health[id] = :healthy
}

pub fn Operator.remove(edit self, member: Text) {
  @change.remove(member)
  @health.swap_remove(member)
}

pub fn Operator.why(self) -> List<Text> { @decision.blockers.map(blocker => "{blocker}") }

// The steps that change a member at that second.
pub fn changed(member: Str, second: Int, version: Int = 2) -> List<Text> {
  [
    "{second}: drain {member}",
    "{second}: update {member} {version}",
    "{second}: verify {member} {version}",
  ]
}
