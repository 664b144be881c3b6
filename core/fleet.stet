// The members, and how many of each group are available. Every step is started here, and is refused
// if it isn't safe, so the code that picks the steps can't break a limit. Members, groups and steps
// are known only by their positions.

import ./condition { Condition, Health, Kind, Outcome }

// Permanent and temporary members are numbered separately, so that either kind can be added.
pub type NodeId = member(Size) | temporary(Size)

pub data Node { groups: Set<Size>, condition: Condition = Condition {} }
pub data Issued { node: NodeId, kind: Kind, deadline: Moment }

pub type Fleet {
  // Every permanent and every temporary member so far. Each keeps its place after it's gone.
  pub readonly members: List<Node>,
  pub readonly all_temporaries: List<Node> = [],
  // The numbers of the temporary members that haven't been retired. The surge limit counts these.
  pub readonly live_temporaries: Set<Size> = Set(),
  pub readonly surge: Size,
  // Every step so far, in order.
  pub readonly steps: List<Issued> = [],
  // These two have an entry for each group.
  pub readonly required: List<Size>,
  pub readonly available: List<Int>,
}
  claim @live_temporaries.size <= @surge
  claim every number in @live_temporaries { number < @all_temporaries.size }
  claim every number, node in @all_temporaries {
    if @live_temporaries.has(number) {
      node.condition.service is not :gone
    } else {
      node.condition.is_gone_with_no_step()
    }
  }
  claim every at, node in @members {
    if node.condition.step is some(step) { @steps.get(step)?.node == :member(at) }
  }
  claim every number, node in @all_temporaries {
    if node.condition.step is some(step) { @steps.get(step)?.node == :temporary(number) }
  }
  claim every step in @steps {
    match step.node {
      :member(at) => at < @members.size and step.kind is :drain | :update | :verify
      :temporary(number) => number < @all_temporaries.size
    }
  }
  claim every node in @members {
    if node.condition.service is :gone { node.condition.is_gone_with_no_step() }
  }
  claim @available.size == @required.size
  claim every group in 0..@available.size { @available[group] == @available_in(group) }
  claim every method { @keeps_groups(old self) }
  claim every method except [join] { @members.size == old @members.size }

// The count that the required one is compared with.
pub spec fn Fleet.available_in(self, group: Int) -> Int {
  count_available(@members, group) + count_available(@all_temporaries, group)
}

spec fn count_available(nodes: [Node], group: Int) -> Int {
  nodes.count(node => node.groups.has(group) and node.condition.is_available())
}

pub spec fn Fleet.get(self, id: NodeId) -> Node? {
  match id {
    :member(at) => @members.get(at)
    :temporary(number) => @all_temporaries.get(number)
  }
}

// Whether the limits are the same as before, and each member is in the same groups.
pub spec fn Fleet.keeps_groups(self, before: Fleet) -> Bool {
  @required == before.required
    and @surge == before.surge
    and have_same_groups(@members, before.members)
    and have_same_groups(@all_temporaries, before.all_temporaries)
}

spec fn have_same_groups(nodes: [Node], before: [Node]) -> Bool {
  nodes.size >= before.size
    and every at, node in before { identical(nodes[at].groups, node.groups) }
}

// Whether that one node now has this condition, and every other is as it was.
pub spec fn Fleet.only_sets(self, before: Fleet, id: NodeId, condition: Condition) -> Bool {
  @members.size == before.members.size
    and @all_temporaries.size == before.all_temporaries.size
    and (every at, node in before.members {
      @members[at].condition == if id == :member(at) { condition } else { node.condition }
    })
    and every at, node in before.all_temporaries {
      @all_temporaries[at].condition
        == if id == :temporary(at) { condition } else { node.condition }
    }
}

// Whether that one step now has this deadline, and all else is as it was.
pub spec fn Fleet.only_moves_deadline(self, before: Fleet, step: Int, deadline: Moment) -> Bool {
  identical(@members, before.members)
    and identical(@all_temporaries, before.all_temporaries)
    and identical(@live_temporaries, before.live_temporaries)
    and @keeps_groups(before)
    and @available == before.available
    and @steps.size == before.steps.size
    and every id, issued in before.steps {
      @steps[id] == if id == step { Issued { ..issued, deadline } } else { issued }
    }
}

// Whether the only news since `before` is some steps that were started, and were safe.
pub spec fn Fleet.safely_follows(self, before: Fleet) -> Bool {
  @keeps_groups(before)
    and @members.size == before.members.size
    and (every group in 0..@required.size {
      @available[group] >= min(@required[group], before.available[group])
    })
    and only_gain_steps(@members, before.members)
    and only_gain_steps(@all_temporaries, before.all_temporaries)
    and before.steps.is_prefix_of(@steps)
    and (every step in 0..before.steps.size { @is_running(step) == before.is_running(step) })
    and every step in before.steps.size..@steps.size { @is_safely_in_flight(step) }
}

// A step that was safe stays so while further safe ones are started.
pub proof fn safe_steps_add_up(first: Fleet, second: Fleet, third: Fleet) {
  require second.safely_follows(first) and third.safely_follows(second)
  claim third.safely_follows(first)
}

spec fn only_gain_steps(nodes: [Node], before: [Node]) -> Bool {
  nodes.size >= before.size and every at, node in before {
    step = nodes[at].condition.step
    nodes[at].condition == Condition { ..node.condition, step: node.condition.step else step }
  }
}

// Whether the member may be serving, and one of its groups would be short without it.
pub spec fn Fleet.is_needed(self, id: NodeId) -> Bool {
  any group in 0..@required.size { @is_needed_by(id, group) }
}

pub spec fn Fleet.is_needed_by(self, id: NodeId, group: Int) -> Bool {
  node = @get(id) else return false
  0 <= group < @required.size
    and node.groups.has(group)
    and node.condition.health != :unhealthy
    and @available[group] - Int(node.condition.is_available()) < @required[group]
}

// This is `is_in_flight` for any number, whether or not it's a step's.
pub spec fn Fleet.is_running(self, step: Int) -> Bool {
  issued = @steps.get(step) else return false
  @get(issued.node) is some(node) and node.condition.step == step
}

pub spec fn Fleet.is_safely_in_flight(self, step: Int) -> Bool {
  issued = @steps.get(step) else return false
  node = @get(issued.node) else return false
  node.condition.step == step and match issued.kind {
    // A member that may be serving is only taken from groups that have enough without it.
    :drain | :retire => node.condition.health == :unhealthy or every group in 0..@required.size {
      if node.groups.has(group) { @available[group] >= @required[group] }
    }
    :update | :verify => node.condition.service == :drained
    :add => issued.node is :temporary(_) and node.condition.service == :uncertain
  }
}

// `memberships` has each member's groups.
pub fn Fleet.new(take required: List<Size>, memberships: [Set<Size>], surge: Size = 0) -> Fleet {
  claim result.required == old required and result.surge == surge
  claim result.members.size == memberships.size and result.all_temporaries.is_empty()
  claim every at, node in result.members { identical(node.groups, memberships[at]) }
  claim every node in result.members { node.condition == Condition {} }

  members = memberships.map(groups => Node { groups })
  available = List.filled(required.size, 0)
  Fleet { members, surge, required, available }
}

pub fn Fleet.node(self, id: NodeId) -> read Node {
  match id {
    :member(at) => @members[at]
    :temporary(number) => @all_temporaries[number]
  }
}

pub fn Fleet.report(
  edit self,
  id: NodeId,
  health: Health,
  seen_at: Moment,
  now: Moment,
  max_age: Duration? = none,
) {
  @set_condition(id, @node(id).condition.after_report(health, seen_at, now, max_age))
}

pub fn Fleet.expire_reports(edit self, now: Moment, max_age: Duration) {
  claim have_expired(@members, old @members, @members.size, now, max_age)
  claim have_expired(@all_temporaries, old @all_temporaries, @all_temporaries.size, now, max_age)

  for at in 0..@members.size {
    invariant have_expired(@members, old @members, at, now, max_age)
    invariant have_expired(@all_temporaries, old @all_temporaries, 0, now, max_age)

    @expire_report(:member(at), now, max_age)
  }

  for number in 0..@all_temporaries.size {
    invariant have_expired(@members, old @members, @members.size, now, max_age)
    invariant have_expired(@all_temporaries, old @all_temporaries, number, now, max_age)

    @expire_report(:temporary(number), now, max_age)
  }
}

// Whether the first `count` nodes have lost their expired reports, and nothing else has changed.
spec fn have_expired(
  nodes: [Node],
  before: [Node],
  count: Int,
  now: Moment,
  age: Duration,
) -> Bool {
  nodes.size == before.size and every at, node in before {
    nodes[at].condition
      == if at < count { node.condition.after_expiry(now, age) } else { node.condition }
  }
}

fn Fleet.expire_report(edit self, id: NodeId, now: Moment, max_age: Duration) {
  condition = @node(id).condition
  if condition.has_expired(now, max_age) {
    @set_condition(id, Condition { ..condition, health: none })
  }
}

// How many more of a group have to be available before this member can leave it, which is negative
// if there are some to spare. Taking out a member that's reported unhealthy costs nothing, but one
// that hasn't reported may well be serving.
pub fn Fleet.shortfall(self, id: NodeId, group: Size) -> Int {
  condition = @node(id).condition
  if condition.health is some(:unhealthy) { return 0 }
  @required[group] + Int(condition.is_available()) - @available[group]
}

pub fn Fleet.can_start(self, id: NodeId, kind: Kind) -> Bool {
  condition = @node(id).condition
  if condition.step is not none or condition.service is :gone { return false }
  match kind {
    :drain => id is :member(_) and @can_spare(id)
    :update | :verify => condition.service is :drained
    :retire => id is :temporary(number) and @live_temporaries.has(number) and @can_spare(id)
    :add => false  // Only `add_temporary` starts one.
  }
}

fn Fleet.can_spare(self, id: NodeId) -> Bool {
  claim result == not @is_needed(id)

  @node(id).groups.all(group => @shortfall(id, group) <= 0)
}

// Starts a step if it's safe, and says whether it was.
pub fn Fleet.start(edit self, step: Issued) -> Bool {
  claim @safely_follows(old self)
  claim result == (old self).can_start(step.node, step.kind)
  claim @steps == if result { old @steps + [step] } else { old @steps }
  claim result or identical(self, old self)

  if not @can_start(step.node, step.kind) { return false }
  number = @steps.size
  @steps.push(step)
  @set_condition(step.node, Condition { ..@node(step.node).condition, step: number })
  true
}

pub fn Fleet.surge_room(self) -> Int { @surge - @live_temporaries.size }

// Starts adding a temporary member, in the same groups as the member that it's like.
pub fn Fleet.add_temporary(edit self, like: Size, deadline: Moment) {
  proved require @surge_room() > 0
  claim @safely_follows(old self) and @surge_room() >= (old self).surge_room() - 1

  number = @all_temporaries.size
  condition = Condition { service: :uncertain, step: @steps.size }
  @all_temporaries.push(Node { groups: @members[like].groups, condition })
  @live_temporaries.add(number)
  @steps.push(Issued { node: :temporary(number), kind: :add, deadline })
}

// Adds a permanent member. Earlier reports may be about another that had the same id.
pub fn Fleet.join(edit self, take groups: Set<Size>, now: Moment) {
  @members.push(Node { groups, condition: Condition { changed_at: now } })
}

// Removes a permanent member, which stops counting for its groups and can't be given a step.
pub fn Fleet.remove(edit self, member: Size) {
  proved require @members.get(member)?.condition.step is none

  @set_condition(:member(member), Condition { service: :gone })
}

pub fn Fleet.is_in_flight(self, step: Size) -> Bool {
  @node(@steps[step].node).condition.step == step
}

// Moves a step's deadline to that time, unless it's later already.
pub fn Fleet.extend_deadline(edit self, step: Size, deadline: Moment) {
  @steps[step].deadline = max(@steps[step].deadline, deadline)
}

// Records a step's result, and returns false if it already had one.
pub fn Fleet.finish(edit self, step: Size, outcome: Outcome, now: Moment) -> Bool {
  claim result == (old self).is_in_flight(step) and not @is_in_flight(step)
  claim result or identical(self, old self)

  // A temporary member counts against the surge limit until it's known to be gone.
  claim identical(@live_temporaries, old @live_temporaries)
    or (@steps[step].kind is :retire and outcome is :succeeded)

  if not @is_in_flight(step) { return false }
  node = @steps[step].node
  condition = Condition.after_result(@steps[step].kind, outcome, now)
  @set_condition(node, condition)
  true
}

// Every change to a member goes through here, which keeps the groups' counts up to date.
fn Fleet.set_condition(edit self, id: NodeId, condition: Condition) {
  proved require if @get(id) is some(node) and node.condition.is_gone_with_no_step() {
    condition.is_gone_with_no_step()
  }

  proved require if condition.service is :gone { condition.is_gone_with_no_step() }
  proved require if condition.step is some(step) { @steps.get(step)?.node == id }
  claim @only_sets(old self, id, condition)

  match id {
    :member(at) => @members[at].set_condition(condition, edit @available)
    :temporary(number) => {
      @all_temporaries[number].set_condition(condition, edit @available)
      if condition.service is :gone { _ = @live_temporaries.swap_remove(number) }
    }
  }
}

fn Node.set_condition(edit self, condition: Condition, edit available: List<Int>) {
  change = Int(condition.is_available()) - Int(@condition.is_available())
  if change != 0 { add_to_each(edit available, @groups, change) }
  @condition = condition
}

fn add_to_each(edit counts: List<Int>, groups: Set<Size>, change: Int) {
  claim counts.size == old counts.size
  claim every group in 0..counts.size {
    counts[group] == (old counts)[group] + if groups.has(group) { change } else { 0 }
  }

  spec before = counts
  for group in groups {
    invariant every other in 0..counts.size {
      counts[other]
        == before[other] + if groups.has(other) and not _rest.has(other) { change } else { 0 }
    }

    counts[group] += change
  }
}
