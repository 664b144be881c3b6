// The members, and how many of each group are available. Every step is started here, and is refused
// if it isn't safe, so the code that picks the steps can't break a limit. Members, groups and steps
// are known only by their positions.

import ./condition { Condition, Health, Kind, Outcome }

pub data Node { groups: Set<Size>, condition: Condition = Condition {} }
pub data Issued { node: Size, kind: Kind, deadline: Moment }

pub type Fleet {
  // The permanent members come first. A temporary one keeps its place after it's retired.
  pub readonly nodes: List<Node>,
  pub readonly permanent_count: Size,
  // The temporary members that haven't been retired.
  pub readonly temporaries: Set<Size> = Set(),
  pub readonly surge: Size,
  // Every step so far, in order.
  pub readonly steps: List<Issued> = [],
  // These two have an entry for each group.
  pub readonly required: List<Size>,
  pub readonly available: List<Int>,
}
  claim @permanent_count <= @nodes.size
  claim @temporaries.size <= @surge
  claim every node in @temporaries { @permanent_count <= node < @nodes.size }
  claim every node in @permanent_count..@nodes.size {
    @temporaries.has(node) or @nodes[node].condition.is_gone()
  }
  claim every at, node in @nodes {
    if node.condition.step is some(step) { @steps.get(step)?.node == at }
  }
  claim every step in @steps {
    step.node < @nodes.size and (step.kind is not :retire or step.node >= @permanent_count)
  }
  claim every at, node in @nodes {
    if at < @permanent_count or @temporaries.has(at) { node.condition.service is not :retired }
  }
  claim @available.size == @required.size
  claim every group in 0..@available.size { @available[group] == available_in(@nodes, group) }
  claim every method { @keeps_groups(old self) }

// The count that the required one is compared with.
pub spec fn available_in(nodes: [Node], group: Int) -> Int {
  nodes.count(node => node.groups.has(group) and node.condition.is_available())
}

// Whether the limits are the same as before, and each member is in the same groups.
pub spec fn Fleet.keeps_groups(self, before: Fleet) -> Bool {
  @required == before.required
    and @surge == before.surge
    and @permanent_count == before.permanent_count
    and @nodes.size >= before.nodes.size
    and every at, node in before.nodes { identical(@nodes[at].groups, node.groups) }
}

// Whether the only news since `before` is some steps that were started, and were safe.
pub spec fn Fleet.safely_follows(self, before: Fleet) -> Bool {
  @keeps_groups(before)
    and (every group in 0..@required.size {
      @available[group] >= min(@required[group], before.available[group])
    })
    and (every at, node in before.nodes {
      step = @nodes[at].condition.step
      @nodes[at].condition == Condition { ..node.condition, step: node.condition.step else step }
    })
    and before.steps.is_prefix_of(@steps)
    and (every step in 0..before.steps.size { @is_running(step) == before.is_running(step) })
    and every step in before.steps.size..@steps.size { @is_safely_in_flight(step) }
}

// Whether the member may be serving, and one of its groups would be short without it.
pub spec fn Fleet.is_needed(self, at: Int) -> Bool {
  any group in 0..@required.size { @is_needed_by(at, group) }
}

pub spec fn Fleet.is_needed_by(self, at: Int, group: Int) -> Bool {
  node = @nodes.get(at) else return false
  0 <= group < @required.size
    and node.groups.has(group)
    and node.condition.health != :unhealthy
    and @available[group] - Int(node.condition.is_available()) < @required[group]
}

// This is `is_in_flight` for any number, whether or not it's a step's.
pub spec fn Fleet.is_running(self, step: Int) -> Bool {
  issued = @steps.get(step) else return false
  @nodes.get(issued.node) is some(node) and node.condition.step == step
}

pub spec fn Fleet.is_safely_in_flight(self, step: Int) -> Bool {
  issued = @steps.get(step) else return false
  node = @nodes.get(issued.node) else return false
  node.condition.step == step and match issued.kind {
    // A member that may be serving is only taken from groups that have enough without it.
    :drain | :retire => node.condition.health == :unhealthy or every group in 0..@required.size {
      if node.groups.has(group) { @available[group] >= @required[group] }
    }
    :update | :verify => node.condition.service == :drained
    :add => issued.node >= @permanent_count and node.condition.service == :uncertain
  }
}

// `memberships` has each member's groups.
pub fn Fleet.new(take required: List<Size>, memberships: [Set<Size>], surge: Size = 0) -> Fleet {
  claim result.required == old required and result.surge == surge
  claim result.nodes.size == memberships.size and result.permanent_count == memberships.size
  claim every at, node in result.nodes { identical(node.groups, memberships[at]) }
  claim every node in result.nodes { node.condition == Condition {} }

  nodes = memberships.map(groups => Node { groups })
  available = List.filled(required.size, 0)
  Fleet { nodes, permanent_count: memberships.size, surge, required, available }
}

pub fn Fleet.report(
  edit self,
  node: Size,
  health: Health,
  seen_at: Moment,
  now: Moment,
  max_age: Duration? = none,
) {
  @set_condition(node, @nodes[node].condition.after_report(health, seen_at, now, max_age))
}

pub fn Fleet.expire_reports(edit self, now: Moment, max_age: Duration) {
  claim @nodes.size == old @nodes.size and every at, node in old @nodes {
    @nodes[at].condition == node.condition.after_expiry(now, max_age)
  }

  for node in 0..@nodes.size {
    invariant @nodes.size == old @nodes.size and every at, before in old @nodes {
      @nodes[at].condition
        == if at < node { before.condition.after_expiry(now, max_age) } else { before.condition }
    }

    condition = @nodes[node].condition
    if condition.has_expired(now, max_age) {
      @set_condition(node, Condition { ..condition, health: none })
    }
  }
}

// How many more of a group have to be available before this member can leave it, which is negative
// if there are some to spare. Taking out a member that's reported unhealthy costs nothing, but one
// that hasn't reported may well be serving.
pub fn Fleet.shortfall(self, node: Size, group: Size) -> Int {
  condition = @nodes[node].condition
  if condition.health is some(:unhealthy) { return 0 }
  @required[group] + Int(condition.is_available()) - @available[group]
}

pub fn Fleet.can_start(self, node: Size, kind: Kind) -> Bool {
  condition = @nodes[node].condition
  if condition.step is not none or condition.service is :retired { return false }
  match kind {
    :drain => node < @permanent_count and @can_spare(node)
    :update | :verify => condition.service is :drained
    :retire => @temporaries.has(node) and @can_spare(node)
    :add => false  // Only `add_temporary` starts one.
  }
}

fn Fleet.can_spare(self, node: Size) -> Bool {
  claim result == not @is_needed(node)

  @nodes[node].groups.all(group => @shortfall(node, group) <= 0)
}

// Starts a step if it's safe, and says whether it was.
pub fn Fleet.start(edit self, step: Issued) -> Bool {
  claim @safely_follows(old self)
  claim result == (old self).can_start(step.node, step.kind)
  claim @steps == if result { old @steps + [step] } else { old @steps }
  claim result or identical(self, old self)

  if not @can_start(step.node, step.kind) { return false }
  number = @steps.size
  @steps.push(step)
  @set_condition(step.node, Condition { ..@nodes[step.node].condition, step: number })
  true
}

pub fn Fleet.surge_room(self) -> Int { @surge - @temporaries.size }

// Starts adding a temporary member, in the same groups as the member that it's like.
pub fn Fleet.add_temporary(edit self, like: Size, deadline: Moment) {
  proved require @surge_room() > 0
  claim @safely_follows(old self) and @surge_room() >= (old self).surge_room() - 1

  node = @nodes.size
  condition = Condition { service: :uncertain, step: @steps.size }
  @nodes.push(Node { groups: @nodes[like].groups, condition })
  @temporaries.add(node)
  @steps.push(Issued { node, kind: :add, deadline })
}

pub fn Fleet.is_in_flight(self, step: Size) -> Bool {
  @nodes[@steps[step].node].condition.step == step
}

// Records a step's result, and returns false if it already had one.
pub fn Fleet.finish(edit self, step: Size, outcome: Outcome, now: Moment) -> Bool {
  claim result == (old self).is_in_flight(step) and not @is_in_flight(step)
  claim result or identical(self, old self)

  // A temporary member counts against the surge limit until it's known to be gone.
  claim identical(@temporaries, old @temporaries)
    or (@steps[step].kind is :retire and outcome is :succeeded)

  if not @is_in_flight(step) { return false }
  node = @steps[step].node
  condition = Condition.after_result(@steps[step].kind, outcome, now)
  @set_condition(node, condition)
  true
}

// Every change to a member goes through here, which keeps the groups' counts up to date.
fn Fleet.set_condition(edit self, node: Size, condition: Condition) {
  proved require if node < @nodes.size and @nodes[node].condition.is_gone() { condition.is_gone() }
  proved require if condition.service is :retired {
    node >= @permanent_count and condition.is_gone()
  }

  proved require if condition.step is some(step) { @steps.get(step)?.node == node }

  change = Int(condition.is_available()) - Int(@nodes[node].condition.is_available())
  if change != 0 { add_to_each(edit @available, @nodes[node].groups, change) }
  @nodes[node].condition = condition
  if condition.service is :retired { _ = @temporaries.swap_remove(node) }
}

fn add_to_each(edit counts: List<Int>, groups: Set<Size>, change: Int) {
  claim counts.size == old counts.size
  claim every group in 0..counts.size {
    counts[group] == (old counts)[group] + if groups.has(group) { change } else { 0 }
  }

  spec before = counts
  for group in groups {
    invariant every other in 0..counts.size {
      counts[other]
        == before[other] + if groups.has(other) and not _rest.has(other) { change } else { 0 }
    }

    counts[group] += change
  }
}
