// The members, and how many of each group are available. Members and groups are known here only by
// their positions.

import ./condition { Condition, Health }

pub data Node { groups: Set<Size>, condition: Condition = Condition {} }

pub type Fleet {
  pub readonly nodes: List<Node>,
  // These two have an entry for each group.
  pub readonly required: List<Size>,
  pub readonly available: List<Int>,
}
  claim @available.size == @required.size
  claim every group in 0..@available.size { @available[group] == available_in(@nodes, group) }

// The count that the required one is compared with.
pub spec fn available_in(nodes: [Node], group: Int) -> Int {
  nodes.count(node => node.groups.has(group) and node.condition.is_available())
}

// `memberships` has each member's groups.
pub fn Fleet.new(take required: List<Size>, memberships: [Set<Size>]) -> Fleet {
  nodes = memberships.map(groups => Node { groups })
  Fleet { nodes, available: List.filled(required.size, 0), required }
}

pub fn Fleet.report(edit self, node: Size, health: Health, seen_at: Moment, now: Moment) {
  @set_condition(node, @nodes[node].condition.after_report(health, seen_at, now))
}

// Every change to a member goes through here, which keeps the groups' counts up to date.
fn Fleet.set_condition(edit self, node: Size, condition: Condition) {
  change = Int(condition.is_available()) - Int(@nodes[node].condition.is_available())
  if change != 0 { add_to_each(edit @available, @nodes[node].groups, change) }
  @nodes[node].condition = condition
}

fn add_to_each(edit counts: List<Int>, groups: Set<Size>, change: Int) {
  claim counts.size == old counts.size
  claim every group in 0..counts.size {
    counts[group] == (old counts)[group] + if groups.has(group) { change } else { 0 }
  }

  spec before = counts
  for group in groups {
    invariant counts.size == before.size
    invariant every other in 0..counts.size {
      counts[other]
        == before[other] + if groups.has(other) and not _rest.has(other) { change } else { 0 }
    }

    counts[group] += change
  }
}
