// What the user asks for, and how that becomes a Rollout.

part of rollout

pub data Plan<M: Owned, V: Owned> {
  // Domains are changed in the order that they first appear here.
  members: List<Member<M, V>>,
  groups: List<Group<M>>,
  target: V,
  policy: Policy = Policy {},
}

// `version` is what the member runs now, and what a rollback returns it to.
pub data Member<M: Owned, V: Owned> { id: M, domain: Text, version: V }

// At least `required` of these members have to stay healthy. A member may be in many groups.
pub data Group<M: Owned> { name: Text, members: List<M>, required: Size }

// Each `at` is a position in the list of members that has the mistake.
pub type PlanError =
  | repeated_member(at: Size)
  | repeated_group(group: Text)
  | unknown_member(group: Text, at: Size)
  | too_few_members(group: Text)

PlanError is Shown {
  fn text(self) -> Text {
    match self {
      :repeated_member(at) => "members[{at}] has the same id as an earlier member"
      :repeated_group(group) => "there are two groups named {group}"
      :unknown_member(group, at) => "members[{at}] of group {group} isn't in the fleet"
      :too_few_members(group) => "group {group} requires more members than it has"
    }
  }
}

pub fn Rollout.new(plan: Plan<M, V>) -> Rollout<M, V> fails PlanError {
  // It keeps to the user's plan, and knows nothing that it hasn't been told.
  claim if succeeds { result.follows(plan) }
  claim if succeeds {
    result.overdue.is_empty()
      and every node in result.fleet.members { node.condition == Condition {} }
  }

  var members = List<Tracked<M, V>>(), positions = Map<M, Size>()
  var domains = List<Roster>(), domain_positions = Map<Text, Size>()
  for at, member in plan.members {
    invariant members.size == at
    invariant are_sorted_into(members, domains)
    invariant every id, position in positions { position < at and plan.members[position].id == id }
    invariant every name, position in domain_positions { domains.get(position)?.name == name }
    invariant every earlier, tracked in members {
      identical(tracked.id, plan.members[earlier].id)
        and not tracked.is_set_aside
        and identical(tracked.original, plan.members[earlier].version)
        and positions.get(tracked.id) == earlier
        and domains.get(tracked.domain)?.name == plan.members[earlier].domain
    }

    if positions.has(member.id) { fail PlanError.repeated_member(at) }
    positions[member.id] = at

    domain = domain_positions.get_or_insert(member.domain, domains.size)
    if domain == domains.size { domains.push(Roster { name: member.domain, members: [] }) }
    domains[domain].members.push(at)
    members.push(Tracked {
      id: member.id,
      domain,
      original: member.version,
      version: member.version,
    })
  }

  required = plan.groups.map(group => group.required)
  groups = rosters(plan.groups, positions)
  var group_positions = Map<Text, Size>()
  for number, group in plan.groups { group_positions[group.name] = number }

  fleet = Fleet.new(required, memberships(groups, members.size), plan.policy.surge)
  upcoming = List.filled_by(domains.size, n => Size(domains.size - 1 - n))
  Rollout {
    target: plan.target,
    policy: plan.policy,
    members,
    positions,
    domains,
    domain_positions,
    groups,
    group_positions,
    fleet,
    upcoming,
  }
}

// Checks the groups, and finds their members. A member that a group lists twice is in it once.
fn rosters<M: Key + Owned>(groups: [Group<M>], positions: Map<M, Size>) -> List<Roster> {
  claim if succeeds {
    result.size == groups.size and every number, group in groups {
      every position: Size {
        result[number].members.has(position)
          == group.members.any(id => positions.get(id) == position)
      }
    }
  }

  var found = List<Roster>(), names = Set<Text>()
  for group in groups {
    if names.has(group.name) { fail PlanError.repeated_group(group.name) }
    names.add(group.name)

    var members = Set<Size>()
    for at, member in group.members {
      members.add(positions.get(member) else fail PlanError.unknown_member(group.name, at))
    }

    // Such a group could never be satisfied without keeping temporary members for good.
    if members.size < group.required { fail PlanError.too_few_members(group.name) }
    found.push(Roster { name: group.name, members: members.keys() })
  }

  found
}

// Returns each member's groups.
fn memberships(groups: [Roster], member_count: Size) -> List<Set<Size>> {
  claim result.size == member_count
  claim every member in 0..member_count {
    every number, group in groups { result[member].has(number) == group.members.has(member) }
  }

  var groups_of = List.filled(member_count, Set<Size>())
  for number, group in groups {
    invariant groups_of.size == member_count and every member, found in groups_of {
      every other: Size {
        found.has(other) == (other < number and groups[other].members.has(member))
      }
    }

    spec before = groups_of
    for at, member in group.members {
      invariant groups_of.size == member_count and every each, found in groups_of {
        every other: Size {
          found.has(other)
            == (before[each].has(other) or (other == number and group.members[..at].has(each)))
        }
      }

      groups_of[member].add(number)
    }
  }

  groups_of
}
