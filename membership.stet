// Changes who is in the fleet.

part of rollout

pub type RemoveError = step_in_flight(StepId) | too_few_members(group: Text)

RemoveError is Shown {
  fn text(self) -> Text {
    match self {
      :step_in_flight(id) => "the member's step {Int(id)} needs a result first"
      :too_few_members(group) => "group {group} would have fewer members than it requires"
    }
  }
}

pub type JoinError = id_in_use | unknown_group(group: Text)

JoinError is Shown {
  fn text(self) -> Text {
    match self {
      :id_in_use => "a member of the fleet already has that id"
      :unknown_group(group) => "there's no group named {group}"
    }
  }
}

// Adds a member that's in service to the end of the fleet, and to the groups with these names. A
// rollback gives it `roll_back_to`, or else the version that it came with.
pub fn Rollout.join(
  edit self,
  member: Member<M, V>,
  groups: [Text],
  now: Moment,
  roll_back_to: V? = none,
) fails JoinError {
  claim fails
    == ((old @positions).has(member.id) or groups.any(name => not @group_positions.has(name)))
  claim if fails { identical(self, old self) }
  claim @keeps_course(old self)

  // It's last in the fleet, just as it was described, and nothing is known of its health.
  claim if succeeds {
    at = old @members.size
    @members.size == at + 1
      and @positions.get(member.id) == at
      and @domain_at(at) == member.domain
      and identical(@members[at].original, roll_back_to else member.version)
      and not @members[at].is_set_aside
      and @fleet.members[at].condition == Condition { changed_at: now }
      and @are_named(@fleet.members[at].groups, groups)
  }

  claim every id: M {
    id == member.id or @positions.get(id) == (old @positions).get(id)
  }

  claim (old @fleet.members).is_prefix_of(@fleet.members)
  claim identical(@fleet.all_temporaries, old @fleet.all_temporaries)

  if @positions.has(member.id) { fail :id_in_use }
  numbers = @find_groups(groups)

  position = @members.size
  is_new_domain = not @domain_positions.has(member.domain)
  domain = @domain_positions.get_or_insert(member.domain, @domains.size)
  if is_new_domain { @domains.push(Roster { name: member.domain, members: [] }) }
  @domains[domain].members.push(position)
  for number in numbers { @groups[number].members.push(position) }
  @positions[member.id] = position
  @members.push(Tracked {
    id: member.id,
    domain,
    original: roll_back_to else member.version,
    version: member.version,
  })

  @fleet.join(numbers, now)
  if is_new_domain { @arrange_first_turn(domain) }
  @arrange_turn(position)
}

fn Rollout.find_groups(self, names: [Text]) -> Set<Size> {
  claim fails == names.any(name => not @group_positions.has(name))
  claim if succeeds { @are_named(result, names) }

  var numbers = Set<Size>()
  for name in names {
    numbers.add(@group_positions.get(name) else fail JoinError.unknown_group(name))
  }

  numbers
}

// Takes a member that's gone for good out of the fleet, and frees its id.
pub fn Rollout.remove(edit self, member: M) fails NotFound | RemoveError {
  claim if fails { identical(self, old self) }
  claim @keeps_course(old self)

  // It counts for no group, its id is a stranger's, and no other member is affected.
  claim if succeeds {
    (old @positions).get(member) is some(at)
      and @fleet.only_sets(old @fleet, :member(at), Condition { service: :gone })
      and @only_marks(old self, member, false)
      and not @positions.has(member)
  }

  claim every id: M {
    id == member or @positions.get(id) == (old @positions).get(id)
  }

  position = @position_of(member)
  if @condition(position).step is some(step) { fail RemoveError.step_in_flight(StepId(step)) }
  for group in @fleet.members[position].groups {
    if @groups[group].members.size <= @fleet.required[group] {
      fail RemoveError.too_few_members(@groups[group].name)
    }
  }

  // It stays in its domain's roster, since that still has to soak if the member was touched.
  for group in @fleet.members[position].groups {
    @groups[group].members.retain(other => other != position)
  }

  @positions.swap_remove(member)
  @members[position].is_set_aside = false
  @fleet.remove(position)
  @commit_to_soak()
}

fn Rollout.is_removed(self, member: Size) -> Bool { @condition(member).service is :gone }
