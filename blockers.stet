// Explains what a rollout is waiting for.

part of rollout

pub type Blocker<M: Owned> =
  | paused
  | awaiting_result(StepId)
  // The step has timed out. Stop it, and record its result.
  | overdue(StepId)
  // The member has been verified, but has no current report since then.
  | awaiting_report(M)
  | awaiting_temporary_report(Temporary)
  // A group can't spare the member. Only the first that it holds back is named.
  | cannot_drain(M, Shortage<M>)
  | cannot_retire(Temporary, Shortage<M>)
  // Temporary members would let this member go ahead, but the surge limit has too few left.
  | surge_limit(M)
  | at_once_limit
  | soaking(domain: Text, until: Moment)

// `available` includes temporary members. `unavailable` lists the permanent ones that don't count.
pub data Shortage<M: Owned> { group: Text, required: Size, available: Int, unavailable: List<M> }

fn Rollout.blockers(self) -> List<Blocker<M>> {
  claim every blocker in result {
    if blocker is :soaking(_, end) { @visit?.soak == :until(end) }
  }

  var blockers = List<Blocker<M>>()
  if @is_paused { blockers.push(:paused) }
  for step in @steps_in_flight() {
    id = StepId(step)
    blockers.push(if @overdue.has(step) { :overdue(id) } else { :awaiting_result(id) })
  }

  if @visit is some(visit) {
    domain = @domains[visit.domain]
    for member in domain.members {
      if @stage(member) is :settling { blockers.push(:awaiting_report(@members[member].id)) }
    }

    blockers.append(@drain_blockers(visit.domain))
    if visit.soak is :until(end) { blockers.push(:soaking(domain.name, end)) }
  }

  blockers + @temporary_blockers()
}

fn Rollout.drain_blockers(self, domain: Size) -> List<Blocker<M>> {
  claim every blocker in result { blocker is not :soaking(_, _) }

  if not @domains[domain].members.any(member => @stage(member) is :waiting | :queued) { return [] }
  if @openings(domain) <= 0 { return [:at_once_limit] }

  waiting = @waiting(domain)
  var blockers = List<Blocker<M>>(), named = Set<Size>()
  for member in waiting {
    for group in @fleet.nodes[member].groups {
      if @fleet.shortfall(member, group) <= 0 or named.has(group) { continue }
      named.add(group)
      blockers.push(:cannot_drain(@members[member].id, @shortage(group)))
    }
  }

  if @policy.surge == 0 { return blockers }
  arriving = @arriving()
  for member in waiting {
    if @temporaries_needed(member, arriving) > @fleet.surge_room() {
      return blockers + [:surge_limit(@members[member].id)]
    }
  }

  blockers
}

fn Rollout.temporary_blockers(self) -> List<Blocker<M>> {
  claim every blocker in result { blocker is not :soaking(_, _) }

  var blockers = List<Blocker<M>>(), named = Set<Size>()
  for node in @fleet.temporaries {
    state = @condition(node)
    if state.step is not none { continue }
    if state.health is none { blockers.push(:awaiting_temporary_report(@temporary(node))) }
    for group in @fleet.nodes[node].groups {
      if @fleet.shortfall(node, group) <= 0 or named.has(group) { continue }
      named.add(group)
      blockers.push(:cannot_retire(@temporary(node), @shortage(group)))
    }
  }

  blockers
}

fn Rollout.shortage(self, group: Size) -> Shortage<M> {
  unavailable = @groups[group].members.filter(member => not @condition(member).is_available())
  Shortage {
    group: @groups[group].name,
    required: @fleet.required[group],
    available: @fleet.available[group],
    unavailable: unavailable.map(member => @members[member].id),
  }
}
