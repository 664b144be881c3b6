// Explains what a rollout is waiting for.

part of rollout

pub type Blocker<M: Owned> =
  | paused
  | awaiting_result(StepId)
  // The step has timed out. Stop it, and record its result.
  | overdue(StepId)
  // The member has been verified, but has no current report since then.
  | awaiting_report(M)
  | awaiting_temporary_report(Temporary)
  // A group can't spare the member. Only the first that it holds back is named.
  | cannot_drain(M, Shortage<M>)
  | cannot_retire(Temporary, Shortage<M>)
  // Temporary members would let this member go ahead, but the surge limit has too few left.
  | surge_limit(M)
  | at_once_limit
  | soaking(domain: Text, until: Moment)

// `available` includes temporary members. `unavailable` lists the permanent ones that don't count.
pub data Shortage<M: Owned> { group: Text, required: Size, available: Int, unavailable: List<M> }

fn Rollout.blockers(self) -> List<Blocker<M>> {
  claim every blocker in result {
    if blocker is :soaking(_, end) { @visit?.soak == :until(end) }
  }

  claim if @is_paused or (any step: Size { @fleet.is_running(step) }) { not result.is_empty() }
  claim if @is_blocked() and (@visit is not none or not @fleet.live_temporaries.is_empty()) {
    not result.is_empty()
  }

  var blockers = List<Blocker<M>>()
  if @is_paused { blockers.push(:paused) }
  for step in @steps_in_flight() {
    id = StepId(step)
    blockers.push(if @overdue.has(step) { :overdue(id) } else { :awaiting_result(id) })
  }

  if @visit is some(visit) {
    domain = @domains[visit.domain]
    for at, member in domain.members {
      invariant if blockers.is_empty() {
        not @is_paused
          and (every step: Size { not @fleet.is_running(step) })
          and every seen in domain.members[..at] { @stage(seen) is not :settling }
      }

      if @stage(member) is :settling { blockers.push(:awaiting_report(@members[member].id)) }
    }

    blockers.append(@drain_blockers(visit.domain))
    if visit.soak is :until(end) { blockers.push(:soaking(domain.name, end)) }
  }

  blockers + @temporary_blockers()
}

fn Rollout.drain_blockers(self, domain: Size) -> List<Blocker<M>> {
  proved require domain < @domains.size
  claim every blocker in result { blocker is not :soaking(_, _) }
  claim every member in @domains[domain].members {
    is_at_limit = @stage(member) is :waiting | :queued and @openings(domain) <= 0
    is_needed = @stage(member) is :waiting and @fleet.is_needed(:member(member))
    if is_at_limit or is_needed { not result.is_empty() }
  }

  if @openings(domain) <= 0 {
    needs_place = @domains[domain].members.any(member => @stage(member) is :waiting | :queued)
    return if needs_place { [:at_once_limit] } else { [] }
  }

  waiting = @waiting(domain)
  if waiting.is_empty() { return [] }

  var blockers = List<Blocker<M>>(), named = Set<Size>()
  for at, member in waiting {
    invariant every blocker in blockers { blocker is not :soaking(_, _) }
    invariant if blockers.is_empty() {
      named.is_empty() and every seen in waiting[..at] { not @fleet.is_needed(:member(seen)) }
    }

    for shortage in @new_shortages(:member(member), edit named) {
      blockers.push(:cannot_drain(@members[member].id, shortage))
    }
  }

  if @policy.surge == 0 { return blockers }
  arriving = @arriving()
  for member in waiting {
    if @temporaries_needed(member, arriving) > @fleet.surge_room() {
      return blockers + [:surge_limit(@members[member].id)]
    }
  }

  blockers
}

fn Rollout.temporary_blockers(self) -> List<Blocker<M>> {
  claim every blocker in result { blocker is not :soaking(_, _) }
  claim every number in @fleet.live_temporaries {
    if @fleet.all_temporaries[number].condition.step is none
        and @fleet.is_needed(:temporary(number)) {
      not result.is_empty()
    }
  }

  var blockers = List<Blocker<M>>(), named = Set<Size>()
  for number in @fleet.live_temporaries {
    invariant if blockers.is_empty() {
      named.is_empty() and every seen in @fleet.live_temporaries {
        _rest.has(seen)
          or @fleet.all_temporaries[seen].condition.step is not none
          or not @fleet.is_needed(:temporary(seen))
      }
    }

    state = @fleet.all_temporaries[number].condition
    if state.step is not none { continue }
    if state.health is none { blockers.push(:awaiting_temporary_report(Temporary(number))) }
    for shortage in @new_shortages(:temporary(number), edit named) {
      blockers.push(:cannot_retire(Temporary(number), shortage))
    }
  }

  blockers
}

// Describes the groups that can't spare the member and aren't in `named`, and adds them to it.
fn Rollout.new_shortages(self, node: NodeId, edit named: Set<Size>) -> List<Shortage<M>> {
  claim if result.is_empty() and (old named).is_empty() {
    named.is_empty() and not @fleet.is_needed(node)
  }

  var shortages = List<Shortage<M>>()
  groups = @fleet.node(node).groups
  for group in groups {
    invariant if shortages.is_empty() and (old named).is_empty() {
      named.is_empty()
        and every seen in groups { _rest.has(seen) or not @fleet.is_needed_by(node, seen) }
    }

    if @fleet.shortfall(node, group) <= 0 or named.has(group) { continue }
    named.add(group)
    shortages.push(@shortage(group))
  }

  shortages
}

fn Rollout.shortage(self, group: Size) -> Shortage<M> {
  unavailable = @groups[group].members.filter(member => not @condition(member).is_available())
  Shortage {
    group: @groups[group].name,
    required: @fleet.required[group],
    available: @fleet.available[group],
    unavailable: unavailable.map(member => @members[member].id),
  }
}
