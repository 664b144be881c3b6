// Adds temporary members when a group has no room for a drain, and retires them afterward.

part of rollout

// A rollout numbers its temporary members from 0, and never uses a number twice.
pub type Temporary = distinct Int

// The member that a temporary one was added for, and whether it has let the rollout down.
type TrackedTemporary { like: Size, has_failed: Bool = false }

// Does what `report` does, for a temporary member.
pub fn Rollout.report_temporary(
  edit self,
  temporary: Temporary,
  health: Health,
  seen_at: Moment,
  now: Moment,
) fails NotFound {
  claim fails == not 0 <= Int(temporary) < old @tracked_temporaries.size
  claim if fails { identical(self, old self) }
  claim if succeeds {
    @only_takes_report(old self, :temporary(Int(temporary)), health, seen_at, now)
  }

  claim if succeeds and health is :unhealthy {
    @has_noted_timeouts(old self, now)
  } else {
    identical(@overdue, old @overdue)
  }

  number = Int(temporary)
  if not 0 <= number < @tracked_temporaries.size { fail :temporary }
  if health is :unhealthy { @note_timeouts(now) }
  @fleet.report(:temporary(number), health, seen_at, now, @policy.max_report_age)

  state = @fleet.all_temporaries[number].condition
  is_in_service = state.service is :serving and state.step is none
  if is_in_service
      and state.has_lapsed(health, seen_at, now)
      and not @tracked_temporaries[number].has_failed {
    @tracked_temporaries[number].has_failed = true
    @add_failure(:temporary_unhealthy(temporary), :pause)
  }
}

// Returns the temporary members that may exist now, including any being added or retired.
pub fn Rollout.temporaries(self) -> List<Temporary> {
  @fleet.live_temporaries.map(number => Temporary(number)).sorted()
}

// Gives each waiting member the temporaries that it needs, if the surge limit allows all of them.
// Fewer would be no use to it, and might be just what another member needs.
fn Rollout.add_temporaries(edit self, domain: Size, now: Moment) {
  proved require domain < @domains.size
  claim @only_starts_steps(old self, now) and @visit == old @visit
  claim @fleet.steps.size > old @fleet.steps.size or identical(self, old self)

  if @fleet.surge_room() == 0 { return }
  var openings = @openings(domain), expected = @arriving()
  for member in @waiting(domain) {
    if openings <= 0 { return }
    needed = @temporaries_needed(member, expected)
    if needed > @fleet.surge_room() { continue }
    for added in 0..needed {
      invariant @only_starts_steps(old self, now) and @fleet.surge_room() >= needed - added

      @fleet.add_temporary(member, now + @policy.timeouts.of(:add))
      @tracked_temporaries.push(TrackedTemporary { like: member })
    }

    // Set this member's room aside, so that the next doesn't count on it too.
    change = needed - Int(@condition(member).is_available())
    for group in @fleet.members[member].groups { expected.get_or_insert(group, 0) += change }
    openings -= 1
  }
}

// Counts the temporary members that are on their way into each group.
fn Rollout.arriving(self) -> Map<Size, Int> {
  var counts = Map<Size, Int>()
  for number in @fleet.live_temporaries {
    state = @fleet.all_temporaries[number].condition
    is_arriving = match state.step {
      some(step) => @fleet.steps[step].kind is :add
      none => not @tracked_temporaries[number].has_failed and not state.is_available()
    }

    if is_arriving {
      for group in @fleet.all_temporaries[number].groups { counts.increment(group) }
    }
  }

  counts
}

// `expected` has the changes to the groups' counts that are already arranged.
fn Rollout.temporaries_needed(self, member: Size, expected: Map<Size, Int>) -> Int {
  var needed = 0
  for group in @fleet.members[member].groups {
    needed = max(needed, @fleet.shortfall(:member(member), group) - (expected.get(group) else 0))
  }

  needed
}

// Whether the member could be drained, now or with the temporaries that there's room to add.
fn Rollout.fits_surge(self, member: Size) -> Bool {
  @temporaries_needed(member, Map()) <= @fleet.surge_room()
}

// This runs after the drains, so a temporary member stays for as long as they can use its room.
fn Rollout.retire_temporaries(edit self, now: Moment) {
  claim @only_starts_steps(old self, now) and @visit == old @visit
  claim @fleet.steps.size > old @fleet.steps.size
    or (identical(self, old self)
      and every number in @fleet.live_temporaries { not @could_retire(number) })

  numbers = @fleet.live_temporaries.keys()
  for at, number in numbers {
    invariant @only_starts_steps(old self, now) and @visit == old @visit
    invariant @fleet.steps.size > old @fleet.steps.size
      or (identical(self, old self) and every tried in numbers[..at] { not @could_retire(tried) })

    if not @is_reserved(number) {
      _ = @fleet.start(@to_issue(:temporary(number), :retire, now))
    }
  }
}

// Whether the member that this temporary one was added for has yet to use it.
fn Rollout.is_reserved(self, number: Size) -> Bool {
  TrackedTemporary { like, has_failed } = @tracked_temporaries[number]
  not has_failed and @visit?.domain == @members[like].domain and @stage(like) is :waiting
}
