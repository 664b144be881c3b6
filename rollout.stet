// Decides which members of a fleet to drain, update and verify next, without taking any group below
// its required healthy count. It does none of the work and never reads a clock: its caller gives it
// the time, health reports and results, and carries out the steps that it returns.

pub module

part plan

import ./core/condition
import ./core/fleet { Fleet }

pub type Health = condition.Health

// M identifies a member, and V is a version. Both are the user's own types.
pub type Rollout<M: Key + Copy + Owned, V: Equal + Copy + Owned> {
  target: V,
  // A member has the same position here as its node has in the fleet.
  members: List<Tracked<M, V>>,
  positions: Map<M, Size>,
  domains: List<Domain>,
  group_names: List<Text>,
  fleet: Fleet,
}

type Tracked<M: Owned, V: Owned> { id: M, domain: Size, original: V }
type Domain { name: Text, members: List<Size> }

// A call named something that this rollout doesn't have. Nothing was changed.
pub type NotFound = member

NotFound is Shown {
  fn text(self) -> Text { "the rollout has no such {@name}" }
}

// Gives a member's health as it was at `seen_at`. Reports may be repeated, or arrive out of order.
pub fn Rollout.report(edit self, member: M, health: Health, seen_at: Moment, now: Moment)
    fails NotFound {
  @fleet.report(@position_of(member), health, seen_at, now)
}

fn Rollout.position_of(self, member: M) -> Size { @positions.get(member) else fail NotFound.member }
