// The terms that the rollout's claims are written in. None of this is compiled.

part of rollout

// Whether a step that the caller is given is the one that the fleet found safe.
spec fn Rollout.is_faithful(self, step: Step<M, V>, issued: Issued) -> Bool {
  match step.action {
    :drain(member) => issued.kind is :drain and @is_member_at(issued.node, member)
    :update(member, _) => issued.kind is :update and @is_member_at(issued.node, member)
    :verify(member, _) => issued.kind is :verify and @is_member_at(issued.node, member)
    :add(id, _, _) => issued.kind is :add and issued.node == @members.size + Int(id)
    :retire(id) => issued.kind is :retire and issued.node == @members.size + Int(id)
  }
}

spec fn Rollout.is_member_at(self, node: Int, member: M) -> Bool {
  0 <= node < @members.size and identical(@members[node].id, member)
}

// Whether the soak, if one is running, has yet to reach its end.
spec fn Rollout.is_soak_current(self, now: Moment) -> Bool {
  if @visit?.soak is some(:until(end)) { now < end } else { true }
}
