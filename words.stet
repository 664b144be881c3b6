// How steps, failures, progress and blockers read in a log, if the user's types can be shown.

part of rollout

pub Action<M: Owned + Shown, V: Owned + Shown> is Shown {
  fn text(self) -> Text {
    match self {
      :drain(member) => "drain {member}"
      :update(member, version) => "update {member} to {version}"
      :verify(member, version) => "verify {member} on {version}"
      :add(id, like, version) => "add temporary {Int(id)} like {like}, on {version}"
      :retire(id) => "retire temporary {Int(id)}"
    }
  }
}

pub Failure<M: Owned + Shown, V: Owned + Shown> is Shown {
  fn text(self) -> Text {
    match self {
      :step_failed(action) => "failed to {action}"
      :timed_out(action) => "took too long to {action}"
      :turned_unhealthy(member) => "{member} turned unhealthy after its change"
      :temporary_unhealthy(id) => "temporary {Int(id)} turned unhealthy"
    }
  }
}

pub Progress<M: Owned + Shown> is Shown {
  fn text(self) -> Text {
    match self {
      :under_way => "under way"
      :updated => "updated"
      :rolled_back => "rolled back"
      :incomplete(members) => "incomplete, without {listed(members)}"
    }
  }
}

pub Blocker<M: Owned + Shown> is Shown {
  fn text(self) -> Text {
    match self {
      :paused => "paused"
      :awaiting_result(id) => "waiting for the result of step {Int(id)}"
      :overdue(id) => "step {Int(id)} has timed out, and needs a result"
      :awaiting_report(member) => "waiting for a report on {member}"
      :awaiting_temporary_report(id) => "waiting for a report on temporary {Int(id)}"
      :cannot_drain(member, shortage) => "can't drain {member}: {shortage}"
      :cannot_retire(id, shortage) => "can't retire temporary {Int(id)}: {shortage}"
      :surge_limit(member) => "{member} needs more temporary members than the surge limit has left"
      :at_once_limit => "as many members are changing as the policy allows"
      :soaking(domain, until) => "soaking {domain} until {until}"
    }
  }
}

pub Shortage<M: Owned + Shown> is Shown {
  fn text(self) -> Text {
    counts = "{@group} needs {@required} and has {@available}"
    if @unavailable.is_empty() { return counts }
    "{counts}, without {listed(@unavailable)}"
  }
}

fn listed<M: Shown>(members: [M]) -> Text { members.map(member => "{member}").join(", ") }
