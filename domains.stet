// Moves from one domain to the next.

part of rollout

type Domain { name: Text, members: List<Size> }

// The rollout's stay in a domain. Only that domain's members are given steps.
type Visit { domain: Size }

// Leaves the current domain if it's finished, and enters the next that has something to change.
fn Rollout.advance(edit self) {
  if @visit is some(visit) {
    if not @is_finished(visit.domain) { return }
    for member in @domains[visit.domain].members { @members[member].is_watched = false }
    @visit = none
  }

  while @upcoming.pop() is some(domain) {
    if not @is_finished(domain) {
      @visit = Visit { domain }
      return
    }
  }
}

fn Rollout.is_finished(self, domain: Size) -> Bool {
  @domains[domain].members.all(member => @stage(member) is :done | :failed)
}
