// Takes the members of one domain through their drain, update and verification.

part of rollout

type Tracked<M: Owned, V: Owned> {
  id: M,
  domain: Size,
  // The version that a rollback gives it.
  original: V,
  // The version that it runs, or none if that's in doubt.
  version: V?,
  // Whether it has been given a step, and its domain hasn't soaked since.
  is_watched: Bool = false,
  // A member that has failed is left alone, and nothing waits for it.
  has_failed: Bool = false,
  // The same goes for one that's set aside, once it has no step in flight.
  is_set_aside: Bool = false,
  // Whether its change was cut short by a failed step or by being set aside, and it has had no step
  // since. Such a member has given up its place under `max_at_once`.
  was_interrupted: Bool = false,
  // Whether a rollout that's going forward may leave a stuck domain to change it. That's so once it
  // has been retried, set aside before its soak ended, or has joined or come back too late for its
  // domain's turn.
  is_due_going_forward: Bool = false,
}

// Has the member changed again from the start, though its domain has had its turn.
fn Tracked.change_afresh(edit self) {
  @version = none
  @is_due_going_forward = true
}

// A member is `queued` when an interruption left it drained, and it needs a place to carry on. It's
// `settling` when it has been verified, but isn't yet known to be healthy.
type Stage = waiting | queued | changing | settling | done | left_alone

fn Rollout.stage(self, member: Size) -> Stage {
  state = @condition(member)
  if state.step is not none { return :changing }
  if @members[member].has_failed or @members[member].is_set_aside { return :left_alone }
  match state.service {
    :serving if not @runs_goal(member) => :waiting
    :serving => if @members[member].is_watched and not state.is_available() {
      :settling
    } else {
      :done
    }
    :drained => if @members[member].was_interrupted { :queued } else { :changing }
    :uncertain => :waiting
    :gone => :left_alone
  }
}

fn Rollout.condition(self, member: Size) -> Condition { @fleet.members[member].condition }

// Gives each drained member its next step. They're already out of service, so no group loses by it.
fn Rollout.continue_drained(edit self, domain: Size, now: Moment) {
  proved require @is_changing(domain)
  claim @only_starts_steps(old self, now) and @visit == old @visit
  claim @fleet.steps.size > old @fleet.steps.size
    or (identical(self, old self)
      and every member in @domains[domain].members { not @could_continue(member, domain) })

  // Counting these takes a pass over the domain, and is seldom needed.
  var openings: Int? = none
  members = copy @domains[domain].members
  for at, member in members {
    invariant @only_starts_steps(old self, now) and @visit == old @visit
    invariant @fleet.steps.size > old @fleet.steps.size
      or (identical(self, old self)
        and (openings is none or (openings is some(n) and n < @openings(domain) <= 0))
        and every tried in members[..at] { not @could_continue(tried, domain) })

    stage = @stage(member)
    if stage is :queued {
      left = openings else @openings(domain)
      openings = left - 1
      if left <= 0 { continue }
    } else if stage is not :changing {
      continue
    }

    _ = @start_member(member, if @runs_goal(member) { :verify } else { :update }, now)
  }
}

fn Rollout.drain_waiting(edit self, domain: Size, now: Moment) {
  proved require @is_changing(domain)
  claim @only_starts_steps(old self, now) and @visit == old @visit
  claim @fleet.steps.size > old @fleet.steps.size
    or (identical(self, old self)
      and every member in @domains[domain].members { not @could_drain(member, domain) })

  var openings = @openings(domain)
  waiting = @waiting(domain)
  for at, member in waiting {
    invariant @only_starts_steps(old self, now) and @visit == old @visit
    invariant @fleet.steps.size > old @fleet.steps.size
      or (identical(self, old self)
        and openings == @openings(domain)
        and every tried in waiting[..at] { @fleet.is_needed(:member(tried)) })

    if openings <= 0 { return }
    if @start_member(member, :drain, now) { openings -= 1 }
  }
}

// Starts a permanent member's step if the fleet finds it safe, and says whether it did.
fn Rollout.start_member(edit self, member: Size, kind: Kind, now: Moment) -> Bool {
  proved require member < @members.size and @is_changing(@members[member].domain)
  proved require not @members[member].is_set_aside
    or @fleet.members[member].condition.step is not none
  claim @only_starts_steps(old self, now) and @visit == old @visit
  claim result == (old @fleet).can_start(:member(member), kind)
  claim if result { @fleet.steps.size > old @fleet.steps.size } else { identical(self, old self) }

  if not @fleet.start(@to_issue(:member(member), kind, now)) { return false }
  @members[member].is_watched = true
  @members[member].was_interrupted = false
  true
}

// Returns the domain's waiting members in the order to try them. Unhealthy ones go first, since
// that costs their groups nothing, and the change may be what repairs them.
fn Rollout.waiting(self, domain: Size) -> List<Size> {
  proved require domain < @domains.size
  claim every member: Size {
    result.has(member) == (@domains[domain].members.has(member) and @stage(member) is :waiting)
  }

  waiting = @domains[domain].members.filter(member => @stage(member) is :waiting)
  waiting.sorted_by(member => @condition(member).health != :unhealthy)
}

// How many more of the domain's members the policy allows to be started now.
fn Rollout.openings(self, domain: Size) -> Int {
  members = @domains[domain].members
  limit = @policy.max_at_once else members.size
  limit - members.count(member => @stage(member) is :changing | :settling)
}

fn Rollout.update_version(edit self, step: Size, outcome: Outcome) {
  issued = @fleet.steps[step]
  :member(at) = issued.node else return
  match (issued.kind, outcome) {
    // If the member was set aside during its update, the version stays in doubt.
    (:update, :succeeded) => if not @members[at].was_interrupted {
      @members[at].version = @version_for(step, at)
    }
    (:update | :verify, :failed) => @members[at].version = none
    (:drain | :add | :retire, _) | (:verify, :succeeded) => {}
  }
}
