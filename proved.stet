// This file is only here for its proofs, and the package's users can't import it.

import ./rollout { Action, Health, Outcome, Period, Plan, Rollout, StepId, Temporary }

// A step's second result changes nothing, even if it disagrees with the first.
pub fn record_twice(
  edit change: Rollout<Int, Int>,
  id: StepId,
  first: (Outcome, Moment),
  second: (Outcome, Moment),
) -> ProofOnly<Bool> {
  claim if succeeds { result }

  change.record(id, first.0, first.1)
  spec once = change
  change.record(id, second.0, second.1)
  proof_only(identical(change, once))
}

pub type Call =
  | next
  | record(StepId, Outcome)
  | report(Int, Health, Moment)
  | report_temporary(Temporary, Health, Moment)
  | pause
  | resume
  | roll_back
  | retry(Int)

// What the caller saw of a step. `domain` is none for a temporary member's.
pub data Entry { domain: Text?, issued_at: Moment, ended_at: Moment? = none }

// Makes any calls at all, each after a wait, and logs the steps. The log is kept from the plan and
// the public calls alone, so the claim doesn't use the rollout's own idea of a domain or a soak.
pub fn make_calls(plan: Plan<Int, Int>, start: Moment, calls: [(Period, Call)]) -> List<Entry> {
  claim if succeeds { takes_turns(result, plan.policy.soak) }

  var change = Rollout.new(plan), log = List<Entry>(), now = start
  for (wait, call) in calls {
    // Each call keeps the rollout in step with the log, and that's why the rule goes on holding.
    invariant change.follows(plan)
      and agrees(change, plan, log, now)
      and takes_turns(log, plan.policy.soak)

    now += wait
    make_call(edit change, plan, edit log, call, now)
  }

  log
}

// Whether each step was issued a whole soak after all the earlier steps in other domains had ended.
spec fn takes_turns(log: [Entry], soak: Duration) -> Bool {
  every j, later in log {
    every i in 0..j {
      if log[i].domain is some(a) and later.domain is some(b) and a != b {
        log[i].ended_at is some(end) and end + soak <= later.issued_at
      }
    }
  }
}

// Whether the rollout is still waiting on each step in the log that hasn't ended and soaked.
spec fn agrees(change: Rollout<Int, Int>, plan: Plan<Int, Int>, log: [Entry], now: Moment) -> Bool {
  log.size == change.step_count() and every id, entry in log {
    (entry.ended_at is none) == change.is_running(id) and match change.member_for(id) {
      none => entry.domain is none
      some(at) => entry.domain == plan.members.get(at)?.domain
        and if entry.ended_at is some(end) {
          soaked_at = end + plan.policy.soak
          end <= now and (soaked_at <= now or change.is_held_until(at, soaked_at))
        }
    }
  }
}

fn make_call(
  edit change: Rollout<Int, Int>,
  plan: Plan<Int, Int>,
  edit log: List<Entry>,
  call: Call,
  now: Moment,
) {
  proved require change.follows(plan) and agrees(change, plan, log, now)
  proved require takes_turns(log, plan.policy.soak)
  claim change.follows(plan) and agrees(change, plan, log, now)
  claim takes_turns(log, plan.policy.soak)

  match call {
    :next => log_next(edit change, plan, edit log, now)
    :record(id, outcome) => {
      change.record(id, outcome, now) catch _ { return }
      if log[Int(id)].ended_at is none { log[Int(id)].ended_at = now }
    }
    :report(member, health, seen_at) => change.report(member, health, seen_at, now) catch _ {}
    :report_temporary(id, health, seen_at) => change.report_temporary(
      id, health, seen_at, now,
    ) catch _ {}
    :pause => change.pause()
    :resume => change.resume()
    :roll_back => change.roll_back()
    :retry(member) => change.retry(member) catch _ {}
  }
}

fn log_next(
  edit change: Rollout<Int, Int>,
  plan: Plan<Int, Int>,
  edit log: List<Entry>,
  now: Moment,
) {
  proved require change.follows(plan) and agrees(change, plan, log, now)
  proved require takes_turns(log, plan.policy.soak)
  claim change.follows(plan) and agrees(change, plan, log, now)
  claim takes_turns(log, plan.policy.soak)

  steps = change.next(now).steps
  prove every n, step in steps {
    change.is_running(log.size + n) and match change.member_for(log.size + n) {
      none => domain_of(step.action, plan) is none
      some(at) => domain_of(step.action, plan) == plan.members[at].domain
    }
  }

  log.append(steps.map(step => Entry { domain: domain_of(step.action, plan), issued_at: now }))
}

fn domain_of(action: Action<Int, Int>, plan: Plan<Int, Int>) -> Text? {
  match action {
    :drain(id) | :update(id, _) | :verify(id, _) =>
      plan.members.first_where(member => member.id == id)?.domain
    :add(_, _, _) | :retire(_) => none
  }
}
