// This file is only here for its proofs, and the package's users can't import it.

import ./rollout { Action, Health, Member, Outcome, Period, Plan, Rollout, StepId, Temporary }

// A step's second result changes nothing, even if it disagrees with the first.
pub fn record_twice(
  edit change: Rollout<Int, Int>,
  id: StepId,
  first: (Outcome, Moment),
  second: (Outcome, Moment),
) -> ProofOnly<Bool> {
  claim if succeeds { result }

  change.record(id, first.0, first.1)
  spec once = change
  change.record(id, second.0, second.1)
  proof_only(identical(change, once))
}

// A step that's given more time isn't timed out before the deadline that the caller was told of,
// and one that hangs is still caught then.
pub fn extend_and_ask(
  edit change: Rollout<Int, Int>,
  id: StepId,
  now: Moment,
  length: Duration,
  asked_at: Moment,
) -> ProofOnly<Bool> {
  claim if succeeds { result }

  deadline = change.extend_deadline(id, now, length)
  _ = change.next(asked_at)
  proof_only(change.has_timed_out(Int(id)) == (asked_at >= deadline))
}

// Whether a step in flight gets more time, and how much, doesn't depend on asking first.
pub fn extend_with_and_without_asking(
  change: Rollout<Int, Int>,
  id: StepId,
  asked_at: Moment,
  now: Moment,
  length: Duration,
) -> Bool {
  claim if change.is_running(Int(id)) and asked_at <= now { result }

  var silent = copy change, asking = copy change
  _ = asking.next(asked_at)
  try_to_extend(edit silent, id, now, length) == try_to_extend(edit asking, id, now, length)
}

fn try_to_extend(
  edit change: Rollout<Int, Int>,
  id: StepId,
  now: Moment,
  length: Duration,
) -> Moment? {
  change.extend_deadline(id, now, length) catch _ { return none }
}

pub type Call =
  | next
  | record(StepId, Outcome)
  | report(Int, Health, Moment)
  | report_temporary(Temporary, Health, Moment)
  | extend_deadline(StepId, Duration)
  | pause
  | resume
  | roll_back
  | retry(Int)
  | set_aside(Int)
  | bring_back(Int)
  | remove(Int)
  | join(Member<Int, Int>, groups: List<Text>, roll_back_to: Int?)

// What the caller saw of a step. `domain` is none for a temporary member's, and `is_unwanted` says
// that the step named a member that was set aside or wasn't in the fleet.
pub data Entry { domain: Text?, is_unwanted: Bool, issued_at: Moment, ended_at: Moment? = none }

// The caller's own record of who's in the fleet, and in which domain.
data Roll { domains: Map<Int, Text>, set_aside: Set<Int> = Set() }

// Makes any calls at all, each after a wait, and logs the steps. The log is kept from the plan and
// the public calls alone, so the claims don't use the rollout's own idea of its fleet or a soak.
pub fn make_calls(plan: Plan<Int, Int>, start: Moment, calls: [(Period, Call)]) -> List<Entry> {
  claim if succeeds { takes_turns(result, plan.policy.soak) }
  claim if succeeds {
    every entry in result { not entry.is_unwanted }
  }

  var change = Rollout.new(plan), roll = Roll.new(plan), log = List<Entry>(), now = start
  for (wait, call) in calls {
    // Each call keeps the rollout in step with the log, and that's why the rules go on holding.
    invariant change.soak_time() == plan.policy.soak
      and has_roll(change, roll)
      and agrees(change, log, now)
      and takes_turns(log, plan.policy.soak)

    now += wait
    make_call(edit change, edit roll, edit log, call, now)
  }

  log
}

fn Roll.new(plan: Plan<Int, Int>) -> Roll {
  claim result.set_aside.is_empty() and lists(result.domains, plan.members)

  var domains = Map<Int, Text>()
  for member in plan.members { domains[member.id] = member.domain }

  Roll { domains }
}

spec fn lists(domains: Map<Int, Text>, members: [Member<Int, Int>]) -> Bool {
  (every member in members { domains.has(member.id) }) and every id, domain in domains {
    any member in members { member.id == id and member.domain == domain }
  }
}

// Whether each step was issued a whole soak after all the earlier steps in other domains had ended.
spec fn takes_turns(log: [Entry], soak: Duration) -> Bool {
  every j, later in log {
    every i in 0..j {
      if log[i].domain is some(a) and later.domain is some(b) and a != b {
        log[i].ended_at is some(end) and end + soak <= later.issued_at
      }
    }
  }
}

spec fn has_roll(change: Rollout<Int, Int>, roll: Roll) -> Bool {
  every id: Int {
    change.domain_of(id) == roll.domains.get(id)
      and change.has_set_aside(id) == roll.set_aside.has(id)
  }
}

// Whether the rollout is still waiting on each step in the log that hasn't ended and soaked.
spec fn agrees(change: Rollout<Int, Int>, log: [Entry], now: Moment) -> Bool {
  log.size == change.step_count() and every id, entry in log {
    not entry.is_unwanted
      and (entry.ended_at is none) == change.is_running(id)
      and match change.member_for(id) {
        none => entry.domain is none
        some(at) => entry.domain == change.domain_at(at)
          and if entry.ended_at is some(end) {
            soaked_at = end + change.soak_time()
            end <= now and (soaked_at <= now or change.is_held_until(at, soaked_at))
          }
      }
  }
}

fn make_call(
  edit change: Rollout<Int, Int>,
  edit roll: Roll,
  edit log: List<Entry>,
  call: Call,
  now: Moment,
) {
  proved require has_roll(change, roll) and agrees(change, log, now)
  proved require takes_turns(log, change.soak_time())
  claim has_roll(change, roll) and agrees(change, log, now)
  claim change.soak_time() == (old change).soak_time() and takes_turns(log, change.soak_time())

  match call {
    :next => log_next(edit change, roll, edit log, now)
    :record(id, outcome) => {
      change.record(id, outcome, now) catch _ { return }
      if log[Int(id)].ended_at is none { log[Int(id)].ended_at = now }
    }
    :report(member, health, seen_at) => change.report(member, health, seen_at, now) catch _ {}
    :report_temporary(id, health, seen_at) => change.report_temporary(
      id, health, seen_at, now,
    ) catch _ {}
    :extend_deadline(id, length) => _ = try_to_extend(edit change, id, now, length)
    :pause => change.pause()
    :resume => change.resume()
    :roll_back => change.roll_back()
    :retry(member) => change.retry(member) catch _ {}
    :set_aside(member) => {
      change.set_aside(member) catch _ { return }
      roll.set_aside.add(member)
    }
    :bring_back(member) => {
      change.bring_back(member) catch _ { return }
      roll.set_aside.swap_remove(member)
    }
    :remove(member) => {
      change.remove(member) catch _ { return }
      roll.domains.swap_remove(member)
      roll.set_aside.swap_remove(member)
    }
    :join(member, groups, roll_back_to) => {
      change.join(member, groups, now, roll_back_to) catch _ { return }
      roll.domains[member.id] = member.domain
    }
  }
}

fn log_next(edit change: Rollout<Int, Int>, roll: Roll, edit log: List<Entry>, now: Moment) {
  proved require has_roll(change, roll) and agrees(change, log, now)
  proved require takes_turns(log, change.soak_time())
  claim has_roll(change, roll) and agrees(change, log, now)
  claim change.soak_time() == (old change).soak_time() and takes_turns(log, change.soak_time())

  steps = change.next(now).steps
  prove has_roll(change, roll)
  prove every n, step in steps {
    entry = roll.entry_for(step.action, now)
    change.is_running(log.size + n)
      and not entry.is_unwanted
      and match change.member_for(log.size + n) {
        none => entry.domain is none
        some(at) => entry.domain == change.domain_at(at)
      }
  }

  log.append(steps.map(step => roll.entry_for(step.action, now)))
}

fn Roll.entry_for(self, action: Action<Int, Int>, now: Moment) -> Entry {
  match action {
    :drain(id) | :update(id, _) | :verify(id, _) => Entry {
      domain: @domains.get(id),
      is_unwanted: @set_aside.has(id) or not @domains.has(id),
      issued_at: now,
    }
    :add(_, _, _) | :retire(_) => Entry { domain: none, is_unwanted: false, issued_at: now }
  }
}
