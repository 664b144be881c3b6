# rollout
Decides which members of a fleet to drain, update and verify next, and when to add or retire temporary ones, while every group keeps its required healthy count. It changes one failure domain at a time, soaks it, and can pause and roll back.

It does none of the work itself, and never reads a clock. You give it the time, health reports and results, and carry out the steps that it returns.

## Using it
Add it with `stet add DIR fleet/rollout`, where DIR is this folder. Members and versions can be any types of your own, as long as a member can be a Map's key and versions have `==`.

```stet
import fleet/rollout { Group, Member, Plan, Policy, Rollout }

fn main() {
  plan = Plan<Text, Int> {
    members: [
      Member { id: "db1", domain: "east", version: 15 },
      Member { id: "db2", domain: "west", version: 15 },
    ],
    groups: [Group { name: "orders", members: ["db1", "db2"], required: 1 }],
    target: 16,
    policy: Policy { soak: 10m },
  }

  var change = Rollout.new(plan), now = Moment.epoch()
  loop {
    // Probe your members here.
    for member in plan.members { change.report(member.id, :healthy, seen_at: now, now: now) }

    decision = change.next(now)
    if decision.progress is not :under_way {
      Console.print("{decision.progress}")
      return
    }

    if decision.steps.is_empty() {
      for blocker in decision.blockers { Console.print("{blocker}") }
      now = decision.wake_at else (now + 1m)  // Sleep here.
    }

    for step in decision.steps {
      Console.print("{step.action}")  // Do the work here.
      change.record(step.id, :succeeded, now)
    }
  }
}
```
demo/main.stet adds overlapping groups, temporary members and a rollback. Run it with `stet run demo/main.stet`.

| Call | What it does |
|-|-|
| `Rollout.new(plan)` | Checks the plan. Domains are changed in the order that they first appear in it. |
| `report(member, health, seen_at, now)` | Gives a member's health. `report_temporary` does the same for those in `temporaries()`. |
| `next(now)` | Returns the `steps` to start, the `progress`, the `blockers` that it's waiting on, and `wake_at`, the next deadline or end of a soak. |
| `record(step.id, outcome, now)` | Gives the result of a step that has stopped running. Only the first counts, and at or after the step's `deadline` it's a timeout, whether or not you called `next` in between. |
| `pause()`, `resume()` | Stop and restart the issuing of steps. |
| `roll_back()` | Returns each changed member to the version that it had, even after the rollout has ended. |
| `retry(member)` | Changes a member that failed once more. |
| `in_flight()`, `failures`, `is_paused`, `is_rolling_back()` | Say where things stand. |

| Step | What you do |
|-|-|
| `drain(member)` | Take it out of service. |
| `update(member, version)` | Install the version. |
| `verify(member, version)` | Check that it works on the version, and if so, put it back in service. |
| `add(temporary, like, version)` | Create a member in the same groups as `like`, and put it in service. |
| `retire(temporary)` | Take it out of service and destroy it, or whatever a failed `add` left. |

A member counts toward its groups when it's in service, has no step in flight, and its latest report since its last step is healthy. So keep the reports coming, for temporary members too.

| Policy | Default | Meaning |
|-|-|-|
| `surge` | 0 | The most temporary members at once. One is only added when a group has no room for a drain. |
| `soak` | 5m | How long a domain's changed members have to stay healthy. |
| `max_at_once` | none | The most members to change at the same time. With none, a whole domain goes at once if its groups allow. |
| `max_report_age` | none | An older report counts as no report. |
| `timeouts` | 1h each | How long each kind of step may take. |
| `tolerated_failures` | 0 | How many failures to carry on past. |
| `on_failure` | `:roll_back` | What to do about any more: `:roll_back` or `:pause`. |

A failure is a step that fails or times out, a changed member that's reported unhealthy before its domain has soaked, or a temporary member that's reported unhealthy. **A step that times out stays in flight** until you stop it and record its result. A rollout that leaves failed members behind ends as `:incomplete`, and names them. NOTES.md has the finer rules.

**A soak is over** as soon as you call `next` at or after its end, paused or not, unless it has had to start again. Ill health that you report before that call is still a failure. After it, the domain's reports count only for their groups, and can't start that soak again. A paused rollout whose last soak is over stays `:under_way` until you resume it.

`next` looks at every member of the current domain, so in a large fleet, record a batch of results before you call it. A rollout is a value in memory, and has no saved form. It's deterministic, so to survive a restart, log your calls and make them again.

## What's proved
These hold for every call of `next` and `record`, in a rollback as well. They're checked for members that are Ints or Texts, and versions that are Ints. They say which steps are never issued, and not that any ever is.
- A drain or a retirement is issued only if each of the member's groups has its required count without it and without any member whose step is in flight, or else the member is reported unhealthy and wasn't being counted. An update or a verification is issued only for a drained member.
- The temporary members never number more than the surge limit. Each counts from when its `add` is issued until its `retire` succeeds.
- While it's paused, no step is issued, and `record` still takes a step out of flight.
- A step's first result adds one failure, a timeout, if it's recorded at or after the deadline, and none if the step was already marked as timed out. Otherwise it adds one only if the step failed.
- A soak whose end has come is never given as a reason for waiting, paused or not.
- Recording a result for a step that's no longer in flight changes nothing at all.

## What's only tested
- The bookkeeping behind the first rule: which groups a member is in, which report is its latest, and what each result says about whether it's in service.
- One domain at a time, the versions in the steps, and what starts a rollback.
- When a soak starts or starts again, that a pause doesn't lengthen it, and that ill health after it isn't a failure.
- The deadlines themselves, that `next` lists and marks each timeout once, and what follows from one.
- That every wait is explained, and that a rollout ends once the failures do.

tests/world.tests runs random fleets through failures, late and repeated messages, pauses and rollbacks, and checks each step against its own books. test/large_fleets.stet updates and rolls back fleets of up to 100,000 members, in a few seconds or less each.
