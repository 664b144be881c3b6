# rollout
This package works out how to change a fleet while it stays in service, as when you upgrade a database's replicas or reflash a factory's robots. It tells you which members to drain, update and verify next, and never picks a step that would leave too few of them healthy.

You describe the fleet in a plan. Each *member* is in one failure *domain*, such as a rack or a site. It can also be in any number of *groups*, and each group requires some number of its members to be healthy. The rollout changes one domain at a time, and then lets it *soak*, which means waiting to see that its members stay healthy. If a group has no member to spare, the rollout can ask you to add a *temporary* one. If too much fails, it pauses or rolls back.

It does none of the work itself, and never reads a clock. You give it the time, health reports and results, and you carry out the steps that it returns.

## Running a rollout
In your project, run `stet add DIR fleet/rollout`, where DIR is this folder. Then put this program in src/main.stet, and run it with `stet run`. It upgrades two replicas from version 15 to 16, and keeps one of them serving throughout.

```stet
import fleet/rollout { Group, Member, Plan, Policy, Rollout }

fn main() {
  plan = Plan<Text, Int> {
    members: [
      Member { id: "db1", domain: "east", version: 15 },
      Member { id: "db2", domain: "west", version: 15 },
    ],
    groups: [Group { name: "orders", members: ["db1", "db2"], required: 1 }],
    target: 16,
    policy: Policy { soak: 10m },
  }

  var change = Rollout.new(plan), now = Moment.epoch()
  loop {
    // Probe your members here.
    for member in plan.members { change.report(member.id, :healthy, seen_at: now, now: now) }

    decision = change.next(now)
    if decision.progress is not :under_way {
      Console.print("{decision.progress}")
      return
    }

    if decision.steps.is_empty() {
      for blocker in decision.blockers { Console.print("{blocker}") }
      now = decision.wake_at else (now + 1m)  // Sleep here.
    }

    for step in decision.steps {
      Console.print("{step.action}")  // Do the work here.
      change.record(step.id, :succeeded, now)
    }
  }
}
```
It prints this:
```text
drain db1
update db1 to 16
verify db1 on 16
soaking east until 1970-01-01T00:10:00.000Z
drain db2
update db2 to 16
verify db2 on 16
soaking west until 1970-01-01T00:20:00.000Z
updated
```
A real program has the same loop:
1. **Report each member's health,** and keep the reports coming. A member counts toward its groups only while it's in service, has no step in flight, and its latest report since its last step is healthy.
2. **Call `next`** to get a decision, and start all of its steps. If there are none, its `blockers` say why, and `wake_at` says when to ask again if no report or result comes first.
3. **Record each step's result** once the step has stopped running.

The rollout ends as `:updated` or `:rolled_back`. If it leaves behind members that failed, or that you set aside while they needed a step, it ends as `:incomplete` and names them.

Members and versions can be types of your own, as long as a member can be a Map's key and versions have `==`. To see overlapping groups, temporary members and a rollback, run `stet run demo/main.stet` in this folder.

### The steps
| Step | What you do |
|-|-|
| `drain(member)` | Take it out of service. |
| `update(member, version)` | Install the version. |
| `verify(member, version)` | Check that it works on the version, and if so, put it back in service. |
| `add(temporary, like, version)` | Create a member in the same groups as `like`, and put it in service. |
| `retire(temporary)` | Take it out of service and destroy it, or whatever a failed `add` left. |

### The policy
| Policy | Default | Meaning |
|-|-|-|
| `surge` | 0 | The most temporary members at once. One is only added when a group has no room for a drain. |
| `soak` | 5m | How long a domain's changed members have to stay healthy. |
| `max_at_once` | none | The most members to change at the same time. With none, a whole domain goes at once if its groups allow. |
| `max_report_age` | none | A report that's dated further than this from `now`, either way, counts as no report. It has to be more than zero. |
| `timeouts` | 1h each | How long each kind of step may take, unless you give it more time. |
| `tolerated_failures` | 0 | How many failures to carry on past. |
| `on_failure` | `:roll_back` | What to do about any more: `:roll_back` or `:pause`. |

A *failure* is a step that fails or times out, a changed member that's reported unhealthy before its domain has soaked, or a temporary member that's reported unhealthy.

### The calls
| Call | What it does |
|-|-|
| `Rollout.new(plan)` | Checks the plan. Domains are changed in the order that they first appear in it. |
| `report(member, health, seen_at, now)` | Gives a member's health. `report_temporary` does the same for those in `temporaries()`. |
| `next(now)` | Returns the `steps` to start, the `progress`, the `blockers` that it's waiting on, and `wake_at`, which is when to call it again. |
| `record(step.id, outcome, now)` | Gives the result of a step that has stopped running. Only the first counts, and at or after the step's deadline it's a timeout, whether or not you called `next` in between. |
| `extend_deadline(step.id, now, length)` | Gives a slow step at least `length` from `now`, and returns the deadline that's then in force. |
| `pause()`, `resume()` | Stop and restart the issuing of steps. |
| `roll_back()` | Returns each changed member to the version that it had, even after the rollout has ended. |
| `retry(member)` | Changes a member that failed once more. |
| `set_aside(member)`, `bring_back(member)` | Let a member sit out, and take part again. |
| `remove(member)` | Takes out a member that's gone for good. |
| `join(member, groups, now, roll_back_to)` | Adds a member that's in service. The version that a rollback gives it is optional, and by default is the one that it came with. |
| `in_flight()`, `members_set_aside()`, `failures`, `is_paused`, `is_rolling_back()` | Say where things stand. |

## What's proved, and what's only tested
The compiler proves that the rollout keeps to your limits, whatever calls you make and in a rollback too:
- No step takes a group below its required count, going by the reports on file and counting no member whose step is in flight.
- There are never more temporary members than the surge limit.
- Only one domain is changed at a time. As long as your clock never goes back, a whole soak passes before another is touched.
- A paused rollout issues no step and still takes results, and only `resume` ends the pause.
- A step's second result changes nothing.
- A member that's set aside or removed gets no new step.
- The rollout says `:updated` or `:rolled_back` only if its records have every member in service on the target, or in a rollback on its rollback version.
- Until it ends, every decision has at least one blocker.

[The proofs in detail](#the-proofs-in-detail) has the exact terms, and more on reports, soaks and timeouts. The proofs are for members and versions that are Ints, and your own types run the same code. They're about calls that return, so they don't rule out a panic.

The rest is only tested:
- **Progress.** The tests check that a member goes ahead as soon as it may, that a stalled rollout leaves for a member that's due, that a rollout ends once the failures do, and that an `:incomplete` one names the right members.
- **The records that the proofs go by.** These say which version each member is on, and whether it has failed.
- **The choice of steps.** That covers `max_at_once`, the order of members and domains, when temporary members are added and retired, and when and how a member that joins or comes back is changed.
- **The response to failures.** That covers what starts a rollback or a pause, which step or member a failure names, the order of timeouts, and that no healthy report adds a failure ahead of one. It also covers that ill health is a failure for a temporary member, and isn't after a soak or for a member that's set aside.
- **A soak as a whole.** The tests check that it starts as soon as it can, that a pause doesn't lengthen it, and that setting aside or removing a member doesn't restart it. They also check that none ends after a longer silence than `max_report_age`, and that none starts again if you report everyone healthy whenever you're woken.
- **Close calls between reports.** These are which of two with the same date wins, and which of two that agree stands after the clock is set back.
- **Reasons and refusals.** The tests check that each blocker is true, that `wake_at` isn't needlessly early, which plans, removals and joins are refused, and which reason a step is given when it's refused more time.

Besides the named cases in tests/, tests/world.tests runs 30,000 random fleets through failures, late and repeated messages, pauses, rollbacks, changes of membership and a clock that's set back. It checks each step, failure, soak, blocker and ending against books of its own. Before it expects an ending, it reports unhealthy each member whose failed step left it out of service.

## Limits
### It can wait for good
| What happens | What you can do |
|-|-|
| A member that never reports after its verification is waited for without end, and so is a temporary member after its add. Silence is no failure, so a version that leaves members silent is never rolled back. | Report a member unhealthy when your probe gets no answer. |
| A temporary member whose add or retirement failed may be serving. While its group is short, it isn't retired and keeps its place under the surge limit. Until it has a report, it also keeps the rollout from leaving a stuck domain for a healthy member. | Report it unhealthy if it isn't serving, even if it never existed. |
| A member whose drain or verification failed doesn't count for its groups, even if it's reported healthy, and no call says that it's in service after all. So two such members can hold each other up, and a retry doesn't help. | Allow a surge in the plan, or have another member join. If one of them is really down, report it unhealthy, which frees it to be drained. |
| Going forward, the members of a domain that a stalled rollout left aren't due. If the domain that it went to gets stuck too, they wait, even once they could be drained. | Set aside the members that are stuck in the second domain, and bring them back later. |

### It can miss a bad version
| What happens | What you can do |
|-|-|
| Ill health after a soak is no failure. A version that fails just after each soak can take down the fleet and end as `:updated`. | Choose a longer soak, and put the members in groups, which stop the drains. Call `roll_back` if you see it happen. |
| A soak passes even if all of its changed members were set aside or removed, so that it watches nobody. | Pause until you've checked the version another way, or bring a member back. |
| A member that failed its soak, when that failure was tolerated, counts as updated whenever it has a current healthy report. It has no soak of its own, and the ending changes between `:updated` and `:incomplete` with its reports. | Look at `failures` when the rollout ends, and retry such a member. |

### It believes your reports and your clock
| What happens | What you can do |
|-|-|
| By default a report never expires, so a drain can rest on one that's days old. | Set `max_report_age`. |
| A date in the future is taken as `now`. So if the prober's clock is ahead, or the clock has been set back, an old healthy report that's repeated or late can beat a newer unhealthy one and allow a drain. | Take `seen_at` and `now` from one clock that never goes back. |
| A set-back goes unseen for a member if the clock catches up before its next report. Its reports from in between are taken for old ones, and ignored. | If the clock goes back, report on every member at once. |
| A set-back makes reports last longer, and a soak can miss that much silence. If you call `next` straight afterward, a report can last for three times `max_report_age` in all. If you wait until the clock has nearly caught up, it lasts for the age plus the whole set-back. | If the clock goes back, call `next` at once. |
| A report that's dated at the very time of a result counts as after it. With a clock in whole seconds, ill health from just before a verification can arrive afterward and roll back a good version. | Use a finer clock, or drop reports that were taken before the result. |
| A member with no report doesn't count, so asking before the first reports can add temporary members that weren't needed. | Report on every member before you first call `next`. |

### It has no saved form
A rollout is a value in memory. It's deterministic, so to survive a restart, log your calls and make them again. That takes as long as the calls first did.

### Some large fleets are slow
`next` looks at every member of the current domain. It looks at the whole fleet if you set `max_report_age` or a group is holding the domain back, and that includes members that were removed. So in a large fleet, record a batch of results before you call it.

| What happens | What you can do |
|-|-|
| Changing one member at a time, or a few, takes time in proportion to the square of a domain's size. | Use smaller domains, or let more members change at once. |
| A rollback that's stuck searches the fleet once for each domain that it leaves for. | Use fewer domains, or set aside the member that's stuck. |
| A member's groups are checked whenever it's considered for a drain, which adds up if it's in hundreds. | Leave out groups that others imply. |

In these timings every step ends at once. They were taken on 2027-01-07, on a virtual machine with four Intel Xeon cores. Each script in test/ prints its own, and the table has the middle one of three runs. `stet run` doesn't optimize, so the last column is for the same script after `stet build`. Machines differ, and by `stet run` another took 15 s for the fleet with a surge, and 3 s for the dead member in 1,000 domains.

| Script | Work, for 100,000 members unless it says otherwise | `stet run` | `stet build` |
|-|-|-|-|
| large_fleets | Update and roll back, in 5 domains or in a domain each | 0.5 s | 0.2 s |
| | The same in 5 domains, with everyone probed every 30 s | 1.3 s | 0.8 s |
| | The same in 5 domains, with none to spare and a surge of 1,000 | 7 s | 4 s |
| | The same for 5,000 members in 5 domains, one at a time | 2 s | 0.7 s |
| dead_member | Roll back past a dead member, in 5 domains | 0.1 s | 0.07 s |
| | The same in 1,000 domains | 2 s | 0.9 s |
| mass_retry | Fail every update, and retry it | 0.2 s | 0.1 s |
| mass_timeouts | Have every step fail or time out at its own deadline | 0.07 s | 0.03 s |
| slow_steps | Give every step more time, 20 times | 0.04 s | 0.02 s |
| turnover | Make 1,000 changes of membership in one domain | 0.04 s | 0.02 s |
| | Call `next` after each of those | 7 s | 4 s |

The slowest shapes have no script, and were each run once after `stet build`. Updating 20,000 members in 5 domains, one at a time, took 6 s. Rolling back 100,000 domains of one member took 58 s past a dead member, and 10 s with half of them unhealthy in a group that requires 90%. Updating 1,000 members that are each in 1,000 groups, with one to spare, took 7 s in 5 domains and 17 s in one.

## Fine points
NOTES.md has the rules that are finer still.

### Timeouts
A step that times out stays in flight until you stop it and record its result.

A timeout counts as happening at its deadline, however seldom you ask. `next`, a step's first result and any report of ill health each begin by listing every timeout that's due at their `now`. Those go by deadline, and in a tie, in the order that the steps were issued.

`pause`, `resume` and `roll_back` carry no time, so they come before any timeout that isn't yet listed. So a timeout from before a `resume` can pause the rollout again, and one from before a `roll_back` doesn't count. If that matters, call `next` first.

If a step is slow but getting somewhere, give that one more time, and keep the timeouts short enough to catch one that hangs.

```stet
// The worker sends this every few minutes, for as long as it makes progress.
deadline = change.extend_deadline(step.id, now, 30m)
```
The deadline becomes `now` plus the length, unless it's that late already, so repeat the call as often as you like. It works for any step, even in a pause or a rollback, and the member's next step gets the usual time. Call it before the deadline, since from then on the step has timed out. It fails with a `NotFound` if the step was never issued, or with an `ExtendError` if it has its result or has timed out.

### Soaks
A soak is over as soon as you call `next` at or after its end, paused or not, unless it has had to start again. Ill health that you report before that call is still a failure. After it, the domain's reports count only for their groups, and can't start that soak again. A paused rollout whose last soak is over stays `:under_way` until you resume it.

With `max_report_age`, a soak never ends unless its members' reports come at least that often. A longer gap between their dates starts it again, and so does calling `next` while one has expired. You may hand reports in late if they're in order. While such a soak is running, `wake_at` is at most half that age away, so it's enough to probe your members whenever you're woken. Otherwise it's the next deadline or end of a soak.

### When a domain is stuck
A domain is *stuck* if none of its members is being changed or waited for, and its groups can spare none of those that are left. The rollout is *stalled* if, as well as that, no step is in flight, no temporary member's report is awaited, and there's no add or retirement to give.

A stalled rollout soaks what it touched, leaves for another domain, and comes back later. It goes where a member that's *due* could be drained, now or with the temporary members that the surge limit has room for. Members that are out of service or not healthy come first, and then the domain that's last in the order.

In a rollback, every member that still needs a change is due. Going forward, it's only one that was retried, is to be changed afresh, or joined or came back after its domain's turn. None is due while it's failed or set aside.

### When the clock is set back
A member's next report shows it, by a `now` that's earlier than the date on file. From then on, any report on it that's dated before that call and disagrees leaves it with no report, until one comes that's dated at or after that call. `next` also expires each report that's now dated more than `max_report_age` ahead.

### Changing the fleet
Say that db2 has died, and its group can't spare db1 without it. Have the replacement join first, since a group may never have fewer permanent members than it requires.

```stet
// db3 was built on the new version, so say which one a rollback should give it.
change.join(Member { id: "db3", domain: "west", version: 16 }, ["orders"], now, roll_back_to: 15)
change.remove("db2")

// Once it's reported healthy, it counts for its group, and db1 can be drained.
change.report("db3", :healthy, seen_at: now, now: now)
```
If the group is large enough to remove the dead member first, its replacement may reuse the id. A member can't be removed while it has a step in flight, so stop that step and record its result. A refused call fails with a `NotFound`, a `RemoveError` or a `JoinError` that says why, and changes nothing.

If a member is only out for a while, set it aside. It gets no new step, its ill health is no failure, and it still counts for its groups whenever it's healthy. A step that's already in flight can still fail or time out. If you set it aside in the middle of its change or its soak, it's changed afresh when you bring it back.

A member that joins or comes back, and needs a change, waits for its domain's turn. If that's past, the rollout goes back there next, even if it had ended.

### The proofs in detail
These go by the times that you give. A report's date is its `seen_at`, or `now` if that's earlier, and a clock that jumps makes ages, soaks and timeouts longer or shorter.

**Groups**
- The groups are those in your plan, with its required counts. They have its members and any that joined, less any that were removed. A temporary member counts for the groups of the member that it's like, and against the surge limit from its `add` until its `retire` succeeds.
- A member is drained or retired only if each of its groups has enough without it, or it's reported unhealthy and wasn't being counted. Only a drained member is updated or verified.
- Those counts use no report whose own date is more than `max_report_age` before or after `now`.

**Reports**
- A report or a result never changes another member's health, or whether that one is in service. A result discards the member's report, and only a verification or an add that succeeded puts a member in service.
- A report doesn't replace one with a later date, except after a set-back, when one that's dated `now` or agrees with it may. One that's dated before the call which showed the set-back, and disagrees, leaves the member with no report.
- Of two reports in a row, one that agrees with what's on file never hides a later one that disagrees.

**Soaks**

A soak watches the members that were just verified on the version that they should have, apart from any that have failed, been set aside or been removed.
- A member gets a step only once every earlier step in another domain has had its result for a whole `soak`, if the clock never goes back. Temporary members are in no domain.
- `next` doesn't start, continue or end a soak while a watched member lacks a current healthy report, and never says that it's waiting for a soak whose end has come.
- Ill health since a watched member's verification is a failure and restarts the soak, even if a later, healthy report arrived first. The exception is when a timeout that the same call lists has just started a rollback.
- A running soak starts again if a watched member's report is dated more than `max_report_age` after its last, and that one expired before the soak's end. A healthy member's next healthy report restarts it only for such a gap, which a set-back can lengthen, and is never a failure.

**Changes to the fleet**
- `set_aside`, `bring_back`, `remove` and `join` never add or erase a failure, start or end a pause or a rollback, issue or end a step, or move the end of a soak. Only `bring_back` or `remove` ends being set aside.
- A refused call changes nothing, and nor does setting aside twice, or bringing back a member that isn't set aside.
- A removed member counts for no group, and its id is a stranger's until another joins with it. A member that joins is in the domain and the groups that you named, and starts with no report.

**Steps and timeouts**
- An update or a verification names the target, or in a rollback the member's rollback version. An add names the rollback version of the member that it's like.
- A step's first deadline is the time that it was issued, plus the timeout for its kind. Only `extend_deadline` moves it, and never earlier.
- That call is granted exactly when the step is in flight, `now` is before its deadline, and it isn't marked as timed out. It returns the deadline in force, and changes nothing else. Calling `next` first makes no difference to it, unless the clock has been set back since.
- `next`, a step's first result and a report of ill health each mark every step that's in flight at or after its deadline as timed out, and no other call does. Each step that's newly marked adds one failure, ahead of any other from that call. Beyond those, a first result adds one failure if its step failed and hasn't timed out, and otherwise none.
- The result or timeout of a step from before a rollback neither counts against the rollback nor pauses it. This is proved for a `record` or a `next` at which none of the rollback's own steps is late.
- `in_flight()` has the id and the current deadline of just the steps in flight. `wake_at` is in the future, and no later than any deadline or end of a soak that's still to come. During a soak, it's no more than half of `max_report_age` away, rounded up.
