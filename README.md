# rollout
Decides which members of a fleet to drain, update and verify next, and when to add or retire temporary ones, while every group keeps its required healthy count. It changes one failure domain at a time, soaks it, and can pause and roll back. Members can sit out, leave and join along the way.

It does none of the work itself, and never reads a clock. You give it the time, health reports and results, and carry out the steps that it returns.

## Using it
Add it with `stet add DIR fleet/rollout`, where DIR is this folder. Members and versions can be any types of your own, as long as a member can be a Map's key and versions have `==`.

```stet
import fleet/rollout { Group, Member, Plan, Policy, Rollout }

fn main() {
  plan = Plan<Text, Int> {
    members: [
      Member { id: "db1", domain: "east", version: 15 },
      Member { id: "db2", domain: "west", version: 15 },
    ],
    groups: [Group { name: "orders", members: ["db1", "db2"], required: 1 }],
    target: 16,
    policy: Policy { soak: 10m },
  }

  var change = Rollout.new(plan), now = Moment.epoch()
  loop {
    // Probe your members here.
    for member in plan.members { change.report(member.id, :healthy, seen_at: now, now: now) }

    decision = change.next(now)
    if decision.progress is not :under_way {
      Console.print("{decision.progress}")
      return
    }

    if decision.steps.is_empty() {
      for blocker in decision.blockers { Console.print("{blocker}") }
      now = decision.wake_at else (now + 1m)  // Sleep here.
    }

    for step in decision.steps {
      Console.print("{step.action}")  // Do the work here.
      change.record(step.id, :succeeded, now)
    }
  }
}
```
demo/main.stet adds overlapping groups, temporary members and a rollback. Run it with `stet run demo/main.stet`.

| Call | What it does |
|-|-|
| `Rollout.new(plan)` | Checks the plan. Domains are changed in the order that they first appear in it. |
| `report(member, health, seen_at, now)` | Gives a member's health. `report_temporary` does the same for those in `temporaries()`. |
| `next(now)` | Returns the `steps` to start, the `progress`, the `blockers` that it's waiting on, and `wake_at`, which is when to call it again. |
| `record(step.id, outcome, now)` | Gives the result of a step that has stopped running. Only the first counts, and at or after the step's deadline it's a timeout, whether or not you called `next` in between. |
| `extend_deadline(step.id, now, length)` | Gives a slow step at least `length` from `now`, and returns the deadline that's then in force. |
| `pause()`, `resume()` | Stop and restart the issuing of steps. |
| `roll_back()` | Returns each changed member to the version that it had, even after the rollout has ended. |
| `retry(member)` | Changes a member that failed once more. |
| `set_aside(member)`, `bring_back(member)` | Let a member sit out, and take part again. |
| `remove(member)` | Takes out a member that's gone for good. |
| `join(member, groups, now, roll_back_to)` | Adds a member that's in service. The version that a rollback gives it is optional, and by default is the one that it came with. |
| `in_flight()`, `members_set_aside()`, `failures`, `is_paused`, `is_rolling_back()` | Say where things stand. |

| Step | What you do |
|-|-|
| `drain(member)` | Take it out of service. |
| `update(member, version)` | Install the version. |
| `verify(member, version)` | Check that it works on the version, and if so, put it back in service. |
| `add(temporary, like, version)` | Create a member in the same groups as `like`, and put it in service. |
| `retire(temporary)` | Take it out of service and destroy it, or whatever a failed `add` left. |

A member counts toward its groups when it's in service, has no step in flight, and its latest report since its last step is healthy. So keep the reports coming, for temporary members too. **Take `seen_at` and `now` from the same clock.** A date in the future is taken as `now`, so reports from a clock that runs ahead count in the order that they arrive, and a repeated one counts as new.

| Policy | Default | Meaning |
|-|-|-|
| `surge` | 0 | The most temporary members at once. One is only added when a group has no room for a drain. |
| `soak` | 5m | How long a domain's changed members have to stay healthy. |
| `max_at_once` | none | The most members to change at the same time. With none, a whole domain goes at once if its groups allow. |
| `max_report_age` | none | A report that's dated further than this from `now`, either way, counts as no report. It has to be more than zero. |
| `timeouts` | 1h each | How long each kind of step may take, unless you give it more time. |
| `tolerated_failures` | 0 | How many failures to carry on past. |
| `on_failure` | `:roll_back` | What to do about any more: `:roll_back` or `:pause`. |

A failure is a step that fails or times out, a changed member that's reported unhealthy before its domain has soaked, or a temporary member that's reported unhealthy. **A step that times out stays in flight** until you stop it and record its result. A rollout ends as `:incomplete` if it leaves behind members that failed, or that are set aside and would need a step, and it names them. NOTES.md has the finer rules.

**A timeout counts as happening at its deadline,** however seldom you ask. `next`, a step's first result and any report of ill health each begin by listing every timeout that's due at their `now`. Those go by deadline, and in a tie, in the order that the steps were issued. **`pause`, `resume` and `roll_back` carry no time, so they come before any timeout that isn't yet listed.** So a timeout from before a `resume` can pause the rollout again, and one from before a `roll_back` doesn't count. If that matters, call `next` first.

**A stalled rollout goes where it can do some good.** It's stalled when its domain is stuck, no step is in flight, no temporary member's report is awaited, and there's no step to give, not even an add or a retirement. It then soaks what it touched, leaves for a domain in which a member that's due could be drained, now or with the temporary members that the surge limit has room for, and comes back later. Members that are out of service or not healthy come first, and then the domain that's last in the order. In a rollback, every member that still needs a change is due. Going forward, it's only one that was retried, is to be changed afresh, or joined or came back after its domain's turn. None is due while it's failed or set aside.

**A soak is over** as soon as you call `next` at or after its end, paused or not, unless it has had to start again. Ill health that you report before that call is still a failure. After it, the domain's reports count only for their groups, and can't start that soak again. A paused rollout whose last soak is over stays `:under_way` until you resume it.

**With `max_report_age`, a soak never ends unless its members' reports come at least that often.** A longer gap between their dates starts it again, and so does calling `next` while one has expired. Silence isn't a failure, and you may hand reports in late if they're in order. While such a soak is running, `wake_at` is at most half that age away, so it's enough to probe your members whenever you're woken. Otherwise it's the next deadline or end of a soak.

**If the clock is set back,** a member's next report shows it, by a `now` that's earlier than the date on file. From then on, any report on it that's dated before that call and disagrees leaves it with no report, until one comes that's dated at or after that call. **A set-back goes unseen for a member if the clock catches up before its next report.** Its reports from in between are then taken for old ones, and ignored.

After a set-back, `next` also expires each report that's now dated more than `max_report_age` ahead. Any other lasts longer by as much as the clock went back. So if you call `next` straight afterward, a report can last up to twice the age from then, and three times the age in all. If you don't call it until the clock has nearly caught up, it can't tell, and the report lasts for the age plus the whole set-back. A soak goes by the same dates, so it can miss that much silence too.

`next` looks at every member of the current domain, and at the whole fleet if you set `max_report_age` or a group is holding the domain back. That includes members that were removed, whose records are kept. So in a large fleet, record a batch of results before you call it. A rollback that's stalled looks at the whole fleet once for each domain that it leaves for, which adds up to about 20 seconds for 100,000 domains of one member. A rollout is a value in memory, and has no saved form. It's deterministic, so to survive a restart, log your calls and make them again.

## Giving a step more time
If a step is slow but getting somewhere, give that one more time, and keep the timeouts short enough to catch one that hangs.

```stet
// The worker sends this every few minutes, for as long as it makes progress.
deadline = change.extend_deadline(step.id, now, 30m)
```
The deadline becomes `now` plus the length, unless it's that late already, so repeat the call as often as you like. `in_flight()` shows the new deadline, and the next decision's `wake_at` goes by it. The call works for any step, even in a pause or a rollback, and the member's next step gets the usual time.

**Call it before the deadline.** From then on the step has timed out, whether or not you've called `next` since. A refused call changes nothing. It fails with a `NotFound` if the step was never issued, or with an `ExtendError` if it has its result or has timed out.

## Changing the fleet
Say that db2 has died, and its group can't spare db1 without it. Have the replacement join first, since a group may never have fewer permanent members than it requires.

```stet
// db3 was built on the new version, so say which one a rollback should give it.
change.join(Member { id: "db3", domain: "west", version: 16 }, ["orders"], now, roll_back_to: 15)
change.remove("db2")

// Once it's reported healthy, it counts for its group, and db1 can be drained.
change.report("db3", :healthy, seen_at: now, now: now)
```
If the group is large enough to remove the dead member first, its replacement may reuse the id. A member can't be removed while it has a step in flight, so stop that step and record its result. A refused call fails with a `NotFound`, a `RemoveError` or a `JoinError` that says why, and changes nothing.

**If a member is only out for a while, set it aside.** It gets no new step, its ill health is no failure, and it still counts for its groups whenever it's healthy. A step that's already in flight can still fail or time out. If you set it aside in the middle of its change or its soak, it's changed afresh when you bring it back.

A member that joins or comes back, and needs a change, waits for its domain's turn. If that's past, the rollout goes back there next, even if it had ended.

## What's proved
These hold whatever calls you make, in a rollback as well. They're proved for members and versions that are Ints, and your own types run the same code. They're about calls that return, so none of them rules out a panic. They go by the times that you give: a report's date is its `seen_at`, or `now` if that's earlier, and a clock that jumps makes ages, soaks and timeouts longer or shorter.

They also go by the rollout's own record of which version each member is on, and whether it has failed. Keeping that record right is only tested.

**Groups**
- The groups that are counted are the ones in your plan, with its required counts, and no call changes those. They have the plan's members and any that joined them, less any that were removed. A temporary member is counted for the groups of the member that its `add` says it's like.
- A drain or a retirement is issued only if each of the member's groups has its required count without it and without any member whose step is in flight, or else the member is reported unhealthy and wasn't being counted. An update or a verification is issued only for a drained member.
- Those counts use no report that's dated more than `max_report_age` before or after `now`, even a temporary member's. A report that counts has the date that it came with, whatever the clock has done since.
- A report or a result never changes another member's health, or whether that one is in service. A result discards the member's report, and the only result that puts a member in service is that of a verification or an add that succeeded.
- A report doesn't replace one with a later date. The exception is after the clock is set back, when one that's dated `now` or agrees with it may. Any other that's dated before the call which showed the set-back, and disagrees, leaves the member with no report, until one that's dated at or after that call.
- Of two reports in a row, one that agrees with what's on file never hides a later one that disagrees. The later one is heard if it would have been by itself, or if the first one's call showed a set-back.
- The temporary members never number more than the surge limit. Each counts from when its `add` is issued until its `retire` succeeds.

**Domains**
- The members that have steps in flight are all in one domain. Temporary members are in none.
- A member gets a step only once every earlier step in another domain has had its result for a whole `soak`, even if that step's member has since been set aside or removed. This is proved for a clock that never goes back.

**Soaks**

A soak watches the members that were just verified on the version that they should have, apart from any that have failed, been set aside or been removed.
- `next` doesn't start, continue or end a soak while a watched member lacks a current healthy report.
- If you report before the soak is over that a watched member has been unhealthy since its verification, that's a failure, and the soak starts again. That's so even if a later, healthy report arrived first. The exception is when a timeout that the same call lists has just started a rollback.
- A running soak starts again if a watched member's report is dated more than `max_report_age` after its last, and that one expired before the soak's end.
- If a member's current report is healthy, another healthy one is never a failure, and restarts a soak only for such a gap. Setting the clock back can make a gap count as longer than the two dates show.
- A soak whose end has come is never given as a reason for waiting, paused or not.

**Changes to the fleet**
- A member that's set aside or removed gets no new step. Only `bring_back` or `remove` ends being set aside.
- A decision is `:updated` or `:rolled_back` only if every member now in the fleet is on record as in service on the target, or in a rollback on its rollback version.
- `set_aside`, `bring_back`, `remove` and `join` never add or erase a failure, start or end a pause or a rollback, issue or end a step, or move the end of a soak. What the next decision makes of the soak is only tested.
- A refused call changes nothing, and nor does setting aside twice, or bringing back a member that isn't set aside.
- A removed member counts for no group, and its id is a stranger's until another joins with it. A member that joins is in the domain and the groups that you named, and starts with no report.

**Steps and timeouts**
- An update or a verification names the target, or in a rollback the member's rollback version, which comes from your plan or its `join`. An add names the rollback version of the member that it's like.
- A step's first deadline is the time that it was issued, plus the timeout for its kind. Only `extend_deadline` moves a deadline, and never earlier.
- `extend_deadline` is granted exactly when the step is in flight, `now` is before its deadline, and it isn't marked as timed out. For a step that's in flight, it makes no difference whether you called `next` first, unless the clock has been set back since.
- If it's granted, the step's deadline becomes `now` plus the length, if that's later, and the call returns the deadline in force. Nothing else changes, not even another step's deadline. If it's refused, nothing changes at all.
- `next`, a step's first result and a report of ill health each mark every step that's in flight at or after its deadline as timed out. They add one timeout to `failures` for each that wasn't marked before, ahead of any other failure that they add. No other call marks a step. The order among those timeouts is only tested.
- Beyond those, a step's first result adds one failure if the step failed and hasn't timed out, and otherwise none.
- The result or timeout of a step from before a rollback, of any kind, neither counts against the rollback nor pauses it. This is proved for a `record` or a `next` at which none of the rollback's own steps is late.
- Recording a result for a step that's no longer in flight changes nothing at all.
- `in_flight()` has the id and the current deadline of each step that's in flight, and no others. If a deadline or the end of a soak is still to come, `wake_at` is in the future and no later than that. During a soak, it's no more than half of `max_report_age` away, rounded up.

**Pauses and waits**
- While it's paused, no step is issued, and `record` still takes a step out of flight. Only `resume` ends a pause.
- A decision that's `:under_way` always has a blocker.

## What's only tested
- That it gets anywhere: a member goes ahead as soon as it may, a rollout ends once the failures do, and an `:incomplete` one names the right members. To end, the random fleets rely on a member being reported unhealthy after its drain or verification has failed. If it's reported healthy, its groups may never be able to spare it, as REVIEWS.md shows.
- That a stalled rollout leaves whenever a member that's due could be changed, and where it goes.
- `max_at_once`, the order of members and domains, and when temporary members are added and retired.
- Which version a member is on at the start, when it joins and after each result, and so whether it still has to be changed.
- Which members count as failed, and so are left out of a soak.
- What starts a rollback or a pause, which step or member a failure names, and that a temporary member's ill health is a failure.
- That timeouts are listed by deadline, and that no healthy report adds a failure ahead of one.
- That a soak starts as soon as it can, that a pause doesn't lengthen it, and that ill health after it isn't a failure.
- That those rules on silence add up over a whole soak: none ends after a longer silence than `max_report_age`, and none starts again if you report everyone healthy whenever you're woken.
- When a member that joins or comes back is changed, which are changed afresh, and which removals and joins are refused.
- That setting aside or removing a member never restarts a soak, and that the ill health of one that's set aside is no failure.
- Which reason is given when a step is refused more time.
- That each blocker is true, and that `wake_at` isn't needlessly early.
- Which of two reports with the same date wins, which of two that agree stands after the clock is set back, and which plans are refused.

tests/world.tests runs over 10,000 random fleets through failures, late, stale and repeated messages, requests for more time, pauses, rollbacks and a clock that's set back, as many again whose members also sit out, leave and join, and as many in which some die. It keeps its own books, and checks each step, failure, soak, blocker and ending against them. It also checks each drain, retirement and soak against every report that was given. test/large_fleets.stet updates and rolls back fleets of up to 100,000 members, in a few seconds or less each, and test/mass_retry.stet retries as many. test/turnover.stet makes a thousand changes to such a fleet, which take well under a second, or a few seconds with a decision after each. test/slow_steps.stet gives 100,000 steps more time, twenty times each, in well under a second. test/mass_timeouts.stet has as many fail or time out, each at its own deadline, and test/dead_member.stet rolls back as many members past one that's dead, both in about a second or less.
