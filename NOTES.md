# Notes

## Rules that must always hold
1. No step takes any of my groups below its required healthy count, going forward or rolling back, however the fleet changes.
2. I never have more temporary members than my surge limit.
3. Only one domain is being changed at a time, and it soaks before the next one is touched, however the fleet changes.
4. While I've paused it, nothing new is issued, the results that I give it still count, and no soak is made longer.
5. Giving it a result a second time changes nothing.
6. If it isn't finished and gives me nothing to do, it tells me why.
7. However often or seldom I ask, a step's timeout counts exactly once, and no failure counts ahead of a timeout that was already due.
8. A step's deadline never moves earlier, and giving one step more time moves no other's.
9. If I ask whenever I'm told to, and report every member healthy just before each asking, no soak starts again.
10. With a report age, no soak ends if a changed member that hasn't failed, been set aside or been removed was silent for longer than that age before its end, however often or seldom I ask.
11. With a report age, no step relies on a report whose date is further than that from the time I ask, in either direction.
12. A report that agrees never hides a later one that disagrees.
13. A member that's set aside or removed gets no new step.
14. The rollout only says updated or rolled back if every member now in the fleet is on that version.
15. Unless it's paused, it never stays stalled while a member that's due could be changed within my limits.

## Other rules
These are the ones that neither SPEC.md nor README.md gives.

**Order**
- Within a domain, members that are reported unhealthy go first, and then the rest in the fleet's order. One that its groups can't spare is passed over for now.
- Going forward, a member that's already on the target isn't touched.
- A drained member's update and verification go ahead even if its group has since fallen short.
- A verified member takes up a place under `max_at_once` until it's reported healthy, or a rollback has to change it again.
- A member gives up its place if it fails, or is set aside and has no step in flight. When it's to be changed again it waits for another, even if it's still drained, though it then gets one before any new drain does.
- A rollback gives each domain a new turn. It finishes the current one, and then takes the others in reverse order.
- A domain's turn is past even if the rollout passed over it with nothing to change. A retry takes the rollout back there next.
- A member that joins comes last in the fleet's order, and so does a new domain. One that's new since a rollback began is visited next, since its turn is past. A domain keeps its place even if all of its members were removed.

**Stuck domains**
- If a domain is stuck and the rollout isn't stalled, it soaks the domain and leaves only to repair a member that's due, is out of service or not healthy, and needs no temporary member. It takes the last such member in the fleet's order, and comes back later.
- If a stall took it to a domain to add temporary members while there was such a repair to make, it stays while they're on their way.
- A due member that's already drained counts as one that could be drained.
- In the domain that it leaves for, it changes every member that it can, due or not.
- A stuck domain soaks only while the rollout could leave it. If a stall is interrupted, as by a retirement or a temporary member's expired report, and there's no repair to leave for, the soak starts again afterward.
- If a member is set aside or removed during that soak, it runs on for as long as the domain is stuck, even with nothing left to leave for.

**Soaks**
- The last domain soaks too, and so does each domain in a rollback. One in which nothing was touched doesn't.
- A soak that has to start again begins at the next `next`. A report that fills a gap afterward doesn't undo the restart.
- A soak can start during a pause. A domain whose soak ends during one is still the current one until the resume. If a retry or a rollback changes its members again, there's a new soak, for just those members.
- A member that joins the current domain or comes back to it is changed there, and the soak starts again. One that needs no change disturbs no soak.

**Reports**
- Of two reports with the same date, the unhealthy one wins.
- A report that's dated before the member joined, or before its latest result, is ignored.
- Only `next` finds that a report has expired, so a late report of ill health can be a failure, however old it is. An expired report stays so, even when the clock reaches its date, until the member reports again.
- Ill health since a temporary member's add is a failure even if a later, healthy report arrived first. The groups still go by the later one.

**After the clock is set back**
- A report also shows a set-back if its `now` is earlier than the member's join or latest result, and that date then becomes `now`.
- A report that's dated before the call which showed it can't revive one that has been found expired. Being left with no report restarts the member's soak, and is a failure only if the report was of ill health since its verification or add.
- If such a report agrees, the one on file stands, unless only the new one is within `max_report_age`. Whichever stands expires by its own date and by the time of that call.
- The member's next result ends the doubt. So does a report that's dated at or after that call, even a healthy one in a tie.
- A step whose timeout has been listed stays timed out.

**Failures**
- A member that fails is left alone until it's retried or a rollback begins, and its domain doesn't wait for it. One that only turned unhealthy counts for its groups again if it recovers.
- If a member turned unhealthy on the target, and that's also its rollback version, a rollback has nothing to undo, and it stays failed.
- If a step that has timed out then succeeds, its member carries on.
- A report of ill health lists the timeouts that are due even if it's no failure itself, or is out of date.
- A rollback is allowed `tolerated_failures` of its own, and then pauses. An add or a retirement from before it began isn't its own.
- Otherwise a temporary member's failure counts toward the limit, as its ill health always does. It pauses, and never starts a rollback.
- Resuming doesn't reset the count.
- There's no limit on how much more time a step may be given.

**Temporary members**
- One is retired as soon as it's safe and no drain is using its room, even if the rollout has moved to another domain. A rollout doesn't end while any remains.
- One's report is awaited even after its add or retirement has failed.

**Changes to the fleet**
- The fleet can be changed at any time, even in a pause or a rollback.
- A paused rollout that was given new work stays under way until it's resumed, even if that member is then set aside or removed.
- Nothing waits for a member that's set aside, but for its step in flight. If it failed, it still needs its retry, before or after it's brought back.
- An update that's in flight when its member is set aside is done again, even if it succeeds after the member is back.
- An incomplete rollout names the members that failed or are set aside once each, in the fleet's order.
- A removed member is named in no shortage or ending.
- Members that are set aside, failed or unhealthy count toward the permanent members that a group must keep.
- A join is refused if the id is in use or a group is unknown. A group that's named twice counts once.

**Plans**
- A plan is refused if it repeats a member's id or a group's name, or if a group lists a stranger or requires more members than it has.
