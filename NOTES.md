# Notes

## Rules that must always hold
1. No step takes any of my groups below its required healthy count, going forward or rolling back.
2. I never have more temporary members than my surge limit.
3. Only one domain is being changed at a time, and it soaks before the next one is touched.
4. While I've paused it, nothing new is issued, and the results that I give it still count.
5. Giving it a result a second time changes nothing.
6. If it isn't finished and gives me nothing to do, it tells me why.
7. A step's timeout counts exactly once, however often or seldom I ask.
8. A pause doesn't make a soak longer.
9. If I ask whenever I'm told to, and report every member healthy just before each asking, no soak starts again.
10. With a report age, no soak ends if a changed member that hasn't failed, been set aside or been removed was silent for longer than that age before its end, however often or seldom I ask.
11. With a report age, no step relies on a report whose date is further than that from the time I ask, in either direction.
12. A member that's set aside or removed gets no new step.
13. The rollout only says updated or rolled back if every member now in the fleet is on that version.
14. However the fleet changes, no step takes a group below its required count, and one domain soaks before another is touched.
15. A step's deadline never moves earlier.
16. Giving one step more time moves no other step's deadline.
17. A report that agrees never hides a later one that disagrees.
18. However seldom I ask, no failure counts ahead of a timeout that was already due.
19. Unless it's paused, it never stays stalled while a member that's due could be changed within my limits.

## Other rules
**Groups**
- A member that's reported unhealthy may be changed while its group is short, since that doesn't lower the count. One with no report isn't assumed to be down.
- A drained member doesn't count as healthy, whatever its reports say, until it has been verified and has reported again. Its update and verification go ahead even if the group has since fallen short.

**Order**
- Within a domain, members that are reported unhealthy go first, and then the rest in the fleet's order. One that its groups can't spare is passed over for now.
- Going forward, a member that's already on the target isn't touched.
- A verified member takes up a place under `max_at_once` until it's reported healthy, or a rollback has to change it again. The rollout waits for that report with no time limit.
- A member that fails gives up its place. After a retry or a rollback it waits for another, even if it's still drained, though it then gets one before any new drain does.
- A rollback finishes the current domain, and then takes the others in reverse order.
- A domain that's new since a rollback began is visited next. It comes last in the fleet's order, so its turn is past.
- A domain is stuck if none of its members is being changed or waited for, and its groups can spare none of those that are left. README.md says when the rollout is also stalled, and which members are due.
- If it's stuck and not stalled, the rollout soaks it and leaves only to repair a member that's due, is out of service or not healthy, and needs no temporary member. It takes the last such member in the fleet's order, and comes back later.
- If a stall took it to a domain to add temporary members while there was such a repair to make, it stays while they're on their way.
- A due member that's already drained counts as one that could be drained.
- In the domain that it leaves for, it changes every member that it can, due or not.

**Soaks**
- The last domain soaks too, and so does each domain in a rollback. One in which nothing was touched doesn't.
- A soak's changed members are those verified on the version that they should now have. So the silence of one that's waiting to be rolled back or retried doesn't restart it, and can't block the repair that makes room for it.
- Until it's over, a soak starts again if a changed member turns unhealthy, or `next` finds that its report has expired. It can start, run and end during a pause.
- A running soak also starts again when a changed member that hasn't failed gives a report dated more than `max_report_age` after its latest, if that one expired before the soak's end. A report that fills the gap afterward doesn't undo that. The new soak begins at the next `next`.
- A stuck domain soaks only while the rollout could leave it. If a stall is interrupted, as by a retirement or a temporary member's expired report, and there's no repair to leave for, the soak starts again afterward.
- While a soak is running with a `max_report_age`, `wake_at` is the earliest of its end, any deadline still to come, and half the age from now, rounded up to a microsecond.
- A domain whose soak ends during a pause is still the current one until the resume. If a retry or a rollback changes its members again, there's a new soak, for just those members.

**Reports**
- The latest report is the one with the latest `seen_at`, and in a tie the unhealthy one.
- A date in the future is taken as `now`, so that one wild date can't hide the reports after it. The caller has to use one clock, since reports from a prober whose clock is ahead count in the order that they arrive.
- If a report's `now` is earlier than the date of the member's latest report or result, the clock has been set back, and that date becomes `now`. No report that's dated before that call can be placed, so if one disagrees, or the one on file has been found expired, the member has no report. That restarts its soak, and is a failure only if it's ill health dated since its verification or add.
- If such a report agrees, the one on file stands, unless only the new one is within `max_report_age`. Whichever stands expires by its own date too, so an old message can't renew a report.
- That lasts until the member's next result, or a report that's dated at or after that call. Such a report counts as new, even a healthy one in a tie.
- A step's result discards the member's earlier reports. One that arrives afterward counts if it's dated at the very time of the result, or later.
- Ill health since a verification or an add is a failure even if a later, healthy report arrived first. The groups still go by the later one.
- A report expires once its date is more than `max_report_age` before or after `now`, and only `next` finds that. So a late report of ill health can be a failure, however old it is.
- An expired report stays so, even when the clock reaches its date, until the member reports again.

**Failures**
- A member that fails is left alone until it's retried or a rollback begins, and its domain doesn't wait for it. One that only turned unhealthy counts for its groups again if it recovers.
- After a failed drain, verification or add, or a failed retirement, the member may or may not be serving. It doesn't count for its groups, and yet it's taken out again only if they have enough without it, or it's reported unhealthy.
- A step that times out may still be running, so it's in flight until its result is recorded. It's one failure, whatever that result is. If it then succeeds, the member carries on.
- A report of ill health lists the timeouts that are due even if it's no failure itself, or is out of date. A healthy report lists none, and nor does a join or a request for more time.
- A rollback is allowed `tolerated_failures` of its own, and then pauses. Any step that was issued before it began is a forward step, even an add or a retirement. Its failure or timeout is listed, but doesn't count against the rollback.
- Any other failure of a temporary member counts toward the limit, as its ill health always does. It pauses, and never starts a rollback.
- Resuming doesn't reset the count. A rollback that begins during a pause stays paused.

**More time for a step**
- Its deadline becomes the time of the call plus the length given, unless that's no later than the one it has. So a length of zero or less changes nothing. There's no limit on how long or how often.
- It works for every kind of step, forward or back, paused or not, and for a member that's set aside. The member's next step gets the usual time.
- It's neither a result nor a health report, and it doesn't end a pause.
- It's refused for a step that was never issued, has its result or has timed out. That's so from its deadline on, whether or not the timeout has been listed, so that how often I ask doesn't decide it. A step whose timeout has been listed stays timed out, even if the clock is set back.
- A refused call changes nothing, so a late one leaves the timeout to be listed later.

**Temporary members**
- One runs the version that a rollback would give the member that it's like.
- One's report is awaited even after its add or retirement has failed. If its groups can't spare it, the rollout isn't stalled until there's a report on it.
- One is retired as soon as it's safe and no drain is using its room, even if the rollout has moved to another domain. A rollout doesn't end while any remains.

**Changes to the fleet**
- Setting aside, bringing back, removing and joining work forward or back, paused or not, and after the end. None is a failure, erases one, ends a pause or changes a required count. A refused call changes nothing.
- Setting aside or removing a member never shortens or restarts a soak, and a domain that was touched still soaks in full. If a stuck domain was soaking so as to leave for another, that soak runs on for as long as the domain is stuck, even with nothing left to leave for.
- A temporary member that was added for such a member stays in its groups, and is retired by the usual rules.
- A member that joins or comes back, and needs no change, disturbs no soak. Any other waits for its domain's turn. If that's past, the rollout goes back there next, as for a retry. If it's the current domain, the member is changed there, and the soak starts again.
- A domain's turn is past even if the rollout passed over it with nothing to change. A rollback gives each domain a new turn, starting with the current one.
- A paused rollout that was given new work stays under way until it's resumed, even if that member is then set aside or removed.

**Members that are set aside**
- One gets no new step, and nothing waits for it but its step in flight, whose result or timeout counts as before. It then gives up its place under `max_at_once`, and waits for another when it's back, as a retried member does.
- It counts for its groups as any member does. Its ill health is no failure, and neither that nor its silence holds up or restarts a soak.
- Neither a retry nor a rollback brings it back. One that failed still needs its retry, which may come before or after it's brought back.
- If it was set aside between a step of its own and the end of the soak after that, it's changed afresh when it's back. An update that was in flight is done again, even if it succeeds after the member is back. Any other member is changed only if it needs to be.
- The rollout ends as incomplete if one would need a step when brought back. It's named with the failed ones, once, in the fleet's order.
- Setting aside twice, or bringing back one that isn't set aside, changes nothing.

**Members that are removed, or join**
- A removed member stops counting at once, gets no step even in a rollback, and is named in no shortage or ending. Calls treat its id as a stranger's, and repeating its old results changes nothing.
- A removal is refused while the member has a step in flight, or if a group would have fewer permanent members than it requires. Those that are set aside, failed or unhealthy count toward that.
- A member that joins is in service, and counts once it's reported healthy. Reports dated before it joined are ignored. If the clock is set back, that date moves as a result's does.
- It comes last in the fleet's order, and so does a new domain. A domain keeps its place even if all of its members were removed.
- A rollback gives it the version that was named when it joined, or else the one that it came with.
- If that's the target, and the member turned unhealthy on it, a rollback has nothing to undo. The member stays failed.
- A join is refused if the id is in use or a group is unknown. A group that's named twice counts once.

**Plans**
- A plan is refused if it repeats a member's id or a group's name, or if a group lists a stranger or requires more members than it has.
