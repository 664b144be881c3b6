# Notes

## Open questions about the spec
- **Does silence restart a soak if the member is waiting to be changed again?** Taken as no. That happens when a rollback or a retry is stuck, and the domain soaks before the rollout leaves to repair another. A soak's "changed members" are those verified on the version that they should now have. Otherwise a member that the release had hung could block the very repair that makes room to roll it back.

## Rules that must always hold
1. No step takes any of my groups below its required healthy count, going forward or rolling back.
2. I never have more temporary members than my surge limit.
3. Only one domain is being changed at a time, and it soaks before the next one is touched.
4. While I've paused it, nothing new is issued, and the results that I give it still count.
5. Giving it a result a second time changes nothing.
6. If it isn't finished and gives me nothing to do, it tells me why.
7. A step's timeout counts exactly once, however often or seldom I ask.
8. A pause doesn't make a soak longer.
9. If I ask whenever I'm told to, and report every member healthy just before each asking, no soak starts again.
10. With a report age, no soak ends if a changed member that hasn't failed was silent for longer than that age before its end, however often or seldom I ask.
11. With a report age, no step relies on a report whose date is further than that from the time I ask, in either direction.

## Other rules
**Groups**
- A member that's reported unhealthy may be changed while its group is short, since that doesn't lower the count. One with no report isn't assumed to be down.
- A drained member doesn't count as healthy, whatever its reports say, until it has been verified and has reported again. Its update and verification go ahead even if the group has since fallen short.

**Order**
- Within a domain, members that are reported unhealthy go first, and then the rest in the plan's order. One that its groups can't spare is passed over for now.
- A member that's already on the target is never touched.
- A verified member takes up a place under `max_at_once` until it's reported healthy, or a rollback has to change it again. The rollout waits for that report with no time limit.
- A member that fails gives up its place. After a retry or a rollback it waits for another, even if it's still drained, though it then gets one before any new drain does.
- A rollback finishes the current domain, and then takes the others in reverse order.
- If nothing can be done in the current domain, the rollout soaks it and leaves to repair a member that's out of service or not healthy, and comes back later. Going forward, that's only for a member that was retried.

**Soaks**
- The last domain soaks too, and so does each domain in a rollback. One in which nothing was touched doesn't.
- Until it's over, a soak starts again if a changed member turns unhealthy, or `next` finds that its report has expired. It can start, run and end during a pause.
- A running soak also starts again when a changed member that hasn't failed gives a report dated more than `max_report_age` after its latest, if that one expired before the soak's end. A report that fills the gap afterward doesn't undo that. The new soak begins at the next `next`.
- While a soak is running with a `max_report_age`, `wake_at` is the earliest of its end, any deadline still to come, and half the age from now, rounded up to a microsecond.
- A domain whose soak ends during a pause is still the current one until the resume. If a retry or a rollback changes its members again, there's a new soak, for just those members.

**Reports**
- The latest report is the one with the latest `seen_at`, and in a tie the unhealthy one.
- A date in the future is taken as `now`, so that one wild date can't hide the reports after it. The caller has to use one clock, since reports from a prober whose clock is ahead count in the order that they arrive.
- If `now` is earlier than the date of the member's latest report or result, the clock has been set back, and that date becomes `now`. A new report that's dated before `now` can't be placed, so if it disagrees, or the one on file has been found expired, the member has no report until the next. That restarts its soak, and is a failure only if it's ill health dated since its verification or add.
- If such a report agrees, the one on file stands, unless that's more than `max_report_age` ahead and the new one is within it. Whichever stands expires by its own date too, so an old message can't renew a report.
- A step's result discards the member's earlier reports. One that arrives afterward counts if it's dated at the very time of the result, or later.
- Ill health since a verification or an add is a failure even if a later, healthy report arrived first. The groups still go by the later one.
- A report expires once its date is more than `max_report_age` before or after `now`, and only `next` finds that. So a late report of ill health can be a failure, however old it is.
- An expired report stays so, even when the clock reaches its date, until the member reports again.

**Failures**
- A member that fails is left alone until it's retried or a rollback begins, and its domain doesn't wait for it. One that only turned unhealthy counts for its groups again if it recovers.
- After a failed drain, verification or add, or a failed retirement, the member may or may not be serving. It doesn't count for its groups, and yet it's taken out again only if they have enough without it, or it's reported unhealthy.
- A step that times out may still be running, so it's in flight until its result is recorded. It's one failure, whatever that result is. If it then succeeds, the member carries on.
- A late result lists its own step's timeout, which takes effect before the result does. Other late steps wait for `next`, or for their own results.
- A rollback is allowed `tolerated_failures` of its own, and then pauses. Forward steps that fail after it began don't count.
- A temporary member's failure counts toward the limit, but pauses and never starts a rollback.
- Resuming doesn't reset the count. A rollback that begins during a pause stays paused.

**Temporary members**
- One runs the original version of the member that it's like.
- One is retired as soon as it's safe and no drain is using its room, even if the rollout has moved to another domain. A rollout doesn't end while any remains.

**Plans**
- A plan is refused if it repeats a member's id or a group's name, or if a group lists a stranger or requires more members than it has. The fleet can't change during a rollout.
