# Reviews

## 2027-01-06, at a63b585
Three bugs: one stalls a rollout, and two pause it or turn it around when they shouldn't. I saw no unsafe step, no breach of the surge limit and no panic.

**Tried:** README.md's examples from an outside project; tuples as ids, optional versions, and empty and accented names; the largest durations and limits; more time at, and a microsecond before, a deadline, and after the clock is set back; failures and timeouts that meet a rollback or a temporary member; and 100,000 timeouts, joins or groups, and 90,000 removals, each in under 3 s. I also ran 30,000 new random fleets that end with every permanent member reported healthy. The committed ones end with a member that isn't serving reported unhealthy. Of mine, 239 never finished. The twelve that I looked at, of the 28 with fewer than two members out of service, were waiting for the surge limit as in bug 1.

Below, times are in seconds, members run version 1, and the target is 2. Unless a case says otherwise, the policy is the default, and every member is reported healthy.

### Bugs
**1. A retried member is never repaired if it needs a temporary member and the current domain is stuck.**
- Input: a, b and c each have their own domain. One group holds them and requires 2. The surge limit is 1, the soak is 600, and one failure is tolerated. At 0 "drain a" fails, and I ask. At 600 I report c unhealthy and ask. I then retry a, and ask.
- Right answer: go back to a's domain, and add a temporary member like a. NOTES.md says that if nothing can be done in the current domain, the rollout leaves to repair a retried member. It's safe: if I retry a just before the asking at 600, that's what happens, and at 2400 all three are updated.
- What it did: no step and no time to wake, then or at 100,000. It says "b needs more temporary members than the surge limit has left", while none is in use. Setting b aside, asking, and bringing it back gets it going.
- A rollback stalls too, with no failure tolerated. Change a and b, and roll back at 700. "drain b" fails, and I resume and ask. At 1300 I report c unhealthy, ask, and retry b. Both a and b stay on version 2.
- It also stalls with every member healthy, though README.md says that a rollout ends once the failures do. Take just a and b, a group that requires 2, and two failures tolerated. A temporary member is added, and "drain a" fails. After the soak the temporary member turns unhealthy and is retired. Retrying a brings no step until I falsely report it unhealthy.

**2. How often I ask decides whether two timeouts pause the rollout or roll it back.**
- Input: a and b share a domain. One group holds just b, and requires 1. The surge limit is 1, one failure is tolerated, and an update may take 600. At 0 I get "drain a" and "add temporary 0 like b". The drain succeeds at 0, and I get "update a to 2". Nothing else has a result, so the update is late at 600 and the add at 3600. I next ask at 3600.
- Right answer: the update's timeout is the first failure, and is tolerated. The add's is the second, and pauses, since a temporary member's failure "never starts a rollback". That's what I get if I also ask at 600.
- What it did: it listed the add's timeout first, and started a rollback, which can't be undone. It wasn't paused.
- It goes the other way too. Leave the drain running, and at 3000 give it 1800. Asking at 3600 and 4800 starts a rollback, as it should. Asking only at 4800 pauses, with no rollback.

**3. An add that was issued going forward stops the rollback if it fails.**
- Input: the fleet of bug 2, with a surge limit of 1 and no failure tolerated. At 0 I get "drain a" and "add temporary 0 like b". The drain fails, which starts a rollback. The add then fails, and I ask.
- Right answer: "drain a" and "retire temporary 0". NOTES.md says that a rollback is allowed failures "of its own", and "Forward steps that fail after it began don't count."
- What it did: it paused, and gave those steps only once I resumed. It also pauses if I call `roll_back` myself, and record the add that's no longer wanted as failed.
- This is the least certain. The random fleets expect the pause, and NOTES.md also says that a temporary member's failure counts. If that rule is meant to win, it's NOTES.md that's wrong.

### Known gaps that could hurt, for the owner to decide
README.md or NOTES.md names each of these, and I saw each happen.
- **A version that leaves a member silent is never rolled back.** a is verified and never reports. Eleven days later it's still "waiting for a report on a", with no failure and no time to wake, even with a report age.
- **Two failed drains can hold each other up for good.** A group of three requires 2, with no surge. a is being drained when b is reported unhealthy, so b is drained too, and both drains fail. All three are then reported healthy, but the rollback can drain neither, and a retry doesn't help. No call says that a member is in service after all.
- **An old healthy report can beat a newer unhealthy one, and allow a drain.** b is healthy at 3600 and unhealthy at 3610. The clock goes back to 20, the first report is repeated, and the group's only healthy member is drained. A prober whose clock is 5 s ahead does the same if its reports arrive out of order.
- **Silence can pass for health.** With no report age, which is the default, b is drained on the strength of a report on a that's eleven days old. With an age of 60, a report lasts for an hour if the clock goes back an hour and I don't ask until it has nearly caught up.
- **A report from before a verification's result can roll back a good release, if the clock counts whole seconds.** A drained member is reported unhealthy at 30, its verification succeeds at 30, and that report is repeated at 31. That's a failure.
- **A member that failed its soak can end as updated, with no soak of its own.** With one failure tolerated, it turns unhealthy, and the rollout ends as incomplete. One healthy report makes that updated, and it's incomplete again when the report expires.
- **Changing a large fleet one member at a time is quadratic.** In five domains, 5,000 members took 0.4 s and 20,000 took 7 s. I stopped 100,000 after nearly seven minutes. Each call is quick, but replaying the calls is the only way to survive a restart.

## 2027-01-06, second review, at c0106f1
One more bug, which allows an unsafe drain just after the clock is set back. The code hasn't changed since the first review, so bugs 1 to 3 are still open. I saw no panic.

**Tried,** where the first review didn't:
- Batches of reports just after the clock is set back, in and out of order, in a soak and for a temporary member.
- Variants and optionals as ids, Maps in versions, an empty fleet and an empty group, dates 17,000 years either side of 1970, the most negative length of extra time, and the largest and smallest step numbers.
- 200,000 random fleets, each beside a twin with its groups reversed and doubled, and with repeated calls and needless pauses. The twins always agreed. Asking twice, or asking in a pause first, changed no answer. Each verification, and each ending as updated or rolled back, matched the versions that had really been installed.
- Those fleets ended with every member healthy and retried. None stalled with a surge limit of 100. With 1 or 2, 125 did, and with none, 9,511 did, 8,813 of them with every member in service and a group that had nobody to spare. None stalled while a member that was out of service could be spared by its groups' permanent members.
- 100,000 temporary members at once, and 100,000 members that come back or join, each in its own domain. Each took under 4 s.

Times, versions and defaults are as in the first review.

### Bug
**4. After the clock is set back, a report that agrees hides a later one that doesn't, and a group's only healthy member is drained.**
- Input: a and b each have their own domain. One group holds them and requires 1. At 100 I report both healthy, and the clock then slips back by 5. b is probed at 96 and is healthy, and at 97 and is unhealthy. At 98 I hand in those two reports, in order and with their dates, and ask. There's one clock, and no report is repeated or dated in the future when I give it.
- Right answer: no step, and "can't drain a", since the group needs 1 and has 1, without b. The last report that was taken and given says that b is down, so a drain breaks rule 1. NOTES.md says that after a set-back, a report that's dated before `now` and disagrees leaves the member with no report.
- What it did: "drain a", which leaves the group with no healthy member. I get the right answer if I leave out the report at 96, or hand the two in out of order.
- It's the same with a report age of 60, with a set-back of about an hour, if the healthy report is an old one dated 1, and if the reports are on a temporary member. That one is listed as having turned unhealthy, and with a failure tolerated, it still makes room for the drain.
- A recovery is lost too. A group holds just a, and requires 1. a is reported unhealthy at 100, and at 98 I hand in unhealthy at 96 and healthy at 97. It's drained, though it's serving again.
- This isn't the first review's gap about an old healthy report, which needed one that was repeated or out of order.

### More known gaps that could hurt, for the owner to decide
Each follows from a rule in README.md or NOTES.md, and I saw each happen.
- **One dead member can hold up the rollback of members that share no group with it.** a, b and c each have their own domain, and a group of b and c requires 1. a and b are changed, c is reported unhealthy, and I roll back. b can't be drained, so a stays on version 2 as well, for as long as it's reported healthy. A retried member that has recovered waits in the same way, though the comment on `retry` says that the rollout goes back when the current domain is "finished or stuck".
- **A version that fails just after each soak takes down the fleet, and ends as updated.** Three members in no group each turn unhealthy once their soak is over. Each later domain still goes ahead, and there's no failure. Only a group would have stopped it.
- **A soak that watches nobody still passes.** a is the only member of the first domain. I set it aside during its soak, and it turns unhealthy. When the soak ends, the whole of the next domain is drained.
- **A temporary member that never reports is waited for without end.** Its add succeeds, and eleven days later there's no failure, no time to wake and no replacement, with a report age of 60 and a surge limit of 5.
- **A failed add keeps its place under the surge limit while its group is short.** The limit is 1, the add fails, and another member of that group is reported unhealthy. After a resume it can't be retired, so a member of another group gets no temporary member. It's retired once I report it unhealthy, though it may never have existed.
- **Asking before the first reports creates temporary members.** A group of five requires 3, and the surge limit is 3. The first asking adds three, which healthy reports would have shown not to be needed.
- **Other large shapes are slow, though none took minutes.** Rolling back 100,000 domains of one member, with half of them unhealthy in a group that requires 90%, took 12 s. The same members in five domains took 0.14 s. Changing 1,000 members that are each in 1,000 groups, with one to spare, took 11 s.
