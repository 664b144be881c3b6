# Reviews

## 2027-01-06, at a63b585
Three bugs: one stalls a rollout, and two pause it or turn it around when they shouldn't. I saw no unsafe step, no breach of the surge limit and no panic.

**Tried:** README.md's examples from an outside project; tuples as ids, optional versions, and empty and accented names; the largest durations and limits; more time at, and a microsecond before, a deadline, and after the clock is set back; failures and timeouts that meet a rollback or a temporary member; and 100,000 timeouts, joins or groups, and 90,000 removals, each in under 3 s. I also ran 30,000 new random fleets that end with every permanent member reported healthy. The committed ones end with a member that isn't serving reported unhealthy. Of mine, 239 never finished. The twelve that I looked at, of the 28 with fewer than two members out of service, were waiting for the surge limit as in bug 1.

Below, times are in seconds, members run version 1, and the target is 2. Unless a case says otherwise, the policy is the default, and every member is reported healthy.

### Bugs
**1. A retried member is never repaired if it needs a temporary member and the current domain is stuck.**
- Input: a, b and c each have their own domain. One group holds them and requires 2. The surge limit is 1, the soak is 600, and one failure is tolerated. At 0 "drain a" fails, and I ask. At 600 I report c unhealthy and ask. I then retry a, and ask.
- Right answer: go back to a's domain, and add a temporary member like a. NOTES.md says that if nothing can be done in the current domain, the rollout leaves to repair a retried member. It's safe: if I retry a just before the asking at 600, that's what happens, and at 2400 all three are updated.
- What it did: no step and no time to wake, then or at 100,000. It says "b needs more temporary members than the surge limit has left", while none is in use. Setting b aside, asking, and bringing it back gets it going.
- A rollback stalls too, with no failure tolerated. Change a and b, and roll back at 700. "drain b" fails, and I resume and ask. At 1300 I report c unhealthy, ask, and retry b. Both a and b stay on version 2.
- It also stalls with every member healthy, though README.md says that a rollout ends once the failures do. Take just a and b, a group that requires 2, and two failures tolerated. A temporary member is added, and "drain a" fails. After the soak the temporary member turns unhealthy and is retired. Retrying a brings no step until I falsely report it unhealthy.

**2. How often I ask decides whether two timeouts pause the rollout or roll it back.**
- Input: a and b share a domain. One group holds just b, and requires 1. The surge limit is 1, one failure is tolerated, and an update may take 600. At 0 I get "drain a" and "add temporary 0 like b". The drain succeeds at 0, and I get "update a to 2". Nothing else has a result, so the update is late at 600 and the add at 3600. I next ask at 3600.
- Right answer: the update's timeout is the first failure, and is tolerated. The add's is the second, and pauses, since a temporary member's failure "never starts a rollback". That's what I get if I also ask at 600.
- What it did: it listed the add's timeout first, and started a rollback, which can't be undone. It wasn't paused.
- It goes the other way too. Leave the drain running, and at 3000 give it 1800. Asking at 3600 and 4800 starts a rollback, as it should. Asking only at 4800 pauses, with no rollback.

**3. An add that was issued going forward stops the rollback if it fails.**
- Input: the fleet of bug 2, with a surge limit of 1 and no failure tolerated. At 0 I get "drain a" and "add temporary 0 like b". The drain fails, which starts a rollback. The add then fails, and I ask.
- Right answer: "drain a" and "retire temporary 0". NOTES.md says that a rollback is allowed failures "of its own", and "Forward steps that fail after it began don't count."
- What it did: it paused, and gave those steps only once I resumed. It also pauses if I call `roll_back` myself, and record the add that's no longer wanted as failed.
- This is the least certain. The random fleets expect the pause, and NOTES.md also says that a temporary member's failure counts. If that rule is meant to win, it's NOTES.md that's wrong.

### Known gaps that could hurt, for the owner to decide
README.md or NOTES.md names each of these, and I saw each happen.
- **A version that leaves a member silent is never rolled back.** a is verified and never reports. Eleven days later it's still "waiting for a report on a", with no failure and no time to wake, even with a report age.
- **Two failed drains can hold each other up for good.** A group of three requires 2, with no surge. a is being drained when b is reported unhealthy, so b is drained too, and both drains fail. All three are then reported healthy, but the rollback can drain neither, and a retry doesn't help. No call says that a member is in service after all.
- **An old healthy report can beat a newer unhealthy one, and allow a drain.** b is healthy at 3600 and unhealthy at 3610. The clock goes back to 20, the first report is repeated, and the group's only healthy member is drained. A prober whose clock is 5 s ahead does the same if its reports arrive out of order.
- **Silence can pass for health.** With no report age, which is the default, b is drained on the strength of a report on a that's eleven days old. With an age of 60, a report lasts for an hour if the clock goes back an hour and I don't ask until it has nearly caught up.
- **A report from before a verification's result can roll back a good release, if the clock counts whole seconds.** A drained member is reported unhealthy at 30, its verification succeeds at 30, and that report is repeated at 31. That's a failure.
- **A member that failed its soak can end as updated, with no soak of its own.** With one failure tolerated, it turns unhealthy, and the rollout ends as incomplete. One healthy report makes that updated, and it's incomplete again when the report expires.
- **Changing a large fleet one member at a time is quadratic.** In five domains, 5,000 members took 0.4 s and 20,000 took 7 s. I stopped 100,000 after nearly seven minutes. Each call is quick, but replaying the calls is the only way to survive a restart.
