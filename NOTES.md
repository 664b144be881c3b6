# Notes

## Open questions about the spec
- **May a member that's already down be changed while its group is short?** Taken as yes. It doesn't lower the count, and a rollback couldn't repair anything otherwise. A member with no report isn't assumed to be down.
- **Does a drained member count as healthy if its reports say so?** Taken as no, until it has been verified and has reported again. So its update and verification go ahead even if the group has since fallen short, as they're what brings it back.
- **Does a step that times out stop being in flight?** Taken as no, since it may still be running. It's in flight until its result is recorded.

## Rules that must always hold
1. No step takes any of my groups below its required healthy count, going forward or rolling back.
2. I never have more temporary members than my surge limit.
3. Only one domain is being changed at a time, and it soaks before the next one is touched.
4. While I've paused it, nothing new is issued, and the results that I give it still count.
5. Giving it a result a second time changes nothing.
6. If it isn't finished and gives me nothing to do, it tells me why.
