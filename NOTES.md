# Notes

## Open questions about the spec
- **How long is "too long"?** The spec doesn't say, so each role has its own limit in days. Someone
  is still cleared on the last day of it.
- **Does any rehearsal teach a change?** Taken as no, which is the safer reading: a rehearsal
  teaches only the changes that its record names.
- **Can a performance give someone their first clearance?** Taken as no, as for a lapsed one.
- **Which protects more, a rehearsal that lets one show go on or one that gives ten a spare?** Taken
  as the first, since that show is otherwise certain to be lost.
- **Can one person be in two shows at once?** The spec speaks of one show at a time. Taken as no, so
  shows that overlap are cast together.

## Rules that must always hold
1. Only a performance or a rehearsal that was completed renews my clearance.
2. Once my clearance has lapsed, no number of performances brings it back. It takes a rehearsal.
3. A staging change that I missed stays listed, and I'm not cleared, until I've rehearsed it.
4. A show is called covered only if every role has a different person who is cleared that day.
5. A show is called safe only if it could still be cast with any one person absent.
6. What has been recorded is never forgotten or changed unless the stage manager asks for that.
7. The stage manager is told of every lapse, even if a run fails halfway.
