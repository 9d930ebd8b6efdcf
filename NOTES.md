# Notes

## Open questions about the spec
- **Should a due turn with no paused limit make way for one that booked before it?** It stays where
  it is, as the owner asked, and keeps its room. So if a pause moves two earlier turns together under
  a limit that they share with it, the second may have to wait for that room, even if it's larger.
- **Should a pause with no names cover a limit that's added while it lasts?** It doesn't, so a script
  that names only the new limit is let through.
- **Should a script keep its place if it's pace that made it late?** It doesn't. A return that takes
  over 350 ms to save moves a script up to a time that it then misses, and it's booked again behind
  the others, perhaps later than it was. Keeping its place would mean pushing those others back.
- **Should the date be trusted after a reboot?** It is, to say how long the machine was off. If it has
  jumped ahead since the last save, turns and pauses expire early. Counting only the uptime would be
  safe, but a machine that was off for a week would still count its last day's turns.
- **Should a limit be lowered below what's already spent or booked?** That's refused with 3, so a
  supplier's cut can't be entered until enough turns expire or are returned. A pause can cover that.
- **Should a window that's made longer count older turns?** It counts only those still remembered, so
  changing 10 per second to 10 per hour may admit 10 more at once.

## Rules that must always hold
1. The costs admitted in any window never add up to more than its limit, however many scripts run at
   once, however late one wakes or its output is read, and whatever happens to the date within a boot.
2. A new request never pushes back one that's already booked, so small ones can't starve a large one.
   The turns that a pause moves go in booking order, whatever their sizes, around those that stay.
   README.md warns of the instant in which a waiting script can lose its place.
3. A request gets the earliest turn that all of its limits allow.
4. A request that's larger than one of its limits is refused at once, and books nothing.
5. Nobody is let through during a pause that the supplier demanded.
6. Returning a turn never gives anyone a later turn, unless they miss the earlier one that they get.
7. A crash, a full disk or a damaged file never makes the tool forget what has been spent.

## Other rules
- Windows slide, so a daily limit doesn't start again at midnight.
- A return, a pause or a change of limit moves waiting scripts up into free room, in booking order,
  but to no sooner than 250 ms from then, since they look for changes every 100 ms.
- A turn from `book` isn't moved earlier until `wait` is called for it, since its script would miss it.
- A turn from `book` that nobody waits for still counts as spent, unless it's returned. `wait` accepts
  it for at least a day after it's missed, and books it again under the same id. If a limit has since
  become too small for it, `wait` exits with 3, and the turn is kept.
- A waiting script that misses its turn gets twice the grace next time, so a slow disk can't keep it
  out for good.
- A script that was let through just before a pause isn't called back.
- A shorter pause doesn't shorten a longer one, and there's no way to end one early.
- Any turn can be returned, by anyone, at any time: the script's word that it was unused is trusted.
  Returning it again, or after it's forgotten, succeeds and does nothing.
- A waiting script whose turn is gone exits with 4, unless the ledger may have forgotten that turn.
  That's so if the script was asleep, and a command ran after its deadline, or after it had slept for
  longer than all of its windows, as it last saw them or as they now are. Then it's booked again, even
  if it was returned. If a window is shortened and lengthened again as it sleeps, it may wrongly exit
  with 4.
- `take` may print its id and then wait on, if its output was slow to be read, or fail.
- After a signal, a script tries for a minute to return its turn, and says so if it can't. A second
  Ctrl-C ends it at once. A `wait` that hadn't yet taken its turn leaves it booked, and a script that
  had already been given its turn exits with 0.
- A script that's killed by SIGKILL or a reboot keeps its turn, which shows as waiting and counts as
  spent, until someone returns it.
- A limit can be changed only to numbers that its remembered turns fit. A longer window doesn't bring
  back turns that were already forgotten. A limit can't be removed, but one that nobody names does
  nothing.
- HELD BY names the limit or pause behind the longest stretch of the wait, as of when the turn was
  last placed.
- Time is counted in whole milliseconds of uptime, including suspend, so setting the date changes
  nothing. Machines can't share a folder, and nor can containers with their own boot id or uptime.
- Windows, pauses and grace periods are rounded up to a millisecond, and are at most 100 years.
- A damaged ledger stops every command, and is never replaced. Removing it, with no script waiting,
  starts afresh.
- A process that's stopped, as by Ctrl-Z, in the few milliseconds that it holds a lock holds up the
  others until it's resumed or killed. They say so after 10 s.
