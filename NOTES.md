# Notes

## Open questions about the spec
- **Should a due turn with no paused limit make way for one that booked before it?** It stays where
  it is, as the owner asked, and keeps its room. So if a pause moves two earlier turns together under
  a limit that they share with it, the second may have to wait for that room, even if it's larger.
- **Should a pause with no names cover a limit that's added while it lasts?** It doesn't, so a script
  that names only the new limit is let through.

## Rules that must always hold
1. The costs admitted in any window never add up to more than its limit, however many scripts run at
   once, however late one wakes, and whatever happens to the date.
2. A new request never pushes back one that's already booked, so small ones can't starve a large one.
   The turns that a pause moves go in booking order, whatever their sizes, around those that stay.
   README.md warns of the instant in which a waiting script can lose its place.
3. A request gets the earliest turn that all of its limits allow.
4. A request that's larger than one of its limits is refused at once, and books nothing.
5. Nobody is let through during a pause that the supplier demanded.
6. Returning a turn never makes anyone wait longer.
7. A crash, a full disk or a damaged file never makes the tool forget what has been spent.

## Other rules
- Windows slide, so a daily limit doesn't start again at midnight.
- A return, a pause or a change of limit moves waiting scripts up into free room, in booking order,
  but to no sooner than 250 ms from then, since they look for changes every 100 ms.
- A turn from `book` isn't moved earlier until `wait` is called for it, since its script would miss it.
- A turn from `book` that nobody waits for still counts as spent, unless it's returned. `wait` accepts
  it for at least a day after it's missed, and books it again under the same id. If a limit has since
  become too small for it, `wait` exits with 3, and the turn is kept.
- A waiting script that misses its turn gets twice the grace next time, so a slow disk can't keep it
  out for good.
- A script that was let through just before a pause isn't called back.
- A shorter pause doesn't shorten a longer one, and there's no way to end one early.
- Any turn can be returned, by anyone, at any time: the script's word that it was unused is trusted.
  Returning it again, or after it's forgotten, succeeds and does nothing.
- A waiting script whose turn is gone exits with 4, unless the ledger may have forgotten that turn.
  That's so if the script was asleep, and a command ran after its deadline, or after it had slept for
  longer than any of its windows as they now are. Then it's booked again, even if it was returned.
- A script that's killed by SIGKILL or a reboot keeps its turn, which shows as waiting and counts as
  spent, until someone returns it.
- A limit can be changed only to numbers that its remembered turns fit. A longer window doesn't bring
  back turns that were already forgotten. A limit can't be removed, but one that nobody names does
  nothing.
- HELD BY names the limit or pause behind the longest stretch of the wait, as of when the turn was
  last placed.
- Time is counted in whole milliseconds of uptime, including suspend, so setting the date changes
  nothing. The date only says how long the machine was off, so one that's wrongly far ahead after a
  reboot lets the old turns expire early. Machines can't share a folder.
- Windows, pauses and grace periods are rounded up to a millisecond, and are at most 100 years.
- A damaged ledger stops every command, and is never replaced. Removing it, with no script waiting,
  starts afresh.
- A process that's stopped, as by Ctrl-Z, in the few milliseconds that it holds a lock holds up the
  others until it's resumed or killed.
