# Notes

## Open questions about the spec
- **What if a script isn't there when its turn comes?** It can't both go late and leave the later
  bookings alone. So a turn has a grace period, 100 ms unless the script asks for another, and the
  room for it is kept. A script that misses it is booked again, behind the others. The price is that
  a busy limit of 10 a second lets through 10 in each 1.1 s.
- **Is a window fixed or sliding?** "Any window" is read as sliding, so a daily limit doesn't start
  again at midnight. That also satisfies a supplier whose windows are fixed.
- **Does a returned turn move later bookings, or only a pause?** Both do. A return moves them
  earlier, and a pause moves them later.
- **Who goes first after a pause?** Whoever booked first, whatever their sizes.

## Rules that must always hold
1. The costs admitted in any window never add up to more than its limit, however many scripts run at
   once, however late one wakes, and whatever happens to the date.
2. A new request never pushes back one that's already booked, so small ones can't starve a large one.
3. A request gets the earliest turn that all of its limits allow.
4. A request that's larger than one of its limits is refused at once, and books nothing.
5. Nobody is let through during a pause that the supplier demanded.
6. Returning a turn never makes anyone wait longer.
7. A crash, a full disk or a damaged file never makes the tool forget what has been spent.

## Other rules
- A return, a pause or a change of limit moves waiting scripts up into free room, in booking order,
  but to no sooner than 250 ms from then, since they look for changes every 100 ms.
- A turn from `book` isn't moved earlier until `wait` is called for it, since its script would miss it.
- A turn from `book` that nobody waits for still counts as spent, unless it's returned. `wait` accepts
  it for at least a day after it's missed, and books it again under the same id.
- A waiting script that misses its turn gets twice the grace next time, so a slow disk can't keep it
  out for good.
- A pause doesn't move a turn whose time has already come. If it hasn't been used, its script waits
  for the pause, and is booked again if that outlasts its grace. A script that was let through just
  before the pause isn't called back.
- A shorter pause doesn't shorten a longer one, and there's no way to end one early.
- Any turn can be returned, by anyone, at any time: the script's word that it was unused is trusted.
  Returning it again, or after it's forgotten, succeeds and does nothing.
- A script that's killed by SIGKILL or a reboot keeps its turn, which shows as waiting and counts as
  spent, until someone returns it.
- A limit can be changed only to numbers that its remembered turns fit. A longer window doesn't bring
  back turns that were already forgotten. A limit can't be removed, but one that nobody names does
  nothing.
- HELD BY names the limit or pause behind the longest stretch of the wait, as of when the turn was
  last placed.
- Time is counted in whole milliseconds of uptime, including suspend, so setting the date changes
  nothing. The date only says how long the machine was off, so one that's wrongly far ahead after a
  reboot lets the old turns expire early. Machines can't share a folder.
- Windows, pauses and grace periods are rounded up to a millisecond, and are at most 100 years.
- A damaged ledger stops every command, and is never replaced. Removing it, with no script waiting,
  starts afresh.
- A process that's stopped, as by Ctrl-Z, in the few milliseconds that it holds a lock holds up the
  others until it's resumed or killed.
