# Notes

## Open questions about the spec
- **What if a script isn't there when its turn comes?** It can't both go late and leave the later
  bookings alone. So a turn has a grace period, 100 ms unless the script asks for another, and the
  room for it is kept. A script that misses it is booked again, behind the others. The price is that
  a busy limit of 10 a second lets through 10 in each 1.1 s.
- **Is a window fixed or sliding?** "Any window" is read as sliding, so a daily limit doesn't start
  again at midnight. That also satisfies a supplier whose windows are fixed.
- **Does a returned turn move later bookings, or only a pause?** Both do. A return moves them
  earlier, and a pause moves them later.
- **Who goes first after a pause?** Whoever booked first, whatever their sizes.

## Rules that must always hold
1. The costs admitted in any window never add up to more than its limit, however many scripts run at
   once, however late one wakes, and whatever happens to the date.
2. A new request never pushes back one that's already booked, so small ones can't starve a large one.
3. A request gets the earliest turn that all of its limits allow.
4. A request that's larger than one of its limits is refused at once, and books nothing.
5. Nobody is let through during a pause that the supplier demanded.
6. Returning a turn never makes anyone wait longer.
7. A crash, a full disk or a damaged file never makes the tool forget what has been spent.
