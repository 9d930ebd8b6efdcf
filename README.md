# pace

Paces unrelated scripts on one Linux machine against several shared rate limits at once. Each script
says what its work costs and which limits apply, and `pace` books the earliest turn that satisfies
them all. There's no daemon: the bookings are in a locked file.

Build it with `stet build -o pace`, and put it on the PATH.

## Using it

```sh
export PACE_DIR=./supplier     # the same for every script (the default is ~/.local/state/pace)
pace limit second 10 1s
pace limit minute 25 1m
pace limit day 5000 1d

# Wait for a turn, and then work.
pace take second minute day --cost 10 >/dev/null && echo "calling the supplier"

# Give a turn back if it turns out not to be needed.
turn=$(pace take second minute day --cost 10) && pace return "$turn"

# Keep a place in line while preparing.
turn=$(pace book second minute day --cost 10 --grace 2s)
pace wait "$turn" && echo "calling the supplier"

# The supplier said "Retry-After: 30". Name some limits to pause only those.
pace pause 30s

pace book second minute day --cost 8
pace status
```

```
LIMIT   ALLOWS       USED  BOOKED  LEFT  PAUSED FOR
second  10 per 1s      10       8     0  29.99s
minute  25 per 1m      20       8     0  29.99s
day     5000 per 1d    20       8     0  29.99s

TURN  COST  LIMITS             STATE   STARTS IN  HELD BY
   4     8  second,minute,day  booked  58.98s     minute

A cost of 1 would wait 29.99s, held by the pause of second.
```

USED is what counts against the limit now, BOOKED is what's still to come, and LEFT is the largest
cost that could start now. `pace status LIMIT... --cost N` asks about one request without booking it.

**Start work only when `take` or `wait` exits with 0.** Otherwise the code is 1 if a file can't be
used, 2 for a wrong command line or an unknown limit, 3 for a cost that can never fit or a limit
that's too small for its bookings, and 4 for a turn that isn't booked, was returned or is already
taken. Ctrl-C or SIGTERM returns the turn, so `timeout 30 pace take …` gives up cleanly.

**A turn has a grace period,** 100 ms unless `--grace` says otherwise, and counts for that long plus
the window. So a script that wakes a little late neither breaks a limit nor delays anyone, and a busy
limit of 10 per second admits 10 every 1.1 s. One that misses its grace period is booked again behind
the others, so give a request more if it mustn't lose its place on a busy machine.

**A pause keeps the line in booking order.** It moves the turns that are still to come, and each *due*
turn that has a paused limit: one whose time has come, whose grace hasn't ended, and that no script
has taken. That turn keeps its id and gets its whole grace from its new time, however short the pause
is. A due turn with no paused limit stays where it is, and so does one that's been missed or handed to
its script.

A script that's waiting in `take` or `wait` can still lose its place, if a pause comes in the instant
between its turn coming and the script noticing. The ledger can't tell that turn from one in use, so
it stays. The script waits out the pause, and if that outlasts its grace, it's booked again behind
the others.

**For several users,** give the folder a shared group and mode 2775, and run the first `pace limit`
under `umask 002`. Everyone who can write there is trusted.

## What's proved, and what's tested

Proved, about the ledger in memory:
- The turns in it never put any window, from the present on, over its limit, whenever in their grace
  periods the scripts start. Every command keeps that true.
- Opening the ledger forgets no turn that still counts under the limits as they are then, and keeps
  the order of the rest. It never rejects one whose turns fit.
- A new booking gets the earliest time that all its limits and pauses allow, and moves no other
  turn.
- A request is refused exactly if it names an unknown limit or is larger than one, and then it books
  nothing.
- Taking a booked turn keeps its place if it's on time. A missed one goes to the back of the line,
  at a time no later than the first that's free. Neither makes anyone else's turn later.
- A return removes only that turn, and makes nobody's turn later. A script that's moved up can still
  miss its new turn on a slow disk, and go to the back.
- A change of limit is refused exactly if the turns wouldn't fit. It changes only that limit's
  numbers, so a pause of it stands, and it makes nobody's turn later.
- A pause is refused only for an unknown limit. It pauses each of its limits for at least that long,
  and no other. Of the turns whose time has come, it moves just the due ones that have a paused
  limit.
- A pause keeps every turn, with its id, its grace and its place in the booking order. A turn that
  it moves waits only for the pauses, the turns that were booked before it, and those that stay. So
  the first turn that's on time waits for nothing but its own time and the end of its pauses.
- No command shortens a pause, or changes the booking order, apart from the one turn that it adds,
  removes or books again.
- Every command keeps these true, if it finds them so: no turn that's due or to come could start
  during a pause of one of its limits, and no two turns have the same id.
- After any change but a new booking, no waiting script could have an earlier turn, from 250 ms on,
  without moving another.

Proved, about the code around it:
- `take` and `wait` succeed only after finding, from the turn and pauses that they last read and
  their last reading of the clock, that the turn has come, its grace period hasn't ended, and none
  of its limits is paused. They check that after any sleep, save or printing of the id.
- A change to the ledger takes a lock before it reads, and succeeds only after a durable save. Only
  a missing ledger counts as empty.
- A change that may move turns takes a second lock before it reads the clock, and writes the mark
  that waiting scripts watch before it saves.
- The file puts the turns that are past their deadlines first. That order loses no turn, changes no
  window's total, and keeps the turns that can still be used in booking order.
- The ledger's clock never goes back, and within one boot the date doesn't affect it.

These stop at single commands. That the next command reads what the last one wrote, that the locks
are held for long enough and keep others out, and that the right files and values are passed between
these parts, is only tested.

Checked on every run: the file's checksums, and that the turns in it fit their limits.

Only tested:
- Which waiting script gets the room that comes free, and whole series of commands. These are
  compared with a slow model, both in memory and through the file.
- The file's bytes, the locks, the machine's clocks, that a waiting script hears of changes, and how
  it tells a returned turn from a forgotten one. These run on a simulated machine with concurrent
  commands, kills, power cuts and a failing disk. test/ runs a real crowd, and checks sliding
  windows.
- The status view, the command line, exit codes and signals, and that a crowd can wait for a lock
  cheaply.

Nothing covers the time from `pace`'s last check to the call reaching the supplier, apart from what's
left of the grace period. No test suspends the machine.

## Size

Each booking rewrites the file, which holds every turn that still counts. Measured on 4 cores, that
takes about 7 ms with 10,000 turns, and 45 ms with 100,000. With 100,000 turns and 200 scripts
waiting, a return takes about 60 ms, and every script keeps its place. With 1,000 waiting, returns
made some miss their turns, and a 10 s queue took 14 s, still within the limits. Stopping 1,000 at
once takes about 20 s, as they return their turns one at a time.

A pause takes time that grows with the square of the number of turns that it moves, and holds up the
other scripts meanwhile: about 15 ms for 1,000 due turns, 0.7 s for 10,000, and 70 s for 100,000.
