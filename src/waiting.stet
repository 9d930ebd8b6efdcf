// Waits for a turn that this process has taken.
import tasks
import ./store { Outcome }
import ./turns { Request, Turn, longest_span }

// How often a waiting script looks for changes, which has to be well within `ledger.notice`. This
// also bounds what's lost when the machine is suspended, since a sleep doesn't count that time.
const poll_interval = 100

// Why a wait ended without its turn.
pub type Ending = interrupted | returned(id: Int)

// Returns once the script may start its work, which it should then do at once.
pub fn wait_for_turn(folder: Path, take booked: Outcome<Turn>) {
  var seen = booked
  loop {
    seen = follow(folder, seen)
    now = seen.stamp.advanced_to_now().time
    match seen.value.verdict(seen.stamp.time, now) {
      :go => return
      :wait(until) => sleep((until - now).clamp(0, poll_interval))
      :missed => seen = rebook(folder, seen.value)
    }
  }
}

// Finds out where the turn is now.
fn follow(folder: Path, last: Outcome<Turn>) -> Outcome<Turn> {
  Outcome { value, stamp, edition } = store.look_again(folder, last)
  if value is some(turn) { return Outcome { value: turn, stamp, edition } }

  // The ledger doesn't forget a turn before its deadline, so someone must have returned it.
  if stamp.time < last.value.deadline() { fail Ending.returned(last.value.id) }
  rebook(folder, last.value)
}

fn rebook(folder: Path, missed: Turn) -> Outcome<Turn> {
  store.change(folder, ledger => ledger.rebook(missed.id, with_more_grace(missed.request)))
}

// With the same grace again, a script on a slow disk or a busy machine might miss every turn.
fn with_more_grace(request: Request) -> Request {
  Request { ..request, grace: min(request.grace * 2, longest_span) }
}

fn sleep(milliseconds: Int) {
  if tasks.sleep(Duration.from_ms(milliseconds)) is not :woke { fail Ending.interrupted }
}
