// Waits for a turn that this process has taken.
import tasks
import ./store { Outcome }
import ./turns { Request, Turn, longest_span }

// A sleep doesn't count the time that the machine is asleep, so the clock is read this often.
const poll_interval = 100

pub data Interrupted {}

// Returns once the script may start its work, which it should then do at once.
pub fn wait_for_turn(folder: Path, take booked: Outcome<Turn>) {
  Outcome { value, stamp } = take booked
  var turn = value
  loop {
    now = stamp.now()
    match turn.verdict(now, now) {
      :go => return
      :wait(until) => sleep(min(until - now, poll_interval))
      :missed => {
        request = with_more_grace(turn.request)
        turn = store.change(folder, ledger => ledger.rebook(turn.id, request)).value
      }
    }
  }
}

// With the same grace again, a script on a slow disk or a busy machine might miss every turn.
fn with_more_grace(request: Request) -> Request {
  Request { ..request, grace: min(request.grace * 2, longest_span) }
}

fn sleep(milliseconds: Int) {
  if tasks.sleep(Duration.from_ms(milliseconds)) is not :woke { fail Interrupted {} }
}
