// Waits for a turn that this process has taken.
import tasks
import ./ledger_clock { Stamp }
import ./store { Sighting }
import ./turns { Request, Ticket, longest_span }

// How often a waiting script looks for changes, which has to be well within `ledger.notice`. This
// also bounds what's lost when the machine is suspended, since a sleep doesn't count that time.
const poll_interval = 100

// Why a wait ended without its turn.
pub type Ending = interrupted | returned(id: Int)

// Returns once the script may start its work, which it should then do at once.
pub fn wait_for_turn(folder: Path, edit seen: Sighting) {
  claim if succeeds { last Ticket.verdict returned :go }

  // Whatever it has had to wait for, the verdict to go comes afterwards.
  claim if succeeds {
    (after sleep returned _ { Ticket.verdict returned :go })
      and (after store.look_again returned _ { Ticket.verdict returned :go })
      and (after rebook returned _ { Ticket.verdict returned :go })
  }

  // Each verdict is on what the latest look found, and on the latest reading of the clock.
  claim before Ticket.verdict(ticket, seen_at, now) {
    (last store.look_again(_, found) returned :booked
        and ticket == found.ticket
        and seen_at == found.stamp.time)
      and (last Stamp.advanced_to_now returned stamp and now == stamp.time)
  }

  loop {
    match store.look_again(folder, edit seen) {
      :booked => {}
      :returned => fail Ending.returned(seen.ticket.turn.id)
      :lost => {
        rebook(folder, edit seen, was_late: true)
        continue
      }
    }

    now = seen.stamp.advanced_to_now().time
    match seen.ticket.verdict(seen.stamp.time, now) {
      :go if tasks.is_canceled() => fail Ending.interrupted
      :go => return
      :wait(until) => sleep((until - now).clamp(0, poll_interval))
      :missed => rebook(folder, edit seen, was_late: now >= seen.ticket.turn.deadline())
    }
  }
}

fn rebook(folder: Path, edit seen: Sighting, was_late: Bool) {
  missed = copy seen.ticket.turn
  request = if was_late { with_more_grace(missed.request) } else { missed.request }
  seen = store.change_turn(folder, ledger => ledger.rebook(missed.id, request))
}

// With the same grace again, a script on a slow disk or a busy machine might miss every turn.
fn with_more_grace(take request: Request) -> Request {
  Request { ..request, grace: min(request.grace * 2, longest_span) }
}

fn sleep(milliseconds: Int) {
  if tasks.sleep(Duration.from_ms(milliseconds)) is not :woke { fail Ending.interrupted }
}
