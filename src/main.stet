// The command line: its commands, messages and exit codes.
import cli
import io
import settings
import sockets
import system
import tasks
import ./durations { Length }
import ./ledger { Refusal }
import ./ledger_file
import ./status
import ./store
import ./turns { Amount, Name, Request }
import ./waiting

// Paces scripts against shared rate limits, which are kept in the folder $PACE_DIR.
type Command =
  // add or change a limit, as in: limit api 60 1m
  | limit(name: Name, amount: Amount, window: Length)
  // book a turn, wait for it, and print its id
  | take_turn(limits: Names, RequestOptions)
  // book a turn, and print its id without waiting
  | book(limits: Names, RequestOptions)
  // wait for a turn that was booked
  | wait(id: Int)
  // return a turn that wasn't used
  | give_back(id: Int)
  // admit nothing for a while under these limits, or under all of them
  | pause(length: Length, limits: List<Name>)
  // show what's left of these limits, or of all of them, and which is causing the wait
  | status(limits: List<Name>, RequestOptions)

data RequestOptions {
  cost: Amount = 1,       // how much of each limit the work uses
  grace: Length = 100ms,  // how late the script may be for its turn
}

type Names = List<Name> where it.size > 0

Command is cli.Cli { take_turn as "take", give_back as "return" }
RequestOptions is cli.Cli { cost as "-c --cost" }

fn RequestOptions.request(self, limits: [Name]) -> Request {
  Request { cost: @cost, limits, grace: durations.to_span(@grace) }
}

// Nothing but the store's two ways of saving can change the ledger.
claim never uses store.save except [store.book, store.change]

// The library's own wait for a lock tries so often that a crowd would starve the lock's holder.
claim before io.lock(_, wait, _) { wait == 0s }
claim before io.File.lock(_, wait, _) { wait == 0s }

claim never uses files except [
  files.read,
  io.make_folders,
  io.lock,
  store.open_edition,
  io.File.lock,
  io.File.unlock,
  io.File.write_at,
  store.save,
]

fn shared_folder() -> Path fails settings.Invalid {
  settings.path("PACE_DIR")
    else settings.path("HOME/.local/state/pace")
    else fail settings.invalid("PACE_DIR", "it isn't set, and nor is HOME")
}

fn run(command: Command, folder: Path) {
  claim if succeeds and command is :take_turn(_, _) | :wait(_) { waiting.wait_for_turn returned _ }

  // Printing may block for any length of time, so the turn is checked after that too.
  claim if succeeds and command is :take_turn(_, _) | :wait(_) {
    after io.write_stdout returned _ { waiting.wait_for_turn returned _ }
  }

  claim never uses Console except [io.write_stdout]

  match command {
    :limit(name, amount, window) => {
      io.make_folders(folder)
      _ = store.change(folder, ledger => ledger.set_limit(name, amount, durations.to_span(window)))
    }
    :take_turn(limits, options) => {
      var seen = store.book(folder, options.request(limits), is_taken: true)
      id = seen.ticket.turn.id
      hand_over(folder, id, () => {
        waiting.wait_for_turn(folder, edit seen)
        io.write_stdout("{id}\n")

        // This returns at once, unless a slow reader has made the script miss its turn.
        waiting.wait_for_turn(folder, edit seen)
      })
    }
    :book(limits, options) => {
      id = store.book(folder, options.request(limits), is_taken: false).ticket.turn.id
      hand_over(folder, id, () => io.write_stdout("{id}\n"))
    }
    :wait(id) => {
      var seen = store.change_turn(folder, ledger => ledger.take_turn(id))
      hand_over(folder, id, () => waiting.wait_for_turn(folder, edit seen))
    }
    :give_back(id) => give_back(folder, id)
    :pause(length, limits) => {
      _ = store.change(folder, ledger => ledger.pause(limits, durations.to_span(length)))
    }
    :status(limits, options) => {
      io.write_stdout(status.show(store.read(folder), options.request(limits)))
    }
  }
}

fn give_back(folder: Path, id: Int) { _ = store.change(folder, ledger => ledger.give_back(id)) }

// One Ctrl-C may stop a whole crowd, whose scripts then return their turns one at a time.
const time_to_return = 1m

// Runs the steps that give a turn to the script. If they fail or a signal stops them, the script
// won't use the turn, so it's returned.
fn hand_over<E>(folder: Path, id: Int, steps: fn() fails E) {
  steps() catch failure {
    tasks.uncanceled(time_to_return, () => give_back(folder, id)) catch _ {
      Log.line("pace: turn {id} couldn't be returned, so it still counts")
    }

    fail failure
  }
}

table Failure | exit_code: u8 {
  broken      | 1
  mistaken    | 2
  refused     | 3
  no_turn     | 4
}

fn report(failure: Failure, message: Str) -> u8 {
  io.report(failure.exit_code, "pace: {system.unquoted_line(message)}")
}

fn report_refusal(refusal: Refusal) -> u8 {
  match refusal {
    :unknown_limit(name) => report(:mistaken, "there's no limit named {name}")
    :too_large(cost, limit) => {
      allowed = status.allowed_by(limit)
      report(:refused, "a cost of {cost} can never fit in {limit.name}, which allows {allowed}")
    }
    :overbooked(limit) => {
      wanted = status.allowed_by(limit)
      report(:refused, "the turns that count against {limit.name} wouldn't fit in {wanted}")
    }
    :unknown_turn(id) => report(:no_turn, "turn {id} isn't booked")
    :already_taken(id) => report(:no_turn, "turn {id} has already been taken")
  }
}

fn run_and_report(command: Command, folder: Path) -> u8 {
  claim if result == 0 { run returned _ }

  run(command, folder) catch e {
    return match e {
      Refusal(refusal) => report_refusal(refusal)
      waiting.Ending(:interrupted) => report(:no_turn, "the wait was interrupted")
      waiting.Ending(:returned(id)) => report(:no_turn, "turn {id} was returned")
      ledger_file.Damaged(_) => report(:broken, "the ledger is damaged, or is from a newer version")
      io.Error(error) => report(:broken, "{error}")
    }
  }

  0
}

fn main() -> u8 {
  command = cli.read<Command>("pace") catch e { return cli.report(e) }
  folder = shared_folder() catch e { return report(:mistaken, "{e}") }
  (exit_code, received) = sockets.until_signal(
    [:int, :term, :hup],
    time_to_return + 10s,
    () => run_and_report(command, folder),
  )

  // It's too late to return a turn that has been handed over, so the script has to hear that it's
  // got it. Otherwise, shells expect a program to end by the signal that it received.
  has_turn = exit_code == 0 and command is :take_turn(_, _) | :book(_, _) | :wait(_)
  if not has_turn and received is some(signal) { Signals.exit_with_signal(signal) }
  exit_code
}
