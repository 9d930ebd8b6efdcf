// The files in the folder that all the scripts share.
//
// `ledger` has the books. Commands take turns to replace it, by a lock on the folder.
//
// `edition` has a few random bytes, which change whenever a waiting script's turn may have. So a
// script can wait by watching this small file. Its lock is separate, so that a crowd of scripts
// that are booking can't keep one from starting on time.
import io
import tasks
import ./ledger { Books, Ledger, may_have_forgotten }
import ./ledger_clock { Stamp }
import ./ledger_file { Damaged, Saved }
import ./locks
import ./turns { Request, Ticket, Turn }

// A turn as it stood in an edition of the ledger, which was still the latest at the stamp.
pub data Sighting { ticket: Ticket, edition: List<u8>, stamp: Stamp }

// The ledger as it is now. A save replaces the whole file at once, so this needs no lock.
pub fn read(folder: Path) -> Ledger {
  (ledger, _) = open_now(load(folder))
  ledger
}

// Books a turn. It's on the disk when this returns.
pub fn book(folder: Path, request: Request, is_taken: Bool) -> Sighting {
  claim before load(_) { io.lock returned _ }
  claim if succeeds {
    save returned _ and any Ticket.of(turn, _) returned _ { Ledger.book returned turn }
  }

  _lock = locks.wait_for(() => io.lock("{folder}/", 0s))
  edition = open_edition(folder).read_all()
  var (ledger, stamp) = open_now(load(folder))
  ticket = Ticket.of(ledger.book(request, is_taken), ledger.limits())
  save(folder, stamp, ledger)
  Sighting { ticket, edition, stamp }
}

// Like `change`, for an edit that gives this process a turn.
pub fn change_turn<E>(folder: Path, edit_ledger: fn(edit Ledger) -> Turn fails E) -> Sighting {
  (ticket, edition, stamp) = change(folder, ledger => {
    turn = edit_ledger(edit ledger)
    Ticket.of(turn, ledger.limits())
  })

  Sighting { ticket, edition, stamp }
}

// Makes an edit that may move other scripts' turns, and returns its result, the new edition and the
// time. It's on the disk when this returns, and one that fails changes nothing.
pub fn change<R: Owned, E>(
  folder: Path,
  edit_ledger: fn(edit Ledger) -> R fails E,
) -> (R, List<u8>, Stamp) {
  claim before load(_) { io.lock returned _ }
  claim if succeeds { save returned _ }

  // The edition is locked from before the clock is read until the save, and is changed first.
  claim before open_now(_) { io.File.lock(shared: false) returned _ }
  claim before save(_, _, _) { io.File.write_at returned _ and io.File.unlock never called }

  _lock = locks.wait_for(() => io.lock("{folder}/", 0s))
  saved = load(folder)

  // The clock has to be read under this lock. Then a script has either seen that its turn has come,
  // in which case so does the edit, or it will see the new edition before it starts.
  edition_file = open_edition(folder)
  locks.wait_for(() => edition_file.lock(0s))
  var (ledger, stamp) = open_now(saved)
  value = edit_ledger(edit ledger)

  // This comes first, so that a crash can't leave a change that nobody was told of.
  edition = Random.bytes(8)
  edition_file.write_at(0, edition)
  save(folder, stamp, ledger)
  edition_file.unlock()
  (value, edition, stamp)
}

// What has become of a turn. One that's `lost` is gone, and may have been missed and forgotten.
pub type Fate = booked | returned | lost

// Brings a sighting up to date. It keeps the old ticket if the turn is gone.
pub fn look_again(folder: Path, edit seen: Sighting) -> Fate {
  // No change can come between reading the clock and opening the ledger.
  claim before Stamp.advanced_to_now(_) { io.File.lock returned _ and io.File.unlock never called }
  claim before io.open(_) { io.File.unlock never called }

  last_seen_at = seen.stamp.time
  edition_file = open_edition(folder)
  locks.wait_for(() => edition_file.lock(0s, shared: true))
  edition = edition_file.read_all()
  seen.stamp = seen.stamp.advanced_to_now()
  if edition == seen.edition { return :booked }

  file = io.open("{folder}/ledger")
  edition_file.unlock()

  // Every waiting script does this at once, so only one whose turn isn't in the front reads on.
  id = seen.ticket.turn.id
  seen.ticket = find_ticket(ledger_file.read_front(file).books, id) else {
    Saved { stamp, books } = ledger_file.read_all(file)

    // A window may have changed before the turn was forgotten, or after.
    is_lost = may_have_forgotten(seen.ticket.turn, last_seen_at, books.limits, stamp.time)
      or may_have_forgotten(seen.ticket.turn, last_seen_at, seen.ticket.limits, stamp.time)
    find_ticket(books, id) else return if is_lost { :lost } else { :returned }
  }

  seen.edition = edition
  :booked
}

fn find_ticket(books: Books, id: Int) -> Ticket? {
  Ticket.of(try books.turns.last_where(turn => turn.id == id), books.limits)
}

// It needn't survive a power cut, since no waiting script does.
fn open_edition(folder: Path) -> io.File { io.open_to_write("{folder}/edition", durable: false) }

fn load(folder: Path) -> Saved {
  // Only a ledger that doesn't exist counts as empty.
  claim if succeeds {
    ledger_file.read_all returned result or io.open failed io.Error { reason: :missing, .. }
  }

  file = io.open("{folder}/ledger") catch io.Error { reason: :missing, .. } {
    return Saved { stamp: Stamp { time: 0, reading: ledger_clock.read() }, books: Books {} }
  }

  ledger_file.read_all(file)
}

fn save(folder: Path, stamp: Stamp, take ledger: Ledger) {
  claim if succeeds {
    any io.save(_, contents, durable) returned _ {
      durable and ledger_file.encode returned contents
    }
  }

  contents = ledger_file.encode(Saved { stamp, books: ledger.close() })

  // If a signal cut the save short, the command couldn't tell whether it had a turn to return.
  tasks.uncanceled(forever, () => io.save("{folder}/ledger", contents))
}

fn open_now(take saved: Saved) -> (Ledger, Stamp) {
  stamp = saved.stamp.advanced_to(ledger_clock.read())
  ledger = Ledger.open(saved.books, stamp.time) else fail Damaged {}
  (ledger, stamp)
}
