// The files in the folder that all the scripts share.
//
// `ledger` has the books. Commands take turns to replace it, by a lock on the folder.
//
// `edition` has a few random bytes, which change whenever a waiting script's turn may have. So a
// script can wait by watching this small file. Its lock is separate, so that a crowd of scripts
// that are booking can't keep one from starting on time.
import bytes { Bytes }
import crc
import io
import ./ledger { Books, Ledger }
import ./ledger_clock { Reading, Stamp }
import ./turns { Request, Turn }

data Saved { stamp: Stamp, books: Books }

Saved is Bytes { is_saved = true }

pub data Damaged {}

// What a command got from the ledger, and when.
pub data Outcome<R> { value: R, stamp: Stamp, edition: List<u8> }

// Books a turn. It's on the disk when this returns.
pub fn book(folder: Path, request: Request, is_taken: Bool) -> Outcome<Turn> {
  _lock = io.lock("{folder}/")
  edition = open_edition(folder).read_all()
  Saved { stamp, books } = load(folder).at(ledger_clock.read())
  var ledger = Ledger.open(books, stamp.time) else fail Damaged {}
  turn = ledger.book(request, is_taken)
  save(folder, stamp, ledger)
  Outcome { value: turn, stamp, edition }
}

// Makes an edit that may move other scripts' turns. It's on the disk when this returns, and one
// that fails changes nothing.
pub fn change<R: Owned, E>(folder: Path, edit_ledger: fn(edit Ledger) -> R fails E) -> Outcome<R> {
  _lock = io.lock("{folder}/")
  saved = load(folder)

  // The clock has to be read under this lock. Then a script has either seen that its turn has come,
  // in which case so does the edit, or it will see the new edition before it starts.
  edition_file = open_edition(folder)
  edition_file.lock()
  Saved { stamp, books } = saved.at(ledger_clock.read())
  var ledger = Ledger.open(books, stamp.time) else fail Damaged {}
  value = edit_ledger(edit ledger)

  // This comes first, so that a crash can't leave a change that nobody was told of.
  edition = Random.bytes(8)
  edition_file.write_at(0, edition)
  save(folder, stamp, ledger)
  edition_file.unlock()
  Outcome { value, stamp, edition }
}

// Looks at a turn again, and returns none in its place if it's no longer booked.
pub fn look_again(folder: Path, take last: Outcome<Turn>) -> Outcome<Turn?> {
  edition_file = open_edition(folder)
  edition_file.lock(shared: true)
  edition = edition_file.read_all()
  stamp = last.stamp.advanced_to_now()
  if edition == last.edition { return Outcome { value: last.value, stamp, edition } }

  contents = io.read("{folder}/ledger")
  edition_file.unlock()
  saved = decode(contents) else fail Damaged {}
  Outcome { value: saved.books.turns.last_where(turn => turn.id == last.value.id), stamp, edition }
}

// It needn't survive a power cut, since no waiting script does.
fn open_edition(folder: Path) -> io.File { io.open_to_write("{folder}/edition", durable: false) }

fn load(folder: Path) -> Saved {
  contents = io.read("{folder}/ledger") catch io.Error { reason: :missing, .. } {
    return Saved { stamp: Stamp { time: 0, reading: ledger_clock.read() }, books: Books {} }
  }

  decode(contents) else fail Damaged {}
}

fn save(folder: Path, stamp: Stamp, take ledger: Ledger) {
  io.save("{folder}/ledger", encode(Saved { stamp, books: ledger.close() }))
}

fn Saved.at(take self, reading: Reading) -> Saved {
  Saved { stamp: @stamp.advanced_to(reading), books: @books }
}

// The file ends with a checksum, since a damaged cost or time would still read as a number.
fn encode(saved: Saved) -> List<u8> {
  var contents = bytes.encode(saved)
  contents.put_le32(crc.crc32(0, contents))
  contents
}

fn decode(contents: [u8]) -> Saved? {
  checksum = try contents.le32(contents.size - 4)
  body = contents[..contents.size - 4]
  if crc.crc32(0, body) != checksum { return none }
  bytes.try_decode<Saved>(body)
}
