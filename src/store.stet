// The ledger's file, in a folder that all the scripts share.
import bytes { Bytes }
import crc
import io
import ./ledger { Books, Ledger }
import ./ledger_clock { Stamp }

data Saved { stamp: Stamp, books: Books }

Saved is Bytes { is_saved = true }

pub data Damaged {}

// What a command got from the ledger, and when.
pub data Outcome<R> { value: R, stamp: Stamp }

// Edits the ledger while other commands wait. The edit is on the disk when this returns, and one
// that fails changes nothing.
pub fn change<R: Owned, E>(folder: Path, edit_ledger: fn(edit Ledger) -> R fails E) -> Outcome<R> {
  // Each save replaces the file, so the lock has to be on the folder.
  _lock = io.lock("{folder}/")
  Saved { stamp, books } = load(folder)
  var ledger = Ledger.open(books, stamp.time) else fail Damaged {}
  value = edit_ledger(edit ledger)
  io.save("{folder}/ledger", encode(Saved { stamp, books: ledger.close() }))
  Outcome { value, stamp }
}

// Reads the file, and brings its stamp up to the present.
fn load(folder: Path) -> Saved {
  contents = io.read("{folder}/ledger") catch io.Error { reason: :missing, .. } {
    return Saved { stamp: Stamp { time: 0, reading: ledger_clock.read() }, books: Books {} }
  }

  Saved { stamp, books } = decode(contents) else fail Damaged {}
  Saved { stamp: stamp.advanced_to(ledger_clock.read()), books }
}

// The file ends with a checksum, since a damaged cost or time would still read as a number.
fn encode(saved: Saved) -> List<u8> {
  var contents = bytes.encode(saved)
  contents.put_le32(crc.crc32(0, contents))
  contents
}

fn decode(contents: [u8]) -> Saved? {
  checksum = try contents.le32(contents.size - 4)
  body = contents[..contents.size - 4]
  if crc.crc32(0, body) != checksum { return none }
  bytes.try_decode<Saved>(body)
}
