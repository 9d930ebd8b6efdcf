// The layout of the ledger's file. It has two sections: the front, which is all that a waiting
// script needs, and then the turns whose deadlines have passed, which may be a whole day's.
import bytes { Bytes }
import crc
import io
import ./ledger { Books }
import ./ledger_clock { Stamp }
import ./promises { as_filed }
import ./turns { Turn }

pub data Saved { stamp: Stamp, books: Books }
data History { turns: List<Turn> }

Saved is Bytes { is_saved = true }
History is Bytes { is_saved = true }

pub data Damaged {}

// A section begins with its size and a checksum, since a damaged cost would still read as a number.
const header_size = 12

pub fn encode(take saved: Saved) -> List<u8> {
  history = split_off_history(edit saved)
  var contents = List<u8>()
  add_section(edit contents, bytes.encode(saved))
  add_section(edit contents, bytes.encode(history))
  contents
}

fn split_off_history(edit saved: Saved) -> History {
  claim result.turns + saved.books.turns == as_filed((old saved).books.turns, saved.stamp.time)
  claim saved
    == Saved { ..old saved, books: Books { ..(old saved).books, turns: saved.books.turns } }

  var history = History { turns: [] }, open = List<Turn>()
  for turn in take replace(edit saved.books.turns, []) {
    if turn.deadline() > saved.stamp.time { open.push(turn) } else { history.turns.push(turn) }
  }

  saved.books.turns = open
  history
}

fn add_section(edit contents: List<u8>, body: [u8]) {
  contents.put_le64(u64(body.size))
  contents.put_le32(crc.crc32(0, body))
  contents.extend(body)
}

// The books without their history.
pub fn read_front(file: io.File) -> Saved {
  var at = 0
  read_section<Saved>(file, edit at)
}

pub fn read_all(file: io.File) -> Saved {
  claim if succeeds {
    any read_section<Saved>(_, _) returned front {
      any read_section<History>(_, _) returned past {
        result.books.turns == past.turns + front.books.turns
          and result == Saved { ..front, books: Books { ..front.books, turns: result.books.turns } }
      }
    }
  }

  var at = 0
  var saved = read_section<Saved>(file, edit at), history = read_section<History>(file, edit at)
  history.turns.append(replace(edit saved.books.turns, []))
  saved.books.turns = history.turns
  saved
}

fn read_section<T: Bytes<bytes.Anywhere> + Owned>(file: io.File, edit at: Int) -> T {
  header = file.read_exact(at, header_size) else fail Damaged {}
  at += header_size
  size = header.le64(0) else panic("the header was read whole")
  if size > file.size() - at { fail Damaged {} }

  body = file.read_exact(at, Int(size)) else fail Damaged {}
  at += body.size
  if header.le32(8) != crc.crc32(0, body) { fail Damaged {} }
  bytes.try_decode<T>(body) else fail Damaged {}
}
