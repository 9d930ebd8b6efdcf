import codec
import system { FakeDisk }
import ./ledger_clock { Reading }
import ./turns { Limit, Request }

with Fs, Disk, FileInfo, FileControl = FakeDisk.new()

// Turn 1 is past its deadline, and turn 2 isn't.
fn sample() -> Saved {
  request = Request { cost: 3, limits: ["api"], grace: 100 }
  books = Books {
    limits: [Limit { name: "api", amount: 5, window: 1000, paused_until: 900 }],
    turns: [
      Turn { id: 1, request, at: 400, cause: none, is_taken: true },
      Turn { id: 2, request, at: 1500, cause: :limit("api"), is_taken: false },
    ],
    next_id: 3,
  }

  Saved { stamp: Stamp { time: 500, reading: Reading { boot: "a", uptime: 7, date: 9 } }, books }
}

// saved/ records the types, but not the sections around them. If those changed, an upgrade would
// find every ledger damaged.
test "a ledger that an earlier release wrote can still be read" {
  hex = [
    "5c0000000000000066ea49b382c60dc4b382c579d8c6831c002b0841710709416119f401830b3c41",
    "5f706703a104af16df30cc396d9819e8034361706905198403a1058e1a1837ad42d85d8afec1eeeb",
    "4361706983415f64db23e6614361706903186419dc0502002400000000000000566374d8817067a1",
    "058e1a1837ad42d85d8afee083415f64db23e661436170690318641990010101",
  ]
  Fs.files["ledger"] = codec.from_hex(hex.join("")) else panic("it's hex")
  expect read_all(io.open("ledger")) == sample()
  expect read_front(io.open("ledger")).books.turns == sample().books.turns[1..]
}
