// Runs each command of the built program on a ledger that has a day's worth of 100,000 turns, and
// 1,000 more that are waiting. Then pauses one that has 10,000 turns that are all due.
import error
import exec
import io
import /src/ledger { Books, Ledger }
import /src/ledger_clock { Stamp }
import /src/ledger_file { Saved }
import /src/turns { Amount, Limit, Request, Turn, day }

const spent = 100_000

fn busy_ledger() -> Saved {
  limits: List<Limit> = [
    Limit { name: "second", amount: 20, window: 1000 },
    Limit { name: "minute", amount: 600, window: 60_000 },
    Limit { name: "day", amount: spent, window: day },
  ]
  request = Request { cost: 1, limits: ["second", "minute", "day"], grace: 100 }
  past = List.filled_by(spent, i => {
    Turn { id: i + 1, request, at: i * 800, cause: none, is_taken: true }
  })

  now = spent * 800
  books = Books { limits, turns: past, next_id: spent + 1 }
  var ledger = Ledger.open(books, now) else panic("the turns fit")
  for _ in 0..1000 { _ = ledger.book(request, is_taken: true) }
  Saved { stamp: Stamp { time: now, reading: ledger_clock.read() }, books: ledger.close() }
}

fn ledger_of_due_turns(count: Amount) -> Saved {
  limits: List<Limit> = [Limit { name: "day", amount: count, window: day }]
  request = Request { cost: 1, limits: ["day"], grace: day }
  due = List.filled_by(count, i => Turn { id: i + 1, request, at: i, cause: none, is_taken: false })
  books = Books { limits, turns: due, next_id: count + 1 }
  Saved { stamp: Stamp { time: count, reading: ledger_clock.read() }, books }
}

fn pace(line: Str, expected: Str) {
  program = Env.get("PROGRAM") else fail error.other("PROGRAM isn't set")
  words: List<Text> = line.words().map(word => "{word}")
  options = exec.Start { env: [exec.Variable { name: "PACE_DIR", value: "team" }] }
  start = Clock.monotonic()
  output = exec.output(exec.any_program(program, words), options, timeout: 30s)
  Console.print("{line}: {Clock.monotonic() - start}")
  error.check(output.contains(expected), "the output is wrong")
}

fn main() {
  io.make_folders("team")
  io.save("team/ledger", ledger_file.encode(busy_ledger()))
  pace("status", "100000 per 1d  100000    1000     0")
  pace("take second minute", "101001")
  pace("book second minute day --cost 20", "101002")
  pace("pause 3h day", "")
  pace("return 100001", "")
  pace("book second", "101003")
  pace("wait 101003", "")
  pace("limit day 200000 1d", "")
  pace("status day", "held by the pause of day")

  io.save("team/ledger", ledger_file.encode(ledger_of_due_turns(10_000)))
  pace("pause 1h", "")
  pace("status", "10000 per 1d     0   10000     0")
}
