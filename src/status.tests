import ./ledger { Books }
import ./turns { Amount, Name }

fn request(cost: Amount, limits: [Name]) -> Request { Request { cost, limits, grace: 100 } }

fn empty_ledger() -> Ledger {
  Ledger.open(Books {}, 0) else panic("there are no turns yet")
}

fn busy_ledger() -> Ledger {
  var ledger = empty_ledger()
  ledger.set_limit("second", 10, 1000)
  ledger.set_limit("minute", 25, 60_000)
  ledger.set_limit("other", 3, 3_600_000)
  ledger.set_limit("spare", 2, 1000)
  for _ in 0..3 {
    _ = ledger.book(request(10, ["second", "minute"]), is_taken: true)
  }

  _ = ledger.book(request(1, ["other"]))
  _ = ledger.book(Request { ..request(1, ["other"]), grace: 1000 })
  _ = ledger.book(request(2, ["other"]))
  _ = ledger.book(Request { ..request(1, ["spare"]), grace: 1000 })
  ledger = Ledger.open(ledger.close(), 500) else panic("the turns fit")
  ledger.pause(["other"], 30_000)
  ledger
}

test "the whole view" {
  expect show(busy_ledger(), request(1, [])) == """
    LIMIT   ALLOWS     USED  BOOKED  LEFT  PAUSED FOR
    second  10 per 1s    10      20     0  -
    minute  25 per 1m    10      20     5  -
    other   3 per 1h      1       3     0  30s
    spare   2 per 1s      1       0     1  -

    TURN  COST  LIMITS         STATE    STARTS IN  HELD BY
       4     1  other          missed   -          -
       7     1  spare          due      -          -
       2    10  second,minute  waiting  0.6s       second
       5     1  other          booked   30s        the pause of other
       3    10  second,minute  waiting  59.6s      minute
       6     2  other          booked   59m59.6s   other

    A cost of 1 would wait 1h31s, held by other.

    """
}

test "what's left is the largest cost that could start now" {
  ledger = busy_ledger()
  expect show(ledger, request(5, ["minute"])).ends_with("A cost of 5 could start now.\n")
  expect show(ledger, request(6, ["minute"])).ends_with("would wait 1m0.7s, held by minute.\n")
}

test "only the limits that were asked for are shown" {
  var ledger = busy_ledger()
  ledger.set_limit("new", 7, 1000)
  ledger.pause(["new"], 2000)
  expect show(ledger, request(1, ["new"])) == """
    LIMIT  ALLOWS    USED  BOOKED  LEFT  PAUSED FOR
    new    7 per 1s     0       0     0  2s

    A cost of 1 would wait 2s, held by the pause of new.

    """
}

test "a due turn that a pause has moved is booked, and is still first" {
  var ledger = empty_ledger()
  ledger.set_limit("minute", 10, 60_000)
  _ = ledger.book(Request { ..request(10, ["minute"]), grace: 20_000 })
  for _ in 0..30 { _ = ledger.book(request(1, ["minute"])) }
  ledger = Ledger.open(ledger.close(), 500) else panic("the turns fit")
  ledger.pause([], 30_000)

  lines = show(ledger, request(1, [])).lines().map(line => line.words().list().join(" "))
  expect lines[1] == "minute 10 per 1m 0 40 0 30s"
  expect lines[4] == "1 10 minute booked 30s the pause of minute"
  for index in 0..30 {
    start = ["1m50s", "2m50.1s", "3m50.2s"][index / 10]
    expect lines[5 + index] == "{index + 2} 1 minute booked {start} minute"
  }
}

expect show(empty_ledger(), request(1, [])) == "There are no limits yet.\n"
