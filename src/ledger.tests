// A ledger at time 0, with a limit of 10 in each 100 ms and one of 25 in each 1,000 ms.
fn sample() -> Ledger {
  limits: List<Limit> = [
    Limit { name: "short", amount: 10, window: 100 },
    Limit { name: "long", amount: 25, window: 1000 },
  ]
  Ledger.open(Books { limits }, 0) else panic("there are no turns yet")
}

fn Ledger.at(take self, now: Int) -> Ledger {
  Ledger.open(@close(), now) else panic("the turns fit")
}

fn both(cost: Amount) -> Request { Request { cost, limits: ["short", "long"], grace: 10 } }
fn short(cost: Amount) -> Request { Request { cost, limits: ["short"], grace: 10 } }
fn long(cost: Amount) -> Request { Request { cost, limits: ["long"], grace: 10 } }

test "a turn waits for whichever limit is full" {
  var ledger = sample()
  expect ledger.book(both(10)) is Turn { id: 1, at: 0, cause: none, .. }
  expect ledger.book(both(10)) is Turn { id: 2, at: 110, cause: some(:limit("short")), .. }
  expect ledger.book(both(10)) is Turn { id: 3, at: 1010, cause: some(:limit("long")), .. }
}

test "small requests fill the room before a large one, and then go behind it" {
  var ledger = sample()
  _ = ledger.book(short(4))
  large = ledger.book(short(10))
  expect large.at == 110
  expect ledger.book(short(3)).at == 0

  // There's room for it at this moment, but it would still count when the large one starts.
  ledger = ledger.at(1)
  expect ledger.book(short(1)).at == 220
  expect ledger.turns[1] == large
}

test "waiting for one limit can run into a busy time of another" {
  var ledger = sample()
  _ = ledger.book(long(25))
  expect ledger.book(both(10)).at == 1010
  expect ledger.book(short(10)).at == 0
  expect ledger.book(both(1)) is Turn { at: 1120, cause: some(:limit("long")), .. }
}

test "a request that could never fit is refused, and books nothing" {
  var ledger = sample()
  expect ledger.book(both(11)) fails :too_large(11, Limit { name: "short", .. })
  expect ledger.book(Request { ..both(1), limits: ["short", "x"] }) fails :unknown_limit("x")
  expect ledger == sample()
  expect ledger.book(long(11)).at == 0
}

test "a limit that's named twice is charged once" {
  var ledger = sample()
  twice = Request { ..short(5), limits: ["short", "short"] }
  expect ledger.book(twice).at == 0
  expect ledger.book(twice).at == 0
}

test "the largest amounts don't overflow" {
  var ledger = sample()
  ledger.set_limit("short", Int.max_value(), 100)
  for round in 0..3 { expect ledger.book(short(Int.max_value())).at == round * 110 }
  expect ledger.at(1).turns.size == 3
}

test "a turn is forgotten once its longest window has passed" {
  var ledger = sample()
  _ = ledger.book(both(1), is_taken: true)
  expect ledger.at(1009).turns.size == 1
  expect ledger.at(1010).turns.is_empty()
}

test "a limit can't be lowered below what has been promised" {
  var ledger = sample()
  _ = ledger.book(short(6))
  expect ledger.set_limit("short", 5, 100) fails :overbooked(_)
  ledger.set_limit("short", 6, 200)
  expect ledger.book(short(1)).at == 210
}

test "books whose turns don't fit can't be opened" {
  turn = Turn { id: 1, request: short(6), at: 50, cause: none, is_taken: true }
  expect Ledger.open(Books { ..sample().close(), turns: [turn, turn] }, 0) is none
}

test "a turn can be taken only once" {
  var ledger = sample()
  booked = ledger.book(short(1))
  expect ledger.take_turn(1) == Turn { ..booked, is_taken: true }
  expect ledger.take_turn(1) fails :already_taken(1)
  expect ledger.take_turn(2) fails :unknown_turn(2)
}

test "a script that's late for its turn goes behind the others" {
  var ledger = sample()
  _ = ledger.book(short(10))
  next = ledger.book(short(10))
  var punctual = ledger.at(9), late = ledger.at(10)
  expect punctual.take_turn(1).at == 0
  expect late.take_turn(1).at == 220
  expect late.turns[0] == next
}

test "a turn that nobody has taken can be asked for during a day" {
  var ledger = sample()
  _ = ledger.book(short(10))
  var in_time = ledger.at(9 + day), too_late = ledger.at(10 + day)
  expect in_time.take_turn(1).at == 9 + day
  expect too_late.take_turn(1) fails :unknown_turn(1)
}

test "a missed turn that its limit has become too small for is refused, and is kept" {
  var ledger = sample()
  _ = ledger.book(both(2))
  ledger = ledger.at(150)
  ledger.set_limit("short", 1, 100)
  before = copy ledger
  expect ledger.take_turn(1) fails :too_large(2, _)
  expect ledger == before
}

fn Ledger.times(self) -> List<Int> { @turns.map(turn => turn.at) }

// A ledger with this many turns that each fill the long limit, at 0, 1,010, 2,020 and so on.
fn queue(size: Int, is_taken: Bool = true) -> Ledger {
  var ledger = sample()
  for _ in 0..size { _ = ledger.book(long(25), is_taken) }
  ledger
}

test "returning a turn moves the waiting scripts up" {
  var ledger = queue(4)
  ledger.give_back(2)
  expect ledger.times() == [0, 1010, 2020]
  ledger.give_back(1)
  expect ledger.times() == [notice, notice + 1010]
}

test "a turn that nobody is waiting for moves up only when it's taken" {
  var ledger = queue(3, is_taken: false)
  ledger.give_back(2)
  expect ledger.times() == [0, 2020]
  expect ledger.take_turn(3).at == 1010
}

test "a turn can be returned twice, but not before it's booked" {
  var ledger = queue(2)
  ledger.give_back(2)
  ledger.give_back(2)
  expect ledger.times() == [0]
  expect ledger.give_back(each(0, 3)) fails :unknown_turn(_)
}

test "the room that a late script leaves goes to the next in line" {
  var ledger = queue(2).at(10)
  expect ledger.rebook(1, long(25)).at == 10 + notice + 1010
  expect ledger.turns[0].at == 10 + notice
}

test "raising a limit moves the waiting scripts up" {
  var ledger = queue(3)
  ledger.set_limit("long", 50, 1000)
  expect ledger.times() == [0, notice, 1010]
}

test "a pause moves the later turns, and keeps their order" {
  var ledger = queue(3)
  ledger.pause(["long"], 1500)
  expect ledger.times() == [0, 1500, 2510]
  expect ledger.turns.map(turn => turn.cause) == [none, :pause("long"), :limit("long")]
}

test "a pause holds new requests under its own limits only" {
  var ledger = sample()
  ledger.pause(["long"], 500)
  expect ledger.book(short(1)).at == 0
  expect ledger.book(both(1)) is Turn { at: 500, cause: some(:pause("long")), .. }
  ledger.pause([], 700)
  expect ledger.book(short(1)).at == 700
  expect ledger.pause(["short", "x"], 900) fails :unknown_limit("x")
}

test "a pause outlasts a shorter one, a return and a change of its limit" {
  var ledger = queue(2)
  ledger.pause([], 5000)
  ledger.pause([], 10)
  ledger.give_back(1)
  ledger.set_limit("long", 100, 1000)
  expect ledger.times() == [5000]
  expect ledger.book(long(1)).at == 5000
}

// This is an open question in NOTES.md.
test "a pause of all the limits doesn't cover one that's added later" {
  var ledger = sample()
  ledger.pause([], 5000)
  ledger.set_limit("new", 1, 100)
  expect ledger.book(Request { ..short(1), limits: ["new"] }).at == 0
}

test "a small request that slipped in ahead doesn't push a large one back after a pause" {
  var ledger = sample()
  _ = ledger.book(long(25))
  expect ledger.book(both(10)).at == 1010
  _ = ledger.book(short(10), is_taken: true)
  expect ledger.book(short(1)).at == 110
  ledger.pause(["short"], 1000)
  expect ledger.times() == [0, 1010, 0, 1120]
}

test "a turn that a pause moves stays ahead of later ones under other limits" {
  var ledger = sample()
  _ = ledger.book(short(10))
  _ = ledger.book(both(10))
  _ = ledger.book(short(1))
  ledger.pause(["long"], 150)
  expect ledger.times() == [0, 150, 260]
}

test "the room that a paused turn leaves goes to a script under other limits" {
  var ledger = sample()
  _ = ledger.book(long(25), is_taken: true)
  _ = ledger.book(both(10), is_taken: true)
  _ = ledger.book(long(25), is_taken: true)
  ledger.pause(["short"], 5000)
  expect ledger.times() == [0, 5000, 1010]
}

test "a pause isn't blamed for a wait that would be as long without it" {
  var ledger = queue(1)
  ledger.pause([], 900)
  expect ledger.quote(both(1)) == Opening { at: 1010, cause: :limit("long") }
}

// The times of a turn at 0 and the one behind it, after a pause of the short limit.
fn times_after_pause(is_taken: Bool, now: Int, length: Span) -> List<Int> {
  var ledger = sample()
  _ = ledger.book(both(10), is_taken)
  _ = ledger.book(both(1))
  ledger = ledger.at(now)
  ledger.pause(["short"], length)
  ledger.times()
}

test times_after_pause {
  false, 0, 50  => [50, 160]
  false, 9, 50  => [59, 169]
  false, 2, 1   => [3, 113]  // The pause is shorter than the grace that's left.
  false, 10, 50 => [0, 110]  // The turn has been missed.
  true, 2, 50   => [0, 110]
}

test "a due turn that a pause has moved has its id and its whole grace" {
  var ledger = queue(2, is_taken: false).at(9)
  ledger.pause([], 91)
  var punctual = ledger.at(109), late = ledger.at(110)
  expect punctual.take_turn(1)
    == Turn { id: 1, request: long(25), at: 100, cause: :pause("long"), is_taken: true }
  expect late.take_turn(1).at == 2120
}

test "a due turn that one pause leaves alone is still in booking order at the next" {
  var ledger = sample()
  _ = ledger.book(both(10))
  ledger.pause(["long"], 200)
  expect ledger.book(short(1)).at == 0
  ledger.pause(["long"], 300)
  expect ledger.times() == [300, 0]
  ledger.pause(["short"], 300)
  expect ledger.times() == [300, 410]
}

// This is an open question in NOTES.md.
test "a due turn with no paused limit keeps its room, even from turns that booked before it" {
  var ledger = sample()
  _ = ledger.book(short(2), is_taken: true)
  _ = ledger.book(both(4))
  expect ledger.book(short(5)).at == 110
  _ = ledger.book(Request { ..short(2), grace: 500 })
  ledger.pause(["long"], 50)
  expect ledger.times() == [0, 50, 160, 0]
}
