// Compares the ledger with a slow model, which never forgets a turn and finds each one's time by
// trying every tick.
import io
import system { FakeDisk }
import ./ledger { Books, Ledger }
import ./ledger_clock { Reading, Stamp }
import ./ledger_file { Saved }
import ./turns { Name, Request }

with Fs, Disk, FileInfo, FileControl = FakeDisk.new()

const tick = 50
const move_notice = 250

table Quota | amount: Int | window: Int {
  fast      | 4           | 200
  slow      | 7           | 900
}

type Scope = only(Quota) | both
type Cost = Int where 1 <= it <= 5
type Ticks = Int where 1 <= it <= 12
type Id = Int where 1 <= it <= 6

type Step =
  | book(scope: Scope, cost: Cost, is_patient: Bool)
  | book_and_take(scope: Scope, cost: Cost)
  | take_turn(Id)
  | give_back(Id)
  | pause(Scope, Ticks)
  | pass(Ticks)

type Steps = List<Step> where it.size <= 24

fn Scope.quotas(self) -> List<Quota> {
  if self is :only(quota) { [quota] } else { [:fast, :slow] }
}

fn Scope.names(self) -> List<Name> { @quotas().map(quota => "{quota.name}") }

data Entry { id: Int, scope: Scope, cost: Int, grace: Int, at: Int, is_taken: Bool }

data Model {
  now: Int = 0,
  entries: List<Entry> = [],
  booked: Int = 0,
  paused_until: [Int; 2] = [0, 0],
}

// Whether the entry's script might start in the window that ends with the tick at `end`.
fn Entry.may_start_in(self, quota: Quota, end: Int) -> Bool {
  @scope.quotas().has(quota) and @at <= end and @at + @grace > end - quota.window
}

// A pause of any of a due turn's limits moves it with the turns still to come.
fn Entry.is_moved_by_pause(self, paused: Scope, now: Int) -> Bool {
  is_due = @at <= now < @at + @grace and not @is_taken
  @at > now or (is_due and paused.quotas().any(quota => @scope.quotas().has(quota)))
}

// Whether every window that the entry might start in would stay within its limit.
fn Model.allows(self, entry: Entry) -> Bool {
  for quota in entry.scope.quotas() {
    if entry.at < @paused_until[Int(quota)] { return false }
    for end in entry.at..entry.at + entry.grace + quota.window by tick {
      others = @entries.sum(other => if other.may_start_in(quota, end) { other.cost } else { 0 })
      if others + entry.cost > quota.amount { return false }
    }
  }

  true
}

fn Model.place(edit self, index: Int, take entry: Entry, from: Int) {
  entry.at = from
  while not @allows(entry) { entry.at += tick }
  @entries.insert(index, entry)
}

fn Model.move_up(edit self) {
  loop {
    before = copy @entries
    for index, entry in before {
      if entry.is_taken and entry.at > @now + move_notice {
        _ = @entries.remove(index)
        @place(index, entry, @now + move_notice)
      }
    }

    if @entries == before { return }
  }
}

fn book(
  edit model: Model,
  edit ledger: Ledger,
  scope: Scope,
  cost: Cost,
  grace: Int,
  is_taken: Bool,
) {
  request = Request { cost, limits: scope.names(), grace }
  if scope.quotas().any(quota => cost > quota.amount) {
    expect ledger.book(request, is_taken) fails :too_large(_, _)
    return
  }

  _ = ledger.book(request, is_taken)
  model.booked += 1
  entry = Entry { id: model.booked, scope, cost, grace, at: 0, is_taken }
  model.place(model.entries.size, entry, model.now)
}

fn take_turn(edit model: Model, edit ledger: Ledger, id: Id) {
  index = model.entries.find_where(entry => entry.id == id and not entry.is_taken) else {
    expect ledger.take_turn(id) fails :unknown_turn(_) | :already_taken(_)
    return
  }

  _ = ledger.take_turn(id)
  model.entries[index].is_taken = true
  if model.now >= model.entries[index].at + model.entries[index].grace {
    late = model.entries.remove(index)
    model.place(model.entries.size, late, model.now)
  }

  model.move_up()
}

fn give_back(edit model: Model, edit ledger: Ledger, id: Id) {
  if id > model.booked {
    expect ledger.give_back(id) fails :unknown_turn(_)
    return
  }

  ledger.give_back(id)
  model.entries.retain(entry => entry.id != id)
  model.move_up()
}

fn pause(edit model: Model, edit ledger: Ledger, scope: Scope, length: Int) {
  ledger.pause(scope.names(), length)
  for quota in scope.quotas() {
    model.paused_until[Int(quota)] = max(model.paused_until[Int(quota)], model.now + length)
  }

  now = model.now
  in_booking_order = copy model.entries
  model.entries.retain(entry => not entry.is_moved_by_pause(scope, now))
  for index, entry in in_booking_order {
    if entry.is_moved_by_pause(scope, now) { model.place(index, entry, entry.at) }
  }

  model.move_up()
}

// What the next command would find, if this ledger were saved.
fn saved_and_loaded(take ledger: Ledger) -> Books {
  stamp = Stamp { time: ledger.now, reading: Reading { boot: "a", uptime: 0, date: 0 } }
  Fs.files["ledger"] = ledger_file.encode(Saved { stamp, books: ledger.close() })
  ledger_file.read_all(io.open("ledger")).books
}

fn opened(take books: Books, now: Int) -> Ledger {
  Ledger.open(books, now) else panic("the turns no longer fit")
}

fn compare(steps: [Step], uses_file: Bool) {
  var model = Model {}, ledger = opened(Books {}, 0)
  for quota in Quota.all { ledger.set_limit("{quota.name}", quota.amount, quota.window) }
  for step in steps {
    match step {
      :book(scope, cost, is_patient) => {
        book(edit model, edit ledger, scope, cost, if is_patient { 6 * tick } else { tick }, false)
      }
      :book_and_take(scope, cost) => book(edit model, edit ledger, scope, cost, tick, true)
      :take_turn(id) => take_turn(edit model, edit ledger, id)
      :give_back(id) => give_back(edit model, edit ledger, id)
      :pause(scope, ticks) => pause(edit model, edit ledger, scope, ticks * tick)
      :pass(ticks) => {
        model.now += ticks * tick
        ledger = opened(ledger.close(), model.now)
      }
    }

    if uses_file { ledger = opened(saved_and_loaded(ledger), model.now) }

    open_turns = ledger.turns.filter(turn => turn.deadline() > model.now)
    open_entries = model.entries.filter(entry => entry.at + entry.grace > model.now)
    expect open_turns.map(turn => (turn.id, turn.at, turn.is_taken))
      == open_entries.map(entry => (entry.id, entry.at, entry.is_taken))
  }
}

test "the ledger agrees with a slow model" (steps: Steps) { compare(steps, uses_file: false) }

// The file puts the turns that are past their deadlines ahead of the rest, and the model doesn't.
test "the ledger agrees with the model when it's saved after each step" (steps: Steps) {
  compare(steps, uses_file: true)
}

test "a missed turn that the file has put first doesn't go first when it's booked again" {
  compare(
    steps: [
      :book_and_take(:only(:slow), 5),
      :book_and_take(:both, 4),
      :book(:only(:fast), 4, false),
      :pass(1),
      :pause(:both, 12),
      :take_turn(3),
      :pause(:only(:fast), 12),
      :give_back(1),
    ],
    uses_file: true,
  )
}
