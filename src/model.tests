// Compares the ledger with a slow model, which never forgets a turn and finds each one's time by
// trying every tick.
import ./ledger { Books, Ledger }
import ./turns { Name, Request }

const tick = 50
const move_notice = 250

table Quota | amount: Int | window: Int {
  fast      | 4           | 200
  slow      | 7           | 900
}

type Scope = only(Quota) | both
type Cost = Int where 1 <= it <= 5
type Ticks = Int where 1 <= it <= 12
type Id = Int where 1 <= it <= 6

type Step =
  | book(scope: Scope, cost: Cost, is_patient: Bool)
  | book_and_take(scope: Scope, cost: Cost)
  | take_turn(Id)
  | give_back(Id)
  | pause(Scope, Ticks)
  | pass(Ticks)

type Steps = List<Step> where it.size <= 24

fn Scope.quotas(self) -> List<Quota> {
  if self is :only(quota) { [quota] } else { [:fast, :slow] }
}

fn Scope.names(self) -> List<Name> { @quotas().map(quota => "{quota.name}") }

data Entry { id: Int, scope: Scope, cost: Int, grace: Int, at: Int, is_taken: Bool }

data Model {
  now: Int = 0,
  entries: List<Entry> = [],
  booked: Int = 0,
  paused_until: [Int; 2] = [0, 0],
}

// Whether the entry's script might start in the window that ends with the tick at `end`.
fn Entry.may_start_in(self, quota: Quota, end: Int) -> Bool {
  @scope.quotas().has(quota) and @at <= end and @at + @grace > end - quota.window
}

// A pause of any of a due turn's limits moves it with the turns still to come.
fn Entry.is_moved_by_pause(self, paused: Scope, now: Int) -> Bool {
  is_due = @at <= now < @at + @grace and not @is_taken
  @at > now or (is_due and paused.quotas().any(quota => @scope.quotas().has(quota)))
}

// Whether every window that the entry might start in would stay within its limit.
fn Model.allows(self, entry: Entry) -> Bool {
  for quota in entry.scope.quotas() {
    if entry.at < @paused_until[Int(quota)] { return false }
    for end in entry.at..entry.at + entry.grace + quota.window by tick {
      others = @entries.sum(other => if other.may_start_in(quota, end) { other.cost } else { 0 })
      if others + entry.cost > quota.amount { return false }
    }
  }

  true
}

fn Model.place(edit self, index: Int, take entry: Entry, from: Int) {
  entry.at = from
  while not @allows(entry) { entry.at += tick }
  @entries.insert(index, entry)
}

fn Model.move_up(edit self) {
  loop {
    before = copy @entries
    for index, entry in before {
      if entry.is_taken and entry.at > @now + move_notice {
        _ = @entries.remove(index)
        @place(index, entry, @now + move_notice)
      }
    }

    if @entries == before { return }
  }
}

fn book(
  edit model: Model,
  edit ledger: Ledger,
  scope: Scope,
  cost: Cost,
  grace: Int,
  is_taken: Bool,
) {
  request = Request { cost, limits: scope.names(), grace }
  if scope.quotas().any(quota => cost > quota.amount) {
    expect ledger.book(request, is_taken) fails :too_large(_, _)
    return
  }

  _ = ledger.book(request, is_taken)
  model.booked += 1
  entry = Entry { id: model.booked, scope, cost, grace, at: 0, is_taken }
  model.place(model.entries.size, entry, model.now)
}

fn take_turn(edit model: Model, edit ledger: Ledger, id: Id) {
  index = model.entries.find_where(entry => entry.id == id and not entry.is_taken) else {
    expect ledger.take_turn(id) fails :unknown_turn(_) | :already_taken(_)
    return
  }

  _ = ledger.take_turn(id)
  model.entries[index].is_taken = true
  if model.now >= model.entries[index].at + model.entries[index].grace {
    late = model.entries.remove(index)
    model.place(model.entries.size, late, model.now)
  }

  model.move_up()
}

fn give_back(edit model: Model, edit ledger: Ledger, id: Id) {
  if id > model.booked {
    expect ledger.give_back(id) fails :unknown_turn(_)
    return
  }

  ledger.give_back(id)
  model.entries.retain(entry => entry.id != id)
  model.move_up()
}

fn pause(edit model: Model, edit ledger: Ledger, scope: Scope, length: Int) {
  ledger.pause(scope.names(), length)
  for quota in scope.quotas() {
    model.paused_until[Int(quota)] = max(model.paused_until[Int(quota)], model.now + length)
  }

  now = model.now
  in_booking_order = copy model.entries
  model.entries.retain(entry => not entry.is_moved_by_pause(scope, now))
  for index, entry in in_booking_order {
    if entry.is_moved_by_pause(scope, now) { model.place(index, entry, entry.at) }
  }

  model.move_up()
}

test "the ledger agrees with a slow model" (steps: Steps) {
  var model = Model {}, ledger = Ledger.open(Books {}, 0) else panic("there are no turns yet")
  for quota in Quota.all { ledger.set_limit("{quota.name}", quota.amount, quota.window) }
  for step in steps {
    match step {
      :book(scope, cost, is_patient) => {
        book(edit model, edit ledger, scope, cost, if is_patient { 6 * tick } else { tick }, false)
      }
      :book_and_take(scope, cost) => book(edit model, edit ledger, scope, cost, tick, true)
      :take_turn(id) => take_turn(edit model, edit ledger, id)
      :give_back(id) => give_back(edit model, edit ledger, id)
      :pause(scope, ticks) => pause(edit model, edit ledger, scope, ticks * tick)
      :pass(ticks) => {
        model.now += ticks * tick
        ledger = Ledger.open(ledger.close(), model.now) else panic("the turns no longer fit")
      }
    }

    open_turns = ledger.turns.filter(turn => turn.deadline() > model.now)
    open_entries = model.entries.filter(entry => entry.at + entry.grace > model.now)
    expect open_turns.map(turn => (turn.id, turn.at, turn.is_taken))
      == open_entries.map(entry => (entry.id, entry.at, entry.is_taken))
  }
}
