// Compares the ledger with a slow model, which finds each turn's time by trying every tick, and
// forgets turns only when a longer window could otherwise bring them back.
import io
import system { FakeDisk }
import ./ledger { Books, Ledger }
import ./ledger_clock { Reading, Stamp }
import ./ledger_file { Saved }
import ./turns { Amount, Name, Request, Span, Turn }

with Fs, Disk, FileInfo, FileControl = FakeDisk.new()

const tick = 50
const move_notice = 250

type Quota = fast | slow
type Scope = only(Quota) | both
type Cost = Int where 1 <= it <= 5
type Ticks = Int where 1 <= it <= 12
type Allowance = Int where 1 <= it <= 10
type Id = Int where 1 <= it <= 6

type Step =
  | book(scope: Scope, cost: Cost, is_patient: Bool)
  | book_and_take(scope: Scope, cost: Cost)
  | take_turn(Id)
  | oversleep(Id)
  | give_back(Id)
  | set_limit(Quota, Allowance, half_window: Ticks)
  | pause(Scope, Ticks)
  | pass(Ticks)

type Steps = List<Step> where it.size <= 24

fn Scope.quotas(self) -> List<Quota> {
  if self is :only(quota) { [quota] } else { [:fast, :slow] }
}

fn Scope.names(self) -> List<Name> { @quotas().map(quota => "{quota.name}") }

data Entry { id: Int, scope: Scope, cost: Int, grace: Int, at: Int, is_taken: Bool }

fn Entry.request(self) -> Request {
  Request { cost: @cost, limits: @scope.names(), grace: @grace }
}

fn Entry.is_over(self, now: Int) -> Bool { now >= @at + @grace }

data Rule { amount: Amount, window: Span, paused_until: Int = 0 }

data Model {
  now: Int = 0,
  entries: List<Entry> = [],
  booked: Int = 0,
  rules: [Rule; 2] = [Rule { amount: 4, window: 200 }, Rule { amount: 7, window: 900 }],
}

fn Model.rule(self, quota: Quota) -> Rule { @rules[Int(quota)] }

// Whether the entry's script might start in the window that ends with the tick at `end`.
fn Entry.may_start_in(self, quota: Quota, window: Int, end: Int) -> Bool {
  @scope.quotas().has(quota) and @at <= end and @at + @grace > end - window
}

fn Model.load(self, quota: Quota, window: Int, end: Int) -> Int {
  @entries.sum(entry => if entry.may_start_in(quota, window, end) { entry.cost } else { 0 })
}

fn Model.is_too_large(self, scope: Scope, cost: Int) -> Bool {
  scope.quotas().any(quota => cost > @rule(quota).amount)
}

// A pause of any of a due turn's limits moves it with the turns still to come.
fn Entry.is_moved_by_pause(self, paused: Scope, now: Int) -> Bool {
  is_due = @at <= now < @at + @grace and not @is_taken
  @at > now or (is_due and paused.quotas().any(quota => @scope.quotas().has(quota)))
}

// Whether every window that the entry might start in would stay within its limit.
fn Model.allows(self, entry: Entry) -> Bool {
  for quota in entry.scope.quotas() {
    rule = @rule(quota)
    if entry.at < rule.paused_until { return false }
    for end in entry.at..entry.at + entry.grace + rule.window by tick {
      if @load(quota, rule.window, end) + entry.cost > rule.amount { return false }
    }
  }

  true
}

fn Model.place(edit self, index: Int, take entry: Entry, from: Int) {
  entry.at = from
  while not @allows(entry) { entry.at += tick }
  @entries.insert(index, entry)
}

fn Model.send_to_back(edit self, index: Int) {
  late = @entries.remove(index)
  @place(@entries.size, late, @now)
}

fn Model.move_up(edit self) {
  loop {
    before = copy @entries
    for index, entry in before {
      if entry.is_taken and entry.at > @now + move_notice {
        _ = @entries.remove(index)
        @place(index, entry, @now + move_notice)
      }
    }

    if @entries == before { return }
  }
}

fn book(
  edit model: Model,
  edit ledger: Ledger,
  scope: Scope,
  cost: Cost,
  grace: Int,
  is_taken: Bool,
) {
  request = Request { cost, limits: scope.names(), grace }
  if model.is_too_large(scope, cost) {
    expect ledger.book(request, is_taken) fails :too_large(_, _)
    return
  }

  turn = ledger.book(request, is_taken)
  model.booked += 1
  entry = Entry { id: model.booked, scope, cost, grace, at: 0, is_taken }
  model.place(model.entries.size, entry, model.now)
  expect_turn(model, entry.id, turn)
}

// A script goes by the turn that it's given, so that has to be the one that's on the books.
fn expect_turn(model: Model, id: Int, turn: Turn) {
  entry = model.entries.first_where(entry => entry.id == id) else panic("it was just placed")
  expect (turn.id, turn.at, turn.request, turn.is_taken)
    == (id, entry.at, entry.request(), entry.is_taken)
}

fn take_turn(edit model: Model, edit ledger: Ledger, id: Id) {
  index = model.entries.find_where(entry => entry.id == id and not entry.is_taken) else {
    expect ledger.take_turn(id) fails :unknown_turn(_) | :already_taken(_)
    return
  }

  entry = copy model.entries[index]
  if model.is_too_large(entry.scope, entry.cost) {
    expect ledger.take_turn(id) fails :too_large(_, _)
    return
  }

  model.entries[index].is_taken = true
  if entry.is_over(model.now) { model.send_to_back(index) }
  model.move_up()
  expect_turn(model, id, ledger.take_turn(id))
}

// A waiting script wakes too late for its turn, and asks for another with twice the grace.
fn oversleep(edit model: Model, edit ledger: Ledger, id: Id) {
  index = model.entries.find_where(entry => entry.id == id) else return
  entry = Entry { ..model.entries[index], grace: model.entries[index].grace * 2 }
  if not entry.is_taken or not model.entries[index].is_over(model.now) { return }
  if model.is_too_large(entry.scope, entry.cost) {
    expect ledger.rebook(id, entry.request()) fails :too_large(_, _)
    return
  }

  model.entries[index] = entry
  model.send_to_back(index)
  model.move_up()
  expect_turn(model, id, ledger.rebook(id, entry.request()))
}

fn give_back(edit model: Model, edit ledger: Ledger, id: Id) {
  if id > model.booked {
    expect ledger.give_back(id) fails :unknown_turn(_)
    return
  }

  ledger.give_back(id)
  model.entries.retain(entry => entry.id != id)
  model.move_up()
}

fn pause(edit model: Model, edit ledger: Ledger, scope: Scope, length: Int) {
  ledger.pause(scope.names(), length)
  for quota in scope.quotas() {
    edit rule = model.rules[Int(quota)]
    rule.paused_until = max(rule.paused_until, model.now + length)
  }

  now = model.now
  in_booking_order = copy model.entries
  model.entries.retain(entry => not entry.is_moved_by_pause(scope, now))
  for index, entry in in_booking_order {
    if entry.is_moved_by_pause(scope, now) { model.place(index, entry, entry.at) }
  }

  model.move_up()
}

fn set_limit(
  edit model: Model,
  edit ledger: Ledger,
  quota: Quota,
  amount: Allowance,
  window: Span,
) {
  // A turn that was taken is forgotten once it's out of the windows that its limits had until now.
  (now, rules) = (model.now, model.rules)
  model.entries.retain(entry => {
    not entry.is_taken
      or entry.scope.quotas().any(each => not entry.is_over(now - rules[Int(each)].window))
  })

  last_start = model.entries.map(entry => entry.at).max() else now
  for end in now..=max(now, last_start) by tick {
    if model.load(quota, window, end) > amount {
      expect ledger.set_limit("{quota.name}", amount, window) fails :overbooked(_)
      return
    }
  }

  model.rules[Int(quota)] = Rule { ..model.rule(quota), amount, window }
  model.move_up()
  ledger.set_limit("{quota.name}", amount, window)

  // Each command opens the ledger afresh, which forgets what a shorter window has let go of.
  ledger = opened(ledger.close(), now)
}

// What the next command would find, if this ledger were saved.
fn saved_and_loaded(take ledger: Ledger) -> Books {
  stamp = Stamp { time: ledger.now, reading: Reading { boot: "a", uptime: 0, date: 0 } }
  Fs.files["ledger"] = ledger_file.encode(Saved { stamp, books: ledger.close() })
  ledger_file.read_all(io.open("ledger")).books
}

fn opened(take books: Books, now: Int) -> Ledger {
  Ledger.open(books, now) else panic("the turns no longer fit")
}

fn compare(steps: [Step], uses_file: Bool) {
  var model = Model {}, ledger = opened(Books {}, 0)
  for quota in Quota.all {
    ledger.set_limit("{quota.name}", model.rule(quota).amount, model.rule(quota).window)
  }

  for step in steps {
    match step {
      :book(scope, cost, is_patient) => {
        book(edit model, edit ledger, scope, cost, if is_patient { 6 * tick } else { tick }, false)
      }
      :book_and_take(scope, cost) => book(edit model, edit ledger, scope, cost, tick, true)
      :take_turn(id) => take_turn(edit model, edit ledger, id)
      :oversleep(id) => oversleep(edit model, edit ledger, id)
      :give_back(id) => give_back(edit model, edit ledger, id)
      :set_limit(quota, amount, ticks) => {
        set_limit(edit model, edit ledger, quota, amount, ticks * 2 * tick)
      }
      :pause(scope, ticks) => pause(edit model, edit ledger, scope, ticks * tick)
      :pass(ticks) => {
        model.now += ticks * tick
        ledger = opened(ledger.close(), model.now)
      }
    }

    if uses_file { ledger = opened(saved_and_loaded(ledger), model.now) }

    open_turns = ledger.turns.filter(turn => turn.deadline() > model.now)
    open_entries = model.entries.filter(entry => not entry.is_over(model.now))
    expect open_turns.map(turn => (turn.id, turn.at, turn.is_taken))
      == open_entries.map(entry => (entry.id, entry.at, entry.is_taken))
    expect ledger.limits().map(limit => (limit.amount, limit.window, limit.paused_until))
      == model.rules.map(rule => (rule.amount, rule.window, rule.paused_until))
  }
}

test "the ledger agrees with a slow model" (steps: Steps) { compare(steps, uses_file: false) }

// The file puts the turns that are past their deadlines ahead of the rest, and the model doesn't.
test "the ledger agrees with the model when it's saved after each step" (steps: Steps) {
  compare(steps, uses_file: true)
}

test "a missed turn that the file has put first doesn't go first when it's booked again" {
  compare(
    steps: [
      :book_and_take(:only(:slow), 5),
      :book_and_take(:both, 4),
      :book(:only(:fast), 4, false),
      :pass(1),
      :pause(:both, 12),
      :take_turn(3),
      :pause(:only(:fast), 12),
      :give_back(1),
    ],
    uses_file: true,
  )
}
