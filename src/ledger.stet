// The rules for booking turns. Nothing here reads a clock or a file.
import ./meter { Meter }
import ./promises {
  all_allow, allows, are_within, cause_is_ignored, has_room, have_own_ids, is_as_early_as_allowed,
  is_needed, is_on_time, is_over, is_paused, keep_their_order, keep_their_pauses, keep_their_places,
  keeps_place, leave_no_room, load, share, staying, stays, wait_out_pauses, without_id,
}
import ./turns { Amount, Cause, Limit, Name, Request, Span, Turn, day }

// A waiting script finds out that its turn has moved by looking, so it needs this much notice.
pub const notice = 250

// All that has to be remembered between commands. The turns are in the order they were booked.
pub data Books { limits: List<Limit> = [], turns: List<Turn> = [], next_id: Int = 1 }

// The books, opened at the time `now`.
pub type Ledger {
  pub readonly now: Int,
  pub readonly meters: List<Meter>,
  pub readonly turns: List<Turn>,
  pub readonly next_id: Int,
}
  // The costs admitted in any window never add up to more than its limit.
  claim every meter in @meters { are_within(@turns, meter.limit, @now) }
  claim every meter in @meters { meter.tracks(@turns, @now) }

  // No command ends a pause early, or leaves a turn that could start during one.
  claim every pub method {
    @now == old @now and keep_their_pauses((old self).limits(), @limits())
  }
  claim every pub method {
    if @now >= 0 and wait_out_pauses(old @turns, (old self).limits(), @now) {
      wait_out_pauses(@turns, @limits(), @now)
    }
  }

  // Every command keeps the turns in booking order, and only a pause makes any of them later.
  claim every pub method { keep_their_order(old @turns, @turns, may_be_later: true) }
  claim every pub method except [pause] {
    keep_their_order(old @turns, @turns, may_be_later: false)
  }

  // A command that may have freed some room leaves none that a waiting script could use.
  claim every pub method except [book] {
    identical(self, old self) or leave_no_room(@turns, @turns.size, @limits(), @now + notice)
  }

  // No id is given out twice, or a script could take or return another's turn. `rebook` is passed
  // its id, so it has a claim of its own.
  claim every pub method { @next_id >= old @next_id }
  claim every pub method except [rebook] {
    if have_own_ids(old @turns, old @next_id) { have_own_ids(@turns, @next_id) }
  }

// Whether every limit would allow the request a turn at this time.
pub spec fn Ledger.allows(self, request: Request, at: Int) -> Bool {
  every meter in @meters { allows(@turns, meter.limit, request, at) }
}

pub spec fn Ledger.is_earliest(self, request: Request, from: Int, at: Int) -> Bool {
  at >= from
    and @allows(request, at)
    and every earlier in from..at { not @allows(request, earlier) }
}

// Whether all of the request's limits exist, and none is smaller than its cost.
pub spec fn Ledger.could_ever_fit(self, request: Request) -> Bool {
  (every name in request.limits {
    any meter in @meters { meter.limit.name == name }
  })
    and every meter in @meters {
      if request.limits.has(meter.limit.name) { request.cost <= meter.limit.amount }
    }
}

spec fn Ledger.has_room_for(self, turn: Turn) -> Bool {
  every meter in @meters { has_room(@turns, meter.limit, turn.request, turn.at) }
}

pub spec fn Ledger.has_limits_of(self, other: Ledger) -> Bool {
  @now == other.now
    and @meters.size == other.meters.size
    and every i in 0..@meters.size { @meters[i].limit == other.meters[i].limit }
}

// Whether the turn with this id has gone to the back of the line, with a time that's no later than
// the first that the others allowed, and has made none of them later.
pub spec fn Ledger.has_rebooked(
  self,
  before: Ledger,
  id: Int,
  request: Request,
  turn: Turn,
) -> Bool {
  others = without_id(before.turns, id)
  @turns.size == others.size + 1
    and only_moved_up(others, @turns[..others.size], @now)
    and @turns[others.size] == turn
    and turn == Turn { id, request, at: turn.at, cause: turn.cause, is_taken: true }
    and turn.at >= @now
    and every earlier in @now..turn.at { not all_allow(others, before.limits(), request, earlier) }
}

// Whether these are the same turns, and each is either untouched, or is a waiting script's that
// hadn't begun and is now no later.
pub spec fn only_moved_up(before: [Turn], after: [Turn], now: Int) -> Bool {
  after.size == before.size and every i in 0..before.size { is_moved_up(before[i], after[i], now) }
}

pub spec fn is_moved_up(before: Turn, after: Turn, now: Int) -> Bool {
  after == before
    or (before.is_taken
      and now + notice <= after.at <= before.at
      and after == Turn { ..before, at: after.at, cause: after.cause })
}

// A time at which a request could start, and the cause of the longest stretch of its wait.
pub data Opening { at: Int, cause: Cause? }

pub type Refusal =
  | unknown_limit(Name)
  | too_large(cost: Amount, limit: Limit)
  | overbooked(Limit)
  | unknown_turn(id: Int)
  | already_taken(id: Int)

// Forgets the turns that no longer count. Returns none if the rest don't fit in their limits.
pub fn Ledger.open(take books: Books, now: Int) -> Ledger? {
  // Nothing that could still count is forgotten.
  claim if result is some(ledger) {
    ledger.now == now and ledger.meters.map(meter => meter.limit) == (old books).limits
  }

  claim if result is some(ledger) {
    every turn in (old books).turns {
      every limit in (old books).limits {
        if turn.request.limits.has(limit.name)
            and turn.at + turn.request.grace + limit.window > now {
          ledger.turns.has(turn)
        }
      }
    }
  }

  // The turns that are kept stay in booking order.
  claim if result is some(ledger) {
    ledger.turns == (old books).turns.filter(turn => is_needed(turn, (old books).limits, now))
      and ledger.next_id == (old books).next_id
  }

  // Books whose turns fit are never taken for damaged.
  claim if every limit in (old books).limits { are_within((old books).turns, limit, now) } {
    result is not none
  }

  Books { limits, turns: all_turns, next_id } = take books
  var turns = all_turns, meters = List<Meter>()
  turns.retain(turn => is_remembered(turn, limits, now))
  for limit in limits { meters.push(try Meter.of(limit, turns, now)) }
  Ledger { now, meters, turns, next_id }
}

// A turn that nobody has taken is kept for a day, so that a late script can still ask for it.
fn is_remembered(turn: Turn, limits: [Limit], now: Int) -> Bool {
  claim result == is_needed(turn, limits, now)

  limits.any(limit => turn.still_counts(limit, now))
    or (not turn.is_taken and now < turn.deadline() + day)
}

// Whether books with these limits could have forgotten the turn by `now`. It was last seen at
// `seen_at`, and may have moved up since. Once its deadline has passed, the answer is always yes,
// in case its windows have been made longer.
pub fn may_have_forgotten(turn: Turn, seen_at: Int, limits: [Limit], now: Int) -> Bool {
  claim result
    == (is_over(turn, now) or any at in min(turn.at, seen_at + notice)..=turn.at {
      not is_needed(Turn { ..turn, at }, limits, now)
    })

  now >= turn.deadline()
    or not is_remembered(Turn { ..turn, at: min(turn.at, seen_at + notice) }, limits, now)
}

pub fn Ledger.close(take self) -> Books {
  claim result.limits == (old self).limits() and result.turns == (old self).turns
  claim result.next_id == (old self).next_id

  Books { limits: @limits(), turns: @turns, next_id: @next_id }
}

pub fn Ledger.limits(self) -> List<Limit> { @meters.map(meter => meter.limit) }

// Adds a limit or changes one. It can't be made too small for what has already been promised.
pub fn Ledger.set_limit(edit self, name: Name, amount: Amount, window: Span) {
  // Only that limit's numbers change, so it's still paused if it was.
  claim if succeeds {
    before = (old self).limits()
    @limits() == match before.find_where(limit => limit.name == name) {
      some(index) => before.with_item_at(index, Limit { ..before[index], amount, window })
      none => before + [Limit { name, amount, window }]
    }
  }

  // It's refused only if the turns wouldn't fit.
  claim succeeds == are_within(old @turns, Limit { name, amount, window }, @now)

  // Nobody's turn gets later, even if the limit is lowered.
  claim only_moved_up(old @turns, @turns, @now)
  claim if fails { identical(self, old self) }

  found = @find_meter(name)
  paused_until = if found is some(index) { @meters[index].limit.paused_until } else { 0 }
  limit = Limit { name, amount, window, paused_until }
  meter = Meter.of(limit, @turns, @now) else fail Refusal.overbooked(limit)
  if found is some(index) { @meters[index] = meter } else { @meters.push(meter) }
  @move_up()
}

// When the request would start, if it were booked now.
pub fn Ledger.quote(self, request: Request) -> Opening {
  claim succeeds == @could_ever_fit(request)
  claim if succeeds { @is_earliest(request, @now, result.at) }

  if @refusal(request) is some(reason) { fail reason }
  @first_opening(request, @now)
}

// Books the earliest turn that fits around all the others.
pub fn Ledger.book(edit self, request: Request, is_taken: Bool = false) -> Turn {
  // A request that could never fit is refused and books nothing, and no other is refused.
  claim succeeds == (old self).could_ever_fit(request)
  claim if fails { identical(self, old self) }

  // It gets the earliest turn, and no turn that's already booked moves.
  claim if succeeds {
    result.request == request and (old self).is_earliest(request, @now, result.at)
  }

  claim if succeeds { @turns == old @turns + [result] and @has_limits_of(old self) }

  claim if succeeds { result.id == old @next_id and result.is_taken == is_taken }

  turn = @append(@next_id, request, is_taken)
  @next_id += 1
  turn
}

// Takes a turn that was booked earlier. If it has been missed, it's booked again.
pub fn Ledger.take_turn(edit self, id: Int) -> Turn {
  // A turn that's on time keeps its place, and either way nobody else's turn gets later.
  claim match (old @turns).find_last_where(turn => turn.id == id) {
    some(index) if not (old @turns)[index].is_taken => {
      turn = (old @turns)[index]
      if is_on_time(turn, @now) {
        taken = (old @turns).with_item_at(index, Turn { ..turn, is_taken: true })
        succeeds and only_moved_up(taken, @turns, @now) and result == @turns[index]
      } else if (old self).could_ever_fit(turn.request) {
        succeeds and @has_rebooked(old self, id, turn.request, result)
      } else {
        fails
      }
    }
    else => fails
  }

  claim if fails { identical(self, old self) }
  claim @has_limits_of(old self)

  index = @find_turn(id) else fail Refusal.unknown_turn(id)
  if @turns[index].is_taken { fail Refusal.already_taken(id) }
  if @now >= @turns[index].deadline() { return @rebook(id, @turns[index].request) }

  @turns[index].is_taken = true
  @move_up()
  @turns[index]
}

// Replaces a turn that its script missed, and that may have been forgotten since, with a new one.
pub fn Ledger.rebook(edit self, id: Int, request: Request) -> Turn {
  claim succeeds == (old self).could_ever_fit(request)
  claim if succeeds { @has_rebooked(old self, id, request, result) }
  claim if id < @next_id and have_own_ids(old @turns, @next_id) { have_own_ids(@turns, @next_id) }
  claim if fails { identical(self, old self) }
  claim @has_limits_of(old self)

  if @refusal(request) is some(reason) { fail reason }
  if @find_turn(id) is some(index) { _ = @remove(index) }
  _ = @append(id, request, is_taken: true)
  @move_up()
  @turns[@turns.size - 1]
}

// Frees a turn that wasn't used. One that has already been returned or forgotten needs nothing.
pub fn Ledger.give_back(edit self, id: Int) {
  // Only the turn with that id is removed, and nobody's turn gets later.
  claim match (old @turns).find_last_where(turn => turn.id == id) {
    some(index) if 1 <= id < @next_id => only_moved_up((old @turns).without(index), @turns, @now)
    else => @turns == old @turns
  }

  claim @has_limits_of(old self)

  if not 1 <= id < @next_id { fail Refusal.unknown_turn(id) }
  index = @find_turn(id) else return
  _ = @remove(index)
  @move_up()
}

// Pauses the limits with these names, or all of them if there are no names, and moves the turns
// that are due or still to come out of the way.
pub fn Ledger.pause(edit self, names: [Name], length: Span) {
  claim succeeds == every name in names {
    any meter in old @meters { meter.limit.name == name }
  }

  claim if succeeds {
    every meter in @meters {
      if names.is_empty() or names.has(meter.limit.name) {
        meter.limit.paused_until >= @now + length
      }
    }
  }

  // It pauses no other limit, and none for longer, and changes nothing else about them.
  claim if succeeds {
    @limits() == (old self).limits().map(limit => {
      is_named = names.is_empty() or names.has(limit.name)
      if is_named {
        Limit { ..limit, paused_until: max(limit.paused_until, @now + length) }
      } else {
        limit
      }
    })
  }

  claim if fails { identical(self, old self) }

  // A turn that has been handed to its script may be in use, so it has to stay where it is.
  claim every turn in old @turns {
    if turn.is_taken and turn.at <= @now { @turns.has(turn) }
  }

  // No turn that's on time loses its place in line. A waiting script's may then move up.
  claim if succeeds {
    any placed: [Turn] {
      keep_their_places(old @turns, placed, @limits(), @now) and only_moved_up(placed, @turns, @now)
    }
  }

  if @unknown_name(names) is some(name) { fail Refusal.unknown_limit(name) }
  for edit meter in @meters {
    if names.is_empty() or names.has(meter.limit.name) { meter.pause(@now + length) }
  }

  @move_back()

  // Scripts under other limits can use the room that the paused turns have left.
  @move_up()
}

// Takes the turns that a pause may move off the books, and puts them back in the order they were
// booked, each no earlier than it was. Each returns to its own index, since a turn that stays this
// time may be moved by the next pause, and mustn't have got ahead of them.
fn Ledger.move_back(edit self) {
  claim @has_limits_of(old self) and @next_id == old @next_id
  claim keep_their_places(old @turns, @turns, @limits(), @now)

  spec before = @turns
  spec limits = @limits()
  size = @turns.size
  var lifted = Map<Int, Turn>()
  for index in reverse 0..size {
    invariant @has_limits_of(old self)
    invariant @turns == before[..index] + staying(before[index..], limits, @now)
    invariant every i in 0..size {
      lifted.get(i)
        == if i < index or stays(before[i], limits, @now) { none } else { some(before[i]) }
    }

    if @may_move_back(@turns[index]) { lifted[index] = @remove(index) }
  }

  for index in 0..size {
    invariant @has_limits_of(old self)
    invariant index <= @turns.size and @turns[index..] == staying(before[index..], limits, @now)
    invariant every i in 0..index {
      keeps_place(
        before[i],
        @turns[i],
        @turns[..i] + staying(before[i + 1..], limits, @now),
        limits,
        @now,
      )
    }

    turn = lifted.get(index) else continue
    opening = @first_opening(turn.request, max(turn.at, @now))
    @insert(index, Turn { ..turn, at: opening.at, cause: opening.cause else turn.cause })
  }
}

// A turn that's still to come may move even if none of its limits is paused, or one that had to
// move might be pushed behind it, though it was booked later.
fn Ledger.may_move_back(self, turn: Turn) -> Bool {
  claim result == not stays(turn, @limits(), @now)

  turn.at > @now or (turn.is_due(@now) and @is_paused(turn.request))
}

fn Ledger.is_paused(self, request: Request) -> Bool {
  @meters.any(meter => request.is_under(meter.limit) and @now < meter.limit.paused_until)
}

// Moves waiting scripts into any room that has come free, and offers it to them in the order they
// booked. A turn that nobody is waiting for stays where it is, or its script would miss it.
fn Ledger.move_up(edit self) {
  claim only_moved_up(old @turns, @turns, @now) and @has_limits_of(old self)
  claim @next_id == old @next_id
  claim if wait_out_pauses(old @turns, (old self).limits(), @now) {
    wait_out_pauses(@turns, @limits(), @now)
  }

  claim leave_no_room(@turns, @turns.size, @limits(), @now + notice)

  soonest = @now + notice
  loop {
    // A turn that moves leaves room behind, which may suit one that has already been tried.
    var has_moved = false
    for index in 0..@turns.size {
      invariant has_moved or leave_no_room(@turns, index, @limits(), soonest)

      if @turns[index].is_taken and @turns[index].at > soonest {
        spec before = @turns
        if @move_earlier(index, soonest) { has_moved = true }
        prove if not has_moved { leave_no_room(@turns, index, @limits(), soonest) } by {
          cause_is_ignored(before, @turns, index, @limits(), soonest)
        }
      }
    }

    if not has_moved { return }
  }
}

// Returns whether the turn moved.
fn Ledger.move_earlier(edit self, index: Int, soonest: Int) -> Bool {
  proved require 0 <= index < @turns.size and @now <= soonest <= @turns[index].at
  claim @has_limits_of(old self) and @next_id == old @next_id
  claim @turns.size == (old @turns).size and soonest <= @turns[index].at <= (old @turns)[index].at
  claim @turns == (old @turns).with_item_at(index, Turn {
    ..(old @turns)[index],
    at: @turns[index].at,
    cause: @turns[index].cause,
  })

  claim if @turns[index].at < (old @turns)[index].at {
    every limit in @limits() {
      not is_paused(limit, @turns[index].request, @turns[index].at)
    }
  }

  claim result == (@turns[index].at < (old @turns)[index].at)
  claim is_as_early_as_allowed(@turns, index, @limits(), soonest)

  turn = @remove(index)
  opening = @first_opening(turn.request, soonest)
  is_earlier = opening.at < turn.at
  @insert(index, Turn { ..turn, at: min(opening.at, turn.at), cause: opening.cause })
  is_earlier
}

fn Ledger.append(edit self, id: Int, request: Request, is_taken: Bool) -> Turn {
  claim succeeds == (old self).could_ever_fit(request)
  claim if fails { identical(self, old self) }
  claim if succeeds { result.id == id and result.is_taken == is_taken }
  claim @next_id == old @next_id
  claim if succeeds {
    result.request == request and (old self).is_earliest(request, @now, result.at)
  }

  claim if succeeds { @turns == old @turns + [result] and @has_limits_of(old self) }

  opening = @quote(request)
  turn = Turn { id, request, at: opening.at, cause: opening.cause, is_taken }
  @insert(@turns.size, turn)
  turn
}

// The first time from `from` on at which every one of the request's limits allows it.
fn Ledger.first_opening(self, request: Request, from: Int) -> Opening {
  proved require from >= @now
  claim @is_earliest(request, from, result.at)

  // Waiting for one limit may run into a busy time of another, so ask them until they all agree.
  var at = from, cause: Cause? = none, longest_delay = 0
  loop {
    invariant at >= from and every earlier in from..at { not @allows(request, earlier) }

    var next = at
    for meter in @meters {
      invariant next >= at and every earlier in at..next { not @allows(request, earlier) }

      chance = meter.next_chance(request, at, proof_only(@turns))
      next = max(next, chance)
      if chance - at > longest_delay {
        (cause, longest_delay) = (meter.cause_of(chance), chance - at)
      }
    }

    if next == at { return Opening { at, cause } }
    at = next
  }
}

// Why the request could never be admitted, however long it waited.
fn Ledger.refusal(self, request: Request) -> Refusal? {
  claim (result is none) == @could_ever_fit(request)

  if @unknown_name(request.limits) is some(name) { return :unknown_limit(name) }
  for meter in @meters {
    if request.is_under(meter.limit) and request.cost > meter.limit.amount {
      return :too_large(request.cost, meter.limit)
    }
  }

  none
}

fn Ledger.unknown_name(self, names: [Name]) -> Name? {
  names.first_where(name => @find_meter(name) is none)
}

fn Ledger.find_meter(self, name: Name) -> Int? {
  @meters.find_where(meter => meter.limit.name == name)
}

fn Ledger.find_turn(self, id: Int) -> Int? { @turns.find_last_where(turn => turn.id == id) }

fn Ledger.insert(edit self, index: Int, take turn: Turn) {
  proved require @has_room_for(turn)
  claim @turns == (old @turns)[..index] + [old turn] + (old @turns)[index..]
  claim @has_limits_of(old self) and @next_id == old @next_id

  for edit meter in @meters { meter.add(turn) }
  @turns.insert(index, turn)
}

fn Ledger.remove(edit self, index: Int) -> Turn {
  claim result == (old @turns)[index] and @turns == (old @turns).without(index)
  claim if result.at >= @now { @has_room_for(result) }
  claim @has_limits_of(old self) and @next_id == old @next_id

  turn = @turns.remove(index)
  for edit meter in @meters { meter.remove(turn) }
  turn
}
