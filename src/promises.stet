// What the rules mean, in terms of a plain list of turns. The claims elsewhere are written in these
// terms, which call none of the program's own code.
import ./turns { Limit, Name, Request, Turn, day }

// The most that the turns could admit under the named limit in the window that ends at `end`,
// whenever in their grace periods their scripts start.
pub spec fn load(turns: [Turn], name: Name, window: Int, end: Int) -> Int {
  turns.sum(turn => share(turn, name, window, end))
}

pub spec fn share(turn: Turn, name: Name, window: Int, end: Int) -> Int {
  may_start_in_window = turn.at <= end and turn.at + turn.request.grace > end - window
  if turn.request.limits.has(name) and may_start_in_window { turn.request.cost } else { 0 }
}

// No window that ends at `now` or later can go over the limit.
pub spec fn are_within(turns: [Turn], limit: Limit, now: Int) -> Bool {
  every end: Int {
    if end >= now { load(turns, limit.name, limit.window, end) <= limit.amount }
  }
}

// Every window that a turn at this time could start in has room for its cost.
pub spec fn has_room(turns: [Turn], limit: Limit, request: Request, at: Int) -> Bool {
  not request.limits.has(limit.name) or every end: Int {
    if at <= end < at + request.grace + limit.window {
      load(turns, limit.name, limit.window, end) + request.cost <= limit.amount
    }
  }
}

pub spec fn is_paused(limit: Limit, request: Request, at: Int) -> Bool {
  request.limits.has(limit.name) and at < limit.paused_until
}

pub spec fn allows(turns: [Turn], limit: Limit, request: Request, at: Int) -> Bool {
  has_room(turns, limit, request, at) and not is_paused(limit, request, at)
}

// The harm that `load` is there to prevent. Say that each script starts at some time in its turn,
// or not at all. Then the costs that start in one window don't add up to more than the limit.
pub proof fn no_window_goes_over(runs: [(Turn, Int?)], limit: Limit, now: Int, end: Int) {
  require are_within(runs.map(run => run.0), limit, now),
    Int.min_value() <= now <= end <= Int.max_value()
  require every (turn, started) in runs {
    if started is some(time) { turn.at <= time < turn.at + turn.request.grace }
  }

  claim runs.sum(run => admitted(run.0, run.1, limit, end)) <= limit.amount

  prove load(runs.map(run => run.0), limit.name, limit.window, end)
    == runs.sum(run => share(run.0, limit.name, limit.window, end))
}

pub spec fn admitted(turn: Turn, started: Int?, limit: Limit, end: Int) -> Int {
  time = started else return 0
  is_counted = turn.request.limits.has(limit.name) and end - limit.window < time <= end
  if is_counted { turn.request.cost } else { 0 }
}

// Whether a pause has to leave the turn alone: its time has come, and it may be in use, has been
// missed, or is under no limit that's paused.
pub spec fn stays(turn: Turn, limits: [Limit], now: Int) -> Bool {
  turn.at <= now
    and (turn.is_taken
      or turn.at + turn.request.grace <= now
      or every limit in limits { not is_paused(limit, turn.request, now) })
}

pub spec fn staying(turns: [Turn], limits: [Limit], now: Int) -> [Turn] {
  turns.filter(turn => stays(turn, limits, now))
}

// Whether these are the same turns in the same order, and each has had to wait only for the pauses,
// the turns that were booked before it, and those that stay.
pub spec fn keep_their_places(before: [Turn], after: [Turn], limits: [Limit], now: Int) -> Bool {
  after.size == before.size and every i in 0..before.size {
    keeps_place(
      before[i],
      after[i],
      after[..i] + staying(before[i + 1..], limits, now),
      limits,
      now,
    )
  }
}

// Whether the turn stayed if it had to, and otherwise has the first time that the pauses and the
// turns `ahead` allow, but none earlier than it had.
pub spec fn keeps_place(
  before: Turn,
  after: Turn,
  ahead: [Turn],
  limits: [Limit],
  now: Int,
) -> Bool {
  if stays(before, limits, now) { return after == before }

  from = max(before.at, now)
  after == Turn { ..before, at: after.at, cause: after.cause }
    and after.at >= from
    and all_allow(ahead, limits, before.request, after.at)
    and every earlier in from..after.at { not all_allow(ahead, limits, before.request, earlier) }
}

pub spec fn all_allow(turns: [Turn], limits: [Limit], request: Request, at: Int) -> Bool {
  every limit in limits { allows(turns, limit, request, at) }
}

pub spec fn without_id(turns: [Turn], id: Int) -> [Turn] {
  index = turns.find_last_where(turn => turn.id == id) else return turns
  turns.without(index)
}

// Whether the turn's script can still come for it: it's yet to begin, or it's due.
pub spec fn is_on_time(turn: Turn, now: Int) -> Bool {
  now < turn.at or (not turn.is_taken and now < turn.at + turn.request.grace)
}

// The harm that `keep_their_places` is there to prevent. Whatever has been booked since, the first
// turn that's on time has to wait only until none of its limits is paused.
pub proof fn first_in_line_waits_only_for_the_pause(
  before: [Turn],
  after: [Turn],
  limits: [Limit],
  now: Int,
  first: Int,
  resumed: Int,
) {
  require every limit in limits { are_within(before, limit, now) }
  require keep_their_places(before, after, limits, now)
  require 0 <= first < before.size and is_on_time(before[first], now)
  require every turn in before[..first] { not is_on_time(turn, now) }
  require Int.min_value() <= now <= resumed <= Int.max_value() and resumed >= before[first].at
  require every limit in limits { not is_paused(limit, before[first].request, resumed) }
  claim after[first].at <= resumed

  turn = before[first]
  from = max(turn.at, now)
  ahead = before[..first] + staying(before[first + 1..], limits, now)
  prove after[..first] == before[..first]
  prove every other in ahead { other.at <= now }
  prove every limit in limits { has_room(ahead, limit, turn.request, resumed) } by {
    prove load(before, limit.name, limit.window, from) <= limit.amount
    prove before == before[..first] + [turn] + before[first + 1..]
    prove load(staying(before[first + 1..], limits, now), limit.name, limit.window, from)
      <= load(before[first + 1..], limit.name, limit.window, from)
    prove load(ahead, limit.name, limit.window, from) + share(turn, limit.name, limit.window, from)
      <= load(before, limit.name, limit.window, from)
    prove every end: Int {
      if end >= from {
        load(ahead, limit.name, limit.window, end) <= load(ahead, limit.name, limit.window, from)
      }
    }
  }
}

// Whether every limit is still there, and is paused for at least as long as it was.
pub spec fn keep_their_pauses(before: [Limit], after: [Limit]) -> Bool {
  after.size >= before.size and every i in 0..before.size {
    after[i].name == before[i].name and after[i].paused_until >= before[i].paused_until
  }
}

// Whether no turn that's on time could start while one of its limits is paused.
pub spec fn wait_out_pauses(turns: [Turn], limits: [Limit], now: Int) -> Bool {
  every turn in turns {
    if is_on_time(turn, now) {
      every limit in limits { not is_paused(limit, turn.request, max(turn.at, now)) }
    }
  }
}

// Whether the turns are in the same order, except that a new one has joined at the back, or one has
// left, or one has gone to the back.
pub spec fn keep_their_order(before: [Turn], after: [Turn], may_be_later: Bool) -> Bool {
  is_same_line(before, after, may_be_later)
    or (after.size > 0 and is_same_line(before, after[..after.size - 1], may_be_later))
    or any i in 0..before.size {
      is_same_line(before.without(i), after, may_be_later)
        or (after.size > 0
          and after[after.size - 1].id == before[i].id
          and is_same_line(before.without(i), after[..after.size - 1], may_be_later))
    }
}

pub spec fn is_same_line(before: [Turn], after: [Turn], may_be_later: Bool) -> Bool {
  after.size == before.size and every i in 0..before.size {
    after[i].id == before[i].id
      and after[i].request == before[i].request
      and (after[i].is_taken or not before[i].is_taken)
      and (may_be_later or after[i].at <= before[i].at)
  }
}

// Whether no two turns have the same id, and none has one that's yet to be given out.
pub spec fn have_own_ids(turns: [Turn], next_id: Int) -> Bool {
  every j in 0..turns.size {
    turns[j].id < next_id and every i in 0..j { turns[i].id != turns[j].id }
  }
}

// Whether none of the first `count` turns is a waiting script's that the other turns and the pauses
// would allow an earlier time, from `soonest` on.
pub spec fn leave_no_room(turns: [Turn], count: Int, limits: [Limit], soonest: Int) -> Bool {
  every i in 0..min(count, turns.size) { is_as_early_as_allowed(turns, i, limits, soonest) }
}

pub spec fn is_as_early_as_allowed(
  turns: [Turn],
  index: Int,
  limits: [Limit],
  soonest: Int,
) -> Bool {
  turn = turns.get(index) else return true
  not turn.is_taken or every earlier in soonest..turn.at {
    not all_allow(turns.without(index), limits, turn.request, earlier)
  }
}

// A turn takes up the same room whatever it says was holding it.
pub proof fn cause_is_ignored(
  before: [Turn],
  after: [Turn],
  index: Int,
  limits: [Limit],
  soonest: Int,
) {
  require 0 <= index < before.size and after.size == before.size
  require after == before.with_item_at(index, Turn { ..before[index], cause: after[index].cause })
  require leave_no_room(before, index, limits, soonest)
  claim leave_no_room(after, index, limits, soonest)

  prove every i in 0..index {
    every limit in limits {
      every end: Int {
        load(after.without(i), limit.name, limit.window, end)
          == load(before.without(i), limit.name, limit.window, end)
      }
    }
  }
}

// Whether the turn still counts against a limit, or its script may yet ask for it.
pub spec fn is_needed(turn: Turn, limits: [Limit], now: Int) -> Bool {
  deadline = turn.at + turn.request.grace
  (any limit in limits {
    turn.request.limits.has(limit.name) and now < deadline + limit.window
  }) or (not turn.is_taken and now < deadline + day)
}

pub spec fn is_over(turn: Turn, now: Int) -> Bool { turn.at + turn.request.grace <= now }

// The order in which turns that are saved at `now` are read back.
pub spec fn as_filed(turns: [Turn], now: Int) -> [Turn] {
  turns.filter(turn => is_over(turn, now)) + turns.filter(turn => not is_over(turn, now))
}

// That order does no harm. Every window has the load that it had, no turn is lost or doubled, and
// whenever the file is read, the turns that a script could still use are in booking order.
pub proof fn filing_is_harmless(
  turns: [Turn],
  saved_at: Int,
  read_at: Int,
  limit: Limit,
  end: Int,
) {
  require Int.min_value() <= saved_at <= read_at <= Int.max_value()

  spec filed = as_filed(turns, saved_at)
  claim load(filed, limit.name, limit.window, end) == load(turns, limit.name, limit.window, end)
  claim is_permutation(filed, turns)
  claim filed.filter(turn => not is_over(turn, read_at))
    == turns.filter(turn => not is_over(turn, read_at))

  history = turns.filter(turn => is_over(turn, saved_at))
  front = turns.filter(turn => not is_over(turn, saved_at))
  prove history.filter(turn => not is_over(turn, read_at)) == []
  prove front.filter(turn => not is_over(turn, read_at))
    == turns.filter(turn => not is_over(turn, read_at))
}
