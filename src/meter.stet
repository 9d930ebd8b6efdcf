// One limit, and how much of it is in use from the present on.
import ./promises { allows, are_within, load, share }
import ./timeline { Change, Timeline, final_level, level_of }
import ./turns { Cause, Limit, Request, Span, Turn }

pub type Meter { pub readonly limit: Limit, usage: Timeline }

// How much of the limit is in use in the window that ends at this time.
pub spec fn Meter.level(self, end: Int) -> Int { @usage.level(end) }

// Whether the meter shows just these turns, from `now` on.
pub spec fn Meter.tracks(self, turns: [Turn], now: Int) -> Bool {
  every end: Int {
    if end >= now { @level(end) == load(turns, @limit.name, @limit.window, end) }
  }
}

// Returns none if the turns don't fit in the limit.
pub fn Meter.of(take limit: Limit, turns: [Turn], now: Int) -> Meter? {
  claim if result is some(meter) {
    meter.limit == old limit and meter.tracks(turns, now) and are_within(turns, meter.limit, now)
  }

  claim if result is none { not are_within(turns, old limit, now) }

  // The turns that have begun are added up, so that a search doesn't have to pass each one's start.
  var changes = List<Change>(), begun = 0
  for index, turn in turns {
    invariant begun >= 0 and final_level(changes) + begun == 0
    invariant every end: Int {
      if end >= now {
        level_of(changes, end) + begun == load(turns[..index], limit.name, limit.window, end)
      }
    }

    if not turn.still_counts(limit, now) { continue }

    changes.push(Change { at: turn.counts_until(limit), by: -turn.request.cost })
    if turn.at > now {
      changes.push(Change { at: turn.at, by: turn.request.cost })
    } else {
      if turn.request.cost > limit.amount - begun { return none }
      begun += turn.request.cost
    }
  }

  changes.push(Change { at: now, by: begun })
  usage = Timeline.of(changes)
  if usage.peak(now, Int.max_value()) > limit.amount { return none }
  Meter { limit, usage }
}

pub fn Meter.add(edit self, turn: Turn) {
  claim @limit == old @limit
  claim every end: Int {
    @level(end) == (old self).level(end) + share(turn, @limit.name, @limit.window, end)
  }

  if turn.request.is_under(@limit) {
    @usage.add(turn.at, turn.counts_until(@limit), turn.request.cost)
  }
}

pub fn Meter.remove(edit self, turn: Turn) {
  claim @limit == old @limit
  claim every end: Int {
    @level(end) == (old self).level(end) - share(turn, @limit.name, @limit.window, end)
  }

  if turn.request.is_under(@limit) {
    @usage.add(turn.at, turn.counts_until(@limit), -turn.request.cost)
  }
}

// A pause that's already under way is never shortened.
pub fn Meter.pause(edit self, until: Int) { @limit.paused_until = max(@limit.paused_until, until) }

// The largest cost that this limit would let start at `now`.
pub fn Meter.allowance(self, now: Int, grace: Span) -> Int {
  if now < @limit.paused_until { return 0 }
  @limit.amount - Int(@usage.peak(now, now + grace + @limit.window - 1))
}

// The first time from `from` on at which this limit might allow the request. That's `from` itself
// only if it does allow it then.
pub fn Meter.next_chance(self, request: Request, from: Int, turns: ProofOnly<List<Turn>>) -> Int {
  proved require @tracks(turns, from)
  claim result >= from
  claim if result == from { allows(turns, @limit, request, from) }
  claim every earlier in from..result { not allows(turns, @limit, request, earlier) }

  if not request.is_under(@limit) { return from }
  gap = @usage.first_gap(from, request.span_under(@limit), @limit.amount - request.cost)
  max(gap, @limit.paused_until)
}

// What to blame, if this limit holds a request until then.
pub fn Meter.cause_of(self, chance: Int) -> Cause {
  if chance == @limit.paused_until { :pause(@limit.name) } else { :limit(@limit.name) }
}
