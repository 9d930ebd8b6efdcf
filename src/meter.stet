// One limit, and how much of it is in use from the present on.
import ./timeline { Change, Timeline }
import ./turns { Cause, Limit, Request, Span, Turn }

pub type Meter { pub readonly limit: Limit, usage: Timeline }

// Returns none if the turns don't fit in the limit.
pub fn Meter.of(take limit: Limit, turns: [Turn], now: Int) -> Meter? {
  // The turns that have begun are added up, so that a search doesn't have to pass each one's start.
  var changes = List<Change>(), begun = 0
  for turn in turns {
    if not turn.still_counts(limit, now) { continue }

    changes.push(Change { at: turn.counts_until(limit), by: -turn.request.cost })
    if turn.at > now {
      changes.push(Change { at: turn.at, by: turn.request.cost })
    } else {
      if turn.request.cost > limit.amount - begun { return none }
      begun += turn.request.cost
    }
  }

  changes.push(Change { at: now, by: begun })
  usage = Timeline.of(changes)
  if usage.peak(now, Int.max_value()) > limit.amount { return none }
  Meter { limit, usage }
}

pub fn Meter.add(edit self, turn: Turn) {
  if turn.request.is_under(@limit) {
    @usage.add(turn.at, turn.counts_until(@limit), turn.request.cost)
  }
}

pub fn Meter.remove(edit self, turn: Turn) {
  if turn.request.is_under(@limit) {
    @usage.add(turn.at, turn.counts_until(@limit), -turn.request.cost)
  }
}

// A pause that's already under way is never shortened.
pub fn Meter.pause(edit self, until: Int) { @limit.paused_until = max(@limit.paused_until, until) }

// The largest cost that this limit would let start at `now`.
pub fn Meter.allowance(self, now: Int, grace: Span) -> Int {
  if now < @limit.paused_until { return 0 }
  @limit.amount - Int(@usage.peak(now, now + grace + @limit.window - 1))
}

// The first time from `from` on at which this limit might allow the request. That's `from` itself
// only if it does allow it then.
pub fn Meter.next_chance(self, request: Request, from: Int) -> Int {
  if not request.is_under(@limit) { return from }
  if from < @limit.paused_until { return @limit.paused_until }
  @usage.first_gap(from, request.span_under(@limit), @limit.amount - request.cost)
}

// What to blame, if this limit doesn't allow a request at that time.
pub fn Meter.cause_at(self, time: Int) -> Cause {
  if time < @limit.paused_until { :pause(@limit.name) } else { :limit(@limit.name) }
}
