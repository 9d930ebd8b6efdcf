// Limits, requests and turns. All times are milliseconds on the ledger's own clock.

pub const day = 24 * 60 * 60 * 1000
pub const longest_span = 100 * 365 * day

pub type Span = Int where 1 <= it <= longest_span
pub type Amount = Int where it >= 1

pub type Name = Text where is_name(it), "has to be made of letters, digits and . _ - : /"

fn is_name(text: Str) -> Bool {
  not text.is_empty()
    and text.bytes.all(byte => byte.is_letter() or byte.is_digit() or "._-:/".has(byte))
}

// At most `amount` may be admitted in any stretch of time as long as `window`, and nothing at all
// before `paused_until`.
pub data Limit { name: Name, amount: Amount, window: Span, paused_until: Int = 0 }

// `grace` is how long the script has to start, once its turn has come.
pub data Request { cost: Amount, limits: List<Name>, grace: Span }

// Why a turn isn't any sooner.
pub type Cause = limit(Name) | pause(Name)

// A turn `is_taken` once a process is waiting for it, or has used it. Only one process ever can.
pub data Turn { id: Int, request: Request, at: Int, cause: Cause?, is_taken: Bool }

pub fn Request.is_under(self, limit: Limit) -> Bool { @limits.has(limit.name) }

// How long a turn counts against the limit. Its script may start at any time in the grace period,
// so the turn has to count for a whole window from the end of that.
pub fn Request.span_under(self, limit: Limit) -> Int { @grace + limit.window }

// The first time at which it's too late to start.
pub fn Turn.deadline(self) -> Int { @at + @request.grace }

// Whether its time has come, and its script can still take it.
pub fn Turn.is_due(self, now: Int) -> Bool { not @is_taken and @at <= now < @deadline() }

pub fn Turn.counts_until(self, limit: Limit) -> Int { @at + @request.span_under(limit) }

pub fn Turn.still_counts(self, limit: Limit, now: Int) -> Bool {
  @counts_until(limit) > now and @request.is_under(limit)
}

// A turn and the limits, as a script last saw them. `paused_until` is when the last pause of any of
// the turn's limits ends. That's only after its own time if the pause was reported too late to move
// it, when the turn had both come and been taken.
pub data Ticket { turn: Turn, limits: List<Limit>, paused_until: Int }

pub fn Ticket.of(take turn: Turn, limits: [Limit]) -> Ticket {
  claim result.turn == old turn
  claim every limit in limits {
    if result.turn.request.limits.has(limit.name) { result.paused_until >= limit.paused_until }
  }

  var paused_until = 0
  for limit in limits {
    if turn.request.is_under(limit) { paused_until = max(paused_until, limit.paused_until) }
  }

  Ticket { turn, limits, paused_until }
}

pub type Verdict = wait(until: Int) | go | missed

// What the process that has taken this turn should do. The ticket was up to date at `seen_at`. A
// turn may be moved until its time comes, so it has to have been seen since then.
pub fn Ticket.verdict(self, seen_at: Int, now: Int) -> Verdict {
  claim (result is :go)
    == (seen_at >= @turn.at
      and seen_at >= @paused_until
      and max(now, @paused_until) < @turn.at + @turn.request.grace)

  start = max(@turn.at, @paused_until)
  if max(start, now) >= @turn.deadline() { return :missed }
  if seen_at < start { :wait(start) } else { :go }
}
