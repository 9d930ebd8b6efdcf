// The status view: what's left of each limit, who is waiting, and why.
import unicode
import ./durations
import ./ledger { Ledger }
import ./turns { Cause, Limit, Request, Turn }

// Shows the request's limits, or all of them if it names none, and how long it would have to wait.
pub fn show(ledger: Ledger, take request: Request) -> Text {
  if request.limits.is_empty() { request.limits = ledger.limits().map(limit => limit.name) }
  if request.limits.is_empty() { return "There are no limits yet.\n" }

  sections = [limit_table(ledger, request), turn_table(ledger, request), forecast(ledger, request)]
  sections.filter(section => not section.is_empty()).join("\n")
}

pub fn allowed_by(limit: Limit) -> Text { "{limit.amount} per {durations.show(limit.window)}" }

fn limit_table(ledger: Ledger, request: Request) -> Text {
  now = ledger.now
  var rows: List<List<Text>> = [["LIMIT", "ALLOWS", "USED", "BOOKED", "LEFT", "PAUSED FOR"]]
  for meter in ledger.meters {
    limit = meter.limit
    if not request.is_under(limit) { continue }

    var used: i128 = 0, booked: i128 = 0
    for turn in ledger.turns {
      if not turn.still_counts(limit, now) { continue }
      if turn.at <= now { used += turn.request.cost } else { booked += turn.request.cost }
    }

    left = meter.allowance(now, request.grace)
    paused = if limit.paused_until > now { durations.show(limit.paused_until - now) } else { "-" }
    rows.push([limit.name, allowed_by(limit), "{used}", "{booked}", "{left}", paused])
  }

  unicode.format_table(rows, [:left, :left, :right, :right, :right])
}

// Lists the turns that are still to come, and those that have come but haven't been taken.
fn turn_table(ledger: Ledger, request: Request) -> Text {
  var turns = ledger.turns.filter(turn => {
    (turn.at > ledger.now or not turn.is_taken)
      and turn.request.limits.any(name => request.limits.has(name))
  })

  if turns.is_empty() { return "" }

  turns.sort_by_int(turn => turn.at)
  var rows: List<List<Text>> = [["TURN", "COST", "LIMITS", "STATE", "STARTS IN", "HELD BY"]]
  for turn in turns { rows.push(turn_row(turn, ledger.now)) }
  unicode.format_table(rows, [:right, :right])
}

fn turn_row(turn: Turn, now: Int) -> List<Text> {
  is_to_come = turn.at > now
  [
    "{turn.id}",
    "{turn.request.cost}",
    turn.request.limits.join(","),
    state(turn, now),
    if is_to_come { durations.show(turn.at - now) } else { "-" },
    if is_to_come and turn.cause is some(cause) { describe(cause) } else { "-" },
  ]
}

fn state(turn: Turn, now: Int) -> Text {
  if turn.is_taken { return "waiting" }
  if now < turn.at { "booked" } else if now < turn.deadline() { "due" } else { "missed" }
}

fn forecast(ledger: Ledger, request: Request) -> Text {
  opening = ledger.quote(request)
  cause = opening.cause else return "A cost of {request.cost} could start now.\n"
  wait = durations.show(opening.at - ledger.now)
  "A cost of {request.cost} would wait {wait}, held by {describe(cause)}.\n"
}

fn describe(cause: Cause) -> Text {
  match cause {
    :limit(name) => name
    :pause(name) => "the pause of {name}"
  }
}
