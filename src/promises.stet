// What the rules mean, in terms of a plain list of turns. The claims elsewhere are written in these
// terms, which call none of the program's own code.
import ./turns { Limit, Name, Request, Turn }

// The most that the turns could admit under the named limit in the window that ends at `end`,
// whenever in their grace periods their scripts start.
pub spec fn load(turns: [Turn], name: Name, window: Int, end: Int) -> Int {
  turns.sum(turn => share(turn, name, window, end))
}

pub spec fn share(turn: Turn, name: Name, window: Int, end: Int) -> Int {
  may_start_in_window = turn.at <= end and turn.at + turn.request.grace > end - window
  if turn.request.limits.has(name) and may_start_in_window { turn.request.cost } else { 0 }
}

// No window that ends at `now` or later can go over the limit.
pub spec fn are_within(turns: [Turn], limit: Limit, now: Int) -> Bool {
  every end: Int {
    if end >= now { load(turns, limit.name, limit.window, end) <= limit.amount }
  }
}

// Every window that a turn at this time could start in has room for its cost.
pub spec fn has_room(turns: [Turn], limit: Limit, request: Request, at: Int) -> Bool {
  not request.limits.has(limit.name) or every end: Int {
    if at <= end < at + request.grace + limit.window {
      load(turns, limit.name, limit.window, end) + request.cost <= limit.amount
    }
  }
}

pub spec fn is_paused(limit: Limit, request: Request, at: Int) -> Bool {
  request.limits.has(limit.name) and at < limit.paused_until
}

pub spec fn allows(turns: [Turn], limit: Limit, request: Request, at: Int) -> Bool {
  has_room(turns, limit, request, at) and not is_paused(limit, request, at)
}

// The harm that `load` is there to prevent. Say that each script starts at some time in its turn,
// or not at all. Then the costs that start in one window don't add up to more than the limit.
pub proof fn no_window_goes_over(runs: [(Turn, Int?)], limit: Limit, now: Int, end: Int) {
  require are_within(runs.map(run => run.0), limit, now),
    Int.min_value() <= now <= end <= Int.max_value()
  require every (turn, started) in runs {
    if started is some(time) { turn.at <= time < turn.at + turn.request.grace }
  }

  claim runs.sum(run => admitted(run.0, run.1, limit, end)) <= limit.amount

  prove load(runs.map(run => run.0), limit.name, limit.window, end)
    == runs.sum(run => share(run.0, limit.name, limit.window, end))
}

pub spec fn admitted(turn: Turn, started: Int?, limit: Limit, end: Int) -> Int {
  time = started else return 0
  is_counted = turn.request.limits.has(limit.name) and end - limit.window < time <= end
  if is_counted { turn.request.cost } else { 0 }
}
