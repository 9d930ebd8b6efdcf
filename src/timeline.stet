// A level that rises and falls over time, such as how much of a limit is in use.

// The level changes by `by` at the time `at`.
pub data Change { at: Int, by: Int }

pub spec fn level_of(changes: [Change], time: Int) -> Int {
  changes.sum(change => if change.at <= time { change.by } else { 0 })
}

pub spec fn final_level(changes: [Change]) -> Int { changes.sum(change => change.by) }

spec fn is_in_order(changes: [Change]) -> Bool {
  every j in 0..changes.size {
    every i in 0..j { changes[i].at <= changes[j].at }
  }
}

spec fn never_rises_after(changes: [Change], time: Int) -> Bool {
  every change in changes { change.at <= time or change.by <= 0 }
}

pub type Timeline { changes: List<Change>, last_rise: Int }
  claim is_in_order(@changes) and never_rises_after(@changes, @last_rise)
  claim final_level(@changes) == 0

pub spec fn Timeline.level(self, time: Int) -> Int { level_of(@changes, time) }

// Whether the level stays at or below the ceiling for this long.
pub spec fn Timeline.has_gap(self, start: Int, length: Int, ceiling: Int) -> Bool {
  every time: Int {
    if start <= time < start + length { @level(time) <= ceiling }
  }
}

pub fn Timeline.of(take changes: List<Change>) -> Timeline {
  proved require final_level(changes) == 0
  claim every time: Int { result.level(time) == level_of(old changes, time) }

  changes.sort_by_int(change => change.at)
  last_rise = changes.last_where(change => change.by > 0)?.at else Int.min_value()
  Timeline { changes, last_rise }
}

// Raises the level from `from` up to but not including `until`. A negative amount lowers it.
pub fn Timeline.add(edit self, from: Int, until: Int, amount: Int) {
  require from <= until
  claim every time: Int {
    @level(time) == (old self).level(time) + if from <= time < until { amount } else { 0 }
  }

  insert(edit @changes, edit @last_rise, Change { at: from, by: amount })
  insert(edit @changes, edit @last_rise, Change { at: until, by: -amount })
}

fn insert(edit changes: List<Change>, edit last_rise: Int, change: Change) {
  proved require is_in_order(changes) and never_rises_after(changes, last_rise)
  claim is_in_order(changes) and never_rises_after(changes, last_rise)
  claim final_level(changes) == final_level(old changes) + change.by
  claim every time: Int {
    level_of(changes, time)
      == level_of(old changes, time) + if change.at <= time { change.by } else { 0 }
  }

  first = changes.partition_point(other => other.at < change.at)
  end = changes.partition_point(other => other.at <= change.at)

  // Undoing a fall mustn't count as a rise, or later searches would have to go that far.
  if changes[first..end].find(Change { at: change.at, by: -change.by }) is some(offset) {
    _ = changes.remove(first + offset)
    return
  }

  changes.insert(end, change)
  if change.by > 0 { last_rise = max(last_rise, change.at) }
}

// The highest level from `first` to `last`, including both.
pub fn Timeline.peak(self, first: Int, last: Int) -> i128 {
  require first <= last
  claim every time in first..=last { @level(time) <= result }
  claim any time in first..=last { @level(time) == result }

  var level: i128 = 0, highest: i128? = none, since = first
  for index, change in @changes {
    invariant level == final_level(@changes[..index])
    invariant every time in first..since { highest is some(top) and @level(time) <= top }
    invariant first <= since <= last
    invariant if highest is some(top) {
      any time in first..since { @level(time) == top }
    }

    proof level_between(@changes, index, since, change.at)
    if change.at > last { return max(highest else level, level) }

    // Changes at the same time count as one, so the levels between them are never reached.
    if change.at > since {
      highest = max(highest else level, level)
      since = change.at
    }

    level += change.by
  }

  max(highest else level, level)
}

// The earliest time from `from` on at which the level stays at or below `ceiling` for `length`.
pub fn Timeline.first_gap(self, from: Int, length: Int, ceiling: Int) -> Int {
  require length > 0, ceiling >= 0
  claim result >= from and @has_gap(result, length, ceiling)
  claim every earlier in from..result { not @has_gap(earlier, length, ceiling) }

  var level: i128 = 0, start = from, since = from
  for index, change in @changes {
    invariant level == final_level(@changes[..index])
    invariant from <= start <= since < start + length
    invariant every time in start..since { @level(time) <= ceiling }

    // `start` only ever moves past times that are ruled out, which is why the result is the first.
    invariant every earlier in from..start { not @has_gap(earlier, length, ceiling) }

    // Changes at the same time count as one, so the levels between them are never reached.
    if change.at > since {
      proof level_between(@changes, index, since, change.at)
      if level > ceiling {
        prove every earlier in start..change.at { not @has_gap(earlier, length, ceiling) } by {
          prove @level(max(earlier, since)) > ceiling
        }

        start = change.at
      } else if change.at - start >= length {
        return start
      } else if change.at > @last_rise {
        proof only_falls(@changes, index, since)
        return start
      }

      since = change.at
    }

    level += change.by
  }

  start
}

// Between two changes, the level is the sum of those before.
proof fn level_between(changes: [Change], index: Int, since: Int, until: Int) {
  require 0 <= index <= changes.size
  require every change in changes[..index] { change.at <= since }
  require every change in changes[index..] { change.at >= until }
  claim every time in since..until { level_of(changes, time) == final_level(changes[..index]) }
}

// After the last rise, the level never gets above the sum of the changes so far.
proof fn only_falls(changes: [Change], index: Int, since: Int) {
  require 0 <= index <= changes.size
  require every change in changes[..index] { change.at <= since }
  require every change in changes[index..] { change.by <= 0 }
  claim every time: Int {
    if time >= since { level_of(changes, time) <= final_level(changes[..index]) }
  }
}
