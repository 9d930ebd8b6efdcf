// A level that rises and falls over time, such as how much of a limit is in use.

// The level changes by `by` at the time `at`.
pub data Change { at: Int, by: Int }

// The changes are in order of time, and the level never rises after `last_rise`.
pub type Timeline { changes: List<Change>, last_rise: Int }

pub fn Timeline.of(take changes: List<Change>) -> Timeline {
  changes.sort_by_int(change => change.at)
  last_rise = changes.last_where(change => change.by > 0)?.at else Int.min_value()
  Timeline { changes, last_rise }
}

// Raises the level from `from` up to but not including `until`. A negative amount lowers it.
pub fn Timeline.add(edit self, from: Int, until: Int, amount: Int) {
  @insert(Change { at: from, by: amount })
  @insert(Change { at: until, by: -amount })
}

fn Timeline.insert(edit self, change: Change) {
  first = @changes.partition_point(other => other.at < change.at)
  end = @changes.partition_point(other => other.at <= change.at)

  // Undoing a fall mustn't count as a rise, or later searches would have to go that far.
  if @changes[first..end].find(Change { at: change.at, by: -change.by }) is some(offset) {
    _ = @changes.remove(first + offset)
    return
  }

  @changes.insert(end, change)
  if change.by > 0 { @last_rise = max(@last_rise, change.at) }
}

// The highest level from `first` to `last`, including both.
pub fn Timeline.peak(self, first: Int, last: Int) -> i128 {
  require first <= last

  var level: i128 = 0, highest: i128? = none, since = first
  for change in @changes {
    if change.at > last { break }

    // Changes at the same time count as one, so the levels between them are never reached.
    if change.at > since {
      highest = max(highest else level, level)
      since = change.at
    }

    level += change.by
  }

  max(highest else level, level)
}

// The earliest time from `from` on at which the level stays at or below `ceiling` for `length`.
pub fn Timeline.first_gap(self, from: Int, length: Int, ceiling: Int) -> Int {
  require length > 0, ceiling >= 0

  var level: i128 = 0, start = from, since = from
  for change in @changes {
    if change.at > since {
      if level > ceiling {
        start = change.at
      } else if change.at - start >= length or change.at > @last_rise {
        break
      }

      since = change.at
    }

    level += change.by
  }

  start
}
