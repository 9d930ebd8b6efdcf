type Small = Int where 0 <= it <= 12
data Block { from: Small, length: Small, height: Small }
type Blocks = List<Block> where it.size <= 8

fn height_at(blocks: [Block], time: Int) -> Int {
  blocks.filter(block => block.from <= time < block.from + block.length).sum(block => block.height)
}

fn highest(blocks: [Block], first: Int, last: Int) -> Int {
  var found = 0
  for time in first..=last { found = max(found, height_at(blocks, time)) }
  found
}

// Builds a timeline of `kept`, on which `removed` were added and taken away again.
fn timeline_of(kept: [Block], removed: [Block]) -> Timeline {
  var changes = List<Change>()
  for block in kept {
    changes.push(Change { at: block.from + block.length, by: -block.height })
    changes.push(Change { at: block.from, by: block.height })
  }

  var timeline = Timeline.of(changes)
  for block in removed {
    timeline.add(block.from, block.from + block.length, block.height)
  }

  for block in removed {
    timeline.add(block.from, block.from + block.length, -block.height)
  }

  timeline
}

test "the peak is the highest level at any time" (
  kept: Blocks,
  removed: Blocks,
  first: Small,
  length: Small,
) {
  last = first + length
  expect timeline_of(kept, removed).peak(first, last) == highest(kept, first, last)
}

test "the first gap is the one that trying each time finds" (
  kept: Blocks,
  removed: Blocks,
  wanted: Block,
) {
  var start: Int = wanted.from
  while highest(kept, start, start + wanted.length) > wanted.height { start += 1 }
  timeline = timeline_of(kept, removed)
  expect timeline.first_gap(wanted.from, wanted.length + 1, wanted.height) == start
}

test "a gap may be exactly as long as what goes in it" {
  var timeline = Timeline.of([])
  timeline.add(0, 10, 1)
  timeline.add(15, 20, 1)
  expect timeline.first_gap(0, 5, 0) == 10
  expect timeline.first_gap(0, 6, 0) == 20
  expect timeline.first_gap(0, 6, 1) == 0
}
