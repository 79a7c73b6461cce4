// Measures how fast this machine and this kind of build are just now, by timing a fixed job. The
// job follows paths through plain maps, so it slows down as a search does. It uses none of the
// package's code, or a slower package would raise its own limits.

import random

const node_count = 60_000

pub type Yardstick { rows: Map<Int, Map<Int, Int>> }

pub fn Yardstick.new() -> Yardstick {
  var rng = random.new(1), rows = Map<Int, Map<Int, Int>>()
  for from in 0..node_count {
    for _ in 0..6 {
      rows.get_or_insert(from, Map()).increment(rng.below(node_count))
    }
  }

  Yardstick { rows }
}

// Returns the time that the job takes, which is 0.3 to 0.8 s in a development build.
pub fn Yardstick.measure(self) -> Duration {
  start = Clock.monotonic()
  for from in 0..100 {
    var row = Map.of_pairs([(from, 1)])
    for _ in 0..6 { row = @advance(row) }
    if row.is_empty() { panic("every node has links") }
  }

  Clock.monotonic() - start
}

fn Yardstick.advance(self, row: Map<Int, Int>) -> Map<Int, Int> {
  var next = Map<Int, Int>()
  for node, paths in row {
    for end, links in @rows[node] { next.get_or_insert(end, 0) += paths * links }
  }

  next
}
