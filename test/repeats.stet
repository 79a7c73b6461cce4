// Checks that the cache speeds up a run of searches. Each is timed in turn with and without a
// cache, so a slow or loaded machine affects both alike.

import alike { Network, Pattern }
import ./checks { check_first }
import ./papers { bibliography }
import ./timing { Cases }
import ./ways_out { round_trip }

// Returns the time that a search takes, in microseconds.
fn time_search(edit network: Network, pattern: Pattern, name: Str) -> Int {
  start = Clock.monotonic()
  _ = network.peers(pattern, name)
  (Clock.monotonic() - start).micros()
}

// A bibliography with the default cache, and the same one with none.
type Rivals { cached: Network, uncached: Network }

// Searches twice over for this many nodes. The case fails if either round takes more than this
// percentage of the time that it takes without a cache.
fn Rivals.race(edit self, edit cases: Cases, way_out: Str, searches: Int, percent: Int) {
  pattern = round_trip(@cached, way_out)
  for round in ["first", "second"] {
    var with_cache = 0, without = 0
    for number in 0..searches {
      name = "{way_out[..1]}{number}"
      with_cache += time_search(edit @cached, pattern, name)
      without += time_search(edit @uncached, pattern, name)
    }

    share = 100 * with_cache / without
    Console.print("{pattern}, {round} round: {share}% of the time without a cache")
    if share > percent { cases.add_failure(way_out, "that's over {percent}%") }
  }
}

fn main() -> u8 {
  var rivals = Rivals { cached: bibliography(), uncached: bibliography(Network(cache_limit: 0)) }
  var cases = Cases()
  for (way_out, peers) in [
    ("author-paper-term", "a2 0.913083, a3 0.909472, a6 0.899377"),
    ("author-paper-venue", "a3 0.636580, a82 0.593060, a2 0.591160"),
  ] {
    pattern = round_trip(rivals.cached, way_out)
    check_first(rivals.cached.peers(pattern, "a0"), peers)
    rivals.race(edit cases, way_out, searches: 100, percent: 60)
    check_first(rivals.cached.peers(pattern, "a0"), peers)
  }

  // These searches have well-linked middle nodes in common too, from dozens to thousands of them.
  for way_out in ["term-paper-venue", "venue-paper-term", "term-paper-term"] {
    rivals.race(edit cases, way_out, searches: 30, percent: 70)
  }

  // Here the ways back from the middle nodes are short, or soon run together. The cache can't save
  // much, and filling it mustn't cost much.
  for way_out in [
    "venue-paper", "paper-term-paper", "paper-venue-paper", "paper-venue-paper-author",
    "paper-author-paper-term",
  ] {
    rivals.race(edit cases, way_out, searches: 20, percent: 200)
  }

  cases.exit_code()
}
