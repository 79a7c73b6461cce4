// Checks that the cache speeds up a run of searches. Each is timed in turn with and without a
// cache, so a slow or busy machine affects both alike.

import alike { Network, Pattern }
import ./papers { bibliography, check_first, round_trip }

// Returns the time that a search takes, in microseconds.
fn time_search(edit network: Network, pattern: Pattern, name: Str) -> Int {
  start = Clock.monotonic()
  _ = network.peers(pattern, name)
  (Clock.monotonic() - start).micros()
}

// Searches for the first hundred nodes twice over. Returns false, and says why, if either round
// takes more than this percentage of the time that it takes without a cache.
fn is_within(edit cached: Network, edit uncached: Network, way_out: Str, percent: Int) -> Bool {
  pattern = round_trip(cached, way_out)
  for round in ["first", "second"] {
    var with_cache = 0, without = 0
    for number in 0..100 {
      name = "{way_out[..1]}{number}"
      with_cache += time_search(edit cached, pattern, name)
      without += time_search(edit uncached, pattern, name)
    }

    share = 100 * with_cache / without
    Console.print("{pattern}, {round} round: {share}% of the time without a cache")
    if share > percent { return false }
  }

  true
}

fn main() -> u8 {
  var cached = bibliography(), uncached = bibliography(Network(cache_limit: 0))
  var results = List<Bool>()
  for (way_out, peers) in [
    ("author-paper-term", "a2 0.913083, a3 0.909472, a6 0.899377"),
    ("author-paper-venue", "a3 0.636580, a82 0.593060, a2 0.591160"),
  ] {
    check_first(cached.peers(round_trip(cached, way_out), "a0"), peers)
    results.push(is_within(edit cached, edit uncached, way_out, 60))
    check_first(cached.peers(round_trip(cached, way_out), "a0"), peers)
  }

  if results.has(false) { 1 } else { 0 }
}
