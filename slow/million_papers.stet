// Prints README.md's times for a million papers. It takes the ways out to time as arguments.

import alike { Network }
import /test/papers { Sizes, bibliography }
import /test/timing { Cases }
import /test/ways_out { round_trip }

const sizes = Sizes { papers: 1_000_000, authors: 333_333, venues: 2_500, terms: 50_000 }

fn time_searches(take network: Network, way_out: Str) {
  pattern = round_trip(network, way_out)
  for round in ["first", "again"] {
    start = Clock.monotonic()
    _ = network.peers(pattern, "{way_out[..1]}1000")
    Console.print("{way_out}, {round}: {(Clock.monotonic() - start).ms()} ms")
  }
}

fn main() {
  network = bibliography(sizes: sizes)
  var cases = Cases()
  for way_out in Env.args().map(arg => "{arg}") {
    cases.run(way_out, 3m, () => time_searches(network, way_out))
  }
}
