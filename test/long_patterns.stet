// Checks that a search is quick when its way out passes through a few well-linked nodes, and then
// spreads again.

import alike { Blend, Network, Overlap }
import ./checks { check_first }
import ./papers { appears_in, bibliography, mentions, writes }
import ./timing { Cases }
import ./ways_out { round_trip }
import ./yardstick { Yardstick }

const long_way = "author-paper-venue-paper-author"

fn add_new_paper(edit network: Network) {
  network.add_node("paper", "new")
  network.set_link(writes, "a1000", "new")
  network.set_link(appears_in, "new", "v0")
  network.set_link(mentions, "new", "t0")
}

fn check_overlap(found: Overlap, expected: Overlap) {
  if found != expected { panic("the counts are {found}, and not {expected}") }
}

fn search_before_and_after_a_change(take network: Network) {
  pattern = round_trip(network, long_way)
  before = network.peers(pattern, "a1000")
  check_first(before, "a1816 0.892966, a1955 0.892086, a3991 0.891967")
  check_overlap(before[0].evidence[0].overlap, Overlap {
    shared: 214_653,
    own: 222_889,
    peer_own: 257_875,
  })

  add_new_paper(edit network)
  after = network.peers(pattern, "a1000")
  check_first(after, "a2716 0.925018, a1699 0.918672, a1724 0.915130")
  check_overlap(after[0].evidence[0].overlap, Overlap {
    shared: 288_873,
    own: 287_517,
    peer_own: 337_061,
  })
}

fn search_through_terms_to_venues(take network: Network) {
  peers = network.peers(round_trip(network, "paper-term-paper-venue"), "p1000")
  check_first(peers, "p13724 0.999587, p27751 0.999560, p843 0.999452")
  evidence = peers[0].evidence[0]
  check_overlap(evidence.overlap, Overlap {
    shared: 3_062_298,
    own: 3_109_139,
    peer_own: 3_017_990,
  })

  connector = evidence.connectors[0]
  if connector.node.name != "v0" or connector.paths != 335_216 { panic("a connector is wrong") }
}

fn search_by_a_blend(take network: Network) {
  blend = Blend.of([long_way, "author-paper-venue"].map(way => (round_trip(network, way), 1.0)))
  peers = network.blended_peers(blend, "a1000")
  check_first(peers, "a1955 0.679376, a2290 0.668114, a1816 0.662169")
}

// Each way out passes through venues, terms or both, and spreads again after them. Its limit is in
// yardsticks, and is about twice what it takes, but at most 14. That's about 10 s on a machine
// where the slowest, which takes 12, needs 9 s.
const other_ways: List<(Text, Int)> = [
  ("author-paper-venue-paper", 2),
  ("author-paper-venue-paper-term", 3),
  ("author-paper-venue-paper-term-paper", 14),
  ("author-paper-term-paper", 12),
  ("author-paper-term-paper-author", 14),
  ("author-paper-term-paper-venue", 12),
  ("paper-venue-paper-author", 1),
  ("paper-term-paper", 4),
  ("paper-term-paper-term", 7),
  ("paper-term-paper-venue-paper", 5),
  ("paper-author-paper-venue-paper", 14),
  ("term-paper-venue-paper-author", 5),
]

// A score that's worked out for one pair, from an empty cache, shares no work with other nodes'.
fn search_and_score_each_pair(take network: Network, way_out: Str) {
  pattern = round_trip(network, way_out)
  name = "{way_out[..1]}100"
  peers = network.peers(pattern, name, limit: 3)
  if peers.size != 3 { panic("some peers are missing") }

  network.clear_cache()
  for peer in peers {
    if peer.score != network.likeness(pattern, name, peer.name) { panic("a score is wrong") }
  }
}

fn main() -> u8 {
  network = bibliography()
  var cases = Cases()
  cases.run("two long searches", 6s, () => search_before_and_after_a_change(network))
  cases.run("terms to venues", 3s, () => search_through_terms_to_venues(network))
  cases.run("a blend", 3s, () => search_by_a_blend(network))

  yardstick = Yardstick()
  for (way_out, limit) in other_ways {
    cases.run_against(way_out, yardstick, limit, () => search_and_score_each_pair(network, way_out))
  }

  cases.exit_code()
}
