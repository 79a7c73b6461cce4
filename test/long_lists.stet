// Checks that a whole ranking without connectors takes little longer than its top ten.

import alike { Blend, Detail, Network, Peer }
import ./checks { check, ranking }
import ./papers { bibliography }
import ./timing { Cases }
import ./ways_out { round_trip }

const everyone = 100_000
const no_connectors = Detail { connectors: 0 }
const long_way = "author-paper-venue-paper-author"

// Each piece of evidence is given as the shared paths, the node's own and the peer's own.
fn check_peer(peer: Peer, expected: Str) {
  counts = peer.evidence.map(each => {
    if not each.connectors.is_empty() { panic("no connectors were asked for") }
    (each.overlap.shared, each.overlap.own, each.overlap.peer_own)
  })

  check("{ranking([peer])} {counts}", expected)
}

fn rank_authors(take network: Network) {
  detail = Detail { connectors: 0, examples: 0 }
  peers = network.peers(round_trip(network, long_way), "a1000", everyone, detail)
  if peers.size != 17_988 { panic("there are {peers.size} peers") }
  check_peer(peers[0], "a1816 0.892966 [(214653, 222889, 257875)]")
  check_peer(peers[999], "a3624 0.817515 [(178867, 222889, 214698)]")
  check_peer(peers[17_987], "a18894 0.001669 [(186, 222889, 45)]")
}

fn rank_authors_by_a_blend(take network: Network) {
  blend = Blend.of([long_way, "author-paper-venue"].map(way => (round_trip(network, way), 1.0)))
  peers = network.blended_peers(blend, "a1000", everyone, no_connectors)
  if peers.size != 17_988 { panic("there are {peers.size} peers") }
  check(ranking(peers[..1]), "a1955 0.679376")
  check_peer(peers[17_987], "a18894 0.000834 [(186, 222889, 45), (0, 29, 1)]")
}

fn rank_papers(take network: Network) {
  peers = network.peers(round_trip(network, "paper-term-paper"), "p1000", everyone, no_connectors)
  if peers.size != 59_999 { panic("there are {peers.size} peers") }
  counts = peers.map(peer => peer.evidence[0].overlap)
  if counts.any(each => each.own != 17_113) { panic("p1000's own paths are wrong") }
  if counts.sum(each => each.shared) != 491_436_801 { panic("the shared paths are wrong") }
}

// These have narrow and wide middles, with and without hubs on the way.
const other_ways: List<Text> = [
  "author-paper-term",
  "author-paper-venue-paper",
  "author-paper-term-paper-venue",
  "author-paper-term-paper-author",
  "paper-venue-paper-author",
  "paper-term-paper-venue",
  "term-paper-venue-paper",
]

fn search(take network: Network, way_out: Str, limit: Size) {
  _ = network.peers(round_trip(network, way_out), "{way_out[..1]}100", limit, no_connectors)
}

// The limit goes by the top ten's time, which depends on the machine and the kind of build.
fn time_limit(network: Network, way_out: Str) -> Duration {
  start = Clock.monotonic()
  search(network, way_out, 10)
  (Clock.monotonic() - start) * 2 + 2s
}

fn main() -> u8 {
  network = bibliography()
  var cases = Cases()
  cases.run("every author", 8s, () => rank_authors(network))
  cases.run("every author by a blend", 8s, () => rank_authors_by_a_blend(network))
  cases.run("every paper", 8s, () => rank_papers(network))

  uncached = bibliography(Network(cache_limit: 0))
  for way_out in other_ways {
    limit = time_limit(network, way_out)
    cases.run(way_out, limit, () => search(network, way_out, everyone))
    cases.run("{way_out}, uncached", limit, () => search(uncached, way_out, everyone))
  }

  cases.exit_code()
}
