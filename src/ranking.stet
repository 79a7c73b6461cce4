// Finds the nodes that are most like a given one.

import sorted
import ./blends { Blend }
import ./catalog { Catalog, NameError }
import ./counter { Counter }
import ./links { Hop }
import ./patterns { Pattern }
import ./rows { NodeId, Row, count_at, too_many }
import ./scores { Overflow, Overlap, exact }

pub data Scored { node: NodeId, score: F64 }

// The paths that one of a blend's patterns gives, from the node whose peers are wanted.
type Reach { pattern: Pattern, outward: List<Hop>, own: Int, shared: Row }

// Returns the best of the nodes that share a path with `node`, in order.
pub fn best_peers(
  catalog: Catalog,
  edit counter: Counter,
  blend: Blend,
  node: NodeId,
  limit: Size,
) -> List<Scored> fails NameError | Overflow {
  name = catalog.name(node)
  var reaches = List<Reach>(), candidates = Set<NodeId>()
  for part in blend.parts {
    outward = catalog.outward_hops(part.pattern)
    own = exact(counter.round_trips(outward, node), part.pattern, name, name)
    shared = counter.count_to_all(outward, node)
    for peer, _ in shared { candidates.add(peer) }
    reaches.push(Reach { pattern: part.pattern, outward, own, shared })
  }

  candidates.swap_remove(node)
  peers = candidates.into_list()
  by_part = reaches.map(reach => score_peers(catalog, edit counter, reach, name, peers))

  var scored = List<Scored>(), part_scores = List.filled(by_part.size, 0.0)
  for at, peer in peers {
    for part, scores in by_part { part_scores[part] = scores[at] }
    scored.push(Scored { node: peer, score: blends.mean(blend, part_scores) })
  }

  sorted.smallest(scored, limit, (a, b) => {
    a.score > b.score or (a.score == b.score and catalog.name(a.node) < catalog.name(b.node))
  })
}

// Returns each peer's PathSim by one pattern.
fn score_peers(
  catalog: Catalog,
  edit counter: Counter,
  reach: Reach,
  name: Str,
  peers: [NodeId],
) -> List<F64> fails Overflow {
  var scores = List<F64>(), overflowed = List<Str>()
  for peer in peers {
    peer_own = counter.round_trips(reach.outward, peer)
    if peer_own == too_many {
      overflowed.push(catalog.name(peer))
      continue
    }

    shared = exact(count_at(reach.shared, peer), reach.pattern, name, catalog.name(peer))
    scores.push(Overlap { shared, own: reach.own, peer_own: Int(peer_own) }.score())
  }

  // The peers' order depends on the network's history, and the failure mustn't.
  if overflowed.min() is some(first) {
    fail Overflow { pattern: reach.pattern, from: first, to: first }
  }

  scores
}
