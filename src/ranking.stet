// Finds the nodes that are most like a given one, and the evidence for each.

import ./blends { Blend, Part, is_in_range, weighted_mean }
import ./catalog { Catalog, NameError }
import ./counter { Counter }
import ./evidence { Detail, Evidence, Pair, connectors_to_each }
import ./links { Hop, Links }
import ./paths { at_most_own, pattern_paths }
import ./patterns { Pattern }
import ./rows { NodeId, Row, count_at, too_many }
import ./scores { Overflow, Overlap, counts_fit, exact, part_score, true_overlap }
import ./selection { keep_first }
import ./sums { capped }

pub data Scored { node: NodeId, score: F64 }

// One of the best peers, with a piece of evidence for each of the blend's parts.
pub data Found { peer: Scored, evidence: List<Evidence> }

// The paths that one of a blend's patterns gives, from the node whose peers are wanted. They give
// the candidates and their scores, and then the counts in the evidence of those that are listed.
type Reach { pattern: Pattern, outward: List<Hop>, own: Int, shared: Row }

// Returns the best of the nodes that share a path with `node`, in order.
pub fn best_peers(
  catalog: Catalog,
  edit counter: Counter,
  blend: Blend,
  node: NodeId,
  limit: Size,
  detail: Detail,
) -> List<Found> fails NameError | Overflow {
  spec search = Search { catalog, links: old counter.links, blend, node }

  proved require catalog.covers(counter.links), catalog.has_id(node, blend.node_type())
  claim counter.has_same_setup(old counter)
  claim if not search.knows_relations() {
    fails
  } else if not search.can_score_all() {
    fails Overflow
  } else {
    succeeds and search.are_best(result.map(each => each.peer), limit)
  }

  claim if succeeds { search.have_evidence(result, blend.parts, detail) }

  (reaches, peers) = find_candidates(catalog, edit counter, blend, node)
  prove every peer in peers { catalog.has_id(peer, blend.node_type()) } by {
    search.candidate_type(peer)
  }

  var by_part = List<List<F64?>>()
  for at, reach in reaches {
    invariant counter.has_same_setup(old counter) and by_part.size == at
    invariant every part in 0..at {
      are_scores(by_part[part], search.links, reaches[part].outward, node, peers)
    }

    by_part.push(score_peers(catalog, edit counter, reach, node, peers))
  }

  var scored = blend_scores(blend, peers, by_part)
  prove every at, peer in peers { identical(scored[at].score, search.score(peer)) } by {
    prove identical(by_part.map(scores => scores[at]), search.part_scores(peer))
  }

  keep_best(catalog, edit scored, limit, proof_only(search))
  with_evidence(catalog, edit counter, reaches, node, scored, detail, proof_only(search))
}

fn with_evidence(
  catalog: Catalog,
  edit counter: Counter,
  reaches: [Reach],
  node: NodeId,
  best: [Scored],
  detail: Detail,
  search: ProofOnly<Search>,
) -> List<Found> {
  proved require identical(catalog, search.catalog) and identical(counter.links, search.links)
  proved require catalog.covers(counter.links) and node == search.node
  proved require search.are_reaches(reaches) and every peer in best { search.can_score(peer.node) }
  claim counter.has_same_setup(old counter) and identical(result.map(each => each.peer), best)
  claim search.have_evidence(result, search.blend.parts, detail)

  peers = best.map(peer => peer.node)
  var found = best.map(peer => Found { peer, evidence: [] })
  for done, reach in reaches {
    // Each reach gives every peer its evidence by one more of the blend's parts.
    invariant search.have_evidence(found, search.blend.parts[..done], detail)

    listed = connectors_to_each(catalog, edit counter, reach.outward, node, peers, detail)
    for at, connectors in take listed {
      overlap = reach.overlap(edit counter, proof_only(node), peers[at])
      found[at].evidence.push(Evidence { pattern: reach.pattern, overlap, connectors })
    }
  }

  found
}

// The counts that a peer was scored by. The counter has kept its own, so no path is followed again.
fn Reach.overlap(self, edit counter: Counter, node: ProofOnly<NodeId>, peer: NodeId) -> Overlap {
  proved require @is_from(counter.links, node)
  proved require counts_fit(counter.links, @outward, node, peer)
  claim counter.has_same_setup(old counter)
  claim result == true_overlap(counter.links, @outward, node, peer)

  peer_own = counter.own_count(@outward, peer)
  Overlap { shared: Int(count_at(@shared, peer)), own: @own, peer_own: Int(peer_own) }
}

// Keeps the highest scores, in order, and goes by name where they tie.
fn keep_best(catalog: Catalog, edit scored: List<Scored>, limit: Size, search: ProofOnly<Search>) {
  proved require identical(catalog, search.catalog)
  proved require scored.all_distinct(each => each.node)
  proved require every each in scored { search.is_right(each) }
  proved require every peer: NodeId {
    if search.is_candidate(peer) {
      any each in scored { each.node == peer }
    }
  }

  claim search.are_best(scored, limit)

  proof catalog.numbering(search.blend.node_type())
  keep_first(edit scored, limit, (a, b) => {
    a.score > b.score or (a.score == b.score and catalog.name(a.node) < catalog.name(b.node))
  })
}

// Returns each pattern's reach, and the other nodes that any of them gets to.
fn find_candidates(
  catalog: Catalog,
  edit counter: Counter,
  blend: Blend,
  node: NodeId,
) -> (List<Reach>, List<NodeId>) fails NameError | Overflow {
  spec search = Search { catalog, links: old counter.links, blend, node }

  claim counter.has_same_setup(old counter)
  claim if not search.knows_relations() {
    fails
  } else if not search.can_score(node) {
    fails Overflow
  } else {
    succeeds
  }

  claim if succeeds {
    (reaches, peers) = result
    search.are_reaches(reaches)
      and peers.all_distinct(peer => peer)
      and every peer: NodeId { peers.has(peer) == search.is_candidate(peer) }
  }

  name = catalog.name(node)
  var reaches = List<Reach>(), candidates = Set<NodeId>()
  for at, part in blend.parts {
    invariant counter.has_same_setup(old counter) and reaches.size == at
    invariant every i, reach in reaches {
      reach.is_from(search.links, node)
        and reach.pattern == blend.parts[i].pattern
        and reach.outward == catalog.hops_of(blend.parts[i].pattern)
    }

    invariant every peer: NodeId {
      candidates.has(peer) == any i in 0..at { search.shares(blend.parts[i].pattern, peer) }
    }

    outward = catalog.outward_hops(part.pattern)
    own = exact(counter.own_count(outward, node), part.pattern, name, name)
    shared = counter.count_to_all(outward, node)
    add_reached(edit candidates, shared)
    reaches.push(Reach { pattern: part.pattern, outward, own, shared })
  }

  candidates.swap_remove(node)
  (reaches, candidates.into_list())
}

fn add_reached(edit nodes: Set<NodeId>, row: Row) {
  claim every node: NodeId { nodes.has(node) == ((old nodes).has(node) or row.has(node)) }

  for node, _ in row { nodes.add(node) }
}

// Returns each peer's PathSim by one pattern, or none where the blend leaves the pattern out.
fn score_peers(
  catalog: Catalog,
  edit counter: Counter,
  reach: Reach,
  node: NodeId,
  peers: [NodeId],
) -> List<F64?> fails Overflow {
  spec links = old counter.links

  proved require reach.is_from(counter.links, node)
  claim counter.has_same_setup(old counter)
  claim succeeds == every peer in peers { counts_fit(links, reach.outward, node, peer) }
  claim if succeeds { are_scores(result, links, reach.outward, node, peers) }

  name = catalog.name(node)
  own_counts = counter.own_counts(reach.outward, peers)
  var scores = List<F64?>(), overflowed = List<Str>()
  for at, peer in peers {
    // Shared paths are at most the mean of each node's own, so only a peer's own can overflow here.
    invariant overflowed.is_empty()
      == every i in 0..at { counts_fit(links, reach.outward, node, peers[i]) }
    invariant if overflowed.is_empty() {
      are_scores(scores, links, reach.outward, node, peers[..at])
    }

    proof at_most_own(links, reach.outward, node, peer)
    peer_own = own_counts[at]
    if peer_own == too_many {
      overflowed.push(catalog.name(peer))
      continue
    }

    shared = exact(count_at(reach.shared, peer), reach.pattern, name, catalog.name(peer))
    scores.push(part_score(Overlap { shared, own: reach.own, peer_own: Int(peer_own) }))
  }

  // The peers' order depends on the network's history, and the failure mustn't.
  if overflowed.min() is some(first) {
    fail Overflow { pattern: reach.pattern, from: first, to: first }
  }

  scores
}

// `by_part` has a list for each of the blend's parts, with a score for each peer.
fn blend_scores(blend: Blend, peers: [NodeId], by_part: [List<F64?>]) -> List<Scored> {
  proved require every scores in by_part {
    scores.size == peers.size and every score in scores { is_in_range(score) }
  }

  claim result.size == peers.size
  claim every at, each in result {
    each.node == peers[at]
      and 0.0 <= each.score <= 1.0
      and identical(each.score, weighted_mean(blend, by_part.map(scores => scores[at])))
  }

  var scored = List<Scored>(), part_scores = List<F64?>.filled(by_part.size, none)
  for at, peer in peers {
    for part, scores in by_part { part_scores[part] = scores[at] }
    scored.push(Scored { node: peer, score: blends.mean(blend, part_scores) })
  }

  scored
}

// Claims use the definitions below, none of which reads the cache.

spec fn Reach.is_from(self, links: Links, node: NodeId) -> Bool {
  @own == pattern_paths(links, @outward, node, node)
    and @own <= Int.max_value()
    and every to: NodeId {
      count_at(@shared, to) == capped(pattern_paths(links, @outward, node, to))
    }
}

spec fn are_scores(
  scores: [F64?],
  links: Links,
  outward: [Hop],
  node: NodeId,
  peers: [NodeId],
) -> Bool {
  scores.size == peers.size and every at, peer in peers {
    counts_fit(links, outward, node, peer)
      and is_in_range(scores[at])
      and identical(scores[at], part_score(true_overlap(links, outward, node, peer)))
  }
}

// A search for one node's peers.
pub data Search { catalog: Catalog, links: Links, blend: Blend, node: NodeId }

pub spec fn Search.knows_relations(self) -> Bool {
  every part in @blend.parts { @catalog.has_relations(part.pattern) }
}

spec fn Search.are_reaches(self, reaches: [Reach]) -> Bool {
  reaches.size == @blend.parts.size and every at, reach in reaches {
    reach.is_from(@links, @node)
      and reach.pattern == @blend.parts[at].pattern
      and reach.outward == @catalog.hops_of(@blend.parts[at].pattern)
  }
}

spec fn Search.shares(self, pattern: Pattern, peer: NodeId) -> Bool {
  pattern_paths(@links, @catalog.hops_of(pattern), @node, peer) > 0
}

pub spec fn Search.is_candidate(self, peer: NodeId) -> Bool {
  peer != @node and any part in @blend.parts { @shares(part.pattern, peer) }
}

pub spec fn Search.can_score(self, peer: NodeId) -> Bool {
  every part in @blend.parts {
    counts_fit(@links, @catalog.hops_of(part.pattern), @node, peer)
  }
}

pub spec fn Search.can_score_all(self) -> Bool {
  @can_score(@node) and every peer: NodeId {
    if @is_candidate(peer) { @can_score(peer) }
  }
}

pub spec fn Search.part_scores(self, peer: NodeId) -> [F64?] {
  @blend.parts.map(
    part => part_score(true_overlap(@links, @catalog.hops_of(part.pattern), @node, peer))
  )
}

pub spec fn Search.score(self, peer: NodeId) -> F64 { weighted_mean(@blend, @part_scores(peer)) }

pub spec fn Search.is_right(self, peer: Scored) -> Bool {
  @is_candidate(peer.node)
    and @catalog.has_id(peer.node, @blend.node_type())
    and identical(peer.score, @score(peer.node))
    and 0.0 <= peer.score <= 1.0
}

pub spec fn Search.outranks(self, a: NodeId, b: NodeId) -> Bool {
  @score(a) > @score(b)
    or (@score(a) == @score(b) and @catalog.node_of(a).name < @catalog.node_of(b).name)
}

pub spec fn Search.are_best(self, best: [Scored], limit: Size) -> Bool {
  best.size <= limit
    and (every peer in best { @is_right(peer) })
    and (every j in 0..best.size {
      every i in 0..j { @outranks(best[i].node, best[j].node) }
    })
    and every other: NodeId {
      if @is_candidate(other) and not best.any(peer => peer.node == other) {
        best.size == limit and every peer in best { @outranks(peer.node, other) }
      }
    }
}

pub spec fn Search.have_evidence(self, found: [Found], parts: [Part], detail: Detail) -> Bool {
  every each in found {
    each.evidence.size == parts.size and every at, part in parts {
      @is_evidence(each.evidence[at], part.pattern, each.peer.node, detail)
    }
  }
}

pub spec fn Search.is_evidence(
  self,
  given: Evidence,
  pattern: Pattern,
  peer: NodeId,
  detail: Detail,
) -> Bool {
  outward = pattern.outward.map(step => @catalog.hop_of(step.relation, step.is_backward))
  pair = Pair { catalog: @catalog, links: @links, outward, from: @node, to: peer }
  given.pattern == pattern
    and given.overlap == true_overlap(@links, @catalog.hops_of(pattern), @node, peer)
    and pair.are_connectors(given.connectors, detail)
}

pub proof fn Search.candidate_type(self, peer: NodeId) {
  require @catalog.covers(@links), @knows_relations()
  claim if @is_candidate(peer) { @catalog.has_id(peer, @blend.node_type()) }

  prove every part in @blend.parts {
    if @shares(part.pattern, peer) { @catalog.has_id(peer, @blend.node_type()) }
  } by {
    @catalog.path_ends(@links, part.pattern, @node, peer)
  }
}
