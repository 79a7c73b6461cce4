// The definitions that the network's claims use. None of them reads the cache.

part of alike

pub spec fn Network.can_link(self, relation: Relation, from: Str, to: Str) -> Bool {
  @catalog.has_relation(relation)
    and @catalog.has_node(relation.from, from)
    and @catalog.has_node(relation.to, to)
}

// The number of links of a relation from one node to another.
pub spec fn Network.true_links(self, relation: Relation, from: Str, to: Str) -> Int {
  start = @catalog.id_of(relation.from, from)
  @counter.links.count(@catalog.hop_of(relation, false), start, @catalog.id_of(relation.to, to))
}

// The sum of the counts of all of a relation's links.
pub spec fn Network.total_links(self, relation: Relation) -> Int {
  total(@catalog.hop_of(relation, false).relation, link => @counter.links.count_of(link))
}

// This link has the count, and every name and every other link is as it was.
pub spec fn Network.has_set_only(
  self,
  earlier: Network,
  relation: Relation,
  from: Str,
  to: Str,
  count: Int,
) -> Bool {
  hop = @catalog.hop_of(relation, false)
  start = @catalog.id_of(relation.from, from)
  end = @catalog.id_of(relation.to, to)
  identical(@catalog, earlier.catalog)
    and is_set(@counter.links, earlier.counter.links, hop, start, end, count)
}

// These nodes have gone, and the other nodes and the relations are as they were.
pub spec fn Network.has_removed_only(self, earlier: Network, node_type: Str, names: [Str]) -> Bool {
  same_relations = identical(@relations(), earlier.relations())
  same_relations and every other_type: Text, name: Text {
    @catalog.has_node(other_type, name)
      == (earlier.catalog.has_node(other_type, name)
        and not (other_type == node_type and names.has(name)))
  }
}

// The earlier network's link is still there, with the kept name in place of the others. Its count
// is the same, or may be larger if it's now one of the kept node's.
pub spec fn Network.has_moved_link(
  self,
  earlier: Network,
  node_type: Str,
  keep: Str,
  others: [Str],
  relation: Relation,
  from: Str,
  to: Str,
) -> Bool {
  if not earlier.can_link(relation, from, to) { return true }
  from_kept = relation.from == node_type and (from == keep or others.has(from))
  to_kept = relation.to == node_type and (to == keep or others.has(to))
  start = if from_kept { keep } else { from }
  end = if to_kept { keep } else { to }
  growth = @true_links(relation, start, end) - earlier.true_links(relation, from, to)
  if from_kept or to_kept { growth >= 0 } else { growth == 0 }
}

// The number of paths that follow the pattern along today's links, however large it is.
pub spec fn Network.true_count(self, pattern: Pattern, from: Str, to: Str) -> Int {
  start = @catalog.id_of(pattern.node_type(), from)
  end = @catalog.id_of(pattern.node_type(), to)
  pattern_paths(@counter.links, @catalog.hops_of(pattern), start, end)
}

pub spec fn Network.knows(self, pattern: Pattern, name: Str, peer: Str) -> Bool {
  @catalog.has_relations(pattern)
    and @catalog.has_node(pattern.node_type(), name)
    and @catalog.has_node(pattern.node_type(), peer)
}

pub spec fn Network.counts_fit(self, pattern: Pattern, name: Str, peer: Str) -> Bool {
  @true_count(pattern, name, peer) <= Int.max_value()
    and @true_count(pattern, name, name) <= Int.max_value()
    and @true_count(pattern, peer, peer) <= Int.max_value()
}

// This means nothing unless the counts fit.
pub spec fn Network.true_overlap(self, pattern: Pattern, name: Str, peer: Str) -> Overlap {
  start = @catalog.id_of(pattern.node_type(), name)
  end = @catalog.id_of(pattern.node_type(), peer)
  scores.true_overlap(@counter.links, @catalog.hops_of(pattern), start, end)
}

pub spec fn Network.can_score(self, blend: Blend, name: Str, peer: Str) -> Bool {
  every part in blend.parts {
    @knows(part.pattern, name, peer) and @counts_fit(part.pattern, name, peer)
  }
}

pub spec fn Network.true_score(self, blend: Blend, name: Str, peer: Str) -> F64 {
  blends.weighted_mean(blend, @part_scores(blend, name, peer))
}

pub spec fn Network.part_scores(self, blend: Blend, name: Str, peer: Str) -> [F64?] {
  blend.parts.map(part => {
    overlap = @true_overlap(part.pattern, name, peer)
    if overlap.own > 0 and overlap.peer_own > 0 { some(overlap.score()) } else { none }
  })
}

// Both nodes have paths by the pattern, and they aren't a perfect match.
pub spec fn Network.differ(self, pattern: Pattern, name: Str, peer: Str) -> Bool {
  own = @true_count(pattern, name, name)
  peer_own = @true_count(pattern, peer, peer)
  own > 0 and peer_own > 0 and 2 * @true_count(pattern, name, peer) < own + peer_own
}

// Another node of the blend's type, which shares a path with the named one.
pub spec fn Network.is_candidate(self, blend: Blend, name: Str, peer: Str) -> Bool {
  peer != name
    and @catalog.has_node(blend.node_type(), peer)
    and any part in blend.parts { @true_count(part.pattern, name, peer) > 0 }
}

pub spec fn Network.can_score_all(self, blend: Blend, name: Str) -> Bool {
  @can_score(blend, name, name) and every peer: Text {
    if @is_candidate(blend, name, peer) { @can_score(blend, name, peer) }
  }
}

pub spec fn Network.are_best(self, peers: [Peer], blend: Blend, name: Str, limit: Size) -> Bool {
  are_right = every peer in peers {
    @is_candidate(blend, name, peer.name)
      and identical(peer.score, @true_score(blend, name, peer.name))
      and 0.0 <= peer.score <= 1.0
  }

  are_in_order = every later, peer in peers {
    every earlier in 0..later { outranks(peers[earlier], peer.score, peer.name) }
  }

  none_is_missed = every other: Text {
    if @is_candidate(blend, name, other) and not peers.any(peer => peer.name == other) {
      peers.size == limit
        and every peer in peers { outranks(peer, @true_score(blend, name, other), other) }
    }
  }

  peers.size <= limit and are_right and are_in_order and none_is_missed
}

pub spec fn outranks(peer: Peer, score: F64, name: Str) -> Bool {
  peer.score > score or (peer.score == score and peer.name < name)
}

// The lists differ at most in their evidence.
pub spec fn have_same_ranks(a: [Peer], b: [Peer]) -> Bool {
  a.size == b.size and every at in 0..a.size {
    a[at].name == b[at].name and identical(a[at].score, b[at].score)
  }
}

pub spec fn Network.have_evidence(
  self,
  peers: [Peer],
  parts: [Part],
  name: Str,
  detail: Detail,
) -> Bool {
  every peer in peers {
    peer.evidence.size == parts.size and every at, part in parts {
      @is_evidence(peer.evidence[at], part.pattern, name, peer.name, detail)
    }
  }
}

pub spec fn Network.is_evidence(
  self,
  given: Evidence,
  pattern: Pattern,
  name: Str,
  peer: Str,
  detail: Detail,
) -> Bool {
  given.pattern == pattern
    and given.overlap == @true_overlap(pattern, name, peer)
    and @are_connectors(given.connectors, pattern, name, peer, detail)
}

pub spec fn Network.are_connectors(
  self,
  listed: [Connector],
  pattern: Pattern,
  name: Str,
  peer: Str,
  detail: Detail,
) -> Bool {
  @pair(pattern, name, peer).are_connectors(listed, detail)
}

spec fn Network.pair(self, pattern: Pattern, name: Str, peer: Str) -> Pair {
  Pair {
    catalog: @catalog,
    links: @counter.links,
    outward: pattern.outward.map(step => @catalog.hop_of(step.relation, step.is_backward)),
    from: @catalog.id_of(pattern.node_type(), name),
    to: @catalog.id_of(pattern.node_type(), peer),
  }
}

// The networks have the same nodes, relations and links, whatever order they came in.
pub spec fn Network.matches(self, other: Network) -> Bool {
  same_nodes = every node_type: Text, name: Text {
    @catalog.has_node(node_type, name) == other.catalog.has_node(node_type, name)
  }

  same_relations = every relation: Relation {
    @catalog.has_relation(relation) == other.catalog.has_relation(relation)
  }

  same_links = every relation: Relation, from: Text, to: Text {
    if @can_link(relation, from, to) {
      @true_links(relation, from, to) == other.true_links(relation, from, to)
    }
  }

  same_nodes and same_relations and same_links
}

pub spec fn Network.has_same_graph(self, other: Network) -> Bool {
  identical(@catalog, other.catalog) and identical(@counter.links, other.counter.links)
}
