// Finds items that play similar roles in a typed network, by counting the paths between them.

pub module

part src/network_proofs

import ./src/blends
import ./src/catalog { Catalog }
import ./src/counter { Counter }
import ./src/evidence { Pair, connectors_to_each }
import ./src/links { Hop, LinkId, is_set }
import ./src/merging { Merge }
import ./src/paths { at_most_own, own_if_shared, pattern_paths, same_both_ways }
import ./src/patterns
import ./src/ranking { Found, Search, best_peers }
import ./src/renumbering { Graph, same_counts }
import ./src/rows { Count, NodeId }
import ./src/scores { exact, part_score }
import ./src/totals { same_total, total }

pub type Node = catalog.Node
pub type Link = catalog.Link
pub type NameError = catalog.NameError
pub type Combine = merging.Combine
pub type LinkOverflow = merging.LinkOverflow
pub type Relation = patterns.Relation
pub type Step = patterns.Step
pub type Pattern = patterns.Pattern
pub type PatternError = patterns.PatternError
pub type Blend = blends.Blend
pub type BlendError = blends.BlendError
pub type Part = blends.Part
pub type Connector = evidence.Connector
pub type Detail = evidence.Detail
pub type Evidence = evidence.Evidence
pub type Example = evidence.Example
pub type Overflow = scores.Overflow
pub type Overlap = scores.Overlap
pub type PathCount = scores.PathCount

pub type LinkCount = Int where it >= 0

// A node that resembles the one that was asked about. It has evidence for each of a blend's parts.
pub data Peer { name: Text, score: F64, evidence: List<Evidence> }

// Queries edit a network, because they fill its cache. The cache never changes an answer.
pub type Network { catalog: Catalog, counter: Counter }
  // Every link joins nodes that were added, of the types that its relation asks for.
  claim @catalog.covers(@counter.links)

  // No query changes a name or a link, even if it fails.
  claim every pub method except [
    add_node,
    remove_node,
    merge_nodes,
    add_relation,
    set_link,
    remove_link,
  ] { @has_same_graph(old self) }

  // The cache stays within the limit that the network was made with.
  claim @counter.cache.counts_held() <= @counter.cache.limit
  claim every method { @counter.cache.limit == old @counter.cache.limit }

// `cache_limit` is the most counts that the cache may hold, apart from each node's own. It starts
// over when it's full.
pub fn Network.new(cache_limit: Size = 20_000_000) -> Network {
  claim every hop: Hop, from: NodeId, to: NodeId { result.counter.links.count(hop, from, to) == 0 }
  claim result.counter.cache.limit == cache_limit

  Network { catalog: Catalog.new(), counter: Counter(cache_limit) }
}

// Frees the cache's memory.
pub fn Network.clear_cache(edit self) {
  claim @has_same_graph(old self) and @counter.cache.counts_held() == 0

  @counter.clear_cache()
}

// Adds a node, unless it's already there.
pub fn Network.add_node(edit self, node_type: Str, name: Str) {
  claim @catalog.has_node(node_type, name)
  claim @catalog.extends(old @catalog) and identical(@counter, old @counter)

  @catalog.add_node(Node { node_type, name })
}

// Removes a node and its links.
pub fn Network.remove_node(edit self, node_type: Str, name: Str) fails NameError {
  claim succeeds == (old @catalog).has_node(node_type, name)
  claim if succeeds {
    @has_removed_only(old self, node_type, [name])
  } else {
    identical(self, old self)
  }

  // The links between the remaining nodes are as they were.
  claim every relation: Relation, from: Text, to: Text {
    if @can_link(relation, from, to) {
      @true_links(relation, from, to) == (old self).true_links(relation, from, to)
    }
  } by {
    spec link = @catalog.link_id(relation, from, to)
    prove @counter.links.count_of(link) == (old @counter.links).count_of(link)
  }

  node = @catalog.node_id(node_type, name)
  @remove_nodes([node])
  proof @catalog.remaining_names(old @catalog, [node])
}

// Moves the links of the other nodes to the kept one, and removes those nodes. Links that then have
// the same relation and ends become one, with the sum of their counts or else the largest.
pub fn Network.merge_nodes(
  edit self,
  node_type: Str,
  keep: Str,
  others: [Str],
  combine: Combine = :add,
) fails NameError | LinkOverflow {
  spec gone = others.filter(name => name != keep)

  claim if not merging.are_known(old @catalog, node_type, keep, others) {
    fails NameError
  } else {
    succeeds or fails LinkOverflow
  }

  claim if fails { identical(self, old self) }
  claim if succeeds { @has_removed_only(old self, node_type, gone) }
  claim every relation: Relation, from: Text, to: Text {
    if succeeds {
      @has_moved_link(old self, node_type, keep, others, relation, from, to)
    }
  }

  // Adding loses no link, and invents none.
  claim if combine is :add {
    every relation: Relation { @total_links(relation) == (old self).total_links(relation) }
  }

  merge = Merge(@catalog, node_type, keep, others, combine)
  counts = merge.new_counts(@counter.links)
  merging.check_fit(@catalog, counts)

  proof @catalog.numbering(node_type)
  proof @catalog.links_are_known(@counter.links)
  prove every node in merge.others { @catalog.has_id(node, node_type) }
  proof merge.by_names(@catalog, node_type, keep, others)
  prove every link, _ in counts {
    @catalog.can_link(link) and not merge.others.has(link.from) and not merge.others.has(link.to)
  }

  @remove_nodes(merge.others.keys())
  @set_links(counts)

  proof @catalog.remaining_names(old @catalog, merge.others.keys())
  proof @merged_links(old self, merge, counts, node_type, keep, others)
}

fn Network.set_links(edit self, counts: Map<LinkId, Count>) {
  proved require every link, _ in counts { @catalog.can_link(link) }
  claim identical(@catalog, old @catalog)
  claim every link: LinkId {
    @counter.links.count_of(link) == (counts.get(link) else (old @counter.links).count_of(link))
  }

  for link, count in counts {
    invariant every other: LinkId {
      is_done = counts.has(other) and not _rest.has(other)
      @counter.links.count_of(other)
        == if is_done { counts[other] } else { (old @counter.links).count_of(other) }
    }

    @counter.set_link(link.hop(), link.from, link.to, count)
  }
}

fn Network.remove_nodes(edit self, nodes: [NodeId]) {
  proved require nodes.all_distinct(node => node)
    and every node in nodes { @catalog.is_known(node) }
  claim @catalog.is_without(old @catalog, nodes)
  claim every link: LinkId {
    @counter.links.count_of(link)
      == if nodes.has(link.from) or nodes.has(link.to) {
        0
      } else {
        (old @counter.links).count_of(link)
      }
  }

  proof @catalog.links_are_known(@counter.links)
  touching = @counter.links.touching(nodes)
  for link in touching {
    invariant every other: LinkId {
      is_done = touching.has(other) and not _rest.has(other)
      @counter.links.count_of(other)
        == if is_done { 0 } else { (old @counter.links).count_of(other) }
    }

    @counter.set_link(link.hop(), link.from, link.to, 0)
  }

  for at, node in nodes {
    invariant @catalog.is_without(old @catalog, nodes[..at])

    @catalog.remove_node(node)
  }

  proof @catalog.covering(@counter.links)
}

// The names of a type's nodes, in the order of their bytes.
pub fn Network.nodes(self, node_type: Str) -> List<Text> {
  claim every name: Text { result.has(name) == @catalog.has_node(node_type, name) }
  claim result.is_sorted()

  var names = @catalog.names(node_type)
  names.sort()
  names
}

// Adds a kind of link from one node type to another, unless it's already there, and returns it.
pub fn Network.add_relation(edit self, name: Str, from: Str, to: Str) -> Relation fails NameError {
  claim fails == (old @catalog).is_name_taken(Relation { name, from, to })
  claim if succeeds {
    result == Relation { name, from, to } and @catalog.has_relation(result)
  }

  claim @catalog.extends(old @catalog) and identical(@counter, old @counter)

  relation = Relation { name, from, to }
  @catalog.add_relation(relation)
  relation
}

// The network's relations, in the order that they were added.
pub fn Network.relations(self) -> List<Relation> { @catalog.relation_list() }

// Makes a pattern from the node types that it visits, out and back, as in
// ["author", "paper", "author"]. Where several relations would do, use `Pattern.of` instead.
pub fn Network.pattern(self, node_types: [Str]) -> Pattern fails PatternError {
  claim if succeeds { patterns.visits(result, node_types) }

  patterns.through(@relations(), node_types)
}

// Sets how many links of a relation lead from one node to another, in place of any that did before.
// A path that could take any of n links counts as n paths.
pub fn Network.set_link(edit self, relation: Relation, from: Str, to: Str, count: LinkCount = 1)
    fails NameError {
  claim succeeds == @can_link(relation, from, to)
  claim if succeeds {
    @has_set_only(old self, relation, from, to, count)
  } else {
    identical(self, old self)
  }

  // The same holds by the names that a caller uses.
  claim every other: Relation, start: Text, end: Text {
    is_this_link = succeeds and other == relation and start == from and end == to
    if @can_link(other, start, end) {
      @true_links(other, start, end)
        == if is_this_link { count } else { (old self).true_links(other, start, end) }
    }
  }

  (hop, start, end) = @find_link(relation, from, to)
  @counter.set_link(hop, start, end, u64(count))
}

// Removes all the links of a relation from one node to another, if there are any.
pub fn Network.remove_link(edit self, relation: Relation, from: Str, to: Str) fails NameError {
  claim succeeds == @can_link(relation, from, to)
  claim if succeeds {
    @has_set_only(old self, relation, from, to, 0)
  } else {
    identical(self, old self)
  }

  @set_link(relation, from, to, 0)
}

pub fn Network.link_count(self, relation: Relation, from: Str, to: Str) -> Int fails NameError {
  claim succeeds == @can_link(relation, from, to)
  claim if succeeds { result == @true_links(relation, from, to) }

  (hop, start, end) = @find_link(relation, from, to)
  Int(@counter.links.count(hop, start, end))
}

// Lists a node's links, outward and inward, by the bytes of their relation's name, then of their
// from name, and then of their to name. A link from the node to itself is listed once.
pub fn Network.links(self, node_type: Str, name: Str) -> List<Link> fails NameError {
  var ids = @counter.links.touching([@catalog.node_id(node_type, name)]).into_list()
  ids.sort_by(id => @catalog.link_names(id))
  ids.map(id => @catalog.link(id, @counter.links.count_of(id)))
}

// Counts the paths that follow a pattern from one node to another. A path may revisit a node.
pub fn Network.count_paths(edit self, pattern: Pattern, from: Str, to: Str) -> Int
    fails NameError | Overflow {
  spec count = (old self).true_count(pattern, from, to)

  claim @has_same_graph(old self)
  claim if not @knows(pattern, from, to) {
    fails NameError
  } else if count > Int.max_value() {
    fails Overflow
  } else {
    succeeds and result == count
  }

  hops = @catalog.outward_hops(pattern)
  start = @catalog.node_id(pattern.node_type(), from)
  end = @catalog.node_id(pattern.node_type(), to)
  exact(@counter.count(hops, start, end), pattern, from, to)
}

// How alike two nodes are by PathSim, from 0 to 1. It's the same in both directions.
pub fn Network.likeness(edit self, pattern: Pattern, name: Str, peer: Str) -> F64
    fails NameError | Overflow {
  claim @has_same_graph(old self)
  claim succeeds == (@knows(pattern, name, peer) and @counts_fit(pattern, name, peer))
  claim if fails and @knows(pattern, name, peer) { fails Overflow }
  claim if succeeds {
    identical(result, @true_overlap(pattern, name, peer).score())
  }

  claim if succeeds { 0.0 <= result <= 1.0 }
  claim if succeeds { (result > 0.0) == (@true_count(pattern, name, peer) > 0) }

  proof @count_laws(pattern, name, peer)

  @overlap(pattern, name, peer).score()
}

// The weighted mean of two nodes' likeness by those of a blend's patterns by which each has paths
// of its own, or 0 if there are none. It's the same in both directions.
pub fn Network.blended_likeness(edit self, blend: Blend, name: Str, peer: Str) -> F64
    fails NameError | Overflow {
  claim @has_same_graph(old self)
  claim succeeds == @can_score(blend, name, peer)
  claim if fails and blend.parts.all(part => @knows(part.pattern, name, peer)) { fails Overflow }
  claim if succeeds {
    identical(result, @true_score(blend, name, peer)) and 0.0 <= result <= 1.0
  }

  // Missing data never drags a match down: if all that's known of both nodes agrees, they score 1.
  claim if succeeds and every part in blend.parts { not @differ(part.pattern, name, peer) } {
    shares = any part in blend.parts { @true_count(part.pattern, name, peer) > 0 }
    result == if shares { 1.0 } else { 0.0 }
  }

  spec expected = @part_scores(blend, name, peer)
  var found = List<F64?>()
  for at, part in blend.parts {
    invariant identical(found, expected[..at])
    invariant every score in found { blends.is_in_range(score) }
    invariant every done in blend.parts[..at] {
      @knows(done.pattern, name, peer) and @counts_fit(done.pattern, name, peer)
    }

    proof @count_laws(part.pattern, name, peer)
    found.push(part_score(@overlap(part.pattern, name, peer)))
  }

  prove every at, part in blend.parts {
    if not @differ(part.pattern, name, peer) {
      if @true_count(part.pattern, name, peer) > 0 { found[at] == 1.0 } else { found[at] is none }
    }
  } by {
    @count_laws(part.pattern, name, peer)
  }

  blends.mean(blend, found)
}

// The exact counts that two nodes' likeness comes from.
pub fn Network.overlap(edit self, pattern: Pattern, name: Str, peer: Str) -> Overlap
    fails NameError | Overflow {
  claim @has_same_graph(old self)
  claim if not @knows(pattern, name, peer) {
    fails NameError
  } else if not @counts_fit(pattern, name, peer) {
    fails Overflow
  } else {
    succeeds and result == @true_overlap(pattern, name, peer)
  }

  hops = @catalog.outward_hops(pattern)
  node_id = @catalog.node_id(pattern.node_type(), name)
  peer_id = @catalog.node_id(pattern.node_type(), peer)
  own = exact(@counter.own_count(hops, node_id), pattern, name, name)
  peer_own = exact(@counter.own_count(hops, peer_id), pattern, peer, peer)
  shared = exact(@counter.count(hops, node_id, peer_id), pattern, name, peer)
  Overlap { shared, own, peer_own }
}

// Finds the nodes that are most like the named one, best first, and by name where scores tie. It
// leaves out the node itself, and those that share no path with it.
pub fn Network.peers(
  edit self,
  pattern: Pattern,
  name: Str,
  limit: Size = 10,
  detail: Detail = Detail {},
) -> List<Peer> fails NameError | Overflow {
  spec blend = blends.single(pattern)

  claim @has_same_graph(old self)
  claim if not @knows(pattern, name, name) {
    fails
  } else if not @can_score_all(blend, name) {
    fails Overflow
  } else {
    succeeds and @are_best(result, blend, name, limit)
  }

  claim if succeeds { @have_evidence(result, blend.parts, name, detail) }

  // A blend of one pattern gives that pattern's own scores.
  claim if succeeds {
    every peer in result {
      peer.score == @true_overlap(pattern, name, peer.name).score()
    }
  }

  found = @blended_peers(blends.single(pattern), name, limit, detail)
  prove every peer in found {
    peer.score == @true_overlap(pattern, name, peer.name).score()
  } by {
    @single_score(pattern, name, peer.name)
  }

  found
}

// Does what `peers` does, by the scores of `blended_likeness`.
pub fn Network.blended_peers(
  edit self,
  blend: Blend,
  name: Str,
  limit: Size = 10,
  detail: Detail = Detail {},
) -> List<Peer> fails NameError | Overflow {
  claim @has_same_graph(old self)
  claim if not blend.parts.all(part => @knows(part.pattern, name, name)) {
    fails
  } else if not @can_score_all(blend, name) {
    fails Overflow
  } else {
    succeeds and @are_best(result, blend, name, limit)
  }

  claim if succeeds { @have_evidence(result, blend.parts, name, detail) }

  node = @catalog.node_id(blend.node_type(), name)
  proof @catalog.numbering(blend.node_type())
  proof @search_by_names(blend, name)
  @named(best_peers(@catalog, edit @counter, blend, node, limit, detail))
}

fn Network.named(self, take found: List<Found>) -> List<Peer> {
  claim result.size == (old found).size
  claim every at, each in old found {
    result[at].name == @catalog.node_of(each.peer.node).name
      and identical(result[at].score, each.peer.score)
      and identical(result[at].evidence, each.evidence)
  }

  var peers = List<Peer>()
  for each in take found {
    Found { peer, evidence } = take each
    peers.push(Peer { name: @catalog.name(peer.node), score: peer.score, evidence })
  }

  peers
}

// Gives the evidence for any two nodes, as `peers` does for those that it finds.
pub fn Network.explain(
  edit self,
  pattern: Pattern,
  name: Str,
  peer: Str,
  detail: Detail = Detail {},
) -> Evidence fails NameError | Overflow {
  claim @has_same_graph(old self)
  claim if not @knows(pattern, name, peer) {
    fails NameError
  } else if not @counts_fit(pattern, name, peer) {
    fails Overflow
  } else {
    succeeds and @is_evidence(result, pattern, name, peer, detail)
  }

  overlap = @overlap(pattern, name, peer)
  outward = @catalog.outward_hops(pattern)
  node_id = @catalog.node_id(pattern.node_type(), name)
  peer_id = @catalog.node_id(pattern.node_type(), peer)
  var found = connectors_to_each(@catalog, edit @counter, outward, node_id, [peer_id], detail)
  Evidence { pattern, overlap, connectors: found.remove(0) }
}

fn Network.find_link(self, relation: Relation, from: Str, to: Str) -> (Hop, NodeId, NodeId)
    fails NameError {
  hop = Hop { relation: @catalog.relation_id(relation), is_backward: false }
  (hop, @catalog.node_id(relation.from, from), @catalog.node_id(relation.to, to))
}

// Claims use the definitions below, none of which reads the cache.

pub spec fn Network.can_link(self, relation: Relation, from: Str, to: Str) -> Bool {
  @catalog.has_relation(relation)
    and @catalog.has_node(relation.from, from)
    and @catalog.has_node(relation.to, to)
}

// The number of links of a relation from one node to another.
pub spec fn Network.true_links(self, relation: Relation, from: Str, to: Str) -> Int {
  start = @catalog.id_of(relation.from, from)
  @counter.links.count(@catalog.hop_of(relation, false), start, @catalog.id_of(relation.to, to))
}

// The sum of the counts of all of a relation's links.
pub spec fn Network.total_links(self, relation: Relation) -> Int {
  total(@catalog.hop_of(relation, false).relation, link => @counter.links.count_of(link))
}

// This link has the count, and every name and every other link is as it was.
pub spec fn Network.has_set_only(
  self,
  earlier: Network,
  relation: Relation,
  from: Str,
  to: Str,
  count: Int,
) -> Bool {
  hop = @catalog.hop_of(relation, false)
  start = @catalog.id_of(relation.from, from)
  end = @catalog.id_of(relation.to, to)
  identical(@catalog, earlier.catalog)
    and is_set(@counter.links, earlier.counter.links, hop, start, end, count)
}

// These nodes have gone, and the other nodes and the relations are as they were.
pub spec fn Network.has_removed_only(self, earlier: Network, node_type: Str, names: [Str]) -> Bool {
  same_relations = identical(@relations(), earlier.relations())
  same_relations and every other_type: Text, name: Text {
    @catalog.has_node(other_type, name)
      == (earlier.catalog.has_node(other_type, name)
        and not (other_type == node_type and names.has(name)))
  }
}

// The earlier network's link is still there, with the kept name in place of the others. Its count
// is the same, or may be larger if it's now one of the kept node's.
pub spec fn Network.has_moved_link(
  self,
  earlier: Network,
  node_type: Str,
  keep: Str,
  others: [Str],
  relation: Relation,
  from: Str,
  to: Str,
) -> Bool {
  if not earlier.can_link(relation, from, to) { return true }
  from_kept = relation.from == node_type and (from == keep or others.has(from))
  to_kept = relation.to == node_type and (to == keep or others.has(to))
  start = if from_kept { keep } else { from }
  end = if to_kept { keep } else { to }
  growth = @true_links(relation, start, end) - earlier.true_links(relation, from, to)
  if from_kept or to_kept { growth >= 0 } else { growth == 0 }
}

// The number of paths that follow the pattern along today's links, however large it is.
pub spec fn Network.true_count(self, pattern: Pattern, from: Str, to: Str) -> Int {
  start = @catalog.id_of(pattern.node_type(), from)
  end = @catalog.id_of(pattern.node_type(), to)
  pattern_paths(@counter.links, @catalog.hops_of(pattern), start, end)
}

pub spec fn Network.knows(self, pattern: Pattern, name: Str, peer: Str) -> Bool {
  @catalog.has_relations(pattern)
    and @catalog.has_node(pattern.node_type(), name)
    and @catalog.has_node(pattern.node_type(), peer)
}

pub spec fn Network.counts_fit(self, pattern: Pattern, name: Str, peer: Str) -> Bool {
  @true_count(pattern, name, peer) <= Int.max_value()
    and @true_count(pattern, name, name) <= Int.max_value()
    and @true_count(pattern, peer, peer) <= Int.max_value()
}

// This means nothing unless the counts fit.
pub spec fn Network.true_overlap(self, pattern: Pattern, name: Str, peer: Str) -> Overlap {
  start = @catalog.id_of(pattern.node_type(), name)
  end = @catalog.id_of(pattern.node_type(), peer)
  scores.true_overlap(@counter.links, @catalog.hops_of(pattern), start, end)
}

pub spec fn Network.can_score(self, blend: Blend, name: Str, peer: Str) -> Bool {
  every part in blend.parts {
    @knows(part.pattern, name, peer) and @counts_fit(part.pattern, name, peer)
  }
}

pub spec fn Network.true_score(self, blend: Blend, name: Str, peer: Str) -> F64 {
  blends.weighted_mean(blend, @part_scores(blend, name, peer))
}

pub spec fn Network.part_scores(self, blend: Blend, name: Str, peer: Str) -> [F64?] {
  blend.parts.map(part => {
    overlap = @true_overlap(part.pattern, name, peer)
    if overlap.own > 0 and overlap.peer_own > 0 { some(overlap.score()) } else { none }
  })
}

// Both nodes have paths by the pattern, and they aren't a perfect match.
pub spec fn Network.differ(self, pattern: Pattern, name: Str, peer: Str) -> Bool {
  own = @true_count(pattern, name, name)
  peer_own = @true_count(pattern, peer, peer)
  own > 0 and peer_own > 0 and 2 * @true_count(pattern, name, peer) < own + peer_own
}

// Another node of the blend's type, which shares a path with the named one.
pub spec fn Network.is_candidate(self, blend: Blend, name: Str, peer: Str) -> Bool {
  peer != name
    and @catalog.has_node(blend.node_type(), peer)
    and any part in blend.parts { @true_count(part.pattern, name, peer) > 0 }
}

pub spec fn Network.can_score_all(self, blend: Blend, name: Str) -> Bool {
  @can_score(blend, name, name) and every peer: Text {
    if @is_candidate(blend, name, peer) { @can_score(blend, name, peer) }
  }
}

pub spec fn Network.are_best(self, peers: [Peer], blend: Blend, name: Str, limit: Size) -> Bool {
  are_right = every peer in peers {
    @is_candidate(blend, name, peer.name)
      and identical(peer.score, @true_score(blend, name, peer.name))
      and 0.0 <= peer.score <= 1.0
  }

  are_in_order = every later, peer in peers {
    every earlier in 0..later { outranks(peers[earlier], peer.score, peer.name) }
  }

  none_is_missed = every other: Text {
    if @is_candidate(blend, name, other) and not peers.any(peer => peer.name == other) {
      peers.size == limit
        and every peer in peers { outranks(peer, @true_score(blend, name, other), other) }
    }
  }

  peers.size <= limit and are_right and are_in_order and none_is_missed
}

pub spec fn outranks(peer: Peer, score: F64, name: Str) -> Bool {
  peer.score > score or (peer.score == score and peer.name < name)
}

// The lists differ at most in their evidence.
pub spec fn have_same_ranks(a: [Peer], b: [Peer]) -> Bool {
  a.size == b.size and every at in 0..a.size {
    a[at].name == b[at].name and identical(a[at].score, b[at].score)
  }
}

pub spec fn Network.have_evidence(
  self,
  peers: [Peer],
  parts: [Part],
  name: Str,
  detail: Detail,
) -> Bool {
  every peer in peers {
    peer.evidence.size == parts.size and every at, part in parts {
      @is_evidence(peer.evidence[at], part.pattern, name, peer.name, detail)
    }
  }
}

pub spec fn Network.is_evidence(
  self,
  given: Evidence,
  pattern: Pattern,
  name: Str,
  peer: Str,
  detail: Detail,
) -> Bool {
  given.pattern == pattern
    and given.overlap == @true_overlap(pattern, name, peer)
    and @are_connectors(given.connectors, pattern, name, peer, detail)
}

pub spec fn Network.are_connectors(
  self,
  listed: [Connector],
  pattern: Pattern,
  name: Str,
  peer: Str,
  detail: Detail,
) -> Bool {
  @pair(pattern, name, peer).are_connectors(listed, detail)
}

spec fn Network.pair(self, pattern: Pattern, name: Str, peer: Str) -> Pair {
  Pair {
    catalog: @catalog,
    links: @counter.links,
    outward: pattern.outward.map(step => @catalog.hop_of(step.relation, step.is_backward)),
    from: @catalog.id_of(pattern.node_type(), name),
    to: @catalog.id_of(pattern.node_type(), peer),
  }
}

// The networks have the same nodes, relations and links, whatever order they came in.
pub spec fn Network.matches(self, other: Network) -> Bool {
  same_nodes = every node_type: Text, name: Text {
    @catalog.has_node(node_type, name) == other.catalog.has_node(node_type, name)
  }

  same_relations = every relation: Relation {
    @catalog.has_relation(relation) == other.catalog.has_relation(relation)
  }

  same_links = every relation: Relation, from: Text, to: Text {
    if @can_link(relation, from, to) {
      @true_links(relation, from, to) == other.true_links(relation, from, to)
    }
  }

  same_nodes and same_relations and same_links
}

pub spec fn Network.has_same_graph(self, other: Network) -> Bool {
  identical(@catalog, other.catalog) and identical(@counter.links, other.counter.links)
}
