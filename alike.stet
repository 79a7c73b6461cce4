// Finds items that play similar roles in a typed network, by counting the paths between them.
//
// This file has the network's public calls, each with its claims. The words that the claims use are
// defined in src/network_specs.stet.

pub module

part src/network_steps, src/network_specs, src/network_proofs

import ./src/blends
import ./src/catalog { Catalog }
import ./src/counter { Counter }
import ./src/evidence { Pair, connectors_to_each }
import ./src/links { Hop, LinkId, is_set }
import ./src/merging { Merge }
import ./src/paths { at_most_own, own_if_shared, pattern_paths, same_both_ways }
import ./src/patterns
import ./src/ranking { Found, Search, best_peers }
import ./src/renumbering { Graph, same_counts }
import ./src/rows { Count, NodeId }
import ./src/scores { exact, part_score }
import ./src/totals { same_total, total }

pub type Node = catalog.Node
pub type Link = catalog.Link
pub type NameError = catalog.NameError
pub type Combine = merging.Combine
pub type LinkOverflow = merging.LinkOverflow
pub type Relation = patterns.Relation
pub type Step = patterns.Step
pub type Pattern = patterns.Pattern
pub type PatternError = patterns.PatternError
pub type Blend = blends.Blend
pub type BlendError = blends.BlendError
pub type Part = blends.Part
pub type Connector = evidence.Connector
pub type Detail = evidence.Detail
pub type Evidence = evidence.Evidence
pub type Example = evidence.Example
pub type Overflow = scores.Overflow
pub type Overlap = scores.Overlap
pub type PathCount = scores.PathCount

pub type LinkCount = Int where it >= 0

// A node that resembles the one that was asked about. It has evidence for each of a blend's parts.
pub data Peer { name: Text, score: F64, evidence: List<Evidence> }

// Queries edit a network, because they fill its cache. The cache never changes an answer.
pub type Network { catalog: Catalog, counter: Counter }
  // Every link joins nodes that were added, of the types that its relation asks for.
  claim @catalog.covers(@counter.links)

  // No query changes a name or a link, even if it fails.
  claim every pub method except [
    add_node,
    remove_node,
    merge_nodes,
    add_relation,
    set_link,
    remove_link,
  ] { @has_same_graph(old self) }

  // The cache stays within the limit that the network was made with.
  claim @counter.cache.counts_held() <= @counter.cache.limit
  claim every method { @counter.cache.limit == old @counter.cache.limit }

// `cache_limit` is the most counts that the cache may hold, apart from each node's own. It starts
// over when it's full.
pub fn Network.new(cache_limit: Size = 20_000_000) -> Network {
  claim every hop: Hop, from: NodeId, to: NodeId { result.counter.links.count(hop, from, to) == 0 }
  claim result.counter.cache.limit == cache_limit

  Network { catalog: Catalog.new(), counter: Counter(cache_limit) }
}

// Frees the cache's memory.
pub fn Network.clear_cache(edit self) {
  claim @has_same_graph(old self) and @counter.cache.counts_held() == 0

  @counter.clear_cache()
}

// Adds a node, unless it's already there.
pub fn Network.add_node(edit self, node_type: Str, name: Str) {
  claim @catalog.has_node(node_type, name)
  claim @catalog.extends(old @catalog) and identical(@counter, old @counter)

  @catalog.add_node(Node { node_type, name })
}

// Removes a node and its links.
pub fn Network.remove_node(edit self, node_type: Str, name: Str) fails NameError {
  claim succeeds == (old @catalog).has_node(node_type, name)
  claim if succeeds {
    @has_removed_only(old self, node_type, [name])
  } else {
    identical(self, old self)
  }

  // The links between the remaining nodes are as they were.
  claim every relation: Relation, from: Text, to: Text {
    if @can_link(relation, from, to) {
      @true_links(relation, from, to) == (old self).true_links(relation, from, to)
    }
  } by {
    spec link = @catalog.link_id(relation, from, to)
    prove @counter.links.count_of(link) == (old @counter.links).count_of(link)
  }

  node = @catalog.node_id(node_type, name)
  @remove_nodes([node])
  proof @catalog.remaining_names(old @catalog, [node])
}

// Moves the links of the other nodes to the kept one, and removes those nodes. Links that then have
// the same relation and ends become one, with the sum of their counts or else the largest.
pub fn Network.merge_nodes(
  edit self,
  node_type: Str,
  keep: Str,
  others: [Str],
  combine: Combine = :add,
) fails NameError | LinkOverflow {
  spec gone = others.filter(name => name != keep)

  claim if not merging.are_known(old @catalog, node_type, keep, others) {
    fails NameError
  } else {
    succeeds or fails LinkOverflow
  }

  claim if fails { identical(self, old self) }
  claim if succeeds { @has_removed_only(old self, node_type, gone) }
  claim every relation: Relation, from: Text, to: Text {
    if succeeds {
      @has_moved_link(old self, node_type, keep, others, relation, from, to)
    }
  }

  // Adding loses no link, and invents none.
  claim if combine is :add {
    every relation: Relation { @total_links(relation) == (old self).total_links(relation) }
  }

  merge = Merge(@catalog, node_type, keep, others, combine)
  counts = merge.new_counts(@counter.links)
  merging.check_fit(@catalog, counts)

  proof @catalog.numbering(node_type)
  proof @catalog.links_are_known(@counter.links)
  prove every node in merge.others { @catalog.has_id(node, node_type) }
  proof merge.by_names(@catalog, node_type, keep, others)
  prove every link, _ in counts {
    @catalog.can_link(link) and not merge.others.has(link.from) and not merge.others.has(link.to)
  }

  @remove_nodes(merge.others.keys())
  @set_links(counts)

  proof @catalog.remaining_names(old @catalog, merge.others.keys())
  proof @merged_links(old self, merge, counts, node_type, keep, others)
}

// The names of a type's nodes, in the order of their bytes.
pub fn Network.nodes(self, node_type: Str) -> List<Text> {
  claim every name: Text { result.has(name) == @catalog.has_node(node_type, name) }
  claim result.is_sorted()

  var names = @catalog.names(node_type)
  names.sort()
  names
}

// Adds a kind of link from one node type to another, unless it's already there, and returns it.
pub fn Network.add_relation(edit self, name: Str, from: Str, to: Str) -> Relation fails NameError {
  claim fails == (old @catalog).is_name_taken(Relation { name, from, to })
  claim if succeeds {
    result == Relation { name, from, to } and @catalog.has_relation(result)
  }

  claim @catalog.extends(old @catalog) and identical(@counter, old @counter)

  relation = Relation { name, from, to }
  @catalog.add_relation(relation)
  relation
}

// The network's relations, in the order that they were added.
pub fn Network.relations(self) -> List<Relation> { @catalog.relation_list() }

// Makes a pattern from the node types that it visits, out and back, as in
// ["author", "paper", "author"]. Where several relations would do, use `Pattern.of` instead.
pub fn Network.pattern(self, node_types: [Str]) -> Pattern fails PatternError {
  claim if succeeds { patterns.visits(result, node_types) }

  patterns.through(@relations(), node_types)
}

// Sets how many links of a relation lead from one node to another, in place of any that did before.
// A path that could take any of n links counts as n paths.
pub fn Network.set_link(edit self, relation: Relation, from: Str, to: Str, count: LinkCount = 1)
    fails NameError {
  claim succeeds == @can_link(relation, from, to)
  claim if succeeds {
    @has_set_only(old self, relation, from, to, count)
  } else {
    identical(self, old self)
  }

  // The same holds by the names that a caller uses.
  claim every other: Relation, start: Text, end: Text {
    is_this_link = succeeds and other == relation and start == from and end == to
    if @can_link(other, start, end) {
      @true_links(other, start, end)
        == if is_this_link { count } else { (old self).true_links(other, start, end) }
    }
  }

  (hop, start, end) = @find_link(relation, from, to)
  @counter.set_link(hop, start, end, u64(count))
}

// Removes all the links of a relation from one node to another, if there are any.
pub fn Network.remove_link(edit self, relation: Relation, from: Str, to: Str) fails NameError {
  claim succeeds == @can_link(relation, from, to)
  claim if succeeds {
    @has_set_only(old self, relation, from, to, 0)
  } else {
    identical(self, old self)
  }

  @set_link(relation, from, to, 0)
}

// The number of links of a relation from one node to another, which is 0 if there are none.
pub fn Network.link_count(self, relation: Relation, from: Str, to: Str) -> Int fails NameError {
  claim succeeds == @can_link(relation, from, to)
  claim if succeeds { result == @true_links(relation, from, to) }

  (hop, start, end) = @find_link(relation, from, to)
  Int(@counter.links.count(hop, start, end))
}

// Lists a node's links, outward and inward, by the bytes of their relation's name, then of their
// from name, and then of their to name. A link from the node to itself is listed once.
pub fn Network.links(self, node_type: Str, name: Str) -> List<Link> fails NameError {
  var ids = @counter.links.touching([@catalog.node_id(node_type, name)]).into_list()
  ids.sort_by(id => @catalog.link_names(id))
  ids.map(id => @catalog.link(id, @counter.links.count_of(id)))
}

// Counts the paths that follow a pattern from one node to another. A path may revisit a node.
pub fn Network.count_paths(edit self, pattern: Pattern, from: Str, to: Str) -> Int
    fails NameError | Overflow {
  spec count = (old self).true_count(pattern, from, to)

  claim @has_same_graph(old self)
  claim if not @knows(pattern, from, to) {
    fails NameError
  } else if count > Int.max_value() {
    fails Overflow
  } else {
    succeeds and result == count
  }

  hops = @catalog.outward_hops(pattern)
  start = @catalog.node_id(pattern.node_type(), from)
  end = @catalog.node_id(pattern.node_type(), to)
  exact(@counter.count(hops, start, end), pattern, from, to)
}

// How alike two nodes are by PathSim, from 0 to 1. It's the same in both directions.
pub fn Network.likeness(edit self, pattern: Pattern, name: Str, peer: Str) -> F64
    fails NameError | Overflow {
  claim @has_same_graph(old self)
  claim succeeds == (@knows(pattern, name, peer) and @counts_fit(pattern, name, peer))
  claim if fails and @knows(pattern, name, peer) { fails Overflow }
  claim if succeeds {
    identical(result, @true_overlap(pattern, name, peer).score())
  }

  claim if succeeds { 0.0 <= result <= 1.0 }
  claim if succeeds { (result > 0.0) == (@true_count(pattern, name, peer) > 0) }

  proof @count_laws(pattern, name, peer)

  @overlap(pattern, name, peer).score()
}

// The weighted mean of two nodes' likeness by those of a blend's patterns by which each has paths
// of its own, or 0 if there are none. It's the same in both directions.
pub fn Network.blended_likeness(edit self, blend: Blend, name: Str, peer: Str) -> F64
    fails NameError | Overflow {
  claim @has_same_graph(old self)
  claim succeeds == @can_score(blend, name, peer)
  claim if fails and blend.parts.all(part => @knows(part.pattern, name, peer)) { fails Overflow }
  claim if succeeds {
    identical(result, @true_score(blend, name, peer)) and 0.0 <= result <= 1.0
  }

  // Missing data never drags a match down: if all that's known of both nodes agrees, they score 1.
  claim if succeeds and every part in blend.parts { not @differ(part.pattern, name, peer) } {
    shares = any part in blend.parts { @true_count(part.pattern, name, peer) > 0 }
    result == if shares { 1.0 } else { 0.0 }
  }

  spec expected = @part_scores(blend, name, peer)
  var found = List<F64?>()
  for at, part in blend.parts {
    invariant identical(found, expected[..at])
    invariant every score in found { blends.is_in_range(score) }
    invariant every done in blend.parts[..at] {
      @knows(done.pattern, name, peer) and @counts_fit(done.pattern, name, peer)
    }

    proof @count_laws(part.pattern, name, peer)
    found.push(part_score(@overlap(part.pattern, name, peer)))
  }

  prove every at, part in blend.parts {
    if not @differ(part.pattern, name, peer) {
      if @true_count(part.pattern, name, peer) > 0 { found[at] == 1.0 } else { found[at] is none }
    }
  } by {
    @count_laws(part.pattern, name, peer)
  }

  blends.mean(blend, found)
}

// The exact counts that two nodes' likeness comes from.
pub fn Network.overlap(edit self, pattern: Pattern, name: Str, peer: Str) -> Overlap
    fails NameError | Overflow {
  claim @has_same_graph(old self)
  claim if not @knows(pattern, name, peer) {
    fails NameError
  } else if not @counts_fit(pattern, name, peer) {
    fails Overflow
  } else {
    succeeds and result == @true_overlap(pattern, name, peer)
  }

  hops = @catalog.outward_hops(pattern)
  node_id = @catalog.node_id(pattern.node_type(), name)
  peer_id = @catalog.node_id(pattern.node_type(), peer)
  own = exact(@counter.own_count(hops, node_id), pattern, name, name)
  peer_own = exact(@counter.own_count(hops, peer_id), pattern, peer, peer)
  shared = exact(@counter.count(hops, node_id, peer_id), pattern, name, peer)
  Overlap { shared, own, peer_own }
}

// Finds the nodes that are most like the named one, best first, and by name where scores tie. It
// leaves out the node itself, and those that share no path with it.
pub fn Network.peers(
  edit self,
  pattern: Pattern,
  name: Str,
  limit: Size = 10,
  detail: Detail = Detail {},
) -> List<Peer> fails NameError | Overflow {
  spec blend = blends.single(pattern)

  claim @has_same_graph(old self)
  claim if not @knows(pattern, name, name) {
    fails
  } else if not @can_score_all(blend, name) {
    fails Overflow
  } else {
    succeeds and @are_best(result, blend, name, limit)
  }

  claim if succeeds { @have_evidence(result, blend.parts, name, detail) }

  // A blend of one pattern gives that pattern's own scores.
  claim if succeeds {
    every peer in result {
      peer.score == @true_overlap(pattern, name, peer.name).score()
    }
  }

  found = @blended_peers(blends.single(pattern), name, limit, detail)
  prove every peer in found {
    peer.score == @true_overlap(pattern, name, peer.name).score()
  } by {
    @single_score(pattern, name, peer.name)
  }

  found
}

// Does what `peers` does, by the scores of `blended_likeness`.
pub fn Network.blended_peers(
  edit self,
  blend: Blend,
  name: Str,
  limit: Size = 10,
  detail: Detail = Detail {},
) -> List<Peer> fails NameError | Overflow {
  claim @has_same_graph(old self)
  claim if not blend.parts.all(part => @knows(part.pattern, name, name)) {
    fails
  } else if not @can_score_all(blend, name) {
    fails Overflow
  } else {
    succeeds and @are_best(result, blend, name, limit)
  }

  claim if succeeds { @have_evidence(result, blend.parts, name, detail) }

  node = @catalog.node_id(blend.node_type(), name)
  proof @catalog.numbering(blend.node_type())
  proof @search_by_names(blend, name)
  @named(best_peers(@catalog, edit @counter, blend, node, limit, detail))
}

// Gives the evidence for any two nodes, as `peers` does for those that it finds.
pub fn Network.explain(
  edit self,
  pattern: Pattern,
  name: Str,
  peer: Str,
  detail: Detail = Detail {},
) -> Evidence fails NameError | Overflow {
  claim @has_same_graph(old self)
  claim if not @knows(pattern, name, peer) {
    fails NameError
  } else if not @counts_fit(pattern, name, peer) {
    fails Overflow
  } else {
    succeeds and @is_evidence(result, pattern, name, peer, detail)
  }

  overlap = @overlap(pattern, name, peer)
  outward = @catalog.outward_hops(pattern)
  node_id = @catalog.node_id(pattern.node_type(), name)
  peer_id = @catalog.node_id(pattern.node_type(), peer)
  var found = connectors_to_each(@catalog, edit @counter, outward, node_id, [peer_id], detail)
  Evidence { pattern, overlap, connectors: found.remove(0) }
}
