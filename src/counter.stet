// Counts paths along a network's links, and takes what it can from the cache.
//
// A change to a link only makes a note. The next query then sweeps the cache, so a batch of changes
// takes one sweep and not one for each.

import ./cache { Cache, differ_only_at }
import ./hubs { Hubs }
import ./links { Hop, Links, Worked, is_product_row, is_set }
import ./paths { meeting, paths, pattern_paths }
import ./rows { Count, NodeId, Row, count_at, dot, has_no_zeros }
import ./spread { Spread }
import ./sums { all_nodes, capped, capped_dot }
import ./ways_back

pub type Counter {
  pub readonly links: Links,
  pub readonly cache: Cache,

  // Where links have changed since the cache was last swept.
  changed: Set<(Hop, NodeId)>,
}
  // The cache is right for the links as they were, and every change since then has been noted.
  claim differ_only_at(@links, @cache.links, @changed)
  claim if @changed.is_empty() { @cache.is_for(@links) }
  claim every method { @cache.limit == old @cache.limit }

// At most the cache's contents have changed.
pub spec fn Counter.has_same_setup(self, earlier: Counter) -> Bool {
  identical(@links, earlier.links) and @cache.limit == earlier.cache.limit
}

pub fn Counter.new(cache_limit: Size) -> Counter {
  links = Links.new()
  Counter { links, cache: Cache(proof_only(links), cache_limit), changed: Set() }
}

pub fn Counter.set_link(edit self, hop: Hop, from: NodeId, to: NodeId, count: Count) {
  claim is_set(@links, old @links, hop, from, to, count)

  if @links.count(hop, from, to) == count { return }
  @links.set(hop, from, to, count)
  if @cache.is_empty() {
    @cache.skip_sweep(proof_only(@links))
  } else {
    @changed.add((hop, from))
    @changed.add((hop.reversed(), to))
  }
}

// Counts the paths from one node to another that follow `outward` and then come back. They're the
// pairs of outward paths that meet, so the matrix of the whole pattern is never built.
pub fn Counter.count(edit self, outward: [Hop], from: NodeId, to: NodeId) -> Count {
  claim result == capped(pattern_paths(@links, outward, from, to))
  claim identical(@links, old @links)

  from_row = @row(outward, from)
  to_row = @row(outward, to)
  proof rows_meet(@links, outward, from, to, from_row.value, to_row.value)

  // A dot product takes time for each entry of its first row, and one of these may be far larger.
  if from_row.value.size <= to_row.value.size {
    dot(from_row.value, to_row.value)
  } else {
    dot(to_row.value, from_row.value)
  }
}

// Does what `count` does, for all the nodes that the paths can end at.
pub fn Counter.count_to_all(edit self, outward: [Hop], from: NodeId) -> Row {
  claim every to: NodeId {
    count_at(result, to) == capped(pattern_paths(@links, outward, from, to))
  }

  claim has_no_zeros(result)
  claim identical(@links, old @links)

  middles = @row(outward, from)
  ways_back.follow(@links, edit @cache, middles.value, outward, proof_only(from))
}

// Counts the paths that follow `outward` from a node, and then come back to that node.
pub fn Counter.own_count(edit self, outward: [Hop], node: NodeId) -> Count {
  claim result == capped(pattern_paths(@links, outward, node, node))
  claim identical(@links, old @links)

  @catch_up()
  if @cache.own_count(outward, node) is some(count) { return count }

  Worked { row, effort } = @links.product_row(outward, node)
  proof rows_meet(@links, outward, node, node, row, row)
  count = dot(row, row)
  var known = @cache.take_own_counts(outward)
  known[node] = count
  @cache.keep_own_counts(outward, known, effort)
  count
}

// Does what `own_count` does for each of these nodes, which share the work beyond their hubs.
pub fn Counter.own_counts(edit self, outward: [Hop], nodes: [NodeId]) -> List<Count> {
  claim result.size == nodes.size
  claim every at, node in nodes {
    result[at] == capped(pattern_paths(@links, outward, node, node))
  }

  claim identical(@links, old @links)

  @catch_up()
  var known = @cache.take_own_counts(outward)
  var hubs = Hubs(proof_only(@links), outward), counts = List<Count>()
  for at, node in nodes {
    invariant hubs.is_for(@links, outward) and counts.size == at

    counts.push(known.get_or_insert_by(node, () => hubs.own_count(@links, node)))
  }

  @cache.keep_own_counts(outward, known, hubs.effort)
  counts
}

// Counts the paths that follow the hops from one node, by where they end.
pub fn Counter.row(edit self, hops: [Hop], from: NodeId) -> Frozen<Row> {
  claim is_product_row(result.value, @links, hops, from)
  claim identical(@links, old @links)

  @catch_up()
  @cache.row(hops, from) else @cache.keep_row(hops, from, @links.product_row(hops, from))
}

// Takes a node's spread out of the cache, so that more of it can be traced, or else works it out.
pub fn Counter.take_spread(edit self, outward: [Hop], node: NodeId) -> Spread {
  claim result.is_from(@links, outward, node)
  claim identical(@links, old @links)

  @catch_up()
  @cache.take_spread(outward, node) else Spread(@links, outward, node)
}

// A node is busy beside another if its spread takes this many times the effort.
const busy_ratio = 8

// Caches a spread if its node is busy beside the quietest one that it was paired with, whose spread
// took `partner_effort`. So the time for a pair's evidence goes by the paths of its quieter node.
pub fn Counter.return_spread(edit self, take spread: Spread, partner_effort: Int) {
  proved require spread.is_from(@links, spread.outward, spread.start)
  claim identical(@links, old @links)

  if spread.effort <= busy_ratio * (partner_effort + 1) { return }
  @catch_up()
  @cache.keep_spread(spread)
}

pub fn Counter.clear_cache(edit self) {
  claim identical(@links, old @links) and @cache.counts_held() == 0

  @cache = Cache(proof_only(@links), @cache.limit)
  @changed = Set()
}

// Sweeps the cache if links have changed. Each query does this before it uses the cache.
fn Counter.catch_up(edit self) {
  claim identical(@links, old @links) and @changed.is_empty()

  if @changed.is_empty() { return }
  @cache.sweep(@links, @changed)
  @changed = Set()
}

proof fn rows_meet(
  links: Links,
  outward: [Hop],
  from: NodeId,
  to: NodeId,
  from_row: Row,
  to_row: Row,
) {
  require is_product_row(from_row, links, outward, from), is_product_row(to_row, links, outward, to)
  claim capped(all_nodes().sum(node => count_at(from_row, node) * count_at(to_row, node)))
    == capped(pattern_paths(links, outward, from, to))

  meeting(links, outward, from, to)
  capped_dot(
    node => count_at(from_row, node),
    node => count_at(to_row, node),
    node => paths(links, outward, from, node),
    node => paths(links, outward, to, node),
  )
}
