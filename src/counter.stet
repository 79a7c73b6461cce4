// Counts paths along a network's links, and takes what it can from the cache.
//
// A change to a link only makes a note. The next query then sweeps the cache, so a batch of changes
// takes one sweep and not one for each.

part counter_proofs

import ./cache { Cache, are_own_counts, differ_only_at }
import ./hubs { Hubs }
import ./links { Hop, Links, Worked, is_product_row, is_set, way_back }
import ./paths { joined, meeting, paths, pattern_paths, retraced }
import ./rows { Count, NodeId, Row, add_scaled, count_at, dot, has_no_zeros }
import ./spread { Spread }
import ./sums { all_nodes, capped, capped_dot, sparse_sum }

pub type Counter {
  pub readonly links: Links,
  pub readonly cache: Cache,

  // Where links have changed since the cache was last swept.
  changed: Set<(Hop, NodeId)>,
}
  // The cache is right for the links as they were, and every change since then has been noted.
  claim differ_only_at(@links, @cache.links, @changed)
  claim if @changed.is_empty() { @cache.is_for(@links) }
  claim every method { @cache.limit == old @cache.limit }

// At most the cache's contents have changed.
pub spec fn Counter.has_same_setup(self, earlier: Counter) -> Bool {
  identical(@links, earlier.links) and @cache.limit == earlier.cache.limit
}

pub fn Counter.new(cache_limit: Size) -> Counter {
  links = Links.new()
  Counter { links, cache: Cache(proof_only(links), cache_limit), changed: Set() }
}

pub fn Counter.set_link(edit self, hop: Hop, from: NodeId, to: NodeId, count: Count) {
  claim is_set(@links, old @links, hop, from, to, count)

  if @links.count(hop, from, to) == count { return }
  @links.set(hop, from, to, count)
  if @cache.is_empty() {
    // There's nothing to spoil, so a new cache for the new links saves noting the change.
    @cache = Cache(proof_only(@links), @cache.limit)
  } else {
    @changed.add((hop, from))
    @changed.add((hop.reversed(), to))
  }
}

// Counts the paths from one node to another that follow `outward` and then come back. They're the
// pairs of outward paths that meet, so the matrix of the whole pattern is never built.
pub fn Counter.count(edit self, outward: [Hop], from: NodeId, to: NodeId) -> Count {
  claim result == capped(pattern_paths(@links, outward, from, to))
  claim identical(@links, old @links)

  from_row = @row(outward, from)
  to_row = @row(outward, to)
  proof rows_meet(@links, outward, from, to, from_row.value, to_row.value)

  // A dot product takes time for each entry of its first row, and one of these may be far larger.
  if from_row.value.size <= to_row.value.size {
    dot(from_row.value, to_row.value)
  } else {
    dot(to_row.value, from_row.value)
  }
}

// Does what `count` does, for all the nodes that the paths can end at.
pub fn Counter.count_to_all(edit self, outward: [Hop], from: NodeId) -> Row {
  claim every to: NodeId {
    count_at(result, to) == capped(pattern_paths(@links, outward, from, to))
  }

  claim has_no_zeros(result)
  claim identical(@links, old @links)

  back = way_back(outward)
  middles = @row(outward, from)
  are_many = middles.value.size > few_middles
  worked = @add_ways_back(middles.value, back, are_many, proof_only(outward), proof_only(from))
    else @follow_back(middles.value, back, proof_only(outward), proof_only(from))
  take worked.row
}

// A way back fans out where its next hop has this many times the links that it has had.
const sudden_growth = 16

// The rest of a way back is only shared if it's this short, which bounds the depth of the calls.
const few_hops = 16

// Follows the ways back from a row's nodes together, until they fan out. Those of many
// other searches may fan out there too, so the rest is taken from the cache.
// allow(deep-input): each way back that it asks for is shorter, and has at most `few_hops`.
fn Counter.follow_back(
  edit self,
  take row: Row,
  back: [Hop],
  done: ProofOnly<List<Hop>>,
  from: ProofOnly<NodeId>,
) -> Worked {
  proved require is_product_row(row, @links, done, from)
  decreases (back.size, 0)
  claim is_product_row(result.row, @links, done + back, from)
  claim identical(@links, old @links)

  var effort = 0
  for at, hop in back {
    // The row counts the paths along the hops so far, and each hop extends them.
    invariant @has_same_setup(old self) and is_product_row(row, @links, done + back[..at], from)

    // The last hop's rows are just its links, so there's nothing to save there.
    can_share = at > 0 and 1 < back.size - at <= few_hops
    if can_share and @links.links_from(hop, row) > sudden_growth * effort {
      spec so_far = done + back[..at]
      rest = @add_ways_back(row, back[at..], true, proof_only(so_far), from)
        else @links.extend_row(row, back[at..], proof_only(so_far), from)
      return Worked { row: take rest.row, effort: effort + rest.effort }
    }

    next = @links.advance(row, hop)
    proof @links.advanced(row, next.row, done + back[..at], hop, from)
    effort += next.effort
    row = next.row
  }

  Worked { row, effort }
}

// Adds up the cached way back from each of a row's nodes, unless they're better followed together.
fn Counter.add_ways_back(
  edit self,
  row: Row,
  back: [Hop],
  has_allowance: Bool,
  done: ProofOnly<List<Hop>>,
  from: ProofOnly<NodeId>,
) -> Worked? {
  proved require is_product_row(row, @links, done, from)
  decreases (back.size, 3)
  claim if result is some(worked) { is_product_row(worked.row, @links, done + back, from) }
  claim identical(@links, old @links)

  spec links = @links
  rows = try @ways_back(back, row, has_allowance)
  var total: Row = Map()
  for at, ends in rows {
    invariant every to: NodeId {
      so_far =
        row.entry_list()[..at].sum(entry => entry.value * capped(paths(links, back, entry.key, to)))
      so_far >= 0 and count_at(total, to) == capped(so_far)
    }

    add_scaled(edit total, ends.value, row.value_at(at))
  }

  prove every to: NodeId {
    count_at(total, to) == capped(paths(links, done + back, from, to))
  } by {
    there_and_back(links, done, back, from, to, row)
  }

  Worked { row: total, effort: rows.sum(ends => ends.value.size) }
}

// The way back from a middle node is worth caching, since many searches pass through it. But the
// ways back from several can cross the same links again and again, and following them together
// crosses each once. Either way their first links are followed. So with more than `few_middles`, or
// partway back, the rows get `max_growth` for each of those, to spend on their counts and on
// further links.
const few_middles = 32
const max_growth = 8

// A row saves nothing if its node has fewer links than this.
const few_links = 4

// Returns the way back from each node, or none if they cost more than their allowance.
fn Counter.ways_back(
  edit self,
  back: [Hop],
  nodes: Row,
  has_allowance: Bool,
) -> List<Frozen<Row>>? {
  decreases (back.size, 2)
  claim identical(@links, old @links)
  claim if result is some(rows) {
    rows.size == nodes.size
      and every at, row in rows { is_product_row(row.value, @links, back, nodes.key_at(at)) }
  }

  // A few costly rows at the start mustn't rule out the rest, so there's an allowance for them.
  var allowance = 0
  if has_allowance {
    // One hop's rows are just the links, and rows that could overfill the cache may not last.
    if back.size < 2 { return none }
    allowance = @links.links_from(back[0], nodes)
    if allowance < few_links * nodes.size or max_growth * allowance > @cache.limit { return none }
  }

  var rows = List<Frozen<Row>>()
  for node, _ in nodes {
    (row, effort) = @way_back_from(back, node)
    if has_allowance {
      allowance += max_growth * @links.row(back[0], node).size - row.value.size - effort
      if allowance < 0 { return none }
    }

    rows.push(row)
  }

  rows
}

// Returns a node's row and the effort that it took, which is 0 if it was cached.
fn Counter.way_back_from(edit self, back: [Hop], node: NodeId) -> (Frozen<Row>, Int) {
  decreases (back.size, 1)
  claim is_product_row(result.0.value, @links, back, node)
  claim identical(@links, old @links)

  if @cache.row(back, node) is some(row) { return (row, 0) }
  start = @links.product_row([], node).row
  worked = @follow_back(start, back, proof_only([]), proof_only(node))
  effort = worked.effort
  (@cache.keep_row(back, node, worked), effort)
}

// Counts the paths that follow `outward` from a node, and then come back to that node.
pub fn Counter.own_count(edit self, outward: [Hop], node: NodeId) -> Count {
  claim result == capped(pattern_paths(@links, outward, node, node))
  claim identical(@links, old @links)

  @catch_up()
  if @cache.own_count(outward, node) is some(count) { return count }

  Worked { row, effort } = @links.product_row(outward, node)
  proof rows_meet(@links, outward, node, node, row, row)
  count = dot(row, row)
  var known = @cache.take_own_counts(outward)
  known[node] = count
  @cache.keep_own_counts(outward, known, effort)
  count
}

// Does what `own_count` does for each of these nodes, which share the work beyond their hubs.
pub fn Counter.own_counts(edit self, outward: [Hop], nodes: [NodeId]) -> List<Count> {
  claim result.size == nodes.size
  claim every at, node in nodes {
    result[at] == capped(pattern_paths(@links, outward, node, node))
  }

  claim identical(@links, old @links)

  @catch_up()
  var known = @cache.take_own_counts(outward)
  var hubs = Hubs(proof_only(@links), outward), counts = List<Count>()
  for at, node in nodes {
    invariant hubs.is_for(@links, outward) and counts.size == at
    invariant are_own_counts(known, @links, outward)
    invariant every i, count in counts {
      count == capped(pattern_paths(@links, outward, nodes[i], nodes[i]))
    }

    counts.push(known.get_or_insert_by(node, () => hubs.own_count(@links, node)))
  }

  @cache.keep_own_counts(outward, known, hubs.effort)
  counts
}

// Counts the paths that follow the hops from one node, by where they end.
pub fn Counter.row(edit self, hops: [Hop], from: NodeId) -> Frozen<Row> {
  claim is_product_row(result.value, @links, hops, from)
  claim identical(@links, old @links)

  @catch_up()
  @cache.row(hops, from) else @cache.keep_row(hops, from, @links.product_row(hops, from))
}

// Takes a node's spread out of the cache, so that more of it can be traced, or else works it out.
pub fn Counter.take_spread(edit self, outward: [Hop], node: NodeId) -> Spread {
  claim result.is_from(@links, outward, node)
  claim identical(@links, old @links)

  @catch_up()
  @cache.take_spread(outward, node) else Spread(@links, outward, node)
}

// Caches a spread, along with what has been traced in it.
pub fn Counter.keep_spread(edit self, take spread: Spread) {
  proved require spread.is_from(@links, spread.outward, spread.start)
  claim identical(@links, old @links)

  @catch_up()
  @cache.keep_spread(spread)
}

pub fn Counter.clear_cache(edit self) {
  claim identical(@links, old @links) and @cache.counts_held() == 0

  @cache = Cache(proof_only(@links), @cache.limit)
  @changed = Set()
}

// Sweeps the cache if links have changed. Each query does this before it uses the cache.
fn Counter.catch_up(edit self) {
  claim identical(@links, old @links) and @changed.is_empty()

  if @changed.is_empty() { return }
  @cache.sweep(@links, @changed)
  @changed = Set()
}
