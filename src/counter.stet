// Counts paths, and caches the rows of the sparse products that it works out along the way.
//
// A change to a link only makes a note. The next query then drops just the rows whose paths could
// reach a changed link, so a batch of changes costs one sweep of the network and not one for each.
// The sweeps for a product never follow more links than working it out did. One that would drops
// the whole product instead.

part counter_proofs

import ./hubs { Hubs }
import ./links { Hop, Links, Worked, is_product_row, is_set, way_back }
import ./paths { joined, meeting, paths, pattern_paths, retraced }
import ./rows { Count, NodeId, Row, add_scaled, count_at, dot, has_no_zeros }
import ./spread { Spread }
import ./sums { all_nodes, capped, capped_dot, sparse_sum }

// The parts of a product of matrices that have been needed so far.
type Product {
  rows: Map<NodeId, Frozen<Row>> = Map(),

  // The diagonal of the product times its transpose. Ranking a node's peers needs this of every
  // candidate, and it's far smaller than their rows.
  own_counts: Map<NodeId, Count> = Map(),

  // The links that were followed to work these out, less those that sweeps have followed since.
  budget: Int = 0,

  // The spreads of busy nodes, which may be in the evidence of a great many others.
  spreads: Map<NodeId, Spread> = Map(),
}

fn Product.nodes(self) -> Set<NodeId> {
  claim every node: NodeId {
    result.has(node) == (@rows.has(node) or @own_counts.has(node) or @spreads.has(node))
  }

  Set.of(@rows.keys() + @own_counts.keys() + @spreads.keys())
}

pub type Counter {
  pub readonly links: Links,
  products: Map<List<Hop>, Product>,

  // Where links have changed since the products were last brought up to date.
  changed: Set<(Hop, NodeId)>,
  links_then: ProofOnly<Links>,

  // The most counts that the cached rows and spreads may hold, and how many more can be added.
  pub readonly cache_limit: Size,
  room: Size,
}
  // The cache is right for the links as they were, and every change since then has been noted.
  claim every hops, product in @products { is_right(product, @links_then, hops) }
  claim differ_only_at(@links, @links_then, @changed)
  claim if @changed.is_empty() { identical(@links, @links_then) }

  // The cached rows and spreads and the room that's left add up to the limit, which never changes.
  claim @products.values().sum(room_taken) + @room == @cache_limit
  claim every method { @cache_limit == old @cache_limit }

// A row takes room for each of its counts, and one more for itself.
spec fn room_taken(product: Product) -> Int {
  claim result >= 0

  product.rows.values().sum(row => row.value.size + 1) + in_spreads(product)
}

spec fn in_spreads(product: Product) -> Int {
  product.spreads.values().sum(spread => spread.room_taken())
}

// At most the cache has changed.
pub spec fn Counter.has_same_setup(self, earlier: Counter) -> Bool {
  identical(@links, earlier.links) and @cache_limit == earlier.cache_limit
}

// The counts in all the cached rows and spreads.
pub spec fn Counter.cached_counts(self) -> Int {
  claim result <= @cache_limit

  @products.values()
    .sum(product => product.rows.values().sum(row => row.value.size) + in_spreads(product))
}

spec fn is_right(product: Product, links: Links, hops: [Hop]) -> Bool {
  (every node, row in product.rows { is_product_row(row.value, links, hops, node) })
    and (every node, spread in product.spreads { spread.is_from(links, hops, node) })
    and every node, count in product.own_counts {
      count == capped(pattern_paths(links, hops, node, node))
    }
}

spec fn differ_only_at(now: Links, then: Links, changed: Set<(Hop, NodeId)>) -> Bool {
  every hop: Hop, from: NodeId, to: NodeId {
    changed.has((hop, from)) or now.count(hop, from, to) == then.count(hop, from, to)
  }
}

pub fn Counter.new(cache_limit: Size) -> Counter {
  links = Links.new()
  Counter {
    links,
    products: Map(),
    changed: Set(),
    links_then: proof_only(links),
    cache_limit,
    room: cache_limit,
  }
}

pub fn Counter.set_link(edit self, hop: Hop, from: NodeId, to: NodeId, count: Count) {
  claim is_set(@links, old @links, hop, from, to, count)

  if @links.count(hop, from, to) == count { return }
  @links.set(hop, from, to, count)
  if @products.is_empty() {
    @links_then = proof_only(@links)
  } else {
    @changed.add((hop, from))
    @changed.add((hop.reversed(), to))
  }
}

// Counts the paths from one node to another that follow `outward` and then come back. They're the
// pairs of outward paths that meet, so the matrix of the whole pattern is never built.
pub fn Counter.count(edit self, outward: [Hop], from: NodeId, to: NodeId) -> Count {
  claim result == capped(pattern_paths(@links, outward, from, to))
  claim identical(@links, old @links)

  from_row = @row(outward, from)
  to_row = @row(outward, to)
  proof rows_meet(@links, outward, from, to, from_row.value, to_row.value)

  // A dot product takes time for each entry of its first row, and one of these may be far larger.
  if from_row.value.size <= to_row.value.size {
    dot(from_row.value, to_row.value)
  } else {
    dot(to_row.value, from_row.value)
  }
}

// Does what `count` does, for all the nodes that the paths can end at.
pub fn Counter.count_to_all(edit self, outward: [Hop], from: NodeId) -> Row {
  claim every to: NodeId {
    count_at(result, to) == capped(pattern_paths(@links, outward, from, to))
  }

  claim has_no_zeros(result)
  claim identical(@links, old @links)

  back = way_back(outward)
  middles = @row(outward, from)
  are_many = middles.value.size > few_middles
  worked = @add_ways_back(middles.value, back, are_many, proof_only(outward), proof_only(from))
    else @follow_back(middles.value, back, proof_only(outward), proof_only(from))
  take worked.row
}

// A way back fans out where its next hop has this many times the links that it has had.
const sudden_growth = 16

// The rest of a way back is only shared if it's this short, which bounds the depth of the calls.
const few_hops = 16

// Follows the ways back from a row's nodes together, until they fan out. Those of many
// other searches may fan out there too, so the rest is taken from the cache.
// allow(deep-input): each way back that it asks for is shorter, and has at most `few_hops`.
fn Counter.follow_back(
  edit self,
  take row: Row,
  back: [Hop],
  done: ProofOnly<List<Hop>>,
  from: ProofOnly<NodeId>,
) -> Worked {
  proved require is_product_row(row, @links, done, from)
  decreases (back.size, 0)
  claim is_product_row(result.row, @links, done + back, from)
  claim identical(@links, old @links)

  var effort = 0
  for at, hop in back {
    // The row counts the paths along the hops so far, and each hop extends them.
    invariant @has_same_setup(old self) and is_product_row(row, @links, done + back[..at], from)

    // The last hop's rows are just its links, so there's nothing to save there.
    can_share = at > 0 and 1 < back.size - at <= few_hops
    if can_share and @links.links_from(hop, row) > sudden_growth * effort {
      spec so_far = done + back[..at]
      rest = @add_ways_back(row, back[at..], true, proof_only(so_far), from)
        else @links.extend_row(row, back[at..], proof_only(so_far), from)
      return Worked { row: take rest.row, effort: effort + rest.effort }
    }

    next = @links.advance(row, hop)
    proof @links.advanced(row, next.row, done + back[..at], hop, from)
    effort += next.effort
    row = next.row
  }

  Worked { row, effort }
}

// Adds up the cached way back from each of a row's nodes, unless they're better followed together.
fn Counter.add_ways_back(
  edit self,
  row: Row,
  back: [Hop],
  has_allowance: Bool,
  done: ProofOnly<List<Hop>>,
  from: ProofOnly<NodeId>,
) -> Worked? {
  proved require is_product_row(row, @links, done, from)
  decreases (back.size, 3)
  claim if result is some(worked) { is_product_row(worked.row, @links, done + back, from) }
  claim identical(@links, old @links)

  spec links = @links
  rows = try @ways_back(back, row, has_allowance)
  var total: Row = Map()
  for at, ends in rows {
    invariant every to: NodeId {
      so_far =
        row.entry_list()[..at].sum(entry => entry.value * capped(paths(links, back, entry.key, to)))
      so_far >= 0 and count_at(total, to) == capped(so_far)
    }

    add_scaled(edit total, ends.value, row.value_at(at))
  }

  prove every to: NodeId {
    count_at(total, to) == capped(paths(links, done + back, from, to))
  } by {
    there_and_back(links, done, back, from, to, row)
  }

  Worked { row: total, effort: rows.sum(ends => ends.value.size) }
}

// The way back from a middle node is worth caching, since many searches pass through it. But the
// ways back from several can cross the same links again and again, and following them together
// crosses each once. Either way their first links are followed. So with more than `few_middles`, or
// partway back, the rows get `max_growth` for each of those, to spend on their counts and on
// further links.
const few_middles = 32
const max_growth = 8

// A row saves nothing if its node has fewer links than this.
const few_links = 4

// Returns the way back from each node, or none if they cost more than their allowance.
fn Counter.ways_back(
  edit self,
  back: [Hop],
  nodes: Row,
  has_allowance: Bool,
) -> List<Frozen<Row>>? {
  decreases (back.size, 2)
  claim identical(@links, old @links)
  claim if result is some(rows) {
    rows.size == nodes.size
      and every at, row in rows { is_product_row(row.value, @links, back, nodes.key_at(at)) }
  }

  // A few costly rows at the start mustn't rule out the rest, so there's an allowance for them.
  var allowance = 0
  if has_allowance {
    // One hop's rows are just the links, and rows that could overfill the cache may not last.
    if back.size < 2 { return none }
    allowance = @links.links_from(back[0], nodes)
    if allowance < few_links * nodes.size or max_growth * allowance > @cache_limit { return none }
  }

  var rows = List<Frozen<Row>>()
  for node, _ in nodes {
    (row, effort) = @way_back_from(back, node)
    if has_allowance {
      allowance += max_growth * @links.row(back[0], node).size - row.value.size - effort
      if allowance < 0 { return none }
    }

    rows.push(row)
  }

  rows
}

// Returns a node's row and the effort that it took, which is 0 if it was cached.
fn Counter.way_back_from(edit self, back: [Hop], node: NodeId) -> (Frozen<Row>, Int) {
  decreases (back.size, 1)
  claim is_product_row(result.0.value, @links, back, node)
  claim identical(@links, old @links)

  if @cached_row(back, node) is some(row) { return (row, 0) }
  start = @links.product_row([], node).row
  worked = @follow_back(start, back, proof_only([]), proof_only(node))
  effort = worked.effort
  (@cache_row(back, node, worked), effort)
}

// Counts the paths that follow `outward` from a node, and then come back to that node.
pub fn Counter.own_count(edit self, outward: [Hop], node: NodeId) -> Count {
  claim result == capped(pattern_paths(@links, outward, node, node))
  claim identical(@links, old @links)

  @forget_stale()
  edit product = @products.get_or_insert(outward, Product {})
  if product.own_counts.get(node) is some(count) { return count }

  Worked { row, effort } = @links.product_row(outward, node)
  proof rows_meet(@links, outward, node, node, row, row)
  count = dot(row, row)
  product.own_counts[node] = count
  product.budget += effort
  count
}

// Does what `own_count` does for each of these nodes, which share the work beyond their hubs.
pub fn Counter.own_counts(edit self, outward: [Hop], nodes: [NodeId]) -> List<Count> {
  claim result.size == nodes.size
  claim every at, node in nodes {
    result[at] == capped(pattern_paths(@links, outward, node, node))
  }

  claim identical(@links, old @links)

  @forget_stale()
  edit product = @products.get_or_insert(outward, Product {})
  spec before = product
  var hubs = Hubs(proof_only(@links), outward), counts = List<Count>()
  for at, node in nodes {
    invariant hubs.is_for(@links, outward) and counts.size == at
    invariant is_right(product, @links, outward) and identical(product.rows, before.rows)
    invariant identical(product.spreads, before.spreads)
    invariant every i, count in counts {
      count == capped(pattern_paths(@links, outward, nodes[i], nodes[i]))
    }

    counts.push(product.own_counts.get_or_insert_by(node, () => hubs.own_count(@links, node)))
  }

  product.budget += hubs.effort
  counts
}

// Counts the paths that follow the hops from one node, by where they end.
pub fn Counter.row(edit self, hops: [Hop], from: NodeId) -> Frozen<Row> {
  claim is_product_row(result.value, @links, hops, from)
  claim identical(@links, old @links)

  @cached_row(hops, from) else @cache_row(hops, from, @links.product_row(hops, from))
}

fn Counter.cached_row(edit self, hops: [Hop], from: NodeId) -> Frozen<Row>? {
  claim if result is some(row) { is_product_row(row.value, @links, hops, from) }
  claim identical(@links, old @links)

  @forget_stale()
  product = try @products.get(hops)
  product.rows.get(from)
}

// Returns the row, and caches it if it's new and fits.
fn Counter.cache_row(edit self, hops: [Hop], from: NodeId, take worked: Worked) -> Frozen<Row> {
  proved require is_product_row(worked.row, @links, hops, from)
  claim is_product_row(result.value, @links, hops, from)
  claim identical(@links, old @links)

  if @cached_row(hops, from) is some(row) { return row }
  row = Frozen.of(worked.row)

  // An empty row takes memory too.
  size = row.value.size + 1
  if size > @cache_limit { return row }
  if size > @room { @start_over() }
  @room -= size
  keep_row(edit @products, hops, from, row, worked.effort)
  row
}

fn keep_row(
  edit products: Map<List<Hop>, Product>,
  hops: [Hop],
  from: NodeId,
  row: Frozen<Row>,
  effort: Int,
) {
  proved require not (products.get(hops) is some(product) and product.rows.has(from))
  claim products.values().sum(room_taken)
    == (old products).values().sum(room_taken) + row.value.size + 1

  edit product = products.get_or_insert(hops, Product {})
  spec before = room_taken(product)
  product.rows[from] = row
  product.budget += effort
  prove room_taken(product) == before + row.value.size + 1
}

// Takes a node's spread out of the cache, so that more of it can be traced, or else works it out.
pub fn Counter.take_spread(edit self, outward: [Hop], node: NodeId) -> Spread {
  claim result.is_from(@links, outward, node)
  claim identical(@links, old @links)

  @forget_stale()
  spread = remove_spread(edit @products, outward, node) else return Spread(@links, outward, node)
  @room += spread.size()
  spread
}

// Caches a spread, along with what has been traced in it.
pub fn Counter.keep_spread(edit self, take spread: Spread) {
  proved require spread.is_from(@links, spread.outward, spread.start)
  claim identical(@links, old @links)

  @forget_stale()
  size = spread.size()
  if size > @cache_limit { return }
  if size > @room { @start_over() }
  if add_spread(edit @products, spread) { @room -= size }
}

fn remove_spread(edit products: Map<List<Hop>, Product>, hops: [Hop], node: NodeId) -> Spread? {
  claim products.values().sum(room_taken)
    == (old products).values().sum(room_taken) - (result?.room_taken() else 0)

  edit product = products.get(hops) else return none
  product.spreads.swap_remove(node)
}

// Returns false if the node already has one there.
fn add_spread(edit products: Map<List<Hop>, Product>, take spread: Spread) -> Bool {
  claim products.values().sum(room_taken)
    == (old products).values().sum(room_taken) + if result { (old spread).room_taken() } else { 0 }

  edit product = products.get_or_insert(spread.outward, Product {})
  node = spread.start
  if product.spreads.has(node) { return false }
  product.spreads[node] = spread
  true
}

pub fn Counter.clear_cache(edit self) {
  claim identical(@links, old @links) and @cached_counts() == 0

  @products = Map()
  @changed = Set()
  @links_then = proof_only(@links)
  @room = @cache_limit
}

// Drops all that takes room.
fn Counter.start_over(edit self) {
  claim identical(@links, old @links) and identical(@changed, old @changed)
  claim every _, product in @products { product.rows.is_empty() and product.spreads.is_empty() }

  for _, edit product in @products {
    product.rows = Map()
    product.spreads = Map()
  }

  @room = @cache_limit
}

fn Counter.forget_stale(edit self) {
  claim identical(@links, old @links) and @changed.is_empty()

  if @changed.is_empty() { return }
  for at in 0..@products.size {
    invariant every i, entry in @products.entry_list() {
      if i < at {
        is_right(entry.value, @links, entry.key)
      } else {
        is_right(entry.value, @links_then, entry.key)
      }
    }

    hops = copy @products.key_at(at)
    affected = affected_starts(@links, @changed, hops, edit @products.value_at(at).budget)
      else @products.value_at(at).nodes()
    spec before = @products.value_at(at)
    @room += forget(edit @products.value_at(at), affected)
    proof still_right(before, @products.value_at(at), @links, @links_then, @changed, hops)
  }

  @changed = Set()
  @links_then = proof_only(@links)
}

// Drops what a product holds for these nodes, and returns the room that it took.
fn forget(edit product: Product, nodes: Set<NodeId>) -> Int {
  claim every node, row in product.rows {
    not nodes.has(node) and identical((old product).rows.get(node), some(row))
  }

  claim every node, count in product.own_counts {
    not nodes.has(node) and (old product).own_counts.get(node) == count
  }

  claim every node, spread in product.spreads {
    not nodes.has(node) and identical((old product).spreads.get(node), some(spread))
  }

  claim result == room_taken(old product) - room_taken(product)

  var freed = 0
  for node in nodes {
    // Each node that's done has gone. The prover is slow to find that by itself.
    invariant every done: NodeId {
      if nodes.has(done) and not _rest.has(done) {
        not product.rows.has(done)
          and not product.own_counts.has(done)
          and not product.spreads.has(done)
      }
    }

    product.own_counts.swap_remove(node)
    if product.rows.swap_remove(node) is some(row) { freed += row.value.size + 1 }
    if product.spreads.swap_remove(node) is some(spread) { freed += spread.size() }
  }

  freed
}

// The nodes from which the hops can lead to a changed link. Today's links are enough to find them:
// up to the first changed link on a path, they're the same as the ones that the cache saw. Each
// link that's followed comes out of the budget, and the result is none if that isn't enough.
fn affected_starts(
  links: Links,
  changed: Set<(Hop, NodeId)>,
  hops: [Hop],
  edit budget: Int,
) -> Set<NodeId>? {
  claim if result is some(starts) {
    every node: NodeId {
      starts.has(node) or not meets_change(links, changed, hops, node)
    }
  }

  var affected = Set<NodeId>()
  for at, hop in reverse hops {
    // Working from the last hop to the first, `affected` covers the hops that are done.
    invariant every node: NodeId {
      affected.has(node) or not meets_change(links, changed, hops[at..], node)
    }

    effort = links.links_into(hop, affected)
    if effort > budget { return none }
    budget -= effort

    var earlier = links.sources(hop, affected)
    add_changed(edit earlier, changed, hop)
    affected = earlier
  }

  affected
}

fn add_changed(edit nodes: Set<NodeId>, changed: Set<(Hop, NodeId)>, hop: Hop) {
  claim every node: NodeId {
    nodes.has(node) == ((old nodes).has(node) or changed.has((hop, node)))
  }

  for (changed_hop, node) in changed {
    invariant every other: NodeId {
      is_done = changed.has((hop, other)) and not _rest.has((hop, other))
      nodes.has(other) == ((old nodes).has(other) or is_done)
    }

    if changed_hop == hop { nodes.add(node) }
  }
}
