// Counts paths, and caches the rows of the sparse products that it works out along the way.
//
// A change to a link only makes a note. The next query then drops just the rows whose paths could
// reach a changed link, so a batch of changes costs one sweep of the network and not one for each.

import ./links { Hop, Links, way_back }
import ./rows { Count, NodeId, Row, add_scaled, dot }

// The parts of a product of matrices that have been needed so far.
type Product {
  rows: Map<NodeId, Frozen<Row>> = Map(),

  // The diagonal of the product times its transpose. Ranking a node's peers needs this of every
  // candidate, and it's far smaller than their rows.
  round_trips: Map<NodeId, Count> = Map(),
}

pub type Counter {
  pub readonly links: Links,
  products: Map<List<Hop>, Product>,

  // Where links have changed since the products were last brought up to date.
  changed: Set<(Hop, NodeId)>,

  // The most counts that the cached rows may hold, and how many more can be added to them.
  cache_limit: Size,
  room: Size,
}

pub fn Counter.new(cache_limit: Size) -> Counter {
  Counter { links: Links.new(), products: Map(), changed: Set(), cache_limit, room: cache_limit }
}

pub fn Counter.set_link(edit self, hop: Hop, from: NodeId, to: NodeId, count: Count) {
  if @links.count(hop, from, to) == count { return }
  @links.set(hop, from, to, count)
  if @products.is_empty() { return }
  @changed.add((hop, from))
  @changed.add((hop.reversed(), to))
}

// Counts the paths from one node to another that follow `outward` and then come back. They're the
// pairs of outward paths that meet, so the matrix of the whole pattern is never built.
pub fn Counter.count(edit self, outward: [Hop], from: NodeId, to: NodeId) -> Count {
  from_row = @row(outward, from)
  to_row = @row(outward, to)
  dot(from_row.value, to_row.value)
}

// Does what `count` does, for all the nodes that the paths can end at.
pub fn Counter.count_to_all(edit self, outward: [Hop], from: NodeId) -> Row {
  back = way_back(outward)
  middles = @row(outward, from)
  var total: Row = Map()
  for middle, count in middles.value { add_scaled(edit total, @row(back, middle).value, count) }
  total
}

// Counts the paths that follow `outward` from a node, and then come back to that node.
pub fn Counter.round_trips(edit self, outward: [Hop], node: NodeId) -> Count {
  @forget_stale()
  edit product = @products.get_or_insert(outward, Product {})
  if product.round_trips.get(node) is some(count) { return count }

  row = @links.product_row(outward, node)
  count = dot(row, row)
  product.round_trips[node] = count
  count
}

// Counts the paths that follow the hops from one node, by where they end.
pub fn Counter.row(edit self, hops: [Hop], from: NodeId) -> Frozen<Row> {
  @forget_stale()
  if @products.get(hops) is some(product) and product.rows.get(from) is some(row) { return row }

  row = Frozen.of(@links.product_row(hops, from))

  // An empty row takes memory too.
  size = row.value.size + 1
  if size > @cache_limit { return row }
  if size > @room { @forget_rows() }
  @room -= size
  @products.get_or_insert(hops, Product {}).rows[from] = row
  row
}

pub fn Counter.clear_cache(edit self) {
  @products = Map()
  @changed = Set()
  @room = @cache_limit
}

fn Counter.forget_rows(edit self) {
  for _, edit product in @products { product.rows = Map() }
  @room = @cache_limit
}

fn Counter.forget_stale(edit self) {
  if @changed.is_empty() { return }
  for hops, edit product in @products {
    for node in affected_starts(@links, @changed, hops) {
      product.round_trips.swap_remove(node)
      if product.rows.swap_remove(node) is some(row) { @room += row.value.size + 1 }
    }
  }

  @changed = Set()
}

// The nodes from which the hops can lead to a changed link. Today's links are enough to find them:
// up to the first changed link on a path, they're the same as the ones that the cache saw.
fn affected_starts(links: Links, changed: Set<(Hop, NodeId)>, hops: [Hop]) -> Set<NodeId> {
  var affected = Set<NodeId>()
  for hop in reverse hops {
    var earlier = Set<NodeId>()
    for node in affected {
      for previous, _ in links.row(hop.reversed(), node) { earlier.add(previous) }
    }

    for (changed_hop, node) in changed {
      if changed_hop == hop { earlier.add(node) }
    }

    affected = earlier
  }

  affected
}
