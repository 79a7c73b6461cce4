// Keeps rows, spreads and own counts from one query to the next. The rows and spreads share a
// limited room, and are all dropped when it runs out. Own counts take none of it.

part sweep, sweep_proofs

import ./links { Hop, Links, Worked, is_product_row }
import ./paths { meeting, paths, pattern_paths }
import ./rows { Count, NodeId, Row }
import ./spread { Spread }
import ./sums { capped }

// What's kept for one list of hops, whose paths are counted by a product of matrices.
type Product {
  rows: Map<NodeId, Frozen<Row>> = Map(),

  // The spreads of busy nodes, which may be in the evidence of a great many others.
  spreads: Map<NodeId, Spread> = Map(),

  // The diagonal of the product times its transpose. Ranking a node's peers needs this of every
  // candidate, and it's far smaller than their rows.
  own_counts: Map<NodeId, Count> = Map(),

  // The effort that the rows and own counts took, less that of the sweeps since.
  budget: Int = 0,
}

pub type Cache {
  products: Map<List<Hop>, Product>,
  pub readonly links: ProofOnly<Links>,

  // The most counts that the rows and spreads may hold, and how many more can be added.
  pub readonly limit: Size,
  pub readonly room: Size,
}
  claim every hops, product in @products { is_right(product, @links, hops) }

  // The rows and spreads and the room that's left add up to the limit, which never changes.
  claim @products.values().sum(room_taken) + @room == @limit
  claim every method { @limit == old @limit }
  claim every method except [sweep, skip_sweep] { identical(@links, old @links) }

pub fn Cache.new(links: ProofOnly<Links>, limit: Size) -> Cache {
  claim result.is_for(links) and result.limit == limit and result.counts_held() == 0

  Cache { products: Map(), links, limit, room: limit }
}

pub fn Cache.is_empty(self) -> Bool { @products.is_empty() }

pub fn Cache.row(self, hops: [Hop], from: NodeId) -> Frozen<Row>? {
  claim if result is some(row) { is_product_row(row.value, @links, hops, from) }

  product = try @products.get(hops)
  product.rows.get(from)
}

// Keeps a row if it fits, and returns it either way.
pub fn Cache.keep_row(edit self, hops: [Hop], from: NodeId, take worked: Worked) -> Frozen<Row> {
  proved require is_product_row(worked.row, @links, hops, from)
  claim is_product_row(result.value, @links, hops, from)

  row = Frozen.of(worked.row)

  // An empty row takes memory too.
  size = row.value.size + 1
  if @make_room(size) and add_row(edit @products, hops, from, row, worked.effort) { @room -= size }
  row
}

// Takes a node's spread out of the cache, so that more of it can be traced.
pub fn Cache.take_spread(edit self, outward: [Hop], node: NodeId) -> Spread? {
  claim if result is some(spread) { spread.is_from(@links, outward, node) }

  spread = try remove_spread(edit @products, outward, node)
  @room += spread.size()
  spread
}

// Keeps a spread if it fits, along with what has been traced in it.
pub fn Cache.keep_spread(edit self, take spread: Spread) {
  proved require spread.is_from(@links, spread.outward, spread.start)

  size = spread.size()
  if @make_room(size) and add_spread(edit @products, spread) { @room -= size }
}

// Drops every row and spread if there's too little room. Returns false if even that wouldn't do.
fn Cache.make_room(edit self, size: Int) -> Bool {
  claim if result { size <= @room }

  if size > @limit { return false }
  if size > @room { @start_over() }
  true
}

fn Cache.start_over(edit self) {
  claim every _, product in @products { product.rows.is_empty() and product.spreads.is_empty() }

  for _, edit product in @products {
    product.rows = Map()
    product.spreads = Map()
  }

  @room = @limit
}

// Returns false if the node already has one there.
fn add_row(
  edit products: Map<List<Hop>, Product>,
  hops: [Hop],
  from: NodeId,
  row: Frozen<Row>,
  effort: Int,
) -> Bool {
  claim products.values().sum(room_taken)
    == (old products).values().sum(room_taken) + if result { row.value.size + 1 } else { 0 }

  edit product = products.get_or_insert(hops, Product {})
  if product.rows.has(from) { return false }
  spec before = room_taken(product)
  product.rows[from] = row
  product.budget += effort
  prove room_taken(product) == before + row.value.size + 1
  true
}

// Returns false if the node already has one there.
fn add_spread(edit products: Map<List<Hop>, Product>, take spread: Spread) -> Bool {
  claim products.values().sum(room_taken)
    == (old products).values().sum(room_taken) + if result { (old spread).room_taken() } else { 0 }

  edit product = products.get_or_insert(spread.outward, Product {})
  node = spread.start
  if product.spreads.has(node) { return false }
  product.spreads[node] = spread
  true
}

fn remove_spread(edit products: Map<List<Hop>, Product>, hops: [Hop], node: NodeId) -> Spread? {
  claim products.values().sum(room_taken)
    == (old products).values().sum(room_taken) - (result?.room_taken() else 0)

  edit product = products.get(hops) else return none
  product.spreads.swap_remove(node)
}

pub fn Cache.own_count(self, outward: [Hop], node: NodeId) -> Count? {
  claim if result is some(count) { count == capped(pattern_paths(@links, outward, node, node)) }

  product = try @products.get(outward)
  product.own_counts.get(node)
}

// Takes the own counts by a way out from the cache, so that more can be added to them.
pub fn Cache.take_own_counts(edit self, outward: [Hop]) -> Map<NodeId, Count> {
  claim are_own_counts(result, @links, outward)

  edit product = @products.get(outward) else return Map()
  replace(edit product.own_counts, Map())
}

// Puts the own counts back. `effort` is what the added ones took.
pub fn Cache.keep_own_counts(
  edit self,
  outward: [Hop],
  take counts: Map<NodeId, Count>,
  effort: Int,
) {
  proved require are_own_counts(counts, @links, outward)

  edit product = @products.get_or_insert(outward, Product {})
  product.own_counts = counts
  product.budget += effort
}

// Claims use the definitions below.

// All that the cache holds is right for these links.
pub spec fn Cache.is_for(self, links: Links) -> Bool { identical(@links, links) }

spec fn is_right(product: Product, links: Links, hops: [Hop]) -> Bool {
  (every node, row in product.rows { is_product_row(row.value, links, hops, node) })
    and (every node, spread in product.spreads { spread.is_from(links, hops, node) })
    and are_own_counts(product.own_counts, links, hops)
}

pub spec fn are_own_counts(counts: Map<NodeId, Count>, links: Links, outward: [Hop]) -> Bool {
  every node, count in counts { count == capped(pattern_paths(links, outward, node, node)) }
}

// The counts in all the rows and spreads.
pub spec fn Cache.counts_held(self) -> Int {
  claim result <= @limit

  @products.values()
    .sum(product => product.rows.values().sum(row => row.value.size) + in_spreads(product))
}

// A row takes room for each of its counts, and one more for itself.
spec fn room_taken(product: Product) -> Int {
  claim result >= 0

  product.rows.values().sum(row => row.value.size + 1) + in_spreads(product)
}

spec fn in_spreads(product: Product) -> Int {
  product.spreads.values().sum(spread => spread.room_taken())
}
