// Keeps the number of paths between each two hubs, out to a pattern's middle and back.
//
// A node's outward paths may reach much of the network, and yet nearly all go through a few hubs.
// Its own count then comes from a few entries of this table, without following those paths.

part hub_table_proofs

import ./links { Hop, Links }
import ./paths { paths }
import ./rows { Count, NodeId, Row, add_product, add_scaled, count_at, dot }
import ./sums { all_nodes, capped, capped_dot, capped_sum, sparse_sum }

// A node on the way out, and the hops that are left from there to the middle.
pub data Start { hops: List<Hop>, node: NodeId }

// Some paths that have come to a hub, which is given by its number in the table.
pub data Arrival { hub: Size, count: Count, start: ProofOnly<Start> }

// The outward paths from one node, each as far as its first hub, or else to the middle.
pub data Route { arrivals: List<Arrival>, middles: Row, start: ProofOnly<Start> }

// Costs are counted in links that are followed, or counts that are added to a row. Looking up a
// node's row takes as long as this many, and one takes as long as this many multiplications.
pub const lookup_cost = 32
const steps_per_link = 4

type Hub {
  route: Route,

  // The paths that it shares with each earlier hub, and then with itself.
  shared: List<Count>,

  // What it costs `spell_out` to add all of its paths to a row.
  row_cost: Count,
}

pub type HubTable {
  hubs: List<Hub>,

  // For each middle node, the hubs whose routes end there, and by how many paths.
  visitors: Map<NodeId, Row>,

  // The arrivals of all the hubs' routes.
  arrival_count: Int,
  pub readonly links: ProofOnly<Links>,
}
  // A hub's own route only comes to hubs that were added before it.
  claim every at, hub in @hubs {
    is_route(hub.route, @links)
      and every arrival in hub.route.arrivals { arrival.hub < at and @has(arrival) }
  }

  claim every at, hub in @hubs {
    hub.shared.size == at + 1 and every other, count in hub.shared {
      count == capped(shared_paths(@links, hub.route.start, @hubs[other].route.start))
    }
  }

  claim every middle: NodeId, hub: Size {
    visits(@visitors, middle, hub)
      == if hub < @hubs.size { count_at(@hubs[hub].route.middles, middle) } else { 0 }
  }

pub fn HubTable.new(links: ProofOnly<Links>) -> HubTable {
  HubTable { hubs: [], visitors: Map(), arrival_count: 0, links }
}

pub fn HubTable.size(self) -> Size { @hubs.size }

// Makes a hub of the node that a route starts from. Its number is the table's old size.
pub fn HubTable.add(edit self, take route: Route) {
  proved require @fits(route)
  claim @extends(old self) and @size() == (old self).size() + 1
  claim @start((old self).size()) == old route.start

  var shared = @shared_at(route.middles)
  own = @own_by_pairs(route, shared)
  number = @hubs.size
  spec at_middles = shared
  for other in 0..number {
    invariant shared.size == number
    invariant every hub in other..number { shared[hub] == at_middles[hub] }
    invariant every hub in 0..other {
      shared[hub] == capped(shared_paths(@links, route.start, @start(hub)))
    }

    shared[other] = @shared_with(route, other, shared[other])
  }

  shared.push(own)
  row_cost = add_product(@cost_to_spell_out(route), 1, u64(route.middles.size + lookup_cost))
  add_visitor(edit @visitors, number, route.middles)
  @arrival_count += route.arrivals.size
  @hubs.push(Hub { route, shared, row_cost })
}

fn add_visitor(edit visitors: Map<NodeId, Row>, hub: Size, middles: Row) {
  claim every middle: NodeId, other: Size {
    visits(visitors, middle, other)
      == if other == hub and middles.has(middle) {
        count_at(middles, middle)
      } else {
        visits(old visitors, middle, other)
      }
  }

  for middle, count in middles {
    invariant every node: NodeId, other: Size {
      is_done = other == hub and middles.has(node) and not _rest.has(node)
      visits(visitors, node, other)
        == if is_done { count_at(middles, node) } else { visits(old visitors, node, other) }
    }

    visitors.get_or_insert(middle, Map())[hub] = count
  }
}

// Counts the paths from the start of a route to the middle, and back to that start.
pub fn HubTable.own_count(self, take route: Route) -> Count {
  spec start = old route.start

  proved require @fits(route)
  claim result == capped(shared_paths(@links, start, start))

  // If the hubs have only a small share of the paths, it's quicker to work out the whole row.
  row_cost = @cost_to_spell_out(route)
  if row_cost > lookup_cost * route.middles.size and row_cost > @cost_of_pairs(route) {
    return @own_by_pairs(route, @shared_at(route.middles))
  }

  var row = take route.middles
  @spell_out(edit row, route.arrivals, 1, proof_only(@hubs.size))
  proof whole_row(@links, start, row)
  dot(row, row)
}

// Adds the paths that go on from some arrivals to a row of middle nodes, `factor` times over.
// allow(deep-input): a hub's arrivals are at least one hop further along the way out.
fn HubTable.spell_out(
  self,
  edit row: Row,
  arrivals: [Arrival],
  factor: Count,
  below: ProofOnly<Size>,
) {
  spec limit = below

  proved require every arrival in arrivals { arrival.hub < below and @has(arrival) }
  decreases limit
  claim terminates
  claim every middle: NodeId {
    count_at(row, middle)
      == capped(count_at(old row, middle) + factor * paths_via(@links, arrivals, middle))
  }

  for at, arrival in arrivals {
    invariant every middle: NodeId {
      count_at(row, middle)
        == capped(count_at(old row, middle) + factor * paths_via(@links, arrivals[..at], middle))
    }

    route = @hubs[arrival.hub].route
    count = add_product(0, factor, arrival.count)
    add_scaled(edit row, route.middles, count)
    @spell_out(edit row, route.arrivals, count, proof_only(arrival.hub))
    proof one_more_arrival(@links, arrivals, at, route, factor)
  }
}

fn HubTable.cost_to_spell_out(self, route: Route) -> Count {
  var cost: Count = 0
  for arrival in route.arrivals { cost = add_product(cost, 1, @hubs[arrival.hub].row_cost) }
  cost
}

// What `shared_at` and `own_by_pairs` cost for a route.
fn HubTable.cost_of_pairs(self, route: Route) -> Int {
  var steps = route.arrivals.size * route.arrivals.size + @hubs.size
  if route.middles.size > 0 { steps += @arrival_count }
  for middle, _ in route.middles { steps += (@visitors.get(middle)?.size else 0) }
  lookup_cost * route.middles.size + steps / steps_per_link
}

pub fn HubTable.cost_to_add(self, route: Route) -> Int {
  @cost_of_pairs(route) + @hubs.size * route.arrivals.size / steps_per_link
}

// For each hub, counts the pairs of its paths and the row's that end at the same middle node.
fn HubTable.shared_at(self, middles: Row) -> List<Count> {
  claim @are_shared_at(result, middles)

  var shared: List<Count> = List.filled(@hubs.size, 0)
  if middles.is_empty() { return shared }
  for at in 0..middles.size {
    invariant shared.size == @hubs.size
    invariant every hub in 0..shared.size {
      so_far =
        middles.entry_list()[..at].sum(entry => entry.value * visits(@visitors, entry.key, hub))
      so_far >= 0 and shared[hub] == capped(so_far)
    }

    if @visitors.get(middles.key_at(at)) is some(visitors) {
      add_scaled_densely(edit shared, visitors, middles.value_at(at))
    }
  }

  prove every at, hub in @hubs {
    shared[at] == capped(
      all_nodes().sum(node => count_at(hub.route.middles, node) * count_at(middles, node))
    )
  } by {
    sparse_sum(middles, node => count_at(hub.route.middles, node))
  }

  // So far that's only the paths that meet no further hub.
  spec direct = shared
  for at, hub in @hubs {
    invariant shared.size == @hubs.size
    invariant every later in at..shared.size { shared[later] == direct[later] }
    invariant every done in 0..at {
      shared[done] == capped(shared_with_row(@links, @start(done), middles))
    }

    proof route_meets_row(@links, hub.route, middles, shared)
    shared[at] = weigh(shared[at], hub.route.arrivals, shared)
  }

  shared
}

// Does what `add_scaled` does, for a total that has a count for every hub.
fn add_scaled_densely(edit total: List<Count>, row: Row, factor: Count) {
  claim total.size == old total.size
  claim every hub in 0..total.size {
    total[hub] == capped((old total)[hub] + factor * count_at(row, hub))
  }

  for hub, count in row {
    invariant total.size == old total.size and every at in 0..total.size {
      total[at]
        == capped((old total)[at] + if _rest.has(at) { 0 } else { factor * count_at(row, at) })
    }

    total[hub] = add_product(total[hub], factor, count)
  }
}

// Counts the paths that a route shares with a hub, given those that take it through no hub.
fn HubTable.shared_with(self, route: Route, hub: Size, at_middles: Count) -> Count {
  proved require @fits(route) and hub < @hubs.size
  proved require at_middles == capped(shared_with_row(@links, @start(hub), route.middles))
  claim result == capped(shared_paths(@links, route.start, @start(hub)))

  spec start = @start(hub)
  var total = at_middles
  for at, arrival in route.arrivals {
    invariant total == capped(at_middles + shared_via(@links, route.arrivals[..at], start))

    total = add_product(total, arrival.count, @between(arrival.hub, hub))
  }

  proof route_meets_start(@links, route, start)
  total
}

fn HubTable.between(self, a: Size, b: Size) -> Count {
  require a < @hubs.size and b < @hubs.size
  claim result == capped(shared_paths(@links, @start(a), @start(b)))

  @hubs[max(a, b)].shared[min(a, b)]
}

// Adds up a route's own paths, first those that go out through no hub, and then by that hub.
fn HubTable.own_by_pairs(self, route: Route, shared: [Count]) -> Count {
  proved require @fits(route) and @are_shared_at(shared, route.middles)
  claim result == capped(shared_paths(@links, route.start, route.start))

  proof route_meets_row(@links, route, route.middles, shared)
  var total = weigh(dot(route.middles, route.middles), route.arrivals, shared)
  spec without_hubs = total
  for at, out in route.arrivals {
    invariant total == capped(without_hubs + shared_via(@links, route.arrivals[..at], route.start))

    prove shared_paths(@links, route.start, out.start)
      == shared_paths(@links, out.start, route.start)
    total = add_product(total, out.count, @shared_with(route, out.hub, shared[out.hub]))
  }

  proof route_meets_start(@links, route, route.start)
  total
}

// Adds to `total` the count of each arrival's hub, once for each path that came to it.
fn weigh(total: Count, arrivals: [Arrival], counts: [Count]) -> Count {
  claim result == capped(total + weighed(arrivals, counts))

  var sum = total
  for arrival in arrivals { sum = add_product(sum, arrival.count, counts[arrival.hub]) }
  sum
}
