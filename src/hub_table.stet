// Keeps the number of paths between each two hubs, out to a pattern's middle and back.
//
// A node's outward paths may reach much of the network, and yet nearly all go through a few hubs.
// Its round trips then come from a few entries of this table, without following those paths.

import ./links { Hop, Links }
import ./paths { paths }
import ./rows { Count, NodeId, Row, add_product, count_at, dot }
import ./sums { all_nodes, capped, capped_dot, sparse_sum }

// A node on the way out, and the hops that are left from there to the middle.
pub data Start { hops: List<Hop>, node: NodeId }

// Some paths that have come to a hub, which is given by its number in the table.
pub data Arrival { hub: Size, count: Count, start: ProofOnly<Start> }

// The outward paths from one node, each as far as its first hub, or else to the middle.
pub data Route { arrivals: List<Arrival>, middles: Row, start: ProofOnly<Start> }

type Hub {
  // A hub's own route only comes to hubs that were added before it.
  arrivals: List<Arrival>,
  route: ProofOnly<Route>,

  // The paths that it shares with each of those, and then with itself.
  shared: List<Count>,
}

pub type HubTable {
  hubs: List<Hub>,

  // For each middle node, the hubs whose routes end there, and by how many paths.
  visitors: Map<NodeId, Row>,

  // The arrivals of all the hubs' routes.
  arrival_count: Int,
  pub readonly links: ProofOnly<Links>,
}

pub fn HubTable.new(links: ProofOnly<Links>) -> HubTable {
  HubTable { hubs: [], visitors: Map(), arrival_count: 0, links }
}

pub fn HubTable.size(self) -> Size { @hubs.size }

// Makes a hub of the node that a route starts from. Its number is the table's old size.
pub fn HubTable.add(edit self, take route: Route) {
  var shared = @shared_at(route.middles)
  own = @own(route, shared)
  number = @hubs.size
  for other in 0..number {
    shared[other] = weigh(shared[other], route.arrivals, hub => @between(hub, other))
  }

  shared.push(own)
  for middle, count in route.middles { @visitors.get_or_insert(middle, Map())[number] = count }
  @arrival_count += route.arrivals.size
  @hubs.push(Hub { arrivals: route.arrivals, route: proof_only(route), shared })
}

// Counts the paths from the start of a route to the middle, and back to that start.
pub fn HubTable.round_trips(self, route: Route) -> Count { @own(route, @shared_at(route.middles)) }

// About how many multiplications `round_trips` takes.
pub fn HubTable.steps(self, route: Route) -> Int {
  var steps = route.arrivals.size * route.arrivals.size + @hubs.size
  if route.middles.size > 0 { steps += @arrival_count }
  for middle, _ in route.middles { steps += @visitors.get(middle)?.size else 0 }
  steps
}

// About how many multiplications `add` takes.
pub fn HubTable.steps_to_add(self, route: Route) -> Int {
  @steps(route) + @hubs.size * route.arrivals.size
}

fn HubTable.between(self, a: Size, b: Size) -> Count { @hubs[max(a, b)].shared[min(a, b)] }

// For each hub, counts the pairs of its paths and the row's that end at the same middle node.
fn HubTable.shared_at(self, middles: Row) -> List<Count> {
  var shared: List<Count> = List.filled(@hubs.size, 0)
  if middles.is_empty() { return shared }
  for middle, count in middles {
    visitors = @visitors.get(middle) else continue
    for hub, visits in visitors { shared[hub] = add_product(shared[hub], count, visits) }
  }

  for at, hub in @hubs {
    shared[at] = weigh(shared[at], hub.arrivals, earlier => shared[earlier])
  }

  shared
}

// A round trip goes through a hub or not on its way out, and likewise on its way back.
fn HubTable.own(self, route: Route, shared: [Count]) -> Count {
  out_without_hubs = weigh(dot(route.middles, route.middles), route.arrivals, back => shared[back])
  weigh(out_without_hubs, route.arrivals, out => {
    weigh(shared[out], route.arrivals, back => @between(out, back))
  })
}

// Adds to `total` what each arrival's hub is worth, once for each path that came to it.
fn weigh(total: Count, arrivals: [Arrival], worth: fn(Size) -> Count) -> Count {
  var sum = total
  for arrival in arrivals { sum = add_product(sum, arrival.count, worth(arrival.hub)) }
  sum
}
