// Counts the round trips of many nodes, without following the paths beyond a hub for each of them.

import ./hub_table { Arrival, HubTable, Route, Start }
import ./links { Hop, Links }
import ./rows { Count, NodeId, Row, add_scaled, dot }

// Costs are counted in links that are followed. Looking up a node's links takes as long as
// following this many, and following one takes as long as this many of the table's steps.
const lookup_cost = 32
const steps_per_link = 8

// A hub needs a count for each other hub, so a node must have a link for every this many of them.
// That saves the room in a large table for the best-linked nodes.
const hubs_per_link = 32

// These only affect speed and memory. Tests lower them, to get hubs in small networks.
pub data Limits {
  // A hub has at least this many links onward, and as many ways in.
  min_links: Size = 16,

  // No more hubs are added once the table holds this many counts.
  max_counts: Size = 20_000_000,
}

// A node, and how many hops of the way out come before it.
data Place { layer: Size, node: NodeId }

// The hubs along one way out. They're only right until a link changes.
pub type Hubs {
  outward: List<Hop>,
  limits: Limits,
  table: HubTable,
  counts: Int,

  // The table's hubs in order, each with the least that it would cost to follow its paths.
  costs: Map<Place, Int>,

  // For a node that may become a hub, its links inward and the routes that have come to it since.
  ways_in: Map<Place, Int>,

  // The least that following every path would have cost, less what the hubs have cost to add. None
  // are added without credit, so a table that turns out to be useless does little harm.
  credit: Int,

  // The links that have been followed.
  pub readonly effort: Int,
}

pub fn Hubs.new(links: ProofOnly<Links>, outward: [Hop], limits: Limits = Limits {}) -> Hubs {
  Hubs {
    outward,
    limits,
    table: HubTable(links),
    counts: 0,
    costs: Map(),
    ways_in: Map(),
    credit: 0,
    effort: 0,
  }
}

// Counts the paths that follow the way out from a node, and then come back to that node.
pub fn Hubs.round_trips(edit self, links: Links, node: NodeId) -> Count {
  (route, cost) = @follow(links, Place { layer: 0, node })
  @credit += cost + @dearest_hub(route)
  if route.arrivals.is_empty() { return dot(route.middles, route.middles) }

  saving = route.arrivals.sum(arrival => @costs.value_at(arrival.hub))
  if @table.steps(route) / steps_per_link <= cost + saving { return @table.round_trips(route) }

  worked = links.product_row(@outward, node)
  @effort += worked.effort
  dot(worked.row, worked.row)
}

// Returns the route from a place, and the cost of following it.
fn Hubs.follow(edit self, links: Links, from: Place) -> (Route, Int) {
  claim terminates

  var row: Row = Map(), arrivals = List<Arrival>(), cost = 0
  row[from.node] = 1
  for layer in from.layer..@outward.size {
    var next: Row = Map()
    for node, count in row {
      ends = links.row(@outward[layer], node)
      place = Place { layer, node }
      if layer > from.layer
          and ends.size >= @limits.min_links
          and @hub_at(links, place) is some(hub) {
        arrivals.push(Arrival { hub, count, start: proof_only(@start(place)) })
      } else {
        add_scaled(edit next, ends, count)
        cost += lookup_cost + ends.size
        @effort += ends.size
      }
    }

    row = next
  }

  (Route { arrivals, middles: row, start: proof_only(@start(from)) }, cost)
}

// Returns the number of the hub at a place, and first adds it to the table if it's worth that.
fn Hubs.hub_at(edit self, links: Links, place: Place) -> Size? {
  if @costs.position(place) is some(hub) { return hub }
  if not @is_worth_adding(links, place) { return none }

  (route, cost) = @follow(links, place)
  hub = @table.size()
  @costs[place] = cost + @dearest_hub(route)
  @credit -= cost + route.middles.size + @table.steps_to_add(route) / steps_per_link
  @counts += hub + 1 + route.arrivals.size + route.middles.size
  @table.add(route)
  hub
}

// Notes that a route has come to a place, and decides whether to make a hub of it.
fn Hubs.is_worth_adding(edit self, links: Links, place: Place) -> Bool {
  if @credit <= 0 or @counts >= @limits.max_counts { return false }
  if links.row(@outward[place.layer], place.node).size * hubs_per_link < @table.size() {
    return false
  }

  // Many routes can come by one link, if they've met at the node before.
  inward = links.row(@outward[place.layer - 1].reversed(), place.node).size
  edit ways_in = @ways_in.get_or_insert(place, inward)
  ways_in += 1
  ways_in > @limits.min_links
}

// The paths beyond a route's hubs may run together, so only one hub's cost is sure to be saved.
fn Hubs.dearest_hub(self, route: Route) -> Int {
  route.arrivals.map(arrival => @costs.value_at(arrival.hub)).max() else 0
}

spec fn Hubs.start(self, place: Place) -> Start {
  Start { hops: @outward[place.layer..], node: place.node }
}
