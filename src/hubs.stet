// Works out many nodes' own counts, without following the paths beyond a hub for each of them. A
// hub is a node on the way out that has many links onward, and that many paths come to.

part hubs_proofs

import ./hub_table { Arrival, HubTable, Route, Start, is_route, lookup_cost, paths_from, paths_via }
import ./links { Hop, Links }
import ./paths { meeting, paths, pattern_paths }
import ./rows { Count, NodeId, Row, add_scaled, count_at }
import ./sums { all_nodes, capped, capped_sum, sparse_sum, sum_of_one_term }

// A hub needs a count for each other hub, so a node must have a link for every this many of them.
// That saves the room in a large table for the best-linked nodes.
const hubs_per_link = 32

// These only affect speed and memory. Tests lower them, to get hubs in small networks.
pub data Limits {
  // A hub has at least this many links onward, and as many ways in.
  min_links: Size = 16,

  // No more hubs are added once the table holds this many counts.
  max_counts: Size = 20_000_000,
}

// A node, and how many hops of the way out come before it.
data Place { layer: Size, node: NodeId }

// The hubs along one way out. They're only right until a link changes.
pub type Hubs {
  outward: List<Hop>,
  limits: Limits,
  table: HubTable,
  counts_in_table: Int,

  // Each hub's number in the table, and by that number, the least that its paths cost to follow.
  numbers: Map<Place, Size>,
  costs: List<Int>,

  // For a node that may become a hub, its links inward and the routes that have come to it since.
  ways_in: Map<Place, Int>,

  // The least that following every path would have cost, less what the hubs have cost to add. None
  // are added without credit, so a table that turns out to be useless does little harm.
  credit: Int,

  // The links that have been followed.
  pub readonly effort: Int,
}
  claim every place, hub in @numbers {
    hub < @table.size() and @table.start(hub) == start_at(@outward, place)
  }

pub fn Hubs.new(links: ProofOnly<Links>, outward: [Hop], limits: Limits = Limits {}) -> Hubs {
  claim result.is_for(links, outward)

  Hubs {
    outward,
    limits,
    table: HubTable(links),
    counts_in_table: 0,
    numbers: Map(),
    costs: [],
    ways_in: Map(),
    credit: 0,
    effort: 0,
  }
}

// Counts the paths that follow the way out from a node, and then come back to that node.
pub fn Hubs.own_count(edit self, links: Links, node: NodeId) -> Count {
  proved require @is_for(links, @outward)
  claim @is_for(links, old @outward)
  claim result == capped(pattern_paths(links, @outward, node, node))

  (route, cost) = @follow(links, Place { layer: 0, node })
  @credit += cost + @dearest_hub(route)
  proof meeting(links, @outward, node, node)
  @table.own_count(route)
}

// Returns the route from a place, and the cost of following it.
// allow(deep-input): each hub that it stops to add is at least one hop further along the way out.
fn Hubs.follow(edit self, links: Links, from: Place) -> (Route, Int) {
  spec outward = old @outward
  spec start = start_at(outward, from)

  proved require @is_for(links, @outward) and from.layer <= @outward.size
  decreases (@outward.size - from.layer, 0)
  claim @extends(old self) and @table.fits(result.0) and result.0.start == start

  var row: Row = Map(), arrivals = List<Arrival>(), cost = 0
  row[from.node] = 1
  proof setting_out(links, start, row)
  for layer in from.layer..@outward.size {
    invariant @extends(old self) and every arrival in arrivals { @table.has(arrival) }

    // Each path has either stopped at a hub, or is in the row with the rest of the way to go.
    invariant is_under_way(links, start, arrivals, row, outward[layer..])

    spec earlier = arrivals
    var next: Row = Map()
    for at in 0..row.size {
      // The paths at each node either stop there, at a hub, or take the next hop.
      invariant has_moved(links, earlier, row, at, arrivals, next, outward[layer..])

      place = Place { layer, node: row.key_at(at) }
      count = row.value_at(at)
      ends = links.row(@outward[layer], place.node)
      if layer > from.layer
          and ends.size >= @limits.min_links
          and @hub_at(links, place) is some(hub) {
        arrival = Arrival { hub, count, start: proof_only(start_at(outward, place)) }
        proof stopping(links, earlier, row, at, arrivals, arrival, next, outward[layer..])
        arrivals.push(arrival)
      } else {
        spec before = next
        add_scaled(edit next, ends, count)
        proof going_on(links, earlier, row, at, arrivals, before, next, outward[layer..])
        cost += lookup_cost + ends.size
        @effort += ends.size
      }
    }

    proof all_moved(links, start, earlier, row, arrivals, next, outward[layer..])
    row = next
  }

  route = Route { arrivals, middles: row, start: proof_only(start) }
  proof at_the_middle(links, route)
  (route, cost)
}

// Returns the number of the hub at a place, and first adds it to the table if it's worth that.
fn Hubs.hub_at(edit self, links: Links, place: Place) -> Size? {
  proved require @is_for(links, @outward) and 0 < place.layer < @outward.size
  decreases (@outward.size - place.layer, 1)
  claim @extends(old self)
  claim if result is some(hub) {
    hub < @table.size() and @table.start(hub) == start_at(@outward, place)
  }

  if @numbers.get(place) is some(hub) { return hub }
  if not @is_worth_adding(links, place) { return none }

  (route, cost) = @follow(links, place)
  hub = @table.size()
  @costs.push(cost + @dearest_hub(route))
  @credit -= cost + @table.cost_to_add(route)
  @counts_in_table += hub + 1 + route.arrivals.size + 2 * route.middles.size
  @table.add(route)
  @numbers[place] = hub
  hub
}

// Notes that a route has come to a place, and decides whether to make a hub of it.
fn Hubs.is_worth_adding(edit self, links: Links, place: Place) -> Bool {
  if @credit <= 0 or @counts_in_table >= @limits.max_counts { return false }
  if links.row(@outward[place.layer], place.node).size * hubs_per_link < @table.size() {
    return false
  }

  // Many routes can come by one link, if they've met at the node before.
  inward = links.row(@outward[place.layer - 1].reversed(), place.node).size
  edit ways_in = @ways_in.get_or_insert(place, inward)
  ways_in += 1
  ways_in > @limits.min_links
}

// The paths beyond a route's hubs may run together, so only one hub's cost is sure to be saved.
fn Hubs.dearest_hub(self, route: Route) -> Int {
  route.arrivals.map(arrival => @costs[arrival.hub]).max() else 0
}
