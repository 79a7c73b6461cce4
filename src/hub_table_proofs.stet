// The definitions and lemmas behind the hub table's claims.

part of hub_table

pub spec fn paths_from(links: Links, start: Start, middle: NodeId) -> Int {
  claim result >= 0

  paths(links, start.hops, start.node, middle)
}

// The pairs of paths, one from each start, that end at the same middle node.
pub spec fn shared_paths(links: Links, a: Start, b: Start) -> Int {
  claim result >= 0

  all_nodes().sum(node => paths_from(links, a, node) * paths_from(links, b, node))
}

spec fn shared_with_row(links: Links, start: Start, middles: Row) -> Int {
  claim result >= 0

  all_nodes().sum(node => paths_from(links, start, node) * count_at(middles, node))
}

// The paths that go on from some arrivals to a middle node.
pub spec fn paths_via(links: Links, arrivals: [Arrival], middle: NodeId) -> Int {
  claim result >= 0

  arrivals.sum(arrival => arrival.count * paths_from(links, arrival.start, middle))
}

// The route accounts for every path from its start, once.
pub spec fn is_route(route: Route, links: Links) -> Bool {
  every middle: NodeId {
    capped(paths_from(links, route.start, middle))
      == capped(count_at(route.middles, middle) + paths_via(links, route.arrivals, middle))
  }
}

pub spec fn HubTable.start(self, hub: Int) -> Start {
  if 0 <= hub < @hubs.size { @hubs[hub].route.start } else { Start { hops: [], node: 0 } }
}

pub spec fn HubTable.has(self, arrival: Arrival) -> Bool {
  arrival.hub < @hubs.size and @start(arrival.hub) == arrival.start
}

pub spec fn HubTable.extends(self, earlier: HubTable) -> Bool {
  identical(@links, earlier.links)
    and @hubs.size >= earlier.hubs.size
    and every hub in 0..earlier.hubs.size { @start(hub) == earlier.start(hub) }
}

// The route is right, and only comes to this table's hubs.
pub spec fn HubTable.fits(self, route: Route) -> Bool {
  is_route(route, @links) and every arrival in route.arrivals { @has(arrival) }
}

spec fn HubTable.are_shared_at(self, shared: [Count], middles: Row) -> Bool {
  shared.size == @hubs.size and every hub, count in shared {
    count == capped(shared_with_row(@links, @start(hub), middles))
  }
}

spec fn visits(visitors: Map<NodeId, Row>, middle: NodeId, hub: Size) -> Count {
  if visitors.get(middle) is some(row) { count_at(row, hub) } else { 0 }
}

spec fn weighed(arrivals: [Arrival], counts: [Count]) -> Int {
  claim result >= 0

  arrivals.sum(arrival => arrival.count * (counts.get(arrival.hub) else 0))
}

spec fn shared_via(links: Links, arrivals: [Arrival], start: Start) -> Int {
  claim result >= 0

  arrivals.sum(arrival => arrival.count * capped(shared_paths(links, arrival.start, start)))
}

proof fn whole_row(links: Links, start: Start, row: Row) {
  require every node: NodeId {
    count_at(row, node) == capped(paths_from(links, start, node))
  }

  claim capped(all_nodes().sum(node => count_at(row, node) * count_at(row, node)))
    == capped(shared_paths(links, start, start))

  capped_dot(
    node => count_at(row, node),
    node => count_at(row, node),
    node => paths_from(links, start, node),
    node => paths_from(links, start, node),
  )
}

// The paths that go on from an arrival are those of its hub's route.
proof fn one_more_arrival(links: Links, arrivals: [Arrival], at: Int, route: Route, factor: Count) {
  require 0 <= at < arrivals.size, is_route(route, links), route.start == arrivals[at].start
  claim every middle: NodeId {
    count = capped(factor * arrivals[at].count)
    capped(factor * paths_via(links, arrivals[..at + 1], middle)) == capped(
      factor * paths_via(links, arrivals[..at], middle)
        + count * count_at(route.middles, middle)
        + count * paths_via(links, route.arrivals, middle)
    )
  }
}

proof fn route_meets_row(links: Links, route: Route, row: Row, shared: [Count]) {
  require is_route(route, links)
  require every arrival in route.arrivals {
    (shared.get(arrival.hub) else 0) == capped(shared_with_row(links, arrival.start, row))
  }

  claim capped(shared_with_row(links, route.start, row)) == capped(
    capped(all_nodes().sum(node => count_at(route.middles, node) * count_at(row, node)))
      + weighed(route.arrivals, shared)
  )

  route_meets(links, route, node => count_at(row, node), arrival => shared.get(arrival.hub) else 0)
}

proof fn route_meets_start(links: Links, route: Route, start: Start) {
  require is_route(route, links)
  claim capped(shared_paths(links, route.start, start)) == capped(
    capped(shared_with_row(links, start, route.middles)) + shared_via(links, route.arrivals, start)
  )

  route_meets(
    links,
    route,
    node => paths_from(links, start, node),
    arrival => capped(shared_paths(links, arrival.start, start)),
  )
}

// What a route's start shares with other paths is what its middles do, and what its hubs do.
proof fn route_meets(
  links: Links,
  route: Route,
  other: fn(NodeId) -> Int,
  worth: fn(Arrival) -> Int,
) {
  require is_route(route, links), every node: NodeId { other(node) >= 0 }
  require every arrival in route.arrivals {
    worth(arrival)
      == capped(all_nodes().sum(node => paths_from(links, arrival.start, node) * other(node)))
  }

  claim capped(all_nodes().sum(node => paths_from(links, route.start, node) * other(node)))
    == capped(
      capped(all_nodes().sum(node => count_at(route.middles, node) * other(node)))
        + route.arrivals.sum(arrival => arrival.count * worth(arrival))
    )

  spec arrivals = route.arrivals

  capped_sum(
    all_nodes(),
    node => paths_from(links, route.start, node) * other(node),
    node => count_at(route.middles, node) * other(node)
      + paths_via(links, arrivals, node) * other(node),
  )
  prove all_nodes().sum(
    node => count_at(route.middles, node) * other(node)
      + paths_via(links, arrivals, node) * other(node)
  )
    == all_nodes().sum(node => count_at(route.middles, node) * other(node))
      + all_nodes().sum(node => paths_via(links, arrivals, node) * other(node))
  arrivals_meet(links, arrivals, other, worth)
}

proof fn arrivals_meet(
  links: Links,
  arrivals: [Arrival],
  other: fn(NodeId) -> Int,
  worth: fn(Arrival) -> Int,
) {
  require every node: NodeId { other(node) >= 0 }
  require every arrival in arrivals {
    worth(arrival)
      == capped(all_nodes().sum(node => paths_from(links, arrival.start, node) * other(node)))
  }

  decreases arrivals.size
  claim arrivals.sum(arrival => arrival.count * worth(arrival)) >= 0
  claim capped(all_nodes().sum(node => paths_via(links, arrivals, node) * other(node)))
    == capped(arrivals.sum(arrival => arrival.count * worth(arrival)))

  last = arrivals.last() else return
  spec rest = arrivals[..arrivals.size - 1]
  arrivals_meet(links, rest, other, worth)
  sum_scaled(
    all_nodes(),
    last.count,
    node => paths_from(links, last.start, node) * other(node),
    node => last.count * paths_from(links, last.start, node) * other(node),
  )
  prove every node: NodeId {
    paths_via(links, arrivals, node) * other(node)
      == paths_via(links, rest, node) * other(node)
        + last.count * paths_from(links, last.start, node) * other(node)
  }

  prove all_nodes().sum(node => paths_via(links, arrivals, node) * other(node))
    == all_nodes().sum(node => paths_via(links, rest, node) * other(node))
      + all_nodes().sum(node => last.count * paths_from(links, last.start, node) * other(node))
}
