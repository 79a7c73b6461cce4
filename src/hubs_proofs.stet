// The definitions and lemmas behind the claim that a route accounts for every path.

part of hubs

pub spec fn Hubs.is_for(self, links: Links, outward: [Hop]) -> Bool {
  identical(@table.links, links) and @outward == outward
}

spec fn Hubs.extends(self, earlier: Hubs) -> Bool {
  @outward == earlier.outward and @table.extends(earlier.table)
}

spec fn start_at(outward: [Hop], place: Place) -> Start {
  Start { hops: outward[min(place.layer, outward.size)..], node: place.node }
}

// The paths that go on from a row's nodes, along the hops, to a middle node.
spec fn paths_on(links: Links, row: Row, hops: [Hop], middle: NodeId) -> Int {
  claim result >= 0

  all_nodes().sum(node => count_at(row, node) * paths(links, hops, node, middle))
}

// Each path from the start has either arrived at a hub, or is in the row with these hops to go.
spec fn is_under_way(
  links: Links,
  start: Start,
  arrivals: [Arrival],
  row: Row,
  hops: [Hop],
) -> Bool {
  opaque

  every middle: NodeId {
    capped(paths_from(links, start, middle))
      == capped(paths_via(links, arrivals, middle) + paths_on(links, row, hops, middle))
  }
}

// The paths at the row's first `done` nodes have arrived at a hub, or taken a hop to `next`.
spec fn has_moved(
  links: Links,
  earlier: [Arrival],
  row: Row,
  done: Int,
  arrivals: [Arrival],
  next: Row,
  hops: [Hop],
) -> Bool {
  opaque

  hops.size > 0 and 0 <= done <= row.size and every middle: NodeId {
    moved =
      row.entry_list()[..done].sum(entry => entry.value * paths(links, hops, entry.key, middle))
    moved >= 0
      and capped(paths_via(links, earlier, middle) + moved)
        == capped(paths_via(links, arrivals, middle) + paths_on(links, next, hops[1..], middle))
  }
}

proof fn setting_out(links: Links, start: Start, row: Row) {
  require every node: NodeId {
    count_at(row, node) == if node == start.node { 1 } else { 0 }
  }

  claim is_under_way(links, start, [], row, start.hops)

  prove every middle: NodeId {
    paths_on(links, row, start.hops, middle) == paths_from(links, start, middle)
  } by {
    sum_of_one_term(
      start.node,
      node => count_at(row, node) * paths(links, start.hops, node, middle),
    )
  }
}

proof fn stopping(
  links: Links,
  earlier: [Arrival],
  row: Row,
  at: Int,
  arrivals: [Arrival],
  arrival: Arrival,
  next: Row,
  hops: [Hop],
) {
  require 0 <= at < row.size, has_moved(links, earlier, row, at, arrivals, next, hops)
  require arrival.count == row.value_at(at)
  require arrival.start.hops == hops and arrival.start.node == row.key_at(at)
  claim has_moved(links, earlier, row, at + 1, arrivals + [arrival], next, hops)
}

proof fn going_on(
  links: Links,
  earlier: [Arrival],
  row: Row,
  at: Int,
  arrivals: [Arrival],
  before: Row,
  after: Row,
  hops: [Hop],
) {
  require 0 <= at < row.size,
    hops.size > 0,
    has_moved(links, earlier, row, at, arrivals, before, hops)
  require every to: NodeId {
    count_at(after, to)
      == capped(count_at(before, to) + row.value_at(at) * links.count(hops[0], row.key_at(at), to))
  }

  claim has_moved(links, earlier, row, at + 1, arrivals, after, hops)

  prove every middle: NodeId {
    capped(paths_on(links, after, hops[1..], middle)) == capped(
      paths_on(links, before, hops[1..], middle)
        + row.value_at(at) * paths(links, hops, row.key_at(at), middle)
    )
  } by {
    one_node_on(links, before, after, row.key_at(at), row.value_at(at), hops, middle)
  }
}

proof fn one_node_on(
  links: Links,
  before: Row,
  after: Row,
  from: NodeId,
  count: Count,
  hops: [Hop],
  middle: NodeId,
) {
  require hops.size > 0
  require every to: NodeId {
    count_at(after, to) == capped(count_at(before, to) + count * links.count(hops[0], from, to))
  }

  claim capped(paths_on(links, after, hops[1..], middle))
    == capped(paths_on(links, before, hops[1..], middle) + count * paths(links, hops, from, middle))

  spec hop = hops[0]
  spec rest = hops[1..]

  capped_sum(
    all_nodes(),
    to => count_at(after, to) * paths(links, rest, to, middle),
    to => count_at(before, to) * paths(links, rest, to, middle)
      + count * links.count(hop, from, to) * paths(links, rest, to, middle),
  )
  sum_scaled(
    all_nodes(),
    count,
    to => links.count(hop, from, to) * paths(links, rest, to, middle),
    to => count * links.count(hop, from, to) * paths(links, rest, to, middle),
  )
}

proof fn all_moved(
  links: Links,
  start: Start,
  earlier: [Arrival],
  row: Row,
  arrivals: [Arrival],
  next: Row,
  hops: [Hop],
) {
  require hops.size > 0, is_under_way(links, start, earlier, row, hops)
  require has_moved(links, earlier, row, row.size, arrivals, next, hops)
  claim is_under_way(links, start, arrivals, next, hops[1..])

  prove every middle: NodeId {
    row.entry_list().sum(entry => entry.value * paths(links, hops, entry.key, middle))
      == paths_on(links, row, hops, middle)
  } by {
    sparse_sum(row, node => paths(links, hops, node, middle))
  }
}

proof fn at_the_middle(links: Links, route: Route) {
  require is_under_way(links, route.start, route.arrivals, route.middles, [])
  claim is_route(route, links)

  prove every middle: NodeId {
    paths_on(links, route.middles, [], middle) == count_at(route.middles, middle)
  } by {
    sum_of_one_term(middle, node => count_at(route.middles, node) * paths(links, [], node, middle))
  }
}
