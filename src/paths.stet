// What a count of paths means, and the laws that it obeys. This is only for claims and their
// proofs.

import ./links { Hop, Links }
import ./rows { NodeId }
import ./sums { all_nodes, sum_of_one_term }

// The number of paths that follow the hops from one node to another, with no limit on its size.
pub spec fn paths(links: Links, hops: [Hop], from: NodeId, to: NodeId) -> Int {
  opaque

  decreases hops.size
  claim result >= 0

  if hops.size == 0 {
    return if from == to { 1 } else { 0 }
  }

  all_nodes().sum(next => links.count(hops[0], from, next) * paths(links, hops[1..], next, to))
}

// The same hops in the opposite order, each in the opposite direction.
pub spec fn retraced(hops: [Hop]) -> [Hop] {
  claim result.size == hops.size
  claim every at in 0..hops.size { result[at] == hops[hops.size - 1 - at].reversed() }

  if hops.size == 0 { [] } else { retraced(hops[1..]) + [hops[0].reversed()] }
}

// The number of paths that follow a whole pattern, out and back.
pub spec fn pattern_paths(links: Links, outward: [Hop], from: NodeId, to: NodeId) -> Int {
  paths(links, outward + retraced(outward), from, to)
}

pub proof fn one_hop(links: Links, hop: Hop, from: NodeId, to: NodeId) {
  claim paths(links, [hop], from, to) == links.count(hop, from, to)

  sum_of_one_term(to, next => links.count(hop, from, next) * paths(links, [hop][1..], next, to))
}

pub proof fn first_link(links: Links, hops: [Hop], from: NodeId, to: NodeId) {
  require hops.size > 0
  claim if paths(links, hops, from, to) > 0 {
    any next: NodeId { links.count(hops[0], from, next) > 0 }
  }
}

// A path along two lists of hops is a path along each, and they meet at some node.
pub proof fn joined(links: Links, first: [Hop], second: [Hop], from: NodeId, to: NodeId) {
  decreases first.size
  claim paths(links, first + second, from, to) == all_nodes()
    .sum(middle => paths(links, first, from, middle) * paths(links, second, middle, to))

  if first.size == 0 {
    sum_of_one_term(
      from,
      middle => paths(links, first, from, middle) * paths(links, second, middle, to),
    )
    return
  }

  spec hop = first[0]
  spec rest = first[1..]

  prove every next in all_nodes() {
    links.count(hop, from, next) * paths(links, rest + second, next, to) == all_nodes().sum(
      middle => links.count(hop, from, next) * paths(links, rest, next, middle)
        * paths(links, second, middle, to)
    )
  } by {
    joined(links, rest, second, next, to)
    sum_scaled(
      all_nodes(),
      links.count(hop, from, next),
      middle => paths(links, rest, next, middle) * paths(links, second, middle, to),
      middle => links.count(hop, from, next) * paths(links, rest, next, middle)
        * paths(links, second, middle, to),
    )
  }

  prove every middle in all_nodes() {
    paths(links, first, from, middle) * paths(links, second, middle, to) == all_nodes().sum(
      next => links.count(hop, from, next) * paths(links, rest, next, middle)
        * paths(links, second, middle, to)
    )
  } by {
    sum_scaled(
      all_nodes(),
      paths(links, second, middle, to),
      next => links.count(hop, from, next) * paths(links, rest, next, middle),
      next => links.count(hop, from, next) * paths(links, rest, next, middle)
        * paths(links, second, middle, to),
    )
  }

  sum_by_rows_or_columns(
    all_nodes(),
    all_nodes(),
    (next, middle) => links.count(hop, from, next) * paths(links, rest, next, middle)
      * paths(links, second, middle, to),
    next => links.count(hop, from, next) * paths(links, rest + second, next, to),
    middle => paths(links, first, from, middle) * paths(links, second, middle, to),
  )
}

pub proof fn one_more_hop(links: Links, hops: [Hop], hop: Hop, from: NodeId, to: NodeId) {
  claim paths(links, hops + [hop], from, to)
    == all_nodes().sum(last => paths(links, hops, from, last) * links.count(hop, last, to))

  joined(links, hops, [hop], from, to)
  prove every last: NodeId { paths(links, [hop], last, to) == links.count(hop, last, to) } by {
    one_hop(links, hop, last, to)
  }
}

pub proof fn last_link(links: Links, hops: [Hop], hop: Hop, from: NodeId, to: NodeId) {
  claim if paths(links, hops + [hop], from, to) > 0 {
    any last: NodeId {
      paths(links, hops, from, last) > 0 and links.count(hop, last, to) > 0
    }
  }

  one_more_hop(links, hops, hop, from, to)
}

// Each path can be retraced from its end.
pub proof fn retracing(links: Links, hops: [Hop], from: NodeId, to: NodeId) {
  decreases hops.size
  claim paths(links, retraced(hops), to, from) == paths(links, hops, from, to)

  if hops.size == 0 { return }
  one_more_hop(links, retraced(hops[1..]), hops[0].reversed(), to, from)
  prove every next: NodeId {
    paths(links, retraced(hops[1..]), to, next) * links.count(hops[0].reversed(), next, from)
      == links.count(hops[0], from, next) * paths(links, hops[1..], next, to)
  } by {
    retracing(links, hops[1..], next, to)
  }

  unfold paths(links, hops, from, to) 1
}

// A pattern's paths are the pairs of outward paths that meet.
pub proof fn meeting(links: Links, outward: [Hop], from: NodeId, to: NodeId) {
  claim pattern_paths(links, outward, from, to) == all_nodes()
    .sum(middle => paths(links, outward, from, middle) * paths(links, outward, to, middle))

  joined(links, outward, retraced(outward), from, to)
  prove every middle: NodeId {
    paths(links, retraced(outward), middle, to) == paths(links, outward, to, middle)
  } by {
    retracing(links, outward, to, middle)
  }
}

pub proof fn same_both_ways(links: Links, outward: [Hop], a: NodeId, b: NodeId) {
  claim pattern_paths(links, outward, a, b) == pattern_paths(links, outward, b, a)

  meeting(links, outward, a, b)
}

// A node that shares a path has one of its own, which goes to the middle and comes straight back.
pub proof fn own_if_shared(links: Links, outward: [Hop], a: NodeId, b: NodeId) {
  claim if pattern_paths(links, outward, a, b) > 0 {
    pattern_paths(links, outward, a, a) > 0 and pattern_paths(links, outward, b, b) > 0
  }

  meeting(links, outward, a, b)
  positive_squares(
    all_nodes(),
    node => paths(links, outward, a, node),
    node => paths(links, outward, b, node),
  )
}

// This is why PathSim is at most 1. At each middle node, 2xy is at most x² + y².
pub proof fn at_most_own(links: Links, outward: [Hop], a: NodeId, b: NodeId) {
  claim 2 * pattern_paths(links, outward, a, b)
    <= pattern_paths(links, outward, a, a) + pattern_paths(links, outward, b, b)

  meeting(links, outward, a, b)
  at_most_squares(
    all_nodes(),
    node => paths(links, outward, a, node),
    node => paths(links, outward, b, node),
  )
}

proof fn at_most_squares(nodes: [NodeId], x: fn(NodeId) -> Int, y: fn(NodeId) -> Int) {
  claim 2 * nodes.sum(node => x(node) * y(node))
    <= nodes.sum(node => x(node) * x(node)) + nodes.sum(node => y(node) * y(node))

  if nodes.size == 0 { return }
  at_most_squares(nodes[..nodes.size - 1], x, y)
}

proof fn positive_squares(nodes: [NodeId], x: fn(NodeId) -> Int, y: fn(NodeId) -> Int) {
  claim nodes.sum(node => x(node) * x(node)) >= 0 and nodes.sum(node => y(node) * y(node)) >= 0
  claim if nodes.sum(node => x(node) * y(node)) > 0 {
    nodes.sum(node => x(node) * x(node)) > 0 and nodes.sum(node => y(node) * y(node)) > 0
  }

  if nodes.size == 0 { return }
  positive_squares(nodes[..nodes.size - 1], x, y)
}
