// Follows the outward paths from one node, and traces some of them back from where they end.

import ./catalog { Catalog }
import ./links { Hop, Links, is_product_row }
import ./paths { last_link }
import ./rows { NodeId, Row, common_nodes }
import ./selection { keep_first }

// Where the outward paths from one node are at their start, and after each hop.
pub type Spread {
  outward: List<Hop>,
  layers: List<Row>,

  // The trails that have been listed, by middle node and limit. A hub's are slow to find, and its
  // peers mostly meet it at the same few nodes.
  known_trails: Map<(NodeId, Size), List<Trail>> = Map(),
} where layers.size == outward.size + 1

// The end of an outward path, written from its middle node back toward its start.
pub data Trail { nodes: List<NodeId>, paths: Int }

pub fn Spread.new(links: Links, outward: [Hop], start: NodeId) -> Spread {
  claim result.is_from(links, outward, start)

  var layers: List<Row> = [links.product_row([], start).row]
  for at, hop in outward {
    // Each layer counts the paths along the hops before it.
    invariant layers.size == at + 1
    invariant every i, layer in layers { is_product_row(layer, links, outward[..i], start) }

    next = links.advance(layers[at], hop).row
    proof links.advanced(layers[at], next, outward[..at], hop, start)
    layers.push(next)
  }

  Spread { outward, layers }
}

pub fn Spread.middles(self) -> read Row { @layers[@outward.size] }

pub fn Spread.remembered_trails(
  edit self,
  catalog: Catalog,
  links: Links,
  middle: NodeId,
  limit: Size,
  start: ProofOnly<NodeId>,
) -> List<Trail> {
  proved require @is_from(links, @outward, start) and @middles().has(middle)
  claim @is_from(links, old @outward, start)
  claim are_trails(result, links, @outward, start, middle, limit)

  if @known_trails.get((middle, limit)) is some(trails) { return trails }
  trails = @trails(catalog, links, middle, limit, start)
  @known_trails[(middle, limit)] = trails
  trails
}

// Lists the first paths to a middle node, by the names along them from that node. Each node of a
// layer can be reached from the start, so no trail is a dead end, and only `limit` are ever needed.
pub fn Spread.trails(
  self,
  catalog: Catalog,
  links: Links,
  middle: NodeId,
  limit: Size,
  start: ProofOnly<NodeId>,
) -> List<Trail> {
  proved require @is_from(links, @outward, start) and @middles().has(middle)
  claim are_trails(result, links, @outward, start, middle, limit)

  var trails: List<Trail> = [Trail { nodes: [middle], paths: 1 }]
  for at, hop in reverse @outward {
    invariant limit == 0 or trails.size > 0
    invariant every trail in trails {
      leads_to(trail.nodes, links, @outward[at..], middle) and @layers[at].has(trail.end())
    }

    prove every node: NodeId {
      if @layers[at + 1].has(node) {
        any last: NodeId { @layers[at].has(last) and links.count(hop, last, node) > 0 }
      }
    } by {
      prove @outward[..at + 1] == @outward[..at] + [hop]
      last_link(links, @outward[..at], hop, start, node)
    }

    trails = lengthen(
      catalog,
      links,
      trails,
      hop,
      @layers[at],
      limit,
      proof_only(@outward[at + 1..]),
      proof_only(middle),
    )
  }

  trails
}

// Takes the trails back by one hop, to nodes of the layer before it.
fn lengthen(
  catalog: Catalog,
  links: Links,
  trails: [Trail],
  hop: Hop,
  layer: Row,
  limit: Size,
  hops: ProofOnly<List<Hop>>,
  middle: ProofOnly<NodeId>,
) -> List<Trail> {
  proved require every trail in trails { leads_to(trail.nodes, links, hops, middle) }
  proved require every trail in trails {
    any last: NodeId { layer.has(last) and links.count(hop, last, trail.end()) > 0 }
  }

  claim limit == 0 or trails.size == 0 or result.size > 0
  claim every trail in result {
    leads_to(trail.nodes, links, [hop] + hops, middle) and layer.has(trail.end())
  }

  var longer = List<Trail>()
  for at, trail in trails {
    invariant longer.size <= limit and (at == 0 or longer.size > 0)
    invariant every each in longer {
      leads_to(each.nodes, links, [hop] + hops, middle) and layer.has(each.end())
    }

    if longer.size == limit { break }
    sources = links.row(hop.reversed(), trail.end())
    var first = common_nodes(sources, layer)
    prove first.size > 0
    keep_first(edit first, limit - longer.size, (a, b) => catalog.name(a) < catalog.name(b))
    spec size = longer.size
    for i, node in first {
      invariant longer.size == size + i
      invariant every each in longer {
        leads_to(each.nodes, links, [hop] + hops, middle) and layer.has(each.end())
      }

      proof one_more_node(trail.nodes, node, links, hop, hops, middle)
      longer.push(Trail { nodes: trail.nodes + [node], paths: trail.paths * Int(sources[node]) })
    }
  }

  longer
}

pub fn Trail.end(self) -> NodeId { @nodes[@nodes.size - 1] }

// Claims use the definitions below.

// The spread is this node's, along these links, and so are the trails that it remembers.
pub spec fn Spread.is_from(self, links: Links, outward: [Hop], start: NodeId) -> Bool {
  @outward == outward
    and (every at, layer in @layers { is_product_row(layer, links, outward[..at], start) })
    and every key, trails in @known_trails {
      are_trails(trails, links, outward, start, key.0, key.1)
    }
}

pub spec fn are_trails(
  trails: [Trail],
  links: Links,
  outward: [Hop],
  start: NodeId,
  middle: NodeId,
  limit: Size,
) -> Bool {
  (limit == 0 or trails.size > 0) and every trail in trails {
    leads_to(trail.nodes, links, outward, middle) and trail.end() == start
  }
}

// Read from their end, the nodes follow the hops along links that exist, to the middle node.
pub spec fn leads_to(nodes: [NodeId], links: Links, hops: [Hop], middle: NodeId) -> Bool {
  nodes.size == hops.size + 1 and nodes[0] == middle and every at in 0..hops.size {
    links.count(hops[hops.size - 1 - at], nodes[at + 1], nodes[at]) > 0
  }
}

proof fn one_more_node(
  nodes: [NodeId],
  node: NodeId,
  links: Links,
  hop: Hop,
  hops: [Hop],
  middle: NodeId,
) {
  require leads_to(nodes, links, hops, middle), links.count(hop, node, nodes[nodes.size - 1]) > 0
  claim leads_to(nodes + [node], links, [hop] + hops, middle)
}
