// Follows the outward paths from one node, and traces some of them back from where they end.

import ./catalog { Catalog }
import ./links { Hop, Links, is_product_row }
import ./paths { last_link }
import ./rows { NodeId, Row, common_nodes }
import ./selection { keep_first }

// Where the outward paths from one node are at their start, and after each hop.
pub type Spread {
  pub readonly outward: List<Hop>,
  pub readonly start: NodeId,
  layers: List<Row>,

  // The links that were followed to work out the layers.
  pub readonly effort: Int,

  // What has been traced back along each hop.
  traced: List<Traced>,
} where layers.size == outward.size + 1 and traced.size == outward.size

// For a node and a limit, the first nodes of the layer before it that lead to it. They're slow to
// find if it has many links, and the trails of many connectors and peers may go through it.
type Traced { sources: Map<(NodeId, Size), List<NodeId>> = Map(), size: Int = 0 }
  claim @size == @sources.values().sum(nodes => nodes.size + 1)

// The end of an outward path, written from its middle node back toward its start.
pub data Trail { nodes: List<NodeId>, paths: Int }

pub fn Spread.new(links: Links, outward: [Hop], start: NodeId) -> Spread {
  claim result.is_from(links, outward, start)

  var layers: List<Row> = [links.product_row([], start).row], effort = 0
  for at, hop in outward {
    // Each layer counts the paths along the hops before it.
    invariant layers.size == at + 1
    invariant every i, layer in layers { is_product_row(layer, links, outward[..i], start) }

    next = links.advance(layers[at], hop)
    proof links.advanced(layers[at], next.row, outward[..at], hop, start)
    effort += next.effort
    layers.push(next.row)
  }

  Spread { outward, start, layers, effort, traced: List.filled(outward.size, Traced {}) }
}

// The room that it takes in the cache, where a traced node is worth a count.
pub fn Spread.size(self) -> Int {
  claim result == @room_taken()

  @layers.sum(layer => layer.size + 1) + @traced.sum(traced => traced.size)
}

pub fn Spread.middles(self) -> read Row { @layers[@outward.size] }

// Lists the first paths to a middle node, by the names along them from that node. Each node of a
// layer can be reached from the start, so no trail is a dead end, and only `limit` are ever needed.
pub fn Spread.trails(
  edit self,
  catalog: Catalog,
  links: Links,
  middle: NodeId,
  limit: Size,
) -> List<Trail> {
  spec start = old @start

  proved require @is_from(links, @outward, @start) and @middles().has(middle)
  claim @is_from(links, old @outward, start) and identical(@layers, old @layers)
  claim are_trails(result, links, @outward, start, middle, limit)

  var trails: List<Trail> = [Trail { nodes: [middle], paths: 1 }]
  for at, hop in reverse @outward {
    invariant @is_from(links, @outward, start)
    invariant limit == 0 or trails.size > 0
    invariant every trail in trails {
      leads_to(trail.nodes, links, @outward[at..], middle) and @layers[at].has(trail.end())
    }

    prove every node: NodeId {
      if @layers[at + 1].has(node) {
        any last: NodeId { @layers[at].has(last) and links.count(hop, last, node) > 0 }
      }
    } by {
      prove @outward[..at + 1] == @outward[..at] + [hop]
      last_link(links, @outward[..at], hop, start, node)
    }

    trails = lengthen(
      catalog,
      links,
      trails,
      hop,
      @layers[at],
      edit @traced[at],
      limit,
      proof_only(@outward[at + 1..]),
      proof_only(middle),
    )
  }

  trails
}

// Takes the trails back by one hop, to nodes of the layer before it.
fn lengthen(
  catalog: Catalog,
  links: Links,
  trails: [Trail],
  hop: Hop,
  layer: Row,
  edit traced: Traced,
  limit: Size,
  hops: ProofOnly<List<Hop>>,
  middle: ProofOnly<NodeId>,
) -> List<Trail> {
  proved require is_traced(traced, links, hop, layer)
  proved require every trail in trails { leads_to(trail.nodes, links, hops, middle) }
  proved require every trail in trails {
    any last: NodeId { layer.has(last) and links.count(hop, last, trail.end()) > 0 }
  }

  claim is_traced(traced, links, hop, layer)
  claim limit == 0 or trails.size == 0 or result.size > 0
  claim every trail in result {
    leads_to(trail.nodes, links, [hop] + hops, middle) and layer.has(trail.end())
  }

  var longer = List<Trail>()
  for trail in trails {
    if longer.size == limit { break }
    sources = links.row(hop.reversed(), trail.end())
    first = first_sources(catalog, links, hop, layer, edit traced, trail.end(), limit)
    spec size = longer.size
    for i, node in first.first_items(limit - longer.size) {
      invariant longer.size == size + i
      invariant every each in longer {
        leads_to(each.nodes, links, [hop] + hops, middle) and layer.has(each.end())
      }

      longer.push(Trail { nodes: trail.nodes + [node], paths: trail.paths * Int(sources[node]) })
    }
  }

  longer
}

// The first nodes of the layer, by name, from which the hop leads to the target.
fn first_sources(
  catalog: Catalog,
  links: Links,
  hop: Hop,
  layer: Row,
  edit traced: Traced,
  target: NodeId,
  limit: Size,
) -> List<NodeId> {
  proved require is_traced(traced, links, hop, layer) and limit > 0
  proved require any last: NodeId { layer.has(last) and links.count(hop, last, target) > 0 }
  claim is_traced(traced, links, hop, layer) and are_sources(result, links, hop, layer, target)

  if traced.sources.get((target, limit)) is some(first) { return first }
  var first = common_nodes(links.row(hop.reversed(), target), layer)
  prove are_sources(first, links, hop, layer, target)
  keep_first(edit first, limit, (a, b) => catalog.name(a) < catalog.name(b))
  traced.sources[(target, limit)] = first
  traced.size += first.size + 1
  first
}

pub fn Trail.end(self) -> NodeId { @nodes[@nodes.size - 1] }

// Claims use the definitions below.

// Each count and each traced node takes room, and so does each row or list of them.
pub spec fn Spread.room_taken(self) -> Int {
  claim result >= 0

  @layers.sum(layer => layer.size + 1)
    + @traced.sum(traced => traced.sources.values().sum(nodes => nodes.size + 1))
}

// The spread is this node's, along these links, and so is what it has traced.
pub spec fn Spread.is_from(self, links: Links, outward: [Hop], start: NodeId) -> Bool {
  @outward == outward
    and @start == start
    and (every at, layer in @layers { is_product_row(layer, links, outward[..at], start) })
    and every at, traced in @traced { is_traced(traced, links, outward[at], @layers[at]) }
}

spec fn is_traced(traced: Traced, links: Links, hop: Hop, layer: Row) -> Bool {
  every key, nodes in traced.sources { are_sources(nodes, links, hop, layer, key.0) }
}

spec fn are_sources(nodes: [NodeId], links: Links, hop: Hop, layer: Row, target: NodeId) -> Bool {
  nodes.size > 0 and every node in nodes { layer.has(node) and links.count(hop, node, target) > 0 }
}

pub spec fn are_trails(
  trails: [Trail],
  links: Links,
  outward: [Hop],
  start: NodeId,
  middle: NodeId,
  limit: Size,
) -> Bool {
  (limit == 0 or trails.size > 0) and every trail in trails {
    leads_to(trail.nodes, links, outward, middle) and trail.end() == start
  }
}

// Read from their end, the nodes follow the hops along links that exist, to the middle node.
pub spec fn leads_to(nodes: [NodeId], links: Links, hops: [Hop], middle: NodeId) -> Bool {
  nodes.size == hops.size + 1 and nodes[0] == middle and every at in 0..hops.size {
    links.count(hops[hops.size - 1 - at], nodes[at + 1], nodes[at]) > 0
  }
}
