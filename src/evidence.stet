// Finds the middle nodes that connect two others, and examples of the paths through them.

import sorted
import ./catalog { Catalog, Node }
import ./links { Hop, Links }
import ./rows { NodeId, Row }

// How many connectors to list for each pattern, and how many examples for each connector.
pub data Detail { connectors: Size = 3, examples: Size = 1 }

// A node in the middle of the pattern, and how many of the shared paths go through it.
pub data Connector { node: Node, paths: Int, examples: List<Example> }

// The nodes along a path, including both ends. `paths` is above 1 if it has parallel links.
pub data Example { nodes: List<Node>, paths: Int }

pub Example is Shown {
  fn text(self) -> Text { @nodes.map(node => node.name).join(" - ") }
}

// Where the outward paths from one node are at their start, and after each hop.
pub type Spread {
  outward: List<Hop>,
  layers: List<Row>,

  // The trails that have been listed, by middle node and limit. A hub's are slow to find, and its
  // peers mostly meet it at the same few nodes.
  known_trails: Map<(NodeId, Size), List<Trail>> = Map(),
} where layers.size == outward.size + 1

// The end of an outward path, written from its middle node back toward its start.
type Trail { nodes: List<NodeId>, paths: Int }

pub fn Spread.new(links: Links, outward: [Hop], start: NodeId) -> Spread {
  var layers: List<Row> = [links.product_row([], start)]
  for at, hop in outward { layers.push(links.advance(layers[at], hop)) }
  Spread { outward, layers }
}

// Lists the middle nodes that both spreads reach, those with the most paths first, and then by
// name. The caller has checked that the shared paths fit in an Int, so any part of them does too.
pub fn connectors(
  catalog: Catalog,
  links: Links,
  edit near: Spread,
  far: Spread,
  detail: Detail,
) -> List<Connector> {
  near_middles = near.middles()
  far_middles = far.middles()
  counted = common_nodes(near_middles, far_middles).map(middle => {
    (middle, Int(near_middles[middle]) * Int(far_middles[middle]))
  })

  best = sorted.smallest(counted, detail.connectors, (a, b) => {
    a.1 > b.1 or (a.1 == b.1 and catalog.name(a.0) < catalog.name(b.0))
  })

  best.map(((middle, paths)) => {
    ways_out = near.remembered_trails(catalog, links, middle, detail.examples)
    ways_back = far.trails(catalog, links, middle, detail.examples)
    examples = join_trails(catalog, ways_out, ways_back, detail.examples)
    Connector { node: catalog.node(middle), paths, examples }
  })
}

fn Spread.middles(self) -> read Row { @layers[@outward.size] }

fn Spread.remembered_trails(
  edit self,
  catalog: Catalog,
  links: Links,
  middle: NodeId,
  limit: Size,
) -> List<Trail> {
  if @known_trails.get((middle, limit)) is some(trails) { return trails }
  trails = @trails(catalog, links, middle, limit)
  @known_trails[(middle, limit)] = trails
  trails
}

// Lists the first paths to a middle node, by the names along them from that node. Each node of a
// layer can be reached from the start, so no trail is a dead end, and only `limit` are ever needed.
fn Spread.trails(self, catalog: Catalog, links: Links, middle: NodeId, limit: Size) -> List<Trail> {
  var trails: List<Trail> = [Trail { nodes: [middle], paths: 1 }]
  for at, hop in reverse @outward {
    var longer = List<Trail>()
    for trail in trails {
      if longer.size == limit { break }
      sources = links.row(hop.reversed(), trail.nodes[trail.nodes.size - 1])
      first = sorted.smallest(common_nodes(sources, @layers[at]), limit - longer.size, (a, b) => {
        catalog.name(a) < catalog.name(b)
      })

      for node in first {
        longer.push(Trail { nodes: trail.nodes + [node], paths: trail.paths * Int(sources[node]) })
      }
    }

    trails = longer
  }

  trails
}

// Pairs each way to a middle node with each way on from it, until there are `limit` paths.
fn join_trails(
  catalog: Catalog,
  ways_out: [Trail],
  ways_back: [Trail],
  limit: Size,
) -> List<Example> {
  var examples = List<Example>()
  for out in ways_out {
    for back in ways_back {
      if examples.size == limit { return examples }
      nodes = (out.nodes.reversed() + back.nodes[1..]).map(node => copy catalog.node(node))
      examples.push(Example { nodes, paths: out.paths * back.paths })
    }
  }

  examples
}

// Looks through the smaller row, since the other may be a hub's.
fn common_nodes(a: Row, b: Row) -> List<NodeId> {
  if a.size <= b.size {
    a.keys().into_filtered(node => b.has(node))
  } else {
    b.keys().into_filtered(node => a.has(node))
  }
}
