// Finds the middle nodes that connect two others, and examples of the paths through them.

import ./catalog { Catalog, Node }
import ./counter { Counter }
import ./links { Hop, Links, is_product_row }
import ./paths { paths }
import ./patterns { Pattern }
import ./rows { NodeId, Row, common_nodes }
import ./scores { Overlap }
import ./selection { keep_first }
import ./spread { Spread, Trail, are_trails, leads_to }

// Why two nodes are as alike as they are by one pattern.
pub data Evidence { pattern: Pattern, overlap: Overlap, connectors: List<Connector> }

// How many connectors to list for each pattern, and how many examples for each connector.
pub data Detail { connectors: Size = 3, examples: Size = 1 }

// A node in the middle of the pattern, and how many of the shared paths go through it.
pub data Connector { node: Node, paths: Int, examples: List<Example> }

// The nodes along a path, including both ends. `paths` is above 1 if it has parallel links.
pub data Example { nodes: List<Node>, paths: Int }

pub Example is Shown {
  fn text(self) -> Text { @nodes.map(node => node.name).join(" - ") }
}

// Lists the connectors between a node and each of some others.
pub fn connectors_to_each(
  catalog: Catalog,
  edit counter: Counter,
  outward: [Hop],
  node: NodeId,
  peers: [NodeId],
  detail: Detail,
) -> List<List<Connector>> {
  spec links = old counter.links

  proved require catalog.covers(counter.links) and outward.size > 0
  claim counter.has_same_setup(old counter) and result.size == peers.size
  claim every at, listed in result {
    Pair { catalog, links, outward, from: node, to: peers[at] }.are_connectors(listed, detail)
  }

  if detail.connectors == 0 { return List.filled(peers.size, List<Connector>()) }
  var near = counter.take_spread(outward, node)
  var found = List<List<Connector>>(), least_effort = near.effort
  for at, peer in peers {
    invariant near.is_from(links, outward, node) and found.size == at

    var far = counter.take_spread(outward, peer)
    spec pair = Pair { catalog, links, outward, from: node, to: peer }
    found.push(
      pair_connectors(catalog, counter.links, edit near, edit far, detail, proof_only(pair))
    )
    least_effort = min(least_effort, far.effort)
    counter.return_spread(far, near.effort)
  }

  counter.return_spread(near, least_effort)
  found
}

// Lists the middle nodes that both spreads reach, those with the most paths first, and then by
// name. The caller has checked that the shared paths fit in an Int, so any part of them does too.
fn pair_connectors(
  catalog: Catalog,
  links: Links,
  edit near: Spread,
  edit far: Spread,
  detail: Detail,
  pair: ProofOnly<Pair>,
) -> List<Connector> {
  proved require identical(pair.catalog, catalog) and identical(pair.links, links)
  proved require catalog.covers(links) and pair.outward.size > 0
  proved require near.is_from(links, pair.outward, pair.from)
  proved require far.is_from(links, pair.outward, pair.to)
  claim near.is_from(links, pair.outward, pair.from) and far.is_from(links, pair.outward, pair.to)
  claim pair.are_connectors(result, detail)

  best = top_middles(catalog, near.middles(), far.middles(), detail.connectors, pair)
  var found = List<Connector>()
  for at, (middle, count) in best {
    invariant near.is_from(links, pair.outward, pair.from) and found.size == at
    invariant far.is_from(links, pair.outward, pair.to)
    invariant every i, connector in found {
      connector.node == catalog.node_of(best[i].0)
        and connector.paths == best[i].1
        and pair.has_real_examples(connector, detail.examples)
    }

    ways_out = near.trails(catalog, links, middle, detail.examples)
    ways_back = far.trails(catalog, links, middle, detail.examples)
    examples = join_trails(catalog, ways_out, ways_back, detail.examples, pair, proof_only(middle))
    found.push(Connector { node: catalog.node(middle), paths: count, examples })
  }

  proof catalog.ids_are_unique()
  found
}

// Returns the middle nodes with the most paths through them, each with that number.
fn top_middles(
  catalog: Catalog,
  near: Row,
  far: Row,
  limit: Size,
  pair: ProofOnly<Pair>,
) -> List<(NodeId, Int)> {
  proved require identical(pair.catalog, catalog)
    and catalog.covers(pair.links)
    and pair.outward.size > 0
  proved require is_product_row(near, pair.links, pair.outward, pair.from)
  proved require is_product_row(far, pair.links, pair.outward, pair.to)
  claim result.size <= limit
  claim every each in result {
    catalog.is_known(each.0)
      and near.has(each.0)
      and far.has(each.0)
      and each.1 == pair.through(each.0) > 0
  }

  claim every j in 0..result.size {
    every i in 0..j { pair.outranks(result[i].0, result[j].0) }
  }

  claim every other: NodeId {
    if pair.through(other) > 0 and not result.any(each => each.0 == other) {
      result.size == limit and every each in result { pair.outranks(each.0, other) }
    }
  }

  common = common_nodes(near, far)
  var counted = common.map(middle => (middle, Int(near[middle]) * Int(far[middle])))
  prove every each in counted { each.1 == pair.through(each.0) > 0 }
  prove every other: NodeId {
    if pair.through(other) > 0 { common.has(other) }
  }

  spec middle_type = catalog.end_type(pair.outward[pair.outward.size - 1])
  prove every middle in common { catalog.has_id(middle, middle_type) } by {
    catalog.middle_type(pair.links, pair.outward, pair.from, middle)
  }

  prove every a in counted {
    every b in counted {
      a.0 == b.0 or catalog.node_of(a.0).name != catalog.node_of(b.0).name
    }
  } by {
    catalog.numbering(middle_type)
  }

  prove counted.all_distinct(each => each.0)
  keep_first(edit counted, limit, (a, b) => {
    a.1 > b.1 or (a.1 == b.1 and catalog.name(a.0) < catalog.name(b.0))
  })

  counted
}

// Pairs each way to a middle node with each way on from it, until there are `limit` paths.
fn join_trails(
  catalog: Catalog,
  ways_out: [Trail],
  ways_back: [Trail],
  limit: Size,
  pair: ProofOnly<Pair>,
  middle: ProofOnly<NodeId>,
) -> List<Example> {
  proved require identical(pair.catalog, catalog) and catalog.covers(pair.links)
  proved require are_trails(ways_out, pair.links, pair.outward, pair.from, middle, limit)
  proved require are_trails(ways_back, pair.links, pair.outward, pair.to, middle, limit)
  claim result.size <= limit and (limit == 0 or result.size > 0)
  claim every example in result { pair.is_path(example.nodes, catalog.node_of(middle)) }

  var examples = List<Example>()
  for out in ways_out {
    for back in ways_back {
      if examples.size == limit { return examples }
      examples.push(join(catalog, out, back, pair, middle))
    }
  }

  examples
}

fn join(
  catalog: Catalog,
  out: Trail,
  back: Trail,
  pair: ProofOnly<Pair>,
  middle: ProofOnly<NodeId>,
) -> Example {
  proved require identical(pair.catalog, catalog) and catalog.covers(pair.links)
  proved require leads_to(out.nodes, pair.links, pair.outward, middle) and out.end() == pair.from
  proved require leads_to(back.nodes, pair.links, pair.outward, middle) and back.end() == pair.to
  claim pair.is_path(result.nodes, catalog.node_of(middle))

  proof catalog.ids_are_unique()
  proof catalog.ends_are_known(pair.links)
  nodes = (out.nodes.reversed() + back.nodes[1..]).map(node => copy catalog.node(node))
  Example { nodes, paths: out.paths * back.paths }
}

// Claims use the definitions below.

// Two nodes whose evidence is wanted, and the way out from each.
pub data Pair { catalog: Catalog, links: Links, outward: List<Hop>, from: NodeId, to: NodeId }

pub spec fn Pair.are_connectors(self, listed: [Connector], detail: Detail) -> Bool {
  @are_top_connectors(listed, detail.connectors)
    and every connector in listed { @has_real_examples(connector, detail.examples) }
}

// The number of their shared paths that have this node in the middle.
pub spec fn Pair.through(self, middle: NodeId) -> Int {
  paths(@links, @outward, @from, middle) * paths(@links, @outward, @to, middle)
}

pub spec fn Pair.outranks(self, a: NodeId, b: NodeId) -> Bool {
  @through(a) > @through(b)
    or (@through(a) == @through(b) and @catalog.node_of(a).name < @catalog.node_of(b).name)
}

// Each connector has its exact number of paths, they're in order, and none with more is missed.
pub spec fn Pair.are_top_connectors(self, listed: [Connector], limit: Size) -> Bool {
  ids = listed.map(connector => @id_of(connector.node))
  are_right = every at, connector in listed {
    @has(connector.node) and connector.paths == @through(ids[at]) > 0
  }

  are_in_order = every j in 0..ids.size {
    every i in 0..j { @outranks(ids[i], ids[j]) }
  }

  none_is_missed = every other: NodeId {
    if @through(other) > 0 and not ids.has(other) {
      ids.size == limit and every id in ids { @outranks(id, other) }
    }
  }

  listed.size <= limit and are_right and are_in_order and none_is_missed
}

// There's an example unless none were asked for, and each is a real path through the connector.
pub spec fn Pair.has_real_examples(self, connector: Connector, limit: Size) -> Bool {
  min(1, limit) <= connector.examples.size <= limit
    and every example in connector.examples { @is_path(example.nodes, connector.node) }
}

// From each of the pair, the nodes follow the way out along links that exist, and meet at `middle`.
pub spec fn Pair.is_path(self, nodes: [Node], middle: Node) -> Bool {
  last = 2 * @outward.size
  nodes.size == last + 1
    and nodes[0] == @catalog.node_of(@from)
    and nodes[@outward.size] == middle
    and nodes[last] == @catalog.node_of(@to)
    and every at, hop in @outward {
      @is_linked(hop, nodes[at], nodes[at + 1])
        and @is_linked(hop, nodes[last - at], nodes[last - at - 1])
    }
}

pub spec fn Pair.is_linked(self, hop: Hop, from: Node, to: Node) -> Bool {
  @has(from) and @has(to) and @links.count(hop, @id_of(from), @id_of(to)) > 0
}

pub spec fn Pair.has(self, node: Node) -> Bool { @catalog.has_node(node.node_type, node.name) }

pub spec fn Pair.id_of(self, node: Node) -> NodeId { @catalog.id_of(node.node_type, node.name) }
