// A slow, plain model of a network, which lists every path and counts with unlimited integers. It
// uses the package's records to state its answers, and calls none of the package's functions.

import alike { Combine, Connector, Detail, Example, Node, Overlap, Relation, Step }
import big { Nat }

pub data Link { relation: Relation, from: Text, to: Text }

// Each type has a node of each name, unless it has been removed.
pub data Model { names: List<Text>, removed: Set<Node> = Set(), links: Map<Link, Int> = Map() }

pub fn Model.names_of(self, node_type: Str) -> List<Text> {
  @names.filter(name => not @removed.has(Node { node_type, name }))
}

pub fn Model.remove(edit self, node: Node) {
  @removed.add(node)
  @links.retain((link, _) => link.start() != node and link.end() != node)
}

pub fn Link.start(self) -> Node { Node { node_type: @relation.from, name: @from } }

pub fn Link.end(self) -> Node { Node { node_type: @relation.to, name: @to } }

// Relations, then from names, and then to names.
fn Link.order(self) -> (Str, Str, Str) { (@relation.name, @from, @to) }

pub fn Model.links_of(self, node: Node) -> List<alike.Link> {
  @links.keys()
    .filter(link => @links[link] > 0 and (link.start() == node or link.end() == node))
    .sorted_by(link => link.order())
    .map(link => {
      alike.Link { relation: link.relation, from: link.from, to: link.to, count: @links[link] }
    })
}

// Renames the ends of every link, and combines those that coincide. Returns the first link whose
// count would be too large, if there is one, and then changes nothing.
pub fn Model.merge(
  edit self,
  node_type: Str,
  keep: Str,
  others: [Text],
  combine: Combine,
) -> Link? {
  gone = others.filter(name => name != keep).map(name => Node { node_type, name })
  var merged = Map<Link, List<i128>>()
  for link, count in @links {
    from = if gone.has(link.start()) { keep } else { link.from }
    to = if gone.has(link.end()) { keep } else { link.to }
    merged.get_or_insert(Link { relation: link.relation, from, to }, []).push(count)
  }

  var links = Map<Link, Int>()
  for link in merged.keys().sorted_by(link => link.order()) {
    count = if combine is :add {
      merged[link].sum()
    } else {
      merged[link].max() else panic("empty")
    }

    links[link] = Int.of(count) else return link
  }

  @links = links
  @removed.extend(gone)
  none
}

// The nodes along a path, and the number of ways to choose among parallel links.
pub data Walk { names: List<Text>, ways: Nat }

// Every path from a node that follows the steps out and back.
pub fn Model.walks(self, outward: [Step], from: Str) -> List<Walk> {
  back = outward.reversed().map(step => Step { ..step, is_backward: not step.is_backward })
  var walks: List<Walk> = [Walk { names: [from], ways: Nat.from_u64(1) }]
  for step in outward + back {
    var longer = List<Walk>()
    for link, count in @links {
      if link.relation != step.relation or count == 0 { continue }
      start = if step.is_backward { link.to } else { link.from }
      end = if step.is_backward { link.from } else { link.to }
      for walk in walks {
        if walk.names.last() != start { continue }
        ways = walk.ways.mul(Nat.from_u64(u64(count)))
        longer.push(Walk { names: walk.names + [end], ways })
      }
    }

    walks = longer
  }

  walks
}

// Returns none if the count is too large for an Int.
pub fn Model.count_paths(self, outward: [Step], from: Str, to: Str) -> Int? {
  var total = Nat.zero()
  for walk in @walks(outward, from) {
    if walk.names.last() == to { total = total.add(walk.ways) }
  }

  total.to_integer().to_int()
}

// Returns none if one of the three counts is too large for an Int.
pub fn Model.overlap(self, outward: [Step], name: Str, peer: Str) -> Overlap? {
  shared = try @count_paths(outward, name, peer)
  own = try @count_paths(outward, name, name)
  Overlap { shared, own, peer_own: try @count_paths(outward, peer, peer) }
}

pub fn pathsim(overlap: Overlap) -> F64 {
  total = F64(overlap.own) + F64(overlap.peer_own)
  if total == 0.0 { 0.0 } else { 2.0 * F64(overlap.shared) / total }
}

// The outward steps of some patterns, each with a weight above 0.
pub type Weighted = List<(List<Step>, F64)>

// The weighted mean by the patterns by which both nodes have paths, or none if a count is too large
// for an Int.
pub fn Model.blended_score(self, weighted: Weighted, name: Str, peer: Str) -> F64? {
  var total = 0.0, total_weight = 0.0
  for (outward, weight) in weighted {
    overlap = try @overlap(outward, name, peer)
    if overlap.own == 0 or overlap.peer_own == 0 { continue }
    total += weight * pathsim(overlap)
    total_weight += weight
  }

  if total_weight == 0.0 { 0.0 } else { total / total_weight }
}

// The blended score of each other node that shares a path with this one, or none if a count that's
// needed is too large for an Int.
pub fn Model.peer_scores(self, weighted: Weighted, name: Str) -> Map<Text, F64>? {
  var scores = Map<Text, F64>()
  for peer in @names {
    shares = weighted.any(((outward, _)) => @count_paths(outward, name, peer) != 0)
    if not shares { continue }

    score = try @blended_score(weighted, name, peer)
    if peer != name { scores[peer] = score }
  }

  scores
}

// The evidence for two nodes whose counts fit, in the order that NOTES.md gives.
pub fn Model.connectors(self, outward: [Step], a: Str, b: Str, detail: Detail) -> List<Connector> {
  middle = outward.size
  types_out = outward.map(step => end_types(step).0)
  types = types_out + [end_types(outward[middle - 1]).1] + types_out.reversed()

  var walks = @walks(outward, a).filter(walk => walk.names.last() == b)
  walks.sort_by(walk => walk.names[..middle].reversed() + walk.names[middle..])
  var connectors = List<Connector>()
  for name in @names {
    examples = walks.filter(walk => walk.names[middle] == name).map(walk => {
      nodes = List.filled_by(types.size, at => Node { node_type: types[at], name: walk.names[at] })
      Example { nodes, paths: walk.ways.to_integer().to_int() else panic("the counts fit") }
    })

    if examples.is_empty() { continue }
    connectors.push(Connector {
      node: Node { node_type: types[middle], name },
      paths: examples.sum(example => example.paths),
      examples: examples.first_items(detail.examples),
    })
  }

  connectors.sort_by(connector => (-connector.paths, connector.node.name[..]))
  connectors.first_items(detail.connectors)
}

// The node types that a step leaves from and arrives at.
fn end_types(step: Step) -> (Text, Text) {
  (from, to) = (step.relation.from, step.relation.to)
  if step.is_backward { (to, from) } else { (from, to) }
}
