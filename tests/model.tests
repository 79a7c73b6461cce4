// A slow, plain model of a network, which lists every path and counts with unlimited integers. It
// uses the package's types for names, and none of its logic.

import alike { Blend, Combine, Connector, Detail, Example, Network, Node }
import alike { Overflow, Overlap, Pattern, Peer, Relation, Step }
import big { Nat }
import random

// With few names, random links and queries often meet. With many, a node has more peers than the
// default limit, and the names' bytes are in another order than their letters, numbers or lengths.
pub type Names = few | many

const few_names: List<Text> = ["a", "b", "c", "d"]

const many_names: List<Text> = [
  "", " ", "a", "A", "aa", "ab", "B", "b", "Z", "9", "10", "é", "É", "名",
]

pub const relations: List<Relation> = [
  Relation { name: "writes", from: "author", to: "paper" },
  Relation { name: "reviews", from: "author", to: "paper" },
  Relation { name: "appears in", from: "paper", to: "venue" },
  Relation { name: "cites", from: "paper", to: "paper" },
]

pub const node_types: List<Text> = ["author", "paper", "venue"]

pub data Link { relation: Relation, from: Text, to: Text }

// Each type has a node of each name, unless it has been removed.
pub data Model { names: List<Text>, removed: Set<Node> = Set(), links: Map<Link, Int> = Map() }

pub fn Model.names_of(self, node_type: Str) -> List<Text> {
  @names.filter(name => not @removed.has(Node { node_type, name }))
}

pub fn Model.remove(edit self, node: Node) {
  @removed.add(node)
  @links.retain((link, _) => link.start() != node and link.end() != node)
}

pub fn Link.start(self) -> Node { Node { node_type: @relation.from, name: @from } }

pub fn Link.end(self) -> Node { Node { node_type: @relation.to, name: @to } }

// Relations, then from names, and then to names.
fn Link.order(self) -> (Str, Str, Str) { (@relation.name, @from, @to) }

pub fn Model.links_of(self, node: Node) -> List<alike.Link> {
  @links.keys()
    .filter(link => @links[link] > 0 and (link.start() == node or link.end() == node))
    .sorted_by(link => link.order())
    .map(link => {
      alike.Link { relation: link.relation, from: link.from, to: link.to, count: @links[link] }
    })
}

// Renames the ends of every link, and combines those that coincide. Returns the first link whose
// count would be too large, if there is one, and then changes nothing.
pub fn Model.merge(
  edit self,
  node_type: Str,
  keep: Str,
  others: [Text],
  combine: Combine,
) -> Link? {
  gone = others.filter(name => name != keep).map(name => Node { node_type, name })
  var merged = Map<Link, List<i128>>()
  for link, count in @links {
    from = if gone.has(link.start()) { keep } else { link.from }
    to = if gone.has(link.end()) { keep } else { link.to }
    merged.get_or_insert(Link { relation: link.relation, from, to }, []).push(count)
  }

  var links = Map<Link, Int>()
  for link in merged.keys().sorted_by(link => link.order()) {
    count = if combine is :add {
      merged[link].sum()
    } else {
      merged[link].max() else panic("empty")
    }

    links[link] = Int.of(count) else return link
  }

  @links = links
  @removed.extend(gone)
  none
}

// The nodes along a path, and the number of ways to choose among parallel links.
pub data Walk { names: List<Text>, ways: Nat }

// Every path from a node that follows the steps out and back.
pub fn Model.walks(self, outward: [Step], from: Str) -> List<Walk> {
  back = outward.reversed().map(step => Step { ..step, is_backward: not step.is_backward })
  var walks: List<Walk> = [Walk { names: [from], ways: Nat.from_u64(1) }]
  for step in outward + back {
    var longer = List<Walk>()
    for link, count in @links {
      if link.relation != step.relation or count == 0 { continue }
      start = if step.is_backward { link.to } else { link.from }
      end = if step.is_backward { link.from } else { link.to }
      for walk in walks {
        if walk.names.last() != start { continue }
        ways = walk.ways.mul(Nat.from_u64(u64(count)))
        longer.push(Walk { names: walk.names + [end], ways })
      }
    }

    walks = longer
  }

  walks
}

// Returns none if the count is too large for an Int.
pub fn Model.count_paths(self, outward: [Step], from: Str, to: Str) -> Int? {
  var total = Nat.zero()
  for walk in @walks(outward, from) {
    if walk.names.last() == to { total = total.add(walk.ways) }
  }

  total.to_integer().to_int()
}

// Returns none if one of the three counts is too large for an Int.
pub fn Model.overlap(self, outward: [Step], name: Str, peer: Str) -> Overlap? {
  shared = try @count_paths(outward, name, peer)
  own = try @count_paths(outward, name, name)
  Overlap { shared, own, peer_own: try @count_paths(outward, peer, peer) }
}

pub fn pathsim(overlap: Overlap) -> F64 {
  total = F64(overlap.own) + F64(overlap.peer_own)
  if total == 0.0 { 0.0 } else { 2.0 * F64(overlap.shared) / total }
}

// The outward steps of some patterns, each with a weight above 0.
pub type Weighted = List<(List<Step>, F64)>

pub fn blend_of(weighted: Weighted) -> Blend {
  Blend.of(weighted.map(((outward, weight)) => (Pattern.round_trip(outward), weight)))
}

// The weighted mean by the patterns by which both nodes have paths, or none if a count is too large
// for an Int.
pub fn Model.blended_score(self, weighted: Weighted, name: Str, peer: Str) -> F64? {
  var total = 0.0, total_weight = 0.0
  for (outward, weight) in weighted {
    overlap = try @overlap(outward, name, peer)
    if overlap.own == 0 or overlap.peer_own == 0 { continue }
    total += weight * pathsim(overlap)
    total_weight += weight
  }

  if total_weight == 0.0 { 0.0 } else { total / total_weight }
}

// The blended score of each other node that shares a path with this one, or none if a count that's
// needed is too large for an Int.
pub fn Model.peer_scores(self, weighted: Weighted, name: Str) -> Map<Text, F64>? {
  var scores = Map<Text, F64>()
  for peer in @names {
    shares = weighted.any(((outward, _)) => @count_paths(outward, name, peer) != 0)
    if not shares { continue }

    score = try @blended_score(weighted, name, peer)
    if peer != name { scores[peer] = score }
  }

  scores
}

// The evidence for two nodes whose counts fit, in the order that NOTES.md gives.
pub fn Model.connectors(self, outward: [Step], a: Str, b: Str, detail: Detail) -> List<Connector> {
  middle = outward.size
  types_out = outward.map(step => Text(step.start_type()))
  types = types_out + [Text(outward[middle - 1].end_type())] + types_out.reversed()

  var walks = @walks(outward, a).filter(walk => walk.names.last() == b)
  walks.sort_by(walk => walk.names[..middle].reversed() + walk.names[middle..])
  var connectors = List<Connector>()
  for name in @names {
    examples = walks.filter(walk => walk.names[middle] == name).map(walk => {
      nodes = List.filled_by(types.size, at => Node { node_type: types[at], name: walk.names[at] })
      Example { nodes, paths: walk.ways.to_integer().to_int() else panic("the counts fit") }
    })

    if examples.is_empty() { continue }
    connectors.push(Connector {
      node: Node { node_type: types[middle], name },
      paths: examples.sum(example => example.paths),
      examples: examples.first_items(detail.examples),
    })
  }

  connectors.sort_by(connector => (-connector.paths, connector.node.name[..]))
  connectors.first_items(detail.connectors)
}

// The model and the package may round their last bits differently.
pub fn is_close(a: F64, b: F64) -> Bool { (a - b).abs() <= 1e-14 * b }

// Builds a network from scratch. The order and the cache's size are random, and mustn't matter.
pub fn Model.network(
  self,
  edit rng: random.Rng,
  cache_limits: [Int] = [0, 8, 1000, 1000],
) -> Network {
  var network = Network(cache_limit: pick(edit rng, cache_limits))
  var links = @links.keys()
  for node_type in node_types {
    var shuffled_names = @names_of(node_type)
    rng.shuffle(edit shuffled_names)
    for name in shuffled_names { network.add_node(node_type, name) }
  }

  // A network keeps track of its first few relations in another way than the rest.
  for number in 0..pick(edit rng, [0, 14, 30]) {
    _ = network.add_relation("unused {number}", "unused", "unused")
  }

  for relation in relations {
    _ = network.add_relation(relation.name, relation.from, relation.to)
  }

  rng.shuffle(edit links)
  for link in links {
    network.set_link(link.relation, link.from, link.to, @links[link])
  }

  network
}

pub type Answer = peers(List<Peer>) | overflow(Overflow)

pub fn ask(edit network: Network, blend: Blend, name: Str) -> Answer {
  :peers(network.blended_peers(blend, name) catch Overflow(overflow) { return :overflow(overflow) })
}

// With huge counts, some paths overflow and others don't.
pub type Counts = small | some_huge

pub fn random_model(edit rng: random.Rng, names: Names, counts: Counts) -> Model {
  var model = Model { names: if names is :few { few_names } else { many_names } }
  for _ in 0..if names is :few { 10 + rng.below(30) } else { 80 + rng.below(140) } {
    link = random_link(edit rng, model.names)
    model.links[link] = random_count(edit rng, counts)
  }

  model
}

// By each relation, two nodes of each type are linked to about half of the other type's.
pub fn crowded_model(edit rng: random.Rng, counts: Counts) -> Model {
  var model = Model { names: List.filled_by(40, number => "{number}") }
  for relation in relations {
    for name in model.names {
      hub = model.names[rng.below(2)]
      model.links[Link { relation, from: name, to: hub }] = 1 + rng.below(2)
      model.links[Link { relation, from: hub, to: name }] = 1
      model.links[Link { relation, from: name, to: pick(edit rng, model.names) }] = 1
    }
  }

  for _ in 0..10 {
    link = random_link(edit rng, model.names)
    model.links[link] = random_count(edit rng, counts)
  }

  model
}

// Makes the same random change to a model and a network, and adds the link's ends if they're gone.
pub fn change_link(edit model: Model, edit network: Network, edit rng: random.Rng, counts: Counts) {
  link = random_link(edit rng, model.names)
  count = random_count(edit rng, counts)
  for node in [link.start(), link.end()] {
    if model.removed.swap_remove(node) { network.add_node(node.node_type, node.name) }
  }

  model.links[link] = count
  network.set_link(link.relation, link.from, link.to, count)
}

// Up to three steps that connect, starting at the given type.
pub fn random_outward(edit rng: random.Rng, node_type: Str) -> List<Step> {
  all_steps = relations.flat_map(relation => [relation.forward(), relation.backward()])
  var steps = List<Step>(), at: Text = node_type
  for _ in 0..=rng.below(3) {
    step = pick(edit rng, all_steps.filter(step => step.start_type() == at))
    at = step.end_type()
    steps.push(step)
  }

  steps
}

pub fn random_weighted(edit rng: random.Rng) -> Weighted {
  node_type = random_type(edit rng)
  List.filled_by(1 + rng.below(3), _ => {
    outward = random_outward(edit rng, node_type)
    (outward, pick(edit rng, [0.1, 1.0, 7.0]))
  })
}

pub fn random_detail(edit rng: random.Rng) -> Detail {
  Detail { connectors: rng.below(6), examples: rng.below(6) }
}

pub fn random_type(edit rng: random.Rng) -> Text { pick(edit rng, node_types) }

pub fn pick<T: Copy>(edit rng: random.Rng, choices: [T]) -> T { choices[rng.below(choices.size)] }

fn random_link(edit rng: random.Rng, names: [Text]) -> Link {
  relation = pick(edit rng, relations)
  from = pick(edit rng, names)
  Link { relation, from, to: pick(edit rng, names) }
}

fn random_count(edit rng: random.Rng, counts: Counts) -> Int {
  if counts is :some_huge and rng.below(8) == 0 {
    // 3_037_000_499 is the largest number whose square fits in an Int.
    return pick(edit rng, [1 << 16, 3_037_000_499, 3_037_000_500, Int.max_value()])
  }

  pick(edit rng, [0, 0, 1, 1, 1, 2, 3])
}
