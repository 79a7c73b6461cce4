// A slow, plain model of a network, which lists every path and counts with unlimited integers. It
// uses the package's types for names, and none of its logic.

import alike { Blend, Network, Overlap, Pattern, Relation, Step }
import big { Nat }
import random

// There are few enough of each that random links and queries often meet.
pub const names: List<Text> = ["a", "b", "c", "d"]

pub const relations: List<Relation> = [
  Relation { name: "writes", from: "author", to: "paper" },
  Relation { name: "reviews", from: "author", to: "paper" },
  Relation { name: "appears in", from: "paper", to: "venue" },
  Relation { name: "cites", from: "paper", to: "paper" },
]

pub data Link { relation: Relation, from: Text, to: Text }

pub data Model { links: Map<Link, Int> = Map() }

// The nodes along a path, and the number of ways to choose among parallel links.
pub data Walk { names: List<Text>, ways: Nat }

// Every path from a node that follows the steps out and back.
pub fn Model.walks(self, outward: [Step], from: Str) -> List<Walk> {
  back = outward.reversed().map(step => Step { ..step, is_backward: not step.is_backward })
  var walks: List<Walk> = [Walk { names: [from], ways: Nat.from_u64(1) }]
  for step in outward + back {
    var longer = List<Walk>()
    for link, count in @links {
      if link.relation != step.relation or count == 0 { continue }
      start = if step.is_backward { link.to } else { link.from }
      end = if step.is_backward { link.from } else { link.to }
      for walk in walks {
        if walk.names.last() != start { continue }
        ways = walk.ways.mul(Nat.from_u64(u64(count)))
        longer.push(Walk { names: walk.names + [end], ways })
      }
    }

    walks = longer
  }

  walks
}

// Returns none if the count is too large for an Int.
pub fn Model.count_paths(self, outward: [Step], from: Str, to: Str) -> Int? {
  var total = Nat.zero()
  for walk in @walks(outward, from) {
    if walk.names.last() == to { total = total.add(walk.ways) }
  }

  total.to_integer().to_int()
}

// Returns none if one of the three counts is too large for an Int.
pub fn Model.overlap(self, outward: [Step], name: Str, peer: Str) -> Overlap? {
  shared = try @count_paths(outward, name, peer)
  own = try @count_paths(outward, name, name)
  Overlap { shared, own, peer_own: try @count_paths(outward, peer, peer) }
}

pub fn pathsim(overlap: Overlap) -> F64 {
  total = F64(overlap.own) + F64(overlap.peer_own)
  if total == 0.0 { 0.0 } else { 2.0 * F64(overlap.shared) / total }
}

// The outward steps of some patterns, each with a weight above 0.
pub type Weighted = List<(List<Step>, F64)>

pub fn blend_of(weighted: Weighted) -> Blend {
  Blend.of(weighted.map(((outward, weight)) => (Pattern.round_trip(outward), weight)))
}

// The blended score of each other node that shares a path with this one, or none if a count that's
// needed is too large for an Int.
pub fn Model.peer_scores(self, weighted: Weighted, name: Str) -> Map<Text, F64>? {
  var scores = Map<Text, F64>()
  for peer in names {
    shares = weighted.any(((outward, _)) => @count_paths(outward, name, peer) != 0)
    if not shares { continue }

    var total = 0.0, total_weight = 0.0
    for (outward, weight) in weighted {
      total += weight * pathsim(try @overlap(outward, name, peer))
      total_weight += weight
    }

    if peer != name { scores[peer] = total / total_weight }
  }

  scores
}

// The model and the package may round their last bits differently.
pub fn is_close(a: F64, b: F64) -> Bool { (a - b).abs() <= 1e-14 * b }

// Builds a network from scratch. The order and the cache's size are random, and mustn't matter.
pub fn Model.network(self, edit rng: random.Rng) -> Network {
  var network = Network(cache_limit: pick(edit rng, [0, 8, 1000, 1000]))
  var shuffled_names = copy names, links = @links.keys()
  for node_type in ["author", "paper", "venue"] {
    rng.shuffle(edit shuffled_names)
    for name in shuffled_names { network.add_node(node_type, name) }
  }

  for relation in relations {
    _ = network.add_relation(relation.name, relation.from, relation.to)
  }

  rng.shuffle(edit links)
  for link in links {
    network.set_link(link.relation, link.from, link.to, @links[link])
  }

  network
}

// With huge counts, some paths overflow and others don't.
pub type Counts = small | some_huge

pub fn random_model(edit rng: random.Rng, counts: Counts) -> Model {
  var model = Model {}
  for _ in 0..10 + rng.below(30) {
    link = random_link(edit rng)
    model.links[link] = random_count(edit rng, counts)
  }

  model
}

// Makes the same random change to a model and a network.
pub fn change_link(edit model: Model, edit network: Network, edit rng: random.Rng, counts: Counts) {
  link = random_link(edit rng)
  count = random_count(edit rng, counts)
  model.links[link] = count
  network.set_link(link.relation, link.from, link.to, count)
}

// Up to three steps that connect, starting at the given type.
pub fn random_outward(edit rng: random.Rng, node_type: Str) -> List<Step> {
  all_steps = relations.flat_map(relation => [relation.forward(), relation.backward()])
  var steps = List<Step>(), at: Text = node_type
  for _ in 0..=rng.below(3) {
    step = pick(edit rng, all_steps.filter(step => step.start_type() == at))
    at = step.end_type()
    steps.push(step)
  }

  steps
}

pub fn random_weighted(edit rng: random.Rng) -> Weighted {
  node_type = random_type(edit rng)
  List.filled_by(1 + rng.below(3), _ => {
    outward = random_outward(edit rng, node_type)
    (outward, pick(edit rng, [0.1, 1.0, 7.0]))
  })
}

pub fn random_type(edit rng: random.Rng) -> Text { pick(edit rng, ["author", "paper", "venue"]) }

pub fn pick<T: Copy>(edit rng: random.Rng, choices: [T]) -> T { choices[rng.below(choices.size)] }

fn random_link(edit rng: random.Rng) -> Link {
  relation = pick(edit rng, relations)
  from = pick(edit rng, names)
  Link { relation, from, to: pick(edit rng, names) }
}

fn random_count(edit rng: random.Rng, counts: Counts) -> Int {
  if counts is :some_huge and rng.below(8) == 0 {
    // 3_037_000_499 is the largest number whose square fits in an Int.
    return pick(edit rng, [1 << 16, 3_037_000_499, 3_037_000_500, Int.max_value()])
  }

  pick(edit rng, [0, 0, 1, 1, 1, 2, 3])
}
