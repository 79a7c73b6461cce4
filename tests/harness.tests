// Sets the package up beside a model, so that a test can compare their answers.

import alike { Blend, Network, Overflow, Pattern, Peer }
import random
import ./generators { Counts, node_types, pick, random_count, random_link, relations }
import ./model { Model, Weighted }

// Builds a network from scratch. The order and the cache's size are random, and mustn't matter.
pub fn network_of(
  model: Model,
  edit rng: random.Rng,
  cache_limits: [Int] = [0, 8, 1000, 1000],
) -> Network {
  var network = Network(cache_limit: pick(edit rng, cache_limits))
  var links = model.links.keys()
  for node_type in node_types {
    var shuffled_names = model.names_of(node_type)
    rng.shuffle(edit shuffled_names)
    for name in shuffled_names { network.add_node(node_type, name) }
  }

  // A network keeps track of its first few relations in another way than the rest.
  for number in 0..pick(edit rng, [0, 14, 30]) {
    _ = network.add_relation("unused {number}", "unused", "unused")
  }

  for relation in relations {
    _ = network.add_relation(relation.name, relation.from, relation.to)
  }

  rng.shuffle(edit links)
  for link in links {
    network.set_link(link.relation, link.from, link.to, model.links[link])
  }

  network
}

// Makes the same random change to a model and a network, and adds the link's ends if they're gone.
pub fn change_link(edit model: Model, edit network: Network, edit rng: random.Rng, counts: Counts) {
  link = random_link(edit rng, model.names)
  count = random_count(edit rng, counts)
  for node in [link.start(), link.end()] {
    if model.removed.swap_remove(node) { network.add_node(node.node_type, node.name) }
  }

  model.links[link] = count
  network.set_link(link.relation, link.from, link.to, count)
}

pub fn blend_of(weighted: Weighted) -> Blend {
  Blend.of(weighted.map(((outward, weight)) => (Pattern.round_trip(outward), weight)))
}

pub type Answer = peers(List<Peer>) | overflow(Overflow)

pub fn ask(edit network: Network, blend: Blend, name: Str) -> Answer {
  :peers(network.blended_peers(blend, name) catch Overflow(overflow) { return :overflow(overflow) })
}

// The model and the package may round their last bits differently.
pub fn is_close(a: F64, b: F64) -> Bool { (a - b).abs() <= 1e-14 * b }
