// Compares listing, removing and merging with the model, on random networks.

import alike { Combine, LinkOverflow, NameError, Network, Node }
import random
import ./generators { Counts, Names, node_types, pick, random_model, random_type, random_weighted }
import ./harness { ask, blend_of, change_link, network_of }
import ./model { Model }

fn expect_same_lists(network: Network, model: Model) {
  for node_type in node_types {
    expect network.nodes(node_type) == model.names_of(node_type).sorted()
    for name in model.names_of(node_type) {
      expect network.links(node_type, name) == model.links_of(Node { node_type, name })
    }
  }
}

test "nodes and links are listed as the model lists them" (
  seed: u64,
  names: Names,
  counts: Counts,
) {
  var rng = random.new(seed), model = random_model(edit rng, names, counts)
  var network = network_of(model, edit rng)
  for _ in 0..20 { change_link(edit model, edit network, edit rng, counts) }
  expect_same_lists(network, model)
}

fn remove_some_node(edit model: Model, edit network: Network, edit rng: random.Rng) {
  node = Node { node_type: random_type(edit rng), name: pick(edit rng, model.names) }
  if model.removed.has(node) {
    expect network.remove_node(node.node_type, node.name) fails NameError.unknown_node(refused)
      and refused == node
  } else {
    network.remove_node(node.node_type, node.name)
    model.remove(node)
  }
}

// The list may be empty, repeat a name, or have the kept node or removed ones.
fn merge_some_nodes(edit model: Model, edit network: Network, edit rng: random.Rng) {
  node_type = random_type(edit rng)
  keep = pick(edit rng, model.names)
  others = List.filled_by(rng.below(5), _ => pick(edit rng, model.names))
  combine = pick(edit rng, Combine.all)
  named = ([keep] + others).map(name => Node { node_type, name })
  if named.first_where(node => model.removed.has(node)) is some(unknown) {
    expect network.merge_nodes(node_type, keep, others, combine) fails NameError.unknown_node(node)
      and node == unknown
  } else if model.merge(node_type, keep, others, combine) is some(link) {
    expect network.merge_nodes(node_type, keep, others, combine) fails LinkOverflow(overflow)
      and overflow == LinkOverflow { relation: link.relation, from: link.from, to: link.to }
  } else {
    network.merge_nodes(node_type, keep, others, combine)
  }
}

test "after removals and merges, the lists are the model's, and every answer is a fresh network's" (
  seed: u64,
  names: Names,
  counts: Counts,
) {
  var rng = random.new(seed), model = random_model(edit rng, names, counts)
  var network = network_of(model, edit rng)
  blends = List.filled_by(2, _ => blend_of(random_weighted(edit rng)))
  for _ in 0..12 {
    var fresh = network_of(model, edit rng)
    for blend in blends {
      for name in model.names_of(blend.node_type()).first_items(2) {
        expect ask(edit network, blend, name) == ask(edit fresh, blend, name)
      }
    }

    // A new node may take a removed one's number before any search has seen the removal.
    for _ in 0..=rng.below(2) {
      if rng.below(3) == 0 {
        remove_some_node(edit model, edit network, edit rng)
      } else {
        merge_some_nodes(edit model, edit network, edit rng)
      }

      for _ in 0..rng.below(8) { change_link(edit model, edit network, edit rng, counts) }
    }

    expect_same_lists(network, model)
  }
}

test "merges agree with the model when many of their sums overflow" (seed: u64) {
  var rng = random.new(seed), model = random_model(edit rng, :many, :small)
  for _, edit count in model.links { count *= Int.max_value() / 3 }
  var network = network_of(model, edit rng)
  for _ in 0..10 {
    merge_some_nodes(edit model, edit network, edit rng)
    expect_same_lists(network, model)
  }
}
