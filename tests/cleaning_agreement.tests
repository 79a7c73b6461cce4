// Compares listing, removing and merging with the model, on random networks.

import alike { Network, Node }
import random
import ./model { Counts, Model, Names, change_link, node_types, random_model }

fn expect_same_lists(network: Network, model: Model) {
  for node_type in node_types {
    expect network.nodes(node_type) == model.names.sorted()
    for name in model.names {
      expect network.links(node_type, name) == model.links_of(Node { node_type, name })
    }
  }
}

test "nodes and links are listed as the model lists them" (
  seed: u64,
  names: Names,
  counts: Counts,
) {
  var rng = random.new(seed), model = random_model(edit rng, names, counts)
  var network = model.network(edit rng)
  for _ in 0..20 { change_link(edit model, edit network, edit rng, counts) }
  expect_same_lists(network, model)
}
