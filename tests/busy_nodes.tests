// The cache keeps more for a busy node than for others, which mustn't change an answer.

import alike { Detail, Evidence, Network, Overflow, Pattern }
import random
import ./generators { Counts, pick, random_detail, random_outward, random_type, relations }
import ./harness { ask, blend_of, change_link, network_of }
import ./model { Link, Model }

const bot = "0"

// By each relation, a node has about one link, and the bot may have one to or from every node.
fn model_with_a_bot(edit rng: random.Rng) -> Model {
  var model = Model { names: List.filled_by(100, number => "{number}") }
  for relation in relations {
    (is_from_bot, is_to_bot) = (rng.below(2) == 0, rng.below(2) == 0)
    for name in model.names {
      model.links[Link { relation, from: name, to: pick(edit rng, model.names) }] = 1 + rng.below(2)
      if is_from_bot { model.links[Link { relation, from: bot, to: name }] = 1 }
      if is_to_bot { model.links[Link { relation, from: name, to: bot }] = 1 }
    }
  }

  model
}

// Swaps two nodes' names, by way of a third. Their numbers are reused, and their order changes.
fn swap_names(edit model: Model, edit network: Network, node_type: Str, a: Str, b: Str) {
  if a == b { return }
  for (from, to) in [(a, "spare"), (b, a), ("spare", b)] {
    network.add_node(node_type, to)
    network.merge_nodes(node_type, to, [from])
    expect model.merge(node_type, to, [Text(from)], :add) is none
  }

  model.removed = Set()
}

fn try_explain(
  edit network: Network,
  pattern: Pattern,
  pair: (Str, Str),
  detail: Detail,
) -> Evidence? {
  network.explain(pattern, pair.0, pair.1, detail) catch Overflow(_) { return none }
}

test "as links and names change, answers about a busy node are a fresh network's" (
  seed: u64,
  counts: Counts,
) {
  set_time_limit(120s)
  var rng = random.new(seed), model = model_with_a_bot(edit rng)
  var network = network_of(model, edit rng, cache_limits: [300, 100_000])
  outward = random_outward(edit rng, random_type(edit rng))
  pattern = Pattern.round_trip(outward)
  name = pick(edit rng, model.names)
  details = [Detail {}, random_detail(edit rng)]
  for _ in 0..3 {
    var fresh = network_of(model, edit rng, cache_limits: [0])
    blend = blend_of([(copy outward, 1.0)])
    expect ask(edit network, blend, name) == ask(edit fresh, blend, name)
    for detail in details {
      for pair in [(name[..], bot), (bot, name[..])] {
        expect try_explain(edit network, pattern, pair, detail)
          == try_explain(edit fresh, pattern, pair, detail)
      }
    }

    // A random change seldom touches the evidence, so most go to a node of an example.
    connectors = try_explain(edit fresh, pattern, (name, bot), Detail {})?.connectors else []
    if connectors.is_empty() or rng.below(4) == 0 {
      change_link(edit model, edit network, edit rng, counts)
    } else {
      node = pick(edit rng, connectors[0].examples[0].nodes[outward.size..2 * outward.size])
      swap_names(edit model, edit network, node.node_type, node.name, pick(edit rng, model.names))
    }
  }
}
