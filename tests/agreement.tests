// Compares the package with the model on random networks, whose links change between queries.

import alike { Connector, Detail, Network, Overflow, Pattern }
import random
import ./generators { Counts, Names, crowded_model, pick, random_detail, random_model }
import ./generators { random_outward, random_type, random_weighted }
import ./harness { ask, blend_of, change_link, is_close, network_of }
import ./model { pathsim }

test "counts are exact in both directions, and overflow only when they must" (
  seed: u64,
  names: Names,
  counts: Counts,
) {
  var rng = random.new(seed), model = random_model(edit rng, names, counts)
  var network = network_of(model, edit rng)
  outwards = List.filled_by(2, _ => random_outward(edit rng, random_type(edit rng)))
  for _ in 0..12 {
    outward = pick(edit rng, outwards)
    pattern = Pattern.round_trip(outward)
    (a, b) = (pick(edit rng, model.names), pick(edit rng, model.names))
    if model.count_paths(outward, a, b) is some(count) {
      expect network.count_paths(pattern, a, b) == count
      expect network.count_paths(pattern, b, a) == count
    } else {
      expect network.count_paths(pattern, a, b) fails Overflow { .. }
      expect network.count_paths(pattern, b, a) fails Overflow { .. }
    }

    for _ in 0..rng.below(4) { change_link(edit model, edit network, edit rng, counts) }
  }
}

test "likeness is PathSim, and is the same in both directions" (
  seed: u64,
  names: Names,
  counts: Counts,
) {
  var rng = random.new(seed), model = random_model(edit rng, names, counts)
  var network = network_of(model, edit rng)
  outward = random_outward(edit rng, random_type(edit rng))
  pattern = Pattern.round_trip(outward)
  for _ in 0..8 {
    (a, b) = (pick(edit rng, model.names), pick(edit rng, model.names))
    if model.overlap(outward, a, b) is some(overlap) {
      expect network.overlap(pattern, a, b) == overlap
      score = network.likeness(pattern, a, b)
      expect is_close(score, pathsim(overlap)) and 0.0 <= score <= 1.0
      expect network.likeness(pattern, b, a) == score
    } else {
      expect network.likeness(pattern, a, b) fails Overflow { .. }
      expect network.likeness(pattern, b, a) fails Overflow { .. }
    }

    for _ in 0..rng.below(4) { change_link(edit model, edit network, edit rng, counts) }
  }
}

test "a blend scores a pair by the patterns by which both have paths, in either direction" (
  seed: u64,
  names: Names,
  counts: Counts,
) {
  var rng = random.new(seed), model = random_model(edit rng, names, counts)
  var network = network_of(model, edit rng)
  weighted = random_weighted(edit rng)
  blend = blend_of(weighted)
  for _ in 0..8 {
    change_link(edit model, edit network, edit rng, counts)
    (a, b) = (pick(edit rng, model.names), pick(edit rng, model.names))
    expected = model.blended_score(weighted, a, b) else {
      expect network.blended_likeness(blend, a, b) fails Overflow { .. }
      continue
    }

    score = network.blended_likeness(blend, a, b)
    expect is_close(score, expected) and network.blended_likeness(blend, b, a) == score

    remaining = weighted.filter(((outward, _)) => {
      [a, b].all(name => model.count_paths(outward, name, name) != 0)
    })

    if not remaining.is_empty() {
      expect network.blended_likeness(blend_of(remaining), a, b) == score
    }
  }
}

test "peers are the nodes that share a path, best first" (seed: u64, names: Names, counts: Counts) {
  var rng = random.new(seed), model = random_model(edit rng, names, counts)
  var network = network_of(model, edit rng)
  weighted = random_weighted(edit rng)
  blend = blend_of(weighted)
  for _ in 0..4 {
    name = pick(edit rng, model.names)
    if model.peer_scores(weighted, name) is some(scores) {
      detail = random_detail(edit rng)
      peers = network.blended_peers(blend, name, 1 << 56, detail)
      expect peers.map(peer => peer.name).sorted() == scores.keys().sorted()
      expect peers == peers.sorted_by(peer => (-peer.score, peer.name[..]))
      for peer in peers {
        expect is_close(peer.score, scores[peer.name])
        expect peer.score == network.blended_likeness(blend, peer.name, name)
        expect peer.evidence
          == blend.parts.map(part => network.explain(part.pattern, name, peer.name, detail))
        expect peer.evidence.map(each => each.connectors)
          == weighted.map(((outward, _)) => model.connectors(outward, name, peer.name, detail))
      }

      for limit in 0..peers.size {
        expect network.blended_peers(blend, name, limit, detail) == peers[..limit]
      }

      if blend.parts is [part] {
        expect network.peers(part.pattern, name, 1 << 56, detail) == peers
      }
    } else {
      expect network.blended_peers(blend, name) fails Overflow { .. }
    }

    for _ in 0..rng.below(4) { change_link(edit model, edit network, edit rng, counts) }
  }
}

test "full evidence is every path once, and less is the start of it" (
  seed: u64,
  names: Names,
  counts: Counts,
) {
  var rng = random.new(seed), model = random_model(edit rng, names, counts)
  var network = network_of(model, edit rng)
  outward = random_outward(edit rng, random_type(edit rng))
  pattern = Pattern.round_trip(outward)
  for _ in 0..6 {
    change_link(edit model, edit network, edit rng, counts)
    (a, b) = (pick(edit rng, model.names), pick(edit rng, model.names))
    overlap = model.overlap(outward, a, b) else {
      expect network.explain(pattern, a, b) fails Overflow { .. }
      continue
    }

    full = network.explain(pattern, a, b, Detail { connectors: 1 << 56, examples: 1 << 56 })
    expect full.overlap == overlap and full.connectors.sum(each => each.paths) == overlap.shared
    expect full.connectors == full.connectors.sorted_by(each => (-each.paths, each.node.name[..]))

    var listed = List<(List<Text>, Int?)>()
    for connector in full.connectors {
      expect connector.paths > 0 and connector.examples.sum(each => each.paths) == connector.paths
      for example in connector.examples {
        expect example.nodes[outward.size] == connector.node
        expect example.nodes.map(node => node.node_type).join("-") == "{pattern}"
        listed.push((example.nodes.map(node => node.name), example.paths))
      }
    }

    walks = model.walks(outward, a).filter(walk => walk.names.last() == b)
    expected = walks.map(walk => (walk.names, walk.ways.to_integer().to_int()))
    expect listed.sorted_by(path => path.0) == expected.sorted_by(path => path.0)

    detail = random_detail(edit rng)
    start = full.connectors.first_items(detail.connectors).map(each => {
      Connector { ..each, examples: each.examples.first_items(detail.examples) }
    })

    expect network.explain(pattern, a, b, detail).connectors == start
    expect start == model.connectors(outward, a, b, detail)
  }
}

test "after links change, every answer is a fresh network's" (
  seed: u64,
  names: Names,
  counts: Counts,
) {
  var rng = random.new(seed), model = random_model(edit rng, names, counts)
  var network = network_of(model, edit rng)
  blends = List.filled_by(3, _ => blend_of(random_weighted(edit rng)))
  for _ in 0..20 {
    blend = pick(edit rng, blends)
    name = pick(edit rng, model.names)
    var fresh = network_of(model, edit rng)
    expect ask(edit network, blend, name) == ask(edit fresh, blend, name)

    for _ in 0..rng.below(4) { change_link(edit model, edit network, edit rng, counts) }
    if rng.below(20) == 0 { network.clear_cache() }
  }
}

// The model would list too many paths here. A pair's score is worked out without any hubs.
test "a search through hubs gives each peer the score that it gets by itself" (
  seed: u64,
  counts: Counts,
) {
  var rng = random.new(seed), model = crowded_model(edit rng, counts)
  var network = network_of(model, edit rng)
  node_type = random_type(edit rng)
  first = random_outward(edit rng, node_type)
  pattern = Pattern.round_trip(first + random_outward(edit rng, first[first.size - 1].end_type()))
  for _ in 0..2 {
    name = pick(edit rng, model.names)
    var fresh = network_of(model, edit rng)
    if score_each(edit fresh, pattern, name, model.names) is some(scores) {
      peers = network.peers(pattern, name, 1 << 56, Detail { connectors: 0 })
      expect Map.of(peers, peer => (peer.name, peer.score)) == scores
    } else {
      expect network.peers(pattern, name) fails Overflow { .. }
    }

    for _ in 0..3 { change_link(edit model, edit network, edit rng, counts) }
  }
}

// Scores each other node that shares a path with this one, or returns none after an overflow.
fn score_each(
  edit network: Network,
  pattern: Pattern,
  name: Str,
  names: [Text],
) -> Map<Text, F64>? {
  var scores = Map<Text, F64>()
  for peer in names {
    if (network.count_paths(pattern, name, peer) catch Overflow(_) { return none }) == 0 {
      continue
    }

    score = network.likeness(pattern, name, peer) catch Overflow(_) { return none }
    if peer != name { scores[peer] = score }
  }

  scores
}
