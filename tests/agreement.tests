// Compares the package with the model on random networks, whose links change between queries.

import alike { Blend, Network, Overflow, Pattern, Peer }
import random
import ./model { Counts, blend_of, change_link, is_close, names, pathsim, pick }
import ./model { random_model, random_outward, random_type, random_weighted }

test "counts are exact in both directions, and overflow only when they must" (
  seed: u64,
  counts: Counts,
) {
  var rng = random.new(seed), model = random_model(edit rng, counts)
  var network = model.network(edit rng)
  outwards = List.filled_by(2, _ => random_outward(edit rng, random_type(edit rng)))
  for _ in 0..12 {
    outward = pick(edit rng, outwards)
    pattern = Pattern.round_trip(outward)
    (a, b) = (pick(edit rng, names), pick(edit rng, names))
    if model.count_paths(outward, a, b) is some(count) {
      expect network.count_paths(pattern, a, b) == count
      expect network.count_paths(pattern, b, a) == count
    } else {
      expect network.count_paths(pattern, a, b) fails Overflow { .. }
      expect network.count_paths(pattern, b, a) fails Overflow { .. }
    }

    for _ in 0..rng.below(4) { change_link(edit model, edit network, edit rng, counts) }
  }
}

test "likeness is PathSim, and is the same in both directions" (seed: u64, counts: Counts) {
  var rng = random.new(seed), model = random_model(edit rng, counts)
  var network = model.network(edit rng)
  outward = random_outward(edit rng, random_type(edit rng))
  pattern = Pattern.round_trip(outward)
  for _ in 0..8 {
    (a, b) = (pick(edit rng, names), pick(edit rng, names))
    if model.overlap(outward, a, b) is some(overlap) {
      expect network.overlap(pattern, a, b) == overlap
      score = network.likeness(pattern, a, b)
      expect is_close(score, pathsim(overlap)) and 0.0 <= score <= 1.0
      expect network.likeness(pattern, b, a) == score
    } else {
      expect network.likeness(pattern, a, b) fails Overflow { .. }
      expect network.likeness(pattern, b, a) fails Overflow { .. }
    }

    for _ in 0..rng.below(4) { change_link(edit model, edit network, edit rng, counts) }
  }
}

test "peers are the nodes that share a path, best first" (seed: u64, counts: Counts) {
  var rng = random.new(seed), model = random_model(edit rng, counts)
  var network = model.network(edit rng)
  weighted = random_weighted(edit rng)
  blend = blend_of(weighted)
  for _ in 0..4 {
    name = pick(edit rng, names)
    if model.peer_scores(weighted, name) is some(scores) {
      peers = network.blended_peers(blend, name)
      expect peers.map(peer => peer.name).sorted() == scores.keys().sorted()
      expect peers == peers.sorted_by(peer => (-peer.score, peer.name[..]))
      for peer in peers {
        expect is_close(peer.score, scores[peer.name])
        expect peer.score == network.blended_likeness(blend, peer.name, name)
      }

      for limit in 0..peers.size {
        expect network.blended_peers(blend, name, limit) == peers[..limit]
      }
    } else {
      expect network.blended_peers(blend, name) fails Overflow { .. }
    }

    for _ in 0..rng.below(4) { change_link(edit model, edit network, edit rng, counts) }
  }
}

type Answer = peers(List<Peer>) | overflow(Overflow)

fn ask(edit network: Network, blend: Blend, name: Str) -> Answer {
  :peers(network.blended_peers(blend, name) catch Overflow(overflow) { return :overflow(overflow) })
}

test "after links change, every answer is a fresh network's" (seed: u64, counts: Counts) {
  var rng = random.new(seed), model = random_model(edit rng, counts)
  var network = model.network(edit rng)
  blends = List.filled_by(3, _ => blend_of(random_weighted(edit rng)))
  for _ in 0..20 {
    blend = pick(edit rng, blends)
    name = pick(edit rng, names)
    var fresh = model.network(edit rng)
    expect ask(edit network, blend, name) == ask(edit fresh, blend, name)

    for _ in 0..rng.below(4) { change_link(edit model, edit network, edit rng, counts) }
    if rng.below(20) == 0 { network.clear_cache() }
  }
}
