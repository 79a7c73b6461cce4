// Laws about several calls. This file is only here for its proofs, and can't be imported.

import ./alike { Blend, Network, Pattern, Peer, have_same_ranks }

// Two nodes have the same count in both directions, or else neither direction has one.
pub fn count_both_ways(edit network: Network, pattern: Pattern, a: Str, b: Str) -> (Int?, Int?) {
  claim result.0 == result.1

  proof network.count_laws(pattern, a, b)

  there = try_count(edit network, pattern, a, b)
  (there, try_count(edit network, pattern, b, a))
}

// The same holds of their likeness, to the last bit.
pub fn likeness_both_ways(edit network: Network, pattern: Pattern, a: Str, b: Str) -> (F64?, F64?) {
  claim identical(result.0, result.1)

  proof network.count_laws(pattern, a, b)

  there = try_likeness(edit network, pattern, a, b)
  (there, try_likeness(edit network, pattern, b, a))
}

// And it holds of their likeness by any blend.
pub fn blend_both_ways(edit network: Network, blend: Blend, a: Str, b: Str) -> (F64?, F64?) {
  claim identical(result.0, result.1)

  proof network.blend_laws(blend, a, b)

  there = try_blend(edit network, blend, a, b)
  (there, try_blend(edit network, blend, b, a))
}

// A network answers as any other with the same nodes, relations and links does, such as a fresh
// one. What was added first, changed later or cached doesn't matter.
pub fn count_as_fresh(
  edit used: Network,
  edit fresh: Network,
  pattern: Pattern,
  a: Str,
  b: Str,
) -> (Int?, Int?) {
  proved require used.matches(fresh)
  claim result.0 == result.1

  proof used.matching_counts(fresh, pattern, a, b)

  (try_count(edit used, pattern, a, b), try_count(edit fresh, pattern, a, b))
}

pub fn blend_as_fresh(
  edit used: Network,
  edit fresh: Network,
  blend: Blend,
  a: Str,
  b: Str,
) -> (F64?, F64?) {
  proved require used.matches(fresh)
  claim identical(result.0, result.1)

  proof used.matching_scores(fresh, blend, a, b)

  (try_blend(edit used, blend, a, b), try_blend(edit fresh, blend, a, b))
}

pub fn peers_as_fresh(
  edit used: Network,
  edit fresh: Network,
  blend: Blend,
  name: Str,
  limit: Size,
) -> (List<Peer>?, List<Peer>?) {
  proved require used.matches(fresh)
  claim (result.0 is none) == (result.1 is none)
  claim if result is (some(here), some(there)) { have_same_ranks(here, there) }

  proof used.matching_peers(fresh, blend, name, limit)

  (try_peers(edit used, blend, name, limit), try_peers(edit fresh, blend, name, limit))
}

fn try_count(edit network: Network, pattern: Pattern, from: Str, to: Str) -> Int? {
  network.count_paths(pattern, from, to) catch _ { return none }
}

fn try_likeness(edit network: Network, pattern: Pattern, name: Str, peer: Str) -> F64? {
  network.likeness(pattern, name, peer) catch _ { return none }
}

fn try_blend(edit network: Network, blend: Blend, name: Str, peer: Str) -> F64? {
  claim (result is not none) == (old network).can_score(blend, name, peer)
  claim if result is some(score) {
    identical(score, (old network).true_score(blend, name, peer))
  }

  network.blended_likeness(blend, name, peer) catch _ { return none }
}

fn try_peers(edit network: Network, blend: Blend, name: Str, limit: Size) -> List<Peer>? {
  claim (result is not none) == (old network).can_score_all(blend, name)
  claim if result is some(peers) { (old network).are_best(peers, blend, name, limit) }

  network.blended_peers(blend, name, limit) catch _ { return none }
}
