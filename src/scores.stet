// Turns path counts into scores.

import ./links { Hop, Links }
import ./paths { pattern_paths }
import ./patterns { Pattern }
import ./rows { Count, NodeId, too_many }

pub type PathCount = Int where it >= 0

// There are more paths between these two nodes than an Int can hold. They may be the same node.
pub data Overflow { pattern: Pattern, from: Text, to: Text }

pub Overflow is Shown {
  fn text(self) -> Text {
    "there are too many {@pattern} paths from {@from} to {@to} to count"
  }
}

// Converts the count of a pattern's paths between two nodes, unless it was capped.
pub fn exact(count: Count, pattern: Pattern, from: Str, to: Str) -> PathCount fails Overflow {
  if count == too_many { fail Overflow { pattern, from, to } }
  Int(count)
}

// The counts that PathSim compares: the paths between two nodes, and from each back to itself.
pub data Overlap { shared: PathCount, own: PathCount, peer_own: PathCount }

// PathSim, which is twice the shared paths over the sum of each node's own, or 0 if none are
// shared.
pub fn Overlap.score(self) -> F64 {
  claim if @shared == 0 { result == 0.0 }

  // A network's counts are proved to meet this condition.
  claim if 0 < 2 * @shared <= @own + @peer_own {
    pathsim = 2.0 * F64(@shared) / (F64(@own) + F64(@peer_own))
    0.0 < result <= 1.0 and (result - pathsim).abs() <= 2e-15 * pathsim
  }

  claim if 0 < 2 * @shared == @own + @peer_own { result == 1.0 }

  if @shared == 0 { return 0.0 }

  // Adding before rounding to floats keeps the score from passing 1. Half of the sum fits in an
  // Int, and the prover can follow an Int into a float, but not a u64.
  total = u64(@own) + u64(@peer_own)
  F64(@shared) / (F64(Int(total / 2)) + if total % 2 == 1 { 0.5 } else { 0.0 })
}

// What a pattern gives to a pair's blended score. It's left out if either node has no paths of its
// own, since going by just one of them would make the score depend on the direction.
pub fn part_score(overlap: Overlap) -> F64? {
  if overlap.own == 0 or overlap.peer_own == 0 { none } else { overlap.score() }
}

// All three of the counts that PathSim compares fit in an Int.
pub spec fn counts_fit(links: Links, outward: [Hop], node: NodeId, peer: NodeId) -> Bool {
  pattern_paths(links, outward, node, peer) <= Int.max_value()
    and pattern_paths(links, outward, node, node) <= Int.max_value()
    and pattern_paths(links, outward, peer, peer) <= Int.max_value()
}

// This means nothing unless the counts fit.
pub spec fn true_overlap(links: Links, outward: [Hop], node: NodeId, peer: NodeId) -> Overlap {
  if not counts_fit(links, outward, node, peer) {
    return Overlap { shared: 0, own: 0, peer_own: 0 }
  }

  Overlap {
    shared: pattern_paths(links, outward, node, peer),
    own: pattern_paths(links, outward, node, node),
    peer_own: pattern_paths(links, outward, peer, peer),
  }
}
