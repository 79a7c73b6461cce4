// Turns path counts into scores.

pub type PathCount = Int where it >= 0

// The counts that PathSim compares: the paths between two nodes, and from each back to itself.
pub data Overlap { shared: PathCount, own: PathCount, peer_own: PathCount }

// PathSim, which is twice the shared paths over the sum of each node's own, or 0 if none are
// shared.
pub fn Overlap.score(self) -> F64 {
  if @shared == 0 { return 0.0 }

  // Adding before rounding to floats keeps the score from passing 1.
  F64(2 * u64(@shared)) / F64(u64(@own) + u64(@peer_own))
}
