// Laws about several calls. This file is only here for its proofs, and can't be imported.

import ./alike { Blend, Network, Pattern }

// Two nodes have the same count in both directions, or else neither direction has one.
pub fn count_both_ways(edit network: Network, pattern: Pattern, a: Str, b: Str) -> (Int?, Int?) {
  claim result.0 == result.1

  proof network.count_laws(pattern, a, b)

  there = try_count(edit network, pattern, a, b)
  (there, try_count(edit network, pattern, b, a))
}

// The same holds of their likeness, to the last bit.
pub fn likeness_both_ways(edit network: Network, pattern: Pattern, a: Str, b: Str) -> (F64?, F64?) {
  claim identical(result.0, result.1)

  proof network.count_laws(pattern, a, b)

  there = try_likeness(edit network, pattern, a, b)
  (there, try_likeness(edit network, pattern, b, a))
}

// And it holds of their likeness by any blend.
pub fn blend_both_ways(edit network: Network, blend: Blend, a: Str, b: Str) -> (F64?, F64?) {
  claim identical(result.0, result.1)

  proof network.blend_laws(blend, a, b)

  there = try_blend(edit network, blend, a, b)
  (there, try_blend(edit network, blend, b, a))
}

fn try_count(edit network: Network, pattern: Pattern, from: Str, to: Str) -> Int? {
  network.count_paths(pattern, from, to) catch _ { return none }
}

fn try_likeness(edit network: Network, pattern: Pattern, name: Str, peer: Str) -> F64? {
  network.likeness(pattern, name, peer) catch _ { return none }
}

fn try_blend(edit network: Network, blend: Blend, name: Str, peer: Str) -> F64? {
  network.blended_likeness(blend, name, peer) catch _ { return none }
}
