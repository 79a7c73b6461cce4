// Weighted means of several patterns' scores.

import ./patterns { Pattern }

// The weight is scaled so that a blend's largest is 1, which keeps sums of weights from
// overflowing.
pub data Part { pattern: Pattern, weight: F64 }

pub type Blend { pub readonly parts: List<Part> } where parts.size > 0
  claim every part in @parts { part.pattern.node_type() == @parts[0].pattern.node_type() }
  claim every part in @parts { 0.0 <= part.weight <= 1.0 }
  claim any part in @parts { part.weight == 1.0 }

pub type BlendError =
  | no_weight
  // The weight at this index is negative, infinite or NaN.
  | bad_weight(Int)
  // The pattern at this index compares another type of node than the first one does.
  | mixed_types(Int)

BlendError is Shown {
  fn text(self) -> Text {
    match self {
      :no_weight => "a blend needs a pattern whose weight is above 0"
      :bad_weight(at) => "the weight at index {at} is negative or isn't finite"
      :mixed_types(at) => "the pattern at index {at} compares another type of node than the first"
    }
  }
}

// Makes a blend of patterns that compare the same type of node. Only the ratios of the weights
// matter, and a pattern whose weight is 0 is left out.
pub fn Blend.of(weighted: [(Pattern, F64)]) -> Blend fails BlendError {
  claim succeeds == (is_blendable(weighted) and any pair in weighted { pair.1 > 0.0 })
  claim if succeeds {
    any heaviest in weighted { identical(result.parts, scaled(weighted, heaviest.1)) }
  }

  var largest = 0.0
  for at, (pattern, weight) in weighted {
    invariant every i in 0..at { weighted[i].0.node_type() == weighted[0].0.node_type() }
    invariant every i in 0..at {
      weighted[i].1.is_finite() and 0.0 <= weighted[i].1 <= largest
    }

    invariant largest.is_finite() and largest >= 0.0
    invariant largest == 0.0 or any i in 0..at { weighted[i].1 == largest }

    if not weight.is_finite() or weight < 0.0 { fail :bad_weight(at) }
    if pattern.node_type() != weighted[0].0.node_type() { fail :mixed_types(at) }
    largest = max(largest, weight)
  }

  var parts = List<Part>()
  for at, (pattern, weight) in weighted {
    invariant identical(parts, scaled(weighted[..at], largest))
    invariant every part in parts { 0.0 <= part.weight <= 1.0 }
    invariant every i in 0..at {
      if weighted[i].1 == largest and largest > 0.0 {
        any part in parts { part.weight == 1.0 }
      }
    }

    if weight > 0.0 { parts.push(Part { pattern, weight: weight / largest }) }
  }

  if parts.is_empty() { fail :no_weight }
  Blend { parts }
}

pub fn single(pattern: Pattern) -> Blend {
  claim result.parts.size == 1 and result.parts[0].pattern == pattern
  claim every score: F64 {
    if 0.0 <= score <= 1.0 { weighted_mean(result, [score]) == score }
  }

  Blend { parts: [Part { pattern, weight: 1.0 }] }
}

// The type of the nodes that this blend compares.
pub fn Blend.node_type(self) -> Str { @parts[0].pattern.node_type() }

// The weighted mean of one score for each part.
pub fn mean(blend: Blend, scores: [F64]) -> F64 {
  require scores.size == blend.parts.size
  claim identical(result, weighted_mean(blend, scores))
  claim if every score in scores { 0.0 <= score <= 1.0 } { 0.0 <= result <= 1.0 }

  // Both sums round in the same way, so scores that are all 1 give exactly 1, and none give more.
  var total = 0.0, total_weight = 0.0
  for at, part in blend.parts {
    invariant identical(total, weighted_sum(blend.parts, scores, at))
    invariant identical(total_weight, weight_sum(blend.parts, at))
    invariant 0.0 <= total_weight <= 2.0 * F64(at)
    invariant every i in 0..at { blend.parts[i].weight <= total_weight }
    invariant if every score in scores { 0.0 <= score <= 1.0 } { 0.0 <= total <= total_weight }

    total += part.weight * scores[at]
    total_weight += part.weight
  }

  total / total_weight
}

// The weights are finite and aren't negative, and the patterns compare one type of node.
pub spec fn is_blendable(weighted: [(Pattern, F64)]) -> Bool {
  every pair in weighted {
    pair.1.is_finite() and pair.1 >= 0.0 and pair.0.node_type() == weighted[0].0.node_type()
  }
}

// The patterns whose weights are above 0, in order, with each weight divided by the same unit.
pub spec fn scaled(weighted: [(Pattern, F64)], unit: F64) -> [Part] {
  weighted.filter(pair => pair.1 > 0.0).map(pair => Part { pattern: pair.0, weight: pair.1 / unit })
}

pub spec fn weighted_mean(blend: Blend, scores: [F64]) -> F64 {
  weighted_sum(blend.parts, scores, blend.parts.size) / weight_sum(blend.parts, blend.parts.size)
}

spec fn weighted_sum(parts: [Part], scores: [F64], count: Int) -> F64 {
  if not 0 < count <= min(parts.size, scores.size) { return 0.0 }
  weighted_sum(parts, scores, count - 1) + parts[count - 1].weight * scores[count - 1]
}

spec fn weight_sum(parts: [Part], count: Int) -> F64 {
  if not 0 < count <= parts.size { return 0.0 }
  weight_sum(parts, count - 1) + parts[count - 1].weight
}
