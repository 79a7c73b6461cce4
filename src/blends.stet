// Weighted means of several patterns' scores.

import ./patterns { Pattern }

// The weight is scaled so that a blend's largest is 1. It's there for callers to read, and no score
// uses it.
pub data Part { pattern: Pattern, weight: F64 }

// The weights are kept twice. Scores use `weights`, which has each as it was given, because scaling
// can round small ones to 0, and their ratios are needed when a score leaves the large ones out.
pub type Blend { pub readonly parts: List<Part>, weights: List<F64> } where parts.size > 0
  claim @weights.size == @parts.size
  claim every weight in @weights { weight.is_finite() and weight > 0.0 }
  claim every part in @parts { part.pattern.node_type() == @parts[0].pattern.node_type() }
  claim every part in @parts { 0.0 <= part.weight <= 1.0 }
  claim any part in @parts { part.weight == 1.0 }

// Only the ratios of the weights matter.
pub Blend is Equal {
  fn equals(self, other: Blend) -> Bool { @parts == other.parts and @ratios() == other.ratios() }
}

// Any two patterns may be all that remain in a score, so this compares every pair of weights. Their
// ratios to the largest wouldn't do, since two tiny ones can differ and both round to 0. Dividing
// by the larger of each pair can't overflow.
fn Blend.ratios(self) -> List<F64> { @weights.flat_map(a => @weights.map(b => a / max(a, b))) }

pub type BlendError =
  | no_weight
  // The weight at this index is negative, infinite or NaN.
  | bad_weight(Int)
  // The pattern at this index compares another type of node than the first one does.
  | mixed_types(Int)

BlendError is Shown {
  fn text(self) -> Text {
    match self {
      :no_weight => "a blend needs a pattern whose weight is above 0"
      :bad_weight(at) => "the weight at index {at} is negative or isn't finite"
      :mixed_types(at) => "the pattern at index {at} compares another type of node than the first"
    }
  }
}

// Makes a blend of patterns that compare the same type of node. Only the ratios of the weights
// matter, and a pattern whose weight is 0 is left out.
pub fn Blend.of(weighted: [(Pattern, F64)]) -> Blend fails BlendError {
  claim succeeds == (is_blendable(weighted) and any pair in weighted { pair.1 > 0.0 })
  claim if succeeds {
    any heaviest in weighted { identical(result.parts, scaled(weighted, heaviest.1)) }
  }

  claim if succeeds { identical(result.weights, positive_weights(weighted)) }

  var largest = 0.0
  for at, (pattern, weight) in weighted {
    invariant every i in 0..at { weighted[i].0.node_type() == weighted[0].0.node_type() }
    invariant every i in 0..at {
      weighted[i].1.is_finite() and 0.0 <= weighted[i].1 <= largest
    }

    invariant largest.is_finite() and largest >= 0.0
    invariant largest == 0.0 or any i in 0..at { weighted[i].1 == largest }

    if not weight.is_finite() or weight < 0.0 { fail :bad_weight(at) }
    if pattern.node_type() != weighted[0].0.node_type() { fail :mixed_types(at) }
    largest = max(largest, weight)
  }

  var parts = List<Part>(), weights = List<F64>()
  for at, (pattern, weight) in weighted {
    invariant identical(parts, scaled(weighted[..at], largest))
    invariant identical(weights, positive_weights(weighted[..at]))
    invariant every part in parts { 0.0 <= part.weight <= 1.0 }
    invariant every i in 0..at {
      if weighted[i].1 == largest and largest > 0.0 {
        any part in parts { part.weight == 1.0 }
      }
    }

    if weight > 0.0 {
      parts.push(Part { pattern, weight: weight / largest })
      weights.push(weight)
    }
  }

  if parts.is_empty() { fail :no_weight }
  Blend { parts, weights }
}

pub fn single(pattern: Pattern) -> Blend {
  claim result.parts.size == 1 and result.parts[0].pattern == pattern
  claim every score: F64 {
    if 0.0 <= score <= 1.0 { weighted_mean(result, [some(score)]) == score }
  }

  prove every score: F64 {
    largest_weight([1.0], [some(score)], 1) == 1.0
      and weight_sum([1.0], [some(score)], 1.0, 1) == 1.0
      and identical(weighted_sum([1.0], [some(score)], 1.0, 1), 0.0 + 1.0 * score)
  }

  Blend { parts: [Part { pattern, weight: 1.0 }], weights: [1.0] }
}

// The type of the nodes that this blend compares.
pub fn Blend.node_type(self) -> Str { @parts[0].pattern.node_type() }

// The weighted mean of the parts that have a score, or 0 if none has.
pub fn mean(blend: Blend, scores: [F64?]) -> F64 {
  require scores.size == blend.parts.size
  claim identical(result, weighted_mean(blend, scores))
  claim if every score in scores { is_in_range(score) } { 0.0 <= result <= 1.0 }
  claim if every score in scores { score is none or score == 1.0 } {
    result == if any score in scores { score is not none } { 1.0 } else { 0.0 }
  }

  proof largest_laws(blend.weights, scores, scores.size)

  // Dividing by the largest weight that remains keeps the sums from overflowing.
  var unit = 0.0
  for at, weight in blend.weights {
    invariant identical(unit, largest_weight(blend.weights, scores, at))

    if scores[at] is not none { unit = max(unit, weight) }
  }

  if unit == 0.0 { return 0.0 }

  // Both sums round in the same way, so scores that are all 1 give exactly 1, and none give more.
  var total = 0.0, total_weight = 0.0
  for at, weight in blend.weights {
    invariant identical(total, weighted_sum(blend.weights, scores, unit, at))
    invariant identical(total_weight, weight_sum(blend.weights, scores, unit, at))

    score = scores[at] else continue
    share = weight / unit
    total += share * score
    total_weight += share
  }

  proof weight_sum_bounds(blend.weights, scores, unit, scores.size)
  proof weighted_sum_bounds(blend.weights, scores, unit, scores.size)
  total / total_weight
}

// The weights are finite and aren't negative, and the patterns compare one type of node.
pub spec fn is_blendable(weighted: [(Pattern, F64)]) -> Bool {
  every pair in weighted {
    pair.1.is_finite() and pair.1 >= 0.0 and pair.0.node_type() == weighted[0].0.node_type()
  }
}

// The patterns whose weights are above 0, in order, with each weight divided by the same unit.
pub spec fn scaled(weighted: [(Pattern, F64)], unit: F64) -> [Part] {
  weighted.filter(pair => pair.1 > 0.0).map(pair => Part { pattern: pair.0, weight: pair.1 / unit })
}

pub spec fn positive_weights(weighted: [(Pattern, F64)]) -> [F64] {
  weighted.filter(pair => pair.1 > 0.0).map(pair => pair.1)
}

// A part's score is from 0 to 1, if it has one.
pub spec fn is_in_range(score: F64?) -> Bool {
  if score is some(value) { 0.0 <= value <= 1.0 } else { true }
}

// Nothing here reads the weight of a part that has no score.
pub spec fn weighted_mean(blend: Blend, scores: [F64?]) -> F64 {
  count = blend.parts.size
  unit = largest_weight(blend.weights, scores, count)
  if unit == 0.0 { return 0.0 }
  weighted_sum(blend.weights, scores, unit, count) / weight_sum(blend.weights, scores, unit, count)
}

spec fn largest_weight(weights: [F64], scores: [F64?], count: Int) -> F64 {
  if not 0 < count <= min(weights.size, scores.size) { return 0.0 }
  before = largest_weight(weights, scores, count - 1)
  if scores[count - 1] is none { before } else { max(before, weights[count - 1]) }
}

spec fn weighted_sum(weights: [F64], scores: [F64?], unit: F64, count: Int) -> F64 {
  if not 0 < count <= min(weights.size, scores.size) { return 0.0 }
  before = weighted_sum(weights, scores, unit, count - 1)
  if scores[count - 1] is some(score) { before + weights[count - 1] / unit * score } else { before }
}

spec fn weight_sum(weights: [F64], scores: [F64?], unit: F64, count: Int) -> F64 {
  if not 0 < count <= min(weights.size, scores.size) { return 0.0 }
  before = weight_sum(weights, scores, unit, count - 1)
  if scores[count - 1] is none { before } else { before + weights[count - 1] / unit }
}

// The weights are positive, and none of those that have a score is above the unit.
spec fn is_unit(weights: [F64], scores: [F64?], unit: F64) -> Bool {
  weights.size == scores.size and unit.is_finite() and unit > 0.0 and every at, weight in weights {
    weight > 0.0 and if scores[at] is not none { weight <= unit }
  }
}

proof fn largest_laws(weights: [F64], scores: [F64?], count: Int) {
  spec largest = largest_weight(weights, scores, count)

  require 0 <= count <= weights.size == scores.size, every weight in weights { weight > 0.0 }
  decreases count

  claim every at in 0..count {
    if scores[at] is not none { weights[at] <= largest }
  }

  claim largest == 0.0 or any at in 0..count { scores[at] is not none and weights[at] == largest }

  if count > 0 { largest_laws(weights, scores, count - 1) }
}

proof fn weight_sum_bounds(weights: [F64], scores: [F64?], unit: F64, count: Size) {
  spec total_weight = weight_sum(weights, scores, unit, count)

  require is_unit(weights, scores, unit), count <= weights.size <= 1 << 48
  decreases count

  claim 0.0 <= total_weight <= 2.0 * F64(count)
  claim every at in 0..count {
    if scores[at] is not none and weights[at] == unit { total_weight >= 1.0 }
  }

  if count == 0 { return }
  weight_sum_bounds(weights, scores, unit, count - 1)
  if scores[count - 1] is not none { prove 0.0 <= weights[count - 1] / unit <= 1.0 }
}

proof fn weighted_sum_bounds(weights: [F64], scores: [F64?], unit: F64, count: Size) {
  spec total = weighted_sum(weights, scores, unit, count)
  spec total_weight = weight_sum(weights, scores, unit, count)

  require is_unit(weights, scores, unit), count <= weights.size <= 1 << 48
  decreases count

  claim if every score in scores { is_in_range(score) } { 0.0 <= total <= total_weight }
  claim if every score in scores { score is none or score == 1.0 } { total == total_weight }

  if count == 0 { return }
  weight_sum_bounds(weights, scores, unit, count - 1)
  weighted_sum_bounds(weights, scores, unit, count - 1)
  if scores[count - 1] is some(score) {
    spec share = weights[count - 1] / unit
    spec before = weighted_sum(weights, scores, unit, count - 1)
    spec weight_before = weight_sum(weights, scores, unit, count - 1)
    prove identical(total, before + share * score)
    prove identical(total_weight, weight_before + share)
    one_more_score(before, weight_before, share, score)
  }
}

// The prover needs some limit on the sums, and no list is long enough to reach this one.
proof fn one_more_score(total: F64, total_weight: F64, share: F64, score: F64) {
  require 0.0 <= share <= 1.0, 0.0 <= total_weight <= 1e30
  claim if 0.0 <= total <= total_weight and 0.0 <= score <= 1.0 {
    0.0 <= total + share * score <= total_weight + share
  }

  claim if total == total_weight and score == 1.0 { total + share * score == total_weight + share }
}
