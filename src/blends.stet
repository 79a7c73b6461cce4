// Weighted means of several patterns' scores.

import ./patterns { Pattern }

// The weight is scaled so that a blend's largest is 1, which keeps sums of weights from
// overflowing.
pub data Part { pattern: Pattern, weight: F64 }

pub type Blend { pub readonly parts: List<Part> } where parts.size > 0
  claim every part in @parts { part.pattern.node_type() == @parts[0].pattern.node_type() }

pub type BlendError =
  | no_weight
  // The weight at this index is negative, infinite or NaN.
  | bad_weight(Int)
  // The pattern at this index compares another type of node than the first one does.
  | mixed_types(Int)

BlendError is Shown {
  fn text(self) -> Text {
    match self {
      :no_weight => "a blend needs a pattern whose weight is above 0"
      :bad_weight(at) => "the weight at index {at} is negative or isn't finite"
      :mixed_types(at) => "the pattern at index {at} compares another type of node than the first"
    }
  }
}

// Makes a blend of patterns that compare the same type of node. Only the ratios of the weights
// matter, and a pattern whose weight is 0 is left out.
pub fn Blend.of(weighted: [(Pattern, F64)]) -> Blend fails BlendError {
  var largest = 0.0
  for at, (pattern, weight) in weighted {
    invariant every i in 0..at { weighted[i].0.node_type() == weighted[0].0.node_type() }

    if not weight.is_finite() or weight < 0.0 { fail :bad_weight(at) }
    if pattern.node_type() != weighted[0].0.node_type() { fail :mixed_types(at) }
    largest = max(largest, weight)
  }

  var parts = List<Part>()
  for (pattern, weight) in weighted {
    invariant every part in parts { part.pattern.node_type() == weighted[0].0.node_type() }

    if weight > 0.0 { parts.push(Part { pattern, weight: weight / largest }) }
  }

  if parts.is_empty() { fail :no_weight }
  Blend { parts }
}

pub fn single(pattern: Pattern) -> Blend { Blend { parts: [Part { pattern, weight: 1.0 }] } }

// The type of the nodes that this blend compares.
pub fn Blend.node_type(self) -> Str { @parts[0].pattern.node_type() }

// The weighted mean of one score for each part.
pub fn mean(blend: Blend, scores: [F64]) -> F64 {
  require scores.size == blend.parts.size

  // Both sums round in the same way, so scores that are all 1 give exactly 1, and none give more.
  var total = 0.0, total_weight = 0.0
  for at, part in blend.parts {
    total += part.weight * scores[at]
    total_weight += part.weight
  }

  total / total_weight
}
