import alike { Blend, Pattern }
import ./samples { by_output, by_paper, by_venue, library, writes }

// Ann and Cy score 1/2 by their papers, and 1/3 by their venues.
fn ann_and_cy(paper_weight: F64, venue_weight: F64) -> F64 {
  var network = library()
  blend = Blend.of([(by_paper(), paper_weight), (by_venue(), venue_weight)])
  network.blended_likeness(blend, "Ann", "Cy")
}

test "a blend is the weighted mean of its patterns' scores" {
  expect ann_and_cy(1.0, 3.0) == 0.375
  expect ann_and_cy(1.0, 0.0) == 0.5
}

test "only the ratio of the weights matters, however large or small they are" {
  weight = each(0.1, F64.max_value(), F64.from_bits(1))
  expect ann_and_cy(weight, weight) == ann_and_cy(1.0, 1.0)
}

test "blends are equal just when their weights have the same ratios" {
  blend = Blend.of([(by_paper(), 1.0), (by_venue(), 4.0)])
  expect blend.parts.map(part => part.weight) == [0.25, 1.0]
  expect blend == Blend.of([(by_paper(), 3.0), (by_venue(), 12.0)])
  expect blend != Blend.of([(by_paper(), 1.0), (by_venue(), 3.0)])
  expect Blend.of([(by_paper(), 1e-300), (by_venue(), 2e-300), (by_output(), 1e300)])
    != Blend.of([(by_paper(), 2e-300), (by_venue(), 1e-300), (by_output(), 1e300)])
}

test "any weights give a score from 0 to 1, the same both ways, and 1 for a node and itself" (
  weights: (F64, F64, F64),
) {
  (a, b, c) = (weights.0.abs(), weights.1.abs(), weights.2.abs())
  weighted = [(by_paper(), a), (by_venue(), b), (by_paper(), c)]
  if not [a, b, c].all(weight => weight.is_finite()) or a + b + c == 0.0 {
    expect Blend.of(weighted) fails _
    return
  }

  var network = library()
  blend = Blend.of(weighted)
  score = network.blended_likeness(blend, "Ann", "Cy")
  expect 0.0 <= score <= 1.0 and network.blended_likeness(blend, "Cy", "Ann") == score
  expect network.blended_likeness(blend, "Ann", "Ann") == 1.0

  // Both have paths by every pattern, so their score is the mean by the blend's own scaled weights.
  var total = 0.0, total_weight = 0.0
  for part in blend.parts {
    total += part.weight * network.likeness(part.pattern, "Ann", "Cy")
    total_weight += part.weight
  }

  expect score == total / total_weight
}

test "a pattern without weight isn't even looked up" {
  var network = library()
  blend = Blend.of([(by_output(), 0.0), (by_paper(), 2.0)])
  expect network.blended_likeness(blend, "Ann", "Cy") == 0.5
}

test "weights that make no mean are refused" {
  expect Blend.of([]) fails :no_weight
  expect Blend.of([(by_paper(), 0.0)]) fails :no_weight

  weight = each(-1.0, F64.infinity(), 0.0 / 0.0)
  expect Blend.of([(by_paper(), 1.0), (by_venue(), weight)]) fails :bad_weight(1)
}

test "patterns that compare different types of node aren't blended" {
  between_papers = Pattern.round_trip([writes.backward()])
  expect Blend.of([(by_paper(), 1.0), (between_papers, 1.0)]) fails :mixed_types(1)
}
