// Compares the package with the model on random networks, whose links change between queries.

import alike { Overflow, Pattern }
import random
import ./model { Counts, change_link, is_close, names, pathsim, pick }
import ./model { random_model, random_outward, random_type }

test "counts are exact in both directions, and overflow only when they must" (
  seed: u64,
  counts: Counts,
) {
  var rng = random.new(seed), model = random_model(edit rng, counts)
  var network = model.network(edit rng)
  outwards = List.filled_by(2, _ => random_outward(edit rng, random_type(edit rng)))
  for _ in 0..12 {
    outward = pick(edit rng, outwards)
    pattern = Pattern.round_trip(outward)
    (a, b) = (pick(edit rng, names), pick(edit rng, names))
    if model.count_paths(outward, a, b) is some(count) {
      expect network.count_paths(pattern, a, b) == count
      expect network.count_paths(pattern, b, a) == count
    } else {
      expect network.count_paths(pattern, a, b) fails Overflow { .. }
      expect network.count_paths(pattern, b, a) fails Overflow { .. }
    }

    for _ in 0..rng.below(4) { change_link(edit model, edit network, edit rng, counts) }
  }
}

test "likeness is PathSim, and is the same in both directions" (seed: u64, counts: Counts) {
  var rng = random.new(seed), model = random_model(edit rng, counts)
  var network = model.network(edit rng)
  outward = random_outward(edit rng, random_type(edit rng))
  pattern = Pattern.round_trip(outward)
  for _ in 0..8 {
    (a, b) = (pick(edit rng, names), pick(edit rng, names))
    if model.overlap(outward, a, b) is some(overlap) {
      expect network.overlap(pattern, a, b) == overlap
      score = network.likeness(pattern, a, b)
      expect is_close(score, pathsim(overlap)) and 0.0 <= score <= 1.0
      expect network.likeness(pattern, b, a) == score
    } else {
      expect network.likeness(pattern, a, b) fails Overflow { .. }
      expect network.likeness(pattern, b, a) fails Overflow { .. }
    }

    for _ in 0..rng.below(4) { change_link(edit model, edit network, edit rng, counts) }
  }
}
