// Compares the package with the model on random networks, whose links change between queries.

import alike { Overflow, Pattern }
import random
import ./model { Counts, change_link, names, pick, random_model, random_outward, random_type }

test "counts are exact in both directions, and overflow only when they must" (
  seed: u64,
  counts: Counts,
) {
  var rng = random.new(seed), model = random_model(edit rng, counts)
  var network = model.network(edit rng)
  outwards = List.filled_by(2, _ => random_outward(edit rng, random_type(edit rng)))
  for _ in 0..12 {
    outward = pick(edit rng, outwards)
    pattern = Pattern.round_trip(outward)
    (a, b) = (pick(edit rng, names), pick(edit rng, names))
    if model.count_paths(outward, a, b) is some(count) {
      expect network.count_paths(pattern, a, b) == count
      expect network.count_paths(pattern, b, a) == count
    } else {
      expect network.count_paths(pattern, a, b) fails Overflow { .. }
      expect network.count_paths(pattern, b, a) fails Overflow { .. }
    }

    for _ in 0..rng.below(4) { change_link(edit model, edit network, edit rng, counts) }
  }
}
