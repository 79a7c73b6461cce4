import alike { Overflow, Overlap }
import ./samples { by_output, by_venue, library, outputs, pathsim_example, writes }

test "the scores are those in the PathSim paper" {
  var network = pathsim_example()
  scores = ["Jim", "Mary", "Bob", "Ann"].map(peer => network.likeness(by_output(), "Mike", peer))
  expect scores.map(score => score.to_fixed(4)) == ["0.0826", "0.8000", "1.0000", "0.0000"]
}

test "a node is fully like itself, unless it has no paths" {
  var network = library()
  expect network.likeness(by_venue(), "Ann", "Ann") == 1.0
  expect network.likeness(by_venue(), "Di", "Di") == 0.0
}

test "likeness follows a change to a link" {
  var network = library()
  expect network.overlap(by_venue(), "Ann", "Bo") == Overlap { shared: 3, own: 5, peer_own: 2 }
  network.remove_link(writes, "Ann", "p1")
  expect network.overlap(by_venue(), "Ann", "Bo") == Overlap { shared: 2, own: 2, peer_own: 2 }
  expect network.likeness(by_venue(), "Ann", "Bo") == 1.0
}

test "counts that fit are scored, even if their sum wouldn't fit" {
  var network = outputs([("Ann", "KDD", 3_037_000_499), ("Bo", "KDD", 3_037_000_499)])
  expect network.likeness(by_output(), "Ann", "Bo") == 1.0
}

test "an overflow names the node whose own paths are too many" {
  var network = outputs([("Ann", "KDD", 1), ("Bo", "KDD", 3_037_000_500)])
  expect network.likeness(by_output(), "Ann", "Bo") fails Overflow { from: "Bo", to: "Bo", .. }
}
