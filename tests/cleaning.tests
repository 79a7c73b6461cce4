// Listing, removing and merging nodes.

import alike { Network }
import ./samples { by_venue, untidy_library }

fn peers_of_bo(edit network: Network) -> List<Text> {
  network.peers(by_venue(), "Bo").map(peer => "{peer.name} {peer.score.to_fixed(6)}")
}

test "a type's nodes are listed by the bytes of their names" {
  var network = untidy_library()
  expect network.nodes("author") == ["Ann", "Ann L.", "Bo", "Cy"]
  expect network.nodes("term") == []
  expect peers_of_bo(edit network) == ["Ann L. 1.000000", "Ann 0.666667", "Cy 0.666667"]

  for term in ["é", "b", "9", "Z", "10", ""] { network.add_node("term", term) }
  expect network.nodes("term") == ["", "10", "9", "Z", "b", "é"]
}
