// Listing, removing and merging nodes.

import alike { Link, Network, Node }
import ./samples { by_venue, untidy_library, writes }

fn peers_of_bo(edit network: Network) -> List<Text> {
  network.peers(by_venue(), "Bo").map(peer => "{peer.name} {peer.score.to_fixed(6)}")
}

fn links_of(network: Network, node_type: Str, name: Str) -> List<Text> {
  network.links(node_type, name).map(link => {
    "{link.relation.name}: {link.from} to {link.to} ({link.count})"
  })
}

test "a type's nodes are listed by the bytes of their names" {
  var network = untidy_library()
  expect network.nodes("author") == ["Ann", "Ann L.", "Bo", "Cy"]
  expect network.nodes("term") == []
  expect peers_of_bo(edit network) == ["Ann L. 1.000000", "Ann 0.666667", "Cy 0.666667"]

  for term in ["é", "b", "9", "Z", "10", ""] { network.add_node("term", term) }
  expect network.nodes("term") == ["", "10", "9", "Z", "b", "é"]
}

test "a node's links are listed in both directions, and one to itself only once" {
  network = untidy_library()
  expect links_of(network, "paper", "p2") == [
    "appears in: p2 to VLDB (1)",
    "cites: p1 to p2 (1)",
    "cites: p2 to p1 (2)",
    "cites: p2 to p2 (1)",
    "cites: p4 to p2 (1)",
    "writes: Ann to p2 (1)",
    "writes: Ann L. to p2 (1)",
  ]

  expect network.links("author", "Cy")
    == [Link { relation: writes, from: "Cy", to: "p6", count: 1 }]
  expect network.links("author", "p2") fails :unknown_node(Node { node_type: "author", name: "p2" })
}
