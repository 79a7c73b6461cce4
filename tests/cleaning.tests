// Listing, removing and merging nodes.

import alike { Link, Network, Node, Overlap }
import ./samples { appears_in, by_venue, untidy_library, writes }

fn peers_of_bo(edit network: Network) -> List<Text> {
  network.peers(by_venue(), "Bo").map(peer => "{peer.name} {peer.score.to_fixed(6)}")
}

fn links_of(network: Network, node_type: Str, name: Str) -> List<Text> {
  network.links(node_type, name).map(link => {
    "{link.relation.name}: {link.from} to {link.to} ({link.count})"
  })
}

// Every node, with its links.
fn contents(network: Network) -> List<(Text, List<Link>)> {
  ["author", "paper", "venue"].flat_map(node_type => {
    network.nodes(node_type).map(name => (name, network.links(node_type, name)))
  })
}

test "a type's nodes are listed by the bytes of their names" {
  var network = untidy_library()
  expect network.nodes("author") == ["Ann", "Ann L.", "Bo", "Cy"]
  expect network.nodes("term") == []
  expect peers_of_bo(edit network) == ["Ann L. 1.000000", "Ann 0.666667", "Cy 0.666667"]

  for term in ["é", "b", "9", "Z", "10", ""] { network.add_node("term", term) }
  expect network.nodes("term") == ["", "10", "9", "Z", "b", "é"]
}

test "a node's links are listed in both directions, and one to itself only once" {
  network = untidy_library()
  expect links_of(network, "paper", "p2") == [
    "appears in: p2 to VLDB (1)",
    "cites: p1 to p2 (1)",
    "cites: p2 to p1 (2)",
    "cites: p2 to p2 (1)",
    "cites: p4 to p2 (1)",
    "writes: Ann to p2 (1)",
    "writes: Ann L. to p2 (1)",
  ]

  expect network.links("author", "Cy")
    == [Link { relation: writes, from: "Cy", to: "p6", count: 1 }]
  expect network.links("author", "p2") fails :unknown_node(Node { node_type: "author", name: "p2" })
}

test "a removed node takes its links with it, and a new one starts without any" {
  var network = untidy_library()
  network.remove_node("venue", "KDD")
  expect links_of(network, "paper", "p6") == ["writes: Cy to p6 (1)"]
  expect peers_of_bo(edit network) == ["Ann L. 1.000000", "Ann 0.800000"]

  network.add_node("venue", "KDD")
  expect network.links("venue", "KDD") == []
  expect peers_of_bo(edit network) == ["Ann L. 1.000000", "Ann 0.800000"]

  network.remove_node("author", "Ann L.")
  network.add_node("author", "Di")
  network.set_link(writes, "Di", "p1", 3)
  expect peers_of_bo(edit network) == ["Ann 0.800000", "Di 0.600000"]
  expect network.overlap(by_venue(), "Bo", "Di") == Overlap { shared: 3, own: 1, peer_own: 9 }
}

test "every call refuses a removed node" {
  var network = untidy_library()
  network.remove_node("author", "Cy")
  expect network.nodes("author") == ["Ann", "Ann L.", "Bo"]
  expect network.remove_node("author", "Cy") fails :unknown_node(Node { name: "Cy", .. })
  expect network.links("author", "Cy") fails :unknown_node(Node { name: "Cy", .. })
  expect network.set_link(writes, "Cy", "p6") fails :unknown_node(Node { name: "Cy", .. })
  expect network.link_count(writes, "Cy", "p6") fails :unknown_node(Node { name: "Cy", .. })
  expect network.peers(by_venue(), "Cy") fails :unknown_node(Node { name: "Cy", .. })
  expect network.explain(by_venue(), "Bo", "Cy") fails :unknown_node(Node { name: "Cy", .. })
}

test "a removal doesn't touch a node of another type that has the name" {
  var network = untidy_library()
  expect network.remove_node("author", "p1") fails :unknown_node(Node {
    node_type: "author",
    name: "p1",
  })

  expect contents(network) == contents(untidy_library())

  network.add_node("venue", "Cy")
  network.set_link(appears_in, "p6", "Cy")
  network.remove_node("author", "Cy")
  expect links_of(network, "venue", "Cy") == ["appears in: p6 to Cy (1)"]
}

test "a pattern still works when one of its types has no nodes left" {
  var network = untidy_library()
  for venue in network.nodes("venue") { network.remove_node("venue", venue) }
  expect network.nodes("venue") == [] and peers_of_bo(edit network) == []
  expect network.pattern(["author", "paper", "venue", "paper", "author"]) == by_venue()
}
