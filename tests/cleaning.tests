// Listing, removing and merging nodes.

import alike { Combine, Link, LinkOverflow, Network, Node, Overlap, Relation }
import /test/checks { ranking }
import ./samples { appears_in, by_venue, cites, untidy_library, writes }

fn links_of(network: Network, node_type: Str, name: Str) -> List<Text> {
  network.links(node_type, name).map(link => {
    "{link.relation.name}: {link.from} to {link.to} ({link.count})"
  })
}

// Every node, with its links.
fn contents(network: Network) -> List<(Text, List<Link>)> {
  ["author", "paper", "venue"].flat_map(node_type => {
    network.nodes(node_type).map(name => (name, network.links(node_type, name)))
  })
}

test "a type's nodes are listed by the bytes of their names" {
  var network = untidy_library()
  expect network.nodes("author") == ["Ann", "Ann L.", "Bo", "Cy"]
  expect network.nodes("term") == []
  expect ranking(network.peers(by_venue(), "Bo")) == "Ann L. 1.000000, Ann 0.666667, Cy 0.666667"

  for term in ["é", "b", "9", "Z", "10", ""] { network.add_node("term", term) }
  expect network.nodes("term") == ["", "10", "9", "Z", "b", "é"]
}

test "a node's links are listed in both directions, and one to itself only once" {
  network = untidy_library()
  expect links_of(network, "paper", "p2") == [
    "appears in: p2 to VLDB (1)",
    "cites: p1 to p2 (1)",
    "cites: p2 to p1 (2)",
    "cites: p2 to p2 (1)",
    "cites: p4 to p2 (1)",
    "writes: Ann to p2 (1)",
    "writes: Ann L. to p2 (1)",
  ]

  expect network.links("author", "Cy")
    == [Link { relation: writes, from: "Cy", to: "p6", count: 1 }]
  expect network.links("author", "p2") fails :unknown_node(Node { node_type: "author", name: "p2" })
}

test "a removed node takes its links with it, and a new one starts without any" {
  var network = untidy_library()
  network.remove_node("venue", "KDD")
  expect links_of(network, "paper", "p6") == ["writes: Cy to p6 (1)"]
  expect ranking(network.peers(by_venue(), "Bo")) == "Ann L. 1.000000, Ann 0.800000"

  network.add_node("venue", "KDD")
  expect network.links("venue", "KDD") == []
  expect ranking(network.peers(by_venue(), "Bo")) == "Ann L. 1.000000, Ann 0.800000"

  network.remove_node("author", "Ann L.")
  network.add_node("author", "Di")
  network.set_link(writes, "Di", "p1", 3)
  expect ranking(network.peers(by_venue(), "Bo")) == "Ann 0.800000, Di 0.600000"
  expect network.overlap(by_venue(), "Bo", "Di") == Overlap { shared: 3, own: 1, peer_own: 9 }
}

test "every call refuses a removed node" {
  var network = untidy_library()
  network.remove_node("author", "Cy")
  expect network.nodes("author") == ["Ann", "Ann L.", "Bo"]
  expect network.remove_node("author", "Cy") fails :unknown_node(Node { name: "Cy", .. })
  expect network.links("author", "Cy") fails :unknown_node(Node { name: "Cy", .. })
  expect network.set_link(writes, "Cy", "p6") fails :unknown_node(Node { name: "Cy", .. })
  expect network.link_count(writes, "Cy", "p6") fails :unknown_node(Node { name: "Cy", .. })
  expect network.peers(by_venue(), "Cy") fails :unknown_node(Node { name: "Cy", .. })
  expect network.explain(by_venue(), "Bo", "Cy") fails :unknown_node(Node { name: "Cy", .. })
}

test "a removal doesn't touch a node of another type that has the name" {
  var network = untidy_library()
  expect network.remove_node("author", "p1") fails :unknown_node(Node {
    node_type: "author",
    name: "p1",
  })

  expect contents(network) == contents(untidy_library())

  network.add_node("venue", "Cy")
  network.set_link(appears_in, "p6", "Cy")
  network.remove_node("author", "Cy")
  expect links_of(network, "venue", "Cy") == ["appears in: p6 to Cy (1)"]
}

test "a pattern still works when one of its types has no nodes left" {
  var network = untidy_library()
  for venue in network.nodes("venue") { network.remove_node("venue", venue) }
  expect network.nodes("venue") == [] and ranking(network.peers(by_venue(), "Bo")) == ""
  expect network.pattern(["author", "paper", "venue", "paper", "author"]) == by_venue()
}

test "merging an author's two spellings adds their counts" {
  var network = untidy_library()
  network.merge_nodes("author", "Ann", ["Ann L."])
  expect links_of(network, "author", "Ann")
    == ["writes: Ann to p1 (1)", "writes: Ann to p2 (2)", "writes: Ann to p3 (1)"]
  expect ranking(network.peers(by_venue(), "Bo")) == "Ann 0.666667, Cy 0.666667"
  expect network.overlap(by_venue(), "Bo", "Ann") == Overlap { shared: 4, own: 2, peer_own: 10 }
  expect network.peers(by_venue(), "Ann L.") fails :unknown_node(Node { name: "Ann L.", .. })
}

test "a merge can keep the largest count instead" {
  var network = untidy_library()
  network.merge_nodes("author", "Ann", ["Ann L."], :largest)
  expect links_of(network, "author", "Ann")
    == ["writes: Ann to p1 (1)", "writes: Ann to p2 (1)", "writes: Ann to p3 (1)"]
  expect ranking(network.peers(by_venue(), "Bo")) == "Ann 0.857143, Cy 0.666667"
  expect network.overlap(by_venue(), "Bo", "Ann") == Overlap { shared: 3, own: 2, peer_own: 5 }
}

test "links among merged nodes become one from the kept node to itself" {
  (combine, counts) = each((Combine.add, [2, 4, 2, 2, 1]), (Combine.largest, [1, 2, 1, 1, 1]))
  var network = untidy_library()
  network.merge_nodes("paper", "p1", ["p2", "p1", "p2"], combine)
  expect links_of(network, "paper", "p1") == [
    "appears in: p1 to VLDB ({counts[0]})",
    "cites: p1 to p1 ({counts[1]})",
    "cites: p4 to p1 ({counts[2]})",
    "writes: Ann to p1 ({counts[3]})",
    "writes: Ann L. to p1 ({counts[4]})",
  ]
}

test "a merge of no other node changes nothing" {
  var network = untidy_library()
  network.merge_nodes("paper", "p2", [])
  network.merge_nodes("paper", "p2", ["p2"])
  expect contents(network) == contents(untidy_library())
}

test "a merge names the kept node if it's unknown, or else the first that is" {
  var network = untidy_library()
  others: List<Str> = ["Ann L.", "Zed", "Abe"]
  expect network.merge_nodes("author", "Ann", others) fails :unknown_node(Node {
    node_type: "author",
    name: "Zed",
  })

  expect network.merge_nodes("author", "Nobody", others[..each(0, 3)]) fails :unknown_node(Node {
    node_type: "author",
    name: "Nobody",
  })

  expect contents(network) == contents(untidy_library())
}

test "a merge whose sum is too large changes nothing, and comes second to an unknown node" {
  var network = untidy_library()
  network.set_link(writes, "Ann", "p2", Int.max_value())
  before = contents(network)
  expect network.merge_nodes("author", "Ann", ["Cy", "Ann L."]) fails LinkOverflow {
    relation: Relation { name: "writes", .. },
    from: "Ann",
    to: "p2",
  }

  expect network.merge_nodes("author", "Ann", ["Ann L.", "Zed"]) fails :unknown_node(_)
  expect contents(network) == before
}

test "a merged count may be the largest Int" {
  (combine, count) = each((Combine.largest, Int.max_value()), (Combine.add, Int.max_value() - 1))
  var network = untidy_library()
  network.set_link(writes, "Ann", "p2", count)
  network.merge_nodes("author", "Ann", ["Cy", "Ann L."], combine)
  expect network.links("author", "Ann").map(link => (link.to, link.count))
    == [("p1", 1), ("p2", Int.max_value()), ("p3", 1), ("p6", 1)]
}

test "of several overflows, the first is named by the ends that it would have had" {
  var network = untidy_library()
  network.set_link(writes, "Ann", "p1", Int.max_value())
  for (from, to) in [("p1", "p2"), ("p4", "p1")] {
    network.set_link(cites, from, to, Int.max_value())
  }

  network.add_node("paper", "z")
  expect network.merge_nodes("paper", "z", ["p1", "p2"]) fails LinkOverflow {
    relation: Relation { name: "cites", .. },
    from: "p4",
    to: "z",
  }
}

test "all of a type's nodes can be merged into one" {
  var network = untidy_library()
  network.merge_nodes("venue", "KDD", network.nodes("venue"))
  expect network.nodes("venue") == ["KDD"] and network.links("venue", "KDD").size == 6
}
