import alike { Blend, Network, Overflow, Pattern, Peer }
import ./samples {
  appears_in, by_output, by_paper, by_venue, library, outputs, pathsim_example, writes,
}

fn names(peers: [Peer]) -> List<Text> { peers.map(peer => peer.name) }

test "a peer of the same standing beats a prolific author who shares more paths" {
  var network = pathsim_example()
  expect names(network.peers(by_output(), "Mike")) == ["Bob", "Mary", "Jim"]
  expect network.peers(by_output(), "Mike", limit: 2).map(peer => peer.score) == [1.0, 0.8]
  expect network.peers(by_output(), "Mike", limit: 0).is_empty()
  expect network.peers(by_output(), "Mike", limit: 1 << 56).size == 3
}

test "ties go by name, and not by who was added first" {
  var network = outputs(["Zed", "Cy", "Ann", "Bo"].map(name => (name, "KDD", 1)))
  expect names(network.peers(by_output(), "Cy", limit: 2)) == ["Ann", "Bo"]
}

test "tied names go by their bytes, so capitals come first and accents last" {
  var network = outputs(["émile", "bo", "Cy", "ann", "Zed", "", "Bo"].map(name => (name, "KDD", 1)))
  expect names(network.peers(by_output(), "Cy")) == ["", "Bo", "Zed", "ann", "bo", "émile"]
}

test "ten peers are listed unless a limit is given" {
  var network = outputs(List.filled_by(12, number => "{number}").map(name => (name[..], "KDD", 1)))
  expect network.peers(by_output(), "0").size == 10
  expect network.blended_peers(Blend.of([(by_output(), 1.0)]), "0").size == 10
}

test "a blend's last pattern can give the best peer, however many the first one gave" {
  var network = library()
  for number in 0..100 {
    network.add_node("author", "coauthor {number}")
    network.set_link(writes, "coauthor {number}", "p1")
  }

  blend = Blend.of([(by_paper(), 1.0), (by_venue(), 99.0)])
  expect names(network.blended_peers(blend, "Ann", limit: 1)) == ["Bo"]
  expect network.blended_peers(blend, "Ann", limit: 1000).size == 102
}

test "a node without links has no peers, until it gets a link" {
  var network = library()
  expect network.peers(by_venue(), "Di").is_empty()
  network.set_link(writes, "Di", "p5")
  expect names(network.peers(by_venue(), "Di")) == ["Cy", "Bo", "Ann"]
}

test "a node that's added after a query becomes a peer" {
  var network = library()
  expect names(network.peers(by_paper(), "Cy")) == ["Ann"]
  network.add_node("author", "Ed")
  network.set_link(writes, "Ed", "p3")
  expect names(network.peers(by_paper(), "Cy")) == ["Ed", "Ann"]
}

test "a blend's weights decide between a coauthor and a lookalike" {
  var network = library()
  mostly_papers = Blend.of([(by_paper(), 3.0), (by_venue(), 1.0)])
  mostly_venues = Blend.of([(by_paper(), 1.0), (by_venue(), 3.0)])
  expect names(network.blended_peers(mostly_papers, "Ann")) == ["Cy", "Bo"]
  expect names(network.blended_peers(mostly_venues, "Ann")) == ["Bo", "Cy"]
}

test "a candidate's overflow is reported, and a stranger's isn't" {
  huge = 1 << 40
  var network =
    outputs([("Ann", "KDD", 1), ("Cy", "KDD", huge), ("Bo", "KDD", huge), ("Di", "VLDB", 1)])
  expect network.peers(by_output(), "Ann") fails Overflow { from: "Bo", to: "Bo", .. }
  expect network.peers(by_output(), "Di").is_empty()
}

test "a node's own overflow is reported, even if it has no candidates" {
  var network = outputs([("Ann", "KDD", 1 << 40)])
  expect network.peers(by_output(), "Ann") fails Overflow { from: "Ann", to: "Ann", .. }
}

test "the peers of an unknown node are refused" {
  var network = library()
  expect network.peers(by_venue(), "KDD") fails :unknown_node(_)
}

// Each author has one paper, of the same name, and they're all in one venue.
fn one_venue(authors: [Text]) -> Network {
  var network = Network()
  for relation in [writes, appears_in] {
    _ = network.add_relation(relation.name, relation.from, relation.to)
  }

  network.add_node("venue", "VLDB")
  for name in authors {
    for node_type in ["author", "paper"] { network.add_node(node_type, name) }
    network.set_link(writes, name, name)
    network.set_link(appears_in, name, "VLDB")
  }

  network
}

fn long_pattern() -> Pattern {
  Pattern.round_trip([
    writes.forward(),
    appears_in.forward(),
    appears_in.backward(),
    writes.backward(),
  ])
}

test "a long pattern's search fails just when a candidate overflows, even one that isn't listed" {
  // With the others, the venue is a hub, and Cy is the last to come to it.
  others = List.filled_by(each(0, 40), number => "other {number}")
  var network = one_venue(["Ann", "Bo"] + others + ["Cy"])
  network.set_link(writes, "Cy", "Cy", 55_108)
  expect network.peers(long_pattern(), "Ann", limit: 1).map(peer => (peer.name, peer.score))
    == [("Bo", 1.0)]

  network.set_link(writes, "Cy", "Cy", 55_109)
  expect network.peers(long_pattern(), "Ann", limit: 1) fails Overflow { from: "Cy", to: "Cy", .. }
  expect network.likeness(long_pattern(), "Ann", "Bo") == 1.0
}

test "ties by a long pattern go by name" {
  count = each(12, 40)
  var network = one_venue(List.filled_by(count, number => "a{number}"))
  peers = network.peers(long_pattern(), "a0", limit: 3)
  expect names(peers) == ["a1", "a10", "a11"]
  expect peers.all(peer => peer.score == 1.0 and peer.evidence[0].overlap.shared == count)
}
