import alike { Blend, Overflow, Peer }
import ./samples { by_output, by_paper, by_venue, library, outputs, pathsim_example, writes }

fn names(peers: [Peer]) -> List<Text> { peers.map(peer => peer.name) }

test "a peer of the same standing beats a prolific author who shares more paths" {
  var network = pathsim_example()
  expect names(network.peers(by_output(), "Mike")) == ["Bob", "Mary", "Jim"]
  expect network.peers(by_output(), "Mike", limit: 2).map(peer => peer.score) == [1.0, 0.8]
  expect network.peers(by_output(), "Mike", limit: 0).is_empty()
  expect network.peers(by_output(), "Mike", limit: 1 << 56).size == 3
}

test "ties go by name, and not by who was added first" {
  var network = outputs(["Zed", "Cy", "Ann", "Bo"].map(name => (name, "KDD", 1)))
  expect names(network.peers(by_output(), "Cy", limit: 2)) == ["Ann", "Bo"]
}

test "tied names go by their bytes, so capitals come first and accents last" {
  var network = outputs(["émile", "bo", "Cy", "ann", "Zed", "", "Bo"].map(name => (name, "KDD", 1)))
  expect names(network.peers(by_output(), "Cy")) == ["", "Bo", "Zed", "ann", "bo", "émile"]
}

test "ten peers are listed unless a limit is given" {
  var network = outputs(List.filled_by(12, number => "{number}").map(name => (name[..], "KDD", 1)))
  expect network.peers(by_output(), "0").size == 10
  expect network.blended_peers(Blend.of([(by_output(), 1.0)]), "0").size == 10
}

test "a blend's last pattern can give the best peer, however many the first one gave" {
  var network = library()
  for number in 0..100 {
    network.add_node("author", "coauthor {number}")
    network.set_link(writes, "coauthor {number}", "p1")
  }

  blend = Blend.of([(by_paper(), 1.0), (by_venue(), 99.0)])
  expect names(network.blended_peers(blend, "Ann", limit: 1)) == ["Bo"]
  expect network.blended_peers(blend, "Ann", limit: 1000).size == 102
}

test "a node without links has no peers, until it gets a link" {
  var network = library()
  expect network.peers(by_venue(), "Di").is_empty()
  network.set_link(writes, "Di", "p5")
  expect names(network.peers(by_venue(), "Di")) == ["Cy", "Bo", "Ann"]
}

test "a node that's added after a query becomes a peer" {
  var network = library()
  expect names(network.peers(by_paper(), "Cy")) == ["Ann"]
  network.add_node("author", "Ed")
  network.set_link(writes, "Ed", "p3")
  expect names(network.peers(by_paper(), "Cy")) == ["Ed", "Ann"]
}

test "a blend's weights decide between a coauthor and a lookalike" {
  var network = library()
  mostly_papers = Blend.of([(by_paper(), 3.0), (by_venue(), 1.0)])
  mostly_venues = Blend.of([(by_paper(), 1.0), (by_venue(), 3.0)])
  expect names(network.blended_peers(mostly_papers, "Ann")) == ["Cy", "Bo"]
  expect names(network.blended_peers(mostly_venues, "Ann")) == ["Bo", "Cy"]
}

test "a candidate's overflow is reported, and a stranger's isn't" {
  huge = 1 << 40
  var network =
    outputs([("Ann", "KDD", 1), ("Cy", "KDD", huge), ("Bo", "KDD", huge), ("Di", "VLDB", 1)])
  expect network.peers(by_output(), "Ann") fails Overflow { from: "Bo", to: "Bo", .. }
  expect network.peers(by_output(), "Di").is_empty()
}

test "a node's own overflow is reported, even if it has no candidates" {
  var network = outputs([("Ann", "KDD", 1 << 40)])
  expect network.peers(by_output(), "Ann") fails Overflow { from: "Ann", to: "Ann", .. }
}

test "the peers of an unknown node are refused" {
  var network = library()
  expect network.peers(by_venue(), "KDD") fails :unknown_node(_)
}
