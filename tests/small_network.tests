// Answers and refusals in a network that's small enough to work them out by hand.

import alike { Blend, BlendError, Detail, NameError, Network, Node, Overlap, Pattern, PatternError }
import alike { Relation }
import /test/checks { ranking }
import ./samples { appears_in, by_paper, by_venue, cites, describe, writes }

fn four_papers() -> Network {
  var network = Network()
  for (relation, from, to) in [
    (writes, "Ann", "p1"),
    (writes, "Ann", "p2"),
    (writes, "Bo", "p3"),
    (writes, "Bo", "p4"),
    (writes, "Cy", "p2"),
    (appears_in, "p1", "VLDB"),
    (appears_in, "p3", "VLDB"),
    (appears_in, "p2", "KDD"),
    (appears_in, "p4", "KDD"),
    (cites, "p3", "p1"),
    (cites, "p3", "p2"),
    (cites, "p4", "p1"),
  ] {
    _ = network.add_relation(relation.name, relation.from, relation.to)
    network.add_node(relation.from, from)
    network.add_node(relation.to, to)
    network.set_link(relation, from, to)
  }

  network
}

test "a step's direction matters" {
  var network = four_papers()
  by_cited = Pattern.round_trip([cites.forward()])
  of_p3 = network.peers(by_cited, "p3")
  expect ranking(of_p3) == "p4 0.666667"
  expect describe(of_p3[0].evidence[0].connectors) == ["paper p1 x1: p3 - p1 - p4"]
  expect network.peers(by_cited, "p1").is_empty()

  by_citing = Pattern.round_trip([cites.backward()])
  of_p1 = network.peers(by_citing, "p1")
  expect ranking(of_p1) == "p2 0.666667"
  expect describe(of_p1[0].evidence[0].connectors) == ["paper p3 x1: p1 - p3 - p2"]
  expect network.peers(by_citing, "p3").is_empty()
}

test "an example may revisit a node" {
  var network = four_papers()
  peers = network.peers(by_venue(), "Ann")
  expect ranking(peers) == "Bo 1.000000, Cy 0.666667"
  expect describe(peers[1].evidence[0].connectors) == ["venue KDD x1: Ann - p2 - KDD - p2 - Cy"]
}

test "connectors can be listed without examples" {
  var network = four_papers()
  peers = network.peers(by_venue(), "Ann", detail: Detail { connectors: 3, examples: 0 })
  expect describe(peers[0].evidence[0].connectors) == ["venue KDD x1: ", "venue VLDB x1: "]
  expect describe(peers[1].evidence[0].connectors) == ["venue KDD x1: "]
}

test "parallel links multiply an example's paths, and don't repeat the example" {
  var network = four_papers()
  network.set_link(writes, "Ann", "p1", 2)
  network.set_link(appears_in, "p3", "VLDB", 3)
  expect network.likeness(by_venue(), "Ann", "Bo").to_fixed(6) == "0.933333"

  evidence = network.explain(by_venue(), "Ann", "Bo", Detail { examples: 5 })
  expect evidence.overlap == Overlap { shared: 7, own: 5, peer_own: 10 }
  expect describe(evidence.connectors)
    == ["venue VLDB x6: Ann - p1 - VLDB - p3 - Bo", "venue KDD x1: Ann - p2 - KDD - p4 - Bo"]
  expect evidence.connectors[0].examples[0].paths == 6
}

test "a renamed node goes by its new name in ties and examples, and its old one is unknown" {
  var network = four_papers()
  expect ranking(network.peers(by_venue(), "Cy")) == "Ann 0.666667, Bo 0.666667"

  network.add_node("author", "Zoe")
  network.merge_nodes("author", "Zoe", ["Ann"])
  peers = network.peers(by_venue(), "Cy")
  expect ranking(peers) == "Bo 0.666667, Zoe 0.666667"
  expect describe(peers[1].evidence[0].connectors) == ["venue KDD x1: Cy - p2 - KDD - p2 - Zoe"]
  expect network.peers(by_venue(), "Ann") fails :unknown_node(Node { name: "Ann", .. })
}

test "the tiniest weight still gives peers and evidence, and a weight of 0 gives neither" {
  var network = four_papers()
  peers = network.blended_peers(Blend.of([(by_paper(), 1e300), (by_venue(), 1e-300)]), "Ann")
  expect ranking(peers) == "Cy 0.666667, Bo 0.000000"
  expect peers[1].score == 0.0 and peers[1].evidence[1].overlap.shared == 2

  coauthors = network.blended_peers(Blend.of([(by_paper(), 1e300), (by_venue(), 0.0)]), "Ann")
  expect ranking(coauthors) == "Cy 0.666667" and coauthors[0].evidence.size == 1
}

test "a relation that was never added is named in its refusal" {
  reviews = Relation { name: "reviews", from: "author", to: "paper" }
  expect four_papers().link_count(reviews, "Ann", "p1") fails NameError(refusal)
    and "{refusal}" == "the network has no relation reviews (author to paper)"
}

test "a refused pattern's message says what's wrong with it" {
  expect Pattern.of([]) fails PatternError(empty)
    and "{empty}" == "a pattern needs at least one step"
  expect Pattern.round_trip([writes.forward(), writes.forward()]) fails PatternError(broken)
    and "{broken}" == "the step at index 1 doesn't start where the one before it ends"
  expect Pattern.of([cites.forward(), cites.forward()]) fails PatternError(one_way)
    and "{one_way}" == "a pattern has to come back by the relations that it went out by"
  expect four_papers().pattern(["paper", "paper", "paper"]) fails PatternError(unclear)
    and "{unclear}" == "there are several ways from paper to paper, so list the steps"
}

test "a refused blend's message says what's wrong with it" {
  expect Blend.of([(by_paper(), 0.0)]) fails BlendError(weightless)
    and "{weightless}" == "a blend needs a pattern whose weight is above 0"

  by_cited = Pattern.round_trip([cites.forward()])
  expect Blend.of([(by_paper(), 1.0), (by_cited, 1.0)]) fails BlendError(mixed)
    and "{mixed}" == "the pattern at index 1 compares another type of node than the first"
}
