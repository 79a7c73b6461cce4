// A blend leaves out of a pair's score each pattern by which either node has no paths.

import alike { Blend, Detail, Network, Overflow, Overlap, Pattern, Relation }
import /test/checks { ranking }
import ./samples { appears_in, by_paper, by_venue, library, writes }

const has_term = Relation { name: "has", from: "paper", to: "term" }
const authors: List<Text> = ["Ann", "Bo", "Cy", "Di", "Ed", "Flo", "Gus"]

fn by_term() -> Pattern { Pattern.round_trip([writes.forward(), has_term.forward()]) }

// Only Di's and Ed's papers have terms. Gus's has no venue either, and Flo has no papers.
fn patchy_library() -> Network {
  var network = Network()
  for author in authors { network.add_node("author", author) }
  for (relation, from, to) in [
    (writes, "Ann", "p1"),
    (writes, "Ann", "p2"),
    (writes, "Bo", "p3"),
    (writes, "Bo", "p4"),
    (writes, "Cy", "p2"),
    (writes, "Di", "p5"),
    (writes, "Ed", "p6"),
    (writes, "Gus", "p7"),
    (appears_in, "p1", "VLDB"),
    (appears_in, "p2", "KDD"),
    (appears_in, "p3", "VLDB"),
    (appears_in, "p4", "KDD"),
    (appears_in, "p5", "WWW"),
    (appears_in, "p6", "WWW"),
    (has_term, "p5", "graphs"),
    (has_term, "p6", "search"),
  ] {
    _ = network.add_relation(relation.name, relation.from, relation.to)
    network.add_node(relation.to, to)
    network.set_link(relation, from, to)
  }

  network
}

fn blend(paper: F64 = 1.0, venue: F64 = 3.0, term: F64 = 4.0) -> Blend {
  Blend.of([(by_paper(), paper), (by_venue(), venue), (by_term(), term)])
}

test "authors without terms are scored by their papers and venues" {
  var network = patchy_library()
  expect network.blended_likeness(blend(), "Ann", "Bo") == 0.75
  expect network.blended_likeness(blend(), "Ann", "Cy").to_fixed(6) == "0.666667"
  expect network.blended_likeness(blend(), "Ann", "Ann") == 1.0
  expect network.likeness(by_term(), "Ann", each("Bo", "Ann")) == 0.0
}

test "a peer has evidence for a pattern that's left out of its score" {
  var network = patchy_library()
  expect ranking(network.blended_peers(blend(), "Ann")) == "Bo 0.750000, Cy 0.666667"

  evidence = network.blended_peers(blend(), "Ann")[0].evidence
  expect evidence.map(piece => (piece.pattern, piece.overlap)) == [
    (by_paper(), Overlap { shared: 0, own: 2, peer_own: 2 }),
    (by_venue(), Overlap { shared: 2, own: 2, peer_own: 2 }),
    (by_term(), Overlap { shared: 0, own: 0, peer_own: 0 }),
  ]
  expect evidence[2].connectors.is_empty()
}

test "a pattern counts as 0 if both have paths by it, and share none" {
  var network = patchy_library()
  expect ranking(network.blended_peers(blend(), "Di")) == "Ed 0.375000"
}

test "a node scores 1 with itself if any pattern remains, and else 0" {
  var network = patchy_library()
  expect network.blended_likeness(blend(), "Gus", "Gus") == 1.0
  expect network.blended_likeness(blend(), "Flo", "Flo") == 0.0
  expect network.blended_likeness(blend(paper: 0.0), "Gus", "Gus") == 0.0
  expect network.blended_peers(blend(paper: each(1.0, 0.0)), each("Gus", "Flo")).is_empty()
}

test "a pattern counts once the authors have terms, and is left out again when those go" {
  var network = patchy_library()
  before = network.blended_peers(blend(), "Ann")
  network.add_node("term", "mining")
  for paper in ["p2", "p3"] { network.set_link(has_term, paper, "mining") }
  expect ranking(network.blended_peers(blend(), "Ann")) == "Bo 0.875000, Cy 0.833333"

  network.remove_node("term", "mining")
  expect network.blended_peers(blend(), "Ann") == before
}

test "only the ratios of the remaining weights matter" {
  var network = patchy_library()
  expect ranking(network.blended_peers(blend(1.0, 3.0, 1e100), "Ann")) == "Bo 0.750000, Cy 0.666667"
  expect ranking(network.blended_peers(blend(3.0, 1.0, 4.0), "Ann")) == "Cy 0.666667, Bo 0.250000"
}

test "a weight that's left out changes no bit of a score, however large it is" {
  var network = patchy_library()
  unit = each(1.0, 0.1, 1e-300, F64.from_bits(1), 5e307)
  with_terms = blend(unit, 3.0 * unit, each(7.0, 1e100, F64.max_value()))
  without_terms = blend(unit, 3.0 * unit, 0.0)
  expect network.blended_peers(with_terms, "Ann").map(peer => peer.score)
    == ["Bo", "Cy"].map(peer => network.blended_likeness(without_terms, "Ann", peer))
}

test "a pattern is left out in both directions if just one of the nodes has paths by it" {
  var network = patchy_library()
  network.set_link(has_term, "p3", "graphs")
  expect network.blended_likeness(blend(), "Ann", "Bo") == 0.75
  expect network.blended_likeness(blend(), "Bo", "Ann") == 0.75
  expect ranking(network.blended_peers(blend(), "Ann")) == "Bo 0.750000, Cy 0.666667"
  expect ranking(network.blended_peers(blend(), "Bo")) == "Ann 0.750000, Cy 0.500000, Di 0.500000"

  // Now terms count between Bo and Ann, but still not between Bo and Cy.
  network.set_link(has_term, "p1", "search")
  expect ranking(network.blended_peers(blend(), "Bo")) == "Cy 0.500000, Di 0.500000, Ann 0.375000"
}

test "README.md's filter drops the peers that lack a pattern by which the node has paths" {
  var network = patchy_library()
  network.set_link(has_term, "p3", "graphs")
  network.set_link(has_term, "p1", "search")

  // Cy and Gus have no terms. That lifts them in Bo's list, but lifts nobody in Cy's.
  network.set_link(appears_in, "p7", "KDD")
  (name, all, kept) = each(("Bo", "Cy Di Gus Ann", "Di Ann"), ("Cy", "Gus Ann Bo", "Gus Ann Bo"))
  ranked = network.blended_peers(blend(), name, Size.max_items(), Detail { connectors: 0 })
  full = ranked.filter(peer => {
    peer.evidence.all(each => each.overlap.own == 0 or each.overlap.peer_own > 0)
  })

  expect ranked.map(peer => peer.name).join(" ") == all
  expect full.map(peer => peer.name).join(" ") == kept
}

test "a pattern whose relation is missing is refused, even for a node without links" {
  var network = library()
  name = each("Ann", "Di")
  expect network.blended_likeness(blend(), name, "Bo") fails :unknown_relation(_)
  expect network.blended_peers(blend(), name) fails :unknown_relation(_)
}

test "a pattern that's left out still needs its counts to fit" {
  var network = patchy_library()
  network.set_link(has_term, "p3", "graphs", 1 << 40)
  (name, peer) = each(("Ann", "Bo"), ("Bo", "Ann"))
  expect network.blended_likeness(blend(), name, peer) fails Overflow { from: "Bo", to: "Bo", .. }
  expect network.blended_peers(blend(), name) fails Overflow { from: "Bo", to: "Bo", .. }
}
