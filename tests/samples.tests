// The networks, patterns and helpers that several files of example tests use.

import alike { Connector, Network, Pattern, Relation }

pub const writes = Relation { name: "writes", from: "author", to: "paper" }
pub const appears_in = Relation { name: "appears in", from: "paper", to: "venue" }
pub const cites = Relation { name: "cites", from: "paper", to: "paper" }
pub const publishes_in = Relation { name: "publishes in", from: "author", to: "venue" }

pub fn by_paper() -> Pattern { Pattern.round_trip([writes.forward()]) }

pub fn by_venue() -> Pattern { Pattern.round_trip([writes.forward(), appears_in.forward()]) }

pub fn by_output() -> Pattern { Pattern.round_trip([publishes_in.forward()]) }

// Ann and Bo publish in the same venues, but never together. Cy has one paper, written with Ann,
// and Di has none.
pub fn library() -> Network {
  var network = Network()
  for relation in [writes, appears_in] {
    _ = network.add_relation(relation.name, relation.from, relation.to)
  }

  for author in ["Ann", "Bo", "Cy", "Di"] { network.add_node("author", author) }
  for venue in ["KDD", "VLDB"] { network.add_node("venue", venue) }
  for (paper, venue, author) in [
    ("p1", "VLDB", "Ann"),
    ("p2", "VLDB", "Ann"),
    ("p3", "KDD", "Ann"),
    ("p3", "KDD", "Cy"),
    ("p4", "VLDB", "Bo"),
    ("p5", "KDD", "Bo"),
  ] {
    network.add_node("paper", paper)
    network.set_link(writes, author, paper)
    network.set_link(appears_in, paper, venue)
  }

  network
}

// Ann also appears as Ann L., and p1 and p2 cite each other. Bo's peers have been searched for, so
// the cache has rows that a change can spoil.
pub fn untidy_library() -> Network {
  var network = Network()
  for relation in [writes, appears_in, cites] {
    _ = network.add_relation(relation.name, relation.from, relation.to)
  }

  for author in ["Cy", "Bo", "Ann L.", "Ann"] { network.add_node("author", author) }
  for paper in 1..=6 { network.add_node("paper", "p{paper}") }
  for venue in ["VLDB", "KDD"] { network.add_node("venue", venue) }
  for (author, paper) in [
    ("Ann", "p1"),
    ("Ann", "p2"),
    ("Ann L.", "p2"),
    ("Ann L.", "p3"),
    ("Bo", "p4"),
    ("Bo", "p5"),
    ("Cy", "p6"),
  ] {
    network.set_link(writes, author, paper)
  }

  for paper in ["p1", "p2", "p4"] { network.set_link(appears_in, paper, "VLDB") }
  for paper in ["p3", "p5", "p6"] { network.set_link(appears_in, paper, "KDD") }
  for (from, to) in [("p1", "p2"), ("p2", "p2"), ("p4", "p1"), ("p4", "p2")] {
    network.set_link(cites, from, to)
  }

  network.set_link(cites, "p2", "p1", 2)
  _ = network.peers(by_venue(), "Bo")
  network
}

// A network in which each author has the given number of papers in a venue.
pub fn outputs(counts: [(Str, Str, Int)]) -> Network {
  var network = Network()
  _ = network.add_relation("publishes in", "author", "venue")
  for (author, venue, count) in counts {
    network.add_node("author", author)
    network.add_node("venue", venue)
    network.set_link(publishes_in, author, venue, count)
  }

  network
}

// The example in the paper that introduced PathSim (Sun, Han, Yan, Yu and Wu, VLDB 2011).
pub fn pathsim_example() -> Network {
  outputs([
    ("Mike", "SIGMOD", 2),
    ("Mike", "VLDB", 1),
    ("Jim", "SIGMOD", 50),
    ("Jim", "VLDB", 20),
    ("Mary", "SIGMOD", 2),
    ("Mary", "ICDE", 1),
    ("Bob", "SIGMOD", 2),
    ("Bob", "VLDB", 1),
    ("Ann", "ICDE", 1),
    ("Ann", "KDD", 1),
  ])
}

// Gives each connector's paths and examples, as in "venue KDD x1: Ann - p3 - KDD - p5 - Bo".
pub fn describe(connectors: [Connector]) -> List<Text> {
  connectors.map(
    each => "{each.node} x{each.paths}: {each.examples.map(path => "{path}").join(", ")}"
  )
}
