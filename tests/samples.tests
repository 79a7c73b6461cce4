// Networks that several files of tests use.

import alike { Network, Pattern, Relation }

pub const writes = Relation { name: "writes", from: "author", to: "paper" }
pub const appears_in = Relation { name: "appears in", from: "paper", to: "venue" }
pub const publishes_in = Relation { name: "publishes in", from: "author", to: "venue" }

pub fn by_paper() -> Pattern { Pattern.round_trip([writes.forward()]) }

pub fn by_venue() -> Pattern { Pattern.round_trip([writes.forward(), appears_in.forward()]) }

pub fn by_output() -> Pattern { Pattern.round_trip([publishes_in.forward()]) }

// Ann and Bo publish in the same venues, but never together. Cy has one paper, written with Ann,
// and Di has none.
pub fn library() -> Network {
  var network = Network()
  for relation in [writes, appears_in] {
    _ = network.add_relation(relation.name, relation.from, relation.to)
  }

  for author in ["Ann", "Bo", "Cy", "Di"] { network.add_node("author", author) }
  for venue in ["KDD", "VLDB"] { network.add_node("venue", venue) }
  for (paper, venue, author) in [
    ("p1", "VLDB", "Ann"),
    ("p2", "VLDB", "Ann"),
    ("p3", "KDD", "Ann"),
    ("p3", "KDD", "Cy"),
    ("p4", "VLDB", "Bo"),
    ("p5", "KDD", "Bo"),
  ] {
    network.add_node("paper", paper)
    network.set_link(writes, author, paper)
    network.set_link(appears_in, paper, venue)
  }

  network
}

// A network in which each author has the given number of papers in a venue.
pub fn outputs(counts: [(Str, Str, Int)]) -> Network {
  var network = Network()
  _ = network.add_relation("publishes in", "author", "venue")
  for (author, venue, count) in counts {
    network.add_node("author", author)
    network.add_node("venue", venue)
    network.set_link(publishes_in, author, venue, count)
  }

  network
}

// The example in the paper that introduced PathSim (Sun, Han, Yan, Yu and Wu, VLDB 2011).
pub fn pathsim_example() -> Network {
  outputs([
    ("Mike", "SIGMOD", 2),
    ("Mike", "VLDB", 1),
    ("Jim", "SIGMOD", 50),
    ("Jim", "VLDB", 20),
    ("Mary", "SIGMOD", 2),
    ("Mary", "ICDE", 1),
    ("Bob", "SIGMOD", 2),
    ("Bob", "VLDB", 1),
    ("Ann", "ICDE", 1),
    ("Ann", "KDD", 1),
  ])
}
