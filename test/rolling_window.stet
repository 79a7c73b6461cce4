// Checks that memory doesn't grow with the number of nodes that have come and gone.

import alike { Network }
import tasks
import ./checks { check_first }
import ./papers { appears_in, writes }
import ./ways_out { round_trip }

const rounds = 1_000_000

fn small_network() -> Network {
  var network = Network()
  for relation in [writes, appears_in] {
    _ = network.add_relation(relation.name, relation.from, relation.to)
  }

  for (author, paper, venue) in [
    ("Cy", "p6", "KDD"),
    ("Bo", "p4", "VLDB"),
    ("Bo", "p5", "KDD"),
    ("Ann L.", "p2", "VLDB"),
    ("Ann L.", "p3", "KDD"),
    ("Ann", "p1", "VLDB"),
    ("Ann", "p2", "VLDB"),
  ] {
    network.add_node("author", author)
    network.add_node("paper", paper)
    network.add_node("venue", venue)
    network.set_link(writes, author, paper)
    network.set_link(appears_in, paper, venue)
  }

  cites = network.add_relation("cites", "paper", "paper")
  for (from, to) in [("p1", "p2"), ("p2", "p2"), ("p4", "p1"), ("p4", "p2")] {
    network.set_link(cites, from, to)
  }

  network.set_link(cites, "p2", "p1", 2)
  network
}

// Each paper is removed once `window` newer ones have come. `between` is given each new paper.
fn roll<E: Copy>(window: Int, between: fn(edit Network, Str) fails E) {
  var network = small_network()
  by_venue = round_trip(network, "author-paper-venue")
  _ = network.peers(by_venue, "Bo")
  for round in 0..rounds + window {
    if round < rounds {
      paper = "new {round}"
      network.add_node("paper", paper)
      network.set_link(writes, "Cy", paper)
      network.set_link(appears_in, paper, "VLDB")
      between(edit network, paper)
    }

    if round >= window { network.remove_node("paper", "new {round - window}") }
  }

  if network.nodes("paper") != ["p1", "p2", "p3", "p4", "p5", "p6"] { panic("papers are left") }
  check_first(network.peers(by_venue, "Bo"), "Ann L. 1.000000, Ann 0.666667, Cy 0.666667")
}

// Each venue in turn gets a thousand papers, which all go again but for the one that it shares.
fn come_and_go_in_bursts() {
  var network = small_network()
  for venue in 0..1000 {
    network.add_node("venue", "v{venue}")
    network.set_link(appears_in, "p1", "v{venue}")
    for paper in 0..1000 {
      network.add_node("paper", "{paper}")
      network.set_link(appears_in, "{paper}", "v{venue}")
    }

    for paper in 0..1000 { network.remove_node("paper", "{paper}") }
  }
}

fn main() {
  by_venue = round_trip(small_network(), "author-paper-venue")
  by_author = round_trip(small_network(), "paper-author")

  // Room for a thousand links at each venue would take over 20 MB.
  tasks.isolated(limits: tasks.Limits { memory: 3_000_000 }, () => come_and_go_in_bursts())

  // A leak of even one byte in each round would break this limit.
  tasks.isolated(limits: tasks.Limits { memory: 500_000 }, () => {
    for window in [0, 100] {
      roll(window, (edit _, _) => {})
    }

    roll(0, (edit network, _) => { _ = network.peers(by_venue, "Bo") })

    // This leaves counts in the cache for the papers that go.
    roll(100, (edit network, paper) => { _ = network.likeness(by_author, paper, "p6") })
  })
}
