// Checks that cleaning a large network is quick, and gives the right peers. Each case's time
// includes that of copying the network.

import alike { Network }
import ./checks { check_first }
import ./papers { appears_in, bibliography }
import ./timing { Cases }
import ./ways_out { round_trip }

fn clean(take network: Network) -> Network {
  for number in 0..1000 {
    network.merge_nodes("author", "a{number}", ["a{10_000 + number}"])
  }

  network.merge_nodes("venue", "v0", ["v1"])
  network.remove_node("term", "t0")
  for number in 0..1000 { network.remove_node("paper", "p{number}") }
  network
}

fn check_cleaned(take network: Network) {
  sizes = ["author", "paper", "venue", "term"].map(node_type => network.nodes(node_type).size)
  if sizes != [19_000, 59_000, 149, 2_999] { panic("the numbers of nodes are {sizes}") }
  if network.links("venue", "v0").size != 3_890 { panic("v0's links are wrong") }
  for (way_out, own, peers) in [
    ("author-paper-venue", 213, "a3 0.681913, a8 0.677165, a24 0.675728"),
    ("author-paper-term", 3_335, "a2 0.879430, a24 0.874808, a6 0.870813"),
  ] {
    pattern = round_trip(network, way_out)
    check_first(network.peers(pattern, "a0"), peers)
    if network.count_paths(pattern, "a0", "a0") != own { panic("a0's own paths are wrong") }
  }
}

// Each round is next to the largest venue, which mustn't make it slow. Nor must the relations that
// it doesn't use.
fn import_papers_twice(take network: Network) {
  for number in 0..50_000 {
    _ = network.add_relation("relation {number}", "paper", "paper")
  }

  repeats = network.add_relation("repeats", "paper", "paper")
  for _ in 0..20_000 {
    for paper in ["first", "second"] {
      network.add_node("paper", paper)
      network.set_link(appears_in, paper, "v0")
    }

    network.set_link(repeats, "second", "first")
    network.merge_nodes("paper", "first", ["second"])
    if network.links("paper", "first").map(link => link.count) != [2, 1] {
      panic("the merged paper's links are wrong")
    }

    network.remove_node("paper", "first")
  }
}

fn merge_every_paper(take network: Network) {
  before = network.links("venue", "v0").sum(link => link.count)
  network.merge_nodes("paper", "p1000", network.nodes("paper"))
  if network.link_count(appears_in, "p1000", "v0") != before { panic("v0 has lost links") }
}

fn main() -> u8 {
  var network = bibliography(), cases = Cases()
  for way_out in ["author-paper-venue", "author-paper-term"] {
    _ = network.peers(round_trip(network, way_out), "a0")
  }

  cleaned = clean(network)
  cases.run("2,002 changes", 1s, () => { _ = clean(network) })
  cases.run("searches after them", 4s, () => check_cleaned(cleaned))
  cases.run("papers imported twice", 3s, () => import_papers_twice(network))
  cases.run("merging every paper", 6s, () => merge_every_paper(network))
  cases.exit_code()
}
