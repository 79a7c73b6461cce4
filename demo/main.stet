// Finds the authors who are most like Ann, and shows why.

import alike { Blend, Network, Peer }

fn print_peers(title: Str, peers: [Peer]) {
  Console.print(title)
  for peer in peers {
    Console.print("  {peer.name} {peer.score.to_fixed(2)}")
    for evidence in peer.evidence {
      for connector in evidence.connectors {
        paths = connector.paths.with_noun("path", "paths")
        Console.print("    {paths} through {connector.node}, such as {connector.examples[0]}")
      }
    }
  }
}

fn main() {
  var network = Network()
  writes = network.add_relation("writes", "author", "paper")
  appears_in = network.add_relation("appears in", "paper", "venue")
  for (author, paper, venue) in [
    ("Ann", "Fast Joins", "VLDB"),
    ("Ann", "Lazy Views", "VLDB"),
    ("Ann", "Odd Graphs", "KDD"),
    ("Cy", "Odd Graphs", "KDD"),
    ("Bo", "Tiny Indexes", "VLDB"),
    ("Bo", "Rare Motifs", "KDD"),
  ] {
    network.add_node("author", author)
    network.add_node("paper", paper)
    network.add_node("venue", venue)
    network.set_link(writes, author, paper)
    network.set_link(appears_in, paper, venue)
  }

  by_venue = network.pattern(["author", "paper", "venue", "paper", "author"])
  print_peers("By venue", network.peers(by_venue, "Ann"))

  by_paper = network.pattern(["author", "paper", "author"])
  blend = Blend.of([(by_paper, 0.8), (by_venue, 0.2)])
  print_peers("Mostly by shared papers", network.blended_peers(blend, "Ann"))

  network.remove_link(writes, "Ann", "Lazy Views")
  print_peers("By venue, without Lazy Views", network.peers(by_venue, "Ann", limit: 1))
}
