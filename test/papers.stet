// A bibliography of 60,000 papers, in which a few authors, venues and terms are far the busiest.

import alike { Network, Pattern, Peer, Relation }

pub const writes = Relation { name: "writes", from: "author", to: "paper" }
pub const appears_in = Relation { name: "appears in", from: "paper", to: "venue" }
pub const mentions = Relation { name: "mentions", from: "paper", to: "term" }

type Dice { state: Int = 1 }

// Each draw is at most the one before it, so more draws favor low numbers more.
fn Dice.skewed(edit self, count: Int, draws: Int) -> Int {
  var number = count - 1
  for _ in 0..draws {
    @state = @state * 48_271 % 2_147_483_647
    number = @state % (number + 1)
  }

  number
}

// Adds the authors a0 to a19999, venues v0 to v149, terms t0 to t2999 and papers p0 to p59999.
pub fn bibliography(take network: Network = Network()) -> Network {
  for relation in [writes, appears_in, mentions] {
    _ = network.add_relation(relation.name, relation.from, relation.to)
  }

  for author in 0..20_000 { network.add_node("author", "a{author}") }
  for venue in 0..150 { network.add_node("venue", "v{venue}") }
  for term in 0..3_000 { network.add_node("term", "t{term}") }

  var dice = Dice {}
  for number in 0..60_000 {
    paper = "p{number}"
    network.add_node("paper", paper)
    network.set_link(appears_in, paper, "v{dice.skewed(150, 2)}")
    for _ in 0..3 { network.set_link(writes, "a{dice.skewed(20_000, 2)}", paper) }
    for _ in 0..6 {
      network.set_link(mentions, paper, "t{dice.skewed(3_000, 5)}")
    }
  }

  network
}

// Makes a pattern from its way out, such as "author-paper-venue".
pub fn round_trip(network: Network, way_out: Str) -> Pattern {
  types = way_out.split('-').list()
  network.pattern(types + types.reversed()[1..])
}

// Panics unless these are the first three peers, as in "a2 0.913083, a3 0.909472, a6 0.899377".
pub fn check_first(peers: [Peer], expected: Str) {
  found = peers.first_items(3).map(peer => "{peer.name} {peer.score.to_fixed(6)}").join(", ")
  if found != expected { panic("the first peers are {found}, and not {expected}") }
}
