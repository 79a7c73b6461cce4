// A bibliography of 60,000 papers, in which a few authors, venues and terms have by far the most
// links.

import alike { Network, Relation }

pub const writes = Relation { name: "writes", from: "author", to: "paper" }
pub const appears_in = Relation { name: "appears in", from: "paper", to: "venue" }
pub const mentions = Relation { name: "mentions", from: "paper", to: "term" }

type Dice { state: Int = 1 }

// Each draw is at most the one before it, so more draws favor low numbers more.
fn Dice.skewed(edit self, count: Int, draws: Int) -> Int {
  var number = count - 1
  for _ in 0..draws {
    @state = @state * 48_271 % 2_147_483_647
    number = @state % (number + 1)
  }

  number
}

pub data Sizes {
  papers: Int = 60_000,
  authors: Int = 20_000,
  venues: Int = 150,
  terms: Int = 3_000,
}

// Adds papers, authors, venues and terms whose names start from p0, a0, v0 and t0.
pub fn bibliography(take network: Network = Network(), sizes: Sizes = Sizes {}) -> Network {
  for relation in [writes, appears_in, mentions] {
    _ = network.add_relation(relation.name, relation.from, relation.to)
  }

  for author in 0..sizes.authors { network.add_node("author", "a{author}") }
  for venue in 0..sizes.venues { network.add_node("venue", "v{venue}") }
  for term in 0..sizes.terms { network.add_node("term", "t{term}") }

  var dice = Dice {}
  for number in 0..sizes.papers {
    paper = "p{number}"
    network.add_node("paper", paper)
    network.set_link(appears_in, paper, "v{dice.skewed(sizes.venues, 2)}")
    for _ in 0..3 {
      network.set_link(writes, "a{dice.skewed(sizes.authors, 2)}", paper)
    }

    for _ in 0..6 {
      network.set_link(mentions, paper, "t{dice.skewed(sizes.terms, 5)}")
    }
  }

  network
}
