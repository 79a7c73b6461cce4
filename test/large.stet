// Runs a network the size of a large bibliography, checks its peers against a plain table of each
// author's papers in each venue, and prints how long each stage takes.

import alike { Network, Pattern, Relation }
import random

const paper_count = 1_000_000
const author_count = 300_000
const venue_count = 2_000

type Bibliography {
  network: Network,
  writes: Relation,
  appears_in: Relation,
  rng: random.Rng,

  // For each author, the number of papers in each venue.
  outputs: List<Map<Int, Int>>,
  papers: Int = 0,
}

fn Bibliography.new() -> Bibliography {
  var network = Network()
  writes = network.add_relation("writes", "author", "paper")
  appears_in = network.add_relation("appears in", "paper", "venue")
  for author in 0..author_count { network.add_node("author", "{author}") }
  for venue in 0..venue_count { network.add_node("venue", "{venue}") }
  outputs = List.filled(author_count, Map<Int, Int>())
  Bibliography { network, writes, appears_in, rng: random.new(1), outputs }
}

// Low numbers come up far more often, so that some authors and venues are hubs.
fn Bibliography.skewed(edit self, count: Int) -> Int { @rng.below(1 + @rng.below(count)) }

fn Bibliography.add_paper(edit self) {
  paper = "{@papers}"
  @papers += 1
  venue = @skewed(venue_count)
  @network.add_node("paper", paper)
  @network.set_link(@appears_in, paper, "{venue}")
  for author in Set.of(List.filled_by(3, _ => @skewed(author_count))) {
    @network.set_link(@writes, "{author}", paper)
    @outputs[author].increment(venue)
  }
}

fn Bibliography.shared_paths(self, a: Int, b: Int) -> Int {
  var total = 0
  for venue, papers in @outputs[b] { total += papers * (@outputs[a].get(venue) else 0) }
  total
}

fn Bibliography.check_peers(edit self, by_venue: Pattern, author: Int) {
  own = @shared_paths(author, author)
  var expected = List<(Text, F64)>()
  for peer in 0..author_count {
    shared = @shared_paths(author, peer)
    if peer == author or shared == 0 { continue }
    expected.push(("{peer}", F64(2 * shared) / F64(own + @shared_paths(peer, peer))))
  }

  expected.sort_by(peer => (-peer.1, peer.0[..]))
  found = @network.peers(by_venue, "{author}").map(peer => (peer.name, peer.score))
  if found != expected.first_items(10) { panic("the peers of author {author} are wrong") }
}

fn timed<E>(stage: Str, work: fn() fails E) fails E {
  start = Clock.monotonic()
  work()
  Console.print("{stage}: {(Clock.monotonic() - start).ms()} ms")
}

fn main() {
  var books = Bibliography()
  by_venue = books.network.pattern(["author", "paper", "venue", "paper", "author"])
  timed("adding the papers", () => for _ in 0..paper_count { books.add_paper() })
  for stage in ["the first 100 queries", "the same again"] {
    timed(stage, () => for n in 0..100 { _ = books.network.peers(by_venue, "{n * 3_000}") })
  }

  for author in [0, 3_000, 150_000] { books.check_peers(by_venue, author) }

  timed(
    "100 queries, each after a new paper",
    () => for n in 0..100 {
      books.add_paper()
      _ = books.network.peers(by_venue, "{n * 3_000}")
    },
  )

  for author in [0, 3_000, 150_000] { books.check_peers(by_venue, author) }

  timed("100,000 more papers, and a query", () => {
    for _ in 0..100_000 { books.add_paper() }
    _ = books.network.peers(by_venue, "0")
  })

  for author in [0, 3_000, 150_000] { books.check_peers(by_venue, author) }
}
