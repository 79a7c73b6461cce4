# alike

A Stet package that finds items that play similar roles in a typed network. Two authors can resemble
each other by publishing in the same venues, without ever working together. You supply nodes, links
and a symmetric pattern to follow, such as author, paper, venue and back. It counts the paths that
match, and scores each pair by PathSim:

    likeness(a, b) = 2 × paths(a, b) / (paths(a, a) + paths(b, b))

## Using it
Add this folder to your project with `stet add FOLDER local/alike`. Your first `stet prove` or
`stet release` takes a minute or two, since it proves some of this package's claims again.

```stet
import local/alike { Network }

fn main() {
  var network = Network()
  writes = network.add_relation("writes", "author", "paper")
  appears_in = network.add_relation("appears in", "paper", "venue")
  network.add_node("venue", "VLDB")
  for (author, paper) in [("Ann", "p1"), ("Ann", "p2"), ("Bo", "p3")] {
    network.add_node("author", author)
    network.add_node("paper", paper)
    network.set_link(writes, author, paper)
    network.set_link(appears_in, paper, "VLDB")
  }

  by_venue = network.pattern(["author", "paper", "venue", "paper", "author"])
  for peer in network.peers(by_venue, "Ann") {
    Console.print("{peer.name} {peer.score}")  // Bo 0.8
    for connector in peer.evidence[0].connectors {
      Console.print("{connector.node}: {connector.paths} paths")  // venue VLDB: 2 paths
      Console.print("{connector.examples[0]}")  // Ann - p1 - VLDB - p3 - Bo
    }
  }
}
```

`stet run` prints what the comments show. In this folder, `stet run demo/main.stet` runs a longer
example, which blends two patterns and changes a link. Searches need a `var` network, because they
fill its cache.

### Patterns and evidence
A pattern goes out to a middle node, and comes back by the same relations. Its *way out* is its
first half, so the pattern above has the way out author-paper-venue. This page names patterns by
their ways out. Each step follows a relation forward or backward, and the direction matters. Going
out by `cites` forward finds papers that cite the same papers, and going out by it backward finds
papers that are cited together.

A node's *peers* are the other nodes that share a path with it. Each comes with evidence. Its
`overlap` has the formula's three counts: the `shared` paths, the node's `own` paths back to itself,
and the peer's, `peer_own`. Its *connectors* are the middle nodes that the shared paths go through,
such as venues, and each has example paths. By default you get three connectors with one example
each, which is `Detail { connectors: 3, examples: 1 }`.

### The calls
| Call | What it does |
|-|-|
| `add_node(type, name)` | Adds a node. Nodes of different types may share a name. |
| `remove_node(type, name)` | Removes a node and its links. |
| `merge_nodes(type, keep, others, combine = :add)` | Moves the others' links to the kept node, and removes them. Links that then have the same relation and ends have their counts added, or with `:largest` keep the largest. To rename a node, add the new name and merge the old one into it. |
| `nodes(type)` | Lists the names of a type's nodes, in the order of their bytes. |
| `add_relation(name, from, to)` | Adds a kind of link between two node types, and returns it. `relations()` lists them. |
| `set_link(relation, from, to, count = 1)` | Sets the number of parallel links between two nodes. There are also `remove_link` and `link_count`. |
| `links(type, name)` | Lists a node's links, outward and inward, each with its `relation`, `from`, `to` and `count`. They go by the relation's name, then by `from` and `to`. |
| `pattern(node_types)` | Makes a pattern, if just one step leads from each type to the next. |
| `Pattern.of([cites.forward(), cites.backward()])` | Makes a pattern from its steps. `Pattern.round_trip` takes only the way out. |
| `Blend.of([(by_paper, 0.8), (by_venue, 0.2)])` | Makes a weighted mean of patterns. Only the ratios matter. |
| `peers(pattern, name, limit = 10, detail)` | Lists the most similar nodes, with evidence. `blended_peers` takes a blend. |
| `likeness(pattern, a, b)` | Scores one pair, from 0 to 1. `blended_likeness` takes a blend. |
| `explain(pattern, a, b, detail)` | Gives one pair's evidence: its counts, its connectors, and example paths through each. |
| `count_paths(pattern, a, b)` | Counts paths exactly. `overlap` gives all three counts of the formula. |

A node has to be added before it's linked. A call fails with `NameError` for an unknown node or
relation, `PatternError` or `BlendError` for a pattern or blend that's refused, and `Overflow` if a
count that it needs is above 2^63 - 1. A merge fails with `LinkOverflow` if it would add a link's
count up to more than that, and names the link.

### Blends and missing data
A blend scores a pair by the weighted mean of several patterns. If either node has no paths of its
own by a pattern, as when an author's papers have no terms, that pattern is left out of the pair's
score, which is 0 if none remains. A pattern by which both have paths, but share none, counts as 0.
A peer has evidence even for a pattern that was left out, where `own` or `peer_own` is then 0.

**Peers with missing data can outrank those with full records,** since a pattern that would have
lowered their score doesn't count. In one equal blend of venues and terms, the 7% of authors without
terms took 52% of the top-ten places of the others. Such a peer has evidence whose `peer_own` is 0
though its `own` isn't. (Where `own` is 0, the pattern is left out for every peer alike.) To drop
them, filter the whole ranking, since filtering a top ten would leave it short:

```stet
import local/alike { Blend, Detail, Network, Pattern }

fn main() {
  var network = Network()
  publishes_in = network.add_relation("publishes in", "author", "venue")
  writes_about = network.add_relation("writes about", "author", "term")
  network.add_node("venue", "VLDB")
  for author in ["Ann", "Bo", "Cy"] {
    network.add_node("author", author)
    network.set_link(publishes_in, author, "VLDB")
  }

  for (author, term) in [("Ann", "joins"), ("Bo", "graphs")] {
    network.add_node("term", term)
    network.set_link(writes_about, author, term)
  }

  by_venue = Pattern.round_trip([publishes_in.forward()])
  by_term = Pattern.round_trip([writes_about.forward()])
  blend = Blend.of([(by_venue, 1.0), (by_term, 1.0)])
  ranked = network.blended_peers(blend, "Ann", Size.max_items(), Detail { connectors: 0 })
  Console.print("{ranked[0].name} {ranked[0].score}")  // Cy 1

  full = ranked.filter(peer => {
    peer.evidence.all(each => each.overlap.own == 0 or each.overlap.peer_own > 0)
  })

  for peer in full.first_items(10) { Console.print("{peer.name} {peer.score}") }  // Bo 0.5
}
```

`explain` then gives the connectors of the peers that you keep.

**A pattern that's left out still takes time, and can still overflow.** Its paths are counted for
the node and every candidate, even if it's left out of all their scores. So a slow pattern makes the
whole blend slow, and a count by it that's too large fails the call with `Overflow`. To skip a
pattern altogether, give it a weight of 0.

## Choosing a pattern that's quick
**Keep the way out to one or two steps, and end it at the first *hub*,** which is a node with many
links that many paths come to, such as a venue or a term. Longer patterns can do on a small network,
but **their times don't grow in line with it.** These are the times to find one node's top ten from
an empty cache, on machines whose speeds differ about twofold.

| The paths | Way out | 60,000 papers | A million papers | A million, searched again |
|-|-|-|-|-|
| Take one step, or two without hubs | author-paper, paper-author, paper-venue | under 1 ms | under 1 ms | under 1 ms |
| | paper-term | 9 ms | 80 ms | 13 ms |
| | paper-author-paper | 13 ms | 15 ms | under 1 ms |
| | author-paper-author | 13 ms | 70 ms | 1 ms |
| All go through one hub | paper-venue-paper | under 1 ms | 1 ms | under 1 ms |
| End at hubs | author-paper-venue | 50 ms | 1.1 s | 40 ms |
| | author-paper-term | 0.2 s | 5 s | 0.5 s |
| Spread again after hubs | author-paper-venue-paper | 0.1 s | 7 s | 0.1 s |
| | author-paper-venue-paper-author | 0.3 s | 20 s | 3 s |
| | paper-term-paper | 0.3 s | 120 s | 1.3 s |
| | paper-term-paper-venue | 0.3 s | 160 s | 3 s |
| | author-paper-term-paper-author | 1.5 s | over 3 minutes | |
| | author-paper-venue-paper-author-paper | 3.5 s | not timed | |
| | paper-term-paper-term-paper | 8 s | not timed | |
| | paper-term-paper-author-paper | 27 s | not timed | |
| | paper-author-paper-term-paper | about a minute | over 3 minutes | |
| Spread widely without hubs | author-paper-author-paper | 0.4 s | 8 s | 0.1 s |
| | paper-author-paper-author-paper | 5 s | 170 s | 0.4 s |

The smaller network is test/papers.stet. The last two columns come from slow/million_papers.stet,
which times any way out with 333,333 authors, 2,500 venues and 50,000 terms. A million papers
without terms load in about 6 s, and take 1.1 GB.

- **Later searches are quicker** once the cache has their candidates' own counts. On 60,000 papers,
  a hundred authors' peers take 0.3 s in all by author-paper-venue, and 0.8 s by author-paper-term.
- **Changes are quick, but may slow the next search.** Listing a node's links, removing it or
  merging it takes time in line with its own links, so a thousand merges and a thousand removals
  take about 25 ms. The next search is as quick as if you had changed those links by hand. But a
  pattern that spreads again after hubs can be as slow after one new paper as at first. `nodes`
  looks through the nodes of every type.
- **Connectors take time for each listed peer,** even without examples. With `connectors: 0`, a
  whole ranking takes about as long as its top ten. With the default, on 60,000 papers, 17,988 peers
  by author-paper-venue-paper-author take 120 s, 59,999 by paper-term-paper take 160 s, and just
  1,000 by author-paper-term-paper-author take 46 s.
- **A busy peer does little harm.** That's one with far more paths than the node, such as a bot.
  With 100,000 users and a bot in every repo, everyone's peers take 0.8 s by user-repo, and 1.5 s by
  user-repo-team. That needs room in the cache for about three counts for each node that the bot
  reaches, and its paths are followed again after a change to them. But a way out that goes on
  *through* the bot, such as user-repo-user-repo, is slow for every user.
- **The cache holds up to 20 million counts,** or n with `Network(cache_limit: n)`, and
  `clear_cache()` frees it. Each node's own count takes another 40 bytes for each pattern, and a
  search through many hubs can use 700 MB while it runs. Memory goes by the most nodes that there
  have been at once, and not by how many have come and gone, even with no search between.

## What's proved
These hold for every network, whatever was cached or changed before. They don't rule out a slow call
or a panic.

- **Counts.** `count_paths` and `overlap` give the exact number of paths along the links as they are
  now.
- **Overflows.** A query whose names are all known fails just when a count that it needs is too
  large, and then reports an overflow. A score needs the pair's shared count and each node's own, by
  every pattern of a blend, even one that's left out of the score. A search needs those for the node
  itself, and for every node that shares a path with it, listed or not.
- **Scores.** `likeness` is PathSim of those exact counts, to within 2 parts in 10^15, and is 0 just
  when no path is shared. Every score that a network gives is from 0 to 1.
- **Blended scores.** `blended_likeness` leaves out each pattern by which either node has no paths.
  It's the weighted mean of the rest, worked out in floating point, or 0 if none remains. Nodes that
  match perfectly by each remaining pattern score exactly 1.
- **Both directions.** `count_paths`, `likeness` and `blended_likeness` give the same in both
  directions, to the last bit, or fail in both.
- **Peers.** `peers` and `blended_peers` list the best of the other nodes that share a path, or all
  of them if `limit` allows. Each is listed once, with the score that the pair would get by itself.
  The highest score comes first, and equal scores go by the bytes of the names.
- **Evidence.** From `explain`, and for each pattern of each peer, the counts are exact. The
  connectors are those with the most paths, in order and as many as were asked for, each with its
  exact number. Each example goes from the one node through its connector to the other, and follows
  the pattern along links that exist. A connector has no more examples than were asked for, and at
  least one if any were.
- **A fresh network.** If two networks have the same nodes, relations and links, `count_paths` and
  `blended_likeness` give the same answer in both, and `blended_peers` the same names and scores. A
  call that fails in one fails in the other. It doesn't matter how they were built or changed.
- **Links.** `set_link` and `remove_link` change that link and no other, and `link_count` reads it.
  They fail just when a name is unknown, and then change nothing. Apart from removals and merges, no
  other call changes a link, even if it fails. Every link joins known nodes of its relation's types.
- **Nodes.** `nodes` lists all of a type's names and no others, in order. `remove_node` removes that
  node and no other, and leaves the relations, and the links between the remaining nodes, as they
  were. It fails just when the node is unknown, and then changes nothing.
- **Merges.** A merge that succeeds removes just the listed nodes, other than the kept one, and
  gives their links to the kept node. No link's count goes down, and a link that touches none of the
  merged nodes doesn't change. A merge that adds counts leaves each relation's total as it was. An
  unknown node is refused before any overflow, and a merge that fails changes nothing.
- **The cache.** The cache never holds more counts than `cache_limit`, including those that it
  keeps for busy peers. The limit doesn't cover the own counts that are kept for nodes, the
  record of which links have changed, or the memory that a query uses while it runs.
- **Patterns.** Every pattern's node types connect. `Pattern.of` accepts a list of steps just when
  it isn't empty, its types connect, and its second half retraces its first. So an odd number of
  steps is refused. A pattern made from node types visits just those.
- **Blends.** `Blend.of` accepts a list just when all its patterns compare the same type of node,
  and its weights are finite, none is negative and at least one is above 0.

The network's claims are in alike.stet, in words that src/network_specs.stet defines. Those that
compare two calls are in proved.stet.

## What's only tested
- **Examples.** A slow model that lists every path checks which examples are listed, their order,
  that there are as many as were asked for, and each one's own `paths`. It's compared with the
  package on random networks of 4 and of 14 names for each type, whose links change.
- **Lists and merges.** The same model checks what `links` lists, that `nodes` repeats no name, and
  exactly which links and counts the kept node has after a merge. It checks that a merge of known
  nodes succeeds unless a sum is too large, and which node or link a refused merge names.
- **Blends.** Tests check that a pair's score is, to the last bit, the one from a blend of just its
  remaining patterns, that a node has no peers if no pattern remains, and which blends are equal.
- **Changed networks.** Tests check which nodes an overflow names, and that a changed network names
  the same ones as a fresh network, and lists the same evidence, even for a busy peer.
- **Defaults and refusals.** Example tests cover the default limit and detail, when
  `pattern(node_types)` is accepted, which error a refusal gives, and the messages.
- **Speed and memory.** The scripts in test/ limit the time for hubs in every position, long
  patterns, whole rankings, busy peers, removals and merges. They check that the cache speeds up a
  run of searches, and limit the memory while a million papers come and go. Example tests cover what
  a change drops from the cache, and the limit on the memory that a search uses for hubs.
- **Callers.** slow/callers.sh checks that a separate project can prove and release with each of the
  examples above, with each call alone and with them all, and that the examples print what they say.

## What's checked at run time
The proofs are about calls that return, and don't rule out a panic. Indexes, sums and conversions
that aren't proved safe are checked as they run, and so is a link count's being at least 0.
