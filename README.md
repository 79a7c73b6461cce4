# alike

A Stet package that finds items that play similar roles in a typed network. Two authors can resemble
each other by publishing in the same venues, without ever working together. You supply nodes, links
and a symmetric pattern to follow, such as author, paper, venue and back. It counts the paths that
match, and scores each pair by PathSim:

    likeness(a, b) = 2 × paths(a, b) / (paths(a, a) + paths(b, b))

## Using it
Add this folder to your project with `stet add FOLDER local/alike`. Your first `stet prove` or
`stet release` takes a minute or two, since it proves some of this package's claims again.

```stet
import local/alike { Network }

fn main() {
  var network = Network()
  writes = network.add_relation("writes", "author", "paper")
  appears_in = network.add_relation("appears in", "paper", "venue")
  network.add_node("venue", "VLDB")
  for (author, paper) in [("Ann", "p1"), ("Ann", "p2"), ("Bo", "p3")] {
    network.add_node("author", author)
    network.add_node("paper", paper)
    network.set_link(writes, author, paper)
    network.set_link(appears_in, paper, "VLDB")
  }

  by_venue = network.pattern(["author", "paper", "venue", "paper", "author"])
  for peer in network.peers(by_venue, "Ann") {
    Console.print("{peer.name} {peer.score}")  // Bo 0.8
    for connector in peer.evidence[0].connectors {
      Console.print("{connector.node}: {connector.paths} paths")  // venue VLDB: 2 paths
      Console.print("{connector.examples[0]}")  // Ann - p1 - VLDB - p3 - Bo
    }
  }
}
```

demo/main.stet goes on to blend two patterns and change a link.

| Call | What it does |
|-|-|
| `add_node(type, name)` | Adds a node. Nodes of different types may share a name. |
| `remove_node(type, name)` | Removes a node and its links. |
| `merge_nodes(type, keep, others, combine = :add)` | Moves the others' links to the kept node, and removes them. Links that then have the same relation and ends have their counts added, or with `:largest` keep the largest. To rename a node, add the new name and merge the old one into it. |
| `nodes(type)` | Lists the names of a type's nodes, in the order of their bytes. |
| `add_relation(name, from, to)` | Adds a kind of link between two node types, and returns it. `relations()` lists them. |
| `set_link(relation, from, to, count = 1)` | Sets the number of parallel links between two nodes. There are also `remove_link` and `link_count`. |
| `links(type, name)` | Lists a node's links, outward and inward, each with its `relation`, `from`, `to` and `count`. They go by the relation's name, then by `from` and `to`. |
| `pattern(node_types)` | Makes a pattern, if just one step leads from each type to the next. |
| `Pattern.of([cites.forward(), cites.backward()])` | Makes a pattern from its steps. `Pattern.round_trip` takes only the way out. |
| `Blend.of([(by_paper, 0.8), (by_venue, 0.2)])` | Makes a weighted mean of patterns. Only the ratios matter. |
| `peers(pattern, name, limit = 10, detail)` | Lists the most similar nodes, with evidence. `blended_peers` takes a blend. |
| `likeness(pattern, a, b)` | Scores one pair, from 0 to 1. `blended_likeness` takes a blend. |
| `explain(pattern, a, b, detail)` | Gives one pair's evidence: its counts, its connectors, and example paths through each. |
| `count_paths(pattern, a, b)` | Counts paths exactly. `overlap` gives all three counts of the formula. |

Missing data doesn't drag a blend down. If either node of a pair has no paths of its own by a
pattern, as when an author's papers have no terms, the pair's score is the weighted mean of the other
patterns, or 0 if none remains. A pattern by which both have paths, but share none, counts as 0. A
peer has evidence even for a pattern that was left out, where `own` or `peer_own` is then 0.

**Peers with missing data can outrank those with full records,** since a pattern that would have
lowered their score doesn't count. In one equal blend of venues and terms, the 7% of authors without
terms took 52% of the top-ten places of the others. Such a peer has evidence whose `peer_own` is 0
though its `own` isn't. (Where `own` is 0, the pattern is left out for every peer alike.) To drop
them, filter the whole ranking, since filtering a top ten would leave it short:

    ranked = network.blended_peers(blend, "Ann", Size.max_items(), alike.Detail { connectors: 0 })
    full = ranked.filter(peer => {
      peer.evidence.all(each => each.overlap.own == 0 or each.overlap.peer_own > 0)
    })

    top_ten = full.first_items(10)

`explain` then gives the connectors of those that you keep.

**A pattern that's left out still takes time, and can still overflow.** Its paths are counted for
the node and every candidate, even if it's left out of all their scores. So a slow pattern makes the
whole blend slow, and a count by it that's too large fails the call with `Overflow`. To skip a
pattern altogether, give it a weight of 0.

A *connector* is a node in the middle of the pattern, such as a venue. The default detail is
`Detail { connectors: 3, examples: 1 }`, and `examples` is for each connector.

A call fails with `NameError` for an unknown node or relation, `PatternError` or `BlendError` for a
pattern or blend that's refused, and `Overflow` if a count that it needs is above 2^63 - 1. A merge
fails with `LinkOverflow` if it would add a link's count up to more than that, and names the link.

## Speed
Rows of the sparse products are worked out when they're first needed, and cached, so queries need a
`var` network. A change to a link drops only the rows that can reach it. But once finding those
would have cost more than working out a pattern's rows did, it drops them all.
`Network(cache_limit: n)` bounds the counts in cached rows, and what's kept for busy peers (20
million in all by default). Each node's own count is kept as well, at about 40 bytes for each
pattern, and that limit doesn't cover it. No other count is kept from one query to the next, and
`clear_cache()` frees them all.

A pattern is named here by its way out. Unless they say otherwise, the times are for the 60,000
papers of test/papers.stet. They come from machines whose speeds differ about twofold.

`links`, `remove_node` and `merge_nodes` take time in line with those nodes' own links. A thousand
merges and a thousand removals take about 25 ms in all, and the cache sees them as changes to those
links. A new node takes a removed one's place, so memory goes by the most nodes that there have been
at once, and not by how many have come and gone. `nodes` looks through the nodes of every type.

Searches share the way back from their middle nodes. A hundred authors' peers take about 0.8 s by
author-paper-term and 0.3 s by author-paper-venue, and 0.6 s and 0.2 s the second time. If there are
many middle nodes, and they have few links or their ways back run together, each search follows
them afresh, as by author-paper-author-paper (25 ms each).

A search counts each candidate's own paths the first time that it meets them, and again after a
change that they can reach. It follows the paths beyond a *hub* just once for all the candidates. A
hub is a node on the way out with at least 16 links onward, which many paths come to. What the hubs
have in common goes in a table, which lasts for that search only, and takes no more hubs once it has
20 million counts (about 700 MB). So these take as long after a new paper as at first:

| Way out | One search |
|-|-|
| author-paper-venue-paper-author | 0.3 s |
| paper-term-paper-venue | 0.3 s |
| author-paper-term-paper-author | 1.5 s |
| author-paper-venue-paper-author-paper | 3.5 s |

Two kinds of search are still quadratic, or worse:
- **The paths spread widely without hubs.** Each candidate's are then followed separately.
  paper-author-paper-author-paper takes 5 s at first, and 0.2 s after a new paper.
- **There are many hubs, and each reaches much of the same wide middle.** The table costs the square
  of the number of hubs for each middle node, and nodes that it has no room for are followed for
  each candidate. Through hundreds of terms, paper-term-paper-term-paper takes 8 s, and
  paper-term-paper-author-paper takes 27 s, both at first and after a new paper.
  paper-author-paper-term-paper takes about a minute at first.

### Long lists
With `Detail { connectors: 0 }`, a whole ranking takes about as long as its top ten, by a pattern or
a blend. **Connectors cost time for each listed peer,** even without examples, since finding them
follows that peer's paths to the middle. These are from a1000 or p1000, with an empty cache:

| Way out | Peers | Top ten | All, with no connectors | With the default connectors |
|-|-|-|-|-|
| author-paper-venue-paper-author | 17,988 | 0.6 s | 0.6 s | 10 s for 1,000, and 120 s for all |
| author-paper-term-paper-author | 17,988 | 3 s | 3 s | 46 s for 1,000 |
| paper-term-paper | 59,999 | 0.8 s | 0.8 s | 2.5 s for 1,000, and 160 s for all |

### Busy peers
A bot, or an author named "Anonymous", can be a peer of everyone. Its paths are followed once and
cached, so a pair's evidence takes time in line with the paths of its quieter node. In
test/busy_peers.stet, 100,000 users share 50,000 repos with a bot. Listing everyone's peers takes
0.8 s by user-repo and 1.5 s by user-repo-team, and explaining each with the bot about 0.6 s.

The cache needs room for about three counts for each node that the bot's way out reaches, and a change
that those paths can reach has them followed again. A way out that goes on *through* the bot, such
as user-repo-user-repo, makes every user as busy as it is.

### A million papers
**Those times don't grow in line with the network.** These are for a million papers that are drawn in
the same way, with 333,333 authors, 2,500 venues and 50,000 terms. Each search is for the top ten of
a1000 or p1000, from an empty cache and then again. slow/million_papers.stet times any way out.

| Kind of pattern | Way out | First search | Again |
|-|-|-|-|
| Stays quick: one step, or two without hubs | author-paper, paper-author, paper-venue | under 1 ms | under 1 ms |
| | paper-term | 80 ms | 13 ms |
| | paper-author-paper | 15 ms | under 1 ms |
| | author-paper-author | 70 ms | 1 ms |
| Stays quick: every path goes through one hub | paper-venue-paper | 1 ms | under 1 ms |
| Seconds: ends at hubs, so has very many candidates | author-paper-venue | 1.1 s | 40 ms |
| | author-paper-term | 5 s | 0.5 s |
| Slow: spreads again after thousands of hubs | author-paper-venue-paper | 7 s | 0.1 s |
| | author-paper-venue-paper-author | 20 s | 3 s |
| | paper-term-paper | 120 s | 1.3 s |
| | paper-term-paper-venue | 160 s | 3 s |
| | author-paper-term-paper-author | stopped after 3 minutes | |
| | paper-author-paper-term-paper | stopped after 3 minutes | |
| Slow: spreads widely without hubs | author-paper-author-paper | 8 s | 0.1 s |
| | paper-author-paper-author-paper | 170 s | 0.4 s |

So at this size, keep to ways out of one or two steps, and end them at the first venue or term. A
search from another node is only as quick as "Again" once its candidates' own paths have been
counted. test/large.stet has another million papers, without terms, which load in about 6 s and
1.1 GB. Its first hundred searches by author-paper-venue average 25 ms, and then 8 ms.

## What's proved
These hold for every network, whatever was cached or changed before. They don't rule out a slow call
or a panic.

- **Counts.** `count_paths` and `overlap` give the exact number of paths along the links as they are
  now.
- **Overflows.** A query whose names are all known fails just when a count that it needs is too
  large, and then reports an overflow. A score needs the pair's shared count and each node's own, by
  every pattern of a blend, even one that's left out of the score. A search needs those for the node
  itself, and for every node that shares a path with it, listed or not.
- **Scores.** `likeness` is PathSim of those exact counts, to within 2 parts in 10^15, and is 0 just
  when no path is shared. Every score that a network gives is from 0 to 1.
- **Blended scores.** `blended_likeness` leaves out each pattern by which either node has no paths.
  It's the weighted mean of the rest, worked out in floating point, or 0 if none remains. Nodes that
  match perfectly by each remaining pattern score exactly 1.
- **Both directions.** `count_paths`, `likeness` and `blended_likeness` give the same in both
  directions, to the last bit, or fail in both.
- **Peers.** `peers` and `blended_peers` list the best of the other nodes that share a path, or all
  of them if `limit` allows. Each is listed once, with the score that the pair would get by itself.
  The highest score comes first, and equal scores go by the bytes of the names.
- **Evidence.** From `explain`, and for each pattern of each peer, the counts are exact. The
  connectors are the busiest, in order and as many as were asked for, each with its exact number of
  paths. Each example goes from the one node through its connector to the other, and follows the
  pattern along links that exist. A connector has no more examples than were asked for, and at least
  one if any were.
- **A fresh network.** If two networks have the same nodes, relations and links, `count_paths` and
  `blended_likeness` give the same answer in both, and `blended_peers` the same names and scores. A
  call that fails in one fails in the other. It doesn't matter how they were built or changed.
- **Links.** `set_link` and `remove_link` change that link and no other, and `link_count` reads it.
  They fail just when a name is unknown, and then change nothing. Apart from removals and merges, no
  other call changes a link, even if it fails. Every link joins known nodes of its relation's types.
- **Nodes.** `nodes` lists all of a type's names and no others, in order. `remove_node` removes that
  node and no other, and leaves the relations, and the links between the remaining nodes, as they
  were. It fails just when the node is unknown, and then changes nothing.
- **Merges.** A merge that succeeds removes just the listed nodes, other than the kept one, and
  gives their links to the kept node. No link's count goes down, and a link that touches none of the
  merged nodes doesn't change. A merge that adds counts leaves each relation's total as it was. An
  unknown node is refused before any overflow, and a merge that fails changes nothing.
- **The cache.** The cached rows, and what's kept for busy peers, never hold more counts than
  `cache_limit` between them. The limit doesn't cover the own counts that are kept for nodes, the
  record of which links have changed, or the memory that a query uses while it runs.
- **Patterns.** Every pattern's node types connect. `Pattern.of` accepts a list of steps just when
  it isn't empty, its types connect, and its second half retraces its first. So an odd number of
  steps is refused. A pattern made from node types visits just those.
- **Blends.** `Blend.of` accepts a list just when all its patterns compare the same type of node,
  and its weights are finite, none is negative and at least one is above 0.

The network's claims are in alike.stet, and those that compare two calls are in proved.stet.

## What's only tested
- Which examples are listed, their order, that there are as many as were asked for, and each one's
  own `paths`. These are compared with a model that lists every path, on random networks of 4 and of
  14 names for each type, whose links change.
- What `links` lists, and that `nodes` repeats no name. Exactly which links the kept node has after
  a merge, and their counts. That a merge of known nodes succeeds unless a sum is too large, and
  which node or link a refused merge names. These are compared with the same model.
- That a pair's score is, to the last bit, the one from a blend of just its remaining patterns. That
  a node has no peers if no pattern remains, and which blends are equal.
- Which nodes an overflow names. That a changed network names the same ones as a fresh network, and
  lists the same evidence, even for a busy peer.
- The default limit and detail, when `pattern(node_types)` is accepted, which `NameError`,
  `PatternError` or `BlendError` a refusal gives, and the messages. These have example tests.
- Which rows a change drops from the cache, and speed. test/hubs.stet puts a limit on the time for
  networks with hubs in every position, and test/long_patterns.stet on searches by long patterns.
  test/repeats.stet checks that the cache speeds up a run of searches. The limit on the table of
  hubs has an example test. test/cleaning.stet limits the time for removals and merges, and
  test/rolling_window.stet the memory while a million papers come and go. test/long_lists.stet
  limits the time for whole rankings, and test/busy_peers.stet and test/busy_shapes.stet for busy
  peers.
- That a separate project can prove and release, with the example above, with each call alone and
  with them all. slow/callers.sh checks that. It takes minutes at first, so `stet test` doesn't run
  it. Run it after any change to the package's code or proofs.

## What's checked at run time
The proofs are about calls that return, and don't rule out a panic. Indexes, sums and conversions
that aren't proved safe are checked as they run, and so is a link count's being at least 0.
