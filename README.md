# alike

A Stet package that finds items that play similar roles in a typed network. Two authors can resemble
each other by publishing in the same venues, without ever working together. You supply nodes, links
and a symmetric pattern to follow, such as author, paper, venue and back. It counts the paths that
match, and scores each pair by PathSim:

    likeness(a, b) = 2 × paths(a, b) / (paths(a, a) + paths(b, b))

## Using it
Add this folder to your project with `stet add FOLDER local/alike`.

```stet
import local/alike { Network }

fn main() {
  var network = Network()
  writes = network.add_relation("writes", "author", "paper")
  appears_in = network.add_relation("appears in", "paper", "venue")
  network.add_node("venue", "VLDB")
  for (author, paper) in [("Ann", "p1"), ("Ann", "p2"), ("Bo", "p3")] {
    network.add_node("author", author)
    network.add_node("paper", paper)
    network.set_link(writes, author, paper)
    network.set_link(appears_in, paper, "VLDB")
  }

  by_venue = network.pattern(["author", "paper", "venue", "paper", "author"])
  for peer in network.peers(by_venue, "Ann") {
    Console.print("{peer.name} {peer.score}")  // Bo 0.8
    for connector in peer.evidence[0].connectors {
      Console.print("{connector.node}: {connector.paths} paths")  // venue VLDB: 2 paths
      Console.print("{connector.examples[0]}")  // Ann - p1 - VLDB - p3 - Bo
    }
  }
}
```

demo/main.stet goes on to blend two patterns and change a link.

| Call | What it does |
|-|-|
| `add_node(type, name)` | Adds a node. Nodes of different types may share a name. |
| `add_relation(name, from, to)` | Adds a kind of link between two node types, and returns it. `relations()` lists them. |
| `set_link(relation, from, to, count = 1)` | Sets the number of parallel links between two nodes. There are also `remove_link` and `link_count`. |
| `pattern(node_types)` | Makes a pattern, if just one step leads from each type to the next. |
| `Pattern.of([cites.forward(), cites.backward()])` | Makes a pattern from its steps. `Pattern.round_trip` takes only the way out. |
| `Blend.of([(by_paper, 0.8), (by_venue, 0.2)])` | Makes a weighted mean of patterns. Only the ratios matter. |
| `peers(pattern, name, limit = 10, detail)` | Lists the most similar nodes, with evidence. `blended_peers` takes a blend. |
| `likeness(pattern, a, b)` | Scores one pair, from 0 to 1. `blended_likeness` takes a blend. |
| `explain(pattern, a, b, detail)` | Gives one pair's evidence: its counts, its connectors, and example paths through each. |
| `count_paths(pattern, a, b)` | Counts paths exactly. `overlap` gives all three counts of the formula. |

A *connector* is a node in the middle of the pattern, such as a venue. The default detail is
`Detail { connectors: 3, examples: 1 }`, and `examples` is for each connector.

A call fails with `NameError` for an unknown node or relation, `PatternError` or `BlendError` for a
pattern or blend that's refused, and `Overflow` if a count that it needs is above 2^63 - 1.

## Speed
Rows of the sparse products are worked out when they're first needed, and cached, so queries need a
`var` network. A change to a link drops only the rows that can reach it. `Network(cache_limit: n)`
bounds the counts in cached rows (20 million by default). Each node's own count is kept as well, for
each pattern, until `clear_cache()`.

test/large.stet loads a million papers, 300,000 authors and four million links in about 6 s and
1.1 GB. Finding an author's peers by venue then takes about 25 ms at first, and 8 ms once the cache
is warm, even after a new paper. The first query of a pattern counts each candidate's own paths, so
it's slow if the way out already reaches most of a large network.

## What's proved
- `count_paths` and `overlap` give the exact number of paths along the links as they are now,
  whatever was cached or changed before. They report an overflow exactly when a count that they'd
  return is too large.
- `count_paths` and `likeness` give the same in both directions, to the last bit, or fail in both.
  `likeness` is the score of those exact counts, and twice the shared paths never exceed the sum of
  the two nodes' own.
- `set_link` changes that link and no other, and changes nothing if it fails. Adding a node or a
  relation, or clearing the cache, changes no link.
- Every pattern's node types connect. `Pattern.of` accepts exactly the lists of steps that connect,
  are symmetric and aren't empty. A blend's patterns all compare one type of node.

## What's only tested
The score's floating-point formula and its range, blended scores, the choice and order of peers, and
the evidence are compared with a model that lists every path, on random networks whose links change.
A changed network's peers are also compared with a fresh one's. Making a pattern from node
types is tested by examples. Indexes and sums that aren't proved are checked at run time.
