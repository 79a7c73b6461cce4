# Notes

## Rules that must always hold
1. A path count that I'm given is exact. I'm told of an overflow when a count that I need is too
   large, and only then.
2. Ann is as much like Bo as Bo is like Ann.
3. A pattern is refused if its node types don't connect, or if it isn't symmetric.
4. After a link changes, or nodes are removed or merged, I get what a network built from scratch
   with the remaining nodes and links would give me, in whatever order they were added.
5. A score is between 0 and 1.
6. A search gives the list that scoring each candidate by itself would, and fails just when that
   would. So no peer that's left out scores higher than one that's listed.
7. A pair's blended score is the weighted mean of just those patterns by which both nodes have paths
   of their own, or 0 if there are none. The other weights don't change a bit of it.
8. The evidence is real: each example path follows the pattern along links that exist.
9. Asking a question never changes my nodes or links, and nor does a removal or a merge that fails.
10. The cache's limit never changes an answer, and is never exceeded. It covers every count that's
    kept from one query to the next, apart from each node's own.
11. A merge that adds counts loses no link and invents none: each relation's total stays the same.
12. A program that adds this package can be proved and released, whichever calls it makes.

## Other rules
- A node without paths scores 0, even with itself.
- A path may revisit a node or a link, as in Ann - p1 - VLDB - p1 - Cy.
- Adding a node or a relation again does nothing, but a relation's name can't be reused for other
  node types. Relations can't be removed, only their links.
- Removing a link that isn't there does nothing.
- A pattern belongs to no network, and works in any that has its relations. If the network lacks
  one, the pattern is refused, even where it would be left out of a pair's score.
- Any weight above 0 keeps its pattern in the blend, even one so much smaller than another that the
  pattern's peers score 0.
- Connectors with the same number of paths go by name. Examples go by the names along them, read
  outward from the connector: first toward the node that was asked about, and then toward its peer.
- A type may have no nodes, whether it was never used or they have all been removed.
- `links` lists a link from a node to itself once, and none whose count is 0.
- A merge turns the links among the merged nodes into links from the kept node to itself.
- A merge's list may be empty, repeat a name or have the kept name. Its order only decides which
  unknown node is named: the kept node if that's unknown, even with an empty list, and else the
  first.
- A merge that overflows names the first such link, in the order that links are listed, with the
  ends that it would have had.
