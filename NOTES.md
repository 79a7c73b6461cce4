# Notes

## Rules that must always hold
1. A path count that I'm given is exact.
2. I'm told of an overflow when a count that I need is too large, and only then.
3. Ann is as much like Bo as Bo is like Ann.
4. A pattern is refused if its node types don't connect, or if it isn't symmetric.
5. After a link changes, or nodes are removed or merged, I get what a network built from scratch with
   the remaining nodes and links would give me.
6. A score is between 0 and 1, and no peer that's left out scores higher than one that's listed.
7. The evidence is real: each example path follows the pattern along links that exist.
8. Asking a question never changes my nodes or links.
9. The cache never holds more counts than the limit that I gave. That leaves out each node's own
   count, and covers any other count that's kept from one query to the next.
10. The limit never changes an answer.
11. A merge that adds counts loses no link and invents none: each relation's total stays the same.
12. A removal or a merge that fails changes nothing.
13. A listed peer's score is the one that the pair gets by itself.
14. Two nodes that each have paths by every pattern of a blend get the weighted mean of them all.
15. A program that adds this package can be proved and released, whichever calls it makes.

## Other rules
- A pattern with an odd number of steps is refused. Every relation has a direction, and a pattern
  goes out and comes back the same way.
- A node without paths scores 0, even with itself.
- A path may revisit a node or a link, as in Ann - p1 - VLDB - p1 - Cy.
- A node has to be added before it's linked, so that a misspelled name is refused. Relations
  can't be removed, only their links.
- Adding a node or a relation again does nothing, but a relation's name can't be reused for other
  node types. Removing a link that isn't there does nothing. A negative link count is a panic.
- A node isn't its own peer, and nor is a node that shares no path with it.
- Peers are ordered by the floating-point score that they're given, and then by the bytes of their
  names. Connectors go by their number of paths, and then by name. Examples go by the names along
  them, read outward from the connector: first toward the node that was asked about, and then toward
  its peer. No order depends on when something was added.
- A score needs all three of its counts to fit, even where the shared one is 0. A search for peers
  needs that of every candidate, by every pattern of the blend, so one candidate's overflow fails
  the whole search, even if it couldn't make the list. It needs the node's own count even if there
  are no candidates. This goes for a pattern that's left out of a pair's score too, whose counts
  decide that and are still the pair's evidence.
- A search may skip any work, so long as it gives the same list as one that scores every candidate,
  and fails just when that one does.
- A pattern whose weight is 0 is left out of its blend, so it gives no peers, evidence or overflow.
  Any weight above 0 stays in, even one so much smaller than another that its peers score 0.
- A pair's blended score leaves out each pattern by which either node has no paths of its own. It's
  what a blend of just the remaining patterns would give, to the last bit, however large the other
  weights are. If no pattern remains, it's 0.
- A pattern that's left out of a pair's score is still refused if the network lacks its relations.
- A pattern belongs to no network, and works in any that has its relations.
- A type's nodes are listed by the bytes of their names. A type that was never used has none.
- A node's links, outward and inward, are listed by the bytes of the relation's name, then the from
  name, then the to name. None has a count of 0, and a link from the node to itself is listed once.
- A removed node takes its links with it, and its name is then unknown, even to a second removal. If
  it's added again, it has no links. A type may be left without nodes.
- A merge moves the other nodes' links to the kept node, which has to exist, and removes those nodes.
  Links among the merged nodes become links from the kept node to itself. Links that then have the
  same relation and ends are added up, or give way to the largest if I ask for that.
- A merge's list may be empty, repeat a name or have the kept name. Its order only decides which
  unknown node is named: the kept node if that's unknown, even with an empty list, and else the first.
- If all its nodes are known, a merge fails just when an added count would be above 2^63 - 1. It
  names the first such link, in the order that links are listed, with the ends that it would have had.
- Listing a node's links, removing and merging take time in line with those nodes' own links.
  Searches are then about as quick as if the same links had been changed by hand.
- Memory doesn't grow with the number of nodes that have come and gone, even with no search between.
