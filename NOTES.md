# Notes

## Open questions
- **Should a pattern with an odd number of steps count as symmetric?** That needs a relation without
  a direction in its middle, and PathSim can then pass 1 or divide by 0. So every relation has a
  direction, and a pattern goes out and comes back the same way.
- **How alike are two nodes that have no paths at all?** PathSim gives 0/0. Here it's 0, even for a
  node and itself, so that nodes without links don't look like perfect matches.
- **Should one candidate's overflow fail a whole search?** It does, even if that candidate could
  never make the list, so one huge hub fails the search of every node that shares a path with it.
  The alternative is to list the others, and say who couldn't be scored.
- **May a search skip candidates that can't make the list?** It scores them all, which is quadratic
  on some long patterns (README.md, Speed). Skipping those that a bound rules out could be faster,
  but their overflows would then go unreported.
- **Should `cache_limit` cover the nodes' own counts?** It doesn't, so searches by 50 patterns over
  300,000 nodes keep 600 MB even at a limit of 0. Covering them would make later searches slower.

## Rules that must always hold
1. A path count that I'm given is exact.
2. I'm told of an overflow when a count that I need is too large, and only then.
3. Ann is as much like Bo as Bo is like Ann.
4. A pattern is refused if its node types don't connect, or if it isn't symmetric.
5. After a link changes, I get what a network built from scratch would give me.
6. A score is between 0 and 1, and no peer that's left out scores higher than one that's listed.
7. The evidence is real: each example path follows the pattern along links that exist.
8. Asking a question never changes my nodes or links.
9. The cached rows never hold more counts than the limit that I gave.

## Other rules
- A path may revisit a node or a link, as in Ann - p1 - VLDB - p1 - Cy.
- A node has to be added before it's linked, so that a misspelled name is refused. Nodes and
  relations can't be removed, only their links.
- Adding a node or a relation again does nothing, but a relation's name can't be reused for other
  node types. Removing a link that isn't there does nothing. A negative link count is a panic.
- A node isn't its own peer, and nor is a node that shares no path with it.
- Peers are ordered by the floating-point score that they're given, and then by the bytes of their
  names. Connectors go by their number of paths, and then by name. Examples go by the names along
  them, read outward from the connector: first toward the node that was asked about, and then toward
  its peer. No order depends on when something was added.
- A score needs all three of its counts to fit, even where the shared one is 0. A search for peers
  needs that of every candidate, by every pattern of the blend, and not just of those that it lists.
  It needs the node's own count even if there are no candidates.
- A pattern whose weight is 0 is left out of its blend, so it gives no peers, evidence or overflow.
  Any weight above 0 stays in, even one so much smaller than another that its peers score 0.
- A pattern belongs to no network, and works in any that has its relations.
