# Notes

## Open questions
- **Should a pattern with an odd number of steps count as symmetric?** That needs a relation without
  a direction in its middle, and PathSim can then pass 1 or divide by 0. So every relation has a
  direction, and a pattern goes out and comes back the same way.
- **How alike are two nodes that have no paths at all?** PathSim gives 0/0. Here it's 0, even for a
  node and itself, so that nodes without links don't look like perfect matches.

## Rules that must always hold
1. A path count that I'm given is exact.
2. I'm told of an overflow when a count that I need is too large, and only then.
3. Ann is as much like Bo as Bo is like Ann.
4. A pattern is refused if its node types don't connect, or if it isn't symmetric.
5. After a link changes, I get what a network built from scratch would give me.
6. A score is between 0 and 1, and no peer that's left out scores higher than one that's listed.
7. The evidence is real: each example path follows the pattern along links that exist.
