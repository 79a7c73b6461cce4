# Reviews

## 2027-01-08, at 8a6abc2
One bug, of speed. No wrong answer, lost link or panic was found.

### What was tried
- The README's example, from a new project that adds the package.
- 1,500 random networks against a separate model in Python, with about 40,000 queries among link
  changes, removals and merges. Counts, scores, peers, evidence, lists and refusals all agreed,
  except that the nodes that a query's overflow names weren't compared. They had many ties, missing
  data, self links, over 16 relations, empty and non-ASCII names, link counts up to 2^63 - 1,
  weights from 5e-324 to 1.7e308, limits from 0 to 2^56, and cache limits from 0 to the default.
- On `bibliography()` of test/papers.stet: changing just `limit`, blends where papers lack terms,
  removing the busiest term, merging every author one at a time, and removing every paper with a
  query after each.

### Bug: a long list of peers takes minutes, even with no connectors or examples
**Input.** On `bibliography()`, with an empty cache and a program from `stet build`:

    pattern = round_trip(network, "author-paper-venue-paper-author")
    network.peers(pattern, "a1000", limit: 100_000, detail: Detail { connectors: 0, examples: 0 })

**Right answer.** The whole ranking, of 17,988 peers, in a second or so. A search with a limit of 10
already has to score every candidate from its three counts, and takes 0.4 s. This call asks for
nothing but those scores and counts. Anyone who exports a ranking, or keeps the peers above some
score, makes it. README.md gives 0.3 s for a search by this pattern, and says nothing of `limit`
among the kinds of search that are still slow.

**What it did.** It took 112 s. The time grows with the number of peers that are listed:

| Way out, and node | Limit 10 | Limit 1,000 | Limit 100,000 |
|-|-|-|-|
| author-paper-venue-paper-author, a1000 | 0.4 s | 11 s | 112 s |
| author-paper-term-paper-author, a1000 | 2.3 s | 59 s | stopped after 8 minutes |
| paper-term-paper, p1000 | 0.4 s | 1.8 s | 88 s |
| author-paper-term, a1000, for comparison | 0.2 s | 0.2 s | 0.4 s |

### For the owner to decide
These follow NOTES.md or README.md, but could hurt a user.

1. **Peers with missing data crowd out those with full records.** This is the open question in
   NOTES.md. Take the terms off p0 to p17999 of `bibliography()`, and blend venues and terms
   equally. Just 4% of the authors with papers then have no terms (785 of 17,989). But in the top
   tens of 173 authors who do have terms (those among a0, a100, a200 and so on), they take 28% of
   the places (480 of 1,730). Only the evidence shows that their scores rest on venues alone.
2. **A pattern that's left out of a score can still make a search slow, or fail it.** In that
   network p1000 has no terms. Its peers by paper-venue take under 1 ms. Blended with
   paper-term-paper-author-paper, which is left out of every one of its scores, they take 7 s. An
   overflow by such a pattern also fails the search, as tests/missing_data.tests shows.
3. **Some long patterns are slow at any limit,** as README.md says. One search from p1000 by
   paper-term-paper-author-paper took 26 s.
