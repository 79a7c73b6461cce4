# Reviews

## 2027-01-08, at 8a6abc2
One bug, of speed. No wrong answer, lost link or panic was found.

### What was tried
- The README's example, from a new project that adds the package.
- 1,500 random networks against a separate model in Python, with about 40,000 queries among link
  changes, removals and merges. Counts, scores, peers, evidence, lists and refusals all agreed,
  except that the nodes that a query's overflow names weren't compared. They had many ties, missing
  data, self links, over 16 relations, empty and non-ASCII names, link counts up to 2^63 - 1,
  weights from 5e-324 to 1.7e308, limits from 0 to 2^56, and cache limits from 0 to the default.
- On `bibliography()` of test/papers.stet: changing just `limit`, blends where papers lack terms,
  removing the busiest term, merging every author one at a time, and removing every paper with a
  query after each.

### Bug: a long list of peers takes minutes, even with no connectors or examples
**Input.** On `bibliography()`, with an empty cache and a program from `stet build`:

    pattern = round_trip(network, "author-paper-venue-paper-author")
    network.peers(pattern, "a1000", limit: 100_000, detail: Detail { connectors: 0, examples: 0 })

**Right answer.** The whole ranking, of 17,988 peers, in a second or so. A search with a limit of 10
already has to score every candidate from its three counts, and takes 0.4 s. This call asks for
nothing but those scores and counts. Anyone who exports a ranking, or keeps the peers above some
score, makes it. README.md gives 0.3 s for a search by this pattern, and says nothing of `limit`
among the kinds of search that are still slow.

**What it did.** It took 112 s. The time grows with the number of peers that are listed:

| Way out, and node | Limit 10 | Limit 1,000 | Limit 100,000 |
|-|-|-|-|
| author-paper-venue-paper-author, a1000 | 0.4 s | 11 s | 112 s |
| author-paper-term-paper-author, a1000 | 2.3 s | 59 s | stopped after 8 minutes |
| paper-term-paper, p1000 | 0.4 s | 1.8 s | 88 s |
| author-paper-term, a1000, for comparison | 0.2 s | 0.2 s | 0.4 s |

### For the owner to decide
These follow NOTES.md or README.md, but could hurt a user.

1. **Peers with missing data crowd out those with full records.** This is the open question in
   NOTES.md. Take the terms off p0 to p17999 of `bibliography()`, and blend venues and terms
   equally. Just 4% of the authors with papers then have no terms (785 of 17,989). But in the top
   tens of 173 authors who do have terms (those among a0, a100, a200 and so on), they take 28% of
   the places (480 of 1,730). Only the evidence shows that their scores rest on venues alone.
2. **A pattern that's left out of a score can still make a search slow, or fail it.** In that
   network p1000 has no terms. Its peers by paper-venue take under 1 ms. Blended with
   paper-term-paper-author-paper, which is left out of every one of its scores, they take 7 s. An
   overflow by such a pattern also fails the search, as tests/missing_data.tests shows.
3. **Some long patterns are slow at any limit,** as README.md says. One search from p1000 by
   paper-term-paper-author-paper took 26 s.

## 2027-01-08, at d0036a0
Two new bugs: a program that searches for peers can't be released, and one busy peer makes many
searches slow. No wrong answer, lost link or panic was found. The code is as it was in the review
above, so that bug is still open.

### What was tried
- From a separate project: proving and releasing a caller of each kind of query, changing copies of
  a warm network in 200 tasks, returning one from `tasks.isolated`, merging a type's whole list of
  nodes, and forging a pattern, which the compiler refuses.
- 3,000 blended searches on 300 random networks of 60 names for each type, with hubs, each after a
  link change. Each gave the same peers and evidence, or the same overflow, as a fresh network built
  in the opposite order. In all 1,598 overflows, the pair that was named does have too many paths.
- All 72 ways out of up to four steps on `bibliography()`, cold and warm, from the busiest node and
  from another. Some of them again on 240,000 and a million papers, and one with small caches.
- Every node's peers in one run, a way out of 5,000 steps, and adding and removing nodes beside a
  hub of each size up to 140,000 links.

### Bug 1: a program that calls `peers` or `blended_peers` can't be released
**Input.** With stet 20270105-b000e3838, run `stet new DIR tool`, and there
`stet add FOLDER local/alike`. Replace the starter's source and tests with README.md's example, as
src/main.stet. Run `stet release`.

**Right answer.** A release. SPEC.md asks for "a package that other programs import", and this is
README.md's own example, which has no claims of its own.

**What it did.** `stet run` prints the right answer and `stet build` passes, but no release is built:

    release: FAILED: 2 claims aren't proved (deps/local.alike/src/catalog.stet:250,
    deps/local.alike/src/network_proofs.stet:70).

It couldn't prove `node_type.size <= 1 << 48` for the first, or `name.size <= 1 << 48` for the second,
both at catalog.stet:167. The caller's `stet prove` fails too, with or without `--thorough`.
- One call of `peers` or `blended_peers` is enough. With `count_paths`, `likeness`,
  `blended_likeness`, `explain`, `merge_nodes` or `remove_node` in its place, the release passes.
- It doesn't show in this project, where `stet prove --thorough`, `stet release` and
  `stet release demo/main.stet` all pass. So does the caller's `stet prove deps`, and its release
  still fails after that. The toolchain may therefore share the fault.

### Bug 2: listing everyone's peers is quadratic if one busy node is among them
**Input.** 100,000 users work in pairs on 50,000 repositories, and a bot commits to all of those.
The program is from `stet build`, with the default cache, limit and detail, and no link changes
between the searches.

    var network = Network()
    commits = network.add_relation("commits to", "user", "repo")
    network.add_node("user", "bot")
    for i in 0..100_000 {
      network.add_node("user", "u{i}")
      network.add_node("repo", "r{i / 2}")
      network.set_link(commits, "u{i}", "r{i / 2}")
      network.set_link(commits, "bot", "r{i / 2}")
    }

    pattern = network.pattern(["user", "repo", "user"])
    for i in 0..100_000 { _ = network.peers(pattern, "u{i}") }

**Right answer.** The same lists, in about a second. Each has just two peers, the partner and the
bot, with one connector and one path each. The same loop takes 0.2 s without the bot's links, and
0.2 s with them at `limit: 1`, which still scores the bot. `likeness` of every user with the bot
takes 0.1 s in all. The pattern is as short as any can be, and isn't of a kind that README.md calls
slow. A bot, or an author named "Anonymous", is common in real records.

**What it did.** The peers that I looked at were right, but it took 86 s. For 25,000 users it took
4 s, and for 50,000 it took 19 s. `Detail { connectors: 0, examples: 0 }` is no quicker, and
`explain` of each user with the bot is about as slow. Unlike the earlier review's bug, this has short
lists, a warm cache and evidence that's wanted, so try both inputs on any fix.

### For the owner to decide
**Patterns that README.md times at a second or so can take minutes on a million papers.** It says
that searches with many hubs are quadratic, but its examples of that are other patterns, and the
only time that it gives for a search at this size is 25 ms. These are first searches from a1000 or
p1000, in networks drawn as `bibliography()` is, with a million papers and 300,000 authors:

| Way out | On `bibliography()` | On a million papers |
|-|-|-|
| author-paper-venue-paper-author | 0.5 s | 10 s with 2,000 venues, and 69 s with 10,000 |
| paper-term-paper | 0.4 s | 45 s with 50,000 terms |
| author-paper-term-paper-author | 2 s | stopped after 8 minutes, with 3,000 terms or 50,000 |

The last row ran beside three other searches, on four cores. Also, paper-author-paper-term-paper
takes 28 s on `bibliography()` itself, and README.md doesn't list it among the slow ones.
