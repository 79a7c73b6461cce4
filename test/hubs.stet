// Checks that a hub's links aren't followed again for each middle node, candidate or change.

import alike { Detail, Network, Pattern }
import ./layers { Group, Layered, every_shape }
import ./timing { Cases }

// The slowest case takes about half a second, and many times that if it repeats its work. It's CPU
// time, so a loaded machine doesn't use it up.
const time_limit = 4s

const paper_count = 60_000

// Two venues with half of the papers each, all on one topic, and the pattern that goes from a venue
// through that topic to every paper.
fn one_topic() -> (Network, Pattern) {
  var network = Network()
  appears_in = network.add_relation("appears in", "paper", "venue")
  is_about = network.add_relation("is about", "paper", "topic")
  for venue in ["0", "1"] { network.add_node("venue", venue) }
  network.add_node("topic", "graphs")
  for paper in 0..paper_count {
    network.add_node("paper", "{paper}")
    network.set_link(appears_in, "{paper}", "{paper % 2}")
    network.set_link(is_about, "{paper}", "graphs")
  }

  pattern = network.pattern(["venue", "paper", "topic", "paper", "topic", "paper", "venue"])
  (network, pattern)
}

fn find_a_peer_through_every_paper() {
  var (network, pattern) = one_topic()
  found = network.peers(pattern, "0").map(peer => (peer.name, peer.evidence[0].overlap.shared))
  if found != [("1", paper_count.pow(3) / 4)] { panic("the venue's peers are wrong") }
}

fn list_every_paper_as_a_connector() {
  var (network, pattern) = one_topic()
  connectors = network.explain(pattern, "0", "1", Detail { connectors: paper_count }).connectors
  last = "{connectors[paper_count - 1].examples[0]}"
  if last != "0 - 0 - graphs - 9999 - graphs - 1 - 1" { panic("the last example is {last}") }
}

// Each paper has one path to the publisher, so a count between two takes no time, but a change to
// the publisher's link affects them all.
fn count_two_papers_after_each_change() {
  var (network, _) = one_topic()
  publishes = network.add_relation("publishes", "publisher", "venue")
  network.add_node("publisher", "ACM")
  pattern = network.pattern(["paper", "venue", "publisher", "venue", "paper"])
  for count in 1..=50_000 {
    network.set_link(publishes, "ACM", "0", count)
    if network.count_paths(pattern, "0", "2") != count * count { panic("a count is wrong") }
  }
}

// Paths go by reading list and topic to every paper, but they don't all meet the same hubs, or meet
// them at the same step. `lists_of` gives each paper's lists.
fn search_by_lists(lists_of: fn(Int) -> List<Text>) {
  var (network, _) = one_topic()
  listed_in = network.add_relation("listed in", "paper", "list")
  for paper in 0..paper_count {
    for list in lists_of(paper) {
      network.add_node("list", list)
      network.set_link(listed_in, "{paper}", list)
    }
  }

  pattern =
    network.pattern(["paper", "list", "paper", "topic", "paper", "topic", "paper", "list", "paper"])
  if network.peers(pattern, "0")[0].score != 1.0 { panic("some paper is just like the first") }
}

const wide = 30_000

// The first layer also has a twin of its node 0, and a loner without links.
fn with_twin_and_loner(sizes: [Int]) -> Layered {
  var layered = Layered(sizes.size - 1)
  layered.add(sizes.map(size => Group { size }))
  for name in ["twin", "loner"] { layered.network.add_node("0", name) }
  for link in layered.network.links("0", "0") {
    layered.network.set_link(link.relation, "twin", link.to)
  }

  layered
}

// A hub makes all of a wide first layer alike. Otherwise a node's only peer is its twin.
fn search(take layered: Layered, sizes: [Int]) {
  expected = if sizes[0] == wide and sizes.has(1) {
    "1 10 100 1000 10000 10001 10002 10003 10004 10005"
  } else {
    "twin"
  }

  peers = layered.network.peers(layered.pattern, "0")
  found = peers.map(peer => peer.name).join(" ")
  if found != expected or peers.any(peer => peer.score != 1.0) { panic("{found} are wrong") }
}

fn list_connectors(take layered: Layered) {
  evidence =
    layered.network.explain(layered.pattern, "0", "twin", Detail { connectors: wide, examples: 2 })
  paths = evidence.connectors.sum(connector => connector.paths)
  if paths != evidence.overlap.shared { panic("the connectors should carry every shared path") }
}

// Queries that have nothing to count stay quick, whatever is cached and whichever link changes.
fn change_links(take layered: Layered) {
  _ = layered.network.likeness(layered.pattern, "0", "twin")
  one_step = Pattern.round_trip([layered.relations[0].forward()])
  for pattern in [one_step, layered.pattern] {
    for relation in layered.relations {
      for change in 0..5_000 {
        layered.network.set_link(relation, "0", "0", change % 2)
        if layered.network.count_paths(pattern, "loner", "loner") != 0 {
          panic("a loner has no paths")
        }
      }
    }
  }

  if layered.network.likeness(layered.pattern, "0", "twin") != 1.0 {
    panic("the links are as they were")
  }
}

fn main() -> u8 {
  var cases = Cases()
  cases.run("a peer through every paper", time_limit, () => find_a_peer_through_every_paper())
  cases.run("every paper as a connector", time_limit, () => list_every_paper_as_a_connector())
  cases.run("a count after each change", time_limit, () => count_two_papers_after_each_change())
  cases.run("a long list for half of the papers", time_limit, () => {
    search_by_lists(paper => [if paper % 2 == 0 { "long" } else { "{paper}" }])
  })

  cases.run("a long list beside short ones", time_limit, () => {
    search_by_lists(paper => ["long", "{paper}", "pair {paper / 2}"])
  })

  cases.run("a long list after many others", time_limit, () => {
    search_by_lists(paper => [if paper < paper_count / 2 { "{paper / 16}" } else { "long" }])
  })

  // These are all the ways out of up to four steps whose layers are each a lone hub or wide.
  for sizes in [2, 3, 4, 5].flat_map(layers => every_shape(layers, wide)) {
    layered = with_twin_and_loner(sizes)
    cases.run("evidence in {sizes}", time_limit, () => list_connectors(layered))
    cases.run("changes in {sizes}", time_limit, () => change_links(layered))
    cases.run("a search in {sizes}", time_limit, () => search(layered, sizes))
  }

  cases.exit_code()
}
