// Checks that a hub doesn't make a query's work grow with the square of its links.

import alike { Network, Pattern }
import tasks

// Each case takes a tenth of this or less, and many times more if its work is quadratic. It's CPU
// time, so a busy machine doesn't use it up.
const time_limit = 4s

// Runs a case, and prints its title if it takes too long.
fn is_quick<E: Copy>(title: Str, work: fn() fails E) -> Bool fails E {
  tasks.isolated(
    limits: tasks.Limits { cpu: :total(time_limit) },
    () => work(),
  ) catch tasks.StopReport(report) {
    Console.print("{title}: {report}")
    return false
  }

  true
}

const paper_count = 60_000

// Two venues with half of the papers each, all on one topic, and the pattern that goes from a venue
// through that topic to every paper.
fn one_topic() -> (Network, Pattern) {
  var network = Network()
  appears_in = network.add_relation("appears in", "paper", "venue")
  is_about = network.add_relation("is about", "paper", "topic")
  for venue in ["0", "1"] { network.add_node("venue", venue) }
  network.add_node("topic", "graphs")
  for paper in 0..paper_count {
    network.add_node("paper", "{paper}")
    network.set_link(appears_in, "{paper}", "{paper % 2}")
    network.set_link(is_about, "{paper}", "graphs")
  }

  pattern = network.pattern(["venue", "paper", "topic", "paper", "topic", "paper", "venue"])
  (network, pattern)
}

fn find_a_peer_through_every_paper() {
  var (network, pattern) = one_topic()
  found = network.peers(pattern, "0").map(peer => (peer.name, peer.evidence[0].overlap.shared))
  if found != [("1", paper_count.pow(3) / 4)] { panic("the venue's peers are wrong") }
}

fn main() -> u8 {
  results = [is_quick("a peer through every paper", () => find_a_peer_through_every_paper())]
  if results.has(false) { 1 } else { 0 }
}
