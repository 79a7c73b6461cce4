// Checks that a bot, which is a peer of every user, doesn't make their searches slow.

import alike { Evidence, Network, Relation }
import ./checks { check, ranking }
import ./timing { Cases }
import ./ways_out { round_trip }

const user_count = 100_000
const commits_to = Relation { name: "commits to", from: "user", to: "repo" }
const belongs_to = Relation { name: "belongs to", from: "repo", to: "team" }

// Each team has two repos, and each repo has two users and the bot.
fn commits(take network: Network = Network()) -> Network {
  for relation in [commits_to, belongs_to] {
    _ = network.add_relation(relation.name, relation.from, relation.to)
  }

  network.add_node("user", "bot")
  for number in 0..user_count {
    (user, repo, team) = ("u{number}", "r{number / 2}", "t{number / 4}")
    network.add_node("user", user)
    network.add_node("repo", repo)
    network.add_node("team", team)
    network.set_link(commits_to, user, repo)
    network.set_link(commits_to, "bot", repo)
    network.set_link(belongs_to, repo, team)
  }

  network
}

// Gives the shared paths, each node's own, and then the connectors with their paths and examples.
fn describe(evidence: Evidence) -> Text {
  counts = evidence.overlap
  connectors = evidence.connectors.map(each => {
    "{each.node.name} x{each.paths} {each.examples.map(path => "({path})").join(" ")}"
  })

  "{counts.shared}, {counts.own}, {counts.peer_own}: {connectors.join(", ")}"
}

fn check_u7(edit network: Network, way_out: Str, expected: Str, with_bot: Str) {
  peers = network.peers(round_trip(network, way_out), "u7")
  check(ranking(peers), expected)
  check(describe(peers[peers.size - 1].evidence[0]), with_bot)
}

fn check_answers(take network: Network) {
  check_u7(
    edit network,
    "user-repo",
    "u6 1.000000, bot 0.000040",
    "1, 1, 50000: r3 x1 (u7 - r3 - bot)",
  )
  from_bot = network.explain(round_trip(network, "user-repo"), "bot", "u7")
  check(describe(from_bot), "1, 50000, 1: r3 x1 (bot - r3 - u7)")

  team = "u4 1.000000, u5 1.000000, u6 1.000000"
  check_u7(
    edit network,
    "user-repo-team",
    "{team}, bot 0.000040",
    "2, 1, 100000: t1 x2 (u7 - r3 - t1 - r2 - bot)",
  )

  network.remove_link(commits_to, "bot", "r2")
  check_u7(
    edit network,
    "user-repo-team",
    "{team}, bot 0.000020",
    "1, 1, 99997: t1 x1 (u7 - r3 - t1 - r3 - bot)",
  )
}

fn list_all_peers(take network: Network, way_out: Str) {
  pattern = round_trip(network, way_out)
  for number in 0..user_count {
    if network.peers(pattern, "u{number}").last()?.name != "bot" { panic("the bot comes last") }
  }
}

fn explain_all(take network: Network, way_out: Str, pair_of: fn(Str) -> (Text, Text)) {
  pattern = round_trip(network, way_out)
  for number in 0..user_count {
    (name, peer) = pair_of("u{number}")
    if network.explain(pattern, name, peer).connectors.size != 1 { panic("there's one connector") }
  }
}

fn main() -> u8 {
  network = commits()
  check_answers(network)
  for cache_limit in [0, 1000] { check_answers(commits(Network(cache_limit))) }

  var cases = Cases()
  for way_out in ["user-repo", "user-repo-team"] {
    cases.run("peers by {way_out}", 5s, () => list_all_peers(network, way_out))
    cases.run("each user with the bot by {way_out}", 5s, () => {
      explain_all(network, way_out, user => (user, "bot"))
    })

    cases.run("the bot with each user by {way_out}", 5s, () => {
      explain_all(network, way_out, user => ("bot", user))
    })
  }

  cases.exit_code()
}
