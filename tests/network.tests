import alike { Node, Overflow, Relation }
import ./samples { appears_in, by_output, by_paper, by_venue, library, outputs, writes }

test "authors who never wrote together are connected through their venues" {
  var network = library()
  expect network.count_paths(by_paper(), "Ann", "Bo") == 0
  expect network.count_paths(by_venue(), "Ann", "Bo") == 3
  expect network.count_paths(by_venue(), "Ann", "Ann") == 5
  expect network.count_paths(by_venue(), "Di", "Di") == 0
}

test "setting a link replaces its count, and removing it twice is harmless" {
  var network = library()
  network.set_link(writes, "Ann", "p1", 4)
  network.set_link(writes, "Ann", "p1", 2)
  expect network.link_count(writes, "Ann", "p1") == 2
  expect network.count_paths(by_venue(), "Ann", "Bo") == 4

  for _ in 0..2 { network.remove_link(writes, "Ann", "p1") }
  expect network.link_count(writes, "Ann", "p1") == 0
  expect network.count_paths(by_venue(), "Ann", "Bo") == 2
}

test "adding a node or a relation again keeps its links" {
  var network = library()
  network.add_node("author", "Ann")
  expect network.add_relation("writes", "author", "paper") == writes
  expect network.link_count(writes, "Ann", "p1") == 1
}

test "nodes of different types may have the same name" {
  var network = outputs([("1", "2", 3), ("2", "1", 5)])
  expect network.count_paths(by_output(), "1", "2") == 0
  expect network.count_paths(by_output(), "1", "1") == 9
}

test "a node that's unknown, or of the wrong type, is refused" {
  var network = library()
  expect network.set_link(appears_in, "Ann", "KDD") fails :unknown_node(Node {
    node_type: "paper",
    name: "Ann",
  })

  expect network.count_paths(by_venue(), "Ann", "Zed") fails :unknown_node(Node {
    node_type: "author",
    name: "Zed",
  })
}

test "a relation that the network doesn't have is refused" {
  var network = library()
  expect network.count_paths(by_output(), "Ann", "Bo") fails :unknown_relation(_)

  namesake = Relation { name: "writes", from: "author", to: "venue" }
  expect network.set_link(namesake, "Ann", "KDD") fails :unknown_relation(_)
  expect network.add_relation("writes", "author", "venue") fails :name_taken(_)
  expect network.link_count(writes, "Ann", "p1") == 1
}

test "the largest Int is counted exactly, and one more is an overflow" {
  var network = outputs([("Ann", "KDD", Int.max_value()), ("Bo", "KDD", 1)])
  expect network.count_paths(by_output(), "Ann", "Bo") == Int.max_value()

  network = outputs([("Ann", "KDD", 1 << 62), ("Bo", "KDD", 2)])
  expect network.count_paths(by_output(), "Ann", "Bo") fails Overflow { from: "Ann", to: "Bo", .. }
}

test "an overflow in paths that lead elsewhere doesn't spoil a count" {
  var network = library()
  network.set_link(writes, "Ann", "p1", Int.max_value())
  network.set_link(appears_in, "p1", "VLDB", Int.max_value())
  expect network.count_paths(by_venue(), "Ann", "Bo") fails Overflow { .. }
  expect network.count_paths(by_venue(), "Ann", "Cy") == 1
}

test "a pattern can be named by its node types" {
  network = library()
  expect network.relations() == [writes, appears_in]
  expect network.pattern(["author", "paper", "venue", "paper", "author"]) == by_venue()
  expect "{network.pattern(["venue", "paper", "venue"])}" == "venue-paper-venue"
}

test "node types that don't connect, or don't come back, are refused" {
  network = library()
  expect network.pattern(["author", "venue", "author"]) fails :no_relation("author", "venue")
  expect network.pattern(["author", "paper", "venue"]) fails :not_symmetric
  expect network.pattern(["author"]) fails :no_steps
  expect network.pattern([]) fails :no_steps
}

test "a choice of relations or of directions isn't guessed" {
  var network = library()
  _ = network.add_relation("reviews", "author", "paper")
  _ = network.add_relation("cites", "paper", "paper")
  expect network.pattern(["author", "paper", "author"]) fails :ambiguous("author", "paper")
  expect network.pattern(["paper", "paper", "paper"]) fails :ambiguous("paper", "paper")
}
