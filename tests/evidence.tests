import alike { Blend, Detail, Pattern }
import ./samples { appears_in, by_output, by_paper, by_venue, describe, library, outputs, writes }

test "a peer comes with the venues that connect it, most paths first, and a path through each" {
  var network = library()
  bo = network.peers(by_venue(), "Ann")[0]
  expect describe(bo.evidence[0].connectors)
    == ["venue VLDB x2: Ann - p1 - VLDB - p4 - Bo", "venue KDD x1: Ann - p3 - KDD - p5 - Bo"]
}

test "the detail says how many connectors and examples are listed" {
  var network = library()
  evidence = network.explain(by_venue(), "Ann", "Bo", Detail { connectors: 1, examples: 9 })
  expect describe(evidence.connectors)
    == ["venue VLDB x2: Ann - p1 - VLDB - p4 - Bo, Ann - p2 - VLDB - p4 - Bo"]
}

test "peers get the detail that was asked for" {
  var network = library()
  detail = Detail { connectors: 1, examples: 9 }
  bo = network.peers(by_venue(), "Ann", detail: detail)[0]
  expect describe(bo.evidence[0].connectors)
    == ["venue VLDB x2: Ann - p1 - VLDB - p4 - Bo, Ann - p2 - VLDB - p4 - Bo"]
  expect network.blended_peers(Blend.of([(by_venue(), 1.0)]), "Ann", detail: detail)[0] == bo
}

test "three connectors are listed unless a detail is given, and ties go by their names' bytes" {
  venues = ["a", "Z", "é", "B"]
  var network = outputs(venues.flat_map(venue => [("Ann", venue, 1), ("Bo", venue, 1)]))
  evidence = network.explain(by_output(), "Ann", "Bo")
  expect evidence.connectors.map(connector => connector.node.name) == ["B", "Z", "a"]
  expect network.peers(by_output(), "Ann")[0].evidence == [evidence]
  expect network.blended_peers(Blend.of([(by_output(), 1.0)]), "Ann")[0].evidence == [evidence]
}

test "examples go by their first halves, and then by their second" {
  var network = library()
  network.set_link(appears_in, "p5", "VLDB")
  evidence = network.explain(by_venue(), "Ann", "Bo", Detail { connectors: 1, examples: 3 })
  expect evidence.connectors[0].examples.map(path => "{path}")
    == ["Ann - p1 - VLDB - p4 - Bo", "Ann - p1 - VLDB - p5 - Bo", "Ann - p2 - VLDB - p4 - Bo"]
}

test "a blend's peer has evidence for each pattern, even one that doesn't connect it" {
  var network = library()
  bo = network.blended_peers(Blend.of([(by_paper(), 1.0), (by_venue(), 9.0)]), "Ann")[0]
  expect bo.evidence.map(each => (each.overlap.shared, each.connectors.size)) == [(0, 0), (3, 2)]
}

test "an example is found among a million million million paths without listing them" {
  var network = library()
  for number in 0..1000 {
    network.add_node("paper", "q{number}")
    network.set_link(writes, "Di", "q{number}")
    network.add_node("venue", "own")
    network.set_link(appears_in, "q{number}", "own")
  }

  there = [writes.forward(), appears_in.forward()]
  pattern = Pattern.round_trip(there + [appears_in.backward(), writes.backward()] + there)
  evidence = network.explain(pattern, "Di", "Di")
  expect evidence.overlap.shared == 1000.pow(6)
  expect evidence.connectors[0].examples.map(path => path.nodes.size) == [13]
}
