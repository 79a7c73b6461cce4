const writes = Relation { name: "writes", from: "author", to: "paper" }
const reviews = Relation { name: "reviews", from: "author", to: "paper" }
const appears_in = Relation { name: "appears in", from: "paper", to: "venue" }
const cites = Relation { name: "cites", from: "paper", to: "paper" }

test "a pattern can be given whole, or by its way out" {
  outward = [writes.forward(), appears_in.forward()]
  whole = Pattern.of(outward + [appears_in.backward(), writes.backward()])
  expect whole == Pattern.round_trip(outward)
  expect whole.node_type() == "author"
  expect "{whole}" == "author-paper-venue-paper-author"
}

test "a pattern may start against a relation's direction" {
  expect "{Pattern.round_trip([writes.backward()])}" == "paper-author-paper"
}

test "a pattern whose node types don't connect is refused" {
  expect Pattern.round_trip([writes.forward(), appears_in.backward()]) fails :disconnected(1)
  expect Pattern.of([writes.forward(), cites.forward(), writes.forward()]) fails :disconnected(2)
}

test "a pattern that doesn't come back the way it went is refused" {
  expect Pattern.of([writes.forward(), appears_in.forward()]) fails :not_symmetric
  expect Pattern.of([writes.forward(), reviews.backward()]) fails :not_symmetric
  expect Pattern.of([cites.forward(), cites.forward()]) fails :not_symmetric
  expect Pattern.of([writes.forward(), cites.forward(), writes.backward()]) fails :not_symmetric
}

test "a pattern without steps is refused" {
  expect Pattern.of([]) fails :no_steps
  expect Pattern.round_trip([]) fails :no_steps
}
