import alike { BlendError, LinkOverflow, NameError, Node, Overflow, PatternError }
import ./samples { by_venue, writes }

test "a failure's message says what's wrong" {
  expect "{PatternError.no_relation("author", "venue")}" == "no relation joins author to venue"
  expect "{BlendError.bad_weight(2)}" == "the weight at index 2 is negative or isn't finite"
  expect "{NameError.unknown_node(Node { node_type: "author", name: "Zed" })}"
    == "the network has no author Zed"
  expect "{NameError.name_taken(writes)}"
    == "that name is taken by the relation writes (author to paper)"
  expect "{Overflow { pattern: by_venue(), from: "Ann", to: "Bo" }}"
    == "there are too many author-paper-venue-paper-author paths from Ann to Bo to count"
  expect "{LinkOverflow { relation: writes, from: "Ann", to: "p2" }}"
    == "the merge would make too many writes links from Ann to p2 to count"
}
