fn paper(name: Str) -> Node { Node { node_type: "paper", name } }

test "a removal renumbers no other node, and the next new node takes the vacant slot" {
  var catalog = Catalog.new()
  for name in ["a", "b", "c"] { catalog.add_node(paper(name)) }
  catalog.remove_node(0)
  expect catalog.node_id("paper", "a") fails :unknown_node(_)

  for name in ["b", "d", "e"] { catalog.add_node(paper(name)) }
  expect ["d", "b", "c", "e"].map(name => catalog.node_id("paper", name)) == [0, 1, 2, 3]
  expect catalog.slots.size == 4
}
