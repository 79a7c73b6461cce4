test "a count is exact up to the largest Int, and capped from there" {
  expect add_product(1, 2, 3) == 7
  expect add_product(too_many - 2, 1, 1) == u64(Int.max_value())
  expect add_product(too_many - 1, 1, 1) == too_many
  expect add_product(0, 1 << 32, 1 << 32) == too_many
  expect add_product(too_many, too_many, too_many) == too_many
  expect add_product(5, too_many, 0) == 5
}

test "a scaled row is added node by node" {
  var total: Row = Map.of_pairs([(0, 1), (1, 1)])
  add_scaled(edit total, Map.of_pairs([(1, 2), (2, 3)]), 10)
  expect total == Map.of_pairs([(0, 1), (1, 21), (2, 30)])
}

test "a dot product only counts the nodes that both rows have" {
  expect dot(Map.of_pairs([(0, too_many), (1, 2)]), Map.of_pairs([(1, 3), (2, 7)])) == 6
}
