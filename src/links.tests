const first = Hop { relation: 0, is_backward: false }
const second = Hop { relation: 1, is_backward: false }

test "a link can be followed backward, but only by its own relation" {
  var links = Links.new()
  links.set(first, 1, 2, 3)
  expect links.count(first, 1, 2) == 3 and links.count(first.reversed(), 2, 1) == 3
  expect links.count(first, 2, 1) == 0 and links.count(second, 1, 2) == 0
}

test "a removed link leaves nothing behind" {
  var links = Links.new()
  links.set(first, 1, 2, 3)
  links.set(first, 1, 2, 0)
  links.set(second, 4, 5, 0)
  expect links.rows.is_empty()
}

test "a large row keeps its other links as it's trimmed, and leaves nothing behind" {
  var links = Links.new()
  for to in 0..100 { links.set(first, 1, to, u64(to + 1)) }
  for gone in 0..100 {
    links.set(first, 1, gone, 0)
    for to in 0..100 {
      expect links.count(first, 1, to) == if to > gone { u64(to + 1) } else { 0 }
    }
  }

  expect links.rows.is_empty() and links.peaks.is_empty()
}

test "a node's links are found by early and late relations alike, and leave no list behind" {
  relation: Size = each(0, few_relations - 1, few_relations, 1000)
  ids = [(1, 2), (3, 1), (1, 1), (2, 3)].map(((from, to)) => LinkId { relation, from, to })
  var links = Links.new()
  for link in ids { links.set(link.hop(), link.from, link.to, 1) }
  for at, link in ids {
    expect links.touching([1]) == Set.of(ids[at..3])
    links.set(link.hop(), link.from, link.to, 0)
  }

  expect links.later_hops.is_empty()
}

test "counts multiply along a route, and add up across routes" {
  var links = Links.new()
  links.set(first, 0, 1, 2)
  links.set(first, 0, 2, 1)
  links.set(second, 1, 3, 5)
  links.set(second, 2, 3, 1)
  expect links.product_row([first, second], 0).row == Map.of_pairs([(3, 11)])
  expect links.product_row([second.reversed(), first.reversed()], 3).row == Map.of_pairs([(0, 11)])
  expect links.product_row([first, second], 0).effort == 4
  expect links.product_row([second, first], 0).row.is_empty()
}
