import random
import ./rows { dot, too_many }

fn hop(relation: Size) -> Hop { Hop { relation, is_backward: false } }

// A way out through layers of these sizes, with every node linked to all of the next layer's.
fn full_layers(sizes: [Size]) -> (Links, List<Hop>) {
  var links = Links.new()
  for layer in 1..sizes.size {
    for from in 0..sizes[layer - 1] {
      for to in 0..sizes[layer] { links.set(hop(layer), from, to, 1) }
    }
  }

  (links, List.filled_by(sizes.size - 1, at => hop(at + 1)))
}

// Works out the own counts of the first layer's nodes, and checks them against their whole rows.
fn count_all(links: Links, outward: [Hop], nodes: Size, limits: Limits = Limits {}) -> Hubs {
  var hubs = Hubs(proof_only(links), outward, limits)
  for node in 0..nodes {
    row = links.product_row(outward, node).row
    expect hubs.own_count(links, node) == dot(row, row)
  }

  hubs
}

test "own counts are the same whichever nodes become hubs" (seed: u64, has_huge_counts: Bool) {
  var rng = random.new(seed), links = Links.new()
  nodes = 2 + rng.below(14)
  for _ in 0..rng.below(8 * nodes) {
    count: Count = if has_huge_counts and rng.below(12) == 0 {
      [u64(1) << 14, 1 << 31, too_many - 1][rng.below(3)]
    } else {
      u64(1 + rng.below(2))
    }

    links.set(hop(rng.below(2)), rng.below(nodes), rng.below(nodes), count)
  }

  outward = List.filled_by(1 + rng.below(5), _ => {
    Hop { relation: rng.below(2), is_backward: rng.below(2) == 0 }
  })

  for min_links in 0..5 {
    for max_counts in [10, 1000] {
      _ = count_all(links, outward, nodes, Limits { min_links, max_counts })
    }
  }
}

test "the links beyond a hub are followed for the first node, and once more for all the rest" {
  (links, outward) = full_layers([50, 1, 40])
  hubs = count_all(links, outward, 50)
  expect hubs.table.size() == 1 and hubs.effort == 50 + 2 * 40
}

test "a hub's route stops at later hubs" {
  (links, outward) = full_layers([50, 1, 20, 1, 40])
  hubs = count_all(links, outward, 50)
  expect hubs.numbers.keys() == [Place { layer: 3, node: 0 }, Place { layer: 1, node: 0 }]
}

test "a node that many routes reach by one link becomes a hub too" {
  (links, outward) = full_layers([50, 1, 1, 40])
  expect count_all(links, outward, 50).numbers.keys() == [Place { layer: 2, node: 0 }]
}

test "a node isn't a hub if it has few links onward, or few ways in" {
  (starts, ends) = each((50, 15), (5, 40))
  (links, outward) = full_layers([starts, 2, ends])
  expect count_all(links, outward, starts).table.size() == 0
}

test "a full table takes no more hubs" {
  (links, outward) = full_layers([50, 10, 40])
  expect count_all(links, outward, 50, Limits { max_counts: 200 }).table.size() == 3
}

test "two nodes don't pay for many hubs whose paths run together" {
  // Each of the 30 nodes leads to the same links beyond, where there are no more hubs.
  (links, outward) = full_layers([50, 30, 16, 15, 15, 15])
  expect count_all(links, outward, 2).table.size() <= 3
}
