// Sums over all nodes, and how capping affects them. This is only for claims and their proofs.

import ./rows { NodeId, Row, count_at, too_many }

// Every possible node, once. One that a network doesn't have has no links, and adds nothing to a
// sum.
pub spec fn all_nodes() -> List<NodeId> {
  opaque

  claim result.size == (1 << 56) + 1
  claim every at in 0..result.size { result[at] == at }

  range_list(0, (1 << 56) + 1).map(node => NodeId(node))
}

pub spec fn capped(count: Int) -> Int { min(count, too_many) }

pub proof fn sum_of_one_term(node: NodeId, term: fn(NodeId) -> Int) {
  require every other: NodeId { other == node or term(other) == 0 }
  claim all_nodes().sum(term) == term(node)

  sum_differs_at(all_nodes(), node, term, _ => 0)
}

// A sum over a sparse row's entries is the sum over all nodes.
pub proof fn sparse_sum(row: Row, factor: fn(NodeId) -> Int) {
  claim row.entry_list().sum(entry => entry.value * factor(entry.key))
    == all_nodes().sum(node => count_at(row, node) * factor(node))

  spec entries = row.entry_list()
  prove every entry in entries {
    entry.value * factor(entry.key)
      == all_nodes().sum(node => if entry.key == node { entry.value * factor(node) } else { 0 })
  } by {
    sum_of_one_term(entry.key, node => if entry.key == node {
      entry.value * factor(node)
    } else {
      0
    })
  }

  prove every node in all_nodes() {
    count_at(row, node) * factor(node)
      == entries.sum(entry => if entry.key == node { entry.value * factor(node) } else { 0 })
  } by {
    one_entry(row, node, factor(node))
  }

  sum_by_rows_or_columns(
    entries,
    all_nodes(),
    (entry, node) => if entry.key == node { entry.value * factor(node) } else { 0 },
    entry => entry.value * factor(entry.key),
    node => count_at(row, node) * factor(node),
  )
}

proof fn one_entry(row: Row, node: NodeId, factor: Int) {
  claim count_at(row, node) * factor
    == row.entry_list().sum(entry => if entry.key == node { entry.value * factor } else { 0 })
}

// A dot product of capped counts, once it's capped itself, is the capped product of the exact ones.
pub proof fn capped_dot(
  a: fn(NodeId) -> Int,
  b: fn(NodeId) -> Int,
  exact_a: fn(NodeId) -> Int,
  exact_b: fn(NodeId) -> Int,
) {
  require every node: NodeId { exact_a(node) >= 0 and a(node) == capped(exact_a(node)) }
  require every node: NodeId { exact_b(node) >= 0 and b(node) == capped(exact_b(node)) }
  claim capped(all_nodes().sum(node => a(node) * b(node)))
    == capped(all_nodes().sum(node => exact_a(node) * exact_b(node)))

  capped_sum(all_nodes(), node => a(node) * b(node), node => exact_a(node) * exact_b(node))
}

// Terms that only differ above the cap have sums that only differ above it.
pub proof fn capped_sum<T: Exact>(items: [T], f: fn(T) -> Int, g: fn(T) -> Int) {
  require every item in items { f(item) >= 0 and capped(f(item)) == capped(g(item)) }
  claim items.sum(f) >= 0 and capped(items.sum(f)) == capped(items.sum(g))

  if items.size > 0 { capped_sum(items[..items.size - 1], f, g) }
}
