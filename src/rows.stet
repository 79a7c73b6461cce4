// Rows of sparse matrices of path counts.

import ./sums { all_nodes, capped, sparse_sum }

pub type NodeId = Size

// Stands for every count that's too large for an Int. Counts are only added and multiplied, and are
// never negative, so capping them at each step gives the same as capping the exact answer. A count
// below the cap is therefore exact, even if some count on the way to it wasn't.
pub const too_many: u64 = 1 << 63

pub type Count = u64 where it <= too_many

// The number of paths that end at each node.
pub type Row = Map<NodeId, Count>

// A node that no path reaches is left out. Peers and evidence take a row's keys to be the nodes
// that are reached.
pub spec fn has_no_zeros(row: Row) -> Bool {
  every _, count in row { count > 0 }
}

pub fn count_at(row: Row, node: NodeId) -> Count { row.get(node) else 0 }

// Adds `factor` times `row` to `total`.
pub fn add_scaled(edit total: Row, row: Row, factor: Count) {
  claim every node: NodeId {
    count_at(total, node) == capped(count_at(old total, node) + factor * count_at(row, node))
  }

  claim if has_no_zeros(old total) and has_no_zeros(row) and factor > 0 { has_no_zeros(total) }

  for node, count in row {
    edit sum = total.get_or_insert(node, 0)
    sum = add_product(sum, factor, count)
  }
}

pub fn dot(a: Row, b: Row) -> Count {
  claim result == capped(all_nodes().sum(node => count_at(a, node) * count_at(b, node)))

  proof sparse_sum(a, node => count_at(b, node))

  var total: Count = 0
  for at in 0..a.size {
    invariant total
      == capped(a.entry_list()[..at].sum(entry => entry.value * count_at(b, entry.key)))

    total = add_product(total, a.value_at(at), count_at(b, a.key_at(at)))
  }

  total
}

// Looks through the smaller row, since the other may be far larger.
pub fn common_nodes(a: Row, b: Row) -> List<NodeId> {
  claim every node: NodeId { result.has(node) == (a.has(node) and b.has(node)) }
  claim result.all_distinct(node => node)

  if a.size <= b.size {
    a.keys().into_filtered(node => b.has(node))
  } else {
    b.keys().into_filtered(node => a.has(node))
  }
}

pub fn add_product(total: Count, a: Count, b: Count) -> Count {
  claim result == capped(total + a * b)

  u64(min(i128(a) * b + total, too_many))
}
