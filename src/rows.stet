// Rows of sparse matrices of path counts.

pub type NodeId = Size

// Stands for every count that's too large for an Int. Counts are only added and multiplied, and are
// never negative, so capping them at each step gives the same as capping the exact answer. A count
// below the cap is therefore exact, even if some count on the way to it wasn't.
pub const too_many: u64 = 1 << 63

pub type Count = u64 where it <= too_many

// The number of paths that end at each node. A node that no path reaches is left out.
pub type Row = Map<NodeId, Count>

pub fn count_at(row: Row, node: NodeId) -> Count { row.get(node) else 0 }

// Adds `factor` times `row` to `total`.
pub fn add_scaled(edit total: Row, row: Row, factor: Count) {
  for node, count in row {
    edit sum = total.get_or_insert(node, 0)
    sum = add_product(sum, factor, count)
  }
}

pub fn dot(a: Row, b: Row) -> Count {
  var total: Count = 0
  for node, count in a { total = add_product(total, count, count_at(b, node)) }
  total
}

pub fn add_product(total: Count, a: Count, b: Count) -> Count {
  u64(min(i128(a) * b + total, too_many))
}
