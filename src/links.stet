// A network's links, as a sparse matrix for each relation and direction.

import ./rows { Count, NodeId, Row, add_scaled, count_at }

// A step of a pattern, with its relation's number in place of its names.
pub data Hop { relation: Size, is_backward: Bool }

pub fn Hop.reversed(self) -> Hop { Hop { relation: @relation, is_backward: not @is_backward } }

// The hops that retrace a path, from its end to its start.
pub fn way_back(hops: [Hop]) -> List<Hop> { hops.reversed().map(hop => hop.reversed()) }

// Each link is stored at both of its ends, so that it can be followed either way.
pub type Links { rows: Map<(Hop, NodeId), Row> }

const no_links: Row = Map()

pub fn Links.new() -> Links { Links { rows: Map() } }

// The nodes that one hop leads to, with the number of links to each.
pub fn Links.row(self, hop: Hop, from: NodeId) -> read Row { @rows.get((hop, from)) else no_links }

pub fn Links.count(self, hop: Hop, from: NodeId, to: NodeId) -> Count {
  count_at(@row(hop, from), to)
}

pub fn Links.set(edit self, hop: Hop, from: NodeId, to: NodeId, count: Count) {
  set_one_way(edit @rows, hop, from, to, count)
  set_one_way(edit @rows, hop.reversed(), to, from, count)
}

fn set_one_way(
  edit rows: Map<(Hop, NodeId), Row>,
  hop: Hop,
  from: NodeId,
  to: NodeId,
  count: Count,
) {
  edit row = rows.get_or_insert((hop, from), Map())
  if count > 0 { row[to] = count } else { row.swap_remove(to) }
  if row.is_empty() { rows.swap_remove((hop, from)) }
}

// Extends the paths that `row` counts by one hop, which multiplies it by that hop's matrix.
pub fn Links.advance(self, row: Row, hop: Hop) -> Row {
  var next: Row = Map()
  for node, count in row { add_scaled(edit next, @row(hop, node), count) }
  next
}

// Counts the paths that follow all the hops from one node. That's its row in their product.
pub fn Links.product_row(self, hops: [Hop], from: NodeId) -> Row {
  var row: Row = Map()
  row[from] = 1
  for hop in hops { row = @advance(row, hop) }
  row
}
