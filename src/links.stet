// A network's links, as a sparse matrix for each relation and direction.

import ./paths { one_more_hop, paths, retraced }
import ./rows { Count, NodeId, Row, add_scaled, count_at, has_no_zeros }
import ./sums { all_nodes, capped, capped_dot, sparse_sum }

// A step of a pattern, with its relation's number in place of its names.
pub data Hop { relation: Size, is_backward: Bool }

pub fn Hop.reversed(self) -> Hop { Hop { relation: @relation, is_backward: not @is_backward } }

// A link, with numbers in place of the names of its relation and its ends.
pub data LinkId { relation: Size, from: NodeId, to: NodeId }

pub fn LinkId.hop(self) -> Hop { Hop { relation: @relation, is_backward: false } }

// The hops that retrace a path, from its end to its start.
pub fn way_back(hops: [Hop]) -> List<Hop> {
  claim result == retraced(hops)

  hops.reversed().map(hop => hop.reversed())
}

// To find a node's links, this many relations are simply tried. Any later ones are listed for each
// node that uses them, which takes memory that most networks are better off without.
const few_relations = 16

// Each link is stored at both of its ends, so that it can be followed either way.
pub type Links {
  rows: Map<(Hop, NodeId), Row>,
  later_hops: Map<NodeId, Set<Hop>>,

  // For each large row that has lost links, the most that it has had since it was last trimmed.
  peaks: Map<(Hop, NodeId), Size>,
}
  claim every hop: Hop, from: NodeId, to: NodeId {
    stored(@rows, hop, from, to) == stored(@rows, hop.reversed(), to, from)
  }

  claim every _, row in @rows { has_no_zeros(row) }
  claim every hop: Hop, from: NodeId {
    if hop.relation >= few_relations and @rows.has((hop, from)) {
      is_listed(@later_hops, hop, from)
    }
  }

spec fn is_listed(lists: Map<NodeId, Set<Hop>>, hop: Hop, node: NodeId) -> Bool {
  lists.get(node) is some(hops) and hops.has(hop)
}

spec fn stored(rows: Map<(Hop, NodeId), Row>, hop: Hop, from: NodeId, to: NodeId) -> Count {
  if rows.get((hop, from)) is some(row) { count_at(row, to) } else { 0 }
}

const no_links: Row = Map()

pub fn Links.new() -> Links { Links { rows: Map(), later_hops: Map(), peaks: Map() } }

// The nodes that one hop leads to, with the number of links to each.
pub fn Links.row(self, hop: Hop, from: NodeId) -> read Row {
  claim has_no_zeros(result)

  @rows.get((hop, from)) else no_links
}

pub fn Links.count(self, hop: Hop, from: NodeId, to: NodeId) -> Count {
  count_at(@row(hop, from), to)
}

pub fn Links.count_of(self, link: LinkId) -> Count { @count(link.hop(), link.from, link.to) }

// The links that start or end at any of the nodes.
pub fn Links.touching(self, nodes: [NodeId]) -> Set<LinkId> {
  claim every link: LinkId {
    result.has(link) == (@count_of(link) > 0 and (nodes.has(link.from) or nodes.has(link.to)))
  }

  var found = Set<LinkId>()
  for node in nodes { @add_touching(edit found, node) }

  found
}

fn Links.add_touching(self, edit found: Set<LinkId>, node: NodeId) {
  claim every link: LinkId {
    found.has(link)
      == ((old found).has(link) or (@count_of(link) > 0 and (link.from == node or link.to == node)))
  }

  hops = @hops_to_try(node)
  for at, hop in hops {
    invariant every link: LinkId {
      is_outward = link.from == node and hops[..at].has(link.hop())
      is_inward = link.to == node and hops[..at].has(link.hop().reversed())
      found.has(link)
        == ((old found).has(link) or (@count_of(link) > 0 and (is_outward or is_inward)))
    }

    add_along(edit found, hop, node, @row(hop, node))
  }
}

fn Links.hops_to_try(self, node: NodeId) -> List<Hop> {
  claim every hop: Hop { result.has(hop) or not @rows.has((hop, node)) }

  var hops = List<Hop>()
  for relation in 0..few_relations {
    invariant every hop: Hop { hop.relation >= relation or hops.has(hop) }

    hops.push(Hop { relation, is_backward: false })
    hops.push(Hop { relation, is_backward: true })
  }

  if @later_hops.get(node) is some(later) { hops.extend(later.keys()) }
  hops
}

// Adds the links that a hop follows from a node to those of its row.
fn add_along(edit found: Set<LinkId>, hop: Hop, node: NodeId, row: Row) {
  claim every link: LinkId {
    found.has(link) == ((old found).has(link) or is_along(link, hop, node, row))
  }

  for other, _ in row {
    invariant every link: LinkId {
      is_done = is_along(link, hop, node, row)
        and not _rest.has(if hop.is_backward { link.from } else { link.to })
      found.has(link) == ((old found).has(link) or is_done)
    }

    (from, to) = if hop.is_backward { (other, node) } else { (node, other) }
    found.add(LinkId { relation: hop.relation, from, to })
  }
}

spec fn is_along(link: LinkId, hop: Hop, node: NodeId, row: Row) -> Bool {
  (start, end) = if hop.is_backward { (link.to, link.from) } else { (link.from, link.to) }
  link.relation == hop.relation and start == node and row.has(end)
}

pub fn Links.set(edit self, hop: Hop, from: NodeId, to: NodeId, count: Count) {
  claim is_set(self, old self, hop, from, to, count)

  set_one_way(edit @rows, hop, from, to, count)
  set_one_way(edit @rows, hop.reversed(), to, from, count)
  if hop.relation >= few_relations {
    set_listed(edit @later_hops, hop, from, @rows.has((hop, from)))
    set_listed(edit @later_hops, hop.reversed(), to, @rows.has((hop.reversed(), to)))
  }

  if count == 0 {
    @trim(hop, from)
    @trim(hop.reversed(), to)
  }
}

// A row with no more links than this has little memory to give back.
const small_row = 16

// Frees a row's spare memory once it has lost three quarters of its links, whose removal pays for
// that. Otherwise each node would keep room for the most links that it ever had.
fn Links.trim(edit self, hop: Hop, from: NodeId) {
  claim every other: Hop, start: NodeId, end: NodeId {
    @count(other, start, end) == (old self).count(other, start, end)
  }

  size = @row(hop, from).size
  peak = max(size + 1, @peaks.swap_remove((hop, from)) else 0)
  if peak <= small_row { return }
  if size > peak / 4 {
    @peaks[(hop, from)] = peak
  } else if edit @rows.get((hop, from)) is some(row) {
    row.shrink_to_fit()
  }
}

fn set_listed(edit lists: Map<NodeId, Set<Hop>>, hop: Hop, node: NodeId, has_links: Bool) {
  claim every other: Hop, start: NodeId {
    is_listed(lists, other, start)
      == if (other, start) == (hop, node) { has_links } else { is_listed(old lists, other, start) }
  }

  edit hops = lists.get_or_insert(node, Set())
  if has_links { hops.add(hop) } else { hops.swap_remove(hop) }
  if hops.is_empty() { lists.swap_remove(node) }
}

fn set_one_way(
  edit rows: Map<(Hop, NodeId), Row>,
  hop: Hop,
  from: NodeId,
  to: NodeId,
  count: Count,
) {
  claim every other: Hop, start: NodeId, end: NodeId {
    stored(rows, other, start, end)
      == if (other, start, end) == (hop, from, to) {
        count
      } else {
        stored(old rows, other, start, end)
      }
  }

  claim every key: (Hop, NodeId) { key == (hop, from) or rows.has(key) == (old rows).has(key) }
  claim if every _, row in old rows { has_no_zeros(row) } {
    every _, row in rows { has_no_zeros(row) }
  }

  edit row = rows.get_or_insert((hop, from), Map())
  if count > 0 { row[to] = count } else { row.swap_remove(to) }
  if row.is_empty() { rows.swap_remove((hop, from)) }
}

// The nodes from which one hop leads to any of the targets.
pub fn Links.sources(self, hop: Hop, targets: Set<NodeId>) -> Set<NodeId> {
  claim every from: NodeId, to: NodeId {
    if targets.has(to) and @count(hop, from, to) > 0 { result.has(from) }
  }

  var sources = Set<NodeId>()
  for target in targets {
    invariant every from: NodeId, to: NodeId {
      if targets.has(to) and not _rest.has(to) and @count(hop.reversed(), to, from) > 0 {
        sources.has(from)
      }
    }

    sources.extend(@row(hop.reversed(), target).keys())
  }

  sources
}

// The number of links that `sources` would follow.
pub fn Links.links_into(self, hop: Hop, targets: Set<NodeId>) -> Int {
  var total = 0
  for target in targets { total += @row(hop.reversed(), target).size }
  total
}

// The number of links that `advance` would follow.
pub fn Links.links_from(self, hop: Hop, row: Row) -> Int {
  var total = 0
  for node, _ in row { total += @row(hop, node).size }
  total
}

// A row, and the effort that it took, in links that were followed. AGENTS.md says how effort
// differs from the other measures of work.
pub data Worked { row: Row, effort: Int }

// Extends the paths that `row` counts by one hop, which multiplies it by that hop's matrix.
pub fn Links.advance(self, row: Row, hop: Hop) -> Worked {
  claim every to: NodeId {
    count_at(result.row, to)
      == capped(all_nodes().sum(node => count_at(row, node) * @count(hop, node, to)))
  }

  claim if has_no_zeros(row) { has_no_zeros(result.row) }

  var next: Row = Map(), effort = 0
  for at in 0..row.size {
    invariant if has_no_zeros(row) { has_no_zeros(next) }
    invariant every to: NodeId {
      so_far = row.entry_list()[..at].sum(entry => entry.value * @count(hop, entry.key, to))
      so_far >= 0 and count_at(next, to) == capped(so_far)
    }

    ends = @row(hop, row.key_at(at))
    add_scaled(edit next, ends, row.value_at(at))
    effort += ends.size
  }

  prove every to: NodeId {
    row.entry_list().sum(entry => entry.value * @count(hop, entry.key, to))
      == all_nodes().sum(node => count_at(row, node) * @count(hop, node, to))
  } by {
    sparse_sum(row, node => @count(hop, node, to))
  }

  Worked { row: next, effort }
}

// Counts the paths that follow all the hops from one node. That's its row in their product.
pub fn Links.product_row(self, hops: [Hop], from: NodeId) -> Worked {
  claim is_product_row(result.row, self, hops, from)

  var start: Row = Map()
  start[from] = 1
  @extend_row(start, hops, proof_only([]), proof_only(from))
}

// Takes a node's row for the hops that are done along some more.
pub fn Links.extend_row(
  self,
  take row: Row,
  hops: [Hop],
  done: ProofOnly<List<Hop>>,
  from: ProofOnly<NodeId>,
) -> Worked {
  proved require is_product_row(row, self, done, from)
  claim is_product_row(result.row, self, done + hops, from)

  (worked, _) = @extend_row_until(row, hops, done, from, (_, _) => false)
  worked
}

// Does what `extend_row` does, but before each hop it asks whether to stop, given the row so far
// and the number of hops taken. Returns both.
pub fn Links.extend_row_until(
  self,
  take row: Row,
  hops: [Hop],
  done: ProofOnly<List<Hop>>,
  from: ProofOnly<NodeId>,
  should_stop: pure fn(Worked, Size) -> Bool,
) -> (Worked, Size) {
  proved require is_product_row(row, self, done, from)
  claim result.1 <= hops.size and is_product_row(result.0.row, self, done + hops[..result.1], from)
  claim result.1 == hops.size or should_stop(result.0, result.1)

  var so_far = Worked { row, effort: 0 }
  for at, hop in hops {
    // The row counts the paths along the hops so far, and each hop extends them.
    invariant is_product_row(so_far.row, self, done + hops[..at], from)

    if should_stop(so_far, at) { return (so_far, at) }
    next = @advance(so_far.row, hop)
    proof @advanced(so_far.row, next.row, done + hops[..at], hop, from)
    so_far = Worked { row: take next.row, effort: so_far.effort + next.effort }
  }

  (so_far, hops.size)
}

// Advancing a product's row by a hop gives the row of the longer product.
pub proof fn Links.advanced(self, row: Row, next: Row, done: [Hop], hop: Hop, from: NodeId) {
  require is_product_row(row, self, done, from), has_no_zeros(next)
  require every to: NodeId {
    count_at(next, to)
      == capped(all_nodes().sum(node => count_at(row, node) * @count(hop, node, to)))
  }

  claim is_product_row(next, self, done + [hop], from)

  prove every to: NodeId {
    capped(all_nodes().sum(node => count_at(row, node) * @count(hop, node, to)))
      == capped(paths(self, done + [hop], from, to))
  } by {
    one_more_hop(self, done, hop, from, to)
    capped_dot(
      node => count_at(row, node),
      node => @count(hop, node, to),
      node => paths(self, done, from, node),
      node => @count(hop, node, to),
    )
  }
}

// The row has the number of paths to each node, exactly unless that's above the cap, and has no
// entry for a node that no path reaches.
pub spec fn is_product_row(row: Row, links: Links, hops: [Hop], from: NodeId) -> Bool {
  has_no_zeros(row)
    and every to: NodeId { count_at(row, to) == capped(paths(links, hops, from, to)) }
}

// One link has this count, whichever way it's followed, and no other link has changed.
pub spec fn is_set(
  after: Links,
  before: Links,
  hop: Hop,
  from: NodeId,
  to: NodeId,
  count: Int,
) -> Bool {
  every other: Hop, start: NodeId, end: NodeId {
    is_this_link =
      (other, start, end) == (hop, from, to) or (other, start, end) == (hop.reversed(), to, from)
    after.count(other, start, end)
      == if is_this_link { count } else { Int(before.count(other, start, end)) }
  }
}
