// Chooses how to follow a search's paths back from its middle nodes. Either choice gives the same
// counts.
//
// - Followed *apart*, each node's way back is a row in the cache, which later searches share. But
//   the ways back from several nodes can cross the same links again and again.
// - Followed *together*, they cross each link once, but leave nothing for later searches.
//
// Each can hand over to the other. A row that isn't cached yet is followed together, and paths that
// are followed together are tried apart from where they fan out.

import ./cache { Cache }
import ./links { Hop, Links, Worked, is_product_row, way_back }
import ./paths { joined, paths, pattern_paths }
import ./rows { NodeId, Row, add_scaled, count_at }
import ./sums { capped, capped_dot, sparse_sum }

// This many middle nodes are always followed apart, whatever that takes.
const few_middles = 32

// A row saves nothing if its node has fewer links than this.
const few_links = 4

// What each of a node's first links adds to a limited allowance.
const allowance_per_link = 8

// Paths fan out where their next hop follows this many times the links that they have so far.
const fan_out_ratio = 16

// The rest of a way back is only tried apart if it's this short, which bounds the calls' depth.
const few_hops = 16

// What following some nodes apart may spend, on effort and on the counts in their rows. Their first
// links have to be followed either way, so a limited allowance goes by the number of those.
type Allowance = unlimited | limited

// Takes a node's row of middle nodes back along its way out, to all the nodes that it can end at.
pub fn follow(
  links: Links,
  edit cache: Cache,
  middles: Row,
  outward: [Hop],
  from: ProofOnly<NodeId>,
) -> Row {
  proved require cache.is_for(links) and is_product_row(middles, links, outward, from)
  claim is_product_row(result, links, outward + way_back(outward), from)
  claim cache.is_for(links) and cache.limit == old cache.limit

  back = way_back(outward)
  allowance: Allowance = if middles.size <= few_middles { :unlimited } else { :limited }
  worked = try_apart(links, edit cache, middles, back, allowance, proof_only(outward), from)
    else follow_together(links, edit cache, middles, back, proof_only(outward), from)
  take worked.row
}

// Follows the ways back from a row's nodes together, until they fan out. Those of many other
// searches may fan out at the same nodes, so the rest is tried apart.
// allow(deep-input): each way back that it asks for is shorter, and has at most `few_hops`.
fn follow_together(
  links: Links,
  edit cache: Cache,
  take row: Row,
  back: [Hop],
  done: ProofOnly<List<Hop>>,
  from: ProofOnly<NodeId>,
) -> Worked {
  proved require cache.is_for(links) and is_product_row(row, links, done, from)
  decreases (back.size, 0)
  claim is_product_row(result.row, links, done + back, from)
  claim cache.is_for(links) and cache.limit == old cache.limit

  (start, at) = links.extend_row_until(row, back, done, from, (so_far, taken) => {
    taken > 0 and fans_out(links, so_far, back[taken..])
  })

  if at == back.size { return start }
  spec hops = done + back[..at]
  rest = try_apart(links, edit cache, start.row, back[at..], :limited, proof_only(hops), from)
    else links.extend_row(start.row, back[at..], proof_only(hops), from)
  Worked { row: take rest.row, effort: start.effort + rest.effort }
}

// The last hop's rows are just its links, so there's nothing to save there.
fn fans_out(links: Links, so_far: Worked, rest: [Hop]) -> Bool {
  1 < rest.size <= few_hops
    and links.links_from(rest[0], so_far.row) > fan_out_ratio * so_far.effort
}

// Adds up the way back from each of a row's nodes, and caches those that are new. Returns none if
// that isn't worth starting, or overspends its allowance.
fn try_apart(
  links: Links,
  edit cache: Cache,
  row: Row,
  back: [Hop],
  allowance: Allowance,
  done: ProofOnly<List<Hop>>,
  from: ProofOnly<NodeId>,
) -> Worked? {
  proved require cache.is_for(links) and is_product_row(row, links, done, from)
  decreases (back.size, 1)
  claim if result is some(worked) { is_product_row(worked.row, links, done + back, from) }
  claim cache.is_for(links) and cache.limit == old cache.limit

  var left = if allowance is :limited { try head_start(links, row, back, cache.limit) } else { 0 }
  var ways = List<Frozen<Row>>()
  for node, _ in row {
    var effort = 0
    way = if cache.row(back, node) is some(cached) {
      cached
    } else {
      start = links.product_row([], node).row
      worked = follow_together(links, edit cache, start, back, proof_only([]), proof_only(node))
      effort = worked.effort
      cache.keep_row(back, node, worked)
    }

    if allowance is :limited {
      left += allowance_per_link * links.row(back[0], node).size - way.value.size - effort
      if left < 0 { return none }
    }

    ways.push(way)
  }

  add_up(row, ways, proof_only(links), proof_only(back), done, from)
}

// What a limited allowance starts with, so that a few large rows at the start don't rule out the
// rest. It's none if the nodes aren't worth trying apart.
fn head_start(links: Links, nodes: Row, back: [Hop], cache_limit: Size) -> Int? {
  // One hop's rows are just the links, and rows that could overfill the cache may not last.
  if back.size < 2 { return none }
  first_links = links.links_from(back[0], nodes)
  if first_links < few_links * nodes.size or allowance_per_link * first_links > cache_limit {
    return none
  }

  first_links
}

// Adds up each node's way back, once for each of the row's paths to that node.
fn add_up(
  row: Row,
  ways: [Frozen<Row>],
  links: ProofOnly<Links>,
  back: ProofOnly<List<Hop>>,
  done: ProofOnly<List<Hop>>,
  from: ProofOnly<NodeId>,
) -> Worked {
  proved require is_product_row(row, links, done, from) and ways.size == row.size
  proved require every at, way in ways { is_product_row(way.value, links, back, row.key_at(at)) }
  claim is_product_row(result.row, links, done + back, from)

  var total: Row = Map()
  for at, way in ways {
    invariant every to: NodeId {
      so_far =
        row.entry_list()[..at].sum(entry => entry.value * capped(paths(links, back, entry.key, to)))
      so_far >= 0 and count_at(total, to) == capped(so_far)
    }

    add_scaled(edit total, way.value, row.value_at(at))
  }

  prove every to: NodeId {
    count_at(total, to) == capped(paths(links, done + back, from, to))
  } by {
    there_and_back(links, done, back, from, to, row)
  }

  Worked { row: total, effort: ways.sum(way => way.value.size) }
}

proof fn there_and_back(
  links: Links,
  outward: [Hop],
  back: [Hop],
  from: NodeId,
  to: NodeId,
  middles: Row,
) {
  require is_product_row(middles, links, outward, from)
  claim capped(
    middles.entry_list().sum(entry => entry.value * capped(paths(links, back, entry.key, to)))
  ) == capped(paths(links, outward + back, from, to))

  sparse_sum(middles, node => capped(paths(links, back, node, to)))
  joined(links, outward, back, from, to)
  capped_dot(
    node => count_at(middles, node),
    node => capped(paths(links, back, node, to)),
    node => paths(links, outward, from, node),
    node => paths(links, back, node, to),
  )
}
