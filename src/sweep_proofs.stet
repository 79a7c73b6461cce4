// The lemmas behind the claim that whatever a sweep leaves in the cache is still right.

part of cache

// Some path from the node, along these hops, comes to a node whose links for its next hop changed.
spec fn meets_change(links: Links, changed: Set<(Hop, NodeId)>, hops: [Hop], node: NodeId) -> Bool {
  decreases hops.size

  hops.size > 0
    and (changed.has((hops[0], node)) or any next: NodeId {
      links.count(hops[0], node, next) > 0 and meets_change(links, changed, hops[1..], next)
    })
}

proof fn unaffected(
  now: Links,
  then: Links,
  changed: Set<(Hop, NodeId)>,
  hops: [Hop],
  from: NodeId,
  to: NodeId,
) {
  require differ_only_at(now, then, changed), not meets_change(now, changed, hops, from)
  decreases hops.size
  claim paths(now, hops, from, to) == paths(then, hops, from, to)

  if hops.size == 0 { return }
  prove every next: NodeId {
    now.count(hops[0], from, next) * paths(now, hops[1..], next, to)
      == then.count(hops[0], from, next) * paths(then, hops[1..], next, to)
  } by {
    if now.count(hops[0], from, next) > 0 { unaffected(now, then, changed, hops[1..], next, to) }
  }
}

// If no path meets a change, then none does on its first few hops, or at the node where those end.
proof fn unaffected_partway(
  links: Links,
  changed: Set<(Hop, NodeId)>,
  hops: [Hop],
  at: Int,
  from: NodeId,
  to: NodeId,
) {
  require not meets_change(links, changed, hops, from), 0 <= at <= hops.size
  decreases at
  claim not meets_change(links, changed, hops[..at], from)
  claim if at < hops.size and changed.has((hops[at], to)) {
    paths(links, hops[..at], from, to) == 0
  }

  if at == 0 { return }
  spec rest = hops[1..][..at - 1]
  prove every next: NodeId {
    if links.count(hops[0], from, next) > 0 {
      not meets_change(links, changed, rest, next)
        and if at < hops.size and changed.has((hops[at], to)) { paths(links, rest, next, to) == 0 }
    }
  } by {
    unaffected_partway(links, changed, hops[1..], at - 1, next, to)
  }
}

proof fn spread_still_right(
  spread: Spread,
  now: Links,
  then: Links,
  changed: Set<(Hop, NodeId)>,
  hops: [Hop],
  from: NodeId,
) {
  require differ_only_at(now, then, changed), not meets_change(now, changed, hops, from)
  require spread.is_from(then, hops, from)
  claim spread.is_from(now, hops, from)

  prove every at in 0..=hops.size {
    every to: NodeId {
      paths(now, hops[..at], from, to) == paths(then, hops[..at], from, to)
        and if at < hops.size and changed.has((hops[at], to)) {
          paths(now, hops[..at], from, to) == 0
        }
    }
  } by {
    unaffected_partway(now, changed, hops, at, from, to)
    unaffected(now, then, changed, hops[..at], from, to)
  }
}

proof fn still_right(
  before: Product,
  after: Product,
  now: Links,
  then: Links,
  changed: Set<(Hop, NodeId)>,
  hops: [Hop],
) {
  require differ_only_at(now, then, changed), is_right(before, then, hops)
  require every node, row in after.rows {
    not meets_change(now, changed, hops, node) and identical(before.rows.get(node), some(row))
  }

  require every node, count in after.own_counts {
    not meets_change(now, changed, hops, node) and before.own_counts.get(node) == count
  }

  require every node, spread in after.spreads {
    not meets_change(now, changed, hops, node) and identical(before.spreads.get(node), some(spread))
  }

  claim is_right(after, now, hops)

  prove every node, spread in after.spreads { spread.is_from(now, hops, node) } by {
    spread_still_right(spread, now, then, changed, hops, node)
  }

  prove every node: NodeId, to: NodeId {
    meets_change(now, changed, hops, node)
      or paths(now, hops, node, to) == paths(then, hops, node, to)
  } by {
    if not meets_change(now, changed, hops, node) { unaffected(now, then, changed, hops, node, to) }
  }

  prove every node, _ in after.own_counts {
    pattern_paths(now, hops, node, node) == pattern_paths(then, hops, node, node)
  } by {
    meeting(now, hops, node, node)
    meeting(then, hops, node, node)
  }
}
