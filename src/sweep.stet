// Drops from the cache what changes to the links have spoiled.
//
// A sweep drops just what's kept for the nodes whose paths could reach a changed link. The sweeps
// of a product never follow more links than working it out did. One that would drops the whole
// product instead.

part of cache

// Makes the cache right for today's links, given each hop and node whose links have changed.
pub fn Cache.sweep(edit self, links: Links, changed: Set<(Hop, NodeId)>) {
  proved require differ_only_at(links, @links, changed)
  claim @is_for(links)

  for at in 0..@products.size {
    invariant every i, entry in @products.entry_list() {
      if i < at {
        is_right(entry.value, links, entry.key)
      } else {
        is_right(entry.value, @links, entry.key)
      }
    }

    hops = copy @products.key_at(at)
    affected = affected_starts(links, changed, hops, edit @products.value_at(at).budget)
      else @products.value_at(at).nodes()
    spec before = @products.value_at(at)
    @room += forget(edit @products.value_at(at), affected)
    proof still_right(before, @products.value_at(at), links, @links, changed, hops)
  }

  @links = proof_only(links)
}

// An empty cache is right for any links, so a change needn't even be noted.
pub fn Cache.skip_sweep(edit self, links: ProofOnly<Links>) {
  proved require @is_empty()
  claim @is_for(links)

  @links = links
}

fn Product.nodes(self) -> Set<NodeId> {
  claim every node: NodeId {
    result.has(node) == (@rows.has(node) or @own_counts.has(node) or @spreads.has(node))
  }

  Set.of(@rows.keys() + @own_counts.keys() + @spreads.keys())
}

// Drops what a product holds for these nodes, and returns the room that it took.
fn forget(edit product: Product, nodes: Set<NodeId>) -> Int {
  claim every node, row in product.rows {
    not nodes.has(node) and identical((old product).rows.get(node), some(row))
  }

  claim every node, count in product.own_counts {
    not nodes.has(node) and (old product).own_counts.get(node) == count
  }

  claim every node, spread in product.spreads {
    not nodes.has(node) and identical((old product).spreads.get(node), some(spread))
  }

  claim result == room_taken(old product) - room_taken(product)

  var freed = 0
  for node in nodes {
    // Each node that's done has gone. The prover is slow to find that by itself.
    invariant every done: NodeId {
      if nodes.has(done) and not _rest.has(done) {
        not product.rows.has(done)
          and not product.own_counts.has(done)
          and not product.spreads.has(done)
      }
    }

    product.own_counts.swap_remove(node)
    if product.rows.swap_remove(node) is some(row) { freed += row.value.size + 1 }
    if product.spreads.swap_remove(node) is some(spread) { freed += spread.size() }
  }

  freed
}

// The nodes from which the hops can lead to a changed link. Today's links are enough to find them:
// up to the first changed link on a path, they're the same as the ones that the cache saw. Each
// link that's followed comes out of the budget, and the result is none if that isn't enough.
fn affected_starts(
  links: Links,
  changed: Set<(Hop, NodeId)>,
  hops: [Hop],
  edit budget: Int,
) -> Set<NodeId>? {
  claim if result is some(starts) {
    every node: NodeId {
      starts.has(node) or not meets_change(links, changed, hops, node)
    }
  }

  var affected = Set<NodeId>()
  for at, hop in reverse hops {
    // Working from the last hop to the first, `affected` covers the hops that are done.
    invariant every node: NodeId {
      affected.has(node) or not meets_change(links, changed, hops[at..], node)
    }

    effort = links.links_into(hop, affected)
    if effort > budget { return none }
    budget -= effort

    var earlier = links.sources(hop, affected)
    add_changed(edit earlier, changed, hop)
    affected = earlier
  }

  affected
}

fn add_changed(edit nodes: Set<NodeId>, changed: Set<(Hop, NodeId)>, hop: Hop) {
  claim every node: NodeId {
    nodes.has(node) == ((old nodes).has(node) or changed.has((hop, node)))
  }

  for (changed_hop, node) in changed {
    invariant every other: NodeId {
      is_done = changed.has((hop, other)) and not _rest.has((hop, other))
      nodes.has(other) == ((old nodes).has(other) or is_done)
    }

    if changed_hop == hop { nodes.add(node) }
  }
}

pub spec fn differ_only_at(now: Links, then: Links, changed: Set<(Hop, NodeId)>) -> Bool {
  every hop: Hop, from: NodeId, to: NodeId {
    changed.has((hop, from)) or now.count(hop, from, to) == then.count(hop, from, to)
  }
}
