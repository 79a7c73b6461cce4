// Works out what a merge does to the links, before any of them is changed.

part merging_proofs

import ./catalog { Catalog, NameError }
import ./links { LinkId, Links }
import ./patterns { Relation }
import ./rows { Count, NodeId, add_product, too_many }
import ./totals { same_total, total, transfer }

// What becomes of the counts of links that a merge gives the same relation and ends.
pub type Combine = add | largest

// A merge would have given this link a count that's too large for an Int.
pub data LinkOverflow { relation: Relation, from: Text, to: Text }

pub LinkOverflow is Shown {
  fn text(self) -> Text {
    "the merge would make too many {@relation.name} links from {@from} to {@to} to count"
  }
}

pub type Merge { pub readonly kept: NodeId, pub readonly others: Set<NodeId>, combine: Combine }
  claim not @others.has(@kept)

pub fn Merge.new(
  catalog: Catalog,
  node_type: Str,
  keep: Str,
  names: [Str],
  combine: Combine,
) -> Merge fails NameError {
  claim succeeds == are_known(catalog, node_type, keep, names)
  claim if succeeds {
    result.is_of(catalog, node_type, keep, names) and result.combine == combine
  }

  kept = catalog.node_id(node_type, keep)
  var others = Set<NodeId>()
  for at, name in names {
    invariant every node: NodeId {
      others.has(node) == any done in names[..at] { catalog.id_of(node_type, done) == node }
    }

    others.add(catalog.node_id(node_type, name))
  }

  others.swap_remove(kept)
  Merge { kept, others, combine }
}

// The new count of each link that one of the others' links moves to.
pub fn Merge.new_counts(self, links: Links) -> Map<LinkId, Count> {
  claim every moved, _ in result {
    any link: LinkId { links.count_of(link) > 0 and @moved(link) == moved }
  }

  claim @carries(links, result)
  claim if @combine is :add and all_fit(result) {
    every relation: Size {
      total(relation, link => @count_after(links, result, link))
        == total(relation, link => links.count_of(link))
    }
  }

  moving = links.touching(@others.keys()).into_list()
  var counts = Map<LinkId, Count>()
  proof none_moved(links)
  for at, link in moving {
    invariant if @combine is :add and all_fit(counts) { keeps_totals(links, counts, moving[..at]) }
    invariant every done in moving[..at] {
      counts.get(@moved(done)) is some(count) and count >= links.count_of(done)
    }

    invariant every moved, count in counts {
      count >= links.count_of(moved) and (moved.from == @kept or moved.to == @kept)
    }

    invariant every moved, _ in counts {
      any done: LinkId { links.count_of(done) > 0 and @moved(done) == moved }
    }

    spec before = counts
    moved = @moved(link)
    edit count = counts.get_or_insert(moved, links.count_of(moved))
    count = match @combine {
      :add => add_product(count, 1, links.count_of(link))
      :largest => max(count, links.count_of(link))
    }

    prove if @combine is :add and all_fit(counts) {
      keeps_totals(links, counts, moving[..at] + [link])
    } by {
      prove all_fit(before)
      one_more_moved(links, before, counts, moving[..at], link, moved)
    }
  }

  proof @all_moved(links, counts, moving)
  counts
}

pub fn Merge.moved(self, link: LinkId) -> LinkId {
  LinkId { ..link, from: @target(link.from), to: @target(link.to) }
}

fn Merge.target(self, node: NodeId) -> NodeId {
  if @others.has(node) { @kept } else { node }
}

// Fails with the first link, by its names, whose count is too large.
pub fn check_fit(catalog: Catalog, counts: Map<LinkId, Count>) fails LinkOverflow {
  claim succeeds == all_fit(counts)

  overflowed = counts.keys().filter(link => counts[link] == too_many)
  first = overflowed.min_by(link => catalog.link_names(link)) else return
  fail LinkOverflow {
    relation: catalog.relation(first.relation),
    from: catalog.name(first.from),
    to: catalog.name(first.to),
  }
}

// Claims use the definitions below.

// The merge has the numbers of these nodes.
pub spec fn Merge.is_of(self, catalog: Catalog, node_type: Str, keep: Str, names: [Str]) -> Bool {
  are_known(catalog, node_type, keep, names)
    and @kept == catalog.id_of(node_type, keep)
    and every node: NodeId {
      @others.has(node)
        == (node != @kept and any name in names { catalog.id_of(node_type, name) == node })
    }
}

pub spec fn are_known(catalog: Catalog, node_type: Str, keep: Str, names: [Str]) -> Bool {
  catalog.has_node(node_type, keep) and every name in names { catalog.has_node(node_type, name) }
}

pub spec fn all_fit(counts: Map<LinkId, Count>) -> Bool {
  every link: LinkId { counts.get(link) != too_many }
}

// A link's count once the other nodes have gone, and the new counts have been set.
pub spec fn Merge.count_after(self, links: Links, counts: Map<LinkId, Count>, link: LinkId) -> Int {
  if @others.has(link.from) or @others.has(link.to) { return 0 }
  counts.get(link) else links.count_of(link)
}

// No link's count shrinks as it moves, and only the kept node's links get new counts.
pub spec fn Merge.carries(self, links: Links, counts: Map<LinkId, Count>) -> Bool {
  every link: LinkId {
    @count_after(links, counts, @moved(link)) >= links.count_of(link)
      and if counts.has(link) { link.from == @kept or link.to == @kept }
  }
}
