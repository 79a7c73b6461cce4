// The lemmas behind the claims about merges.

part of merging

// A node is one of the others just if its name is listed, and isn't the kept one.
pub proof fn Merge.by_names(self, catalog: Catalog, node_type: Str, keep: Str, names: [Str]) {
  require @is_of(catalog, node_type, keep, names)
  claim every other_type: Text, name: Text {
    if catalog.has_node(other_type, name) {
      @others.has(catalog.id_of(other_type, name))
        == (other_type == node_type and name != keep and names.has(name))
    }
  }
}

// A node's links go to the number that its new name has after the merge.
pub proof fn Merge.renaming(
  self,
  before: Catalog,
  after: Catalog,
  node_type: Str,
  keep: Str,
  names: [Str],
  other_type: Str,
  name: Str,
) {
  spec id = before.id_of(other_type, name)

  require @is_of(before, node_type, keep, names), after.is_without(before, @others.keys())

  claim if before.has_node(other_type, name) {
    if other_type == node_type and (name == keep or names.has(name)) {
      @target(id) == @kept and after.id_of(other_type, keep) == @kept
    } else {
      @target(id) == id and id != @kept and after.id_of(other_type, name) == id
    }
  }

  after.remaining_names(before, @others.keys())
  @by_names(before, node_type, keep, names)
}

// A link's count partway through a merge, when only the links that are `done` have moved.
spec fn count_so_far(
  links: Links,
  counts: Map<LinkId, Count>,
  done: [LinkId],
  link: LinkId,
) -> Int {
  if done.has(link) { return 0 }
  counts.get(link) else links.count_of(link)
}

spec fn keeps_totals(links: Links, counts: Map<LinkId, Count>, done: [LinkId]) -> Bool {
  every relation: Size {
    total(relation, link => count_so_far(links, counts, done, link))
      == total(relation, link => links.count_of(link))
  }
}

proof fn none_moved(links: Links) { claim keeps_totals(links, Map(), []) }

proof fn one_more_moved(
  links: Links,
  before: Map<LinkId, Count>,
  after: Map<LinkId, Count>,
  done: [LinkId],
  next: LinkId,
  moved: LinkId,
) {
  require keeps_totals(links, before, done), next.relation == moved.relation, next != moved
  require not done.has(next), not done.has(moved), not before.has(next)
  require after.get(moved) is some(sum)
    and sum == (before.get(moved) else links.count_of(moved)) + links.count_of(next)
  require every link: LinkId { link == moved or after.get(link) == before.get(link) }
  claim keeps_totals(links, after, done + [next])

  transfer(
    next,
    moved,
    link => count_so_far(links, before, done, link),
    link => count_so_far(links, after, done + [next], link),
  )
}

proof fn Merge.all_moved(self, links: Links, counts: Map<LinkId, Count>, done: [LinkId]) {
  require every link: LinkId {
    @count_after(links, counts, link) == count_so_far(links, counts, done, link)
  }

  claim every relation: Size {
    total(relation, link => @count_after(links, counts, link))
      == total(relation, link => count_so_far(links, counts, done, link))
  }
}
