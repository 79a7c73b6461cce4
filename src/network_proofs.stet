// The lemmas behind the network's claims, and behind the laws in proved.stet.

part of alike

// There are as many paths in each direction, and they can't outnumber the mean of each node's own.
// Nodes that share a path each have one of their own.
pub proof fn Network.count_laws(self, pattern: Pattern, a: Str, b: Str) {
  claim @true_count(pattern, a, b) == @true_count(pattern, b, a)
  claim 2 * @true_count(pattern, a, b) <= @true_count(pattern, a, a) + @true_count(pattern, b, b)
  claim if @true_count(pattern, a, b) > 0 {
    @true_count(pattern, a, a) > 0 and @true_count(pattern, b, b) > 0
  }

  spec a_id = @catalog.id_of(pattern.node_type(), a)
  spec b_id = @catalog.id_of(pattern.node_type(), b)
  same_both_ways(@counter.links, @catalog.hops_of(pattern), a_id, b_id)
  at_most_own(@counter.links, @catalog.hops_of(pattern), a_id, b_id)
  own_if_shared(@counter.links, @catalog.hops_of(pattern), a_id, b_id)
}

proof fn Network.single_score(self, pattern: Pattern, name: Str, peer: Str) {
  spec score = @true_overlap(pattern, name, peer).score()

  claim @true_score(blends.single(pattern), name, peer) == score

  @count_laws(pattern, name, peer)
}

// A blend can score two nodes in both directions or in neither, and their scores are the same.
pub proof fn Network.blend_laws(self, blend: Blend, a: Str, b: Str) {
  claim @can_score(blend, a, b) == @can_score(blend, b, a)
  claim identical(@true_score(blend, a, b), @true_score(blend, b, a))

  prove every part in blend.parts {
    @true_count(part.pattern, a, b) == @true_count(part.pattern, b, a)
  } by {
    @count_laws(part.pattern, a, b)
  }

  prove identical(@part_scores(blend, a, b), @part_scores(blend, b, a))
}

// What's true of a search by the nodes' numbers is true by their names.
proof fn Network.search_by_names(self, blend: Blend, name: Str) {
  spec node_type = blend.node_type()
  spec search = Search {
    catalog: @catalog,
    links: @counter.links,
    blend,
    node: @catalog.id_of(node_type, name),
  }

  require @catalog.has_node(node_type, name)

  claim every peer: Text {
    id = @catalog.id_of(node_type, peer)
    if @catalog.has_node(node_type, peer) {
      search.is_candidate(id) == @is_candidate(blend, name, peer)
        and identical(search.score(id), @true_score(blend, name, peer))
        and if search.knows_relations() { search.can_score(id) == @can_score(blend, name, peer) }
    }
  } by {
    prove identical(
      search.part_scores(@catalog.id_of(node_type, peer)),
      @part_scores(blend, name, peer),
    )
  }

  claim if search.knows_relations() { search.can_score_all() == @can_score_all(blend, name) } by {
    @catalog.numbering(node_type)
    prove every id: NodeId {
      if search.is_candidate(id) { @catalog.has_id(id, node_type) }
    } by {
      search.candidate_type(id)
    }
  }
}

// Networks that match have the same counts.
pub proof fn Network.matching_counts(self, other: Network, pattern: Pattern, a: Str, b: Str) {
  require @matches(other)
  claim @knows(pattern, a, b) == other.knows(pattern, a, b)
  claim if @knows(pattern, a, b) {
    @true_count(pattern, a, b) == other.true_count(pattern, a, b)
      and @counts_fit(pattern, a, b) == other.counts_fit(pattern, a, b)
      and @true_overlap(pattern, a, b) == other.true_overlap(pattern, a, b)
  }

  if not @knows(pattern, a, b) { return }
  spec graph = Graph { catalog: @catalog, links: @counter.links }
  spec other_graph = Graph { catalog: other.catalog, links: other.counter.links }
  same_counts(graph, other_graph, pattern, a, b)
  same_counts(graph, other_graph, pattern, a, a)
  same_counts(graph, other_graph, pattern, b, b)
}

// They have the same candidates and scores too.
pub proof fn Network.matching_scores(self, other: Network, blend: Blend, name: Str, peer: Str) {
  require @matches(other)
  claim @can_score(blend, name, peer) == other.can_score(blend, name, peer)
  claim if @can_score(blend, name, peer) {
    identical(@true_score(blend, name, peer), other.true_score(blend, name, peer))
  }

  claim if @can_score(blend, name, name) {
    @is_candidate(blend, name, peer) == other.is_candidate(blend, name, peer)
  }

  prove every part in blend.parts {
    @knows(part.pattern, name, peer) == other.knows(part.pattern, name, peer)
      and if @knows(part.pattern, name, peer) {
        @true_count(part.pattern, name, peer) == other.true_count(part.pattern, name, peer)
          and @counts_fit(part.pattern, name, peer) == other.counts_fit(part.pattern, name, peer)
          and @true_overlap(part.pattern, name, peer)
            == other.true_overlap(part.pattern, name, peer)
      }
  } by {
    @matching_counts(other, part.pattern, name, peer)
  }

  prove if @can_score(blend, name, peer) {
    identical(@part_scores(blend, name, peer), other.part_scores(blend, name, peer))
  }
}

// So the best peers of one are the best of the other.
pub proof fn Network.matching_peers(self, other: Network, blend: Blend, name: Str, limit: Size) {
  require @matches(other)
  claim @can_score_all(blend, name) == other.can_score_all(blend, name)
  claim every here: List<Peer>, there: List<Peer> {
    if @can_score_all(blend, name)
        and @are_best(here, blend, name, limit)
        and other.are_best(there, blend, name, limit) {
      have_same_ranks(here, there)
    }
  } by {
    @one_ranking(here, there, blend, name, limit, max(here.size, there.size))
  }

  prove every peer: Text {
    @can_score(blend, name, peer) == other.can_score(blend, name, peer)
      and (if @can_score(blend, name, peer) {
        identical(@true_score(blend, name, peer), other.true_score(blend, name, peer))
      })
      and if @can_score(blend, name, name) {
        @is_candidate(blend, name, peer) == other.is_candidate(blend, name, peer)
      }
  } by {
    @matching_scores(other, blend, name, peer)
  }
}

// Only one list of peers is the best. This compares the first `count` of two such lists.
proof fn Network.one_ranking(
  self,
  a: [Peer],
  b: [Peer],
  blend: Blend,
  name: Str,
  limit: Size,
  count: Int,
) {
  require @are_best(a, blend, name, limit), @are_best(b, blend, name, limit), count >= 0
  decreases count
  claim min(a.size, count) == min(b.size, count)
  claim every at in 0..min(a.size, count) { a[at].name == b[at].name }

  if count == 0 { return }
  @one_ranking(a, b, blend, name, limit, count - 1)
  if a.size >= count { @next_in_rank(a, b, blend, name, limit, count - 1) }
  if b.size >= count { @next_in_rank(b, a, blend, name, limit, count - 1) }
}

proof fn Network.next_in_rank(
  self,
  a: [Peer],
  b: [Peer],
  blend: Blend,
  name: Str,
  limit: Size,
  at: Int,
) {
  require @are_best(a, blend, name, limit), @are_best(b, blend, name, limit)
  require 0 <= at < a.size, at <= b.size, every i in 0..at { a[i].name == b[i].name }
  claim at < b.size and (b[at].name == a[at].name or outranks(b[at], a[at].score, a[at].name))

  prove every i in 0..at { b[i].name != a[at].name }
}

// What a merge worked out by the nodes' numbers is true of the merged network, by their names.
proof fn Network.merged_links(
  self,
  earlier: Network,
  merge: Merge,
  counts: Map<LinkId, Count>,
  node_type: Str,
  keep: Str,
  others: [Str],
) {
  spec links = earlier.counter.links

  require merge.is_of(earlier.catalog, node_type, keep, others), merge.carries(links, counts)
  require @catalog.is_without(earlier.catalog, merge.others.keys())
  require every link: LinkId {
    @counter.links.count_of(link) == merge.count_after(links, counts, link)
  }

  claim every relation: Relation, from: Text, to: Text {
    @has_moved_link(earlier, node_type, keep, others, relation, from, to)
  } by {
    spec link = earlier.catalog.link_id(relation, from, to)
    merge.renaming(earlier.catalog, @catalog, node_type, keep, others, relation.from, from)
    merge.renaming(earlier.catalog, @catalog, node_type, keep, others, relation.to, to)
    prove earlier.true_links(relation, from, to) == links.count_of(link)
    prove @counter.links.count_of(merge.moved(link)) >= links.count_of(link)
    prove if merge.moved(link).from != merge.kept and merge.moved(link).to != merge.kept {
      @counter.links.count_of(link) == links.count_of(link)
    }
  }

  claim every relation: Size {
    total(relation, link => @counter.links.count_of(link))
      == total(relation, link => merge.count_after(links, counts, link))
  } by {
    same_total(
      relation,
      link => @counter.links.count_of(link),
      link => merge.count_after(links, counts, link),
    )
  }
}
