// Path counts don't depend on the numbers that nodes and relations were given, and so not on the
// order in which they were added. This is only for claims and their proofs.

import ./catalog { Catalog }
import ./links { Hop, Links }
import ./paths { paths, pattern_paths, retraced }
import ./patterns { Pattern, Relation }
import ./rows { NodeId }
import ./sums { all_nodes, sum_of_one_term }

// A network without its cache.
pub data Graph { catalog: Catalog, links: Links }

// The graphs have the same nodes, relations and links, by name.
pub spec fn Graph.matches(self, other: Graph) -> Bool {
  @catalog.covers(@links)
    and other.catalog.covers(other.links)
    and have_same_nodes(@catalog, other.catalog)
    and (every relation: Relation {
      @catalog.has_relation(relation) == other.catalog.has_relation(relation)
    })
    and every relation: Relation, from: Text, to: Text {
      if @can_link(relation, from, to) {
        @count(relation, from, to) == other.count(relation, from, to)
      }
    }
}

spec fn Graph.can_link(self, relation: Relation, from: Str, to: Str) -> Bool {
  @catalog.has_relation(relation)
    and @catalog.has_node(relation.from, from)
    and @catalog.has_node(relation.to, to)
}

spec fn Graph.count(self, relation: Relation, from: Str, to: Str) -> Int {
  @links.count(
    @catalog.hop_of(relation, false),
    @catalog.id_of(relation.from, from),
    @catalog.id_of(relation.to, to),
  )
}

spec fn have_same_nodes(a: Catalog, b: Catalog) -> Bool {
  every node_type: Text, name: Text { a.has_node(node_type, name) == b.has_node(node_type, name) }
}

// The first number in one catalog is the same node as the second in the other.
spec fn is_same(a: Catalog, b: Catalog, in_a: NodeId, in_b: NodeId) -> Bool {
  a.is_known(in_a) and b.is_known(in_b) and a.node_of(in_a) == b.node_of(in_b)
}

spec fn is_same_hop(a: Graph, b: Graph, in_a: Hop, in_b: Hop) -> Bool {
  every from_a: NodeId, from_b: NodeId, to_a: NodeId, to_b: NodeId {
    if is_same(a.catalog, b.catalog, from_a, from_b) and is_same(a.catalog, b.catalog, to_a, to_b) {
      a.links.count(in_a, from_a, to_a) == b.links.count(in_b, from_b, to_b)
    }
  }
}

pub proof fn same_counts(a: Graph, b: Graph, pattern: Pattern, from: Str, to: Str) {
  spec node_type = pattern.node_type()
  spec out_a = a.catalog.hops_of(pattern)
  spec out_b = b.catalog.hops_of(pattern)
  spec from_a = a.catalog.id_of(node_type, from)
  spec from_b = b.catalog.id_of(node_type, from)
  spec to_a = a.catalog.id_of(node_type, to)
  spec to_b = b.catalog.id_of(node_type, to)

  require a.matches(b), a.catalog.has_relations(pattern)
  require a.catalog.has_node(node_type, from), a.catalog.has_node(node_type, to)

  claim pattern_paths(a.links, out_a, from_a, to_a) == pattern_paths(b.links, out_b, from_b, to_b)

  prove every at, step in pattern.outward {
    is_same_hop(a, b, out_a[at], out_b[at])
      and is_same_hop(a, b, out_a[at].reversed(), out_b[at].reversed())
  } by {
    same_hops(a, b, step.relation)
  }

  spec hops_a = out_a + retraced(out_a)
  spec hops_b = out_b + retraced(out_b)
  prove every at in 0..hops_a.size { is_same_hop(a, b, hops_a[at], hops_b[at]) }
  prove is_same(a.catalog, b.catalog, from_a, from_b) and is_same(a.catalog, b.catalog, to_a, to_b)
  same_paths(a, b, hops_a, hops_b, from_a, from_b, to_a, to_b)
}

proof fn same_hops(a: Graph, b: Graph, relation: Relation) {
  require a.matches(b), a.catalog.has_relation(relation)
  claim is_same_hop(a, b, a.catalog.hop_of(relation, false), b.catalog.hop_of(relation, false))
  claim is_same_hop(a, b, a.catalog.hop_of(relation, true), b.catalog.hop_of(relation, true))

  prove every from_a: NodeId, from_b: NodeId, to_a: NodeId, to_b: NodeId {
    if is_same(a.catalog, b.catalog, from_a, from_b) and is_same(a.catalog, b.catalog, to_a, to_b) {
      a.links.count(a.catalog.hop_of(relation, false), from_a, to_a)
          == b.links.count(b.catalog.hop_of(relation, false), from_b, to_b)
        and a.links.count(a.catalog.hop_of(relation, true), to_a, from_a)
          == b.links.count(b.catalog.hop_of(relation, true), to_b, from_b)
    }
  } by {
    count_by_names(a, relation, from_a, to_a)
    count_by_names(b, relation, from_b, to_b)
  }
}

proof fn count_by_names(graph: Graph, relation: Relation, from: NodeId, to: NodeId) {
  spec start = graph.catalog.node_of(from)
  spec end = graph.catalog.node_of(to)
  spec count = graph.links.count(graph.catalog.hop_of(relation, false), from, to)

  require graph.catalog.covers(graph.links), graph.catalog.has_relation(relation)
  require graph.catalog.is_known(from), graph.catalog.is_known(to)

  claim count == graph.links.count(graph.catalog.hop_of(relation, true), to, from)
  claim if start.node_type == relation.from and end.node_type == relation.to {
    graph.can_link(relation, start.name, end.name)
      and count == graph.count(relation, start.name, end.name)
  } else {
    count == 0
  }

  graph.catalog.ids_are_unique()
}

proof fn same_paths(
  a: Graph,
  b: Graph,
  hops_a: [Hop],
  hops_b: [Hop],
  from_a: NodeId,
  from_b: NodeId,
  to_a: NodeId,
  to_b: NodeId,
) {
  require a.catalog.covers(a.links),
    b.catalog.covers(b.links),
    have_same_nodes(a.catalog, b.catalog)
  require hops_a.size == hops_b.size
  require every at in 0..hops_a.size { is_same_hop(a, b, hops_a[at], hops_b[at]) }
  require is_same(a.catalog, b.catalog, from_a, from_b), is_same(a.catalog, b.catalog, to_a, to_b)
  decreases hops_a.size
  claim paths(a.links, hops_a, from_a, to_a) == paths(b.links, hops_b, from_b, to_b)

  if hops_a.size == 0 { return }
  spec hop_a = hops_a[0]
  spec hop_b = hops_b[0]
  spec rest_a = hops_a[1..]
  spec rest_b = hops_b[1..]

  prove every next_a: NodeId, next_b: NodeId {
    if is_same(a.catalog, b.catalog, next_a, next_b) {
      a.links.count(hop_a, from_a, next_a) * paths(a.links, rest_a, next_a, to_a)
        == b.links.count(hop_b, from_b, next_b) * paths(b.links, rest_b, next_b, to_b)
    }
  } by {
    same_paths(a, b, rest_a, rest_b, next_a, next_b, to_a, to_b)
  }

  prove every next: NodeId {
    a.catalog.is_known(next) or a.links.count(hop_a, from_a, next) == 0
  } by {
    prove a.links.count(hop_a, from_a, next) == a.links.count(hop_a.reversed(), next, from_a)
  }

  prove every next: NodeId {
    b.catalog.is_known(next) or b.links.count(hop_b, from_b, next) == 0
  } by {
    prove b.links.count(hop_b, from_b, next) == b.links.count(hop_b.reversed(), next, from_b)
  }

  same_sums(
    a.catalog,
    b.catalog,
    next => a.links.count(hop_a, from_a, next) * paths(a.links, rest_a, next, to_a),
    next => b.links.count(hop_b, from_b, next) * paths(b.links, rest_b, next, to_b),
  )
}

// A sum over the known nodes is the same however they're numbered.
proof fn same_sums(a: Catalog, b: Catalog, f: fn(NodeId) -> Int, g: fn(NodeId) -> Int) {
  require have_same_nodes(a, b)
  require every id: NodeId {
    (a.is_known(id) or f(id) == 0) and (b.is_known(id) or g(id) == 0)
  }

  require every in_a: NodeId, in_b: NodeId {
    if is_same(a, b, in_a, in_b) { f(in_a) == g(in_b) }
  }

  claim all_nodes().sum(f) == all_nodes().sum(g)

  prove every in_a in all_nodes() {
    f(in_a) == all_nodes().sum(in_b => if is_same(a, b, in_a, in_b) { f(in_a) } else { 0 })
  } by {
    one_twin(a, b, in_a)
    sum_of_one_term(twin(a, b, in_a), in_b => if is_same(a, b, in_a, in_b) { f(in_a) } else { 0 })
  }

  prove every in_b in all_nodes() {
    g(in_b) == all_nodes().sum(in_a => if is_same(a, b, in_a, in_b) { f(in_a) } else { 0 })
  } by {
    one_twin(b, a, in_b)
    sum_of_one_term(twin(b, a, in_b), in_a => if is_same(a, b, in_a, in_b) { f(in_a) } else { 0 })
  }

  sum_by_rows_or_columns(
    all_nodes(),
    all_nodes(),
    (in_a, in_b) => if is_same(a, b, in_a, in_b) { f(in_a) } else { 0 },
    f,
    g,
  )
}

spec fn twin(a: Catalog, b: Catalog, in_a: NodeId) -> NodeId {
  b.id_of(a.node_of(in_a).node_type, a.node_of(in_a).name)
}

proof fn one_twin(a: Catalog, b: Catalog, in_a: NodeId) {
  require have_same_nodes(a, b)
  claim every in_b: NodeId {
    is_same(a, b, in_a, in_b) == (a.is_known(in_a) and in_b == twin(a, b, in_a))
  }
}
