// Gives numbers to a network's nodes and relations, and refuses names that it doesn't know.

import ./links { Hop, LinkId, Links }
import ./paths { first_link, last_link, paths, pattern_paths, retraced, same_both_ways }
import ./patterns { Pattern, Relation }
import ./rows { Count, NodeId }

// Nodes of different types may have the same name.
pub data Node { node_type: Text, name: Text }

pub Node is Shown {
  fn text(self) -> Text { "{@node_type} {@name}" }
}

// `count` is the number of parallel links of the relation between these two nodes.
pub data Link { relation: Relation, from: Text, to: Text, count: Int }

pub type NameError =
  | unknown_node(Node)
  | unknown_relation(Relation)
  // This relation already has the name, and joins other node types.
  | name_taken(Relation)

NameError is Shown {
  fn text(self) -> Text {
    match self {
      :unknown_node(node) => "the network has no {node}"
      :unknown_relation(relation) => "the network has no relation {relation}"
      :name_taken(relation) => "that name is taken by the relation {relation}"
    }
  }
}

// A vacant slot is marked with its own number, so that no name finds it and no two are equal.
type Slot { node: Node, vacancy: NodeId? = none }

fn Slot.vacant(id: NodeId) -> Slot { Slot { node: Node { node_type: "", name: "" }, vacancy: id } }

// A position in `slots` or `relations` serves as a number. A removed node leaves its slot vacant,
// so no other node is renumbered. New nodes fill the vacancies first, so whatever is kept by
// number, here or in the cache, is bounded by the most nodes that there have been at once.
pub type Catalog { slots: Set<Slot>, vacancies: List<NodeId>, relations: Map<Text, Relation> }
  claim every at, slot in @slots.keys() { slot.vacancy is none or slot == Slot.vacant(at) }

  claim every id in @vacancies { @slots.has(Slot.vacant(id)) }
  claim @vacancies.all_distinct(id => id)

pub fn Catalog.new() -> Catalog { Catalog { slots: Set(), vacancies: [], relations: Map() } }

pub fn Catalog.add_node(edit self, take node: Node) {
  claim @slots.has(Slot { node: old node }) and @extends(old self)

  // A set fills a gap with its last key, which moves the new node into the vacant slot.
  if @slots.put(Slot { node }) and @vacancies.pop() is some(id) {
    @slots.swap_remove(Slot.vacant(id))
  }
}

pub fn Catalog.remove_node(edit self, id: NodeId) {
  proved require @is_known(id)
  claim @is_without(old self, [id])

  slot = Slot { node: @node(id) }
  @slots.put(Slot.vacant(id))
  @slots.swap_remove(slot)
  @vacancies.push(id)
}

pub fn Catalog.add_relation(edit self, relation: Relation) fails NameError {
  claim @extends(old self)
  claim fails == (old self).is_name_taken(relation)
  claim if succeeds { @has_relation(relation) }

  known = @relations.get_or_insert(relation.name, relation)
  if known != relation { fail :name_taken(known) }
}

pub fn Catalog.node(self, id: NodeId) -> read Node {
  claim result == @node_of(id)

  @slots.key_at(id).node
}

pub fn Catalog.name(self, id: NodeId) -> Str { @node(id).name }

pub fn Catalog.node_id(self, node_type: Str, name: Str) -> NodeId fails NameError {
  claim succeeds == @has_node(node_type, name)
  claim if succeeds { result == @id_of(node_type, name) }

  @slots.position(Slot { node: Node { node_type, name } })
    else fail :unknown_node(Node { node_type, name })
}

// The names of a type's nodes, in no particular order.
pub fn Catalog.names(self, node_type: Str) -> List<Text> {
  claim every name: Text { result.has(name) == @has_node(node_type, name) }

  var names = List<Text>()
  for slot in @slots {
    invariant every name: Text {
      names.has(name)
        == (@has_node(node_type, name) and not _rest.has(Slot { node: Node { node_type, name } }))
    }

    if slot.vacancy is none and slot.node.node_type == node_type { names.push(slot.node.name) }
  }

  names
}

pub fn Catalog.relation_list(self) -> List<Relation> { @relations.values() }

pub fn Catalog.relation_id(self, relation: Relation) -> Size fails NameError {
  claim succeeds == @has_relation(relation)
  claim if succeeds { result == @hop_of(relation, false).relation }

  id = @relations.position(relation.name) else fail :unknown_relation(relation)
  if @relations.value_at(id) != relation { fail :unknown_relation(relation) }
  id
}

pub fn Catalog.relation(self, id: Size) -> read Relation { @relations.value_at(id) }

pub fn Catalog.link(self, id: LinkId, count: Count) -> Link {
  Link {
    relation: @relation(id.relation),
    from: @name(id.from),
    to: @name(id.to),
    count: Int(count),
  }
}

// Links are listed in the order of these names.
pub fn Catalog.link_names(self, id: LinkId) -> (Str, Str, Str) {
  (@relation(id.relation).name, @name(id.from), @name(id.to))
}

// The hops from a pattern's start to its middle.
pub fn Catalog.outward_hops(self, pattern: Pattern) -> List<Hop> fails NameError {
  claim succeeds == @has_relations(pattern)
  claim if succeeds { result == @hops_of(pattern) }

  pattern.outward.map(step => {
    Hop { relation: @relation_id(step.relation), is_backward: step.is_backward }
  })
}

// Claims use the definitions below. A number means nothing unless the catalog has the name.

// A proof's strings can be of any size, but a node's can't, so `has_node` and `id_of` test this
// before they build one. This package's own proofs pass without it, but a program that searches for
// peers then can't be proved or released. Only slow/callers.sh shows that.
spec fn fit_in_node(node_type: Str, name: Str) -> Bool {
  node_type.size <= Size.max_items() and name.size <= Size.max_items()
}

pub spec fn Catalog.has_node(self, node_type: Str, name: Str) -> Bool {
  fit_in_node(node_type, name) and @slots.has(Slot { node: Node { node_type, name } })
}

pub spec fn Catalog.has_relation(self, relation: Relation) -> Bool {
  @relations.get(relation.name) == relation
}

pub spec fn Catalog.is_name_taken(self, relation: Relation) -> Bool {
  @relations.has(relation.name) and not @has_relation(relation)
}

pub spec fn Catalog.has_relations(self, pattern: Pattern) -> Bool {
  every step in pattern.outward { @has_relation(step.relation) }
}

pub spec fn Catalog.id_of(self, node_type: Str, name: Str) -> NodeId {
  if not fit_in_node(node_type, name) { return 0 }
  @slots.position(Slot { node: Node { node_type, name } }) else 0
}

pub spec fn Catalog.hop_of(self, relation: Relation, is_backward: Bool) -> Hop {
  Hop { relation: @relations.position(relation.name) else 0, is_backward }
}

pub spec fn Catalog.link_id(self, relation: Relation, from: Str, to: Str) -> LinkId {
  LinkId {
    relation: @hop_of(relation, false).relation,
    from: @id_of(relation.from, from),
    to: @id_of(relation.to, to),
  }
}

pub spec fn Catalog.hops_of(self, pattern: Pattern) -> [Hop] {
  pattern.outward.map(step => @hop_of(step.relation, step.is_backward))
}

pub spec fn Catalog.node_of(self, id: NodeId) -> Node {
  if @slots.keys().get(id) is some(slot) { slot.node } else { Node { node_type: "", name: "" } }
}

pub spec fn Catalog.is_known(self, id: NodeId) -> Bool {
  @slots.keys().get(id) is some(slot) and slot.vacancy is none
}

// The number is that of a node of this type.
pub spec fn Catalog.has_id(self, id: NodeId, node_type: Str) -> Bool {
  @is_known(id) and @node_of(id).node_type == node_type
}

// Each link belongs to a known relation, and joins known nodes of that relation's types. A link
// starts at both of its ends, one for each direction.
pub spec fn Catalog.covers(self, links: Links) -> Bool {
  every hop: Hop, from: NodeId, to: NodeId {
    if links.count(hop, from, to) > 0 { @can_start(hop, from) }
  }
}

// The link's relation is known, and its ends are known nodes of that relation's types.
pub spec fn Catalog.can_link(self, link: LinkId) -> Bool {
  @can_start(link.hop(), link.from) and @can_start(link.hop().reversed(), link.to)
}

pub spec fn Catalog.end_type(self, hop: Hop) -> Text {
  relation = @relations.values().get(hop.relation) else return ""
  if hop.is_backward { relation.from } else { relation.to }
}

pub spec fn Catalog.can_start(self, hop: Hop, from: NodeId) -> Bool {
  relation = @relations.values().get(hop.relation) else return false
  @has_id(from, if hop.is_backward { relation.to } else { relation.from })
}

// Every name that the earlier catalog had still has the same number, and so keeps its links.
pub spec fn Catalog.extends(self, earlier: Catalog) -> Bool {
  keeps_nodes = every id: NodeId {
    if earlier.is_known(id) { @is_known(id) and @node_of(id) == earlier.node_of(id) }
  }

  keeps_nodes and earlier.relations.entry_list().is_prefix_of(@relations.entry_list())
}

// These nodes have gone, and every other name still has the same number.
pub spec fn Catalog.is_without(self, earlier: Catalog, gone: [NodeId]) -> Bool {
  identical(@relations, earlier.relations) and every id: NodeId {
    @is_known(id) == (earlier.is_known(id) and not gone.has(id))
      and if @is_known(id) { @node_of(id) == earlier.node_of(id) }
  }
}

pub proof fn Catalog.ids_are_unique(self) {
  claim every id: NodeId {
    node = @node_of(id)
    if @is_known(id) {
      @has_node(node.node_type, node.name) and @id_of(node.node_type, node.name) == id
    }
  }
}

// A node has one number, and a number has one node.
pub proof fn Catalog.numbering(self, node_type: Str) {
  claim every name: Text {
    id = @id_of(node_type, name)
    if @has_node(node_type, name) { @has_id(id, node_type) and @node_of(id).name == name }
  }

  claim every id: NodeId {
    name = @node_of(id).name
    if @has_id(id, node_type) { @has_node(node_type, name) and @id_of(node_type, name) == id }
  }
}

// No link leads to or from a vacant slot.
pub proof fn Catalog.ends_are_known(self, links: Links) {
  require @covers(links)
  claim every hop: Hop, from: NodeId, to: NodeId {
    if links.count(hop, from, to) > 0 { @is_known(from) and @is_known(to) }
  } by {
    prove links.count(hop, from, to) == links.count(hop.reversed(), to, from)
  }
}

// This restates `is_without` by names.
pub proof fn Catalog.remaining_names(self, earlier: Catalog, gone: [NodeId]) {
  require @is_without(earlier, gone)
  claim every node_type: Text, name: Text {
    id = earlier.id_of(node_type, name)
    @has_node(node_type, name) == (earlier.has_node(node_type, name) and not gone.has(id))
      and if @has_node(node_type, name) { @id_of(node_type, name) == id }
  }
}

// These two restate `covers` with one link in place of its two directions.
pub proof fn Catalog.links_are_known(self, links: Links) {
  require @covers(links)
  claim every link: LinkId {
    if links.count_of(link) > 0 { @can_link(link) }
  } by {
    prove links.count_of(link) == links.count(link.hop().reversed(), link.to, link.from)
  }
}

pub proof fn Catalog.covering(self, links: Links) {
  require every link: LinkId {
    if links.count_of(link) > 0 { @can_link(link) }
  }

  claim @covers(links)

  prove every hop: Hop, from: NodeId, to: NodeId {
    if links.count(hop, from, to) > 0 { @can_start(hop, from) }
  } by {
    spec link = if hop.is_backward {
      LinkId { relation: hop.relation, from: to, to: from }
    } else {
      LinkId { relation: hop.relation, from, to }
    }

    prove links.count_of(link) == links.count(hop, from, to)
  }
}

// A pattern's paths only end at known nodes of the type that it compares.
pub proof fn Catalog.path_ends(self, links: Links, pattern: Pattern, from: NodeId, to: NodeId) {
  require @covers(links), @has_relations(pattern)
  claim if pattern_paths(links, @hops_of(pattern), from, to) > 0 {
    @has_id(to, pattern.node_type())
  }

  spec outward = @hops_of(pattern)
  same_both_ways(links, outward, from, to)
  first_link(links, outward + retraced(outward), to, from)
}

// Paths along some hops only end at known nodes of the last hop's type.
pub proof fn Catalog.middle_type(self, links: Links, hops: [Hop], from: NodeId, to: NodeId) {
  require @covers(links), hops.size > 0, paths(links, hops, from, to) > 0
  claim @has_id(to, @end_type(hops[hops.size - 1]))

  spec hop = hops[hops.size - 1]
  prove hops == hops[..hops.size - 1] + [hop]
  last_link(links, hops[..hops.size - 1], hop, from, to)
  prove every last: NodeId {
    links.count(hop, last, to) == links.count(hop.reversed(), to, last)
  }

  prove @can_start(hop.reversed(), to)
}
