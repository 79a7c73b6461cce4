// The private steps of the network's public calls.

part of alike

fn Network.find_link(self, relation: Relation, from: Str, to: Str) -> (Hop, NodeId, NodeId)
    fails NameError {
  hop = Hop { relation: @catalog.relation_id(relation), is_backward: false }
  (hop, @catalog.node_id(relation.from, from), @catalog.node_id(relation.to, to))
}

fn Network.set_links(edit self, counts: Map<LinkId, Count>) {
  proved require every link, _ in counts { @catalog.can_link(link) }
  claim identical(@catalog, old @catalog)
  claim every link: LinkId {
    @counter.links.count_of(link) == (counts.get(link) else (old @counter.links).count_of(link))
  }

  for link, count in counts {
    invariant every other: LinkId {
      is_done = counts.has(other) and not _rest.has(other)
      @counter.links.count_of(other)
        == if is_done { counts[other] } else { (old @counter.links).count_of(other) }
    }

    @counter.set_link(link.hop(), link.from, link.to, count)
  }
}

fn Network.remove_nodes(edit self, nodes: [NodeId]) {
  proved require nodes.all_distinct(node => node)
    and every node in nodes { @catalog.is_known(node) }
  claim @catalog.is_without(old @catalog, nodes)
  claim every link: LinkId {
    @counter.links.count_of(link)
      == if nodes.has(link.from) or nodes.has(link.to) {
        0
      } else {
        (old @counter.links).count_of(link)
      }
  }

  proof @catalog.links_are_known(@counter.links)
  touching = @counter.links.touching(nodes)
  for link in touching {
    invariant every other: LinkId {
      is_done = touching.has(other) and not _rest.has(other)
      @counter.links.count_of(other)
        == if is_done { 0 } else { (old @counter.links).count_of(other) }
    }

    @counter.set_link(link.hop(), link.from, link.to, 0)
  }

  for at, node in nodes {
    invariant @catalog.is_without(old @catalog, nodes[..at])

    @catalog.remove_node(node)
  }

  proof @catalog.covering(@counter.links)
}

// Gives the peers that a search found their names in place of their numbers.
fn Network.named(self, take found: List<Found>) -> List<Peer> {
  claim result.size == (old found).size
  claim every at, each in old found {
    result[at].name == @catalog.node_of(each.peer.node).name
      and identical(result[at].score, each.peer.score)
      and identical(result[at].evidence, each.evidence)
  }

  var peers = List<Peer>()
  for each in take found {
    Found { peer, evidence } = take each
    peers.push(Peer { name: @catalog.name(peer.node), score: peer.score, evidence })
  }

  peers
}
