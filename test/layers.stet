// Networks with one layer of nodes for each type along a pattern's way out. The types are named
// "0", "1" and so on.

import alike { Network, Pattern, Relation }

pub data Layered { network: Network, relations: List<Relation>, pattern: Pattern }

// It has a relation for each step, and no nodes yet.
pub fn Layered.new(steps: Int) -> Layered {
  var network = Network()
  relations = List.filled_by(steps, at => network.add_relation("from {at}", "{at}", "{at + 1}"))
  pattern = Pattern.round_trip(relations.map(relation => relation.forward()))
  Layered { network, relations, pattern }
}

// Some of a layer's nodes, whose names are the prefix and a number from 0.
pub data Group { prefix: Text = "", size: Int }

// Adds a group to each layer. A lone node is linked to every node of the groups beside it, and two
// wide groups are linked node by node.
pub fn Layered.add(edit self, groups: [Group]) {
  for at, group in groups {
    for number in 0..group.size { @network.add_node("{at}", group.name(number)) }
  }

  for at, relation in @relations {
    for number in 0..max(groups[at].size, groups[at + 1].size) {
      @network.set_link(relation, groups[at].name(number), groups[at + 1].name(number))
    }
  }
}

fn Group.name(self, number: Int) -> Text { "{@prefix}{number % @size}" }

// Every list of sizes for this many layers, each of which is a lone node or wide.
pub fn every_shape(layers: Int, wide: Int) -> List<List<Int>> {
  List.filled_by(1 << layers, bits => {
    List.filled_by(layers, at => if (bits >> at) & 1 == 1 { wide } else { 1 })
  })
}
