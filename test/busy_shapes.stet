// Checks that busy peers cost a user nothing, wherever along the way out their paths spread.

import alike { Network, Pattern, Relation }
import ./timing { Cases }

const wide = 10_000
const bots: List<Text> = ["bot 1", "bot 2"]

// A case takes about a tenth of this, and several times it if each user follows the bots' links.
const time_limit = 2s

// Gives the number of nodes after each step. A bot's paths first go through nodes that are its own,
// and then reach all those that the users' paths do.
data Shape { own: List<Int>, shared: List<Int> }

// Every way out of up to four steps whose layers are each a lone hub or wide. Once the users' paths
// have met they don't spread again, since each user would then be busy too.
fn every_shape() -> List<Shape> {
  var shapes = List<Shape>()
  for steps in 1..=4 {
    for bits in 0..1 << steps {
      sizes = List.filled_by(steps, at => if (bits >> at) & 1 == 1 { wide } else { 1 })
      for own in 0..steps {
        if sizes[own..].reversed().is_sorted() {
          shapes.push(Shape { own: sizes[..own], shared: sizes[own..] })
        }
      }
    }
  }

  shapes
}

// Some nodes whose names are a prefix and a number.
data Group { prefix: Text, size: Int }

fn Group.name(self, number: Int) -> Text {
  if @size == 1 { @prefix } else { "{@prefix} {number}" }
}

// Links a lone node to every node of the other group, and two wide groups node by node.
fn link(edit network: Network, relation: Relation, from: Group, to: Group) {
  for number in 0..max(from.size, to.size) {
    network.add_node(relation.from, from.name(number))
    network.add_node(relation.to, to.name(number))
    network.set_link(relation, from.name(number), to.name(number))
  }
}

type Layered { network: Network, pattern: Pattern }

fn Layered.new(shape: Shape) -> Layered {
  var network = Network()
  relations = List.filled_by(shape.own.size + shape.shared.size, at => {
    network.add_relation("from {at}", "{at}", "{at + 1}")
  })

  var owners = bots.map(prefix => ([1] + copy shape.own).map(size => Group { prefix, size }))
  owners.push(List.filled(1 + shape.own.size, Group { prefix: "user", size: wide }))
  for own in take owners {
    groups = own + shape.shared.map(size => Group { prefix: "shared", size })
    for at, relation in relations { link(edit network, relation, groups[at], groups[at + 1]) }
  }

  Layered { network, pattern: Pattern.round_trip(relations.map(relation => relation.forward())) }
}

fn Layered.explain_all(take self) {
  for number in 0..wide {
    user = "user {number}"
    for evidence in [
      @network.explain(@pattern, user, bots[0]),
      @network.explain(@pattern, bots[1], user),
    ] {
      if evidence.connectors.map(each => each.paths) != [evidence.overlap.shared] {
        panic("one connector should carry every shared path")
      }
    }
  }
}

// With `count` above 1, each search follows a change to a link that no bot's paths take.
fn Layered.list_all_peers(take self, count: Int) {
  for number in 0..wide {
    user = "user {number}"
    first = @network.links("0", user)[0]
    @network.set_link(first.relation, user, first.to, count)
    if @network.peers(@pattern, user).map(peer => peer.name) != bots { panic("peers are wrong") }
  }
}

fn main() -> u8 {
  var cases = Cases()
  for shape in every_shape() {
    layered = Layered(shape)
    cases.run("evidence in {shape}", time_limit, () => (copy layered).explain_all())

    // Where the users' paths meet, each search has to score them all.
    if shape.shared.has(1) { continue }
    for count in [1, 2] {
      cases.run("peers in {shape}, with counts of {count}", time_limit, () => {
        (copy layered).list_all_peers(count)
      })
    }
  }

  cases.exit_code()
}
