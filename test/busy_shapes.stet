// Checks that busy peers cost a user nothing, wherever along the way out their paths spread.

import ./layers { Group, Layered, every_shape }
import ./timing { Cases }

const wide = 10_000
const bots: List<Text> = ["first bot 0", "second bot 0"]

// A case takes about a tenth of this, and several times it if each user follows the bots' links.
const time_limit = 2s

// Gives the number of nodes after each step. A bot's paths first go through nodes that are its own,
// and then reach all those that the users' paths do.
data Shape { own: List<Int>, shared: List<Int> }

// Every way out of up to four steps whose layers are each a lone hub or wide. Once the users' paths
// have met they don't spread again, since each user would then be busy too.
fn shapes_with_quiet_users() -> List<Shape> {
  var shapes = List<Shape>()
  for sizes in [1, 2, 3, 4].flat_map(steps => every_shape(steps, wide)) {
    for own in 0..sizes.size {
      if sizes[own..].reversed().is_sorted() {
        shapes.push(Shape { own: sizes[..own], shared: sizes[own..] })
      }
    }
  }

  shapes
}

fn with_bots_and_users(shape: Shape) -> Layered {
  var layered = Layered(shape.own.size + shape.shared.size)
  shared = shape.shared.map(size => Group { prefix: "shared ", size })
  for prefix in ["first bot ", "second bot "] {
    layered.add(([1] + copy shape.own).map(size => Group { prefix, size }) + copy shared)
  }

  layered.add(List.filled(1 + shape.own.size, Group { prefix: "user ", size: wide }) + shared)
  layered
}

fn explain_all(take layered: Layered) {
  for number in 0..wide {
    user = "user {number}"
    for evidence in [
      layered.network.explain(layered.pattern, user, bots[0]),
      layered.network.explain(layered.pattern, bots[1], user),
    ] {
      if evidence.connectors.map(each => each.paths) != [evidence.overlap.shared] {
        panic("one connector should carry every shared path")
      }
    }
  }
}

// With `count` above 1, each search follows a change to a link that no bot's paths take.
fn list_all_peers(take layered: Layered, count: Int) {
  for number in 0..wide {
    user = "user {number}"
    first = layered.network.links("0", user)[0]
    layered.network.set_link(first.relation, user, first.to, count)
    if layered.network.peers(layered.pattern, user).map(peer => peer.name) != bots {
      panic("peers are wrong")
    }
  }
}

fn main() -> u8 {
  var cases = Cases()
  for shape in shapes_with_quiet_users() {
    layered = with_bots_and_users(shape)
    cases.run("evidence in {shape}", time_limit, () => explain_all(layered))

    // Where the users' paths meet, each search has to score them all.
    if shape.shared.has(1) { continue }
    for count in [1, 2] {
      cases.run("peers in {shape}, with counts of {count}", time_limit, () => {
        list_all_peers(layered, count)
      })
    }
  }

  cases.exit_code()
}
