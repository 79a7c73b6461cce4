// Draws random models, links, patterns and details.

import alike { Detail, Relation, Step }
import random
import ./model { Link, Model, Weighted }

// With few names, random links and queries often meet. With many, a node has more peers than the
// default limit, and the names' bytes are in another order than their letters, numbers or lengths.
pub type Names = few | many

const few_names: List<Text> = ["a", "b", "c", "d"]

const many_names: List<Text> = [
  "", " ", "a", "A", "aa", "ab", "B", "b", "Z", "9", "10", "é", "É", "名",
]

pub const relations: List<Relation> = [
  Relation { name: "writes", from: "author", to: "paper" },
  Relation { name: "reviews", from: "author", to: "paper" },
  Relation { name: "appears in", from: "paper", to: "venue" },
  Relation { name: "cites", from: "paper", to: "paper" },
]

pub const node_types: List<Text> = ["author", "paper", "venue"]

// With huge counts, some paths overflow and others don't.
pub type Counts = small | some_huge

pub fn random_model(edit rng: random.Rng, names: Names, counts: Counts) -> Model {
  var model = Model { names: if names is :few { few_names } else { many_names } }
  for _ in 0..if names is :few { 10 + rng.below(30) } else { 80 + rng.below(140) } {
    link = random_link(edit rng, model.names)
    model.links[link] = random_count(edit rng, counts)
  }

  model
}

// By each relation, two nodes of each type are linked to about half of the other type's.
pub fn crowded_model(edit rng: random.Rng, counts: Counts) -> Model {
  var model = Model { names: List.filled_by(40, number => "{number}") }
  for relation in relations {
    for name in model.names {
      hub = model.names[rng.below(2)]
      model.links[Link { relation, from: name, to: hub }] = 1 + rng.below(2)
      model.links[Link { relation, from: hub, to: name }] = 1
      model.links[Link { relation, from: name, to: pick(edit rng, model.names) }] = 1
    }
  }

  for _ in 0..10 {
    link = random_link(edit rng, model.names)
    model.links[link] = random_count(edit rng, counts)
  }

  model
}

// Up to three steps that connect, starting at the given type.
pub fn random_outward(edit rng: random.Rng, node_type: Str) -> List<Step> {
  all_steps = relations.flat_map(relation => [relation.forward(), relation.backward()])
  var steps = List<Step>(), at: Text = node_type
  for _ in 0..=rng.below(3) {
    step = pick(edit rng, all_steps.filter(step => step.start_type() == at))
    at = step.end_type()
    steps.push(step)
  }

  steps
}

pub fn random_weighted(edit rng: random.Rng) -> Weighted {
  node_type = random_type(edit rng)
  List.filled_by(1 + rng.below(3), _ => {
    outward = random_outward(edit rng, node_type)
    (outward, pick(edit rng, [0.1, 1.0, 7.0]))
  })
}

pub fn random_detail(edit rng: random.Rng) -> Detail {
  Detail { connectors: rng.below(6), examples: rng.below(6) }
}

pub fn random_type(edit rng: random.Rng) -> Text { pick(edit rng, node_types) }

pub fn pick<T: Copy>(edit rng: random.Rng, choices: [T]) -> T { choices[rng.below(choices.size)] }

pub fn random_link(edit rng: random.Rng, names: [Text]) -> Link {
  relation = pick(edit rng, relations)
  from = pick(edit rng, names)
  Link { relation, from, to: pick(edit rng, names) }
}

pub fn random_count(edit rng: random.Rng, counts: Counts) -> Int {
  if counts is :some_huge and rng.below(8) == 0 {
    // 3_037_000_499 is the largest number whose square fits in an Int.
    return pick(edit rng, [1 << 16, 3_037_000_499, 3_037_000_500, Int.max_value()])
  }

  pick(edit rng, [0, 0, 1, 1, 1, 2, 3])
}
