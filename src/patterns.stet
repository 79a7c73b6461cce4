// Patterns of relations. One can only be made if its node types connect and it's symmetric.

// A kind of link, such as "writes" from "author" to "paper". `from` and `to` are node types.
pub data Relation { name: Text, from: Text, to: Text }

pub Relation is Shown {
  fn text(self) -> Text { "{@name} ({@from} to {@to})" }
}

// A relation, and the direction in which a path follows its links.
pub data Step { relation: Relation, is_backward: Bool }

pub fn Relation.forward(self) -> Step { Step { relation: self, is_backward: false } }

pub fn Relation.backward(self) -> Step { Step { relation: self, is_backward: true } }

pub fn Step.start_type(self) -> Str {
  if @is_backward { @relation.to } else { @relation.from }
}

pub fn Step.end_type(self) -> Str {
  if @is_backward { @relation.from } else { @relation.to }
}

// A symmetric pattern. Its paths follow `outward` to a middle node, and then follow the same
// relations back, in the opposite order and direction.
pub type Pattern { pub readonly outward: List<Step> } where outward.size > 0
  claim connects(@outward)

pub type PatternError =
  | no_steps
  // The step at this index doesn't start at the node type where the one before it ends.
  | disconnected(Int)
  | not_symmetric
  // No relation joins these two node types.
  | no_relation(Text, Text)
  // More than one step leads from the first node type to the second.
  | ambiguous(Text, Text)

PatternError is Shown {
  fn text(self) -> Text {
    match self {
      :no_steps => "a pattern needs at least one step"
      :disconnected(at) => "the step at index {at} doesn't start where the one before it ends"
      :not_symmetric => "a pattern has to come back by the relations that it went out by"
      :no_relation(from, to) => "no relation joins {from} to {to}"
      :ambiguous(from, to) => "there are several ways from {from} to {to}, so list the steps"
    }
  }
}

// Makes a pattern from all of its steps, out and back.
pub fn Pattern.of(steps: [Step]) -> Pattern fails PatternError {
  claim succeeds == (steps.size > 0 and connects(steps) and is_symmetric(steps))
  claim if succeeds { result.outward == steps[..steps.size / 2] }

  check_connected(steps)

  // An odd number of steps is refused too, since the middle one is then its own mirror.
  for at, step in steps {
    mirror = steps[steps.size - 1 - at]
    if step.relation != mirror.relation or step.is_backward == mirror.is_backward {
      fail :not_symmetric
    }
  }

  Pattern { outward: steps[..steps.size / 2] }
}

// Makes a pattern from the steps that lead to its middle. The way back is implied.
pub fn Pattern.round_trip(outward: [Step]) -> Pattern fails PatternError {
  claim succeeds == (outward.size > 0 and connects(outward))
  claim if succeeds { result.outward == outward }

  check_connected(outward)
  Pattern { outward }
}

// Makes the pattern that visits these node types, if the relations leave no choice about its steps.
pub fn through(relations: [Relation], node_types: [Str]) -> Pattern fails PatternError {
  claim if succeeds { visits(result, node_types) }

  all_steps = relations.flat_map(relation => [relation.forward(), relation.backward()])
  var steps = List<Step>()
  for at in 1..node_types.size {
    invariant steps.size == at - 1
    invariant every i, step in steps {
      step.start_type() == node_types[i] and step.end_type() == node_types[i + 1]
    }

    from = node_types[at - 1]
    to = node_types[at]
    choices = all_steps.filter(step => step.start_type() == from and step.end_type() == to)
    if choices.is_empty() { fail :no_relation(from, to) }
    if choices.size > 1 { fail :ambiguous(from, to) }
    steps.push(choices[0])
  }

  Pattern.of(steps)
}

// The type of the nodes that this pattern compares.
pub fn Pattern.node_type(self) -> Str { @outward[0].start_type() }

// Shows the node types along the way, as in "author-paper-venue-paper-author".
pub Pattern is Shown {
  fn text(self) -> Text {
    var text = "{@node_type()}"
    for step in @outward { text.add("-{step.end_type()}") }
    for step in reverse @outward { text.add("-{step.start_type()}") }
    text
  }
}

fn check_connected(steps: [Step]) fails PatternError {
  if steps.is_empty() { fail :no_steps }
  for at in 1..steps.size {
    if steps[at].start_type() != steps[at - 1].end_type() { fail :disconnected(at) }
  }
}

// Each step leaves from the node type that the one before it arrived at.
pub spec fn connects(steps: [Step]) -> Bool {
  every at in 1..steps.size {
    came = steps[at - 1]
    next = steps[at]
    arrives = if came.is_backward { came.relation.from } else { came.relation.to }
    leaves = if next.is_backward { next.relation.to } else { next.relation.from }
    arrives == leaves
  }
}

// Read from its end, the list follows the same relations, each in the other direction.
pub spec fn is_symmetric(steps: [Step]) -> Bool {
  every at, step in steps {
    mirror = steps[steps.size - 1 - at]
    step.relation == mirror.relation and step.is_backward != mirror.is_backward
  }
}

// The pattern goes through just these node types, out and back.
pub spec fn visits(pattern: Pattern, node_types: [Str]) -> Bool {
  last = 2 * pattern.outward.size
  node_types.size == last + 1 and every at, step in pattern.outward {
    step.start_type() == node_types[at] == node_types[last - at]
      and step.end_type() == node_types[at + 1]
  }
}
