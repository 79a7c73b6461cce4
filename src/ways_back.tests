import ./counter { Counter }

const writes = Hop { relation: 0, is_backward: false }
const appears_in = Hop { relation: 1, is_backward: false }
const cites = Hop { relation: 2, is_backward: false }
const to_venue: List<Hop> = [writes, appears_in]

type Venues = Int where 1 <= it <= 150
type Papers = Int where 5 <= it <= 20

// Author 0 wrote the first paper of each venue, and each other paper has an author of its own.
fn prolific_author(venues: Size, papers: Size, cache_limit: Size = 100_000) -> Counter {
  var counter = Counter(cache_limit)
  for paper in 0..venues * papers {
    counter.set_link(writes, if paper % papers == 0 { 0 } else { paper }, paper, 1)
    counter.set_link(appears_in, paper, paper / papers, 1)
  }

  counter
}

fn cached_ways_back(counter: Counter, outward: [Hop]) -> Int {
  nodes = List.filled_by(200, node => node)
  nodes.count(node => counter.cache.row(way_back(outward), node) is not none)
}

test "a search keeps the ways back that don't cross, however many there are" (
  venues: Venues,
  papers: Papers,
) {
  var counter = prolific_author(venues, papers)
  expect counter.count_to_all(to_venue, 0).size == 1 + venues * (papers - 1)
  expect cached_ways_back(counter, to_venue) == venues
}

test "many ways back are followed together if they're short, or wouldn't fit in the cache" {
  (papers, cache_limit) = each((3, 100_000), (5, 500))
  var counter = prolific_author(40, papers, cache_limit)
  expect counter.count_to_all(to_venue, 0).size == 1 + 40 * (papers - 1)
  expect cached_ways_back(counter, to_venue) == 0
}

test "a search soon gives up on ways back that all cross the same links" {
  // Each venue gets the same extra paper, which has a thousand authors.
  var counter = prolific_author(40, 5)
  for venue in 0..40 { counter.set_link(appears_in, 1000, venue, 1) }
  for author in 1000..2000 { counter.set_link(writes, author, 1000, 1) }
  expect count_at(counter.count_to_all(to_venue, 0), 1000) == 40
  expect cached_ways_back(counter, to_venue) == 1
}

test "ways back share the rest of the way from where they fan out, if the cache has room" {
  // Author 0 has 100 papers in the one venue, which is in the fields 30 and 31. Authors 1 and 2
  // have one each.
  (cache_limit, shared) = each((1000, 1), (100, 0))
  is_in = Hop { relation: 3, is_backward: false }
  var counter = Counter(cache_limit)
  for paper in 1..=102 {
    counter.set_link(writes, if paper <= 2 { paper } else { 0 }, paper, 1)
    counter.set_link(appears_in, paper, 20, 1)
  }

  for field in [30, 31] { counter.set_link(is_in, 20, field, 1) }
  expect counter.count_to_all(to_venue + [is_in], 1) == Map.of_pairs([(0, 200), (1, 2), (2, 2)])
  expect cached_ways_back(counter, to_venue) == shared
}

test "a very long way back that keeps fanning out doesn't run out of stack or time" {
  // Paper 0 cites itself, paper 1 cites it, and fifty more cite paper 1.
  var counter = Counter(1_000_000)
  for paper in 0..52 {
    counter.set_link(cites, paper, if paper < 2 { 0 } else { 1 }, 1)
  }

  expect counter.count_to_all(List.filled(20_000, cites), 0).size == 52
}
