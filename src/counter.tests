const writes = Hop { relation: 0, is_backward: false }
const appears_in = Hop { relation: 1, is_backward: false }
const cites = Hop { relation: 2, is_backward: false }
const to_venue: List<Hop> = [writes, appears_in]
const authors: List<NodeId> = [0, 1, 2]

// Authors 0 to 2 each wrote one of the papers 10 to 12, which all appear in venue 20.
fn three_authors(cache_limit: Size = 100) -> Counter {
  var counter = Counter(cache_limit)
  for author in 0..3 {
    counter.set_link(writes, author, 10 + author, 1)
    counter.set_link(appears_in, 10 + author, 20, 1)
  }

  for author in 0..3 { _ = counter.row(to_venue, author) }
  counter
}

fn Counter.cached_authors(edit self) -> List<NodeId> {
  @catch_up()
  authors.filter(author => @cache.row(to_venue, author) is not none)
}

test "a change drops only the rows whose paths can reach it" {
  var counter = three_authors()
  counter.set_link(appears_in, 11, 20, 5)
  expect counter.cached_authors() == [0, 2]
  expect counter.count(to_venue, 0, 1) == 5
}

test "another relation's link, or one that's set to what it was, drops nothing" {
  var counter = three_authors()
  counter.set_link(cites, 10, 11, 1)
  counter.set_link(writes, 0, 10, 1)
  expect counter.cached_authors() == [0, 1, 2]
}

test "a row is dropped even if the way to a changed link is then removed too" {
  var counter = three_authors()
  counter.set_link(appears_in, 11, 20, 0)
  counter.set_link(writes, 1, 11, 0)
  expect counter.count(to_venue, 0, 1) == 0
}

test "a change drops a whole product if finding its rows would cost more than they did" {
  // The three rows took six links to work out, and paper 11 gets another five or six authors.
  (last_author, kept) = each((104, [0, 2][..]), (105, []))
  var counter = three_authors()
  for author in 100..=last_author { counter.set_link(writes, author, 11, 1) }
  counter.set_link(appears_in, 11, 20, 5)
  expect counter.cached_authors() == kept
  expect counter.count(to_venue, 0, 1) == 5
}

test "a full cache starts over, and a row that's too large isn't kept" {
  var counter = three_authors(cache_limit: 4)
  expect counter.cached_authors() == [2]

  counter = three_authors(cache_limit: 1)
  expect counter.cached_authors() == []
  expect counter.count(to_venue, 0, 1) == 1
}

test "a dropped row gives its room back" {
  var counter = three_authors(cache_limit: 6)
  counter.set_link(writes, 0, 10, 2)
  _ = counter.row(to_venue, 0)
  expect counter.cached_authors() == [0, 1, 2]
}

test "changes aren't noted while nothing is cached" {
  var counter = three_authors()
  counter.clear_cache()
  counter.set_link(writes, 0, 10, 2)
  expect counter.changed.is_empty() and counter.count(to_venue, 0, 1) == 2
}

fn Counter.cached_spreads(edit self) -> List<NodeId> {
  @catch_up()
  var cache = copy @cache
  authors.filter(author => cache.take_spread(to_venue, author) is not none)
}

test "a change drops only the spreads whose paths can reach it" {
  var counter = three_authors()
  for author in 0..3 {
    counter.cache.keep_spread(counter.take_spread(to_venue, author))
  }

  counter.set_link(appears_in, 11, 20, 5)
  expect counter.cached_spreads() == [0, 2]
  expect count_at(counter.take_spread(to_venue, 1).middles(), 20) == 5
}

test "a spread takes room just while it's in the cache, and only once" {
  // The three rows take 6, and so do a spread's three layers.
  var counter = three_authors()
  spread = counter.take_spread(to_venue, 0)
  for _ in 0..2 { counter.cache.keep_spread(copy spread) }
  expect counter.cache.room == 88
  _ = counter.take_spread(to_venue, 0)
  expect counter.cache.room == 94
}

test "a full cache starts over for a spread, unless that's too large to keep" {
  (cache_limit, rows, spreads) = each((12, 3, 1), (11, 0, 1), (5, 1, 0))
  var counter = three_authors(cache_limit)
  counter.cache.keep_spread(counter.take_spread(to_venue, 0))
  expect counter.cached_authors().size == rows and counter.cached_spreads().size == spreads
}

test "a returned spread is only cached if its node is busy beside its partner" {
  // With its new papers, author 0's spread follows 24 or 25 links. Author 1's follows 2.
  (last_paper, kept) = each((122, [0][..]), (121, []))
  var counter = three_authors()
  for paper in 100..=last_paper { counter.set_link(writes, 0, paper, 1) }
  (busy, quiet) = (counter.take_spread(to_venue, 0), counter.take_spread(to_venue, 1))
  counter.return_spread(busy, quiet.effort)
  counter.return_spread(quiet, busy.effort)
  expect counter.cached_spreads() == kept
}
