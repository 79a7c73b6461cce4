test "the items that are kept are the first of a full sort" (numbers: List<u8>, limit: u8) {
  var kept = copy numbers
  keep_first(edit kept, Int(limit), (a, b) => a < b)
  expect kept == numbers.sorted().first_items(Int(limit))
}

test "a long list gives its first items, whichever order it's in" {
  step = each(1, 7, 999)
  limit = each(0, 1, 2, 10, 499, 500, 999, 1000, 1 << 56)
  var kept = List.filled_by(1000, at => at * step % 1000)
  keep_first(edit kept, limit, (a, b) => a < b)
  expect kept == List.filled_by(min(limit, 1000), at => at)
}
