// Picks the first few items of an order without sorting them all. It does the job of
// `sorted.smallest`, whose claims don't say which items it picks.

// Keeps the `limit` items that come first, in order. It takes about n log `limit` steps.
pub fn keep_first<T: Copy>(edit items: List<T>, limit: Size, before: fn(T, T) -> Bool) {
  proved require is_strict_weak_order(items, before)
  claim items.size == min(limit, old items.size) and items.sorted(before)
  claim every kept in items {
    any item in old items { identical(item, kept) }
  }

  claim every item in old items {
    (any kept in items { identical(item, kept) })
      or (items.size == limit and every kept in items { not before(item, kept) })
  }

  // If no items tied, then none are repeated.
  claim if has_no_ties(old items, before) { has_no_ties(items, before) }

  if 0 < limit < items.size { move_to_front(edit items, limit, before) }
  items.truncate(limit)
  items.sort_with(before)
}

// Moves the `count` items that come first to the front.
fn move_to_front<T: Copy>(edit items: List<T>, count: Size, before: fn(T, T) -> Bool) {
  require 0 < count < items.size
  proved require is_strict_weak_order(items, before)
  claim is_permutation(items, old items)
  claim every i in 0..count {
    every j in count..items.size { not before(items[j], items[i]) }
  }

  // The items before `contenders` may still be among the first. Whenever there are twice as many as
  // are wanted, the worse half drops out.
  var contenders = count
  items[..count].sort_with(before)
  for at in count..items.size {
    invariant is_permutation(items, old items) and count <= contenders <= at
    invariant is_strict_weak_order(items, before)
    invariant every i in 0..contenders { not before(items[count - 1], items[i]) }
    invariant every j in contenders..at { not before(items[j], items[count - 1]) }

    if not before(items[at], items[count - 1]) { continue }
    items.swap(at, contenders)
    contenders += 1
    if contenders == 2 * count {
      items[..contenders].sort_with(before)
      contenders = count
    }
  }

  items[..contenders].sort_with(before)
}

pub spec fn has_no_ties<T: Exact>(items: [T], before: fn(T, T) -> Bool) -> Bool {
  every i in 0..items.size {
    every j in 0..i { before(items[i], items[j]) or before(items[j], items[i]) }
  }
}
