// Describes a search's answer as text, and compares that with what a script expects.

import alike { Peer }

// Lists peers with their scores, as in "Bo 0.750000, Cy 0.666667". The tests in tests/ use it too.
pub fn ranking(peers: [Peer]) -> Text {
  peers.map(peer => "{peer.name} {peer.score.to_fixed(6)}").join(", ")
}

pub fn check(found: Str, expected: Str) {
  if found != expected { panic("found {found}, and not {expected}") }
}

// Panics unless these are the first three peers.
pub fn check_first(peers: [Peer], expected: Str) { check(ranking(peers.first_items(3)), expected) }
