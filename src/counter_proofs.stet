// The lemmas behind the counter's claims.

part of counter

proof fn rows_meet(
  links: Links,
  outward: [Hop],
  from: NodeId,
  to: NodeId,
  from_row: Row,
  to_row: Row,
) {
  require is_product_row(from_row, links, outward, from), is_product_row(to_row, links, outward, to)
  claim capped(all_nodes().sum(node => count_at(from_row, node) * count_at(to_row, node)))
    == capped(pattern_paths(links, outward, from, to))

  meeting(links, outward, from, to)
  capped_dot(
    node => count_at(from_row, node),
    node => count_at(to_row, node),
    node => paths(links, outward, from, node),
    node => paths(links, outward, to, node),
  )
}

proof fn there_and_back(
  links: Links,
  outward: [Hop],
  back: [Hop],
  from: NodeId,
  to: NodeId,
  middles: Row,
) {
  require is_product_row(middles, links, outward, from)
  claim capped(
    middles.entry_list().sum(entry => entry.value * capped(paths(links, back, entry.key, to)))
  ) == capped(paths(links, outward + back, from, to))

  sparse_sum(middles, node => capped(paths(links, back, node, to)))
  joined(links, outward, back, from, to)
  capped_dot(
    node => count_at(middles, node),
    node => capped(paths(links, back, node, to)),
    node => paths(links, outward, from, node),
    node => paths(links, back, node, to),
  )
}
