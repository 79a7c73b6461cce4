// Sums over all the links that a relation could have. This is only for claims and their proofs.

import ./links { LinkId }
import ./sums { all_nodes }

pub spec fn total(relation: Size, term: fn(LinkId) -> Int) -> Int {
  all_nodes().sum(from => all_nodes().sum(to => term(LinkId { relation, from, to })))
}

pub proof fn same_total(relation: Size, f: fn(LinkId) -> Int, g: fn(LinkId) -> Int) {
  require every link: LinkId { link.relation != relation or f(link) == g(link) }
  claim total(relation, f) == total(relation, g)
}

pub proof fn total_differs_at(at: LinkId, f: fn(LinkId) -> Int, g: fn(LinkId) -> Int) {
  spec relation = at.relation

  require every link: LinkId {
    link.relation != relation or link == at or f(link) == g(link)
  }

  claim total(relation, f) - f(at) == total(relation, g) - g(at)

  prove every from in all_nodes() {
    all_nodes().sum(to => f(LinkId { relation, from, to }))
        - f(LinkId { relation, from, to: at.to })
      == all_nodes().sum(to => g(LinkId { relation, from, to }))
        - g(LinkId { relation, from, to: at.to })
  } by {
    sum_differs_at(
      all_nodes(),
      at.to,
      to => f(LinkId { relation, from, to }),
      to => g(LinkId { relation, from, to }),
    )
  }

  sum_differs_at(
    all_nodes(),
    at.from,
    from => all_nodes().sum(to => f(LinkId { relation, from, to })),
    from => all_nodes().sum(to => g(LinkId { relation, from, to })),
  )
}

// Moving an amount from one of a relation's links to another changes no total.
pub proof fn transfer(a: LinkId, b: LinkId, f: fn(LinkId) -> Int, g: fn(LinkId) -> Int) {
  require a.relation == b.relation, f(a) + f(b) == g(a) + g(b)
  require every link: LinkId { link == a or link == b or f(link) == g(link) }
  claim every relation: Size { total(relation, f) == total(relation, g) }

  total_differs_at(a, f, link => if link == a { g(a) } else { f(link) })
  total_differs_at(b, g, link => if link == a { g(a) } else { f(link) })
}
