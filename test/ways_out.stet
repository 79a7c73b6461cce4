// Lets a script name a pattern by its way out, such as "author-paper-venue".

import alike { Network, Pattern }

pub fn round_trip(network: Network, way_out: Str) -> Pattern {
  types = way_out.split('-').list()
  network.pattern(types + types.reversed()[1..])
}
