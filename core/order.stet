// Decides the order in which an object's parts are constructed.

import ./half_built { Site }
import ./layout { ClassId, Layouts, position_of_base }

// Returns positions in the class's `parts`, in the order of their constructors.
internal fn construction_order(layouts: Layouts, class: ClassId) -> List<u32> {
  claim is_construction_order(result, layouts, class)

  var ranks = Map<ClassId, Size>()
  rank_bodies(layouts, class, edit ranks)

  var order = List.filled_by(layouts.classes[class].parts.size, at => u32(at))
  spec unsorted = order
  order.sort_by(at => turn(layouts, class, ranks, at))
  prove every at in 0..order.size {
    any part in order { part == at }
  } by {
    prove unsorted[at] == at and order.has(unsorted[at])
  }

  prove every n, at in order { follows_its_bases(order, n, layouts, class) } by {
    prove every base in 1..layouts.classes[layouts.classes[class].parts[at].class].parts.size {
      position_of_base(layouts, class, at, base) is some(found)
        and any earlier in 0..n { order[earlier] == found }
    } by {
      a_base_has_an_earlier_turn(layouts, class, ranks, at, base)
    }
  }

  order
}

// Within a body, each part is listed before its unshared bases. So it goes after them if parts are
// sorted by where they end, and the later one goes first when two end together.
fn turn(layouts: Layouts, class: ClassId, ranks: Map<ClassId, Size>, at: u32) -> (Int, Int, Int) {
  part = layouts.classes[class].parts[at]
  (ranks[part.shared_base else class], at + part.class.body.part_count, -Int(at))
}

// Numbers the bodies of a class's shared bases, unless that's been done, and then the class's own.
// `shared_bases` is in the order that a depth-first walk meets them, so this is the order in which
// it leaves them.
fn rank_bodies(layouts: Layouts, class: ClassId, edit ranks: Map<ClassId, Size>) {
  proved require are_ranked(ranks, layouts) and not ranks.has(class)
  claim are_ranked(ranks, layouts) and ranks.has(class)
  claim every other: ClassId {
    if (old ranks).has(other) or other > class { ranks.get(other) == (old ranks).get(other) }
  }

  claim terminates
  decreases Int(class)

  bases = layouts.classes[class].shared_bases
  for base, found in bases {
    invariant every done, _ in bases { _rest.has(done) or ranks.has(done) }
    invariant every other: ClassId {
      if (old ranks).has(other) or other >= class { ranks.get(other) == (old ranks).get(other) }
    }

    proof layouts.part_has_its_body(class, found.part)

    // allow(deep-input): a chain of shared bases costs the cube of its length, so it can't be deep.
    if not ranks.has(base) { rank_bodies(layouts, base, edit ranks) }
  }

  ranks[class] = ranks.size
}

// Every part is there once, after all that it inherits from.
internal spec fn is_construction_order(order: [u32], layouts: Layouts, class: ClassId) -> Bool {
  opaque

  layouts.classes.get(Int(class)) is some(object)
    and order.size == object.parts.size
    and every at in order { at < object.parts.size }
    and every at in 0..object.parts.size {
      any part in order { part == at }
    }
    and every later in 0..order.size {
      every n in 0..later { order[n] != order[later] }
    }
    and every n in 0..order.size { follows_its_bases(order, n, layouts, class) }
}

internal spec fn follows_its_bases(order: [u32], n: Int, layouts: Layouts, class: ClassId) -> Bool {
  order.get(n) is some(at)
    and layouts.has_part(class, at)
    and every base in 1..layouts.classes[layouts.classes[class].parts[at].class].parts.size {
      position_of_base(layouts, class, at, base) is some(found)
        and any earlier in 0..n { order[earlier] == found }
    }
}

spec fn are_ranked(ranks: Map<ClassId, Size>, layouts: Layouts) -> Bool {
  every class, rank in ranks {
    rank < ranks.size
      and layouts.has(class)
      and every base, _ in layouts.classes[class].shared_bases {
        ranks.get(base) is some(its) and its < rank
      }
  }
}

proof fn a_base_has_an_earlier_turn(
  layouts: Layouts,
  class: ClassId,
  ranks: Map<ClassId, Size>,
  at: u32,
  base: Int,
) {
  require layouts.has_part(class, at) and are_ranked(ranks, layouts) and ranks.has(class)

  spec parts = layouts.classes[class].parts
  spec own = layouts.classes[parts[at].class]

  require 1 <= base < own.parts.size

  claim position_of_base(layouts, class, at, base) is some(found)
    and parts.get(found) is some(part)
    and ranks.get(part.shared_base else class) is some(rank)
    and ranks.get(parts[at].shared_base else class) is some(own_rank)
    and (rank < own_rank
      or (rank == own_rank
        and at < found
        and found + layouts.classes[part.class].body.part_count <= at + own.body.part_count))

  site = Site { whole: class, part: at }
  site.has_its_base(layouts, base)
  layouts.part_is_in_its_shared_base(class, at)
  layouts.part_has_its_body(parts[at].class, base)
  if own.parts[base].shared_base is some(shared) {
    site.is_outside_its_shared_bases(layouts, shared)
  }
}

internal proof fn stays_in_order(order: [u32], layouts: Layouts, grown: Layouts, class: ClassId) {
  require grown.extends(layouts) and is_construction_order(order, layouts, class)
  claim is_construction_order(order, grown, class)

  prove every n in 0..order.size { follows_its_bases(order, n, grown, class) } by {
    prove follows_its_bases(order, n, layouts, class)
  }
}
