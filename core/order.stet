// Decides the order in which an object's parts are constructed.

import ./layout { ClassId, Layouts }

// Returns positions in the class's `parts`, in the order of their constructors.
internal fn construction_order(layouts: Layouts, class: ClassId) -> List<u32> {
  var ranks = Map<ClassId, Size>()
  rank_bodies(layouts, class, edit ranks)

  // Within a body, each part is listed before its unshared bases. So it goes after them if parts
  // are sorted by where they end, and the later one goes first when two end together.
  parts = layouts.classes[class].parts
  var order = List.filled_by(parts.size, at => u32(at))
  order.sort_by(at => {
    (ranks[parts[at].shared_base else class], at + parts[at].class.body.part_count, -Int(at))
  })

  order
}

// Numbers the bodies of a class's shared bases, unless that's been done, and then the class's own.
// `shared_bases` is in the order that a depth-first walk meets them, so this is the order in which
// it leaves them.
fn rank_bodies(layouts: Layouts, class: ClassId, edit ranks: Map<ClassId, Size>) {
  for base, _ in layouts.classes[class].shared_bases {
    if not ranks.has(base) { rank_bodies(layouts, base, edit ranks) }
  }

  ranks[class] = ranks.size
}
