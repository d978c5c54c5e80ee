// The rules that hold of every Hierarchy, whichever classes it has.

import ./hierarchy { Hierarchy }
import ./layout { ClassId }

// `Hierarchy.add` says which bases are shared.
pub proof fn a_shared_base_appears_once(classes: Hierarchy, class: ClassId) {
  require classes.has(class)

  spec object = classes.layout(class)
  claim every base, _ in object.shared_bases { object.parts_of(base).size == 1 }
}
