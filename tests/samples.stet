// Makes up tangled classes, for comparing the package with other implementations.

import objectlayout { Class, ClassId, Field, Hierarchy, Parent }
import random { Rng }

// With so few names, classes often declare the same one.
pub const method_names: List<Text> = ["f", "g", "h"]
pub const field_names: List<Text> = ["x", "y"]

// Returns a class whose parents are among the earlier ones. It may well be one that's refused.
pub fn random_class(edit rng: Rng, name: Str, earlier: [ClassId]) -> Class {
  var class = Class { name }
  for parent in rng.sample(earlier, min(rng.below(4), earlier.size)) {
    // Paths to a class mostly agree on whether it's shared, or few classes would be accepted.
    is_shared = (Int(parent) % 3 == 0) != rng.chance(0.1)
    class.parents.push(Parent { class: parent, is_shared })
  }

  for field in field_names {
    if rng.chance(0.5) {
      align = 1 << rng.below(6)
      class.fields.push(Field { name: field, size: rng.below(12), align })
    }
  }

  for method in method_names {
    if rng.chance(0.35) { class.methods.push(method) }
  }

  class
}

// Adds a random class whose parents are among `ids`, and puts it there too, unless it's refused.
pub fn add_random_class(
  edit rng: Rng,
  edit classes: Hierarchy,
  edit ids: List<ClassId>,
) -> ClassId? {
  class = classes.add(random_class(edit rng, "C{ids.size}", ids)) catch _ { return none }
  ids.push(class)
  class
}
