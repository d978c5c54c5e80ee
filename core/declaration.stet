// What a compiler tells the package about its target and its classes.

import ./layout { ClassId }

pub type PointerSize = Int where it == 4 or it == 8

pub data Options {
  // The size and alignment of a table pointer, in bytes.
  pointer_size: PointerSize = 8,
  // The most parts that one object may have. Each diamond that isn't shared doubles them, so set
  // this if the classes come from someone you don't trust. It isn't a limit on memory, since a
  // class's tables can grow as the square of its parts, and with its methods.
  max_parts: Size? = none,
}

// The size and alignment are in bytes. The size may be 0, and the alignment is a power of two.
pub data Field { name: Text, size: Int, align: Int }

// A shared parent appears once in an object, however many of its classes inherit from it.
pub data Parent { class: ClassId, is_shared: Bool = false }

pub data Class {
  name: Text,
  parents: List<Parent> = [],
  fields: List<Field> = [],
  // Each overrides every inherited method of the same name. For overloads, put the signature in the
  // name.
  methods: List<Text> = [],
}

// An offset has to fit in a signed pointer on the target, and an object in a Stet buffer.
internal fn Options.max_object_size(self) -> Size {
  if @pointer_size == 4 { (1 << 31) - 1 } else { 1 << 56 }
}

internal spec fn Options.allows(self, part_count: Int) -> Bool {
  if @max_parts is some(most) { part_count <= most } else { true }
}
