// What's true of every layout. Only claims and proofs use this file.

part of layout

// A layout agrees with those of its bases, which are among `classes`.
spec fn Layout.is_sound(self, classes: [Layout], pointer_size: Int) -> Bool {
  opaque

  @has_each_shared_base_once()
    and @has_its_parents(classes)
    and @has_its_bodies(classes)
    and @has_its_alignments(classes, pointer_size)
    and @has_its_shared_bodies(classes)
    and @has_its_pointer(classes, pointer_size)
}

spec fn Layout.has_each_shared_base_once(self) -> Bool {
  every base, _ in @shared_bases { @parts_of(base).size == 1 }
}

// Each part is a parent of its child, and whatever a parent shares is shared here too.
spec fn Layout.has_its_parents(self, classes: [Layout]) -> Bool {
  are_linked(classes, @parts, @parents) and every parent in @parents {
    (not parent.is_shared or @shared_bases.has(parent.class))
      and classes.get(Int(parent.class)) is some(base)
      and @has_shared_bases_of(base)
  }
}

internal spec fn Layout.has_shared_bases_of(self, other: Layout) -> Bool {
  every base, _ in other.shared_bases { @shared_bases.has(base) }
}

// `parents` are those of the first part's class, which may not be among `classes` yet.
spec fn are_linked(classes: [Layout], parts: [Part], parents: [Parent]) -> Bool {
  every at in 1..parts.size {
    parts[at].child is some(child)
      and child < at
      and is_parent_of(classes, parts, parents, parts[at].class, child)
  }
}

spec fn is_parent_of(
  classes: [Layout],
  parts: [Part],
  parents: [Parent],
  base: ClassId,
  child: Int,
) -> Bool {
  if child == 0 { return lists(parents, base) }
  parts.get(child) is some(part)
    and classes.get(Int(part.class)) is some(layout)
    and lists(layout.parents, base)
}

internal spec fn lists(parents: [Parent], class: ClassId) -> Bool {
  opaque

  any parent in parents { parent.class == class }
}

internal spec fn Layout.declared_parents(self) -> [Parent] { @parents }

// Every base is inside the object, and the unshared ones come before the class's own fields.
spec fn Layout.has_its_bodies(self, classes: [Layout]) -> Bool {
  are_placed(classes, @parts, @size)
    and are_placed(classes, @parts[..@body.part_count], @fields_start)
}

spec fn Layout.has_its_alignments(self, classes: [Layout], pointer_size: Int) -> Bool {
  @body.align >= pointer_size
    and are_aligned(classes, @parts, @align)
    and are_aligned(classes, @parts[..@body.part_count], @body.align)
}

spec fn are_aligned(classes: [Layout], parts: [Part], strictest: Int) -> Bool {
  every at in 1..parts.size {
    classes.get(Int(parts[at].class)) is some(base)
      and is_aligned(parts[at].offset, base.body.align)
      and base.body.align <= strictest
  }
}

// Each field has the size that was declared, and is aligned wherever the class's body is.
internal spec fn Layout.is_of(self, class: Class) -> Bool {
  @name == class.name and @parents == class.parents and every field in class.fields {
    is_placed(field, @fields) and is_aligned(@body.align, field.align)
  }
}

spec fn is_placed(field: Field, fields: Map<Text, PlacedField>) -> Bool {
  fields.get(field.name) is some(placed)
    and placed.size == field.size
    and is_aligned(placed.offset, field.align)
}

spec fn Layout.has_its_shared_bodies(self, classes: [Layout]) -> Bool {
  every at, part in @parts {
    if part.shared_base is some(base) {
      @shared_bases.get(base) is some(found) and is_in_body(classes, base, found.part, at)
    }
  }
}

// The class uses its primary parent's table pointer, or else has room for one of its own.
spec fn Layout.has_its_pointer(self, classes: [Layout], pointer_size: Int) -> Bool {
  @fields_start >= pointer_size
    and if @depth == 0 {
      every at in 1..@parts.size { @parts[at].offset >= pointer_size }
    } else {
      @parts[1].offset == 0
        and classes.get(Int(@parts[1].class)) is some(parent)
        and @depth == parent.depth + 1
        and keeps_slots(@shared_bases, parent.shared_bases)
    }
}

internal spec fn Layout.shared_offset(self, base: ClassId) -> Int? {
  @parts[(try @shared_bases.get(base)).part].offset
}

// Each shared base has a slot to itself, among the first `count`.
internal spec fn are_numbered(bases: Map<ClassId, SharedBase>, count: Int) -> Bool {
  every base, found in bases {
    found.slot < count and every other, its in bases { other == base or its.slot != found.slot }
  }
}

internal spec fn keeps_slots(
  bases: Map<ClassId, SharedBase>,
  inherited: Map<ClassId, SharedBase>,
) -> Bool {
  every base, found in inherited { bases.get(base) is some(kept) and kept.slot == found.slot }
}

spec fn is_whole(part: Part) -> Bool {
  part.offset == 0 and part.child is none and part.shared_base is none
}

spec fn is_in_body(classes: [Layout], class: ClassId, start: Int, at: Int) -> Bool {
  classes.get(Int(class)) is some(layout) and start <= at < start + layout.body.part_count
}

// Each part after the first is of an earlier class, has that class's body, and ends by `end`.
spec fn are_placed(classes: [Layout], parts: [Part], end: Int) -> Bool {
  every at in 1..parts.size {
    parts[at].class < parts[0].class
      and classes.get(Int(parts[at].class)) is some(base)
      and parts[at].offset + base.body.size <= end
      and at + base.body.part_count <= parts.size
      and has_body_at(parts, at, base)
  }
}

// A part is followed by the others in its body, and any later ones lie beyond that.
spec fn has_body_at(parts: [Part], at: Int, base: Layout) -> Bool {
  opaque

  0 <= at < parts.size
    and every later in at..parts.size { follows(parts[later], parts[at], base, later - at) }
}

// Where a part has to be, if it's listed `distance` places after `root`, whose layout is `base`.
internal spec fn follows(part: Part, root: Part, base: Layout, distance: Int) -> Bool {
  if 0 <= distance < base.body.part_count {
    is_copy(part, base.parts[distance], root)
  } else {
    part.offset >= root.offset + base.body.size
  }
}

spec fn is_copy(part: Part, original: Part, root: Part) -> Bool {
  part.class == original.class
    and part.offset == root.offset + original.offset
    and part.shared_base == root.shared_base
}

spec fn is_copying(parts: [Part], before: [Part], base: Layout, root: Part) -> Bool {
  before.size <= parts.size <= before.size + base.body.part_count and every at, part in parts {
    if at < before.size {
      part == before[at]
    } else {
      is_copy(part, base.parts[at - before.size], root)
    }
  }
}

spec fn adds_body(parts: [Part], before: [Part], base: Layout, root: Part) -> Bool {
  parts.size == before.size + base.body.part_count and is_copying(parts, before, base, root)
}

// In a body that's copied to `start`, each part has the copy of its child.
spec fn moves_links(parts: [Part], start: Size, base: Layout, root: Part) -> Bool {
  every at in start..parts.size {
    base.parts.get(at - start) is some(original) and match original.child {
      none => parts[at].child == root.child
      some(child) => parts[at].child is some(moved) and moved == start + child
    }
  }
}

internal spec fn are_apart(start: Int, size: Int, other_start: Int, other_size: Int) -> Bool {
  start + size <= other_start or other_start + other_size <= start
}

spec fn are_apart_within(fields: Map<Text, PlacedField>, start: Int, end: Int) -> Bool {
  every _, field in fields { start <= field.offset and field.offset + field.size <= end }
    and every name, field in fields {
      every other_name, other in fields {
        name == other_name or are_apart(field.offset, field.size, other.offset, other.size)
      }
    }
}

// Where an object has the part that's at `base` in the layout of its part at `at`.
internal spec fn position_of_base(layouts: Layouts, class: ClassId, at: Int, base: Int) -> Int? {
  object = try layouts.classes.get(Int(class))
  owner = layouts.classes[(try object.parts.get(at)).class]
  shared = (try owner.parts.get(base)).shared_base else return at + base
  (try object.shared_bases.get(shared)).part + base - (try owner.shared_bases.get(shared)).part
}

// Each part's table pointer is inside the object, and clear of any that it doesn't share.
internal spec fn has_room_for_pointers(object: Layout, pointer_size: Int) -> Bool {
  every part in object.parts {
    part.offset + pointer_size <= object.size and every other in object.parts {
      other.offset == part.offset
        or are_apart(part.offset, pointer_size, other.offset, pointer_size)
    }
  }
}
