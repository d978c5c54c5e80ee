// Why each layout is sound, and what follows from that.

part of layout

proof fn a_copy_is_placed(layouts: Layouts, before: [Part], used: Int, parts: [Part], root: Part) {
  require layouts.has(root.class)

  spec base = layouts.classes[root.class]

  require before.size > 0 and root.class < before[0].class and used <= root.offset
  require are_placed(layouts.classes, before, used) and adds_body(parts, before, base, root)

  claim are_placed(layouts.classes, parts, root.offset + base.body.size)

  prove every at in before.size..parts.size {
    layouts.classes.get(Int(parts[at].class)) is some(inner)
      and parts[at].class <= root.class
      and parts[at].offset + inner.body.size <= root.offset + base.body.size
      and at + inner.body.part_count <= parts.size
      and has_body_at(parts, at, inner)
  } by {
    a_body_is_copied(before, parts, base, root, at, layouts.classes[parts[at].class])
  }
}

proof fn a_copy_is_aligned(
  layouts: Layouts,
  before: [Part],
  parts: [Part],
  root: Part,
  strictest: Int,
) {
  require layouts.has(root.class)

  spec base = layouts.classes[root.class]

  require are_aligned(layouts.classes, before, strictest) and adds_body(parts, before, base, root)
  require is_aligned(root.offset, base.body.align) and base.body.align <= strictest

  claim are_aligned(layouts.classes, parts, strictest)

  prove every at in before.size..parts.size {
    layouts.classes.get(Int(parts[at].class)) is some(inner)
      and is_aligned(parts[at].offset, inner.body.align)
      and inner.body.align <= strictest
  } by {
    original = base.parts[at - before.size]
    align = layouts.classes[original.class].body.align
    alignment.stays_aligned(root.offset, base.body.align, original.offset, align)
  }
}

// `are_aligned` for one part, which may be the first.
internal proof fn Layouts.part_is_aligned(self, class: ClassId, at: Int) {
  require @has_part(class, at)

  spec object = @classes[class]
  spec align = @classes[object.parts[at].class].body.align
  claim is_aligned(object.parts[at].offset, align)
    and @options.pointer_size <= align <= object.align
  claim if at < object.body.part_count { align <= object.body.align }

  prove object.has_its_alignments(@classes, @options.pointer_size)
}

internal proof fn Layouts.address_is_aligned(self, class: ClassId, at: Int, start: Int) {
  require @has_part(class, at) and is_aligned(start, @classes[class].align)

  spec object = @classes[class]
  spec address = start + object.parts[at].offset
  spec align = @classes[object.parts[at].class].body.align
  claim is_aligned(address, align) and is_aligned(address, @options.pointer_size)

  @part_is_aligned(class, at)
  alignment.stays_aligned(start, object.align, object.parts[at].offset, align)
}

proof fn a_body_is_copied(
  before: [Part],
  parts: [Part],
  base: Layout,
  root: Part,
  at: Int,
  inner: Layout,
) {
  require adds_body(parts, before, base, root) and before.size <= at < parts.size
  require has_body_at(base.parts, at - before.size, inner)
  claim has_body_at(parts, at, inner)
}

// `are_placed` for one part, which may be the first.
internal proof fn Layouts.part_has_its_body(self, class: ClassId, at: Int) {
  require @has_part(class, at)

  spec object = @classes[class]
  spec part = object.parts[at]
  claim @has(part.class) and if at == 0 { part.class == class } else { part.class < class }

  spec body = @classes[part.class].body
  claim has_body_at(object.parts, at, @classes[part.class])
  claim at + body.part_count <= object.parts.size and part.offset + body.size <= object.size
  claim if 0 < at < object.body.part_count {
    at + body.part_count <= object.body.part_count
      and part.offset + body.size <= object.fields_start
  }

  unfold object.is_sound(@classes, @options.pointer_size)
}

proof fn Layout.stays_sound(self, classes: [Layout], pointer_size: Int, new: Layout) {
  require @is_sound(classes, pointer_size)
  claim @is_sound(classes + [new], pointer_size)
}

// Where a part is, relative to an earlier one.
internal proof fn Layouts.part_follows(self, class: ClassId, at: Int, later: Int) {
  require @has_part(class, at) and @has_part(class, later) and at <= later

  spec parts = @classes[class].parts
  claim @has(parts[at].class)
    and follows(parts[later], parts[at], @classes[parts[at].class], later - at)
}

// Just the chain of primary parents begins at an object's first table pointer.
internal proof fn Layouts.primaries_share_a_pointer(self, class: ClassId, at: Int) {
  require @has_part(class, at)
  decreases Int(class)

  spec object = @classes[class]
  spec part = object.parts[at]
  claim object.depth < object.body.part_count and object.body.size >= @options.pointer_size
  claim if at <= object.depth {
    part.offset == 0
      and @classes[part.class].depth == object.depth - at
      and keeps_slots(object.shared_bases, @classes[part.class].shared_bases)
  } else {
    part.offset >= @options.pointer_size
  }

  prove object.has_its_pointer(@classes, @options.pointer_size)
  if object.primary is some(primary) {
    @part_has_its_body(class, 1)
    @primaries_share_a_pointer(primary, 0)
    if at > 0 { @part_follows(class, 1, at) }
    if 0 < at <= @classes[primary].body.part_count { @primaries_share_a_pointer(primary, at - 1) }
  }
}

// A field is in its part's body, and clear of that part's table pointer and of every later part.
internal proof fn Layouts.field_is_clear(self, class: ClassId, at: Int, name: Str, later: Int) {
  require @has_part(class, at) and @has_part(class, later) and at <= later

  spec parts = @classes[class].parts
  spec owner = @classes[parts[at].class]

  require owner.fields.has(name)

  spec field = owner.fields[name]
  claim @options.pointer_size <= field.offset and field.offset + field.size <= owner.body.size
  claim if at < later {
    are_apart(
      parts[at].offset + field.offset,
      field.size,
      parts[later].offset,
      @classes[parts[later].class].body.size,
    )
  }

  @part_follows(class, at, later)
  if later - at < owner.body.part_count { @part_has_its_body(parts[at].class, later - at) }
}

// `primaries_share_a_pointer`, for any part of an object.
internal proof fn Layouts.pointer_follows(self, class: ClassId, at: Int, later: Int) {
  require @has_part(class, at) and @has_part(class, later) and at <= later

  spec parts = @classes[class].parts
  spec owner = @classes[parts[at].class]
  claim owner.depth < owner.body.part_count and owner.body.size >= @options.pointer_size
  claim if later - at <= owner.depth {
    parts[later].offset == parts[at].offset
      and @classes[parts[later].class].depth == owner.depth - (later - at)
      and keeps_slots(owner.shared_bases, @classes[parts[later].class].shared_bases)
  } else {
    parts[later].offset >= parts[at].offset + @options.pointer_size
  }

  @part_follows(class, at, later)
  @primaries_share_a_pointer(parts[at].class, min(later - at, owner.body.part_count - 1))
}

proof fn a_copy_is_linked(
  layouts: Layouts,
  before: [Part],
  parts: [Part],
  root: Part,
  parents: [Parent],
) {
  require layouts.has(root.class) and 0 < before.size <= 1 << 56

  spec base = layouts.classes[root.class]

  require adds_body(parts, before, base, root) and moves_links(parts, before.size, base, root)
  require are_linked(layouts.classes, before, parents)
  require root.child is some(child)
    and is_parent_of(layouts.classes, before, parents, root.class, child)

  claim are_linked(layouts.classes, parts, parents)

  prove every at in before.size + 1..parts.size {
    parts[at].child is some(child)
      and child < at
      and is_parent_of(layouts.classes, parts, parents, parts[at].class, child)
  }
}

internal proof fn Layouts.part_is_a_parent_of_its_child(self, class: ClassId, at: Int) {
  require @has_part(class, at) and at > 0

  spec parts = @classes[class].parts
  claim parts[at].child is some(child)
    and child < at
    and lists(@classes[parts[child].class].parents, parts[at].class)
}

internal proof fn Layouts.part_is_in_its_shared_base(self, class: ClassId, at: Int) {
  require @has_part(class, at)

  spec object = @classes[class]
  claim if object.parts[at].shared_base is some(base) {
    object.shared_bases.get(base) is some(found)
      and is_in_body(@classes, base, found.part, at)
      and is_copy(object.parts[at], @classes[base].parts[at - found.part], object.parts[found.part])
  }
}

// An object shares whatever any of its parts does.
internal proof fn Layouts.sharing_is_inherited(self, class: ClassId, at: Int) {
  require @has_part(class, at)
  decreases at

  spec object = @classes[class]
  spec owner = @classes[object.parts[at].class]
  claim object.has_shared_bases_of(owner)
  claim every parent in owner.parents {
    if parent.is_shared { object.shared_bases.has(parent.class) }
  }

  prove owner.has_its_parents(@classes)
  if object.parts[at].child is some(child) {
    @part_is_a_parent_of_its_child(class, at)
    @sharing_is_inherited(class, child)
    prove @classes[object.parts[child].class].has_its_parents(@classes)
  }
}

proof fn Layouts.all_stay_sound(self, new: Layout) {
  require @can_add(new)
  claim every layout in @classes + [new] {
    layout.is_sound(@classes + [new], @options.pointer_size)
  } by {
    layout.stays_sound(@classes, @options.pointer_size, new)
  }

  claim every part in new.parts { Int(part.class) <= @classes.size }
}

internal proof fn Layouts.parts_are_in_order(self, class: ClassId) {
  require @has(class)

  spec parts = @classes[class].parts

  claim every later in 0..parts.size {
    every at in 0..later { parts[at].offset <= parts[later].offset }
  } by {
    @pointer_follows(class, at, later)
  }
}

internal proof fn Layouts.a_class_has_one_of_itself(self, class: ClassId) {
  require @has(class)
  claim @classes[class].parts_of(class) == [0]
  claim every part in @classes[class].parts { part.class <= class }
}

// A part's body has no other part of the same class, and none of a later one.
internal proof fn Layouts.a_body_has_only_bases(self, class: ClassId, outer: Int, inner: Int) {
  require @has_part(class, outer) and @has_part(class, inner)

  spec parts = @classes[class].parts
  spec body = @classes[parts[outer].class].body

  require parts[inner].class <= parts[outer].class
  require 0 <= parts[inner].offset - parts[outer].offset < body.size

  claim outer <= inner < outer + body.part_count
  claim inner == outer or parts[inner].class < parts[outer].class
  claim parts[inner].shared_base == parts[outer].shared_base

  (first, last) = (min(outer, inner), max(outer, inner))
  @part_follows(class, first, last)
  if last - first < @classes[parts[first].class].body.part_count {
    @part_has_its_body(parts[first].class, last - first)
  }
}

internal proof fn Layouts.parts_have_room_for_pointers(self, class: ClassId) {
  require @has(class)

  spec object = @classes[class]
  spec size = @options.pointer_size
  claim has_room_for_pointers(object, size)

  prove every at, part in object.parts { part.offset + size <= object.size } by {
    @pointer_follows(class, at, at)
  }

  prove every at, part in object.parts {
    every n, other in object.parts {
      other.offset == part.offset or are_apart(part.offset, size, other.offset, size)
    }
  } by {
    @pointer_follows(class, min(at, n), max(at, n))
  }
}
