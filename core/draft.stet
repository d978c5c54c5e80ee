// Places the bodies and fields of one object, from front to back.

part of layout

// An object whose layout is being decided. Its placing methods return positions in `parts`.
type Draft {
  layouts: read Layouts,
  class: read Class,
  space: Space,
  parts: List<Part>,
  shared_parts: Map<ClassId, u32> = Map(),
}
  claim @parts.size > 0 and is_whole(@parts[0]) and Int(@parts[0].class) == @layouts.classes.size
  claim @layouts.options.allows(@parts.size)
  claim are_linked(@layouts.classes, @parts, @class.parents)
  claim are_placed(@layouts.classes, @parts, @space.used)
  claim is_alignment(@space.align) and are_aligned(@layouts.classes, @parts, @space.align)
  claim every base, at in @shared_parts {
    @parts.get(at) is some(part) and part.class == base and part.shared_base == base
  }
  claim every at, part in @parts {
    if part.shared_base is some(base) {
      @shared_parts.get(base) is some(start) and is_in_body(@layouts.classes, base, start, at)
    }
  }

fn Draft.new(layouts: Layouts, class: Class) -> Draft {
  check_part_count(layouts.options, class, 1)
  Draft {
    layouts,
    class,
    space: Space.new(layouts.options.max_object_size()),
    parts: [Part { class: layouts.next_id(), offset: 0 }],
  }
}

// Whether this draft has only added to an earlier one, after the bytes that that had used.
spec fn Draft.extends(self, earlier: Draft) -> Bool {
  identical(@layouts, earlier.layouts)
    and identical(@class, earlier.class)
    and earlier.space.used <= @space.used
    and earlier.space.align <= @space.align
    and earlier.parts.size <= @parts.size
    and every at, part in @parts {
      if at < earlier.parts.size {
        part == earlier.parts[at]
      } else {
        part.offset >= earlier.space.used
      }
    }
}

spec fn Draft.adds_shared_bases_to(self, earlier: Draft) -> Bool {
  @extends(earlier)
    and every at in earlier.parts.size..@parts.size { @parts[at].shared_base is not none }
}

// Returns where each parent's body begins, or none for one that's shared.
fn Draft.place_unshared_parents(edit self) -> List<u32?> {
  spec parents = old @class.parents
  proved require @parts.size == 1
  claim if succeeds { @extends(old self) and @shared_parts.is_empty() }
  claim if succeeds { are_starts(result, parents, @parts) }
  claim if succeeds
      and old @space.used == 0
      and parents.first_where(parent => not parent.is_shared) is some(primary) {
    @parts.size > 1 and @parts[1].class == primary.class and @parts[1].offset == 0
  }

  var starts = List<u32?>()
  spec primary = parents.find_where(parent => not parent.is_shared) else parents.size
  for at, parent in @class.parents {
    invariant @extends(old self)
      and @shared_parts.is_empty()
      and are_starts(starts, parents[..at], @parts)
    invariant if at <= primary {
      @parts.size == 1 and @space.used == old @space.used
    } else {
      @parts.size > 1
        and @parts[1].class == parents[primary].class
        and (old @space.used > 0 or @parts[1].offset == 0)
    }

    starts.push(
      if parent.is_shared {
        none
      } else {
        some(@place_body(parent.class, child: 0, is_shared: false))
      }
    )
  }

  starts
}

spec fn are_starts(starts: [u32?], parents: [Parent], parts: [Part]) -> Bool {
  starts.size == parents.size and every at, parent in parents {
    match starts[at] {
      none => parent.is_shared
      some(start) =>
        not parent.is_shared and 0 < start < parts.size and parts[start].class == parent.class
    }
  }
}

fn Draft.place_shared_bases(edit self, starts: [u32?]) {
  spec parents = old @class.parents
  proved require @shared_parts.is_empty() and are_starts(starts, parents, @parts)
  claim if succeeds {
    every parent in parents { @layouts.has(parent.class) }
  }

  claim if succeeds { @adds_shared_bases_to(old self) }
  claim if succeeds {
    every base: ClassId { @shared_parts.has(base) == @layouts.shares(parents, base) }
  }

  for at, parent in @class.parents {
    invariant every base: ClassId {
      @shared_parts.has(base) == @layouts.shares(parents[..at], base)
    }

    start = starts[at] else @place_shared(parent.class, child: 0)
    @place_inherited_shared(parent.class, start)
  }
}

// Places a base's body, just as it is in the base's own objects. That's what lets code that was
// compiled for the base work on this part.
fn Draft.place_body(edit self, base: ClassId, child: u32, is_shared: Bool) -> u32 {
  proved require not @shared_parts.has(base)
  proved require is_parent_of(@layouts.classes, @parts, @class.parents, base, child)
  claim if succeeds {
    @extends(old self)
      and result == old @parts.size
      and result < @parts.size
      and @parts[result].class == base
      and (old @space.used > 0 or @parts[result].offset == 0)
  }

  claim if succeeds and is_shared { @adds_shared_bases_to(old self) }
  claim if succeeds and not is_shared { identical(@shared_parts, old @shared_parts) }
  claim if succeeds and is_shared {
    every other: ClassId {
      @shared_parts.has(other) == (other == base or (old @shared_parts).has(other))
    }
  }

  layout = @layouts.classes[base]
  check_part_count(@layouts.options, @class, @parts.size + layout.body.part_count)
  offset = @reserve(layout.body.size, layout.body.align)
  start = u32(@parts.size)
  root = Part { class: base, offset, child, shared_base: if is_shared { base } else { none } }
  push_body(edit @parts, layout, root)
  proof a_copy_is_placed(@layouts, old @parts, old @space.used, @parts, root)
  proof a_copy_is_aligned(@layouts, old @parts, @parts, root, @space.align)
  proof a_copy_is_linked(@layouts, old @parts, @parts, root, @class.parents)
  if is_shared { @shared_parts[base] = start }
  start
}

// Adds `root`, which is a part of the given layout's class, and then the others in its body.
fn push_body(edit parts: List<Part>, layout: Layout, root: Part) {
  claim adds_body(parts, old parts, layout, root)
    and moves_links(parts, old parts.size, layout, root)

  start = u32(parts.size)
  for done, part in layout.parts[..layout.body.part_count] {
    invariant parts.size == start + done and is_copying(parts, old parts, layout, root)

    parts.push(Part {
      class: part.class,
      offset: root.offset + part.offset,
      child: part.child.map(at => start + at) else root.child,
      shared_base: root.shared_base,
    })
  }
}

// Places a shared base's body, unless it's there already.
fn Draft.place_shared(edit self, base: ClassId, child: u32) -> u32 {
  proved require is_parent_of(@layouts.classes, @parts, @class.parents, base, child)

  @shared_parts.get(base) else @place_body(base, child, is_shared: true)
}

// Places the shared bases of a parent whose own body begins at the part `start`.
fn Draft.place_inherited_shared(edit self, class: ClassId, start: u32) {
  proved require 0 < start < @parts.size and @parts[start].class == class
  claim if succeeds { @adds_shared_bases_to(old self) }
  claim if succeeds {
    @layouts.classes.get(Int(class)) is some(parent) and every base: ClassId {
      @shared_parts.has(base) == ((old @shared_parts).has(base) or parent.shared_bases.has(base))
    }
  }

  parent = @layouts.classes[class]
  for base, found in parent.shared_bases {
    invariant @adds_shared_bases_to(old self)
    invariant every other: ClassId {
      @shared_parts.has(other)
        == ((old @shared_parts).has(other)
          or (parent.shared_bases.has(other) and not _rest.has(other)))
    }

    // The base's child is in the parent's body, or in that of a shared base that came earlier.
    child_there = parent.parts[found.part].child else panic("a base has a child")
    child = match parent.parts[child_there].shared_base {
      none => start + child_there
      some(earlier) => @shared_parts[earlier] + (child_there - parent.shared_bases[earlier].part)
    }

    prove 0 < child < @parts.size and @parts[child].class == parent.parts[child_there].class by {
      if parent.parts[child_there].shared_base is some(earlier) {
        @layouts.part_is_in_its_shared_base(class, child_there)
        prove has_body_at(@parts, @shared_parts[earlier], @layouts.classes[earlier])
      } else {
        prove has_body_at(@parts, start, parent)
      }
    }

    proof @layouts.part_is_a_parent_of_its_child(class, found.part)
    _ = @place_shared(base, child)
  }
}

fn Draft.place_fields(edit self) -> Map<Text, PlacedField> {
  spec fields = old @class.fields
  claim @space.used >= old @space.used and @space.align >= old @space.align
  claim if succeeds { are_apart_within(result, old @space.used, @space.used) }
  claim if succeeds { are_all_placed(fields, result, @space.align) }

  var placed = Map<Text, PlacedField>()
  for field in @class.fields {
    if placed.has(field.name) {
      fail Refusal { reason: :duplicate_field, class: @class.name, name: field.name }
    }

    if field.size < 0 or not field.align.is_power_of_two() {
      fail Refusal { reason: :invalid_field, class: @class.name, name: field.name }
    }

    offset = @reserve(field.size, field.align)
    placed[field.name] = PlacedField { offset, size: field.size }
  }

  placed
}

spec fn are_all_placed(fields: [Field], placed: Map<Text, PlacedField>, strictest: Int) -> Bool {
  every field in fields {
    is_placed(field, placed) and is_alignment(field.align) and field.align <= strictest
  }
}

fn check_part_count(options: Options, class: Class, count: Int) {
  claim succeeds == options.allows(count)

  if options.max_parts is some(most) and count > most {
    fail Refusal { reason: :too_many_parts, class: class.name }
  }
}

fn Draft.reserve(edit self, size: Int, align: Int) -> Size {
  proved require is_alignment(align)
  claim @space.used >= old @space.used and @space.align >= old @space.align
  claim if succeeds { is_aligned(result, align) and @space.align >= align }
  claim if succeeds { result >= old @space.used and @space.used == result + size }
  claim if succeeds and old @space.used == 0 { result == 0 }

  @space.reserve(size, align) else fail Refusal { reason: :too_large, class: @class.name }
}
