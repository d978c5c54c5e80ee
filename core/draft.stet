// Places the bodies and fields of one object, from front to back.

part of layout

// An object whose layout is being decided. Its placing methods return positions in `parts`.
type Draft { name: Str, space: Space, parts: List<Part>, shared_parts: Map<ClassId, u32> = Map() }
  claim every base, at in @shared_parts { at < @parts.size and @parts[at].class == base }

fn Draft.new(layouts: Layouts, name: Str) -> Draft {
  from name

  draft = Draft {
    name,
    space: Space.new(layouts.options.max_object_size()),
    parts: [Part { class: layouts.next_id(), offset: 0 }],
  }

  draft.check_room(layouts.options, 0)
  draft
}

// Returns where each parent's body begins, or none for one that's shared.
fn Draft.place_unshared_parents(edit self, layouts: Layouts, parents: [Parent]) -> List<u32?> {
  var starts = List<u32?>()
  for parent in parents {
    starts.push(
      if parent.is_shared { none } else { some(@place_body(layouts, parent.class, 0, none)) }
    )
  }

  starts
}

fn Draft.place_shared_bases(edit self, layouts: Layouts, parents: [Parent], starts: [u32?]) {
  proved require @shared_parts.is_empty() and starts.size == parents.size
  proved require every at, parent in parents { parent.is_shared == (starts[at] is none) }
  claim if succeeds {
    every base: ClassId { @shared_parts.has(base) == layouts.shares(parents, base) }
  }

  for at, parent in parents {
    invariant every base: ClassId {
      @shared_parts.has(base) == layouts.shares(parents[..at], base)
    }

    start = starts[at] else @place_shared(layouts, parent.class, child: 0)
    @place_inherited_shared(layouts, layouts.classes[parent.class], start)
  }
}

// Places a base's body, just as it is in the base's own objects. That's what lets code that was
// compiled for the base work on this part.
fn Draft.place_body(
  edit self,
  layouts: Layouts,
  base: ClassId,
  child: u32,
  shared_base: ClassId?,
) -> u32 {
  layout = layouts.classes[base]
  @check_room(layouts.options, layout.body.part_count)
  offset = @reserve(layout.body.size, layout.body.align)
  start = u32(@parts.size)
  for part in layout.parts[..layout.body.part_count] {
    @parts.push(Part {
      class: part.class,
      offset: offset + part.offset,
      child: part.child.map(at => start + at) else child,
      shared_base,
    })
  }

  start
}

// Places a shared base's body, unless it's there already.
fn Draft.place_shared(edit self, layouts: Layouts, base: ClassId, child: u32) -> u32 {
  if @shared_parts.get(base) is some(start) { return start }
  start = @place_body(layouts, base, child, base)
  @shared_parts[base] = start
  start
}

// Places the shared bases of a parent whose own body begins at the part `start`.
fn Draft.place_inherited_shared(edit self, layouts: Layouts, parent: Layout, start: u32) {
  claim if succeeds {
    every base: ClassId {
      @shared_parts.has(base) == ((old @shared_parts).has(base) or parent.shared_bases.has(base))
    }
  }

  for base, found in parent.shared_bases {
    // The base's child is in the parent's body, or in that of a shared base that came earlier.
    child_there = parent.parts[found.part].child else panic("a base has a child")
    child = match parent.parts[child_there].shared_base {
      none => start + child_there
      some(earlier) => @shared_parts[earlier] + (child_there - parent.shared_bases[earlier].part)
    }

    _ = @place_shared(layouts, base, child)
  }
}

fn Draft.place_fields(edit self, fields: [Field]) -> Map<Text, PlacedField> {
  var placed = Map<Text, PlacedField>()
  for field in fields {
    if placed.has(field.name) {
      fail Refusal { reason: :duplicate_field, class: @name, name: field.name }
    }

    if field.size < 0 or not field.align.is_power_of_two() {
      fail Refusal { reason: :invalid_field, class: @name, name: field.name }
    }

    offset = @reserve(field.size, field.align)
    placed[field.name] = PlacedField { offset, size: field.size }
  }

  placed
}

fn Draft.check_room(self, options: Options, more_parts: Size) {
  if options.max_parts is some(most) and @parts.size + more_parts > most {
    fail Refusal { reason: :too_many_parts, class: @name }
  }
}

fn Draft.reserve(edit self, size: Int, align: Int) -> Size {
  @space.reserve(size, align) else fail Refusal { reason: :too_large, class: @name }
}
