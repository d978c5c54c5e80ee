// The rules that hold of every Hierarchy, whichever classes it has.

part proved_downcasts, proved_steps

import ./alignment { is_aligned }
import ./half_built { Site }
import ./hierarchy { Hierarchy }
import ./layout { ClassId, lists, position_of_base }
import ./lookup { Downcast, FieldAccess, Upcast }
import ./method { Call }
import ./refusal { Refusal }
import ./runtime { BadAddress, Tables }

// If any part's class has a shared parent, the object has exactly one copy of that parent.
pub proof fn a_shared_base_appears_once(classes: Hierarchy, class: ClassId, at: Int) {
  require classes.has_part(class, at)

  spec object = classes.layout(class)
  claim every base, _ in object.shared_bases { object.parts_of(base).size == 1 }
  claim every parent in classes.layout(object.parts[at].class).declared_parents() {
    if parent.is_shared { object.parts_of(parent.class).size == 1 }
  }

  classes.tables.layouts.sharing_is_inherited(class, at)
}

// An object that has been built stays valid as classes are added, and its tables stay the same.
pub proof fn an_object_outlasts_later_classes(
  earlier: Hierarchy,
  classes: Hierarchy,
  memory: [u8],
  start: Int,
  class: ClassId,
) {
  require classes.extends(earlier) and earlier.tables.holds(memory, start, class)
  claim classes.tables.of(class) == earlier.tables.of(class)
  claim classes.tables.holds(memory, start, class)
}

// A cast to a base and back gives the original address. That's so for any part of any object, even
// if the upcast was compiled before that object's class was added. The way back is refused just
// when it's from a shared base that several copies of the part's class lead to.
pub proof fn a_cast_to_a_base_and_back_returns(
  earlier: Hierarchy,
  classes: Hierarchy,
  memory: [u8],
  start: Int,
  class: ClassId,
  at: Int,
  base: ClassId,
) {
  spec tables = classes.tables

  require classes.extends(earlier)
    and classes.has_part(class, at)
    and tables.holds(memory, start, class)

  spec object = tables.layouts.classes[class]
  spec from = object.parts[at].class
  spec address = start + object.parts[at].offset

  // The way there is never refused. To say `succeeds` would assume that the calls don't panic.
  claim if earlier.upcast(from, base) returns upcast
      and tables.upcast(memory, address, upcast) fails _ {
    false
  }

  claim if earlier.upcast(from, base) returns upcast
      and tables.upcast(memory, address, upcast) returns there
      and tables.cast(memory, there, base, from) returns back {
    back == address and (upcast.shared_slot is none or object.parts_of(from).size == 1)
  }

  claim if earlier.upcast(from, base) returns upcast
      and tables.upcast(memory, address, upcast) returns there
      and tables.cast(memory, there, base, from) fails _ {
    upcast.shared_slot is not none and object.parts_of(from).size > 1
  }

  if earlier.upcast(from, base) returns upcast {
    owner = tables.layouts.classes[from]
    prove upcast.is_for(tables.layouts)
    if range_list(0, owner.parts.size).find_where(n => upcast.leads_to(owner, n)) is some(found) {
      tables.a_part_has_its_table(memory, start, class, at)
      if tables.table_named(memory, address, from) is some(table) {
        tables.an_upcast_works_anywhere(table, upcast, at, found)
      }

      position = position_of_base(tables.layouts, class, at, found) else 0

      tables.layouts.part_has_its_body(from, found)
      tables.the_way_back(memory, start, class, at, position, upcast.shared_slot is not none)
    }
  }
}

// So it's the same if the way to the base is by `cast`, which agrees with `upcast` on any bytes.
pub proof fn a_cast_to_a_base_is_its_upcast(
  classes: Hierarchy,
  memory: [u8],
  at: Int,
  from: ClassId,
  base: ClassId,
) {
  claim if classes.upcast(from, base) returns upcast
      and classes.tables.upcast(memory, at, upcast) returns there
      and classes.tables.cast(memory, at, from, base) returns found {
    found == there
  }
}

// The route that a refusal names ends at its part, and each class on it is a declared parent of
// the one before.
pub proof fn a_path_follows_the_declarations(classes: Hierarchy, class: ClassId, at: Int) {
  require classes.has_part(class, at)
  decreases at

  spec layouts = classes.tables.layouts
  spec object = layouts.classes[class]
  spec path = [class] + object.route_to(at)
  claim path.last() == object.parts[at].class
  claim every n in 1..path.size {
    layouts.has(path[n - 1]) and lists(layouts.classes[path[n - 1]].declared_parents(), path[n])
  }

  if object.parts[at].child is some(child) {
    a_path_follows_the_declarations(classes, class, child)

    // That leaves only the last class on the route.
    layouts.part_is_a_parent_of_its_child(class, at)
  }
}

// If an object is aligned, so is each part. `Hierarchy.add` says that its fields then are too.
pub proof fn every_part_is_aligned(classes: Hierarchy, class: ClassId, at: Int, start: Int) {
  require classes.has_part(class, at)

  spec layouts = classes.tables.layouts
  spec object = layouts.classes[class]

  require is_aligned(start, object.align)

  spec address = start + object.parts[at].offset
  spec align = layouts.classes[object.parts[at].class].body.align
  claim is_aligned(address, align) and is_aligned(address, layouts.options.pointer_size)

  layouts.address_is_aligned(class, at, start)
}

// Some bytes of an object.
spec data Span { start: Int, size: Int }

spec fn Span.overlaps(self, other: Span) -> Bool {
  @start < other.start + other.size and other.start < @start + @size
}

// The table pointer of the part at a position in an object's `parts`.
spec fn pointer_span(classes: Hierarchy, class: ClassId, at: Int) -> Span? {
  if not classes.has_part(class, at) { return none }
  layouts = classes.tables.layouts
  Span { start: layouts.classes[class].parts[at].offset, size: layouts.options.pointer_size }
}

spec fn field_span(classes: Hierarchy, class: ClassId, at: Int, name: Str) -> Span? {
  if not classes.has_part(class, at) { return none }
  layouts = classes.tables.layouts
  part = layouts.classes[class].parts[at]
  field = try layouts.classes[part.class].fields.get(name)
  Span { start: part.offset + field.offset, size: field.size }
}

// Whatever the bytes hold, an access leads to a field of that name, in the part that its upcast
// leads to. So what's proved below of a layout's fields is true of the addresses that callers get.
pub proof fn an_access_leads_to_its_field(
  earlier: Hierarchy,
  classes: Hierarchy,
  memory: [u8],
  at: Int,
  class: ClassId,
  name: Str,
) {
  require classes.extends(earlier)

  spec tables = classes.tables

  claim if earlier.field(class, name) returns access
      and tables.table_at(memory, at, class) returns table
      and tables.upcast(memory, at, access.upcast) returns owner
      and tables.field(memory, at, access) returns address {
    // If the object is half-built, the field is a live part's, in the object that's being built.
    half_built = tables.half_built_named(memory, at, class)
    whole = half_built?.site.whole else table.object
    start = at - (if half_built is some(found) { Int(found.offset) } else { table.offset })
    any n, part in tables.layouts.classes[whole].parts {
      start + part.offset == owner
        and field_span(classes, whole, n, name) is some(field)
        and start + field.start == address
        and field.size == access.size
        and if half_built is some(found) {
          found.site.has_live(tables.layouts, part.class, part.offset)
        }
    }
  }
}

pub proof fn fields_never_overlap(
  classes: Hierarchy,
  class: ClassId,
  at: Int,
  name: Str,
  other_at: Int,
  other_name: Str,
) {
  require at != other_at or name != other_name
  claim if field_span(classes, class, at, name) is some(field)
      and field_span(classes, class, other_at, other_name) is some(other) {
    not field.overlaps(other)
  } by {
    layouts = classes.tables.layouts
    layouts.field_is_clear(class, at, name, max(at, other_at))
    layouts.field_is_clear(class, other_at, other_name, max(at, other_at))
  }
}

pub proof fn a_field_is_in_its_object_and_covers_no_pointer(
  classes: Hierarchy,
  class: ClassId,
  at: Int,
  name: Str,
  other_at: Int,
) {
  claim if field_span(classes, class, at, name) is some(field)
      and pointer_span(classes, class, other_at) is some(pointer) {
    0 <= field.start <= classes.layout(class).size - field.size and not field.overlaps(pointer)
  } by {
    layouts = classes.tables.layouts
    layouts.part_has_its_body(class, at)
    layouts.field_is_clear(class, at, name, max(at, other_at))
    layouts.part_follows(class, min(at, other_at), at)
    layouts.primaries_share_a_pointer(layouts.classes[class].parts[other_at].class, 0)
  }
}

// Two parts have the same table pointer if one is a primary base of the other.
pub proof fn pointers_are_in_their_object_and_never_overlap(
  classes: Hierarchy,
  class: ClassId,
  at: Int,
  later: Int,
) {
  require at <= later
  claim if pointer_span(classes, class, at) is some(pointer)
      and pointer_span(classes, class, later) is some(other) {
    object = classes.layout(class)
    is_primary = later - at <= classes.layout(object.parts[at].class).depth
    0 <= pointer.start <= object.size - pointer.size
      and if is_primary { pointer == other } else { not pointer.overlaps(other) }
  } by {
    layouts = classes.tables.layouts
    layouts.part_has_its_body(class, at)
    layouts.pointer_follows(class, at, later)
  }
}

// Whatever the bytes hold, following an upcast never panics, even if it was compiled after the
// tables were taken.
pub fn an_upcast_never_panics(
  tables: Tables,
  later: Hierarchy,
  memory: [u8],
  at: Int,
  upcast: Upcast,
) -> Int {
  proved require later.tables.extends(tables) and upcast.is_for(later.tables.layouts)
  claim never panics

  tables.upcast(memory, at, upcast)
}

// Nor does following a field access.
pub fn an_access_never_panics(
  tables: Tables,
  later: Hierarchy,
  memory: [u8],
  at: Int,
  access: FieldAccess,
  name: Str,
) -> Int {
  proved require later.tables.extends(tables) and access.is_for(later.tables.layouts, name)
  claim never panics

  tables.field(memory, at, access)
}

// Whether the pointer-sized word at an address holds 2^30 or less, as most fields do.
spec fn is_small(classes: Hierarchy, memory: [u8], at: Int) -> Bool {
  if classes.tables.layouts.options.pointer_size == 8 {
    memory.le64(at) is some(word) and word <= 1 << 30
  } else {
    memory.le32(at) is some(word) and word <= 1 << 30
  }
}

// No operation takes a small number for a part of any class.
pub proof fn a_small_number_never_passes_for_a_part(
  classes: Hierarchy,
  memory: [u8],
  at: Int,
  class: ClassId,
  to: ClassId,
  upcast: Upcast,
  downcast: Downcast,
  access: FieldAccess,
  call: Call,
) {
  require is_small(classes, memory, at)

  spec tables = classes.tables
  claim if tables.table_at(memory, at, class) returns _ { false }
  claim if tables.finished_object(memory, at, class) returns _ { false }
  claim if tables.cast(memory, at, class, to) returns _ { false }
  claim if tables.upcast(memory, at, upcast) returns _ { false }
  claim if tables.downcast(memory, at, downcast) returns _ { false }
  claim if tables.field(memory, at, access) returns _ { false }
  claim if tables.dispatch(memory, at, call) returns _ { false }
}
