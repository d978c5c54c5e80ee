// The rules that hold of every downcast, even one compiled before the object's class was added.

part of proved

// A downcast undoes the opposite upcast, from any part of any object.
pub proof fn a_downcast_undoes_its_upcast(
  earlier: Hierarchy,
  classes: Hierarchy,
  memory: [u8],
  start: Int,
  class: ClassId,
  at: Int,
  base: ClassId,
) {
  spec tables = classes.tables

  require classes.extends(earlier)
    and classes.has_part(class, at)
    and tables.holds(memory, start, class)

  spec heir = tables.layouts.classes[class].parts[at]
  spec address = start + heir.offset

  claim if earlier.upcast(heir.class, base) returns upcast
      and earlier.downcast(base, heir.class) returns downcast
      and tables.upcast(memory, address, upcast) returns there {
    there - downcast.offset == address
      and if tables.downcast(memory, there, downcast) returns back { back == address }
      and if tables.downcast(memory, there, downcast) fails _ { false }
  }

  if earlier.downcast(base, heir.class) returns downcast {
    tables.a_downcast_stays_valid(earlier.tables, downcast)
    parts = tables.layouts.classes[heir.class].parts
    if parts.find_where(part => {
      part.class == base and part.offset == downcast.offset and part.shared_base is none
    }) is some(found) {
      tables.layouts.part_has_its_body(class, at)
      tables.layouts.part_follows(class, at, at + found)
      tables.a_part_has_its_table(memory, start, class, at + found)
    }
  }
}

// A downcast never goes across: it gives a part of the same object, which inherits from the one
// that it was given.
pub proof fn a_downcast_leads_only_to_an_heir(
  earlier: Hierarchy,
  classes: Hierarchy,
  memory: [u8],
  start: Int,
  class: ClassId,
  at: Int,
  to: ClassId,
) {
  spec tables = classes.tables

  require classes.extends(earlier)
    and classes.has_part(class, at)
    and tables.holds(memory, start, class)

  spec object = tables.layouts.classes[class]
  spec base = object.parts[at]

  claim if earlier.downcast(base.class, to) returns downcast
      and tables.downcast(memory, start + base.offset, downcast) returns there {
    object.has_copy(to, there - start)
      and if earlier.upcast(to, base.class) returns upcast
          and tables.upcast(memory, there, upcast) returns back {
            back == start + base.offset
          }
  }

  tables.a_part_has_its_table(memory, start, class, at)
}

// Whatever the bytes hold, the heir's body is inside the buffer.
pub proof fn a_downcast_stays_inside_the_buffer(
  earlier: Hierarchy,
  classes: Hierarchy,
  memory: [u8],
  at: Int,
  from: ClassId,
  to: ClassId,
) {
  require classes.extends(earlier)

  claim if earlier.downcast(from, to) returns downcast
      and classes.tables.downcast(memory, at, downcast) returns there {
    0 <= there < memory.size and there + classes.layout(to).body.size <= memory.size
  }

  if earlier.downcast(from, to) returns downcast {
    classes.tables.a_downcast_finds_an_heir(memory, at, downcast)
  }
}

// From any part of a half-built object, a downcast leads only to a live part.
pub proof fn a_downcast_reaches_only_live_parts(
  earlier: Hierarchy,
  classes: Hierarchy,
  memory: [u8],
  start: Int,
  class: ClassId,
  step: Int,
  at: Int,
  to: ClassId,
) {
  spec tables = classes.tables

  require classes.extends(earlier)
    and tables.is_at(memory, start, class, step)
    and classes.has_part(class, at)
  require step < tables.steps_of(class).size - 1

  spec site = Site { whole: class, part: tables.steps_of(class)[step].part }
  spec part = tables.layouts.classes[class].parts[at]

  claim if earlier.downcast(part.class, to) returns downcast
      and tables.downcast(memory, start + part.offset, downcast) returns there {
    site.has_live(tables.layouts, to, there - start)
  }

  tables.only_live_parts_have_tables(memory, start, class, step, at)
  if earlier.downcast(part.class, to) returns downcast {
    tables.a_downcast_stays_valid(earlier.tables, downcast)
    tables.a_downcast_finds_an_heir(memory, start + part.offset, downcast)
  }
}

// A live part answers a downcast as the same part of a whole object of the step's class does, but
// with real addresses. `alone` is any buffer that starts with such an object, and `at` is a
// position in its `parts`.
pub proof fn a_live_part_casts_down_as_in_a_whole_object(
  earlier: Hierarchy,
  classes: Hierarchy,
  memory: [u8],
  start: Int,
  class: ClassId,
  step: Int,
  alone: [u8],
  at: Int,
  to: ClassId,
) {
  spec tables = classes.tables

  require classes.extends(earlier) and tables.is_at(memory, start, class, step)
  require step < tables.steps_of(class).size - 1

  spec current = tables.steps_of(class)[step]

  require tables.holds(alone, 0, current.class) and classes.has_part(current.class, at)

  spec site = Site { whole: class, part: current.part }
  spec part = tables.layouts.classes[current.class].parts[at]
  spec address = start + site.real_offset(tables.layouts, part.offset)

  claim if earlier.downcast(part.class, to) returns downcast
      and tables.downcast(alone, part.offset, downcast) returns expected {
    if tables.downcast(memory, address, downcast) fails _ { false }
      and if tables.downcast(memory, address, downcast) returns there {
        there == start + site.real_offset(tables.layouts, expected)
      }
  }

  claim if earlier.downcast(part.class, to) returns downcast
      and tables.downcast(alone, part.offset, downcast) fails _
      and tables.downcast(memory, address, downcast) returns _ {
    false
  }

  tables.a_live_part_has_its_table(memory, start, class, step, at)
  tables.a_part_has_its_table(alone, 0, current.class, at)
  if tables.half_built_named(memory, address, part.class) is some(found)
      and tables.original_of(found) is some(original)
      and earlier.downcast(part.class, to) returns downcast {
    prove tables.table_named(alone, part.offset, part.class) == original by {
      tables.a_class_has_its_tables(current.class)
    }

    tables.a_downcast_stays_valid(earlier.tables, downcast)
    if tables.layouts.classes[current.class].has_copy(to, part.offset - downcast.offset) {
      tables.a_downcast_is_relocated(site, downcast, part.offset - downcast.offset)
    }
  }
}
