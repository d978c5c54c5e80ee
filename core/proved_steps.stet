// The rules that hold of every class's construction steps.

part of proved

// Every part has exactly one step, which comes after those of all the parts that it inherits from.
// A move goes to the next step or the one before, so parts are destroyed in the reverse order.
pub proof fn every_part_is_constructed_once_after_its_bases(classes: Hierarchy, class: ClassId) {
  require classes.tables.has_steps(class)

  spec layouts = classes.tables.layouts
  spec steps = classes.tables.steps_of(class)
  claim layouts.has(class)

  spec parts = layouts.classes[class].parts
  claim every step in steps {
    parts.get(step.part) is some(part) and part.class == step.class and part.offset == step.offset
  }

  claim every at in 0..parts.size {
    any step in steps { step.part == at }
  }

  claim every later in 0..steps.size {
    every n in 0..later { steps[n].part != steps[later].part }
  }

  claim every n, step in steps {
    every base in 1..layouts.classes[step.class].parts.size {
      any earlier in 0..n {
        position_of_base(layouts, class, step.part, base) == Int(steps[earlier].part)
      }
    }
  }

  classes.tables.steps_are_in_order(class)
}

// The last step is the finished object, however that was built.
pub proof fn the_last_step_is_the_finished_object(
  classes: Hierarchy,
  memory: [u8],
  start: Int,
  class: ClassId,
) {
  spec tables = classes.tables

  require tables.has_steps(class)
    and classes.has(class)
    and is_aligned(start, classes.layout(class).align)

  claim tables.is_at(memory, start, class, tables.steps_of(class).size - 1)
    == tables.holds(memory, start, class)

  tables.the_last_step_has_the_finished_tables(class)
}

// Any part of a finished object leads to that object, and no part of an ended one does.
pub proof fn an_object_is_found_until_it_has_ended(
  classes: Hierarchy,
  memory: [u8],
  start: Int,
  class: ClassId,
  at: Int,
) {
  require classes.has_part(class, at)

  spec tables = classes.tables
  spec part = tables.layouts.classes[class].parts[at]
  spec address = start + part.offset

  require tables.holds(memory, start, class) or tables.has_only(memory, start, class, [])

  claim if tables.finished_object(memory, address, part.class) fails _ {
    not tables.holds(memory, start, class)
  }

  claim if tables.finished_object(memory, address, part.class) returns object {
    object.class == class and object.at == start and not tables.has_only(memory, start, class, [])
  }

  if tables.holds(memory, start, class) { tables.a_part_has_its_table(memory, start, class, at) }
  if tables.has_only(memory, start, class, []) {
    tables.zero_names_nothing(memory, address, part.class)
  }
}

// While an object is half-built, a part's address is accepted just if that part is live. Its table
// names the step's part as the object, and it can't be destroyed through.
pub proof fn only_live_parts_are_accepted(
  classes: Hierarchy,
  memory: [u8],
  start: Int,
  class: ClassId,
  step: Int,
  at: Int,
) {
  spec tables = classes.tables

  require tables.is_at(memory, start, class, step) and classes.has_part(class, at)
  require step < tables.steps_of(class).size - 1

  spec current = tables.steps_of(class)[step]
  spec part = tables.layouts.classes[class].parts[at]
  spec address = start + part.offset
  spec is_live =
    Site { whole: class, part: current.part }.has_live(tables.layouts, part.class, part.offset)

  claim if tables.table_at(memory, address, part.class) fails _ { not is_live }
  claim if tables.table_at(memory, address, part.class) returns table {
    is_live
      and table.is_half_built()
      and table.object == current.class
      and address - table.offset == start + current.offset
  }

  claim if tables.finished_object(memory, address, part.class) returns _ { false }

  tables.only_live_parts_have_tables(memory, start, class, step, at)
}

// From any part of a half-built object, an upcast or a cast leads only to a live part. So does a
// field access, by `an_access_leads_to_its_field`.
pub proof fn only_live_parts_are_reached(
  earlier: Hierarchy,
  classes: Hierarchy,
  memory: [u8],
  start: Int,
  class: ClassId,
  step: Int,
  at: Int,
  to: ClassId,
) {
  spec tables = classes.tables

  require classes.extends(earlier)
    and tables.is_at(memory, start, class, step)
    and classes.has_part(class, at)
  require step < tables.steps_of(class).size - 1

  spec site = Site { whole: class, part: tables.steps_of(class)[step].part }
  spec part = tables.layouts.classes[class].parts[at]

  claim if earlier.upcast(part.class, to) returns upcast
      and tables.upcast(memory, start + part.offset, upcast) returns there {
    site.has_live(tables.layouts, to, there - start)
  }

  claim if tables.cast(memory, start + part.offset, part.class, to) returns found
      and found is some(there) {
    site.has_live(tables.layouts, to, there - start)
  }

  tables.only_live_parts_have_tables(memory, start, class, step, at)
  if earlier.upcast(part.class, to) returns upcast { prove upcast.is_for(tables.layouts) }
}

// A live part answers each upcast and cast as the same part of a whole object of the step's class
// does, but with real addresses. So a cast to a base and back behaves as it does there. `alone` is
// any buffer that starts with such an object, and `at` is a position in its `parts`.
pub proof fn live_parts_answer_as_a_whole_object(
  earlier: Hierarchy,
  classes: Hierarchy,
  memory: [u8],
  start: Int,
  class: ClassId,
  step: Int,
  alone: [u8],
  at: Int,
  to: ClassId,
) {
  spec tables = classes.tables

  require classes.extends(earlier) and tables.is_at(memory, start, class, step)
  require step < tables.steps_of(class).size - 1

  spec current = tables.steps_of(class)[step]

  require tables.holds(alone, 0, current.class) and classes.has_part(current.class, at)

  spec site = Site { whole: class, part: current.part }
  spec part = tables.layouts.classes[current.class].parts[at]
  spec address = start + site.real_offset(tables.layouts, part.offset)
  claim 0 <= address < memory.size

  claim if earlier.upcast(part.class, to) returns upcast
      and tables.upcast(memory, address, upcast) fails _ {
    false
  }

  claim if earlier.upcast(part.class, to) returns upcast
      and tables.upcast(alone, part.offset, upcast) returns expected
      and tables.upcast(memory, address, upcast) returns there {
    there == start + site.real_offset(tables.layouts, expected)
  }

  claim if tables.cast(alone, part.offset, part.class, to) returns expected
      and tables.cast(memory, address, part.class, to) returns found {
    match expected {
      none => found is none
      some(offset) =>
        found is some(there) and there == start + site.real_offset(tables.layouts, offset)
    }
  }

  claim if tables.cast(alone, part.offset, part.class, to) fails Refusal(expected) {
    if tables.cast(memory, address, part.class, to) returns _ { false }
      and if tables.cast(memory, address, part.class, to) fails Refusal(refusal) {
        refusal == expected
      }
  }

  claim if tables.cast(memory, address, part.class, to) fails BadAddress(_) { false }
  claim if tables.cast(alone, part.offset, part.class, to) returns _
      and tables.cast(memory, address, part.class, to) fails _ {
    false
  }

  tables.a_live_part_has_its_table(memory, start, class, step, at)
  tables.a_part_has_its_table(alone, 0, current.class, at)
  if tables.half_built_named(memory, address, part.class) is some(found)
      and tables.original_of(found) is some(original) {
    prove tables.table_named(alone, part.offset, part.class) == original by {
      tables.a_class_has_its_tables(current.class)
    }

    if earlier.upcast(part.class, to) returns upcast {
      prove upcast.is_for(tables.layouts)
      tables.an_upcast_is_relocated(found, original, upcast)
    }
  }
}

// Moves claim to change only table pointers, so they change no field, and nothing outside.
pub proof fn a_move_changes_no_field_and_nothing_outside(
  classes: Hierarchy,
  before: [u8],
  memory: [u8],
  start: Int,
  class: ClassId,
  at: Int,
  name: Str,
) {
  require classes.has(class)
    and classes.tables.differ_only_in_pointers(memory, before, start, class)

  claim every address, byte in memory {
    0 <= address - start < classes.layout(class).size or byte == before[address]
  } by {
    classes.tables.layouts.parts_have_room_for_pointers(class)
  }

  claim if field_span(classes, class, at, name) is some(field) {
    every address, byte in memory {
      if 0 <= address - start - field.start < field.size { byte == before[address] }
    }
  }

  prove every other in 0..classes.layout(class).parts.size {
    if field_span(classes, class, at, name) is some(field) {
      pointer_span(classes, class, other) is some(pointer) and not field.overlaps(pointer)
    }
  } by {
    a_field_is_in_its_object_and_covers_no_pointer(classes, class, at, name, other)
  }
}

// Moves claim to succeed only if the object has all the pointers of the step that they start from,
// so they never take a small number for a live part's pointer.
pub proof fn no_move_accepts_a_small_number(
  classes: Hierarchy,
  memory: [u8],
  start: Int,
  class: ClassId,
  step: Int,
) {
  spec tables = classes.tables

  require 0 <= step < tables.steps_of(class).size

  spec pointers = tables.steps_of(class)[step].pointers

  require tables.has_all(memory, start, class, pointers)

  claim every pointer in pointers { not is_small(classes, memory, start + pointer.offset) }

  tables.a_step_is_sound(class, step)
}
