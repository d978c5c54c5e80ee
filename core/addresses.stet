// Checks an address, and finds the table of the part that begins there.
//
// Nothing at run time knows an object's class except from its bytes. Those may hold anything, so
// each table pointer is checked as it's read.

part of runtime

pub type BadAddress = out_of_bounds(Int) | misaligned(Int) | not_a_part(Int) | wrong_step(Int)

pub BadAddress is Shown {
  fn text(self) -> Text {
    match self {
      :out_of_bounds(at) => "the object at {at} isn't inside the buffer"
      :misaligned(at) => "{at} isn't aligned for this class"
      :not_a_part(at) => "no part of this class begins at {at}"
      :wrong_step(at) => "the object at {at} isn't at a step that allows this"
    }
  }
}

// Returns the table of the part at an address, which has to be of the given class. The table says
// what the whole object is, and where it starts. While it's half-built, that's its step's part.
pub inline fn Tables.table_at(self, memory: [u8], at: Int, class: ClassId) -> read Table
    fails BadAddress {
  from self

  claim never panics
  claim if succeeds {
    result.classes.has(class) and 0 <= at - result.offset <= memory.size - result.object_size
  }

  // Every table pointer is aligned, so what's read is never pieced together from parts of one.
  claim if succeeds { is_aligned(at, @layouts.options.pointer_size) }
  claim if succeeds and not result.is_half_built() { result.is_sound(@layouts) }
  claim match @table_named(memory, at, class) {
    some(named) => succeeds and result == named
    none => match @half_built_named(memory, at, class) {
      some(found) => succeeds and result == found.table
      none => fails
    }
  }

  pointer = @load_pointer(memory, at) else fail :out_of_bounds(at)
  if at & (@layouts.options.pointer_size - 1) != 0 { fail :misaligned(at) }

  if @has_finished(pointer) {
    table = @finished_table(Int(pointer))
    @check_part(memory, at, class, table, table.offset, table.object_size)
    return table
  }

  if not @has_half_built(pointer) { fail :not_a_part(at) }

  // The live parts can be anywhere in the object that's being built, so all of that has to fit.
  found = @half_built_table(Int(pointer))
  @check_part(memory, at, class, found.table, found.offset, found.whole_size)
  prove found.is_made_from(@finished_table(found.original), @layouts)
  proof @layouts.part_has_its_body(found.site.whole, found.site.part)
  found.table
}

// Returns what a table pointer holds, or none if it isn't inside the buffer.
inline fn Tables.load_pointer(self, memory: [u8], at: Int) -> u64? {
  claim every number: u32 {
    (result == u64(number)) == points_to(memory, at, number, @layouts.options.pointer_size)
  }

  if @layouts.options.pointer_size == 8 { memory.le64(at) } else { u64(try memory.le32(at)) }
}

// Refuses an address unless its table lists the class, and the whole object is inside the buffer.
// `offset` is where the pointer is in that object.
inline fn Tables.check_part(
  self,
  memory: [u8],
  at: Int,
  class: ClassId,
  table: Table,
  offset: Int,
  whole_size: Size,
) fails BadAddress {
  if not @is_listed(table, class) { fail :not_a_part(at) }
  if not 0 <= at - offset <= memory.size - whole_size { fail :out_of_bounds(at) }
}

// Whether a part of a class begins at a table's pointer. The class may be newer than these tables.
inline fn Tables.is_listed(self, table: Table, class: ClassId) -> Bool {
  @layouts.classes.get(Int(class)) is some(layout) and table.classes.get(layout.depth) == class
}
