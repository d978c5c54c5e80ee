// What the claims about Tables mean. Only claims and proofs use this file.
//
// Some of these look like the code that they check. They're written apart from it on purpose, so
// that one slip can't change both.

part of runtime

// Whether the buffer has an object of a class at `start`. Its fields may hold anything.
pub spec fn Tables.holds(self, memory: [u8], start: Int, class: ClassId) -> Bool {
  @layouts.has(class)
    and 0 <= start <= memory.size - @layouts.classes[class].size
    and is_aligned(start, @layouts.classes[class].align)
    and every table in @of(class) {
      points_to(memory, start + table.offset, table.number, @layouts.options.pointer_size)
    }
}

// Whether the buffer has an object of a class at `start`, at one of its steps.
pub spec fn Tables.is_at(self, memory: [u8], start: Int, class: ClassId, step: Int) -> Bool {
  @steps_by_class.get(class) is some(steps)
    and steps.get(step) is some(current)
    and @has_only(memory, start, class, current.pointers)
}

// Whether an object's table pointers hold these tables, and its others are zero.
pub spec fn Tables.has_only(
  self,
  memory: [u8],
  start: Int,
  class: ClassId,
  pointers: [Pointer],
) -> Bool {
  @has_all(memory, start, class, pointers) and every part in @layouts.classes[class].parts {
    pointers.any(pointer => pointer.offset == part.offset)
      or points_to(memory, start + part.offset, 0, @layouts.options.pointer_size)
  }
}

// Whether an object is inside the buffer, and these of its table pointers are right.
pub spec fn Tables.has_all(
  self,
  memory: [u8],
  start: Int,
  class: ClassId,
  pointers: [Pointer],
) -> Bool {
  @layouts.has(class)
    and 0 <= start <= memory.size - @layouts.classes[class].size
    and is_aligned(start, @layouts.options.pointer_size)
    and every pointer in pointers {
      points_to(memory, start + pointer.offset, pointer.table, @layouts.options.pointer_size)
    }
}

// Whether every byte that differs is in one of an object's table pointers.
pub spec fn Tables.differ_only_in_pointers(
  self,
  memory: [u8],
  before: [u8],
  start: Int,
  class: ClassId,
) -> Bool {
  memory.size == before.size and every at in 0..memory.size {
    memory[at] == before[at]
      or (@layouts.has(class) and any part in @layouts.classes[class].parts {
        0 <= at - start - part.offset < @layouts.options.pointer_size
      })
  }
}

// Whether all of an object's bytes are zero, apart from its table pointers.
spec fn is_blank(object: [u8], tables: [Table]) -> Bool {
  every at, byte in object {
    byte == 0 or any table in tables { table.offset <= at < table.offset + number_size }
  }
}

// Whether a byte is among those that hold one of these pointers' numbers.
spec fn covers(pointers: [Pointer], offset: Int) -> Bool {
  any pointer in pointers { 0 <= offset - pointer.offset < number_size }
}

// Whether these are different table pointers of an object, and hold consecutive numbers.
spec fn are_pointers_of(pointers: [Pointer], object: Layout) -> Bool {
  every n, pointer in pointers {
    object.parts.any(part => part.offset == pointer.offset)
      and pointer.table == pointers[0].table + n
      and every earlier in 0..n { pointers[earlier].offset != pointer.offset }
  }
}

// Whether the `size` bytes at an address hold a number.
spec fn points_to(memory: [u8], at: Int, number: u32, size: PointerSize) -> Bool {
  0 <= at <= memory.size - size and every n in 0..size { memory[at + n] == pointer_byte(number, n) }
}

spec fn pointer_byte(number: u32, n: Int) -> u8 {
  if 0 <= n < number_size { number.le_bytes()[n] } else { 0 }
}

// The finished object's table whose number is at an aligned address, if it lists the class and its
// object is in the buffer.
internal spec fn Tables.table_named(self, memory: [u8], at: Int, class: ClassId) -> Table? {
  opaque

  claim if result is some(table) {
    table.classes.has(class) and table.is_sound(@layouts) and not table.is_half_built()
  }

  size = @layouts.options.pointer_size
  if not is_aligned(at, size) or at > memory.size - size { return none }
  number = if size == 8 { Int(memory.load_le64(at)) } else { Int(memory.load_le32(at)) }
  table = try @finished.get(number - first_finished)
  is_listed = table.classes.get((try @layouts.classes.get(Int(class))).depth) == class
  if is_listed and 0 <= at - table.offset <= memory.size - table.object_size { table } else { none }
}

// The same, for a half-built table and the object that's being built.
internal spec fn Tables.half_built_named(
  self,
  memory: [u8],
  at: Int,
  class: ClassId,
) -> HalfBuilt? {
  opaque

  claim if result is some(found) {
    found.table.is_half_built()
      and @half_built.get(found.table.number - first_half_built) == found
      and @original_of(found) is some(original)
      and found.is_made_from(original, @layouts)
      and original.classes.has(class)
      and original.is_sound(@layouts)
      and 0 <= at - found.offset <= memory.size - found.whole_size
      and @table_named(memory, at, class) is none
  }

  size = @layouts.options.pointer_size
  if not is_aligned(at, size) or at > memory.size - size { return none }
  number = if size == 8 { Int(memory.load_le64(at)) } else { Int(memory.load_le32(at)) }
  found = try @half_built.get(number - first_half_built)
  is_listed = found.table.classes.get((try @layouts.classes.get(Int(class))).depth) == class
  if is_listed and 0 <= at - found.offset <= memory.size - found.whole_size { found } else { none }
}

internal spec fn Tables.original_of(self, found: HalfBuilt) -> Table? {
  @finished.get(found.original - first_finished)
}

// This is none if the table lacks the slot.
internal spec fn exact_distance(table: Table, upcast: Upcast) -> Int? {
  slot = upcast.shared_slot else return upcast.offset
  (try table.shared_offsets.get(slot)) + upcast.offset
}

internal spec fn Tables.can_follow(self, downcast: Downcast) -> Bool {
  @layouts.has(downcast.to) and downcast.is_for(@layouts, @of(downcast.to))
}

// Whether no `to` part has the table's pointer in its body, and a refusal names each of them.
spec fn Tables.has_no_heir(self, table: Table, to: ClassId, refusal: Refusal) -> Bool {
  @layouts.classes.get(Int(table.object)) is some(object)
    and @layouts.classes.get(Int(to)) is some(heir)
    and @layouts.names_copies(refusal, object, to)
    and every part in object.parts {
      part.class != to or not 0 <= table.offset - part.offset < heir.body.size
    }
}

pub spec fn Tables.has_steps(self, class: ClassId) -> Bool { @steps_by_class.has(class) }

// What `steps` returns, or no steps if they haven't been made.
pub spec fn Tables.steps_of(self, class: ClassId) -> [Step] { @steps_by_class.get(class) else [] }

// Whether these have every layout, table and step that `earlier` has, unchanged.
internal spec fn Tables.extends(self, earlier: Tables) -> Bool {
  @layouts.extends(earlier.layouts)
    and earlier.finished.size <= @finished.size
    and @finished[..earlier.finished.size] == earlier.finished
    and @starts[..earlier.starts.size] == earlier.starts
    and begins_with(@half_built, earlier.half_built)
    and every class, steps in earlier.steps_by_class { @steps_by_class.get(class) == steps }
}

// Whether these are `earlier`, with nothing changed and nothing added but steps and their tables.
internal spec fn Tables.adds_steps_to(self, earlier: Tables) -> Bool {
  @extends(earlier)
    and identical(@layouts, earlier.layouts)
    and identical(@finished, earlier.finished)
    and identical(@starts, earlier.starts)
}

spec fn begins_with<T: Exact>(items: [T], earlier: [T]) -> Bool {
  earlier.size <= items.size and every n, item in earlier { identical(items[n], item) }
}

spec fn are_half_built(half_built: [HalfBuilt], finished: [Table], layouts: Layouts) -> Bool {
  opaque

  every n, found in half_built {
    found.table.number == first_half_built + n
      and finished.get(found.original - first_finished) is some(original)
      and found.is_made_from(original, layouts)
  }
}

// The fields of a Tables that its steps refer to. The terms below take these and not the Tables,
// because they have to be proved of the fields before those are stored. Every Tables already has
// sound steps, so there's none to pass until that's been done.
spec data Contents {
  layouts: Layouts,
  finished: List<Table>,
  starts: List<u32>,
  half_built: List<HalfBuilt>,
}

spec fn Tables.contents(self) -> Contents {
  Contents { layouts: @layouts, finished: @finished, starts: @starts, half_built: @half_built }
}

spec fn Contents.extends(self, earlier: Contents) -> Bool {
  @layouts.extends(earlier.layouts)
    and begins_with(@finished, earlier.finished)
    and begins_with(@starts, earlier.starts)
    and begins_with(@half_built, earlier.half_built)
}

spec fn are_steps_of(steps: [Step], whole: ClassId, contents: Contents) -> Bool {
  opaque

  is_construction_order(steps.map(step => step.part), contents.layouts, whole)
    and every step in steps { step.is_sound(whole, contents) }
}

// A step has a pointer for each table of its class, at that table's real offset. At the last step
// it holds that table, and at any other, one that was made from it for this step.
spec fn Step.is_sound(self, whole: ClassId, contents: Contents) -> Bool {
  opaque

  Contents { layouts, finished, starts, half_built } = contents
  site = Site { whole, part: @part }
  site.is_in(layouts)
    and @class == site.class(layouts)
    and @offset == layouts.classes[whole].parts[@part].offset
    and starts.get(Int(@class)) is some(first)
    and starts.get(Int(@class) + 1) is some(end)
    and @pointers.size == end - first
    and every n, pointer in @pointers {
      finished.get(first + n) is some(original)
        and pointer.offset == site.real_offset(layouts, original.offset)
        and pointer.table == @pointers[0].table + n
        and if @part == 0 {
          pointer.table == original.number
        } else {
          half_built.get(pointer.table - first_half_built) is some(found)
            and found.site == site
            and found.original == original.number
        }
    }
}
