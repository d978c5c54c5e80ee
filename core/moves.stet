// Takes an object through its steps. The caller runs the constructor or destructor at each, and
// says which step the object is at, as a position in `steps(class)`.

part of runtime

// A finished object's class and address.
pub data Object { class: ClassId, at: Int }

// Zeroes an object's bytes, and puts it at step 0.
pub fn Tables.begin(self, edit memory: [u8], at: Int, class: ClassId) fails BadAddress {
  spec size = @layouts.classes[class].size

  claim succeeds == (0 <= at <= memory.size - size and at % @layouts.classes[class].align == 0)
  claim if fails { memory == old memory } else { @is_at(memory, at, class, 0) }
  claim every other in 0..memory.size {
    if succeeds and at <= other < at + size {
      memory[other] == 0 or covers(@steps_by_class[class][0].pointers, other - at)
    } else {
      memory[other] == (old memory)[other]
    }
  }

  first = @steps(class)[0]
  proof @a_step_is_sound(class, 0)
  proof @layouts.parts_have_room_for_pointers(class)
  @make_room(edit memory, at, class)
  proof @layouts.address_is_aligned(class, 0, at)
  replace_pointers(edit memory, at, [], first.pointers)
}

// Moves an object from a step to the next. At its last step it's finished, and can go no further.
pub fn Tables.move_forward(self, edit memory: [u8], at: Int, class: ClassId, step: Int)
    fails BadAddress {
  claim if fails { memory == old memory }
  claim @differ_only_in_pointers(memory, old memory, at, class)
  claim if succeeds {
    0 <= step < @steps_by_class[class].size - 1
      and @has_all(old memory, at, class, @steps_by_class[class][step].pointers)
  }

  claim if @is_at(old memory, at, class, step) and step < @steps_by_class[class].size - 1 {
    succeeds and @is_at(memory, at, class, step + 1)
  }

  steps = @steps(class)
  if not 0 <= step < steps.size - 1 { fail :wrong_step(at) }
  proof @a_step_is_sound(class, step)
  proof @a_step_is_sound(class, step + 1)
  @move(edit memory, at, class, steps[step].pointers, steps[step + 1].pointers)
}

// Moves an object from a step to the one before. From step 0 that ends it, and leaves all of its
// table pointers zero.
pub fn Tables.move_back(self, edit memory: [u8], at: Int, class: ClassId, step: Int)
    fails BadAddress {
  claim if fails { memory == old memory }
  claim @differ_only_in_pointers(memory, old memory, at, class)
  claim if succeeds {
    0 <= step < @steps_by_class[class].size
      and @has_all(old memory, at, class, @steps_by_class[class][step].pointers)
  }

  claim if @is_at(old memory, at, class, step) {
    succeeds
      and if step == 0 {
        @has_only(memory, at, class, [])
      } else {
        @is_at(memory, at, class, step - 1)
      }
  }

  steps = @steps(class)
  if not 0 <= step < steps.size { fail :wrong_step(at) }
  proof @a_step_is_sound(class, step)
  proof if step > 0 { @a_step_is_sound(class, step - 1) }
  earlier = if step == 0 { [] } else { steps[step - 1].pointers[..] }
  @move(edit memory, at, class, steps[step].pointers, earlier)
}

// Given the address of any part of a finished object, returns that object. To destroy it, move it
// back from its last step.
pub fn Tables.finished_object(self, memory: [u8], at: Int, class: ClassId) -> Object
    fails BadAddress {
  claim never panics
  claim if succeeds {
    @table_named(memory, at, class) is some(table)
      and result.class == table.object
      and result.at == at - table.offset
      and every its in @of(result.class) {
        points_to(memory, result.at + its.offset, its.number, @layouts.options.pointer_size)
      }
  }

  claim if @table_named(memory, at, class) is some(table)
      and @holds(memory, at - table.offset, table.object) {
    succeeds
  }

  found = @table_at(memory, at, class)
  if found.is_half_built() { fail :wrong_step(at) }

  // The first destructor runs before any move, so a leftover pointer has to be caught here.
  start = at - found.offset
  for table in @of(found.object) {
    if @load_pointer(memory, start + table.offset) != u64(table.number) { fail :wrong_step(at) }
  }

  Object { class: found.object, at: start }
}

// This checks every pointer that it writes. It reads no others, so that a large object's steps
// don't each cost all of its parts.
fn Tables.move(self, edit memory: [u8], at: Int, class: ClassId, from: [Pointer], to: [Pointer])
    fails BadAddress {
  proved require @layouts.has(class) and from.size > 0
  proved require are_pointers_of(from, @layouts.classes[class])
    and are_pointers_of(to, @layouts.classes[class])
  claim if fails { memory == old memory } else { @has_all(old memory, at, class, from) }
  claim @differ_only_in_pointers(memory, old memory, at, class)
  claim if @has_only(old memory, at, class, from) { succeeds and @has_only(memory, at, class, to) }

  proof @layouts.parts_have_room_for_pointers(class)
  if not 0 <= at <= memory.size - @layouts.classes[class].size { fail :out_of_bounds(at) }
  if at & (@layouts.options.pointer_size - 1) != 0 { fail :misaligned(at) }

  for pointer in from {
    if @load_pointer(memory, at + pointer.offset) != u64(pointer.table) { fail :wrong_step(at) }
  }

  for pointer in to {
    held = @load_pointer(memory, at + pointer.offset) else panic("the object is in the buffer")
    table = u32.of(held) else fail :wrong_step(at)
    if table != 0 and not has_pointer(from, Pointer { offset: pointer.offset, table }) {
      fail :wrong_step(at)
    }
  }

  replace_pointers(edit memory, at, from, to)
}

// A step's tables have consecutive numbers, so there's no need to search.
fn has_pointer(pointers: [Pointer], pointer: Pointer) -> Bool {
  pointers.get(Int(pointer.table) - pointers[0].table) == pointer
}

// The high half of each 8-byte pointer has to be zero already.
fn replace_pointers(edit memory: [u8], at: Int, from: [Pointer], to: [Pointer]) {
  proved require every n in 0..to.size {
    every earlier in 0..n {
      are_apart(to[earlier].offset, number_size, to[n].offset, number_size)
    }
  }

  claim every pointer in to {
    points_to(memory, at + pointer.offset, pointer.table, number_size)
  }

  claim every other in 0..memory.size {
    covers(to, other - at)
      or memory[other] == if covers(from, other - at) { 0 } else { (old memory)[other] }
  }

  for pointer in from { memory.store_le32(at + pointer.offset, 0) }
  for pointer in to { memory.store_le32(at + pointer.offset, pointer.table) }
}
