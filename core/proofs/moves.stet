// What it is for an object to be at a step, and why a move takes it to the next.

part of runtime

// Whether the buffer has an object of a class at `start`, at one of its steps.
pub spec fn Tables.is_at(self, memory: [u8], start: Int, class: ClassId, step: Int) -> Bool {
  @steps_by_class.get(class) is some(steps)
    and steps.get(step) is some(current)
    and @has_only(memory, start, class, current.pointers)
}

// Whether an object's table pointers hold these tables, and its others are zero.
pub spec fn Tables.has_only(
  self,
  memory: [u8],
  start: Int,
  class: ClassId,
  pointers: [Pointer],
) -> Bool {
  @has_all(memory, start, class, pointers) and every part in @layouts.classes[class].parts {
    pointers.any(pointer => pointer.offset == part.offset)
      or points_to(memory, start + part.offset, 0, @layouts.options.pointer_size)
  }
}

// Whether an object is inside the buffer, and these of its table pointers are right.
pub spec fn Tables.has_all(
  self,
  memory: [u8],
  start: Int,
  class: ClassId,
  pointers: [Pointer],
) -> Bool {
  @layouts.has(class)
    and 0 <= start <= memory.size - @layouts.classes[class].size
    and is_aligned(start, @layouts.options.pointer_size)
    and every pointer in pointers {
      points_to(memory, start + pointer.offset, pointer.table, @layouts.options.pointer_size)
    }
}

// Whether every byte that differs is in one of an object's table pointers.
pub spec fn Tables.differ_only_in_pointers(
  self,
  memory: [u8],
  before: [u8],
  start: Int,
  class: ClassId,
) -> Bool {
  memory.size == before.size and every at in 0..memory.size {
    memory[at] == before[at]
      or (@layouts.has(class) and any part in @layouts.classes[class].parts {
        0 <= at - start - part.offset < @layouts.options.pointer_size
      })
  }
}

// Whether these are different table pointers of an object, and hold consecutive numbers.
spec fn are_pointers_of(pointers: [Pointer], object: Layout) -> Bool {
  every n, pointer in pointers {
    object.parts.any(part => part.offset == pointer.offset)
      and pointer.table == pointers[0].table + n
      and every earlier in 0..n { pointers[earlier].offset != pointer.offset }
  }
}

proof fn Tables.a_step_is_sound(self, class: ClassId, n: Int) {
  require @has_steps(class) and 0 <= n < @steps_by_class[class].size

  spec step = @steps_by_class[class][n]
  claim @layouts.has(class) and step.is_sound(class, @layouts, @all, @starts, @half_built)
  claim step.pointers.size > 0 and are_pointers_of(step.pointers, @layouts.classes[class])

  unfold are_steps_of(@steps_by_class[class], class, @layouts, @all, @starts, @half_built)
  unfold step.is_sound(class, @layouts, @all, @starts, @half_built)
  site = Site { whole: class, part: step.part }
  originals = @of(step.class)
  parts = @layouts.classes[step.class].parts
  @tables_are_of(step.class)
  @pointers_fit(step.class)
  prove step.pointers.size == originals.size
  prove every k, pointer in step.pointers {
    pointer.offset == site.real_offset(@layouts, originals[k].offset)
  }

  prove every k, pointer in step.pointers {
    @layouts.classes[class].parts.any(part => part.offset == pointer.offset)
  } by {
    if parts.find_where(part => part.offset == originals[k].offset) is some(at) {
      site.has_its_base(@layouts, at)
    }
  }

  prove every k, pointer in step.pointers {
    every earlier in 0..k { step.pointers[earlier].offset != pointer.offset }
  } by {
    if step.pointers[earlier].offset == pointer.offset
        and parts.find_where(part => part.offset == originals[k].offset) is some(at)
        and parts.find_where(part => part.offset == originals[earlier].offset) is some(other) {
      site.keeps_pointers_apart(@layouts, at, other)
    }
  }
}

spec fn has_room_for_pointers(object: Layout, pointer_size: Int) -> Bool {
  every part in object.parts {
    part.offset + pointer_size <= object.size and every other in object.parts {
      other.offset == part.offset
        or are_apart(part.offset, pointer_size, other.offset, pointer_size)
    }
  }
}

proof fn Tables.pointers_are_apart(self, class: ClassId) {
  require @layouts.has(class)

  spec object = @layouts.classes[class]
  spec size = @layouts.options.pointer_size
  claim has_room_for_pointers(object, size)

  prove every at, part in object.parts { part.offset + size <= object.size } by {
    @layouts.part_has_its_body(class, at)
    @layouts.pointer_follows(class, at, at)
  }

  prove every at, part in object.parts {
    every n, other in object.parts {
      other.offset == part.offset or are_apart(part.offset, size, other.offset, size)
    }
  } by {
    @layouts.pointer_follows(class, min(at, n), max(at, n))
  }
}

// Whether a byte is among the four that hold one of these pointers' numbers.
spec fn covers(pointers: [Pointer], offset: Int) -> Bool {
  any pointer in pointers { 0 <= offset - pointer.offset < 4 }
}
