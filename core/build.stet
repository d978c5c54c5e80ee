// Builds a finished object all at once.

part of runtime

// Builds an object at an address, with zeros in its fields and padding.
pub fn Tables.build(self, edit memory: [u8], at: Int, class: ClassId) fails BadAddress {
  spec size = @layouts.classes[class].size

  claim succeeds == (0 <= at <= memory.size - size and at % @layouts.classes[class].align == 0)
  claim if fails {
    memory == old memory
  } else {
    @holds(memory, at, class) and is_blank(memory[at..at + size], @of(class))
  }

  claim every other in 0..memory.size {
    at <= other < at + size or memory[other] == (old memory)[other]
  }

  @make_room(edit memory, at, class)
  @write_pointers(edit memory, at, class)
}

// Zeroes the bytes for an object, if it can go at an address.
inline fn Tables.make_room(self, edit memory: [u8], at: Int, class: ClassId) fails BadAddress {
  layout = @layouts.classes[class]
  if not 0 <= at <= memory.size - layout.size { fail :out_of_bounds(at) }
  if at & (layout.align - 1) != 0 { fail :misaligned(at) }

  memory[at..at + layout.size].fill(0)
}

// Builds an object at the first aligned address after the buffer's end, and returns that address.
pub fn Tables.append(self, edit memory: List<u8>, class: ClassId) -> Int {
  spec align = @layouts.classes[class].align

  claim result >= old memory.size and memory.size == result + @layouts.classes[class].size
  claim result % align == 0 and result < old memory.size + align
  claim @holds(memory, result, class) and is_blank(memory[result..], @of(class))
  claim every other in 0..old memory.size { memory[other] == (old memory)[other] }
  claim every padding in old memory.size..result { memory[padding] == 0 }

  layout = @layouts.classes[class]
  at = memory.size.round_up(layout.align)
  memory.grow_to(at + layout.size, 0)
  @write_pointers(edit memory, at, class)
  at
}

// Turns zeros into an object.
fn Tables.write_pointers(self, edit memory: [u8], at: Int, class: ClassId) {
  proved require @layouts.has(class)

  spec end = at + @layouts.classes[class].size

  proved require 0 <= at and end <= memory.size and every n in at..end { memory[n] == 0 }
  proved require is_aligned(at, @layouts.classes[class].align)
  claim @holds(memory, at, class) and is_blank(memory[at..end], @of(class))
  claim every other in 0..memory.size { at <= other < end or memory[other] == (old memory)[other] }

  tables = @of(class)
  proof @a_class_has_its_tables(class)
  for done, table in tables {
    // The pointers don't overlap, so writing one never spoils an earlier one.
    invariant every n in 0..done {
      points_to(memory, at + tables[n].offset, tables[n].number, @layouts.options.pointer_size)
    }

    invariant every other in 0..memory.size {
      memory[other] == (old memory)[other] or any n in 0..done {
        tables[n].offset <= other - at < tables[n].offset + number_size
      }
    }

    // The high half of an 8-byte pointer is already zero.
    memory.store_le32(at + table.offset, table.number)
  }
}
