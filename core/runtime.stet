// The run-time side: builds objects in a byte buffer, and finds its way around them by their table
// pointers. An address is an offset into the buffer.
//
// Nothing here knows an object's class except from its bytes. Those may hold anything, so each
// table pointer is checked as it's read.

part proofs/runtime

import ./declaration { Options }
import ./layout { ClassId, Entry, Layout, Layouts }
import ./lookup { FieldAccess, Upcast }
import ./method { Call, MethodId }
import ./refusal { Refusal }
import ./table { Table, are_tables_of }

// All that's needed at run time: each class's layout, as its type information, and its tables.
pub type Tables {
  internal readonly layouts: Layouts,
  all: List<Table> = [],
  // The tables of class n are `all[starts[n]..starts[n + 1]]`.
  starts: List<u32> = [0],
}
  claim @starts.size == @layouts.classes.size + 1 and @starts[@layouts.classes.size] == @all.size
  claim every n in 0..@layouts.classes.size { @starts[n] <= @starts[n + 1] <= @all.size }
  claim every n, object in @layouts.classes {
    are_tables_of(@all[@starts[n]..@starts[n + 1]], object, @layouts)
  }
  claim every n, table in @all { table.number == n + 1 and table.is_sound(@layouts) }

// The method that a call runs, and the address to pass it, which is a part of that method's class.
pub data Target { method: MethodId, at: Int }

pub type BadAddress = out_of_bounds(Int) | misaligned(Int) | not_a_part(Int)

pub BadAddress is Shown {
  fn text(self) -> Text {
    match self {
      :out_of_bounds(at) => "the object at {at} isn't inside the buffer"
      :misaligned(at) => "{at} isn't aligned for this class"
      :not_a_part(at) => "no part of this class begins at {at}"
    }
  }
}

internal fn Tables.new(options: Options) -> Tables { Tables { layouts: Layouts.new(options) } }

internal fn Tables.next_number(self) -> u32 { u32(@all.size + 1) }

internal fn Tables.add_class(edit self, take layout: Layout, take tables: List<Table>) {
  proved require @layouts.can_add(layout)

  spec grown = (old @layouts).with_class(old layout)

  proved require are_tables_of(tables, layout, grown)
  proved require every n, table in tables {
    table.number == @all.size + 1 + n and table.is_sound(grown)
  }

  claim identical(@layouts, grown)

  proof @all_stay_sound(layout)
  @layouts.push(layout)
  @all.append(tables)
  @starts.push(u32(@all.size))
}

// Returns the tables that a class's objects point to, by offset.
pub fn Tables.of(self, class: ClassId) -> [Table] {
  @all[@starts[Int(class)]..@starts[Int(class) + 1]]
}

// Builds an object at an address, with zeros in its fields and padding.
pub fn Tables.build(self, edit memory: [u8], at: Int, class: ClassId) fails BadAddress {
  spec size = @layouts.classes[class].size

  claim if fails { memory == old memory } else { 0 <= at and at + size <= memory.size }
  claim every other in 0..memory.size {
    at <= other < at + size or memory[other] == (old memory)[other]
  }

  layout = @layouts.classes[class]
  if not 0 <= at <= memory.size - layout.size { fail :out_of_bounds(at) }
  if at & (layout.align - 1) != 0 { fail :misaligned(at) }

  edit object = memory[at..at + layout.size]
  object.fill(0)
  write_pointers(edit object, @of(class))
}

// Builds an object at the first aligned address after the buffer's end, and returns that address.
pub fn Tables.append(self, edit memory: List<u8>, class: ClassId) -> Int {
  claim result >= old memory.size and memory.size == result + @layouts.classes[class].size
  claim every other in 0..old memory.size { memory[other] == (old memory)[other] }

  layout = @layouts.classes[class]
  at = memory.size.round_up(layout.align)
  memory.grow_to(at + layout.size, 0)
  write_pointers(edit memory[at..], @of(class))
  at
}

// The object is all zeros and pointers are little-endian, so the high half of an 8-byte one is
// already right.
fn write_pointers(edit object: [u8], tables: [Table]) {
  for table in tables { object.store_le32(table.offset, table.number) }
}

// Returns the table of the part at an address, which has to be of the given class. The table says
// what the whole object is, and where it starts.
pub inline fn Tables.table_at(self, memory: [u8], at: Int, class: ClassId) -> read Table
    fails BadAddress {
  from self

  claim if succeeds {
    result.classes.has(class) and 0 <= at - result.offset <= memory.size - result.object_size
  }

  pointer = if @layouts.options.pointer_size == 8 {
    memory.le64(at) else fail :out_of_bounds(at)
  } else {
    u64(memory.le32(at) else fail :out_of_bounds(at))
  }

  if not 1 <= pointer <= @all.size { fail :not_a_part(at) }
  table = @all[Int(pointer) - 1]
  if table.classes.get(@layouts.classes[class].depth) != class { fail :not_a_part(at) }
  if not 0 <= at - table.offset <= memory.size - table.object_size { fail :out_of_bounds(at) }
  table
}

// Given the address of an `upcast.from` part, returns that of its `upcast.to` part.
pub fn Tables.upcast(self, memory: [u8], at: Int, upcast: Upcast) -> Int fails BadAddress {
  at + distance(@table_at(memory, at, upcast.from), upcast)
}

// Given the address of a part, returns that of one of its fields.
pub fn Tables.field(self, memory: [u8], at: Int, access: FieldAccess) -> Int fails BadAddress {
  @upcast(memory, at, access.upcast) + access.offset
}

// Given the address of a part, finds what a call on it runs.
pub fn Tables.dispatch(self, memory: [u8], at: Int, call: Call) -> Target fails BadAddress {
  table = @table_at(memory, at, call.upcast.from)
  base = at + distance(table, call.upcast)
  base_table = if base == at { table } else { @table_at(memory, base, call.upcast.to) }
  slot = base_table.slots[call.slot]
  Target { method: slot.method, at: base + slot.adjustment }
}

// Casts up, down or across. Given the address of a `from` part, returns that of the `to` part of
// the same object, or none if it has no such part.
//
// If the object has several, the answer is the one that this part inherits from, or the one that
// inherits from this part. If that doesn't single one out, the cast is refused.
pub fn Tables.cast(self, memory: [u8], at: Int, from: ClassId, to: ClassId) -> Int?
    fails BadAddress | Refusal {
  table = @table_at(memory, at, from)
  object = @layouts.classes[table.object]
  match object.copies(to) {
    [] => none
    [only] => at - table.offset + object.parts[only.part].offset
    copies => at + @distance_to_copy(table, from, to, copies)
  }
}

fn Tables.distance_to_copy(self, table: Table, from: ClassId, to: ClassId, copies: [Entry]) -> Int {
  if not @layouts.classes[from].copies(to).is_empty() {
    return distance(table, lookup.upcast(@layouts, from, to))
  }

  // Copies never overlap, so only the last one that starts by here can have this part in its body.
  // If the part is in a shared base instead, every copy inherits from it, or none does.
  parts = @layouts.classes[table.object].parts
  started = copies.partition_point(entry => parts[entry.part].offset <= table.offset)
  if copies[..started].last() is some(entry) {
    offset_in_body = table.offset - parts[entry.part].offset
    if offset_in_body < @layouts.classes[to].body.size { return -offset_in_body }
  }

  fail lookup.ambiguous_cast(@layouts, table.object, to)
}

inline fn distance(table: Table, upcast: Upcast) -> Int {
  slot = upcast.shared_slot else return upcast.offset
  table.shared_offsets[slot] + upcast.offset
}
