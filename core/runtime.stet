// The run-time side: keeps the tables, and finds one by its class or its number. This module's
// parts build objects in a byte buffer, and find their way around them by their table pointers. An
// address is an offset into the buffer.

part addresses, build, moves, steps, terms
part proofs/downcast, proofs/moves, proofs/runtime, proofs/steps

import ./alignment { is_aligned }
import ./declaration { Options, PointerSize }
import ./half_built { HalfBuilt, Site }
import ./layout { ClassId, Entry, Layout, Layouts, Part, are_apart, position_of_base }
import ./lookup { Downcast, FieldAccess, Upcast }
import ./method { Call, MethodId }
import ./order { is_construction_order }
import ./refusal { Refusal }
import ./table { Table, are_in_order, are_tables_of, first_finished, first_half_built, number_size }

// All that's needed at run time: each class's layout, as its type information, and its tables.
pub type Tables {
  internal readonly layouts: Layouts,
  all: List<Table> = [],
  // The tables of class n are `all[starts[n]..starts[n + 1]]`.
  starts: List<u32> = [0],
  // Only the classes whose steps have been asked for are here.
  steps_by_class: Map<ClassId, List<Step>> = Map(),
  half_built: List<HalfBuilt> = [],
}
  claim first_finished + @all.size <= first_half_built
  claim @starts.size == @layouts.classes.size + 1 and @starts[@layouts.classes.size] == @all.size
  claim @starts[0] == 0
  claim every n in 0..@layouts.classes.size { @starts[n] <= @starts[n + 1] <= @all.size }
  claim every n, object in @layouts.classes {
    are_tables_of(@all[@starts[n]..@starts[n + 1]], object, @layouts)
  }
  claim every n, table in @all {
    table.number == first_finished + n and table.is_sound(@layouts)
  }
  claim are_half_built(@half_built, @all, @layouts)
  claim every class, steps in @steps_by_class {
    are_steps_of(steps, class, @layouts, @all, @starts, @half_built)
  }

// The method that a call runs, and the address to pass it, which is a part of that method's class.
pub data Target { method: MethodId, at: Int }

internal fn Tables.new(options: Options) -> Tables { Tables { layouts: Layouts.new(options) } }

internal fn Tables.next_number(self) -> u32 { first_finished + u32(@all.size) }

internal fn Tables.add_class(edit self, take layout: Layout, take tables: List<Table>) {
  require first_finished + @all.size + tables.size <= first_half_built
  proved require @layouts.can_add(layout)

  spec grown = (old @layouts).with_class(old layout)

  proved require are_tables_of(tables, layout, grown)
  proved require every n, table in tables {
    table.number == first_finished + @all.size + n and table.is_sound(grown)
  }

  claim identical(@layouts, grown) and @extends(old self)

  proof @all_stay_sound(layout)
  proof @steps_stay_sound(
    grown,
    @all + tables,
    @starts + [u32(@all.size + tables.size)],
    @half_built,
  )
  @layouts.push(layout)
  @all.append(tables)
  @starts.push(u32(@all.size))
}

// Returns the tables that a class's objects point to, by offset.
pub fn Tables.of(self, class: ClassId) -> [Table] {
  @all[@starts[Int(class)]..@starts[Int(class) + 1]]
}

// Each kind of table is numbered in the order of its list, so these give a number's place there.
inline fn finished_position(number: Int) -> Int { number - first_finished }

inline fn half_built_position(number: Int) -> Int { number - first_half_built }

// A pointer may hold anything, so it has to pass one of these before it's used as a number.
inline fn Tables.has_finished(self, pointer: u64) -> Bool {
  first_finished <= pointer < first_finished + u64(@all.size)
}

inline fn Tables.has_half_built(self, pointer: u64) -> Bool {
  first_half_built <= pointer < first_half_built + u64(@half_built.size)
}

inline fn Tables.finished_table(self, number: Int) -> read Table { @all[finished_position(number)] }

inline fn Tables.half_built_table(self, number: Int) -> read HalfBuilt {
  @half_built[half_built_position(number)]
}

// Given the address of an `upcast.from` part, returns that of its `upcast.to` part.
pub fn Tables.upcast(self, memory: [u8], at: Int, upcast: Upcast) -> Int fails BadAddress {
  claim if upcast.is_for(@layouts) and @table_named(memory, at, upcast.from) is some(table) {
    succeeds and @layouts.classes[table.object].has_copy(upcast.to, result - at + table.offset)
  }

  claim if upcast.is_for(@layouts) and @half_built_named(memory, at, upcast.from) is some(found) {
    succeeds and found.site.has_live(@layouts, upcast.to, result - at + found.offset)
  }

  table = @table_at(memory, at, upcast.from)
  proof if upcast.is_for(@layouts) {
    if @half_built_named(memory, at, upcast.from) is some(found) {
      @an_upcast_is_relocated(found, @finished_table(found.original), upcast)
    } else {
      @an_upcast_finds_its_base(table, upcast)
    }
  }

  at + distance(table, upcast)
}

// Given the address of a `downcast.from` part, returns that of the `downcast.to` part that inherits
// from it. It's a bad address if there's no such part, or in a half-built object, no live one.
pub fn Tables.downcast(self, memory: [u8], at: Int, downcast: Downcast) -> Int fails BadAddress {
  claim never panics
  claim if @table_at(memory, at, downcast.from) fails bad { fails same and same == bad }
  claim if succeeds { result == at - downcast.offset }

  claim if @can_follow(downcast) and @table_named(memory, at, downcast.from) is some(table) {
    succeeds == @layouts.classes[table.object].has_copy(downcast.to, table.offset - downcast.offset)
  }

  claim if @can_follow(downcast)
      and @half_built_named(memory, at, downcast.from) is some(found)
      and @original_of(found) is some(original) {
    succeeds
      == @layouts.classes[original.object].has_copy(downcast.to, original.offset - downcast.offset)
  }

  table = @table_at(memory, at, downcast.from)

  // The live parts are those of a whole object of the step's class, so its table answers for them.
  number = if table.is_half_built() {
    @half_built_table(table.number).original
  } else {
    table.number
  }

  if not @has_heir(@finished_table(number), downcast) { fail :not_a_part(at) }
  at - downcast.offset
}

// Whether a finished object has the heir where a downcast from this table's pointer leads. The
// bytes there could be a field's or another object's, so this asks the object's tables instead.
inline fn Tables.has_heir(self, base: Table, downcast: Downcast) -> Bool {
  proved require @has_finished(base.number) and @finished_table(base.number) == base
  claim if @can_follow(downcast) {
    result == @layouts.classes[base.object].has_copy(downcast.to, base.offset - downcast.offset)
  }

  proof if @can_follow(downcast) { @a_downcast_counts_back_to_its_heir(base, downcast) }
  @all.get(finished_position(base.number) - downcast.tables_back) is some(heir)
    and heir.object == base.object
    and heir.offset == base.offset - downcast.offset
    and @is_listed(heir, downcast.to)
}

// Given the address of a part, returns that of one of its fields.
pub fn Tables.field(self, memory: [u8], at: Int, access: FieldAccess) -> Int fails BadAddress {
  @upcast(memory, at, access.upcast) + access.offset
}

// Given the address of a part, finds what a call on it runs.
pub fn Tables.dispatch(self, memory: [u8], at: Int, call: Call) -> Target fails BadAddress {
  table = @table_at(memory, at, call.upcast.from)
  base = at + distance(table, call.upcast)
  base_table = if base == at { table } else { @table_at(memory, base, call.upcast.to) }
  slot = base_table.slots[call.slot]
  Target { method: slot.method, at: base + slot.adjustment }
}

// Casts up, down or across. Given the address of a `from` part, returns that of the `to` part of
// the same object, or none if it has no such part.
//
// If the object has several, the answer is the one that this part inherits from, or the one that
// inherits from this part. If that doesn't single one out, the cast is refused. In a half-built
// object, only the live parts count.
pub fn Tables.cast(self, memory: [u8], at: Int, from: ClassId, to: ClassId) -> Int?
    fails BadAddress | Refusal {
  claim never panics
  claim if succeeds and @table_named(memory, at, from) is some(table) {
    object = @layouts.classes[table.object]
    match result {
      none => object.parts_of(to).is_empty()
      some(found) => object.has_copy(to, found - at + table.offset)
    }
  }

  claim if @table_named(memory, at, from) is some(table) {
    if from == to {
      succeeds and result == at
    } else if @layouts.classes[table.object].parts_of(to).size <= 1 {
      succeeds
    } else if @layouts.classes[from].parts_of(to).is_empty() {
      if succeeds {
        result is some(found) and 0 <= at - found < @layouts.classes[to].body.size
      } else {
        fails Refusal(refusal) and @has_no_heir(table, to, refusal)
      }
    } else {
      owner = @layouts.classes[from]
      if owner.parts_of(to).size == 1 {
        succeeds
      } else {
        fails Refusal(refusal) and @layouts.names_copies(refusal, owner, to)
      }
    }
  }

  // A cast to a base gives this part's own copy of it, as an upcast does.
  claim if @table_named(memory, at, from) is some(table)
      and lookup.upcast(@layouts, from, to) returns upcast {
    succeeds and result is some(found) and exact_distance(table, upcast) == found - at
  }

  claim if @half_built_named(memory, at, from) is some(found)
      and lookup.upcast(@layouts, from, to) returns upcast {
    succeeds and result is some(there) and exact_distance(found.table, upcast) == there - at
  }

  // A half-built object has only its live parts.
  claim if @half_built_named(memory, at, from) is some(found)
      and @original_of(found) is some(original) {
    if succeeds {
      match result {
        none => @layouts.classes[original.object].parts_of(to).is_empty()
        some(there) => found.site.has_live(@layouts, to, there - at + found.offset)
      }
    }
  }

  table = @table_at(memory, at, from)
  if table.is_half_built() {
    return @cast_among_live_parts(@half_built_table(table.number), at, from, to)
  }

  at - table.offset + try @offset_of_cast(table, from, to)
}

// The answer is the one that a whole object of the step's class gives, at its real address.
fn Tables.cast_among_live_parts(
  self,
  found: HalfBuilt,
  at: Int,
  from: ClassId,
  to: ClassId,
) -> Int? {
  proved require @half_built.has(found) and found.table.classes.has(from)
  claim if lookup.upcast(@layouts, from, to) returns upcast {
    succeeds and result is some(there) and exact_distance(found.table, upcast) == there - at
  }

  original = @finished_table(found.original)
  prove found.is_made_from(original, @layouts)
  proof if lookup.upcast(@layouts, from, to) returns upcast {
    @an_upcast_is_relocated(found, original, upcast)
  }

  offset = try @offset_of_cast(original, from, to)
  proof found.site.has_its_copy(@layouts, to, offset)
  at - found.offset + found.site.relocate(@layouts, offset)
}

// Where a cast leads, from the start of a finished object.
inline fn Tables.offset_of_cast(self, table: Table, from: ClassId, to: ClassId) -> Int? {
  proved require table.is_sound(@layouts) and table.classes.has(from)
  claim if succeeds and result is some(offset) {
    @layouts.classes[table.object].has_copy(to, offset)
  }

  claim if lookup.upcast(@layouts, from, to) returns upcast {
    succeeds and result is some(offset) and exact_distance(table, upcast) == offset - table.offset
  }

  prove table.suits(from, @layouts.classes[table.object], @layouts)
  proof if lookup.upcast(@layouts, from, to) returns upcast {
    @an_upcast_finds_its_base(table, upcast)
  }

  object = @layouts.classes[table.object]
  match object.copies(to) {
    [] => none
    [only] => object.parts[only.part].offset
    copies => table.offset + @distance_to_copy(table, from, to, copies)
  }
}

fn Tables.distance_to_copy(self, table: Table, from: ClassId, to: ClassId, copies: [Entry]) -> Int {
  proved require table.is_sound(@layouts) and table.classes.has(from)

  spec object = @layouts.classes[table.object]

  proved require copies.map(entry => Int(entry.part)) == object.parts_of(to)
  claim if succeeds { object.has_copy(to, table.offset + result) }
  claim if from == to { succeeds and result == 0 }
  claim if @layouts.classes[from].parts_of(to).size == 1 { succeeds }
  claim if lookup.upcast(@layouts, from, to) returns upcast {
    succeeds and exact_distance(table, upcast) == result
  }

  claim if @layouts.classes[from].parts_of(to).size > 1 {
    fails refusal and @layouts.names_copies(refusal, @layouts.classes[from], to)
  }

  claim if @layouts.classes[from].parts_of(to).is_empty() {
    if succeeds {
      0 <= -result < @layouts.classes[to].body.size
    } else {
      fails refusal and @has_no_heir(table, to, refusal)
    }
  }

  proof @layouts.a_class_has_one_of_itself(from)
  if not @layouts.classes[from].copies(to).is_empty() {
    upcast = lookup.upcast(@layouts, from, to)
    proof @an_upcast_finds_its_base(table, upcast)
    return distance(table, upcast)
  }

  // Copies never overlap, so only the last one that starts by here can have this part in its body.
  // If the part is in a shared base instead, every copy inherits from it, or none does.
  parts = @layouts.classes[table.object].parts
  prove every n, entry in copies {
    entry.part == object.parts_of(to)[n] and parts[entry.part].class == to
  }

  proof @layouts.parts_are_in_order(table.object)
  started = copies.partition_point(entry => parts[entry.part].offset <= table.offset)
  if copies[..started].last() is some(entry) {
    offset_in_body = table.offset - parts[entry.part].offset
    if offset_in_body < @layouts.classes[to].body.size { return -offset_in_body }
  }

  fail lookup.ambiguous_cast(@layouts, table.object, to)
}

inline fn distance(table: Table, upcast: Upcast) -> Int {
  slot = upcast.shared_slot else return upcast.offset
  table.shared_offsets[slot] + upcast.offset
}

// Returns the table that has a number, whether it's for a finished object or a half-built one, or
// none if no table has it.
pub fn Tables.numbered(self, number: u32) -> read Table? {
  claim never panics
  claim match result {
    some(table) =>
      table.number == number and (@all.has(table) or @half_built.any(found => found.table == table))
    none => every table in @all { table.number != number }
      and every found in @half_built { found.table.number != number }
  }

  if number < first_half_built {
    @all.get(finished_position(number))
  } else {
    @half_built.get(half_built_position(number))?.table
  }
}
