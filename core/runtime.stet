// The run-time side: keeps the tables, and finds one by its class or its number. This module's
// parts build objects in a byte buffer, and find their way around them by their table pointers. An
// address is an offset into the buffer.

part addresses, build, cast, follow, moves, steps, terms
part proofs/downcast, proofs/moves, proofs/runtime, proofs/steps

import ./alignment { is_aligned }
import ./declaration { Options, PointerSize }
import ./half_built { HalfBuilt, Site }
import ./layout { ClassId, Entry, Layout, Layouts, Part, are_apart, position_of_base }
import ./lookup { Downcast, FieldAccess, Upcast }
import ./method { Call, MethodId }
import ./order { is_construction_order }
import ./refusal { Refusal }
import ./table { Table, are_in_order, are_tables_of, first_finished, first_half_built, number_size }

// All that's needed at run time: each class's layout, as its type information, and its tables.
pub type Tables {
  internal readonly layouts: Layouts,
  // The tables of finished objects, in the order that their classes were added.
  finished: List<Table> = [],
  // The tables of class n are `finished[starts[n]..starts[n + 1]]`.
  starts: List<u32> = [0],
  // Only the classes whose steps have been asked for are here.
  steps_by_class: Map<ClassId, List<Step>> = Map(),
  // The tables of those classes' steps, apart from each last step, which uses the finished ones.
  half_built: List<HalfBuilt> = [],
}
  claim first_finished + @finished.size <= first_half_built
  claim @starts.size == @layouts.classes.size + 1
    and @starts[@layouts.classes.size] == @finished.size
  claim @starts[0] == 0
  claim every n in 0..@layouts.classes.size { @starts[n] <= @starts[n + 1] <= @finished.size }
  claim every n, object in @layouts.classes {
    are_tables_of(@finished[@starts[n]..@starts[n + 1]], object, @layouts)
  }
  claim every n, table in @finished {
    table.number == first_finished + n and table.is_sound(@layouts)
  }
  claim are_half_built(@half_built, @finished, @layouts)
  claim every class, steps in @steps_by_class { are_steps_of(steps, class, @contents()) }

internal fn Tables.new(options: Options) -> Tables { Tables { layouts: Layouts.new(options) } }

internal fn Tables.next_number(self) -> u32 { first_finished + u32(@finished.size) }

internal fn Tables.add_class(edit self, take layout: Layout, take tables: List<Table>) {
  require first_finished + @finished.size + tables.size <= first_half_built
  proved require @layouts.can_add(layout)

  spec grown = (old @layouts).with_class(old layout)

  proved require are_tables_of(tables, layout, grown)
  proved require every n, table in tables {
    table.number == first_finished + @finished.size + n and table.is_sound(grown)
  }

  claim identical(@layouts, grown) and @extends(old self)

  proof @finished_stay_sound(layout)
  proof @steps_stay_sound(Contents {
    layouts: grown,
    finished: @finished + tables,
    starts: @starts + [u32(@finished.size + tables.size)],
    half_built: @half_built,
  })

  @layouts.push(layout)
  @finished.append(tables)
  @starts.push(u32(@finished.size))
}

// Returns the tables that a class's objects point to, by offset.
pub fn Tables.of(self, class: ClassId) -> [Table] {
  @finished[@starts[Int(class)]..@starts[Int(class) + 1]]
}

// Each kind of table is numbered in the order of its list, so these give a number's place there.
inline fn finished_position(number: Int) -> Int { number - first_finished }

inline fn half_built_position(number: Int) -> Int { number - first_half_built }

// A pointer may hold anything, so it has to pass one of these before it's used as a number.
inline fn Tables.has_finished(self, pointer: u64) -> Bool {
  first_finished <= pointer < first_finished + u64(@finished.size)
}

inline fn Tables.has_half_built(self, pointer: u64) -> Bool {
  first_half_built <= pointer < first_half_built + u64(@half_built.size)
}

inline fn Tables.finished_table(self, number: Int) -> read Table {
  @finished[finished_position(number)]
}

inline fn Tables.half_built_table(self, number: Int) -> read HalfBuilt {
  @half_built[half_built_position(number)]
}

// Returns the table that has a number, whether it's for a finished object or a half-built one, or
// none if no table has it.
pub fn Tables.numbered(self, number: u32) -> read Table? {
  claim never panics
  claim match result {
    some(table) => table.number == number
      and (@finished.has(table) or @half_built.any(found => found.table == table))
    none => every table in @finished { table.number != number }
      and every found in @half_built { found.table.number != number }
  }

  if number < first_half_built {
    @finished.get(finished_position(number))
  } else {
    @half_built.get(half_built_position(number))?.table
  }
}
