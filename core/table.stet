// Makes the tables that a class's objects point to.

import ./layout { ClassId, Layout, Layouts, Part }
import ./method { MethodId }

// An object has a table pointer wherever a part begins, and each has its own table.
pub data Table {
  // What the table pointer holds.
  number: u32,
  // The class of the whole object, its size, and where in it the pointer is. While an object is
  // half-built, these are of its step's part. The size then leaves out the shared bases, which lie
  // elsewhere, and the offset is negative if one lies before the part.
  object: ClassId,
  object_size: Size,
  offset: Distance,
  // The classes whose parts begin at the pointer. Each is the primary parent of the next, so a
  // class has the same position in every table that lists it.
  classes: List<ClassId>,
  // How far it is from the pointer to each shared base of those classes.
  shared_offsets: List<Int>,
  // A slot for each method name that those classes declare.
  slots: List<Slot>,
}

pub type Distance = Int where -(1 << 56) <= it <= 1 << 56

// The tables of finished objects are numbered from here, so that neither zeroed memory nor a field
// that holds a small number passes for a part.
internal const first_finished: u32 = (1 << 30) + 1

// The tables of half-built objects are numbered from here. So the others need no flag, and their
// numbers don't depend on which steps have been asked for.
internal const first_half_built: u32 = 1 << 31

// The bytes that a table's number takes, whatever the pointer's size. Pointers are little-endian,
// so these come first, and the rest of an 8-byte one is zero.
internal const number_size = 4

pub fn Table.is_half_built(self) -> Bool { @number >= first_half_built }

// The method to run, and what to add to the table pointer's address to get that method's own part.
pub data Slot { method: MethodId, adjustment: Int }

// Returns the tables of a class that hasn't been added yet, by offset, with no slots so far.
internal fn tables_for(layouts: Layouts, layout: Layout, first_number: u32) -> List<Table> {
  proved require layouts.can_add(layout)

  spec grown = layouts.with_class(layout)
  spec class = layout.parts[0].class

  claim are_tables_of(result, layout, grown)
  claim every n, table in result { table.number == first_number + n and table.is_sound(grown) }

  var tables = List<Table>(), at = 0
  while at < layout.parts.size {
    invariant if at < layout.parts.size {
      every table in tables {
        table.offset + grown.options.pointer_size <= layout.parts[at].offset
      }
    }

    table = table_for(layouts, layout, at, first_number + u32(tables.size))
    spec (first, before) = (at, tables)
    at += table.classes.size
    tables.push(table)
    proof if at < layout.parts.size { grown.pointer_follows(class, first, at) }
  }

  tables
}

// Makes the table for the part at a position, and for the primary parents that follow it.
fn table_for(layouts: Layouts, layout: Layout, at: Int, number: u32) -> Table {
  proved require layouts.can_add(layout) and 0 <= at < layout.parts.size

  spec grown = layouts.with_class(layout)
  spec class = layout.parts[0].class

  claim result.number == number and result.object == class and result.is_sound(grown)
  claim result.offset == layout.parts[at].offset
  claim result.classes.size == grown.classes[layout.parts[at].class].depth + 1
  claim at + result.classes.size <= layout.parts.size
    and every n in at..at + result.classes.size { result.serves(layout.parts[n], grown) }

  part = layout.parts[at]
  owner = if at == 0 { layout } else { layouts.classes[part.class] }
  table = Table {
    number,
    object: layout.parts[0].class,
    object_size: layout.size,
    offset: part.offset,
    classes: List.filled_by(owner.depth + 1, depth => layout.parts[at + owner.depth - depth].class),
    shared_offsets: shared_offsets_of(owner, layout, part.offset),
    slots: [],
  }

  proof grown.part_has_its_body(class, at)
  proof grown.pointer_follows(class, at, at)
  prove every n in at..=at + owner.depth { table.serves(layout.parts[n], grown) } by {
    grown.pointer_follows(class, at, n)
  }

  prove every depth, listed in table.classes { table.suits(listed, layout, grown) } by {
    grown.pointer_follows(class, at, at + owner.depth - depth)
  }

  table
}

// How far it is to each shared base of `owner`, from its part at `offset` in an object.
fn shared_offsets_of(owner: Layout, object: Layout, offset: Size) -> List<Int> {
  claim lead_to_shared_bases(result, owner, object, offset)

  var offsets = List.filled(owner.shared_bases.size, 0)
  for base, found in owner.shared_bases {
    invariant every done, its in owner.shared_bases {
      _rest.has(done) or object.shared_offset(done) == offset + offsets[its.slot]
    }

    offsets[found.slot] = object.parts[object.shared_bases[base].part].offset - offset
  }

  offsets
}

// A table tells the truth about its object, for each class that it lists.
internal spec fn Table.is_sound(self, layouts: Layouts) -> Bool {
  opaque

  layouts.classes.get(Int(@object)) is some(object)
    and @object_size == object.size
    and @classes.size > 0
    and every class in @classes { @suits(class, object, layouts) }
}

internal spec fn Table.suits(self, class: ClassId, object: Layout, layouts: Layouts) -> Bool {
  layouts.has(class)
    and object.has_copy(class, @offset)
    and lead_to_shared_bases(@shared_offsets, layouts.classes[class], object, @offset)
}

spec fn lead_to_shared_bases(offsets: [Int], owner: Layout, object: Layout, offset: Int) -> Bool {
  every base, found in owner.shared_bases {
    found.slot < offsets.size and object.shared_offset(base) == offset + offsets[found.slot]
  }
}

internal spec fn are_tables_of(tables: [Table], object: Layout, layouts: Layouts) -> Bool {
  opaque

  are_in_order(tables, layouts.options.pointer_size)
    and every table in tables { table.object == object.parts[0].class }
    and every part in object.parts { has_table(tables, part, layouts) }
}

internal spec fn are_in_order(tables: [Table], pointer_size: Int) -> Bool {
  every later in 0..tables.size {
    every at in 0..later { tables[at].offset + pointer_size <= tables[later].offset }
  }
}

internal spec fn has_table(tables: [Table], part: Part, layouts: Layouts) -> Bool {
  any table in tables { table.serves(part, layouts) }
}

internal spec fn Table.serves(self, part: Part, layouts: Layouts) -> Bool {
  @offset == part.offset
    and layouts.has(part.class)
    and @classes.get(layouts.classes[part.class].depth) == part.class
}

internal spec fn differ_only_in_slots(tables: [Table], others: [Table]) -> Bool {
  tables.size == others.size
    and every n, table in tables { table == Table { ..others[n], slots: table.slots } }
}

internal proof fn slots_are_independent(
  filled: [Table],
  empty: [Table],
  object: Layout,
  layouts: Layouts,
) {
  require differ_only_in_slots(filled, empty) and are_tables_of(empty, object, layouts)
  require every table in empty { table.is_sound(layouts) }
  claim are_tables_of(filled, object, layouts) and every table in filled { table.is_sound(layouts) }
}
