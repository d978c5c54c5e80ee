// Makes the tables that a class's objects point to.

import ./layout { ClassId, Layout, Layouts }
import ./method { MethodId }

// An object has a table pointer wherever a part begins, and each has its own table.
pub data Table {
  // What the table pointer holds. Tables are numbered from 1, so zeroed memory is never an object.
  number: u32,
  // The class of the whole object, its size, and where in it the pointer is.
  object: ClassId,
  object_size: Size,
  offset: Size,
  // The classes whose parts begin at the pointer. Each is the primary parent of the next, so a
  // class has the same position in every table that lists it.
  classes: List<ClassId>,
  // How far it is from the pointer to each shared base of those classes.
  shared_offsets: List<Int>,
  // A slot for each method name that those classes declare.
  slots: List<Slot>,
}

// The method to run, and what to add to the table pointer's address to get that method's own part.
pub data Slot { method: MethodId, adjustment: Int }

// Returns the tables of a class that hasn't been added yet, by offset, with no slots so far.
internal fn tables_for(layouts: Layouts, layout: Layout, first_number: u32) -> List<Table> {
  var tables = List<Table>(), at = 0
  while at < layout.parts.size {
    part = layout.parts[at]
    owner = if at == 0 { layout } else { layouts.classes[part.class] }

    var shared_offsets = List.filled(owner.shared_bases.size, 0)
    for base, found in owner.shared_bases {
      shared_offsets[found.slot] = layout.parts[layout.shared_bases[base].part].offset - part.offset
    }

    tables.push(Table {
      number: first_number + u32(tables.size),
      object: layout.parts[0].class,
      object_size: layout.size,
      offset: part.offset,
      classes: List.filled_by(
        owner.depth + 1,
        depth => layout.parts[at + owner.depth - depth].class,
      ),
      shared_offsets,
      slots: [],
    })

    at += owner.depth + 1
  }

  tables
}
