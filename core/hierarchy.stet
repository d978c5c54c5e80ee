// The compile-time side: classes go in, and layouts and the steps for each cast or access come out.

import ./declaration { Class, Options }
import ./layout { ClassId, Layout, Layouts }
import ./lookup { FieldAccess, Upcast }
import ./refusal { Refusal }
import ./runtime { Tables }
import ./table

// The classes of one program. Use a ClassId only with the Hierarchy that it came from.
pub type Hierarchy { pub readonly tables: Tables, ids: Map<Text, ClassId> = Map() }

pub fn Hierarchy.new(options: Options = Options {}) -> Hierarchy {
  Hierarchy { tables: Tables.new(Layouts.new(options)) }
}

// Lays out a class. Nothing about the classes that were added before it changes.
pub fn Hierarchy.add(edit self, class: Class) -> ClassId fails Refusal {
  claim if fails { identical(self, old self) }

  if @ids.has(class.name) { fail Refusal { reason: :duplicate_class, class: class.name } }
  id = @tables.layouts.next_id()
  new_layout = @tables.layouts.lay_out(class)
  new_tables = table.tables_for(@tables.layouts, new_layout, @tables.next_number())

  @tables.add_class(new_layout, new_tables)
  @ids[class.name] = id
  id
}

pub fn Hierarchy.find(self, name: Str) -> ClassId? { @ids.get(name) }

pub fn Hierarchy.layout(self, class: ClassId) -> read Layout { @tables.layouts.classes[class] }

// Says how to cast a class to itself or to one of its bases, which it must have exactly one of.
pub fn Hierarchy.upcast(self, from: ClassId, to: ClassId) -> Upcast fails Refusal {
  lookup.upcast(@tables.layouts, from, to)
}

// Says how to reach a field that a class declares or inherits. A class's field hides those of the
// same name in its bases.
pub fn Hierarchy.field(self, class: ClassId, name: Str) -> FieldAccess fails Refusal {
  lookup.field(@tables.layouts, class, name)
}
