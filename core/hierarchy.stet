// The compile-time side: takes classes, and gives their layouts and the adjustment for each cast,
// call or field access.

import ./declaration { Class, Options }
import ./layout { ClassId, Layout, Layouts }
import ./listing
import ./lookup { Downcast, FieldAccess, Upcast }
import ./method { Call, Method, MethodId, Methods }
import ./overrides
import ./refusal { Refusal }
import ./runtime { Tables }
import ./table

// The classes of one program. Use a ClassId only with the Hierarchy that it came from.
pub type Hierarchy { pub readonly tables: Tables, methods: Methods, ids: Map<Text, ClassId> }

pub fn Hierarchy.new(options: Options = Options {}) -> Hierarchy {
  claim result.tables.layouts.options == options

  Hierarchy { tables: Tables.new(options), methods: Methods.new(), ids: Map() }
}

// Lays out a class and makes its tables. Nothing about the classes that were added before it
// changes.
pub fn Hierarchy.add(edit self, class: Class) -> ClassId fails Refusal {
  claim if fails { identical(self, old self) }
  claim @extends(old self)

  claim if succeeds { @layout(result).is_of(class) }
  claim if succeeds { @tables.layouts.options.allows(@layout(result).parts.size) }

  // Its shared bases are just its shared parents, and its parents' shared bases.
  claim if succeeds {
    every base: ClassId {
      @layout(result).shared_bases.has(base) == (old @tables.layouts).shares(class.parents, base)
    }
  }

  if @ids.has(class.name) { fail Refusal { reason: :duplicate_class, class: class.name } }
  id = @tables.layouts.next_id()
  new_layout = @tables.layouts.lay_out(class)
  primary_slots = if new_layout.primary is some(parent) {
    @tables.of(parent)[0].slots[..]
  } else {
    []
  }

  new_methods = @methods.declare(class, id, primary_slots)

  var new_tables = table.tables_for(@tables.layouts, new_layout, @tables.next_number())
  spec empty = new_tables
  overrides.fill_slots(edit new_tables, class, new_layout, new_methods, @tables, @methods)
  proof table.slots_are_independent(
    new_tables,
    empty,
    new_layout,
    @tables.layouts.with_class(new_layout),
  )

  @tables.add_class(new_layout, new_tables)
  @methods.add_class(new_methods)
  @ids[class.name] = id
  id
}

// Makes a class's construction steps, unless that's been done, and keeps them in `tables`.
pub fn Hierarchy.add_steps(edit self, class: ClassId) {
  claim @tables.has_steps(class) and @extends(old self) and @tables.adds_steps_to(old @tables)
  claim if (old @tables).has_steps(class) { identical(self, old self) }

  @tables.add_steps(class)
}

// Whether this has the options, layouts, tables and steps of an earlier Hierarchy, and perhaps
// more.
pub spec fn Hierarchy.extends(self, earlier: Hierarchy) -> Bool { @tables.extends(earlier.tables) }

pub spec fn Hierarchy.has(self, class: ClassId) -> Bool { @tables.layouts.has(class) }

// Whether `at` is a position in the `parts` of a class.
pub spec fn Hierarchy.has_part(self, class: ClassId, at: Int) -> Bool {
  @tables.layouts.has_part(class, at)
}

pub fn Hierarchy.find(self, name: Str) -> ClassId? { @ids.get(name) }

pub fn Hierarchy.layout(self, class: ClassId) -> read Layout { @tables.layouts.classes[class] }

pub fn Hierarchy.method(self, id: MethodId) -> read Method { @methods.all[id] }

// Says how to cast a class to itself or to one of its bases, which it must have exactly one of.
pub fn Hierarchy.upcast(self, from: ClassId, to: ClassId) -> Upcast fails Refusal {
  claim if @tables.layouts.classes.get(Int(from)) is some(object) {
    match object.parts_of(to).size {
      0 => fails Refusal { reason: :not_a_base, .. }
      1 => succeeds
      else => fails refusal and @tables.layouts.names_copies(refusal, object, to)
    }
  }

  lookup.upcast(@tables.layouts, from, to)
}

// Says how to cast a class to itself or to one of its heirs, by a fixed adjustment. It's refused
// where the opposite upcast is, and where that goes through a shared base.
pub fn Hierarchy.downcast(self, from: ClassId, to: ClassId) -> Downcast fails Refusal {
  claim if @upcast(to, from) fails refusal { fails same and same == refusal }
  claim if @upcast(to, from) returns mirror {
    if mirror.shared_slot is none {
      succeeds and result.offset == mirror.offset
    } else {
      fails Refusal { reason: :through_shared_base, .. }
    }
  }

  lookup.downcast(@tables.layouts, @tables.of(to), from, to)
}

// Says how to reach a field that a class declares or inherits. A class's field hides those of the
// same name in its bases.
pub fn Hierarchy.field(self, class: ClassId, name: Str) -> FieldAccess fails Refusal {
  lookup.field(@tables.layouts, class, name)
}

// Says how to call a method that a class declares or inherits.
pub fn Hierarchy.call(self, class: ClassId, name: Str) -> Call fails Refusal {
  @methods.call(@tables.layouts, class, name)
}

// Lists what's at each offset of a class's objects, and what's in their tables.
pub fn Hierarchy.describe(self, class: ClassId) -> Text {
  listing.describe(@tables, @methods, class)
}

// Lists a class's steps, which `add_steps` has to have made, and the tables at each.
pub fn Hierarchy.describe_steps(self, class: ClassId) -> Text {
  listing.describe_steps(@tables, @methods, class)
}
