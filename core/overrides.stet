// Fills the slots of a new class's tables.
//
// A part's slot has the method of the most derived part that inherits from it. Within a body
// there's one path to each part, so a parent's slots stay right unless the new class overrides
// them. But a shared base can be overridden from several sides, and one of those has to inherit
// from the rest.

import ./declaration { Class }
import ./layout { ClassId, Layout, Layouts }
import ./lookup
import ./method { Methods, NewMethods, Selector }
import ./refusal { Refusal }
import ./runtime { Tables }
import ./table { Slot, Table, differ_only_in_slots }

// The parts of a new class that could override a shared base's method, as positions in its `parts`.
type Overriders {
  // For each method, the most derived of them that declare it.
  declarers: Map<Selector, List<u32>> = Map(),
  // For each shared base, those that inherit from it.
  heirs: Map<ClassId, List<u32>> = Map(),
}

internal fn fill_slots(
  edit new_tables: [Table],
  class: Class,
  layout: Layout,
  own: NewMethods,
  tables: Tables,
  methods: Methods,
) fails Refusal {
  claim differ_only_in_slots(new_tables, old new_tables)

  overriders = Overriders.new(tables.layouts, methods, layout)

  // The new tables are in the same order as the bodies that they're for.
  var next = if layout.primary is none { 1 } else { 0 }
  for base in bodies(class, layout) {
    invariant differ_only_in_slots(new_tables, old new_tables)

    is_shared = layout.shared_bases.has(base)
    for inherited in body_tables(tables, base) {
      edit table = new_tables[next]
      next += 1

      table.slots = inherited.slots
      for edit slot in table.slots {
        method = methods.all[slot.method]
        if own.ids.get(method.selector) is some(id) {
          slot = Slot { method: id, adjustment: -table.offset }
        } else if is_shared {
          rivals = overriders.of(base, method.selector)
          if rivals.size > 1 {
            fail tables.layouts.conflict(layout, :competing_overrides, method.name, rivals)
          }

          part = layout.parts[rivals.first() else continue]
          id = methods.declared[part.class][method.selector]
          slot = Slot { method: id, adjustment: part.offset - table.offset }
        }
      }
    }
  }

  edit first = new_tables[0].slots
  for method in own.list {
    if method.slot == first.size {
      first.push(Slot { method: own.ids[method.selector], adjustment: 0 })
    }
  }
}

// The bases whose bodies were placed in the object, by offset.
fn bodies(class: Class, layout: Layout) -> List<ClassId> {
  var bases = class.parents.filter_map(parent => if parent.is_shared { none } else { parent.class })
  for base, _ in layout.shared_bases { bases.push(base) }
  bases
}

fn body_tables(tables: Tables, class: ClassId) -> [Table] {
  all = tables.of(class)
  all[..all.partition_point(table => table.offset < tables.layouts.classes[class].body.size)]
}

// This leaves out the new class itself, whose own methods win wherever it has them.
fn Overriders.new(layouts: Layouts, methods: Methods, layout: Layout) -> Overriders {
  var found = Overriders {}
  if layout.shared_bases.is_empty() { return found }

  for at in 1..layout.parts.size {
    class = layout.parts[at].class
    bases = layouts.classes[class].shared_bases
    if bases.is_empty() { continue }
    for base, _ in bases { found.heirs.get_or_insert(base, []).push(u32(at)) }
    for selector, id in methods.declared[class] {
      // The first method to have a name can't be overriding anything.
      if u32(selector) != u32(id) { found.declarers.get_or_insert(selector, []).push(u32(at)) }
    }
  }

  for _, edit parts in found.declarers { lookup.keep_most_derived(layouts, layout, edit parts) }
  found
}

fn Overriders.of(self, base: ClassId, selector: Selector) -> List<u32> {
  declarers = @declarers.get(selector) else return []
  heirs = @heirs.get(base) else return []
  in_both(declarers, heirs)
}

// Both lists are sorted. Either can be long, so this only walks the shorter.
fn in_both(a: [u32], b: [u32]) -> List<u32> {
  (short, long) = if a.size <= b.size { (a, b) } else { (b, a) }
  short.filter(item => long.get(long.partition_point(other => other < item)) == item)
}
