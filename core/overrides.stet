// Fills the slots of a new class's tables.
//
// A part's slot has the method of the most derived part that inherits from it. Within a body
// there's one path to each part, so a parent's slots stay right unless the new class overrides
// them. But a shared base can be overridden from several sides, and one of those has to inherit
// from the rest.

import ./declaration { Class }
import ./layout { ClassId, Layout, Layouts, Part }
import ./lookup
import ./method { Methods, NewMethods, Selector }
import ./refusal { Refusal }
import ./runtime { Tables }
import ./table { Slot, Table }

// For each method, positions in the new class's `parts`.
type Overriders = Map<Selector, List<u32>>

internal fn fill_slots(
  edit new_tables: [Table],
  class: Class,
  layout: Layout,
  own: NewMethods,
  tables: Tables,
  methods: Methods,
) fails Refusal {
  overriders = overriders_of_shared_bases(tables.layouts, methods, layout)

  // The new tables are in the same order as the bodies that they're for.
  var next = if layout.primary is none { 1 } else { 0 }
  for base in bodies(class, layout) {
    is_shared = layout.shared_bases.has(base)
    for inherited in body_tables(tables, base) {
      edit table = new_tables[next]
      next += 1

      table.slots = inherited.slots
      for edit slot in table.slots {
        method = methods.all[slot.method]
        if own.ids.get(method.selector) is some(id) {
          slot = Slot { method: id, adjustment: -table.offset }
        } else if is_shared and overriders.get(method.selector) is some(candidates) {
          part = sole_overrider(tables.layouts, layout, base, method.name, candidates) else continue
          id = methods.declared[part.class][method.selector]
          slot = Slot { method: id, adjustment: part.offset - table.offset }
        }
      }
    }
  }

  edit first = new_tables[0].slots
  for method in own.list {
    if method.slot == first.size {
      first.push(Slot { method: own.ids[method.selector], adjustment: 0 })
    }
  }
}

// The bases whose bodies were placed in the object, by offset.
fn bodies(class: Class, layout: Layout) -> List<ClassId> {
  var bases = class.parents.filter_map(parent => if parent.is_shared { none } else { parent.class })
  for base, _ in layout.shared_bases { bases.push(base) }
  bases
}

fn body_tables(tables: Tables, class: ClassId) -> [Table] {
  all = tables.of(class)
  all[..all.partition_point(table => table.offset < tables.layouts.classes[class].body.size)]
}

// Finds the most derived parts that declare each method, among those that have a shared base.
fn overriders_of_shared_bases(layouts: Layouts, methods: Methods, layout: Layout) -> Overriders {
  var overriders: Overriders = Map()
  if layout.shared_bases.is_empty() { return overriders }

  for at in 1..layout.parts.size {
    class = layout.parts[at].class
    if layouts.classes[class].shared_bases.is_empty() { continue }
    for selector, _ in methods.declared[class] {
      overriders.get_or_insert(selector, []).push(u32(at))
    }
  }

  for _, edit parts in overriders { lookup.keep_most_derived(layouts, layout, edit parts) }
  overriders
}

// Returns the candidate that inherits from a shared base, if there is one.
fn sole_overrider(
  layouts: Layouts,
  layout: Layout,
  base: ClassId,
  name: Str,
  candidates: [u32],
) -> Part? {
  match candidates.filter(at => layouts.classes[layout.parts[at].class].shared_bases.has(base)) {
    [] => none
    [only] => layout.parts[only]
    rivals => fail layouts.conflict(layout, :competing_overrides, name, rivals)
  }
}
