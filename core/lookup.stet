// Works out, at compile time, how to get from a class to one of its bases or fields, and back from
// a base.

import ./layout { ClassId, Layout, Layouts, Part, SharedBase }
import ./refusal { Refusal }
import ./table { Table, are_tables_of }

// How to turn the address of a `from` part into that of its `to` part, in any object. If there's a
// `shared_slot`, add the shared offset that the part's table has in that slot. Then add `offset`.
pub type Upcast {
  pub readonly from: ClassId,
  pub readonly to: ClassId,
  pub readonly shared_slot: Size?,
  pub readonly offset: Size,
}

// How to turn the address of a `from` part into that of the `to` part that inherits from it, in any
// object: subtract `offset`.
pub type Downcast {
  pub readonly from: ClassId,
  pub readonly to: ClassId,
  pub readonly offset: Size,
  // How many of an object's tables the heir's comes before the base's. A body moves as a whole, so
  // this too is the same in every object.
  internal readonly tables_back: Size,
}

// A field is `offset` bytes into the part that `upcast` leads to.
pub type FieldAccess {
  pub readonly upcast: Upcast,
  pub readonly offset: Size,
  pub readonly size: Size,
}

// Whether this upcast leads to the part at a position in the layout of `from`.
internal spec fn Upcast.leads_to(self, layout: Layout, at: Int) -> Bool {
  layout.parts.get(at) is some(part) and part.class == @to and match part.shared_base {
    none => @shared_slot is none and @offset == part.offset
    some(base) => layout.shared_bases.get(base) is some(found)
      and @shared_slot == found.slot
      and @offset == part.offset - layout.parts[found.part].offset
  }
}

internal spec fn Upcast.is_for(self, layouts: Layouts) -> Bool {
  layouts.classes.get(Int(@from)) is some(layout)
    and any at in 0..layout.parts.size { @leads_to(layout, at) }
}

// Whether the base is in the heir's own body, at the pointer of the table that this counts to.
// `tables` are the heir's.
internal spec fn Downcast.is_for(self, layouts: Layouts, tables: [Table]) -> Bool {
  layouts.classes.get(Int(@to)) is some(heir)
    and tables.get(@tables_back) is some(table)
    and table.offset == @offset
    and any part in heir.parts {
      part.class == @from and part.offset == @offset and part.shared_base is none
    }
}

internal spec fn FieldAccess.is_for(self, layouts: Layouts, name: Str) -> Bool {
  @upcast.is_for(layouts)
    and layouts.classes.get(Int(@upcast.to)) is some(owner)
    and owner.fields.get(name) is some(placed)
    and @offset == placed.offset
    and @size == placed.size
}

internal fn upcast(layouts: Layouts, from: ClassId, to: ClassId) -> Upcast fails Refusal {
  claim if succeeds {
    result.from == from and result.to == to and result.is_for(layouts)
  }

  match layouts.classes[from].copies(to) {
    [] => fail Refusal { reason: :not_a_base, class: from.name, name: to.name }
    [only] => upcast_to_part(layouts, from, only.part)
    else => fail ambiguous_cast(layouts, from, to)
  }
}

// `tables` are those of the heir, `to`.
internal fn downcast(layouts: Layouts, tables: [Table], from: ClassId, to: ClassId) -> Downcast
    fails Refusal {
  proved require layouts.has(to) and are_tables_of(tables, layouts.classes[to], layouts)
  claim if succeeds {
    result.from == from and result.to == to and result.is_for(layouts, tables)
  }

  mirror = upcast(layouts, to, from)

  // A shared base moves from one kind of object to another, so no one number is right for them all.
  if mirror.shared_slot is not none {
    heir = layouts.classes[to]
    fail layouts.conflict(heir, :through_shared_base, from.name, [heir.copies(from)[0].part])
  }

  tables_back = tables.partition_point(table => table.offset < mirror.offset)
  Downcast { from, to, offset: mirror.offset, tables_back }
}

internal fn field(layouts: Layouts, class: ClassId, name: Str) -> FieldAccess fails Refusal {
  claim if succeeds { result.upcast.from == class and result.is_for(layouts, name) }

  match declarers(layouts, class, base => base.fields.has(name)) {
    [] => fail Refusal { reason: :no_such_field, class: class.name, name }
    [part] => {
      to_owner = upcast_to_part(layouts, class, part)
      placed = to_owner.to.fields[name]
      FieldAccess { upcast: to_owner, offset: placed.offset, size: placed.size }
    }
    parts => fail layouts.conflict(layouts.classes[class], :ambiguous_field, name, parts)
  }
}

internal fn upcast_to_part(layouts: Layouts, from: ClassId, at: u32) -> Upcast {
  claim result.from == from and layouts.has(from) and result.leads_to(layouts.classes[from], at)

  layout = layouts.classes[from]
  part = layout.parts[at]
  base = part.shared_base
    else return Upcast { from, to: part.class, shared_slot: none, offset: part.offset }

  // A shared base moves from one kind of object to another, but its body moves as a whole.
  proof layouts.part_is_in_its_shared_base(from, at)
  found = layout.shared_bases[base]
  offset = part.offset - layout.parts[found.part].offset
  Upcast { from, to: part.class, shared_slot: found.slot, offset }
}

// Returns the parts of a class that declare a member, apart from those that another one hides.
internal fn declarers(
  layouts: Layouts,
  class: ClassId,
  declares: fn(ClassId) -> Bool,
) -> List<u32> {
  if declares(class) { return [0] }

  layout = layouts.classes[class]
  var found = List<u32>()
  for at in 1..layout.parts.size {
    if declares(layout.parts[at].class) { found.push(u32(at)) }
  }

  keep_most_derived(layouts, layout, edit found)
  found
}

// Drops each candidate that's a base of another. They are positions in `layout.parts`, in order.
internal fn keep_most_derived(layouts: Layouts, layout: Layout, edit candidates: List<u32>) {
  if candidates.size < 2 { return }

  // The shared bases that have a candidate in them, and that no other is known to inherit from.
  var exposed = Set.of(candidates.filter_map(at => layout.parts[at].shared_base))
  var body_end = 0
  candidates.retain(at => {
    part = layout.parts[at]
    if at < body_end or is_hidden(part, exposed) { return false }

    body_end = at + part.class.body.part_count
    hide(edit exposed, part.class.shared_bases)
    true
  })

  // A shared base can be placed before another that inherits from it.
  candidates.retain(at => not is_hidden(layout.parts[at], exposed))
}

fn is_hidden(part: Part, exposed: Set<ClassId>) -> Bool {
  part.shared_base is some(base) and not exposed.has(base)
}

// Either can be large, so this only walks the smaller.
fn hide(edit exposed: Set<ClassId>, bases: Map<ClassId, SharedBase>) {
  if exposed.size < bases.size {
    exposed.retain(base => not bases.has(base))
  } else {
    for base, _ in bases { exposed.swap_remove(base) }
  }
}

internal fn ambiguous_cast(layouts: Layouts, class: ClassId, to: ClassId) -> Refusal {
  layout = layouts.classes[class]
  layouts.conflict(layout, :ambiguous_cast, to.name, layout.copies(to).map(entry => entry.part))
}
