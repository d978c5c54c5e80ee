// Decides where everything sits inside an object.
//
// A class's body is its unshared parents' bodies and then its fields, each in the order declared.
// It begins with a table pointer. Its first unshared parent, if it has one, is its primary parent,
// and the two use the same pointer.
//
// An object is its class's body, and then the body of each shared base, in the order that a
// depth-first walk of the parents first meets them.

part directory, draft, paths, shape, proofs/layout

import ./alignment { is_aligned, is_alignment }
import ./declaration { Class, Field, Options, Parent }
import ./refusal { InheritancePath, Reason, Refusal }
import ./space { Space }

// Classes are numbered from 0, in the order that they were added.
pub type ClassId = index of Layouts.classes

internal type Layouts { pub readonly options: Options, pub readonly classes: List<Layout> = [] }
  claim every id, layout in @classes { Int(layout.parts[0].class) == id }
  claim every layout in @classes { layout.is_sound(@classes, @options.pointer_size) }
  claim every layout in @classes {
    every part in layout.parts { Int(part.class) < @classes.size }
  }

pub type Layout {
  pub readonly name: Text,
  pub readonly size: Size,
  pub readonly align: Size,
  pub readonly body: Body,
  pub readonly primary: ClassId?,
  // How many bases use the same table pointer: the primary parent, its own, and so on.
  pub readonly depth: Size,
  // The fields that the class itself declares, in order.
  pub readonly fields: Map<Text, PlacedField>,
  // Every part of an object, by offset. The first is the object itself, and each part is followed
  // by the others in its body.
  pub readonly parts: List<Part>,
  // Every shared base, direct or not, by offset.
  pub readonly shared_bases: Map<ClassId, SharedBase>,
  // The parts again, by class and then by offset.
  directory: List<Entry>,
  parents: ProofOnly<List<Parent>>,
  // Where the table pointer and the unshared parents end.
  fields_start: ProofOnly<Size>,
}
  claim 1 <= @body.part_count <= @parts.size
  claim is_whole(@parts[0]) and is_directory(@directory, @parts)
  claim every at in 1..@parts.size { @parts[at].child is some(child) and child < at }
  claim if @depth == 0 {
    @primary is none
  } else {
    @body.part_count > 1 and @primary == @parts[1].class
  }
  claim @fields_start <= @body.size <= @size
    and are_apart_within(@fields, @fields_start, @body.size)
  claim is_alignment(@body.align) and is_alignment(@align) and @body.align <= @align
  claim is_aligned(@size, @align)
  claim every at, part in @parts {
    if at < @body.part_count {
      part.shared_base is none
    } else {
      part.shared_base is not none and part.offset >= @body.size
    }
  }
  claim every base, found in @shared_bases {
    @parts.get(found.part) is some(part) and part.class == base and part.shared_base == base
  }
  claim are_numbered(@shared_bases, @shared_bases.size)

// What a class takes up inside another. Its size isn't padded, so a child can use the tail.
pub data Body { size: Size, align: Size, part_count: Size }

// One copy of a class inside an object.
pub data Part {
  class: ClassId,
  offset: Size,
  // The position in `parts` of the part that names this one as its parent. For a shared base, it's
  // the first part that does.
  child: u32? = none,
  // The shared base whose body this part is in, or none if it's in the object's own.
  shared_base: ClassId? = none,
}

// `part` is a position in `parts`. `slot` says which of the offsets in the class's table leads to
// this base.
pub data SharedBase { part: u32, slot: Size }

// The offset is from the start of the part whose class declares the field.
pub data PlacedField { offset: Size, size: Size }

internal fn Layouts.new(options: Options) -> Layouts { Layouts { options } }

internal fn Layouts.next_id(self) -> ClassId { ClassId(@classes.size) }

internal fn Layouts.push(edit self, take layout: Layout) {
  proved require @can_add(layout)

  claim identical(self, (old self).with_class(layout))

  proof @all_stay_sound(layout)
  @classes.push(layout)
}

internal spec fn Layouts.with_class(self, layout: Layout) -> Layouts {
  require @can_add(layout)

  proof @all_stay_sound(layout)

  Layouts { options: @options, classes: @classes + [layout] }
}

internal spec fn Layouts.can_add(self, layout: Layout) -> Bool {
  Int(layout.parts[0].class) == @classes.size and layout.is_sound(@classes, @options.pointer_size)
}

// Whether these have every layout that `earlier` has, unchanged.
internal spec fn Layouts.extends(self, earlier: Layouts) -> Bool {
  @options == earlier.options
    and earlier.classes.size <= @classes.size
    and every n, layout in earlier.classes { identical(@classes[n], layout) }
}

internal spec fn Layouts.has(self, class: ClassId) -> Bool { Int(class) < @classes.size }

internal spec fn Layouts.has_part(self, class: ClassId, at: Int) -> Bool {
  @has(class) and 0 <= at < @classes[class].parts.size
}

// Whether a class with these parents shares a base, either itself or through one of them.
internal spec fn Layouts.shares(self, parents: [Parent], base: ClassId) -> Bool {
  any parent in parents {
    (parent.is_shared and parent.class == base)
      or (@classes.get(Int(parent.class)) is some(layout) and layout.shared_bases.has(base))
  }
}

// Returns the layout that the class would have if it were added next.
internal fn Layouts.lay_out(self, class: Class) -> Layout fails Refusal {
  claim if succeeds { @can_add(result) and result.is_of(class) }
  claim if succeeds { @options.allows(result.parts.size) }
  claim if succeeds {
    every base: ClassId {
      result.shared_bases.has(base) == @shares(class.parents, base)
    }
  }

  @check_parents(class)
  primary = class.parents.first_where(parent => not parent.is_shared)?.class

  var draft = Draft.new(self, class)
  if primary is none {
    _ = draft.reserve(@options.pointer_size, @options.pointer_size)
  }

  starts = draft.place_unshared_parents()
  spec unshared = draft
  fields = draft.place_fields()
  body = Body { size: draft.space.used, align: draft.space.align, part_count: draft.parts.size }
  draft.place_shared_bases(starts)

  layout = Layout {
    name: class.name,
    size: draft.space.padded_size(),
    align: draft.space.align,
    body,
    primary,
    depth: primary.map(parent => parent.depth + 1) else 0,
    fields,
    shared_bases: @number_slots(draft.shared_parts, primary),
    directory: directory_of(draft.parts),
    parts: draft.parts,
    parents: proof_only(class.parents),
    fields_start: proof_only(unshared.space.used),
  }

  prove layout.parts[..body.part_count] == unshared.parts
  prove layout.has_its_parents(@classes)
  prove layout.has_its_bodies(@classes)
  prove layout.has_its_alignments(@classes, @options.pointer_size) by {
    if primary is some(parent) {
      prove @classes[parent].has_its_alignments(@classes, @options.pointer_size)
    }
  }

  prove every field in class.fields { is_aligned(body.align, field.align) } by {
    alignment.stricter_is_aligned(body.align, field.align)
  }

  prove layout.has_its_shared_bodies(@classes)
  prove layout.has_its_pointer(@classes, @options.pointer_size)

  @check_shared_once(layout)
  prove layout.has_each_shared_base_once()
  proof unfold layout.is_sound(@classes, @options.pointer_size)
  layout
}

fn Layouts.check_parents(self, class: Class) {
  var seen = Set<ClassId>()
  for parent in class.parents {
    if not seen.add(parent.class) {
      fail Refusal { reason: :duplicate_parent, class: class.name, name: parent.class.name }
    }
  }
}

// An unshared copy is fixed inside its child's body, so it can't be merged with the shared one.
fn Layouts.check_shared_once(self, layout: Layout) {
  claim succeeds == every base, _ in layout.shared_bases { layout.parts_of(base).size <= 1 }

  for base, _ in layout.shared_bases {
    copies = layout.copies(base)
    if copies.size > 1 {
      fail @conflict(layout, :partly_shared, base.name, copies.map(entry => entry.part))
    }
  }
}

// A class uses the same table as its primary parent, so that parent's shared bases keep their
// slots.
fn Layouts.number_slots(
  self,
  shared_parts: Map<ClassId, u32>,
  primary: ClassId?,
) -> Map<ClassId, SharedBase> {
  proved require if primary is some(parent) {
    @has(parent) and every base, _ in @classes[parent].shared_bases { shared_parts.has(base) }
  }

  claim every base: ClassId { result.get(base)?.part == shared_parts.get(base) }
  claim are_numbered(result, result.size)
  claim if primary is some(parent) { keeps_slots(result, @classes[parent].shared_bases) }

  no_bases = Map<ClassId, SharedBase>()
  inherited = if primary is some(parent) { parent.shared_bases } else { no_bases }

  var bases = Map<ClassId, SharedBase>(), next_slot = inherited.size
  spec var numbered = SpecMap.of(inherited)
  for base, part in shared_parts {
    invariant every key: ClassId {
      bases.get(key)?.part == if _rest.has(key) { none } else { shared_parts.get(key) }
    }

    invariant numbered.size() == next_slot >= inherited.size and are_numbered(bases, next_slot)
    invariant every key: ClassId { numbered.has(key) == (inherited.has(key) or bases.has(key)) }
    invariant every key, found in bases {
      if inherited.get(key) is some(kept) {
        found.slot == kept.slot
      } else {
        found.slot >= inherited.size
      }
    }

    if inherited.get(base) is some(kept) {
      bases[base] = SharedBase { part, slot: kept.slot }
    } else {
      bases[base] = SharedBase { part, slot: next_slot }
      spec numbered = numbered.with_entry(base, bases[base])
      next_slot += 1
    }
  }

  prove numbered.size() <= bases.size
  bases
}
