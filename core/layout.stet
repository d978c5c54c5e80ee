// Decides where everything sits inside an object.
//
// A class's body is its parents' bodies and then its fields, each in the order declared. It begins
// with a table pointer. If it has a parent, the first one is its primary parent, and the two use
// the same pointer.

import ./declaration { Class, Field, Options }
import ./refusal { Refusal }
import ./space { Space }

// Classes are numbered from 0, in the order that they were added.
pub type ClassId = index of Layouts.classes

pub type Layouts { pub readonly options: Options, pub readonly classes: List<Layout> = [] }

pub data Layout {
  name: Text,
  size: Size,
  align: Size,
  body: Body,
  primary: ClassId?,
  // The fields that the class itself declares, in order.
  fields: Map<Text, PlacedField>,
  // Every part of an object, by offset. The first is the object itself, and each part is followed
  // by the others in its body.
  parts: List<Part>,
}

// What a class takes up inside another. Its size isn't padded, so a child can use the tail.
pub data Body { size: Size, align: Size, part_count: Size }

// One copy of a class inside an object.
pub data Part {
  class: ClassId,
  offset: Size,
  // The position in `parts` of the part that names this one as its parent.
  child: u32? = none,
}

// The offset is from the start of the part whose class declares the field.
pub data PlacedField { offset: Size, size: Size }

pub fn Layouts.new(options: Options) -> Layouts { Layouts { options } }

pub fn Layouts.next_id(self) -> ClassId { ClassId(@classes.size) }

pub fn Layouts.push(edit self, take layout: Layout) { @classes.push(layout) }

// Returns the layout that the class would have if it were added next.
pub fn Layouts.lay_out(self, class: Class) -> Layout fails Refusal {
  @check_parents(class)
  var draft = Draft {
    name: class.name,
    space: Space.new(@options.max_object_size()),
    parts: [Part { class: @next_id(), offset: 0 }],
  }

  primary = class.parents.first()?.class
  if primary is none {
    _ = draft.reserve(@options.pointer_size, @options.pointer_size)
  }

  for parent in class.parents { draft.place_body(self, parent.class, child: 0) }

  fields = draft.place_fields(class.fields)
  body = Body { size: draft.space.used, align: draft.space.align, part_count: draft.parts.size }

  Layout {
    name: class.name,
    size: draft.space.padded_size(),
    align: draft.space.align,
    body,
    primary,
    fields,
    parts: draft.parts,
  }
}

fn Layouts.check_parents(self, class: Class) {
  var seen = Set<ClassId>()
  for parent in class.parents {
    if not seen.add(parent.class) {
      fail Refusal { reason: :duplicate_parent, class: class.name, name: parent.class.name }
    }
  }
}

// An object whose layout is being decided.
type Draft { name: Str, space: Space, parts: List<Part> }

// Places a base's body, just as it is in the base's own objects. That's what lets code that was
// compiled for the base work on this part.
fn Draft.place_body(edit self, layouts: Layouts, base: ClassId, child: u32) {
  layout = layouts.classes[base]
  if layouts.options.max_parts is some(most) and @parts.size + layout.body.part_count > most {
    fail Refusal { reason: :too_many_parts, class: @name }
  }

  offset = @reserve(layout.body.size, layout.body.align)
  start = u32(@parts.size)
  for part in layout.parts[..layout.body.part_count] {
    @parts.push(Part {
      class: part.class,
      offset: offset + part.offset,
      child: part.child.map(at => start + at) else child,
    })
  }
}

fn Draft.place_fields(edit self, fields: [Field]) -> Map<Text, PlacedField> {
  var placed = Map<Text, PlacedField>()
  for field in fields {
    if placed.has(field.name) {
      fail Refusal { reason: :duplicate_field, class: @name, name: field.name }
    }

    if field.size < 0 or not field.align.is_power_of_two() {
      fail Refusal { reason: :invalid_field, class: @name, name: field.name }
    }

    offset = @reserve(field.size, field.align)
    placed[field.name] = PlacedField { offset, size: field.size }
  }

  placed
}

fn Draft.reserve(edit self, size: Int, align: Int) -> Size {
  @space.reserve(size, align) else fail Refusal { reason: :too_large, class: @name }
}
