// Decides where everything sits inside an object: first a table pointer, and then the fields in the
// order that they were declared.

import ./declaration { Class, Options }
import ./refusal { Refusal }
import ./space { Space }

// Classes are numbered from 0, in the order that they were added.
pub type ClassId = index of Layouts.classes

pub type Layouts { pub readonly options: Options, pub readonly classes: List<Layout> = [] }

pub data Layout {
  name: Text,
  size: Size,
  align: Size,
  // The fields that the class itself declares, in order.
  fields: Map<Text, PlacedField>,
}

// The offset is from the start of the part whose class declares the field.
pub data PlacedField { offset: Size, size: Size }

pub fn Layouts.new(options: Options) -> Layouts { Layouts { options } }

// Returns the layout that the class would have if it were added next.
pub fn Layouts.lay_out(self, class: Class) -> Layout fails Refusal {
  var space = Space.new(@options.max_object_size())
  _ = reserve(edit space, @options.pointer_size, @options.pointer_size, class)
  fields = place_fields(edit space, class)
  Layout { name: class.name, size: space.padded_size(), align: space.align, fields }
}

pub fn Layouts.push(edit self, take layout: Layout) { @classes.push(layout) }

pub fn Layouts.next_id(self) -> ClassId { ClassId(@classes.size) }

fn place_fields(edit space: Space, class: Class) -> Map<Text, PlacedField> {
  var placed = Map<Text, PlacedField>()
  for field in class.fields {
    if placed.has(field.name) {
      fail Refusal { reason: :duplicate_field, class: class.name, name: field.name }
    }

    if field.size < 0 or not field.align.is_power_of_two() {
      fail Refusal { reason: :invalid_field, class: class.name, name: field.name }
    }

    offset = reserve(edit space, field.size, field.align, class)
    placed[field.name] = PlacedField { offset, size: field.size }
  }

  placed
}

fn reserve(edit space: Space, size: Int, align: Int, class: Class) -> Size {
  space.reserve(size, align) else fail Refusal { reason: :too_large, class: class.name }
}
