// Object layout for a language with multiple inheritance.
//
// Add each class to a Hierarchy, and it says where the class's parents and fields sit.

pub module

import ./core/declaration
import ./core/layout { Layouts }
import ./core/lookup
import ./core/refusal

pub type PointerSize = declaration.PointerSize

pub type Options = declaration.Options
pub type Class = declaration.Class
pub type Parent = declaration.Parent
pub type Field = declaration.Field

pub type ClassId = layout.ClassId
pub type Layout = layout.Layout
pub type Body = layout.Body
pub type Part = layout.Part
pub type SharedBase = layout.SharedBase
pub type PlacedField = layout.PlacedField

pub type Upcast = lookup.Upcast
pub type FieldAccess = lookup.FieldAccess

pub type Refusal = refusal.Refusal
pub type InheritancePath = refusal.InheritancePath
pub type Reason = refusal.Reason

// The classes of one program. Use a ClassId only with the Hierarchy that it came from.
pub type Hierarchy { layouts: Layouts, ids: Map<Text, ClassId> = Map() }

pub fn Hierarchy.new(options: Options = Options {}) -> Hierarchy {
  Hierarchy { layouts: Layouts.new(options) }
}

// Lays out a class. Nothing about the classes that were added before it changes.
pub fn Hierarchy.add(edit self, class: Class) -> ClassId fails Refusal {
  claim if fails { identical(self, old self) }

  if @ids.has(class.name) { fail Refusal { reason: :duplicate_class, class: class.name } }
  id = @layouts.next_id()
  new_layout = @layouts.lay_out(class)

  @layouts.push(new_layout)
  @ids[class.name] = id
  id
}

pub fn Hierarchy.find(self, name: Str) -> ClassId? { @ids.get(name) }

pub fn Hierarchy.layout(self, class: ClassId) -> read Layout { @layouts.classes[class] }

// Says how to cast a class to itself or to one of its bases, which it must have exactly one of.
pub fn Hierarchy.upcast(self, from: ClassId, to: ClassId) -> Upcast fails Refusal {
  lookup.upcast(@layouts, from, to)
}

// Says how to reach a field that a class declares or inherits. A class's field hides those of the
// same name in its bases.
pub fn Hierarchy.field(self, class: ClassId, name: Str) -> FieldAccess fails Refusal {
  lookup.field(@layouts, class, name)
}
