// Object layout for a language with multiple inheritance.
//
// Add each class to a Hierarchy, which gives its offsets, its tables and the adjustment for each
// cast and call. The Hierarchy's Tables can then build objects in a byte buffer, and make those
// casts and calls on them.

pub module

import ./core/declaration
import ./core/hierarchy
import ./core/layout
import ./core/lookup
import ./core/method
import ./core/refusal
import ./core/runtime
import ./core/table

pub type Hierarchy = hierarchy.Hierarchy
pub type Tables = runtime.Tables

pub type Options = declaration.Options
pub type PointerSize = declaration.PointerSize
pub type Class = declaration.Class
pub type Parent = declaration.Parent
pub type Field = declaration.Field

pub type ClassId = layout.ClassId
pub type Layout = layout.Layout
pub type Body = layout.Body
pub type Part = layout.Part
pub type SharedBase = layout.SharedBase
pub type PlacedField = layout.PlacedField

pub type Table = table.Table
pub type Distance = table.Distance
pub type Slot = table.Slot
pub type MethodId = method.MethodId
pub type Method = method.Method

pub type Upcast = lookup.Upcast
pub type Downcast = lookup.Downcast
pub type FieldAccess = lookup.FieldAccess
pub type Call = method.Call
pub type Target = runtime.Target

pub type Step = runtime.Step
pub type Pointer = runtime.Pointer
pub type Object = runtime.Object

pub type Refusal = refusal.Refusal
pub type InheritancePath = refusal.InheritancePath
pub type BadAddress = runtime.BadAddress
pub type Reason = refusal.Reason
