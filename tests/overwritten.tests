// Objects that lie over or inside others. Casts trust the one pointer that they're given.

import objectlayout { Class, Field, Object }
import ./notation { id, labels }

test "a part that's left from an overwritten object still casts, but isn't a finished object's" {
  classes = labels()
  tables = classes.tables
  (shape, named, label) = (id(classes, "Shape"), id(classes, "Named"), id(classes, "Label"))
  var memory = List<u8>()
  _ = tables.append(edit memory, label)
  tables.build(edit memory, 0, shape)

  expect tables.cast(memory, 24, named, label) == 0
  expect tables.downcast(memory, 24, classes.downcast(named, label)) == 0
  expect tables.finished_object(memory, 24, named) fails :wrong_step(24)
}

// This is why README.md says that an assignment has to copy field by field.
test "copying a base's fields keeps the object's class, and copying all of its bytes doesn't" {
  classes = labels()
  tables = classes.tables
  (shape, label) = (id(classes, "Shape"), id(classes, "Label"))
  var memory = List<u8>()
  _ = tables.append(edit memory, label)
  expect tables.append(edit memory, shape) == 48
  memory[56..72].fill(7)

  for name in ["x", "y"] {
    access = classes.field(shape, name)
    value = memory.load_le64(tables.field(memory, 48, access))
    memory.store_le64(tables.field(memory, 0, access), value)
  }

  expect memory[8..24] == memory[56..72]
  expect tables.cast(memory, 0, shape, label) == 0

  for n in 0..24 { memory[n] = memory[48 + n] }
  expect tables.cast(memory, 0, shape, label) is none
}

test "an object in another's field keeps its casts to itself, and outlasts the other" {
  var classes = labels(), memory = List<u8>()
  (named, label) = (id(classes, "Named"), id(classes, "Label"))
  box = classes.add(Class { name: "Box", fields: [Field { name: "item", size: 48, align: 8 }] })
  _ = classes.tables.append(edit memory, box)
  expect classes.tables.field(memory, 0, classes.field(box, "item")) == 8
  classes.tables.build(edit memory, 8, label)
  expect classes.tables.cast(memory, 32, named, label) == 8
  expect classes.tables.cast(memory, 32, named, box) is none

  classes.add_steps(box)
  classes.tables.move_back(edit memory, 0, box, 0)
  expect classes.tables.finished_object(memory, 0, box) fails :not_a_part(0)
  expect classes.tables.finished_object(memory, 32, named) == Object { class: label, at: 8 }
}
