// Tables that were taken before some of the classes were added.

import objectlayout { BadAddress }
import ./notation { hierarchy, id, labels, parse }

test "a class that's newer than the tables is a bad address, and an older one still answers" {
  var classes = hierarchy(["Shape | x=8 y=8 draw"]), memory = List<u8>()
  (tables, shape) = (classes.tables, id(classes, "Shape"))
  _ = tables.append(edit memory, shape)
  _ = classes.add(parse(classes, "Named | name=8 show"))
  label = classes.add(parse(classes, "Label: Shape Named | text=8"))
  button = classes.add(parse(classes, "Button: Label"))

  expect tables.downcast(memory, 0, classes.downcast(label, button)) fails :not_a_part(0)
  expect tables.downcast(memory, 0, classes.downcast(label, label)) fails :not_a_part(0)
  expect tables.upcast(memory, 0, classes.upcast(label, shape)) fails :not_a_part(0)
  expect tables.cast(memory, 0, label, shape) fails BadAddress(:not_a_part(0))
  expect tables.field(memory, 0, classes.field(label, "x")) fails :not_a_part(0)
  expect tables.dispatch(memory, 0, classes.call(label, "draw")) fails :not_a_part(0)
  expect tables.table_at(memory, 0, label) fails :not_a_part(0)
  expect tables.finished_object(memory, 0, label) fails :not_a_part(0)

  expect tables.cast(memory, 0, shape, label) is none
  expect tables.downcast(memory, 0, classes.downcast(shape, button)) fails :not_a_part(0)
  target = tables.dispatch(memory, 0, classes.call(shape, "draw"))
  method = classes.method(target.method)
  expect method.class == shape and method.name == "draw" and target.at == 0
}

test "a class that's newer than the tables is a bad address in a half-built object too" {
  var classes = labels(), memory = List.filled(48, u8(0))
  (shape, label) = (id(classes, "Shape"), id(classes, "Label"))
  classes.add_steps(label)
  tables = classes.tables
  tables.begin(edit memory, 0, label)
  button = classes.add(parse(classes, "Button: Label"))

  expect tables.upcast(memory, 0, classes.upcast(button, shape)) fails :not_a_part(0)
  expect tables.upcast(memory, 0, classes.upcast(shape, shape)) == 0
}
