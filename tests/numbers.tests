// The numbers that table pointers hold.

import objectlayout { Options }
import ./notation { id, labels }

test "a field that holds a small number isn't a Shape, and can't be destroyed as one" {
  var classes = labels(Options { pointer_size: each(4, 8) }), memory = List<u8>()
  (shape, label) = (id(classes, "Shape"), id(classes, "Label"))
  classes.add_steps(shape)
  tables = classes.tables
  _ = tables.append(edit memory, label)
  expect tables.field(memory, 0, classes.field(label, "x")) == 8
  memory.store_le32(8, each(1, 2, 3, 4, 1 << 30))

  before = copy memory
  expect tables.move_back(edit memory, 8, shape, 0) fails :wrong_step(8)
  expect memory == before
  expect tables.finished_object(memory, 8, shape) fails :not_a_part(8)
  expect tables.upcast(memory, 8, classes.upcast(shape, shape)) fails :not_a_part(8)
}
