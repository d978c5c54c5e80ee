// The numbers that table pointers hold.

import objectlayout { Options }
import ./notation { id, labels }

test "finished tables are numbered from 0x40000001, and listed in hexadecimal" {
  pointer_size = each(4, 8)
  classes = labels(Options { pointer_size })
  (tables, label) = (classes.tables, id(classes, "Label"))
  all = ["Shape", "Named", "Label"].flat_map(name => copy tables.of(id(classes, name)))
  expect all.map(table => table.number) == [0x4000_0001, 0x4000_0002, 0x4000_0003, 0x4000_0004]
  expect not all.any(table => table.is_half_built())
  expect classes.describe(label).contains("pointer to table 0x40000003, for Label, Shape")

  var memory = List<u8>(), expected = List.filled(48, u8(0))
  _ = tables.append(edit memory, label)
  (expected[0], expected[3], expected[24], expected[27]) = (3, 64, 4, 64)
  expect memory == expected
}

test "a field that holds a small number isn't a Shape, and can't be destroyed as one" {
  var classes = labels(Options { pointer_size: each(4, 8) }), memory = List<u8>()
  (shape, label) = (id(classes, "Shape"), id(classes, "Label"))
  classes.add_steps(shape)
  tables = classes.tables
  _ = tables.append(edit memory, label)
  expect tables.field(memory, 0, classes.field(label, "x")) == 8
  memory.store_le32(8, each(1, 2, 3, 4, 1 << 30))

  before = copy memory
  expect tables.move_back(edit memory, 8, shape, 0) fails :wrong_step(8)
  expect memory == before
  expect tables.finished_object(memory, 8, shape) fails :not_a_part(8)
  expect tables.upcast(memory, 8, classes.upcast(shape, shape)) fails :not_a_part(8)
}
