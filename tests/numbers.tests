// The numbers that table pointers hold.

import objectlayout { Options }
import ./notation { id, labels, parse }
import ./staged { Staged }

test "finished tables are numbered from 0x40000001, and listed in hexadecimal" {
  pointer_size = each(4, 8)
  classes = labels(Options { pointer_size })
  (tables, label) = (classes.tables, id(classes, "Label"))
  all = ["Shape", "Named", "Label"].flat_map(name => copy tables.of(id(classes, name)))
  expect all.map(table => table.number) == [0x4000_0001, 0x4000_0002, 0x4000_0003, 0x4000_0004]
  expect not all.any(table => table.is_half_built())
  expect classes.describe(label).contains("pointer to table 0x40000003, for Label, Shape")

  var memory = List<u8>(), expected = List.filled(48, u8(0))
  _ = tables.append(edit memory, label)
  (expected[0], expected[3], expected[24], expected[27]) = (3, 64, 4, 64)
  expect memory == expected
}

test "a field that holds a small number isn't a Shape, and can't be destroyed as one" {
  var classes = labels(Options { pointer_size: each(4, 8) }), memory = List<u8>()
  (shape, label) = (id(classes, "Shape"), id(classes, "Label"))
  classes.add_steps(shape)
  tables = classes.tables
  _ = tables.append(edit memory, label)
  expect tables.field(memory, 0, classes.field(label, "x")) == 8
  memory.store_le32(8, each(1, 2, 3, 4, 1 << 30))

  before = copy memory
  expect tables.move_back(edit memory, 8, shape, 0) fails :wrong_step(8)
  expect memory == before
  expect tables.finished_object(memory, 8, shape) fails :not_a_part(8)
  expect tables.upcast(memory, 8, classes.upcast(shape, shape)) fails :not_a_part(8)
}

test "a number that no table has gives none" {
  classes = labels()
  table = classes.tables.numbered(0x4000_0004) else panic("Label has two tables")
  expect table.object == id(classes, "Label") and table.offset == 24

  number: u32 = each(0, 1, 0x4000_0000, 0x4000_0005, 0x7fff_ffff, 0x8000_0000, 0xffff_ffff)
  expect classes.tables.numbered(number) is none
}

test "each pointer of a half-built object can be looked up, even one that's unused" {
  label = Staged.new(labels(), "Label")
  tables = label.classes.tables
  expect label.memory.le64(0) == 0x8000_0000 and label.memory.le64(24) == 0
  expect tables.numbered(each(0, 0x8000_0002)) is none

  (number, name) = each((0x8000_0000, "Shape"), (0x8000_0001, "Named"))
  table = tables.numbered(u32(number)) else panic("a step has this table")
  expect table.is_half_built() and table.object == id(label.classes, name)
}

// This is why README.md says that a whole program needs one Hierarchy.
test "half-built tables are numbered in the order asked, so two copies can read bytes differently" {
  var first = labels()
  badge = first.add(parse(first, "Badge: Named Shape"))
  var second = copy first
  (named, label) = (id(first, "Named"), id(first, "Label"))
  for class in [label, badge] { first.add_steps(class) }
  for class in [badge, label] { second.add_steps(class) }

  var memory = List.filled(48, u8(0))
  first.tables.begin(edit memory, 0, label)
  expect first.tables.table_at(memory, 0, named) fails :not_a_part(0)
  target = second.tables.dispatch(memory, 0, second.call(named, "show"))
  expect second.method(target.method).class == named
}
