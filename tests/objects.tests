import objectlayout { Class, ClassId, Field, Hierarchy, Options }
import random
import ./notation { hierarchy, id, labels }
import ./samples { add_random_class }

fn diamond(options: Options = Options {}) -> Hierarchy {
  hierarchy(["A | a=4", "B: *A | b=4", "C: *A | c=4", "D: B C | d=4"], options)
}

test "an object is its table pointers and zeros, and the bytes around it are left alone" {
  classes = hierarchy(["A | a=1", "B", "C: A B"], Options { pointer_size: 4 })
  var memory = List.filled(20, u8(9))
  classes.tables.build(edit memory, 4, id(classes, "C"))
  expect memory == [9, 9, 9, 9, 3, 0, 0, 64, 0, 0, 0, 0, 4, 0, 0, 64, 9, 9, 9, 9]
}

test "an object has to fit and be aligned, or nothing is written" {
  classes = hierarchy(["A | a=8"])
  var memory = List.filled(24, u8(9))
  at = each(-8, 16, Int.max_value(), Int.min_value())
  expect classes.tables.build(edit memory, at, id(classes, "A")) fails :out_of_bounds(_)
  expect classes.tables.build(edit memory, 4, id(classes, "A")) fails :misaligned(4)
  expect memory == List.filled(24, u8(9))
}

test "an object needs its strictest field's alignment, even if that's in a shared base" {
  classes = hierarchy(["Vector | lanes=32", "B: *Vector"])
  var memory = List.filled(128, u8(9))
  expect classes.tables.build(edit memory, each(8, 16, 24), id(classes, "B")) fails :misaligned(_)
  expect classes.tables.build(edit memory, 32, id(classes, "B")) succeeds
}

test "a table pointer holds a number of several bytes" {
  pointer_size = each(4, 8)
  var classes = Hierarchy.new(Options { pointer_size })
  for n in 1..=0x0102 { _ = classes.add(Class { name: "C{n}" }) }
  last = id(classes, "C258")

  var built = List.filled(pointer_size, u8(9)), appended = List<u8>()
  classes.tables.build(edit built, 0, last)
  _ = classes.tables.append(edit appended, last)
  pointer: [u8; 8] = [2, 1, 0, 64, 0, 0, 0, 0]
  expect built == pointer[..pointer_size] and appended == built
  expect classes.tables.table_at(built, 0, last).object == last
}

test "append pads the buffer, and then builds the same bytes as build" {
  classes = diamond()
  var appended: List<u8> = [7], built = List.filled(56, u8(0))
  expect classes.tables.append(edit appended, id(classes, "D")) == 8
  built[0] = 7
  classes.tables.build(edit built, 8, id(classes, "D"))
  expect appended == built
}

test "a class that's too large to append is accepted, and its layout's size shows that" {
  var classes = Hierarchy.new(Options { max_parts: 4 })
  (size, align) = each((1 << 50, 1), (0, 1 << 50))
  class = classes.add(Class { name: "Huge", fields: [Field { name: "x", size, align }] })
  expect classes.layout(class).size >= 1 << 50
}

test "one upcast finds a shared base wherever each object has it" {
  pointer_size = each(4, 8)
  classes = diamond(Options { pointer_size })
  tables = classes.tables
  (a, c, d) = (id(classes, "A"), id(classes, "C"), id(classes, "D"))

  var memory = List<u8>()
  lone = tables.append(edit memory, c)
  object = tables.append(edit memory, d)
  inner = tables.upcast(memory, object, classes.upcast(d, c))

  to_a = classes.upcast(c, a)
  distances = (tables.upcast(memory, lone, to_a) - lone, tables.upcast(memory, inner, to_a) - inner)
  expect distances == if pointer_size == 4 { (8, 12) } else { (16, 16) }
}

test "a shared field that's written by one path is read by the other" {
  classes = diamond()
  tables = classes.tables
  (b, c, d) = (id(classes, "B"), id(classes, "C"), id(classes, "D"))

  var memory = List<u8>()
  object = tables.append(edit memory, d)
  as_b = tables.upcast(memory, object, classes.upcast(d, b))
  as_c = tables.upcast(memory, object, classes.upcast(d, c))
  memory.store_le32(tables.field(memory, as_b, classes.field(b, "a")), 1234)
  expect memory.le32(tables.field(memory, as_c, classes.field(c, "a"))) == 1234
}

test "an address that isn't a part of the right class is refused" {
  classes = diamond()
  tables = classes.tables
  (b, c, d) = (id(classes, "B"), id(classes, "C"), id(classes, "D"))

  var memory = List<u8>()
  _ = tables.append(edit memory, d)
  expect tables.table_at(memory, 16, c).object == d
  expect tables.table_at(memory, 16, b) fails :not_a_part(16)
  expect tables.table_at(memory, 16, d) fails :not_a_part(16)
  expect tables.table_at(memory, 8, b) fails :not_a_part(8)
  expect tables.table_at(memory, each(-1, 41, Int.max_value()), b) fails :out_of_bounds(_)

  // The rest of the object has been cut off, at one end or the other.
  expect tables.table_at(memory[..47], 0, d) fails :out_of_bounds(0)
  expect tables.table_at(memory[8..], 8, c) fails :out_of_bounds(8)

  memory[4] = 1
  expect tables.table_at(memory, 0, d) fails :not_a_part(0)
}

test "an address with two faults is refused for the one that's checked first" {
  classes = labels()
  (tables, shape, named) = (classes.tables, id(classes, "Shape"), id(classes, "Named"))
  var memory = List<u8>()
  _ = tables.append(edit memory, id(classes, "Label"))
  expect memory.size == 48

  // The order is the pointer's bounds, its alignment, its class, and the whole object's bounds.
  expect tables.table_at(memory, 44, shape) fails :out_of_bounds(44)
  expect tables.table_at(memory, 4, shape) fails :misaligned(4)
  expect tables.table_at(memory[..47], 0, named) fails :not_a_part(0)
  expect tables.table_at(memory[..47], 0, shape) fails :out_of_bounds(0)
}

test "an address inside a table pointer isn't taken for another class's part" {
  (pointer_size, name) = each((4, "C64"), (8, "C256"))
  var classes = Hierarchy.new(Options { pointer_size }), memory = List<u8>()
  for n in 1..=256 { _ = classes.add(Class { name: "C{n}", methods: ["f"] }) }
  class = id(classes, name)
  number = classes.tables.of(class)[0].number

  // A pointer's last byte is the first of that class's number, and the rest of it comes next.
  _ = classes.tables.append(edit memory, id(classes, "C1"))
  memory.extend(u64(number).le_bytes()[1..])
  at = pointer_size - 1
  expect memory.le64(at) == u64(number)
  expect classes.tables.dispatch(memory, at, classes.call(class, "f")) fails :misaligned(_)
}

test "among new objects, an address is accepted just where a part of that class begins" {
  set_time_limit(120s)

  var classes = Hierarchy.new(Options { pointer_size: each(4, 8), max_parts: 12 })
  var rng = random.new(each(0..3)), ids = List<ClassId>(), table_count = 0

  // There are enough tables for their numbers to differ in two bytes.
  while table_count < 300 {
    class = add_random_class(edit rng, edit classes, edit ids) else continue
    table_count += classes.tables.of(class).size
  }

  var memory = List<u8>(), parts = Set<(Int, ClassId)>()
  for class in ids {
    start = classes.tables.append(edit memory, class)
    for part in classes.layout(class).parts { parts.add((start + part.offset, part.class)) }
  }

  for at in 0..memory.size {
    for class in ids {
      expect (classes.tables.table_at(memory, at, class) succeeds) == parts.has((at, class))
    }
  }
}
