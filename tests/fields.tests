import objectlayout { Class, Field, Hierarchy, Options, Refusal }
import ./notation { parse }

fn record(fields: [(Int, Int)]) -> Class {
  var class = Class { name: "Record" }
  for at, (size, align) in fields { class.fields.push(Field { name: "f{at}", size, align }) }
  class
}

// Returns the fields' offsets, and the object's size and alignment.
fn measure(pointer_size: Int, fields: [(Int, Int)]) -> (List<Int>, Int, Int) {
  var classes = Hierarchy.new(Options { pointer_size })
  id = classes.add(record(fields))
  layout = classes.layout(id)
  (layout.fields.map((_, field) => Int(field.offset)), layout.size, layout.align)
}

test measure {
  8, []                       => ([], 8, 8)
  8, [(1, 1), (4, 4), (1, 1)] => ([8, 12, 16], 24, 8)
  4, [(1, 1), (4, 4), (1, 1)] => ([4, 8, 12], 16, 4)
  8, [(3, 32), (0, 1)]        => ([32, 35], 64, 32)
}

test "a field needs a size that isn't negative, and an alignment that's a power of two" {
  field = each((-1, 1), (4, 0), (4, 3), (4, -4), (4, Int.min_value()))
  expect measure(8, [field]) fails Refusal { reason: :invalid_field, name: "f0", .. }
}

test "an object can be as large as the target allows, and no larger" {
  expect measure(4, [((1 << 31) - 8, 1)]).1 == (1 << 31) - 4
  expect measure(4, [((1 << 31) - 7, 1)]) fails Refusal { reason: :too_large, .. }
  expect measure(8, [((1 << 56) - 8, 1)]).1 == 1 << 56

  field = each(((1 << 56) - 7, 1), (Int.max_value(), 1), (1, 1 << 62))
  expect measure(8, [field]) fails Refusal { reason: :too_large, .. }
}

test "a name can't be used twice, and a refused class leaves its name free" {
  var classes = Hierarchy.new()
  x = Field { name: "x", size: 4, align: 4 }
  expect classes.add(Class { name: "Point", fields: [x, x] }) fails Refusal {
    reason: :duplicate_field,
    name: "x",
    ..,
  }

  expect classes.find("Point") is none

  point = classes.add(Class { name: "Point", fields: [x] })
  expect classes.find("Point") == point
  expect classes.add(Class { name: "Point" }) fails Refusal { reason: :duplicate_class, .. }
}

test "a field of no size is listed before the table pointer at the same offset" {
  var classes = Hierarchy.new()
  _ = classes.add(Class { name: "Empty", fields: [Field { name: "end", size: 0, align: 1 }] })
  _ = classes.add(parse(classes, "Flag | on=1"))
  both = classes.add(parse(classes, "Both: Empty Flag"))
  expect classes.describe(both).starts_with("""
    Both: 24 bytes, aligned to 8
         0  pointer to table 0x40000003, for Both, Empty
         8  Empty.end, 0 bytes
         8  pointer to table 0x40000004, for Flag
        16  Flag.on, 1 byte

    """)
}
