// Tables that were taken before some of the classes were added.

import objectlayout { BadAddress, ClassId, Hierarchy, Options, Tables }
import random { Rng }
import ./notation { hierarchy, id, labels, parse, target_name }
import ./samples { add_random_class, field_names, method_names }

test "a class that's newer than the tables is a bad address, and an older one still answers" {
  var classes = hierarchy(["Shape | x=8 y=8 draw"]), memory = List<u8>()
  (tables, shape) = (classes.tables, id(classes, "Shape"))
  _ = tables.append(edit memory, shape)
  _ = classes.add(parse(classes, "Named | name=8 show"))
  label = classes.add(parse(classes, "Label: Shape Named | text=8"))
  button = classes.add(parse(classes, "Button: Label"))

  expect tables.downcast(memory, 0, classes.downcast(label, button)) fails :not_a_part(0)
  expect tables.downcast(memory, 0, classes.downcast(label, label)) fails :not_a_part(0)
  expect tables.upcast(memory, 0, classes.upcast(label, shape)) fails :not_a_part(0)
  expect tables.cast(memory, 0, label, shape) fails BadAddress(:not_a_part(0))
  expect tables.field(memory, 0, classes.field(label, "x")) fails :not_a_part(0)
  expect tables.dispatch(memory, 0, classes.call(label, "draw")) fails :not_a_part(0)
  expect tables.table_at(memory, 0, label) fails :not_a_part(0)
  expect tables.finished_object(memory, 0, label) fails :not_a_part(0)

  expect tables.cast(memory, 0, shape, label) is none
  expect tables.downcast(memory, 0, classes.downcast(shape, button)) fails :not_a_part(0)
  target = tables.dispatch(memory, 0, classes.call(shape, "draw"))
  expect target_name(classes, target) == "Shape.draw@0"
}

test "a class that's newer than the tables is a bad address in a half-built object too" {
  var classes = labels(), memory = List.filled(48, u8(0))
  (shape, label) = (id(classes, "Shape"), id(classes, "Label"))
  classes.add_steps(label)
  tables = classes.tables
  tables.begin(edit memory, 0, label)
  button = classes.add(parse(classes, "Button: Label"))

  expect tables.upcast(memory, 0, classes.upcast(button, shape)) fails :not_a_part(0)
  expect tables.upcast(memory, 0, classes.upcast(shape, shape)) == 0
}

test "tables that were taken before the heir was added find no such heir" {
  var classes = labels(), memory = List<u8>()
  (tables, named) = (classes.tables, id(classes, "Named"))
  _ = tables.append(edit memory, id(classes, "Label"))
  link = classes.add(parse(classes, "Link: Label"))
  expect tables.downcast(memory, 24, classes.downcast(named, link)) fails :not_a_part(24)
}

test "on any bytes, old tables answer as fresh ones would if every newer pointer were zero" (
  seed: Int,
) {
  var rng = random.new(seed)
  var classes = Hierarchy.new(Options { pointer_size: 4 << rng.below(2) })
  var ids = List<ClassId>(), numbers = List<u32>()
  grow(edit rng, edit classes, edit ids, edit numbers)
  (old_tables, old_numbers) = (classes.tables, Set.of(numbers))
  grow(edit rng, edit classes, edit ids, edit numbers)

  var memory = List<u8>(), pointers = List<Int>()
  for class in ids {
    start = classes.tables.append(edit memory, class)
    for table in classes.tables.of(class) { pointers.push(start + table.offset) }
  }

  for at in pointers {
    if rng.chance(0.5) { memory.store_le32(at, numbers[rng.below(numbers.size)]) }
  }

  var without_newer = copy memory
  for at in pointers {
    if not old_numbers.has(memory.load_le32(at)) { without_newer.store_le32(at, 0) }
  }

  for at in pointers + [-1, 1, memory.size] {
    expect answers(classes, ids, old_tables, memory, at)
      == answers(classes, ids, classes.tables, without_newer, at)
  }
}

// Adds a few classes with their steps, and notes the numbers of their tables, half-built or not.
fn grow(edit rng: Rng, edit classes: Hierarchy, edit ids: List<ClassId>, edit numbers: List<u32>) {
  for _ in 0..=rng.below(5) {
    class = add_random_class(edit rng, edit classes, edit ids) else continue
    classes.add_steps(class)
    for step in classes.tables.steps(class) {
      for pointer in step.pointers { numbers.push(pointer.table) }
    }
  }
}

// What every operation gives at an address, as every class.
fn answers(
  classes: Hierarchy,
  ids: [ClassId],
  tables: Tables,
  memory: [u8],
  at: Int,
) -> List<Text> {
  var found = List<Text>()
  for from in ids {
    found.push(outcome(() => "{tables.table_at(memory, at, from).number}"))
    found.push(outcome(() => "{tables.finished_object(memory, at, from)}"))
    for to in ids {
      found.push(outcome(() => "{tables.upcast(memory, at, classes.upcast(from, to))}"))
      found.push(outcome(() => "{tables.downcast(memory, at, classes.downcast(from, to))}"))
      found.push(outcome(() => tables.cast(memory, at, from, to).map(part => "{part}") else "none"))
    }

    for name in field_names {
      found.push(outcome(() => "{tables.field(memory, at, classes.field(from, name))}"))
    }

    for name in method_names {
      found.push(outcome(() => "{tables.dispatch(memory, at, classes.call(from, name))}"))
    }
  }

  found
}

fn outcome<E: Shown>(action: fn() -> Text fails E) -> Text {
  action() catch e { "{e}" }
}
