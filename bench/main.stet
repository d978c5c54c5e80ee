// Times laying out large hierarchies, then casts and calls on a buffer of mixed objects, and then
// construction steps.

import objectlayout { BadAddress, Class, ClassId, Field, Hierarchy, Parent }
import random

fn unshared(class: ClassId) -> Parent { Parent { class } }

fn shared_parent(class: ClassId) -> Parent { Parent { class, is_shared: true } }

// Each class has a field, a method of its own, and one that they all override.
fn add(edit classes: Hierarchy, edit ids: List<ClassId>, take parents: List<Parent>) -> ClassId {
  n = ids.size
  fields: List<Field> = [Field { name: "x{n}", size: 4, align: 4 }]
  id = classes.add(Class { name: "C{n}", parents, fields, methods: ["m{n}", "drop"] })
  ids.push(id)
  id
}

// Like a large program: a tree of classes, some of which add one of 50 shared interfaces.
fn program(edit classes: Hierarchy, edit ids: List<ClassId>, size: Int) {
  var rng = random.new(1)
  root = add(edit classes, edit ids, [])
  for _ in 0..50 { _ = add(edit classes, edit ids, [shared_parent(root)]) }
  _ = add(edit classes, edit ids, [shared_parent(root)])
  while ids.size < size {
    var parents: List<Parent> = [unshared(ids[51 + rng.below(ids.size - 51)])]
    if rng.chance(0.3) { parents.push(shared_parent(ids[1 + rng.below(50)])) }
    _ = add(edit classes, edit ids, parents)
  }
}

fn chain(edit classes: Hierarchy, edit ids: List<ClassId>, size: Int) {
  var last = add(edit classes, edit ids, [])
  for _ in 1..size { last = add(edit classes, edit ids, [unshared(last)]) }
}

fn wide(edit classes: Hierarchy, edit ids: List<ClassId>, size: Int) {
  root = add(edit classes, edit ids, [])
  parents = List.filled_by(size, _ => unshared(add(edit classes, edit ids, [shared_parent(root)])))
  _ = add(edit classes, edit ids, parents)
}

fn diamonds(edit classes: Hierarchy, edit ids: List<ClassId>, count: Int, is_shared: Bool) {
  var top = add(edit classes, edit ids, [])
  for _ in 0..count {
    left = add(edit classes, edit ids, [Parent { class: top, is_shared }])
    right = add(edit classes, edit ids, [Parent { class: top, is_shared }])
    top = add(edit classes, edit ids, [unshared(left), unshared(right)])
  }
}

fn time_layout<E>(title: Str, fill: fn(edit Hierarchy, edit List<ClassId>) fails E) fails E {
  var classes = Hierarchy.new(), ids = List<ClassId>()
  start = Clock.monotonic()
  fill(edit classes, edit ids)
  took = Clock.monotonic() - start
  parts = classes.layout(ids[ids.size - 1]).parts.size
  Console.print("{title}: {took.ms()} ms, and the last class has {parts} parts")
}

// Prints a sum of the answers too, so that the work can't be optimized away.
fn time_each<E>(title: Str, addresses: [Int], operation: fn(Int) -> Int fails E) fails E {
  rounds = 2_000
  var sum = 0
  start = Clock.monotonic()
  for _ in 0..rounds {
    for at in addresses { sum += operation(at) }
  }

  nanoseconds = (Clock.monotonic() - start).float_seconds() * 1e9 / F64(rounds * addresses.size)
  Console.print("{title}: {nanoseconds.to_fixed(1)} ns (sum {sum})")
}

fn time_objects() {
  var classes = Hierarchy.new(), ids = List<ClassId>(), rng = random.new(2), memory = List<u8>()
  program(edit classes, edit ids, 500)
  tables = classes.tables
  (root, interface, base) = (ids[0], ids[7], ids[51])
  addresses = List.filled_by(10_000, _ => tables.append(edit memory, ids[51 + rng.below(449)]))

  to_root = classes.upcast(base, root)
  (own, inherited) = (classes.call(base, "drop"), classes.call(base, "m0"))
  time_each("upcast to a shared base", addresses, at => tables.upcast(memory, at, to_root))
  time_each("call", addresses, at => tables.dispatch(memory, at, own).at)
  time_each(
    "call through a shared base",
    addresses,
    at => tables.dispatch(memory, at, inherited).at,
  )
  time_each("cast across", addresses, at => tables.cast(memory, at, base, interface) else 0)
}

// Times a downcast from a class's last parent, which shouldn't depend on how many it has.
fn time_downcasts(parent_count: Int) {
  var classes = Hierarchy.new(), ids = List<ClassId>(), memory = List<u8>()
  wide(edit classes, edit ids, parent_count)
  tables = classes.tables
  (base, heir) = (ids[ids.size - 2], ids[ids.size - 1])
  downcast = classes.downcast(base, heir)
  parts = List.filled_by(10, _ => tables.append(edit memory, heir) + downcast.offset)
  addresses = List.filled_by(10_000, n => parts[n % parts.size])

  title = "downcast among {parent_count.with_commas()} parents"
  time_each(title, addresses, at => tables.downcast(memory, at, downcast))
}

// Times making the last class's steps, and then taking an object through them and back.
fn time_steps<E>(title: Str, rounds: Int, fill: fn(edit Hierarchy, edit List<ClassId>) fails E)
    fails E | BadAddress {
  var classes = Hierarchy.new(), ids = List<ClassId>()
  fill(edit classes, edit ids)
  class = ids[ids.size - 1]
  start = Clock.monotonic()
  classes.add_steps(class)
  made = Clock.monotonic()

  tables = classes.tables
  count = tables.steps(class).size
  var memory = List.filled(classes.layout(class).size, u8(0))
  for _ in 0..rounds {
    tables.begin(edit memory, 0, class)
    for step in 0..count - 1 { tables.move_forward(edit memory, 0, class, step) }
    for step in reverse 0..count { tables.move_back(edit memory, 0, class, step) }
  }

  nanoseconds = (Clock.monotonic() - made).float_seconds() * 1e9 / F64(rounds * 2 * count)
  Console.print(
    "{title}: {count} steps in {(made - start).ms()} ms, {nanoseconds.to_fixed(1)} ns a move"
  )
}

fn main() {
  time_layout(
    "100,000 classes",
    (edit classes, edit ids) => program(edit classes, edit ids, 100_000),
  )
  time_layout("a chain of 3,000", (edit classes, edit ids) => chain(edit classes, edit ids, 3_000))
  time_layout("100,000 parents", (edit classes, edit ids) => wide(edit classes, edit ids, 100_000))
  time_layout(
    "100 shared diamonds",
    (edit classes, edit ids) => diamonds(edit classes, edit ids, 100, true),
  )
  time_layout(
    "18 unshared diamonds",
    (edit classes, edit ids) => diamonds(edit classes, edit ids, 18, false),
  )
  time_objects()
  time_downcasts(2)
  time_downcasts(100_000)
  time_steps(
    "a shared diamond",
    1_000_000,
    (edit classes, edit ids) => diamonds(edit classes, edit ids, 1, true),
  )
  time_steps(
    "a chain of 3,000",
    100,
    (edit classes, edit ids) => chain(edit classes, edit ids, 3_000),
  )
  time_steps(
    "100,000 parents",
    10,
    (edit classes, edit ids) => wide(edit classes, edit ids, 100_000),
  )
  time_steps(
    "14 unshared diamonds",
    10,
    (edit classes, edit ids) => diamonds(edit classes, edit ids, 14, false),
  )
}
