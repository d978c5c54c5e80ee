// Checks the answers for hierarchies that are far deeper, wider and more tangled than real ones.

import objectlayout { Class, ClassId, Hierarchy, Parent }

data WrongAnswer { what: Text }

fn check(is_right: Bool, what: Str) {
  if not is_right { fail WrongAnswer { what } }
}

// Takes an object through all of its steps and back, and checks that it's finished in between. This
// takes about a second at most, unless each step costs all of the object's parts.
fn construct_and_destroy(edit classes: Hierarchy, class: ClassId) {
  start = Clock.monotonic()
  classes.add_steps(class)
  tables = classes.tables
  count = tables.steps(class).size
  check(count == classes.layout(class).parts.size, "a step for each part")

  var built = List<u8>()
  _ = tables.append(edit built, class)
  var memory = List.filled(built.size, u8(0xff))
  tables.begin(edit memory, 0, class)
  for step in 0..count - 1 { tables.move_forward(edit memory, 0, class, step) }
  check(memory == built, "the bytes at the last step")

  first = tables.steps(class)[0]
  check(
    tables.finished_object(memory, first.offset, first.class).class == class,
    "the whole object",
  )
  for step in reverse 0..count { tables.move_back(edit memory, 0, class, step) }
  check(memory.all(byte => byte == 0), "the bytes of an ended object")
  check(Clock.monotonic() - start < 20s, "the time to construct and destroy an object")
}

fn deep_chain() {
  var classes = Hierarchy.new(), memory = List<u8>()
  root = classes.add(Class { name: "Root", methods: ["f"] })
  var last = root
  for n in 0..3_000 {
    parents: List<Parent> = [Parent { class: last, is_shared: n == 0 }]
    last = classes.add(Class { name: "C{n}", parents, methods: ["f", "m{n}"] })
  }

  object = classes.tables.append(edit memory, last)
  base = classes.tables.upcast(memory, object, classes.upcast(last, root))
  target = classes.tables.dispatch(memory, base, classes.call(root, "f"))
  check(base == 8 and target.at == 0, "the chain's offsets")
  check(classes.method(target.method).class == last, "the chain's last override")
  construct_and_destroy(edit classes, last)
}

// Every parent shares the root, and each has a shared base of its own that it overrides too.
fn many_parents() {
  var classes = Hierarchy.new(), memory = List<u8>(), parents = List<Parent>()
  root = classes.add(Class { name: "Root" })
  for n in 0..50_000 {
    own = classes.add(Class { name: "V{n}", methods: ["f"] })
    bases: List<Parent> = [
      Parent { class: root, is_shared: true },
      Parent { class: own, is_shared: true },
    ]
    parents.push(Parent {
      class: classes.add(Class { name: "P{n}", parents: bases, methods: ["f"] }),
    })
  }

  child = classes.add(Class { name: "Child", parents })
  object = classes.tables.append(edit memory, child)
  for n, parent in parents {
    part = classes.tables.upcast(memory, object, classes.upcast(child, parent.class))
    base = classes.tables.upcast(memory, part, classes.upcast(parent.class, root))
    check(part == 8 * n and base == 8 * parents.size, "a parent's offsets")
    check(
      classes.tables.cast(memory, base, root, parent.class) == part,
      "the cast back to a parent",
    )
    check(
      classes.tables.downcast(memory, part, classes.downcast(parent.class, child)) == object,
      "the downcast from a parent",
    )

    own = classes.find("V{n}") else panic("it was added above")
    own_at = classes.tables.upcast(memory, part, classes.upcast(parent.class, own))
    check(
      classes.tables.dispatch(memory, own_at, classes.call(own, "f")).at == part,
      "a parent's override",
    )
  }

  construct_and_destroy(edit classes, child)
}

// Two classes implement every method of many shared interfaces, and a third inherits from both.
// The second is the first's child or its sibling, and siblings need an override in the third.
fn many_interfaces(is_shared: Bool, are_siblings: Bool) {
  var classes = Hierarchy.new(), memory = List<u8>()
  methods = List.filled_by(40_000, n => "m{n}")
  interfaces = methods.map(name => {
    Parent { class: classes.add(Class { name: "I{name}", methods: [name] }), is_shared: true }
  })

  first = classes.add(Class { name: "First", parents: interfaces, methods })
  as_first = Parent { class: first, is_shared }
  second = classes.add(Class {
    name: "Second",
    parents: if are_siblings { interfaces } else { [as_first] },
    methods,
  })

  var third = Class { name: "Third", parents: [Parent { class: second, is_shared }] }
  if are_siblings {
    third.parents.push(as_first)
    third.methods = methods
  }

  // This takes milliseconds, unless it visits every interface for every method.
  start = Clock.monotonic()
  last = classes.add(third)
  check(Clock.monotonic() - start < 5s, "the time to add a class with many interfaces")

  object = classes.tables.append(edit memory, last)
  overrider = if are_siblings { last } else { second }
  for n, interface in interfaces {
    at = classes.tables.upcast(memory, object, classes.upcast(last, interface.class))
    target = classes.tables.dispatch(memory, at, classes.call(interface.class, methods[n]))
    check(classes.method(target.method).class == overrider, "an interface's override")
  }

  construct_and_destroy(edit classes, last)
}

fn stacked_diamonds() {
  var classes = Hierarchy.new(), memory = List<u8>(), levels = List<ClassId>()
  root = classes.add(Class { name: "Root", methods: ["f"] })
  var top = root
  for n in 0..16 {
    left = classes.add(Class { name: "L{n}", parents: [Parent { class: top }] })
    right = classes.add(Class { name: "R{n}", parents: [Parent { class: top }] })
    top = classes.add(Class {
      name: "D{n}",
      parents: [Parent { class: left }, Parent { class: right }],
    })

    levels.push(top)
  }

  _ = classes.tables.append(edit memory, top)
  for copy_number in 0..1 << 16 {
    for n, level in levels {
      start = 8 * (copy_number >> (n + 1) << (n + 1))
      check(
        classes.tables.cast(memory, 8 * copy_number, root, level) == start,
        "a cast down a diamond",
      )
    }
  }

  // Every second Root belongs to an L0, and the others only lie beside one.
  to_left = classes.downcast(root, classes.find("L0") else panic("it was added above"))
  began = Clock.monotonic()
  for copy_number in 0..1 << 16 {
    at = 8 * copy_number
    left = some(classes.tables.downcast(memory, at, to_left)) catch _ { none }
    check(left == if copy_number % 2 == 0 { some(at) } else { none }, "a downcast in a diamond")
  }

  // They take about a millisecond, unless each one visits the object's parts.
  check(Clock.monotonic() - began < 1s, "the time to follow downcasts")

  construct_and_destroy(edit classes, top)
  _ = classes.call(top, "f") catch e {
    return check(e.paths.size == 1 << 16, "a path to each copy")
  }

  fail WrongAnswer { what: "an ambiguous call" }
}

// Each class shares the one before, so the shared bases are constructed from the last to the first.
fn shared_chain() {
  var classes = Hierarchy.new()
  var last = classes.add(Class { name: "Root", methods: ["f"] })
  for n in 0..300 {
    parents: List<Parent> = [Parent { class: last, is_shared: true }]
    last = classes.add(Class { name: "C{n}", parents, methods: ["f"] })
  }

  construct_and_destroy(edit classes, last)
  for n, step in classes.tables.steps(last) {
    check(Int(step.class) == n and step.offset == 8 * (300 - n), "the order of a shared chain")
  }
}

fn main() {
  deep_chain()
  many_parents()
  for is_shared in [false, true] {
    for are_siblings in [false, true] { many_interfaces(is_shared, are_siblings) }
  }

  stacked_diamonds()
  shared_chain()
}
