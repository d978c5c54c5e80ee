// The buffer's bytes choose the table that each operation reads, and they may hold anything.

import objectlayout { ClassId, Hierarchy, Options, PointerSize }
import random { Rng }
import ./notation { hierarchy, id }
import ./samples { add_random_class, field_names, method_names }

// One object of each of some classes, whose tables differ in how many slots and offsets they have.
type Objects { classes: Hierarchy, ids: List<ClassId>, memory: List<u8> }

fn Objects.new(pointer_size: PointerSize) -> Objects {
  declarations = [
    "A | f x=4", "V: A | g y=2", "B: A *V", "C: *V | f", "D: B C", "E: C", "F: *E | g h",
  ]
  classes = hierarchy(declarations, Options { pointer_size })
  Objects.of(classes, "A V B C D E F".words().map(name => id(classes, name)))
}

fn Objects.of(take classes: Hierarchy, take ids: List<ClassId>) -> Objects {
  var memory = List<u8>()
  for class in ids { _ = classes.tables.append(edit memory, class) }
  Objects { classes, ids, memory }
}

fn Objects.random(edit rng: Rng) -> Objects {
  var classes = Hierarchy.new(Options { pointer_size: 4 << rng.below(2) }), ids = List<ClassId>()
  for _ in 0..8 { _ = add_random_class(edit rng, edit classes, edit ids) }
  Objects.of(classes, ids)
}

fn Objects.pointers(self) -> List<Int> {
  List.filled_by(@memory.size / 4, n => 4 * n).filter(at => @memory.le32(at) != 0)
}

type Kind = finished | half_built

// Zero, the numbers of one kind of table, and one on each side of those. For half-built tables,
// this makes every class's steps.
fn Objects.numbers(edit self, kind: Kind) -> List<u32> {
  var count = 0
  for class in @ids {
    if kind is :finished {
      count += @classes.tables.of(class).size
    } else {
      @classes.add_steps(class)
      count += @classes.tables.steps(class)
        .sum(step => if step.part == 0 { 0 } else { step.pointers.size })
    }
  }

  first = if kind is :finished { 0x4000_0001 } else { 0x8000_0000 }
  [u32(0)] + List.filled_by(count + 2, n => u32(first - 1 + n))
}

// The number of another table is the hardest damage to notice.
test "whatever is written over an object, no answer is outside the buffer" (
  writes: List<(u8, u8)>,
) {
  var objects = Objects.new(each(4, 8))
  numbers = objects.numbers(:finished)
  for (word, value) in writes {
    objects.memory.store_le32(Int(word) * 4 % objects.memory.size, numbers[value % numbers.size])
  }

  for at in -1..=objects.memory.size { objects.check_answers(at) }
}

test "with any table's number at any address, no answer is outside the buffer" {
  set_time_limit(120s)

  pointer_size = each(4, 8)
  kind = each(Kind.all)
  var objects = Objects.new(pointer_size)
  numbers = objects.numbers(kind)
  whole = copy objects.memory

  // A misaligned address is refused whatever it holds, so one kind is enough to try those.
  stride = if kind is :finished { 1 } else { pointer_size }
  for at in 0..=whole.size - pointer_size by stride {
    for number in numbers {
      objects.memory = whole
      objects.memory[at..at + pointer_size].fill(0)
      objects.memory.store_le32(at, number)
      objects.check_answers(at)
    }
  }
}

test "in any hierarchy, with pointers swapped for others, no answer is outside the buffer" (
  seed: Int,
) {
  for kind in Kind.all {
    var rng = random.new(seed)
    var objects = Objects.random(edit rng)
    numbers = objects.numbers(kind)
    pointers = objects.pointers()
    for _ in 0..=pointers.size / 2 {
      at = pointers[rng.below(pointers.size)]
      objects.memory.store_le32(at, numbers[rng.below(numbers.size)])
    }

    for at in pointers { objects.check_answers(at) }
  }
}

// Tries every operation at an address, as every class.
fn Objects.check_answers(self, at: Int) {
  tables = @classes.tables
  for from in @ids {
    _ = tables.table_at(@memory, at, from) catch _ {
      expect not (tables.upcast(@memory, at, @classes.upcast(from, from)) succeeds)
      expect not (tables.downcast(@memory, at, @classes.downcast(from, from)) succeeds)
      continue
    }

    object = some(tables.finished_object(@memory, at, from)) catch _ { none }
    if object is some(found) {
      expect 0 <= found.at <= @memory.size - @classes.layout(found.class).size
    }

    for to in @ids {
      found = tables.cast(@memory, at, from, to) catch _ { continue }
      if found is some(part) { @check_inside(part, to) }
    }

    for to in @ids {
      upcast = @classes.upcast(from, to) catch _ { continue }
      @check_inside(tables.upcast(@memory, at, upcast), to)
    }

    for to in @ids {
      downcast = @classes.downcast(from, to) catch _ { continue }
      heir = tables.downcast(@memory, at, downcast) catch _ { continue }
      @check_inside(heir, to)
      expect tables.cast(@memory, at, from, to) == heir
    }

    for name in field_names {
      access = @classes.field(from, name) catch _ { continue }
      expect 0 <= tables.field(@memory, at, access) <= @memory.size - access.size
    }

    for name in method_names {
      target = tables.dispatch(@memory, at, @classes.call(from, name)) catch _ { continue }
      method = @classes.method(target.method)
      expect method.name == name
      @check_inside(target.at, method.class)
    }
  }
}

fn Objects.check_inside(self, at: Int, class: ClassId) {
  expect 0 <= at <= @memory.size - @classes.layout(class).body.size
}
