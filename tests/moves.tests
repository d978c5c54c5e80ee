import objectlayout { BadAddress, ClassId, Hierarchy, Options }
import ./notation { bats, hierarchy, id, refusal }
import ./staged { Staged }

test "beginning zeroes the object and no more, and sets the pointers of its first step" {
  bat = Staged.new(bats(), "Bat")
  var memory = List.filled(72, u8(9)), expected = List.filled(72, u8(9))
  bat.classes.tables.begin(edit memory, 8, bat.class)
  expected[8..64].fill(0)
  expected.store_le32(48, bat.classes.tables.steps(bat.class)[0].pointers[0].table)
  expect memory == expected
}

test "beginning is refused just when building is, and then writes nothing" {
  object = Staged.new(hierarchy(["Vector | lanes=32", "B: *Vector"]), "B")
  tables = object.classes.tables
  for at in -1..=128 {
    var begun = List.filled(128, u8(9)), built = List.filled(128, u8(9))
    refused = refusal(() => tables.begin(edit begun, at, object.class))
    expect refused == refusal(() => tables.build(edit built, at, object.class))
    expect refused == "not refused" or begun == built
  }
}

test "a Bat can't begin at 4 in 64 bytes, or at 0 in 55" {
  bat = Staged.new(bats(), "Bat")
  var memory = List.filled(64, u8(9))
  expect bat.classes.tables.begin(edit memory, 4, bat.class) fails :misaligned(4)
  expect bat.classes.tables.begin(edit memory[..55], 0, bat.class) fails :out_of_bounds(0)
  expect memory == List.filled(64, u8(9))
}

test "at the last step, the bytes are those of an object that was built all at once" {
  var bat = Staged.new(bats(), "Bat"), built = List<u8>()
  bat.move_to(3)
  _ = bat.classes.tables.append(edit built, bat.class)
  expect bat.memory == built
}

test "unwinding a failed constructor keeps the fields, and leaves every pointer zero" {
  var bat = Staged.new(bats(), "Bat"), expected = List.filled(56, u8(0))
  bat.memory[48] = 7
  bat.move_to(2)
  bat.move_to(-1)
  expected[48] = 7
  expect bat.memory == expected
}

test "an object with one part is finished as soon as it's begun" {
  var animal = Staged.new(bats(), "Animal")
  tables = animal.classes.tables
  expect not tables.table_at(animal.memory, 0, animal.class).is_half_built()
  expect tables.move_forward(edit animal.memory, 0, animal.class, 0) fails :wrong_step(0)
  animal.move_to(-1)
  expect animal.memory == List.filled(16, u8(0))
}

test "a finished object can't move forward" {
  var bat = Staged.new(bats(), "Bat")
  bat.move_to(3)
  var memory = copy bat.memory
  expect bat.classes.tables.move_forward(edit memory, 0, bat.class, 3) fails :wrong_step(0)
  expect memory == bat.memory
}

// Expects a move in either direction to be refused, and to change nothing.
fn expect_refused(classes: Hierarchy, before: [u8], at: Int, class: ClassId, step: Int) {
  var memory = copy before
  expect classes.tables.move_forward(edit memory, at, class, step) fails BadAddress(_)
  expect classes.tables.move_back(edit memory, at, class, step) fails BadAddress(_)
  expect memory == before
}

// That includes a Bat at its Flyer step, as if it were at its Mammal step or were a whole Flyer.
test "a move is refused unless it has the right address, class and step" {
  var bat = Staged.new(bats(), "Bat")
  ids = "Animal Mammal Flyer Bat".words().map(name => id(bat.classes, name))
  for class in ids { bat.classes.add_steps(class) }
  bat.memory.grow_by(56, 0)
  bat.move_to(each(-1..=3))

  extremes: List<Int> = [Int.min_value(), Int.max_value()]
  for class in ids {
    for at in List.filled_by(130, n => n - 9) + extremes {
      for step in List.filled_by(7, n => n - 2) + extremes {
        is_true = class == bat.class and at == 0 and step == bat.step and step >= 0
        if not is_true { expect_refused(bat.classes, bat.memory, at, class, step) }
      }
    }
  }
}

test "a step of one class isn't taken for the same step of another" {
  var object = Staged.new(hierarchy(["A", "B: A", "Twin: A"]), "B")
  twin = id(object.classes, "Twin")
  object.classes.add_steps(twin)
  expect_refused(object.classes, object.memory, 0, twin, 0)
}

test "a move is refused if the object is cut off, even where its live parts aren't" {
  var bat = Staged.new(bats(), "Bat")
  bat.move_to(each(0..=3))
  expect_refused(bat.classes, bat.memory[..55], 0, bat.class, bat.step)
  expect_refused(bat.classes, bat.memory[8..], -8, bat.class, bat.step)
}

test "a move is refused if any byte is wrong in a pointer that it would write" {
  options = Options { pointer_size: each(4, 8) }
  var object = Staged.new(hierarchy(["A", "B: *A", "C: *A", "D: B C"], options), "D")
  object.move_to(each(1, 2))
  steps = object.classes.tables.steps(object.class)
  for next in [object.step - 1, object.step + 1] {
    for pointer in steps[object.step].pointers + steps[next].pointers {
      for n in 0..options.pointer_size {
        var damaged = copy object
        damaged.memory[pointer.offset + n] ^= 0x10
        before = copy damaged.memory
        expect damaged.move_to(next) fails :wrong_step(0)
        expect damaged.memory == before
      }
    }
  }
}
