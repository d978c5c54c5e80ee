// Calls, casts and field accesses on half-built objects.

import objectlayout { BadAddress }
import ./notation { bats, hierarchy, id, parse, refusal, robots, streams, target_name }
import ./staged { Staged }

test "a call that was compiled earlier runs the most derived override among the live parts" {
  var classes = hierarchy(["Animal | age=8 move"])
  move = classes.call(id(classes, "Animal"), "move")
  for declaration in [
    "Mammal: *Animal | fur=8",
    "Flyer: *Animal | span=8 move",
    "Bat: Mammal Flyer | pitch=8 move",
  ] {
    _ = classes.add(parse(classes, declaration))
  }

  var bat = Staged.new(classes, "Bat")
  for step, expected in ["Animal.move@40", "Animal.move@40", "Flyer.move@16", "Bat.move@0"] {
    bat.move_to(step)
    expect target_name(bat.classes, bat.classes.tables.dispatch(bat.memory, 40, move)) == expected
  }
}

test "at the Flyer step, a Bat is a Flyer whose Animal is where the Bat has it" {
  var bat = Staged.new(bats(), "Bat")
  bat.move_to(2)
  (classes, tables) = (bat.classes, bat.classes.tables)
  (animal, flyer) = (id(classes, "Animal"), id(classes, "Flyer"))
  expect tables.upcast(bat.memory, 16, classes.upcast(flyer, animal)) == 40
  expect tables.field(bat.memory, 16, classes.field(flyer, "age")) == 48
  expect bat.cast(40, "Animal", "Flyer") == 16
  expect bat.cast(40, "Animal", each("Mammal", "Bat")) is none

  table = tables.table_at(bat.memory, 40, animal)
  expect table.is_half_built() and table.object == flyer and 40 - table.offset == 16
}

test "a part that's finished but isn't live is a bad address" {
  var bat = Staged.new(bats(), "Bat")
  bat.move_to(2)
  expect bat.cast(0, each("Mammal", "Bat"), "Animal") fails BadAddress(:not_a_part(0))
  expect bat.memory.le64(0) == 0
}

test "moving back from a failed constructor makes the earlier parts live again" {
  var bat = Staged.new(bats(), "Bat")
  bat.move_to(2)
  bat.move_to(1)
  expect bat.cast(40, "Animal", "Mammal") == 0
  expect bat.cast(16, "Flyer", "Flyer") fails BadAddress(:not_a_part(16))
}

test "a part isn't live just because its primary parent is, or because it's a shared base" {
  var pipe = Staged.new(streams(), "Pipe")
  pipe.move_to(1)
  expect pipe.cast(4, "Base", "Base") == 4
  expect pipe.cast(4, "Stream", "Stream") fails BadAddress(:not_a_part(4))
  expect pipe.cast(8, "Log", "Log") fails BadAddress(:not_a_part(8))
  pipe.move_to(2)
  expect pipe.call(8, "Log", "write") == "Stream.write@4"
}

test "a shared base can lie before its heir" {
  var file = Staged.new(streams(), "File")
  file.move_to(2)
  to_log = file.classes.upcast(id(file.classes, "Stream"), id(file.classes, "Log"))
  expect file.classes.tables.upcast(file.memory, 8, to_log) == 4
  expect file.cast(4, "Log", "Stream") == 8
  expect file.call(4, "Log", "write") == "Stream.write@8"
  file.move_to(3)
  expect file.call(4, "Log", "write") == "File.write@0"
}

test "a cast is only ambiguous once several copies are live" {
  var robot = Staged.new(robots(), "Robot")
  answers: List<Int?> = [none, 0, 0, 8, 8]
  for step, expected in answers {
    robot.move_to(step)
    expect robot.cast(16, "Hub", "Arm") == expected
  }

  robot.move_to(5)
  expect refusal(() => robot.cast(16, "Hub", "Arm"))
    == "the cast to Arm is ambiguous in Robot: Robot -> Left -> Arm; Robot -> Right -> Arm"
}

test "a refusal names paths from the step's class" {
  var classes = robots()
  _ = classes.add(parse(classes, "Army: *Robot"))
  var army = Staged.new(classes, "Army")
  army.move_to(5)
  expect refusal(() => army.cast(24, "Hub", "Arm"))
    == "the cast to Arm is ambiguous in Robot: Robot -> Left -> Arm; Robot -> Right -> Arm"
}

test "a live part is a bad address if the rest of its object is cut off" {
  var bat = Staged.new(bats(), "Bat")
  bat.move_to(2)
  (tables, flyer) = (bat.classes.tables, id(bat.classes, "Flyer"))
  expect tables.table_at(bat.memory[..55], 16, flyer) fails :out_of_bounds(16)
  expect tables.table_at(bat.memory[8..], 8, flyer) fails :out_of_bounds(8)
}

test "a half-built table has the size of its part's body, but all of the object has to fit" {
  var bat = Staged.new(bats(), "Bat")
  bat.move_to(2)
  (classes, tables) = (bat.classes, bat.classes.tables)
  (mammal, flyer) = (id(classes, "Mammal"), id(classes, "Flyer"))
  expect bat.memory.size == 56 and classes.layout(flyer).size == 32

  table = tables.table_at(bat.memory, 40, id(classes, "Animal"))
  expect table.object == flyer and table.offset == 24 and table.object_size == 16
  expect tables.table_at(bat.memory[..55], 16, flyer) fails :out_of_bounds(16)
  expect tables.table_at(bat.memory[..55], 16, mammal) fails :not_a_part(16)
}
