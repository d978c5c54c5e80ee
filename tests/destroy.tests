import objectlayout { Object }
import ./notation { bats, id, target_name }
import ./staged { Staged }

test "an object that was built before its steps were asked for is destroyed through a base" {
  var classes = bats(), memory: List<u8> = [255]
  (animal, bat) = (id(classes, "Animal"), id(classes, "Bat"))
  expect classes.tables.append(edit memory, bat) == 8
  object = classes.tables.finished_object(memory, 48, animal)
  expect object == Object { class: bat, at: 8 }

  classes.add_steps(object.class)
  var seen = List<Text>()
  for n, step in reverse classes.tables.steps(object.class) {
    target = classes.tables.dispatch(memory, 48, classes.call(animal, "move"))
    part = "{classes.layout(step.class).name}@{object.at + step.offset}"
    seen.push("{part} {target_name(classes, target)}")
    classes.tables.move_back(edit memory, object.at, object.class, n)
  }

  expect seen == [
    "Bat@8 Bat.move@8",
    "Flyer@24 Flyer.move@24",
    "Mammal@8 Animal.move@48",
    "Animal@48 Animal.move@48",
  ]
  expect classes.tables.finished_object(memory, 48, animal) fails :not_a_part(48)
  expect memory == [255] + List.filled(63, u8(0))
}

test "a half-built part doesn't pass for a finished object of its class" {
  var bat = Staged.new(bats(), "Bat")
  (animal, flyer) = (id(bat.classes, "Animal"), id(bat.classes, "Flyer"))
  expect bat.classes.tables.finished_object(bat.memory, 40, animal) fails :wrong_step(40)
  bat.move_to(2)
  expect bat.classes.tables.finished_object(bat.memory, 16, flyer) fails :wrong_step(16)
}

test "a pointer that's left from an overwritten object can't be destroyed through" {
  var classes = bats(), memory = List<u8>()
  animal = id(classes, "Animal")
  _ = classes.tables.append(edit memory, id(classes, "Bat"))
  classes.tables.build(edit memory, each(0, 16), animal)
  expect classes.tables.finished_object(memory, 40, animal) fails :wrong_step(40)
}
