import objectlayout { Hierarchy }
import ./notation { bats, hierarchy, id, parse, robots, streams }

// Lists a class's steps, as in "A@8 B@0".
fn order(declarations: [Str], name: Str) -> Text {
  var classes = hierarchy(declarations)
  step_names(edit classes, name)
}

fn step_names(edit classes: Hierarchy, name: Str) -> Text {
  classes.add_steps(id(classes, name))
  steps = classes.tables.steps(id(classes, name))
  steps.map(step => "{classes.layout(step.class).name}@{step.offset}").join(" ")
}

test "shared bases come first, and each part comes directly after its unshared parents" {
  var bat = bats(), stream = streams(), robot = robots()
  expect step_names(edit bat, "Bat") == "Animal@40 Mammal@0 Flyer@16 Bat@0"
  expect step_names(edit stream, "Pipe") == "Log@8 Base@4 Stream@4 Tag@0 Pipe@0"
  expect step_names(edit stream, "File") == "Log@4 Base@8 Stream@8 File@0"
  expect step_names(edit robot, "Robot") == "Hub@16 Arm@0 Left@0 Arm@8 Right@8 Robot@0"
}

test "a class with no parents has one step" { expect order(["A"], "A") == "A@0" }

test "a shared base waits for the shared bases of its unshared parents" {
  declarations = ["V", "W", "U: *V", "S: U *W", "T", "C: *S *T"]
  expect order(declarations, "C") == "V@16 W@24 U@8 S@8 T@32 C@0"
}

test "shared bases follow the order of the parents, and not the order that they were added in" {
  expect order(["V", "W", "X", "U: *W", "C: *X U *V"], "C") == "X@8 W@16 V@24 U@0 C@0"
}

test "each step has its class's tables, with the distances that the larger object has" {
  var classes = bats()
  classes.add_steps(id(classes, "Bat"))
  expect classes.describe_steps(id(classes, "Bat")) == """
    Bat, step 0: half-built Animal at 40
        40  pointer to table 0x80000000, for Animal (shared)
      table 0x80000000
        slot 0: Animal.move at +0
    Bat, step 1: half-built Mammal at 0
         0  pointer to table 0x80000001, for Mammal
        40  pointer to table 0x80000002, for Animal (shared)
      table 0x80000001
        shared 0: Animal at +40
      table 0x80000002
        slot 0: Animal.move at +0
    Bat, step 2: half-built Flyer at 16
        16  pointer to table 0x80000003, for Flyer
        40  pointer to table 0x80000004, for Animal (shared)
      table 0x80000003
        shared 0: Animal at +24
        slot 0: Flyer.move at +0
      table 0x80000004
        slot 0: Flyer.move at -24
    Bat, step 3: finished Bat at 0
         0  pointer to table 0x40000006, for Bat, Mammal
        16  pointer to table 0x40000007, for Flyer
        40  pointer to table 0x40000008, for Animal (shared)
      table 0x40000006
        shared 0: Animal at +40
        slot 0: Bat.move at +0
      table 0x40000007
        shared 0: Animal at +24
        slot 0: Bat.move at -16
      table 0x40000008
        slot 0: Bat.move at -40

    """
}

test "a shared base that lies before its heir has a negative offset in it" {
  var classes = streams()
  classes.add_steps(id(classes, "File"))
  step = classes.tables.steps(id(classes, "File"))[2]
  tables = step.pointers.filter_map(pointer => classes.tables.numbered(pointer.table))
  expect step.pointers.map(pointer => pointer.offset) == [8, 4]
  expect tables.map(table => table.offset) == [0, -4]
  expect tables.all(table => table.is_half_built() and table.object == id(classes, "Stream"))
}

test "asking for steps changes no class, even a later one, and asking again changes nothing" {
  var asked = bats(), never_asked = bats()
  bat = id(asked, "Bat")
  asked.add_steps(bat)
  (steps, listing) = (copy asked.tables.steps(bat), asked.describe_steps(bat))

  vampire = asked.add(parse(asked, "Vampire: Bat | move"))
  _ = never_asked.add(parse(never_asked, "Vampire: Bat | move"))
  asked.add_steps(vampire)
  asked.add_steps(bat)
  expect asked.tables.steps(bat) == steps and asked.describe_steps(bat) == listing
  for name in "Animal Mammal Flyer Bat Vampire".words() {
    class = id(asked, name)
    expect asked.tables.of(class) == never_asked.tables.of(class)
    expect asked.describe(class) == never_asked.describe(class)
  }
}
