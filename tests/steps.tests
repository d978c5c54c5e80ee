import objectlayout { Hierarchy }
import ./notation { bats, hierarchy, id, robots, streams }

// Lists a class's steps, as in "A@8 B@0".
fn order(declarations: [Str], name: Str) -> Text {
  var classes = hierarchy(declarations)
  step_names(edit classes, name)
}

fn step_names(edit classes: Hierarchy, name: Str) -> Text {
  classes.add_steps(id(classes, name))
  steps = classes.tables.steps(id(classes, name))
  steps.map(step => "{classes.layout(step.class).name}@{step.offset}").join(" ")
}

test "shared bases come first, and each part comes directly after its unshared parents" {
  var bat = bats(), stream = streams(), robot = robots()
  expect step_names(edit bat, "Bat") == "Animal@40 Mammal@0 Flyer@16 Bat@0"
  expect step_names(edit stream, "Pipe") == "Log@8 Base@4 Stream@4 Tag@0 Pipe@0"
  expect step_names(edit stream, "File") == "Log@4 Base@8 Stream@8 File@0"
  expect step_names(edit robot, "Robot") == "Hub@16 Arm@0 Left@0 Arm@8 Right@8 Robot@0"
}

test "a class with no parents has one step" { expect order(["A"], "A") == "A@0" }

test "a shared base waits for the shared bases of its unshared parents" {
  declarations = ["V", "W", "U: *V", "S: U *W", "T", "C: *S *T"]
  expect order(declarations, "C") == "V@16 W@24 U@8 S@8 T@32 C@0"
}

test "shared bases follow the order of the parents, and not the order that they were added in" {
  expect order(["V", "W", "X", "U: *W", "C: *X U *V"], "C") == "X@8 W@16 V@24 U@0 C@0"
}
