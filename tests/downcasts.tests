// Casts down by a fixed adjustment.

import objectlayout { Downcast, Hierarchy, Options }
import ./notation { bats, hierarchy, id, parts, refusal }

fn widgets() -> Hierarchy {
  hierarchy([
    "Shape | x=8",
    "Named | name=8",
    "Clickable | handler=8",
    "Label: Shape Named | text=8",
    "Button: Clickable Label",
    "Caption: Label",
    "Title: Label",
    "Card: Caption Title",
  ])
}

fn items() -> Hierarchy {
  hierarchy(["Flag | on=1", "Mark", "Item: Flag Mark"], Options { pointer_size: 4 })
}

fn downcast(classes: Hierarchy, from: Str, to: Str) -> Downcast {
  classes.downcast(id(classes, from), id(classes, to))
}

test "a downcast subtracts the base's offset in its heir" {
  classes = widgets()
  expect classes.layout(id(classes, "Label")).size == 40
  expect downcast(classes, "Named", "Label").offset == 16
  expect downcast(classes, each("Shape", "Label"), "Label").offset == 0
  expect downcast(classes, "Named", "Button").offset == 32
  expect downcast(classes, "Label", "Button").offset == 16
  expect downcast(items(), "Mark", "Item").offset == 8
}

test "a downcast is refused where the opposite upcast is" {
  classes = widgets()
  expect refusal(() => downcast(classes, "Named", "Card"))
    == "the cast to Named is ambiguous in Card: "
      + "Card -> Caption -> Label -> Named; Card -> Title -> Label -> Named"
  expect refusal(() => downcast(classes, "Label", "Named")) == "Label isn't a base of Named"
  expect refusal(() => downcast(classes, "Shape", "Named")) == "Shape isn't a base of Named"
}

test "a downcast from a shared base is refused, since no one number would do" {
  classes = bats()
  expect parts(classes, "Mammal") == "Mammal@0 Animal@16"
  expect parts(classes, "Bat") == "Bat@0 Mammal@0 Flyer@16 Animal@40"
  expect refusal(() => downcast(classes, "Animal", "Mammal"))
    == "Animal is at no fixed distance from Mammal, as it's reached through a shared base: "
      + "Mammal -> Animal"
  expect downcast(classes, "Flyer", "Bat").offset == 16
}

test "a base inside a shared base casts down as far as that, and no further" {
  classes = hierarchy(["X", "A", "V: X A", "D: *V"])
  expect downcast(classes, "A", "V").offset == 8
  expect refusal(() => downcast(classes, "A", "D"))
    == "A is at no fixed distance from D, as it's reached through a shared base: D -> V -> A"
}
