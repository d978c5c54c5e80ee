// Casts down by a fixed adjustment.

import objectlayout { BadAddress, Downcast, Hierarchy, Options }
import ./notation { bats, hierarchy, id, labels, parse, parts, refusal }
import ./staged { Staged }

// A Label is 48 bytes, and has its Named at 24.
fn widgets() -> Hierarchy {
  var classes = labels()
  for declaration in [
    "Clickable | handler=8",
    "Button: Clickable Label",
    "Caption: Label",
    "Title: Label",
    "Card: Caption Title",
  ] {
    _ = classes.add(parse(classes, declaration))
  }

  classes
}

fn items() -> Hierarchy {
  hierarchy(["Flag | on=1", "Mark", "Item: Flag Mark"], Options { pointer_size: 4 })
}

fn downcast(classes: Hierarchy, from: Str, to: Str) -> Downcast {
  classes.downcast(id(classes, from), id(classes, to))
}

// A buffer with an object of each of these classes.
fn objects(classes: Hierarchy, names: Str) -> List<u8> {
  var memory = List<u8>()
  for name in names.words() { _ = classes.tables.append(edit memory, id(classes, name)) }
  memory
}

fn cast_down(classes: Hierarchy, memory: [u8], at: Int, from: Str, to: Str) -> Int {
  classes.tables.downcast(memory, at, downcast(classes, from, to))
}

test "a downcast subtracts the base's offset in its heir" {
  classes = widgets()
  expect classes.layout(id(classes, "Label")).size == 48
  expect downcast(classes, "Named", "Label").offset == 24
  expect downcast(classes, each("Shape", "Label"), "Label").offset == 0
  expect downcast(classes, "Named", "Button").offset == 40
  expect downcast(classes, "Label", "Button").offset == 16
  expect downcast(items(), "Mark", "Item").offset == 8
}

test "a downcast is refused where the opposite upcast is" {
  classes = widgets()
  expect refusal(() => downcast(classes, "Named", "Card"))
    == "the cast to Named is ambiguous in Card: "
      + "Card -> Caption -> Label -> Named; Card -> Title -> Label -> Named"
  expect refusal(() => downcast(classes, "Label", "Named")) == "Label isn't a base of Named"
  expect refusal(() => downcast(classes, "Shape", "Named")) == "Shape isn't a base of Named"
}

test "a downcast from a shared base is refused, since no one number would do" {
  classes = bats()
  expect parts(classes, "Mammal") == "Mammal@0 Animal@16"
  expect parts(classes, "Bat") == "Bat@0 Mammal@0 Flyer@16 Animal@40"
  expect refusal(() => downcast(classes, "Animal", "Mammal"))
    == "Animal is at no fixed distance from Mammal, as it's reached through a shared base: "
      + "Mammal -> Animal"
  expect downcast(classes, "Flyer", "Bat").offset == 16
}

test "a base inside a shared base casts down as far as that, and no further" {
  classes = hierarchy(["X", "A", "V: X A", "D: *V"])
  expect downcast(classes, "A", "V").offset == 8
  expect refusal(() => downcast(classes, "A", "D"))
    == "A is at no fixed distance from D, as it's reached through a shared base: D -> V -> A"
}

test "a downcast leads from the base's part to the heir's" {
  classes = widgets()
  var memory: List<u8> = [255]
  expect classes.tables.append(edit memory, id(classes, "Label")) == 8
  expect cast_down(classes, memory, 32, "Named", "Label") == 8
  expect cast_down(classes, memory, 8, each("Shape", "Label"), "Label") == 8

  button = objects(classes, "Button")
  expect cast_down(classes, button, 40, "Named", "Label") == 16
  expect cast_down(classes, button, 40, "Named", "Button") == 0
  expect cast_down(items(), objects(items(), "Item"), 8, "Mark", "Item") == 0
}

test "each copy of a base casts down to its own heir, and never across" {
  classes = widgets()
  card = objects(classes, "Card")
  expect cast_down(classes, card, 24, "Named", "Label") == 0
  expect cast_down(classes, card, 72, "Named", "Label") == 48
  expect cast_down(classes, card, 72, "Named", "Title") == 48
  expect cast_down(classes, card, 24, "Named", "Title") fails BadAddress(:not_a_part(24))
  expect classes.tables.cast(card, 24, id(classes, "Named"), id(classes, "Title")) == 48
}

test "objects that only lie as an heir's bases would are bad addresses" {
  classes = widgets()
  memory = objects(classes, "Shape Named Shape")
  expect memory.size == 64
  expect cast_down(classes, memory, 24, "Named", "Label") fails BadAddress(:not_a_part(24))
  expect cast_down(classes, memory, 0, "Shape", "Label") fails BadAddress(:not_a_part(0))
  expect cast_down(classes, objects(classes, "Named"), 0, "Named", "Label") fails BadAddress(
    :not_a_part(0)
  )
}

test "a downcast is a bad address where an upcast from the base is" {
  classes = widgets()
  label = objects(classes, "Label")
  (at, size) = each((-8, 48), (0, 48), (8, 48), (28, 48), (48, 48), (24, 47))
  upcast = classes.upcast(id(classes, "Named"), id(classes, "Named"))
  expect cast_down(classes, label[..size], at, "Named", "Label") fails BadAddress(_)
  expect refusal(() => cast_down(classes, label[..size], at, "Named", "Label"))
    == refusal(() => classes.tables.upcast(label[..size], at, upcast))
}

test "a field that holds the heir's table number doesn't pass for the heir" {
  var classes = widgets()
  _ = classes.add(parse(classes, "Pair | first=8 second=8 third=8"))
  _ = classes.add(parse(classes, "Entry: Pair Named"))
  expect parts(classes, "Entry") == "Entry@0 Pair@0 Named@32"
  var memory = objects(classes, "Entry Shape")
  memory.store_le32(8, classes.tables.of(id(classes, "Label"))[0].number)
  expect cast_down(classes, memory, 32, "Named", "Label") fails BadAddress(:not_a_part(32))
}

test "a downcast that was compiled earlier works in a later class, even one that shares the heir" {
  var classes = widgets()
  to_label = downcast(classes, "Named", "Label")
  _ = classes.add(parse(classes, "Menu: Clickable *Label | items=8"))
  expect classes.tables.downcast(objects(classes, "Menu"), 48, to_label) == 24
}

test "a downcast reaches an heir only while that's live" {
  // The steps are Clickable, Shape, Named, Label and Button.
  var button = Staged.new(widgets(), "Button")
  for step in [0, 1, 2, 3, 4, 3, 2, 1, 0, -1] {
    button.move_to(step)
    (classes, memory) = (button.classes, button.memory)
    for (heir, first_step, at) in [("Named", 2, 40), ("Label", 3, 16), ("Button", 4, 0)] {
      found = some(cast_down(classes, memory, 40, "Named", heir)) catch BadAddress(_) { none }
      expect found == if step >= first_step { some(at) } else { none }
    }
  }
}
