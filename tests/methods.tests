import objectlayout { Hierarchy, Refusal }
import ./notation { hierarchy, id, labels, method_name, parse, refusal, target_name }
import ./staged { Staged }

// Builds an object, casts it to each class of the route in turn, and calls f. Says what that
// runs.
fn run_f(classes: Hierarchy, route: Str) -> Text {
  stops = route.words().map(name => id(classes, name))
  var memory = List<u8>()
  var at = classes.tables.append(edit memory, stops[0])
  for n in 1..stops.size {
    at = classes.tables.upcast(memory, at, classes.upcast(stops[n - 1], stops[n]))
  }

  target = classes.tables.dispatch(memory, at, classes.call(stops[stops.size - 1], "f"))
  target_name(classes, target)
}

test "an override takes its primary parent's slot, and adjusts the address in other tables" {
  classes = hierarchy(["A | e f", "B | g h", "C: A B | h new f"])
  slots = classes.tables.of(id(classes, "C")).map(table => {
    table.slots.map(slot => "{method_name(classes, slot.method)} {slot.adjustment}").join(", ")
  })

  expect slots == ["A.e 0, C.f 0, C.h 0, C.new 0", "B.g 0, C.h -8"]
}

test "an override on one side of a shared diamond is seen from the other" {
  classes = hierarchy(["A | f", "B: *A", "C: *A | f", "D: B C"])
  expect run_f(classes, each("D", "D A", "D B", "D C")) == "C.f@8"
  expect run_f(classes, "B") == "A.f@8"
}

test "two overrides of a shared base's method are refused, until the child has its own" {
  var classes = hierarchy(["A | f", "B: *A | f", "C: *A | f", "E: C"])
  expect refusal(() => classes.add(parse(classes, "D: B E | g")))
    == "D inherits competing overrides of f: D -> B; D -> E -> C"

  _ = classes.add(parse(classes, "D: B E | f"))
  expect run_f(classes, each("D", "D A", "D B", "D C")) == "D.f@0"
}

test "two copies of one override compete, since they would get different addresses" {
  expect refusal(() => hierarchy(["A | f", "B: *A | f", "L: B", "R: B", "D: L R"]))
    == "D inherits competing overrides of f: D -> L -> B; D -> R -> B"
}

test "an override doesn't compete with one that it inherits from" {
  classes = hierarchy(["A | f", "B: *A | f", "C: *B | f", "D: *A *B *C"])
  expect run_f(classes, each("D", "D A", "D B")) == "C.f@24"
}

// g++ 12 calls this ambiguous if V is listed first.
test "an override settles a shared base's ambiguous name, whatever the order of the parents" {
  classes = hierarchy(["L | f", "R | f", "V: L R", "O: *V | f", each("D: O *V", "D: *V O")])
  expect run_f(classes, each("D", "D L", "D R")) == "O.f@0"
}

test "each copy of a repeated base has its own override, so a call has to choose one" {
  classes = hierarchy(["A | f", "B: A | f", "C: A | f", "D: B C"])
  expect run_f(classes, "D B A") == "B.f@0" and run_f(classes, "D C A") == "C.f@8"
  expect refusal(() => run_f(classes, "D")) == "the method f is ambiguous in D: D -> B; D -> C"
}

test "a sibling's method of the same name isn't an override" {
  classes = hierarchy(["A | f", "V", "B: *V | f", "D: *A B"])
  expect run_f(classes, "D A") == "A.f@8" and run_f(classes, "D B") == "B.f@0"
}

test "a call that was compiled earlier runs the override of a class that's added later" {
  var classes = hierarchy(["A | f", "B: *A"]), memory = List<u8>()
  call = classes.call(id(classes, "B"), "f")
  _ = classes.add(parse(classes, "X: *A | x=8 f"))
  d = classes.add(parse(classes, "D: X B"))

  object = classes.tables.append(edit memory, d)
  as_b = classes.tables.upcast(memory, object, classes.upcast(d, id(classes, "B")))
  target = classes.tables.dispatch(memory, as_b, call)
  expect target_name(classes, target) == "X.f@{object}"
}

test "a method has to exist, and is declared once" {
  classes = hierarchy(["A", each("B", "B | f")])
  expect refusal(() => run_f(classes, "A")) == "A has no method f"
  expect hierarchy(["A | f g f"]) fails Refusal { reason: :duplicate_method, name: "f", .. }
}

test "a field and a method of the same name don't hide each other" {
  var classes = labels()
  class = classes.add(parse(classes, "Sprite: Shape | draw=8 x"))
  var sprite = Staged.new(classes, "Sprite")
  sprite.move_to(1)
  expect sprite.call(0, "Sprite", "draw") == "Shape.draw@0"
  expect sprite.call(0, "Sprite", "x") == "Sprite.x@0"
  expect classes.tables.field(sprite.memory, 0, classes.field(class, "draw")) == 24
  expect classes.tables.field(sprite.memory, 0, classes.field(class, "x")) == 8
}
