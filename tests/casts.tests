import objectlayout { Hierarchy }
import ./notation { hierarchy, id, refusal }

// Builds an object at 64, casts it to each class of the route in turn, and returns how far into the
// object that ends.
fn cast_along(classes: Hierarchy, route: Str) -> Int? {
  stops = route.words().map(name => id(classes, name))
  var memory = List.filled(64, u8(0)), at = 64
  _ = classes.tables.append(edit memory, stops[0])
  for n in 1..stops.size {
    at = try classes.tables.cast(memory, at, stops[n - 1], stops[n])
  }

  at - 64
}

test "a cast goes up, down and across a shared diamond" {
  classes = hierarchy(["A", "B: *A", "C: *A", "D: B C"])
  expect cast_along(classes, "D A") == 16 and cast_along(classes, "D C A") == 16
  expect cast_along(classes, "D A D") == 0 and cast_along(classes, "D C A C") == 8
  expect cast_along(classes, "D B C") == 8 and cast_along(classes, "D D") == 0
}

test "a cast to a class that the object doesn't have gives none" {
  classes = hierarchy(["A", "B: *A", "C: *A", "D: B C"])
  expect cast_along(classes, "B A C") is none and cast_along(classes, "B D") is none
}

test "with two copies of a class, each part goes to its own base and back" {
  classes = hierarchy(["X", "A", "B: X A", "L: B", "R: B", "D: L R"])
  expect cast_along(classes, "D L B A") == 8 and cast_along(classes, "D R B A") == 24
  expect cast_along(classes, "D L B A B") == 0 and cast_along(classes, "D R B A B") == 16
  expect cast_along(classes, "D R B X B") == 16 and cast_along(classes, "D R B B") == 16
  expect cast_along(classes, "D R B A D") == 0
}

test "a cast up or across to a repeated class is refused" {
  classes = hierarchy(["A", "L: A", "R: A", "X", "D: L R X", "E: D"])
  expect refusal(() => cast_along(classes, "E D A"))
    == "the cast to A is ambiguous in D: D -> L -> A; D -> R -> A"
  expect refusal(() => cast_along(classes, "E X A"))
    == "the cast to A is ambiguous in E: E -> D -> L -> A; E -> D -> R -> A"
}

test "the cast back from a shared base is refused if two copies lead to it" {
  classes = hierarchy(["A", "B: *A", "L: B", "R: B", "D: L R"])
  expect cast_along(classes, "D R B A") == 16
  expect refusal(() => cast_along(classes, "D R B A B"))
    == "the cast to B is ambiguous in D: D -> L -> B; D -> R -> B"
}
