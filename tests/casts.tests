import objectlayout { Hierarchy }
import ./notation { hierarchy, id, refusal }

// Builds an object at 64, casts it to each class of the route in turn, and returns how far into the
// object that ends.
fn follow(classes: Hierarchy, route: Str) -> Int? {
  stops = route.words().map(name => id(classes, name))
  var memory = List.filled(64, u8(0)), at = 64
  _ = classes.tables.append(edit memory, stops[0])
  for n in 1..stops.size {
    at = try classes.tables.cast(memory, at, stops[n - 1], stops[n])
  }

  at - 64
}

test "a cast goes up, down and across a shared diamond" {
  classes = hierarchy(["A", "B: *A", "C: *A", "D: B C"])
  expect follow(classes, "D A") == 16 and follow(classes, "D C A") == 16
  expect follow(classes, "D A D") == 0 and follow(classes, "D C A C") == 8
  expect follow(classes, "D B C") == 8 and follow(classes, "D D") == 0
}

test "a cast to a class that the object doesn't have gives none" {
  classes = hierarchy(["A", "B: *A", "C: *A", "D: B C"])
  expect follow(classes, "B A C") is none and follow(classes, "B D") is none
}

test "with two copies of a class, each part goes to its own base and back" {
  classes = hierarchy(["X", "A", "B: X A", "L: B", "R: B", "D: L R"])
  expect follow(classes, "D L B A") == 8 and follow(classes, "D R B A") == 24
  expect follow(classes, "D L B A B") == 0 and follow(classes, "D R B A B") == 16
  expect follow(classes, "D R B X B") == 16 and follow(classes, "D R B B") == 16
  expect follow(classes, "D R B A D") == 0
}

test "a cast up or across to a repeated class is refused" {
  classes = hierarchy(["A", "L: A", "R: A", "X", "D: L R X", "E: D"])
  expect refusal(() => follow(classes, "E D A"))
    == "the cast to A is ambiguous in D: D -> L -> A; D -> R -> A"
  expect refusal(() => follow(classes, "E X A"))
    == "the cast to A is ambiguous in E: E -> D -> L -> A; E -> D -> R -> A"
}

test "the cast back from a shared base is refused if two copies lead to it" {
  classes = hierarchy(["A", "B: *A", "L: B", "R: B", "D: L R"])
  expect follow(classes, "D R B A") == 16
  expect refusal(() => follow(classes, "D R B A B"))
    == "the cast to B is ambiguous in D: D -> L -> B; D -> R -> B"
}
