import objectlayout { Hierarchy, Upcast }
import ./notation { hierarchy, id, refusal }

fn upcast(classes: Hierarchy, from: Str, to: Str) -> Upcast {
  classes.upcast(id(classes, from), id(classes, to))
}

fn adjustment(cast: Upcast) -> (Size?, Size) { (cast.shared_slot, cast.offset) }

test "a cast to an unshared base is a constant, and one through a shared base reads the table" {
  classes = hierarchy(["A", "B", "V: A B", "X | x=8", "C: *V", "D: X C"])
  expect adjustment(upcast(classes, "D", "D")) == (none, 0)
  expect adjustment(upcast(classes, "D", "C")) == (none, 16)
  expect adjustment(upcast(classes, "D", "V")) == (0, 0)
  expect adjustment(upcast(classes, "D", "B")) == (0, 8)
}

test "a primary parent's shared bases keep their slots" {
  classes = hierarchy(["V", "W", "P: *V", "C: *W P"])
  expect upcast(classes, "P", "V").shared_slot == 0 and upcast(classes, "C", "V").shared_slot == 0
  expect upcast(classes, "C", "W").shared_slot == 1
}

test "a cast to a repeated base is refused, with its paths" {
  classes = hierarchy(["A", "B: A", "C: A", "V: C", "W: *V", "D: B *W"])
  expect refusal(() => upcast(classes, "D", "A"))
    == "the cast to A is ambiguous in D: D -> B -> A; D -> W -> V -> C -> A"
  expect refusal(() => upcast(classes, "B", "C")) == "C isn't a base of B"
}

test "a refusal names the first path to a shared base, even if a later one is shorter" {
  classes = hierarchy(["A", "V: A", "W: *V", "Early: *V W A", "Late: W *V A"])
  expect refusal(() => upcast(classes, "Early", "A"))
    == "the cast to A is ambiguous in Early: Early -> A; Early -> V -> A"
  expect refusal(() => upcast(classes, "Late", "A"))
    == "the cast to A is ambiguous in Late: Late -> A; Late -> W -> V -> A"
}

test "a field hides those in its bases, even one that's also reached by another path" {
  classes = hierarchy(["A | x=8 y=4", "B: *A | x=2", "C: *A", each("D: C B", "D: *A *B")])
  x = classes.field(id(classes, "D"), "x")
  expect x.upcast.to == id(classes, "B") and x.offset == 8 and x.size == 2
  y = classes.field(id(classes, "D"), "y")
  expect y.upcast.to == id(classes, "A") and y.offset == 16 and y.size == 4
}

test "a field that two parts have is refused, with its paths" {
  classes = hierarchy(["A | x=8", "B: A | x=8", "C: A", "D: B C"])
  expect refusal(() => classes.field(id(classes, "D"), "x"))
    == "the field x is ambiguous in D: D -> B; D -> C -> A"
  expect refusal(() => classes.field(id(classes, "D"), "y")) == "D has no field y"
}
