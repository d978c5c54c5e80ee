import objectlayout { Options, Refusal }
import ./notation { hierarchy, id, parts }

test "parents come in order, and the first one's table pointer is the child's too" {
  classes = hierarchy(["A | a=4", "B | b=8", "C: A B | c=4"])
  layout = classes.layout(id(classes, "C"))
  expect parts(classes, "C") == "C@0 A@0 B@16"
  expect layout.fields.get("c")?.offset == 32 and layout.size == 40
}

test "a child's fields fill its parent's tail padding" {
  classes = hierarchy(["A | a=1", "B: A | b=1", "C: B | c=4"])
  layout = classes.layout(id(classes, "C"))
  expect layout.fields.get("c")?.offset == 12 and layout.size == 16
}

test "a parent keeps its alignment" {
  classes = hierarchy(["A", "Vector | lanes=32", "C: A Vector"])
  expect parts(classes, "C") == "C@0 A@0 Vector@32"
  expect classes.layout(id(classes, "C")).align == 32
}

test "a base that isn't shared appears once for each path" {
  classes = hierarchy(["A | a=8", "B: A", "C: A", "D: B C"])
  expect parts(classes, "D") == "D@0 B@0 A@0 C@16 A@16"
}

test "a parent can't be listed twice" {
  expect hierarchy(["A", "B: A A"]) fails Refusal { reason: :duplicate_parent, name: "A", .. }
}

test "parents that each fit can be too large together" {
  big = ["A | a=536870912", "B | b=536870912", "C: A B"]
  expect hierarchy(big, Options { pointer_size: 4 }) fails Refusal { reason: :too_large, .. }
}

test "max_parts counts every copy of a base" {
  diamond = ["A", "B: A", "C: A", "D: B C"]
  expect hierarchy(diamond, Options { max_parts: 5 }) succeeds
  expect hierarchy(diamond, Options { max_parts: 4 }) fails Refusal {
    reason: :too_many_parts,
    class: "D",
    ..,
  }
}

test "max_parts counts a shared base that comes through a parent" {
  chain = ["A", "B: *A", each("C: B", "C: *B")]
  expect hierarchy(chain, Options { max_parts: 3 }) succeeds
  expect hierarchy(chain, Options { max_parts: 2 }) fails Refusal {
    reason: :too_many_parts,
    class: "C",
    ..,
  }
}

test "max_parts counts the object itself" {
  expect hierarchy(["A"], Options { max_parts: 1 }) succeeds
  expect hierarchy(["A"], Options { max_parts: 0 }) fails Refusal { reason: :too_many_parts, .. }
}
