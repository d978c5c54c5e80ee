import ./notation { hierarchy, id, parts, refusal }

test "a shared base appears once, after the rest of the object" {
  classes = hierarchy(["A | a=8", "B: *A | b=8", "C: *A | c=8", "D: B C | d=8"])
  expect parts(classes, "B") == "B@0 A@16"
  expect parts(classes, "D") == "D@0 B@0 C@16 A@40"
  expect classes.layout(id(classes, "D")).size == 56
}

test "a shared base brings its own parents with it" {
  classes = hierarchy(["A", "B", "V: A B", "W: *V", "C: *W *V", "D: *V C *W"])
  expect parts(classes, "D") == "D@0 C@0 V@8 A@8 B@16 W@24"
}

test "an object grows by one level for each shared diamond, though its paths double" {
  var declarations: List<Text> = ["D0"]
  for n in 0..70 {
    declarations.extend(["L{n}: *D{n}", "R{n}: *D{n}", "D{n + 1}: L{n} R{n}"])
  }

  classes = hierarchy(declarations.map(line => line[..]))
  expect classes.layout(id(classes, "D70")).parts.size == 3 * 70 + 1
}

test "a class can't be both shared and unshared in one object" {
  expect refusal(() => hierarchy(["A", "B: *A", "C: A", "D: B C"]))
    == "D inherits A both as shared and as unshared: D -> C -> A; D -> B -> A"
}

test "a class can be shared in one object and unshared in another" {
  classes = hierarchy(["A", "B: *A", "C: A"])
  expect parts(classes, "B") == "B@0 A@8" and parts(classes, "C") == "C@0 A@0"
}

test "a chain of shared bases has an offset for each pair of its parts" {
  var declarations: List<Text> = ["C1 | f m1"]
  for n in 2..=40 { declarations.push("C{n}: *C{n - 1} | f m{n}") }

  classes = hierarchy(declarations.map(line => line[..]))
  tables = classes.tables.of(id(classes, "C40"))
  expect tables.size == 40 and tables.all(table => table.slots.size == 2)
  expect tables.sum(table => table.shared_offsets.size) == 40 * 39 / 2
}
