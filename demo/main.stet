// A bat is a mammal and a flyer, and both of those are animals.

import objectlayout { Class, Field, Hierarchy, Parent }

fn main() {
  // At compile time, add each class after its parents.
  var classes = Hierarchy.new()
  animal = classes.add(Class {
    name: "Animal",
    fields: [Field { name: "age", size: 4, align: 4 }],
    methods: ["move", "eat"],
  })

  one_animal = Parent { class: animal, is_shared: true }
  mammal = classes.add(Class { name: "Mammal", parents: [one_animal], methods: ["move"] })
  flyer = classes.add(Class {
    name: "Flyer",
    parents: [one_animal],
    fields: [Field { name: "wingspan", size: 2, align: 2 }],
    methods: ["move", "eat"],
  })

  // Both parents override move, so a Bat has to have its own.
  parents: List<Parent> = [Parent { class: mammal }, Parent { class: flyer }]
  _ = classes.add(Class { name: "Bat", parents }) catch e { Console.print("refused: {e}") }
  bat = classes.add(Class { name: "Bat", parents, methods: ["move"] })
  Console.print(classes.describe(bat))

  // These are worked out once, and then work on any object that has such a part.
  bat_to_mammal = classes.upcast(bat, mammal)
  mammal_age = classes.field(mammal, "age")
  mammal_eat = classes.call(mammal, "eat")

  // At run time, there are only the tables and the bytes.
  tables = classes.tables
  var memory = List<u8>()
  object = tables.append(edit memory, bat)
  as_mammal = tables.upcast(memory, object, bat_to_mammal)
  memory.store_le32(tables.field(memory, as_mammal, mammal_age), 7)

  target = tables.dispatch(memory, as_mammal, mammal_eat)
  owner = classes.layout(classes.method(target.method).class).name
  Console.print("eat on the Mammal at {as_mammal} runs {owner}.eat on the part at {target.at}")

  if tables.cast(memory, as_mammal, mammal, flyer) is some(as_flyer) {
    age = memory.load_le32(tables.field(memory, as_flyer, classes.field(flyer, "age")))
    Console.print("it's also the Flyer at {as_flyer}, whose age is {age}")
  }
}
