// A short way to write hierarchies in tests. Each class is "Name: parents | members". A shared
// parent is "*Name", a field is "name=size" and is aligned to its size, and any other member is a
// method.

import objectlayout { Class, ClassId, Field, Hierarchy, MethodId, Options, Parent, Target }

pub fn hierarchy(declarations: [Str], options: Options = Options {}) -> Hierarchy {
  var classes = Hierarchy.new(options)
  for declaration in declarations { _ = classes.add(parse(classes, declaration)) }
  classes
}

pub fn bats() -> Hierarchy {
  hierarchy([
    "Animal | age=8 move",
    "Mammal: *Animal | fur=8",
    "Flyer: *Animal | span=8 move",
    "Bat: Mammal Flyer | pitch=8 move",
  ])
}

pub fn streams() -> Hierarchy {
  declarations = [
    "Log | write",
    "Base",
    "Tag",
    "Stream: Base *Log | write",
    "Pipe: Tag *Stream",
    "File: *Log *Stream | write",
  ]
  hierarchy(declarations, Options { pointer_size: 4 })
}

pub fn robots() -> Hierarchy {
  hierarchy(["Hub", "Arm: *Hub", "Left: Arm", "Right: Arm", "Robot: Left Right"])
}

pub fn labels(options: Options = Options {}) -> Hierarchy {
  hierarchy(["Shape | x=8 y=8 draw", "Named | name=8 show", "Label: Shape Named | text=8"], options)
}

pub fn parse(classes: Hierarchy, declaration: Str) -> Class {
  (head, members) = declaration.cut('|')
  (name, parents) = head.cut(':')
  var class = Class { name: name.trim() }
  for word in (parents else "").words() {
    parent = id(classes, word.trim_prefix("*"))
    class.parents.push(Parent { class: parent, is_shared: word.starts_with("*") })
  }

  for word in (members else "").words() {
    (member, digits) = word.cut('=')
    match digits?.to_int() {
      some(size) => class.fields.push(Field { name: member, size, align: size })
      none => class.methods.push(member)
    }
  }

  class
}

pub fn id(classes: Hierarchy, name: Str) -> ClassId {
  classes.find(name) else panic("the test declared this class")
}

// Lists an object's parts, as in "D@0 B@0 C@16".
pub fn parts(classes: Hierarchy, name: Str) -> Text {
  layout = classes.layout(id(classes, name))
  layout.parts.map(part => "{classes.layout(part.class).name}@{part.offset}").join(" ")
}

// Names a method, as in "Flyer.move".
pub fn method_name(classes: Hierarchy, method_id: MethodId) -> Text {
  method = classes.method(method_id)
  "{classes.layout(method.class).name}.{method.name}"
}

// Says what a call runs, and on which address, as in "Flyer.move@16".
pub fn target_name(classes: Hierarchy, target: Target) -> Text {
  "{method_name(classes, target.method)}@{target.at}"
}

// Returns the message that an action is refused with.
pub fn refusal<T, E: Shown>(action: fn() -> T fails E) -> Text {
  _ = action() catch e { return "{e}" }
  "not refused"
}
