# objectlayout

Object layout for a language with multiple inheritance, as a Stet package. Give it classes with fields, methods and parents, some of them shared (C++'s virtual bases). It gives back offsets, method tables and the address adjustment for each cast and call. It can also build objects in a byte buffer, and cast and call on them by their tables.

Add it with `stet add DIR local/objectlayout`, where DIR is this folder.

```stet
import local/objectlayout { Class, Hierarchy, Parent }

fn main() {
  var classes = Hierarchy.new()
  animal = classes.add(Class { name: "Animal", methods: ["move"] })
  one_animal = Parent { class: animal, is_shared: true }
  mammal = classes.add(Class { name: "Mammal", parents: [one_animal] })
  flyer = classes.add(Class { name: "Flyer", parents: [one_animal], methods: ["move"] })
  bat = classes.add(Class { name: "Bat", parents: [Parent { class: mammal }, Parent { class: flyer }] })

  tables = classes.tables
  var memory = List<u8>()
  object = tables.append(edit memory, bat)
  as_animal = tables.upcast(memory, object, classes.upcast(bat, animal))
  back = tables.cast(memory, as_animal, animal, bat) else panic("it was built as a Bat")
  Console.print("{object} -> {as_animal} -> {back}")  // 0 -> 16 -> 0

  target = tables.dispatch(memory, as_animal, classes.call(animal, "move"))
  owner = classes.layout(classes.method(target.method).class)
  Console.print("{owner.name}.move at {target.at}")  // Flyer.move at 8
}
```
If Mammal overrode `move` too, adding Bat would fail with `Bat inherits competing overrides of move: Bat -> Mammal; Bat -> Flyer`. A `Refusal` also has its reason and paths as data, for your own diagnostics.

demo/main.stet adds fields and prints the tables. Build it with `stet build demo/main.stet -o tmp/demo`.

## The calls
| At compile time, on a `Hierarchy` | Gives |
|-|-|
| `add(class)`, `find(name)` | A class's id. Parents come first. |
| `layout(class)` | Its size and alignment, and the offsets of its fields and parts. A *part* is one copy of a class inside an object. |
| `upcast(from, to)` | An `Upcast`: add the table's `shared_offsets[shared_slot]` if there's such a slot, and then `offset`. |
| `field(class, name)` | A `FieldAccess`: an upcast, and then an offset. |
| `call(class, name)` | A `Call`: an upcast, and then a slot in that part's table, which has the method and the adjustment for its address. |
| `method(id)`, `describe(class)` | A method's class and name, and a readable listing of an object and its tables. |

Those steps work on any object that has such a part, even one whose class is added later, so a compiler can emit them as code.

| At run time, on `hierarchy.tables` | Does |
|-|-|
| `of(class)` | Lists a class's tables. |
| `build(edit memory, at, class)`, `append(edit memory, class)` | Builds an object with zeroed fields. |
| `upcast`, `field`, `dispatch` | Takes the steps above, from a part's address. |
| `cast(memory, at, from, to)` | Casts up, down or across, like `dynamic_cast`. It gives none if the object has no such part. |
| `table_at(memory, at, class)` | Gives a part's table, which says what the whole object is and where it starts. |

An address that isn't a part of the expected class fails with `BadAddress`. But an aligned word that holds a suitable table's number can't be told from an object, even if it's a field, or is left from an object that was partly overwritten.

## The layout
Every part begins with a table pointer, which holds its table's number, little-endian. A class uses the same one as its first unshared parent. Then come the other unshared parents and the fields, in the order declared, and a child fills its parent's tail padding. Shared bases go last. Pointers are 8 bytes, or 4 with `Hierarchy.new(Options { pointer_size: 4 })`.

These are g++'s offsets for classes that each have a virtual method and at least a byte of fields. The tables are in this package's own form. Unlike C++, it refuses a class that inherits the same base both shared and unshared, so a shared base really does appear once.

## Speed
In bench/main.stet, 100,000 classes are laid out in under a second. On a buffer of mixed objects, an upcast takes about 5 ns, a call 7 to 13 ns and a `cast` 16 ns.

A class keeps a record and at most one table for each of its parts. Each table has an offset for every shared base of its part, and a slot for every method name that the part or its primary parents declare. So a class's cost can grow as the square of its parts, and two shapes are expensive:
- Each unshared diamond doubles an object's parts.
- A chain in which each class shares the one before costs the cube of its length. With two methods in each class, 400 classes take 120 MB, and 800 take 800 MB.

Where there are shared bases, `add` also reads every method that their heirs declare, which takes time but no lasting memory. A chain of 1,000 classes that each override the same 1,000 methods of a shared base takes 7 s. A call of `field` or `call` may look at every part of its class, so keep the answers that you need again.

`Options.max_parts` limits the parts of one object, which stops the doubling. It isn't a limit on memory or time. With a `max_parts` of n, one class can still have n tables with n(n - 1)/2 shared offsets among them, at 8 bytes each, and a refusal can name up to n paths of up to n names. If you don't trust the classes, also limit how many there are, how many fields and methods each has, and how long their names are.

## What's proved, and what's tested
These are proved for every Hierarchy, of the calls that return. The claims are in core/proved.stet, and on the functions that they name.
- **A shared base appears once.** If any part's class has a shared parent, the object has exactly one copy of it. Where there would also be an unshared copy, `add` checks for that on every call and refuses the class.
- **A cast to a base and back gives the original address.** That's so from any part of any object that `build` or `append` made, whatever its fields hold, whether it goes to the base by `cast` or by `upcast`, and even if the upcast was compiled before the object's class was added. The one exception is the way back from a shared base that several copies of the class lead to, which is always refused.
- **An ambiguous cast is refused.** `upcast` succeeds just when the base has one copy. If it has several, the refusal has a path to each, and each step of a path is to a declared parent.
- **Nothing overlaps.** Every field has its declared size. Fields and table pointers are aligned, inside their object, and clear of each other.
- `build` and `append` write table pointers and zeros, and leave the buffer's other bytes alone. `build` is refused just when the object wouldn't fit or be aligned, and then writes nothing.
- Whatever the bytes hold, `table_at` only accepts an address that's aligned for a pointer. The table that it returns is for the class that was asked for, and its whole object is inside the buffer. `upcast` and `cast` give a part of the right class in that object, and `field` gives one of its fields, of the right name and size.
- No object has more than `max_parts` parts. Adding a class changes no earlier layout or table, so objects that were already built stay valid. A refused class changes nothing.

Only tested: that a call runs the right override on the right part, that a name means the most derived field or method, that competing overrides and ambiguous names are refused, that a path is the first in declaration order, and that `add` accepts every valid class and gives it all of its unshared parts. The indexes into a table's `shared_offsets` and `slots` are checked at run time, and that no bytes make those checks fail is only tested.
- Every cast, call and field is compared with a plain model (tests/model.tests), on random hierarchies and on every choice of shared and unshared parents among four classes.
- About 17,000 sizes, offsets, casts and calls are compared with g++, and so are the classes refused for competing overrides. That's skipped where there's no g++.
- Damaged buffers and very large hierarchies have tests of their own.
