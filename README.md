# objectlayout

Object layout for a language with multiple inheritance, as a Stet package. Give it classes with fields, methods and parents, some of them shared (C++'s virtual bases). It gives back offsets, method tables and the address adjustment for each cast and call. It can also build objects in a byte buffer, all at once or one part at a time, and cast and call on them by their tables.

Add it with `stet add DIR local/objectlayout`, where DIR is this folder.

```stet
import local/objectlayout { Class, Hierarchy, Parent }

fn main() {
  var classes = Hierarchy.new()
  animal = classes.add(Class { name: "Animal", methods: ["move"] })
  one_animal = Parent { class: animal, is_shared: true }
  mammal = classes.add(Class { name: "Mammal", parents: [one_animal] })
  flyer = classes.add(Class { name: "Flyer", parents: [one_animal], methods: ["move"] })
  bat = classes.add(Class { name: "Bat", parents: [Parent { class: mammal }, Parent { class: flyer }] })

  tables = classes.tables
  var memory = List<u8>()
  object = tables.append(edit memory, bat)
  as_animal = tables.upcast(memory, object, classes.upcast(bat, animal))
  back = tables.cast(memory, as_animal, animal, bat) else panic("it was built as a Bat")
  Console.print("{object} -> {as_animal} -> {back}")  // 0 -> 16 -> 0

  target = tables.dispatch(memory, as_animal, classes.call(animal, "move"))
  owner = classes.layout(classes.method(target.method).class)
  Console.print("{owner.name}.move at {target.at}")  // Flyer.move at 8
}
```
If Mammal overrode `move` too, adding Bat would fail with `Bat inherits competing overrides of move: Bat -> Mammal; Bat -> Flyer`. A `Refusal` also has its reason and paths as data, for your own diagnostics.

demo/main.stet adds fields and prints the tables. Build it with `stet build demo/main.stet -o tmp/demo`.

## The calls
| At compile time, on a `Hierarchy` | Gives |
|-|-|
| `add(class)`, `find(name)` | A class's id. Parents come first. |
| `layout(class)` | Its size and alignment, and the offsets of its fields and parts. A *part* is one copy of a class inside an object. |
| `upcast(from, to)` | An `Upcast`: add the table's `shared_offsets[shared_slot]` if there's such a slot, and then `offset`. |
| `downcast(from, to)` | A `Downcast`, from a base to its heir: subtract `offset`. |
| `field(class, name)` | A `FieldAccess`: an upcast, and then an offset. |
| `call(class, name)` | A `Call`: an upcast, and then a slot in that part's table, which has the method and the adjustment for its address. |
| `method(id)`, `describe(class)` | A method's class and name, and a readable listing of an object and its tables. |
| `add_steps(class)`, `describe_steps(class)` | Makes a class's construction steps, and then a readable listing of them. |

An Upcast, Downcast, FieldAccess or Call works on any object that has such a part, even one whose class is added later, so a compiler can emit it as code.

| At run time, on `hierarchy.tables` | Does |
|-|-|
| `of(class)` | Lists a class's tables. |
| `build(edit memory, at, class)`, `append(edit memory, class)` | Builds an object with zeroed fields. |
| `upcast`, `field`, `dispatch` | Follows an Upcast, FieldAccess or Call from a part's address. |
| `downcast(memory, at, downcast)` | Follows a Downcast, and checks that the part belongs to such an heir. |
| `cast(memory, at, from, to)` | Casts up, down or across, like `dynamic_cast`. It gives none if the object has no such part. |
| `table_at(memory, at, class)` | Gives a part's table, which says what the whole object is and where it starts. |
| `steps(class)`, `numbered(number)` | Lists a class's construction steps, and gives a table by its number, or none if no table has it. |
| `begin(edit memory, at, class)` | Zeroes an object, and puts it at step 0. |
| `move_forward(edit memory, at, class, step)`, `move_back(…)` | Moves an object from the step that it's at. Back from step 0 ends it. |
| `finished_object(memory, at, class)` | Gives the class and address of the finished object that a part is in, to destroy it. |

An address that isn't a part of the expected class fails with `BadAddress`, even if that class was added after you took the `tables`. A word that holds 2^30 or less is never taken for a part, so a wrong offset that lands on a field with a small number is caught. But an aligned word that holds a suitable table's number still passes, even if it's a field, or is left from an object that was partly overwritten.

## A downcast, or the general cast?
Use a downcast, like `static_cast`, when you already know the heir's class, as in a visitor or a list that holds only one kind. With the classes above:

```stet
to_bat = classes.downcast(flyer, bat)
Console.print("subtract {to_bat.offset}")  // subtract 8
Console.print("{tables.downcast(memory, 8, to_bat)}")  // 0
```
Emitted code may just subtract. `tables.downcast` checks too, in a time that doesn't depend on the object's parts. It fails with `BadAddress` where an upcast from the base would, and if the part doesn't belong to an heir of that class, even if the object has one elsewhere. In a half-built object, the heir has to be live.

Use `cast`, which searches the object's parts:
- To find out whether the object has such a part, or to go across to it.
- From a shared base of the heir, or from a base inside one, as from Animal to Mammal. That distance differs from one kind of object to another, so `downcast` refuses it as `through_shared_base`, and names the path.
- From a base that the heir has several copies of. `downcast` is refused wherever the opposite upcast is, with the same reason and paths.

## Constructors and destructors
A base's constructor mustn't call a child's override before the child's fields are set. So a class has a *step* for each part, with tables of its own. Shared bases come first, and every part comes after those that it inherits from. With the four classes above:

```stet
classes.add_steps(bat)
tables = classes.tables
steps = tables.steps(bat)
move = classes.call(animal, "move")
var memory = List.filled(classes.layout(bat).size, u8(0))

tables.begin(edit memory, 0, bat)
for n, step in steps {
  if n > 0 { tables.move_forward(edit memory, 0, bat, n - 1) }

  // Run the constructor of step.class on step.offset here. If it fails, move back from step n,
  // and then destroy the earlier steps as below.
  target = tables.dispatch(memory, 16, move)
  owner = classes.layout(classes.method(target.method).class)
  Console.print("{classes.layout(step.class).name} at {step.offset}: {owner.name}.move")
}

// Destroy it through its Animal, which is at 16.
object = tables.finished_object(memory, 16, animal)
for n, step in reverse tables.steps(object.class) {
  // Run the destructor of step.class on object.at + step.offset here.
  Console.print("destroying {classes.layout(step.class).name}")
  tables.move_back(edit memory, object.at, object.class, n)
}
```
The first loop prints this, and the second destroys the Bat, the Flyer, the Mammal and the Animal:
```text
Animal at 16: Animal.move
Mammal at 0: Animal.move
Flyer at 8: Flyer.move
Bat at 0: Flyer.move
```
At a step, that step's part and those that it inherits from are *live*. They answer calls, casts and field accesses as a whole object of that part's class would, but at their real addresses. Any other part is a bad address, even if it's finished. The last step is the finished object, so one from `build` or `append` is destroyed in the same way.

A `Step` has its part's class and offset, and the offset and table number of each pointer that live parts use. The other pointers hold zero. Before the last step, a table's `is_half_built()` is true, which is the top bit of its number. Its `object` and `offset` are then those of the step's part, and the offset is negative in a shared base that lies before that part.

A move fails with `BadAddress`, and changes nothing, if the object isn't at the step that you say or isn't wholly inside the buffer, or if it's forward from the last step. `finished_object` refuses a half-built or ended object likewise. Call `add_steps` before you take `classes.tables`, for each class that you'll begin or destroy: using steps that weren't made panics.

## One Hierarchy for a whole program
Use one Hierarchy for all the code that can see an object, and not one for each source file. A pointer holds only a table's number, and numbers are given out in the order that classes are added and that steps are asked for. The bytes can't say which set of tables wrote them, so another set may read them as a different class, and no check can notice.

Even two copies of one Hierarchy can disagree. Say that Label has the parents Shape and Named, and Badge has Named and Shape. If one copy is asked for Label's steps first and the other for Badge's, 0x80000000 is a Shape's table in the first and a Named's in the second. When the first begins a Label, the second takes its Shape for a Named, and runs Named's methods on it.

It's safe to take `tables` from the one Hierarchy at different times. Older ones refuse a pointer to a newer table as a bad address.

## The layout
Every part begins with a table pointer, which holds its table's number, little-endian. A class uses the same one as its first unshared parent. Then come the other unshared parents and the fields, in the order declared, and a child fills its parent's tail padding. Shared bases go last. Pointers are 8 bytes, or 4 with `Hierarchy.new(Options { pointer_size: 4 })`.

Finished objects' tables are numbered from 0x40000001 to 0x7FFFFFFF, in the order that their classes are added, and then by offset. Half-built ones are numbered from 0x80000000, in the order that their steps are asked for. Listings show both in hexadecimal.

These are g++'s offsets for classes that each have a virtual method and at least a byte of fields. The tables are in this package's own form. Unlike C++, it refuses a class that inherits the same base both shared and unshared, so a shared base really does appear once.

## Speed
In bench/main.stet, 100,000 classes are laid out in under a second. On a buffer of mixed objects, an upcast takes about 6 ns, a call 7 to 13 ns and a `cast` 16 ns. A checked downcast takes about 8 ns, whether the heir has 2 parents or 100,000.

A class keeps a record and at most one table for each of its parts. Each table has an offset for every shared base of its part, and a slot for every method name that the part or its primary parents declare. So a class's cost can grow as the square of its parts, and two shapes are expensive:
- Each unshared diamond doubles an object's parts.
- A chain in which each class shares the one before costs the cube of its length. With two methods in each class, 400 classes take 120 MB, and 800 take 800 MB.

Where there are shared bases, `add` also reads every method that their heirs declare, which takes time but no lasting memory. A chain of 1,000 classes that each override the same 1,000 methods of a shared base takes 7 s. A call of `field` or `call` may look at every part of its class, so keep the answers that you need again.

Steps take no memory until `add_steps` makes them, and then they're kept. Each has a copy of all the tables of its part's class, so a class's steps cost about as much as the tables of all its parts' classes together, with a repeated class counted each time. That's 60 ms for a class with 100,000 parents, 140 ms for the end of a chain of 3,000, and 170 ms for 14 unshared diamonds. With 18, which make a million parts, it's 4 s, and the program takes 2.5 GB. It's paid again for each class that's asked for, so ask only for those that the program constructs or destroys, and ask its one Hierarchy for them all.

A move reads and writes just the pointers of the parts that are live at either of its two steps. It takes about 20 ns in a small object, and averages 50 ns in the one with 100,000 parents. `begin` also zeroes the object, and `finished_object` reads all of its pointers.

`Options.max_parts` limits the parts of one object, which stops the doubling. It isn't a limit on memory or time. With a `max_parts` of n, one class can still have n tables with n(n - 1)/2 shared offsets among them, at 8 bytes each, and a refusal can name up to n paths of up to n names. If you don't trust the classes, also limit how many there are, how many fields and methods each has, and how long their names are.

Check an untrusted class's `layout(class).size` against a limit of your own before you `append` an object of it, or make a buffer for one. A class with one field of size 2^50, or of size 0 and alignment 2^50, is accepted, and appending it ends the program for lack of memory. The size is never less than the alignment, so that one check covers both: with its padding, `append` adds less than twice the size.

## What's proved, and what's tested
The rules below are proved for every Hierarchy. Their claims are in core/proved.stet, core/proved_downcasts.stet and core/proved_steps.stet, and on the functions that the rules are about. The proofs have three limits:
- Most say what a call answers, and not that it never panics. Those that rule out panics say so.
- They cover an Upcast, Downcast or FieldAccess that was compiled before the object's class was added, but only the rule against panics covers one that names a class that's newer than the `tables` you use.
- They don't cover method calls, except that `dispatch` refuses a small number. The rest of `call` and `dispatch` is only tested.

Layouts:
- **A shared base appears once.** If any class in an object has a shared parent, the object has exactly one copy of that parent. `add` checks every class for an unshared copy as well, and refuses one that has it.
- **Nothing overlaps.** Every field has its declared size. Fields and table pointers are aligned, inside their object, and clear of each other.
- No object has more than `max_parts` parts.
- Adding a class changes no earlier layout, table or step, so objects that were already built stay valid. A refused class changes nothing.
- `build` and `append` write table pointers and zeros, and leave the buffer's other bytes alone. `build` is refused just when the object wouldn't fit or be aligned, and then writes nothing.

Casts, from any part of an object that `build` or `append` made, whatever its fields hold:
- **A cast to a base and back gives the original address,** whether it goes to the base by `cast` or by `upcast`. There's one exception. If the base is shared, or inside a shared base, and the object has several copies of the class that you started from, the way back is refused.
- **An ambiguous cast is refused.** An upcast compiles just when the class has one copy of the base. If it has several, the refusal has a path to each, which follows the declared parents.
- **A downcast undoes its upcast, and never goes across.** It gives the heir that the part belongs to, and is a bad address if there's none. At compile time it's refused just when the opposite upcast is, with the same refusal, or when that goes through a shared base. Otherwise it has that upcast's offset.
- Asking for a downcast or following one changes nothing, since both calls only read their arguments.

Whatever the bytes hold:
- **No cast or field access panics,** however old the tables are. That's `upcast`, `downcast`, `cast` and `field`, and also `table_at` and `finished_object`.
- **A small number never passes for a part.** No cast, call or field access accepts an address whose word holds 2^30 or less, and nor does `table_at` or `finished_object`. No move accepts such a word as a pointer of the step that it starts from.
- `table_at` accepts only an address that's aligned for a pointer, and gives only a table for the class that you asked for. The whole object that the table describes is inside the buffer, even if it's half-built. That doesn't mean that an object was ever built there.
- `upcast` and `cast` give a part of the right class in that object, and `field` gives one of its fields, of the right name and size.
- A downcast fails wherever `table_at` does, and in the same way. The heir that it gives is inside the buffer.
- `numbered` never panics. It gives the table that has the number, and none just when no table does.

Constructors and destructors:
- **Every part has exactly one step,** after those of all the parts that it inherits from. The last step is the finished object.
- **Only live parts are reached.** At a step, a part's address is accepted just if the part is live, and upcasts, downcasts, casts and field accesses lead only to live parts. Each kind of cast answers or fails as it would in a whole object of the step's class, but with the real addresses.
- **A move changes no field, and no byte outside the object.** It takes an object from its step to the next or the one before. Moving back from the first leaves every table pointer zero.
- A move is accepted only if the object is inside the buffer, and the pointers of the step that you name hold that step's tables. A refused move changes nothing.
- `begin` is refused just when `build` is. Otherwise it leaves only zeros and the first step's pointers in the object.
- `finished_object` finds a finished object from any of its parts, and refuses every part of a half-built or ended one.
- `add_steps` changes no layout, table or earlier step, and a second call changes nothing.

These are only tested:
- A call runs the right override, on the right part. That part is live, and is inside the buffer whatever the bytes hold.
- A name means the most derived field or method. Competing overrides and ambiguous names are refused.
- `add` accepts every valid class, and gives it all of its unshared parts.
- The steps are in the exact order that NOTES.md gives, and a move is refused if you name the wrong step.
- Each path in a refusal is the first in declaration order, and a downcast through a shared base names the right one.
- Old tables answer as fresh ones do, apart from refusing pointers to newer tables. So a newer class is a bad address.
- A downcast's time doesn't grow with the object.
- Damaged bytes never make a call or a move panic, and old tables never make a call panic.

The tests work like this:
- Every cast, downcast, call and field is compared with a plain model (tests/model.tests), on random hierarchies and on every choice of shared and unshared parents among four classes. That's done at every step too, and the model has its own order of steps.
- About 21,000 sizes, offsets, casts, downcasts and calls on finished objects are compared with g++, and so are the classes refused for competing overrides. That's skipped where there's no g++.
- Damaged buffers, old tables and very large hierarchies have tests of their own.
