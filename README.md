# objectlayout

This is a Stet package for a compiler writer who is adding multiple inheritance to a language. You give it classes with fields, methods and parents. It decides where everything sits inside an object, and gives back the offsets, the method tables and the address adjustment for each cast and call. It can also build objects in a byte buffer, and cast and call on them by their tables.

These words are used throughout:
- A class's *bases* are its parents, their parents and so on, and it is their *heir*.
- A *part* is one copy of a class inside an object. An object has a part for its own class, and parts for its bases. A base that it inherits by two paths normally has two.
- A *shared base* has only one part, however many paths lead to it, like a virtual base in C++. A class asks for that by marking a parent as shared.
- Every part begins with a *table pointer*. Its table says what the whole object is, where the part's shared bases are and which methods to run. An *address* is an offset into the buffer.

## A first program
In an empty folder, create a program and add this package to it. DIR is the folder that has this README.

```sh
stet new . tool empty
stet add DIR local/objectlayout
```
Replace src/main.stet with the code below. A Bat is a Mammal and a Flyer, and those two share one Animal. The program builds a Bat, casts it to its Animal and back, and calls `move` on that Animal.

```stet
import local/objectlayout { Class, Hierarchy, Parent }

fn main() {
  var classes = Hierarchy.new()
  animal = classes.add(Class { name: "Animal", methods: ["move"] })
  one_animal = Parent { class: animal, is_shared: true }
  mammal = classes.add(Class { name: "Mammal", parents: [one_animal] })
  flyer = classes.add(Class { name: "Flyer", parents: [one_animal], methods: ["move"] })
  bat = classes.add(Class { name: "Bat", parents: [Parent { class: mammal }, Parent { class: flyer }] })

  tables = classes.tables
  var memory = List<u8>()
  object = tables.append(edit memory, bat)
  as_animal = tables.upcast(memory, object, classes.upcast(bat, animal))
  back = tables.cast(memory, as_animal, animal, bat) else panic("it was built as a Bat")
  Console.print("{object} -> {as_animal} -> {back}")

  target = tables.dispatch(memory, as_animal, classes.call(animal, "move"))
  owner = classes.layout(classes.method(target.method).class)
  Console.print("{owner.name}.move at {target.at}")
}
```
Then `stet run` prints:

```text
0 -> 16 -> 0
Flyer.move at 8
```
If Mammal overrode `move` too, adding Bat would fail with `Bat inherits competing overrides of move: Bat -> Mammal; Bat -> Flyer`. A `Refusal` also has its reason and paths as data, for your own diagnostics.

For a longer example, which adds fields and prints the tables, run `stet run demo/main.stet` in DIR.

## The calls
| At compile time, on a `Hierarchy` | Gives |
|-|-|
| `add(class)`, `find(name)` | A class's id. Parents come first. |
| `layout(class)` | Its size and alignment, and the offsets of its fields and parts. |
| `upcast(from, to)` | An `Upcast`: add the table's `shared_offsets[shared_slot]` if there's such a slot, and then `offset`. |
| `downcast(from, to)` | A `Downcast`, from a base to its heir: subtract `offset`. |
| `field(class, name)` | A `FieldAccess`: an upcast, and then an offset. |
| `call(class, name)` | A `Call`: an upcast, and then a slot in that part's table, which has the method and the adjustment for its address. |
| `method(id)`, `describe(class)` | A method's class and name, and a readable listing of an object and its tables. |
| `add_steps(class)`, `describe_steps(class)` | The steps that construct a class one part at a time (see below), and then a readable listing of them. |

An Upcast, Downcast, FieldAccess or Call works on any object that has such a part, even one whose class is added later, so a compiler can emit it as code.

| At run time, on `hierarchy.tables` | Does |
|-|-|
| `of(class)` | Lists a class's tables. |
| `build(edit memory, at, class)`, `append(edit memory, class)` | Builds an object with zeroed fields. |
| `upcast`, `field`, `dispatch` | Follows an Upcast, FieldAccess or Call from a part's address. |
| `downcast(memory, at, downcast)` | Follows a Downcast, and checks that the part belongs to such an heir. |
| `cast(memory, at, from, to)` | Casts up, down or across, like `dynamic_cast`. It gives none if the object has no such part. |
| `table_at(memory, at, class)` | Gives a part's table, which says what the whole object is and where it starts. |
| `steps(class)`, `numbered(number)` | Lists a class's construction steps, and gives a table by its number, or none if no table has it. |
| `begin(edit memory, at, class)` | Zeroes an object, and puts it at step 0. |
| `move_forward(edit memory, at, class, step)`, `move_back(…)` | Moves an object from the step that it's at. Back from step 0 ends it, and leaves its table pointers zero. |
| `finished_object(memory, at, class)` | Gives the class and address of the finished object that a part is in, to destroy it. |

An address that isn't a part of the expected class fails with `BadAddress`, even if that class was added after you took the `tables`. A word that holds 2^30 or less is never taken for a part, so a wrong offset that lands on a field with a small number is caught.

Beyond that, casts trust the bytes. They check the one pointer that they're given, and not the object's others. So an aligned word that holds a suitable table's number passes, even if it's a field, or is left from an object that was partly overwritten.

**An assignment has to copy field by field.** Copying all of a base's bytes over a part replaces its table pointer too. Say that Label has the parents Shape and Named. If you copy a whole Shape over a Label's Shape, that part passes for a lone Shape, while the Named still takes the object for a Label.

## A downcast, or the general cast?
Use a downcast, like `static_cast`, when you already know the heir's class, as in a visitor or a list that holds only one kind. Add these lines to the end of the first program's `main`:

```stet
  to_bat = classes.downcast(flyer, bat)
  as_flyer = tables.upcast(memory, object, classes.upcast(bat, flyer))
  Console.print("{as_flyer} - {to_bat.offset} = {tables.downcast(memory, as_flyer, to_bat)}")
```
They print:

```text
8 - 8 = 0
```
Emitted code may just subtract. `tables.downcast` checks too, in a time that doesn't depend on the object's parts. It fails with `BadAddress` where an upcast from the base would, and if the part doesn't belong to an heir of that class, even if the object has one elsewhere. In an object that's still being constructed, the heir has to be live, as the next section explains.

Use `cast`, which searches the object's parts:
- To find out whether the object has such a part, or to go across to it.
- From a shared base of the heir, or from a base inside one, as from Animal to Mammal. That distance differs from one kind of object to another, so `downcast` refuses it as `through_shared_base`, and names the path.
- From a base that the heir has several copies of. `downcast` is refused wherever the opposite upcast is, with the same reason and paths.

## Constructors and destructors
A base's constructor mustn't call a child's override before the child's fields are set. So a class has a *step* for each part, with tables of its own. Shared bases come first, and every part comes after those that it inherits from. These lines construct a second Bat one step at a time, and then destroy it. Add them to the end of the first program's `main` too:

```stet
  classes.add_steps(bat)
  with_steps = classes.tables
  move = classes.call(animal, "move")
  var buffer = List.filled(classes.layout(bat).size, u8(0))

  with_steps.begin(edit buffer, 0, bat)
  for n, step in with_steps.steps(bat) {
    if n > 0 { with_steps.move_forward(edit buffer, 0, bat, n - 1) }

    // Run the constructor of step.class on step.offset here. If it fails, move back from step n,
    // and then destroy the earlier steps as below.
    method = classes.method(with_steps.dispatch(buffer, 16, move).method)
    name = classes.layout(step.class).name
    Console.print("{name} at {step.offset}: {classes.layout(method.class).name}.move")
  }

  // Destroy it through its Animal, which is at 16.
  whole = with_steps.finished_object(buffer, 16, animal)
  for n, step in reverse with_steps.steps(whole.class) {
    // Run the destructor of step.class on whole.at + step.offset here.
    Console.print("destroying {classes.layout(step.class).name}")
    with_steps.move_back(edit buffer, whole.at, whole.class, n)
  }
```
They print:

```text
Animal at 16: Animal.move
Mammal at 0: Animal.move
Flyer at 8: Flyer.move
Bat at 0: Flyer.move
destroying Bat
destroying Flyer
destroying Mammal
destroying Animal
```
At a step, that step's part and those that it inherits from are *live*. They answer calls, casts and field accesses as a whole object of that part's class would, but at their real addresses. Any other part is a bad address, even if it's finished. The object is *half-built* until the last step, which is the *finished* object. So one from `build` or `append` is destroyed in the same way.

A `Step` has its part's class and offset, and the offset and table number of each pointer that live parts use. The other pointers hold zero. Before the last step, a table's `is_half_built()` is true, which is the top bit of its number. Its `object` and `offset` are then those of the step's part, and the offset is negative in a shared base that lies before that part.

`begin` is refused just when `build` would be. A move fails with `BadAddress`, and changes nothing, if the object isn't at the step that you say or isn't wholly inside the buffer, or if it's forward from the last step. `finished_object` refuses a half-built or ended object likewise. Call `add_steps` before you take `classes.tables`, for each class that you'll begin or destroy: using steps that weren't made panics.

## One Hierarchy for a whole program
Use one Hierarchy for all the code that can see an object, and not one for each source file. A pointer holds only a table's number, and numbers are given out in the order that classes are added and that steps are asked for. The bytes can't say which set of tables wrote them, so another set may read them as a different class, and no check can notice.

Even two copies of one Hierarchy can disagree. Say that Label has the parents Shape and Named, and Badge has Named and Shape. If one copy is asked for Label's steps first and the other for Badge's, 0x80000000 is a Shape's table in the first and a Named's in the second. When the first begins a Label, the second takes its Shape for a Named, and runs Named's methods on it.

It's safe to take `tables` from the one Hierarchy at different times. Older ones refuse a pointer to a newer table as a bad address.

## The layout
A table pointer holds its table's number, little-endian. A class uses the same one as its first unshared parent. Then come the other unshared parents and the fields, in the order declared, and a child fills its parent's tail padding. Shared bases go last. Pointers are 8 bytes, or 4 with `Hierarchy.new(Options { pointer_size: 4 })`.

Finished objects' tables are numbered from 0x40000001 to 0x7FFFFFFF, in the order that their classes are added, and then by offset. Half-built ones are numbered from 0x80000000, in the order that their steps are asked for. Listings show both in hexadecimal.

These are g++'s offsets for classes that each have a virtual method and at least a byte of fields. The tables are in this package's own form. Unlike C++, it refuses a class that inherits the same base both shared and unshared, and names the paths, so a shared base really does appear once.

## Speed
For ordinary classes, there's little to plan for. bench/main.stet lays out 100,000 in under a second, and a cast, a call or a move takes some tens of nanoseconds at most. Two things are worth doing:
- Keep the answers of `field` and `call`, since each may look at every part of its class.
- Ask for steps only for the classes that the program constructs or destroys. They take no memory until then, and afterward about as much as the tables of all the class's parts' classes together.

Three shapes of hierarchy are expensive:
- Each unshared diamond doubles an object's parts. With 18, the steps take 4 s and 2.5 GB.
- A chain in which each class shares the one before takes cubic time and memory. With 800 classes, that's 800 MB.
- A deep chain over many shared bases, such as one in which each class adds a shared interface, takes cubic time. Adding 1,000 such classes takes a second or two, and twice as many take eight times as long.

`Options.max_parts` is the only limit that you can set. It limits the parts of one object, which stops the doubling, but it doesn't limit memory or time, since a class's tables and a refusal's paths can grow as the square of its parts. If you don't trust the classes, also limit how many there are, how many fields and methods each has, and how long their names are.

Check an untrusted class's `layout(class).size` against a limit of your own before you `append` an object of it, or make a buffer for one. A class whose one field has a size or an alignment of 2^50 is accepted, and appending it ends the program for lack of memory. With its padding, `append` adds less than twice that size.

## What's proved, and what's tested
A proof covers every Hierarchy, whichever classes it has. SPEC.md's rules come first:
- **A shared base appears exactly once.** It's proved that if any class in an object has a shared parent, the object has exactly one copy of it. `add` checks every class for an unshared copy as well, and refuses one that has it.
- **A cast to a base and back gives the original address.** That's proved from any part of an object that `build` or `append` made, with one exception. If the base is shared, or inside a shared base, and the object has several copies of the class that you started from, the way back is refused.
- **An ambiguous cast is refused, with its paths named.** It's proved that an upcast compiles just when the class has one copy of the base, and that if it has several, the refusal has a path to each.
- **Competing overrides are refused, with their paths named.** That's only tested.

These are proved too:
- Fields and table pointers are aligned, inside their object and clear of each other, and no object has more than `max_parts` parts.
- Adding a class or its steps changes no earlier layout, table or step. A refused class, `build`, `begin` or move changes nothing.
- A new object is its table pointers and zeros. Building or moving one changes no byte outside it, and a move changes no field.
- A downcast undoes its upcast, and never goes across. It compiles just when that upcast does and doesn't go through a shared base.
- Every part has exactly one step, after those of its bases. At a step, casts and field accesses reach only live parts, and casts answer as in a whole object of the step's class. `finished_object` refuses a half-built or ended object.
- Whatever the bytes hold, a word of 2^30 or less never passes for a part, and a cast or a field access that succeeds stays inside the buffer.
- Whatever the bytes hold, and however old the tables are, no cast or field access panics, and nor does `table_at`, `finished_object` or `numbered`.

The proofs have three limits:
- Most say what a call answers, and not that it never panics. Only the last item above rules out panics.
- They cover an Upcast, Downcast or FieldAccess that was compiled before the object's class was added, but only the rule against panics covers one that names a class that's newer than the `tables` you use.
- They don't cover method calls, except that `dispatch` refuses a small number.

These are only tested:
- A call runs the right override, on the right part. That part is live, and is inside the buffer whatever the bytes hold.
- A name means the most derived field or method, and an ambiguous one is refused.
- `add` accepts every valid class, and gives it all of its unshared parts.
- The steps are in the exact order that NOTES.md gives, and a move is refused if you name the wrong step.
- Each path in a refusal is the first in declaration order, and a downcast through a shared base names the right one.
- Old tables answer as fresh ones do, apart from refusing pointers to newer tables.
- A downcast's time doesn't grow with the object.
- Damaged bytes never make a call or a move panic, and old tables never make a call panic.

## Where things are
objectlayout.stet names the public types, and the code is in core/. SPEC.md is the owner's brief, and NOTES.md has the rules that must always hold, and some finer points.

| In core/ | What it has |
|-|-|
| hierarchy.stet | The compile-time calls. Start reading here. |
| layout.stet, lookup.stet, method.stet, table.stet, overrides.stet | The code that places parts and fields, looks up bases and names, and makes the tables. |
| order.stet, steps.stet, half_built.stet | The code that makes the steps and their tables. |
| runtime.stet | The store of tables, and how they're numbered. |
| build.stet, addresses.stet, follow.stet, cast.stet, moves.stet | The run-time calls. |
| proved.stet, proved_downcasts.stet, proved_steps.stet | The claims that span several calls. The others are on the functions and types that they're about. |
| shape.stet, terms.stet, proofs/ | Most of the terms that the claims use, and the lemmas that prove them. |

`stet prove` proves the claims. The proofs/ folder at the top only saves its long searches.

tests/ has the ordinary tests, which `stet test` runs. Besides worked cases, they try damaged buffers and old tables, and compare every cast, call and field at every step with a plain model, tests/model.tests. They do that on random hierarchies, and on every choice of parents among four classes.

test/ has two slower programs, which only run with `stet test --scripts`. large.stet checks very large hierarchies. against_cpp.stet compares about 21,000 answers with g++, and is skipped where there's no g++.
