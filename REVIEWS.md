# Reviews

## 2027-01-07, at de700cf
One small bug, which is a panic. I found no wrong offset, cast or call on a sound object.

### What I tried
- README.md's three examples, from a program that adds the package. They print what it says.
- 3,700 random classes against g++'s constructors and destructors: the order of the steps, and each upcast and call at each step, some 230,000 answers. They agree, except that g++ 12 refuses 136 calls as ambiguous. In the case that I reduced, one override hides two others, and g++ accepts it once the parents are reordered. A separate model of C++'s lookup rule agrees with the package on every call.
- The sizes, alignments and field offsets of 7,400 classes with 4-byte pointers, against `g++ -m32`. They agree.
- Field sizes and alignments around both size limits, the largest and smallest Int as a size, an alignment, an address and a step, and empty or odd names. None panics.
- A class with 200,000 fields and as many methods, one with 100,000 parents, and 100,000 rounds of adding, building and calling in turn. Each takes under a second.
- Tables that were taken before later classes were added, and the gaps that README.md and NOTES.md name.

### Bug: a downcast between two classes that are newer than the tables panics
```stet
var classes = Hierarchy.new(), memory = List<u8>()
shape = classes.add(Class { name: "Shape" })
tables = classes.tables
_ = tables.append(edit memory, shape)
label = classes.add(Class { name: "Label", parents: [Parent { class: shape }] })
button = classes.add(Class { name: "Button", parents: [Parent { class: label }] })
_ = tables.downcast(memory, 0, classes.downcast(label, button))
```
- **The right answer** is a `BadAddress`. NOTES.md says that a downcast to a class that's added after the tables were taken is a bad address, and README.md says so of any address that isn't a part of the expected class. The downcast from Shape to Button does fail that way, and so does this one on fresh tables.
- **The program** stops with "The index is out of range".
- So do the downcast from Label to Label, and `tables.upcast` and `tables.cast` from Label to Shape, at the same address. Of the calls on such a class, NOTES.md only says that building panics.

### For the owner to decide
1. **A small number in a field passes for an object.** README.md names this gap, but tables are numbered 1, 2, 3 and so on, which are what fields most often hold. Let Shape be the first class, with two 8-byte fields, and Label have the parents Shape and Named. In a Label whose first field is 1, `finished_object(memory, 8, shape)` finds a Shape at 8, and `move_back(edit memory, 8, shape, 0)` then zeroes that field. It takes a wrong address from the caller. Should table numbers be less likely values?
2. **A part that's left from an overwritten object still casts.** README.md names this too. Build a Shape over the start of that Label. From the leftover Named, both `cast` and the checked `downcast` to Label succeed, and give the address of what's now a Shape. Only `finished_object` refuses it. Is that enough for a caller who reuses memory without ending its objects?
3. **A third shape is expensive,** where README.md names two. Take a chain in which each class has the one before as an unshared parent, and a new empty interface as a shared one. Adding 1,000 takes 1 s, 2,000 take 8 s and 3,000 take 29 s, against 0.2 s if the interfaces are unshared. The memory is 1.2 GB against 0.9 GB. A plain chain of 2,000 over a base with 2,000 shared interfaces takes 25 s. No real program is that deep, so I don't count it as a bug, but it matters if the classes aren't trusted.

The refusal of a downcast through a shared base, which is NOTES.md's open question, looks right to me. So does that of the cast back from a shared base that two copies of a class lead to. Both name their paths.

## 2027-01-07, at 50d2672
No new bug. This review looked where the one above didn't, and the code hasn't changed since.

### What I tried
- 4,000 random hierarchies against a new model, written in Python, with both pointer sizes, empty classes and fields of size 0. Objects were away from address 0 in buffers of 255s, and went forward and back through their steps at random. Some Hierarchies were copied midway, and both copies grew. All of about 3 million answers agree, including:
  - The paths of 150,000 refusals, at compile time and at run time.
  - The pointers, fields, shared offsets and methods in 24,000 listings from `describe` and `describe_steps`.
  - 540,000 moves with the wrong address, class or step, which are all refused.
- The sizes, alignments and offsets of 7,200 classes whose fields are aligned to as much as 64, against g++. They agree.
- An object that's constructed inside another's field. Casts stay in their own object, and destroying the outer one leaves the inner one whole.
- The package built as JavaScript and as WebAssembly. On 300 hierarchies, with extreme addresses and an object of over 2^55 bytes, both print just what a native build does. `stet release` passes too.
- Times, none of which grows faster than README.md says. A class with 200,000 parents and as many shared bases is added in 0.2 s, and 100,000 refused classes take as long. Adding 100,000 classes, with steps and an object for each, takes 2.6 s and 1.3 GB. Stacked shared diamonds cost the cube, like README.md's shared chain: 400 take 3 s, and the last one's steps take 4 s.

### Still open: the panic above reaches more calls
`table_at`, `field`, `dispatch` and `finished_object` panic in the same way, when they're given a class that's newer than the tables and the address holds an older object. In the case above, `tables.table_at(memory, 0, label)` stops with "The index is out of range", where README.md promises a `BadAddress`.

### For the owner to decide
These follow the three above.

4. **README.md's advice on untrusted classes leaves out the sizes of fields.** With `max_parts: 4`, a class whose only field has size 2^50 is accepted, and `append` then ends the program with "The program ran out of memory". So does a field of size 0 and alignment 2^50. A caller can test `layout(class).size` first. Should README.md say so?
5. **Half-built tables' numbers depend on the order of the `add_steps` calls,** as NOTES.md says. Let Label have the parents Shape and Named, and Other have Named and Shape. Take two copies of that Hierarchy, and ask one for Label's steps first, and the other for Other's. A Label that's begun by the first is a Shape at step 0, but the second accepts the same bytes as a Named. README.md says to ask only for the classes that you construct, so a compiler that makes its tables separately for each source file could meet this. Should it say that a whole program needs one set of tables?
6. **Copying a whole base's bytes over a part leads to item 2.** Copy the 16 bytes of a Shape over a Label's Shape, as a compiler might for an assignment. That replaces the table pointer too. A call on the Label's Named then still runs Label's override, on what's now a Shape. README.md doesn't say that an assignment has to copy field by field.
7. **`tables.numbered(0)` panics** with "The result doesn't fit its integer type". Zero is what a pointer holds when no live part uses it, so a debugger that looks up each pointer of a half-built object will meet it. README.md doesn't say which numbers are allowed.
